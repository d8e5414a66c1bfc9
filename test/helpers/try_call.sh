# A script sources this to try calls of the package, each in a program of its own. It defines
# `print_main`, which prints a main that runs the statement $1, and it ends with `exit $status`.
. test/helpers/new_program.sh

status=0

# Releases a program that runs the statement $1, and expects it to print $2. What a release has to
# prove depends on the program's `must` line, so this tries each.
try_call() {
  for must in '' 'must terminate' 'must only panic explicitly'; do
    cat > src/main.stet <<END
$must

import you/broadcast

data Order { item: Text }

fn show<T: Shown>(value: T) { Console.print("{value}") }

$(print_main "$1")
END

    if ! stet release || [ "$(out/main)" != "$2" ]; then
      echo "FAILED: $1 $must"
      status=1
    fi
  done
}
