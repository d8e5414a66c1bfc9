#!/bin/sh
# Releases each of README.md's examples as a new program, and runs it.
set -eu
. test/helpers/new_program.sh

# Expects example number $1 to print $2.
try_example() {
  awk -v wanted="$1" '
    /^```$/ { is_inside = 0 }
    is_inside { print }
    /^```stet$/ { is_inside = ++number == wanted }
  ' "$package/README.md" > src/main.stet
  stet release
  out/main > printed
  printf "$2" | diff - printed
}

try_example 1 'missed 1\ntwo\nthree\n'
try_example 2 'one\nmissed 1\nthree\nfour\n'
try_example 3 'billed kettle, lamp, rug\nshipped kettle, lamp, rug\n'
