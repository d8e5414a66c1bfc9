#!/bin/sh
# Adds the package to a new program as README.md says to, and releases and runs the example there.
set -eu

package=$PWD
program=$(mktemp -d)
trap 'rm -rf "$program"' EXIT
cd "$program"

mkdir src
echo 'stet 2' > package.stet
sed -n '/^```stet$/,/^```$/p' "$package/README.md" | sed '/^```/d' > src/main.stet

# It exits with 3 when it has installed a package that needs a grant.
stet add "$package" you/broadcast || [ $? -eq 3 ]
echo '  may use tasks' >> package.stet

stet release
out/main > printed
printf 'missed 1\ntwo\nthree\n' | diff - printed
