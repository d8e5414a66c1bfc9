#!/bin/sh
# Releases README.md's example as a new program, and runs it.
set -eu
. test/helpers/new_program.sh

sed -n '/^```stet$/,/^```$/p' "$package/README.md" | sed '/^```/d' > src/main.stet
stet release
out/main > printed
printf 'missed 1\ntwo\nthree\n' | diff - printed
