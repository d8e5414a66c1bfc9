# A script sources this to move into a new program, which has added the package as README.md says
# to. It only lacks a src/main.stet, and is removed when the script ends.

package=$PWD
program=$(mktemp -d)
trap 'rm -rf "$program"' EXIT
cd "$program"

mkdir src
echo 'stet 2' > package.stet
stet add "$package" you/broadcast
echo '  may use tasks' >> package.stet
