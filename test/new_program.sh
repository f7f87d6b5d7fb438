# The other scripts include this, which has no #! so that it isn't run as one of them. It moves into
# a new program that has added the package, and sets $package to the package's folder. The program
# is removed when the script ends.
package=$PWD
program=$(mktemp -d)
trap 'rm -rf "$program"' EXIT
cd "$program"
stet new . tool empty > /dev/null
stet add "$package" local/matchers > /dev/null
