# For scripts to source from the package's folder. It moves to a new project that uses the package,
# which is removed when the script ends.

package=$PWD
work=$(mktemp -d)
trap 'rm -rf "$work"' EXIT

stet new "$work/user" tool empty
cd "$work/user"
rm -f src/*.tests
stet add "$package" local/beam
