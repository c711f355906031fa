# For scripts to source from the package's folder. It moves to a new project that uses the package,
# which is removed when the script ends.

package=$PWD
work=$(mktemp -d)
trap 'rm -rf "$work"' EXIT

stet new "$work/user" tool empty
cd "$work/user"
rm -f src/*.tests
stet add "$package" local/beam

# Prints a block of the README, given its language and its position among those in that language.
readme_block() {
  awk -v fence="\`\`\`$1" -v wanted="$2" '
    /^```/ { is_inside = $0 == fence && ++seen == wanted; next }
    is_inside
  ' "$package/README.md"
}
