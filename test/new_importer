# The scripts source this. It moves to a new project that has added this package as a user would,
# and that's removed when the script ends. What `stet add` printed is in added.txt.
package=$PWD
scratch=$(mktemp -d)
trap 'rm -rf "$scratch"' EXIT

stet new "$scratch/user" tool empty >/dev/null
cd "$scratch/user"
stet add "$package" shop/normalform >added.txt
