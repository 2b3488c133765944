#!/bin/sh
# Runs the README's examples in a user's project, and expects the output that the README shows.
set -eu
. test/new_importer

# The README explains this line, so change the two together.
cat added.txt
grep -q 'has 1 unproved guard that could panic and 6 loops that may not terminate' added.txt

# Prints the README's block in language $1 that has the number $2, from 1.
block() {
  awk -v fence="\`\`\`$1" -v wanted="$2" '
    $0 == "```" { inside = 0 }
    inside { print }
    $0 == fence && ++seen == wanted { inside = 1 }
  ' "$package/README.md"
}

for example in 1 2 3; do
  block stet $example >src/main.stet
  block text $example >expected.txt
  stet run >printed.txt
  diff expected.txt printed.txt
done
