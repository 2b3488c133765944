#!/bin/sh
# Runs the README's example in a user's project, and expects the output that the README shows.
set -eu
. test/new_importer

# The README explains this line, so change the two together.
cat added.txt
grep -q 'has 1 unproved guard that could panic and 5 loops that may not terminate' added.txt

block() { sed -n "/^\`\`\`$1\$/,/^\`\`\`\$/p" "$package/README.md" | grep -v '^```'; }

block stet >src/main.stet
block text >expected.txt
stet run >printed.txt
diff expected.txt printed.txt
