#!/bin/sh
# Runs the README's example in a user's project, and expects the output that the README shows.
set -eu
. test/new_importer

block() { sed -n "/^\`\`\`$1\$/,/^\`\`\`\$/p" "$package/README.md" | grep -v '^```'; }

block stet >src/main.stet
block text >expected.txt
stet run >printed.txt
diff expected.txt printed.txt
