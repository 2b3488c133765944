#!/bin/sh
# Proves a user's program that imports the package. `stet add` leaves proofs/found/ behind, so a
# proof that needs a long search can pass in the package and fail here. To mend one, give it a step,
# with a comment so that `stet prove --prune` keeps it. slow/other_values.sh goes further.
# Run it from the package's folder.
set -eu
. test/new_importer

{
  printf 'must terminate\n\n'
  sed 's|^import normalform|import shop/normalform|' "$package/demo/main.stet"
} >src/main.stet

# This is the short search that users run. --thorough and `stet prove deps` search longer, and so
# pass where it doesn't. Without --fresh, this machine's cache could supply a proof.
stet prove --fresh --time-limit none
