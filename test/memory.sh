#!/bin/sh
# Measures the memory that disputes and corrections take on wide rows.
set -eu

stet build bench/main.stet -o tmp/memory

for call in disputes corrections; do
  peak=$(tmp/memory $call narrow_key 2000 400)
  echo "$call on 2,000 rows of 400 fields: $peak MB"
  test "$peak" -lt 1000

  # Four times the fields should take four times the memory, and not sixteen. The limit leaves room
  # for lists and maps that grow by doubling.
  for shape in narrow_key wide_key repeated_key; do
    few=$(tmp/memory $call $shape 1000 100)
    many=$(tmp/memory $call $shape 1000 400)
    echo "$call, $shape: $few MB for 100 fields, and $many MB for 400"
    test "$many" -le $((6 * few))
  done
done
