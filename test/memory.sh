#!/bin/sh
# Measures the memory that disputes and corrections take on wide rows.
set -eu

stet build bench/memory.stet -o tmp/memory

for call in disputes corrections; do
  peak=$(tmp/memory $call 2000 400)
  echo "$call on 2,000 rows of 400 fields: $peak MB"
  test "$peak" -lt 1000
done
