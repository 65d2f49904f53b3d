#!/bin/sh
# Builds a large shop with a ceiling, with and without a café whose orders have far more closed sets.
# It runs on all cores and then on one, and is stopped if it needs over 2 GB.
set -e

bench=tmp/test-cafe
stet build bench/cafe.stet -o "$bench"
export STET_MEMORY=2G
"$bench"

if command -v taskset > /dev/null; then
  first_core=$(taskset -cp $$ | sed 's/.*: *//; s/[^0-9].*//')
  taskset -c "$first_core" "$bench"
fi
