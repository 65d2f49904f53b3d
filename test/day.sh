#!/bin/sh
# Serves a day's carts with optimized code on all cores. Each expected line is what the first
# release printed, which mined and searched in another way.
set -e

day=tmp/test-day
stet build bench/day.stet -o "$day"

expect() {
  found=$("$day" $1 | tail -n 1)
  if [ "$found" != "$2 popular carts, $3 suggestions, with the digest $4" ]; then
    echo "day $1 gave: $found" >&2
    exit 1
  fi
}

# The large shop, and then one with no shortcuts, many links, wide cells and few products.
expect "5000000 50000 50 2000000" 625507 4880855 9f5855d991725915
expect "100000 20000 2 20000" 6603 56069 5e9b90f884f12c07
expect "300000 5000 6 20000" 7767 64859 58bd93ca7e5f0176
expect "1000000 2000000 10 50000" 9745 67922 515524ffa10a61f5
expect "100000 40 200 5000" 4226 39080 35ce234e17cb1cf7
