#!/bin/sh
# Builds, saves and loads large indexes with optimized code on all cores. The benchmark fails if an
# answer that it samples differs from a count of the orders.
set -e

bench=tmp/test-spot-check
stet build bench/spot_check.stet -o "$bench"

# Orders, products and the threshold: a large shop, one with few products, and one that keeps all.
"$bench" 1000000 20000 50
"$bench" 100000 40 200
"$bench" 10000 5000 1
