#!/bin/sh
# Checks every popular combination of some made-up shops, with optimized code on all cores.
set -e

audit=tmp/test-audit
stet build bench/audit.stet -o "$audit"

# Orders, products and the threshold: one that takes several waves, few products, many links, and
# one that has no shortcuts.
"$audit" 300000 10000 30
"$audit" 20000 40 100
"$audit" 20000 5000 4
"$audit" 10000 5000 2
