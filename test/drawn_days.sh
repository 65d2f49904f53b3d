#!/bin/sh
# Times carts in a large shop under conditions that are drawn at random, with optimized code.
set -e

bench=tmp/test-drawn-days
stet build bench/drawn_days.stet -o "$bench"
"$bench"
