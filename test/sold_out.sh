#!/bin/sh
# Serves a day's carts in a large shop whose best sellers are sold out. The benchmark fails if it's
# too slow, or if an answer has changed.
set -e

bench=tmp/test-sold-out
stet build bench/hard_days.stet -o "$bench"
"$bench" sold_out stand_ins
