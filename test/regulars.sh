#!/bin/sh
# Serves a day's carts in large shops with regular customers. The benchmark fails if it's too slow,
# or if an answer has changed.
set -e

bench=tmp/test-regulars
stet build bench/hard_days.stet -o "$bench"
"$bench" subscribers repeaters standing_65 standing_1000 wholesale
