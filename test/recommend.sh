#!/bin/sh
# Times recommendations in a large shop with optimized code. The benchmark fails if it's too slow,
# or if an index in the first release's format gives other answers.
set -e

bench=tmp/test-recommend
stet build bench/recommend.stet -o "$bench"
"$bench"
