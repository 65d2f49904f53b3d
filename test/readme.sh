#!/bin/sh
# Runs README.md's example, and compares what it prints with what's shown there.
set -e

block() { sed -n "/^\`\`\`$1\$/,/^\`\`\`\$/p" README.md | sed '1d; $d'; }

# Inside its own folder, the package is imported by its path.
mkdir -p tmp
block stet | sed 's#^import shop/baskets#import ../baskets#' > tmp/readme.stet
stet run tmp/readme.stet > tmp/readme.out
block text | diff - tmp/readme.out
