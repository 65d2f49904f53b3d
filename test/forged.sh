#!/bin/sh
# Forges 250,000 saves of small shops, and asks each one that loads about every cart.
set -e

forge=tmp/test-forge
stet build bench/forge.stet -o "$forge"
"$forge" 500
