#!/bin/sh
# Gets the lines for a schedule of 200,000 parts, which takes too long without optimizing.
set -e
mkdir -p tmp
stet build tests/long_chain.stet -o tmp/long_chain
tmp/long_chain
