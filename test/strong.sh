#!/bin/sh
# A script in Stet isn't optimized, and this one would then take ten times as long as a user waits.
set -e
mkdir -p tmp
stet build test/optimized/strong.stet -o tmp/strong
tmp/strong
