#!/bin/sh
# A script in Stet isn't optimized, and this one would then take ten times as long as a user waits.
set -e
mkdir -p tmp
stet build test/optimized/spreadsheets.stet -o tmp/spreadsheets
tmp/spreadsheets
