#!/bin/sh
# Builds the programs in test/optimized/, and runs them side by side. A script in Stet isn't
# optimized, and these would then take ten times as long as a user waits.
mkdir -p tmp
jobs=
for source in test/optimized/*.stet; do
  program=tmp/$(basename "$source" .stet)
  (stet build "$source" -o "$program" && "$program" || { echo "$source failed" >&2; exit 1; }) &
  jobs="$jobs $!"
done

status=0
for job in $jobs; do wait "$job" || status=1; done
exit $status
