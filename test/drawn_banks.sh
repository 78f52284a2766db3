#!/bin/sh
# Times drawn banks whose depositors rank first, with few or many creditors, near or far, at one
# rank or several. Their capital runs out at a price of about 85, where losses go round the longest.
set -eu
. "$(dirname "$0")/helpers.sh"

for seed in 2 3 4 5 6 7 8 9; do
  echo "seed $seed"
  draw_banks -v seed=$seed -v n=2000 -v loans=$((10 + seed * 7 % 31)) -v last=$((2 + seed % 3)) \
    -v reach=$((seed % 4 ? 1000 : 100)) -v fall=$((seed % 2 * 20))
  report_within 60 banks.json --shock 15 --run $((seed * 10)) --floor 85 --step 0.01
  [ "$(awk '$1 == "Failures:" { print $2 }' out)" -gt 1500 ]
done
