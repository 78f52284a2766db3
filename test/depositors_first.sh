#!/bin/sh
# Times ordinary banks whose depositors rank first. Their losses go round and round between them,
# since none leaves the network until a bank can't pay its depositors. Each run takes
# seconds.
set -eu
. "$(dirname "$0")/helpers.sh"

draw_banks -v n=2000
report_within 60 banks.json --step 0.01
grep -qx '14.99%, at which it fails by contagion in round 7' out

draw_banks
report_within 60 banks.json
grep -qx '15%, at which it fails by contagion in round 7' out
report_within 60 banks.json --step 0.01
grep -qx '14.98%, at which it fails by contagion in round 9' out

draw_banks -v fall=20
report_within 60 banks.json --shock 12 --floor 85
grep -qx 'Failures: 10000 of 10000 (2025 direct, 7975 by contagion)' out
grep -qx '11%, at which it fails by contagion in round 8' out
