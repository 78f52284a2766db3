#!/bin/sh
# Times ordinary banks whose depositors rank first. Their losses go round and round between them,
# since none leaves the network until a bank can't pay its depositors.
set -eu

banks() { awk "$@" -f "$(dirname "$0")/banks.awk" > banks.json; }

# Each run takes a few seconds at most. The limit leaves room for a slow machine.
report() {
  timeout 60 "$PROGRAM" banks.json "$@" > out || { echo "no report in time for: $*"; exit 1; }
}

banks -v n=2000
report --step 0.01
grep -qx '14.99%, at which it fails by contagion in round 7' out

banks
report
grep -qx '15%, at which it fails by contagion in round 7' out
report --step 0.01
grep -qx '14.98%, at which it fails by contagion in round 9' out

banks -v fall=20
report --shock 12 --floor 85
grep -qx 'Failures: 10000 of 10000 (2025 direct, 7975 by contagion)' out
grep -qx '11%, at which it fails by contagion in round 8' out
