#!/bin/sh
# Rule 12: flaky floors' loss that has ended holds up no change, and gets nobody removed late. Runs
# the built program on buildings of full size.
set -eu
. "$(dirname "$0")/helpers.sh"

# Loss that has ended keeps no dead floor listed, then or later.
for seed in 1 2 3 4 5 6 7 8; do
  run --outage 20@10s --flaky 1-4@10s..40s:35% --loss 2 --seed "$seed" --duration 130s
  expect_line 'end: 1 change removed 12 panels, and 288 of 288 members have membership 2'
done

run --outage 20@10s --flaky 1-4@10s..40s:35% --outage 12@5m --loss 2 --duration 30m
expect_line 'membership 3: 276 panels, removed 12 (floor 12)'
expect_line 'end: 2 changes removed 24 panels, and 276 of 276 members have membership 3'

# Floors 1 and 2 are mended just after flaky panel 8.08 is the first to see a removal that has them.
run --flaky 1-8@8s..277s:21% --flaky 3-8@277s..340s:21% --flaky 8.08@277s..335s:60% \
  --outage 25@28s --loss 2 --seed 403196 --duration 430s
if grep -F 'still listed' "$out"; then fail "expected the dead floor to leave"; fi
if awk '$1 + 0 >= 337' "$out" | grep -E 'removed .*(floors? [12][,)-]| [12]\.[0-9][0-9])'; then
  fail "expected no late removal from floors 1 and 2"
fi
