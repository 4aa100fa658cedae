#!/bin/sh
# Rule 10: a third of a thousand panels turn flaky, and leave within 90 s with a dead floor. This
# takes minutes, so the gate doesn't run it. Run `stet build`, and then `sh slow/flaky.sh`.
set -eu
. "$(dirname "$0")/../test/helpers.sh"

for loss in 50 80; do
  run --floors 50 --per-floor 20 --flaky "1-16@10s:$loss%" --outage 50@20s --loss 2 --duration 110s
  expect_line 'membership 2: 660 panels, removed 340 (floors 1-16, floor 50)'
done
