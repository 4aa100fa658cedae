#!/bin/sh
# Rule 12: a thousand panels lose half or nearly half, and keep their list when they're mended while
# every link loses packets. This takes minutes, so the gate doesn't run it. Run `stet build`, and
# then `sh slow/lossy_mend.sh`.
set -eu
. "$(dirname "$0")/../test/helpers.sh"

for trouble in '--power-cut 1-51@10s..30s --loss 5' '--outage 1-50@10s..40s --loss 10' \
  '--outage 1-48@10s..16s --loss 10'; do
  run --floors 100 --per-floor 10 $trouble --duration 3m
  expect_line 'end: 0 changes'
done
