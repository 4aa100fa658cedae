#!/bin/sh
# Rule 12: a third of a thousand panels lose packets for a minute, and a dead floor leaves alone
# within 90 s of the end of that. This is slow, so the gate doesn't run it. Run `stet build`, and
# then `sh slow/ended_loss.sh`.
set -eu
. "$(dirname "$0")/../test/helpers.sh"

run --floors 50 --per-floor 20 --flaky 1-16@10s..70s:30% --outage 50@20s --loss 2 --duration 160s
expect_line 'end: 1 change removed 20 panels, and 980 of 980 members'
