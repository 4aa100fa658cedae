#!/bin/sh
# Rule 10: badly flaky floors leave in time. Runs the built program on buildings of full size.
set -eu
. "$(dirname "$0")/helpers.sh"

# Once they have left, nothing else changes, however long their links stay bad.
run --flaky 9-13@10s:80% --outage 7@20s --duration 30m
expect_line 'end: 1 change removed 72 panels, and 228 of 228 members have membership 2'
run --outage 7@10s..60s --flaky 9-13@30s:80% --rejoin 10s --duration 10m
expect_line 'end: 3 changes removed 72 panels and added 12, and 240 of 240 members have membership 4'
expect_line 'not listed: floors 9-13'

# A third of the floors and a dead one, within 90 s. It dies later, so it may leave later.
for loss in 50 70 90 99; do
  run --flaky "1-8@10s:$loss%" --outage 25@20s --loss 2 --duration 110s
  expect_line '(floors 1-8'
  expect_line 'floor 25)'
  expect_line 'removed 108 panels, and 192 of 192 members'
done
