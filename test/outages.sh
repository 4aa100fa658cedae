#!/bin/sh
# Rule 5: failed groups leave in one change. Runs the built program on buildings of full size.
set -eu
. "$(dirname "$0")/helpers.sh"

# The usual building. The same seed gives the same run.
run --outage 7-9@10s --flaky 3@40s:60% --loss 2
expect_line 'membership 2: 264 panels, removed 36 (floors 7-9)'
expect_line 'membership 3: 252 panels, removed 12 (floor 3)'
expect_line 'end: 2 changes removed 48 panels, and 252 of 252 members have membership 3'
"$PROGRAM" --outage 7-9@10s --flaky 3@40s:60% --loss 2 | diff "$out" -

# The largest group that it can lose at once.
run --outage 1-13.05@10s
expect_line 'end: 1 change removed 149 panels, and 151 of 151 members have membership 2'

# Equal thresholds. Each of these once took five changes.
run --outage 7-11@10s --low 9
expect_line 'end: 1 change removed 60 panels, and 240 of 240 members have membership 2'
run --outage 1-8@10s --observers 3 --low 2 --high 2
expect_line 'end: 1 change removed 96 panels, and 204 of 204 members have membership 2'

# So many flaky floors that nearly every panel is reported.
run --flaky 1-11@0s:55% --outage 20@10s --duration 2m
expect_line 'membership 2: 156 panels, removed 144 (floors 1-11, floor 20)'

# A switch that falters before it dies, and one that comes back for a moment.
run --flaky 1-6@0s:61% --outage 1-6@10.2s --seed 8
expect_line 'end: 1 change removed 72 panels, and 228 of 228 members have membership 2'
run --split 1-3@5s..14.7s --outage 1-3@17.9s --seed 28
expect_line 'end: 1 change removed 36 panels, and 264 of 264 members have membership 2'

# A thousand panels.
run --floors 50 --per-floor 20 --outage 21-25@10s --loss 1
expect_line 'end: 1 change removed 100 panels, and 900 of 900 members have membership 2'

code=0
"$PROGRAM" --outage 26@10s 2> "$out" || code=$?
[ "$code" = 2 ] || { echo "expected exit code 2, but got $code"; exit 1; }
expect_line "isn't a place in the building"
