#!/bin/sh
# Rules 13 and 11: power cuts, and late votes that lose the majority. Runs the built program on
# buildings of full size.
set -eu
. "$(dirname "$0")/helpers.sh"

# Floors that are off for long leave together, and come back together.
run --power-cut 7-9@10s..1m --rejoin 10s
expect_line 'membership 2: 264 panels, removed 36 (floors 7-9)'
expect_line 'membership 3: 300 panels, added 36 (floors 7-9)'
expect_line 'and 300 of 300 members have membership 3'

# The whole building goes dark during the vote, which would have ended at 18.7 s, and during a wait.
for start in 18s 18.4s 18.7s; do
  run --outage 7@10s..1m --power-cut "1-25@$start..30s" --power-cut 1-25@68s..80s \
    --rejoin 10s --duration 2m
  expect_line 'end: 2 changes removed 12 panels and added 12, and 300 of 300 members have membership 3'
done

# A thousand panels, with a generator test just after a floor has been reported.
run --floors 50 --per-floor 20 --outage 21-25@10s --power-cut 1-50@17s..20s --loss 1
expect_line 'end: 1 change removed 100 panels, and 900 of 900 members have membership 2'

# A tenth of a thousand panels keep restarting, and a dead floor still leaves within 90 s.
cuts=$(for t in $(seq 8 5 98); do echo "--power-cut 1-5@${t}s..$((t + 3))s"; done)
run --floors 50 --per-floor 20 --outage 40@10s $cuts --duration 100s
expect_line 'membership 2: 980 panels, removed 20 (floor 40)'
expect_line 'end: 1 change removed 20 panels'

# A vote that outlasts a cut removes mended floors, and most of those that are left have died since.
run --outage 1-10@10s..50s --power-cut 1-25@36s..2m --outage 11-18@90s --rejoin 10s \
  --duration 10m
expect_line ' 124.0s  membership 2: 180 panels, removed 120 (floors 1-10)'
expect_line 'end: 1 change removed 120 panels and added 0'
expect_line ' 600.0s  no majority: at most 84 of 180 members can reach each other'

# A return can lose the majority too, if its floors have just died again.
run --outage 1-12@10s..60s --outage 1-13@76s --rejoin 10s --duration 3m
expect_line 'membership 3: 300 panels, added 144 (floors 1-12)'
expect_line ' 180.0s  no majority: at most 144 of 300 members can reach each other'
