#!/bin/sh
# Rule 8: mended floors come back together. Runs the built program on buildings of full size.
set -eu
. "$(dirname "$0")/helpers.sh"

# Mended floors come back in one change, though they outnumber the members.
run --outage 1-12@10s..3m --outage 13-18@80s..3m --rejoin 10s
expect_line 'membership 4: 300 panels, added 216 (floors 1-18)'
expect_line 'end: 3 changes removed 216 panels and added 216, and 300 of 300 members have membership 4'

# Six outages in half an hour, on lossy links. Floor 7 fails in each, so its wait grows.
run --outage 5-7@1m..2m --outage 7-9@6m..7m --outage 7@11m..12m --outage 1-7@16m..17m \
  --outage 7-12@21m..22m --outage 7@26m..27m --loss 2 --rejoin 10s
expect_line 'and 300 of 300 members'
if grep -q 'panels\? [0-9]*\.[0-9]' "$out"; then fail "expected no floor to be split"; fi

# A thousand panels, with a floor that's still flaky.
run --floors 50 --per-floor 20 --outage 21-25@10s..40s --flaky 25@30s:25% --loss 2 \
  --rejoin 10s --duration 90s
expect_line 'membership 3: 980 panels, added 80 (floors 21-24)'
expect_line 'not listed: floor 25'
