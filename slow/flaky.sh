#!/bin/sh
# A third of a thousand panels turn flaky, and leave within 90 s with a dead floor. This takes
# minutes, so the gate doesn't run it. Run `stet build`, and then `sh slow/flaky.sh`.
set -eu

for loss in 50 80; do
  out=$("${PROGRAM:-tmp/main}" --floors 50 --per-floor 20 --flaky "1-16@10s:$loss%" \
    --outage 50@20s --loss 2 --duration 110s)
  echo "$out" | grep -F 'membership 2: 660 panels, removed 340 (floors 1-16, floor 50)' \
    || { echo "they didn't leave together:"; echo "$out"; exit 1; }
done

# A third lose packets for a minute, and the dead floor leaves within 90 s of the end of that.
out=$("${PROGRAM:-tmp/main}" --floors 50 --per-floor 20 --flaky 1-16@10s..70s:30% --outage 50@20s \
  --loss 2 --duration 160s)
echo "$out" | grep -F 'end: 1 change removed 20 panels, and 980 of 980 members' \
  || { echo "the dead floor didn't leave alone:"; echo "$out"; exit 1; }
