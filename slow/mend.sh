#!/bin/sh
# A thousand panels lose half or nearly half, and are mended while every link loses packets. This
# takes minutes, so the gate doesn't run it. Run `stet build`, and then `sh slow/mend.sh`.
set -eu

for trouble in '--power-cut 1-51@10s..30s --loss 5' '--outage 1-50@10s..40s --loss 10' \
  '--outage 1-48@10s..16s --loss 10'; do
  out=$("${PROGRAM:-tmp/main}" --floors 100 --per-floor 10 $trouble --duration 3m)
  echo "$out" | grep -F 'end: 0 changes' || { echo "working panels were removed:"; echo "$out"; exit 1; }
done
