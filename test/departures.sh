#!/bin/sh
set -eu
# A night's time goes by its batches and events, in whatever order its workers leave. Each of these
# takes a few seconds, or minutes if each departure costs a search through the workers.

# 100,000 workers leave in the opposite order to their joining, while they're all busy or all idle.
for busy in 100000 0; do
  awk -v busy="$busy" 'BEGIN {
    for (w = 1; w <= 100000; w++) print "0:00 join w" w, 3600
    if (busy) print "0:00 submit s 1-" busy
    for (w = 100000; w >= 1; w--) print "0:10 leave w" w
  }' > night
  timeout 60 "$PROGRAM" --batch-size 1 night > out
  test "$(grep -c '  unfinished, 100000 lacking  unfinished, 100000 lacking$' out)" = $((busy > 0))
  grep -q '^made  *0  *0$' out
done
