#!/bin/sh
set -eu
# A night's time goes by its batches and events, in whatever order its workers leave. Each of these
# takes a few seconds, or minutes if each departure costs a search through the workers.

# The speed scripts take turns. Each run needs two cores, and is several times slower without them.
exec 9< "$PROGRAM"
flock 9

# 100,000 workers leave in the opposite order to their joining, while they're all busy or all idle.
for busy in 100000 0; do
  awk -v busy="$busy" 'BEGIN {
    for (w = 1; w <= 100000; w++) print "0:00 join w" w, 3600
    if (busy) print "0:00 submit s 1-" busy
    for (w = 100000; w >= 1; w--) print "0:10 leave w" w
  }' > night
  timeout 60 "$PROGRAM" --batch-size 1 night > out
  test "$(grep -c '  unfinished, 100000 lacking  unfinished, 100000 lacking$' out)" = $((busy > 0))
  grep -q '^made  *0  *0$' out
done

# 200,000 workers, of whom the first half are busy, leave in a drawn order over 50 minutes, and idle
# ones take up the lost batches. A hundred of the busy ones stay, and deliver on time.
awk 'BEGIN {
  srand(1)
  for (w = 1; w <= 200000; w++) {
    print "0:00 join w" w, 3600
    if (w > 100000 || w % 1000) leaving[++count] = w
  }
  print "0:00 submit s 1-100000"
  for (left = count; left >= 1; left--) {
    pick = 1 + int(rand() * left)
    second = 1 + int((count - left) * 3000 / count)
    printf "0:%02d:%02d leave w%d\n", second / 60, second % 60, leaving[pick]
    leaving[pick] = leaving[left]
  }
  print "1:00 end"
}' > night
timeout 60 "$PROGRAM" --batch-size 1 night > out
grep -q '^made  *100  *100$' out
grep -q '^kept  *100  *100$' out
