#!/bin/sh
set -eu
# With holding on, a night's time still goes by its batches. Each of these takes a few seconds, or many
# minutes if each batch or release costs a search through the strikes or the holds.

# The speed scripts take turns. Each run needs two cores, and is several times slower without them.
exec 9< "$PROGRAM"
flock 9

# The longest shot crashes on every frame, and is held by its very last strike.
awk 'BEGIN {
  printf "0:00 join a 1\n0:00 submit s 1-200000 bad"
  for (frame = 1; frame <= 200000; frame++) printf " %d", frame
  print "\n999:00 trim s 2-200000"
}' > night
timeout 60 "$PROGRAM" --hold-after 200000 night > out
test "$(grep '^s v1 .* 999:00:00  trim  *1 | 2 | 3 | ' out | tr -cd '|' | wc -c)" = 199999

# 50,000 shots are held while a later one is rendered, and then half of them are released.
awk 'BEGIN {
  print "0:00 join a 1"
  for (s = 0; s < 50000; s++) print "0:00 submit s" s, "1-2 bad 1"
  print "0:00 submit healthy 1-100000"
  for (s = 0; s < 25000; s++) print 100 + s ":00 release s" 49999 - s
}' > night
timeout 60 "$PROGRAM" --hold-after 1 --batch-size 2 night > out
test "$(grep -c '  release  *1 2$' out)" = 25000
test "$(grep -c '  unfinished, 1 lacking (bad: 1)$' out)" = 25000
test "$(grep -c '  held, 2 lacking$' out)" = 25000
grep -q '^healthy .*  finished$' out
