#!/bin/sh
set -eu
# With rushes, a night's time still goes by its batches and events. This takes a few seconds, or many
# minutes if each rush or batch costs a search through the shots.

# The speed scripts take turns. Each run needs two cores, and is several times slower without them.
exec 9< "$PROGRAM"
flock 9

# The longest shot is rushed from behind 100,000 others. Then the last half of those are rushed in
# turn, and the night ends as the last of them is finished.
awk 'BEGIN {
  print "0:00 join a 3600"
  for (s = 0; s < 100000; s++) print "0:00 submit", (s < 50000 ? "early" : "late") s, "1-1"
  print "0:00 submit long 1-200000\n0:00 rush long"
  for (s = 0; s < 50000; s++) print 200000 + s ":00 rush late" 99999 - s
  print "250000:00 end"
}' > night
timeout 60 "$PROGRAM" night > out
grep -q '^long .*  finished$' out
test "$(grep -c '^late.*  finished$' out)" = 50000
test "$(grep -c '^early.*  unfinished, 1 lacking$' out)" = 50000
