#!/bin/sh
set -eu
# A large studio's night: 500 workers, and 2,000 shots of 240 frames. Every shot is revised, trimmed
# and extended, and every tenth one's revision has a bad frame.

awk 'BEGIN {
  for (w = 0; w < 500; w++) print "0:00 join w" w, 20 + w % 40
  for (s = 0; s < 2000; s++) print "0:00 submit s" s, "1001-1240"
  for (s = 0; s < 2000; s++) print "1:00 revise s" s, (s % 10 ? "" : "bad 1100")
  for (s = 0; s < 2000; s++) print "2:00 trim s" s, "1011-1240"
  for (s = 0; s < 2000; s++) print "3:00 extend s" s, "1011-1250"
}' > night
"$PROGRAM" night > out

test "$(grep -c '  finished$' out)" = 1800
test "$(grep -c '1 lacking (bad: 1100)$' out)" = 200
test "$(awk '$1 == "kept" { print $3 }' out)" = $((2000 * 240 - 200))
