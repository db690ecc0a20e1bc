#!/bin/sh
set -eu
# The longest range is played, and so are the highest frame numbers.

cat > night <<'END'
0:00 submit s 1001-1048
0:00 submit t 4294967290-4294967295
0:10 extend s 1001-201000
END
cat > expected <<'END'
Frames waiting before and after each change
time     shot  change                 old           new
0:10:00  s     extend to 1001-201000  48 -> 200000  48 -> 200000

Shots
shot  current                   old waste  new waste  old                         new
s     v1 1001-201000                    0          0  unfinished, 200000 lacking  unfinished, 200000 lacking
t     v1 4294967290-4294967295          0          0  unfinished, 6 lacking       unfinished, 6 lacking

Renders
                                old  new
made                              0    0
kept                              0    0
wasted                            0    0
  revised after it arrived        0    0
  revised before it arrived       0    0
  overwritten by a late result    0    0
  trimmed off                     0    0
  already rendered                0    0
  in a failed batch               0    0
  lost with a worker              0    0

Only the old queue calls finished: (none)
Only the new tracker calls finished: (none)
END
"$PROGRAM" night > out
diff expected out
