#!/bin/sh
set -eu
# The built program starts, calls its Go code and prints a report.

cat > night <<'END'
0:00 join blade 60
0:00 submit fort 1-4
0:01 revise fort
0:05 end
END
"$PROGRAM" night > out
grep -q 'finished, 4 from the WRONG VERSION  unfinished, 4 lacking$' out
grep -qx 'Only the old queue calls finished: fort' out
