#!/bin/sh
set -eu
# A report that can't be written is an error, and the program says so.

cat > night <<'END'
0:00 join blade 60
0:00 submit fort 1-4
0:01 revise fort
0:05 end
END

code=0
"$PROGRAM" night > /dev/full 2> err || code=$?
test "$code" = 3
grep -q 'the output is incomplete' err
