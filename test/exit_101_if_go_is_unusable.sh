#!/bin/sh
set -eu
# The Go code can't be used under a file size limit of 100 KB, which is 200 blocks.

cat > night <<'END'
0:00 join blade 60
0:00 submit fort 1-4
0:01 revise fort
0:05 end
END

code=0
(ulimit -f 200 && exec "$PROGRAM" night) > out 2> err || code=$?
test "$code" = 101
test ! -s out
grep -q 'Panic' err
