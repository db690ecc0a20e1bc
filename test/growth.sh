#!/bin/sh
set -eu
# This night takes a few seconds, unless every batch costs a search through all the shots.

awk 'BEGIN {
  print "0:00 join w 1"
  for (s = 0; s < 100000; s++) print "0:00 submit s" s, "1-2"
}' > night
timeout 60 "$PROGRAM" --batch-size 1 night > out
grep -q '^kept  *200000  *200000$' out
