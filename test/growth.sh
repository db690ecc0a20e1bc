#!/bin/sh
set -eu
# A night's time goes by its batches, however they're spread over shots and workers. Each of these has
# 200,000 frames and takes a few seconds, or many minutes if each batch costs a search.

code=0
check() {
  workers=$1 shots=$2 bad_per_shot=$3
  night=night-$1-$2-$3
  awk -v workers="$workers" -v shots="$shots" -v bad="$bad_per_shot" 'BEGIN {
    for (w = 0; w < workers; w++) print "0:00 join w" w, 100000 + w * 7919 % 100000
    for (s = 0; s < shots; s++) {
      printf "0:00 submit s%d 1-%d%s", s, 200000 / shots, (bad ? " bad" : "")
      for (frame = 1; frame <= bad; frame++) printf " %d", frame
      print ""
    }
  }' > "$night"

  kept=$((200000 - shots * bad_per_shot))
  if ! timeout 60 "$PROGRAM" --batch-size 1 "$night" | grep "^kept  *$kept  *$kept\$" > /dev/null; then
    echo "too slow or wrong: $workers workers, $shots shots, $bad_per_shot bad frames in each"
    code=1
  fi
}

# The two halves run side by side, to keep the script well under a minute.
(
  check 1 1 0
  check 1 100000 0
  check 1 100000 1
  exit $code
) &
first_half=$!

check 1 1 100000
check 100000 1 0
check 100000 100000 1
wait $first_half
exit $code
