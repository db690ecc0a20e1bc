#!/bin/sh
set -eu
# A night's time goes by its batches, however they're spread over shots and workers. Each of these has
# 200,000 frames and takes a few seconds, or many minutes if each batch costs a search.

# The speed scripts take turns. Each run needs two cores, and is several times slower without them.
exec 9< "$PROGRAM"
flock 9

code=0

# Takes what it's trying, and then any of workers=N, shots=N and bad_per_shot=N.
check() {
  trying=$1
  shift
  local workers=1 shots=1 bad_per_shot=0 "$@"
  night=night-$workers-$shots-$bad_per_shot
  awk -v workers="$workers" -v shots="$shots" -v bad="$bad_per_shot" 'BEGIN {
    for (w = 0; w < workers; w++) print "0:00 join w" w, 100000 + w * 7919 % 100000
    for (s = 0; s < shots; s++) {
      printf "0:00 submit s%d 1-%d%s", s, 200000 / shots, (bad ? " bad" : "")
      for (frame = 1; frame <= bad; frame++) printf " %d", frame
      print ""
    }
  }' > "$night"

  kept=$((200000 - shots * bad_per_shot))
  if ! timeout 60 "$PROGRAM" --batch-size 1 "$night" | grep "^kept  *$kept  *$kept\$" > /dev/null; then
    echo "too slow or wrong: $trying"
    code=1
  fi
}

# The two halves run side by side, to keep the script well under a minute.
(
  check "one long shot"
  check "many short shots" shots=100000
  check "many shots that each crash" shots=100000 bad_per_shot=1
  exit $code
) &
first_half=$!

check "one long shot with many bad frames" bad_per_shot=100000
check "many workers on one shot" workers=100000
check "many workers on many shots that each crash" workers=100000 shots=100000 bad_per_shot=1
wait $first_half
exit $code
