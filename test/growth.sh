#!/bin/sh
# What's long over or far ahead mustn't slow a broadcast down. For each kind of line that has times,
# this runs 3 hours and 24 hours with two such lines a minute. Eight times the length may take
# twenty times as long, since the machine may be busy. By its square, it would take 64.
set -eu
. "$(dirname "$0")/timing"

scenario() {
  echo "broadcast length $1h"
  echo "worker oslo slots 4"
  echo "worker bergen"
  echo "channel news deadline 4s until 1m"
  echo "quality 360p cost 300ms"
  echo "channel sport deadline 4s"
  echo "quality 360p cost 300ms"
  echo "quality 720p cost 1s"
  seq 0 30 $((3600 * $1 - 1)) | awk -v line="$2" '{
    text = line
    sub("NUMBER", NR, text)
    sub("TIMES", "from " $1 "s until " $1 + 10 "s", text)
    print text
  }'
}

failed=0
for line in \
  'channel cNUMBER deadline 4s TIMES\nquality 360p cost 300ms' \
  'maintenance bergen TIMES' \
  'pause sport quality 720p TIMES' \
  'crash bergen TIMES' \
  'cut bergen TIMES' \
  'slow bergen speed 50% TIMES' \
  'lag bergen by 2s TIMES'
do
  scenario 3 "$line" > short
  scenario 24 "$line" > long
  printf '%s: ' "${line%% *}"
  takes_at_most 20 long short || failed=1
done
exit $failed
