#!/bin/sh
# Runs an hour of 30 channels on 24 workers, half of which crash. No basic piece may be missed.
set -eu

{
  echo "broadcast length 1h"
  echo "network delay 10ms..60ms loss 1%"
  for channel in $(seq 30); do
    echo "channel c$channel priority $((channel % 4 + 1)) deadline 5s"
    echo "quality 360p cost 300ms..500ms"
    echo "quality 540p cost 700ms..1s"
    echo "quality 720p cost 1s..1.6s"
    echo "quality 1080p cost 3s..4s piece 6s"
  done
  for worker in $(seq 24); do echo "worker w$worker slots 4"; done
  for worker in $(seq 12); do echo "crash w$worker from $((60 + 7 * worker))s until 5m"; done
} > large

"$PROGRAM" large > out
test "$(grep -cF '360p (basic): 1800 of 1800 published' out)" = 30
grep -qF 'suspended: needs' out
