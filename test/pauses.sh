#!/bin/sh
# Runs an hour of 30 channels, each of whose optional qualities is paused for 30s of every minute.
# There's room for everything, so just the paused pieces are left out.
set -eu

{
  echo "broadcast length 1h"
  for channel in $(seq 30); do
    echo "channel c$channel deadline 5s"
    echo "quality 360p cost 300ms..500ms"
    echo "quality 720p cost 1s..1.6s"
    echo "quality 1080p cost 3s..4s piece 6s"
    for minute in $(seq 0 59); do
      start=$((60 * minute + 6 * (channel % 5)))
      for quality in 720p 1080p; do
        echo "pause c$channel quality $quality from ${start}s until $((start + 30))s"
      done
    done
  done
  for worker in $(seq 30); do echo "worker w$worker slots 4"; done
} > pauses

"$PROGRAM" pauses > out
test "$(grep -cF '360p (basic): 1800 of 1800 published' out)" = 30
test "$(grep -cF '720p (optional): 900 of 1800 published' out)" = 30
test "$(grep -cF '1080p (optional): 300 of 600 published' out)" = 30
test "$(grep -cF 'suspended: paused by the operator' out)" = 3600
