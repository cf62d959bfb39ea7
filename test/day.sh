#!/bin/sh
# Runs a day with 96 programmes of 15 minutes, while each of 6 workers has maintenance every hour.
# There's no fault, so no piece may be missed.
set -eu

qualities() {
  echo "quality 360p cost 300ms..500ms"
  echo "quality 720p cost 1s..1.6s"
  echo "quality 1080p cost 3s..4s piece 6s"
}

{
  echo "broadcast length 24h"
  echo "channel main deadline 8s"
  qualities
  for number in $(seq 0 95); do
    echo "channel c$number priority 2 deadline 8s from $((15 * number))m until $((15 * number + 15))m"
    qualities
  done
  for worker in $(seq 6); do
    echo "worker w$worker"
    for hour in $(seq 0 23); do
      start=$((60 * hour + 9 * worker))
      echo "maintenance w$worker from ${start}m until $((start + 5))m"
    done
  done
} > day

"$PROGRAM" day > out
grep -qF '360p (basic): 43200 of 43200 published' out
test "$(grep -cF '360p (basic): 450 of 450 published' out)" = 96
test "$(grep -cF 'GAP' out)" = 0
