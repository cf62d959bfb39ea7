#!/bin/sh
# Runs a day and then a week of programmes of 15 minutes, while each of 6 workers has maintenance
# every hour. There's no fault, so no piece may be missed. The week should take about seven times as
# long as the day, and is given twice that, since the machine may be busy.
set -eu
. "$(dirname "$0")/timing"

qualities() {
  echo "quality 360p cost 300ms..500ms"
  echo "quality 720p cost 1s..1.6s"
  echo "quality 1080p cost 3s..4s piece 6s"
}

schedule() {
  hours=$((24 * $1))
  echo "broadcast length ${hours}h"
  echo "channel main deadline 8s"
  qualities
  for number in $(seq 0 $((4 * hours - 1))); do
    echo "channel c$number priority 2 deadline 8s from $((15 * number))m until $((15 * number + 15))m"
    qualities
  done
  for worker in $(seq 6); do
    echo "worker w$worker"
    for hour in $(seq 0 $((hours - 1))); do
      start=$((60 * hour + 9 * worker))
      echo "maintenance w$worker from ${start}m until $((start + 5))m"
    done
  done
}

schedule 1 > 1
schedule 7 > 7
takes_at_most 14 7 1

for days in 1 7; do
  grep -qF "360p (basic): $((43200 * days)) of $((43200 * days)) published" $days.out
  test "$(grep -cF '360p (basic): 450 of 450 published' $days.out)" = $((96 * days))
  test "$(grep -cF 'GAP' $days.out)" = 0
done
