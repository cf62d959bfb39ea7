# For scripts that compare running times. They go by CPU time, which other programs disturb less.

# Runs the scenario NAME, saves its output in NAME.out, and prints the milliseconds that it took.
timed_run() {
  ("$PROGRAM" "$1" > "$1.out" && times > "$1.times") || return
  awk -F '[ms ]' 'NR == 2 { printf "%d\n", 60000 * $1 + 1000 * $2 }' "$1.times"
}

# `takes_at_most FACTOR LARGE SMALL` runs both scenarios, and stops one that's far over its time.
takes_at_most() {
  small=$(timed_run "$3") || return
  large=$(ulimit -t $(($1 * small / 1000 + 2)) && timed_run "$2") || large=
  echo "$3: ${small}ms, $2: ${large:-not finished in $(($1 * small))}ms"
  test -n "$large" && test "$large" -le $(($1 * small))
}
