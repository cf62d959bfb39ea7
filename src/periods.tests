type Instant = Int where 0 <= it <= 12

test "periods in any order answer as a plain list of them would" (
  given: List<(Instant, Instant?)>,
  time: Instant,
  bookmark: Instant,
) {
  list = given.map(((start, length)) => Period { start, end: length.map(more => start + more + 1) })
  var periods = Periods(list)
  periods.move_bookmark(bookmark)
  expect periods.cover(time)
    == list.any(period => period.start <= time < (period.end else time + 1))
  expect periods.overlap(time, time + 3) == list.any(period => period.overlaps(time, time + 3))
  expect periods.next_start(time)
    == list.map(period => Int(period.start)).filter(start => start > time).min()
}
