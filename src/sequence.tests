// Pieces end at 2s, 4s and 6s, and are due at 5s, 7s and 9s.
fn three_pieces() -> Sequence { Sequence(2000, 3000, 5500) }

test "a piece that comes back early waits for those before it" {
  var sequence = three_pieces()
  sequence.record(4000)
  expect sequence.deliver(1, 7, 4500)
  sequence.publish(4500)
  expect sequence.published().is_empty()

  expect sequence.deliver(0, 8, 4600)
  sequence.publish(4600)
  expect sequence.published() == [:ready(8, 4600), :ready(7, 4500)]
}

test "a piece may come back exactly at its deadline, and the first copy wins" {
  var sequence = three_pieces()
  sequence.record(5000)
  sequence.publish(5000)
  expect sequence.deliver(0, 1, 5000)
  expect not sequence.deliver(0, 2, 5000)
  sequence.publish(5000)
  expect sequence.published() == [:ready(1, 5000)]
}

test "a late piece becomes a gap that keeps its story" {
  var sequence = three_pieces()
  sequence.record(2000)
  expect sequence.note(0, :no_slot)
  expect not sequence.note(0, :no_slot)
  expect sequence.note(0, :sent(1))
  expect not sequence.deliver(0, 1, 5001)
  sequence.publish(5001)
  expect sequence.published() == [:missing([:no_slot, :sent(1)])]
}

test "a piece can't come back before it has been recorded" {
  var sequence = three_pieces()
  sequence.record(1999)
  expect not sequence.deliver(each(-1, 0, 9), 1, 1999)
}

test "the last piece covers the end of the broadcast" {
  var sequence = three_pieces()
  sequence.record(60_000)
  sequence.publish(9000)
  expect not sequence.is_complete()
  sequence.publish(9001)
  expect sequence.is_complete() and sequence.published().size == 3
}
