import ./parse { parse }

const channels = """
  channel news deadline 3s
  quality 360p cost 1s
  quality 720p cost 1s
  quality 1080p cost 1s piece 3s
  channel kids deadline 3s piece 7s
  quality 360p cost 1s
  worker oslo
  """

// Pieces end at 2s, 4s and 6s, and are due at 5s, 7s and 9s.
fn three_pieces() -> Sequence { Sequence(parse("broadcast length 5.5s\n{channels}").plan, 0) }

test "a piece that comes back early waits for those before it" {
  var sequence = three_pieces()
  sequence.record(4000)
  expect sequence.deliver(1, 7, 4500)
  sequence.publish(4500)
  expect sequence.published().is_empty()

  expect sequence.deliver(0, 8, 4600)
  sequence.publish(4600)
  expect sequence.published() == [:ready(8, 4600), :ready(7, 4500)]
}

test "a piece may come back exactly at its deadline, and the first copy wins" {
  var sequence = three_pieces()
  sequence.record(5000)
  sequence.publish(5000)
  expect sequence.deliver(0, 1, 5000)
  expect not sequence.deliver(0, 2, 5000)
  sequence.publish(5000)
  expect sequence.published() == [:ready(1, 5000)]
}

test "a late piece becomes a gap that keeps its story" {
  var sequence = three_pieces()
  sequence.record(2000)
  expect sequence.note(0, :no_slot)
  expect not sequence.note(0, :no_slot)
  expect sequence.note(0, :sent(1))
  expect not sequence.deliver(0, 1, 5001)
  sequence.publish(5001)
  expect sequence.published() == [:missing([:no_slot, :sent(1)])]
}

test "a piece can't come back before it has been recorded" {
  var sequence = three_pieces()
  sequence.record(1999)
  expect not sequence.deliver(each(-1, 0, 9), 1, 1999)
}

test "the last piece covers the end of the broadcast" {
  var sequence = three_pieces()
  sequence.record(60_000)
  sequence.publish(9000)
  expect not sequence.is_complete()
  sequence.publish(9001)
  expect sequence.is_complete() and sequence.published().size == 3
}

// News in 720p has pieces of 2s, and shares a boundary with the rest of its channel every 6s.
fn after_shortages(times: [Time], pauses: [Str] = []) -> List<Status> {
  lines = pauses.map(period => "pause news quality 720p {period}").join("\n")
  var sequence = Sequence(parse("broadcast length 14s steady 3s\n{channels}\n{lines}").plan, 1)
  for now in 0..=14_000 by 500 {
    if times.has(now) { sequence.suspend(:too_slow, now) }
    sequence.record(now)
  }

  sequence.pieces
}

const offered = Status.missing([])
const short = Status.suspended(:short(:too_slow))
const settling = Status.suspended(:settling)
const waiting = Status.suspended(:awaiting_boundary)
const paused = Status.suspended(:paused)

test "a quality returns at the first shared boundary by which capacity has been steady" {
  expect after_shortages([3000]) == [offered, short, settling, offered, offered, offered, offered]
  expect after_shortages([3500]) == [offered, short, settling, settling, waiting, waiting, offered]
}

test "a second shortage starts the wait again" {
  expect after_shortages([500, 4500])
    == [short, settling, short, settling, waiting, waiting, offered]
}

test "pauses leave out the pieces that start in them, and bring no wait for steady capacity" {
  pauses: List<Str> = each(
    ["from 2s until 6s"],
    ["from 1ms until 4001ms"],
    ["from 4s until 6s", "from 2s until 4s"],
    ["from 1s until 5s", "from 2s until 3s"],
  )
  expect after_shortages([], pauses)
    == [offered, paused, paused, offered, offered, offered, offered]
}

test "a pause in which no piece starts leaves nothing out" {
  expect after_shortages([], ["from 2001ms until 4s"]) == List.filled(7, offered)
}

test "a paused quality returns only at a shared boundary" {
  expect after_shortages([], ["from 4s until 8s"])
    == [offered, offered, paused, paused, waiting, waiting, offered]
}

test "a pause hides a shortage, but doesn't cut its wait short" {
  expect after_shortages([3000], ["from 2s until 6s"])
    == [offered, paused, paused, offered, offered, offered, offered]
  expect after_shortages([3500], ["from 2s until 6s"])
    == [offered, paused, paused, settling, waiting, waiting, offered]
}

// A sequence whose pieces #0, #2 and #4 were tries of their own, and all waited for a slot. The
// last starts at 8s, is recorded at 10s and is due at 11s. It hasn't been published or suspended.
fn in_third_try() -> Sequence {
  text = "broadcast length 1m steady 0s\n{channels}".replace("deadline 3s", "deadline 1s")
  var sequence = Sequence(parse(text.replace(" piece 3s", "")).plan, 1)
  for number in [0, 2, 4] {
    recorded_at = sequence.timing.start(number + 1)
    sequence.record(recorded_at)
    _ = sequence.note(number, :no_slot)
    sequence.publish(recorded_at)
    if number < 4 { sequence.suspend(:crowded_out(1), recorded_at + 1100) }
  }

  sequence
}

test "a try's workers have to be well from the start of its first piece" {
  (troubled_at, is_set_aside) = each((7950, true), (8000, false), (11_050, false))
  var sequence = in_third_try()
  sequence.publish(11_050, troubled_at)
  sequence.suspend(:crowded_out(1), 11_100)
  expect sequence.is_set_aside() == is_set_aside
}

test "a try lasts until the suspension, but a fault after its last gap doesn't excuse it" {
  var sequence = in_third_try()
  sequence.publish(11_050)
  sequence.publish(11_500, troubled_at: 11_500)
  expect not sequence.is_set_aside()
  sequence.suspend(:crowded_out(1), 12_000)
  sequence.record(12_000)
  expect sequence.pieces[5] == :suspended(:set_aside)
}

test "only a lack of capacity or speed is given as the reason in place of being set aside" {
  (shortage, is_given) = each(
    (Shortage.capacity(2000, 1000, []), true),
    (Shortage.too_slow, true),
    (Shortage.no_room([]), false),
    (Shortage.crowded_out(2), false),
  )
  var sequence = in_third_try()
  sequence.publish(11_050)
  sequence.suspend(shortage, 12_000)
  sequence.record(12_000)
  expect sequence.pieces[5] == :suspended(if is_given { :short(shortage) } else { :set_aside })
}

// Piece #5 ends the third try, and #6 is back on air before that try's gap is published.
test "a quality that was set aside while on air blames no shortage once its count is reset" {
  var sequence = in_third_try()
  sequence.suspend(:crowded_out(1), 10_050)
  sequence.record(14_000)
  sequence.publish(14_000)
  expect sequence.is_set_aside() and not sequence.is_suspended()
  sequence.reset_tries(15_000)
  sequence.record(18_000)
  expect sequence.pieces[7..] == [:suspended(:set_aside), offered]
}
