// These tests play the workers by hand, to give the dispatcher exact reports at exact times.
import ./messages { Progress }
import ./parse { parse }

// The first piece is recorded by 2s, and is due at 6s.
const one_channel = "channel news deadline 4s\nquality 360p cost 500ms\n"
const first_piece = PieceId { quality: 0, number: 0 }

fn dispatcher_for(lines: Str) -> Dispatcher {
  Dispatcher(parse("broadcast length 2s\n{lines}").plan)
}

fn idle(worker: WorkerId, sent_at: Time) -> Report {
  Report { worker, sent_at, speed: 100, running: [], finished: [] }
}

fn busy(order: Order, sent_at: Time, finishes_at: Time) -> Report {
  Report {
    ..idle(order.worker, sent_at),
    running: [Progress { ticket: order.ticket, finishes_at }],
  }
}

// Hears these reports with no delay, and takes a turn.
fn Dispatcher.turn_after(edit self, reports: [Report]) -> List<Order> {
  for report in reports { @receive(report, report.sent_at) }
  @take_turn(reports[0].sent_at)
}

fn Dispatcher.story(self, quality: Int = 0) -> List<Step> {
  :missing(steps) = @sequences[quality].pieces[0] else panic("the piece isn't missing")
  steps
}

test "the earliest deadline goes first, and priority breaks a tie" {
  (deadline, winner) = each(("4s", 1), ("5s", 0))
  var dispatcher = dispatcher_for("""
    channel kids priority 2 deadline 4s
    quality 360p cost 500ms
    channel news priority 1 deadline {deadline}
    quality 360p cost 500ms
    worker a
    """)
  expect dispatcher.turn_after([idle(0, 2000)]).map(order => order.piece.quality) == [winner]
}

test "a piece is reassigned when its worker goes silent, and the first copy back counts" {
  var dispatcher = dispatcher_for("{one_channel}worker a\nworker b")
  _ = dispatcher.turn_after([idle(0, 2000), idle(1, 2000)])
  _ = dispatcher.turn_after([idle(1, 3100)])
  expect dispatcher.story() == [:sent(0), :went_silent(0), :sent(1)]

  both = [0, 1].map(worker => Report { ..idle(worker, 3700), finished: [first_piece] })
  expect dispatcher.turn_after(both).is_empty()
  expect dispatcher.sequences[0].published() == [:ready(0, 3700)]
}

test "a piece is reassigned when its worker says that it will be late" {
  var dispatcher = dispatcher_for("{one_channel}worker a\nworker b")
  order = dispatcher.turn_after([idle(0, 2000), idle(1, 2000)])[0]
  _ = dispatcher.turn_after([busy(order, 2250, 7000), idle(1, 2250)])
  expect dispatcher.story() == [:sent(0), :ran_late(0), :sent(1)]
}

test "an order is lost only if a report that left well after it doesn't mention it" {
  var dispatcher = dispatcher_for("{one_channel}worker a")
  _ = dispatcher.turn_after([idle(0, 2000)])
  dispatcher.receive(idle(0, 2020), 2400)
  expect dispatcher.take_turn(2400).is_empty()
  _ = dispatcher.turn_after([idle(0, 2450)])
  expect dispatcher.story() == [:sent(0), :lost(0), :sent(0)]
}

test "a piece that just misses its deadline isn't said to be lost" {
  var dispatcher = dispatcher_for("{one_channel}worker a")
  _ = dispatcher.turn_after([idle(0, 2000)])
  dispatcher.receive(each(idle(0, 6010), Report { ..idle(0, 6000), finished: [first_piece] }), 6030)
  expect dispatcher.story() == [:sent(0)]
}

test "an overtaken report can deliver a piece, but can't change what's known of a job" {
  var dispatcher = dispatcher_for("{one_channel}worker a")
  order = dispatcher.turn_after([idle(0, 2000)])[0]
  dispatcher.receive(busy(order, 2400, 2500), 2400)
  dispatcher.receive(busy(order, 2200, 9000), 2450)
  _ = dispatcher.take_turn(2450)
  expect dispatcher.story() == [:sent(0)]

  dispatcher.receive(idle(0, 2600), 2600)  // The worker has restarted.
  dispatcher.receive(Report { ..idle(0, 2500), finished: [first_piece] }, 2700)
  expect dispatcher.sequences[0].pieces == [:ready(0, 2700)]
}

test "a piece that comes back after its deadline stays a gap" {
  var dispatcher = dispatcher_for("{one_channel}worker a")
  _ = dispatcher.turn_after([idle(0, 2000)])
  _ = dispatcher.take_turn(6050)
  _ = dispatcher.turn_after([Report { ..idle(0, 6100), finished: [first_piece] }])
  expect dispatcher.sequences[0].published() == [:missing([:sent(0)])]
}

test "a basic piece is duplicated as soon as it's overdue" {
  var dispatcher = dispatcher_for("{one_channel}worker a slots 2\nworker b")
  _ = dispatcher.turn_after([idle(0, 2000), idle(1, 2000)])
  expect dispatcher.take_turn(2650).is_empty()
  _ = dispatcher.take_turn(2700)
  expect dispatcher.story() == [:sent(0), :duplicated(1)]
}

test "with no time for a second try, a basic piece gets one duplicate and an optional one gets none" {
  var dispatcher = dispatcher_for("""
    channel news deadline 4s
    quality 360p cost 2s
    quality 720p cost 3s
    worker a slots 2
    worker b slots 2
    worker c slots 2
    """)
  for now in [2000, 2050] {
    _ = dispatcher.turn_after([0, 1, 2].map(worker => idle(worker, now)))
  }

  expect dispatcher.take_turn(2100).is_empty()
  expect dispatcher.story(0) == [:sent(0), :duplicated(1)]
  expect dispatcher.story(1) == [:sent(0)]
}

test "a worker that was lately silent is avoided, and isn't trusted alone with a basic piece" {
  is_b_steady = each(true, false)
  var dispatcher = dispatcher_for("{one_channel}worker a\nworker b")
  if is_b_steady { dispatcher.receive(idle(1, 1500), 1500) }
  _ = dispatcher.take_turn(1500)
  for now in [2000, 2050] { _ = dispatcher.turn_after([idle(0, now), idle(1, now)]) }
  story: List<Step> = if is_b_steady { [:sent(1)] } else { [:sent(0), :duplicated(1)] }
  expect dispatcher.story() == story
}

test "waiting basic pieces take a duplicate's slot, but not the last copy's" {
  var dispatcher = dispatcher_for("""
    channel news deadline 4s
    quality 360p cost 2s
    channel sport deadline 4s piece 2.1s
    quality 360p cost 2s
    channel kids deadline 4s piece 2.1s
    quality 360p cost 2s
    worker a
    worker b
    """)
  for now in [2000, 2050] { _ = dispatcher.turn_after([idle(0, now), idle(1, now)]) }
  _ = dispatcher.take_turn(2100)
  expect dispatcher.story(0) == [:sent(0), :duplicated(1), :displaced(1)]
  expect dispatcher.story(1) == [:sent(1)]
  expect dispatcher.story(2) == [:no_slot]
}

test "a basic piece throws an optional one out of its slot" {
  var dispatcher = dispatcher_for("{one_channel}quality 720p cost 2s\nworker a\nworker b")
  optional = dispatcher.turn_after([idle(0, 2000), idle(1, 2000)])[1]
  _ = dispatcher.turn_after([busy(optional, 3100, 4000)])
  expect dispatcher.story(0) == [:sent(0), :went_silent(0), :sent(1)]
  expect dispatcher.story(1) == [:sent(1), :displaced(1)]
}

test "of two copies, the one that's overdue gives up its slot, even though it's the older" {
  var dispatcher = dispatcher_for("""
    {one_channel}channel sport deadline 4s piece 2.8s
    quality 360p cost 500ms
    worker a
    worker b
    """)
  _ = dispatcher.turn_after([idle(0, 2000), idle(1, 2000)])
  for now in [2700, 2800] { _ = dispatcher.take_turn(now) }
  expect dispatcher.story(0) == [:sent(0), :duplicated(1), :displaced(0)]
  expect dispatcher.story(1) == [:sent(0)]
}

test "a basic piece throws out the less important channel's piece, or else the newer one" {
  (kids_priority, loser) = each((3, 1), (2, 3), (1, 3))
  var dispatcher = dispatcher_for("""
    channel kids priority {kids_priority} deadline 9s piece 9s
    quality 360p cost 100ms
    quality 720p cost 1s piece 2s
    channel news priority 2 deadline 9s piece 9s
    quality 360p cost 100ms
    quality 720p cost 1s piece 2.1s
    channel sport deadline 4s piece 2.2s
    quality 360p cost 100ms
    worker a slots 2
    """)
  _ = dispatcher.turn_after([idle(0, 2000)])
  for now in [2100, 2200] { _ = dispatcher.take_turn(now) }
  expect [1, 3].filter(quality => dispatcher.story(quality).has(:displaced(0))) == [loser]
}

test "a basic piece is duplicated just when a second try at its slowest wouldn't fit" {
  // Each try takes up to 1160ms, and the dispatcher needs a turn between them.
  (deadline, copies) = each((2370, 1), (2369, 2))
  var dispatcher =
    dispatcher_for("channel news deadline {deadline}ms\nquality 360p cost 1s\nworker a\nworker b")
  _ = dispatcher.turn_after([idle(0, 2000), idle(1, 2000)])
  _ = dispatcher.take_turn(2050)
  expect dispatcher.story().size == copies
}

test "a worker is trusted alone again once it has been well for `steady`" {
  (steady, copies) = each((549, 1), (550, 2))
  text = "broadcast length 2s steady {steady}ms\n{one_channel}worker a\nworker b"
  var dispatcher = Dispatcher(parse(text).plan)
  _ = dispatcher.take_turn(1500)  // Both are silent.
  for now in [2000, 2050] { _ = dispatcher.turn_after([idle(0, now), idle(1, now)]) }
  expect dispatcher.story().size == copies
}

test "a worker that's back from maintenance is neither avoided nor duplicated" {
  var dispatcher =
    dispatcher_for("{one_channel}worker a\nworker b\nmaintenance a from 0s until 1.9s")
  _ = dispatcher.turn_after([idle(1, 1500)])
  for now in [2000, 2050] { _ = dispatcher.turn_after([idle(0, now), idle(1, now)]) }
  expect dispatcher.story() == [:sent(0)]
}

// In the second case, a is back and has reported before the dispatcher's next turn.
test "a piece that's still held when maintenance starts is reassigned, and isn't called lost" {
  (times, next) = each(("from 2700ms", 1), ("from 2660ms until 2670ms", 0))
  var dispatcher = dispatcher_for("{one_channel}worker a\nworker b\nmaintenance a {times}")
  for now in [2000, 2700] { _ = dispatcher.turn_after([idle(0, now), idle(1, now)]) }
  expect dispatcher.story() == [:sent(0), :stopped(0), :sent(next)]
}

test "maintenance isn't blamed for a piece that's due just as it starts" {
  (start, is_blamed) = each((5999, true), (6000, false))
  var dispatcher = dispatcher_for("{one_channel}worker a\nmaintenance a from {start}ms")
  _ = dispatcher.turn_after([idle(0, 2000)])
  _ = dispatcher.take_turn(6000)
  expect dispatcher.story().has(:stopped(0)) == is_blamed
}

// Each try takes up to 660ms, and the dispatcher needs a turn between them.
test "a worker isn't counted on for a second try that its maintenance would rule out" {
  (start, copies) = each((3370, 1), (3369, 2))
  var dispatcher = dispatcher_for("{one_channel}worker a\nworker b\nmaintenance b from {start}ms")
  _ = dispatcher.turn_after([idle(0, 2000), idle(1, 2000)])
  _ = dispatcher.take_turn(2050)
  expect dispatcher.story().size == copies
}

// Only `fast` would be likely to finish the piece of sport.
test "a piece that maintenance leaves a long shot gives way to one that's likely to make it" {
  var dispatcher = dispatcher_for("""
    {one_channel}channel sport deadline 3s
    quality 360p cost 2.9s..3.5s
    worker a
    worker fast speed 200%
    maintenance fast from 2.1s
    """)
  orders = dispatcher.turn_after([idle(0, 2000), idle(1, 2000)])
  expect orders.map(order => order.piece) == [first_piece]
}

// Worker b reports 2s late, so a piece of kids has just a slim chance there. The first piece of
// news holds a until 4.55s, and by then the second is waiting.
fn with_doubtful_copy(news_deadline: Str) -> Dispatcher {
  var dispatcher = Dispatcher(
    parse("""
      broadcast length 4.6s
      network delay 20ms
      channel news deadline {news_deadline} piece 300ms from 3.7s until 4.3s
      quality 360p cost 1.9s
      channel kids deadline 3s piece 2s from 2.1s until 4s
      quality 360p cost 1s
      worker a speed 400%
      worker b
      """).plan
  )
  dispatcher.receive(idle(1, 1980), 4000)
  dispatcher.receive(Report { ..idle(0, 4000), speed: 400 }, 4000)
  for now in [4000, 4100] { _ = dispatcher.take_turn(now) }
  dispatcher.receive(Report { ..idle(0, 4550), speed: 400, finished: [first_piece] }, 4550)
  dispatcher
}

// The piece of kids is due at 7.1s.
test "a piece with a doubtful copy waits in line for a sure one, as if it had none" {
  (news_deadline, winner) = each(("2.7s", 0), ("2.9s", 1))
  var dispatcher = with_doubtful_copy(news_deadline)
  expect dispatcher.story(1) == [:sent(1)]
  expect dispatcher.take_turn(4550).map(order => order.piece.quality) == [winner]
}

test "a sure copy keeps its slot from a waiting basic piece, even though a doubtful one is older" {
  var dispatcher = with_doubtful_copy("2.9s")
  for now in [4550, 4600] { _ = dispatcher.take_turn(now) }
  expect dispatcher.story(1) == [:sent(1), :duplicated(0)]
}
