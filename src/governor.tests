import ./messages { Report }
import ./parse { parse }

// The optional qualities are given up from the last to the first. On average they all fit.
const channels = """
  broadcast length 1m steady 4s
  channel news priority 1 deadline 4s
  quality 360p cost 100ms
  quality 720p cost 200ms
  quality 1080p cost 300ms
  channel kids priority 2 deadline 4s
  quality 360p cost 100ms
  quality 720p cost 200ms
  worker a
  """

const news_360p = 0
const news_720p = 1
const news_1080p = 2
const kids_720p = 4

// A governor with all that it goes by. Every worker is well.
data Bench { plan: Plan, governor: Governor, sequences: List<Sequence> }

fn Bench.new(text: Str, suspended: [QualityId] = []) -> Bench {
  plan = parse(text).plan
  var sequences = List.filled_by(plan.qualities.size, id => Sequence(plan, id))
  for id in suspended { sequences[id].suspend(:too_slow, 0) }
  Bench { plan, governor: Governor(plan), sequences }
}

// Returns what each quality is short of.
fn Bench.review(edit self, now: Time) -> List<Shortage?> {
  var timetable = Timetable(@plan), contacts = List<Contact>()
  timetable.move_to(now)
  for worker, machine in @plan.workers {
    contacts.push(Contact(machine.speed, @plan.delay))
    report = Report { worker, sent_at: now, speed: machine.speed, running: [], finished: [] }
    _ = contacts[worker].hear(report, now)
  }

  shortages = @governor.review(@plan, timetable, contacts, @sequences, now)
  List.filled_by(@plan.qualities.size, id => shortages.get(id))
}

// The shortages after `victim` has missed a piece, while those qualities are suspended.
fn after_gap(victim: QualityId, steps: [Step], suspended: [QualityId] = []) -> List<Shortage?> {
  var bench = Bench(channels, suspended)
  bench.governor.note_gap(victim, steps)
  bench.review(500)
}

test "a piece that's missed for want of a slot costs the lowest quality, and is named as why" {
  victim = each(news_720p, news_1080p, kids_720p)
  steps: List<Step> = each([:no_slot, :no_time], [:sent(0), :displaced(0), :no_time])
  expect after_gap(victim, steps) == [none, none, none, none, :crowded_out(victim)]
}

test "a piece that also met a fault, or never lacked a slot, costs no quality" {
  fault = each(Step.went_silent(0), :ran_late(0), :lost(0), :stopped(0))
  steps: List<Step> =
    each([:no_slot, :sent(0), fault], [:sent(0), fault, :displaced(0)], [:no_time])
  expect after_gap(news_720p, steps).all(shortage => shortage is none)
}

test "the gap of a basic quality, or of one that's already suspended, costs no quality" {
  expect after_gap(news_360p, [:no_slot]).all(shortage => shortage is none)
  expect after_gap(kids_720p, [:no_slot], [kids_720p]).all(shortage => shortage is none)
}

test "qualities that are already suspended start their wait again when another is given up" {
  crowded = Shortage.crowded_out(news_720p)
  expect after_gap(news_720p, [:no_slot], [kids_720p]) == [none, none, crowded, none, crowded]
}

// Whether each review at these times finds the 1080p of news crowded out. Just before the first
// two, `victim` has missed a piece. If that's the 720p of kids, it ranks above those of news.
fn is_crowded_out(kids_times: Str, victim: QualityId, times: [Time]) -> List<Bool> {
  var text = channels.replace("priority 2", "priority 2 {kids_times}")
  if victim == kids_720p { text = text.replace("priority 1", "priority 3") }
  var bench = Bench(text), found = List<Bool>()
  for at, now in times {
    if at < 2 { bench.governor.note_gap(victim, [:no_slot]) }
    found.push(bench.review(now)[news_1080p] == :crowded_out(victim))
  }

  found
}

test "the quality that's given up for crowding is the lowest whose channel counts" {
  (times, counts) =
    each(("from 14s", true), ("from 14001ms", false), ("until 6s", true), ("until 4s", false))
  expect is_crowded_out(times, news_720p, [10_000]) == [not counts]
}

// The last deadline of kids is at 10s, and a second gap would keep the 1080p out for 4s.
test "the gaps of a channel that has stopped counting keep no other quality out" {
  expect is_crowded_out("until 6s", kids_720p, [10_050]) == [false]
  expect is_crowded_out("until 6s", kids_720p, [8000, 9000, 10_000, 10_050])
    == [true, true, true, false]
}

// The shortages at 2.5s, after a gap of `victim`, while the 720p of kids is paused.
fn after_gap_in_pause(victim: QualityId, from: Str) -> List<Shortage?> {
  var bench = Bench("{channels}\npause kids quality 720p from {from}")
  bench.sequences[kids_720p].record(2500)
  bench.governor.note_gap(victim, [:no_slot])
  bench.review(2500)
}

test "a paused quality isn't given up for crowding, and waits only once it has lost a piece" {
  crowded = Shortage.crowded_out(news_720p)
  expect after_gap_in_pause(news_720p, "2501ms") == [none, none, none, none, crowded]
  expect after_gap_in_pause(news_720p, "2500ms") == [none, none, crowded, none, none]
  expect after_gap_in_pause(news_720p, "0s") == [none, none, crowded, none, crowded]
}

test "a paused quality's gap costs no quality" {
  expect after_gap_in_pause(kids_720p, "1s").all(shortage => shortage is none)
}

// Only a is fast enough for the costly qualities, and it has room for just one of them.
fn shortages_with_one_fast_slot(lines: Str) -> List<Shortage?> {
  var bench = Bench("broadcast length 1m\n{lines}\nworker a\nworker b slots 20 speed 25%")
  bench.review(0)
}

test "a quality that finds the fast workers full doesn't keep out one that can use the slow" {
  shortages = shortages_with_one_fast_slot("""
    channel news deadline 4s
    quality 360p cost 1.2s
    quality 720p cost 1.2s
    channel kids priority 2 deadline 4s
    quality 360p cost 100ms
    quality 720p cost 200ms
    """)
  expect shortages == [none, :no_room([]), none, none]
}

test "a paused quality books no room on the fast workers, but may be short of it" {
  (paused, of_kids): (Str, Shortage?) = each(("news", none), ("kids", :no_room([])))
  shortages = shortages_with_one_fast_slot("""
    channel news deadline 4s
    quality 360p cost 100ms
    quality 720p cost 1.2s
    channel kids priority 2 deadline 4s
    quality 360p cost 100ms
    quality 720p cost 1.2s
    pause {paused} quality 720p from 0s
    """)
  expect shortages == [none, none, none, of_kids]
}

// Each basic quality is a load of 105, each 720p one of 160, and the 1080p one of 215.
test "a quality is no load for another from the start of its pause until the end, with no notice" {
  var bench = Bench("{channels}\npause news quality 720p from 10s until 20s")
  needs = [9999, 10_000, 19_999, 20_000].map(now => {
    _ = bench.review(now)
    needed = Map.of(bench.governor.shares.list, share => (share.id, share.needed))
    (needed.get(news_720p), needed.get(kids_720p))
  })

  expect needs == [(370, 745), (370, 585), (370, 585), (370, 745)]
}

test "a basic quality that has no room isn't overtaken by one that's no more important" {
  (priority, of_kids): (Int, Shortage?) = each((1, none), (2, :no_room([])), (3, :no_room([])))
  shortages = shortages_with_one_fast_slot("""
    channel news priority 2 deadline 4s
    quality 360p cost 1.9s
    channel kids priority {priority} deadline 4s
    quality 360p cost 100ms
    quality 720p cost 200ms
    """)
  expect shortages == [:no_room([]), of_kids, none]
}
