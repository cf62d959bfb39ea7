// Whole runs in which the operator pauses a quality.
import random
import ./broadcasts {
  events_of, is_paused_at, outcome, paused_scenario, starts_at, tight_scenario, with_brief_pauses,
}
import ./dispatcher { Event }
import ./periods { Periods }
import ./scenario { Period, Scenario, Span }
import ./sequence { Status }
import ./simulation

test "nothing happens to a paused piece but that it's called paused, and no other is" (seed: Int) {
  scenario = paused_scenario(seed)
  for Event { piece, change, .. } in events_of(scenario) {
    start = starts_at(scenario.plan, piece.quality, piece.number)
    expect (change == :published(:suspended(:paused)))
      == is_paused_at(scenario.plan, piece.quality, start)
  }
}

// It's the last quality, so that no other takes its rank from it.
test "what a quality would cost makes no difference if it's paused throughout" (seed: Int) {
  var scenario = paused_scenario(seed)
  last = scenario.plan.qualities.size - 1
  if scenario.plan.qualities[last].is_basic { return }
  scenario.plan.qualities[last].pauses = Periods([Period {}])
  events = events_of(scenario)
  scenario.plan.qualities[last].cost = Span.exactly(each(1, 100_000))
  expect events_of(scenario) == events
}

test "with plenty of slots, a pause costs only the pieces that start in it" (seed: Int) {
  var rng = random.new(seed)
  (from, length) = (rng.below(40) * 500, rng.between(1, 16) * 500)
  sequences = outcome("""
    broadcast length 20s steady 2s
    network delay 10ms..60ms
    channel news deadline 4s
    quality low cost 400ms
    quality middle cost 1s
    quality high cost 2s
    worker a slots 10
    pause news quality middle from {from}ms until {from + length}ms
    """)
  marks =
    List.filled_by(10, number => if from <= 2000 * number < from + length { "." } else { "#" })
  expect sequences == ["##########", marks.join(""), "##########"]
}

fn statuses(scenario: Scenario) -> List<Status> {
  simulation.run(scenario, _ => {}).flat_map(sequence => copy sequence.published())
}

// Whether the pauses cost a piece for lack of capacity, and whether they got one tried.
fn effect_of_pauses(seed: Int) -> (Bool, Bool) {
  scenario = tight_scenario(seed)
  before = statuses(scenario)
  var is_any_lost = false, is_any_gained = false
  for at, status in statuses(with_brief_pauses(scenario)) {
    if before[at] is :suspended(_) {
      if status is not :suspended(_) { is_any_gained = true }
    } else if status is :suspended(:short(:capacity(_, _, _) | :no_room(_))) {
      is_any_lost = true
    }
  }

  (is_any_lost, is_any_gained)
}

test "pauses that bring no quality on air suspend no other for lack of capacity" (seed: Int) {
  (is_any_lost, is_any_gained) = effect_of_pauses(seed)
  expect is_any_gained or not is_any_lost
}

test "pauses often do bring one quality on air at the cost of another" {
  expect List.filled_by(60, effect_of_pauses).count(effect => effect == (true, true)) >= 5
}

// The 1080p of news fits only while its 720p is paused, and then leaves no room for the 720p of
// kids.
fn after_pauses(lines: Str) -> (Bool, Bool) {
  sequences = outcome("""
    broadcast length 1m
    network delay 20ms
    channel news deadline 4s
    quality 360p cost 400ms
    quality 720p cost 1.4s
    quality 1080p cost 1.5s
    channel kids priority 2 deadline 4s
    quality 360p cost 600ms
    quality 720p cost 800ms
    worker oslo slots 2
    {lines}
    """)
  (sequences[2].contains("#"), sequences[4].contains("."))
}

// From 11s, the first piece of 1080p would be recorded at 24s, and from 48s at 60s, which is the
// last.
test "a pause costs another quality just when it lasts until a piece is tried" {
  (times, is_long_enough) = each(
    ("from 11s until 24s", false),
    ("from 11s until 24001ms", true),
    ("from 11s until 20s\npause news quality 720p from 20s until 30s", true),
    ("from 11s until 30s\npause news quality 1080p from 20s until 28s", false),
    ("from 0s until 2s", false),
    ("from 0s until 2001ms", true),
    ("from 48s", true),
    ("from 49s", false),
  )
  expect after_pauses("pause news quality 720p {times}") == (is_long_enough, is_long_enough)
}
