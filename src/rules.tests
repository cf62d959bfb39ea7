// Checks the rules in NOTES.md on whole random broadcasts, from the events alone.
import ./broadcasts {
  due_at, events_of, is_faultless, is_shared_boundary, paused_scenario, piece_count,
  random_scenario, recorded_at, scheduled_scenario, turn_length,
}
import ./dispatcher { Event }
import ./messages { PieceId }
import ./parse { parse }
import ./scenario { Scenario, Span, WorkerId }
import ./sequence { Status }
import ./simulation

test "every piece is published once, in order and on time, and never changes" (seed: Int) {
  scenario = each(random_scenario(seed), scheduled_scenario(seed), paused_scenario(seed))
  plan = scenario.plan
  var seen = List.filled(plan.qualities.size, List<Status>()), delivered = Set<PieceId>()
  sequences = simulation.run(scenario, event => {
    Event { at, piece, change } = event
    if change is :delivered(_) { delivered.add(piece) }
    if change is :published(status) {
      expect piece.number == seen[piece.quality].size
      expect recorded_at(plan, piece) <= at <= due_at(plan, piece) + turn_length
      expect (status is :ready(_, _)) == delivered.has(piece)
      seen[piece.quality].push(status)
    }
  })

  for id in 0..plan.qualities.size {
    expect sequences[id].published() == seen[id]
    expect seen[id].size == piece_count(plan, id)
  }
}

test "only optional qualities are suspended, for a reason, and until a shared boundary" (
  seed: Int,
) {
  scenario = each(random_scenario(seed), scheduled_scenario(seed), paused_scenario(seed))
  qualities = scenario.plan.qualities
  for id, sequence in simulation.run(scenario, _ => {}) {
    var was_suspended = false
    for number, status in sequence.published() {
      if status is :suspended(omission) {
        expect not qualities[id].is_basic

        // A shortage may be over by the time that a later channel starts.
        starts_later = number == 0 and sequence.timing.start(0) > 0
        expect was_suspended or starts_later or omission is :short(_) | :set_aside | :paused
      } else if was_suspended {
        expect is_shared_boundary(scenario.plan, id, number)
      }

      was_suspended = status is :suspended(_)
    }
  }
}

test "every gap has a story, and none blames a worker that had no fault" (seed: Int) {
  scenario = each(random_scenario(seed), scheduled_scenario(seed), paused_scenario(seed))
  for event in events_of(scenario) {
    if event.change is :published(:missing(steps)) { expect not steps.is_empty() }
    if event.change is :step(:went_silent(worker)) | :step(:lost(worker)) {
      expect not is_faultless(scenario, worker)
    }
  }
}

fn basic_gaps(scenario: Scenario) -> List<(Int, Int)> {
  events_of(scenario).filter_map(event => {
    quality = scenario.plan.qualities[event.piece.quality]
    is_gap = quality.is_basic and event.change is :published(:missing(_))
    if is_gap { (quality.channel, event.piece.number) } else { none }
  })
}

// Luck is taken out of these runs, so that the optional qualities are the only difference. A very
// long search may find one of the rare exceptions that README.md's limits allow for.
test "with exact costs and no fault, optional qualities seldom cost a basic piece" (seed: Int) {
  var plan = random_scenario(seed).plan
  plan.delay = Span.exactly(plan.delay.high)
  for edit quality in plan.qualities { quality.cost = Span.exactly(quality.cost.high) }
  if each(true, false) {
    for edit machine in plan.workers { machine.speed = 100 }
  }

  full = Scenario { plan, seed, loss: 0, repeat: 0, faults: [] }
  plan.qualities.retain(quality => quality.is_basic)
  expect basic_gaps(full) == basic_gaps(Scenario { ..full, plan })
}

// The optional pieces decide whether `kids` goes to a or b, and so which duplicate would end up on
// c. Only a copy there can save piece #1 of `sport`.
test "optional work that moves a duplicate doesn't keep a basic piece from a sure copy" {
  var scenario = parse("""
    broadcast length 4s steady 2s
    network delay 230ms
    channel film priority 3 deadline 4563ms
    quality low cost 342ms
    quality high cost 100ms
    channel music priority 3 deadline 1396ms piece 3s
    quality low cost 325ms
    quality high cost 327ms
    channel kids priority 2 deadline 1398ms piece 1s
    quality low cost 315ms
    channel sport priority 2 deadline 1385ms piece 1s
    quality low cost 922ms
    channel news priority 2 deadline 1143ms piece 1920ms
    quality low cost 773ms
    quality high cost 590ms
    channel talk priority 2 deadline 1310ms
    quality low cost 282ms
    quality high cost 1426ms
    worker a slots 3
    worker b slots 2
    worker c speed 150%
    """)
  gaps = basic_gaps(scenario)
  scenario.plan.qualities.retain(quality => quality.is_basic)
  expect gaps == basic_gaps(scenario) and not gaps.has((3, 1))
}

test "no piece is sent to a worker that's stopped for maintenance" (seed: Int) {
  scenario = scheduled_scenario(seed)
  for Event { at, change, .. } in events_of(scenario) {
    :step(:sent(worker) | :duplicated(worker)) = change else continue
    for period in scenario.plan.workers[worker].maintenance.list {
      expect at < period.start or (period.end is some(end) and at > end)
    }
  }
}

// The workers that have each piece that's still wanted, as far as the events tell. The witness
// looks only at each turn, so it can't say what was held at the very moment that maintenance
// started.
type Holdings { holders: Map<PieceId, List<WorkerId>> = Map() }

fn Holdings.apply(edit self, event: Event) {
  :step(step) = event.change else {
    _ = @holders.swap_remove(event.piece)
    return
  }

  edit holders = @holders.get_or_insert(event.piece, [])
  match step {
    :sent(worker) | :duplicated(worker) => holders.push(worker)
    :lost(worker) | :stopped(worker) | :displaced(worker) =>
      holders.retain(holder => holder != worker)
    :went_silent(_) | :ran_late(_) | :no_slot | :no_time => {}
  }
}

test "with no fault and no lost message, maintenance destroys no work that's still wanted" (
  seed: Int,
) {
  scenario = Scenario { ..scheduled_scenario(seed), loss: 0, faults: [] }
  events = events_of(scenario)
  expect not events.any(event => event.change is :step(:stopped(_) | :lost(_) | :went_silent(_)))
  for worker, machine in scenario.plan.workers {
    for period in machine.maintenance.list {
      var holdings = Holdings {}
      for event in events.filter(event => event.at <= period.start) { holdings.apply(event) }
      held = holdings.holders.filter((_, holders) => holders.has(worker)).keys()
      expect held.all(piece => due_at(scenario.plan, piece) <= period.start)
    }
  }
}
