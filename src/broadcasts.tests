// Broadcasts for the tests of whole runs, most of them random, and ways to read what came of one.
import random
import ./dispatcher { Event }
import ./messages { PieceId }
import ./parse { parse }
import ./scenario {
  Channel, Millis, Period, Plan, Quality, QualityId, Scenario, Span, Time, WorkerId,
}
import ./simulation

// The time between the dispatcher's turns.
pub const turn_length = 50

// The opening of many examples.
pub const news = "broadcast length 20s\nchannel news deadline 3s\nquality 360p cost 500ms\n"

pub fn random_scenario(seed: Int) -> Scenario {
  var rng = random.new(seed)
  var text = "broadcast length 30s steady {rng.below(4)}s seed {seed}\n"
  loss = [0, 0, 5, 40][rng.below(4)]
  text.add("network delay {rng.below(20)}ms..{rng.between(20, 400)}ms loss {loss}% repeat 20%\n")
  for channel in 0..rng.between(1, 4) {
    text.add(
      "channel c{channel} priority {rng.between(1, 3)} deadline {rng.between(500, 6000)}ms\n"
    )
    for level in 1..=rng.between(1, 3) {
      low = rng.below(900 * level)
      piece = [1000, 1920, 2000, 2000, 3000][rng.below(5)]
      text.add("quality q{level} cost {low}ms..{low + rng.below(600)}ms piece {piece}ms\n")
    }
  }

  for worker in 0..rng.between(1, 4) {
    text.add("worker w{worker} slots {rng.between(1, 3)} speed {rng.between(60, 200)}%\n")
    for _ in 0..rng.below(3) {
      kinds = [
        "crash w{worker}",
        "cut w{worker}",
        "slow w{worker} speed {[25, 25, 55][rng.below(3)]}%",
        "lag w{worker} by {[600, 1500, 1500, 3000][rng.below(4)]}ms",
      ]
      start = rng.below(25_000)
      text.add("{kinds[rng.below(4)]} from {start}ms until {start + rng.between(1, 6000)}ms\n")
    }
  }

  parse(text)
}

// A broadcast whose optional qualities often seem to fit, and are then crowded out by basic pieces
// and their duplicates. It has at most one fault, and time for several returns.
pub fn crowded_scenario(seed: Int) -> Scenario {
  var rng = random.new(seed)
  var text = "broadcast length 50s steady {[0, 300, 1000, 2000][rng.below(4)]}ms seed {seed}\n"
  text.add("network delay 20ms..{rng.between(20, 40)}ms\n")
  channels = rng.between(1, 3)
  for channel in 0..channels {
    deadline = [1500, 1900, 1950, 3000, 3000, 5000][rng.below(6)]
    text.add("channel c{channel} priority {rng.between(1, 2)} deadline {deadline}ms\n")
    basic = if channel == 0 and deadline < 5000 { deadline / 2 } else { rng.between(100, 400) }
    text.add("quality q0 cost {basic}ms\n")
    for level in 1..=rng.between(1, 2) {
      cost = deadline * rng.between(45, 85) / 100
      text.add("quality q{level} cost {cost}ms piece {[2000, 2000, 3000, 4000][rng.below(4)]}ms\n")
    }
  }

  text.add("worker a slots {rng.between(1, channels)}\nworker b\n")
  fault = ["crash b", "cut b", "slow b speed 95%", "lag b by 1500ms"][rng.below(4)]
  start = rng.below(70_000)
  parse("{text}{fault} from {start}ms until {start + rng.between(300, 3000)}ms")
}

// A broadcast in which one worker's reports lag by so much that some channel's pieces have just a
// slim chance there. The other worker has one slot, which the channels have to share.
pub fn lagging_scenario(seed: Int) -> Scenario {
  var rng = random.new(seed)
  var text = "broadcast length 30s seed {seed}\nnetwork delay 20ms..{rng.between(20, 100)}ms\n"
  var lag = 0
  for channel in 0..rng.between(2, 4) {
    (deadline, most) = (rng.between(2, 4) * 1000, rng.between(3, 12) * 100)
    least = most * [6, 10][rng.below(2)] / 10
    text.add("channel c{channel} priority {rng.between(1, 3)} deadline {deadline}ms\n")
    text.add("quality q cost {least}ms..{most}ms piece {rng.between(1, 3)}s\n")
    if rng.below(channel + 1) == 0 { lag = deadline - rng.between(least, most + 150) }
  }

  text.add("worker well\nworker lagging slots {rng.between(1, 3)}\n")
  parse("{text}lag lagging by {lag}ms from {rng.below(5000)}ms")
}

// A crowded broadcast with one more channel, which ends when some qualities may have been set
// aside.
pub fn crowded_then_relieved(seed: Int) -> Scenario {
  var scenario = crowded_scenario(seed), rng = random.stream(seed, 1)
  edit plan = scenario.plan
  for level in 0..rng.between(1, 2) {
    plan.qualities.push(Quality {
      name: "q{level}",
      channel: plan.channels.size,
      is_basic: level == 0,
      piece_length: 2000,
      cost: Span.exactly(rng.between(10, 100) + 1000 * level),
    })
  }

  end: Millis = rng.between(10_000, 42_000)
  plan.channels.push(Channel { name: "early", priority: 2, deadline: 1500, on_air: Period { end } })
  scenario
}

// A random or a crowded broadcast, in which most channels come and go, and many workers have
// maintenance.
pub fn scheduled_scenario(seed: Int) -> Scenario {
  with_schedule(if seed % 3 == 0 { crowded_scenario(seed) } else { random_scenario(seed) })
}

fn with_schedule(take scenario: Scenario) -> Scenario {
  var rng = random.stream(scenario.seed, 1)
  length = scenario.plan.length
  for edit channel in scenario.plan.channels {
    if rng.below(3) > 0 { channel.on_air = random_period(edit rng, length / 2, length) }
  }

  for edit machine in scenario.plan.workers {
    for _ in 0..[0, 0, 1, 3][rng.below(4)] {
      longest = [30, 2000, 8000][rng.below(3)]
      machine.maintenance.add(random_period(edit rng, length, longest))
    }
  }

  scenario
}

// Any of the broadcasts above, in which most optional qualities have pauses.
pub fn paused_scenario(seed: Int) -> Scenario {
  var scenario = match seed.floor_mod(4) {
    0 => random_scenario(seed)
    1 => crowded_scenario(seed)
    2 => crowded_then_relieved(seed)
    else => scheduled_scenario(seed)
  }

  var rng = random.stream(seed, 2)
  length = scenario.plan.length
  for edit quality in scenario.plan.qualities {
    if quality.is_basic { continue }
    for _ in 0..[0, 1, 1, 3][rng.below(4)] {
      longest = [30, 3000, 15_000][rng.below(3)]
      quality.pauses.add(random_period(edit rng, length, longest))
    }
  }

  scenario
}

// A broadcast with room for just some of its optional qualities, which get cheaper as they get less
// important. Its deadlines are far, so crowding is rare. A quality may be paused throughout, and a
// channel may start late.
pub fn tight_scenario(seed: Int) -> Scenario {
  var rng = random.new(seed)
  var text = "broadcast length 40s steady {[0, 2000, 4020, 10_000][rng.below(4)]}ms seed {seed}\n"
  text.add("worker a slots 2\n")
  for channel in 0..3 {
    from = if rng.below(6) == 0 { rng.below(30_000) } else { 0 }
    text.add("channel c{channel} priority {channel + 1} deadline 12s from {from}ms\n")
    text.add("quality q0 cost 50ms\n")
    for level in 1..=2 {
      piece = [1000, 2000, 2000, 3000][rng.below(4)]
      percent = (level * rng.between(45, 75)) >> channel
      text.add("quality q{level} cost {piece * percent / 100}ms piece {piece}ms\n")
    }
  }

  if rng.below(4) == 0 { text.add("pause c0 quality q1 from 0s") }
  parse(text)
}

// Adds up to three pauses to a tight broadcast. They start together, or follow one another.
pub fn with_brief_pauses(take scenario: Scenario) -> Scenario {
  var rng = random.stream(scenario.seed, 2)
  var start: Millis = rng.below(40) * 1000
  for _ in 0..rng.between(1, 3) {
    end: Millis = start + [rng.between(1, 3000), rng.between(1, 16) * 1000][rng.below(2)]
    scenario.plan.qualities[[1, 1, 2, 4][rng.below(4)]].pauses.add(Period { start, end })
    if rng.below(2) == 0 { start = end }
  }

  scenario
}

// Many are in whole seconds, so that they tie with pieces, deadlines and each other.
fn random_period(edit rng: random.Rng, latest_start: Int, longest: Int) -> Period {
  step = [1, 1000][rng.below(2)]
  start: Millis = rng.between(0, latest_start / step) * step
  end: Millis = start + rng.between(1, longest).round_up(step)
  Period { start, end: if rng.below(8) == 0 { none } else { end } }
}

// Each quality's published sequence, with a character for each piece.
pub fn outcome(text: Str) -> List<Text> {
  simulation.run(parse(text), _ => {}).map(sequence => {
    marks = sequence.published().map(status => match status {
      :ready(_, _) => "#"
      :missing(_) => "X"
      :suspended(_) => "."
    })

    marks.join("")
  })
}

pub fn events_of(scenario: Scenario) -> List<Event> {
  var events = List<Event>()
  _ = simulation.run(scenario, event => events.push(event))
  events
}

pub fn is_faultless(scenario: Scenario, worker: WorkerId) -> Bool {
  scenario.loss == 0 and scenario.faults.all(fault => fault.worker != worker)
}

pub fn starts_at(plan: Plan, id: QualityId, number: Int) -> Time {
  quality = plan.qualities[id]
  plan.channels[quality.channel].on_air.start + number * quality.piece_length
}

pub fn is_paused_at(plan: Plan, id: QualityId, time: Time) -> Bool {
  plan.qualities[id].pauses.list.any(pause => pause.start <= time < (pause.end else time + 1))
}

pub fn piece_count(plan: Plan, id: QualityId) -> Int {
  Period { start, end } = plan.channels[plan.qualities[id].channel].on_air
  until = if end is some(given) and given < plan.length { given } else { plan.length }
  (until - start).ceil_div(plan.qualities[id].piece_length)
}

pub fn is_shared_boundary(plan: Plan, id: QualityId, number: Int) -> Bool {
  on_air_for = starts_at(plan, id, number) - starts_at(plan, id, 0)
  plan.qualities.all(other => {
    other.channel != plan.qualities[id].channel or on_air_for % other.piece_length == 0
  })
}

pub fn recorded_at(plan: Plan, piece: PieceId) -> Time {
  starts_at(plan, piece.quality, piece.number + 1)
}

pub fn due_at(plan: Plan, piece: PieceId) -> Time {
  recorded_at(plan, piece) + plan.channels[plan.qualities[piece.quality].channel].deadline
}

pub fn is_basic(plan: Plan, piece: PieceId) -> Bool { plan.qualities[piece.quality].is_basic }
