// Random broadcasts with every kind of fault, for the tests of whole runs.
import random
import ./messages { PieceId }
import ./parse { parse }
import ./scenario { Plan, Scenario, Time }
import ./simulation

// The time between the dispatcher's turns.
pub const turn_length = 50

pub fn random_scenario(seed: Int) -> Scenario {
  var rng = random.new(seed)
  var text = "broadcast length 30s steady {rng.below(4)}s seed {seed}\n"
  loss = [0, 0, 5, 40][rng.below(4)]
  text.add("network delay {rng.below(20)}ms..{rng.between(20, 400)}ms loss {loss}% repeat 20%\n")
  for channel in 0..rng.between(1, 4) {
    text.add(
      "channel c{channel} priority {rng.between(1, 3)} deadline {rng.between(500, 6000)}ms\n"
    )
    for level in 1..=rng.between(1, 3) {
      low = rng.below(900 * level)
      piece = [1000, 1920, 2000, 2000, 3000][rng.below(5)]
      text.add("quality q{level} cost {low}ms..{low + rng.below(600)}ms piece {piece}ms\n")
    }
  }

  for worker in 0..rng.between(1, 4) {
    text.add("worker w{worker} slots {rng.between(1, 3)} speed {rng.between(60, 200)}%\n")
    for _ in 0..rng.below(3) {
      kinds = [
        "crash w{worker}",
        "cut w{worker}",
        "slow w{worker} speed {[25, 25, 55][rng.below(3)]}%",
        "lag w{worker} by {[600, 1500, 1500, 3000][rng.below(4)]}ms",
      ]
      start = rng.below(25_000)
      text.add("{kinds[rng.below(4)]} from {start}ms until {start + rng.between(1, 6000)}ms\n")
    }
  }

  parse(text)
}

// A broadcast whose optional qualities often seem to fit, and are then crowded out by basic pieces
// and their duplicates. It has at most one fault, and time for several returns.
pub fn crowded_scenario(seed: Int) -> Scenario {
  var rng = random.new(seed)
  var text = "broadcast length 50s steady {[0, 300, 1000, 2000][rng.below(4)]}ms seed {seed}\n"
  text.add("network delay 20ms..{rng.between(20, 40)}ms\n")
  channels = rng.between(1, 3)
  for channel in 0..channels {
    deadline = [1500, 1900, 1950, 3000, 3000, 5000][rng.below(6)]
    text.add("channel c{channel} priority {rng.between(1, 2)} deadline {deadline}ms\n")
    basic = if channel == 0 and deadline < 5000 { deadline / 2 } else { rng.between(100, 400) }
    text.add("quality q0 cost {basic}ms\n")
    for level in 1..=rng.between(1, 2) {
      cost = deadline * rng.between(45, 85) / 100
      text.add("quality q{level} cost {cost}ms piece {[2000, 2000, 3000, 4000][rng.below(4)]}ms\n")
    }
  }

  text.add("worker a slots {rng.between(1, channels)}\nworker b\n")
  fault = ["crash b", "cut b", "slow b speed 95%", "lag b by 1500ms"][rng.below(4)]
  start = rng.below(70_000)
  parse("{text}{fault} from {start}ms until {start + rng.between(300, 3000)}ms")
}

// Each quality's published sequence, with a character for each piece.
pub fn outcome(text: Str) -> List<Text> {
  simulation.run(parse(text), _ => {}).map(sequence => {
    marks = sequence.published().map(status => match status {
      :ready(_, _) => "#"
      :missing(_) => "X"
      :suspended(_) => "."
    })

    marks.join("")
  })
}

pub fn recorded_at(plan: Plan, piece: PieceId) -> Time {
  (piece.number + 1) * plan.qualities[piece.quality].piece_length
}

pub fn due_at(plan: Plan, piece: PieceId) -> Time {
  recorded_at(plan, piece) + plan.channels[plan.qualities[piece.quality].channel].deadline
}

pub fn is_basic(plan: Plan, piece: PieceId) -> Bool { plan.qualities[piece.quality].is_basic }
