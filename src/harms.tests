// Draws broadcasts in which it's plain what viewers should get, whatever the dispatcher's rules.
import random { Rng }
import ./broadcasts { outcome }

const opening = "broadcast length 20s steady 2s\nnetwork delay 10ms..60ms\n"

// Up to three channels, whose pieces are all sure to be in time at a speed of 100%.
fn feasible_channels(edit rng: Rng, qualities: Int) -> Text {
  var text = ""
  for channel in 0..rng.between(1, 3) {
    deadline = rng.between(1000, 6000)
    text.add("channel c{channel} priority {rng.between(1, 3)} deadline {deadline}ms\n")
    for level in 0..qualities {
      most = (deadline - 350) * rng.between(30, 100) / 100
      piece = [1000, 1920, 2000, 3000][rng.below(4)]
      text.add("quality q{level} cost {most * 9 / 10}ms..{most}ms piece {piece}ms\n")
    }
  }

  text
}

fn is_flawless(sequences: [Text]) -> Bool { sequences.all(marks => marks.trim_chars("#") == "") }

test "if each worker could do it all alone, no fault of one costs a basic piece" (seed: Int) {
  var rng = random.new(seed)
  var text = opening + feasible_channels(edit rng, qualities: 1)
  for worker in 0..rng.between(2, 3) {
    text.add("worker w{worker} slots 40 speed {[100, 100, 170, 300][rng.below(4)]}%\n")
  }

  fault = each(
    "crash w0",
    "maintenance w0",
    "cut w0",
    "slow w0 speed 20%",
    "lag w0 by {rng.between(1, 4000)}ms",
  )
  start = rng.below(15_000)
  expect is_flawless(outcome("{text}{fault} from {start}ms until {start + rng.between(1, 6000)}ms"))
}

// The lag leaves the pieces of kids a slim chance, or a little more or less. Pieces of news come
// often enough to want the other worker's only slot meanwhile.
test "a worker's lag costs no more than a crash could, if the other can do it all" (seed: Int) {
  var rng = random.new(seed)
  most = rng.between(600, 1100)
  least = most - [0, 400][rng.below(2)]
  sequences = outcome("""
    broadcast length 1m seed {seed}
    channel news priority {rng.between(1, 3)} deadline 3s piece 1s
    quality low cost {rng.between(100, 300)}ms
    channel kids priority 2 deadline 3s
    quality low cost {least}ms..{most}ms
    worker well
    worker lagging slots {rng.between(1, 4)}
    lag lagging by {3000 - rng.between(least - 50, most + 150)}ms from {rng.below(10_000)}ms
    """)
  expect sequences.join("").count("X") <= 3
}

// A piece holds the one useful slot for at most 1.7s, so c0 can always wait for one other piece.
test "the most important channel loses nothing to the others, whatever they're short of" (
  seed: Int,
) {
  var rng = random.new(seed)
  speed = [100, 100, 400][rng.below(3)]
  (delay, lag) = ([10, 200][rng.below(2)], [1, 700][rng.below(2)])
  cost = rng.between(200, 1600 - 2 * delay - lag) * speed / 100
  var text = "broadcast length 30s\nnetwork delay {delay}ms\n"
  for channel in 0..rng.between(2, 4) {
    deadline = if channel == 0 { 4000 } else { rng.between(2000, 3900) }
    text.add("channel c{channel} priority {channel + 1} deadline {deadline}ms\n")
    text.add("quality low cost {cost}ms\n")
  }

  text.add("worker useful speed {speed}%\nlag useful by {lag}ms from 0s\n")
  useless = each("", "worker useless slots 100 speed {max(cost / 50, 1)}%")
  expect is_flawless(outcome(text + useless)[..1])
}

// Two to four pieces that are ready together, every 10s. Each could be in time if it went first.
// The times are coarse, so that the messages never decide which of them fit one after another.
data Rival { cost: Int, deadline: Int }

fn rivals(edit rng: Rng) -> List<Rival> {
  List.filled_by(rng.between(2, 4), _ => {
    cost = 500 * rng.between(1, 4)
    Rival { cost, deadline: cost + 500 * rng.below(6) + 400 }
  })
}

// The first rival is the most important, and the channels are listed from any of them.
fn basic_outcome(edit rng: Rng, all: [Rival]) -> List<Text> {
  first = rng.below(all.size)
  var text = "broadcast length 30s\nnetwork delay 20ms\nworker only\n"
  for line in 0..all.size {
    at = (first + line) % all.size
    text.add("channel c{at} priority {at + 1} deadline {all[at].deadline}ms piece 10s\n")
    text.add("quality low cost {all[at].cost}ms\n")
  }

  sequences = outcome(text)
  List.filled_by(all.size, at => sequences[(at - first).floor_mod(all.size)])
}

// Whether the pieces would all be in time if the earliest deadline went first.
fn all_fit(all: [Rival]) -> Bool {
  all.all(rival => {
    all.filter(other => other.deadline <= rival.deadline).sum(other => other.cost) <= rival.deadline
  })
}

test "of basic pieces that are ready together, the most important are published if they can be" (
  seed: Int,
) {
  var rng = random.new(seed)
  all = rivals(edit rng)
  sequences = basic_outcome(edit rng, all)
  for count in 1..=all.size {
    if all_fit(all[..count]) { expect is_flawless(sequences[..count]) }
  }
}

// The marks of optional qualities with one piece each, of which the first is given up last. They're
// in one channel with the longest of the deadlines, or else in channels of falling priority. No
// basic piece is ready until they're all due.
fn optional_outcome(all: [Rival], is_one_channel: Bool) -> List<Text> {
  longest = all.map(rival => rival.deadline).max() else panic("there are rivals")
  var text = "broadcast length 10s\nnetwork delay 20ms\nworker only\n", ids = List<Int>()
  for at, rival in all {
    if at == 0 or not is_one_channel {
      deadline = if is_one_channel { longest } else { rival.deadline }
      text.add("channel c{at} priority {at + 1} deadline {deadline}ms\n")
      text.add("quality low cost 1ms piece 20s\n")
    }

    ids.push(text.count("quality"))
    text.add("quality q{at} cost {rival.cost}ms piece 10s\n")
  }

  sequences = outcome(text)
  ids.map(id => sequences[id])
}

test "of optional pieces that are ready together, the one that's given up last is published" (
  seed: Int,
) {
  var rng = random.new(seed)
  all = rivals(edit rng)
  is_one_channel = each(false, true)
  sequences = optional_outcome(all, is_one_channel)
  expect sequences[0] == "#"

  // Nor is one lost to a higher quality of its channel.
  for count in 1..=all.size {
    work = all[..count].sum(rival => rival.cost)
    if is_one_channel and all.any(rival => work <= rival.deadline) {
      expect is_flawless(sequences[..count])
    }
  }
}

// The plenty is in one large worker or in many small ones, beside a few workers of any speed.
fn with_plenty(seed: Int, workers: Int, slots: Int) -> Text {
  var rng = random.new(seed)
  var text = opening + feasible_channels(edit rng, qualities: 2)
  for worker in 0..rng.between(1, 3) {
    text.add("worker few{worker} slots {rng.between(1, 2)} speed {rng.between(80, 200)}%\n")
  }

  for worker in 0..workers { text.add("worker plenty{worker} slots {slots}\n") }
  text
}

test "with no fault and plenty of slots, every piece of every quality is published" (seed: Int) {
  (workers, slots) = each((1, 80), (80, 1))
  expect is_flawless(outcome(with_plenty(seed, workers, slots)))
}

// Here a duplicate that was thrown out would need a fast slot again, and throw out an optional
// piece.
expect is_flawless(outcome(with_plenty(798, 80, 1)))

test "when everything is known in advance, an optional quality is whole or suspended" (seed: Int) {
  var rng = random.new(seed)
  (delay, cost, speed) = (rng.below(200), rng.between(300, 3000), rng.between(50, 200))
  deadline = 2 * delay + cost * 100 / speed + rng.below(150)
  marks = outcome("""
    broadcast length 20s
    network delay {delay}ms
    channel c deadline {deadline}ms
    quality low cost 10ms
    quality high cost {cost}ms piece {rng.between(1000, 3000)}ms
    worker w slots 40 speed {speed}%
    """)[1]
  expect marks.trim_chars("#") == "" or marks.trim_chars(".") == ""
}
