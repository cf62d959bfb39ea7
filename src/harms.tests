// Draws broadcasts in which it's plain what viewers should get, whatever the dispatcher's rules.
import random { Rng }
import ./broadcasts { outcome }

const opening = "broadcast length 20s steady 2s\nnetwork delay 10ms..60ms\n"

// Up to three channels, whose pieces are all sure to be in time at a speed of 100%.
fn feasible_channels(edit rng: Rng, qualities: Int) -> Text {
  var text = ""
  for channel in 0..rng.between(1, 3) {
    deadline = rng.between(1000, 6000)
    text.add("channel c{channel} priority {rng.between(1, 3)} deadline {deadline}ms\n")
    for level in 0..qualities {
      most = (deadline - 350) * rng.between(30, 100) / 100
      piece = [1000, 1920, 2000, 3000][rng.below(4)]
      text.add("quality q{level} cost {most * 9 / 10}ms..{most}ms piece {piece}ms\n")
    }
  }

  text
}

fn is_flawless(sequences: [Text]) -> Bool { sequences.all(marks => marks.trim_chars("#") == "") }

test "if each worker could do it all alone, no fault of one costs a basic piece" (seed: Int) {
  var rng = random.new(seed)
  var text = opening + feasible_channels(edit rng, qualities: 1)
  for worker in 0..rng.between(2, 3) {
    text.add("worker w{worker} slots 40 speed {[100, 100, 170, 300][rng.below(4)]}%\n")
  }

  fault = each("crash w0", "cut w0", "slow w0 speed 20%", "lag w0 by {rng.between(1, 4000)}ms")
  start = rng.below(15_000)
  expect is_flawless(outcome("{text}{fault} from {start}ms until {start + rng.between(1, 6000)}ms"))
}
