// A channel's shared boundaries, which are the times at which all of its qualities start a piece.
// They're counted here from when the channel goes on air.
part boundaries_proof

import ./scenario { Length, Millis }

pub type Boundaries {
  piece_lengths: ProofOnly<List<Length>>,
  interval: Length?,  // It's none if they're further apart than any broadcast is long.
}
  claim every time: Millis {
    are_shared(@piece_lengths, time) == is_multiple(time, @interval)
  }

spec fn are_shared(lengths: [Length], time: Int) -> Bool {
  every length in lengths { time % length == 0 }
}

spec fn is_multiple(time: Int, interval: Length?) -> Bool {
  step = interval else return time == 0
  time % step == 0
}

pub spec fn Boundaries.go_by(self, length: Length) -> Bool { @piece_lengths.has(length) }

pub spec fn Boundaries.have(self, time: Int) -> Bool { are_shared(@piece_lengths, time) }

pub fn Boundaries.new(piece_lengths: [Length]) -> Boundaries {
  claim result.piece_lengths == piece_lengths

  var interval: Length? = 1
  for length in piece_lengths {
    if interval is some(step) { interval = common_multiple(step, length) }
  }

  Boundaries { piece_lengths: proof_only(piece_lengths), interval }
}

// The least one, unless that's too long.
fn common_multiple(a: Length, b: Length) -> Length? {
  claim every time: Millis {
    (time % a == 0 and time % b == 0) == is_multiple(time, result)
  }

  factor = b / a.gcd(b)
  prove every time: Millis {
    (time % a == 0 and time % b == 0) == (time % (a * factor) == 0)
  } by {
    is_least_multiple(a, b, time)
  }

  Length.of(try a.checked_mul(factor))
}

// The first boundary at or after that time, if there is one.
pub fn Boundaries.first_from(self, time: Int) -> Int? {
  claim if result is some(boundary) { boundary >= time }
  claim if Millis.of(time) is not none { (result == time) == @have(time) }

  if @interval is some(step) { return time.round_up(step) }
  if time <= 0 { 0 } else { none }
}
