// Counts a quality's empty tries. A try is a stretch on air, until the quality is next suspended.
import ./scenario { Time }

const max_empty_in_a_row = 3

// A piece that was on air, as it's published.
pub data Outcome {
  start: Time,
  is_crowded_out: Bool,  // It was missed only for want of a slot.
  troubled_at: Time?,    // When any worker was last unwell, or in or near maintenance.
}

data Try { start: Time, is_empty: Bool = true, pieces: ProofOnly<List<Outcome>> = proof_only([]) }

pub type Tries {
  current: Try? = none,  // The try that's being published.
  empty_in_a_row: Int = 0,
  // The pieces of each try that has ended since the count was last reset.
  past: ProofOnly<List<List<Outcome>>> = proof_only([]),
}
  // The tries are used up after three empty ones in a row, and never otherwise.
  claim @are_used_up() == any end in 0..=@past.size { ends_in_empty_tries(@past, end, 3) }

  claim @are_used_up() or every count in 0..3 {
    (@empty_in_a_row >= count) == ends_in_empty_tries(@past, @past.size, count)
  }

  claim if @current is some(latest) {
    latest.pieces.first()?.start == latest.start and latest.is_empty == is_empty_try(latest.pieces)
  }

spec fn is_empty_try(pieces: [Outcome]) -> Bool {
  first = pieces.first() else return false
  every piece in pieces {
    piece.is_crowded_out and if piece.troubled_at is some(at) { at < first.start } else { true }
  }
}

// The `count` tries just before position `end` are all empty.
spec fn ends_in_empty_tries(tries: [List<Outcome>], end: Int, count: Int) -> Bool {
  count <= end <= tries.size and every at in end - count..end { is_empty_try(tries[at]) }
}

pub fn Tries.new() -> Tries { Tries {} }

pub fn Tries.are_used_up(self) -> Bool { @empty_in_a_row >= max_empty_in_a_row }

// Adds a piece to the current try, or begins one with it.
pub fn Tries.add(edit self, piece: Outcome) {
  so_far = @current else Try { start: piece.start }
  had_trouble = piece.troubled_at is some(at) and at >= so_far.start
  @current = Try {
    ..so_far,
    is_empty: so_far.is_empty and piece.is_crowded_out and not had_trouble,
    pieces: proof_only(so_far.pieces + [piece]),
  }
}

// Ends the current try, if there is one.
pub fn Tries.end(edit self) {
  ended = @current.take() else return

  // A quality can return before its last gap is published, but that try can't save it.
  if not @are_used_up() {
    @empty_in_a_row = if ended.is_empty { @empty_in_a_row + 1 } else { 0 }
  }

  @past = proof_only(@past + [ended.pieces])
}

// Sets the count back to zero. A try that's under way goes on.
pub fn Tries.reset(edit self) {
  @empty_in_a_row = 0
  @past = proof_only([])
}
