// Counts a quality's empty tries. A try is a stretch on air, until the quality is next suspended.
import ./scenario { Time }

const max_empty_in_a_row = 3

// A piece that was on air, as it's published.
pub data Outcome {
  start: Time,
  is_crowded_out: Bool,  // It was missed only for want of a slot.
  unwell_at: Time?,      // The latest time at which any worker was taken to be unwell.
}

data Try { start: Time, is_empty: Bool }

pub type Tries {
  current: Try? = none,  // The try that's being published.
  empty_in_a_row: Int = 0,
}

pub fn Tries.new() -> Tries { Tries {} }

pub fn Tries.are_used_up(self) -> Bool { @empty_in_a_row >= max_empty_in_a_row }

// Adds a piece to the current try, or begins one with it.
pub fn Tries.add(edit self, piece: Outcome) {
  so_far = @current else Try { start: piece.start, is_empty: true }
  had_trouble = piece.unwell_at is some(at) and at >= so_far.start
  @current = Try {
    ..so_far,
    is_empty: so_far.is_empty and piece.is_crowded_out and not had_trouble,
  }
}

// Ends the current try, if there is one.
pub fn Tries.end(edit self) {
  ended = @current.take() else return

  // A quality can return before its last gap is published, but that try can't save it.
  if @are_used_up() { return }
  @empty_in_a_row = if ended.is_empty { @empty_in_a_row + 1 } else { 0 }
}
