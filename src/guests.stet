// A guest is a quality that fits only because of a pause. It's passing if the pause ends before it
// can have a piece tried, and then it keeps no other quality out.
part of shares

const for_ever = Int.max_value()

data Guest {
  until: Time,       // The first turn at which it won't fit.
  first_piece: Int,  // The first that's recorded while it's a guest.
  was_tried: Bool = false,
  is_passing: Bool = false,
}

// `earlier` is what was known of the quality, if it was a guest already.
fn Situation.guest(self, id: QualityId, until: Time, earlier: Guest?) -> Guest {
  var guest = earlier else Guest { until, first_piece: @sequences[id].pieces.size }
  guest.until = until
  guest.is_passing = @is_passing(id, guest)
  guest
}

fn Guest.notice_try(edit self, sequence: Sequence) {
  if sequence.pieces.size > @first_piece and not sequence.is_suspended() { @was_tried = true }
}

// One that has been on air keeps its room for as long as it fits, whatever became of its pieces.
fn Situation.is_passing(self, id: QualityId, guest: Guest) -> Bool {
  if guest.was_tried { return false }

  // Only a turn finds a shortage, so the wait for `steady` starts at the last turn of a ban.
  ban = @crowding.ban_in_force(id, @timetable, @now)
  short_until = ban.map(found => turn_at_or_before(found.ends_at))
  recorded_at = @sequences[id].next_try(short_until) else return true

  // The piece isn't tried until a turn either, and at `until` that turn suspends it first.
  turn_at_or_after(recorded_at) >= guest.until
}

// For each paused quality that counts, the first turn at which it won't be paused. A pause that
// begins after that isn't counted on, since pauses have no notice.
fn Situation.pause_ends(self) -> Map<QualityId, Time> {
  claim every id, _ in result { @timetable.counted.has(id) }
  claim every id in @timetable.counted {
    @plan.qualities.get(id) is some(quality) and result.has(id) == is_in_any(quality.pauses, @now)
  }

  paused = @timetable.counted.filter(id => @is_paused(id))
  Map.of(paused, id => (id, first_turn_unpaused(@plan.qualities[id], @now)))
}

fn first_turn_unpaused(quality: Quality, now: Time) -> Time {
  var turn = now
  while quality.pauses.covering(turn) is some(pause) {
    end = pause.end else return for_ever
    turn = turn_at_or_after(end)
  }

  turn
}
