// A guest is a quality that fits only because of a pause. It's passing if the pause ends before it
// can have a piece tried, and then it keeps no other quality out.
part of governor

const for_ever = Int.max_value()

data Guest {
  until: Time,       // The first turn at which it won't fit.
  first_piece: Int,  // The first that's recorded while it's a guest.
  was_tried: Bool = false,
  is_passing: Bool = false,
}

fn Guest.notice_try(edit self, sequence: Sequence) {
  if sequence.pieces.size > @first_piece and not sequence.is_suspended() { @was_tried = true }
}

// One that has been on air keeps its room for as long as it fits, whatever became of its pieces.
fn Governor.is_passing(
  self,
  timetable: Timetable,
  id: QualityId,
  guest: Guest,
  sequence: Sequence,
  now: Time,
) -> Bool {
  if guest.was_tried { return false }
  banned_until =
    @crowding.ban_in_force(id, timetable, now).map(ban => ban.ends_at - ban.ends_at % turn_interval)
  recorded_at = sequence.next_try(banned_until) else return true
  recorded_at.round_up(turn_interval) >= guest.until
}

// How the workers would be shared out from some turn, when some of the pauses in force have ended.
data Outlook { from: Time, fleet: Fleet, reserved: Load = 0 }

// A pause that hasn't begun isn't counted on, since pauses have no notice.
fn Governor.find_guests(
  self,
  plan: Plan,
  timetable: Timetable,
  counted: [QualityId],
  paused: [QualityId],
  sequences: [Sequence],
  now: Time,
) -> Map<QualityId, Guest> {
  claim if paused.is_empty() { result.is_empty() }

  var guests = Map<QualityId, Guest>()
  if paused.is_empty() { return guests }
  pause_ends = Map.of(paused, id => (id, first_turn_unpaused(plan.qualities[id], now)))
  var turns = [now] + pause_ends.values().sorted()
  turns.dedup()
  at_best = Fleet.at_best(plan)
  var outlooks = turns.map(from => Outlook { from, fleet: at_best })
  for id in counted {
    if @set_aside.has(id) { continue }
    booked = outlooks.map(
      outlook => outlook.fleet.admit(@demands[id], outlook.reserved + @demands[id].load)
    )
    var idle_until = pause_ends.get(id) else now
    if booked.find_where(fleet => fleet is none) is some(first) and first > 0 {
      until = turns[first]
      var guest = @guests.get(id) else Guest { until, first_piece: sequences[id].pieces.size }
      guest.until = until
      guest.is_passing = @is_passing(timetable, id, guest, sequences[id], now)
      if guest.is_passing { idle_until = max(idle_until, until) }
      guests[id] = guest
    }

    for at, fleet in take booked {
      edit outlook = outlooks[at]
      if outlook.from < idle_until { continue }
      outlook.fleet = fleet else continue
      outlook.reserved += @demands[id].load
    }
  }

  guests
}

fn first_turn_unpaused(quality: Quality, now: Time) -> Time {
  var turn = now
  while quality.pauses.covering(turn) is some(pause) {
    end = pause.end else return for_ever
    turn = end.round_up(turn_interval)
  }

  turn
}
