// The part of the dispatcher that decides which qualities the workers can't carry at present.
import ./contact { Contact }
import ./crowding { Crowding }
import ./fleet { Fleet, trusted_capacity }
import ./reasons { Shortage, Step }
import ./scenario { Plan, QualityId, Time }
import ./sequence { Sequence }
import ./shares { Share, Shares, Situation, are_apart }
import ./timetable { Timetable }

pub type Governor { pub readonly shares: Shares, crowding: Crowding = Crowding() }

pub fn Governor.new(plan: Plan) -> Governor { Governor { shares: Shares(plan) } }

// The next review decides whether the gap calls for giving up a quality.
pub fn Governor.note_gap(edit self, quality: QualityId, steps: [Step]) {
  @crowding.note_gap(quality, steps)
}

pub fn Governor.end_ban(edit self, id: QualityId, at: Time) { @crowding.end_ban(id, at) }

// The quality's channel counts, and the workers that can be counted on have less capacity than it
// needs.
pub spec fn Governor.is_short(
  self,
  id: QualityId,
  plan: Plan,
  timetable: Timetable,
  contacts: [Contact],
  now: Time,
) -> Bool {
  timetable.counts(id, now) and every share in @shares.list {
    if share.id == id { share.needed > trusted_capacity(plan, contacts, now) }
  }
}

// A quality is said to lack capacity just when it does, and with the true figures.
spec fn are_true(shortages: Map<QualityId, Shortage>, shares: [Share], capacity: Int) -> Bool {
  every share in shares {
    if shortages.get(share.id) is some(:capacity(needed, available, _)) {
      needed == share.needed and available == capacity and needed > available
    } else {
      share.needed <= capacity
    }
  }
}

// A channel that doesn't count is short of nothing, and its gaps suspend no other quality.
spec fn are_counted(shortages: Map<QualityId, Shortage>, timetable: Timetable, now: Time) -> Bool {
  every id, shortage in shortages {
    timetable.counts(id, now)
      and if shortage is :crowded_out(victim) { timetable.counts(victim, now) }
  }
}

// Returns the qualities that are short of something now, and of what.
pub fn Governor.review(
  edit self,
  plan: Plan,
  timetable: Timetable,
  contacts: [Contact],
  sequences: [Sequence],
  now: Time,
) -> Map<QualityId, Shortage> {
  proved require timetable.phase.covers(now)
  claim @shares.are_current(plan, timetable, now)
  claim are_true(result, @shares.list, trusted_capacity(plan, contacts, now))
  claim are_counted(result, timetable, now)

  @shares.update(Situation { plan, timetable, sequences, crowding: @crowding, now })
  var shortages = shortages_on(Fleet(plan, contacts, now), @shares.list)
  for Share { id, .. } in @shares.list {
    ban = @crowding.ban_in_force(id, timetable, now) else continue
    if not shortages.has(id) { shortages[id] = :crowded_out(ban.victim) }
  }

  victim = @crowding.take_victim(plan, timetable, sequences, now) else return shortages

  // This gives up one more quality. Those that are already suspended start their wait again.
  for Share { id, is_paused, .. } in reverse @shares.list {
    is_suspended = sequences[id].is_suspended()
    if is_paused and not is_suspended { continue }
    if not shortages.has(id) { shortages[id] = :crowded_out(victim) }
    if not is_suspended {
      @crowding.ban(id, victim, plan.steady, now)
      break
    }
  }

  shortages
}

// The qualities that the fleet is too small or too slow for, or has no room left for.
fn shortages_on(take fleet: Fleet, shares: [Share]) -> Map<QualityId, Shortage> {
  proved require are_apart(shares)
  claim are_true(result, shares, old fleet.capacity)
  claim every id, shortage in result {
    shortage is not :crowded_out(_) and any share in shares { share.id == id }
  }

  var shortages = Map<QualityId, Shortage>()
  shortages.reserve(shares.size)
  for at, share in shares {
    invariant are_true(shortages, shares[..at], fleet.capacity)
    invariant every id, shortage in shortages {
      shortage is not :crowded_out(_) and any done in shares[..at] { done.id == id }
    }

    if fleet.shortage(share.demand, share.needed) is some(found) { shortages[share.id] = found }
  }

  for id in left_without_room(edit fleet, shares) {
    if not shortages.has(id) { shortages[id] = :no_room(fleet.troubles) }
  }

  shortages
}

// Books the qualities in order. A basic one that doesn't get in goes to the back of the line, so it
// takes along those that are no more important, or they'd take the few slots that it can use.
fn left_without_room(edit fleet: Fleet, shares: [Share]) -> List<QualityId> {
  claim every id in result {
    any share in shares { share.id == id }
  }

  var left_out = List<QualityId>(), basic_priority: Int? = none
  for Share { id, demand, can_run, is_idle, .. } in shares {
    // An idle quality takes no room, but can't return unless there has been some for it.
    has_room = can_run and if is_idle { fleet.has_room(demand) } else { fleet.book(demand) }
    if has_room or not fleet.is_fast_enough(demand) { continue }
    left_out.push(id)
    if demand.is_basic and basic_priority is none { basic_priority = demand.priority }
  }

  priority = basic_priority else return left_out
  for Share { id, demand, .. } in shares {
    if demand.is_basic and demand.priority >= priority { left_out.push(id) }
  }

  left_out
}
