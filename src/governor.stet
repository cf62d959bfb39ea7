// The part of the dispatcher that decides which qualities the workers can't carry at present.
part guests

import ./contact { Contact }
import ./crowding { Crowding }
import ./demand { Demand, ranks }
import ./fleet { Fleet, trusted_capacity }
import ./pace { turn_interval }
import ./periods { is_in_any }
import ./reasons { Load, Shortage, Step }
import ./scenario { Plan, Quality, QualityId, Time }
import ./sequence { Sequence }
import ./timetable { Timetable }

pub type Governor {
  demands: List<Demand>,          // One for each quality.
  pub readonly ranks: List<Int>,  // One for each quality.
  counted: List<QualityId> = [],  // Those whose channels count, by rank.
  counted_by_id: List<QualityId> = [],
  set_aside: List<QualityId> = [],
  paused: List<QualityId> = [],
  guests: Map<QualityId, Guest> = Map(),
  idle: List<QualityId> = [],  // Those that take no room: the paused ones, and passing guests.
  // For each quality, the capacity that it takes along with those before it.
  pub readonly needs: List<Load>,
  planned: Set<QualityId> = Set(),  // Those that fit with every worker well, and aren't set aside.
  crowding: Crowding = Crowding(),
}
  claim are_distinct(@counted)

  // Each paused quality is idle, and none is idle without a pause.
  claim every id in @paused { @idle.has(id) }
  claim if @paused.is_empty() { @idle.is_empty() }

  // A quality needs its own load, and that of those before it that are planned and aren't idle.
  claim every at, id in @counted {
    @needs.get(id) is some(needed)
      and @demands.get(id)?.load is some(own)
      and needed == own + reserved_by(@counted[..at], @demands, @planned, @idle)
  }

spec fn are_distinct(ids: [QualityId]) -> Bool {
  every later in 0..ids.size {
    every earlier in 0..later { ids[earlier] != ids[later] }
  }
}

spec fn reserved_by(
  ids: [QualityId],
  demands: [Demand],
  planned: Set<QualityId>,
  idle: [QualityId],
) -> Int {
  ids.sum(id => if planned.has(id) and not idle.has(id) { demands.get(id)?.load else 0 } else { 0 })
}

pub spec fn Governor.follows(self, plan: Plan) -> Bool { @needs.size == plan.qualities.size }

pub fn Governor.new(plan: Plan) -> Governor {
  claim result.follows(plan)

  Governor {
    demands: List.filled_by(plan.qualities.size, id => Demand(plan, id)),
    ranks: ranks(plan),
    needs: List.filled(plan.qualities.size, 0),
  }
}

// A quality that's set aside or paused, or whose channel doesn't count, takes no room from another.
fn Governor.update_shares(
  edit self,
  plan: Plan,
  timetable: Timetable,
  sequences: [Sequence],
  now: Time,
) {
  proved require @follows(plan)
  claim @follows(plan) and @knows_pauses(plan, now)

  var counted = @counted
  if timetable.counted != @counted_by_id {
    @counted_by_id = timetable.counted
    counted = timetable.counted.sorted_by(id => @ranks[id])
  }

  set_aside = counted.filter(id => sequences[id].is_set_aside())
  paused = counted.filter(id => plan.qualities[id].pauses.cover(now))
  for id, edit guest in @guests { guest.notice_try(sequences[id]) }
  is_stale = @guests.any((id, guest) => {
    guest.is_passing != @is_passing(timetable, id, guest, sequences[id], now)
  })

  if counted != @counted or set_aside != @set_aside or paused != @paused or is_stale {
    @set_aside = set_aside
    @guests = @find_guests(plan, timetable, counted, paused, sequences, now)
    @share_out(plan, counted, paused)
  }
}

spec fn Governor.knows_pauses(self, plan: Plan, now: Time) -> Bool {
  every id in @counted {
    plan.qualities.get(id) is some(quality) and @paused.has(id) == is_in_any(quality.pauses, now)
  }
}

// Works out what each quality needs, and which can run when every worker is well.
fn Governor.share_out(edit self, plan: Plan, counted: [QualityId], paused: [QualityId]) {
  proved require are_distinct(counted) and if paused.is_empty() { @guests.is_empty() }
  claim @needs.size == plan.qualities.size and @counted == counted and @paused == paused

  idle = paused + @guests.filter((_, guest) => guest.is_passing).keys()
  var at_best = Fleet.at_best(plan)
  var needs = List.filled(plan.qualities.size, 0), reserved = 0, planned = Set<QualityId>()
  for at, id in counted {
    invariant every other in planned { counted[..at].has(other) }
    invariant reserved == reserved_by(counted[..at], @demands, planned, idle)
    invariant every done in 0..at {
      needs.get(counted[done]) is some(needed)
        and @demands.get(counted[done])?.load is some(own)
        and needed == own + reserved_by(counted[..done], @demands, planned, idle)
    }

    needs[id] = reserved + @demands[id].load

    // A quality that will never run mustn't keep cheaper ones out.
    if @set_aside.has(id) { continue }
    booked = at_best.admit(@demands[id], needs[id]) else continue
    planned.add(id)
    if idle.has(id) { continue }
    reserved = needs[id]
    at_best = booked
  }

  @counted = counted
  @paused = paused
  @idle = idle
  @needs = needs
  @planned = planned
}

// The next review decides whether the gap calls for giving up a quality.
pub fn Governor.note_gap(edit self, quality: QualityId, steps: [Step]) {
  @crowding.note_gap(quality, steps)
}

// The quality's channel counts, and the workers that can be counted on have less capacity than it
// needs.
pub spec fn Governor.is_short(
  self,
  id: QualityId,
  plan: Plan,
  timetable: Timetable,
  contacts: [Contact],
  now: Time,
) -> Bool {
  timetable.counts(id, now)
    and @needs.get(id) is some(needed)
    and needed > trusted_capacity(plan, contacts, now)
}

spec fn Governor.are_true(
  self,
  shortages: Map<QualityId, Shortage>,
  plan: Plan,
  timetable: Timetable,
  contacts: [Contact],
  now: Time,
) -> Bool {
  // A quality is said to lack capacity just when it does, and with the true figures.
  every id in 0..@needs.size {
    if shortages.get(id) is some(:capacity(needed, available, _)) {
      needed == @needs[id]
        and available == trusted_capacity(plan, contacts, now)
        and needed > available
    } else {
      not @is_short(id, plan, timetable, contacts, now)
    }
  }
    // A channel that doesn't count is short of nothing, and its gaps suspend no other quality.
    and every id, shortage in shortages {
      timetable.counts(id, now)
        and if shortage is :crowded_out(victim) { timetable.counts(victim, now) }
    }
}

// Returns the qualities that are short of something now, and of what.
pub fn Governor.review(
  edit self,
  plan: Plan,
  timetable: Timetable,
  contacts: [Contact],
  sequences: [Sequence],
  now: Time,
) -> Map<QualityId, Shortage> {
  proved require @follows(plan)
  claim @follows(plan)

  claim @are_true(result, plan, timetable, contacts, now)

  // The needs go by the pauses that are in force.
  claim @knows_pauses(plan, now)

  @update_shares(plan, timetable, sequences, now)
  var fleet = Fleet(plan, contacts, now)
  var shortages = @shortages_on(fleet)
  for id in @left_without_room(plan, edit fleet) {
    invariant @are_true(shortages, plan, timetable, contacts, now)

    if not shortages.has(id) { shortages[id] = :no_room(fleet.troubles) }
  }

  for id in @counted {
    invariant @are_true(shortages, plan, timetable, contacts, now)

    ban = @crowding.ban_in_force(id, timetable, now) else continue
    if not shortages.has(id) { shortages[id] = :crowded_out(ban.victim) }
  }

  victim = @crowding.take_victim(plan, timetable, sequences, now) else return shortages

  // This gives up one more quality. Those that are already suspended start their wait again.
  for id in reverse @counted {
    invariant @are_true(shortages, plan, timetable, contacts, now)

    if @paused.has(id) and not sequences[id].is_suspended() { continue }
    if not shortages.has(id) { shortages[id] = :crowded_out(victim) }
    if not sequences[id].is_suspended() {
      @crowding.ban(id, victim, plan.steady, now)
      break
    }
  }

  shortages
}

// The qualities that the fleet is too small or too slow for.
fn Governor.shortages_on(self, fleet: Fleet) -> Map<QualityId, Shortage> {
  claim every id, shortage in result { @counted.has(id) and @is_lack(shortage, id, fleet) }
  claim every id in @counted { @needs[id] <= fleet.capacity or result.has(id) }

  var shortages = Map<QualityId, Shortage>()
  shortages.reserve(@counted.size)
  for id in @counted {
    if fleet.shortage(@demands[id], @needs[id]) is some(shortage) { shortages[id] = shortage }
  }

  shortages
}

spec fn Governor.is_lack(self, shortage: Shortage, id: QualityId, fleet: Fleet) -> Bool {
  need = @needs.get(id) else return false
  :capacity(needed, available, _) =
    shortage else return shortage is :too_slow and need <= fleet.capacity
  needed == need and available == fleet.capacity and needed > available
}

// Books the qualities in order. A basic one that doesn't get in goes to the back of the line, so it
// takes along those that are no more important, or they'd take the few slots that it can use.
fn Governor.left_without_room(self, plan: Plan, edit fleet: Fleet) -> List<QualityId> {
  claim every id in result { @counted.has(id) }

  var left_out = List<QualityId>()
  for id in @counted {
    // An idle quality takes no room, but can't return unless there has been some for it.
    has_room = @planned.has(id)
      and if @idle.has(id) { fleet.has_room(@demands[id]) } else { fleet.book(@demands[id]) }
    if not has_room and fleet.is_fast_enough(@demands[id]) { left_out.push(id) }
  }

  first = left_out.first_where(id => plan.qualities[id].is_basic) else return left_out
  left_out + @counted.filter(
    id => plan.qualities[id].is_basic and @demands[id].priority >= @demands[first].priority
  )
}

pub fn Governor.end_ban(edit self, id: QualityId, at: Time) { @crowding.end_ban(id, at) }
