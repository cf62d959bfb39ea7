// How the workers would be shared out among the qualities, if every worker were well.
part guests

import ./crowding { Crowding }
import ./demand { Demand, ranks }
import ./fleet { Fleet }
import ./pace { turn_at_or_after, turn_at_or_before }
import ./periods { is_in_any }
import ./reasons { Load }
import ./scenario { Plan, Quality, QualityId, Time }
import ./sequence { Sequence }
import ./timetable { Timetable }

// All that the sharing out goes by, at one turn.
pub data Situation {
  plan: read Plan,
  timetable: read Timetable,
  sequences: [Sequence],
  crowding: read Crowding,
  now: Time,
}

pub data Share {
  id: QualityId,
  demand: Demand,
  needed: Load,  // Its own load, and that of the qualities above it that take room.
  is_set_aside: Bool,
  is_paused: Bool,
  can_run: Bool,  // It fits, and isn't set aside. One that will never run keeps no other out.
  is_idle: Bool,  // It takes no room for now, since it's paused or a passing guest.
}

// `demands` and `ranks` never change. `share_out` works out the rest, all at once.
pub type Shares {
  demands: List<Demand>,                // One for each quality.
  pub readonly ranks: List<Int>,        // One for each quality.
  counted: List<QualityId> = [],        // As the timetable gave them.
  pub readonly list: List<Share> = [],  // One for each of those. The last is given up first.
  guests: Map<QualityId, Guest> = Map(),
}
  // Each quality that's counted has just one share, which goes by its own demand.
  claim every id: QualityId {
    @counted.has(id) == any share in @list { share.id == id }
  }
  claim are_apart(@list)
  claim every share in @list { @demands.get(share.id) == share.demand }

  // Each paused quality is idle, and none is idle without a pause.
  claim every share in @list { share.is_idle or not share.is_paused }
  claim (any share in @list { share.is_paused }) or every share in @list { not share.is_idle }

  // A quality needs its own load, and that of those before it that can run and aren't idle.
  claim every at, share in @list { share.needed == share.demand.load + reserved_by(@list[..at]) }

pub spec fn are_apart(shares: [Share]) -> Bool {
  every later in 0..shares.size {
    every earlier in 0..later { shares[earlier].id != shares[later].id }
  }
}

spec fn reserved_by(shares: [Share]) -> Int {
  shares.sum(share => if share.can_run and not share.is_idle { share.demand.load } else { 0 })
}

// They're those of the qualities whose channels count, and go by the pauses that are in force.
pub spec fn Shares.are_current(self, plan: Plan, timetable: Timetable, now: Time) -> Bool {
  every id: QualityId {
    timetable.counts(id, now) == any share in @list { share.id == id }
  }
    and every share in @list {
      plan.qualities.get(share.id) is some(quality)
        and share.is_paused == is_in_any(quality.pauses, now)
    }
}

pub fn Shares.new(plan: Plan) -> Shares {
  Shares { demands: plan.qualities.map(quality => Demand(plan, quality)), ranks: ranks(plan) }
}

pub fn Shares.update(edit self, situation: Situation) {
  proved require situation.timetable.phase.covers(situation.now)
  claim @are_current(situation.plan, situation.timetable, situation.now)

  for id, edit guest in @guests { guest.notice_try(situation.sequences[id]) }
  if @are_stale(situation) { @share_out(situation) }
}

fn Shares.are_stale(self, situation: Situation) -> Bool {
  situation.timetable.counted != @counted
    or @list.any(share => {
      share.is_set_aside != situation.sequences[share.id].is_set_aside()
        or share.is_paused != situation.is_paused(share.id)
    })
    or @guests.any((id, guest) => guest.is_passing != situation.is_passing(id, guest))
}

fn Situation.is_paused(self, id: QualityId) -> Bool { @plan.qualities[id].pauses.cover(@now) }

// The fleet at its best from some turn on, with the qualities so far booked on it.
data Booking { from: Time, fleet: Fleet, reserved: Load = 0 }

// Returns the booking with the quality added, if that can run.
fn Booking.admit(self, demand: Demand) -> Booking? {
  claim if result is some(booking) { booking.reserved == @reserved + demand.load }

  reserved = @reserved + demand.load
  Booking { from: @from, fleet: try @fleet.admit(demand, reserved), reserved }
}

// Books the qualities by rank, both for the present and for each turn at which a pause in force
// ends. One that fits at present but not at one of those turns is a guest.
fn Shares.share_out(edit self, situation: Situation) {
  proved require situation.timetable.phase.covers(situation.now)
  claim @are_current(situation.plan, situation.timetable, situation.now)

  pause_ends = situation.pause_ends()
  var present = Booking { from: situation.now, fleet: Fleet.at_best(situation.plan) }
  var future = Set.of(pause_ends.values()).keys().sorted().map(from => Booking { ..present, from })
  var list = List<Share>(), guests = Map<QualityId, Guest>()
  ranked = situation.timetable.counted.sorted_by(id => @ranks[id])
  for done, id in ranked {
    invariant list.size == done and present.reserved == reserved_by(list)
    invariant every at, share in list {
      share.id == ranked[at]
        and @demands.get(share.id) == share.demand
        and share.is_paused == pause_ends.has(share.id)
        and (share.is_idle or not share.is_paused)
        and (not share.is_idle or not pause_ends.is_empty())
        and share.needed == share.demand.load + reserved_by(list[..at])
    }

    demand = @demands[id]
    is_set_aside = situation.sequences[id].is_set_aside()
    is_paused = pause_ends.has(id)
    booked = present.admit(demand)
    booked_later = future.map(booking => booking.admit(demand))
    can_run = booked is not none and not is_set_aside

    var is_idle = is_paused, idle_until = pause_ends.get(id) else situation.now
    if can_run and booked_later.find_where(booking => booking is none) is some(at) {
      guest = situation.guest(id, until: future[at].from, earlier: @guests.get(id))
      guests[id] = guest
      if guest.is_passing { (is_idle, idle_until) = (true, max(idle_until, guest.until)) }
    }

    needed = present.reserved + demand.load
    list.push(Share { id, demand, needed, is_set_aside, is_paused, can_run, is_idle })

    // It takes room wherever it fits, from when it's no longer idle.
    if is_set_aside { continue }
    if not is_idle and take booked is some(booking) { present = booking }
    for at, admitted in take booked_later {
      if future[at].from >= idle_until and take admitted is some(booking) { future[at] = booking }
    }
  }

  @counted = situation.timetable.counted
  @list = list
  @guests = guests
}
