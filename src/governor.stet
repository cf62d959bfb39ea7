// The part of the dispatcher that decides which qualities the workers can't carry at present.
import ./contact { Contact }
import ./pace { Pace }
import ./reasons { Load, Shortage, Step, Trouble }
import ./scenario { Millis, Plan, QualityId, Time }
import ./sequence { Sequence }

// Pieces come in bursts, so capacity has to be this percentage of the average load.
const headroom = 110

// A quality that's given up for crowding again within this many steady periods has relapsed. It's
// also the most that a relapse can add to the wait.
const probation = 8

// A quality is kept out for a while after it was given up to make room for `victim`.
data Ban { victim: QualityId, length: Int, ends_at: Time }

pub type Governor {
  ranking: List<QualityId>,  // The last is the first to be given up.
  // For each quality, the capacity that it takes along with those before it.
  pub readonly needs: List<Load>,
  crowded_out: QualityId? = none,
  latest_bans: Map<QualityId, Ban> = Map(),
}

// What the workers can be counted on for.
data Fleet { capacity: Load = 0, paces: List<Pace> = [], troubles: List<Trouble> = [] }

pub fn Governor.new(plan: Plan) -> Governor {
  claim result.needs.size == plan.qualities.size

  ranking = List.filled_by(plan.qualities.size, id => id).sorted_by(id => rank(plan, id))
  at_best = Fleet(plan, plan.workers.map(machine => Contact(machine.speed, plan.delay)), 0)
  var needs = List.filled(plan.qualities.size, 0), reserved = 0
  for id in ranking {
    needs[id] = reserved + load(plan, id)

    // A quality that will never run mustn't keep cheaper ones out.
    will_fit = plan.qualities[id].is_basic or needs[id] <= at_best.capacity
    if will_fit and at_best.is_fast_enough(plan, id) { reserved = needs[id] }
  }

  Governor { ranking, needs }
}

// Among equal priorities the costliest goes first. A quality's cost includes those below it in its
// channel, so that a channel always loses its highest first.
fn rank(plan: Plan, id: QualityId) -> (Bool, Int, Load) {
  quality = plan.qualities[id]
  var ladder_load = 0
  for lower in 0..=id {
    if plan.qualities[lower].channel == quality.channel { ladder_load += load(plan, lower) }
  }

  (not quality.is_basic, plan.channels[quality.channel].priority, ladder_load)
}

// A piece holds its slot for the whole round trip, and not just while it's encoded.
fn load(plan: Plan, id: QualityId) -> Load {
  quality = plan.qualities[id]
  held_for = Pace(100, plan.delay, 0).turnaround(quality.cost).middle()
  (held_for * 1000 * headroom).ceil_div(quality.piece_length * 100)
}

// Loads are only averages, so a quality may seem to fit and still miss a piece for want of a slot.
pub fn Governor.note_gap(edit self, quality: QualityId, steps: [Step]) {
  lacked_slot = steps.any(step => step is :no_slot | :displaced(_))
  met_fault = steps.any(step => step is :went_silent(_) | :ran_late(_) | :lost(_))
  if lacked_slot and not met_fault { @crowded_out = quality }
}

// In thousandths of a slot that runs at 100%.
spec fn capacity(plan: Plan, contacts: [Contact], now: Time) -> Int {
  if contacts.is_empty() { return 0 }
  last = contacts.size - 1
  slots = plan.workers.get(last)?.slots else 0
  capacity(plan, contacts[..last], now) + 10 * slots * contacts[last].trusted_speed(now)
}

// The workers that can be counted on have less capacity than the quality needs.
pub spec fn Governor.is_short(
  self,
  id: QualityId,
  plan: Plan,
  contacts: [Contact],
  now: Time,
) -> Bool {
  @needs.get(id) is some(needed) and needed > capacity(plan, contacts, now)
}

// Returns what each quality is short of now, if anything.
pub fn Governor.review(
  edit self,
  plan: Plan,
  contacts: [Contact],
  sequences: [Sequence],
  now: Time,
) -> List<Shortage?> {
  claim result.size == @needs.size

  // A quality is said to lack capacity just when it does, and with the true figures.
  claim every id, shortage in result {
    if shortage is some(:capacity(needed, available, _)) {
      needed == @needs[id] and available == capacity(plan, contacts, now) and needed > available
    } else {
      not @is_short(id, plan, contacts, now)
    }
  }

  fleet = Fleet(plan, contacts, now)
  var shortages = List.filled_by(@needs.size, id => fleet.shortage(plan, id, @needs[id]))
  for id, ban in @latest_bans {
    if now <= ban.ends_at and shortages[id] is none { shortages[id] = :crowded_out(ban.victim) }
  }

  victim = @crowded_out.take() else return shortages

  // This gives up one more quality. Those that are already suspended start their wait again.
  for id in reverse @ranking {
    if shortages[id] is none { shortages[id] = :crowded_out(victim) }
    if not sequences[id].is_suspended() {
      @ban(id, victim, plan.steady, now)
      break
    }
  }

  shortages
}

// Each failed return costs viewers a gap, so the wait doubles with each relapse.
fn Governor.ban(edit self, id: QualityId, victim: QualityId, steady: Millis, now: Time) {
  longest = probation * steady
  length = if @latest_bans.get(id) is some(last) and now <= last.ends_at + longest {
    min(2 * last.length + steady, longest)
  } else {
    0
  }

  @latest_bans[id] = Ban { victim, length, ends_at: now + length }
}

fn Fleet.new(plan: Plan, contacts: [Contact], now: Time) -> Fleet {
  claim result.capacity == capacity(plan, contacts, now)

  var fleet = Fleet {}
  for worker, contact in contacts {
    health = contact.health(now)
    if health != :well { fleet.troubles.push(Trouble { worker, health }) }
    if health is :silent | :lagging { continue }
    pace = contact.pace()
    fleet.capacity += plan.workers[worker].slots * 1000 * pace.speed / 100
    fleet.paces.push(pace)
  }

  fleet
}

fn Fleet.shortage(self, plan: Plan, id: QualityId, needed: Load) -> Shortage? {
  if needed > @capacity { return :capacity(needed, @capacity, @troubles) }
  if @is_fast_enough(plan, id) { none } else { :too_slow }
}

fn Fleet.is_fast_enough(self, plan: Plan, id: QualityId) -> Bool {
  quality = plan.qualities[id]
  @paces.any(
    pace => pace.turnaround(quality.cost).middle() <= plan.channels[quality.channel].deadline
  )
}
