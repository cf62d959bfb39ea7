// What the workers can be counted on for, and how qualities are booked on them.
import ./contact { Contact }
import ./demand { Demand, load_at }
import ./pace { Pace }
import ./reasons { Load, Shortage, Trouble }
import ./scenario { Plan, Time }

// A worker that can be counted on, and the thousandths of its own slots that aren't booked yet.
data Host { pace: Pace, room: Int }

pub type Fleet {
  pub readonly capacity: Load = 0,  // Booked or not.
  pub readonly troubles: List<Trouble> = [],
  hosts: List<Host> = [],  // From the slowest to the fastest.
}

// In thousandths of a slot that runs at 100%.
pub spec fn trusted_capacity(plan: Plan, contacts: [Contact], now: Time) -> Int {
  if contacts.is_empty() { return 0 }
  last = contacts.size - 1
  slots = plan.workers.get(last)?.slots else 0
  trusted_capacity(plan, contacts[..last], now) + 10 * slots * contacts[last].trusted_speed(now)
}

pub fn Fleet.new(plan: Plan, contacts: [Contact], now: Time) -> Fleet {
  claim result.capacity == trusted_capacity(plan, contacts, now)

  var fleet = Fleet {}
  for worker, contact in contacts {
    health = contact.outlook(now)
    if health != :well { fleet.troubles.push(Trouble { worker, health }) }
    if health is :silent | :lagging | :under_maintenance { continue }
    pace = contact.pace()
    fleet.capacity += plan.workers[worker].slots * 1000 * pace.speed / 100
    fleet.hosts.push(Host { pace, room: plan.workers[worker].slots * 1000 })
  }

  fleet.hosts.sort_by(host => host.pace.speed)
  fleet
}

// The fleet with every worker well, and none under maintenance.
pub fn Fleet.at_best(plan: Plan) -> Fleet {
  Fleet(plan, plan.workers.map(machine => Contact(machine.speed, plan.delay)), 0)
}

// Whether the fleet is too small or too slow for the quality. `needed` is its load together with
// that of the qualities above it.
pub fn Fleet.shortage(self, demand: Demand, needed: Load) -> Shortage? {
  if needed > @capacity { return :capacity(needed, @capacity, @troubles) }
  if @is_fast_enough(demand) { none } else { :too_slow }
}

// Takes what room there is for the quality, and returns whether that was enough. The total capacity
// can't tell, since a slot may be too slow for it, and no speed shortens the messages' round trip.
// The slowest hosts go first, as they suit the fewest qualities.
pub fn Fleet.book(edit self, demand: Demand) -> Bool {
  whole = demand.load
  var left = whole
  for edit host in @hosts {
    if host.room == 0 or not host.is_fast_enough(demand) { continue }
    whole_here = load_at(host.pace, demand.cost, demand.piece_length)
    wanted = whole_here.mul_div(left, whole, :ceiling) else panic("it's a part of the whole")
    if wanted <= host.room {
      host.room -= wanted
      return true
    }

    left -= whole.mul_div(host.room, whole_here, :floor) else panic("it's a part of the whole")
    host.room = 0
  }

  false
}

// Returns the fleet with the quality booked, if that can run on it.
pub fn Fleet.admit(self, demand: Demand, needed: Load) -> Fleet? {
  var booked = self
  fits = booked.book(demand) and needed <= @capacity
  if fits or (demand.is_basic and @is_fast_enough(demand)) { booked } else { none }
}

pub fn Fleet.has_room(self, demand: Demand) -> Bool {
  var trial = copy self
  trial.book(demand)
}

pub fn Fleet.is_fast_enough(self, demand: Demand) -> Bool {
  @hosts.any(host => host.is_fast_enough(demand))
}

fn Host.is_fast_enough(self, demand: Demand) -> Bool {
  @pace.turnaround(demand.cost).middle() <= demand.time_limit
}
