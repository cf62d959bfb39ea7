// Decides who goes first: the order in which waiting pieces choose their slots.
import ./pace { turn_interval }
import ./slots {
  Request, Slot, Use, choose_slot, is_clear_of_maintenance, is_treated_fairly, may_take,
}

// A request's usual place in the line. The fields are compared in order, and the least goes first.
data Place {
  round: Int,
  tier: Int,           // Qualities that capacity doesn't reach go last, by priority.
  is_long_shot: Bool,  // These give way, or each would delay the next piece into being one too.
  urgency: Int,
  priority: Int,
}

Place is Ordered

fn place(request: Request, slots: [Slot]) -> Place {
  Request { need, cost, time_left, priority, .. } = request
  Place {
    round: need.round,
    tier: if request.is_short { priority } else { 0 },
    is_long_shot: slots.all(slot => {
      usual_time(slot, request) > time_left or slot.may_stop_during(request)
    }),
    // Optional pieces differ so much in cost that it's the deadline for starting that matters.
    urgency: if need == :optional { time_left - cost.middle() } else { time_left },
    priority,
  }
}

// When those of a round can't all be in time, the one with the highest rank gives way first.
fn rank(request: Request) -> Int {
  match request.need {
    :basic | :sure_copy | :sure_copy_or_duplicate => request.priority
    :duplicate => 0
    :optional => request.quality_rank
  }
}

// Puts the requests in their usual order. One that would settle for a duplicate holds a place among
// the duplicates too, which `serve_in_order` passes over if it has had its sure copy.
pub fn line_up(take requests: List<Request>, slots: [Slot]) -> List<Request> {
  claim every request in old requests {
    result.has(request)
      and if request.need == :sure_copy_or_duplicate {
        result.has(Request { ..request, need: :duplicate })
      }
  }

  claim every entry in result {
    any request in old requests { stands_for(entry, request) }
  }

  var line = List<Request>()
  line.reserve(requests.size)
  for request in take requests {
    if request.need == :sure_copy_or_duplicate {
      line.push(Request { ..request, need: :duplicate })
    }

    line.push(request)
  }

  line.sort_by(request => place(request, slots))
  line
}

pub spec fn stands_for(entry: Request, request: Request) -> Bool {
  entry == request
    or (request.need == :sure_copy_or_duplicate
      and entry == Request { ..request, need: :duplicate })
}

spec fn follow_the_rules(grants: [Request?], slots: [Slot], requests: [Request]) -> Bool {
  grants.size == slots.size
    // No basic piece is left waiting for a slot that's idle, or that does anything less important.
    and every request in requests {
      if request.need == :basic { is_treated_fairly(request, slots, grants) }
    }
    // Nothing interrupts a basic piece that's on time, and optional work interrupts nothing at all.
    and every at, slot in slots {
      if grants[at] is some(request) {
        requests.has(request)
          and slot.use != :basic
          and (request.need != :optional or slot.use == :free)
          and is_clear_of_maintenance(request, slot)
      }
    }
}

// Returns the request that each slot is to start. They're served in the order given, except that
// the least important go to the back of their round while they'd make a more important one late.
pub fn assign(slots: [Slot], requests: [Request], reserve: Size) -> List<Request?> {
  claim follow_the_rules(result, slots, requests)

  var grants = serve_in_order(slots, requests, reserve)
  var loser = next_to_give_way(slots, requests, grants) else return grants
  var line = copy requests

  // This ends, since those at the back are in order of rank, and each pass adds to them.
  loop {
    line.sort_by(request => {
      gives_way = request.need.round == loser.need.round and rank(request) >= rank(loser)
      (request.need.round, if gives_way { rank(request) } else { 0 })
    })

    grants = serve_in_order(slots, line, reserve)
    loser = next_to_give_way(slots, line, grants) else return grants
  }
}

fn serve_in_order(slots: [Slot], line: [Request], reserve: Size) -> List<Request?> {
  claim follow_the_rules(result, slots, line)

  var grants: List<Request?> = List.filled(slots.size, none)
  for request in line {
    if request.need == :duplicate and grants.any(grant => grant?.piece == request.piece) {
      continue
    }

    if choose_slot(slots, grants, request, reserve) is some(at) { grants[at] = request }
  }

  grants
}

// Looks for a piece that would be late with the line in this order, though it could be in time if
// it went first. Returns the least important of its round that's ahead of it, if that matters less.
fn next_to_give_way(slots: [Slot], line: [Request], grants: [Request?]) -> Request? {
  if line.size < 2 or grants.all(grant => grant is none) { return none }
  rivals = rivals_ahead(line, grants)
  last = try rivals.find_last_where(rival => rival is not none)
  var forecast = Forecast(slots, grants)
  for at, request in line[..=last] {
    // A duplicate that has to wait is seldom still wanted.
    if request.need == :duplicate or forecast.book(slots, grants, request) { continue }
    if rivals[at] is some(rival) and slots.any(slot => could_save(slot, request)) {
      return line[rival]
    }
  }

  none
}

// For each request, the position of the least important of its round that's ahead of it, if that
// matters less. The order within a round can wait if none of them gets a slot in this turn.
fn rivals_ahead(line: [Request], grants: [Request?]) -> List<Int?> {
  served = Use.all.filter(use => grants.any(grant => grant?.need.use == use))
  var rivals: List<Int?> = [], least = 0
  for at, request in line {
    if request.need.use != line[least].need.use or rank(request) >= rank(line[least]) { least = at }
    rivals.push(if least < at and served.has(request.need.use) { least } else { none })
  }

  rivals
}

// Estimates which pieces would be in time, from average costs and what's waiting or running now.
data Forecast { free_in: List<Int> }  // For each slot, how long its work so far should take.

fn Forecast.new(slots: [Slot], grants: [Request?]) -> Forecast {
  Forecast {
    free_in: List.filled_by(slots.size, at => {
      grants[at].map(request => usual_time(slots[at], request)) else slots[at].free_in
    }),
  }
}

// Returns whether the piece would be in time. Unless it has a slot, it takes the first to come free
// that would do.
fn Forecast.book(edit self, slots: [Slot], grants: [Request?], request: Request) -> Bool {
  if grants.find_where(grant => grant?.piece == request.piece) is some(at) {
    return usual_time(slots[at], request) <= request.time_left
  }

  var first: Int? = none, shortest = request.time_left
  for at, wait in @free_in {
    if wait < shortest and margin(slots[at], request, wait) is some(time) and time >= 0 {
      first = at
      shortest = wait
    }
  }

  at = first else return false
  @free_in[at] += usual_time(slots[at], request)
  true
}

// An estimate allows a turn for noticing messages, so one that's over by less may still make it.
fn could_save(slot: Slot, request: Request) -> Bool {
  wait = if may_take(request.need.use, slot.use) { 0 } else { slot.free_in }
  margin(slot, request, wait) is some(time) and time >= -turn_interval
}

// The time that the piece would have to spare, if it could still be sent there after that wait.
fn margin(slot: Slot, request: Request, wait: Int) -> Int? {
  later = Request { ..request, time_left: request.time_left - wait }
  later_slot = Slot { ..slot, stops_in: slot.stops_in.map(time => time - wait) }
  if later_slot.suits(later) { later.time_left - usual_time(slot, request) } else { none }
}

fn usual_time(slot: Slot, request: Request) -> Int { slot.pace.turnaround(request.cost).middle() }
