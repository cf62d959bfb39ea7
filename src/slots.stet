// Decides which waiting piece gets which slot.
part forecast

import ./messages { PieceId }
import ./pace { Pace, turn_interval }
import ./scenario { Span, WorkerId }

// What a slot is doing, from the cheapest to interrupt. Of a basic piece's copies that are on time,
// the best is `basic`, and any others are duplicates.
pub type Use = free | late | optional | duplicate | basic

// Why a piece wants a slot, from the most pressing. A basic piece whose copies are all in doubt
// waits as if it had none, but only for a slot that's sure to be in time.
pub table Need | use: Use {
  basic        | :basic
  sure_copy    | :basic
  duplicate    | :duplicate
  optional     | :optional
}

// Needs that make the same use of a slot are of one kind. The kinds are served in this order.
pub fn Need.kind(self) -> Int { -Int(@use) }

pub data Slot {
  worker: WorkerId,
  index: Int,
  pace: Pace,
  use: Use,
  is_shaky: Bool = false,
  stops_in: Int? = none,  // The time until its worker's next maintenance.
  room: Int = 0,          // How many of its worker's slots are free.
  priority: Int = 0,      // That of the channel whose piece it holds.
  busy_for: Int = 0,      // The work that an interruption would waste.
  free_in: Int = 0,       // How long its job should still take, on average.
}

pub data Request {
  piece: PieceId,
  need: Need,
  cost: Span,
  time_left: Int,
  holders: List<WorkerId> = [],  // The workers that already have this piece.
  rank: Int = 0,                 // Among those of its kind, a lower number matters more.
}

table may_take(need: Need, use: Use) -> Bool {
  _                                  | :free              => true
  :basic or :sure_copy or :duplicate | :late or :optional => true
  :basic or :sure_copy               | :duplicate         => true
  _                                  | _                  => false
}

// A basic piece is worth any chance of being in time. Most others have to be likely to make it.
pub fn Slot.suits(self, request: Request) -> Bool {
  claim if request.need == :basic { result == has_a_chance(request, self) }
  claim if result { is_clear_of_maintenance(request, self) }

  turnaround = @pace.turnaround(request.cost)
  estimate = match request.need {
    :basic => turnaround.low
    :sure_copy => turnaround.high
    :duplicate | :optional => turnaround.middle()
  }

  estimate <= request.time_left
    and not request.holders.has(@worker)
    and not @may_stop_during(request)
}

// Whether maintenance could destroy the piece while it's still wanted.
pub fn Slot.may_stop_during(self, request: Request) -> Bool {
  stops_in = @stops_in else return false
  stops_in < request.time_left and stops_in < @pace.turnaround(request.cost).high
}

pub spec fn has_a_chance(request: Request, slot: Slot) -> Bool {
  time_to_encode = request.time_left - slot.pace.order_delay.low - slot.pace.report_delay.low
  request.cost.low * 100 <= time_to_encode * slot.pace.speed
    and not request.holders.has(slot.worker)
    and is_clear_of_maintenance(request, slot)
}

// The piece is due by the time that the worker stops, or is sure to be back by then.
pub spec fn is_clear_of_maintenance(request: Request, slot: Slot) -> Bool {
  stops_in = slot.stops_in else return true
  time_to_encode = stops_in - slot.pace.order_delay.high - slot.pace.report_delay.high
  request.time_left <= stops_in or request.cost.high * 100 <= time_to_encode * slot.pace.speed
}

// What a slot does once it has been given to this request, if to any.
pub spec fn use_after(slot: Slot, grant: Request?) -> Use {
  request = grant else return slot.use
  match request.need {
    :basic | :sure_copy => :basic
    :duplicate => :duplicate
    :optional => :optional
  }
}

// The piece has a slot, or else every slot that could finish it in time does basic work.
pub spec fn is_treated_fairly(request: Request, slots: [Slot], grants: [Request?]) -> Bool {
  grants.size == slots.size
    and (grants.has(request) or every at, slot in slots {
      if has_a_chance(request, slot) { use_after(slot, grants[at]) == :basic }
    })
}

pub spec fn follow_the_rules(grants: [Request?], slots: [Slot], requests: [Request]) -> Bool {
  grants.size == slots.size
    // No basic piece is left waiting for a slot that's idle, or that does anything less important.
    and every request in requests {
      if request.need == :basic { is_treated_fairly(request, slots, grants) }
    }
    // Nothing interrupts a basic piece that's on time, and optional work interrupts nothing at all.
    and every at, slot in slots {
      if grants[at] is some(request) {
        requests.has(request)
          and slot.use != :basic
          and (request.need != :optional or slot.use == :free)
          and is_clear_of_maintenance(request, slot)
      }
    }
}

// Returns the request that each slot is to start. They're served in the order given, except that
// the least important go to the back of their kind while they'd make a more important one late.
// `reserve` is how many basic pieces could ask for a slot at once.
pub fn assign(slots: [Slot], requests: [Request], reserve: Size) -> List<Request?> {
  claim follow_the_rules(result, slots, requests)

  var line = copy requests, grants = serve_in_order(slots, line, reserve)

  // This ends, since those at the back are in order of rank, and each round adds to them.
  while next_to_give_way(slots, line, grants) is some(loser) {
    line.sort_by(request => {
      gives_way = request.need.use == loser.need.use and request.rank >= loser.rank
      (request.need.kind(), if gives_way { request.rank } else { 0 })
    })

    grants = serve_in_order(slots, line, reserve)
  }

  grants
}

fn serve_in_order(slots: [Slot], requests: [Request], reserve: Size) -> List<Request?> {
  claim follow_the_rules(result, slots, requests)

  var grants: List<Request?> = List.filled(slots.size, none)
  for request in requests {
    // A piece may ask both for a sure copy and for a duplicate, but gets only one.
    if request.need == :duplicate and grants.any(grant => grant?.piece == request.piece) {
      continue
    }

    var chosen = best_slot(slots, grants, request) else continue
    if request.need.use == :basic and slots[chosen].use is :optional | :duplicate {
      chosen = surplus_slot(slots, grants, request, reserve) else chosen
    }

    grants[chosen] = request
  }

  grants
}

fn best_slot(slots: [Slot], grants: [Request?], request: Request) -> Int? {
  require grants.size == slots.size
  claim if result is some(at) {
    0 <= at < slots.size
      and may_take(request.need, use_after(slots[at], grants[at]))
      and is_clear_of_maintenance(request, slots[at])
  }

  claim if result is none and request.need == :basic { is_treated_fairly(request, slots, grants) }

  var best: Int? = none, least: Drawbacks? = none
  for at, slot in slots {
    invariant (best is none) == (least is none)

    use = if grants[at] is some(granted) { granted.need.use } else { slot.use }
    if not may_take(request.need, use) or not slot.suits(request) { continue }
    drawbacks = slot.drawbacks(request)
    if least is some(rival) and rival <= drawbacks { continue }
    best = at
    least = drawbacks
  }

  best
}

// A free slot that's sure to be in time, and that leaves `reserve` others that are at least as
// fast for later basic pieces.
fn surplus_slot(slots: [Slot], grants: [Request?], request: Request, reserve: Size) -> Int? {
  require grants.size == slots.size
  claim if result is some(at) {
    0 <= at < slots.size
      and use_after(slots[at], grants[at]) == :free
      and is_clear_of_maintenance(request, slots[at])
  }

  var idle = List<Int>()
  for at, slot in slots {
    is_safe = slot.suits(request) and not slot.is_gamble(request) and not slot.is_shaky
    if slot.use == :free and grants[at] is none and is_safe { idle.push(at) }
  }

  idle.sort_by(at => slots[at].pace.speed)
  idle.truncate(max(idle.size - reserve, 0))
  idle.min_by(at => slots[at].drawbacks(request))
}

fn Slot.is_gamble(self, request: Request) -> Bool {
  @pace.turnaround(request.cost).high > request.time_left
}

type Drawbacks = (Bool, Misfit, Int, Bool, Int, Int, Int, Int)

// What counts against giving this slot to the request, with the weightiest first.
fn Slot.drawbacks(self, request: Request) -> Drawbacks {
  longest = @pace.turnaround(request.cost).high

  // Work that can be thrown out is safest on the worker with the most room.
  room = if request.need.use == :basic { 0 } else { @room }
  (
    @is_gamble(request),
    @misfit(request, longest),
    Int(@use),
    @is_shaky,
    -@priority,
    @busy_for,
    -room,
    longest,
  )
}

type Misfit = (Bool, Bool, Int)

// A basic piece picks its kind of worker before it looks at what it would interrupt, or optional
// work could steer it to a slot that a later basic piece needs. If it has time for a second try,
// it leaves the faster workers to pieces that don't.
fn Slot.misfit(self, request: Request, longest: Int) -> Misfit {
  if request.need.use != :basic { return (false, false, 0) }
  is_tight = 2 * longest + turn_interval > request.time_left
  (@is_shaky, is_tight, if is_tight { -@pace.speed } else { @pace.speed })
}
