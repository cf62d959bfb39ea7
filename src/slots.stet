// Decides which slot a piece gets, once it's that piece's turn in the line.
import ./messages { PieceId }
import ./pace { Pace, turn_interval }
import ./scenario { Span, WorkerId }

// What a slot is doing, from the cheapest to interrupt. Of a basic piece's copies that are on time,
// the best is `basic`, and any others are duplicates.
pub type Use = free | late | optional | duplicate | basic

// With how much luck a piece has to be in time, for a slot to be worth sending it to.
pub type Luck = best | average | worst

// Why a piece wants a slot. The rounds are served in order. A basic piece whose copies are in doubt
// waits as if it had none, but only for a slot that's sure to be in time.
pub table Need           | use: Use   | round: Int | luck: Luck | has_copy: Bool {
  basic                  | :basic     | 1          | :best      | false
  sure_copy              | :basic     | 1          | :worst     | true
  sure_copy_or_duplicate | :basic     | 1          | :worst     | true
  duplicate              | :duplicate | 2          | :average   | true
  optional               | :optional  | 3          | :average   | false
}

pub data Slot {
  worker: WorkerId,
  index: Int,
  pace: Pace,
  use: Use,
  is_shaky: Bool = false,
  stops_in: Int? = none,  // The time until its worker's next maintenance.
  room: Int = 0,          // How many of its worker's slots are free.
  priority: Int = 0,      // That of the channel whose piece it holds.
  busy_for: Int = 0,      // The work that an interruption would waste.
  free_in: Int = 0,       // How long its job should still take, on average.
}

pub data Request {
  piece: PieceId,
  need: Need,
  cost: Span,
  time_left: Int,
  holders: List<WorkerId> = [],  // The workers that already have this piece.
  priority: Int = 0,             // That of its channel.
  quality_rank: Int = 0,         // The quality with the highest number is the first to be given up.
  is_short: Bool = false,        // Whether the workers can't carry its quality at present.
}

// Whether a piece that's wanted for one use may take a slot that has another.
pub table may_take(wanted: Use, present: Use) -> Bool {
  _                    | :free              => true
  :basic or :duplicate | :late or :optional => true
  :basic               | :duplicate         => true
  _                    | _                  => false
}

pub fn Slot.suits(self, request: Request) -> Bool {
  claim if request.need == :basic { result == has_a_chance(request, self) }
  claim if result { is_clear_of_maintenance(request, self) }

  turnaround = @pace.turnaround(request.cost)
  estimate = match request.need.luck {
    :best => turnaround.low
    :average => turnaround.middle()
    :worst => turnaround.high
  }

  estimate <= request.time_left
    and not request.holders.has(@worker)
    and not @may_stop_during(request)
}

// Whether maintenance could destroy the piece while it's still wanted.
pub fn Slot.may_stop_during(self, request: Request) -> Bool {
  stops_in = @stops_in else return false
  stops_in < request.time_left and stops_in < @pace.turnaround(request.cost).high
}

pub spec fn has_a_chance(request: Request, slot: Slot) -> Bool {
  time_to_encode = request.time_left - slot.pace.order_delay.low - slot.pace.report_delay.low
  request.cost.low * 100 <= time_to_encode * slot.pace.speed
    and not request.holders.has(slot.worker)
    and is_clear_of_maintenance(request, slot)
}

// The piece is due by the time that the worker stops, or is sure to be back by then.
pub spec fn is_clear_of_maintenance(request: Request, slot: Slot) -> Bool {
  stops_in = slot.stops_in else return true
  time_to_encode = stops_in - slot.pace.order_delay.high - slot.pace.report_delay.high
  request.time_left <= stops_in or request.cost.high * 100 <= time_to_encode * slot.pace.speed
}

// What a slot does once it has been given to this request, if to any.
pub spec fn use_after(slot: Slot, grant: Request?) -> Use {
  request = grant else return slot.use
  match request.need {
    :basic | :sure_copy | :sure_copy_or_duplicate => :basic
    :duplicate => :duplicate
    :optional => :optional
  }
}

// The piece has a slot, or else every slot that could finish it in time does basic work.
pub spec fn is_treated_fairly(request: Request, slots: [Slot], grants: [Request?]) -> Bool {
  grants.size == slots.size
    and (grants.has(request) or every at, slot in slots {
      if has_a_chance(request, slot) { use_after(slot, grants[at]) == :basic }
    })
}

// Returns the position of the slot that the request gets, given those that are already granted.
// `reserve` is how many basic pieces could ask for a slot at once.
pub fn choose_slot(slots: [Slot], grants: [Request?], request: Request, reserve: Size) -> Int? {
  require grants.size == slots.size
  claim if result is some(at) {
    0 <= at < slots.size
      and may_take(request.need.use, use_after(slots[at], grants[at]))
      and is_clear_of_maintenance(request, slots[at])
  }

  claim if result is none and request.need == :basic { is_treated_fairly(request, slots, grants) }

  best = try best_slot(slots, grants, request)
  if request.need.use == :basic and slots[best].use is :optional | :duplicate {
    surplus_slot(slots, grants, request, reserve) else best
  } else {
    best
  }
}

fn best_slot(slots: [Slot], grants: [Request?], request: Request) -> Int? {
  require grants.size == slots.size
  claim if result is some(at) {
    0 <= at < slots.size
      and may_take(request.need.use, use_after(slots[at], grants[at]))
      and is_clear_of_maintenance(request, slots[at])
  }

  claim if result is none and request.need == :basic { is_treated_fairly(request, slots, grants) }

  var best: Int? = none, least: Drawbacks? = none
  for at, slot in slots {
    invariant (best is none) == (least is none)

    use = if grants[at] is some(granted) { granted.need.use } else { slot.use }
    if not may_take(request.need.use, use) or not slot.suits(request) { continue }
    drawbacks = slot.drawbacks(request)
    if least is some(rival) and rival <= drawbacks { continue }
    best = at
    least = drawbacks
  }

  best
}

// A free slot that's sure to be in time, and that leaves `reserve` others that are at least as
// fast for later basic pieces.
fn surplus_slot(slots: [Slot], grants: [Request?], request: Request, reserve: Size) -> Int? {
  require grants.size == slots.size
  claim if result is some(at) {
    0 <= at < slots.size
      and use_after(slots[at], grants[at]) == :free
      and is_clear_of_maintenance(request, slots[at])
  }

  var idle = List<Int>()
  for at, slot in slots {
    is_safe = slot.suits(request) and not slot.is_gamble(request) and not slot.is_shaky
    if slot.use == :free and grants[at] is none and is_safe { idle.push(at) }
  }

  idle.sort_by(at => slots[at].pace.speed)
  idle.truncate(max(idle.size - reserve, 0))
  idle.min_by(at => slots[at].drawbacks(request))
}

fn Slot.is_gamble(self, request: Request) -> Bool {
  @pace.turnaround(request.cost).high > request.time_left
}

// What counts against giving a slot to a request. The fields are compared in order.
data Drawbacks {
  is_gamble: Bool,
  misfit: Misfit,
  interrupts: Int,  // The position of the slot's present use.
  is_shaky: Bool,
  importance: Int,  // That of the channel whose piece would be thrown out.
  wasted_work: Int,
  crowdedness: Int,
  longest_trip: Int,
}

Drawbacks is Ordered

fn Slot.drawbacks(self, request: Request) -> Drawbacks {
  longest_trip = @pace.turnaround(request.cost).high
  is_basic = request.need.use == :basic
  Drawbacks {
    is_gamble: @is_gamble(request),
    misfit: if is_basic { @misfit(request, longest_trip) } else { Misfit {} },
    interrupts: Int(@use),
    is_shaky: @is_shaky,
    importance: -@priority,
    wasted_work: @busy_for,
    // Work that can be thrown out is safest on the worker with the most room.
    crowdedness: if is_basic { 0 } else { -@room },
    longest_trip,
  }
}

// A basic piece picks its kind of worker before it looks at what it would interrupt, or optional
// work could steer it to a slot that a later basic piece needs.
data Misfit { is_shaky: Bool = false, is_tight: Bool = false, wrong_speed: Int = 0 }

Misfit is Ordered

// If the piece has time for a second try, it leaves the faster workers to pieces that don't.
fn Slot.misfit(self, request: Request, longest_trip: Int) -> Misfit {
  is_tight = 2 * longest_trip + turn_interval > request.time_left
  wrong_speed = if is_tight { -@pace.speed } else { Int(@pace.speed) }
  Misfit { is_shaky: @is_shaky, is_tight, wrong_speed }
}
