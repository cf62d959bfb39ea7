// Estimates which pieces would be in time, from average costs and what's waiting or running now.
part of slots

// Looks for a piece that would be late with the line in this order, though it could be in time if
// it went first. Returns the least important of its kind that's ahead of it, if that matters less.
fn next_to_give_way(slots: [Slot], line: [Request], grants: [Request?]) -> Request? {
  if line.size < 2 or grants.all(grant => grant is none) { return none }
  rivals = rivals_ahead(line, grants)
  last = try rivals.find_last_where(rival => rival is not none)
  var forecast = Forecast(slots, grants)
  for at, request in line[..=last] {
    // A duplicate that has to wait is seldom still wanted.
    if request.need == :duplicate or forecast.book(slots, grants, request) { continue }
    if rivals[at] is some(rival) and slots.any(slot => slot.could_save(request)) {
      return line[rival]
    }
  }

  none
}

// For each request, the position of the least important of its kind that's ahead of it, if that
// matters less. The order within a kind can wait if none of them gets a slot in this turn.
fn rivals_ahead(line: [Request], grants: [Request?]) -> List<Int?> {
  served = Use.all.filter(use => grants.any(grant => grant?.need.use == use))
  var rivals: List<Int?> = [], least = 0
  for at, request in line {
    if request.need.use != line[least].need.use or request.rank >= line[least].rank { least = at }
    rivals.push(if least < at and served.has(request.need.use) { least } else { none })
  }

  rivals
}

data Forecast { free_in: List<Int> }  // For each slot, how long its work so far should take.

fn Forecast.new(slots: [Slot], grants: [Request?]) -> Forecast {
  Forecast {
    free_in: List.filled_by(slots.size, at => {
      grants[at].map(request => slots[at].usual_time(request)) else slots[at].free_in
    }),
  }
}

// Returns whether the piece would be in time. Unless it has a slot, it takes the first to come free
// that would do.
fn Forecast.book(edit self, slots: [Slot], grants: [Request?], request: Request) -> Bool {
  if grants.find_where(grant => grant?.piece == request.piece) is some(at) {
    return slots[at].usual_time(request) <= request.time_left
  }

  var first: Int? = none, shortest = request.time_left
  for at, wait in @free_in {
    if wait < shortest and slots[at].margin(request, wait) is some(margin) and margin >= 0 {
      first = at
      shortest = wait
    }
  }

  at = first else return false
  @free_in[at] += slots[at].usual_time(request)
  true
}

// An estimate allows a turn for noticing messages, so one that's over by less may still make it.
fn Slot.could_save(self, request: Request) -> Bool {
  wait = if may_take(request.need, @use) { 0 } else { @free_in }
  @margin(request, wait) is some(margin) and margin >= -turn_interval
}

// The time that the piece would have to spare, if it could still be sent here after that wait.
fn Slot.margin(self, request: Request, wait: Int) -> Int? {
  later = Request { ..request, time_left: request.time_left - wait }
  slot = Slot { ..self, stops_in: @stops_in.map(time => time - wait) }
  if slot.suits(later) { later.time_left - @usual_time(request) } else { none }
}

fn Slot.usual_time(self, request: Request) -> Int { @pace.turnaround(request.cost).middle() }
