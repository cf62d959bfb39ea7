// Overhears the dispatcher's messages, and works out from README.md and NOTES.md what it should
// know at each turn. It shares no logic with the dispatcher, and doesn't rely on its events.
import ./broadcasts { due_at, piece_count, starts_at, turn_length }
import ./contact { Health }
import ./dispatcher { Event }
import ./messages { Order, PieceId, Report }
import ./scenario { Plan, Scenario, Span, Time, WorkerId }
import ./sequence { Sequence }
import ./simulation { Tick }

// What a worker's schedule and its newest report say of it.
pub data Belief { health: Health, speed: Int, lag: Int, is_on_notice: Bool = false }

// What a suspension would say of it.
pub fn Belief.outlook(self) -> Health {
  if @is_on_notice { :under_maintenance } else { @health }
}

pub fn Belief.is_capacity(self) -> Bool { @outlook() is :well | :slowed(_) }

// An order that, for all that has been heard, still holds its slot.
pub data Held {
  order: Order,
  sent_at: Time,
  finish: Span,
  is_late: Bool = false,
  is_doubtful: Bool = false,  // It has a chance of being in time, but no more.
  is_sure: Bool = false,      // It will be in time with the worst of luck, and isn't overdue.
}

pub data Turn {
  now: Time,
  workers: List<Belief>,
  wanted: List<PieceId>,  // The basic pieces that are recorded, not due yet and not back.
  before: List<Held>,
  orders: List<Order>,
  after: List<Held>,
  lost: List<Held>,     // The orders that reports since the last turn showed to be missing.
  stopped: List<Held>,  // Those that maintenance has caught since the last turn.
  events: List<Event>,  // Those since the last turn.
}

pub data Testimony { turns: List<Turn>, sequences: List<Sequence> }

pub fn watch(scenario: Scenario) -> Testimony {
  plan = scenario.plan
  news = plan.workers.map(machine => News { sent_at: -1, heard_at: 0, speed: machine.speed })
  var witness = Witness { plan, news }, turns = List<Turn>()
  sequences = simulation.run_ticks(scenario, tick => {
    for report in tick.reports { witness.hear(report, tick.now) }
    witness.events.extend(tick.events)
    if tick.now % turn_length == 0 { turns.push(witness.see_turn(tick)) }
  })

  Testimony { turns, sequences }
}

// The least and the most time from an order until its piece is back.
pub fn Belief.round_trip(self, plan: Plan, cost: Span) -> Span {
  Span {
    low: 2 * plan.delay.low + @lag + (cost.low * 100).ceil_div(@speed),
    high: 2 * (plan.delay.high + turn_length) + @lag + (cost.high * 100).ceil_div(@speed),
  }
}

// Whether the piece could be sent to this worker, which didn't have it when the turn began. A basic
// piece needs any chance of being in time, and an optional one has to be in time on average.
// If it's due after maintenance starts, it has to be sure to be back by then.
pub fn Turn.could_send(self, plan: Plan, piece: PieceId, worker: WorkerId) -> Bool {
  quality = plan.qualities[piece.quality]
  Span { low, high } = @workers[worker].round_trip(plan, quality.cost)
  @workers[worker].health is not :silent | :under_maintenance
    and plan.workers[worker].maintenance.list.all(period => {
      period.start <= @now or due_at(plan, piece) <= period.start or @now + high <= period.start
    })
    and not @before.any(held => held.order.piece == piece and held.order.worker == worker)
    and @now + (if quality.is_basic { low } else { (low + high) / 2 }) <= due_at(plan, piece)
}

pub fn copies_on_time(orders: [Held], piece: PieceId) -> Int {
  orders.count(held => held.order.piece == piece and not held.is_late)
}

pub fn has_sure_copy(orders: [Held], piece: PieceId) -> Bool {
  orders.any(held => held.order.piece == piece and held.is_sure)
}

pub fn is_in_doubt(orders: [Held], piece: PieceId) -> Bool {
  orders.any(held => held.order.piece == piece and held.is_doubtful)
    and not has_sure_copy(orders, piece)
}

pub fn is_same_slot(a: Order, b: Order) -> Bool { a.worker == b.worker and a.slot == b.slot }

data News { sent_at: Time, heard_at: Time, speed: Int }

data Witness {
  plan: Plan,
  news: List<News>,
  held: List<Held> = [],
  back: Set<PieceId> = Set(),
  lost: List<Held> = [],
  events: List<Event> = [],
}

fn Witness.hear(edit self, report: Report, now: Time) {
  for piece in report.finished {
    if now <= due_at(@plan, piece) { @back.add(piece) }
  }

  if report.sent_at <= @news[report.worker].sent_at { return }
  @news[report.worker] = News { sent_at: report.sent_at, heard_at: now, speed: report.speed }
  for known in replace(edit @held, []) {
    var held = known
    if held.order.worker == report.worker and @is_wanted(held.order.piece, now) {
      if report.running.first_where(task => task.ticket == held.order.ticket) is some(task) {
        held.finish = Span.exactly(task.finishes_at)
      } else if report.sent_at > held.sent_at + @plan.delay.high + turn_length
          and not @was_stopped(held, now) {
        @lost.push(held)
        continue
      }
    }

    @held.push(held)
  }
}

fn Witness.is_wanted(self, piece: PieceId, now: Time) -> Bool {
  now <= due_at(@plan, piece) and not @back.has(piece)
}

fn Witness.was_stopped(self, held: Held, now: Time) -> Bool {
  @plan.workers[held.order.worker].maintenance.list.any(period => {
    held.sent_at <= period.start <= now and period.start < held.order.deadline
  })
}

fn Witness.see_turn(edit self, tick: Tick) -> Turn {
  now = tick.now
  workers = List.filled_by(@news.size, worker => @belief(worker, now))
  live = @held.filter(held => @is_wanted(held.order.piece, now))
  stopped = live.filter(held => @was_stopped(held, now))
  before = live.filter(held => not @was_stopped(held, now)).map(held => @judged(held, workers, now))

  @held = before.filter(held => not tick.orders.any(order => is_same_slot(order, held.order)))
  for order in tick.orders {
    cost = @plan.qualities[order.piece.quality].cost
    speed = workers[order.worker].speed
    finish = Span {
      low: now + @plan.delay.low + (cost.low * 100).ceil_div(speed),
      high: now + @plan.delay.high + turn_length + (cost.high * 100).ceil_div(speed),
    }

    @held.push(@judged(Held { order, sent_at: now, finish }, workers, now))
  }

  Turn {
    now,
    workers,
    wanted: @basic_pieces_wanted(now),
    before,
    orders: tick.orders,
    after: @held,
    lost: replace(edit @lost, []),
    stopped,
    events: replace(edit @events, []),
  }
}

fn Witness.judged(self, held: Held, workers: [Belief], now: Time) -> Held {
  Belief { health, lag, .. } = workers[held.order.worker]
  is_late = health == :silent or held.finish.low + @plan.delay.low + lag > held.order.deadline
  latest_back = held.finish.high + @plan.delay.high + turn_length + lag
  Held {
    ..held,
    is_late,
    is_doubtful: not is_late and latest_back > held.order.deadline,
    is_sure: not is_late and now <= latest_back <= held.order.deadline,
  }
}

fn Witness.belief(self, worker: WorkerId, now: Time) -> Belief {
  News { sent_at, heard_at, speed } = @news[worker]
  lag = max(heard_at - sent_at - @plan.delay.high - turn_length, 0)
  periods = @plan.workers[worker].maintenance.list
  stopped_until =
    periods.filter(period => period.start <= now).map(period => Int(period.end else now)).max()
  health: Health = if now > max(heard_at, stopped_until else 0) + 1000 + @plan.delay.high {
    :silent
  } else if stopped_until is some(end) and sent_at <= end {
    :under_maintenance
  } else if lag > 1000 {
    :lagging
  } else if speed < @plan.workers[worker].speed {
    :slowed(speed)
  } else {
    :well
  }

  is_on_notice = periods.any(period => {
    @plan.channels.any(channel => period.start - channel.deadline <= now < period.start)
  })

  Belief { health, speed, lag, is_on_notice }
}

fn Witness.basic_pieces_wanted(self, now: Time) -> List<PieceId> {
  var pieces = List<PieceId>()
  for id, quality in @plan.qualities {
    if not quality.is_basic { continue }
    on_air_for = max(now - starts_at(@plan, id, 0), 0)
    recorded = min(on_air_for / quality.piece_length, piece_count(@plan, id))
    for number in reverse 0..recorded {
      piece = PieceId { quality: id, number }
      if now > due_at(@plan, piece) { break }
      if not @back.has(piece) { pieces.push(piece) }
    }
  }

  pieces
}
