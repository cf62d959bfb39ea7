// How long the dispatcher expects a worker to take.
import ./scenario { Span, Speed, Time }

// The dispatcher takes a turn this often, in milliseconds. No node takes longer to notice a
// message.
pub const turn_interval = 50

pub fn turn_at_or_before(time: Time) -> Time { time - time.floor_mod(turn_interval) }

pub fn turn_at_or_after(time: Time) -> Time { time.round_up(turn_interval) }

pub data Pace { speed: Speed, order_delay: Span, report_delay: Span }

// `lag` is how much longer the worker's reports take than the network's `delay`.
pub fn Pace.new(speed: Speed, delay: Span, lag: Int) -> Pace {
  order_delay = Span { low: delay.low, high: delay.high + turn_interval }
  Pace { speed, order_delay, report_delay: order_delay.plus(Span.exactly(lag)) }
}

// The time from sending an order until the piece is encoded.
pub fn Pace.time_to_finish(self, cost: Span) -> Span {
  encoding = Span {
    low: (cost.low * 100).ceil_div(@speed),
    high: (cost.high * 100).ceil_div(@speed),
  }

  @order_delay.plus(encoding)
}

// The time from sending an order until the piece is back.
pub fn Pace.turnaround(self, cost: Span) -> Span { @time_to_finish(cost).plus(@report_delay) }
