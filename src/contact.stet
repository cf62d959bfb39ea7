// What the dispatcher believes about one worker, going only by the reports that reach it.
import ./messages { Report, report_interval }
import ./pace { Pace, turn_interval }
import ./scenario { Span, Speed, Time }

// How long news may be overdue, on top of the network's usual delay.
const patience = 4 * report_interval

pub type Health =
  | well
  | slowed(Speed)
  | lagging  // Its reports arrive, but they're too old to show that it's working now.
  | silent

// A worker is taken to be well when the broadcast begins.
pub type Contact {
  usual_speed: Speed,
  delay: Span,
  speed: Speed,
  newest_sent_at: Time = -1,
  heard_at: Time = 0,
  pub readonly unwell_at: Time? = none,
}

pub fn Contact.new(usual_speed: Speed, delay: Span) -> Contact {
  Contact { usual_speed, delay, speed: usual_speed }
}

pub spec fn Contact.is_news(self, report: Report) -> Bool { report.sent_at > @newest_sent_at }

// Returns whether this is the newest report so far.
pub fn Contact.hear(edit self, report: Report, now: Time) -> Bool {
  // A delayed or repeated report changes nothing.
  claim result == (report.sent_at > old @newest_sent_at)
  claim if result { @newest_sent_at == report.sent_at } else { identical(self, old self) }
  claim if result { @heard_at == now and @speed == report.speed }

  if report.sent_at <= @newest_sent_at { return false }
  @newest_sent_at = report.sent_at
  @heard_at = now
  @speed = report.speed
  true
}

pub spec fn Contact.is_silent(self, now: Time) -> Bool { now > @heard_at + 1000 + @delay.high }

spec fn Contact.extra_delay(self) -> Int { max(@heard_at - @newest_sent_at - @delay.high - 50, 0) }

pub spec fn Contact.quickest_report(self) -> Int { @delay.low + @extra_delay() }

// Whether a piece that's sent now could be back within `time_left`, with the best of luck.
pub spec fn Contact.has_a_chance(self, cost: Span, time_left: Int) -> Bool {
  cost.low * 100 <= (time_left - @delay.low - @quickest_report()) * @speed
}

// The same, with the worst of luck.
pub spec fn Contact.is_sure(self, cost: Span, time_left: Int) -> Bool {
  cost.high * 100 <= (time_left - @delay.high - 50 - @slowest_report()) * @speed
}

pub spec fn Contact.goes_at(self, pace: Pace) -> Bool {
  pace.speed == @speed
    and pace.order_delay.low == @delay.low
    and pace.order_delay.high == @delay.high + 50
    and pace.report_delay.low == @quickest_report()
    and pace.report_delay.high == @slowest_report()
}

pub spec fn Contact.slowest_report(self) -> Int { @delay.high + 50 + @extra_delay() }

// The speed that the worker can be counted on for, which is 0 if it's silent or lagging.
pub spec fn Contact.trusted_speed(self, now: Time) -> Int {
  if @is_silent(now) or @extra_delay() > 1000 { 0 } else { @speed }
}

pub fn Contact.health(self, now: Time) -> Health {
  claim (result == :silent) == @is_silent(now)
  claim (result == :lagging) == (not @is_silent(now) and @extra_delay() > 1000)
  claim if result is :slowed(speed) { speed == @speed and speed < @usual_speed }

  if now - @heard_at > patience + @delay.high { return :silent }
  if @lag() > patience { return :lagging }
  if @speed < @usual_speed { :slowed(@speed) } else { :well }
}

pub fn Contact.remember_health(edit self, now: Time) {
  if @health(now) != :well { @unwell_at = now }
}

pub fn Contact.was_unwell_since(self, since: Time) -> Bool {
  @unwell_at is some(at) and at >= since
}

pub fn Contact.pace(self) -> Pace {
  claim @goes_at(result)

  Pace(@speed, @delay, @lag())
}

// How much longer the newest report took than the network accounts for.
fn Contact.lag(self) -> Int {
  max(@heard_at - @newest_sent_at - @delay.high - turn_interval, 0)
}
