// What the dispatcher believes about one worker, going by its schedule and the reports that come.
import ./messages { Report, report_interval }
import ./pace { Pace, turn_interval }
import ./periods { Periods }
import ./scenario { Machine, Millis, Span, Speed, Time }

// How long news may be overdue, on top of the network's usual delay.
const patience = 4 * report_interval

pub type Health =
  | well
  | slowed(Speed)
  | lagging  // Its reports arrive, but they're too old to show that it's working now.
  | silent
  | under_maintenance

// A worker is taken to be well when the broadcast begins.
pub type Contact {
  usual_speed: Speed,
  delay: Span,
  maintenance: Periods,
  notice: Millis,
  speed: Speed,
  newest_sent_at: Time = -1,
  heard_at: Time = 0,
  unwell_at: Time? = none,
  pub readonly troubled_at: Time? = none,  // Maintenance and its notice count here too.
}

pub fn Contact.new(
  usual_speed: Speed,
  delay: Span,
  maintenance: Periods = Periods(),
  notice: Millis = 0,
) -> Contact {
  Contact { usual_speed, delay, maintenance, notice, speed: usual_speed }
}

pub spec fn Contact.follows(self, machine: Machine) -> Bool {
  @maintenance.list == machine.maintenance.list
}

pub spec fn Contact.is_news(self, report: Report) -> Bool { report.sent_at > @newest_sent_at }

// Returns whether this is the newest report so far.
pub fn Contact.hear(edit self, report: Report, now: Time) -> Bool {
  // A delayed or repeated report changes nothing.
  claim result == (report.sent_at > old @newest_sent_at)
  claim if result { @newest_sent_at == report.sent_at } else { identical(self, old self) }
  claim if result { @heard_at == now and @speed == report.speed }

  if report.sent_at <= @newest_sent_at { return false }
  @newest_sent_at = report.sent_at
  @heard_at = now
  @speed = report.speed
  true
}

pub spec fn Contact.is_silent(self, now: Time) -> Bool {
  now > @heard_at + 1000 + @delay.high and every period in @maintenance.list {
    if period.start <= now { period.end is some(end) and now > end + 1000 + @delay.high }
  }
}

// Maintenance has started, and no report from after its end has come.
spec fn Contact.is_stopped(self, now: Time) -> Bool {
  any period in @maintenance.list {
    period.start <= now and not (period.end is some(end) and @newest_sent_at > end)
  }
}

pub spec fn Contact.is_absent(self, now: Time) -> Bool { @is_silent(now) or @is_stopped(now) }

spec fn Contact.is_on_notice(self, now: Time) -> Bool {
  any period in @maintenance.list { period.start - @notice <= now < period.start }
}

spec fn Contact.extra_delay(self) -> Int { max(@heard_at - @newest_sent_at - @delay.high - 50, 0) }

pub spec fn Contact.quickest_report(self) -> Int { @delay.low + @extra_delay() }

// Whether a piece that's sent now could be back within `time_left`, with the best of luck.
pub spec fn Contact.has_a_chance(self, cost: Span, time_left: Int) -> Bool {
  cost.low * 100 <= (time_left - @delay.low - @quickest_report()) * @speed
}

// The same, with the worst of luck.
pub spec fn Contact.is_sure(self, cost: Span, time_left: Int) -> Bool {
  cost.high * 100 <= (time_left - @delay.high - 50 - @slowest_report()) * @speed
}

pub spec fn Contact.goes_at(self, pace: Pace) -> Bool {
  pace.speed == @speed
    and pace.order_delay.low == @delay.low
    and pace.order_delay.high == @delay.high + 50
    and pace.report_delay.low == @quickest_report()
    and pace.report_delay.high == @slowest_report()
}

pub spec fn Contact.slowest_report(self) -> Int { @delay.high + 50 + @extra_delay() }

// Maintenance starts after the one time, and before the other.
pub spec fn Contact.stops_between(self, after: Int, before: Int) -> Bool {
  any period in @maintenance.list { after < period.start < before }
}

pub spec fn Contact.is_next_stop(self, after: Int, stop: Int?) -> Bool {
  start = stop else return every period in @maintenance.list { period.start <= after }
  start > after
    and not @stops_between(after, start)
    and any period in @maintenance.list { period.start == start }
}

// No maintenance that's still ahead could destroy a piece that's sent at that time, before it's
// due.
pub spec fn Contact.is_safe_for(self, cost: Span, now: Time, sent_at: Int, deadline: Int) -> Bool {
  every period in @maintenance.list {
    if now < period.start < deadline { @is_sure(cost, period.start - sent_at) }
  }
}

// The speed that the worker can be counted on for.
pub spec fn Contact.trusted_speed(self, now: Time) -> Int {
  if @is_absent(now) or @is_on_notice(now) or @extra_delay() > 1000 { 0 } else { @speed }
}

pub fn Contact.health(self, now: Time) -> Health {
  claim (result == :silent) == @is_silent(now)
  claim (result == :under_maintenance) == (@is_stopped(now) and not @is_silent(now))
  claim (result == :lagging) == (not @is_absent(now) and @extra_delay() > 1000)
  claim if result is :slowed(speed) { speed == @speed and speed < @usual_speed }

  news_due_since = now - patience - @delay.high
  if @heard_at < news_due_since and not @was_stopped_since(news_due_since, now) { return :silent }
  if @was_stopped_since(@newest_sent_at, now) { return :under_maintenance }
  if @lag() > patience { return :lagging }
  if @speed < @usual_speed { :slowed(@speed) } else { :well }
}

fn Contact.was_stopped_since(self, since: Time, now: Time) -> Bool {
  @maintenance.overlap(since - 1, now + 1)
}

// The worker's health as far as capacity goes, for which maintenance begins with its notice.
pub fn Contact.outlook(self, now: Time) -> Health {
  is_on_notice = @next_stop(now) is some(start) and start <= now + @notice
  if is_on_notice { :under_maintenance } else { @health(now) }
}

pub fn Contact.takes_work(self, now: Time) -> Bool {
  claim result == not @is_absent(now)

  @health(now) is not :silent | :under_maintenance
}

// When maintenance first starts after that time, if it does.
pub fn Contact.next_stop(self, after: Time) -> Time? {
  claim @is_next_stop(after, result)

  @maintenance.next_start(after)
}

// Makes questions about this time quicker, and changes no answer.
pub fn Contact.move_bookmark(edit self, now: Time) { @maintenance.move_bookmark(now) }

pub fn Contact.remember_health(edit self, now: Time) {
  if @health(now) is not :well | :under_maintenance { @unwell_at = now }
  if @outlook(now) != :well { @troubled_at = now }
}

// It hasn't been well for long enough to be trusted alone with a basic piece.
pub fn Contact.is_shaky(self, steady: Millis, now: Time) -> Bool { @was_unwell_since(now - steady) }

fn Contact.was_unwell_since(self, since: Time) -> Bool { @unwell_at is some(at) and at >= since }

pub fn Contact.pace(self) -> Pace {
  claim @goes_at(result)

  Pace(@speed, @delay, @lag())
}

// How much longer the newest report took than the network accounts for.
fn Contact.lag(self) -> Int {
  max(@heard_at - @newest_sent_at - @delay.high - turn_interval, 0)
}
