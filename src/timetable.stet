// When each channel counts as load. It's the one place that follows channels as they come and go.
import ./scenario { ChannelId, Period, Plan, QualityId, Time }
import ./timing { Timing }

// The period in which a channel counts. It's never empty.
type Stint = Period where not it.is_over(it.start)

// The timetable is at one phase, in which no channel starts or stops counting.
pub type Timetable {
  stints: List<Stint>,  // For each quality, when its channel counts.
  last_start: Time,     // When the last channel goes on air.
  pub readonly phase: Period,
  pub readonly counted: List<QualityId>,  // The qualities whose channels count.
  pub readonly latest_stop: Time?,        // The last deadline of the channel that stopped last.
}
  claim are_distinct(@counted)

  // What it says of its phase is true throughout.
  claim every time: Time {
    if @phase.covers(time) {
      @is_latest_stop(@latest_stop, time)
        and every id: QualityId { @counted.has(id) == @counts(id, time) }
    }
  }

spec fn are_distinct(ids: [QualityId]) -> Bool {
  every later in 0..ids.size {
    every earlier in 0..later { ids[earlier] != ids[later] }
  }
}

pub spec fn Timetable.is_latest_stop(self, stop: Time?, now: Time) -> Bool {
  at = stop else return every stint in @stints { not stint.is_over(now) }
  at < now
    and any stint in @stints { stint.end is some(end) and end == at + 1 }
    and every stint in @stints {
      if stint.end is some(end) { end <= at + 1 or now < end }
    }
}

// When a channel last stopped counting, if that's news since `before`.
pub spec fn Timetable.stop_since(self, before: Timetable) -> Time? {
  if @latest_stop == before.latest_stop { none } else { @latest_stop }
}

// Returns the timetable as the broadcast begins.
pub fn Timetable.new(plan: Plan) -> Timetable {
  // Each quality counts just when the others of its channel do.
  claim result.stints.size == plan.qualities.size and every id, quality in plan.qualities {
    every other in 0..id {
      if plan.qualities[other].channel == quality.channel {
        result.stints[other] == result.stints[id]
      }
    }
  }

  notice = plan.notice()
  stints = List.filled_by(plan.channels.size, id => stint_of(plan, id, notice))
  last_start =
    plan.channels.map(channel => channel.on_air.start).max() else panic("a plan has a channel")
  timetable_at(plan.qualities.map(quality => stints[quality.channel]), last_start, 0)
}

// Begins a phase at that time.
pub fn Timetable.move_to(edit self, now: Time) {
  claim @phase.covers(now) and @stints == old @stints

  self = timetable_at(@stints, @last_start, now)
}

fn timetable_at(take stints: List<Stint>, last_start: Time, now: Time) -> Timetable {
  claim result.phase.covers(now) and result.stints == old stints

  phase = Period { start: now, end: stints.filter_map(stint => next_edge(stint, now)).min() }
  counted = List.filled_by(stints.size, id => id).filter(id => stints[id].covers(now))
  latest_end = stints.filter_map(stint => if stint.is_over(now) { stint.end } else { none }).max()
  Timetable { stints, last_start, phase, counted, latest_stop: latest_end.map(end => end - 1) }
}

fn next_edge(stint: Stint, now: Time) -> Time? {
  if now < stint.start { return stint.start }
  if stint.is_over(now) { none } else { stint.end }
}

// A channel counts through its last deadline, or for ever if it lasts as long as the broadcast.
fn stint_of(plan: Plan, id: ChannelId, notice: Int) -> Stint {
  on_air = plan.channels[id].on_air
  start = on_air.start - notice
  if not on_air.is_over(plan.length - 1) { return Period { start } }

  own = plan.qualities.filter(quality => quality.channel == id)
  last_deadline = own.map(quality => Timing(plan, quality).last_deadline()).max()
    else panic("it has a basic quality")
  Period { start, end: last_deadline + 1 }
}

// Whether the quality's channel counts at that time.
pub fn Timetable.counts(self, id: QualityId, time: Time) -> Bool {
  @stints.get(id) is some(stint) and stint.covers(time)
}

// Whether a channel goes on air in a later phase.
pub fn Timetable.has_channel_ahead(self) -> Bool { @phase.is_over(@last_start) }
