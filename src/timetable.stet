// When each channel counts as load.
import ./scenario { ChannelId, Period, Plan, Quality, Time }

pub type Timetable {
  stints: List<Period>,  // When each channel counts.
  starts: List<Time>,    // In order.
  stops: List<Time>,     // The last deadlines, in order.
}

pub fn Timetable.new(plan: Plan) -> Timetable {
  notice = plan.notice()
  stints = List.filled_by(plan.channels.size, id => stint_of(plan, id, notice))
  Timetable {
    stints,
    starts: stints.map(stint => stint.start).sorted(),
    stops: stints.filter_map(stint => stint.end.map(end => end - 1)).sorted(),
  }
}

// A channel counts through its last deadline, or for ever if it lasts as long as the broadcast.
fn stint_of(plan: Plan, id: ChannelId, notice: Int) -> Period {
  channel = plan.channels[id]
  ends_early = plan.end_of(channel) < plan.length
  Period {
    start: channel.on_air.start - notice,
    end: if ends_early { last_deadline(plan, id) + 1 } else { none },
  }
}

fn last_deadline(plan: Plan, id: ChannelId) -> Time {
  own = plan.qualities.filter(quality => quality.channel == id)
  end = own.map(quality => last_end(plan, quality)).max() else panic("it has a basic quality")
  end + plan.channels[id].deadline
}

fn last_end(plan: Plan, quality: Quality) -> Time {
  channel = plan.channels[quality.channel]
  count = (plan.end_of(channel) - channel.on_air.start).ceil_div(quality.piece_length)
  plan.recording_end(quality, count - 1)
}

pub fn Timetable.counts(self, channel: ChannelId, now: Time) -> Bool {
  @stints.get(channel) is some(stint) and stint.covers(now)
}

pub fn Timetable.channel_count(self, now: Time) -> Size {
  @starts.partition_point(start => start <= now) - @stop_count(now)
}

// When a channel last stopped counting, if one has.
pub fn Timetable.latest_stop(self, now: Time) -> Time? {
  claim if result is some(at) { at < now }

  @stops.get(@stop_count(now) - 1)
}

fn Timetable.stop_count(self, now: Time) -> Int { @stops.partition_point(stop => stop < now) }

// When a channel next starts or stops counting, if one does.
pub fn Timetable.next_change(self, now: Time) -> Time? {
  claim every time: Time, channel: ChannelId {
    if now <= time and not (result is some(at) and at <= time) {
      @counts(channel, time) == @counts(channel, now)
    }
  }

  @stints.filter_map(stint => next_edge(stint, now)).min()
}

fn next_edge(stint: Period, now: Time) -> Time? {
  if now < stint.start { return stint.start }
  if stint.is_over(now) { none } else { stint.end }
}
