// When each channel counts as load.
import ./scenario { ChannelId, Plan, Quality, Time }

// A channel that lasts as long as the broadcast never stops counting, and has no `last_deadline`.
data Stint { start: Time, last_deadline: Time? }

pub type Timetable {
  stints: List<Stint>,  // One for each channel.
  starts: List<Time>,   // In order.
  stops: List<Time>,    // The last deadlines, in order.
}

pub fn Timetable.new(plan: Plan) -> Timetable {
  notice = plan.notice()
  stints = List.filled_by(plan.channels.size, id => {
    channel = plan.channels[id]
    Stint {
      start: channel.on_air.start - notice,
      last_deadline: if plan.end_of(channel) < plan.length {
        last_deadline(plan, id)
      } else {
        none
      },
    }
  })

  Timetable {
    stints,
    starts: stints.map(stint => stint.start).sorted(),
    stops: stints.filter_map(stint => stint.last_deadline).sorted(),
  }
}

fn last_deadline(plan: Plan, id: ChannelId) -> Time {
  own = plan.qualities.filter(quality => quality.channel == id)
  end = own.map(quality => last_end(plan, quality)).max() else panic("it has a basic quality")
  end + plan.channels[id].deadline
}

fn last_end(plan: Plan, quality: Quality) -> Time {
  channel = plan.channels[quality.channel]
  count = (plan.end_of(channel) - channel.on_air.start).ceil_div(quality.piece_length)
  plan.recording_end(quality, count - 1)
}

pub fn Timetable.counts(self, channel: ChannelId, now: Time) -> Bool {
  @stints.get(channel) is some(stint) and stint.covers(now)
}

pub fn Timetable.channel_count(self, now: Time) -> Size {
  @starts.partition_point(start => start <= now) - @stop_count(now)
}

// When a channel last stopped counting, if one has.
pub fn Timetable.latest_stop(self, now: Time) -> Time? {
  claim if result is some(at) { at < now }

  @stops.get(@stop_count(now) - 1)
}

fn Timetable.stop_count(self, now: Time) -> Int { @stops.partition_point(stop => stop < now) }

// When a channel next starts or stops counting, if one does.
pub fn Timetable.next_change(self, now: Time) -> Time? {
  claim every time: Time, channel: ChannelId {
    if now <= time and not (result is some(at) and at <= time) {
      @counts(channel, time) == @counts(channel, now)
    }
  }

  @stints.filter_map(stint => stint.next_change(now)).min()
}

fn Stint.next_change(self, now: Time) -> Time? {
  if now < @start { return @start }
  if @is_over(now) { none } else { (try @last_deadline) + 1 }
}

fn Stint.covers(self, now: Time) -> Bool { @start <= now and not @is_over(now) }

fn Stint.is_over(self, now: Time) -> Bool { @last_deadline is some(deadline) and now > deadline }
