// When each piece of a quality starts, has been recorded and is due.
import ./scenario { Length, Millis, Plan, Quality, Time }

pub data Timing {
  first_start: Millis,  // When the channel goes on air.
  end: Millis,          // Each piece starts before this time.
  piece_length: Length,
  allowance: Length,  // The time from the end of a piece to its deadline.
}

pub fn Timing.new(plan: Plan, quality: Quality) -> Timing {
  channel = plan.channels[quality.channel]
  Timing {
    first_start: channel.on_air.start,
    end: min(channel.on_air.end else plan.length, plan.length),
    piece_length: quality.piece_length,
    allowance: channel.deadline,
  }
}

pub fn Timing.start(self, number: Int) -> Time { @first_start + number * @piece_length }

pub fn Timing.recording_end(self, number: Int) -> Time { @start(number + 1) }

pub fn Timing.deadline(self, number: Int) -> Time { @recording_end(number) + @allowance }

pub fn Timing.last_deadline(self) -> Time { @deadline(@first_from(@end) - 1) }

// The number of the piece that's being recorded at that time. It's negative before the first.
pub fn Timing.number_at(self, time: Time) -> Int { (time - @first_start).floor_div(@piece_length) }

// The number of the first piece that starts at or after that time.
pub fn Timing.first_from(self, time: Time) -> Int { (time - @first_start).ceil_div(@piece_length) }
