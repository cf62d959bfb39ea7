// What the user supplies: the channels, the workers, the network and what goes wrong.
import ./periods { Periods }

// These ranges are far beyond any broadcast. They keep the arithmetic from overflowing.
pub type Millis = Int where 0 <= it <= 365 * 24 * 60 * 60 * 1000
pub type Length = Millis where it > 0
pub type Speed = Int where 1 <= it <= 100_000  // A percentage of the speed that costs assume.
pub type SlotCount = Int where 1 <= it <= 10_000

pub type Percent = Int where 0 <= it <= 100

// Milliseconds since the broadcast began. All nodes read the same clock.
pub type Time = Int

// Positions in the lists of a Plan.
pub type ChannelId = Int
pub type QualityId = Int
pub type WorkerId = Int

// A number of milliseconds that's only known to lie between two bounds.
pub data Span { low: Int, high: Int }

pub fn Span.exactly(value: Int) -> Span { Span { low: value, high: value } }

pub fn Span.middle(self) -> Int { (@low + @high) / 2 }

pub fn Span.plus(self, other: Span) -> Span {
  Span { low: @low + other.low, high: @high + other.high }
}

// From `start` up to, but not including, `end`. With no end, it goes on for ever.
pub data Period { start: Time = 0, end: Time? = none }

pub fn Period.is_over(self, time: Time) -> Bool { @end is some(until) and until <= time }

pub fn Period.covers(self, time: Time) -> Bool { @start <= time and not @is_over(time) }

pub fn Period.overlaps(self, start: Time, end: Time) -> Bool {
  @start < end and not @is_over(start)
}

pub data Channel {
  name: Text,
  priority: Int,     // 1 is the most important.
  deadline: Length,  // How long after its recording ends a piece has to be back.
  on_air: Period = Period {},
}

pub data Quality {
  name: Text,
  channel: ChannelId,
  is_basic: Bool,
  piece_length: Length,
  cost: Span,  // How long one piece takes in one slot at a speed of 100%.
  pauses: Periods = Periods(),
} where not is_basic or pauses.is_empty()

pub data Machine { name: Text, slots: SlotCount, speed: Speed, maintenance: Periods = Periods() }

// All that the dispatcher knows in advance.
pub data Plan {
  length: Length,
  steady: Millis,  // How long capacity has to suffice before it counts as steady.
  delay: Span,     // How long a message takes, unless a fault holds it up.
  channels: List<Channel>,
  qualities: List<Quality>,  // Each channel's are together, from the basic one upward.
  workers: List<Machine>,
}

// How long in advance the dispatcher acts on the schedule.
pub fn Plan.notice(self) -> Length {
  @channels.map(channel => channel.deadline).max() else panic("a plan has a channel")
}

pub type FaultKind =
  | crash  // The worker stops, and restarts with no memory.
  | cut    // It keeps working, but no message reaches it or leaves it.
  | slow(Speed)
  | lag(Length)  // Its reports take this much longer.

pub data Fault { worker: WorkerId, kind: FaultKind, period: Period }

pub data Scenario {
  plan: Plan,
  seed: Int,
  loss: Percent,    // How many messages never arrive.
  repeat: Percent,  // How many arrive twice.
  faults: List<Fault>,
}
