// A simulated network, which delays, reorders, repeats and loses messages.
import random
import ./messages { Message }
import ./scenario { Percent, Span, Time }

data Envelope { arrives_at: Time, message: Message }

pub type Network {
  delay: Span,
  loss: Percent,
  repeat: Percent,
  rng: random.Rng,
  in_flight: Heap<Envelope> = Heap(),
}

pub fn Network.new(delay: Span, loss: Percent, repeat: Percent, seed: Int) -> Network {
  Network { delay, loss, repeat, rng: random.new(seed) }
}

pub fn Network.send(edit self, message: Message, leaves_at: Time) {
  if @rng.below(100) < @loss { return }
  copies = if @rng.below(100) < @repeat { 2 } else { 1 }
  for _ in 0..copies {
    arrives_at = leaves_at + @rng.between(@delay.low, @delay.high)
    @in_flight.push(Envelope { arrives_at, message }, arrives_first)
  }
}

// Returns the next message that has arrived by now.
pub fn Network.receive(edit self, now: Time) -> Message? {
  if (try @in_flight.peek()).arrives_at > now { return none }
  @in_flight.pop(arrives_first)?.message
}

fn arrives_first(a: Envelope, b: Envelope) -> Bool { a.arrives_at < b.arrives_at }
