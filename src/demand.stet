// What each quality asks of the workers, and the order in which qualities are given up.
import ./pace { Pace, turn_interval }
import ./reasons { Load }
import ./scenario { Length, Plan, Quality, QualityId, Span }

// Pieces come in bursts, so capacity has to be this percentage of the average load.
const headroom = 110

pub data Demand {
  is_basic: Bool,
  priority: Int,  // That of its channel.
  cost: Span,
  piece_length: Length,
  load: Load,       // On a worker that runs at 100%, with no lag.
  time_limit: Int,  // How long a piece's round trip may take.
}

pub fn Demand.new(plan: Plan, quality: Quality) -> Demand {
  Quality { is_basic, cost, piece_length, .. } = quality
  Demand {
    is_basic,
    priority: plan.channels[quality.channel].priority,
    cost,
    piece_length,
    load: load_at(Pace(100, plan.delay, 0), cost, piece_length),
    time_limit: time_limit(plan, quality),
  }
}

// A piece holds its slot for the whole round trip, and not just while it's encoded.
pub fn load_at(pace: Pace, cost: Span, piece_length: Length) -> Load {
  held_for = pace.turnaround(cost).middle()
  (held_for * 1000 * headroom).ceil_div(piece_length * 100)
}

// An optional piece that ends between turns isn't sent unless it's still likely to be in time at
// the next one. A basic piece is sent on any chance.
fn time_limit(plan: Plan, quality: Quality) -> Int {
  channel = plan.channels[quality.channel]
  if quality.is_basic { return channel.deadline }

  // Within a turn, the pieces end at every `step` from where the channel starts.
  step = quality.piece_length.gcd(turn_interval)
  longest_wait = turn_interval - step + (-channel.on_air.start).floor_mod(step)
  channel.deadline - longest_wait
}

// Returns each quality's rank. The one with the highest number is the first to be given up.
pub fn ranks(plan: Plan) -> List<Int> {
  var found = List.filled(plan.qualities.size, 0)
  for rank, id in ranking(plan) { found[id] = rank }
  found
}

// The last is the first to be given up: that of the least important channel, and among equals the
// costliest.
fn ranking(plan: Plan) -> List<QualityId> {
  List.filled_by(plan.qualities.size, id => id).sorted_by(id => {
    demand = Demand(plan, plan.qualities[id])
    (not demand.is_basic, demand.priority, ranked_load(plan, id))
  })
}

// A channel always loses its highest quality first, so an optional one counts as no cheaper than
// the optional ones below it.
fn ranked_load(plan: Plan, id: QualityId) -> Load {
  quality = plan.qualities[id]
  var load = Demand(plan, quality).load
  for lower in plan.qualities[..id] {
    if lower.channel == quality.channel and not lower.is_basic {
      load = max(load, Demand(plan, lower).load)
    }
  }

  load
}
