// Runs the dispatcher and the workers on a simulated clock, joined only by the simulated network.
import random
import ./dispatcher { Dispatcher, Event }
import ./faults { Condition }
import ./messages { PieceId }
import ./network { Network }
import ./pace { turn_interval }
import ./scenario { Scenario, Time }
import ./sequence { Sequence }
import ./worker { Worker }

// The clock moves this many milliseconds at a time.
const tick = 10

type Simulation {
  scenario: Scenario,
  dispatcher: Dispatcher,
  workers: List<Worker>,
  network: Network,
  now: Time = 0,
}

// Runs until every piece has been published, and returns each quality's sequence.
pub fn run<E>(scenario: Scenario, observe: fn(Event) fails E) -> List<Sequence> {
  var simulation = Simulation(scenario)
  while not simulation.dispatcher.is_finished() {
    for event in simulation.advance() { observe(event) }
  }

  simulation.dispatcher.sequences
}

fn Simulation.new(scenario: Scenario) -> Simulation {
  plan = scenario.plan
  Simulation {
    scenario,
    dispatcher: Dispatcher(plan),
    workers: List.filled_by(plan.workers.size, id => Worker(id, plan.workers[id].slots)),
    network: Network(plan.delay, scenario.loss, scenario.repeat, scenario.seed),
  }
}

fn Simulation.advance(edit self) -> List<Event> {
  conditions = faults.conditions(@scenario, @now, @now + tick)
  @now += tick
  @run_workers(conditions)
  @deliver_messages(conditions)
  if @now % turn_interval == 0 {
    for order in @dispatcher.take_turn(@now) { @network.send(:order(order), @now) }
  }

  @dispatcher.take_events()
}

fn Simulation.run_workers(edit self, conditions: [Condition]) {
  for id, condition in conditions {
    if condition.is_down {
      @workers[id] = Worker(id, @scenario.plan.workers[id].slots)
      continue
    }

    report = @workers[id].work(@now, tick, condition.speed) else continue
    if not condition.is_cut { @network.send(:report(report), @now + condition.lag) }
  }
}

fn Simulation.deliver_messages(edit self, conditions: [Condition]) {
  while @network.receive(@now) is some(message) {
    match message {
      :report(report) => @dispatcher.receive(report, @now)
      :order(order) => {
        Condition { is_down, is_cut, .. } = conditions[order.worker]
        if not is_down and not is_cut {
          @workers[order.worker].obey(order, @true_cost(order.piece))
        }
      }
    }
  }
}

// The cost depends on the footage, so it's the same whoever encodes the piece.
fn Simulation.true_cost(self, piece: PieceId) -> Int {
  qualities = @scenario.plan.qualities
  cost = qualities[piece.quality].cost

  // Stream 0 is the network's.
  var rng = random.stream(@scenario.seed, 1 + piece.number * qualities.size + piece.quality)
  rng.between(cost.low, cost.high)
}
