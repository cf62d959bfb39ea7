// Runs the dispatcher and the workers on a simulated clock, joined only by the simulated network.
import random
import ./dispatcher { Dispatcher, Event }
import ./faults { Calendar, Condition }
import ./messages { Order, PieceId, Report }
import ./network { Network }
import ./pace { turn_interval }
import ./scenario { Scenario, Time }
import ./sequence { Sequence }
import ./worker { Worker }

// The clock moves this many milliseconds at a time.
const tick = 10

type Simulation {
  scenario: Scenario,
  dispatcher: Dispatcher,
  workers: List<Worker>,
  network: Network,
  calendar: Calendar,
  now: Time = 0,
}

// What reached the dispatcher in one tick of the clock, and what came of it.
pub data Tick { now: Time, reports: List<Report>, orders: List<Order>, events: List<Event> }

// Runs until every piece has been published, and returns each quality's sequence.
pub fn run<E>(scenario: Scenario, observe: fn(Event) fails E) -> List<Sequence> {
  run_ticks(scenario, latest => {
    for event in latest.events { observe(event) }
  })
}

// The same, for an observer that also wants the dispatcher's messages.
pub fn run_ticks<E>(scenario: Scenario, observe: fn(Tick) fails E) -> List<Sequence> {
  var simulation = Simulation(scenario)
  while not simulation.dispatcher.is_finished() { observe(simulation.advance()) }
  simulation.dispatcher.sequences
}

fn Simulation.new(scenario: Scenario) -> Simulation {
  plan = scenario.plan
  Simulation {
    scenario,
    dispatcher: Dispatcher(plan),
    workers: List.filled_by(plan.workers.size, id => Worker(id, plan.workers[id].slots)),
    network: Network(plan.delay, scenario.loss, scenario.repeat, scenario.seed),
    calendar: Calendar(scenario),
  }
}

fn Simulation.advance(edit self) -> Tick {
  @calendar.advance(@now, @now + tick)
  conditions = faults.conditions(@scenario.plan.workers, @calendar.current, @now, @now + tick)
  @now += tick
  @run_workers(conditions)
  reports = @deliver_messages(conditions)
  orders = if @now % turn_interval == 0 { @dispatcher.take_turn(@now) } else { List<Order>() }
  for order in orders { @network.send(:order(order), @now) }
  Tick { now: @now, reports, orders, events: @dispatcher.take_events() }
}

fn Simulation.run_workers(edit self, conditions: [Condition]) {
  for id, condition in conditions {
    if condition.is_down {
      @workers[id] = Worker(id, @scenario.plan.workers[id].slots)
      continue
    }

    report = @workers[id].work(@now, tick, condition.speed) else continue
    if not condition.is_cut { @network.send(:report(report), @now + condition.lag) }
  }
}

// Returns the reports that reached the dispatcher.
fn Simulation.deliver_messages(edit self, conditions: [Condition]) -> List<Report> {
  var reports = List<Report>()
  while @network.receive(@now) is some(message) {
    match take message {
      :report(report) => {
        @dispatcher.receive(report, @now)
        reports.push(report)
      }
      :order(order) => {
        Condition { is_down, is_cut, .. } = conditions[order.worker]
        if not is_down and not is_cut {
          @workers[order.worker].obey(order, @true_cost(order.piece))
        }
      }
    }
  }

  reports
}

// The cost depends on the footage, so it's the same whoever encodes the piece.
fn Simulation.true_cost(self, piece: PieceId) -> Int {
  qualities = @scenario.plan.qualities
  cost = qualities[piece.quality].cost

  // Stream 0 is the network's.
  var rng = random.stream(@scenario.seed, 1 + piece.number * qualities.size + piece.quality)
  rng.between(cost.low, cost.high)
}
