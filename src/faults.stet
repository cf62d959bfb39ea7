// What the scenario's faults and maintenance really do to a worker. The dispatcher never sees this.
import ./scenario { Fault, Machine, Scenario, Speed, Time }

pub data Condition { speed: Speed, is_down: Bool = false, is_cut: Bool = false, lag: Int = 0 }

// Follows a clock that only goes forward, so that it needn't look at every fault each time.
pub type Calendar {
  coming: List<Fault>,  // The next to start is last.
  pub readonly current: List<Fault> = [],
}

// Maintenance stops a worker as a crash does.
pub fn Calendar.new(scenario: Scenario) -> Calendar {
  var faults = scenario.faults
  for worker, machine in scenario.plan.workers {
    for period in machine.maintenance.list { faults.push(Fault { worker, kind: :crash, period }) }
  }

  Calendar { coming: faults.sorted_by(fault => -fault.period.start) }
}

// Makes `current` the faults that have some of the time from `start` up to, but not including,
// `end`.
pub fn Calendar.advance(edit self, start: Time, end: Time) {
  while @coming.last() is some(fault) and fault.period.start < end {
    @current.push(fault)
    _ = @coming.pop()
  }

  @current.retain(fault => not fault.period.is_over(start))
}

// Returns each worker's worst condition from `start` up to, but not including, `end`.
pub fn conditions(workers: [Machine], faults: [Fault], start: Time, end: Time) -> List<Condition> {
  var worst = workers.map(machine => Condition { speed: machine.speed })
  for fault in faults {
    if not fault.period.overlaps(start, end) { continue }
    edit condition = worst[fault.worker]
    match fault.kind {
      :crash => condition.is_down = true
      :cut => condition.is_cut = true
      :slow(speed) => condition.speed = min(condition.speed, speed)
      :lag(lag) => condition.lag = max(condition.lag, lag)
    }
  }

  worst
}
