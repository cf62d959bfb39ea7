// What the scenario's faults and maintenance really do to a worker. The dispatcher never sees this.
import ./scenario { Scenario, Speed, Time }

pub data Condition {
  speed: Speed,
  is_down: Bool = false,
  is_under_maintenance: Bool = false,
  is_cut: Bool = false,
  lag: Int = 0,
}

// Returns each worker's worst condition from `start` up to, but not including, `end`.
pub fn conditions(scenario: Scenario, start: Time, end: Time) -> List<Condition> {
  var worst = scenario.plan.workers.map(machine => {
    is_stopped = machine.maintenance.overlap(start, end)
    Condition { speed: machine.speed, is_down: is_stopped, is_under_maintenance: is_stopped }
  })

  for fault in scenario.faults {
    if fault.start >= end or (fault.end is some(until) and until <= start) { continue }
    edit condition = worst[fault.worker]
    match fault.kind {
      :crash => condition.is_down = true
      :cut => condition.is_cut = true
      :slow(speed) => condition.speed = min(condition.speed, speed)
      :lag(lag) => condition.lag = max(condition.lag, lag)
    }
  }

  worst
}
