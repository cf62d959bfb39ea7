// Checks on random broadcasts that qualities are left out just when, and why, the rules say.
import ./broadcasts {
  crowded_scenario, crowded_then_relieved, paused_scenario, random_scenario, scheduled_scenario,
  starts_at, tight_scenario, turn_length, with_brief_pauses,
}
import ./reasons { Omission, Trouble }
import ./scenario { Fault, Period, Scenario, Time, WorkerId }
import ./sequence { Sequence }
import ./simulation
import ./slow_model { Model, modeled }
import ./witness { Testimony, watch }

fn omissions(sequence: Sequence) -> List<Omission?> {
  sequence.published().map(status => if status is :suspended(omission) { omission } else { none })
}

// Returns the reasons for each optional quality's pieces.
fn check_against_model(scenario: Scenario) -> List<List<Omission?>> {
  testimony = watch(scenario)
  modeled(scenario.plan, testimony.turns).map(model => {
    expect omissions(testimony.sequences[model.id]) == model.omissions
    model.omissions
  })
}

test "each piece is left out just when a slow model leaves it out, and for the same reason" (
  seed: Int,
) {
  _ = check_against_model(each(random_scenario(seed), crowded_scenario(seed)))
}

test "the slow model agrees whatever the schedule" (seed: Int) {
  _ = check_against_model(each(scheduled_scenario(seed), crowded_then_relieved(seed)))
}

test "the slow model agrees whatever is paused" (seed: Int) {
  _ = check_against_model(paused_scenario(seed))
}

// In the second case, the deadlines are near enough for crowding, and there's a fault.
test "the slow model agrees on which qualities a pause lets keep others out" (seed: Int) {
  var scenario = with_brief_pauses(tight_scenario(seed))
  if each(false, true) {
    for edit channel in scenario.plan.channels { channel.deadline = 3500 }
    start = seed.floor_mod(40) * 1000
    scenario.faults.push(Fault {
      worker: 0,
      kind: :slow(80),
      period: Period { start, end: start + 2000 },
    })
  }

  _ = check_against_model(scenario)
}

test "qualities that were set aside often do get another try" {
  qualities = List.filled_by(20, seed => check_against_model(crowded_then_relieved(seed))).join([])
  returned = qualities.count(reasons => {
    reasons.find(:set_aside) is some(number) and reasons[number..].has(none)
  })

  expect returned >= 5
}

// The most that a worker can still be taken to do at this time, going by its real faults. A report
// stops counting once it's about two seconds and two delays old.
fn most_capacity(scenario: Scenario, worker: WorkerId, now: Time) -> Int {
  machine = scenario.plan.workers[worker]
  if machine.maintenance.list.any(period => period.start <= now <= (period.end else now)) {
    return 0
  }

  since = now - 2 * (1000 + scenario.plan.delay.high + turn_length)
  var speed: Int = machine.speed
  for fault in scenario.faults {
    if fault.worker != worker or fault.period.start > since or (fault.period.end else now) < now {
      continue
    }

    if fault.kind is :crash | :cut { speed = 0 }
    if fault.kind is :slow(slowed) { speed = min(speed, slowed) }
  }

  10 * machine.slots * speed
}

test "no quality is offered during a real shortage, or within `steady` after one" (seed: Int) {
  scenario = each(random_scenario(seed), scheduled_scenario(seed), paused_scenario(seed))
  plan = scenario.plan
  Testimony { turns, sequences } = watch(scenario)
  for Model { id, past_needs, .. } in modeled(plan, turns) {
    for (now, needed) in past_needs {
      capacities = List.filled_by(plan.workers.size, worker => most_capacity(scenario, worker, now))
      if capacities.sum() >= needed { continue }
      for number, status in sequences[id].published() {
        if now <= starts_at(plan, id, number + 1)
            and starts_at(plan, id, number) < now + plan.steady {
          expect status is :suspended(_)
        }
      }
    }
  }
}

test "a shortage blames a worker only for a fault or maintenance that it really had" (seed: Int) {
  scenario = Scenario { ..each(random_scenario(seed), scheduled_scenario(seed)), loss: 0 }
  for sequence in simulation.run(scenario, _ => {}) {
    for number, status in sequence.published() {
      :suspended(:short(:capacity(_, _, troubles) | :no_room(troubles))) = status else continue
      for Trouble { worker, health } in troubles {
        if health == :under_maintenance {
          expect not scenario.plan.workers[worker].maintenance.is_empty()
          continue
        }

        expect scenario.faults.any(fault => {
          fits = match health {
            :well | :under_maintenance => false
            :slowed(speed) => fault.kind == :slow(speed)
            :lagging => fault.kind is :lag(_)
            :silent => fault.kind is :crash | :cut | :lag(_)
          }

          fits
            and fault.worker == worker
            and fault.period.start <= sequence.timing.start(number + 1) + turn_length
        })
      }
    }
  }
}
