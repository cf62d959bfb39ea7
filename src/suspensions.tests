// Checks that qualities are left out just when, and why, the rules say: first on examples, and then
// on random broadcasts.
import ./broadcasts {
  crowded_scenario, crowded_then_relieved, news, outcome, paused_scenario, random_scenario,
  scheduled_scenario, starts_at, tight_scenario, turn_length, with_brief_pauses,
}
import ./reasons { Omission, Trouble }
import ./scenario { Fault, Period, Scenario, Time, WorkerId }
import ./sequence { Sequence }
import ./simulation
import ./slow_model { Model, modeled }
import ./witness { Testimony, watch }

const two_channels = """
  broadcast length 40s steady 4s
  channel kids priority 2 deadline 4s
  quality 360p cost 400ms
  quality 720p cost 1s
  channel news priority 1 deadline 4s
  quality 360p cost 400ms
  quality 720p cost 1s
  quality 1080p cost 3s piece 6s
  worker a slots 2
  worker b

  """

test "the least important channel gives up its quality first, and gets it back" {
  fault = each("crash b", "cut b", "slow b speed 20%", "lag b by 3s")
  sequences = outcome("{two_channels}{fault} from 10.5s until 19.5s")
  expect sequences[1] == "#####.......########"
  expect [0, 2, 3].all(quality => sequences[quality] == "#".repeat(20))
}

test "among equal priorities, the costliest quality is given up first" {
  sport = "channel sport deadline 3s\nquality 360p cost 100ms\nquality 720p cost 500ms"
  sequences = outcome("{news}quality 720p cost 1.2s\n{sport}\nworker a\nworker b\ncrash b from 0s")
  expect sequences == ["##########", "..........", "##########", "##########"]
}

// There's room for the 720p of news, which takes a seventh of the work of the other.
test "a costly basic quality doesn't count against its channel's cheap optional one" {
  sequences = outcome("""
    broadcast length 20s
    channel news deadline 5s
    quality 360p cost 1.5s
    quality 720p cost 200ms
    channel sport deadline 5s
    quality 360p cost 100ms
    quality 720p cost 1.4s
    worker a
    worker b speed 50%
    worker c
    crash c from 0s
    """)
  expect sequences == ["##########", "##########", "##########", ".........."]
}

test "a quality that can never run doesn't keep out a less important one" {
  endless = each("quality 4k cost 5s piece 8s", "quality 4k cost 2s piece 500ms")
  kids = "channel kids priority 2 deadline 4s\nquality 360p cost 400ms\nquality 720p cost 1.4s"
  sequences = outcome("{news}{endless}\n{kids}\nworker a slots 2")
  expect sequences[1].trim_chars(".") == "" and sequences[3] == "##########"
}

test "a channel's qualities return together, at a boundary that they share" {
  expect outcome("{two_channels}crash a from 9.5s until 20.5s")[2..]
    == ["####################", "#####..........#####", "#....##"]
}

test "a worker that keeps failing doesn't make the picture flicker" {
  faults = [9, 13, 17, 21].map(start => "crash b from {start}s until {start + 2}s").join("\n")
  expect outcome("{two_channels}{faults}")[1] == "####..........######"
}

// It fits on average, but the two basic pieces take both slots before it can finish. With its
// worker a little unwell no try is empty, and otherwise the third is its last.
test "a quality that's crowded out whenever it returns is tried less and less often" {
  kids = "channel kids deadline 4s\nquality 360p cost 400ms\nquality 720p cost 2.3s"
  (fault, expected): (Str, List<Int>) =
    each(("slow a speed 99% from 0s", [12, 22, 42, 82, 92, 74]), ("", [12, 22, 308]))
  marks = outcome("{news.replace("20s", "6m")}{kids}\nworker a slots 2\n{fault}")[2]
  pauses = marks.replace("X", " ").words().map(pause => 2 * pause.size)
  expect pauses == expected  // The end of the broadcast cuts the last one short.
}

// The round trip takes 1990ms on average, but most pieces first wait up to 40ms for a turn.
test "a quality that's too slow once it has waited for a turn is suspended, and leaves no gaps" {
  (deadline, marks) = each((2000, ".........."), (2029, ".........."), (2030, "##########"))
  sequences = outcome("""
    broadcast length 19.2s
    channel news deadline {deadline}ms piece 1920ms
    quality 360p cost 200ms
    quality 720p cost 1.9s
    worker a slots 4
    """)
  expect sequences[1] == marks
}

// Every piece ends 10ms after a turn, and its round trip takes 1990ms on average.
test "the wait for a turn goes by where the channel starts" {
  (deadline, marks) = each((2029, "....."), (2030, "#####"))
  sequences = outcome("""
    broadcast length 11s
    channel news deadline {deadline}ms from 1010ms
    quality 360p cost 200ms
    quality 720p cost 1.9s
    worker a slots 4
    """)
  expect sequences[1] == marks
}

fn omissions(sequence: Sequence) -> List<Omission?> {
  sequence.published().map(status => if status is :suspended(omission) { omission } else { none })
}

// Returns the reasons for each optional quality's pieces.
fn check_against_model(scenario: Scenario) -> List<List<Omission?>> {
  testimony = watch(scenario)
  modeled(scenario.plan, testimony.turns).map(model => {
    expect omissions(testimony.sequences[model.id]) == model.omissions
    model.omissions
  })
}

test "each piece is left out just when a slow model leaves it out, and for the same reason" (
  seed: Int,
) {
  _ = check_against_model(each(random_scenario(seed), crowded_scenario(seed)))
}

test "the slow model agrees whatever the schedule" (seed: Int) {
  _ = check_against_model(each(scheduled_scenario(seed), crowded_then_relieved(seed)))
}

test "the slow model agrees whatever is paused" (seed: Int) {
  _ = check_against_model(paused_scenario(seed))
}

// In the second case, the deadlines are near enough for crowding, and there's a fault.
test "the slow model agrees on which qualities a pause lets keep others out" (seed: Int) {
  var scenario = with_brief_pauses(tight_scenario(seed))
  if each(false, true) {
    for edit channel in scenario.plan.channels { channel.deadline = 3500 }
    start = seed.floor_mod(40) * 1000
    scenario.faults.push(Fault {
      worker: 0,
      kind: :slow(80),
      period: Period { start, end: start + 2000 },
    })
  }

  _ = check_against_model(scenario)
}

test "qualities that were set aside often do get another try" {
  qualities = List.filled_by(20, seed => check_against_model(crowded_then_relieved(seed))).join([])
  returned = qualities.count(reasons => {
    reasons.find(:set_aside) is some(number) and reasons[number..].has(none)
  })

  expect returned >= 5
}

// The most that a worker can still be taken to do at this time, going by its real faults. A report
// stops counting once it's about two seconds and two delays old.
fn most_capacity(scenario: Scenario, worker: WorkerId, now: Time) -> Int {
  machine = scenario.plan.workers[worker]
  if machine.maintenance.list.any(period => period.start <= now <= (period.end else now)) {
    return 0
  }

  since = now - 2 * (1000 + scenario.plan.delay.high + turn_length)
  var speed: Int = machine.speed
  for fault in scenario.faults {
    if fault.worker != worker or fault.period.start > since or (fault.period.end else now) < now {
      continue
    }

    if fault.kind is :crash | :cut { speed = 0 }
    if fault.kind is :slow(slowed) { speed = min(speed, slowed) }
  }

  10 * machine.slots * speed
}

test "no quality is offered during a real shortage, or within `steady` after one" (seed: Int) {
  scenario = each(random_scenario(seed), scheduled_scenario(seed), paused_scenario(seed))
  plan = scenario.plan
  Testimony { turns, sequences } = watch(scenario)
  for Model { id, past_needs, .. } in modeled(plan, turns) {
    for (now, needed) in past_needs {
      capacities = List.filled_by(plan.workers.size, worker => most_capacity(scenario, worker, now))
      if capacities.sum() >= needed { continue }
      for number, status in sequences[id].published() {
        if now <= starts_at(plan, id, number + 1)
            and starts_at(plan, id, number) < now + plan.steady {
          expect status is :suspended(_)
        }
      }
    }
  }
}

test "a shortage blames a worker only for a fault or maintenance that it really had" (seed: Int) {
  scenario = Scenario { ..each(random_scenario(seed), scheduled_scenario(seed)), loss: 0 }
  for sequence in simulation.run(scenario, _ => {}) {
    for number, status in sequence.published() {
      :suspended(:short(:capacity(_, _, troubles) | :no_room(troubles))) = status else continue
      for Trouble { worker, health } in troubles {
        if health == :under_maintenance {
          expect not scenario.plan.workers[worker].maintenance.is_empty()
          continue
        }

        expect scenario.faults.any(fault => {
          fits = match health {
            :well | :under_maintenance => false
            :slowed(speed) => fault.kind == :slow(speed)
            :lagging => fault.kind is :lag(_)
            :silent => fault.kind is :crash | :cut | :lag(_)
          }

          fits
            and fault.worker == worker
            and fault.period.start <= sequence.timing.start(number + 1) + turn_length
        })
      }
    }
  }
}
