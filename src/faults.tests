import ./broadcasts { random_scenario }
import ./parse { parse }

test "the worst of overlapping faults counts, and even the briefest is noticed" {
  scenario = parse("""
    broadcast length 1m
    channel news deadline 4s
    quality 360p cost 400ms
    worker oslo
    slow oslo speed 20% from 1s until 2s
    slow oslo speed 50% from 1s until 3s
    lag oslo by 2s from 1s until 2s
    lag oslo by 1s from 1s until 3s
    crash oslo from 4003ms until 4004ms
    cut oslo from 5s
    """)
  (workers, faults) = (scenario.plan.workers, scenario.faults)
  expect conditions(workers, faults, 990, 1000) == [Condition { speed: 100 }]
  expect conditions(workers, faults, 1000, 1010) == [Condition { speed: 20, lag: 2000 }]
  expect conditions(workers, faults, 2000, 2010) == [Condition { speed: 50, lag: 1000 }]
  expect conditions(workers, faults, 4000, 4010) == [Condition { speed: 100, is_down: true }]
  expect conditions(workers, faults, 90_000, 90_010) == [Condition { speed: 100, is_cut: true }]
}

test "the calendar leaves out no fault that bears on a worker" (seed: Int) {
  scenario = random_scenario(seed)
  var calendar = Calendar(scenario)
  for start in 0..32_000 by 10 {
    calendar.advance(start, start + 10)
    expect conditions(scenario.plan.workers, calendar.current, start, start + 10)
      == conditions(scenario.plan.workers, scenario.faults, start, start + 10)
  }
}
