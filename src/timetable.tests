import random
import ./broadcasts { crowded_scenario, events_of, news, outcome, random_scenario }
import ./parse { parse }
import ./scenario { Channel, Millis, Period, Quality, Scenario, Span }

// The last pieces of sport end at 35.5s and 39.5s.
test "a channel counts from the longest deadline before it starts, until its own last has passed" {
  var timetable = Timetable(
    parse("""
      broadcast length 1m
      channel news deadline 5s {each("", "until 1m", "until 2m")}
      quality 360p cost 400ms
      channel sport deadline 3s from 21.5s until 34s
      quality 360p cost 400ms
      quality 720p cost 400ms piece 6s
      worker a
      """).plan
  )
  expect [16_499, 16_500, 42_500, 42_501].map(now => timetable.counts(1, now))
    == [false, true, true, false]
  (now, counted, latest_stop): (Time, List<QualityId>, Time?) =
    each((0, [0], none), (20_000, [0, 1, 2], none), (999_000, [0], 42_500))
  timetable.move_to(now)
  expect timetable.counted == counted and timetable.latest_stop == latest_stop
}

test "a quality's last piece is the last to start before its channel or the broadcast ends" {
  (times, count) = each(
    ("from 3s until 7s", 2),
    ("from 3s until 7001ms", 3),
    ("from 15s until 1h", 3),
    ("from 19999ms", 1),
  )
  expect outcome("{news.replace("deadline 3s", "deadline 3s {times}")}worker a")
    == ["#".repeat(count)]
}

// Costs are made exact, since their luck depends on how many qualities there are.
test "a channel changes nothing before its notice" (seed: Int) {
  var without = each(random_scenario(seed), crowded_scenario(seed)), rng = random.new(seed)
  for edit quality in without.plan.qualities { quality.cost = Span.exactly(quality.cost.high) }

  var plan = without.plan
  start: Millis = rng.between(10_000, 29_000)
  for is_basic in [true, false] {
    cost = Span.exactly(rng.between(100, 400))
    channel = plan.channels.size
    plan.qualities.push(Quality { name: "q", channel, is_basic, piece_length: 500, cost })
  }

  priority = rng.between(1, 4)
  plan.channels.push(Channel { name: "late", priority, deadline: 500, on_air: Period { start } })
  end = start - plan.notice()
  expect events_of(Scenario { ..without, plan }).filter(event => event.at < end)
    == events_of(without).filter(event => event.at < end)
}

// The pieces of sport would take the fast slot from film, if the idle ones were all in reserve.
test "no slot is kept in reserve for a channel that doesn't count" {
  sequences = outcome("""
    broadcast length 1m steady 4s
    channel sport deadline 2s from 12s until 42s
    quality 360p cost 1s
    channel film deadline 5s piece 3s from 12s until 42s
    quality 360p cost 500ms
    quality 1080p cost 4s
    worker fast speed 110%
    {List.filled_by(20, number => "worker small{number}").join("\n")}
    {List.filled_by(20, number => "channel c{number} deadline 1s until 1s\nquality q cost 1ms").join("\n")}
    """)
  expect sequences[2] == "##########"
}
