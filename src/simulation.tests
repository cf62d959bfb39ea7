// Checks the simulated world: its clock, its costs, and what each fault does to the messages.
import ./broadcasts { news, outcome }
import ./parse { parse }

test "every piece is published when nothing goes wrong" {
  expect outcome("{news}quality 720p cost 1s..2s piece 4s\nworker a slots 2")
    == ["##########", "#####"]
}

test "the broadcast ends even if no message ever arrives" {
  expect outcome("{news}worker a\nnetwork loss 100%") == ["XXXXXXXXXX"]
}

fn ticks_of(text: Str) -> List<Tick> {
  var ticks = List<Tick>()
  _ = run_ticks(parse(text), latest => ticks.push(latest))
  ticks
}

test "a lag holds up each report by just that much" {
  ticks = ticks_of("{news}network delay 20ms\nworker a\nlag a by 700ms from 0s")
  ages = ticks.flat_map(latest => latest.reports.map(report => latest.now - report.sent_at))
  expect Set.of(ages) == Set.of([720])
}

test "an order doesn't reach a worker that's cut off or down" {
  ticks = ticks_of("{news}worker a\n{each("cut", "crash")} a from 1.9s until 2.1s")
  steps = ticks.flat_map(latest => latest.events).map(event => event.change)
  expect steps[..3] == [:step(:sent(0)), :step(:lost(0)), :step(:sent(0))]
}

test "maintenance stops a worker as a crash does" {
  ticks = ticks_of("{news}worker a\n{each("maintenance", "crash")} a from 505ms until 1205ms")
  times = ticks.flat_map(latest => latest.reports.map(report => report.sent_at))
  expect times[..4] == [10, 260, 1220, 1470]
}

test "pieces cost anything in their range, and nothing outside it" {
  text = "{news.replace("20s", "2m").replace("500ms", "500ms..530ms")}network delay 10ms\nworker a"
  events = ticks_of(text).flat_map(latest => latest.events)
  trips = events.filter(event => event.change is :delivered(_)).map(event => event.at % 2000)
  expect trips.all(trip => 520 <= trip <= 550) and trips.has(530) and trips.has(550)
}
