import ./scenario { Period }

fn new_contact() -> Contact { Contact(100, Span { low: 10, high: 50 }) }

fn report(sent_at: Time, speed: Speed = 100) -> Report {
  Report { worker: 0, sent_at, speed, running: [], finished: [] }
}

test "a worker is silent after a second and the longest delay, until it's heard again" {
  var contact = new_contact()
  expect contact.hear(report(980), 1000)
  expect contact.health(2050) == :well
  expect contact.health(2051) == :silent
  expect contact.hear(report(2980, speed: 40), 3000)
  expect contact.health(3000) == :slowed(40)
}

test "an old report doesn't bring a silent worker back to life" {
  var contact = new_contact()
  expect contact.hear(report(980), 1000)
  expect not contact.hear(report(each(500, 980)), 5000)
  expect contact.health(5000) == :silent
}

test "a lag is added to the estimates for as long as it lasts" {
  var contact = new_contact()
  expect contact.hear(report(1000), 3100)
  expect contact.health(3100) == :lagging
  expect contact.pace().turnaround(Span.exactly(500)) == Span { low: 2520, high: 2700 }

  expect contact.hear(report(3150), 3200)
  expect contact.health(3200) == :well
  expect contact.pace().turnaround(Span.exactly(500)) == Span { low: 520, high: 700 }
}

// It's stopped from 10s until 20s, with a notice of 3s, however that's written.
fn maintained_contact() -> Contact {
  periods: List<(Millis, Millis)> = each(
    [(10_000, 20_000)],
    [(15_000, 20_000), (10_000, 15_000)],
    [(10_000, 20_000), (11_000, 12_000)],
  )
  Contact(
    100,
    Span { low: 10, high: 50 },
    Periods(periods.map(((start, end)) => Period { start, end })),
    3000,
  )
}

test "during the notice, a worker is no capacity but still takes work" {
  var contact = maintained_contact()
  expect contact.hear(report(6980), 6990)
  expect contact.outlook(6999) == :well and contact.outlook(7000) == :under_maintenance
  expect contact.hear(report(9980), 9990)
  expect contact.takes_work(9999) and not contact.takes_work(10_000)
}

test "only a report from after the end brings a worker back, and it wasn't unwell" {
  var contact = maintained_contact()
  for now in 10_000..=20_500 by 500 {
    contact.remember_health(now)
    expect contact.health(now) == :under_maintenance
  }

  expect contact.hear(report(each(9990, 20_000)), 20_500)
  expect contact.health(20_500) == :under_maintenance
  expect contact.hear(report(20_001), 20_510)
  expect contact.outlook(20_510) == :well
  expect not contact.was_unwell_since(0) and contact.troubled_at == 20_500
}

test "silence is counted from the end of maintenance" {
  contact = maintained_contact()
  expect contact.outlook(21_050) == :under_maintenance and contact.outlook(21_051) == :silent
}

test "a worker that's silent during the notice is unwell, and gets no work" {
  var contact = maintained_contact()
  contact.remember_health(8000)
  expect contact.outlook(8000) == :under_maintenance
  expect contact.was_unwell_since(8000) and not contact.takes_work(8000)
}
