fn new_contact() -> Contact { Contact(100, Span { low: 10, high: 50 }) }

fn report(sent_at: Time, speed: Speed = 100) -> Report {
  Report { worker: 0, sent_at, speed, running: [], finished: [] }
}

test "a worker is silent after a second and the longest delay, until it's heard again" {
  var contact = new_contact()
  expect contact.hear(report(980), 1000)
  expect contact.health(2050) == :well
  expect contact.health(2051) == :silent
  expect contact.hear(report(2980, speed: 40), 3000)
  expect contact.health(3000) == :slowed(40)
}

test "an old report doesn't bring a silent worker back to life" {
  var contact = new_contact()
  expect contact.hear(report(980), 1000)
  expect not contact.hear(report(each(500, 980)), 5000)
  expect contact.health(5000) == :silent
}

test "a lag is added to the estimates for as long as it lasts" {
  var contact = new_contact()
  expect contact.hear(report(1000), 3100)
  expect contact.health(3100) == :lagging
  expect contact.pace().turnaround(Span.exactly(500)) == Span { low: 2520, high: 2700 }

  expect contact.hear(report(3150), 3200)
  expect contact.health(3200) == :well
  expect contact.pace().turnaround(Span.exactly(500)) == Span { low: 520, high: 700 }
}
