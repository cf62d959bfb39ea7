import ./messages { PieceId }

fn piece(number: Int) -> PieceId { PieceId { quality: 0, number } }

fn order(ticket: Ticket, slot: Int = 0) -> Order {
  Order { worker: 0, slot, ticket, piece: piece(ticket), deadline: 1000 }
}

test "a finished piece is reported at once, and again until its deadline" {
  var worker = Worker(0, 1)
  worker.obey(order(1), 100)
  expect worker.work(100, 100, 50)?.running == [Progress { ticket: 1, finishes_at: 200 }]
  expect worker.work(199, 99, 50) is none
  expect worker.work(200, 1, 50)?.finished == [piece(1)]
  expect worker.work(1000, 800, 50)?.finished == [piece(1)]
  expect worker.work(1250, 250, 50)
    == Report { worker: 0, sent_at: 1250, speed: 50, running: [], finished: [] }
}

test "the newest order holds a slot, whichever way the orders arrive" (arrivals: List<u8>) {
  var worker = Worker(0, 1)
  tickets = arrivals.map(arrival => Int(arrival) + 1)
  for ticket in tickets { worker.obey(order(ticket), 100) }
  expect worker.work(100, 100, 100)?.finished == tickets.sorted().last_items(1).map(piece)
}

test "a repeated order doesn't start finished work again" {
  var worker = Worker(0, 1)
  worker.obey(order(1), 100)
  _ = worker.work(100, 100, 100)
  worker.obey(order(1), 100)
  expect worker.work(400, 300, 100)?.finished == [piece(1)]
}

test "slots work side by side, each with its own newest order" {
  var worker = Worker(0, 2)
  worker.obey(order(2, slot: 0), 100)
  worker.obey(order(1, slot: 1), 100)
  expect worker.work(100, 100, 100)?.finished == [piece(2), piece(1)]
}
