import ./messages { Order, PieceId }

// A network that was given orders 1 to 1000 at time 0.
fn loaded(loss: Percent, repeat: Percent) -> Network {
  var network = Network(Span { low: 10, high: 50 }, loss, repeat, 1)
  piece = PieceId { quality: 0, number: 0 }
  for ticket in 1..=1000 {
    network.send(:order(Order { worker: 0, slot: 0, ticket, piece, deadline: 0 }), 0)
  }

  network
}

fn Network.tickets_by(edit self, now: Time) -> List<Int> {
  var tickets = List<Int>()
  while @receive(now) is some(:order(order)) { tickets.push(order.ticket) }
  tickets
}

test "messages arrive within the delay's range, out of order" {
  var network = loaded(0, 0)
  expect network.tickets_by(9).is_empty()
  tickets = network.tickets_by(50)
  expect not tickets.is_sorted()
  expect tickets.sorted() == List.filled_by(1000, index => index + 1)
}

test "messages are lost and repeated at the given rates" {
  (loss, repeat, fewest, most) = each((100, 0, 0, 0), (0, 100, 2000, 2000), (30, 0, 650, 750))
  var network = loaded(loss, repeat)
  count = network.tickets_by(50).size
  expect fewest <= count <= most
}
