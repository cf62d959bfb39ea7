import ./scenario { Speed }

fn slot(worker: WorkerId, use: Use, speed: Speed = 100, busy_for: Int = 0) -> Slot {
  Slot { worker, index: 0, pace: Pace(speed, Span.exactly(0), 0), use, busy_for }
}

fn request(need: Need, number: Int = 0, time_left: Int = 3000) -> Request {
  Request {
    piece: PieceId { quality: 0, number },
    need,
    cost: Span { low: 800, high: 1200 },
    time_left,
  }
}

// The position of the slot that a lone request gets.
fn choice(slots: [Slot], lone: Request) -> Int? {
  assign(slots, [lone]).find_where(grant => grant is not none)
}

test "requests are served in order, and each gets one slot" {
  (first, second) = (request(:basic, 1), request(:basic, 2))
  expect assign([slot(0, :free)], [first, second]) == [first]
  expect assign([slot(0, :free), slot(1, :free), slot(2, :free)], [first, second])
    == [first, second, none]
}

test "a basic piece gets the last slot even if an optional one asks first" {
  expect assign([slot(0, :free)], [request(:optional), request(:basic)]) == [request(:basic)]
}

test "a basic piece wastes as little work as it can" {
  expect choice([slot(0, :optional, speed: 200), slot(1, :free)], request(:basic)) == 1
  expect choice([slot(0, :optional), slot(1, :late)], request(:basic)) == 1
  busy = [slot(0, :optional, busy_for: 900), slot(1, :optional, busy_for: 100)]
  expect choice(busy, request(:basic)) == 1
}

test "a basic piece interrupts optional work before it gambles on a slow slot" {
  expect choice([slot(0, :free, speed: 30), slot(1, :optional)], request(:basic)) == 1
}

test "only a basic piece is sent on a slim chance, and none on no chance" {
  expect choice([slot(0, :free)], request(:basic, time_left: 800)) == 0
  expect choice([slot(0, :free)], request(:basic, time_left: 799)) is none
  expect choice([slot(0, :free)], request(:optional, time_left: 800)) is none
}

test "a piece doesn't go to a worker that already has it" {
  held = Request { ..request(:basic), holders: [0] }
  expect choice([slot(0, :free, speed: 200), slot(1, :free)], held) == 1
}
