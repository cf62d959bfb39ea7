// Slots and requests for the tests of slots.stet and line.stet.
import ./line { assign }
import ./messages { PieceId }
import ./pace { Pace }
import ./scenario { Span, Speed, WorkerId }
import ./slots { Need, Request, Slot, Use }

pub fn slot(worker: WorkerId, use: Use, speed: Speed = 100, busy_for: Int = 0) -> Slot {
  Slot { worker, index: 0, pace: Pace(speed, Span.exactly(0), 0), use, busy_for }
}

pub fn request(need: Need, number: Int = 0, time_left: Int = 3000) -> Request {
  Request {
    piece: PieceId { quality: 0, number },
    need,
    cost: Span { low: 800, high: 1200 },
    time_left,
  }
}

// Every free slot is in reserve, so there's no surplus.
pub fn grants_for(slots: [Slot], requests: [Request]) -> List<Request?> {
  assign(slots, requests, reserve: slots.size)
}
