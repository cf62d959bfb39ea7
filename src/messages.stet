// All that the nodes say to each other. Any message may be delayed, reordered, repeated or lost.
import ./scenario { QualityId, Speed, Time, WorkerId }

// How often a worker reports when it has nothing new to say, in milliseconds.
pub const report_interval = 250

pub data PieceId { quality: QualityId, number: Int }

// The dispatcher numbers its orders from 1, so that a worker can tell which of two is newer.
pub type Ticket = Int

// Tells a worker to encode a piece in one of its slots, in place of whatever is there.
pub data Order { worker: WorkerId, slot: Int, ticket: Ticket, piece: PieceId, deadline: Time }

pub data Progress { ticket: Ticket, finishes_at: Time }

// A worker's whole state, so that any one report makes up for those that were lost.
pub data Report {
  worker: WorkerId,
  sent_at: Time,
  speed: Speed,
  running: List<Progress>,
  finished: List<PieceId>,  // Those whose deadlines haven't passed.
}

pub type Message = order(Order) | report(Report)
