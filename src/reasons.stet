// What the dispatcher records, so that every gap and reduction can be explained.
import ./scenario { WorkerId }

// Something that happened to a piece before it came back.
pub type Step =
  | sent(WorkerId)
  | duplicated(WorkerId)
  | went_silent(WorkerId)
  | ran_late(WorkerId)
  | lost(WorkerId)       // The order never arrived, or the worker restarted.
  | displaced(WorkerId)  // Its slot was taken for a basic piece.
  | no_slot              // Every slot that could have finished it in time was busy.
  | no_time              // No slot could have finished it in time.
