// What the dispatcher records, so that every gap and reduction can be explained.
import ./contact { Health }
import ./scenario { QualityId, WorkerId }

// Something that happened to a piece before it came back.
pub type Step =
  | sent(WorkerId)
  | duplicated(WorkerId)
  | went_silent(WorkerId)
  | ran_late(WorkerId)
  | lost(WorkerId)       // The order never arrived, or the worker restarted.
  | stopped(WorkerId)    // The worker's maintenance started.
  | displaced(WorkerId)  // Its slot was taken for a basic piece.
  | no_slot              // Every slot that could have finished it in time was busy.
  | no_time              // No slot could have finished it in time.

// Whether a piece with this story was missed only for want of a slot.
pub fn only_lacked_a_slot(steps: [Step]) -> Bool {
  lacked_slot = steps.any(step => step is :no_slot | :displaced(_))
  met_fault = steps.any(step => step is :went_silent(_) | :ran_late(_) | :lost(_) | :stopped(_))
  lacked_slot and not met_fault
}

// Load and capacity are counted in thousandths of a slot that runs at 100%.
pub type Load = Int

pub data Trouble { worker: WorkerId, health: Health }

// Why the workers can't carry a quality.
pub type Shortage =
  | capacity(needed: Load, available: Load, troubles: List<Trouble>)
  | too_slow                // No worker is likely to finish one of its pieces in time.
  | no_room(List<Trouble>)  // Those that are have too few slots left for it.
  | crowded_out(QualityId)  // That quality missed a piece for want of a slot.

// Why a piece was left out. A suspension passes through the first three stages in order, unless its
// quality is set aside or the operator has paused it.
pub type Omission = short(Shortage) | settling | awaiting_boundary | set_aside | paused
