// Puts times, pieces and the dispatcher's reasons into words.
import ./contact { Health }
import ./dispatcher { Event }
import ./messages { PieceId }
import ./reasons { Load, Omission, Shortage, Step, Trouble }
import ./scenario { Plan, QualityId, Time }
import ./sequence { Status }
import ./timing { Timing }

// As in 1:05.200.
fn exact_clock(time: Time) -> Text {
  "{time / 60_000}:{(time / 1000 % 60).zero_pad(2)}.{(time % 1000).zero_pad(3)}"
}

// As in 1:05, or 1:05.200.
pub fn clock(time: Time) -> Text { exact_clock(time).trim_suffix(".000") }

pub fn duration(millis: Int) -> Text { "{Duration.from_ms(millis)}" }

pub fn quality_name(plan: Plan, id: QualityId) -> Text {
  quality = plan.qualities[id]
  "{plan.channels[quality.channel].name} {quality.name}"
}

// Says what was published for a piece, and why if it isn't the piece itself.
pub fn explain(plan: Plan, piece: PieceId, status: Status) -> Text {
  match status {
    :ready(_, _) => "published"
    :missing(steps) => "GAP: {explain_gap(plan, steps)}{maintenance_note(plan, piece)}"
    :suspended(omission) => "suspended: {explain_omission(plan, omission)}"
  }
}

fn explain_gap(plan: Plan, steps: [Step]) -> Text {
  last = steps.last() else return "its deadline passed before it could be sent"
  story = steps.map(step => describe_step(plan, step)).join("; ")
  if last == :no_time { story } else { "{story}; its deadline passed" }
}

// Names the workers that were stopped at some time when the piece could have been encoded.
fn maintenance_note(plan: Plan, piece: PieceId) -> Text {
  timing = Timing(plan, plan.qualities[piece.quality])
  (start, end) = (timing.recording_end(piece.number), timing.deadline(piece.number))
  notes = plan.workers
    .filter(machine => machine.maintenance.overlap(start, end))
    .map(machine => "{machine.name} {describe_health(:under_maintenance)}")
  if notes.is_empty() { "" } else { " ({notes.join(", ")})" }
}

fn explain_omission(plan: Plan, omission: Omission) -> Text {
  match omission {
    :short(shortage) => explain_shortage(plan, shortage)
    :settling => "waiting for capacity to stay steady for {duration(plan.steady)}"
    :awaiting_boundary => "waiting for a boundary that all of the channel's qualities share"
    :set_aside => "it published nothing in three tries, with every worker well"
    :paused => "paused by the operator"
  }
}

fn explain_shortage(plan: Plan, shortage: Shortage) -> Text {
  match shortage {
    :capacity(needed, available, troubles) => {
      blame = if troubles.is_empty() {
        "even with every worker well"
      } else {
        causes(plan, troubles)
      }

      "needs {slots(needed)} slots in all, but there are {slots(available)} {blame}"
    }
    :too_slow => "no available worker is fast enough for its deadline"
    :no_room(troubles) => {
      blame = if troubles.is_empty() { "" } else { ", {causes(plan, troubles)}" }
      "the workers that are fast enough for it have no room{blame}"
    }
    :crowded_out(id) => "{quality_name(plan, id)} missed a piece for want of a slot"
  }
}

// Rounding up keeps a need that's just out of reach from looking equal to the capacity.
fn slots(load: Load) -> Text { (F64(load.ceil_div(10)) / 100.0).to_fixed(2) }

fn causes(plan: Plan, troubles: [Trouble]) -> Text {
  "with {troubles.map(trouble => describe_trouble(plan, trouble)).join(", ")}"
}

fn describe_trouble(plan: Plan, trouble: Trouble) -> Text {
  "{plan.workers[trouble.worker].name} {describe_health(trouble.health)}"
}

fn describe_health(health: Health) -> Text {
  match health {
    :well => "well"
    :slowed(speed) => "slowed to {speed}%"
    :lagging => "reporting late"
    :silent => "silent"
    :under_maintenance => "under maintenance"
  }
}

fn describe_step(plan: Plan, step: Step) -> Text {
  workers = plan.workers
  match step {
    :sent(id) => "sent to {workers[id].name}"
    :duplicated(id) => "duplicated on {workers[id].name}"
    :went_silent(id) => "{workers[id].name} went silent"
    :ran_late(id) => "{workers[id].name} ran late"
    :lost(id) => "{workers[id].name} lost it or never got it"
    :stopped(id) => "{workers[id].name} stopped for maintenance"
    :displaced(id) => "gave up its slot on {workers[id].name} to a basic piece"
    :no_slot => "waited for a slot"
    :no_time => "no available worker could finish it in time"
  }
}

pub fn describe_event(plan: Plan, event: Event) -> Text {
  change = match event.change {
    :step(step) => describe_step(plan, step)
    :delivered(id) => "back from {plan.workers[id].name}"
    :published(status) => explain(plan, event.piece, status)
  }

  "{exact_clock(event.at)}  {quality_name(plan, event.piece.quality)} #{event.piece.number}  {change}"
}
