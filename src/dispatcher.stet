// The rules that the dispatcher follows. It knows the plan, and learns the rest from reports.
part dispatcher_orders, dispatcher_terms, dispatcher_proof

import ./contact { Contact }
import ./governor { Governor }
import ./jobs {
  Job, is_basic, is_doubtful, is_hopeless, is_overdue, is_protected, is_sure, need_of, was_stopped,
}
import ./line { assign, line_up }
import ./messages { Order, PieceId, Report, Ticket }
import ./periods { is_in_any }
import ./reasons { Shortage, Step }
import ./scenario { Plan, Quality, QualityId, Span, Time, WorkerId }
import ./sequence { Sequence, Status }
import ./slots {
  Need, Request, Slot, Use, has_a_chance, is_clear_of_maintenance, is_treated_fairly, use_after,
}
import ./timetable { Timetable }

pub type Change = step(Step) | delivered(WorkerId) | published(Status)
pub data Event { at: Time, piece: PieceId, change: Change }

pub type Dispatcher {
  plan: Plan,
  pub readonly sequences: List<Sequence>,  // One for each quality.
  timetable: Timetable,
  active: List<QualityId>,  // In order. The others need no attention in the timetable's phase.
  contacts: List<Contact>,  // One for each worker.
  governor: Governor,
  jobs: List<Job> = [],
  last_ticket: Ticket = 0,
  events: List<Event> = [],
}
  claim @sequences.size == @plan.qualities.size and @contacts.size == @plan.workers.size
  claim every job in @jobs {
    is_known(job.order, @plan) and job.order.ticket <= @last_ticket
  }

  claim every id, sequence in @sequences {
    @active.has(id) or sequence.rests_until(@timetable.phase.end)
  }
  claim every id, sequence in @sequences { sequence.follows(@plan, id) }
  claim every id, contact in @contacts { contact.follows(@plan.workers[id]) }

  // A basic quality is never suspended or set aside.
  claim every id, sequence in @sequences {
    if @plan.qualities[id].is_basic { sequence.was_never_suspended() }
  }

  // What has been published stays, in the same order.
  claim every method {
    every id, sequence in @sequences { sequence.continues((old @sequences)[id]) }
  }

  // A quality that's set aside stays so, until a turn finds that a channel has stopped counting.
  claim every method except [take_turn, follow_timetable, reset_tries] {
    every id, sequence in @sequences { sequence.stays_aside((old @sequences)[id]) }
  }

  // No slot is given two jobs at once, and no ticket is used twice.
  claim are_apart(@jobs)

pub fn Dispatcher.new(plan: Plan) -> Dispatcher {
  sequences = List.filled_by(plan.qualities.size, id => Sequence(plan, id))
  notice = plan.notice()
  contacts =
    plan.workers.map(machine => Contact(machine.speed, plan.delay, machine.maintenance, notice))
  timetable = Timetable(plan)
  active = active_before(sequences, timetable.phase.end)
  Dispatcher { plan, sequences, timetable, active, contacts, governor: Governor(plan) }
}

pub fn Dispatcher.is_finished(self) -> Bool {
  not @timetable.has_channel_ahead() and @active.all(id => @sequences[id].is_complete())
}

pub fn Dispatcher.take_events(edit self) -> List<Event> { replace(edit @events, []) }

pub fn Dispatcher.receive(edit self, report: Report, now: Time) {
  claim keep_holding_back(@sequences, old @sequences, now + @plan.steady)

  // Each piece that comes back in time is accepted.
  claim every piece in report.finished {
    if is_wanted(piece, old @sequences, now) { is_ready(piece, @sequences) }
  }

  // An overtaken or repeated report changes no belief and no job, but for ending those it finishes.
  claim if (old @contacts).get(report.worker) is some(contact) and not contact.is_news(report) {
    @contacts == old @contacts
      and every job in @jobs { (old @jobs).has(job) }
      and every job in old @jobs { @jobs.has(job) or report.finished.has(job.order.piece) }
  }

  // A finished piece is good even if the report that carries it has been overtaken.
  for at, piece in report.finished {
    invariant every other: PieceId {
      if is_wanted(other, old @sequences, now) {
        is_ready(other, @sequences)
          or (is_wanted(other, @sequences, now) and not report.finished[..at].has(other))
      }
    }

    if @sequences[piece.quality].deliver(piece.number, report.worker, now) {
      @jobs.retain(job => job.order.piece != piece)
      @events.push(Event { at: now, piece, change: :delivered(report.worker) })
    }
  }

  if @contacts[report.worker].hear(report, now) { @update_jobs(report, now) }
}

// Makes every decision that's due, and returns the orders to send.
pub fn Dispatcher.take_turn(edit self, now: Time) -> List<Order> {
  // A shortage holds an optional quality back for `steady`, and no later turn cuts that short.
  claim every id, sequence in @sequences {
    if not @plan.qualities[id].is_basic
        and @governor.is_short(id, @plan, @timetable, @contacts, now) {
      sequence.has_held_back((old @sequences)[id], now + @plan.steady)
    }
  }

  claim keep_holding_back(@sequences, old @sequences, now + @plan.steady)

  // A quality that's set aside stays so, unless a channel has stopped counting since the last turn.
  claim (old @timetable).is_latest_stop(@timetable.latest_stop, now)
  claim if @timetable.stop_since(old @timetable) is none {
    every id, sequence in @sequences { sequence.stays_aside((old @sequences)[id]) }
  }

  // If one has, that quality still waits `steady` from then.
  claim if @timetable.stop_since(old @timetable) is some(at) {
    hold_back_released(@sequences, old @sequences, at + @plan.steady)
  }

  // No piece is sent to a worker that's stopped, or that may stop while the piece is still wanted.
  claim every order in result { is_safe(order, @plan, @contacts, now) }

  // No piece that starts in a pause is sent to a worker.
  claim every order in result { not is_paused(order.piece, @plan) }

  // No piece is left with a worker that has stopped since it got it.
  claim every job in @jobs { not was_stopped(job, @contacts, now) }

  // Each piece that has been recorded is there, and each whose deadline has passed is published.
  claim every sequence in @sequences {
    sequence.is_recorded_by(now) and sequence.is_published_by(now)
  }

  // A basic piece is left waiting only if every slot that it could use does basic work.
  claim @leaves_no_slot_to_spare(old @jobs, now)

  // Optional work interrupts nothing that's still wanted. What maintenance caught is already gone.
  claim every order in result {
    every job in old @jobs {
      if is_in(job.order, order.worker, order.slot) and now <= job.order.deadline {
        is_basic(order.piece, @plan) or was_stopped(job, @contacts, now)
      }
    }
  }

  // A basic piece never loses its last copy that's on time, except to maintenance.
  claim every job in old @jobs {
    if is_basic(job.order.piece, @plan)
        and now <= job.order.deadline
        and not is_hopeless(job, @contacts, now)
        and not was_stopped(job, @contacts, now) {
      is_under_way(job.order.piece, @jobs)
    }
  }

  // Nor does it lose its last copy that's sure to be in time, whatever doubtful ones it has.
  claim every job in old @jobs {
    if is_basic(job.order.piece, @plan)
        and is_sure(job, @contacts, now)
        and not is_hopeless(job, @contacts, now)
        and not was_stopped(job, @contacts, now) {
      has_sure_copy(job.order.piece, @jobs, @contacts, now)
    }
  }

  // The jobs in those claims are the orders that were really given, and are late just if hopeless.
  claim every order in result {
    any job in @jobs { job.order == order }
  }

  claim every job in @jobs {
    result.has(job.order) or any earlier in old @jobs {
      job == Job { ..earlier, is_late: is_hopeless(earlier, @contacts, now) }
    }
  }

  for edit contact in @contacts {
    contact.move_bookmark(now)
    contact.remember_health(now)
  }

  @follow_timetable(now)
  shortages = @governor.review(@plan, @timetable, @contacts, @sequences, now)
  @record(shortages, now)
  prove if @timetable.stop_since(old @timetable) is some(at) {
    hold_back_released(@sequences, old @sequences, at + @plan.steady)
  }

  @publish(now)
  @drop_stopped_jobs(now)
  @find_late_jobs(now)

  prove every job in old @jobs {
    if now <= job.order.deadline and not was_stopped(job, @contacts, now) {
      @jobs.has(Job { ..job, is_late: is_hopeless(job, @contacts, now) })
    }
  }

  @fill_slots(shortages, now)
}

// Does what's due if a channel has started or stopped counting since the last turn.
fn Dispatcher.follow_timetable(edit self, now: Time) {
  claim @timetable.phase.covers(now)
  claim (old @timetable).is_latest_stop(@timetable.latest_stop, now)
  claim every id, sequence in @sequences { sequence.pieces == (old @sequences)[id].pieces }
  claim keep_holding_back(@sequences, old @sequences, now + @plan.steady)
  claim if @timetable.stop_since(old @timetable) is some(at) {
    at < now and hold_back_released(@sequences, old @sequences, at + @plan.steady)
  } else {
    every id, sequence in @sequences { sequence.stays_aside((old @sequences)[id]) }
  }

  if @timetable.phase.covers(now) { return }
  earlier_stop = @timetable.latest_stop
  @timetable.move_to(now)
  @active = active_before(@sequences, @timetable.phase.end)
  if @timetable.latest_stop is some(at) and at != earlier_stop { @reset_tries(at) }
}

// A turn looks only at these qualities, or it would take longer for a longer schedule.
fn active_before(sequences: [Sequence], until: Time?) -> List<QualityId> {
  List.filled_by(sequences.size, id => id).filter(id => sequences[id].is_active_before(until))
}

// A channel that stops counting leaves room, so the empty tries before that no longer tell.
fn Dispatcher.reset_tries(edit self, at: Time) {
  claim every id, sequence in @sequences { sequence.is_reset_from((old @sequences)[id], at) }

  for id, edit sequence in @sequences {
    if sequence.is_set_aside() { @governor.end_ban(id, at) }
    sequence.reset_tries(at)
  }
}

fn Dispatcher.record(edit self, shortages: Map<QualityId, Shortage>, now: Time) {
  proved require @timetable.phase.covers(now)
  claim every id, sequence in @sequences {
    if not @plan.qualities[id].is_basic and shortages.has(id) {
      sequence.has_held_back((old @sequences)[id], now + @plan.steady)
    }
  }

  claim keep_holding_back(@sequences, old @sequences, now + @plan.steady)
  claim every sequence in @sequences { sequence.is_recorded_by(now) }

  @suspend(shortages, now)
  for at, id in @active {
    invariant every done in @active[..at] {
      @sequences.get(done) is some(sequence) and sequence.is_recorded_by(now)
    }

    @sequences[id].record(now)
  }
}

fn Dispatcher.suspend(edit self, shortages: Map<QualityId, Shortage>, now: Time) {
  claim every id, sequence in @sequences {
    sequence.pieces == (old @sequences)[id].pieces
      and if not @plan.qualities[id].is_basic and shortages.has(id) {
        sequence.is_held_until(now + @plan.steady)
      }
  }

  claim keep_holding_back(@sequences, old @sequences, now + @plan.steady)

  for id, shortage in shortages {
    invariant every done, sequence in @sequences {
      if not @plan.qualities[done].is_basic and shortages.has(done) and not _rest.has(done) {
        sequence.is_held_until(now + @plan.steady)
      }
    }

    if not @plan.qualities[id].is_basic { @sequences[id].suspend(shortage, now) }
  }
}

fn Dispatcher.update_jobs(edit self, report: Report, now: Time) {
  claim are_retold(@sequences, old @sequences)

  order_delay = @contacts[report.worker].pace().order_delay
  for at in reverse 0..@jobs.size {
    Job { order, ordered_at, .. } = @jobs[at]

    // Past its deadline, a piece that isn't running may be finished and not lost.
    if order.worker != report.worker or now > order.deadline { continue }
    if report.running.first_where(progress => progress.ticket == order.ticket) is some(progress) {
      @jobs[at].finishes_at = Span.exactly(progress.finishes_at)
    } else if report.sent_at > ordered_at + order_delay.high
        and not @jobs[at].was_stopped(@contacts, now) {
      // An earlier report could have crossed the order on its way, and would prove nothing.
      _ = @jobs.remove(at)
      @note(order.piece, :lost(order.worker), now)
    }
  }
}

fn Dispatcher.publish(edit self, now: Time) {
  claim @jobs == (old @jobs).filter(job => now <= job.order.deadline)
  claim @governor.shares.list == (old @governor).shares.list
  claim every id, sequence in @sequences {
    sequence.is_published_from((old @sequences)[id]) and sequence.is_published_by(now)
  }

  @jobs.retain(job => now <= job.order.deadline)
  troubled_at = @contacts.filter_map(contact => contact.troubled_at).max()
  for quality in @active {
    edit sequence = @sequences[quality]
    first = sequence.published_count
    sequence.publish(now, troubled_at)
    for number in first..sequence.published_count {
      status = sequence.pieces[number]
      @events.push(Event {
        at: now,
        piece: PieceId { quality, number },
        change: :published(status),
      })

      if status is :missing(steps) { @governor.note_gap(quality, steps) }
    }
  }
}

fn Dispatcher.drop_stopped_jobs(edit self, now: Time) {
  claim are_retold(@sequences, old @sequences)
  claim @jobs == (old @jobs).filter(job => not was_stopped(job, @contacts, now))

  stopped = @jobs.filter(job => job.was_stopped(@contacts, now))
  @jobs.retain(job => not job.was_stopped(@contacts, now))
  for job in stopped { @note(job.order.piece, :stopped(job.order.worker), now) }
}

fn Dispatcher.find_late_jobs(edit self, now: Time) {
  claim are_retold(@sequences, old @sequences)
  claim @jobs.size == (old @jobs).size
  claim every at, job in old @jobs {
    @jobs[at] == Job { ..job, is_late: is_hopeless(job, @contacts, now) }
  }

  for at in 0..@jobs.size {
    reason = @jobs[at].why_late(@contacts, now)
    if reason is some(step) and not @jobs[at].is_late { @note(@jobs[at].order.piece, step, now) }
    @jobs[at].is_late = reason is not none
  }
}

fn Dispatcher.note(edit self, piece: PieceId, step: Step, now: Time) {
  claim are_retold(@sequences, old @sequences)

  if @sequences[piece.quality].note(piece.number, step) {
    @events.push(Event { at: now, piece, change: :step(step) })
  }
}
