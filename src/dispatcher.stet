// The rules that the dispatcher follows. It knows the plan, and learns the rest from reports.
part dispatcher_terms, dispatcher_proof

import ./contact { Contact }
import ./governor { Governor }
import ./jobs {
  Job, is_basic, is_doubtful, is_hopeless, is_overdue, is_protected, is_sure, need_of, was_stopped,
}
import ./line { assign, line_up }
import ./messages { Order, PieceId, Report, Ticket }
import ./periods { is_in_any }
import ./reasons { Shortage, Step }
import ./scenario { Plan, Quality, QualityId, Span, Time, WorkerId }
import ./slots { Need, Request, Slot, Use, has_a_chance, is_treated_fairly, use_after }
import ./sequence { Sequence, Status }
import ./timetable { Timetable }

pub type Change = step(Step) | delivered(WorkerId) | published(Status)
pub data Event { at: Time, piece: PieceId, change: Change }

pub type Dispatcher {
  plan: Plan,
  pub readonly sequences: List<Sequence>,  // One for each quality.
  timetable: Timetable,
  active: List<QualityId>,  // In order. The others need no attention in the timetable's phase.
  contacts: List<Contact>,  // One for each worker.
  governor: Governor,
  jobs: List<Job> = [],
  last_ticket: Ticket = 0,
  events: List<Event> = [],
}
  claim @sequences.size == @plan.qualities.size and @contacts.size == @plan.workers.size
  claim every job in @jobs {
    is_known(job.order, @plan) and job.order.ticket <= @last_ticket
  }

  claim every id, sequence in @sequences {
    @active.has(id) or sequence.rests_until(@timetable.phase.end)
  }
  claim every id, sequence in @sequences { sequence.follows(@plan, id) }
  claim every id, contact in @contacts { contact.follows(@plan.workers[id]) }

  // A basic quality is never suspended or set aside.
  claim every id, sequence in @sequences {
    if @plan.qualities[id].is_basic { sequence.was_never_suspended() }
  }

  // What has been published stays, in the same order.
  claim every method {
    every id, sequence in @sequences { sequence.continues((old @sequences)[id]) }
  }

  // A quality that's set aside stays so, until a turn finds that a channel has stopped counting.
  claim every method except [take_turn, begin_phase, reset_tries] {
    every id, sequence in @sequences { sequence.stays_aside((old @sequences)[id]) }
  }

  // No slot is given two jobs at once, and no ticket is used twice.
  claim are_apart(@jobs)

pub fn Dispatcher.new(plan: Plan) -> Dispatcher {
  sequences = List.filled_by(plan.qualities.size, id => Sequence(plan, id))
  notice = plan.notice()
  contacts =
    plan.workers.map(machine => Contact(machine.speed, plan.delay, machine.maintenance, notice))
  timetable = Timetable(plan)
  active = active_before(sequences, timetable.phase.end)
  Dispatcher { plan, sequences, timetable, active, contacts, governor: Governor(plan) }
}

pub fn Dispatcher.is_finished(self) -> Bool {
  not @timetable.has_channel_ahead() and @active.all(id => @sequences[id].is_complete())
}

pub fn Dispatcher.take_events(edit self) -> List<Event> { replace(edit @events, []) }

pub fn Dispatcher.receive(edit self, report: Report, now: Time) {
  claim keep_holding_back(@sequences, old @sequences, now + @plan.steady)

  // Each piece that comes back in time is accepted.
  claim every piece in report.finished {
    if is_wanted(piece, old @sequences, now) { is_ready(piece, @sequences) }
  }

  // An overtaken or repeated report changes no belief and no job, but for ending those it finishes.
  claim if (old @contacts).get(report.worker) is some(contact) and not contact.is_news(report) {
    @contacts == old @contacts
      and every job in @jobs { (old @jobs).has(job) }
      and every job in old @jobs { @jobs.has(job) or report.finished.has(job.order.piece) }
  }

  // A finished piece is good even if the report that carries it has been overtaken.
  for at, piece in report.finished {
    invariant every other: PieceId {
      if is_wanted(other, old @sequences, now) {
        is_ready(other, @sequences)
          or (is_wanted(other, @sequences, now) and not report.finished[..at].has(other))
      }
    }

    if @sequences[piece.quality].deliver(piece.number, report.worker, now) {
      @jobs.retain(job => job.order.piece != piece)
      @events.push(Event { at: now, piece, change: :delivered(report.worker) })
    }
  }

  if @contacts[report.worker].hear(report, now) { @update_jobs(report, now) }
}

// Makes every decision that's due, and returns the orders to send.
pub fn Dispatcher.take_turn(edit self, now: Time) -> List<Order> {
  // A shortage holds an optional quality back for `steady`, and no later turn cuts that short.
  claim every id, sequence in @sequences {
    if not @plan.qualities[id].is_basic
        and @governor.is_short(id, @plan, @timetable, @contacts, now) {
      sequence.has_held_back((old @sequences)[id], now + @plan.steady)
    }
  }

  claim keep_holding_back(@sequences, old @sequences, now + @plan.steady)

  // A quality that's set aside stays so, unless a channel has stopped counting since the last turn.
  claim (old @timetable).is_latest_stop(@timetable.latest_stop, now)
  claim if @timetable.latest_stop == (old @timetable).latest_stop
      or @timetable.latest_stop is none {
    every id, sequence in @sequences { sequence.stays_aside((old @sequences)[id]) }
  }

  // If one has, that quality still waits `steady` from then.
  claim if @timetable.latest_stop != (old @timetable).latest_stop
      and @timetable.latest_stop is some(at) {
    hold_back_released(@sequences, old @sequences, at + @plan.steady)
  }

  // No piece is sent to a worker that's stopped, or that may stop while the piece is still wanted.
  claim every order in result { is_safe(order, @plan, @contacts, now) }

  // No piece that starts in a pause is sent to a worker.
  claim every order in result { not is_paused(order.piece, @plan) }

  // No piece is left with a worker that has stopped since it got it.
  claim every job in @jobs { not was_stopped(job, @contacts, now) }

  // Each piece that has been recorded is there, and each whose deadline has passed is published.
  claim every sequence in @sequences {
    sequence.is_recorded_by(now) and sequence.is_published_by(now)
  }

  // A basic piece is left waiting only if every slot that it could use does basic work.
  claim @leaves_no_slot_to_spare(old @jobs, now)

  // Optional work interrupts nothing that's still wanted. What maintenance caught is already gone.
  claim every order in result {
    every job in old @jobs {
      if is_in(job.order, order.worker, order.slot) and now <= job.order.deadline {
        is_basic(order.piece, @plan) or was_stopped(job, @contacts, now)
      }
    }
  }

  // A basic piece never loses its last copy that's on time, except to maintenance.
  claim every job in old @jobs {
    if is_basic(job.order.piece, @plan)
        and now <= job.order.deadline
        and not is_hopeless(job, @contacts, now)
        and not was_stopped(job, @contacts, now) {
      is_under_way(job.order.piece, @jobs)
    }
  }

  // Nor does it lose its last copy that's sure to be in time, whatever doubtful ones it has.
  claim every job in old @jobs {
    if is_basic(job.order.piece, @plan)
        and is_sure(job, @contacts, now)
        and not is_hopeless(job, @contacts, now)
        and not was_stopped(job, @contacts, now) {
      has_sure_copy(job.order.piece, @jobs, @contacts, now)
    }
  }

  // The jobs in those claims are the orders that were really given, and are late just if hopeless.
  claim every order in result {
    any job in @jobs { job.order == order }
  }

  claim every job in @jobs {
    result.has(job.order) or any earlier in old @jobs {
      job == Job { ..earlier, is_late: is_hopeless(earlier, @contacts, now) }
    }
  }

  for edit contact in @contacts { contact.remember_health(now) }
  if not @timetable.phase.covers(now) { @begin_phase(now) }
  shortages = @governor.review(@plan, @timetable, @contacts, @sequences, now)
  @record(shortages, now)
  prove if @timetable.latest_stop != (old @timetable).latest_stop
      and @timetable.latest_stop is some(at) {
    hold_back_released(@sequences, old @sequences, at + @plan.steady)
  }

  @publish(now)
  @drop_stopped_jobs(now)
  @find_late_jobs(now)

  prove every job in old @jobs {
    if now <= job.order.deadline and not was_stopped(job, @contacts, now) {
      @jobs.has(Job { ..job, is_late: is_hopeless(job, @contacts, now) })
    }
  }

  @fill_slots(shortages, now)
}

// A channel has started or stopped counting since the last turn.
fn Dispatcher.begin_phase(edit self, now: Time) {
  earlier_stop = @timetable.latest_stop
  @timetable.move_to(now)
  @active = active_before(@sequences, @timetable.phase.end)
  if @timetable.latest_stop is some(at) and at != earlier_stop { @reset_tries(at) }
}

// A turn looks only at these qualities, or it would take longer for a longer schedule.
fn active_before(sequences: [Sequence], until: Time?) -> List<QualityId> {
  List.filled_by(sequences.size, id => id).filter(id => sequences[id].is_active_before(until))
}

// A channel that stops counting leaves room, so the empty tries before that no longer tell.
fn Dispatcher.reset_tries(edit self, at: Time) {
  claim every id, sequence in @sequences { sequence.is_reset_from((old @sequences)[id], at) }

  for id, edit sequence in @sequences {
    if sequence.is_set_aside() { @governor.end_ban(id, at) }
    sequence.reset_tries(at)
  }
}

fn Dispatcher.record(edit self, shortages: Map<QualityId, Shortage>, now: Time) {
  proved require @timetable.phase.covers(now)
  claim every id, sequence in @sequences {
    if not @plan.qualities[id].is_basic and shortages.has(id) {
      sequence.has_held_back((old @sequences)[id], now + @plan.steady)
    }
  }

  claim keep_holding_back(@sequences, old @sequences, now + @plan.steady)
  claim every sequence in @sequences { sequence.is_recorded_by(now) }

  @suspend(shortages, now)
  for at, id in @active {
    invariant every done in @active[..at] {
      @sequences.get(done) is some(sequence) and sequence.is_recorded_by(now)
    }

    @sequences[id].record(now)
  }
}

fn Dispatcher.suspend(edit self, shortages: Map<QualityId, Shortage>, now: Time) {
  claim every id, sequence in @sequences {
    sequence.pieces == (old @sequences)[id].pieces
      and if not @plan.qualities[id].is_basic and shortages.has(id) {
        sequence.is_held_until(now + @plan.steady)
      }
  }

  claim keep_holding_back(@sequences, old @sequences, now + @plan.steady)

  for id, shortage in shortages {
    invariant every done, sequence in @sequences {
      if not @plan.qualities[done].is_basic and shortages.has(done) and not _rest.has(done) {
        sequence.is_held_until(now + @plan.steady)
      }
    }

    if not @plan.qualities[id].is_basic { @sequences[id].suspend(shortage, now) }
  }
}

fn Dispatcher.update_jobs(edit self, report: Report, now: Time) {
  claim are_retold(@sequences, old @sequences)

  order_delay = @contacts[report.worker].pace().order_delay
  for at in reverse 0..@jobs.size {
    Job { order, ordered_at, .. } = @jobs[at]

    // Past its deadline, a piece that isn't running may be finished and not lost.
    if order.worker != report.worker or now > order.deadline { continue }
    if report.running.first_where(progress => progress.ticket == order.ticket) is some(progress) {
      @jobs[at].finishes_at = Span.exactly(progress.finishes_at)
    } else if report.sent_at > ordered_at + order_delay.high
        and not @jobs[at].was_stopped(@contacts, now) {
      // An earlier report could have crossed the order on its way, and would prove nothing.
      _ = @jobs.remove(at)
      @note(order.piece, :lost(order.worker), now)
    }
  }
}

fn Dispatcher.publish(edit self, now: Time) {
  claim @jobs == (old @jobs).filter(job => now <= job.order.deadline)
  claim @governor.shares.list == (old @governor).shares.list
  claim every id, sequence in @sequences {
    sequence.is_published_from((old @sequences)[id]) and sequence.is_published_by(now)
  }

  @jobs.retain(job => now <= job.order.deadline)
  troubled_at = @contacts.filter_map(contact => contact.troubled_at).max()
  for quality in @active {
    edit sequence = @sequences[quality]
    first = sequence.published_count
    sequence.publish(now, troubled_at)
    for number in first..sequence.published_count {
      status = sequence.pieces[number]
      @events.push(Event {
        at: now,
        piece: PieceId { quality, number },
        change: :published(status),
      })

      if status is :missing(steps) { @governor.note_gap(quality, steps) }
    }
  }
}

fn Dispatcher.drop_stopped_jobs(edit self, now: Time) {
  claim are_retold(@sequences, old @sequences)
  claim @jobs == (old @jobs).filter(job => not was_stopped(job, @contacts, now))

  stopped = @jobs.filter(job => job.was_stopped(@contacts, now))
  @jobs.retain(job => not job.was_stopped(@contacts, now))
  for job in stopped { @note(job.order.piece, :stopped(job.order.worker), now) }
}

fn Dispatcher.find_late_jobs(edit self, now: Time) {
  claim are_retold(@sequences, old @sequences)
  claim @jobs.size == (old @jobs).size
  claim every at, job in old @jobs {
    @jobs[at] == Job { ..job, is_late: is_hopeless(job, @contacts, now) }
  }

  for at in 0..@jobs.size {
    reason = @jobs[at].why_late(@contacts, now)
    if reason is some(step) and not @jobs[at].is_late { @note(@jobs[at].order.piece, step, now) }
    @jobs[at].is_late = reason is not none
  }
}

fn Dispatcher.fill_slots(edit self, shortages: Map<QualityId, Shortage>, now: Time) -> List<Order> {
  claim are_retold(@sequences, old @sequences)
  claim are_accounted_for(@jobs, old @jobs, result, now)
  claim @leaves_no_slot_to_spare(old @jobs, now)
  claim every order in result {
    is_basic(order.piece, @plan) or not is_taken(order.worker, order.slot, old @jobs)
  }

  claim keeps_basic_pieces(@jobs, old @jobs, @plan)
  claim keeps_sure_copies(@jobs, old @jobs, @plan, @contacts, now)
  claim every order in result { is_safe(order, @plan, @contacts, now) }
  claim every order in result { not is_paused(order.piece, @plan) }

  requests = @requests(shortages, now)
  if requests.is_empty() { return [] }
  slots = @slots(now)
  line = line_up(requests, slots)
  reserve = @timetable.counted.count(id => @plan.qualities[id].is_basic)
  grants = assign(slots, line, reserve)
  orders = @start_all(slots, grants, now)

  // This step makes the proof quicker and steadier.
  prove every order in orders { is_safe(order, @plan, @contacts, now) }

  @note_waits(line, slots, orders, now)
  proof keeps_best_copies(old self, slots, grants, @jobs, now)
  proof serves_basic_pieces(old self, slots, line, grants, self, now)
  orders
}

fn Dispatcher.start_all(edit self, slots: [Slot], grants: [Request?], now: Time) -> List<Order> {
  proved require grants.size == slots.size and are_distinct(slots)
  proved require every slot in slots { 0 <= slot.worker < @contacts.size }
  proved require every grant in grants {
    if grant is some(request) { 0 <= request.piece.quality < @sequences.size }
  }

  claim are_retold(@sequences, old @sequences)
  claim are_accounted_for(@jobs, old @jobs, result, now)
  claim are_carried_out(grants, slots, @jobs, old @jobs)
  claim every order in result {
    any at, slot in slots { is_order_for(order, slot, grants[at], now) }
  }

  var orders = List<Order>()
  for at, grant in grants {
    invariant every order in orders {
      any done in 0..at { is_order_for(order, slots[done], grants[done], now) }
    }

    if grant is some(request) { orders.push(@start(request, slots[at], now)) }
  }

  orders
}

fn Dispatcher.note_waits(
  edit self,
  requests: [Request],
  slots: [Slot],
  orders: [Order],
  now: Time,
) {
  claim are_retold(@sequences, old @sequences)

  for request in requests {
    if request.need.has_copy or orders.any(order => order.piece == request.piece) { continue }

    reason: Step = if slots.any(slot => slot.suits(request)) { :no_slot } else { :no_time }
    @note(request.piece, reason, now)
  }
}

fn Dispatcher.requests(self, shortages: Map<QualityId, Shortage>, now: Time) -> List<Request> {
  claim every request in result { @is_faithful(request, now) }
  claim @are_complete(result, now)

  var requests = List<Request>()
  for at, id in @active {
    invariant every request in requests { @is_faithful(request, now) }
    invariant every done in @active[..at] { @are_complete_for(done, requests, now) }

    sequence = @sequences[id]
    quality = @plan.qualities[id]
    for number in sequence.published_count..sequence.pieces.size {
      invariant every request in requests { @is_faithful(request, now) }
      invariant every done in @active[..at] { @are_complete_for(done, requests, now) }
      invariant every earlier in 0..number {
        @is_asked_for(PieceId { quality: id, number: earlier }, requests, now)
      }

      if not sequence.awaits(number, now) { continue }
      piece = PieceId { quality: id, number }
      copies = @jobs.filter(job => job.order.piece == piece)
      need = need_of(quality, copies, @plan, @contacts, now) else continue
      requests.push(Request {
        piece,
        need,
        cost: quality.cost,
        time_left: sequence.deadline(number) - now,
        holders: copies.map(job => job.order.worker),
        priority: @priority(piece),
        quality_rank: @governor.shares.ranks[id],
        is_short: shortages.has(id),
      })
    }
  }

  requests
}

fn Dispatcher.priority(self, piece: PieceId) -> Int {
  @plan.channels[@plan.qualities[piece.quality].channel].priority
}

// Returns the slots of every worker that isn't silent or stopped.
fn Dispatcher.slots(self, now: Time) -> List<Slot> {
  claim are_distinct(result)
  claim every slot in result { @is_true_to_jobs(slot, now) }
  claim every worker in 0..@plan.workers.size { @is_listed(worker, result, now) }

  var slots = List<Slot>()
  for worker, contact in @contacts {
    invariant every slot in slots { slot.worker < worker and @is_true_to_jobs(slot, now) }

    if contact.takes_work(now) { slots.append(@slots_of(worker, now)) }
  }

  slots
}

fn Dispatcher.slots_of(self, worker: WorkerId, now: Time) -> List<Slot> {
  require 0 <= worker < @plan.workers.size
  proved require not @contacts[worker].is_absent(now)
  claim result.size == @plan.workers[worker].slots
  claim every index, slot in result {
    slot.worker == worker and slot.index == index and @is_true_to_jobs(slot, now)
  }

  pace = @contacts[worker].pace()
  room = @plan.workers[worker].slots - @jobs.count(job => job.order.worker == worker)
  stops_in = @contacts[worker].next_stop(now).map(start => start - now)
  free = Slot {
    worker,
    index: 0,
    pace,
    use: :free,
    is_shaky: @contacts[worker].is_shaky(@plan.steady, now),
    stops_in,
    room,
  }

  var own = List.filled_by(@plan.workers[worker].slots, index => Slot { ..free, index })
  for at, job in @jobs {
    invariant every index, slot in own { slot.use == :free or is_taken(worker, index, @jobs) }
    invariant every earlier in 0..at {
      if @jobs[earlier].order.worker == worker {
        own.get(@jobs[earlier].order.slot) is some(slot)
          and slot.use != :free
          and (slot.use == :basic) == @protects(@jobs[earlier], now)
      }
    }

    if job.order.worker != worker { continue }
    edit slot = own[job.order.slot]
    slot.use = job.use(@jobs, @plan, @contacts, now)
    slot.priority = @priority(job.order.piece)
    slot.busy_for = now - job.ordered_at
    slot.free_in = job.time_to_go(@contacts, now)
  }

  own
}

fn Dispatcher.start(edit self, request: Request, slot: Slot, now: Time) -> Order {
  proved require 0 <= slot.worker < @contacts.size and 0 <= request.piece.quality < @sequences.size
  claim are_retold(@sequences, old @sequences)
  claim is_order_for(result, slot, request, now)
  claim any job in @jobs { job.order == result and not job.is_late }
  claim every job in @jobs {
    (old @jobs).has(job) or (job.order == result and job.ordered_at == now and not job.is_late)
  }

  claim every job in old @jobs { @jobs.has(job) or is_in(job.order, slot.worker, slot.index) }

  Slot { worker, index, .. } = slot
  if @jobs.find_where(job => job.order.worker == worker and job.order.slot == index) is some(at) {
    displaced = @jobs.remove(at)
    @note(displaced.order.piece, :displaced(worker), now)
  }

  @last_ticket += 1
  Request { piece, cost, time_left, .. } = request
  order = Order { worker, slot: index, ticket: @last_ticket, piece, deadline: now + time_left }
  finishes_at = Span.exactly(now).plus(slot.pace.time_to_finish(cost))
  @jobs.push(Job { order, ordered_at: now, finishes_at })
  @note(piece, if request.need.has_copy { :duplicated(worker) } else { :sent(worker) }, now)
  order
}

fn Dispatcher.note(edit self, piece: PieceId, step: Step, now: Time) {
  claim are_retold(@sequences, old @sequences)

  if @sequences[piece.quality].note(piece.number, step) {
    @events.push(Event { at: now, piece, change: :step(step) })
  }
}
