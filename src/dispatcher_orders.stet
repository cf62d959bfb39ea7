// The last part of a turn: it lists the waiting pieces and the slots, has the line match them up,
// and gives the orders.
part of dispatcher

fn Dispatcher.fill_slots(edit self, shortages: Map<QualityId, Shortage>, now: Time) -> List<Order> {
  claim are_retold(@sequences, old @sequences)
  claim are_accounted_for(@jobs, old @jobs, result, now)
  claim @leaves_no_slot_to_spare(old @jobs, now)
  claim every order in result {
    is_basic(order.piece, @plan) or not is_taken(order.worker, order.slot, old @jobs)
  }

  claim keeps_basic_pieces(@jobs, old @jobs, @plan)
  claim keeps_sure_copies(@jobs, old @jobs, @plan, @contacts, now)
  claim every order in result { is_safe(order, @plan, @contacts, now) }
  claim every order in result { not is_paused(order.piece, @plan) }

  requests = @requests(shortages, now)
  if requests.is_empty() { return [] }
  slots = @slots(now)
  line = line_up(requests, slots)
  prove every request in line { @is_faithful(request, now) }
  reserve = @timetable.counted.count(id => @plan.qualities[id].is_basic)
  grants = assign(slots, line, reserve)
  orders = @start_all(slots, grants, now)
  proof gives_safe_orders(old self, slots, grants, orders, now)
  @note_waits(line, slots, orders, now)
  proof keeps_best_copies(old self, slots, grants, @jobs, now)
  proof serves_basic_pieces(old self, slots, line, grants, self, now)
  orders
}

fn Dispatcher.start_all(edit self, slots: [Slot], grants: [Request?], now: Time) -> List<Order> {
  proved require grants.size == slots.size and are_distinct(slots)
  proved require every slot in slots { 0 <= slot.worker < @contacts.size }
  proved require every grant in grants {
    if grant is some(request) { 0 <= request.piece.quality < @sequences.size }
  }

  claim are_retold(@sequences, old @sequences)
  claim are_accounted_for(@jobs, old @jobs, result, now)
  claim are_carried_out(grants, slots, @jobs, old @jobs)
  claim every order in result {
    any at, slot in slots { is_order_for(order, slot, grants[at], now) }
  }

  var orders = List<Order>()
  for at, grant in grants {
    invariant every order in orders {
      any done in 0..at { is_order_for(order, slots[done], grants[done], now) }
    }

    if grant is some(request) { orders.push(@start(request, slots[at], now)) }
  }

  orders
}

fn Dispatcher.note_waits(
  edit self,
  requests: [Request],
  slots: [Slot],
  orders: [Order],
  now: Time,
) {
  claim are_retold(@sequences, old @sequences)

  for request in requests {
    if request.need.has_copy or orders.any(order => order.piece == request.piece) { continue }

    reason: Step = if slots.any(slot => slot.suits(request)) { :no_slot } else { :no_time }
    @note(request.piece, reason, now)
  }
}

fn Dispatcher.requests(self, shortages: Map<QualityId, Shortage>, now: Time) -> List<Request> {
  claim every request in result { @is_faithful(request, now) }
  claim @are_complete(result, now)

  var requests = List<Request>()
  for at, id in @active {
    invariant every request in requests { @is_faithful(request, now) }
    invariant every done in @active[..at] { @are_complete_for(done, requests, now) }

    sequence = @sequences[id]
    if sequence.published_count == sequence.pieces.size { continue }
    quality = @plan.qualities[id]
    (priority, quality_rank) = (@priority(id), @governor.shares.ranks[id])
    is_short = shortages.has(id)
    for number in sequence.published_count..sequence.pieces.size {
      invariant every request in requests { @is_faithful(request, now) }
      invariant every done in @active[..at] { @are_complete_for(done, requests, now) }
      invariant every earlier in 0..number {
        @is_asked_for(PieceId { quality: id, number: earlier }, requests, now)
      }

      if not sequence.awaits(number, now) { continue }
      piece = PieceId { quality: id, number }
      copies = @jobs.filter(job => job.order.piece == piece)
      need = need_of(quality, copies, @plan, @contacts, now) else continue
      requests.push(Request {
        piece,
        need,
        cost: quality.cost,
        time_left: sequence.timing.deadline(number) - now,
        holders: copies.map(job => job.order.worker),
        priority,
        quality_rank,
        is_short,
      })
    }
  }

  requests
}

fn Dispatcher.priority(self, id: QualityId) -> Int {
  @plan.channels[@plan.qualities[id].channel].priority
}

// Returns the slots of every worker that isn't silent or stopped.
fn Dispatcher.slots(self, now: Time) -> List<Slot> {
  claim are_distinct(result)
  claim every slot in result { @is_true_to_jobs(slot, now) }
  claim every worker in 0..@plan.workers.size { @is_listed(worker, result, now) }

  var slots = List<Slot>()
  for worker, contact in @contacts {
    invariant every slot in slots { slot.worker < worker and @is_true_to_jobs(slot, now) }

    if contact.takes_work(now) { slots.append(@slots_of(worker, now)) }
  }

  slots
}

fn Dispatcher.slots_of(self, worker: WorkerId, now: Time) -> List<Slot> {
  require 0 <= worker < @plan.workers.size
  proved require not @contacts[worker].is_absent(now)
  claim result.size == @plan.workers[worker].slots
  claim every index, slot in result {
    slot.worker == worker and slot.index == index and @is_true_to_jobs(slot, now)
  }

  pace = @contacts[worker].pace()
  room = @plan.workers[worker].slots - @jobs.count(job => job.order.worker == worker)
  stops_in = @contacts[worker].next_stop(now).map(start => start - now)
  free = Slot {
    worker,
    index: 0,
    pace,
    use: :free,
    is_shaky: @contacts[worker].is_shaky(@plan.steady, now),
    stops_in,
    room,
  }

  var own = List.filled_by(@plan.workers[worker].slots, index => Slot { ..free, index })
  for at, job in @jobs {
    invariant every index, slot in own { slot.use == :free or is_taken(worker, index, @jobs) }
    invariant every earlier in 0..at {
      if @jobs[earlier].order.worker == worker {
        own.get(@jobs[earlier].order.slot) is some(slot)
          and slot.use != :free
          and (slot.use == :basic) == @protects(@jobs[earlier], now)
      }
    }

    if job.order.worker != worker { continue }
    edit slot = own[job.order.slot]
    slot.use = job.use(@jobs, @plan, @contacts, now)
    slot.priority = @priority(job.order.piece.quality)
    slot.busy_for = now - job.ordered_at
    slot.free_in = job.time_to_go(@contacts, now)
  }

  own
}

fn Dispatcher.start(edit self, request: Request, slot: Slot, now: Time) -> Order {
  proved require 0 <= slot.worker < @contacts.size and 0 <= request.piece.quality < @sequences.size
  claim are_retold(@sequences, old @sequences)
  claim is_order_for(result, slot, request, now)
  claim any job in @jobs { job.order == result and not job.is_late }
  claim every job in @jobs {
    (old @jobs).has(job) or (job.order == result and job.ordered_at == now and not job.is_late)
  }

  claim every job in old @jobs { @jobs.has(job) or is_in(job.order, slot.worker, slot.index) }

  Slot { worker, index, .. } = slot
  if @jobs.find_where(job => job.order.worker == worker and job.order.slot == index) is some(at) {
    displaced = @jobs.remove(at)
    @note(displaced.order.piece, :displaced(worker), now)
  }

  @last_ticket += 1
  Request { piece, cost, time_left, .. } = request
  order = Order { worker, slot: index, ticket: @last_ticket, piece, deadline: now + time_left }
  finishes_at = Span.exactly(now).plus(slot.pace.time_to_finish(cost))
  @jobs.push(Job { order, ordered_at: now, finishes_at })
  @note(piece, if request.need.has_copy { :duplicated(worker) } else { :sent(worker) }, now)
  order
}
