// What the dispatcher's helpers promise each other, and why the slot rule follows from that.
part of dispatcher

spec fn are_distinct(slots: [Slot]) -> Bool {
  every later in 0..slots.size {
    every earlier in 0..later {
      slots[earlier].worker != slots[later].worker or slots[earlier].index != slots[later].index
    }
  }
}

spec fn Dispatcher.protects(self, job: Job, now: Time) -> Bool {
  is_protected(job, @jobs, @plan, @contacts, now)
}

// The request says nothing false of its piece.
spec fn Dispatcher.is_faithful(self, request: Request, now: Time) -> Bool {
  piece = request.piece
  sequence = @sequences.get(piece.quality) else return false
  quality = @plan.qualities.get(piece.quality) else return false
  (request.need == :optional) == not quality.is_basic
    and not is_paused(piece, @plan)
    and request.cost == quality.cost
    and now + request.time_left == sequence.due_at(piece.number)
    and every worker in request.holders { is_held_by(piece, worker, @jobs) }
}

// The slot says nothing false of its worker, or of the job that's in it.
spec fn Dispatcher.is_true_to_jobs(self, slot: Slot, now: Time) -> Bool {
  contact = @contacts.get(slot.worker) else return false
  contact.goes_at(slot.pace)
    and not contact.is_absent(now)
    and contact.is_next_stop(now, slot.stops_in.map(wait => now + wait))
    and every job in @jobs {
      if is_in(job.order, slot.worker, slot.index) {
        slot.use != :free and (slot.use == :basic) == @protects(job, now)
      }
    }
    and (slot.use == :free or any job in @jobs { is_in(job.order, slot.worker, slot.index) })
}

spec fn are_retold(after: [Sequence], before: [Sequence]) -> Bool {
  after.size == before.size and every id, sequence in after { sequence.is_retold(before[id]) }
}

// The jobs are those that were kept, and one that's on time for each new order.
spec fn are_accounted_for(after: [Job], before: [Job], orders: [Order], now: Time) -> Bool {
  every job in after {
    before.has(job) or (orders.has(job.order) and job.ordered_at == now and not job.is_late)
  }
    and every order in orders {
      any job in after { job.order == order }
    }
}

spec fn is_taken(worker: WorkerId, index: Int, jobs: [Job]) -> Bool {
  any job in jobs { is_in(job.order, worker, index) }
}

spec fn is_running(piece: PieceId, slot: Slot, jobs: [Job]) -> Bool {
  any job in jobs {
    is_in(job.order, slot.worker, slot.index) and job.order.piece == piece and not job.is_late
  }
}

spec fn is_order_for(order: Order, slot: Slot, grant: Request?, now: Time) -> Bool {
  request = grant else return false
  is_in(order, slot.worker, slot.index)
    and order.piece == request.piece
    and order.deadline == now + request.time_left
}

spec fn is_granted(order: Order, slots: [Slot], grants: [Request?]) -> Bool {
  any at, slot in slots {
    is_in(order, slot.worker, slot.index) and grants.get(at) is some(some(_))
  }
}

// Each of the worker's slots is there, unless the worker is silent or stopped.
spec fn Dispatcher.is_listed(self, worker: WorkerId, slots: [Slot], now: Time) -> Bool {
  contact = @contacts.get(worker) else return false
  machine = @plan.workers.get(worker) else return false
  contact.is_absent(now) or every index in 0..machine.slots {
    any slot in slots { slot.worker == worker and slot.index == index }
  }
}

// Each waiting basic piece has a request.
spec fn Dispatcher.are_complete(self, requests: [Request], now: Time) -> Bool {
  every id in 0..@sequences.size { @are_complete_for(id, requests, now) }
}

spec fn Dispatcher.are_complete_for(self, id: QualityId, requests: [Request], now: Time) -> Bool {
  sequence = @sequences.get(id) else return true
  every number in 0..sequence.pieces.size {
    @is_asked_for(PieceId { quality: id, number }, requests, now)
  }
}

spec fn Dispatcher.is_asked_for(self, piece: PieceId, requests: [Request], now: Time) -> Bool {
  not @is_waiting(piece, now)
    or any request in requests { request.piece == piece and request.need == :basic }
}

// Each granted slot has its new job, and the other slots have kept theirs.
spec fn are_carried_out(grants: [Request?], slots: [Slot], after: [Job], before: [Job]) -> Bool {
  grants.size == slots.size
    and every at, grant in grants {
      if grant is some(request) { is_running(request.piece, slots[at], after) }
    }
    and every job in before { after.has(job) or is_granted(job.order, slots, grants) }
}

// A basic piece that had a copy on time still has one.
spec fn keeps_basic_pieces(after: [Job], before: [Job], plan: Plan) -> Bool {
  every job in before {
    if is_basic(job.order.piece, plan) and not job.is_late { is_under_way(job.order.piece, after) }
  }
}

// And one that had a sure copy still has one.
spec fn keeps_sure_copies(
  after: [Job],
  before: [Job],
  plan: Plan,
  contacts: [Contact],
  now: Time,
) -> Bool {
  every job in before {
    if is_basic(job.order.piece, plan) and not job.is_late and is_sure(job, contacts, now) {
      has_sure_copy(job.order.piece, after, contacts, now)
    }
  }
}

proof fn gives_safe_orders(
  before: Dispatcher,
  slots: [Slot],
  grants: [Request?],
  orders: [Order],
  now: Time,
) {
  require grants.size == slots.size
  require every at, slot in slots {
    before.is_true_to_jobs(slot, now)
      and if grants[at] is some(request) {
        before.is_faithful(request, now) and is_clear_of_maintenance(request, slot)
      }
  }

  require every order in orders {
    any at, slot in slots { is_order_for(order, slot, grants[at], now) }
  }

  claim every order in orders { is_safe(order, before.plan, before.contacts, now) }
}

proof fn has_best_copy(dispatcher: Dispatcher, job: Job, now: Time) {
  require dispatcher.jobs.has(job)
    and is_basic(job.order.piece, dispatcher.plan)
    and not job.is_late
  claim any best in dispatcher.jobs {
    best.order.piece == job.order.piece and dispatcher.protects(best, now)
  }

  copies =
    dispatcher.jobs.filter(other => other.order.piece == job.order.piece and not other.is_late)
  best = copies.min_by(
    other => (
      is_overdue(other, dispatcher.contacts, now),
      is_doubtful(other, dispatcher.contacts, now),
      other.order.ticket,
    )
  )
  prove best is some(found) and dispatcher.jobs.has(found) and dispatcher.protects(found, now)
}

proof fn keeps_best_copies(
  before: Dispatcher,
  slots: [Slot],
  grants: [Request?],
  after: [Job],
  now: Time,
) {
  require are_carried_out(grants, slots, after, before.jobs)
  require every slot in slots { before.is_true_to_jobs(slot, now) }
  require every at, slot in slots { grants[at] is none or slot.use != :basic }
  claim keeps_basic_pieces(after, before.jobs, before.plan)
  claim keeps_sure_copies(after, before.jobs, before.plan, before.contacts, now)

  // A protected copy's slot is never granted, and each piece that's under way has such a copy.
  prove every job in before.jobs {
    if before.protects(job, now) { after.has(job) }
  }

  prove every job in before.jobs {
    if is_basic(job.order.piece, before.plan) and not job.is_late {
      is_under_way(job.order.piece, after)
        and if is_sure(job, before.contacts, now) {
          has_sure_copy(job.order.piece, after, before.contacts, now)
        }
    }
  } by {
    has_best_copy(before, job, now)
  }
}

proof fn serves_basic_pieces(
  before: Dispatcher,
  slots: [Slot],
  requests: [Request],
  grants: [Request?],
  after: Dispatcher,
  now: Time,
) {
  require after.plan == before.plan and after.contacts == before.contacts
  require are_retold(after.sequences, before.sequences) and are_distinct(slots)
  require are_carried_out(grants, slots, after.jobs, before.jobs)
  require keeps_basic_pieces(after.jobs, before.jobs, before.plan)
  require before.are_complete(requests, now)
  require every request in requests { before.is_faithful(request, now) }
  require every slot in slots { before.is_true_to_jobs(slot, now) }
  require every worker in 0..before.plan.workers.size { before.is_listed(worker, slots, now) }
  require every grant in grants {
    if grant is some(request) { requests.has(request) }
  }

  require every request in requests {
    if request.need == :basic { is_treated_fairly(request, slots, grants) }
  }

  claim after.leaves_no_slot_to_spare(before.jobs, now)

  prove every at, slot in slots {
    if use_after(slot, grants[at]) == :basic { after.does_basic_work(slot.worker, slot.index) }
  }

  // A piece that's waiting now was waiting before, so it asked for a slot and got none.
  prove every piece: PieceId {
    if after.is_waiting(piece, now) { before.is_waiting(piece, now) }
  }

  prove every piece: PieceId {
    if after.is_waiting(piece, now) {
      any request in requests {
        request.piece == piece and request.need == :basic and not grants.has(request)
      }
    }
  }

  prove every request in requests {
    every slot in slots {
      if after.could_use(request.piece, slot.worker, now)
          and not is_held_by(request.piece, slot.worker, before.jobs) {
        has_a_chance(request, slot)
      }
    }
  }
}
