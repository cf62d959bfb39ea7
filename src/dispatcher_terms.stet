// The terms in which the dispatcher's rules are claimed. None of this runs.
part of dispatcher

spec fn is_known(order: Order, plan: Plan) -> Bool {
  0 <= order.worker < plan.workers.size and 0 <= order.piece.quality < plan.qualities.size
}

spec fn is_in(order: Order, worker: WorkerId, index: Int) -> Bool {
  order.worker == worker and order.slot == index
}

spec fn are_apart(jobs: [Job]) -> Bool {
  every later in 0..jobs.size {
    every earlier in 0..later {
      jobs[earlier].order.ticket != jobs[later].order.ticket
        and not is_in(jobs[earlier].order, jobs[later].order.worker, jobs[later].order.slot)
    }
  }
}

spec fn is_paused(piece: PieceId, plan: Plan) -> Bool {
  quality = plan.qualities.get(piece.quality) else return false
  channel = plan.channels.get(quality.channel) else return false
  is_in_any(quality.pauses, channel.on_air.start + piece.number * quality.piece_length)
}

spec fn is_wanted(piece: PieceId, sequences: [Sequence], now: Time) -> Bool {
  sequences.get(piece.quality) is some(sequence) and sequence.wants(piece.number, now)
}

spec fn is_ready(piece: PieceId, sequences: [Sequence]) -> Bool {
  sequence = sequences.get(piece.quality) else return false
  sequence.pieces.get(piece.number) is some(:ready(_, _))
}

spec fn has_sure_copy(piece: PieceId, jobs: [Job], contacts: [Contact], now: Time) -> Bool {
  any job in jobs {
    job.order.piece == piece and not job.is_late and is_sure(job, contacts, now)
  }
}

// Its worker isn't silent or stopped, and maintenance won't find it unfinished and still wanted.
spec fn is_safe(order: Order, plan: Plan, contacts: [Contact], now: Time) -> Bool {
  contact = contacts.get(order.worker) else return false
  quality = plan.qualities.get(order.piece.quality) else return false
  not contact.is_absent(now) and contact.is_safe_for(quality.cost, now, now, order.deadline)
}

spec fn is_under_way(piece: PieceId, jobs: [Job]) -> Bool {
  any job in jobs { job.order.piece == piece and not job.is_late }
}

spec fn is_held_by(piece: PieceId, worker: WorkerId, jobs: [Job]) -> Bool {
  any job in jobs { job.order.piece == piece and job.order.worker == worker }
}

// A basic piece that's still wanted, and that nobody is on time with.
spec fn Dispatcher.is_waiting(self, piece: PieceId, now: Time) -> Bool {
  is_basic(piece, @plan) and is_wanted(piece, @sequences, now) and not is_under_way(piece, @jobs)
}

// The worker isn't silent or stopped, and might have the piece back by its deadline. If its
// maintenance comes first, it's sure to have it back by then.
spec fn Dispatcher.could_use(self, piece: PieceId, worker: WorkerId, now: Time) -> Bool {
  contact = @contacts.get(worker) else return false
  sequence = @sequences.get(piece.quality) else return false
  quality = @plan.qualities.get(piece.quality) else return false
  not contact.is_absent(now)
    and contact.has_a_chance(quality.cost, sequence.due_at(piece.number) - now)
    and contact.is_safe_for(quality.cost, now, now, sequence.due_at(piece.number))
}

spec fn Dispatcher.does_basic_work(self, worker: WorkerId, index: Int) -> Bool {
  any job in @jobs {
    is_in(job.order, worker, index) and is_basic(job.order.piece, @plan) and not job.is_late
  }
}

// Wherever a waiting basic piece could go, every slot holds a basic piece that's on time. The
// workers that had the waiting piece among `earlier` don't count.
spec fn Dispatcher.leaves_no_slot_to_spare(self, earlier: [Job], now: Time) -> Bool {
  every piece: PieceId {
    every worker, machine in @plan.workers {
      if @is_waiting(piece, now)
          and @could_use(piece, worker, now)
          and not is_held_by(piece, worker, earlier) {
        every index in 0..machine.slots { @does_basic_work(worker, index) }
      }
    }
  }
}

// Each quality that was held back until some time, up to `latest`, still is.
spec fn keep_holding_back(after: [Sequence], before: [Sequence], latest: Int) -> Bool {
  after.size == before.size and every id, sequence in after {
    every until: Int {
      if until <= latest and before[id].is_held_until(until) {
        sequence.has_held_back(before[id], until)
      }
    }
  }
}

// Each quality that was set aside is held back until any time up to `latest`.
spec fn hold_back_released(after: [Sequence], before: [Sequence], latest: Int) -> Bool {
  after.size == before.size and every id, sequence in after {
    every until: Int {
      if until <= latest and before[id].is_set_aside() { sequence.has_held_back(before[id], until) }
    }
  }
}
