// The terms in which the rules for jobs are claimed. None of this runs. A term has the name of the
// method or the prospect that it checks.
part of jobs

pub spec fn is_basic(piece: PieceId, plan: Plan) -> Bool {
  plan.qualities.get(piece.quality) is some(quality) and quality.is_basic
}

// Its worker is silent, or by the latest news can't have it back by its deadline.
pub spec fn is_hopeless(job: Job, contacts: [Contact], now: Time) -> Bool {
  contact = contacts.get(job.order.worker) else return true
  contact.is_silent(now) or job.finishes_at.low + contact.quickest_report() > job.order.deadline
}

// By the latest news it will be back by its deadline even with the worst of luck, and isn't
// overdue.
pub spec fn is_sure(job: Job, contacts: [Contact], now: Time) -> Bool {
  contact = contacts.get(job.order.worker) else return false
  now <= job.finishes_at.high + contact.slowest_report() <= job.order.deadline
}

pub spec fn is_doubtful(job: Job, contacts: [Contact], now: Time) -> Bool {
  contact = contacts.get(job.order.worker) else return false
  job.finishes_at.high + contact.slowest_report() > job.order.deadline
    and not is_overdue(job, contacts, now)
}

pub spec fn is_overdue(job: Job, contacts: [Contact], now: Time) -> Bool {
  contact = contacts.get(job.order.worker) else return true
  now > job.finishes_at.high + contact.slowest_report()
}

// Its worker's maintenance has started since it was ordered, and before its deadline.
pub spec fn was_stopped(job: Job, contacts: [Contact], now: Time) -> Bool {
  contact = contacts.get(job.order.worker) else return false
  contact.stops_between(job.ordered_at, min(now + 1, job.order.deadline))
}

// There are other workers that take work, but none of them would be sure to be in time if it
// got the piece a turn after this job should have been back, or could be sent it then.
spec fn has_no_second_try(job: Job, plan: Plan, contacts: [Contact], now: Time) -> Bool {
  own = contacts.get(job.order.worker) else return false
  quality = plan.qualities.get(job.order.piece.quality) else return false
  retry_at = job.finishes_at.high + own.slowest_report() + 50
  any worker, contact in contacts { worker != job.order.worker and not contact.is_absent(now) }
    and every worker, contact in contacts {
      worker == job.order.worker
        or contact.is_absent(now)
        or not contact.is_sure(quality.cost, job.order.deadline - retry_at)
        or not contact.is_safe_for(quality.cost, now, retry_at, job.order.deadline)
    }
}

spec fn is_better(job: Job, other: Job, contacts: [Contact], now: Time) -> Bool {
  if is_overdue(job, contacts, now) != is_overdue(other, contacts, now) {
    is_overdue(other, contacts, now)
  } else if is_doubtful(job, contacts, now) != is_doubtful(other, contacts, now) {
    is_doubtful(other, contacts, now)
  } else {
    job.order.ticket < other.order.ticket
  }
}

// The best of a basic piece's copies that are on time.
pub spec fn is_protected(
  job: Job,
  all_jobs: [Job],
  plan: Plan,
  contacts: [Contact],
  now: Time,
) -> Bool {
  is_basic(job.order.piece, plan) and not job.is_late and every other in all_jobs {
    if other.order.piece == job.order.piece and not other.is_late {
      not is_better(other, job, contacts, now)
    }
  }
}

spec fn have_distinct_tickets(all_jobs: [Job]) -> Bool {
  every later in 0..all_jobs.size {
    every earlier in 0..later {
      all_jobs[earlier].order.ticket != all_jobs[later].order.ticket
    }
  }
}
