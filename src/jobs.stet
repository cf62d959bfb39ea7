// A piece's copies: how good each of them is, and whether the piece wants another.
part job_terms

import ./contact { Contact }
import ./messages { Order, PieceId }
import ./pace { turn_interval }
import ./reasons { Step }
import ./scenario { Plan, Quality, Span, Time }
import ./slots { Need, Use }

// A copy of a piece that a worker is believed to be working on. A late job keeps its slot until a
// basic piece needs it, since a worker that's silent or slow may still deliver.
pub data Job { order: Order, ordered_at: Time, finishes_at: Span, is_late: Bool = false }

fn Job.expected_back(self, contacts: [Contact]) -> Span {
  @finishes_at.plus(contacts[@order.worker].pace().report_delay)
}

// How long it should still hold its slot, on average.
pub fn Job.time_to_go(self, contacts: [Contact], now: Time) -> Int {
  max(min(@expected_back(contacts).middle(), @order.deadline) - now, 0)
}

// Whether maintenance has started since the order, and before its deadline. A brief one may already
// be over.
pub fn Job.was_stopped(self, contacts: [Contact], now: Time) -> Bool {
  claim result == was_stopped(self, contacts, now)

  start = contacts[@order.worker].next_stop(@ordered_at) else return false
  start <= now and start < @order.deadline
}

pub fn Job.why_late(self, contacts: [Contact], now: Time) -> Step? {
  claim (result is not none) == is_hopeless(self, contacts, now)

  worker = @order.worker
  if contacts[worker].health(now) == :silent { return :went_silent(worker) }
  if @expected_back(contacts).low > @order.deadline { :ran_late(worker) } else { none }
}

// How good a copy that isn't late is, from the best.
type Prospect =
  | sure
  | doubtful  // It has a chance, but would be late with bad luck.
  | overdue   // It should have been back by now, even with bad luck.

fn Job.prospect(self, contacts: [Contact], now: Time) -> Prospect {
  claim (result == :sure) == is_sure(self, contacts, now)
  claim (result == :doubtful) == is_doubtful(self, contacts, now)
  claim (result == :overdue) == is_overdue(self, contacts, now)

  latest = @expected_back(contacts).high
  if latest < now { :overdue } else if latest > @order.deadline { :doubtful } else { :sure }
}

// The oldest of those that have the best prospect.
fn best_of(copies: [Job], contacts: [Contact], now: Time) -> Job? {
  copies.min_by(job => (Int(job.prospect(contacts, now)), job.order.ticket))
}

// What its slot is used for. Of a basic piece's copies, just the best is protected.
pub fn Job.use(self, all_jobs: [Job], plan: Plan, contacts: [Contact], now: Time) -> Use {
  proved require all_jobs.has(self) and have_distinct_tickets(all_jobs)
  claim result != :free and (result == :basic) == is_protected(self, all_jobs, plan, contacts, now)

  if @is_late { return :late }
  if not plan.qualities[@order.piece.quality].is_basic { return :optional }
  on_time = all_jobs.filter(other => other.order.piece == @order.piece and not other.is_late)
  if best_of(on_time, contacts, now)?.order == @order { :basic } else { :duplicate }
}

// Returns why a missing piece that has these copies wants another slot, if it does.
pub fn need_of(
  quality: Quality,
  copies: [Job],
  plan: Plan,
  contacts: [Contact],
  now: Time,
) -> Need? {
  claim (result == :basic) == (quality.is_basic and every job in copies { job.is_late })
  claim if result is some(need) { (need == :optional) == not quality.is_basic }

  // A basic piece's only copy on time asks for a duplicate if nobody could make a second try.
  claim if quality.is_basic and copies.filter(job => not job.is_late) is [only] {
    if has_no_second_try(only, plan, contacts, now) {
      result is some(:duplicate | :sure_copy_or_duplicate)
    }
  }

  on_time = copies.filter(job => not job.is_late)
  if not quality.is_basic {
    return if on_time.is_empty() { :optional } else { none }
  }

  best = best_of(on_time, contacts, now) else return :basic
  prospect = best.prospect(contacts, now)
  is_risky = on_time.size == 1
    and (prospect == :overdue
      or contacts[best.order.worker].is_shaky(plan.steady, now)
      or best.has_no_second_try(plan, contacts, now))

  // A doubtful copy mustn't keep its piece from one that's sure to be in time.
  if prospect == :doubtful {
    return if is_risky { :sure_copy_or_duplicate } else { :sure_copy }
  }

  if is_risky { :duplicate } else { none }
}

// If the job's worker fails, it's another that has to make the second try. With no other, there's
// nowhere for a duplicate to go.
fn Job.has_no_second_try(self, plan: Plan, contacts: [Contact], now: Time) -> Bool {
  claim result == has_no_second_try(self, plan, contacts, now)

  cost = plan.qualities[@order.piece.quality].cost
  deadline = @order.deadline
  retry_at = @expected_back(contacts).high + turn_interval
  var has_others = false
  for worker, contact in contacts {
    invariant has_others == any other in 0..worker {
      other != @order.worker and not contacts[other].is_absent(now)
    }

    if worker == @order.worker or not contact.takes_work(now) { continue }
    time_left = min(contact.next_stop(now) else deadline, deadline) - retry_at
    has_time = contact.pace().turnaround(cost).high <= time_left
    prove has_time == contact.is_sure(cost, time_left)
    if has_time { return false }
    has_others = true
  }

  has_others
}
