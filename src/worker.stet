// The rules that each encoding worker follows.
import ./messages { Order, Progress, Report, Ticket, report_interval }
import ./scenario { SlotCount, Speed, Time, WorkerId }

// Work is counted in hundredths of a millisecond of cost, so a millisecond does `speed` of it.
data Task { order: Order, work_left: Int }

data Slot { newest_ticket: Ticket = 0, task: Task? = none }

pub type Worker {
  id: WorkerId,
  slots: List<Slot>,
  finished: List<Order> = [],
  next_report_at: Time = 0,
}

pub fn Worker.new(id: WorkerId, slot_count: SlotCount) -> Worker {
  Worker { id, slots: List.filled(slot_count, Slot {}) }
}

// `cost` stands in for the video: it's how long this piece really takes at a speed of 100%.
pub fn Worker.obey(edit self, order: Order, cost: Int) {
  require 0 <= order.slot < @slots.size

  // A delayed or repeated order changes nothing, and a new one starts at once.
  claim if order.ticket <= (old @slots)[order.slot].newest_ticket {
    identical(self, old self)
  } else {
    @slots[order.slot].newest_ticket == order.ticket and @slots[order.slot].task?.order == order
  }

  if order.ticket <= @slots[order.slot].newest_ticket { return }
  @slots[order.slot] = Slot {
    newest_ticket: order.ticket,
    task: Task { order, work_left: cost * 100 },
  }
}

// Works for the `elapsed` milliseconds before `now`, and returns a report if one is due.
pub fn Worker.work(edit self, now: Time, elapsed: Int, speed: Speed) -> Report? {
  for edit slot in @slots {
    edit task = slot.task else continue
    task.work_left -= elapsed * speed
    if task.work_left <= 0 {
      @finished.push(task.order)
      slot.task = none
      @next_report_at = now
    }
  }

  if now < @next_report_at { return none }
  @next_report_at = now + report_interval
  @finished.retain(order => now <= order.deadline)
  Report {
    worker: @id,
    sent_at: now,
    speed,
    running: @slots.filter_map(slot => slot.task.map(task => task.progress(now, speed))),
    finished: @finished.map(order => order.piece),
  }
}

fn Task.progress(self, now: Time, speed: Speed) -> Progress {
  Progress { ticket: @order.ticket, finishes_at: now + @work_left.ceil_div(speed) }
}
