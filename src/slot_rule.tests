// Checks the slot rule against the orders that were really sent, on every worker of random
// broadcasts, whatever the faults and however many messages are lost.
import ./broadcasts {
  due_at, is_basic, is_faultless, lagging_scenario, paused_scenario, random_scenario,
  scheduled_scenario,
}
import ./messages { PieceId }
import ./witness {
  Belief, Held, Turn, copies_on_time, has_sure_copy, is_in_doubt, is_same_slot, watch,
}

test "a basic piece waits only while each slot that it could use has another's only copy" (
  seed: Int,
) {
  scenario = each(
    random_scenario(seed),
    scheduled_scenario(seed),
    paused_scenario(seed),
    lagging_scenario(seed),
  )
  plan = scenario.plan
  for turn in watch(scenario).turns {
    for piece in turn.wanted.filter(piece => copies_on_time(turn.after, piece) == 0) {
      usable = turn.after.filter(held => turn.could_send(plan, piece, held.order.worker))
      expect usable.all(held => is_basic(plan, held.order.piece) and not held.is_late)
      expect has_no_duplicate(turn, usable)

      for worker, machine in plan.workers {
        if turn.could_send(plan, piece, worker) {
          expect usable.count(held => held.order.worker == worker) == machine.slots
        }
      }
    }
  }
}

// So for a worker with no fault, the rule above holds of what it can really do.
test "no worker holds more than its slots, and one with no fault is known as it is" (seed: Int) {
  scenario = random_scenario(seed)
  for turn in watch(scenario).turns {
    for worker, machine in scenario.plan.workers {
      expect turn.after.count(held => held.order.worker == worker) <= machine.slots
      if is_faultless(scenario, worker) {
        expect turn.workers[worker] == Belief { health: :well, speed: machine.speed, lag: 0 }
      }
    }
  }
}

test "optional work interrupts nothing, and a basic piece never loses its last good copy" (
  seed: Int,
) {
  scenario = each(
    random_scenario(seed),
    scheduled_scenario(seed),
    paused_scenario(seed),
    lagging_scenario(seed),
  )
  plan = scenario.plan
  for turn in watch(scenario).turns {
    for order in turn.orders {
      expect turn.could_send(plan, order.piece, order.worker)
      expect order.deadline == due_at(plan, order.piece)
      expect turn.orders.count(other => is_same_slot(other, order)) == 1
      if is_basic(plan, order.piece) {
        expect turn.wanted.has(order.piece)
        expect copies_on_time(turn.before, order.piece) <= 1 or is_rescued(turn, order.piece)
        expect turn.orders.count(other => other.piece == order.piece) == 1
      } else {
        expect not turn.before.any(held => is_same_slot(held.order, order))
        expect copies_on_time(turn.after, order.piece) == 1
      }
    }

    for piece in turn.wanted {
      if copies_on_time(turn.before, piece) > 0 { expect copies_on_time(turn.after, piece) > 0 }
    }
  }
}

test "a basic piece never loses its last sure copy" (seed: Int) {
  for turn in watch(each(random_scenario(seed), lagging_scenario(seed))).turns {
    for piece in turn.wanted {
      if has_sure_copy(turn.before, piece) { expect has_sure_copy(turn.after, piece) }
    }
  }
}

test "a basic piece stays in doubt only while each slot that would be sure has another's best copy" (
  seed: Int,
) {
  scenario = each(random_scenario(seed), scheduled_scenario(seed), lagging_scenario(seed))
  plan = scenario.plan
  for turn in watch(scenario).turns {
    for piece in turn.wanted.filter(piece => is_in_doubt(turn.after, piece)) {
      sure = List.filled_by(plan.workers.size, worker => worker).filter(worker => {
        trip = turn.workers[worker].round_trip(plan, plan.qualities[piece.quality].cost)
        turn.could_send(plan, piece, worker) and turn.now + trip.high <= due_at(plan, piece)
      })

      usable = turn.after.filter(held => sure.has(held.order.worker))
      expect usable.size == sure.sum(worker => Int(plan.workers[worker].slots))
      expect usable.all(held => is_basic(plan, held.order.piece) and not held.is_late)
      expect has_no_duplicate(turn, usable)
    }
  }
}

// The doubtful copies of a piece that has just got a sure one count as duplicates from the next
// turn.
fn has_no_duplicate(turn: Turn, slots: [Held]) -> Bool {
  pieces = slots
    .filter(held => held.is_sure or not is_rescued(turn, held.order.piece))
    .map(held => held.order.piece)
  Set.of(pieces).size == pieces.size
}

fn is_rescued(turn: Turn, piece: PieceId) -> Bool {
  is_in_doubt(turn.before, piece) and has_sure_copy(turn.after, piece)
}
