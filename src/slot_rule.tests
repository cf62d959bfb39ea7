// Checks the slot rule against the orders that were really sent, on every worker of random
// broadcasts, whatever the faults and however many messages are lost.
import ./broadcasts { due_at, is_basic, paused_scenario, random_scenario, scheduled_scenario }
import ./witness { copies_on_time, is_same_slot, watch }

test "a basic piece waits only while each slot that it could use has another's only copy" (
  seed: Int,
) {
  scenario = each(random_scenario(seed), scheduled_scenario(seed), paused_scenario(seed))
  plan = scenario.plan
  for turn in watch(scenario).turns {
    for piece in turn.wanted.filter(piece => copies_on_time(turn.after, piece) == 0) {
      usable = turn.after.filter(held => turn.could_send(plan, piece, held.order.worker))
      expect usable.all(held => is_basic(plan, held.order.piece) and not held.is_late)
      expect Set.of(usable.map(held => held.order.piece)).size == usable.size

      for worker, machine in plan.workers {
        if turn.could_send(plan, piece, worker) {
          expect usable.count(held => held.order.worker == worker) == machine.slots
        }
      }
    }
  }
}

test "optional work interrupts nothing, and a basic piece never loses its last good copy" (
  seed: Int,
) {
  scenario = each(random_scenario(seed), scheduled_scenario(seed), paused_scenario(seed))
  plan = scenario.plan
  for turn in watch(scenario).turns {
    for order in turn.orders {
      expect turn.could_send(plan, order.piece, order.worker)
      expect order.deadline == due_at(plan, order.piece)
      expect turn.orders.count(other => is_same_slot(other, order)) == 1
      if is_basic(plan, order.piece) {
        expect turn.wanted.has(order.piece) and copies_on_time(turn.before, order.piece) <= 1
      } else {
        expect not turn.before.any(held => is_same_slot(held.order, order))
        expect copies_on_time(turn.after, order.piece) == 1
      }
    }

    for piece in turn.wanted {
      if copies_on_time(turn.before, piece) > 0 { expect copies_on_time(turn.after, piece) > 0 }
    }
  }
}
