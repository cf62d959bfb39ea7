// Checks on random broadcasts that what's said of each piece is true, and that nothing is left out.
import ./broadcasts { random_scenario, scheduled_scenario }
import ./messages { PieceId }
import ./reasons { Step }
import ./scenario { Plan, Scenario }
import ./witness { Held, Turn, copies_on_time, is_same_slot, watch }

// What the messages show to have happened to pieces in this turn, or since the last one.
fn deeds(turn: Turn) -> List<(PieceId, Step)> {
  var found = turn.lost.map(held => (held.order.piece, Step.lost(held.order.worker)))
  found += turn.stopped.map(held => (held.order.piece, Step.stopped(held.order.worker)))
  for order in turn.orders {
    is_second = copies_on_time(turn.before, order.piece) > 0
    found.push(
      (order.piece, if is_second { :duplicated(order.worker) } else { :sent(order.worker) })
    )
    for held in turn.before.filter(held => is_same_slot(held.order, order)) {
      found.push((held.order.piece, :displaced(order.worker)))
    }
  }

  found
}

// Why pieces are held up in this turn. A story only gives each when it's news.
fn setbacks(plan: Plan, turn: Turn) -> List<(PieceId, Step)> {
  var found = turn.before.filter(held => held.is_late).map(held => {
    worker = held.order.worker
    is_silent = turn.workers[worker].health == :silent
    (held.order.piece, if is_silent { Step.went_silent(worker) } else { :ran_late(worker) })
  })

  for event in turn.events {
    piece = event.piece
    if copies_on_time(turn.after, piece) > 0 { continue }
    could_send = List.filled_by(plan.workers.size, worker => turn.could_send(plan, piece, worker))
    found.push((piece, if could_send.has(true) { :no_slot } else { :no_time }))
  }

  found
}

test "each step is borne out by the messages, and each order and loss is told" (seed: Int) {
  scenario = each(random_scenario(seed), scheduled_scenario(seed))
  for turn in watch(scenario).turns {
    told = turn.events.filter_map(event => {
      if event.change is :step(step) { (event.piece, step) } else { none }
    })

    if told.is_empty()
        and turn.orders.is_empty()
        and turn.lost.is_empty()
        and turn.stopped.is_empty() {
      continue
    }

    (done, possible) = (deeds(turn), setbacks(scenario.plan, turn))
    expect told.filter(step => not done.has(step) and not possible.has(step)) == []
    expect done.filter(step => not told.has(step)) == []
  }
}

test "a story has every step in order, and doesn't pass over a late worker or a wait" (seed: Int) {
  var stories = Map<PieceId, List<Step>>()
  for turn in watch(each(random_scenario(seed), scheduled_scenario(seed))).turns {
    for event in turn.events {
      edit story = stories.get_or_insert(event.piece, [])
      if event.change is :step(step) { story.push(step) }
      if event.change is :published(:missing(steps)) { expect steps == story }
    }

    for Held { order, .. } in turn.before.filter(held => held.is_late) {
      blames = [Step.went_silent(order.worker), :ran_late(order.worker)]
      expect stories.get(order.piece) is some(story) and story.any(step => blames.has(step))
    }

    for piece in turn.wanted.filter(piece => copies_on_time(turn.after, piece) == 0) {
      expect stories.get(piece)?.last() is some(:no_slot | :no_time)
    }
  }
}

test "a piece is lost only to a crash, a cut or the network" (seed: Int) {
  scenario = Scenario { ..each(random_scenario(seed), scheduled_scenario(seed)), loss: 0 }
  for turn in watch(scenario).turns {
    for Held { order, sent_at, .. } in turn.lost {
      expect scenario.faults.any(fault => {
        is_meanwhile =
          fault.period.start <= turn.now and (fault.period.end else turn.now) >= sent_at
        fault.worker == order.worker and fault.kind is :crash | :cut and is_meanwhile
      })
    }
  }
}
