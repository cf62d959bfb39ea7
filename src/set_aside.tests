// Reads the tries back from what was published, and checks which qualities were set aside.
import ./broadcasts { crowded_scenario, recorded_at }
import ./dispatcher { Event }
import ./scenario { Plan, Scenario, Time }
import ./witness { Turn, watch }
import ./wording

const words = "suspended: it published nothing in three tries, with every worker well"

fn is_left_out(event: Event) -> Bool { event.change is :published(:suspended(_)) }

// `stretch` has the publishing of each piece of one try.
fn is_empty_try(plan: Plan, stretch: [Event], turns: [Turn]) -> Bool {
  first = stretch[0].piece
  start = first.number * plan.qualities[first.quality].piece_length
  end = stretch[stretch.size - 1].at
  had_trouble = turns.any(turn => {
    start <= turn.now <= end and turn.workers.any(belief => belief.health != :well)
  })

  not had_trouble and stretch.all(event => {
    :published(:missing(steps)) = event.change else return false
    steps.any(step => step is :no_slot | :displaced(_))
      and steps.all(step => step is :no_slot | :displaced(_) | :sent(_) | :no_time)
  })
}

// When the third empty try in a row had been published, if there was one.
fn third_empty_try(plan: Plan, published: [Event], turns: [Turn]) -> Time? {
  var verdicts = List<Bool>()
  for stretch in published.chunks_by(is_left_out) {
    if is_left_out(stretch[0]) { continue }
    verdicts.push(is_empty_try(plan, stretch, turns))
    if verdicts.last_items(3) == [true, true, true] { return stretch.last()?.at }
  }

  none
}

// Returns how many pieces were left out for a quality that had been set aside.
fn check_tries(scenario: Scenario) -> Int {
  plan = scenario.plan
  turns = watch(scenario).turns
  events = turns.flat_map(turn => turn.events).filter(event => event.change is :published(_))
  var count = 0
  for id in 0..plan.qualities.size {
    published = events.filter(event => event.piece.quality == id)
    set_aside_at = third_empty_try(plan, published, turns)
    for Event { piece, change, .. } in published {
      :published(status) = change else panic("the others were filtered out")
      says_so = wording.explain(plan, status) == words
      if set_aside_at is some(at) and recorded_at(plan, piece) > at {
        expect says_so or status is :suspended(:short(:capacity(_, _, _) | :too_slow))
        count += 1
      } else {
        expect not says_so
      }
    }
  }

  count
}

test "a quality is set aside for good after three empty tries in a row, and never otherwise" (
  seed: Int,
) {
  _ = check_tries(crowded_scenario(seed))
}

test "crowded broadcasts often do set a quality aside" {
  counts = List.filled_by(30, seed => check_tries(crowded_scenario(seed)))
  expect counts.count(count => count > 0) >= 10
}
