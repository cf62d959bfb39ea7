// Reads the tries back from what was published, and checks which qualities were set aside.
import ./broadcasts { crowded_scenario, recorded_at }
import ./dispatcher { Event }
import ./scenario { Plan, QualityId, Scenario }
import ./witness { Turn, watch }
import ./wording

const words = "suspended: it published nothing in three tries, with every worker well"

fn is_left_out(event: Event) -> Bool { event.change is :published(:suspended(_)) }

// `stretch` has the publishing of each piece of one try.
fn is_empty_try(plan: Plan, stretch: [Event], turns: [Turn]) -> Bool {
  first = stretch[0].piece
  start = first.number * plan.qualities[first.quality].piece_length
  end = stretch[stretch.size - 1].at
  had_trouble = turns.any(turn => {
    start <= turn.now <= end and turn.workers.any(belief => belief.health != :well)
  })

  not had_trouble and stretch.all(event => {
    :published(:missing(steps)) = event.change else return false
    steps.any(step => step is :no_slot | :displaced(_))
      and steps.all(step => step is :no_slot | :displaced(_) | :sent(_) | :no_time)
  })
}

fn publishings(id: QualityId, turns: [Turn]) -> List<Event> {
  turns.flat_map(turn => {
    turn.events.filter(event => event.piece.quality == id and event.change is :published(_))
  })
}

// The publishing of the last gap of the third empty try in a row, if there was one.
pub fn final_gap(plan: Plan, id: QualityId, turns: [Turn]) -> Event? {
  published = publishings(id, turns)
  var verdicts = List<Bool>()
  for stretch in published.chunks_by(is_left_out) {
    if is_left_out(stretch[0]) { continue }
    verdicts.push(is_empty_try(plan, stretch, turns))
    if verdicts.last_items(3) == [true, true, true] { return stretch.last() }
  }

  none
}

// Returns how many pieces were left out for a quality that had been set aside.
fn check_tries(scenario: Scenario) -> Int {
  plan = scenario.plan
  turns = watch(scenario).turns
  var count = 0
  for id in 0..plan.qualities.size {
    last_gap = final_gap(plan, id, turns)
    for Event { piece, change, .. } in publishings(id, turns) {
      :published(status) = change else panic("the others were filtered out")
      says_so = wording.explain(plan, status) == words
      if last_gap is some(gap) and recorded_at(plan, piece) > gap.at {
        expect says_so or status is :suspended(:short(:capacity(_, _, _) | :too_slow))
        count += 1
      } else {
        expect not says_so
      }
    }
  }

  count
}

test "a quality is set aside for good after three empty tries in a row, and never otherwise" (
  seed: Int,
) {
  _ = check_tries(crowded_scenario(seed))
}

test "crowded broadcasts often do set a quality aside" {
  counts = List.filled_by(30, seed => check_tries(crowded_scenario(seed)))
  expect counts.count(count => count > 0) >= 10
}
