// Reads the tries back from what was published, and checks which qualities were set aside.
import ./broadcasts { crowded_scenario, outcome, recorded_at, starts_at }
import ./dispatcher { Event }
import ./scenario { Plan, QualityId, Scenario }
import ./witness { Turn, watch }
import ./wording

const words = "suspended: it published nothing in three tries, with every worker well"

fn is_left_out(event: Event) -> Bool { event.change is :published(:suspended(_)) }

// `stretch` has the publishing of each piece of one try.
fn is_empty_try(plan: Plan, stretch: [Event], turns: [Turn]) -> Bool {
  first = stretch[0].piece
  start = starts_at(plan, first.quality, first.number)
  end = stretch[stretch.size - 1].at
  had_trouble = turns.any(turn => {
    start <= turn.now <= end and turn.workers.any(belief => belief.outlook() != :well)
  })

  not had_trouble and stretch.all(event => {
    :published(:missing(steps)) = event.change else return false
    steps.any(step => step is :no_slot | :displaced(_))
      and steps.all(step => step is :no_slot | :displaced(_) | :sent(_) | :no_time)
  })
}

fn publishings(id: QualityId, turns: [Turn]) -> List<Event> {
  turns.flat_map(turn => {
    turn.events.filter(event => event.piece.quality == id and event.change is :published(_))
  })
}

// `last` is the publishing of its last piece.
pub data Try { last: Event, is_empty: Bool }

pub fn tries_of(plan: Plan, id: QualityId, turns: [Turn]) -> List<Try> {
  published = publishings(id, turns)
  var tries = List<Try>()
  for stretch in published.chunks_by(is_left_out) {
    if is_left_out(stretch[0]) { continue }
    tries.push(Try {
      last: stretch[stretch.size - 1],
      is_empty: is_empty_try(plan, stretch, turns),
    })
  }

  tries
}

// The publishing of the last gap of the third empty try in a row, if there was one.
fn final_gap(plan: Plan, id: QualityId, turns: [Turn]) -> Event? {
  var verdicts = List<Bool>()
  for Try { last, is_empty } in tries_of(plan, id, turns) {
    verdicts.push(is_empty)
    if verdicts.last_items(3) == [true, true, true] { return last }
  }

  none
}

// Returns how many pieces were left out for a quality that had been set aside.
fn check_tries(scenario: Scenario) -> Int {
  plan = scenario.plan
  turns = watch(scenario).turns
  var count = 0
  for id in 0..plan.qualities.size {
    last_gap = final_gap(plan, id, turns)
    for Event { piece, change, .. } in publishings(id, turns) {
      :published(status) = change else panic("the others were filtered out")
      says_so = wording.explain(plan, piece, status) == words
      if last_gap is some(gap) and recorded_at(plan, piece) > gap.at {
        expect says_so or status is :suspended(:short(:capacity(_, _, _) | :too_slow))
        count += 1
      } else {
        expect not says_so
      }
    }
  }

  count
}

test "while no channel ends, a quality is set aside just from its third empty try in a row" (
  seed: Int,
) {
  _ = check_tries(crowded_scenario(seed))
}

test "crowded broadcasts often do set a quality aside" {
  counts = List.filled_by(30, seed => check_tries(crowded_scenario(seed)))
  expect counts.count(count => count > 0) >= 10
}

// Each try has two gaps. The first is published by 7.05s, and the second starts at 16s.
test "a fault between tries excuses none, but another worker's during one still does" {
  (later_fault, tries) = each(("", 3), ("slow b speed 95% from 16.3s until 17.3s", 5))
  marks = outcome("""
    broadcast length 4m
    network delay 20ms
    channel news deadline 3s
    quality 360p cost 1.6s
    quality 720p cost 1.5s
    worker a
    worker b
    slow a speed 95% from 8.3s until 9.3s
    {later_fault}
    """)[1]
  expect marks.count("XX") == tries
}

// The third try's last gap is published at 33.05s, and by then 720p has returned with piece #15.
test "a quality that has already returned is set aside too, and its gaps cost no other quality" {
  sequences = outcome("""
    broadcast length 40s steady 300ms
    network delay 20ms
    channel news deadline 5s
    quality 360p cost 100ms
    quality 720p cost 2100ms
    quality 1080p cost 600ms
    channel kids deadline 8s
    quality 360p cost 100ms
    worker a
    worker b
    """)
  expect sequences[1] == "XXXX.XXXX.XXXX.X...."
  expect sequences[2].ends_with(".#####")
}

// The 720p of news is set aside at 49.05s, so capacity has been steady for the other by 59.05s.
test "a quality that gets the room waits for steady capacity and a shared boundary" {
  (piece, returns_at) = each(("2s", 60), ("8s", 64))
  marks = outcome("""
    broadcast length 70s
    network delay 20ms
    channel news deadline 3s
    quality 360p cost 1.6s
    quality 720p cost 1.5s
    channel kids priority 2 deadline 3s
    quality 360p cost 10ms piece {piece}
    quality 720p cost 250ms
    worker a
    worker b
    """)[3]
  expect marks == ".".repeat(returns_at / 2).pad_end(35, '#')
}

// With sport on air, the tries of `high` are #0, #3 and #7, and the third ends at 35.1s.
fn beside_sport(sport_times: Str, others: Str = "") -> Text {
  outcome("""
    broadcast length 80s steady 4s
    network delay 20ms
    channel news deadline 3s
    quality low cost 800ms
    quality high cost 2.3s piece 4s
    channel sport deadline 3s {sport_times}
    quality low cost 800ms
    worker a
    worker b
    {others}
    """)[1]
}

// Sport stops counting at 39s. The doubled wait would have lasted until 51.1s.
test "a quality that was set aside waits just `steady`, even if its wait had doubled" {
  expect beside_sport("until 36s") == "X..X...X...#########"
}

// The only piece of `brief` is due 3s after its start, and is in nobody's way.
test "any channel that stops counting resets the count, and the wait is from its last deadline" {
  (start, marks) = each(
    ("20s", "X..X...X.....X......"),
    ("53s", "X..X...X.......X...."),
    ("53001ms", "X..X...X........X..."),
  )
  until = if start == "20s" { "21s" } else { "54s" }
  brief = "channel brief deadline 1.5s from {start} until {until} piece 1.5s\nquality low cost 1ms"
  expect beside_sport("", brief) == marks
}

// The first try's gap is published at 7.05s. Worker c is too slow to be of any use.
test "a try isn't empty if it meets maintenance or its notice" {
  (times, tries) =
    each(("from 1s until 2s", 4), ("from 10.05s until 11s", 4), ("from 10.06s until 11s", 3))
  expect beside_sport("", "worker c speed 1%\nmaintenance c {times}").count("X") == tries
}

// The first gap is published at 7.05s, before the next piece has been recorded.
test "a pause ends a try if it leaves out a piece" {
  (times, tries) = each(("from 4s until 8s", 3), ("from 5s until 8s", 4))
  expect beside_sport("", "pause news quality high {times}").count("X") == tries
}

test "a pause neither resets the count nor brings back a quality that's set aside" {
  times = each("from 20s until 24s", "from 40s until 60s")
  expect beside_sport("", "pause news quality high {times}") == "X..X...X............"
}
