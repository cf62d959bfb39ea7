import ./broadcasts { paused_scenario, random_scenario, scheduled_scenario, starts_at }
import ./simulation

// Reads a listing back, as the words for each piece of each quality.
fn read_back(plan: Plan, text: Str) -> List<List<Text>> {
  var qualities = List<List<Text>>()
  for line in text.lines() {
    if line.starts_with("    #") {
      [numbers, times, ..] = line.words().list() else panic("a row has three cells")
      (first, last) = numbers.trim_prefix("#").cut('-')
      until = ((last else first).to_int() else panic("a row begins with numbers")) + 1
      id = qualities.size - 1
      edit pieces = qualities[id]
      expect first.to_int() == pieces.size and pieces.size < until
      expect times
        == "{clock(starts_at(plan, id, pieces.size))}-{clock(starts_at(plan, id, until))}"
      pieces.grow_to(until, (line.cut_text(times).1 else "").trim())
    } else if line.starts_with("  ") {
      qualities.push([])
    }
  }

  qualities
}

test "every piece is listed once, in order, with its own explanation" (seed: Int) {
  scenario = each(random_scenario(seed), scheduled_scenario(seed), paused_scenario(seed))
  plan = scenario.plan
  sequences = simulation.run(scenario, _ => {})
  expected = List.filled_by(sequences.size, quality => {
    pieces = sequences[quality].published()
    List.filled_by(pieces.size, number => {
      wording.explain(plan, PieceId { quality, number }, pieces[number])
    })
  })

  expect read_back(plan, listing(plan, sequences)) == expected
}

test "each quality is listed under its own channel, with its count" (seed: Int) {
  scenario = random_scenario(seed)
  plan = scenario.plan
  text = listing(plan, simulation.run(scenario, _ => {}))
  pieces = read_back(plan, text)

  var headings = List<Text>()
  for at, channel in plan.channels {
    if at > 0 { headings.push("") }
    headings.push("{channel.name} (priority {channel.priority})")
    for id, quality in plan.qualities {
      if quality.channel != at { continue }
      role = if quality.name == "q1" { "basic" } else { "optional" }
      count = pieces[id].count(words => words == "published")
      headings.push("  {quality.name} ({role}): {count} of {pieces[id].size} published")
    }
  }

  expect text.lines().filter(line => not line.starts_with("    #")).join("\n")
    == headings.join("\n")
}
