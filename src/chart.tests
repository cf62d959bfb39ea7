import ./broadcasts { paused_scenario, random_scenario, scheduled_scenario }
import ./parse { parse }
import ./simulation

fn marks_in(line: Str) -> List<Char> { (line.words().last() else "").char_list() }

test "a column hides no gap or suspension, and shows none that wasn't there" (seed: Int) {
  var scenario = each(random_scenario(seed), scheduled_scenario(seed), paused_scenario(seed))
  (length, width) = each((30_000, 1000), (61_000, 2000))
  scenario.plan.length = length
  sequences = simulation.run(scenario, _ => {})
  text = chart(scenario, sequences)
  for id, sequence in sequences {
    var expected = List.filled(length.ceil_div(width), '_')
    for number, status in sequence.published() {
      end = min(sequence.timing.start(number + 1), length)
      for column in sequence.timing.start(number) / width..=(end - 1) / width {
        if expected[column] == '_' { expected[column] = '█' }
        if status is :missing(_) { expected[column] = 'X' }
        if status is :suspended(_) and expected[column] != 'X' { expected[column] = '·' }
      }
    }

    expect marks_in(text.lines()[id + 1]) == expected
  }

  has_mark = text.lines()[1..sequences.size + 1].any(line => line.contains("_"))
  expect text.contains(if has_mark { "X gap, _ off air)" } else { "X gap)" })
}

test "each fault has its own mark on its own worker's row, and the worst one shows" {
  scenario = parse("""
    broadcast length 10s
    channel news deadline 4s
    quality 360p cost 500ms
    worker a
    worker b speed 200%
    lag b by 1s from 1s until 9s
    slow b speed 150% from 2s until 8s
    cut b from 3s until 7s
    crash b from 4.5s until 5.5s
    """)
  text = chart(scenario, simulation.run(scenario, _ => {}))
  expect text.contains("\na          ──────────\nb          ─~s/XX/s~─\n")
}

test "maintenance shows over any fault, and is in the legend only if it shows" {
  (times, marks, legend) = each(
    ("from 3999ms until 5s", "──XmmXX───", "lagging, m maintenance)"),
    ("from 10s", "──XXXXX───", "lagging)"),
  )
  scenario = parse("""
    broadcast length 10s
    channel news deadline 4s
    quality 360p cost 500ms
    worker m
    crash m from 2s until 7s
    maintenance m {times}
    """)
  text = chart(scenario, simulation.run(scenario, _ => {}))
  expect text.contains(" {marks}\n") and text.contains(legend)
}
