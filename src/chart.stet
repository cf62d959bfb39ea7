// Draws the whole broadcast on one time axis: what was published, above the faults that caused it.
import unicode
import ./faults { Condition }
import ./scenario { Scenario, Speed, Time }
import ./sequence { Sequence, Status }
import ./wording

const max_columns = 60
const columns_per_label = 10

pub fn chart(scenario: Scenario, sequences: [Sequence]) -> Text {
  plan = scenario.plan
  width = plan.length.ceil_div(max_columns * 1000) * 1000
  starts = List.filled_by(plan.length.ceil_div(width), column => column * width)

  var rows: List<List<Text>> = [["", axis(starts)]], off_air = ""
  for id, sequence in sequences {
    marks = starts.map(start => {
      pieces_mark(sequence.published_during(start, min(start + width, plan.length)))
    })

    if marks.has("_") { off_air = ", _ off air" }
    rows.push([wording.quality_name(plan, id), marks.join("")])
  }

  rows.push(["", "(█ published, · suspended, X gap{off_air})"])
  rows.push([])

  conditions =
    starts.map(start => faults.conditions(plan.workers, scenario.faults, start, start + width))
  var maintenance = ""
  for id, machine in plan.workers {
    marks = List.filled_by(starts.size, column => {
      is_stopped = machine.maintenance.overlap(starts[column], starts[column] + width)
      if is_stopped { "m" } else { worker_mark(conditions[column][id], machine.speed) }
    })

    if marks.has("m") { maintenance = ", m maintenance" }
    rows.push([machine.name, marks.join("")])
  }

  rows.push(["", "(─ well, X crashed, / cut off, s slow, ~ lagging{maintenance})"])
  unicode.format_table(rows, [])
}

fn axis(starts: [Time]) -> Text {
  labels = starts.chunks(columns_per_label)
    .map(chunk => wording.clock(chunk[0]).pad_end(columns_per_label))
  labels.join("").trim_end()
}

// A column shows the worst that happened in it.
fn pieces_mark(pieces: [Status]) -> Text {
  if pieces.is_empty() { return "_" }
  if pieces.any(status => status is :missing(_)) { return "X" }
  if pieces.any(status => status is :suspended(_)) { "·" } else { "█" }
}

fn worker_mark(condition: Condition, usual_speed: Speed) -> Text {
  if condition.is_down { return "X" }
  if condition.is_cut { return "/" }
  if condition.speed < usual_speed { return "s" }
  if condition.lag > 0 { "~" } else { "─" }
}
