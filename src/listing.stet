// Lists each channel's published sequences, with the reason for every piece that isn't there.
import unicode
import ./messages { PieceId }
import ./scenario { Plan, QualityId }
import ./sequence { Sequence }
import ./timing { Timing }
import ./wording { clock }

// Consecutive pieces that have the same explanation.
data Run { first: Int, last: Int, explanation: Text }

pub fn listing(plan: Plan, sequences: [Sequence]) -> Text {
  var text = ""
  for id, quality in plan.qualities {
    if quality.is_basic {
      channel = plan.channels[quality.channel]
      if id > 0 { text.add("\n") }
      text.add("{channel.name} (priority {channel.priority})\n")
    }

    pieces = sequences[id].published()
    ready = pieces.count(status => status is :ready(_, _))
    role = if quality.is_basic { "basic" } else { "optional" }
    text.add("  {quality.name} ({role}): {ready} of {pieces.size} published\n")
    rows = runs(plan, id, sequences[id]).map(run => run.cells(sequences[id].timing))
    for line in unicode.format_table(rows, []).lines() { text.add("    {line}\n") }
  }

  text
}

fn runs(plan: Plan, quality: QualityId, sequence: Sequence) -> List<Run> {
  var found = List<Run>()
  for number, status in sequence.published() {
    explanation = wording.explain(plan, PieceId { quality, number }, status)
    if edit found.last() is some(run) and run.explanation == explanation {
      run.last = number
    } else {
      found.push(Run { first: number, last: number, explanation })
    }
  }

  found
}

fn Run.cells(self, timing: Timing) -> List<Text> {
  numbers = if @first == @last { "#{@first}" } else { "#{@first}-{@last}" }
  [numbers, "{clock(timing.start(@first))}-{clock(timing.recording_end(@last))}", @explanation]
}
