import ./parse { parse }

// Each quality's published sequence, with a character for each piece.
fn outcome(text: Str) -> List<Text> {
  run(parse(text), _ => {}).map(sequence => {
    marks = sequence.published().map(status => match status {
      :ready(_, _) => "#"
      :missing(_) => "X"
      :suspended(_) => "."
    })

    marks.join("")
  })
}

const news = "broadcast length 20s\nchannel news deadline 3s\nquality 360p cost 500ms\n"

test "every piece is published when nothing goes wrong" {
  expect outcome("{news}quality 720p cost 1s..2s piece 4s\nworker a slots 2")
    == ["##########", "#####"]
}

test "a second worker covers for any fault of the first" {
  fault = each("crash a", "cut a", "slow a speed 5%", "lag a by 5s")
  expect outcome("{news}worker a\nworker b\n{fault} from 4.2s") == ["##########"]
}

test "an outage of the only worker costs just the pieces that it couldn't make up" {
  expect outcome("{news}worker a\n{each("crash", "cut")} a from 5s until 11s") == ["##XX######"]
}

test "a cut worker delivers what it finished meanwhile, but a crashed one has lost it" {
  expect outcome("{news}worker a\ncut a from 2.2s until 4.6s") == ["##########"]
  expect outcome("{news}worker a\ncrash a from 2.2s until 4.6s") == ["X#########"]
}

test "a worker whose reports lag is still used if they can be in time" {
  expect outcome("{news}worker a slots 2\nlag a by 1.5s from 0s") == ["##########"]
}

test "lost and repeated messages are made up for" {
  expect outcome("{news}worker a\nnetwork delay 0s..200ms loss 10% repeat 50%") == ["##########"]
}

test "the broadcast ends even if no message ever arrives" {
  expect outcome("{news}worker a\nnetwork loss 100%") == ["XXXXXXXXXX"]
}

test "duplicates hide a crash even when the deadline is too near to notice it" {
  tight = news.replace("deadline 3s", "deadline 900ms")
  expect outcome("{tight}worker a\nworker b\ncrash a from {3900 + 100 * each(0..8)}ms")
    == ["##########"]
}
