// Examples of whole runs in which pieces compete for slots.
import ./broadcasts { news, outcome }

test "when even the basic qualities don't fit, priority counts for more than deadline" {
  relaxed = news.replace("deadline 3s", "deadline 4s")
  kids = "channel kids priority 2 deadline 2s\nquality 360p cost 450ms piece 500ms"
  sequences = outcome("{relaxed}{kids}\nworker a\n{each("", "lag a by 1.2s from 0s")}")
  expect sequences[0] == "##########" and sequences[1].contains("X")
}

// Worker a can carry one channel. The slots of b add up to more, but each is too slow.
test "slots that are too slow to finish anything don't hide an overload" {
  sequences = outcome("""
    broadcast length 30s
    channel news priority 1 deadline 4s
    quality 360p cost 1.5s
    channel shop priority 3 deadline 3s
    quality 360p cost 1.5s
    worker a
    worker b slots 8
    slow b speed 20% from 0s
    """)
  expect sequences[0] == "#".repeat(15)
}

test "a tenth too much work loses not much more than a tenth of the pieces" {
  marks = outcome(
    "broadcast length 1000s\nchannel news deadline 6s\nquality 360p cost 1.7s..2.7s\nworker a"
  )[0]
  expect marks.count("X") <= marks.size / 6
}

// Only x and z are fast enough for c. Optional work on z used to steer a's piece there as well.
test "basic pieces that have time to spare leave the fast workers to one that has none" {
  sequences = outcome("""
    broadcast length 1m steady 2s
    network delay 400ms
    channel a deadline 4.5s
    quality low cost 300ms
    channel b priority 3 deadline 2.5s piece 1920ms
    quality low cost 570ms
    channel c priority 2 deadline 1.2s
    quality low cost 540ms
    channel d priority 3 deadline 3.9s piece 1s
    quality low cost 150ms
    {each("quality high cost 230ms", "")}
    worker x slots 2 speed 150%
    worker y slots 3
    worker z speed 150%
    """)
  expect sequences.all(marks => marks.trim_chars("#") == "")
}

// The pieces of sport have no time for a second try, so they want the fastest worker and one more.
test "an optional quality isn't crowded out while most of the slots stand idle" {
  others =
    each("worker big slots 50", List.filled_by(20, number => "worker small{number}").join("\n"))
  sequences = outcome("""
    broadcast length 30s steady 4s
    channel sport deadline 2s
    quality 360p cost 1s
    channel film deadline 5s piece 3s
    quality 360p cost 500ms
    quality 1080p cost 4s
    worker fast speed 110%
    {others}
    """)
  expect sequences[2] == "##########"
}

// The basic piece goes to bergen, which leaves room for just one of the others, on oslo.
test "a slower worker lets a higher quality be tried, but not at the cost of a lower one" {
  sequences = outcome("""
    broadcast length 1h
    channel news deadline 4s piece 4s
    quality 360p cost 700ms
    quality 720p cost 1.5s
    quality 1080p cost 2.5s
    worker oslo
    {each("", "worker bergen speed 50%")}
    """)
  expect sequences[1].count("#") == 900
}
