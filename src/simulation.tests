import ./broadcasts { outcome }
import ./parse { parse }

const news = "broadcast length 20s\nchannel news deadline 3s\nquality 360p cost 500ms\n"

test "every piece is published when nothing goes wrong" {
  expect outcome("{news}quality 720p cost 1s..2s piece 4s\nworker a slots 2")
    == ["##########", "#####"]
}

test "a second worker covers for any fault of the first" {
  fault = each("crash a", "cut a", "slow a speed 5%", "lag a by 5s")
  expect outcome("{news}worker a\nworker b\n{fault} from 4.2s") == ["##########"]
}

test "an outage of the only worker costs just the pieces that it couldn't make up" {
  expect outcome("{news}worker a\n{each("crash", "cut")} a from 5s until 11s") == ["##XX######"]
}

test "a cut worker delivers what it finished meanwhile, but a crashed one has lost it" {
  expect outcome("{news}worker a\ncut a from 2.2s until 4.6s") == ["##########"]
  expect outcome("{news}worker a\ncrash a from 2.2s until 4.6s") == ["X#########"]
}

test "a worker whose reports lag is still used if they can be in time" {
  expect outcome("{news}worker a slots 2\nlag a by 1.5s from 0s") == ["##########"]
}

test "lost and repeated messages are made up for" {
  expect outcome("{news}worker a\nnetwork delay 0s..200ms loss 10% repeat 50%") == ["##########"]
}

test "the broadcast ends even if no message ever arrives" {
  expect outcome("{news}worker a\nnetwork loss 100%") == ["XXXXXXXXXX"]
}

test "duplicates hide a crash even when the deadline is too near to notice it" {
  tight = news.replace("deadline 3s", "deadline 900ms")
  expect outcome("{tight}worker a\nworker b\ncrash a from {3900 + 100 * each(0..8)}ms")
    == ["##########"]
}

const two_channels = """
  broadcast length 40s steady 4s
  channel kids priority 2 deadline 4s
  quality 360p cost 400ms
  quality 720p cost 1s
  channel news priority 1 deadline 4s
  quality 360p cost 400ms
  quality 720p cost 1s
  quality 1080p cost 3s piece 6s
  worker a slots 2
  worker b

  """

test "the least important channel gives up its quality first, and gets it back" {
  fault = each("crash b", "cut b", "slow b speed 20%", "lag b by 3s")
  sequences = outcome("{two_channels}{fault} from 10.5s until 19.5s")
  expect sequences[1] == "#####.......########"
  expect [0, 2, 3].all(quality => sequences[quality] == "#".repeat(20))
}

test "a channel's qualities return together, at a boundary that they share" {
  expect outcome("{two_channels}crash a from 9.5s until 20.5s")[2..]
    == ["####################", "#####..........#####", "#....##"]
}

test "a worker that keeps failing doesn't make the picture flicker" {
  faults = [9, 13, 17, 21].map(start => "crash b from {start}s until {start + 2}s").join("\n")
  expect outcome("{two_channels}{faults}")[1] == "####..........######"
}

test "a quality that can never run doesn't keep out a less important one" {
  endless = each("quality 4k cost 5s piece 8s", "quality 4k cost 2s piece 500ms")
  kids = "channel kids priority 2 deadline 4s\nquality 360p cost 400ms\nquality 720p cost 1.4s"
  sequences = outcome("{news}{endless}\n{kids}\nworker a slots 2")
  expect sequences[1].trim_chars(".") == "" and sequences[3] == "##########"
}

test "when even the basic qualities don't fit, priority counts for more than deadline" {
  relaxed = news.replace("deadline 3s", "deadline 4s")
  kids = "channel kids priority 2 deadline 2s\nquality 360p cost 450ms piece 500ms"
  sequences = outcome("{relaxed}{kids}\nworker a\n{each("", "lag a by 1.2s from 0s")}")
  expect sequences[0] == "##########" and sequences[1].contains("X")
}

// It fits on average, but the two basic pieces take both slots before it can finish. With its
// worker a little unwell no try is empty, and otherwise the third is its last.
test "a quality that's crowded out whenever it returns is tried less and less often" {
  kids = "channel kids deadline 4s\nquality 360p cost 400ms\nquality 720p cost 2.3s"
  (fault, expected): (Str, List<Int>) =
    each(("slow a speed 99% from 0s", [12, 22, 42, 82, 92, 74]), ("", [12, 22, 308]))
  marks = outcome("{news.replace("20s", "6m")}{kids}\nworker a slots 2\n{fault}")[2]
  pauses = marks.replace("X", " ").words().map(pause => 2 * pause.size)
  expect pauses == expected  // The end of the broadcast cuts the last one short.
}

test "among equal priorities, the costliest quality is given up first" {
  sport = "channel sport deadline 3s\nquality 360p cost 100ms\nquality 720p cost 500ms"
  sequences = outcome("{news}quality 720p cost 1.2s\n{sport}\nworker a\nworker b\ncrash b from 0s")
  expect sequences == ["##########", "..........", "##########", "##########"]
}

test "a tenth too much work loses not much more than a tenth of the pieces" {
  marks = outcome(
    "broadcast length 1000s\nchannel news deadline 6s\nquality 360p cost 1.7s..2.7s\nworker a"
  )[0]
  expect marks.count("X") <= marks.size / 6
}

// Only x and z are fast enough for c. Optional work on z used to steer a's piece there as well.
test "basic pieces that have time to spare leave the fast workers to one that has none" {
  sequences = outcome("""
    broadcast length 1m steady 2s
    network delay 400ms
    channel a deadline 4.5s
    quality low cost 300ms
    channel b priority 3 deadline 2.5s piece 1920ms
    quality low cost 570ms
    channel c priority 2 deadline 1.2s
    quality low cost 540ms
    channel d priority 3 deadline 3.9s piece 1s
    quality low cost 150ms
    {each("quality high cost 230ms", "")}
    worker x slots 2 speed 150%
    worker y slots 3
    worker z speed 150%
    """)
  expect sequences.all(marks => marks.trim_chars("#") == "")
}

fn ticks_of(text: Str) -> List<Tick> {
  var ticks = List<Tick>()
  _ = run_ticks(parse(text), latest => ticks.push(latest))
  ticks
}

test "a lag holds up each report by just that much" {
  ticks = ticks_of("{news}network delay 20ms\nworker a\nlag a by 700ms from 0s")
  ages = ticks.flat_map(latest => latest.reports.map(report => latest.now - report.sent_at))
  expect Set.of(ages) == Set.of([720])
}

test "an order doesn't reach a worker that's cut off or down" {
  ticks = ticks_of("{news}worker a\n{each("cut", "crash")} a from 1.9s until 2.1s")
  steps = ticks.flat_map(latest => latest.events).map(event => event.change)
  expect steps[..3] == [:step(:sent(0)), :step(:lost(0)), :step(:sent(0))]
}

test "maintenance stops a worker as a crash does" {
  ticks = ticks_of("{news}worker a\n{each("maintenance", "crash")} a from 505ms until 1205ms")
  times = ticks.flat_map(latest => latest.reports.map(report => report.sent_at))
  expect times[..4] == [10, 260, 1220, 1470]
}

test "pieces cost anything in their range, and nothing outside it" {
  text = "{news.replace("20s", "2m").replace("500ms", "500ms..530ms")}network delay 10ms\nworker a"
  events = ticks_of(text).flat_map(latest => latest.events)
  trips = events.filter(event => event.change is :delivered(_)).map(event => event.at % 2000)
  expect trips.all(trip => 520 <= trip <= 550) and trips.has(530) and trips.has(550)
}

// A second try would fit on `fast`, but not on `usual`, which is all that the crash leaves.
test "a basic piece is duplicated if only its own worker would have time for a second try" {
  heavy = news.replace("cost 500ms", "cost 2.4s")
  expect outcome("{heavy}worker fast speed 200%\nworker usual slots 4\ncrash fast from 4.5s")
    == ["##########"]
}

// Only `fast` would have time for a second try of piece #4, and it has never been heard from.
test "a silent worker isn't counted on for a second try" {
  sequences = outcome("""
    broadcast length 20s steady 2s
    network delay 20ms
    channel nyheter deadline 3s
    quality low cost 1.6s
    worker a
    worker b
    worker fast speed 400%
    crash fast from 0s
    crash a from 11.5s until 15s
    """)
  expect sequences == ["##########"]
}

// Worker a can carry one channel. The slots of b add up to more, but each is too slow.
test "slots that are too slow to finish anything don't hide an overload" {
  sequences = outcome("""
    broadcast length 30s
    channel news priority 1 deadline 4s
    quality 360p cost 1.5s
    channel shop priority 3 deadline 3s
    quality 360p cost 1.5s
    worker a
    worker b slots 8
    slow b speed 20% from 0s
    """)
  expect sequences[0] == "#".repeat(15)
}

// The pieces of sport have no time for a second try, so they want the fastest worker and one more.
test "an optional quality isn't crowded out while most of the slots stand idle" {
  others =
    each("worker big slots 50", List.filled_by(20, number => "worker small{number}").join("\n"))
  sequences = outcome("""
    broadcast length 30s steady 4s
    channel sport deadline 2s
    quality 360p cost 1s
    channel film deadline 5s piece 3s
    quality 360p cost 500ms
    quality 1080p cost 4s
    worker fast speed 110%
    {others}
    """)
  expect sequences[2] == "##########"
}

// The round trip takes 1990ms on average, but most pieces first wait up to 40ms for a turn.
test "a quality that's too slow once it has waited for a turn is suspended, and leaves no gaps" {
  (deadline, marks) = each((2000, ".........."), (2029, ".........."), (2030, "##########"))
  sequences = outcome("""
    broadcast length 19.2s
    channel news deadline {deadline}ms piece 1920ms
    quality 360p cost 200ms
    quality 720p cost 1.9s
    worker a slots 4
    """)
  expect sequences[1] == marks
}

// There's room for the 720p of news, which takes a seventh of the work of the other.
test "a costly basic quality doesn't count against its channel's cheap optional one" {
  sequences = outcome("""
    broadcast length 20s
    channel news deadline 5s
    quality 360p cost 1.5s
    quality 720p cost 200ms
    channel sport deadline 5s
    quality 360p cost 100ms
    quality 720p cost 1.4s
    worker a
    worker b speed 50%
    worker c
    crash c from 0s
    """)
  expect sequences == ["##########", "##########", "##########", ".........."]
}

test "a quality's last piece is the last to start before its channel or the broadcast ends" {
  (times, count) = each(
    ("from 3s until 7s", 2),
    ("from 3s until 7001ms", 3),
    ("from 15s until 1h", 3),
    ("from 19999ms", 1),
  )
  expect outcome("{news.replace("deadline 3s", "deadline 3s {times}")}worker a")
    == ["#".repeat(count)]
}

// Every piece ends 10ms after a turn, and its round trip takes 1990ms on average.
test "the wait for a turn goes by where the channel starts" {
  (deadline, marks) = each((2029, "....."), (2030, "#####"))
  sequences = outcome("""
    broadcast length 11s
    channel news deadline {deadline}ms from 1010ms
    quality 360p cost 200ms
    quality 720p cost 1.9s
    worker a slots 4
    """)
  expect sequences[1] == marks
}

// The basic piece goes to bergen, which leaves room for just one of the others, on oslo.
test "a slower worker lets a higher quality be tried, but not at the cost of a lower one" {
  sequences = outcome("""
    broadcast length 1h
    channel news deadline 4s piece 4s
    quality 360p cost 700ms
    quality 720p cost 1.5s
    quality 1080p cost 2.5s
    worker oslo
    {each("", "worker bergen speed 50%")}
    """)
  expect sequences[1].count("#") == 900
}

test "a lag that leaves some pieces a slim chance costs three at most" {
  sequences = outcome("""
    broadcast length 1m
    channel news deadline 3s piece 1s
    quality 360p cost 400ms
    channel kids priority 2 deadline 3s
    quality 360p cost 600ms..1.1s
    worker oslo
    worker bergen slots 2
    lag bergen by {each("2s", "2.2s", "2.4s")} from 10s
    """)
  expect sequences.join("").count("X") <= 3
}

// The 1080p of news fits only while its 720p is paused, and then leaves no room for the 720p of
// kids.
fn after_pauses(lines: Str) -> (Bool, Bool) {
  sequences = outcome("""
    broadcast length 1m
    network delay 20ms
    channel news deadline 4s
    quality 360p cost 400ms
    quality 720p cost 1.4s
    quality 1080p cost 1.5s
    channel kids priority 2 deadline 4s
    quality 360p cost 600ms
    quality 720p cost 800ms
    worker oslo slots 2
    {lines}
    """)
  (sequences[2].contains("#"), sequences[4].contains("."))
}

// From 11s, the first piece of 1080p would be recorded at 24s, and from 48s at 60s, which is the
// last.
test "a pause costs another quality just when it lasts until a piece is tried" {
  (times, is_long_enough) = each(
    ("from 11s until 24s", false),
    ("from 11s until 24001ms", true),
    ("from 11s until 20s\npause news quality 720p from 20s until 30s", true),
    ("from 11s until 30s\npause news quality 1080p from 20s until 28s", false),
    ("from 0s until 2s", false),
    ("from 0s until 2001ms", true),
    ("from 48s", true),
    ("from 49s", false),
  )
  expect after_pauses("pause news quality 720p {times}") == (is_long_enough, is_long_enough)
}
