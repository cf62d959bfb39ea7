import ./periods { Periods }
import ./scenario { Period }

const smallest = """
  broadcast length 1m
  channel news deadline 4s
  quality 360p cost 400ms
  worker oslo
  """

const full = """
  # Every kind of line.
  broadcast length 1m30s steady 5s seed 7
  network delay 20ms..80ms loss 2% repeat 3%

  channel news priority 2 piece 1.92s deadline 4s from 5s until 2m
    quality 360p cost 400ms  # the basic one
    quality 1080p cost 2s..3s piece 3.84s
  worker tromsø slots 3 speed 150%
  crash tromsø from 10s until 20s
  cut tromsø from 0s until 1s
  slow tromsø speed 30% from 40s until 50s
  lag tromsø by 2s from 1m
  maintenance tromsø from 70s
  maintenance tromsø until 30s from 25s
  pause news quality 1080p from 50s
  pause news until 20s from 10s quality 1080p
  """

test "reads every kind of line" {
  expect parse(full) == Scenario {
    plan: Plan {
      length: 90_000,
      steady: 5000,
      delay: Span { low: 20, high: 80 },
      channels: [
        Channel {
          name: "news",
          priority: 2,
          deadline: 4000,
          on_air: Period { start: 5000, end: 120_000 },
        },
      ],
      qualities: [
        Quality {
          name: "360p",
          channel: 0,
          is_basic: true,
          piece_length: 1920,
          cost: Span.exactly(400),
        },
        Quality {
          name: "1080p",
          channel: 0,
          is_basic: false,
          piece_length: 3840,
          cost: Span { low: 2000, high: 3000 },
          pauses: Periods([Period { start: 50_000 }, Period { start: 10_000, end: 20_000 }]),
        },
      ],
      workers: [
        Machine {
          name: "tromsø",
          slots: 3,
          speed: 150,
          maintenance: Periods([Period { start: 70_000 }, Period { start: 25_000, end: 30_000 }]),
        },
      ],
    },
    seed: 7,
    loss: 2,
    repeat: 3,
    faults: [
      Fault { worker: 0, kind: :crash, period: Period { start: 10_000, end: 20_000 } },
      Fault { worker: 0, kind: :cut, period: Period { start: 0, end: 1000 } },
      Fault { worker: 0, kind: :slow(30), period: Period { start: 40_000, end: 50_000 } },
      Fault { worker: 0, kind: :lag(2000), period: Period { start: 60_000, end: none } },
    ],
  }
}

test "what's left out has the default that README.md gives" {
  spelled_out = """
    broadcast length 1m steady 10s seed 1
    network delay 10ms..30ms loss 0% repeat 0%
    channel news deadline 4s priority 1 piece 2s from 0s
    quality 360p cost 400ms..400ms piece 2s
    worker oslo slots 1 speed 100%
    """
  expect parse(smallest) == parse(spelled_out)
}

fn complaint(text: Str) -> Text {
  _ = parse(text) catch e { return e.message }
  "accepted"
}

test "a mistake is reported with its line" {
  (line, message) = each(
    (
      "stop",
      "`stop` isn't one of broadcast, network, channel, quality, worker, crash, cut, slow, lag, maintenance, pause",
    ),
    ("worker", "`worker` needs a name"),
    ("worker a\u{1b}b", "a name must be printable"),
    ("worker oslo", "there's already a worker oslo"),
    ("worker b slots", "`slots` has no value"),
    ("worker b slots 1 slots 2", "`slots` is given twice"),
    ("worker b slot 2", "`slot` doesn't belong on this line"),
    ("worker b slots 0", "`slots` must be from 1 to 10000, not `0`"),
    ("worker b speed 0%", "`speed` must be from 1% to 100000%, not `0%`"),
    ("broadcast length 1s", "there's already a `broadcast` line"),
    ("network loss 101%", "`loss` must be from 0% to 100%, not `101%`"),
    ("channel news deadline 1s", "there's already a channel news"),
    ("channel b", "`deadline` is missing"),
    ("channel b deadline 1s priority 0", "`priority` must be a whole number from 1 up, not `0`"),
    ("channel b deadline 1s piece 0s", "`piece` must be a time from 1ms to 365d, not `0s`"),
    ("channel b deadline 366d", "`deadline` must be a time from 1ms to 365d, not `366d`"),
    ("channel b deadline 1s from 20s until 20s", "channel b: `until` must be later than `from`"),
    ("channel b deadline 1s until 0s", "channel b: `until` must be later than `from`"),
    ("quality 360p cost 1s", "this channel already has 360p"),
    (
      "quality b cost 2s..1s",
      "`cost` must be a time or a rising range, such as 1s or 800ms..1.2s, not `2s..1s`",
    ),
    ("crash b from 1s", "there's no worker b above this line"),
    ("crash oslo from -1s", "`from` must be a time from 0s to 365d, not `-1s`"),
    ("crash oslo from 1s until 1s", "`until` must be later than `from`"),
    ("maintenance b from 1s", "there's no worker b above this line"),
    ("maintenance oslo until 1s", "`from` is missing"),
    ("maintenance oslo from 1s until 1s", "`until` must be later than `from`"),
    ("slow oslo speed 100% from 1s", "`speed` must be below oslo's own 100%"),
  )
  expect complaint("{smallest}\n{line}") == "line 5: {message}"
}

test "a pause needs an optional quality of that channel, above its line" {
  (line, message) = each(
    ("pause kids quality 720p from 1s", "there's no channel kids above this line"),
    ("pause news quality 720p from 1s", "channel news has no quality 720p above this line"),
    ("pause sport quality 1080p from 1s", "channel sport has no quality 1080p above this line"),
    ("pause sport quality 360p from 1s", "sport 360p is basic, so it can't be paused"),
    ("pause sport quality 720p from 2s until 2s", "`until` must be later than `from`"),
    ("pause sport quality 720p until 2s", "`from` is missing"),
    ("pause sport from 1s", "`quality` is missing"),
  )
  text = """
    {smallest}
    channel sport deadline 4s
    quality 360p cost 400ms
    quality 720p cost 1s
    {line}
    quality 1080p cost 2s
    channel kids deadline 4s
    quality 360p cost 400ms
    quality 720p cost 1s
    """
  expect complaint(text) == "line 8: {message}"
}

test "a scenario has to be complete" {
  expect complaint("") == "there's no `broadcast` line"
  expect complaint("broadcast length 1s") == "there's no channel"
  expect complaint("quality a cost 1s") == "line 1: a quality must come after its channel"
  expect complaint(smallest.replace("worker oslo", "")) == "there's no worker"
  expect complaint("{smallest}\nchannel b deadline 1s") == "channel b has no quality"
}

test "a damaged scenario is read or refused without a panic" (position: u16, byte: u8) {
  var damaged = copy full.bytes
  damaged[Int(position) % damaged.size] = byte
  expect not complaint(damaged.utf8_lossy()).is_empty()
}
