// These tests run the real main on a simulated machine.
import server/scenarios { CommandResult, run_command, write_file }

const outage = """
  broadcast length 20s
  channel news deadline 3s
  quality 360p cost 500ms
  worker oslo
  crash oslo from 5.9s until 11s
  """

fn with_tool(scene: fn()) {
  scenarios.run(main, autostart: false, files: [("outage", outage)], scene)
}

const case_files = embed "../test/cases/"
const example_files = embed "../scenarios/"

fn case_file(name: Str) -> Text {
  (_, contents) = case_files.first_where(file => file.0 == name)
    else example_files.first_where(file => file.0 == name)
    else panic("there's no such case")
  contents.utf8_lossy()
}

// The scenario NAME.txt has to print NAME.out.
fn check_case(name: Str, options: Str = "") {
  write_file("{name}.txt", case_file("{name}.txt"))
  expect run_command("{name}.txt {options}") == CommandResult { stdout: case_file("{name}.out") }
}

test "prints the published sequence, and explains each gap" with scenarios {
  with_tool(() => {
    expected = """
                 0:00      0:10
      news 360p  ████XXXX████████████
                 (█ published, · suspended, X gap)

      oslo       ─────XXXXXX─────────
                 (─ well, X crashed, / cut off, s slow, ~ lagging)

      news (priority 1)
        360p (basic): 8 of 10 published
          #0-1  0:00-0:04  published
          #2    0:04-0:06  GAP: sent to oslo; oslo went silent; no available worker could finish it in time
          #3    0:06-0:08  GAP: no available worker could finish it in time
          #4-9  0:08-0:20  published

      """
    expect run_command("outage") == CommandResult { stdout: expected }
    expect run_command("-", input: outage) == CommandResult { stdout: expected }
  })
}

const readme: [u8] = embed "../README.md"

test "the example runs as README.md shows" with scenarios {
  with_tool(() => check_case("crash"))
  for file in ["crash.txt", "crash.out"] {
    indented = case_file(file).lines().map(line => if line.is_empty() { "" } else { "    {line}" })
    expect readme.contains(indented.join("\n"))
  }
}

// Faults

test "a slowdown, a lag and a cut are each named in the reasons" with scenarios {
  with_tool(() => check_case("three_faults"))
}

test "a gap tells what became of each copy" with scenarios {
  with_tool(() => check_case("both_copies_crash"))
}

test "a piece that's due before the next turn is a gap that was never sent" with scenarios {
  with_tool(() => check_case("due_before_a_turn"))
}

test "a worker that reports late keeps no basic piece from one that's well" with scenarios {
  with_tool(() => check_case("lagging_worker"))
}

// Who goes first

test "the more important channel goes first just when both can't be in time" with scenarios {
  with_tool(() => check_case(each("only_one_in_time", "both_in_time")))
}

test "the forecast doesn't count on a slot until its running piece is back" with scenarios {
  with_tool(() => check_case("slot_still_busy"))
}

test "a higher quality takes no piece from a lower one" with scenarios {
  with_tool(() => check_case("lower_quality_first"))
}

// Suspensions

test "workers that are too slow for a quality are no room for it" with scenarios {
  with_tool(() => check_case("too_slow_workers", "--seed 7"))
}

test "a quality is set aside after three empty tries, and the others are let in" with scenarios {
  with_tool(() => check_case(each("only_gaps", "others_get_in")))
}

test "a try with an unwell worker or a published piece starts the count again" with scenarios {
  with_tool(() => check_case(each("unwell_in_a_try", "published_in_a_try")))
}

test "a lack of capacity is still the reason given for a quality that's set aside" with scenarios {
  with_tool(() => check_case("crash_when_set_aside"))
}

test "a quality that was set aside returns when a channel stops counting" with scenarios {
  with_tool(() => check_case("back_from_aside"))
}

// The schedule

test "the schedule that README.md points to is followed" with scenarios {
  with_tool(() => check_case("schedule"))
}

test "a channel is load only from its notice until its last deadline" with scenarios {
  with_tool(() => check_case(each("regional_news", "channels_take_turns")))
}

test "a worker is no capacity from the notice of maintenance until it's heard again"
    with scenarios {
  with_tool(() => check_case(each("maintenance", "not_back_from_maintenance")))
}

test "a gap says whose maintenance it met" with scenarios {
  with_tool(() => check_case("gaps_in_maintenance"))
}

// Pauses

test "a pause leaves out the pieces that start in it, and no other quality's" with scenarios {
  with_tool(() => check_case(each("pause", "pauses_overlap")))
}

test "a paused quality waits for a shared boundary" with scenarios {
  with_tool(() => check_case("pause_until_boundary"))
}

test "others get a paused quality's room, and wait for steady capacity as usual" with scenarios {
  with_tool(() => check_case(each("pause_makes_room", "pause_in_maintenance")))
}

test "a pause gets another quality suspended only if it brings one on air" with scenarios {
  with_tool(() => check_case(each("pause_between_pieces", "pause_too_short", "pause_long_enough")))
}

test "a shortage during a pause still brings its wait" with scenarios {
  with_tool(() => check_case("shortage_in_pause"))
}

// Options

test "a trace shows each step as it happens" with scenarios {
  with_tool(() => {
    expect run_command("- --trace", input: "{outage}\nnetwork delay 20ms").stdout.starts_with("""
      0:02.000  news 360p #0  sent to oslo
      0:02.540  news 360p #0  back from oslo
      0:02.550  news 360p #0  published
      """)
  })
}

test "a trace comes before the chart, and follows each copy" with scenarios {
  with_tool(() => check_case("trace", "--trace"))
}

test "a trace says of a paused piece only that it's paused" with scenarios {
  with_tool(() => {
    lines = run_command("- --trace", input: case_file("pause.txt")).stdout.lines()
    expect lines.filter(line => line.contains("720p #5 "))
      == ["0:12.000  nyheter 720p #5  suspended: paused by the operator"]
  })
}

test "a seed repeats its run, and another seed changes it" with scenarios {
  with_tool(() => {
    expect run_command("outage --trace") == run_command("outage --trace --seed 1")
    expect run_command("outage --trace") != run_command("outage --trace --seed 2")
  })
}

// Refusals

fn refusal(message: Str) -> CommandResult {
  CommandResult { exit_code: 2, stderr: "livecast: {message}\n" }
}

test "a scenario that can't be used is refused" with scenarios {
  with_tool(() => {
    expect run_command("x") == refusal("\"x\": no such file or folder")
    expect run_command("-", input: "\nworker") == refusal("line 2: `worker` needs a name")
    write_file("latin", [0xf8])
    expect run_command("latin") == refusal("the scenario isn't UTF-8")
  })
}

test "a channel that would never be on air is refused by name" with scenarios {
  with_tool(() => {
    (length, sport) = ("broadcast length 1m\n", "channel sport deadline 4s")
    rest = "quality 360p cost 400ms\nworker oslo\n"
    expect run_command("-", input: "{length}{sport} from 20s until 20s\n{rest}")
      == refusal("line 2: channel sport: `until` must be later than `from`")
    expect run_command("-", input: "{sport} from {each("1m", "2m until 3m")}\n{rest}{length}")
      == refusal("channel sport must start before the broadcast ends")
  })
}

test "a slowdown that wouldn't slow its worker is refused" with scenarios {
  with_tool(() => {
    input = """
      broadcast length 1m
      channel news deadline 4s
      quality 360p cost 400ms
      worker oslo speed 50%
      slow oslo speed 50% from 10s
      """
    expect run_command("-", input: input) == refusal("line 5: `speed` must be below oslo's own 50%")
  })
}

test "a pause that can't be carried out is refused" with scenarios {
  with_tool(() => {
    (pause, message) = each(
      ("nyheter quality 360p from 10s until 20s", "nyheter 360p is basic, so it can't be paused"),
      (
        "nyheter quality 1080p from 10s until 20s",
        "channel nyheter has no quality 1080p above this line",
      ),
      ("kultur quality 720p from 10s", "there's no channel kultur above this line"),
      ("nyheter quality 720p from 20s until 20s", "`until` must be later than `from`"),
    )
    input = """
      broadcast length 1m
      channel nyheter deadline 4s
      quality 360p cost 400ms
      quality 720p cost 1s
      channel sport deadline 4s
      quality 360p cost 400ms
      quality 1080p cost 1.5s
      worker oslo slots 4
      pause {pause}
      """
    expect run_command("-", input: input) == refusal("line 9: {message}")
  })
}
