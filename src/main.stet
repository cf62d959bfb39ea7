// The command: reads a scenario, simulates it, and prints what was published.
import cli
import io
import system
import ./chart { chart }
import ./listing { listing }
import ./parse { Invalid, parse }
import ./scenario { Scenario }
import ./simulation
import ./wording

// Simulates the encoding of a live broadcast, and explains every gap and reduction.
data Options {
  scenario: cli.FileOrDash,  // the channels, workers and faults, or - for standard input
  seed: Int?,                // use this seed in place of the scenario's
  trace: Bool,               // first print what happens to each piece, as it happens
}

Options is cli.Cli { scenario as "SCENARIO" }

fn read_scenario(options: Options) -> Scenario {
  input = io.reader_or_stdin(options.scenario.path()).read_all() catch e {
    fail Invalid { message: "{e}" }
  }

  scenario = parse(input.utf8() else fail Invalid { message: "the scenario isn't UTF-8" })
  Scenario { ..scenario, seed: options.seed else scenario.seed }
}

fn main() -> u8 {
  options = cli.read<Options>("livecast") catch e { return cli.report(e) }
  scenario = read_scenario(options) catch e {
    return io.report(2, "livecast: {system.unquoted_line(e.message)}")
  }

  plan = scenario.plan
  io.with_stdout(print => {
    sequences = simulation.run(scenario, event => {
      if options.trace { print("{wording.describe_event(plan, event)}\n") }
    })

    if options.trace { print("\n") }
    print("{chart(scenario, sequences)}\n{listing(plan, sequences)}")
  }) catch e {
    return io.report(3, "livecast: the output is incomplete: {e}")
  }

  0
}
