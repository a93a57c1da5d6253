import cli
import io
import ./comparison { compare }
import ./home { Home }
import ./intent { intended_presses }
import ./report { report }
import ./signals { Trace }
import ./simulation { Options, simulate_home }

// Plays a trace of breath and head movements through a simulated home, and compares the presses
// that were intended with those that were delivered.
data Arguments {
  home: cli.File,     // the devices, links, bindings and troubles, in JSON
  signals: cli.File,  // the sensors' levels over time, in CSV
  seed: Int = 1,      // chooses which messages are lost or held up
  pinned: Bool,       // never move a stage, for comparison
}

Arguments is cli.Cli { home as "HOME", signals as "TRACE" }

fn main() -> u8 {
  arguments = cli.read<Arguments>("handover") catch e { return cli.report(e) }
  (home_text, trace_text) = {
    (io.read_text(arguments.home.path()), io.read_text(arguments.signals.path()))
  } catch e {
    return io.report(2, "handover: {e}")
  }

  home = Home.parse(home_text) catch e { return io.report(1, "handover: {arguments.home}: {e}") }
  signals = Trace.parse(trace_text) catch e {
    return io.report(1, "handover: {arguments.signals}: {e}")
  }

  options = Options {
    seed: arguments.seed,
    policy: if arguments.pinned { :pinned } else { :adaptive },
  }

  outcome = simulate_home(home, signals, options) catch e {
    return io.report(1, "handover: {arguments.home}: {e}")
  }

  rows = compare(intended_presses(home.setup.profile, signals), outcome.presses)
  text = report(home.setup, outcome, rows, signals.last_change())
  io.with_stdout(print => print(text)) catch e {
    return io.report(3, "handover: the report is incomplete: {e}")
  }

  0
}
