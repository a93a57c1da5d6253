import cli
import io
import ./signals { Trace }

// Checks a trace of breath and head movements.
data Options { signals: cli.File }

Options is cli.Cli { signals as "TRACE" }

fn main() -> u8 {
  options = cli.read<Options>("handover") catch e { return cli.report(e) }
  text = io.read_text(options.signals.path()) catch e { return io.report(2, "handover: {e}") }
  signals = Trace.parse(text) catch e { return io.report(1, "handover: {options.signals}: {e}") }
  Console.print("The trace lasts {signals.last_change()} ms.")
  0
}
