// Plays a trace through a home, for the tests of whole runs.
import ./comparison { Row, compare }
import ./home { Home }
import ./intent { intended_presses }
import ./planning { Policy }
import ./report { report }
import ./signals { Time, Trace }
import ./simulation { Options, Outcome, simulate_home }

pub data Game { home: Home, outcome: Outcome, rows: List<Row>, trace_end: Time }

// `trace` has the rows of a trace's file, without its header.
pub fn play(home: Home, trace: Str, seed: Int = 1, policy: Policy = :adaptive) -> Game {
  signals = Trace.parse("ms,breath,turn,nod\n{trace}")
  outcome = simulate_home(home, signals, Options { seed, policy })
  rows = compare(intended_presses(home.setup.profile, signals), outcome.presses)
  Game { home, outcome, rows, trace_end: signals.last_change() }
}

pub fn Game.report(self) -> Text { report(@home.setup, @outcome, @rows, @trace_end) }
