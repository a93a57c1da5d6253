// Plays a trace through a home, for the tests of whole runs.
import ./comparison { Row, compare }
import ./estimates { Placement }
import ./home { Home }
import ./intent { intended_presses }
import ./pad { Press }
import ./planning { Policy }
import ./report { report }
import ./signals { Time, Trace }
import ./simulation { Options, Outcome, simulate_home }

pub data Game { home: Home, outcome: Outcome, rows: List<Row>, trace_end: Time }

// `trace` has the rows of a trace's file, without its header.
pub fn play(home: Home, trace: Str, seed: Int = 1, policy: Policy = :adaptive) -> Game {
  signals = Trace.parse("ms,breath,turn,nod\n{trace}")
  outcome = simulate_home(home, signals, Options { seed, policy })
  rows = compare(intended_presses(home.setup.profile, signals), outcome.presses)
  Game { home, outcome, rows, trace_end: signals.last_change() }
}

pub fn Game.report(self) -> Text { report(@home.setup, @outcome, @rows, @trace_end) }

// All of a button's presses that reached the pad.
pub fn Game.presses(self, button: Str) -> List<Press> {
  bindings = @home.setup.profile.bindings
  @outcome.presses[
    bindings.find_where(binding => binding.button == button) else panic("no such button")
  ]
}

pub fn Game.placement_at(self, time: Time) -> Placement {
  var placement = copy @outcome.first
  for move in @outcome.moves {
    if move.at <= time { placement[Int(move.stage)] = move.to }
  }

  placement
}

// Whether a press was delivered, and lasted for as long as it was meant to.
pub fn Game.is_whole(self, row: Row) -> Bool {
  row.verdict is :delivered(intent, press)
    and press.fate is :released(at, _)
    and at >= (intent.until else @trace_end)
}

pub fn expect_whole_presses(game: Game) {
  expect game.rows.filter(row => not game.is_whole(row)) == []
}
