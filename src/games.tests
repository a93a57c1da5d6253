// Plays a trace through a home, for the tests of whole runs.
import ./comparison { Row, compare }
import ./estimates { Placement }
import ./fixtures { position_of, sample_setup }
import ./home { Home, Setup, Trouble }
import ./intent { intended_presses }
import ./pad { Fate, Press }
import ./planning { Policy }
import ./report { report }
import ./signals { Time, Trace }
import ./simulation { Options, Outcome, simulate_home }

pub data Game { home: Home, outcome: Outcome, rows: List<Row>, trace_end: Time }

// `trace` has the rows of a trace's file, without its header.
pub fn play(home: Home, trace: Str, seed: Int = 1, policy: Policy = :adaptive) -> Game {
  signals = Trace.parse("ms,breath,turn,nod\n{trace}")
  outcome = simulate_home(home, signals, Options { seed, policy })
  rows = compare(intended_presses(home.setup.profile, signals), outcome.presses)
  Game { home, outcome, rows, trace_end: signals.last_change() }
}

pub fn Game.report(self) -> Text { report(@home.setup, @outcome, @rows, @trace_end) }

// All of a button's presses that reached the pad.
pub fn Game.presses(self, button: Str) -> List<Press> {
  @outcome.presses[position_of(@home.setup, button)]
}

pub fn Game.fates(self, button: Str) -> List<Fate> { @presses(button).map(press => press.fate) }

pub fn Game.placement_at(self, time: Time) -> Placement {
  var placement = copy @outcome.first
  for move in @outcome.moves {
    if move.at <= time { placement[Int(move.stage)] = move.to }
  }

  placement
}

// Whether a press was delivered, and lasted for as long as it was meant to.
pub fn Game.is_whole(self, row: Row) -> Bool {
  row.verdict is :delivered(intent, press)
    and press.fate is :released(at, _)
    and at >= (intent.until else @trace_end)
}

pub fn expect_whole_presses(game: Game) {
  expect game.rows.filter(row => not game.is_whole(row)) == []
}

// The latch "run" is down from 130 to 1,530, "aim" from 450 to 1,420, and "reload", whose first
// half starts at 800, from 1,010 to 1,120. Then "jump" is tapped at 2,120.
pub const sample_trace = """
  0,0,0,80
  100,0,0,0
  300,0,-80,0
  800,80,-80,0
  900,0,-80,0
  1000,80,-80,0
  1100,0,-80,0
  1390,0,0,-80
  1500,0,0,0
  1800,80,0,0
  1890,0,0,0
  """

pub fn play_sample(
  troubles: [Trouble],
  setup: Setup = sample_setup(),
  seed: Int = 1,
  policy: Policy = :adaptive,
) -> Game {
  play(Home { setup, troubles }, sample_trace, seed, policy)
}

// Every press of `sample_trace` was made once, and none was released before the gamer let go.
pub fn Game.is_flawless(self) -> Bool {
  [("jump", 2120, 2130), ("reload", 1010, 1130), ("aim", 450, 1420), ("run", 130, 1530)].all(
    ((button, from, until)) => @presses(button) is [press]
      and press.intended_at == from
      and press.fate is :released(at, :let_go)
      and at >= until
  )
}

// "run" is latched and "fire" is held from 1,410 on.
pub const two_holds = "300,0,0,70\n400,0,0,0\n1000,-70,0,0\n"

pub fn expect_whole_holds(home: Home, seed: Int) {
  text = play(home, "{two_holds}2800,0,0,0\n", seed).report()
  expect text.contains("2 intended, 2 delivered, 0 too late, 0 missed, 0 unintended")
}

pub fn puffs(count: Size) -> Text {
  List.filled_by(count, i => "{5000 + 1000 * i},80,0,0\n{5100 + 1000 * i},0,0,0\n").join("")
}

pub const all_ten = "10 intended, 10 delivered, 0 too late, 0 missed, 0 unintended"
