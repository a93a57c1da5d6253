// The text that the command prints.
import unicode
import ./comparison { Row, Verdict }
import ./estimates { Estimate }
import ./home { Setup }
import ./intent { Intent }
import ./node { Move }
import ./pad { Press }
import ./simulation { Outcome }
import ./stages { Stage }

pub fn report(setup: Setup, outcome: Outcome, rows: [Row]) -> Text {
  [stage_table(setup, outcome), press_table(setup, rows), summary(outcome, rows)].join("\n")
}

fn stage_table(setup: Setup, outcome: Outcome) -> Text {
  names = setup.layout.devices.map(device => device.name)
  var cells: List<List<Text>> = [["ms", "stage", "from", "to", "estimate", "state"]]
  for i, stage in Stage.all { cells.push(["0", stage.name, "-", names[outcome.first[i]]]) }
  for move in outcome.moves {
    change = "{estimate(move.before)} -> {estimate(move.after)}"
    cells.push([
      "{move.at}",
      move.stage.name,
      names[move.from],
      names[move.to],
      change,
      state(move),
    ])
  }

  "Stages\n" + unicode.format_table(cells, [:right])
}

fn estimate(known: Estimate?) -> Text {
  working = known else return "broken"
  if working.overload_ms > 0 { "overloaded" } else { "{working.delay_ms}" }
}

fn state(move: Move) -> Text {
  carried = move.carried else return "restarted"
  if carried.is_empty() { "carried" } else { "carried, with {carried.join(", ")}" }
}

fn press_table(setup: Setup, rows: [Row]) -> Text {
  var cells: List<List<Text>> = [["ms", "gesture", "button", "delay", "meant", "held", "result"]]
  for row in rows {
    binding = setup.profile.bindings[row.binding]
    cells.push(["{row.at}", "{binding.gesture}", binding.button] + verdict_cells(row.verdict))
  }

  "Presses\n" + unicode.format_table(cells, [:right, :left, :left, :right, :right, :right])
}

fn verdict_cells(verdict: Verdict) -> List<Text> {
  match verdict {
    :delivered(intent, press) => [
      "{delay(press)}",
      meant(intent),
      held(press),
      delivery(intent, press),
    ]
    :too_late(intent, press) => ["{delay(press)}", meant(intent), "-", "too late, discarded"]
    :missed(intent) => ["-", meant(intent), "-", "missed"]
    :unintended(press) => ["{delay(press)}", "-", held(press), "UNINTENDED"]
  }
}

fn delay(press: Press) -> Int { press.arrived_at - press.intended_at }

fn meant(intent: Intent) -> Text {
  if intent.until is some(end) { "{end - intent.at}" } else { "to end" }
}

fn held(press: Press) -> Text {
  if press.fate is :released(at, _) { "{at - press.arrived_at}" } else { "-" }
}

fn delivery(intent: Intent, press: Press) -> Text {
  :released(at, cause) = press.fate else return "delivered"
  match cause {
    :silence => "delivered, released by silence"
    :power_loss => "delivered, released as the console died"
    :let_go | :pressed_again => {
      if intent.until is some(end) and at >= end {
        "delivered"
      } else {
        "delivered, released early"
      }
    }
  }
}

fn summary(outcome: Outcome, rows: [Row]) -> Text {
  var delays = List<Int>(), too_late = 0, missed = 0, unintended = 0
  for row in rows {
    match row.verdict {
      :delivered(_, press) => delays.push(delay(press))
      :too_late(_, _) => too_late += 1
      :missed(_) => missed += 1
      :unintended(_) => unintended += 1
    }
  }

  var text = "Presses:  {rows.size - unintended} intended, {delays.size} delivered, "
  text.add("{too_late} too late, {missed} missed, {unintended} unintended\n")
  delays.sort()
  if delays.last() is some(worst) {
    text.add("Delay:    median {percentile(delays, 50)} ms, ")
    text.add("95th percentile {percentile(delays, 95)} ms, worst {worst} ms\n")
  }

  text + "Messages: {outcome.sent} sent, {outcome.lost} lost\n"
}

// The least value that's at or above this percentage of them.
fn percentile(sorted: [Int], percent: Int) -> Int {
  sorted[(sorted.size * percent).ceil_div(100) - 1]
}
