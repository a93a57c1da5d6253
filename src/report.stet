// The text that the command prints.
import unicode
import ./comparison { Row, Verdict }
import ./estimates { Estimate }
import ./home { Setup }
import ./intent { Intent }
import ./node { Move }
import ./pad { Press }
import ./planning { is_way_round }
import ./signals { Time }
import ./simulation { Outcome }
import ./stages { Stage }

// `trace_end` is the time of the trace's last row.
pub fn report(setup: Setup, outcome: Outcome, rows: [Row], trace_end: Time) -> Text {
  totals = summary(setup, outcome, rows, trace_end)
  [stage_table(setup, outcome), press_table(setup, rows), totals].join("\n")
}

fn stage_table(setup: Setup, outcome: Outcome) -> Text {
  names = setup.layout.devices.map(device => device.name)
  var cells: List<List<Text>> = [["ms", "stage", "from", "to", "estimate", "state"]]
  for i, stage in Stage.all { cells.push(["0", stage.name, "-", names[outcome.first[i]]]) }
  for move in outcome.moves {
    change = "{reason(setup, move)} -> {estimate(move.after)}"
    cells.push([
      "{move.at}",
      move.stage.name,
      names[move.from],
      names[move.to],
      change,
      state(move),
    ])
  }

  "Stages\n" + unicode.format_table(cells, [:right])
}

fn reason(setup: Setup, move: Move) -> Text {
  before = move.before else return "broken"
  if before.overload_ms == 0 and is_way_round(setup, before, move.after) {
    "lossy"
  } else {
    estimate(before)
  }
}

fn estimate(working: Estimate) -> Text {
  if working.overload_ms > 0 { "overloaded" } else { "{working.delay_ms}" }
}

fn state(move: Move) -> Text {
  (how, kept) = match move.arrival {
    :carried(unfinished) => ("carried", unfinished)
    :resumed(unfinished) => ("resumed", unfinished)
    :restarted => return "restarted"
  }

  if kept.is_empty() { how } else { "{how}, with {kept.join(", ")}" }
}

fn press_table(setup: Setup, rows: [Row]) -> Text {
  var cells: List<List<Text>> = [["ms", "gesture", "button", "delay", "meant", "held", "result"]]
  for row in rows {
    binding = setup.profile.bindings[row.binding]
    cells.push(
      ["{row.at}", "{binding.gesture}", binding.button] + verdict_cells(setup, row.verdict)
    )
  }

  "Presses\n" + unicode.format_table(cells, [:right, :left, :left, :right, :right, :right])
}

fn verdict_cells(setup: Setup, verdict: Verdict) -> List<Text> {
  match verdict {
    :delivered(intent, press) => [
      "{delay(press)}",
      meant(intent),
      held(press),
      delivery(setup, intent, press),
    ]
    :too_late(intent, press) => ["{delay(press)}", meant(intent), "-", "too late, discarded"]
    :missed(intent) => ["-", meant(intent), "-", "missed"]
    :unintended(press) => ["{delay(press)}", "-", held(press), "UNINTENDED"]
  }
}

fn delay(press: Press) -> Int { press.arrived_at - press.intended_at }

fn meant(intent: Intent) -> Text {
  if intent.until is some(end) { "{end - intent.at}" } else { "to end" }
}

fn held(press: Press) -> Text {
  if press.fate is :released(at, _) { "{at - press.arrived_at}" } else { "-" }
}

// The next press, the silence or a power loss can end a press before the game would notice it.
fn is_too_brief(setup: Setup, press: Press) -> Bool {
  press.fate is :released(at, _) and at - press.arrived_at < setup.timing.shortest_ms
}

fn is_cut_short(intent: Intent, press: Press, trace_end: Time) -> Bool {
  press.fate is :released(at, _) and at < (intent.until else trace_end)
}

fn delivery(setup: Setup, intent: Intent, press: Press) -> Text {
  result = if is_too_brief(setup, press) { "delivered too briefly" } else { "delivered" }
  :released(at, cause) = press.fate else return result
  match cause {
    :silence => "{result}, released by silence"
    :power_loss => "{result}, released as the console died"
    :let_go | :pressed_again => {
      if intent.until is some(end) and at >= end { result } else { "{result}, released early" }
    }
  }
}

fn summary(setup: Setup, outcome: Outcome, rows: [Row], trace_end: Time) -> Text {
  var delays = List<Int>(), too_late = 0, missed = 0, unintended = 0
  for row in rows {
    match row.verdict {
      :delivered(_, press) => delays.push(delay(press))
      :too_late(_, _) => too_late += 1
      :missed(_) => missed += 1
      :unintended(_) => unintended += 1
    }
  }

  flaws = count_flaws(setup, rows, trace_end)
  var text = "Presses:  {rows.size - unintended} intended, {delays.size} delivered"
  if not flaws.is_empty() { text.add(" ({flaws.join(", ")})") }
  text.add(", {too_late} too late, {missed} missed, {unintended} unintended\n")
  delays.sort()
  if delays.last() is some(worst) {
    text.add("Delay:    median {percentile(delays, 50)} ms, ")
    text.add("95th percentile {percentile(delays, 95)} ms, worst {worst} ms\n")
  }

  text + "Messages: {outcome.sent} sent, {outcome.lost} lost\n"
}

// What was wrong with the presses that were delivered. One press can count twice.
fn count_flaws(setup: Setup, rows: [Row], trace_end: Time) -> List<Text> {
  too_brief = rows.count(row => row.verdict is :delivered(_, press) and is_too_brief(setup, press))
  cut_short = rows.count(
    row => row.verdict is :delivered(intent, press) and is_cut_short(intent, press, trace_end)
  )

  var flaws = List<Text>()
  if too_brief > 0 { flaws.push("{too_brief} too briefly") }
  if cut_short > 0 { flaws.push("{cut_short} cut short") }
  flaws
}

// The least value that's at or above this percentage of them.
fn percentile(sorted: [Int], percent: Int) -> Int {
  sorted[(sorted.size * percent).ceil_div(100) - 1]
}
