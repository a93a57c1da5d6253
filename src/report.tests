import ./fixtures { sample_setup }
import ./pad { Cause, Fate }

fn press(at: Int, delay_ms: Int, fate: Fate) -> Press {
  Press { intended_at: at, arrived_at: at + delay_ms, fate }
}

test "every kind of move and verdict is shown and counted" {
  verdicts: List<Verdict> = [
    :delivered(Intent { at: 0, until: 10 }, press(0, 12, :released(52, :let_go))),
    :delivered(Intent { at: 100 }, press(100, 30, :released(930, :silence))),
    :too_late(Intent { at: 200, until: 210 }, press(200, 151, :discarded)),
    :missed(Intent { at: 300, until: 800 }),
    :unintended(press(400, 5, :released(445, :let_go))),
  ]
  rows = List.filled_by(5, i => Row { at: i * 100, binding: i % 4, verdict: verdicts[i] })
  move = Move {
    at: 40,
    stage: :mapping,
    from: 1,
    to: 2,
    before: Estimate { overload_ms: 2, delay_ms: 18 },
    after: Estimate { overload_ms: 0, delay_ms: 15 },
    arrival: :carried(["aim held", "run held"]),
  }

  moves: List<Move> = [
    move,
    Move { ..move, at: 900, from: 2, to: 3, before: none, arrival: :restarted },
  ]
  outcome = Outcome { first: [0, 1, 1], moves, presses: [], sent: 9, lost: 2 }
  expect report(sample_setup(), outcome, rows, 900) == """
    Stages
     ms  stage        from    to      estimate          state
      0  smoothing    -       chair
      0  recognition  -       tablet
      0  mapping      -       tablet
     40  mapping      tablet  pi      overloaded -> 15  carried, with aim held, run held
    900  mapping      pi      tv      broken -> 15      restarted

    Presses
     ms  gesture      button  delay   meant  held  result
      0  short puff   jump       12      10    40  delivered
    100  double puff  reload     30  to end   800  delivered, released by silence
    200  long left    aim       151      10     -  too late, discarded
    300  short up     run         -     500     -  missed
    400  short puff   jump        5       -    40  UNINTENDED

    Presses:  4 intended, 2 delivered, 1 too late, 1 missed, 1 unintended
    Delay:    median 12 ms, 95th percentile 30 ms, worst 30 ms
    Messages: 9 sent, 2 lost

    """
}

expect percentile(List.filled_by(200, i => i + 1), 95) == 190
expect percentile([7], each(50, 95)) == 7

test "a hold that's cut short says why" {
  setup = sample_setup()
  intent = Intent { at: 0, until: 500 }
  expect delivery(setup, intent, press(0, 5, :released(499, :let_go)))
    == "delivered, released early"
  expect delivery(setup, intent, press(0, 5, :released(500, :let_go))) == "delivered"
  expect delivery(setup, intent, press(0, 5, :released(90, :power_loss)))
    .ends_with("the console died")
}

test "whatever ends a press, it only passes for delivered if it lasted long enough to notice" {
  held_ms = each(0, 1, 39, 40, 41)
  intent = Intent { at: 0, until: each(none, some(10), some(500)) }
  verdict: Verdict = :delivered(intent, press(0, 20, :released(20 + held_ms, each(Cause.all))))
  outcome = Outcome { first: [0, 1, 1], moves: [], presses: [], sent: 0, lost: 0 }
  text = report(sample_setup(), outcome, [Row { at: 0, binding: 0, verdict }], 0)
  is_too_brief = held_ms < 40
  expect text.contains("{held_ms}  delivered too briefly") == is_too_brief
  expect text.contains(match (is_too_brief, intent.until == 500) {
    (false, false) => "1 intended, 1 delivered, "
    (false, true) => "1 intended, 1 delivered (1 cut short), "
    (true, false) => "1 intended, 1 delivered (1 too briefly), "
    (true, true) => "1 intended, 1 delivered (1 too briefly, 1 cut short), "
  })
}

test "a press is cut short just if it comes up before it's meant to, or before the trace's last row" {
  (until, trace_end) = each((some(500), 0), (some(500), 900), (none, 500))
  up_at = each(499, 500, 501)
  made = press(100, 20, :released(up_at, each(Cause.all)))
  intent = Intent { at: 100, until }
  verdicts: List<Verdict> = [
    :delivered(intent, made),
    :delivered(intent, made),
    :too_late(intent, press(100, 151, :discarded)),
    :missed(intent),
    :unintended(made),
  ]
  rows = verdicts.map(verdict => Row { at: 100, binding: 0, verdict })
  expect count_flaws(sample_setup(), rows, trace_end).join(", ")
    == if up_at == 499 { "2 cut short" } else { "" }
}
