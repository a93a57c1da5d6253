// Whole reports, from the files on, of small homes whose hosts die or drop out.
import ./comparison { compare }
import ./fixtures { chair, cut_off, example_with, pi, tablet }
import ./home { Home, Trouble }
import ./intent { intended_presses }
import ./node { Policy }
import ./report { report }
import ./signals { Trace }
import ./simulation { Options, simulate_home }

// The stages start on the tablet, and the console can run them too.
const tablet_and_pc = """
  "devices": [
    \{"name": "chair"},
    \{"name": "tablet", "smoothing_ms": 1, "recognition_ms": 1, "mapping_ms": 1},
    \{"name": "pc", "smoothing_ms": 2, "recognition_ms": 2, "mapping_ms": 2}
  ],
  "links": [
    \{"between": ["chair", "tablet"], "delay_ms": 2},
    \{"between": ["tablet", "pc"], "delay_ms": 2},
    \{"between": ["chair", "pc"], "delay_ms": 4}
  ],
  "console": "pc"
  """

const standby = `"standby": true`

const tablet_dies =
  `"troubles": [{"from_ms": 2000, "fault": {"type": "crash", "device": "tablet"}}]`

// "run" is latched and "fire" is held by the time that the tablet dies.
const two_holds = "300,0,0,70\n400,0,0,0\n1000,-70,0,0\n"
const releases = "4000,0,0,0\n4500,0,0,-70\n4600,0,0,0\n5000,80,0,0\n5120,0,0,0\n"

fn report_of(fields: [Str], rows: Str, long_ms: Int = 400, policy: Policy = :adaptive) -> Text {
  home = Home.parse("""
    \{
      {fields.join(",")},
      "sensors": "chair",
      "profile": \{
        "breath": \{"threshold": 40, "long_ms": {long_ms}, "gap_ms": 200},
        "bindings": [
          \{"button": "jump", "gesture": "short puff"},
          \{"button": "fire", "gesture": "long sip"},
          \{"button": "run", "gesture": "short up", "until": "short down"}
        ]
      }
    }
    """)
  play(home, rows, Options { policy })
}

fn play(home: Home, rows: Str, options: Options) -> Text {
  signals = Trace.parse("ms,breath,turn,nod\n0,0,0,0\n{rows}")
  outcome = simulate_home(home, signals, options)
  verdicts = compare(intended_presses(home.setup.profile, signals), outcome.presses)
  report(home.setup, outcome, verdicts, signals.last_change())
}

test "with standby, a hold and a latch outlive their host" {
  expect report_of([tablet_and_pc, standby, tablet_dies], two_holds + releases) == """
    Stages
      ms  stage        from    to      estimate      state
       0  smoothing    -       tablet
       0  recognition  -       tablet
       0  mapping      -       tablet
    2160  smoothing    tablet  pc      broken -> 10  resumed
    2160  recognition  tablet  pc      broken -> 10  resumed
    2160  mapping      tablet  pc      broken -> 10  resumed, with fire held, run held

    Presses
      ms  gesture     button  delay  meant  held  result
     430  short up    run         7   4200  4203  delivered
    1410  long sip    fire        7   2610  2613  delivered
    5150  short puff  jump       10     10    40  delivered

    Presses:  3 intended, 3 delivered, 0 too late, 0 missed, 0 unintended
    Delay:    median 7 ms, 95th percentile 10 ms, worst 10 ms
    Messages: 2272 sent, 0 lost

    """
}

test "so does a half-finished gesture" {
  rows = "300,80,0,0\n420,0,0,0\n1700,-70,0,0\n4500,0,0,0\n"
  expect report_of([tablet_and_pc, standby, tablet_dies], rows, long_ms: 2000) == """
    Stages
      ms  stage        from    to      estimate      state
       0  smoothing    -       tablet
       0  recognition  -       tablet
       0  mapping      -       tablet
    2160  smoothing    tablet  pc      broken -> 10  resumed
    2160  recognition  tablet  pc      broken -> 10  resumed, with a half-finished sip
    2160  mapping      tablet  pc      broken -> 10  resumed

    Presses
      ms  gesture     button  delay  meant  held  result
     450  short puff  jump        7     10    40  delivered
    3710  long sip    fire       10    810   810  delivered

    Presses:  2 intended, 2 delivered, 0 too late, 0 missed, 0 unintended
    Delay:    median 7 ms, 95th percentile 10 ms, worst 10 ms
    Messages: 2566 sent, 0 lost

    """
}

test "a press that the silence released stays up when its stage resumes" {
  timing = `"timing": {"suspect_ms": 400, "resend_ms": 1000}`
  expect report_of([tablet_and_pc, standby, timing, tablet_dies], two_holds + releases) == """
    Stages
      ms  stage        from    to      estimate      state
       0  smoothing    -       tablet
       0  recognition  -       tablet
       0  mapping      -       tablet
    2440  smoothing    tablet  pc      broken -> 10  resumed
    2440  recognition  tablet  pc      broken -> 10  resumed
    2440  mapping      tablet  pc      broken -> 10  resumed, with fire held, run held

    Presses
      ms  gesture     button  delay  meant  held  result
     430  short up    run         7   4200  1810  delivered, released by silence
    1410  long sip    fire        7   2610   830  delivered, released by silence
    5150  short puff  jump       10     10    40  delivered

    Presses:  3 intended, 3 delivered (2 cut short), 0 too late, 0 missed, 0 unintended
    Delay:    median 7 ms, 95th percentile 10 ms, worst 10 ms
    Messages: 2422 sent, 0 lost

    """
}

test "a stage whose copy is too far behind is restarted" {
  timing = `"timing": {"suspect_ms": 600}`
  expect report_of([tablet_and_pc, standby, timing, tablet_dies], two_holds + releases) == """
    Stages
      ms  stage        from    to      estimate      state
       0  smoothing    -       tablet
       0  recognition  -       tablet
       0  mapping      -       tablet
    2640  smoothing    tablet  pc      broken -> 10  restarted
    2640  recognition  tablet  pc      broken -> 10  restarted
    2640  mapping      tablet  pc      broken -> 10  restarted

    Presses
      ms  gesture     button  delay  meant  held  result
     430  short up    run         7   4200  1810  delivered, released by silence
    1410  long sip    fire        7   2610   830  delivered, released by silence
    5150  short puff  jump       10     10    40  delivered

    Presses:  3 intended, 3 delivered (2 cut short), 0 too late, 0 missed, 0 unintended
    Delay:    median 7 ms, 95th percentile 10 ms, worst 10 ms
    Messages: 2272 sent, 0 lost

    """
}

test "what I did during the outage counts, by its age" {
  // The nod ends at 2,010, the sip at 2,040 and the puff at 2,130.
  rows = "1000,-70,0,0\n1880,-70,0,70\n1980,-70,0,0\n2030,80,0,0\n2100,0,0,0\n"
  text = report_of([tablet_and_pc, standby, tablet_dies], rows)
  expect text.lines().filter(line => line.contains(" sip ") or line.contains(" short ")) == [
    "1410  long sip    fire        7     630   799  delivered",
    "2010  short up    run       188  to end     -  too late, discarded",
    "2130  short puff  jump      140      10    40  delivered",
  ]
}

test "a host that restarts before its stages are taken starts them afresh" {
  fault = `{"type": "crash", "device": "tablet"}`
  restart = `"troubles": [{"from_ms": 2000, "until_ms": 2050, "fault": ` + fault + `}]`
  text = report_of([tablet_and_pc, standby, restart], two_holds + releases)
  expect text == report_of([tablet_and_pc, restart], two_holds + releases)
  expect text.contains("(2 cut short)")
}

test "pinned stages have no standby" {
  expect report_of([tablet_and_pc, standby, tablet_dies], two_holds, policy: :pinned)
    == report_of([tablet_and_pc, tablet_dies], two_holds, policy: :pinned)
}

fn lossless_example(troubles: [Trouble]) -> Home {
  var home = example_with(troubles)
  home.setup.has_standby = true
  for edit links in home.setup.layout.links {
    for edit slot in links {
      if edit slot is some(link) { link.loss_percent = 0 }
    }
  }

  home
}

fn expect_whole_holds(home: Home, seed: Int) {
  text = play(home, "{two_holds}2800,0,0,0\n", Options { seed })
  expect text.contains("2 intended, 2 delivered, 0 too late, 0 missed, 0 unintended")
}

test "in the example's home, a tablet that crashes at any moment costs no hold" {
  // That includes the moments at which the stages are leaving it, and coming back.
  stall = Trouble { fault: :slow(tablet, 12), from: 1600, until: 1900 }
  from = each(1500..2200)
  expect_whole_holds(lossless_example([stall, Trouble { fault: :crash(tablet), from }]), from)
}

test "nor does one that's cut off, whenever it comes back" {
  length = each(1..140) * 5
  from = 1500 + length % 19
  cuts = cut_off(example_with([]).setup, tablet, from, from + length)
  expect_whole_holds(lossless_example(cuts), length)
}

test "a copy that's exactly resend_ms behind still gets its samples" {
  (resend_ms, state, count) = each(
    (180, "resumed, with fire held", "3 delivered, "),
    (179, "restarted", "3 delivered (2 cut short), "),
  )
  timing = "\"timing\": \{\"resend_ms\": {resend_ms}}"
  text = report_of([tablet_and_pc, standby, timing, tablet_dies], two_holds + releases)
  expect text.contains(state) and text.contains(count)
}

test "a resumed stage that has caught up may only fall behind by resend_ms, like any other" {
  length = each(400, 600)
  var home = lossless_example([
    Trouble { fault: :crash(tablet), from: 1500 },
    Trouble { fault: :loss(chair, pi, 100), from: 3000, until: 3000 + length },
  ])
  home.setup.timing.silence_ms = 1000
  text = play(home, two_holds + releases, Options {})
  expect text.contains("(2 cut short)") == (length > 500)
}

test "a host that restarts just after its stages were resumed doesn't end my holds" {
  until = 1660 + each(1..40)
  var home = lossless_example([Trouble { fault: :crash(tablet), from: 1500, until }])

  // Then a stage that starts afresh needs only one sample to speak up.
  home.setup.profile.smoothing_ms = 10
  expect_whole_holds(home, each(1..4))
}
