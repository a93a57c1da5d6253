// Whole runs in which the stages keep off a device that has come back from the dead.
import ./fixtures {
  chair, cut_off, home_of, jump_fire_and_run, pi, sample_setup, standby, tablet, tablet_and_pc, tv,
}
import ./games { play, two_holds }
import ./home { Fault, Home, Timing, Trouble }
import ./layout { DeviceId }

test "probation keeps the stages off a device that keeps dropping out" {
  timing = `"timing": {"probation_ms": 4000}`
  var home = home_of([tablet_and_pc, jump_fire_and_run, standby, timing])
  home.troubles = [2000, 5000, 8000].flat_map(from => cut_off(home.setup, tablet, from, from + 300))
  rows = "{two_holds}8000,0,0,0\n8500,0,0,-70\n8600,0,0,0\n"
  expect play(home, rows).report() == """
    Stages
      ms  stage        from    to      estimate      state
       0  smoothing    -       tablet
       0  recognition  -       tablet
       0  mapping      -       tablet
    2160  smoothing    tablet  pc      broken -> 10  resumed
    2160  recognition  tablet  pc      broken -> 10  resumed
    2160  mapping      tablet  pc      broken -> 10  resumed, with fire held, run held

    Presses
      ms  gesture   button  delay  meant  held  result
     430  short up  run         7   8200  8203  delivered
    1410  long sip  fire        7   6610  6613  delivered

    Presses:  2 intended, 2 delivered, 0 too late, 0 missed, 0 unintended
    Delay:    median 7 ms, 95th percentile 7 ms, worst 7 ms
    Messages: 4088 sent, 197 lost

    """
}

// The tablet dies and comes back, and is on probation when the pi dies.
fn report_of_two_deaths(has_laptop: Bool) -> Text {
  laptop = `{"name": "laptop", "smoothing_ms": 2, "recognition_ms": 3, "mapping_ms": 2},`
  hosts = ["tablet", "pi", "laptop"].first_items(if has_laptop { 3 } else { 2 })
  links = hosts.map(host => """
    \{"between": ["chair", "{host}"], "delay_ms": 3}, \{"between": ["{host}", "adapter"], "delay_ms": 3}
    """)
  fields = """
    "devices": [
      \{"name": "chair"},
      \{"name": "tablet", "smoothing_ms": 1, "recognition_ms": 1, "mapping_ms": 1},
      \{"name": "pi", "smoothing_ms": 2, "recognition_ms": 2, "mapping_ms": 1},
      {if has_laptop { laptop } else { "" }}
      \{"name": "adapter"}
    ],
    "links": [{links.join(",")}],
    "sensors": "chair",
    "console": "adapter",
    "timing": \{"probation_ms": 60000},
    "troubles": [
      \{"from_ms": 1000, "until_ms": 2000, "fault": \{"type": "crash", "device": "tablet"}},
      \{"from_ms": 5000, "fault": \{"type": "crash", "device": "pi"}}
    ]
    """
  rows = "300,80,0,0\n420,0,0,0\n3500,80,0,0\n3620,0,0,0\n6000,-70,0,0\n7000,0,0,0\n"
  play(home_of([fields, jump_fire_and_run]), rows).report()
}

test "a rescue prefers a slower device to one on probation" {
  expect report_of_two_deaths(has_laptop: true) == """
    Stages
      ms  stage        from    to      estimate      state
       0  smoothing    -       tablet
       0  recognition  -       tablet
       0  mapping      -       tablet
    1180  smoothing    tablet  pi      broken -> 11  restarted
    1180  recognition  tablet  pi      broken -> 11  restarted
    1180  mapping      tablet  pi      broken -> 11  restarted
    5180  smoothing    pi      laptop  broken -> 13  restarted
    5180  recognition  pi      laptop  broken -> 13  restarted
    5180  mapping      pi      laptop  broken -> 13  restarted

    Presses
      ms  gesture     button  delay  meant  held  result
     450  short puff  jump        9     10    40  delivered
    3650  short puff  jump       11     10    40  delivered
    6410  long sip    fire       13    610   610  delivered

    Presses:  3 intended, 3 delivered, 0 too late, 0 missed, 0 unintended
    Delay:    median 11 ms, 95th percentile 13 ms, worst 13 ms
    Messages: 6039 sent, 0 lost

    """
}

test "a rescue uses a device on probation if there's no other" {
  expect report_of_two_deaths(has_laptop: false) == """
    Stages
      ms  stage        from    to      estimate      state
       0  smoothing    -       tablet
       0  recognition  -       tablet
       0  mapping      -       tablet
    1180  smoothing    tablet  pi      broken -> 11  restarted
    1180  recognition  tablet  pi      broken -> 11  restarted
    1180  mapping      tablet  pi      broken -> 11  restarted
    5180  smoothing    pi      tablet  broken -> 9   restarted
    5180  recognition  pi      tablet  broken -> 9   restarted
    5180  mapping      pi      tablet  broken -> 9   restarted

    Presses
      ms  gesture     button  delay  meant  held  result
     450  short puff  jump        9     10    40  delivered
    3650  short puff  jump       11     10    40  delivered
    6410  long sip    fire        9    610   610  delivered

    Presses:  3 intended, 3 delivered, 0 too late, 0 missed, 0 unintended
    Delay:    median 9 ms, 95th percentile 11 ms, worst 11 ms
    Messages: 4415 sent, 0 lost

    """
}

fn outage(device: DeviceId, from: Time) -> Trouble {
  Trouble { fault: :crash(device), from, until: from + 500 }
}

// When the tablet takes the stages back, if probation lasts for 4 s.
fn returns_to_tablet(troubles: [Trouble], settle_ms: u16 = 40) -> List<Time> {
  var setup = sample_setup()
  setup.timing = Timing { probation_ms: 4000, settle_ms }
  moves = play(Home { setup, troubles }, "10000,0,0,0\n").outcome.moves
  moves.filter(move => move.to == tablet and move.stage is :recognition).map(move => move.at)
}

// The console hears the tablet at 1,503, and clears it at 5,520. The tablet plans on that at 5,540.
// The pi's copy then takes 40 ms to be relayed.
test "once probation ends, the move back waits for settle_ms" {
  settle_ms: u16 = each(0, 40, 200)
  expect returns_to_tablet([outage(tablet, 1000)], settle_ms).last() == 5540 + max(settle_ms, 40)
}

test "each death starts probation over" {
  expect returns_to_tablet([outage(tablet, 1000), outage(tablet, 4000)]) == [8580]
}

test "a console that restarts forgets who was on probation, and no other restart does that" {
  expect returns_to_tablet([outage(tablet, 1000), outage(tv, 2000)]) is [at] and at < 4000
  blink = Trouble { fault: :crash(each(chair, pi)), from: 3000, until: 3030 }
  expect returns_to_tablet([outage(tablet, 1000), blink]) == [5580]
}

test "slowness puts nobody on probation, and nor does one cut link" {
  fault: Fault = each(:slow(tablet, 200), :loss(tablet, tv, 100))
  expect returns_to_tablet([Trouble { fault, from: 1000, until: 1500 }]) is [at] and at < 3000
}
