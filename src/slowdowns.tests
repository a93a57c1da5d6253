// Whole runs in small homes, with a device that slows down as their only trouble.
import ./fixtures {
  add_device, bursts, change_links, example_with, home_of, id_of, jump_and_fire, pi, set_link,
  tablet, tablet_and_pi,
}
import ./games { play }
import ./home { Home, Trouble }
import ./layout { Device, Link }

fn puffs(count: Size) -> Text {
  List.filled_by(count, i => "{5000 + 1000 * i},80,0,0\n{5100 + 1000 * i},0,0,0\n").join("")
}

const all_ten = "10 intended, 10 delivered, 0 too late, 0 missed, 0 unintended"

// The last of these ends at 14,920.
fn stutters() -> List<Trouble> {
  bursts(:slow(tablet, 12), from: 1000, lasts_ms: 60, every_ms: 140, count: 100)
}

test "pinned stages ride out a tablet that's slow for 60 ms in every 140" {
  expect play(example_with(stutters()), puffs(10), policy: :pinned).report() == """
    Stages
    ms  stage        from  to      estimate  state
     0  smoothing    -     tablet
     0  recognition  -     tablet
     0  mapping      -     tablet

    Presses
       ms  gesture     button  delay  meant  held  result
     5330  short puff  jump       73     10    40  delivered
     6330  short puff  jump       56     10    40  delivered
     7330  short puff  jump       45     10    40  delivered
     8330  short puff  jump       32     10    40  delivered
     9330  short puff  jump       25     10    40  delivered
    10330  short puff  jump       17     10    40  delivered
    11330  short puff  jump       14     10    40  delivered
    12330  short puff  jump       11     10    55  delivered
    13330  short puff  jump       57     10    40  delivered
    14330  short puff  jump       45     10    40  delivered

    Presses:  10 intended, 10 delivered, 0 too late, 0 missed, 0 unintended
    Delay:    median 32 ms, 95th percentile 73 ms, worst 73 ms
    Messages: 10679 sent, 933 lost

    """
}

test "the stages don't chase a tablet that's slow for 60 ms in every 140" {
  game = play(example_with(stutters()), puffs(10), seed: each(1..4))
  expect game.outcome.moves.count(move => 4000 <= move.at <= 14_920) == 0
  expect game.report().contains(all_ten)
}

test "the stages come back 5 s after the last of three slowdowns, but at once after one or two" {
  (count, wait_ms) = each((1, 0), (2, 0), (3, 5000), (100, 5000))
  troubles = stutters()[..count]
  end = troubles[count - 1].from + 60
  outcome = play(example_with(troubles), "25000,0,0,0\n").outcome
  expect outcome.moves.last() is some(move)
    and move.to == tablet
    and 0 < move.at - end - wait_ms < 100
}

test "my hold lasts while the tablet is slow for 60 ms in every 140" {
  text = play(example_with(stutters()), "300,-80,0,0\n22000,0,0,0\n", seed: each(1..20)).report()
  expect text.contains("1 intended, 1 delivered, 0 too late")
}

fn three_slowdowns() -> List<Trouble> {
  bursts(:slow(tablet, 3), from: 2000, lasts_ms: 500, every_ms: 1000, count: 3)
}

test "the stages follow two slowdowns out and back, and stay away for 5 s after the third" {
  home = home_of([tablet_and_pi, jump_and_fire], three_slowdowns())
  expect play(home, "1000,-70,0,0\n11000,0,0,0\n").report() == """
    Stages
      ms  stage        from    to      estimate  state
       0  smoothing    -       tablet
       0  recognition  -       tablet
       0  mapping      -       tablet
    2060  smoothing    tablet  pi      16 -> 13  carried
    2060  recognition  tablet  pi      16 -> 13  carried
    2060  mapping      tablet  pi      16 -> 13  carried, with fire held
    2540  smoothing    pi      tablet  13 -> 10  carried
    2540  recognition  pi      tablet  13 -> 10  carried
    2540  mapping      pi      tablet  13 -> 10  carried, with fire held
    3060  smoothing    tablet  pi      16 -> 13  carried
    3060  recognition  tablet  pi      16 -> 13  carried
    3060  mapping      tablet  pi      16 -> 13  carried, with fire held
    3540  smoothing    pi      tablet  13 -> 10  carried
    3540  recognition  pi      tablet  13 -> 10  carried
    3540  mapping      pi      tablet  13 -> 10  carried, with fire held
    4060  smoothing    tablet  pi      16 -> 13  carried
    4060  recognition  tablet  pi      16 -> 13  carried
    4060  mapping      tablet  pi      16 -> 13  carried, with fire held
    9540  smoothing    pi      tablet  13 -> 10  carried
    9540  recognition  pi      tablet  13 -> 10  carried
    9540  mapping      pi      tablet  13 -> 10  carried, with fire held

    Presses
      ms  gesture   button  delay  meant  held  result
    1410  long sip  fire       10   9610  9610  delivered

    Presses:  1 intended, 1 delivered, 0 too late, 0 missed, 0 unintended
    Delay:    median 10 ms, 95th percentile 10 ms, worst 10 ms
    Messages: 8498 sent, 0 lost

    """
}

test "a rescue goes to an unsteady device, and is estimated at that device's worst" {
  crash = Trouble { fault: :crash(pi), from: 6000 }
  home = home_of([tablet_and_pi, jump_and_fire], three_slowdowns() + [crash])
  expect play(home, "5000,80,0,0\n5100,0,0,0\n7000,80,0,0\n7100,0,0,0\n").report() == """
    Stages
      ms  stage        from    to      estimate      state
       0  smoothing    -       tablet
       0  recognition  -       tablet
       0  mapping      -       tablet
    2060  smoothing    tablet  pi      16 -> 13      carried
    2060  recognition  tablet  pi      16 -> 13      carried
    2060  mapping      tablet  pi      16 -> 13      carried
    2540  smoothing    pi      tablet  13 -> 10      carried
    2540  recognition  pi      tablet  13 -> 10      carried
    2540  mapping      pi      tablet  13 -> 10      carried
    3060  smoothing    tablet  pi      16 -> 13      carried
    3060  recognition  tablet  pi      16 -> 13      carried
    3060  mapping      tablet  pi      16 -> 13      carried
    3540  smoothing    pi      tablet  13 -> 10      carried
    3540  recognition  pi      tablet  13 -> 10      carried
    3540  mapping      pi      tablet  13 -> 10      carried
    4060  smoothing    tablet  pi      16 -> 13      carried
    4060  recognition  tablet  pi      16 -> 13      carried
    4060  mapping      tablet  pi      16 -> 13      carried
    6160  smoothing    pi      tablet  broken -> 16  restarted
    6160  recognition  pi      tablet  broken -> 16  restarted
    6160  mapping      pi      tablet  broken -> 16  restarted

    Presses
      ms  gesture     button  delay  meant  held  result
    5130  short puff  jump       13     10    40  delivered
    7130  short puff  jump       10     10    40  delivered

    Presses:  2 intended, 2 delivered, 0 too late, 0 missed, 0 unintended
    Delay:    median 10 ms, 95th percentile 13 ms, worst 13 ms
    Messages: 5411 sent, 0 lost

    """
}

fn pc_and_tablet(troubles: [Trouble]) -> Home {
  home = Home.parse("""
    \{
      "devices": [
        \{"name": "pc", "smoothing_ms": 3, "recognition_ms": 3, "mapping_ms": 3},
        \{"name": "tablet", "smoothing_ms": 2, "recognition_ms": 2, "mapping_ms": 2}
      ],
      "links": [\{"between": ["pc", "tablet"], "delay_ms": 1}],
      "sensors": "pc",
      "console": "pc",
      "profile": \{"bindings": [\{"button": "jump", "gesture": "short puff"}]}
    }
    """)
  Home { ..home, troubles }
}

test "pinned stages fall behind on a tablet that's slow for 30 ms in every 50" {
  home =
    pc_and_tablet(bursts(:slow(tablet, 12), from: 1000, lasts_ms: 30, every_ms: 50, count: 280))
  expect play(home, puffs(10), policy: :pinned).report() == """
    Stages
    ms  stage        from  to      estimate  state
     0  smoothing    -     tablet
     0  recognition  -     tablet
     0  mapping      -     tablet

    Presses
       ms  gesture     button  delay  meant  held  result
     5130  short puff  jump      161     10     -  too late, discarded
     6130  short puff  jump        -     10     -  missed
     7130  short puff  jump      209     10     -  too late, discarded
     8130  short puff  jump        -     10     -  missed
     9130  short puff  jump      257     10     -  too late, discarded
    10130  short puff  jump        -     10     -  missed
    11130  short puff  jump      305     10     -  too late, discarded
    12130  short puff  jump        -     10     -  missed
    13130  short puff  jump      353     10     -  too late, discarded
    14130  short puff  jump        -     10     -  missed

    Presses:  10 intended, 0 delivered, 5 too late, 5 missed, 0 unintended
    Messages: 4183 sent, 0 lost

    """
}

test "the stages leave a tablet that keeps slowing down, however that falls between heartbeats" {
  (lasts_ms, every_ms) = each((30, 50), (15, 20), (17, 33), (40, 80))
  from = each(1000..1020)
  count = 14_000 / every_ms
  home = pc_and_tablet(bursts(:slow(tablet, 12), from, lasts_ms, every_ms, count))
  game = play(home, puffs(10))
  expect game.outcome.moves.last_items(3).map(move => move.to) == [id_of(home.setup, "pc"); 3]
  expect game.outcome.moves.all(move => move.at < 4000)
  expect game.report().contains(all_ten)
}

// The chair has no idle time, and runs at half speed from 1,000.
fn full_chair(until_ms: Int) -> Home {
  Home.parse("""
    \{
      "devices": [
        \{"name": "chair", "smoothing_ms": 3, "recognition_ms": 4, "mapping_ms": 3},
        \{"name": "pc"}
      ],
      "links": [\{"between": ["chair", "pc"], "delay_ms": 5, "jitter_ms": 10}],
      "sensors": "chair",
      "console": "pc",
      "profile": \{"bindings": [\{"button": "jump", "gesture": "short puff"}]},
      "troubles": [\{
        "from_ms": 1000, "until_ms": {until_ms},
        "fault": \{"type": "slow", "device": "chair", "times": 2}
      }]
    }
    """)
}

test "pinned stages keep a backlog that makes half my presses late" {
  expect play(full_chair(1260), puffs(10), policy: :pinned).report() == """
    Stages
    ms  stage        from  to     estimate  state
     0  smoothing    -     chair
     0  recognition  -     chair
     0  mapping      -     chair

    Presses
       ms  gesture     button  delay  meant  held  result
     5130  short puff  jump      149     10    40  delivered
     6130  short puff  jump      155     10     -  too late, discarded
     7130  short puff  jump      149     10    40  delivered
     8130  short puff  jump      152     10     -  too late, discarded
     9130  short puff  jump      155     10     -  too late, discarded
    10130  short puff  jump      153     10     -  too late, discarded
    11130  short puff  jump      152     10     -  too late, discarded
    12130  short puff  jump      150     10    40  delivered
    13130  short puff  jump      152     10     -  too late, discarded
    14130  short puff  jump      147     10    40  delivered

    Presses:  10 intended, 4 delivered, 6 too late, 0 missed, 0 unintended
    Delay:    median 149 ms, 95th percentile 150 ms, worst 150 ms
    Messages: 3041 sent, 0 lost

    """
}

test "a backlog that makes half my presses late is dropped, and the report lists no restart" {
  expect play(full_chair(1260), puffs(4)).report() == """
    Stages
    ms  stage        from  to     estimate  state
     0  smoothing    -     chair
     0  recognition  -     chair
     0  mapping      -     chair

    Presses
      ms  gesture     button  delay  meant  held  result
    5130  short puff  jump       23     10    40  delivered
    6130  short puff  jump       16     10    40  delivered
    7130  short puff  jump       15     10    40  delivered
    8130  short puff  jump       24     10    40  delivered

    Presses:  4 intended, 4 delivered, 0 too late, 0 missed, 0 unintended
    Delay:    median 16 ms, 95th percentile 24 ms, worst 24 ms
    Messages: 1836 sent, 0 lost

    """
}

test "a device with no idle time drops the backlog from a slowdown, whenever that ends" {
  until_ms = each(1001..=2000)
  expect play(full_chair(until_ms), puffs(10)).report().contains(all_ten)
}

// With the example's bindings. The chair runs the first `count` stages, and the pc the rest.
fn full_chair_with(count: Int, until_ms: Int) -> Home {
  var home = full_chair(until_ms)
  home.setup.profile = example_with([]).setup.profile
  if count < 3 {
    home.setup.layout.devices = [
      Device {
        name: "chair",
        smoothing_ms: 10,
        recognition_ms: if count == 2 { 0 } else { none },
        mapping_ms: none,
      },
      Device { name: "pc", smoothing_ms: none, recognition_ms: 0, mapping_ms: 0 },
    ]
  }

  home
}

test "a held button comes first, even if it goes down just as the backlog is due to be dropped" {
  from = each(0..250) * 10
  text = play(full_chair_with(each(1..=3), 1254), "{from},-80,0,0\n4000,0,0,0\n{puffs(10)}", from)
    .report()
  expect not text.contains("cut short")
  expect text.lines().count(line => line.contains("jump") and line.ends_with("  delivered")) == 10
}

test "frames that only jitter or loss makes late restart no stage" {
  link = each(Link { delay_ms: 100, jitter_ms: 60 }, Link { delay_ms: 120, loss_percent: 30 })
  var home = Home { ..full_chair(1260), troubles: [] }
  change_links(edit home.setup, _ => link)
  expect play(home, puffs(10)).report() == play(home, puffs(10), policy: :pinned).report()
}

test "a second backlog is dropped as soon as the first if a slowdown left it, or else after 10 s" {
  var home = full_chair(1260)
  host = id_of(home.setup, "chair")
  headset = add_device(edit home.setup, Device {
    name: "headset",
    smoothing_ms: none,
    recognition_ms: none,
    mapping_ms: none,
  })

  set_link(edit home.setup, headset, host, Link { delay_ms: 1 })
  home.setup.layout.sensors = headset
  (second, from): (Trouble, Int) = each(
    (Trouble { fault: :slow(host, 2), from: 3000, until: 3260 }, 0),
    (Trouble { fault: :loss(headset, host, 100), from: 3000, until: 3130 }, 7),
  )
  home.troubles.push(second)
  presses = play(home, puffs(10)).presses("jump")
  expect presses.size == 10 and presses[from..].all(press => press.fate is not :discarded)
  expect presses.any(press => press.fate is :discarded) == (from > 0)
}
