// Whole runs with a device that keeps slowing down.
import random
import ./estimates { View }
import ./fixtures { bursts, example_with, home_of, id_of, jump_and_fire, pi, tablet, tablet_and_pi }
import ./games { all_ten, play, puffs }
import ./home { Fault, Home, Trouble }
import ./layout { DeviceId }
import ./planning { plan }
import ./random_homes { calm_ending, can_keep_up, expect_last_puffs, random_host, random_setup }

// The last of these ends at 14,920.
fn stutters() -> List<Trouble> {
  bursts(:slow(tablet, 12), from: 1000, lasts_ms: 60, every_ms: 140, count: 100)
}

test "pinned stages ride out a tablet that's slow for 60 ms in every 140" {
  expect play(example_with(stutters()), puffs(10), policy: :pinned).report() == """
    Stages
    ms  stage        from  to      estimate  state
     0  smoothing    -     tablet
     0  recognition  -     tablet
     0  mapping      -     tablet

    Presses
       ms  gesture     button  delay  meant  held  result
     5330  short puff  jump       73     10    40  delivered
     6330  short puff  jump       56     10    40  delivered
     7330  short puff  jump       45     10    40  delivered
     8330  short puff  jump       32     10    40  delivered
     9330  short puff  jump       25     10    40  delivered
    10330  short puff  jump       17     10    40  delivered
    11330  short puff  jump       14     10    40  delivered
    12330  short puff  jump       11     10    55  delivered
    13330  short puff  jump       57     10    40  delivered
    14330  short puff  jump       45     10    40  delivered

    Presses:  10 intended, 10 delivered, 0 too late, 0 missed, 0 unintended
    Delay:    median 32 ms, 95th percentile 73 ms, worst 73 ms
    Messages: 10679 sent, 933 lost

    """
}

test "the stages don't chase a tablet that's slow for 60 ms in every 140" {
  game = play(example_with(stutters()), puffs(10), seed: each(1..4))
  expect game.outcome.moves.count(move => 4000 <= move.at <= 14_920) == 0
  expect game.report().contains(all_ten)
}

test "the stages come back 5 s after the last of three slowdowns, but at once after one or two" {
  (count, wait_ms) = each((1, 0), (2, 0), (3, 5000), (100, 5000))
  troubles = stutters()[..count]
  end = troubles[count - 1].from + 60
  outcome = play(example_with(troubles), "25000,0,0,0\n").outcome
  expect outcome.moves.last() is some(move)
    and move.to == tablet
    and 0 < move.at - end - wait_ms < 100
}

test "my hold lasts while the tablet is slow for 60 ms in every 140" {
  text = play(example_with(stutters()), "300,-80,0,0\n22000,0,0,0\n", seed: each(1..20)).report()
  expect text.contains("1 intended, 1 delivered, 0 too late")
}

fn three_slowdowns() -> List<Trouble> {
  bursts(:slow(tablet, 3), from: 2000, lasts_ms: 500, every_ms: 1000, count: 3)
}

test "the stages follow two slowdowns out and back, and stay away for 5 s after the third" {
  home = home_of([tablet_and_pi, jump_and_fire], three_slowdowns())
  expect play(home, "1000,-70,0,0\n11000,0,0,0\n").report() == """
    Stages
      ms  stage        from    to      estimate  state
       0  smoothing    -       tablet
       0  recognition  -       tablet
       0  mapping      -       tablet
    2060  smoothing    tablet  pi      16 -> 13  carried
    2060  recognition  tablet  pi      16 -> 13  carried
    2060  mapping      tablet  pi      16 -> 13  carried, with fire held
    2540  smoothing    pi      tablet  13 -> 10  carried
    2540  recognition  pi      tablet  13 -> 10  carried
    2540  mapping      pi      tablet  13 -> 10  carried, with fire held
    3060  smoothing    tablet  pi      16 -> 13  carried
    3060  recognition  tablet  pi      16 -> 13  carried
    3060  mapping      tablet  pi      16 -> 13  carried, with fire held
    3540  smoothing    pi      tablet  13 -> 10  carried
    3540  recognition  pi      tablet  13 -> 10  carried
    3540  mapping      pi      tablet  13 -> 10  carried, with fire held
    4060  smoothing    tablet  pi      16 -> 13  carried
    4060  recognition  tablet  pi      16 -> 13  carried
    4060  mapping      tablet  pi      16 -> 13  carried, with fire held
    9540  smoothing    pi      tablet  13 -> 10  carried
    9540  recognition  pi      tablet  13 -> 10  carried
    9540  mapping      pi      tablet  13 -> 10  carried, with fire held

    Presses
      ms  gesture   button  delay  meant  held  result
    1410  long sip  fire       10   9610  9610  delivered

    Presses:  1 intended, 1 delivered, 0 too late, 0 missed, 0 unintended
    Delay:    median 10 ms, 95th percentile 10 ms, worst 10 ms
    Messages: 8498 sent, 0 lost

    """
}

test "a rescue goes to an unsteady device, and is estimated at that device's worst" {
  crash = Trouble { fault: :crash(pi), from: 6000 }
  home = home_of([tablet_and_pi, jump_and_fire], three_slowdowns() + [crash])
  expect play(home, "5000,80,0,0\n5100,0,0,0\n7000,80,0,0\n7100,0,0,0\n").report() == """
    Stages
      ms  stage        from    to      estimate      state
       0  smoothing    -       tablet
       0  recognition  -       tablet
       0  mapping      -       tablet
    2060  smoothing    tablet  pi      16 -> 13      carried
    2060  recognition  tablet  pi      16 -> 13      carried
    2060  mapping      tablet  pi      16 -> 13      carried
    2540  smoothing    pi      tablet  13 -> 10      carried
    2540  recognition  pi      tablet  13 -> 10      carried
    2540  mapping      pi      tablet  13 -> 10      carried
    3060  smoothing    tablet  pi      16 -> 13      carried
    3060  recognition  tablet  pi      16 -> 13      carried
    3060  mapping      tablet  pi      16 -> 13      carried
    3540  smoothing    pi      tablet  13 -> 10      carried
    3540  recognition  pi      tablet  13 -> 10      carried
    3540  mapping      pi      tablet  13 -> 10      carried
    4060  smoothing    tablet  pi      16 -> 13      carried
    4060  recognition  tablet  pi      16 -> 13      carried
    4060  mapping      tablet  pi      16 -> 13      carried
    6160  smoothing    pi      tablet  broken -> 16  restarted
    6160  recognition  pi      tablet  broken -> 16  restarted
    6160  mapping      pi      tablet  broken -> 16  restarted

    Presses
      ms  gesture     button  delay  meant  held  result
    5130  short puff  jump       13     10    40  delivered
    7130  short puff  jump       10     10    40  delivered

    Presses:  2 intended, 2 delivered, 0 too late, 0 missed, 0 unintended
    Delay:    median 10 ms, 95th percentile 13 ms, worst 13 ms
    Messages: 5411 sent, 0 lost

    """
}

fn pc_and_tablet(troubles: [Trouble]) -> Home {
  home = Home.parse("""
    \{
      "devices": [
        \{"name": "pc", "smoothing_ms": 3, "recognition_ms": 3, "mapping_ms": 3},
        \{"name": "tablet", "smoothing_ms": 2, "recognition_ms": 2, "mapping_ms": 2}
      ],
      "links": [\{"between": ["pc", "tablet"], "delay_ms": 1}],
      "sensors": "pc",
      "console": "pc",
      "profile": \{"bindings": [\{"button": "jump", "gesture": "short puff"}]}
    }
    """)
  Home { ..home, troubles }
}

test "pinned stages fall behind on a tablet that's slow for 30 ms in every 50" {
  home =
    pc_and_tablet(bursts(:slow(tablet, 12), from: 1000, lasts_ms: 30, every_ms: 50, count: 280))
  expect play(home, puffs(10), policy: :pinned).report() == """
    Stages
    ms  stage        from  to      estimate  state
     0  smoothing    -     tablet
     0  recognition  -     tablet
     0  mapping      -     tablet

    Presses
       ms  gesture     button  delay  meant  held  result
     5130  short puff  jump      161     10     -  too late, discarded
     6130  short puff  jump        -     10     -  missed
     7130  short puff  jump      209     10     -  too late, discarded
     8130  short puff  jump        -     10     -  missed
     9130  short puff  jump      257     10     -  too late, discarded
    10130  short puff  jump        -     10     -  missed
    11130  short puff  jump      305     10     -  too late, discarded
    12130  short puff  jump        -     10     -  missed
    13130  short puff  jump      353     10     -  too late, discarded
    14130  short puff  jump        -     10     -  missed

    Presses:  10 intended, 0 delivered, 5 too late, 5 missed, 0 unintended
    Messages: 4183 sent, 0 lost

    """
}

test "the stages leave a tablet that keeps slowing down, however that falls between heartbeats" {
  (lasts_ms, every_ms) = each((30, 50), (15, 20), (17, 33), (40, 80))
  from = each(1000..1020)
  count = 14_000 / every_ms
  home = pc_and_tablet(bursts(:slow(tablet, 12), from, lasts_ms, every_ms, count))
  game = play(home, puffs(10))
  expect game.outcome.moves.last_items(3).map(move => move.to) == [id_of(home.setup, "pc"); 3]
  expect game.outcome.moves.all(move => move.at < 4000)
  expect game.report().contains(all_ten)
}

const bursts_until = 12_500

// The slowdowns and the gaps have no fixed lengths, though in some homes all of them are short.
fn random_bursts(edit rng: random.Rng, device: DeviceId) -> List<Trouble> {
  longest_ms = [3, 30, 100, 500][rng.below(4)]
  var troubles = List<Trouble>(), from = rng.below(100)
  while from < bursts_until {
    until = min(from + rng.between(1, longest_ms), bursts_until)
    times = if troubles.size % 3 == 0 { 12 } else { rng.between(2, 12) }
    troubles.push(Trouble { fault: :slow(device, times), from, until })
    from = until + rng.between(1, longest_ms)
  }

  troubles
}

test "a device that keeps slowing down doesn't keep my controls from coming back" {
  set_time_limit(120s)
  seed = each(0..150)
  var rng = random.new(seed)
  loop {
    setup = random_setup(edit rng)
    host = random_host(edit rng, setup)
    if not can_keep_up(Home { setup, troubles: [Trouble { fault: :slow(host, 12), from: 0 }] }) {
      continue
    }

    trace = "{calm_ending()}{bursts_until + 10_000},0,0,0\n"
    game = play(Home { setup, troubles: random_bursts(edit rng, host) }, trace, seed)
    expect_last_puffs(game)
    expect game.outcome.moves.count(move => 4000 <= move.at <= bursts_until) == 0

    // Afterward, the stages are where they would stay if it had never been slow.
    expect plan(setup, View.all_well(setup), game.placement_at(bursts_until + 10_000)) is none
    return
  }
}

test "a device's past slowness doesn't stop a rescue that needs it" {
  seed = each(0..150)
  var rng = random.new(seed)
  loop {
    setup = random_setup(edit rng)
    needed = rng.below(setup.layout.devices.size)
    other = rng.choice(setup.layout.neighbors(needed)) else continue
    neighbor = rng.choice(setup.layout.neighbors(other)) else continue
    faults: List<Fault> = [
      :crash(other),
      :slow(other, rng.between(2, 12)),
      :loss(other, neighbor, 95),
    ]
    lasting = Trouble { fault: faults[seed % 3], from: rng.between(1500, 2000) }
    as_if = if seed % 3 == 2 {
      Trouble { ..lasting, fault: :loss(other, neighbor, 100) }
    } else {
      lasting
    }

    stall = Trouble { fault: :slow(needed, 12), from: 0 }
    if can_keep_up(Home { setup, troubles: [stall] })
        and can_keep_up(Home { setup, troubles: [as_if] })
        and not can_keep_up(Home { setup, troubles: [as_if, stall] }, idle_ms: 0) {
      blips = bursts(stall.fault, from: 0, lasts_ms: 1, every_ms: 333, count: 40)
      home = Home { setup, troubles: blips + [lasting] }
      return expect_last_puffs(play(home, calm_ending(), seed))
    }
  }
}
