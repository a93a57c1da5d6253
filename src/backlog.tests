// Whole runs in which a device has a backlog to work off, or has no idle time and must drop it.
import random
import ./fixtures {
  add_device, chair, change_links, example_with, id_of, pi, position_of, sample_setup, set_link,
  slow_tablet, tablet, tv,
}
import ./games { all_ten, play, puffs, sample_trace }
import ./home { Fault, Home, Trouble }
import ./layout { Device, Link }
import ./pad { Press }
import ./random_homes {
  can_keep_up, first_hosts, random_host, random_setup, route_links, steady_trace,
}

test "a backlog drains when samples leave a device and come back to it" {
  // From 60 ms on, the chair smooths at no cost and maps in 9 ms, and the tablet recognizes in 8.
  var setup = sample_setup()
  setup.layout.console = chair
  setup.layout.devices[chair] = Device {
    name: "chair",
    smoothing_ms: 0,
    recognition_ms: 4,
    mapping_ms: 3,
  }

  setup.layout.devices[tablet] = Device {
    name: "tablet",
    smoothing_ms: none,
    recognition_ms: 8,
    mapping_ms: none,
  }

  setup.layout.devices[pi] = Device {
    name: "pi",
    smoothing_ms: none,
    recognition_ms: none,
    mapping_ms: none,
  }

  home = Home { setup, troubles: [Trouble { fault: :slow(chair, 3), from: 0 }] }
  from = 6000 + each(0..20) * 10
  trace = "{from},80,0,0\n{from + 100},0,0,0\n"
  game = play(home, trace)
  expect game.outcome.moves.map(move => (move.stage, move.to, move.after.delay_ms))
    == [(:recognition, tablet, 23)]

  // A sample may also have to wait for one mapping job.
  expect game.presses("jump") is [press] and 23 <= press.arrived_at - press.intended_at <= 23 + 9
}

// If the pi takes over from the tablet, it has exactly sample_ms of work.
fn setup_with_full_pi() -> Setup {
  var setup = sample_setup()
  setup.layout.devices[chair].smoothing_ms = none
  setup.layout.devices[tv].mapping_ms = none
  setup.layout.devices[pi].recognition_ms = 6
  setup
}

test "a backlog that leaves the presses in time costs no gesture" {
  home = Home { setup: setup_with_full_pi(), troubles: [slow_tablet(9, each(0..20) * 100)] }
  game = play(home, sample_trace)
  expect game.outcome.moves.size == 3 and game.is_flawless()
}

test "a device with no idle time doesn't stay behind for good, and my hold ends first" {
  // The pi takes over with a backlog of 200 ms.
  setup = setup_with_full_pi()
  troubles: List<Trouble> = [Trouble { fault: :loss(chair, tablet, 100), from: 600 }]
  trace = "300,0,-80,0\n2000,0,0,0\n3000,80,0,0\n3100,0,0,0\n"
  game = play(Home { setup, troubles }, trace)
  expect game.outcome.moves.map(move => move.to) == [pi; 3]
  expect game.fates("aim") is [:released(at, :let_go)] and at > 2000
  expect game.presses("jump")
    == [Press { intended_at: 3330, arrived_at: 3348, fate: :released(3388, :let_go) }]
}

test "a charge doesn't keep a backlog from being dropped, and lasts through that" {
  var setup = setup_with_full_pi()
  setup.profile.bindings[position_of(setup, "jump")].hold_ms = 5000
  troubles: List<Trouble> = [Trouble { fault: :loss(chair, tablet, 100), from: 600 }]
  trace = "100,80,0,0\n200,0,0,0\n3000,0,-80,0\n3500,0,0,0\n"
  game = play(Home { setup, troubles }, trace)
  expect game.fates("jump") == [:released(440 + 5000, :let_go)]
  expect game.presses("aim")
    == [Press { intended_at: 3150, arrived_at: 3168, fate: :released(3548, :let_go) }]
}

test "the silence ends a charge if smoothing is too slow to start again after a dropped backlog" {
  var setup = setup_with_full_pi()
  setup.profile.smoothing_ms = 300
  setup.profile.bindings[position_of(setup, "jump")].hold_ms = 5000
  troubles: List<Trouble> = [Trouble { fault: :loss(chair, tablet, 100), from: 1000 }]
  trace = "100,100,0,0\n300,0,0,0\n3000,0,-80,0\n3500,0,0,0\n"
  game = play(Home { setup, troubles }, trace)
  expect game.fates("jump") is [:released(at, :silence)] and at > 1000 + 2 * 250
  expect game.fates("aim") is [:released(_, :let_go)]
}

// The chair has no idle time, and runs at half speed from 1,000.
fn full_chair(until_ms: Int) -> Home {
  Home.parse("""
    \{
      "devices": [
        \{"name": "chair", "smoothing_ms": 3, "recognition_ms": 4, "mapping_ms": 3},
        \{"name": "pc"}
      ],
      "links": [\{"between": ["chair", "pc"], "delay_ms": 5, "jitter_ms": 10}],
      "sensors": "chair",
      "console": "pc",
      "profile": \{"bindings": [\{"button": "jump", "gesture": "short puff"}]},
      "troubles": [\{
        "from_ms": 1000, "until_ms": {until_ms},
        "fault": \{"type": "slow", "device": "chair", "times": 2}
      }]
    }
    """)
}

test "pinned stages keep a backlog that makes half my presses late" {
  expect play(full_chair(1260), puffs(10), policy: :pinned).report() == """
    Stages
    ms  stage        from  to     estimate  state
     0  smoothing    -     chair
     0  recognition  -     chair
     0  mapping      -     chair

    Presses
       ms  gesture     button  delay  meant  held  result
     5130  short puff  jump      149     10    40  delivered
     6130  short puff  jump      155     10     -  too late, discarded
     7130  short puff  jump      149     10    40  delivered
     8130  short puff  jump      152     10     -  too late, discarded
     9130  short puff  jump      155     10     -  too late, discarded
    10130  short puff  jump      153     10     -  too late, discarded
    11130  short puff  jump      152     10     -  too late, discarded
    12130  short puff  jump      150     10    40  delivered
    13130  short puff  jump      152     10     -  too late, discarded
    14130  short puff  jump      147     10    40  delivered

    Presses:  10 intended, 4 delivered, 6 too late, 0 missed, 0 unintended
    Delay:    median 149 ms, 95th percentile 150 ms, worst 150 ms
    Messages: 3041 sent, 0 lost

    """
}

test "a backlog that makes half my presses late is dropped, and the report lists no restart" {
  expect play(full_chair(1260), puffs(4)).report() == """
    Stages
    ms  stage        from  to     estimate  state
     0  smoothing    -     chair
     0  recognition  -     chair
     0  mapping      -     chair

    Presses
      ms  gesture     button  delay  meant  held  result
    5130  short puff  jump       23     10    40  delivered
    6130  short puff  jump       16     10    40  delivered
    7130  short puff  jump       15     10    40  delivered
    8130  short puff  jump       24     10    40  delivered

    Presses:  4 intended, 4 delivered, 0 too late, 0 missed, 0 unintended
    Delay:    median 16 ms, 95th percentile 24 ms, worst 24 ms
    Messages: 1836 sent, 0 lost

    """
}

test "a device with no idle time drops the backlog from a slowdown, whenever that ends" {
  until_ms = each(1001..=2000)
  expect play(full_chair(until_ms), puffs(10)).report().contains(all_ten)
}

test "frames that only jitter or loss makes late restart no stage" {
  link = each(Link { delay_ms: 100, jitter_ms: 60 }, Link { delay_ms: 120, loss_percent: 30 })
  var home = Home { ..full_chair(1260), troubles: [] }
  change_links(edit home.setup, _ => link)
  expect play(home, puffs(10)).report() == play(home, puffs(10), policy: :pinned).report()
}

test "a second backlog is dropped as soon as the first if a slowdown left it, or else after 10 s" {
  var home = full_chair(1260)
  host = id_of(home.setup, "chair")
  headset = add_device(edit home.setup, Device {
    name: "headset",
    smoothing_ms: none,
    recognition_ms: none,
    mapping_ms: none,
  })

  set_link(edit home.setup, headset, host, Link { delay_ms: 1 })
  home.setup.layout.sensors = headset
  (second, from): (Trouble, Int) = each(
    (Trouble { fault: :slow(host, 2), from: 3000, until: 3260 }, 0),
    (Trouble { fault: :loss(headset, host, 100), from: 3000, until: 3130 }, 7),
  )
  home.troubles.push(second)
  presses = play(home, puffs(10)).presses("jump")
  expect presses.size == 10 and presses[from..].all(press => press.fate is not :discarded)
  expect presses.any(press => press.fate is :discarded) == (from > 0)
}

// With the example's bindings. The chair runs the first `count` stages, and the pc the rest.
fn full_chair_with(count: Int, until_ms: Int) -> Home {
  var home = full_chair(until_ms)
  home.setup.profile = example_with([]).setup.profile
  if count < 3 {
    home.setup.layout.devices = [
      Device {
        name: "chair",
        smoothing_ms: 10,
        recognition_ms: if count == 2 { 0 } else { none },
        mapping_ms: none,
      },
      Device { name: "pc", smoothing_ms: none, recognition_ms: 0, mapping_ms: 0 },
    ]
  }

  home
}

test "a held button comes first, even if it goes down just as the backlog is due to be dropped" {
  from = each(0..250) * 10
  text = play(full_chair_with(each(1..=3), 1254), "{from},-80,0,0\n4000,0,0,0\n{puffs(10)}", from)
    .report()
  expect not text.contains("cut short")
  expect text.lines().count(line => line.contains("jump") and line.ends_with("  delivered")) == 10
}

// Some host has exactly `sample_ms` of work, and a brief trouble leaves a backlog of about
// `late_ms`.
fn home_with_backlog(edit rng: random.Rng) -> Home {
  loop {
    setup = random_setup(edit rng)
    calm = Home { setup, troubles: [] }
    if can_keep_up(calm) or not can_keep_up(calm, idle_ms: 0) { continue }
    (one, other) = rng.choice(route_links(setup, first_hosts(setup))) else continue
    fault: Fault = if rng.chance(0.5) {
      :slow(random_host(edit rng, setup), 200)
    } else {
      :loss(one, other, 100)
    }

    return Home {
      setup,
      troubles: [Trouble { fault, from: 100, until: 100 + rng.between(105, 140) }],
    }
  }
}

test "no backlog leaves any of my presses late for good" {
  seed = each(0..200)
  var rng = random.new(seed)
  game = play(home_with_backlog(edit rng), steady_trace(), seed)
  expect game.rows.count(row => row.verdict is :delivered(_, _)) == 26
}
