import ./fixtures {
  chair, change_links, cut_off, loss_everywhere, pi, position_of, sample_setup, slow_tablet, tablet,
  tv,
}
import ./games { play, play_sample, sample_trace }
import ./layout { Device }

test "in a quiet home, each press takes the estimated 10 ms" {
  game = play_sample([])
  expect game.outcome.first == [tablet; 3] and game.outcome.moves == []
  expect game.outcome.presses == [
    [Press { intended_at: 2120, arrived_at: 2130, fate: :released(2170, :let_go) }],
    [Press { intended_at: 1010, arrived_at: 1020, fate: :released(1140, :let_go) }],
    [Press { intended_at: 450, arrived_at: 460, fate: :released(1430, :let_go) }],
    [Press { intended_at: 130, arrived_at: 140, fate: :released(1540, :let_go) }],
  ]
}

test "lost messages don't lose presses" {
  game = play_sample(
    [
      Trouble { fault: :loss(chair, tablet, 30), from: 0 },
      Trouble { fault: :loss(tv, tablet, 30), from: 0 },
    ],
    seed: each(1..20),
  )
  expect game.outcome.lost > 50 and game.is_flawless()
}

test "when the sensors die, the buttons come up after exactly the set silence" {
  game = play_sample([Trouble { fault: :crash(chair), from: 605 }])
  expect game.fates(each("aim", "run")) == [:released(600 + 10 + 250, :silence)]
  expect game.fates(each("jump", "reload")) == []
}

test "a console that restarts at once doesn't press again" {
  game = play_sample([Trouble { fault: :crash(tv), from: 465, until: 470 }])
  expect game.fates(each("aim", "run")) == [:released(465, :power_loss)]
  expect game.presses("reload").size == 1
}

test "a button that's down when the trace ends comes up" {
  trace = "0,0,-80,0\n"
  game = play(Home { setup: sample_setup(), troubles: [] }, trace)
  expect game.fates("aim") is [:released(_, :silence)]
}

test "a home where no placement works is refused" {
  var setup = sample_setup()
  for edit device in setup.layout.devices { device.recognition_ms = none }
  expect play_sample([], setup) fails NoPlacement {}
}

test "held buttons and a half-finished gesture move off a struggling device" {
  game = play_sample([slow_tablet(9, 860)])
  expect game.outcome.moves.map(move => (move.stage, move.from, move.to, move.arrival)) == [
    (:smoothing, tablet, pi, :carried([])),
    (:recognition, tablet, pi, :carried(["a half-finished puff"])),
    (:mapping, tablet, pi, :carried(["aim held", "run held"])),
  ]
  expect game.is_flawless()
}

test "nothing is lost or doubled, whenever the stages move out and back" {
  from = each(0..220) * 10
  game = play_sample([slow_tablet(9, from, from + 300)])
  expect game.outcome.moves.size == 6 and game.is_flawless()
}

test "nothing is lost or doubled in moves out and back, with a fifth of all messages lost" {
  from = each(0..110) * 20
  game = play_sample(
    [slow_tablet(9, from, from + 300)] + loss_everywhere(sample_setup(), 20),
    seed: from,
  )
  expect game.outcome.moves.size >= 6 and game.is_flawless()
}

test "a voluntary move waits until it would lower the estimate" {
  // At half speed the tablet still beats the pi, by 14 ms to 15.
  game = play_sample([slow_tablet(2, 0), slow_tablet(9, 500, 1000)])
  expect game.outcome.moves.all(move => move.at > 500)
  back = game.outcome.moves.filter(move => move.to == tablet)
  expect back.size == 3 and back.all(move => move.at > 1000)
  expect back.all(move => move.before?.delay_ms == 15 and move.after.delay_ms == 14)
}

test "a brief stall moves nothing" {
  game = play_sample([slow_tablet(9, 500, 530)])
  expect game.outcome.moves == [] and game.is_flawless()
}

test "stages move around a broken link with their state" {
  game = play_sample([Trouble { fault: :loss(each(chair, tv), tablet, 100), from: 600 }])
  expect game.outcome.moves.map(move => move.to) == [pi; 3] and game.is_flawless()
}

test "when a stage dies its buttons come up, and the next gesture works" {
  game = play_sample([Trouble { fault: :crash(tablet), from: 600 }])
  expect game.outcome.moves.map(move => (move.to, move.arrival)) == List.filled(3, (pi, :restarted))
  expect game.fates(each("aim", "run")) is [:released(at, _)] and 600 < at <= 600 + 250
  expect game.presses("jump")
    == [Press { intended_at: 2120, arrived_at: 2135, fate: :released(2175, :let_go) }]
}

test "a gesture isn't pressed twice, whenever its device dies or restarts" {
  from = each(0..110) * 20 + 5
  game = play_sample([Trouble { fault: :crash(tablet), from, until: from + each(5, 150, 9000) }])
  for (button, at) in [("jump", 2120), ("reload", 1010), ("aim", 450), ("run", 130)] {
    expect game.presses(button).size <= 1
    expect game.presses(button).all(press => press.intended_at == at)
  }
}

test "a device that was cut off, and kept running its stages, gives them up and gets them back" {
  game = play_sample(cut_off(sample_setup(), tablet, from: 600, until: 1200))
  expect game.outcome.moves.map(move => (move.to, move.arrival is :restarted))
    == List.filled(3, (pi, true)) + List.filled(3, (tablet, false))
  expect game.outcome.presses.map(presses => presses.size) == [1, 0, 1, 1]
}

test "the old host keeps its stages if the receiver dies during a move" {
  game = play_sample([slow_tablet(9, 500, 600), Trouble { fault: :crash(pi), from: 530 }])
  expect game.outcome.moves == [] and game.is_flawless()
}

test "a press that an outage makes late is discarded" {
  game = play_sample(cut_off(sample_setup(), tv, from: 2100, until: 2300))
  expect game.fates("jump") == [:discarded]
}

test "a tap isn't missed when its message is overtaken by one that doesn't repeat it" {
  var setup = sample_setup()
  setup.timing.resend_ms = setup.profile.sample_ms
  if edit setup.layout.links[tablet][tv] is some(link) { link.jitter_ms = 30 }
  setup.layout.devices[pi].recognition_ms = none
  setup.layout.devices[tv].mapping_ms = none
  game = play_sample([], setup, seed: each(1..20))
  expect game.outcome.lost == 0 and game.fates("jump") is [:released(_, :let_go)]
}

test "a backlog drains when samples leave a device and come back to it" {
  // From 60 ms on, the chair smooths at no cost and maps in 9 ms, and the tablet recognizes in 8.
  var setup = sample_setup()
  setup.layout.console = chair
  setup.layout.devices[chair] = Device {
    name: "chair",
    smoothing_ms: 0,
    recognition_ms: 4,
    mapping_ms: 3,
  }

  setup.layout.devices[tablet] = Device {
    name: "tablet",
    smoothing_ms: none,
    recognition_ms: 8,
    mapping_ms: none,
  }

  setup.layout.devices[pi] = Device {
    name: "pi",
    smoothing_ms: none,
    recognition_ms: none,
    mapping_ms: none,
  }

  home = Home { setup, troubles: [Trouble { fault: :slow(chair, 3), from: 0 }] }
  from = 6000 + each(0..20) * 10
  trace = "{from},80,0,0\n{from + 100},0,0,0\n"
  game = play(home, trace)
  expect game.outcome.moves.map(move => (move.stage, move.to, move.after.delay_ms))
    == [(:recognition, tablet, 23)]

  // A sample may also have to wait for one mapping job.
  expect game.presses("jump") is [press] and 23 <= press.arrived_at - press.intended_at <= 23 + 9
}

test "two brief stalls don't add up to a move" {
  game = play_sample([slow_tablet(9, 500, 530), slow_tablet(9, 900, 930)])
  expect game.outcome.moves == [] and game.is_flawless()
}

test "a stage keeps its state through an outage that's shorter than resend_ms, but no longer" {
  var setup = sample_setup()
  setup.timing.late_ms = 1000
  setup.timing.silence_ms = 1000
  length = each(490, 500)
  troubles: List<Trouble> = [
    Trouble { fault: :loss(chair, tablet, 100), from: 600, until: 600 + length },
  ]
  game = play_sample(troubles, setup, policy: :pinned)
  expect game.is_flawless() == (length < setup.timing.resend_ms)
}

test "a copy that a host offered before it died isn't reported as carried" {
  var setup = sample_setup()
  setup.timing.settle_ms = 300
  troubles = [slow_tablet(9, 500), Trouble { fault: :crash(tablet), from: 550 }]
  game = play_sample(troubles, setup)
  expect game.outcome.moves.map(move => (move.to, move.arrival)) == List.filled(3, (pi, :restarted))
}

test "a dead host's offer isn't reported as carried by a receiver that hears of it long after" {
  var setup = sample_setup()
  setup.layout.devices[tv].mapping_ms = none
  troubles = [
    slow_tablet(9, 500),
    Trouble { fault: :crash(tablet), from: 530 },
    Trouble { fault: :crash(pi), from: 530, until: 2000 },
  ]
  game = play_sample(troubles, setup)
  expect game.outcome.moves.filter(move => move.to == pi).map(move => move.arrival)
    == List.filled(3, :restarted)
}

test "where troubles overlap, the worst applies" {
  troubles = [slow_tablet(9, 0), slow_tablet(2, 0)]
    + loss_everywhere(sample_setup(), 60)
    + loss_everywhere(sample_setup(), 10)
  home = Home { setup: sample_setup(), troubles: each(troubles, troubles.reversed()) }
  conditions = Conditions.at(home, 0)
  expect conditions.slowdowns == [1, 9, 1, 1] and conditions.links[pi][tv]?.loss_percent == 60
}

test "a device that restarts doesn't draw the stages onto a link that's still cut" {
  game = play_sample([
    Trouble { fault: :loss(each(chair, tv), tablet, 100), from: 0 },
    Trouble { fault: :crash(tablet), from: 0, until: 1000 },
  ])
  expect game.outcome.moves.map(move => move.to) == [pi; 3]
}

test "a move that nobody heard of doesn't displace the running stages later" {
  // The pi takes the stages at 80, just as it's cut off, and the tablet carries on.
  cuts = cut_off(sample_setup(), pi, from: 80, until: 900)
  game = play_sample([slow_tablet(9, 0, 100)] + cuts)
  expect game.outcome.moves.map(move => (move.at, move.to)) == List.filled(3, (80, pi))
  expect game.is_flawless()
}

test "a move that a restart has made the others forget doesn't displace the running stages" {
  // The pi has the stages when it's cut off, and then all the others restart.
  cuts = cut_off(sample_setup(), pi, from: 200, until: 1800)
  restarts =
    [chair, tablet, tv].map(device => Trouble { fault: :crash(device), from: 200, until: 300 })
  home = Home { setup: sample_setup(), troubles: [slow_tablet(9, 0, 200)] + cuts + restarts }
  trace = "1000,0,-80,0\n2500,0,0,0\n"
  game = play(home, trace)
  expect game.fates("aim") == [:released(2540, :let_go)]
}

test "the stages leave a device that's too far away, even if that takes two receivers" {
  home = Home.parse("""
    \{
      "devices": [
        \{"name": "hub", "mapping_ms": 1},
        \{"name": "phone", "smoothing_ms": 1},
        \{"name": "pi", "recognition_ms": 1},
        \{"name": "cloud", "smoothing_ms": 1, "recognition_ms": 1}
      ],
      "links": [
        \{"between": ["hub", "phone"], "delay_ms": 2},
        \{"between": ["phone", "pi"], "delay_ms": 2},
        \{"between": ["pi", "hub"], "delay_ms": 2},
        \{"between": ["hub", "cloud"], "delay_ms": 80}
      ],
      "sensors": "hub",
      "console": "hub",
      "profile": \{"bindings": [\{"button": "jump", "gesture": "short puff"}]},
      "troubles": [\{"from_ms": 500, "until_ms": 1500, "fault": \{"type": "crash", "device": "pi"}}]
    }
    """)
  trace = "3000,80,0,0\n3100,0,0,0\n"
  expect play(home, trace).presses("jump")
    == [Press { intended_at: 3130, arrived_at: 3139, fate: :released(3179, :let_go) }]
}

test "a voluntary move doesn't count the time that a different one was called for" {
  // The chair plays alone, until the tablet is quicker for 180 ms and then the pi is for 120.
  var setup = sample_setup()
  setup.timing.settle_ms = 200
  setup.profile.sample_ms = 20
  setup.layout.console = chair
  setup.layout.devices[chair].recognition_ms = 12
  setup.layout.devices[chair].mapping_ms = 3
  troubles = [
    slow_tablet(30, 0, 1000),
    slow_tablet(30, 1180),
    Trouble { fault: :slow(pi, 30), from: 0, until: 1180 },
    Trouble { fault: :slow(pi, 30), from: 1300 },
  ]
  game = play_sample(troubles, setup)
  expect game.outcome.moves.map(move => move.to) == [chair; 3]
}

test "the last gesture of a trace is sent again if its message is lost" {
  troubles: List<Trouble> = [Trouble { fault: :loss(tablet, tv, 100), from: 1400, until: 1480 }]
  var setup = sample_setup()
  setup.profile.head.long_ms = 400
  trace = "1000,0,-80,0\n"
  expect play(Home { setup, troubles }, trace).presses("aim") is [press]
    and (press.intended_at, press.arrived_at) == (1400, 1490)
}

test "the last gesture is waited for, however long the links take" {
  var setup = sample_setup()
  change_links(edit setup, link => Link { ..link, delay_ms: 1000 })
  trace = "0,80,0,0\n100,0,0,0\n"
  game = play(Home { setup, troubles: [] }, trace, policy: :pinned)
  expect game.presses("jump") == [Press { intended_at: 330, arrived_at: 2334, fate: :discarded }]
}

test "a press can't overtake the work on it" {
  // The tv maps in 800 ms, so it skips from one sample to the newest, such as the one at 1,610.
  var setup = sample_setup()
  for device in [tablet, pi] { setup.layout.devices[device].mapping_ms = none }
  home = Home { setup, troubles: [Trouble { fault: :slow(tv, 200), from: 0 }] }
  trace = "1280,80,0,0\n1380,0,0,0\n"
  game = play(home, trace, policy: :pinned)
  expect game.presses("jump").all(press => press.fate is :discarded)
}

// If the pi takes over from the tablet, it has exactly sample_ms of work.
fn setup_with_full_pi() -> Setup {
  var setup = sample_setup()
  setup.layout.devices[chair].smoothing_ms = none
  setup.layout.devices[tv].mapping_ms = none
  setup.layout.devices[pi].recognition_ms = 6
  setup
}

test "a backlog that leaves the presses in time costs no gesture" {
  home = Home { setup: setup_with_full_pi(), troubles: [slow_tablet(9, each(0..20) * 100)] }
  game = play(home, sample_trace)
  expect game.outcome.moves.size == 3 and game.is_flawless()
}

test "a device with no idle time doesn't stay behind for good, and my hold ends first" {
  // The pi takes over with a backlog of 200 ms.
  setup = setup_with_full_pi()
  troubles: List<Trouble> = [Trouble { fault: :loss(chair, tablet, 100), from: 600 }]
  trace = "300,0,-80,0\n2000,0,0,0\n3000,80,0,0\n3100,0,0,0\n"
  game = play(Home { setup, troubles }, trace)
  expect game.outcome.moves.map(move => move.to) == [pi; 3]
  expect game.fates("aim") is [:released(at, :let_go)] and at > 2000
  expect game.presses("jump")
    == [Press { intended_at: 3330, arrived_at: 3348, fate: :released(3388, :let_go) }]
}

test "the sensors are read for longer by exactly the longest hold_ms" {
  var setup = sample_setup()
  signals = Trace.parse("ms,breath,turn,nod\n{sample_trace}")
  plain = last_reading(setup, signals)
  setup.profile.bindings[position_of(setup, "reload")].hold_ms = 1234
  setup.profile.bindings[position_of(setup, "aim")].hold_ms = 77
  expect last_reading(setup, signals) == plain + 1234
}

test "the last press has its time, even with the longest hold_ms" {
  var setup = sample_setup()
  setup.profile.bindings[position_of(setup, "jump")].hold_ms = 65_535
  game = play_sample([], setup)
  expect game.fates("jump") == [:released(2130 + 65_535, :let_go)] and game.is_flawless()
}

test "a charge doesn't keep a backlog from being dropped, and lasts through that" {
  var setup = setup_with_full_pi()
  setup.profile.bindings[position_of(setup, "jump")].hold_ms = 5000
  troubles: List<Trouble> = [Trouble { fault: :loss(chair, tablet, 100), from: 600 }]
  trace = "100,80,0,0\n200,0,0,0\n3000,0,-80,0\n3500,0,0,0\n"
  game = play(Home { setup, troubles }, trace)
  expect game.fates("jump") == [:released(440 + 5000, :let_go)]
  expect game.presses("aim")
    == [Press { intended_at: 3150, arrived_at: 3168, fate: :released(3548, :let_go) }]
}

test "the silence ends a charge if smoothing is too slow to start again after a dropped backlog" {
  var setup = setup_with_full_pi()
  setup.profile.smoothing_ms = 300
  setup.profile.bindings[position_of(setup, "jump")].hold_ms = 5000
  troubles: List<Trouble> = [Trouble { fault: :loss(chair, tablet, 100), from: 1000 }]
  trace = "100,100,0,0\n300,0,0,0\n3000,0,-80,0\n3500,0,0,0\n"
  game = play(Home { setup, troubles }, trace)
  expect game.fates("jump") is [:released(at, :silence)] and at > 1000 + 2 * 250
  expect game.fates("aim") is [:released(_, :let_go)]
}
