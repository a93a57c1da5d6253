import random
import ./estimates { Status, View }
import ./fixtures {
  change_links, loss_everywhere, pi, position_of, sample_setup, slow_tablet, tablet, tv,
}
import ./games { play, play_sample, sample_trace }
import ./random_homes { can_keep_up, random_setup }

test "in a quiet home, each press takes the estimated 10 ms" {
  game = play_sample([])
  expect game.outcome.first == [tablet; 3] and game.outcome.moves == []
  expect game.outcome.presses == [
    [Press { intended_at: 2120, arrived_at: 2130, fate: :released(2170, :let_go) }],
    [Press { intended_at: 1010, arrived_at: 1020, fate: :released(1140, :let_go) }],
    [Press { intended_at: 450, arrived_at: 460, fate: :released(1430, :let_go) }],
    [Press { intended_at: 130, arrived_at: 140, fate: :released(1540, :let_go) }],
  ]
}

// A move is only worth making if a lower estimate means a lower delay.
test "with no jitter, a press really takes the delay that's estimated" {
  seed = each(0..200)
  var rng = random.new(seed)
  var setup = random_setup(edit rng)
  change_links(edit setup, link => Link { ..link, jitter_ms: 0 })
  count = setup.layout.devices.size
  var view = View.all_well(setup), troubles = List<Trouble>()
  for device in 0..count {
    slowdown = rng.between(1, 3)
    troubles.push(Trouble { fault: :slow(device, slowdown), from: 0 })
    view.statuses[device] = Frozen.of(Status { ..Status.well(count), slowdown })
  }

  game = play(Home { setup, troubles }, "6000,80,0,0\n6100,0,0,0\n", seed)
  placement = game.placement_at(Int.max_value())
  estimate = view.estimate(setup, placement) else panic("nothing is broken")
  expect (estimate.overload_ms == 0) == can_keep_up(game.home)
  if estimate.overload_ms > 0 { return }

  // If a sample leaves a device and comes back, the two stages there may wait for each other.
  is_round_trip = placement[0] == placement[2] and placement[0] != placement[1]
  wait_ms = if is_round_trip { setup.profile.sample_ms - 1 } else { 0 }
  expect game.rows is [row]
    and row.verdict is :delivered(intent, press)
    and 0 <= press.arrived_at - intent.at - estimate.delay_ms <= wait_ms
}

test "a home where no placement works is refused" {
  var setup = sample_setup()
  for edit device in setup.layout.devices { device.recognition_ms = none }
  expect play_sample([], setup) fails NoPlacement {}
}

test "where troubles overlap, the worst applies" {
  troubles = [slow_tablet(9, 0), slow_tablet(2, 0)]
    + loss_everywhere(sample_setup(), 60)
    + loss_everywhere(sample_setup(), 10)
  home = Home { setup: sample_setup(), troubles: each(troubles, troubles.reversed()) }
  conditions = Conditions.at(home, 0)
  expect conditions.slowdowns == [1, 9, 1, 1] and conditions.links[pi][tv]?.loss_percent == 60
}

test "a press can't overtake the work on it" {
  // The tv maps in 800 ms, so it skips from one sample to the newest, such as the one at 1,610.
  var setup = sample_setup()
  for device in [tablet, pi] { setup.layout.devices[device].mapping_ms = none }
  home = Home { setup, troubles: [Trouble { fault: :slow(tv, 200), from: 0 }] }
  trace = "1280,80,0,0\n1380,0,0,0\n"
  game = play(home, trace, policy: :pinned)
  expect game.presses("jump").all(press => press.fate is :discarded)
}

// Where the trace ends.

test "a button that's down when the trace ends comes up" {
  trace = "0,0,-80,0\n"
  game = play(Home { setup: sample_setup(), troubles: [] }, trace)
  expect game.fates("aim") is [:released(_, :silence)]
}

test "the last gesture of a trace is sent again if its message is lost" {
  troubles: List<Trouble> = [Trouble { fault: :loss(tablet, tv, 100), from: 1400, until: 1480 }]
  var setup = sample_setup()
  setup.profile.head.long_ms = 400
  trace = "1000,0,-80,0\n"
  expect play(Home { setup, troubles }, trace).presses("aim") is [press]
    and (press.intended_at, press.arrived_at) == (1400, 1490)
}

test "the last gesture is waited for, however long the links take" {
  var setup = sample_setup()
  change_links(edit setup, link => Link { ..link, delay_ms: 1000 })
  trace = "0,80,0,0\n100,0,0,0\n"
  game = play(Home { setup, troubles: [] }, trace, policy: :pinned)
  expect game.presses("jump") == [Press { intended_at: 330, arrived_at: 2334, fate: :discarded }]
}

test "a last row that changes nothing doesn't change what reaches the pad" {
  seed = each(0..60)
  var rng = random.new(seed)
  var setup = random_setup(edit rng)
  setup.profile.breath.long_ms = setup.profile.breath.gap_ms
  longest_ms = each(10, 400)
  change_links(edit setup, _ => Link { delay_ms: rng.between(1, longest_ms), loss_percent: 50 })
  trace = "1000,80,0,0\n1100,0,-80,0\n"
  arrivals = [trace, trace + "5000,0,-80,0\n"].map(text => {
    game = play(Home { setup, troubles: [] }, text, seed)
    game.outcome.presses.map(presses => presses.map(press => (press.intended_at, press.arrived_at)))
  })

  expect arrivals[0] == arrivals[1]
}

test "the sensors are read for longer by exactly the longest hold_ms" {
  var setup = sample_setup()
  signals = Trace.parse("ms,breath,turn,nod\n{sample_trace}")
  plain = last_reading(setup, signals)
  setup.profile.bindings[position_of(setup, "reload")].hold_ms = 1234
  setup.profile.bindings[position_of(setup, "aim")].hold_ms = 77
  expect last_reading(setup, signals) == plain + 1234
}

test "the last press has its time, even with the longest hold_ms" {
  var setup = sample_setup()
  setup.profile.bindings[position_of(setup, "jump")].hold_ms = 65_535
  game = play_sample([], setup)
  expect game.fates("jump") == [:released(2130 + 65_535, :let_go)] and game.is_flawless()
}
