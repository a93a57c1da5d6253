// Whole runs in which the controls come back after a trouble, and go on working when it ends.
import random
import ./fixtures { chair, cut_off, pi, sample_setup, tablet, tv }
import ./games { expect_whole_presses, play, play_sample }
import ./home { Fault, Home, Setup, Trouble }
import ./pad { Press }
import ./random_homes {
  calm_ending, can_keep_up, expect_last_puffs, home_with_no_idle_time, random_game, random_host,
  random_setup, random_trace, steady_trace, stormy_ms,
}

test "when a stage dies its buttons come up, and the next gesture works" {
  game = play_sample([Trouble { fault: :crash(tablet), from: 600 }])
  expect game.outcome.moves.map(move => (move.to, move.arrival)) == List.filled(3, (pi, :restarted))
  expect game.fates(each("aim", "run")) is [:released(at, _)] and 600 < at <= 600 + 250
  expect game.presses("jump")
    == [Press { intended_at: 2120, arrived_at: 2135, fate: :released(2175, :let_go) }]
}

test "the stages leave a device that's too far away, even if that takes two receivers" {
  home = Home.parse("""
    \{
      "devices": [
        \{"name": "hub", "mapping_ms": 1},
        \{"name": "phone", "smoothing_ms": 1},
        \{"name": "pi", "recognition_ms": 1},
        \{"name": "cloud", "smoothing_ms": 1, "recognition_ms": 1}
      ],
      "links": [
        \{"between": ["hub", "phone"], "delay_ms": 2},
        \{"between": ["phone", "pi"], "delay_ms": 2},
        \{"between": ["pi", "hub"], "delay_ms": 2},
        \{"between": ["hub", "cloud"], "delay_ms": 80}
      ],
      "sensors": "hub",
      "console": "hub",
      "profile": \{"bindings": [\{"button": "jump", "gesture": "short puff"}]},
      "troubles": [\{"from_ms": 500, "until_ms": 1500, "fault": \{"type": "crash", "device": "pi"}}]
    }
    """)
  trace = "3000,80,0,0\n3100,0,0,0\n"
  expect play(home, trace).presses("jump")
    == [Press { intended_at: 3130, arrived_at: 3139, fate: :released(3179, :let_go) }]
}

test "once things settle the stages stay put, and the controls work if they can" {
  game = random_game(each(0..500), ending: calm_ending())
  expect game.outcome.moves.all(move => move.at < stormy_ms + 1000)
  if can_keep_up(game.home) { expect_last_puffs(game) }
}

test "neither probation nor standby keeps my controls from coming back" {
  game = random_game(each(0..300), ending: calm_ending(), is_guarded: true)
  expect game.outcome.moves.all(move => move.at < stormy_ms + 1000)
  if can_keep_up(game.home) { expect_last_puffs(game) }
}

test "the controls come back even if that leaves some device with no idle time" {
  seed = each(0..150)
  var rng = random.new(seed)
  home = home_with_no_idle_time(edit rng, has_standby: each(false, true))

  // A backlog isn't dropped while a button is down, so this nod ends the latch.
  release = "5000,0,0,-80\n5100,0,0,0\n"
  expect_last_puffs(play(home, random_trace(edit rng) + release + calm_ending(), seed))
}

// When a trouble ends.

test "a device that was cut off, and kept running its stages, gives them up and gets them back" {
  game = play_sample(cut_off(sample_setup(), tablet, from: 600, until: 1200))
  expect game.outcome.moves.map(move => (move.to, move.arrival is :restarted))
    == List.filled(3, (pi, true)) + List.filled(3, (tablet, false))
  expect game.outcome.presses.map(presses => presses.size) == [1, 0, 1, 1]
}

test "a device that restarts doesn't draw the stages onto a link that's still cut" {
  game = play_sample([
    Trouble { fault: :loss(each(chair, tv), tablet, 100), from: 0 },
    Trouble { fault: :crash(tablet), from: 0, until: 1000 },
  ])
  expect game.outcome.moves.map(move => move.to) == [pi; 3]
}

// Plays through the end of troubles that the controls had survived. By then any backlog is gone.
fn expect_harmless_recovery(setup: Setup, lasting: [Trouble], seed: Int) {
  var rng = random.new(seed)
  troubles = lasting.map(trouble => if trouble.until is none and rng.chance(0.6) {
    Trouble { ..trouble, until: rng.between(7300, 7800) }
  } else {
    trouble
  })

  game = play(Home { setup, troubles }, steady_trace(), seed)
  expect game.outcome.moves.all(move => move.at < 7000 or move.before is not none)
  expect game.rows.size == 26
  expect_whole_presses(game)
}

// Troubles that never end, and that center on one of the devices that the stages start on.
fn troubles_of_a_host(edit rng: random.Rng, setup: Setup) -> List<Trouble> {
  host = random_host(edit rng, setup)
  var faults = List<Fault>()
  if rng.chance(0.7) { faults.push(:crash(host)) }
  if rng.chance(0.2) { faults.push(:slow(host, rng.between(2, 12))) }
  for other in setup.layout.neighbors(host) {
    if rng.chance(0.4) { faults.push(:loss(host, other, 100)) }
  }

  faults.map(fault => Trouble { fault, from: rng.below(1000) })
}

test "when troubles end, controls that were working go on working" {
  seed = each(0..150)
  var rng = random.new(seed)
  loop {
    setup = random_setup(edit rng)
    troubles = troubles_of_a_host(edit rng, setup)
    if troubles.size >= 2 and can_keep_up(Home { setup, troubles }) {
      return expect_harmless_recovery(setup, troubles, seed)
    }
  }
}

test "my controls go on working when a device that was cut off while taking a stage is back" {
  seed = each(0..100)
  var rng = random.new(seed)
  loop {
    setup = random_setup(edit rng)
    stall = Trouble { fault: :slow(random_host(edit rng, setup), 12), from: 0, until: 200 }
    rehearsal = play(Home { setup, troubles: [stall] }, "", seed)
    move = rehearsal.outcome.moves.first() else continue
    from = max(move.at + rng.between(-40, 10), 0)
    cuts = cut_off(setup, move.to, from, none)
    if can_keep_up(Home { setup, troubles: cuts }) {
      return expect_harmless_recovery(setup, [stall] + cuts, seed)
    }
  }
}
