// Whole runs in which the stages move from one living host to another.
import random
import ./fixtures { chair, cut_off, loss_everywhere, pi, sample_setup, slow_tablet, tablet, tv }
import ./games { Game, expect_whole_presses, play, play_sample }
import ./home { Home, Trouble }
import ./layout { Percent }
import ./random_homes { game_end, random_trace, restless_home }

// When they move.

test "a voluntary move waits until it would lower the estimate" {
  // At half speed the tablet still beats the pi, by 14 ms to 15.
  game = play_sample([slow_tablet(2, 0), slow_tablet(9, 500, 1000)])
  expect game.outcome.moves.all(move => move.at > 500)
  back = game.outcome.moves.filter(move => move.to == tablet)
  expect back.size == 3 and back.all(move => move.at > 1000)
  expect back.all(move => move.before?.delay_ms == 15 and move.after.delay_ms == 14)
}

test "a voluntary move doesn't count the time that a different one was called for" {
  // The chair plays alone, until the tablet is quicker for 180 ms and then the pi is for 120.
  var setup = sample_setup()
  setup.timing.settle_ms = 200
  setup.profile.sample_ms = 20
  setup.layout.console = chair
  setup.layout.devices[chair].recognition_ms = 12
  setup.layout.devices[chair].mapping_ms = 3
  troubles = [
    slow_tablet(30, 0, 1000),
    slow_tablet(30, 1180),
    Trouble { fault: :slow(pi, 30), from: 0, until: 1180 },
    Trouble { fault: :slow(pi, 30), from: 1300 },
  ]
  game = play_sample(troubles, setup)
  expect game.outcome.moves.map(move => move.to) == [chair; 3]
}

test "a brief stall moves nothing" {
  game = play_sample([slow_tablet(9, 500, 530)])
  expect game.outcome.moves == [] and game.is_flawless()
}

test "two brief stalls don't add up to a move" {
  game = play_sample([slow_tablet(9, 500, 530), slow_tablet(9, 900, 930)])
  expect game.outcome.moves == [] and game.is_flawless()
}

// What they carry.

test "held buttons and a half-finished gesture move off a struggling device" {
  game = play_sample([slow_tablet(9, 860)])
  expect game.outcome.moves.map(move => (move.stage, move.from, move.to, move.arrival)) == [
    (:smoothing, tablet, pi, :carried([])),
    (:recognition, tablet, pi, :carried(["a half-finished puff"])),
    (:mapping, tablet, pi, :carried(["aim held", "run held"])),
  ]
  expect game.is_flawless()
}

test "nothing is lost or doubled, whenever the stages move out and back" {
  from = each(0..220) * 10
  game = play_sample([slow_tablet(9, from, from + 300)])
  expect game.outcome.moves.size == 6 and game.is_flawless()
}

test "nothing is lost or doubled in moves out and back, with a fifth of all messages lost" {
  from = each(0..110) * 20
  game = play_sample(
    [slow_tablet(9, from, from + 300)] + loss_everywhere(sample_setup(), 20),
    seed: from,
  )
  expect game.outcome.moves.size >= 6 and game.is_flawless()
}

test "stages move around a broken link with their state" {
  game = play_sample([Trouble { fault: :loss(each(chair, tv), tablet, 100), from: 600 }])
  expect game.outcome.moves.map(move => move.to) == [pi; 3] and game.is_flawless()
}

test "a stage keeps its state through an outage that's shorter than resend_ms, but no longer" {
  var setup = sample_setup()
  setup.timing.late_ms = 1000
  setup.timing.silence_ms = 1000
  length = each(490, 500)
  troubles: List<Trouble> = [
    Trouble { fault: :loss(chair, tablet, 100), from: 600, until: 600 + length },
  ]
  game = play_sample(troubles, setup, policy: :pinned)
  expect game.is_flawless() == (length < setup.timing.resend_ms)
}

fn restless_game(seed: Int, loss: Percent) -> Game {
  var rng = random.new(seed)
  home = restless_home(edit rng, loss)
  play(home, random_trace(edit rng) + "{game_end},0,0,0\n", seed)
}

test "however the stages move, every gesture counts and every hold lasts" {
  game = restless_game(each(0..250), loss: each(0, 20))
  expect game.outcome.moves.all(move => move.arrival is :carried(_))
  expect_whole_presses(game)
}

test "a restless home's moves often come in the middle of a gesture or a hold" {
  var gestures = 0, holds = 0
  for seed in 0..40 {
    for move in restless_game(seed, loss: 20).outcome.moves {
      if move.arrival is not :carried([_, ..]) { continue }
      if move.stage is :recognition { gestures += 1 } else { holds += 1 }
    }
  }

  expect gestures >= 40 and holds >= 20
}

// Moves that go wrong.

test "the old host keeps its stages if the receiver dies during a move" {
  game = play_sample([slow_tablet(9, 500, 600), Trouble { fault: :crash(pi), from: 530 }])
  expect game.outcome.moves == [] and game.is_flawless()
}

test "a copy that a host offered before it died isn't reported as carried" {
  var setup = sample_setup()
  setup.timing.settle_ms = 300
  troubles = [slow_tablet(9, 500), Trouble { fault: :crash(tablet), from: 550 }]
  game = play_sample(troubles, setup)
  expect game.outcome.moves.map(move => (move.to, move.arrival)) == List.filled(3, (pi, :restarted))
}

test "a dead host's offer isn't reported as carried by a receiver that hears of it long after" {
  var setup = sample_setup()
  setup.layout.devices[tv].mapping_ms = none
  troubles = [
    slow_tablet(9, 500),
    Trouble { fault: :crash(tablet), from: 530 },
    Trouble { fault: :crash(pi), from: 530, until: 2000 },
  ]
  game = play_sample(troubles, setup)
  expect game.outcome.moves.filter(move => move.to == pi).map(move => move.arrival)
    == List.filled(3, :restarted)
}

test "a move that nobody heard of doesn't displace the running stages later" {
  // The pi takes the stages at 80, just as it's cut off, and the tablet carries on.
  cuts = cut_off(sample_setup(), pi, from: 80, until: 900)
  game = play_sample([slow_tablet(9, 0, 100)] + cuts)
  expect game.outcome.moves.map(move => (move.at, move.to)) == List.filled(3, (80, pi))
  expect game.is_flawless()
}

test "a move that a restart has made the others forget doesn't displace the running stages" {
  // The pi has the stages when it's cut off, and then all the others restart.
  cuts = cut_off(sample_setup(), pi, from: 200, until: 1800)
  restarts =
    [chair, tablet, tv].map(device => Trouble { fault: :crash(device), from: 200, until: 300 })
  home = Home { setup: sample_setup(), troubles: [slow_tablet(9, 0, 200)] + cuts + restarts }
  trace = "1000,0,-80,0\n2500,0,0,0\n"
  game = play(home, trace)
  expect game.fates("aim") == [:released(2540, :let_go)]
}
