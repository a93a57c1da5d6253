// Whole runs in which a host dies, and its stages resume from their spare copies.
import random
import ./fixtures {
  chair, cut_off, home_of, jump_fire_and_run, lossless_example, pi, standby, tablet, tablet_and_pc,
  tablet_dies,
}
import ./games { Game, expect_whole_holds, expect_whole_presses, play, two_holds }
import ./home { Home, Setup, Timing, Trouble }
import ./layout { DeviceId }
import ./node { Move }
import ./pad { Press }
import ./random_homes {
  can_keep_up, game_end, random_setup, random_trace, random_troubles, setup_with_needless_host,
  with_crash, with_odd_settings,
}
import ./signals { Time }
import ./simulation { Outcome }

const releases = "4000,0,0,0\n4500,0,0,-70\n4600,0,0,0\n5000,80,0,0\n5120,0,0,0\n"

fn home_with(settings: [Str], trouble: Trouble = tablet_dies) -> Home {
  home_of([tablet_and_pc, jump_fire_and_run] + settings, [trouble])
}

test "with standby, a hold and a latch outlive their host" {
  expect play(home_with([standby]), two_holds + releases).report() == """
    Stages
      ms  stage        from    to      estimate      state
       0  smoothing    -       tablet
       0  recognition  -       tablet
       0  mapping      -       tablet
    2160  smoothing    tablet  pc      broken -> 10  resumed
    2160  recognition  tablet  pc      broken -> 10  resumed
    2160  mapping      tablet  pc      broken -> 10  resumed, with fire held, run held

    Presses
      ms  gesture     button  delay  meant  held  result
     430  short up    run         7   4200  4203  delivered
    1410  long sip    fire        7   2610  2613  delivered
    5150  short puff  jump       10     10    40  delivered

    Presses:  3 intended, 3 delivered, 0 too late, 0 missed, 0 unintended
    Delay:    median 7 ms, 95th percentile 10 ms, worst 10 ms
    Messages: 2272 sent, 0 lost

    """
}

test "with standby, a half-finished gesture outlives its host" {
  rows = "300,80,0,0\n420,0,0,0\n1700,-70,0,0\n4500,0,0,0\n"
  var home = home_with([standby])
  home.setup.profile.breath.long_ms = 2000
  expect play(home, rows).report() == """
    Stages
      ms  stage        from    to      estimate      state
       0  smoothing    -       tablet
       0  recognition  -       tablet
       0  mapping      -       tablet
    2160  smoothing    tablet  pc      broken -> 10  resumed
    2160  recognition  tablet  pc      broken -> 10  resumed, with a half-finished sip
    2160  mapping      tablet  pc      broken -> 10  resumed

    Presses
      ms  gesture     button  delay  meant  held  result
     450  short puff  jump        7     10    40  delivered
    3710  long sip    fire       10    810   810  delivered

    Presses:  2 intended, 2 delivered, 0 too late, 0 missed, 0 unintended
    Delay:    median 7 ms, 95th percentile 10 ms, worst 10 ms
    Messages: 2566 sent, 0 lost

    """
}

test "a press that the silence released stays up when its stage resumes" {
  timing = `"timing": {"suspect_ms": 400, "resend_ms": 1000}`
  expect play(home_with([standby, timing]), two_holds + releases).report() == """
    Stages
      ms  stage        from    to      estimate      state
       0  smoothing    -       tablet
       0  recognition  -       tablet
       0  mapping      -       tablet
    2440  smoothing    tablet  pc      broken -> 10  resumed
    2440  recognition  tablet  pc      broken -> 10  resumed
    2440  mapping      tablet  pc      broken -> 10  resumed, with fire held, run held

    Presses
      ms  gesture     button  delay  meant  held  result
     430  short up    run         7   4200  1810  delivered, released by silence
    1410  long sip    fire        7   2610   830  delivered, released by silence
    5150  short puff  jump       10     10    40  delivered

    Presses:  3 intended, 3 delivered (2 cut short), 0 too late, 0 missed, 0 unintended
    Delay:    median 7 ms, 95th percentile 10 ms, worst 10 ms
    Messages: 2422 sent, 0 lost

    """
}

test "with standby, what I did while my host was dead counts, by its age" {
  // The nod ends at 2,010, the sip at 2,040 and the puff at 2,130.
  rows = "1000,-70,0,0\n1880,-70,0,70\n1980,-70,0,0\n2030,80,0,0\n2100,0,0,0\n"
  text = play(home_with([standby]), rows).report()
  expect text.lines().filter(line => line.contains(" sip ") or line.contains(" short ")) == [
    "1410  long sip    fire        7     630   799  delivered",
    "2010  short up    run       188  to end     -  too late, discarded",
    "2130  short puff  jump      140      10    40  delivered",
  ]
}

test "a stage whose copy is too far behind is restarted" {
  timing = `"timing": {"suspect_ms": 600}`
  expect play(home_with([standby, timing]), two_holds + releases).report() == """
    Stages
      ms  stage        from    to      estimate      state
       0  smoothing    -       tablet
       0  recognition  -       tablet
       0  mapping      -       tablet
    2640  smoothing    tablet  pc      broken -> 10  restarted
    2640  recognition  tablet  pc      broken -> 10  restarted
    2640  mapping      tablet  pc      broken -> 10  restarted

    Presses
      ms  gesture     button  delay  meant  held  result
     430  short up    run         7   4200  1810  delivered, released by silence
    1410  long sip    fire        7   2610   830  delivered, released by silence
    5150  short puff  jump       10     10    40  delivered

    Presses:  3 intended, 3 delivered (2 cut short), 0 too late, 0 missed, 0 unintended
    Delay:    median 7 ms, 95th percentile 10 ms, worst 10 ms
    Messages: 2272 sent, 0 lost

    """
}

test "a copy that's exactly resend_ms behind still gets its samples" {
  (resend_ms, state, count) = each(
    (180, "resumed, with fire held", "3 delivered, "),
    (179, "restarted", "3 delivered (2 cut short), "),
  )
  timing = "\"timing\": \{\"resend_ms\": {resend_ms}}"
  text = play(home_with([standby, timing]), two_holds + releases).report()
  expect text.contains(state) and text.contains(count)
}

test "a resumed stage that has caught up may only fall behind by resend_ms, like any other" {
  length = each(400, 600)
  var home = lossless_example([
    Trouble { fault: :crash(tablet), from: 1500 },
    Trouble { fault: :loss(chair, pi, 100), from: 3000, until: 3000 + length },
  ])
  home.setup.timing.silence_ms = 1000
  text = play(home, two_holds + releases).report()
  expect text.contains("(2 cut short)") == (length > 500)
}

test "a host that restarts before its stages are taken starts them afresh" {
  restart = Trouble { ..tablet_dies, until: 2050 }
  text = play(home_with([standby], restart), two_holds + releases).report()
  expect text == play(home_with([], restart), two_holds + releases).report()
  expect text.contains("(2 cut short)")
}

test "pinned stages have no standby" {
  expect play(home_with([standby]), two_holds, policy: :pinned).report()
    == play(home_with([]), two_holds, policy: :pinned).report()
}

test "with standby, the example's tablet can crash at any moment, and costs no hold" {
  // That includes the moments at which the stages are leaving it, and coming back.
  stall = Trouble { fault: :slow(tablet, 12), from: 1600, until: 1900 }
  from = each(1500..2200)
  expect_whole_holds(lossless_example([stall, Trouble { fault: :crash(tablet), from }]), from)
}

// Plays while one of the first hosts is lost, as `lose` says, in a home that can do without it. The
// pad waits long enough for any rescue, so that every gesture has to count.
fn game_without_a_host(seed: Int, lose: fn(Setup, DeviceId, Time) -> Home) -> Game {
  var rng = random.new(seed)
  (plain, host) = setup_with_needless_host(edit rng)
  timing = Timing { ..plain.timing, late_ms: 600, silence_ms: 600 }
  home = lose(Setup { ..plain, timing, has_standby: true }, host, rng.between(100, 1000))
  play(home, random_trace(edit rng) + "{game_end},0,0,0\n", seed)
}

test "with standby, any host can die, and every gesture counts and every hold lasts" {
  game = game_without_a_host(each(0..150), with_crash)
  expect game.outcome.moves.any(move => move.arrival is :resumed(_))
  expect_whole_presses(game)
}

test "with standby, any host can be cut off and come back, at no cost in gestures or holds" {
  seed = each(0..150)
  expect_whole_presses(game_without_a_host(seed, (setup, host, from) => Home {
    setup,
    troubles: cut_off(setup, host, from, from + 100 + 4 * seed),
  }))
}

test "with standby, a second death costs no gesture or hold, once the stages have caught up" {
  var deaths = 0
  for seed in 0..250 {
    rehearsal = game_without_a_host(seed, with_crash)
    second = Trouble { fault: :crash(rehearsal.placement_at(3800)[seed % 3]), from: 3800 + seed }
    home = Home { ..rehearsal.home, troubles: rehearsal.home.troubles + [second] }
    if not can_keep_up(home) { continue }
    expect_whole_presses(game_without_a_host(seed, (_, _, _) => home))
    deaths += 1
  }

  expect deaths >= 20
}

test "stages that resume lose nothing, however nearly their copies were too old" {
  seed = each(0..200)
  game = game_without_a_host(seed, (setup, host, from) => {
    timing = Timing { ..setup.timing, resend_ms: 180 + seed % 60 }
    with_crash(Setup { ..setup, timing }, host, from)
  })

  if game.outcome.moves.all(move => move.arrival is not :restarted) { expect_whole_presses(game) }
}

test "standby changes nothing until a host is taken for dead, nor when and where it's rescued" {
  seed = each(0..150)
  var rng = random.new(seed)
  var setup = random_setup(edit rng)
  if each(false, true) { setup = with_odd_settings(edit rng, setup) }
  troubles = random_troubles(edit rng, setup)
  trace = random_trace(edit rng)
  plain = play(Home { setup, troubles }, trace, seed).outcome
  setup.has_standby = true
  guarded = play(Home { setup, troubles }, trace, seed).outcome
  if plain.moves.find_where(move => move.arrival is :restarted) is some(i) {
    expect guarded.moves[..i] == plain.moves[..i]
    expect Move { ..guarded.moves[i], arrival: :restarted } == plain.moves[i]
  } else if troubles.filter_map(trouble => doubtful_return(setup, trouble)).min() is some(at) {
    expect outcome_before(guarded, at) == outcome_before(plain, at)
  } else {
    expect guarded == plain
  }
}

// When a device comes back from being taken for dead, if a resume could have saved a hold
// meanwhile.
fn doubtful_return(setup: Setup, trouble: Trouble) -> Time? {
  :crash(device) = trouble.fault else return none
  until = try trouble.until
  if device == setup.layout.sensors or device == setup.layout.console { return none }
  if 0 < until - trouble.from - setup.timing.suspect_ms < setup.timing.silence_ms {
    until
  } else {
    none
  }
}

fn outcome_before(outcome: Outcome, time: Time) -> (List<Move>, List<List<Press>>) {
  ended = outcome.presses.map(
    presses => presses.filter(press => press.fate is :released(at, _) and at < time)
  )
  (outcome.moves.filter(move => move.at < time), ended)
}
