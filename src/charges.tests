// Whole runs in homes whose buttons have a `hold_ms`.
import random
import ./fixtures { adapter, chair, home_of, pc, tablet, tablet_and_pc, tablet_and_pi, tablet_dies }
import ./games { Game, expect_whole_presses, play }
import ./home { Home, Setup, Trouble }
import ./pad { Press }
import ./random_homes {
  game_end, home_with_no_idle_time, random_setup, random_trace, random_troubles, restless_home,
  with_odd_settings,
}
import ./simulation { Outcome }

const bow = `{"button": "bow", "gesture": "short puff", "hold_ms": 1500}`

fn home_with(bindings: [Str], troubles: [Trouble] = []) -> Home {
  home_of([tablet_and_pc, "\"profile\": \{\"bindings\": [{bindings.join(",")}]}"], troubles)
}

test "one puff charges a shot, and other buttons aren't affected" {
  bindings = [
    bow,
    `{"button": "jump", "gesture": "short up"}`,
    `{"button": "dodge", "gesture": "short left", "hold_ms": 20}`,
  ]
  rows = "500,80,0,0\n620,0,0,0\n1000,0,0,70\n1100,0,0,0\n1400,0,-60,0\n1500,0,0,0\n3000,80,0,0\n3120,0,0,0\n"
  expect play(home_with(bindings), rows).report() == """
    Stages
    ms  stage        from  to      estimate  state
     0  smoothing    -     tablet
     0  recognition  -     tablet
     0  mapping      -     tablet

    Presses
      ms  gesture     button  delay  meant  held  result
     650  short puff  bow         7   1500  1500  delivered
    1130  short up    jump        7     10    40  delivered
    1530  short left  dodge       7     20    40  delivered
    3150  short puff  bow         7   1500  1500  delivered

    Presses:  4 intended, 4 delivered, 0 too late, 0 missed, 0 unintended
    Delay:    median 7 ms, 95th percentile 7 ms, worst 7 ms
    Messages: 2870 sent, 0 lost

    """
}

test "a gesture that lasts longer keeps its button down for longer" {
  bindings = [`{"button": "fire", "gesture": "long sip", "hold_ms": 1000}`]
  rows = "500,-70,0,0\n1200,0,0,0\n3000,-70,0,0\n5500,0,0,0\n"
  expect play(home_with(bindings), rows, policy: :pinned).report() == """
    Stages
    ms  stage        from  to      estimate  state
     0  smoothing    -     tablet
     0  recognition  -     tablet
     0  mapping      -     tablet

    Presses
      ms  gesture   button  delay  meant  held  result
     910  long sip  fire        7   1000  1000  delivered
    3410  long sip  fire        7   2110  2110  delivered

    Presses:  2 intended, 2 delivered, 0 too late, 0 missed, 0 unintended
    Delay:    median 7 ms, 95th percentile 7 ms, worst 7 ms
    Messages: 3810 sent, 0 lost

    """
}

test "a new press ends the charge, and gets its own" {
  bindings = [bow]
  rows = "500,80,0,0\n620,0,0,0\n1200,80,0,0\n1320,0,0,0\n4000,80,0,0\n4120,0,0,0\n"
  expect play(home_with(bindings), rows).report() == """
    Stages
    ms  stage        from  to      estimate  state
     0  smoothing    -     tablet
     0  recognition  -     tablet
     0  mapping      -     tablet

    Presses
      ms  gesture     button  delay  meant  held  result
     650  short puff  bow         7    700   700  delivered
    1350  short puff  bow         7   1500  1500  delivered
    4150  short puff  bow         7   1500  1500  delivered

    Presses:  3 intended, 3 delivered, 0 too late, 0 missed, 0 unintended
    Delay:    median 7 ms, 95th percentile 7 ms, worst 7 ms
    Messages: 3370 sent, 0 lost

    """
}

test "a latch that's released sooner comes up when hold_ms is over" {
  bindings = [`{"button": "run", "gesture": "short up", "until": "short down", "hold_ms": 1200}`]
  rows = "300,0,0,70\n400,0,0,0\n800,0,0,-70\n900,0,0,0\n2500,0,0,70\n2600,0,0,0\n5000,0,0,-70\n5100,0,0,0\n"
  expect play(home_with(bindings), rows).report() == """
    Stages
    ms  stage        from  to      estimate  state
     0  smoothing    -     tablet
     0  recognition  -     tablet
     0  mapping      -     tablet

    Presses
      ms  gesture   button  delay  meant  held  result
     430  short up  run         7   1200  1200  delivered
    2630  short up  run         7   2500  2500  delivered

    Presses:  2 intended, 2 delivered, 0 too late, 0 missed, 0 unintended
    Delay:    median 7 ms, 95th percentile 7 ms, worst 7 ms
    Messages: 3710 sent, 0 lost

    """
}

test "a charge outlasts stages that restart, though a plain hold doesn't" {
  bindings = [bow, `{"button": "left", "gesture": "long left"}`]
  rows = "1000,0,-60,0\n1500,80,-60,0\n1620,0,-60,0\n3500,0,0,0\n4000,80,0,0\n4120,0,0,0\n"
  expect play(home_with(bindings, [tablet_dies]), rows).report() == """
    Stages
      ms  stage        from    to      estimate      state
       0  smoothing    -       tablet
       0  recognition  -       tablet
       0  mapping      -       tablet
    2160  smoothing    tablet  pc      broken -> 10  restarted
    2160  recognition  tablet  pc      broken -> 10  restarted
    2160  mapping      tablet  pc      broken -> 10  restarted

    Presses
      ms  gesture     button  delay  meant  held  result
    1150  long left   left        7   2380  1053  delivered, released early
    1650  short puff  bow         7   1500  1500  delivered
    4150  short puff  bow        10   1500  1500  delivered

    Presses:  3 intended, 3 delivered (1 cut short), 0 too late, 0 missed, 0 unintended
    Delay:    median 7 ms, 95th percentile 10 ms, worst 10 ms
    Messages: 2422 sent, 0 lost

    """
}

test "a charge outlasts a move, and the end of the trace" {
  bindings = [bow, `{"button": "fire", "gesture": "long sip", "hold_ms": 3000}`]
  rows = "1000,80,0,0\n1120,0,0,0\n2600,-70,0,0\n3200,0,0,0\n"
  slowdown = Trouble { fault: :slow(tablet, 5), from: 1500, until: 4000 }
  expect play(home_with(bindings, [slowdown]), rows).report() == """
    Stages
      ms  stage        from    to      estimate          state
       0  smoothing    -       tablet
       0  recognition  -       tablet
       0  mapping      -       tablet
    1560  recognition  tablet  pc      overloaded -> 13  carried
    1560  mapping      tablet  pc      overloaded -> 13  carried
    1620  smoothing    tablet  pc      13 -> 10          carried
    4040  smoothing    pc      tablet  10 -> 7           carried
    4040  recognition  pc      tablet  10 -> 7           carried
    4040  mapping      pc      tablet  10 -> 7           carried

    Presses
      ms  gesture     button  delay  meant  held  result
    1150  short puff  bow         7   1500  1500  delivered
    3010  long sip    fire       10   3000  3000  delivered

    Presses:  2 intended, 2 delivered, 0 too late, 0 missed, 0 unintended
    Delay:    median 7 ms, 95th percentile 10 ms, worst 10 ms
    Messages: 3420 sent, 0 lost

    """
}

test "the silence ends a charge if the stages never come back, and the report says so" {
  printed =
    play(home_with([bow], [tablet_dies]), "1500,80,0,0\n1620,0,0,0\n", policy: :pinned).report()
  expect printed.contains(
    "1650  short puff  bow         7   1500   590  delivered, released by silence\n"
  )
  expect printed.contains(" 1 delivered (1 cut short), ")
}

test "a console that dies holds nothing, and doesn't press again when it's back" {
  restart = Trouble { fault: :crash(pc), from: 2000, until: 2010 }
  printed = play(home_with([bow], [restart]), "1500,80,0,0\n1620,0,0,0\n").report()
  expect printed.contains("  1500   343  delivered, released as the console died\n")
  expect printed.contains(" 1 delivered (1 cut short), 0 too late, 0 missed, 0 unintended\n")
}

test "the report says whether the console's death or the silence ended a charge" {
  profile =
    `"profile": {"bindings": [{"button": "jump", "gesture": "short puff", "hold_ms": 1500}]}`
  troubles = [
    Trouble { fault: :crash(adapter), from: 1500, until: 1600 },
    Trouble { fault: :crash(chair), from: 4000 },
  ]
  rows = "1000,80,0,0\n1100,0,0,0\n3500,80,0,0\n3600,0,0,0\n"
  expect play(home_of([tablet_and_pi, profile], troubles), rows).report() == """
    Stages
    ms  stage        from  to      estimate  state
     0  smoothing    -     tablet
     0  recognition  -     tablet
     0  mapping      -     tablet

    Presses
      ms  gesture     button  delay  meant  held  result
    1130  short puff  jump       10   1500   360  delivered, released as the console died
    3630  short puff  jump       10   1500   610  delivered, released by silence

    Presses:  2 intended, 2 delivered (2 cut short), 0 too late, 0 missed, 0 unintended
    Delay:    median 10 ms, 95th percentile 10 ms, worst 10 ms
    Messages: 3678 sent, 0 lost

    """
}

test "a hold that the stages lose is released early just if it's meant to outlast its charge" {
  (let_go_at, result) =
    each((2500, "1500  1500  delivered"), (3500, "2380  1500  delivered, released early"))
  left = `{"button": "left", "gesture": "long left", "hold_ms": 1500}`
  printed = play(home_with([left], [tablet_dies]), "1000,0,-60,0\n{let_go_at},0,0,0\n").report()
  expect printed.contains("  {result}\n")
  expect printed.contains("1 cut short") == (let_go_at == 3500)
}

// The same run without and with `hold_ms`. The first has a longer trace, so that the sensors are
// read for just as long.
fn plain_and_charged(edit rng: random.Rng, home: Home, seed: Int) -> (Game, Game) {
  var charged = home
  for edit binding in charged.setup.profile.bindings {
    if rng.chance(0.7) { binding.hold_ms = rng.between(1, 3000) }
  }

  extra_ms = 3000.round_up(home.setup.profile.sample_ms)
  charged.setup.profile.bindings[rng.below(4)].hold_ms = extra_ms
  trace = random_trace(edit rng)
  plain = play(home, trace + "{game_end + extra_ms},0,0,0\n", seed)
  (plain, play(charged, trace + "{game_end},0,0,0\n", seed))
}

fn expect_only_longer_presses(plain: Game, charged: Game) {
  expect Outcome { ..charged.outcome, presses: plain.outcome.presses } == plain.outcome
  for button, binding in charged.home.setup.profile.bindings {
    (before, after) = (plain.outcome.presses[button], charged.outcome.presses[button])
    hold_ms = binding.hold_ms else {
      expect after == before
      continue
    }

    expect after.size == before.size
    for i, press in after {
      expect Press { ..press, fate: before[i].fate } == before[i]
      expect (press.fate is :discarded) == (before[i].fate is :discarded)
      (:released(at, cause), :released(plain_at, _)) = (press.fate, before[i].fate) else continue
      whole_at = max(plain_at, press.arrived_at + hold_ms)
      expect plain_at <= at <= whole_at
      match cause {
        :let_go => expect at == whole_at
        :pressed_again => expect after[i + 1].arrived_at == at
        :power_loss => expect charged.home.troubles.any(
          trouble => trouble.fault == :crash(charged.home.setup.layout.console)
            and trouble.from == at
        )
        :silence => {}
      }
    }
  }
}

test "hold_ms makes presses longer, and changes nothing else" {
  seed = each(0..200)
  var rng = random.new(seed)
  var setup = Setup { ..random_setup(edit rng), has_standby: seed % 2 == 0 }
  if each(false, true) { setup = with_odd_settings(edit rng, setup) }
  troubles = random_troubles(edit rng, setup)
  (plain, charged) = plain_and_charged(edit rng, Home { setup, troubles }, seed)
  expect_only_longer_presses(plain, charged)
}

test "hold_ms only makes presses longer where a device with no idle time drops a backlog" {
  seed = each(0..150)
  var rng = random.new(seed)
  home = home_with_no_idle_time(edit rng, has_standby: seed % 2 == 0)
  (plain, charged) = plain_and_charged(edit rng, home, seed)
  expect_only_longer_presses(plain, charged)
}

test "however the stages move, every charge is whole" {
  seed = each(0..100)
  var rng = random.new(seed)
  (_, charged) = plain_and_charged(edit rng, restless_home(edit rng, loss: 20), seed)
  expect_whole_presses(charged)
}
