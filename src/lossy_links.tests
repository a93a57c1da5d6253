// Whole runs with links that lose many of their messages.
import random
import ./estimates { View }
import ./fixtures {
  Ends, adapter, all_links, chair, example_with, home_of, jump_and_fire, pi, tablet, tablet_and_pi,
}
import ./games { Game, play }
import ./home { Fault, Home, Trouble }
import ./layout { DeviceId, Percent }
import ./planning { plan }
import ./random_homes {
  calm_ending, can_keep_up, expect_last_puffs, first_hosts, random_setup, route_links,
}
import ./signals { Time }

fn tablet_loss(percent: Percent, from: Time = 0, until: Time? = none) -> Trouble {
  Trouble { fault: :loss(chair, tablet, percent), from, until }
}

fn sips(count: Size) -> Text {
  List.filled_by(count, i => "{1000 + 2000 * i},-70,0,0\n{2200 + 2000 * i},0,0,0\n").join("")
}

test "the stages leave a link that loses most messages, and stay off it" {
  game = play(example_with([tablet_loss(90)]), sips(60), seed: each(1..4))
  expect game.outcome.moves.all(move => move.at <= 3000 and move.to == pi)
  presses = game.report().lines().filter(line => line.contains("long sip"))
  expect presses.size == 60 and presses[1..].all(line => line.ends_with("  delivered"))
}

test "no steady loss sends the stages back and forth" {
  percent = each(4..=19) * 5
  outcome = play(example_with([tablet_loss(percent)]), "60000,0,0,0\n", seed: percent).outcome
  expect outcome.moves.all(move => move.to == pi)
  if percent <= 20 { expect outcome.moves == [] }
  if percent >= 75 { expect outcome.moves.size == 3 }
}

test "no restart makes the devices forget that a link is lossy" {
  restarted: List<DeviceId> = each([tablet], [chair], [adapter], [chair, tablet], [tablet, adapter])
  until = 4000 + each(10, 300, 3000)
  crashes = restarted.map(device => Trouble { fault: :crash(device), from: 4000, until })
  outcome = play(example_with([tablet_loss(each(75, 95))] + crashes), "10000,0,0,0\n").outcome
  expect outcome.moves.all(move => move.at <= 3000 and move.to == pi)
}

test "a move off a lossy link carries my hold and my half-finished gesture, and says why" {
  rows = "1000,0,-80,0\n2000,-70,-80,0\n4000,0,0,0\n"
  text = play(example_with([tablet_loss(90, from: 2000)]), rows).report()
  expect text.contains(
    "recognition  tablet  pi      lossy -> 17  carried, with a half-finished sip\n"
  )
  expect text.contains("mapping      tablet  pi      lossy -> 17  carried, with left held\n")
  expect text.lines().count(line => line.ends_with("  delivered")) == 2
}

test "a link that starts to lose three quarters of its messages is left, with my hold whole" {
  home = home_of([tablet_and_pi, jump_and_fire], [tablet_loss(75, from: 1500)])
  expect play(home, "500,-70,0,0\n6000,0,0,0\n", seed: 2).report() == """
    Stages
      ms  stage        from    to      estimate     state
       0  smoothing    -       tablet
       0  recognition  -       tablet
       0  mapping      -       tablet
    2120  smoothing    tablet  pi      lossy -> 13  carried
    2120  recognition  tablet  pi      lossy -> 13  carried
    2120  mapping      tablet  pi      lossy -> 13  carried, with fire held

    Presses
     ms  gesture   button  delay  meant  held  result
    910  long sip  fire       10   5110  5113  delivered

    Presses:  1 intended, 1 delivered, 0 too late, 0 missed, 0 unintended
    Delay:    median 10 ms, 95th percentile 10 ms, worst 10 ms
    Messages: 4983 sent, 470 lost

    """
}

test "heartbeats that get over a lossy link don't put off the rescue until my hold has ended" {
  home = example_with([tablet_loss(each(90, 97), from: 2000)])
  text = play(home, "1000,-70,0,0\n3000,0,0,0\n", seed: each(1..30)).report()
  expect text.contains("  delivered\n")
}

test "a host that's only heard over lossy links still hands over my hold" {
  troubles =
    [chair, pi, adapter].map(other => Trouble { fault: :loss(other, tablet, 75), from: 2000 })
  var home = example_with(troubles)

  // With two such hops, the pad may get no frame for the usual silence, and then has to let go.
  home.setup.timing.silence_ms = 500
  game = play(home, "1000,-70,0,0\n6000,0,0,0\n", seed: each(1..30))
  expect game.outcome.moves.size == 3 and game.report().contains("carried, with fire held\n")
  expect game.report().contains("  delivered\n")
}

test "a lossy link is still used when the way round dies" {
  crash = Trouble { fault: :crash(pi), from: 4000 }
  outcome = play(example_with([tablet_loss(75), crash]), "10000,0,0,0\n", seed: each(1..10)).outcome
  expect outcome.moves[3..].map(move => move.to) == [tablet; 3]
  expect outcome.moves.all(move => move.at < 5000)
}

const loss_from = 1000
const loss_until = 12_500

// One of the links that the stages start on turns lossy, and so may others. The rest are sound.
// Returns the lossy ones too.
fn lossy_game(seed: Int, has_way_round: Bool, most: Percent) -> (Game, List<Ends>) {
  var rng = random.new(seed)
  loop {
    setup = random_setup(edit rng)
    in_use = rng.choice(route_links(setup, first_hosts(setup))) else continue
    var lossy = List<Ends>(), troubles = List<Trouble>()
    for (one, other) in all_links(setup) {
      troubles.push(Trouble { fault: :loss(one, other, 10 * rng.below(3)), from: 0 })
      if (one, other) != in_use and rng.chance(0.8) { continue }
      lossy.push((one, other))
      fault: Fault = :loss(one, other, if rng.chance(0.3) { 75 } else { rng.between(75, most) })
      troubles.push(Trouble { fault, from: loss_from, until: loss_until })
    }

    cuts = lossy.map(((one, other)) => Trouble { fault: :loss(one, other, 100), from: 0 })
    if can_keep_up(Home { setup, troubles: [] })
        and can_keep_up(Home { setup, troubles: cuts }) == has_way_round {
      trace = "{calm_ending()}{loss_until + 5000},0,0,0\n"
      return (play(Home { setup, troubles }, trace, seed), lossy)
    }
  }
}

fn expect_no_moves_while_lossy(game: Game) {
  expect game.outcome.moves.all(move => not (loss_from + 3000 < move.at < loss_until))
}

test "a lossy link doesn't keep my controls from coming back, if there's a way round" {
  (game, lossy) = lossy_game(each(0..120), has_way_round: true, most: 99)
  setup = game.home.setup
  expect not route_links(setup, game.placement_at(loss_from + 3000)).any(link => lossy.has(link))
  expect_no_moves_while_lossy(game)
  expect_last_puffs(game)

  // After the loss, the stages are where they would stay if there had never been any.
  expect plan(setup, View.all_well(setup), game.placement_at(loss_until + 5000)) is none
}

test "with no way round, the stages go on using a lossy link" {
  (game, lossy) = lossy_game(each(0..120), has_way_round: false, most: 90)
  expect route_links(game.home.setup, game.placement_at(loss_from + 3000))
    .any(link => lossy.has(link))
  expect_no_moves_while_lossy(game)
}
