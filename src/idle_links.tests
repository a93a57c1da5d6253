// Whole runs in which a device off the route only hears of the hosts late, or now and then.
import random
import ./fixtures { all_links, pi, set_link, tablet }
import ./games { expect_whole_presses, play }
import ./home { Fault, Home, Trouble }
import ./random_homes {
  first_hosts, game_end, random_trace, route_links, setup_with_needless_host, stormy_ms,
}

// The stages start on the tablet, and only its link to the pc carries frames.
fn home_with(links_of_pi: Str, troubles: [Trouble] = [], has_standby: Bool = false) -> Home {
  home = Home.parse("""
    \{
      "devices": [
        \{"name": "pc"},
        \{"name": "tablet", "smoothing_ms": 1, "recognition_ms": 1, "mapping_ms": 1},
        \{"name": "pi", "smoothing_ms": 2, "recognition_ms": 2, "mapping_ms": 2}
      ],
      "links": [\{"between": ["pc", "tablet"], "delay_ms": 2}, {links_of_pi}],
      "sensors": "pc",
      "console": "pc",
      "standby": {has_standby},
      "profile": \{"bindings": [\{"button": "fire", "gesture": "long sip"}]}
    }
    """)
  Home { ..home, troubles }
}

fn far_from_pc(delay_ms: Int) -> Text {
  """
    \{"between": ["tablet", "pi"], "delay_ms": 5}, \{"between": ["pc", "pi"], "delay_ms": {delay_ms}}
    """
}

test "jitter on an unused device's link moves nothing" {
  home = home_with(`{"between": ["pc", "pi"], "delay_ms": 5, "jitter_ms": 200}`)
  expect play(home, "50000,-80,0,0\n60000,0,0,0\n").report() == """
    Stages
    ms  stage        from  to      estimate  state
     0  smoothing    -     tablet
     0  recognition  -     tablet
     0  mapping      -     tablet

    Presses
       ms  gesture   button  delay  meant  held  result
    50400  long sip  fire        7   9630  9630  delivered

    Presses:  1 intended, 1 delivered, 0 too late, 0 missed, 0 unintended
    Delay:    median 7 ms, 95th percentile 7 ms, worst 7 ms
    Messages: 24773 sent, 0 lost

    """
}

test "cutting an unused device's quick link moves nothing" {
  home = home_with(far_from_pc(200), [Trouble { fault: :loss(tablet, pi, 100), from: 6000 }])
  expect play(home, "5000,-80,0,0\n9000,0,0,0\n").report() == """
    Stages
    ms  stage        from  to      estimate  state
     0  smoothing    -     tablet
     0  recognition  -     tablet
     0  mapping      -     tablet

    Presses
      ms  gesture   button  delay  meant  held  result
    5400  long sip  fire        7   3630  3630  delivered

    Presses:  1 intended, 1 delivered, 0 too late, 0 missed, 0 unintended
    Delay:    median 7 ms, 95th percentile 7 ms, worst 7 ms
    Messages: 5457 sent, 492 lost

    """
}

test "losing most messages on an unused device's quick link moves nothing" {
  loss = Trouble { fault: :loss(tablet, pi, 90), from: 1000 }
  home = home_with(far_from_pc(400), [loss], has_standby: true)
  expect play(home, "5000,-80,0,0\n9000,0,0,0\n10000,-80,0,0\n14000,0,0,0\n").report() == """
    Stages
    ms  stage        from  to      estimate  state
     0  smoothing    -     tablet
     0  recognition  -     tablet
     0  mapping      -     tablet

    Presses
       ms  gesture   button  delay  meant  held  result
     5400  long sip  fire        7   3630  3630  delivered
    10400  long sip  fire        7   3630  3630  delivered

    Presses:  2 intended, 2 delivered, 0 too late, 0 missed, 0 unintended
    Delay:    median 7 ms, 95th percentile 7 ms, worst 7 ms
    Messages: 8357 sent, 1400 lost

    """
}

test "no delay, jitter or loss on links that carry no frames moves a stage, or costs a hold" {
  seed = each(0..300)
  var rng = random.new(seed)
  var setup = setup_with_needless_host(edit rng).0
  setup.has_standby = seed % 2 == 0
  in_use = route_links(setup, first_hosts(setup))
  var troubles = List<Trouble>()
  for (one, other) in all_links(setup).filter(ends => not in_use.has(ends)) {
    var link = copy (setup.layout.links[one][other] else panic("it's a link"))
    if rng.chance(0.5) { link.delay_ms += rng.below(600) }
    if rng.chance(0.3) { link.jitter_ms += u16(rng.below(600)) }
    set_link(edit setup, one, other, link)
    fault: Fault = :loss(one, other, [0, 50, 90, 100][rng.below(4)])
    from = rng.below(stormy_ms)
    troubles.push(Trouble { fault, from, until: from + rng.between(1, stormy_ms) })
  }

  game = play(Home { setup, troubles }, random_trace(edit rng) + "{game_end},0,0,0\n", seed)
  expect game.outcome.moves == []
  expect_whole_presses(game)
}

test "a real death is rescued as soon as ever over a quick link, and waits for a slow one's news" {
  // The tablet's last message leaves at 1,995, and the pc reports that at 2,060.
  (delay_ms, settle_ms, at): (Int, u16, Int) =
    each((5, 0, 2120), (60, 0, 2120), (5, 40, 2160), (100, 40, 2160), (400, 40, 2460))
  var home = home_with(far_from_pc(delay_ms), [Trouble { fault: :crash(tablet), from: 2000 }])
  home.setup.timing.settle_ms = settle_ms
  expect play(home, "3000,0,0,0\n").outcome.moves.map(move => (move.at, move.to))
    == List.filled(3, (at, pi))
}

test "the silence ends my hold while a rescue waits for a slow link's news" {
  home = home_with(far_from_pc(400), [Trouble { fault: :crash(tablet), from: 2000 }])
  expect play(home, "500,-70,0,0\n3000,0,0,0\n").report() == """
    Stages
      ms  stage        from    to      estimate       state
       0  smoothing    -       tablet
       0  recognition  -       tablet
       0  mapping      -       tablet
    2460  smoothing    tablet  pi      broken -> 806  restarted
    2460  recognition  tablet  pi      broken -> 806  restarted
    2460  mapping      tablet  pi      broken -> 806  restarted

    Presses
     ms  gesture   button  delay  meant  held  result
    910  long sip  fire        7   2110  1330  delivered, released by silence

    Presses:  1 intended, 1 delivered (1 cut short), 0 too late, 0 missed, 0 unintended
    Delay:    median 7 ms, 95th percentile 7 ms, worst 7 ms
    Messages: 2355 sent, 0 lost

    """
}
