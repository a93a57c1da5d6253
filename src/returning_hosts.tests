// Whole runs with standby, in which a host that was taken for dead comes back.
import random
import ./fixtures {
  add_device, all_links, cut_off, example_with, id_of, lossless_example, set_link, tablet,
}
import ./games { expect_whole_holds, expect_whole_presses, play }
import ./home { Fault, Home, Setup, Timing, Trouble }
import ./layout { Device, Link }
import ./random_homes { game_end, setup_with_needless_host, with_crash }
import ./signals { Time }

test "with standby, a tablet that's cut off costs no hold, whenever it comes back" {
  length = each(1..140) * 5
  from = 1500 + length % 19
  cuts = cut_off(example_with([]).setup, tablet, from, from + length)
  expect_whole_holds(lossless_example(cuts), length)
}

test "a host that restarts just after its stages were resumed doesn't end my holds" {
  until = 1660 + each(1..40)
  var home = lossless_example([Trouble { fault: :crash(tablet), from: 1500, until }])

  // Then a stage that starts afresh needs only one sample to speak up.
  home.setup.profile.smoothing_ms = 10
  expect_whole_holds(home, each(1..4))
}

// The pi resumes the tablet's stages at 2,180, but it's much further from the chair.
fn setup_with_far_pi() -> Setup {
  home = Home.parse("""
    \{
      "devices": [
        \{"name": "pi", "recognition_ms": 5, "mapping_ms": 4},
        \{"name": "tablet", "smoothing_ms": 4, "recognition_ms": 1, "mapping_ms": 3},
        \{"name": "chair", "smoothing_ms": 1, "mapping_ms": 4}
      ],
      "links": [
        \{"between": ["pi", "chair"], "delay_ms": 10},
        \{"between": ["tablet", "chair"], "delay_ms": 1}
      ],
      "sensors": "chair",
      "console": "chair",
      "profile": \{"bindings": []},
      "standby": true
    }
    """)
  Setup { ..home.setup, profile: example_with([]).setup.profile }
}

fn report_of_far_resume(until: Time?, setup: Setup, fault: Fault = :crash(tablet)) -> Text {
  rows = "300,0,0,70\n400,0,0,0\n600,-70,60,0\n4000,0,0,0\n4300,0,0,-70\n4400,0,0,0\n"
  play(Home { setup, troubles: [Trouble { fault, from: 2000, until }] }, rows).report()
}

test "three holds outlive their host, by resuming on a device that's further away" {
  expect report_of_far_resume(none, setup_with_far_pi()) == """
    Stages
      ms  stage        from    to      estimate      state
       0  smoothing    -       chair
       0  recognition  -       tablet
       0  mapping      -       tablet
    2180  recognition  tablet  pi      broken -> 30  resumed
    2180  mapping      tablet  pi      broken -> 30  resumed, with fire held, right held, run held

    Presses
      ms  gesture     button  delay  meant  held  result
     430  short up    run         7   4000  4023  delivered
     750  long right  right       7   3280  3308  delivered
    1010  long sip    fire        7   3010  3039  delivered

    Presses:  3 intended, 3 delivered, 0 too late, 0 missed, 0 unintended
    Delay:    median 7 ms, 95th percentile 7 ms, worst 7 ms
    Messages: 2043 sent, 0 lost

    """
}

test "a host that comes back just after a resume takes its stages back, with my holds" {
  expect report_of_far_resume(2181, setup_with_far_pi()) == """
    Stages
      ms  stage        from    to      estimate      state
       0  smoothing    -       chair
       0  recognition  -       tablet
       0  mapping      -       tablet
    2180  recognition  tablet  pi      broken -> 30  resumed
    2180  mapping      tablet  pi      broken -> 30  resumed, with fire held, right held, run held
    3240  recognition  pi      tablet  30 -> 7       carried
    3240  mapping      pi      tablet  30 -> 7       carried, with fire held, right held, run held

    Presses
      ms  gesture     button  delay  meant  held  result
     430  short up    run         7   4000  4000  delivered
     750  long right  right       7   3280  3280  delivered
    1010  long sip    fire        7   3010  3010  delivered

    Presses:  3 intended, 3 delivered, 0 too late, 0 missed, 0 unintended
    Delay:    median 7 ms, 95th percentile 7 ms, worst 7 ms
    Messages: 2221 sent, 0 lost

    """
}

test "my holds last if their old host comes back before the news of the resume does" {
  text = report_of_far_resume(each(2181..2200), setup_with_far_pi())
  expect text.lines().filter(line => line.contains("  delivered")) == [
    " 430  short up    run         7   4000  4000  delivered",
    " 750  long right  right       7   3280  3280  delivered",
    "1010  long sip    fire        7   3010  3010  delivered",
  ]
}

test "my holds last if their old host comes back just too late to stop the resume" {
  expect report_of_far_resume(each(2153..=2180), setup_with_far_pi())
    .contains("3 intended, 3 delivered, ")
}

// The pi resumes at 2,460, and the pad waits for that.
fn setup_with_remote_pi() -> Setup {
  var setup = setup_with_far_pi()
  setup.timing = Timing { silence_ms: 1500 }
  set_link(edit setup, id_of(setup, "pi"), id_of(setup, "chair"), Link { delay_ms: 300 })
  setup
}

test "my holds last if their old host was cut off for so long that its stages lost track" {
  setup = setup_with_remote_pi()
  cut: Fault = :loss(tablet, id_of(setup, "chair"), 100)
  text = report_of_far_resume(2460 + each(0..20) * 20, setup, cut)
  expect text.contains("3 intended, 3 delivered, ")
}

test "my holds last if their old host comes back, and a quiet device has it renew its claim" {
  var setup = setup_with_remote_pi()
  like_pi = Device { ..setup.layout.devices[id_of(setup, "pi")], name: "unplugged" }
  unplugged = add_device(edit setup, like_pi)
  for other in 0..unplugged {
    set_link(edit setup, other, unplugged, Link { delay_ms: 1, loss_percent: 100 })
  }

  expect report_of_far_resume(2461, setup).contains("3 intended, 3 delivered, ")
}

test "my holds last if their old host comes back when only one of its stages has been resumed" {
  // The chair resumes mapping at 2,160.
  var setup = setup_with_remote_pi()
  setup.layout.devices[id_of(setup, "pi")].mapping_ms = none
  expect report_of_far_resume(2161 + each(0..20) * 20, setup).contains("3 intended, 3 delivered, ")
}

test "with standby, a dead host that comes back costs no hold that a resume has saved" {
  set_time_limit(120s)
  seed = each(0..150)
  var rng = random.new(seed)
  trace = "0,0,-80,80\n100,0,-80,0\n{game_end},0,0,0\n"
  loop {
    (quick, host) = setup_with_needless_host(edit rng)
    var setup = Setup { ..quick, has_standby: true }
    (longest_ms, patience_ms) = [(30, 250), (100, 600), (300, 1500)][seed % 3]
    setup.timing.late_ms = patience_ms
    setup.timing.silence_ms = patience_ms
    for (one, other) in all_links(setup) {
      if rng.chance(0.5) {
        set_link(edit setup, one, other, Link { delay_ms: rng.between(1, longest_ms) })
      }
    }

    from = rng.between(1500, 1520)
    var home = with_crash(setup, host, from)
    if seed >= 100 { home.troubles = cut_off(setup, host, from, none) }
    rehearsal = play(home, trace, seed)
    resume = rehearsal.outcome.moves.first_where(move => move.arrival is :resumed(_)) else continue
    if not rehearsal.rows.all(row => rehearsal.is_whole(row)) { continue }
    for after_ms in [1, rng.below(longest_ms), rng.below(3 * longest_ms)] {
      for edit trouble in home.troubles { trouble.until = resume.at + after_ms }
      expect_whole_presses(play(home, trace, seed))
    }

    return
  }
}
