// Whole reports, from the files on, of small homes whose hosts die or drop out.
import ./fixtures {
  add_device, chair, change_links, cut_off, example_with, home_of, id_of, jump_fire_and_run, pi,
  sample_setup, set_link, standby, tablet, tablet_and_pc, tablet_dies, tv,
}
import ./games { play }
import ./home { Fault, Home, Setup, Timing, Trouble }
import ./layout { Device, DeviceId, Link }
import ./signals { Time }

// "run" is latched and "fire" is held by the time that the tablet dies.
const two_holds = "300,0,0,70\n400,0,0,0\n1000,-70,0,0\n"
const releases = "4000,0,0,0\n4500,0,0,-70\n4600,0,0,0\n5000,80,0,0\n5120,0,0,0\n"

fn home_with(settings: [Str], trouble: Trouble = tablet_dies) -> Home {
  home_of([tablet_and_pc, jump_fire_and_run] + settings, [trouble])
}

test "with standby, a hold and a latch outlive their host" {
  expect play(home_with([standby]), two_holds + releases).report() == """
    Stages
      ms  stage        from    to      estimate      state
       0  smoothing    -       tablet
       0  recognition  -       tablet
       0  mapping      -       tablet
    2160  smoothing    tablet  pc      broken -> 10  resumed
    2160  recognition  tablet  pc      broken -> 10  resumed
    2160  mapping      tablet  pc      broken -> 10  resumed, with fire held, run held

    Presses
      ms  gesture     button  delay  meant  held  result
     430  short up    run         7   4200  4203  delivered
    1410  long sip    fire        7   2610  2613  delivered
    5150  short puff  jump       10     10    40  delivered

    Presses:  3 intended, 3 delivered, 0 too late, 0 missed, 0 unintended
    Delay:    median 7 ms, 95th percentile 10 ms, worst 10 ms
    Messages: 2272 sent, 0 lost

    """
}

test "with standby, a half-finished gesture outlives its host" {
  rows = "300,80,0,0\n420,0,0,0\n1700,-70,0,0\n4500,0,0,0\n"
  var home = home_with([standby])
  home.setup.profile.breath.long_ms = 2000
  expect play(home, rows).report() == """
    Stages
      ms  stage        from    to      estimate      state
       0  smoothing    -       tablet
       0  recognition  -       tablet
       0  mapping      -       tablet
    2160  smoothing    tablet  pc      broken -> 10  resumed
    2160  recognition  tablet  pc      broken -> 10  resumed, with a half-finished sip
    2160  mapping      tablet  pc      broken -> 10  resumed

    Presses
      ms  gesture     button  delay  meant  held  result
     450  short puff  jump        7     10    40  delivered
    3710  long sip    fire       10    810   810  delivered

    Presses:  2 intended, 2 delivered, 0 too late, 0 missed, 0 unintended
    Delay:    median 7 ms, 95th percentile 10 ms, worst 10 ms
    Messages: 2566 sent, 0 lost

    """
}

test "a press that the silence released stays up when its stage resumes" {
  timing = `"timing": {"suspect_ms": 400, "resend_ms": 1000}`
  expect play(home_with([standby, timing]), two_holds + releases).report() == """
    Stages
      ms  stage        from    to      estimate      state
       0  smoothing    -       tablet
       0  recognition  -       tablet
       0  mapping      -       tablet
    2440  smoothing    tablet  pc      broken -> 10  resumed
    2440  recognition  tablet  pc      broken -> 10  resumed
    2440  mapping      tablet  pc      broken -> 10  resumed, with fire held, run held

    Presses
      ms  gesture     button  delay  meant  held  result
     430  short up    run         7   4200  1810  delivered, released by silence
    1410  long sip    fire        7   2610   830  delivered, released by silence
    5150  short puff  jump       10     10    40  delivered

    Presses:  3 intended, 3 delivered (2 cut short), 0 too late, 0 missed, 0 unintended
    Delay:    median 7 ms, 95th percentile 10 ms, worst 10 ms
    Messages: 2422 sent, 0 lost

    """
}

test "a stage whose copy is too far behind is restarted" {
  timing = `"timing": {"suspect_ms": 600}`
  expect play(home_with([standby, timing]), two_holds + releases).report() == """
    Stages
      ms  stage        from    to      estimate      state
       0  smoothing    -       tablet
       0  recognition  -       tablet
       0  mapping      -       tablet
    2640  smoothing    tablet  pc      broken -> 10  restarted
    2640  recognition  tablet  pc      broken -> 10  restarted
    2640  mapping      tablet  pc      broken -> 10  restarted

    Presses
      ms  gesture     button  delay  meant  held  result
     430  short up    run         7   4200  1810  delivered, released by silence
    1410  long sip    fire        7   2610   830  delivered, released by silence
    5150  short puff  jump       10     10    40  delivered

    Presses:  3 intended, 3 delivered (2 cut short), 0 too late, 0 missed, 0 unintended
    Delay:    median 7 ms, 95th percentile 10 ms, worst 10 ms
    Messages: 2272 sent, 0 lost

    """
}

test "with standby, what I did while my host was dead counts, by its age" {
  // The nod ends at 2,010, the sip at 2,040 and the puff at 2,130.
  rows = "1000,-70,0,0\n1880,-70,0,70\n1980,-70,0,0\n2030,80,0,0\n2100,0,0,0\n"
  text = play(home_with([standby]), rows).report()
  expect text.lines().filter(line => line.contains(" sip ") or line.contains(" short ")) == [
    "1410  long sip    fire        7     630   799  delivered",
    "2010  short up    run       188  to end     -  too late, discarded",
    "2130  short puff  jump      140      10    40  delivered",
  ]
}

test "a host that restarts before its stages are taken starts them afresh" {
  restart = Trouble { ..tablet_dies, until: 2050 }
  text = play(home_with([standby], restart), two_holds + releases).report()
  expect text == play(home_with([], restart), two_holds + releases).report()
  expect text.contains("(2 cut short)")
}

test "pinned stages have no standby" {
  expect play(home_with([standby]), two_holds, policy: :pinned).report()
    == play(home_with([]), two_holds, policy: :pinned).report()
}

fn lossless_example(troubles: [Trouble]) -> Home {
  var home = example_with(troubles)
  home.setup.has_standby = true
  change_links(edit home.setup, link => Link { ..link, loss_percent: 0 })
  home
}

fn expect_whole_holds(home: Home, seed: Int) {
  text = play(home, "{two_holds}2800,0,0,0\n", seed).report()
  expect text.contains("2 intended, 2 delivered, 0 too late, 0 missed, 0 unintended")
}

test "with standby, the example's tablet can crash at any moment, and costs no hold" {
  // That includes the moments at which the stages are leaving it, and coming back.
  stall = Trouble { fault: :slow(tablet, 12), from: 1600, until: 1900 }
  from = each(1500..2200)
  expect_whole_holds(lossless_example([stall, Trouble { fault: :crash(tablet), from }]), from)
}

test "with standby, a tablet that's cut off costs no hold, whenever it comes back" {
  length = each(1..140) * 5
  from = 1500 + length % 19
  cuts = cut_off(example_with([]).setup, tablet, from, from + length)
  expect_whole_holds(lossless_example(cuts), length)
}

test "a copy that's exactly resend_ms behind still gets its samples" {
  (resend_ms, state, count) = each(
    (180, "resumed, with fire held", "3 delivered, "),
    (179, "restarted", "3 delivered (2 cut short), "),
  )
  timing = "\"timing\": \{\"resend_ms\": {resend_ms}}"
  text = play(home_with([standby, timing]), two_holds + releases).report()
  expect text.contains(state) and text.contains(count)
}

test "a resumed stage that has caught up may only fall behind by resend_ms, like any other" {
  length = each(400, 600)
  var home = lossless_example([
    Trouble { fault: :crash(tablet), from: 1500 },
    Trouble { fault: :loss(chair, pi, 100), from: 3000, until: 3000 + length },
  ])
  home.setup.timing.silence_ms = 1000
  text = play(home, two_holds + releases).report()
  expect text.contains("(2 cut short)") == (length > 500)
}

test "a host that restarts just after its stages were resumed doesn't end my holds" {
  until = 1660 + each(1..40)
  var home = lossless_example([Trouble { fault: :crash(tablet), from: 1500, until }])

  // Then a stage that starts afresh needs only one sample to speak up.
  home.setup.profile.smoothing_ms = 10
  expect_whole_holds(home, each(1..4))
}

test "probation keeps the stages off a device that keeps dropping out" {
  timing = `"timing": {"probation_ms": 4000}`
  var home = home_of([tablet_and_pc, jump_fire_and_run, standby, timing])
  home.troubles = [2000, 5000, 8000].flat_map(from => cut_off(home.setup, tablet, from, from + 300))
  rows = "{two_holds}8000,0,0,0\n8500,0,0,-70\n8600,0,0,0\n"
  expect play(home, rows).report() == """
    Stages
      ms  stage        from    to      estimate      state
       0  smoothing    -       tablet
       0  recognition  -       tablet
       0  mapping      -       tablet
    2160  smoothing    tablet  pc      broken -> 10  resumed
    2160  recognition  tablet  pc      broken -> 10  resumed
    2160  mapping      tablet  pc      broken -> 10  resumed, with fire held, run held

    Presses
      ms  gesture   button  delay  meant  held  result
     430  short up  run         7   8200  8203  delivered
    1410  long sip  fire        7   6610  6613  delivered

    Presses:  2 intended, 2 delivered, 0 too late, 0 missed, 0 unintended
    Delay:    median 7 ms, 95th percentile 7 ms, worst 7 ms
    Messages: 4088 sent, 197 lost

    """
}

// The tablet dies and comes back, and is on probation when the pi dies.
fn report_of_two_deaths(has_laptop: Bool) -> Text {
  laptop = `{"name": "laptop", "smoothing_ms": 2, "recognition_ms": 3, "mapping_ms": 2},`
  hosts = ["tablet", "pi", "laptop"].first_items(if has_laptop { 3 } else { 2 })
  links = hosts.map(host => """
    \{"between": ["chair", "{host}"], "delay_ms": 3}, \{"between": ["{host}", "adapter"], "delay_ms": 3}
    """)
  fields = """
    "devices": [
      \{"name": "chair"},
      \{"name": "tablet", "smoothing_ms": 1, "recognition_ms": 1, "mapping_ms": 1},
      \{"name": "pi", "smoothing_ms": 2, "recognition_ms": 2, "mapping_ms": 1},
      {if has_laptop { laptop } else { "" }}
      \{"name": "adapter"}
    ],
    "links": [{links.join(",")}],
    "sensors": "chair",
    "console": "adapter",
    "timing": \{"probation_ms": 60000},
    "troubles": [
      \{"from_ms": 1000, "until_ms": 2000, "fault": \{"type": "crash", "device": "tablet"}},
      \{"from_ms": 5000, "fault": \{"type": "crash", "device": "pi"}}
    ]
    """
  rows = "300,80,0,0\n420,0,0,0\n3500,80,0,0\n3620,0,0,0\n6000,-70,0,0\n7000,0,0,0\n"
  play(home_of([fields, jump_fire_and_run]), rows).report()
}

test "a rescue prefers a slower device to one on probation" {
  expect report_of_two_deaths(has_laptop: true) == """
    Stages
      ms  stage        from    to      estimate      state
       0  smoothing    -       tablet
       0  recognition  -       tablet
       0  mapping      -       tablet
    1180  smoothing    tablet  pi      broken -> 11  restarted
    1180  recognition  tablet  pi      broken -> 11  restarted
    1180  mapping      tablet  pi      broken -> 11  restarted
    5180  smoothing    pi      laptop  broken -> 13  restarted
    5180  recognition  pi      laptop  broken -> 13  restarted
    5180  mapping      pi      laptop  broken -> 13  restarted

    Presses
      ms  gesture     button  delay  meant  held  result
     450  short puff  jump        9     10    40  delivered
    3650  short puff  jump       11     10    40  delivered
    6410  long sip    fire       13    610   610  delivered

    Presses:  3 intended, 3 delivered, 0 too late, 0 missed, 0 unintended
    Delay:    median 11 ms, 95th percentile 13 ms, worst 13 ms
    Messages: 6039 sent, 0 lost

    """
}

test "a rescue uses a device on probation if there's no other" {
  expect report_of_two_deaths(has_laptop: false) == """
    Stages
      ms  stage        from    to      estimate      state
       0  smoothing    -       tablet
       0  recognition  -       tablet
       0  mapping      -       tablet
    1180  smoothing    tablet  pi      broken -> 11  restarted
    1180  recognition  tablet  pi      broken -> 11  restarted
    1180  mapping      tablet  pi      broken -> 11  restarted
    5180  smoothing    pi      tablet  broken -> 9   restarted
    5180  recognition  pi      tablet  broken -> 9   restarted
    5180  mapping      pi      tablet  broken -> 9   restarted

    Presses
      ms  gesture     button  delay  meant  held  result
     450  short puff  jump        9     10    40  delivered
    3650  short puff  jump       11     10    40  delivered
    6410  long sip    fire        9    610   610  delivered

    Presses:  3 intended, 3 delivered, 0 too late, 0 missed, 0 unintended
    Delay:    median 9 ms, 95th percentile 11 ms, worst 11 ms
    Messages: 4415 sent, 0 lost

    """
}

fn outage(device: DeviceId, from: Time) -> Trouble {
  Trouble { fault: :crash(device), from, until: from + 500 }
}

// When the tablet takes the stages back, if probation lasts for 4 s.
fn returns_to_tablet(troubles: [Trouble], settle_ms: u16 = 40) -> List<Time> {
  var setup = sample_setup()
  setup.timing = Timing { probation_ms: 4000, settle_ms }
  moves = play(Home { setup, troubles }, "10000,0,0,0\n").outcome.moves
  moves.filter(move => move.to == tablet and move.stage is :recognition).map(move => move.at)
}

// The console hears the tablet at 1,503, and clears it at 5,520. The tablet plans on that at 5,540.
// The pi's copy then takes 40 ms to be relayed.
test "once probation ends, the move back waits for settle_ms" {
  settle_ms: u16 = each(0, 40, 200)
  expect returns_to_tablet([outage(tablet, 1000)], settle_ms).last() == 5540 + max(settle_ms, 40)
}

test "each death starts probation over" {
  expect returns_to_tablet([outage(tablet, 1000), outage(tablet, 4000)]) == [8580]
}

test "a console that restarts forgets who was on probation, and no other restart does that" {
  expect returns_to_tablet([outage(tablet, 1000), outage(tv, 2000)]) is [at] and at < 4000
  blink = Trouble { fault: :crash(each(chair, pi)), from: 3000, until: 3030 }
  expect returns_to_tablet([outage(tablet, 1000), blink]) == [5580]
}

test "slowness puts nobody on probation, and nor does one cut link" {
  fault: Fault = each(:slow(tablet, 200), :loss(tablet, tv, 100))
  expect returns_to_tablet([Trouble { fault, from: 1000, until: 1500 }]) is [at] and at < 3000
}

// The pi resumes the tablet's stages at 2,180, but it's much further from the chair.
fn setup_with_far_pi() -> Setup {
  home = Home.parse("""
    \{
      "devices": [
        \{"name": "pi", "recognition_ms": 5, "mapping_ms": 4},
        \{"name": "tablet", "smoothing_ms": 4, "recognition_ms": 1, "mapping_ms": 3},
        \{"name": "chair", "smoothing_ms": 1, "mapping_ms": 4}
      ],
      "links": [
        \{"between": ["pi", "chair"], "delay_ms": 10},
        \{"between": ["tablet", "chair"], "delay_ms": 1}
      ],
      "sensors": "chair",
      "console": "chair",
      "profile": \{"bindings": []},
      "standby": true
    }
    """)
  Setup { ..home.setup, profile: example_with([]).setup.profile }
}

fn report_of_far_resume(until: Time?, setup: Setup, fault: Fault = :crash(tablet)) -> Text {
  rows = "300,0,0,70\n400,0,0,0\n600,-70,60,0\n4000,0,0,0\n4300,0,0,-70\n4400,0,0,0\n"
  play(Home { setup, troubles: [Trouble { fault, from: 2000, until }] }, rows).report()
}

test "three holds outlive their host, by resuming on a device that's further away" {
  expect report_of_far_resume(none, setup_with_far_pi()) == """
    Stages
      ms  stage        from    to      estimate      state
       0  smoothing    -       chair
       0  recognition  -       tablet
       0  mapping      -       tablet
    2180  recognition  tablet  pi      broken -> 30  resumed
    2180  mapping      tablet  pi      broken -> 30  resumed, with fire held, right held, run held

    Presses
      ms  gesture     button  delay  meant  held  result
     430  short up    run         7   4000  4023  delivered
     750  long right  right       7   3280  3308  delivered
    1010  long sip    fire        7   3010  3039  delivered

    Presses:  3 intended, 3 delivered, 0 too late, 0 missed, 0 unintended
    Delay:    median 7 ms, 95th percentile 7 ms, worst 7 ms
    Messages: 2043 sent, 0 lost

    """
}

test "a host that comes back just after a resume takes its stages back, with my holds" {
  expect report_of_far_resume(2181, setup_with_far_pi()) == """
    Stages
      ms  stage        from    to      estimate      state
       0  smoothing    -       chair
       0  recognition  -       tablet
       0  mapping      -       tablet
    2180  recognition  tablet  pi      broken -> 30  resumed
    2180  mapping      tablet  pi      broken -> 30  resumed, with fire held, right held, run held
    3240  recognition  pi      tablet  30 -> 7       carried
    3240  mapping      pi      tablet  30 -> 7       carried, with fire held, right held, run held

    Presses
      ms  gesture     button  delay  meant  held  result
     430  short up    run         7   4000  4000  delivered
     750  long right  right       7   3280  3280  delivered
    1010  long sip    fire        7   3010  3010  delivered

    Presses:  3 intended, 3 delivered, 0 too late, 0 missed, 0 unintended
    Delay:    median 7 ms, 95th percentile 7 ms, worst 7 ms
    Messages: 2221 sent, 0 lost

    """
}

test "my holds last if their old host comes back before the news of the resume does" {
  text = report_of_far_resume(each(2181..2200), setup_with_far_pi())
  expect text.lines().filter(line => line.contains("  delivered")) == [
    " 430  short up    run         7   4000  4000  delivered",
    " 750  long right  right       7   3280  3280  delivered",
    "1010  long sip    fire        7   3010  3010  delivered",
  ]
}

test "my holds last if their old host comes back just too late to stop the resume" {
  expect report_of_far_resume(each(2153..=2180), setup_with_far_pi())
    .contains("3 intended, 3 delivered, ")
}

// The pi resumes at 2,460, and the pad waits for that.
fn setup_with_remote_pi() -> Setup {
  var setup = setup_with_far_pi()
  setup.timing = Timing { silence_ms: 1500 }
  set_link(edit setup, id_of(setup, "pi"), id_of(setup, "chair"), Link { delay_ms: 300 })
  setup
}

test "my holds last if their old host was cut off for so long that its stages lost track" {
  setup = setup_with_remote_pi()
  cut: Fault = :loss(tablet, id_of(setup, "chair"), 100)
  text = report_of_far_resume(2460 + each(0..20) * 20, setup, cut)
  expect text.contains("3 intended, 3 delivered, ")
}

test "my holds last if their old host comes back, and a quiet device has it renew its claim" {
  var setup = setup_with_remote_pi()
  like_pi = Device { ..setup.layout.devices[id_of(setup, "pi")], name: "unplugged" }
  unplugged = add_device(edit setup, like_pi)
  for other in 0..unplugged {
    set_link(edit setup, other, unplugged, Link { delay_ms: 1, loss_percent: 100 })
  }

  expect report_of_far_resume(2461, setup).contains("3 intended, 3 delivered, ")
}

test "my holds last if their old host comes back when only one of its stages has been resumed" {
  // The chair resumes mapping at 2,160.
  var setup = setup_with_remote_pi()
  setup.layout.devices[id_of(setup, "pi")].mapping_ms = none
  expect report_of_far_resume(2161 + each(0..20) * 20, setup).contains("3 intended, 3 delivered, ")
}
