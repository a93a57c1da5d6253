// Whole runs that check each press: it's made once and in time, or else not at all, and never
// sticks.
import ./fixtures { chair, cut_off, pi, sample_setup, tablet, tv }
import ./games { Game, play_sample }
import ./home { Timing, Trouble }
import ./random_homes { random_game }

test "lost messages don't lose presses" {
  game = play_sample(
    [
      Trouble { fault: :loss(chair, tablet, 30), from: 0 },
      Trouble { fault: :loss(tv, tablet, 30), from: 0 },
    ],
    seed: each(1..20),
  )
  expect game.outcome.lost > 50 and game.is_flawless()
}

test "a tap isn't missed when its message is overtaken by one that doesn't repeat it" {
  var setup = sample_setup()
  setup.timing.resend_ms = setup.profile.sample_ms
  if edit setup.layout.links[tablet][tv] is some(link) { link.jitter_ms = 30 }
  setup.layout.devices[pi].recognition_ms = none
  setup.layout.devices[tv].mapping_ms = none
  game = play_sample([], setup, seed: each(1..20))
  expect game.outcome.lost == 0 and game.fates("jump") is [:released(_, :let_go)]
}

test "a press that an outage makes late is discarded" {
  game = play_sample(cut_off(sample_setup(), tv, from: 2100, until: 2300))
  expect game.fates("jump") == [:discarded]
}

test "when the sensors die, the buttons come up after exactly the set silence" {
  game = play_sample([Trouble { fault: :crash(chair), from: 605 }])
  expect game.fates(each("aim", "run")) == [:released(600 + 10 + 250, :silence)]
  expect game.fates(each("jump", "reload")) == []
}

test "a console that restarts at once doesn't press again" {
  game = play_sample([Trouble { fault: :crash(tv), from: 465, until: 470 }])
  expect game.fates(each("aim", "run")) == [:released(465, :power_loss)]
  expect game.presses("reload").size == 1
}

test "a gesture isn't pressed twice, whenever its device dies or restarts" {
  from = each(0..110) * 20 + 5
  game = play_sample([Trouble { fault: :crash(tablet), from, until: from + each(5, 150, 9000) }])
  for (button, at) in [("jump", 2120), ("reload", 1010), ("aim", 450), ("run", 130)] {
    expect game.presses(button).size <= 1
    expect game.presses(button).all(press => press.intended_at == at)
  }
}

fn expect_no_wrong_press(game: Game) {
  Timing { late_ms, silence_ms, shortest_ms, .. } = game.home.setup.timing
  overhang_ms = max(silence_ms, late_ms) + max(silence_ms, Int(shortest_ms))
  for row in game.rows {
    expect row.verdict is not :unintended(_)
    if row.verdict is :delivered(intent, press) {
      expect press.arrived_at - intent.at <= late_ms
      :released(at, _) = press.fate else panic("every press is released in the end")
      if intent.until is some(end) { expect at <= end + overhang_ms }
    }
  }
}

test "no press is doubled, invented, late or stuck" {
  expect_no_wrong_press(random_game(each(0..500), is_odd: each(false, true)))
}

test "with standby or probation, no press is doubled, invented, late or stuck" {
  expect_no_wrong_press(random_game(each(0..300), is_odd: each(false, true), is_guarded: true))
}
