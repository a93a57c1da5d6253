const limits = Limits { late_ms: 100, silence_ms: 200, shortest_ms: 30 }

fn Pad.tick_through(edit self, from: Time, to: Time) {
  for now in from..=to { @tick(now) }
}

fn Pad.fates(self) -> List<Fate> { @buttons[0].presses.map(press => press.fate) }

test "a press is made up to the limit, and discarded after it" {
  var pad = Pad.new(limits, [0, 0], 0)
  pad.receive(50, [50, 49], 150)
  expect pad.buttons[0].presses == [Press { intended_at: 50, arrived_at: 150, fate: :held }]
  expect pad.buttons[1].presses == [Press { intended_at: 49, arrived_at: 150, fate: :discarded }]
}

test "a button is down until a frame lets it go" {
  var pad = Pad.new(limits, [0], 0)
  pad.receive(0, [0], 5)
  pad.tick_through(5, 104)
  pad.receive(100, [none], 105)
  pad.tick(105)
  expect pad.fates() == [:released(105, :let_go)]
}

test "a press that arrives with its release still lasts long enough to notice" {
  var pad = Pad.new(limits, [0], 0)
  pad.receive(0, [0], 20)
  pad.receive(10, [none], 20)
  pad.tick_through(20, 99)
  expect pad.fates() == [:released(50, :let_go)]
}

test "a silence releases every button, and repeated frames don't put that off" {
  var pad = Pad.new(limits, [0, 0], 0)
  for now in 10..=209 {
    pad.receive(0, [0, 0], now)
    pad.tick(now)
  }

  expect pad.buttons.all(button => button.is_down())
  pad.tick(210)
  expect pad.buttons.all(button => button.presses[0].fate == :released(210, :silence))
}

test "a hold doesn't come back after a silence" {
  var pad = Pad.new(Limits { ..limits, late_ms: 1000 }, [0], 0)
  pad.receive(0, [0], 0)
  pad.tick(200)
  pad.receive(210, [0], 215)
  expect pad.fates() == [:released(200, :silence)]
}

test "a new press replaces one that's still down" {
  var pad = Pad.new(limits, [0], 0)
  pad.receive(0, [0], 5)
  pad.receive(10, [10], 15)
  expect pad.fates() == [:released(15, :pressed_again), :held]
}

test "a restarted pad ignores a gesture that it may have pressed before" {
  var pad = Pad.new(limits, [0], 60)
  pad.receive(60, [50], 65)
  expect pad.fates() == []
}

test "a stream of stale frames counts as silence, but a stream of late ones doesn't" {
  (age, fate) = each((200, Fate.held), (201, Fate.released(300, :silence)))
  var pad = Pad.new(limits, [0], 0)
  pad.receive(0, [0], 100)
  for now in 100..900 {
    pad.receive(now - age, [0], now)
    pad.tick(now)
  }

  expect pad.fates() == [fate]
}

test "a press in an overtaken frame is made once, as a tap, unless it's too late" {
  now = each(100, 101)
  var pad = Pad.new(limits, [0], 0)
  pad.receive(10, [none], 15)
  pad.receive(0, [0], now)
  pad.receive(0, [0], now)
  pad.tick_through(now, 150)
  expect pad.fates() == if now == 100 { [:released(130, :let_go)] } else { [] }
}

test "an overtaken frame doesn't disturb a later press" {
  var pad = Pad.new(limits, [0], 0)
  pad.receive(20, [20], 25)
  pad.receive(10, each([none], [10]), 30)
  pad.tick_through(30, 150)
  expect pad.buttons[0].presses == [Press { intended_at: 20, arrived_at: 25, fate: :held }]
}

// Every millisecond has a frame, which takes 5 ms to arrive.
fn Pad.play(edit self, from: Time, to: Time, controls: Controls) {
  for at in from..to {
    @receive(at, controls, at + 5)
    @tick(at + 5)
  }
}

test "a press lasts for the longest of its gesture, shortest_ms and its own button's hold_ms" {
  hold_ms: u16 = each(1, 30, 31, 500)
  gesture_ms = each(10, 499, 500, 501)
  var pad = Pad.new(limits, [hold_ms, 0], 0)
  pad.play(0, gesture_ms, [0, 0])
  pad.play(gesture_ms, 600, [none, none])
  plain_ms = max(gesture_ms, 30)
  expect pad.fates() == [:released(5 + max(plain_ms, Int(hold_ms)), :let_go)]
  expect pad.buttons[1].presses[0].fate == :released(5 + plain_ms, :let_go)
}

test "a new press ends a charge at once, and gets its own" {
  var pad = Pad.new(limits, [500], 0)
  pad.play(0, 10, [0])
  pad.play(10, 300, [none])
  pad.play(300, 310, [300])
  pad.play(310, 900, [none])
  expect pad.fates() == [:released(305, :pressed_again), :released(805, :let_go)]
}

test "a press that's too late ends a charge at once, and gets none of its own" {
  var pad = Pad.new(limits, [500], 0)
  pad.play(0, 10, [0])
  pad.receive(50, [50], 151)
  expect pad.fates() == [:released(151, :pressed_again), :discarded]
}

test "a press in an overtaken frame gets its whole charge" {
  var pad = Pad.new(limits, [500], 0)
  pad.play(10, 50, [none])
  pad.receive(0, [0], 55)
  pad.play(50, 600, [none])
  expect pad.fates() == [:released(555, :let_go)]
}

test "the silence comes before a charge" {
  var pad = Pad.new(limits, [500], 0)
  pad.receive(0, [0], 5)
  pad.tick_through(5, 600)
  expect pad.fates() == [:released(205, :silence)]
}

test "a charge bridges frames that lose its gesture, but a backlog needn't wait for it after that" {
  var pad = Pad.new(limits, [500], 0)
  pad.play(0, 100, [0])
  expect pad.is_any_button_down_unaided()
  pad.play(100, 110, [none])
  pad.play(110, 700, [0])
  expect pad.is_any_button_down() and not pad.is_any_button_down_unaided()
  pad.play(700, 710, [none])
  expect pad.fates() == [:released(705, :let_go)]
}
