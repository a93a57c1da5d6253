import ./fixtures { sample_setup }
import ./gestures { Gesture }
import ./intent { intended_presses }
import ./mapping { Binding }

fn new_mapper() -> Worker {
  gesture = Gesture { shape: :long, direction: :puff }
  Worker.new(:mapping, Profile { bindings: [Binding { button: "A", gesture }] }, 4)
}

// The recognizer's window at `end`, for a long puff that counts at 10 and then goes on.
fn window_until(end: Time) -> Window {
  var window = Window.new(4)
  for at in 0..=end by 10 {
    sightings: Sightings = match at {
      0 => [:nothing; 6]
      10 => [:began(:long); 6]
      else => [:lasting; 6]
    }

    window.add(Frame { at, signal: :sightings(sightings) })
  }

  window
}

// Returns the time and the button's press for each frame that comes out.
fn Worker.feed(edit self, end: Time) -> List<(Time, Time?)> {
  @receive(window_until(end))
  var outputs = List<(Time, Time?)>()
  while @work() {
    frame = @outbox.frames[@outbox.frames.size - 1]
    :controls(controls) = frame.signal else panic("a mapper makes controls")
    outputs.push((frame.at, controls[0]))
  }

  outputs
}

test "one message makes up for several that were lost" {
  var worker = new_mapper()
  expect worker.feed(30) == [(0, none), (10, 10), (20, 10), (30, 10)]
  expect worker.unfinished() == ["A held"]
}

test "repeated and overtaken messages are ignored" {
  var worker = new_mapper()
  worker.receive(window_until(20))
  expect worker.feed(10) == [(0, none), (10, 10), (20, 10)]
  expect worker.feed(20) == []
}

test "after a gap, a worker skips to the newest frame and lets go" {
  var worker = new_mapper()
  _ = worker.feed(20)
  expect worker.feed(70) == [(70, none)]
}

test "a worker that starts late doesn't press again" {
  var worker = new_mapper()
  expect worker.feed(40) == [(40, none)]
}

// The time and the button of each press that starts in these frames.
fn presses_in(frames: [Frame]) -> Set<(Time, Int)> {
  var presses = Set<(Time, Int)>()
  for frame in frames {
    :controls(controls) = frame.signal else panic("the pad is sent controls")
    for button, press in controls {
      if press is some(at) { presses.add((at, button)) }
    }
  }

  presses
}

// The proofs would also hold of a perfect run that pressed something else, or of workers that sent
// nothing.
test "the intended presses are a perfect run's, and workers that move at every sample make them all" (
  moves: List<Levels>,
) {
  var text = "ms,breath,turn,nod\n0,80,-80,80\n100,0,-80,0\n300,0,0,0\n"
  for i, levels in moves.first_items(12) {
    text.add("{400 + i * 90},{levels.breath},{levels.turn},{levels.nod}\n")
  }

  profile = sample_setup().profile
  signals = Trace.parse(text)
  var intended = Set<(Time, Int)>()
  for button, intents in intended_presses(profile, signals) {
    for intent in intents { intended.add((intent.at, button)) }
  }

  run = Run.of(profile, signals)
  perfect = run.turns.map((at, turn) => Frame { at, signal: turn.signals[3] })
  expect presses_in(perfect) == intended and intended.size >= 3

  // Each sample makes four messages, and leaves a new copy of each of the three workers.
  var events = Stage.all.map(stage => Event.start(stage))
  for n, at in run.turns.keys() {
    events.push(:sense(at))
    for i in 0..3 {
      worker = 3 * n + i
      events.extend([:deliver(4 * n + i, worker), :work(worker), :duplicate(worker)])
    }
  }

  expect presses_in(frames_for_pad(profile, run, 1, events)) == intended
}
