import ./gestures { Gesture }
import ./mapping { Binding }

fn new_mapper() -> Worker {
  gesture = Gesture { shape: :long, direction: :puff }
  Worker.new(:mapping, Profile { bindings: [Binding { button: "A", gesture }] }, 4)
}

// The recognizer's window at `end`, for a long puff that counts at 10 and then goes on.
fn window_until(end: Time) -> Window {
  var window = Window.new(4)
  for at in 0..=end by 10 {
    sightings: Sightings = match at {
      0 => [:nothing; 6]
      10 => [:began(:long); 6]
      else => [:lasting; 6]
    }

    window.add(Frame { at, signal: :sightings(sightings) })
  }

  window
}

// Returns the time and the button's press for each frame that comes out.
fn Worker.feed(edit self, end: Time) -> List<(Time, Time?)> {
  @receive(window_until(end))
  var outputs = List<(Time, Time?)>()
  while @work() {
    frame = @outbox.frames[@outbox.frames.size - 1]
    :controls(controls) = frame.signal else panic("a mapper makes controls")
    outputs.push((frame.at, controls[0]))
  }

  outputs
}

test "one message makes up for several that were lost" {
  var worker = new_mapper()
  expect worker.feed(30) == [(0, none), (10, 10), (20, 10), (30, 10)]
  expect worker.unfinished() == ["A held"]
}

test "repeated and overtaken messages are ignored" {
  var worker = new_mapper()
  worker.receive(window_until(20))
  expect worker.feed(10) == [(0, none), (10, 10), (20, 10)]
  expect worker.feed(20) == []
}

test "after a gap, a worker skips to the newest frame and lets go" {
  var worker = new_mapper()
  _ = worker.feed(20)
  expect worker.feed(70) == [(70, none)]
}

test "a worker that starts late doesn't press again" {
  var worker = new_mapper()
  expect worker.feed(40) == [(40, none)]
}
