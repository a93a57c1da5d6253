import ./fixtures { pi, sample_setup }
import ./profile { Profile }
import ./signals { Levels }
import ./stages { Frame }

// The pi, with one sample waiting for smoothing (2 ms) and an older one for recognition (3 ms).
fn busy_pi() -> Processor {
  setup = sample_setup()
  var processor = Processor.new(setup.layout.devices[pi])
  for (stage, at) in [(Stage.smoothing, 10), (Stage.recognition, 0)] {
    var window = Window.new(1)
    window.add(Frame { at, signal: :levels(Levels {}) })
    processor.start(stage, Worker.new(stage, Profile { ..setup.profile, smoothing_ms: 1 }, 1))
    processor.receive(stage, window)
  }

  processor
}

fn Processor.outputs(edit self, from: Time, slowdown: Slowdown) -> List<(Time, Stage)> {
  var outputs = List<(Time, Stage)>()
  for now in from..100 {
    while @next_output(now, slowdown) is some((stage, _)) { outputs.push((now, stage)) }
  }

  outputs
}

test "stages take turns, oldest sample first, and a slow device takes longer" {
  slowdown = each(1, 4)
  var processor = busy_pi()
  expect processor.outputs(0, slowdown)
    == [(3 * slowdown, :recognition), (5 * slowdown, :smoothing)]
}

test "stopping a stage frees the processor" {
  var processor = busy_pi()
  expect processor.next_output(0, 1) is none
  processor.stop(:recognition)
  expect processor.outputs(1, 1) == [(3, :smoothing)]
}

test "a stage's backlog doesn't keep another stage waiting" {
  var processor = busy_pi(), backlog = Window.new(3)
  for at in [0, 10, 20] { backlog.add(Frame { at, signal: :levels(Levels {}) }) }
  processor.receive(:recognition, backlog)
  var later = Window.new(1)
  later.add(Frame { at: 30, signal: :levels(Levels {}) })
  processor.receive(:smoothing, later)
  expect processor.outputs(0, 1).map(((_, stage)) => stage)
    == [:recognition, :smoothing, :recognition, :recognition]
}

type Few = Int where 1 <= it <= 6

// A sample is taken every 10 ms, and each is either sent at once, with the last few, or not.
test "no sample comes out until its whole cost has passed since it came in" (
  sends: List<Bool>,
  capacity: Few,
  slowdown: Few,
) {
  setup = sample_setup()
  var processor = Processor.new(Device { ..setup.layout.devices[pi], recognition_ms: 7 })
  processor.start(:recognition, Worker.new(:recognition, setup.profile, capacity))
  var samples = Window.new(capacity), came_in = Map<Time, Time>(), last_out: Time? = none
  for now in 0..sends.size * 10 + 7 * slowdown * (capacity + 1) {
    if now % 10 == 0 and sends.get(now / 10) is some(is_sent) {
      samples.add(Frame { at: now, signal: :levels(Levels {}) })
      if is_sent {
        for frame in samples.frames { _ = came_in.get_or_insert(frame.at, now) }
        processor.receive(:recognition, samples)
      }
    }

    while processor.next_output(now, slowdown) is some((_, window)) {
      last_out = window.frames.last()?.at
      expect last_out is some(at) and came_in.get(at) is some(time) and now - time >= 7 * slowdown
    }
  }

  expect last_out == came_in.keys().max()
}
