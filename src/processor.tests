import ./fixtures { pi, sample_setup }
import ./profile { Profile }
import ./signals { Levels }
import ./stages { Frame }

// The pi, with one sample waiting for smoothing (2 ms) and an older one for recognition (3 ms).
fn busy_pi() -> Processor {
  setup = sample_setup()
  var processor = Processor.new(setup.layout.devices[pi])
  for (stage, at) in [(Stage.smoothing, 10), (Stage.recognition, 0)] {
    var window = Window.new(1)
    window.add(Frame { at, signal: :levels(Levels {}) })
    processor.start(stage, Worker.new(stage, Profile { ..setup.profile, smoothing_ms: 1 }, 1))
    processor.receive(stage, window)
  }

  processor
}

fn Processor.outputs(edit self, from: Time, slowdown: Slowdown) -> List<(Time, Stage)> {
  var outputs = List<(Time, Stage)>()
  for now in from..100 {
    while @next_output(now, slowdown) is some((stage, _)) { outputs.push((now, stage)) }
  }

  outputs
}

test "stages take turns, oldest sample first, and a slow device takes longer" {
  slowdown = each(1, 4)
  var processor = busy_pi()
  expect processor.outputs(0, slowdown)
    == [(3 * slowdown, :recognition), (5 * slowdown, :smoothing)]
}

test "stopping a stage frees the processor" {
  var processor = busy_pi()
  expect processor.next_output(0, 1) is none
  processor.stop(:recognition)
  expect processor.outputs(1, 1) == [(3, :smoothing)]
}

test "a stage's backlog doesn't keep another stage waiting" {
  var processor = busy_pi(), backlog = Window.new(3)
  for at in [0, 10, 20] { backlog.add(Frame { at, signal: :levels(Levels {}) }) }
  processor.receive(:recognition, backlog)
  var later = Window.new(1)
  later.add(Frame { at: 30, signal: :levels(Levels {}) })
  processor.receive(:smoothing, later)
  expect processor.outputs(0, 1).map(((_, stage)) => stage)
    == [:recognition, :smoothing, :recognition, :recognition]
}
