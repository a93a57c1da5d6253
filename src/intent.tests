import ./gestures { Gesture, Shape }
import ./mapping { Binding }
import ./profile { Sensor }

fn puff(shape: Shape) -> Gesture { Gesture { shape, direction: :puff } }

test "a latch lasts until its release, or past the end of the trace" {
  until = Gesture { shape: :short, direction: :sip }
  profile = Profile { bindings: [Binding { button: "run", gesture: puff(:short), until }] }
  signals = Trace.parse("""
    ms,breath,turn,nod
    100,80,0,0
    200,0,0,0
    500,-80,0,0
    600,0,0,0
    900,80,0,0
    1000,0,0,0
    """)
  expect intended_presses(profile, signals)
    == [[Intent { at: 230, until: 630 }, Intent { at: 1030 }]]
}

test "a short gesture at the very end of the trace counts, however long the gap for a double is" {
  profile = Profile {
    breath: Sensor { threshold: 40, long_ms: 400, gap_ms: 900 },
    bindings: [Shape.short, :double].map(shape => Binding {
      button: shape.name,
      gesture: puff(shape),
    }),
  }

  signals = Trace.parse("ms,breath,turn,nod\n100,80,0,0\n200,0,0,0\n")
  expect intended_presses(profile, signals) == [[Intent { at: 1130, until: 1140 }], []]
}

test "hold_ms lengthens a press as far as the next one, but not one that's meant to the end" {
  (hold_ms, first_until) = each((1, 630), (400, 630), (401, 631), (800, 1030), (65_535, 1030))
  until = Gesture { shape: :short, direction: :sip }
  profile = Profile {
    bindings: [
      Binding { button: "run", gesture: puff(:short), until, hold_ms },
      Binding { button: "duck", gesture: until },
    ],
  }

  signals = Trace.parse(
    "ms,breath,turn,nod\n100,80,0,0\n200,0,0,0\n500,-80,0,0\n600,0,0,0\n900,80,0,0\n1000,0,0,0\n"
  )
  expect intended_presses(profile, signals) == [
    [Intent { at: 230, until: first_until }, Intent { at: 1030 }],
    [Intent { at: 630, until: 640 }],
  ]
}

type Length = Int where 1 <= it <= 8

// A puff, and the quiet after it, in samples.
data Breath { puff: Length, quiet: Length }

// The model looks at whole puffs, where the code looks at one sample at a time.
fn model(breaths: [Breath], long: Int, gap: Int) -> List<List<Intent>> {
  var shorts = List<Intent>(), doubles = List<Intent>(), longs = List<Intent>()
  var start = 0, is_second_half = false
  for i, breath in breaths {
    end = start + breath.puff
    if is_second_half {
      doubles.push(Intent { at: start, until: end })
      is_second_half = false
    } else if breath.puff >= long {
      longs.push(Intent { at: start + long - 1, until: end })
    } else if breath.quiet <= gap and i + 1 < breaths.size {
      is_second_half = true
    } else {
      shorts.push(Intent { at: end + gap, until: end + gap + 1 })
    }

    start = end + breath.quiet
  }

  [shorts, doubles, longs]
}

test "puffs make the presses that a model says" (breaths: List<Breath>, long: Length, gap: Length) {
  var text = "ms,breath,turn,nod\n", start = 0
  for breath in breaths {
    text.add("{start},100,0,0\n{start + breath.puff},0,0,0\n")
    start += breath.puff + breath.quiet
  }

  profile = Profile {
    sample_ms: 1,
    smoothing_ms: 1,
    breath: Sensor { threshold: 50, long_ms: long, gap_ms: gap },
    bindings: Shape.all.map(shape => Binding { button: shape.name, gesture: puff(shape) }),
  }

  expect intended_presses(profile, Trace.parse(text)) == model(breaths, long, gap)
}
