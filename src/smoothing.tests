test "a spike is spread over the window, on each axis" {
  var smoother = Smoother.at_rest(3)
  spread = Levels { breath: 30, turn: -20, nod: 3 }
  expect smoother.step(Levels { breath: 90, turn: -60, nod: 10 }) == spread
  expect smoother.step(Levels {}) == spread
  expect smoother.step(Levels {}) == spread
  expect smoother.step(Levels {}) == Levels {}
}

type Narrow = Int where 1 <= it <= 5

test "after a gap it says nothing, and then agrees with one that saw everything" (
  width: Narrow,
  missed: List<Levels>,
  samples: List<Levels>,
) {
  var whole = Smoother.at_rest(width), restarted = Smoother.at_rest(width)
  for sample in missed { _ = whole.step(sample) }
  restarted.forget()
  for i, sample in samples {
    expected = whole.step(sample)
    expect restarted.step(sample) == if i + 1 < width { none } else { expected }
  }
}
