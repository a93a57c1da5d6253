// Each change has its time, and the slowdown from then on.
fn pace_after(changes: [(Time, Slowdown)]) -> Pace {
  var pace = Pace.new()
  for (at, slowdown) in changes { pace.note(slowdown, at) }
  pace
}

test "the third slowdown in a row is remembered for 5 s, and the first two aren't" {
  twice: List<(Time, Slowdown)> = [(0, 9), (1, 1), (2, 9), (3, 1)]
  expect pace_after(twice).past_slowdown(3) == 1
  pace = pace_after(twice + [(5002, 4), (6000, 1)])
  expect pace.past_slowdown(10_999) == 4 and pace.past_slowdown(11_000) == 1
  expect pace_after(twice + [(5003, 4), (6000, 1)]).past_slowdown(6000) == 1
}

test "a slowdown that worsens and eases by steps is only one" {
  expect pace_after([(0, 2), (1, 3), (2, 9), (3, 3), (4, 2), (5, 1)]).past_slowdown(5) == 1
}

test "the worst slowdown of the last 5 s counts" {
  twice: List<(Time, Slowdown)> = [(0, 2), (1, 1), (2, 2), (3, 1)]
  pace = pace_after(twice + [(4, 3), (5, 1), (6, 9), (100, 1), (101, 5), (200, 1)])
  expect [200, 5099, 5100, 5199, 5200].map(now => pace.past_slowdown(now)) == [9, 9, 5, 5, 1]
}
