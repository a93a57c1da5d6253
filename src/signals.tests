const header = "ms,breath,turn,nod\n"

test "a row's levels last until the next row" {
  signals = Trace.parse("{header}100, 80, 0, 0\n250,0,-30,5\n")
  expect signals.levels_at(99) == Levels {}
  expect signals.levels_at(each(100, 249)) == Levels { breath: 80 }
  expect signals.levels_at(each(250, 9999)) == Levels { turn: -30, nod: 5 }
  expect signals.last_change() == 250
}

test "a trace with no rows is at rest" {
  expect Trace.parse(header).levels_at(0) == Levels {}
  expect Trace.parse(header).last_change() == 0
}

expect Trace.parse("{header}5,0,0,0\n5,1,0,0") fails OutOfOrder { ms: 5, previous_ms: 5 }
expect Trace.parse("{header}5,101,0,0") fails csv.RecordError { column: "breath", line: 2, .. }
expect Trace.parse("{header}-5,0,0,0") fails csv.RecordError { column: "ms", .. }
