const tuning = Tuning { threshold: 40, long: 4, gap: 2 }

// Each character of `breath` is a sample: # is strong, + is middling and . is weak. The recognizer
// forgets just before a |. In the answer, S, D and L begin a shape, = is lasting and ? is unknown.
fn puffs(breath: Str, gap: u16 = 2) -> Text {
  var recognizer = Recognizer.at_rest([Tuning { ..tuning, gap }; 6]), seen = ""
  for mark in breath.bytes {
    if mark == '|' {
      recognizer.forget()
      seen.push('|')
      continue
    }

    level = if mark == '#' { 40 } else if mark == '+' { 20 } else { 19 }
    seen.add(match recognizer.step(Levels { breath: level })[Int(Direction.puff)] {
      :unknown => "?"
      :nothing => "."
      :began(:short) => "S"
      :began(:double) => "D"
      :began(:long) => "L"
      :lasting => "="
    })
  }

  seen
}

test "short, double and long puffs are told apart" {
  expect puffs("###....") == ".....S."
  expect puffs("#..###.") == "...D==."
  expect puffs("######.") == "...L==."
  expect puffs("#...#...") == "...S...S"
}

test "with no doubles, a short gesture counts as it ends" { expect puffs("#.#.", gap: 0) == ".S.S" }

test "wavering neither starts a push nor ends one" {
  expect puffs("+++++") == "....."
  expect puffs("#+#++#.") == "...L==."
}

test "the rest of a gesture doesn't count after forgetting, but the next one does" {
  expect puffs("####|#####...#...") == "...L|????????...S"
  expect puffs("#|..#...####") == ".|??????...L"
}

test "each direction has its own axis and sign" {
  (direction, levels) = each(
    (Direction.puff, Levels { breath: 50 }),
    (Direction.sip, Levels { breath: -50 }),
    (Direction.left, Levels { turn: -50 }),
    (Direction.right, Levels { turn: 50 }),
    (Direction.up, Levels { nod: 50 }),
    (Direction.down, Levels { nod: -50 }),
  )
  var recognizer = Recognizer.at_rest([tuning; 6])
  _ = recognizer.step(levels)
  expect recognizer.half_finished() == [direction]
}

expect Gesture.read("double puff") == Gesture { shape: :double, direction: :puff }
expect Gesture.read(each("puff", "triple puff", "long sigh", "")) is none
