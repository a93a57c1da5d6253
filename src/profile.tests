fn with_bindings(bindings: Str) -> Profile {
  json.decode_strict<Profile>("\{\"sample_ms\": 30, \"bindings\": [{bindings}]}")
}

test "lengths are rounded up to samples, and only a double that's used is waited for" {
  tunings =
    with_bindings(`{"button": "A", "gesture": "double puff", "until": "double up"}`).tunings()
  expect tunings[Int(Direction.puff)] == Tuning { threshold: 40, long: 14, gap: 7 }
  expect tunings[Int(Direction.sip)] == Tuning { threshold: 40, long: 14, gap: 0 }
  expect tunings[Int(Direction.up)] == Tuning { threshold: 30, long: 5, gap: 7 }
}

test "bindings that contradict each other are refused" {
  (bindings, reason) = each(
    (`{"button": "A", "gesture": "long up"}, {"button": "A", "gesture": "long sip"}`, "twice"),
    (`{"button": "A", "gesture": "long up"}, {"button": "B", "gesture": "long up"}`, "two buttons"),
    (`{"button": "A", "gesture": "long up", "until": "long up"}`, "until itself"),
    (`{"button": "A", "gesture": "wink"}`, "must be short, double or long"),
  )
  _ = with_bindings(bindings) catch e {
    expect "{e}".contains(reason)
    return
  }

  panic("the bindings were accepted")
}
