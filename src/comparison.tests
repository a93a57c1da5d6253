fn made(at: Time) -> Press { Press { intended_at: at, arrived_at: at + 5, fate: :held } }

test "each intent is matched once, and any other press is unintended" {
  late = Press { intended_at: 20, arrived_at: 900, fate: :discarded }
  rows = compare(
    [[Intent { at: 10 }, Intent { at: 30 }], [Intent { at: 20 }]],
    [[made(10), made(10)], [late, made(30)]],
  )
  expect rows == [
    Row { at: 10, binding: 0, verdict: :delivered(Intent { at: 10 }, made(10)) },
    Row { at: 10, binding: 0, verdict: :unintended(made(10)) },
    Row { at: 20, binding: 1, verdict: :too_late(Intent { at: 20 }, late) },
    Row { at: 30, binding: 0, verdict: :missed(Intent { at: 30 }) },
    Row { at: 30, binding: 1, verdict: :unintended(made(30)) },
  ]
}
