// What a device remembers of its own speed, so that the stages stay off one that keeps slowing
// down.
import ./home { Slowdown }
import ./signals { Time }

// Slowdowns are in a row if each begins within this long of the end of the last.
const memory_ms = 5000

// From this many in a row, each is remembered for `memory_ms` after it has ended.
const unsteady_streak = 3

data PastSlowdown { slowdown: Slowdown, ended_at: Time }

pub type Pace {
  pub readonly slowdown: Slowdown = 1,
  streak: Int = 0,
  sped_up_at: Time? = -memory_ms,       // none if it has slowed down since
  remembered: List<PastSlowdown> = [],  // each is milder than the one before
}

pub fn Pace.new() -> Pace { Pace {} }

// This has to be called every millisecond, since a slowdown can fall between two heartbeats.
pub fn Pace.note(edit self, slowdown: Slowdown, now: Time) {
  // A slowdown that gets worse is still the same one.
  if slowdown > @slowdown and @sped_up_at.take() is some(at) {
    @streak = if now - at < memory_ms { @streak + 1 } else { 1 }
  } else if slowdown < @slowdown {
    @sped_up_at = now
    if @streak >= unsteady_streak {
      ended = PastSlowdown { slowdown: @slowdown, ended_at: now }
      @remembered.retain(past => past.slowdown > ended.slowdown)
      @remembered.push(ended)
    }
  }

  @slowdown = slowdown
}

// The worst slowdown that's still remembered, or 1 if there's none.
pub fn Pace.past_slowdown(self, now: Time) -> Slowdown {
  @remembered.first_where(past => now - past.ended_at < memory_ms)?.slowdown else 1
}

pub fn Pace.has_sped_up_since(self, time: Time) -> Bool { @sped_up_at is some(at) and at > time }
