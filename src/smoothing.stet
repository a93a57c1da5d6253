// The first stage, a moving average that hides tremor and brief spikes.
import ./signals { Level, Levels }

pub type Width = Int where 1 <= it <= 65_535

// It remembers only the last `width` samples. So one that has lost samples, or has just been
// started, needs only that many to agree again with one that saw them all.
pub type Smoother { width: Width, recent: List<Levels> }

pub fn Smoother.at_rest(width: Width) -> Smoother {
  Smoother { width, recent: List.filled(width, Levels {}) }
}

pub fn Smoother.forget(edit self) { @recent.clear() }

// Returns none until there are enough samples. An average of fewer could let a spike through.
pub fn Smoother.step(edit self, sample: Levels) -> Levels? {
  if @recent.size == @width { _ = @recent.remove(0) }
  @recent.push(sample)
  if @recent.size < @width { return none }

  Levels {
    breath: average(@recent, levels => levels.breath),
    turn: average(@recent, levels => levels.turn),
    nod: average(@recent, levels => levels.nod),
  }
}

fn average(samples: [Levels], axis: fn(Levels) -> Int) -> Level { samples.sum(axis) / samples.size }
