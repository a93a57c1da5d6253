// The first stage, a moving average that hides tremor and brief spikes.
import ./signals { Level, Levels }

pub type Width = Int where 1 <= it <= 65_535

// It remembers only the last `width` samples. So one that has lost samples, or has just been
// started, needs only that many to agree again with one that saw them all.
pub type Smoother { width: Width, recent: List<Levels> }
  claim @recent.size <= @width

pub fn Smoother.at_rest(width: Width) -> Smoother {
  claim result.agrees_with(result)

  Smoother { width, recent: List.filled(width, Levels {}) }
}

pub fn Smoother.forget(edit self) {
  claim @width == old @width and @recent.is_empty()

  @recent.clear()
}

// Returns none until there are enough samples. An average of fewer could let a spike through.
pub fn Smoother.step(edit self, sample: Levels) -> Levels? {
  claim (old self).leads_to(sample, self, result)

  if @recent.size == @width { _ = @recent.remove(0) }
  @recent.push(sample)
  if @recent.size < @width { return none }

  Levels {
    breath: average(@recent, levels => levels.breath),
    turn: average(@recent, levels => levels.turn),
    nod: average(@recent, levels => levels.nod),
  }
}

fn average(samples: [Levels], axis: fn(Levels) -> Int) -> Level { samples.sum(axis) / samples.size }

// What one step does: it keeps the latest `width` samples, and gives their mean once it has them.
pub spec fn Smoother.leads_to(self, sample: Levels, next: Smoother, output: Levels?) -> Bool {
  kept = @recent[max(@recent.size + 1 - @width, 0)..] + [sample]
  next.width == @width and next.recent == kept and match output {
    none => kept.size < @width
    some(mean) => kept.size == @width
      and mean.breath == kept.sum(levels => levels.breath) / @width
      and mean.turn == kept.sum(levels => levels.turn) / @width
      and mean.nod == kept.sum(levels => levels.nod) / @width
  }
}

// Whether `whole`, which has missed nothing, has the same width.
pub spec fn Smoother.is_like(self, whole: Smoother) -> Bool {
  @width == whole.width == whole.recent.size
}

// Whether all that this remembers is what `whole` saw last.
pub spec fn Smoother.agrees_with(self, whole: Smoother) -> Bool {
  @is_like(whole) and @recent == whole.recent[@width - @recent.size..]
}

// A smoother that has missed samples gives either nothing or the very mean that `whole` gives.
pub proof fn keeps_agreeing(
  part: Smoother,
  next_part: Smoother,
  seen: Levels?,
  whole: Smoother,
  next_whole: Smoother,
  actual: Levels?,
  sample: Levels,
) {
  require part.agrees_with(whole)
  require part.leads_to(sample, next_part, seen), whole.leads_to(sample, next_whole, actual)

  claim next_part.agrees_with(next_whole)
    and actual is not none
    and (seen is none or seen == actual)
}
