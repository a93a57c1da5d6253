// What it means for a worker to invent nothing: all that it holds agrees with a perfect run, in
// which the stages miss no sample. The program never works such a run out.
part of stages

// One sample of a perfect run. Each stage takes the signal at its own position and makes the next.
pub data Turn { before: [Logic; 3], after: [Logic; 3], signals: [Signal; 4] }

pub data Run { sample_ms: Int, start: [Logic; 3], turns: Map<Time, Turn> }

// The stages start at rest, and each sample finds them as the one before left them.
spec fn Run.is_perfect(self) -> Bool {
  every at, turn in @turns {
    (if at == 0 { turn.before == @start })
      and (if @turns.get(at + @sample_ms) is some(next) { next.before == turn.after })
      and every i in 0..3 {
        @start[i].is_like(turn.before[i])
          and turn.before[i].leads_to(at, turn.signals[i], turn.after[i], turn.signals[i + 1])
      }
  }
}

// It starts from the gamer's settings, is given levels, and ends in controls.
spec fn Run.is_for(self, profile: Profile) -> Bool {
  @sample_ms == profile.sample_ms
    and @start[0] == Logic.at_rest(:smoothing, profile)
    and @start[1] == Logic.at_rest(:recognition, profile)
    and @start[2] == Logic.at_rest(:mapping, profile)
    and every _, turn in @turns {
      turn.signals[0] is :levels(_) and turn.signals[3] is :controls(_)
    }
}

// Every trace has a perfect run, so the claims about one aren't empty.
pub fn Run.of(profile: Profile, signals: Trace) -> Run {
  claim result.is_perfect() and result.is_for(profile)

  start = [
    Logic.at_rest(:smoothing, profile),
    Logic.at_rest(:recognition, profile),
    Logic.at_rest(:mapping, profile),
  ]
  var run = Run { sample_ms: profile.sample_ms, start, turns: Map() }, before = start, at = 0
  while at <= profile.last_sample(signals.last_change()) {
    invariant run.is_perfect() and run.is_for(profile)
    invariant at >= 0 and every earlier, _ in run.turns { earlier < at }
    invariant if at == 0 { before == run.start }
    invariant if run.turns.get(at - run.sample_ms) is some(turn) { turn.after == before }
    invariant every i in 0..3 { run.start[i].is_like(before[i]) }

    turn = Turn.of(before, at, signals.levels_at(at))
    run.turns[at] = turn
    before = turn.after
    at += run.sample_ms
  }

  run
}

fn Turn.of(before: [Logic; 3], at: Time, sample: Levels) -> Turn {
  claim result.before == before and result.signals[0] == :levels(sample)
  claim every i in 0..3 {
    before[i].leads_to(at, result.signals[i], result.after[i], result.signals[i + 1])
  }

  var after = before
  var signals: [Signal; 4] = [:levels(sample), :levels(sample), :levels(sample), :levels(sample)]
  for i in 0..3 {
    signals[i + 1] =
      after[i].step(Frame { at, signal: signals[i] }) else panic("no sample is missed")
  }

  Turn { before, after, signals }
}

spec fn Logic.leads_to(self, at: Time, input: Signal, next: Logic, output: Signal?) -> Bool {
  opaque
  match (self, input, next, output) {
    (:smoother(from), :levels(sample), :smoother(to), none) => from.leads_to(sample, to, none)
    (:smoother(from), :levels(sample), :smoother(to), some(:levels(mean))) =>
      from.leads_to(sample, to, mean)
    (:recognizer(from), :levels(levels), :recognizer(to), some(:sightings(seen))) =>
      from.leads_to(levels, to, seen)
    (:mapper(from), :sightings(seen), :mapper(to), some(:controls(held))) =>
      from.leads_to(at, seen, to, held)
    else => false
  }
}

// Whether it's the same stage with the same settings.
spec fn Logic.is_like(self, whole: Logic) -> Bool {
  opaque
  match (self, whole) {
    (:smoother(one), :smoother(other)) => one.is_like(other)
    (:recognizer(one), :recognizer(other)) => one.is_like(other)
    (:mapper(one), :mapper(other)) => one.is_like(other)
    else => false
  }
}

spec fn Logic.agrees_with(self, whole: Logic) -> Bool {
  opaque
  match (self, whole) {
    (:smoother(one), :smoother(other)) => one.agrees_with(other)
    (:recognizer(one), :recognizer(other)) => one.agrees_with(other)
    (:mapper(one), :mapper(other)) => one.agrees_with(other)
    else => false
  }
}

// A signal may say less than the perfect run's, but nothing different.
spec fn Signal.is_part_of(self, actual: Signal) -> Bool {
  opaque
  match (self, actual) {
    (:levels(one), :levels(other)) => one == other
    (:sightings(one), :sightings(other)) => gestures.is_part_of(one, other)
    (:controls(one), :controls(other)) => mapping.is_part_of(one, other)
    else => false
  }
}

spec fn Frame.follows(self, run: Run, position: Int) -> Bool {
  0 <= position < 4
    and run.turns.get(@at) is some(turn)
    and @signal.is_part_of(turn.signals[position])
}

spec fn Window.follows(self, run: Run, position: Int) -> Bool {
  every frame in @frames { frame.follows(run, position) }
}

spec fn Worker.follows(self, run: Run, stage: Stage) -> Bool {
  i = Int(stage)
  @sample_ms == run.sample_ms
    and @logic.is_like(run.start[i])
    and (if run.turns.get(@expected) is some(turn) { @logic.agrees_with(turn.before[i]) })
    and @inbox.follows(run, i)
    and @outbox.follows(run, i + 1)
}

proof fn keeps_agreeing(
  at: Time,
  part: Logic,
  seen: Signal,
  next_part: Logic,
  output: Signal?,
  whole: Logic,
  actual: Signal,
  next_whole: Logic,
  actual_output: Signal,
) {
  require part.agrees_with(whole), seen.is_part_of(actual)
  require part.leads_to(at, seen, next_part, output)
  require whole.leads_to(at, actual, next_whole, actual_output)

  claim next_part.agrees_with(next_whole)
  claim if output is some(signal) { signal.is_part_of(actual_output) }
}

// `worker` has taken `frame` with its logic `ready`, which it had forgotten if there was a gap.
spec fn Worker.is_ready(self, ready: Logic, frame: Frame) -> Bool {
  if frame.at == @expected {
    ready == @logic
  } else {
    every whole: Logic {
      if @logic.is_like(whole) { ready.agrees_with(whole) and ready.is_like(whole) }
    }
  }
}

proof fn work_follows(
  run: Run,
  stage: Stage,
  worker: Worker,
  frame: Frame,
  ready: Logic,
  next: Logic,
  output: Signal?,
) {
  require run.is_perfect(), worker.follows(run, stage), frame.follows(run, Int(stage))
  require worker.is_ready(ready, frame), ready.leads_to(frame.at, frame.signal, next, output)

  claim next.is_like(run.start[Int(stage)])
  claim if run.turns.get(frame.at + run.sample_ms) is some(turn) {
    next.agrees_with(turn.before[Int(stage)])
  }

  claim if output is some(signal) { Frame { at: frame.at, signal }.follows(run, Int(stage) + 1) }

  i = Int(stage)
  if run.turns.get(frame.at) is some(turn) {
    keeps_agreeing(
      frame.at,
      ready,
      frame.signal,
      next,
      output,
      turn.before[i],
      turn.signals[i],
      turn.after[i],
      turn.signals[i + 1],
    )
  }
}
