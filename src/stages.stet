// A running stage, which is a plain value, so that another device can be sent a copy and carry on.
//
// A stage's output for a sample doesn't depend on where or when it runs. It handles the samples in
// order, and if it misses any, it forgets what it knew and says less, but never anything different.
// So two copies may run at once during a move, and the pad can tell their presses are the same.
part perfect_run, any_history

import ./gestures { Recognizer, Sightings, may_still_count }
import ./mapping { Controls, Mapper }
import ./profile { Profile }
import ./signals { Levels, Time, Trace }
import ./smoothing { Smoother }

pub type Stage = smoothing | recognition | mapping

// The stage that takes this one's output. After the last, that's the pad.
pub table Stage.next(self) -> Stage? {
  :smoothing   => :recognition
  :recognition => :mapping
  :mapping     => none
}

pub type Signal = levels(Levels) | sightings(Sightings) | controls(Controls)

// What has become of the sample that was taken at `at`.
pub data Frame { at: Time, signal: Signal }

// Whether this could lead to a press whose gesture is completed after `sample`.
pub fn Frame.may_press_after(self, sample: Time, profile: Profile) -> Bool {
  match @signal {
    :levels(levels) =>
      may_still_count(levels, (sample - @at) / profile.sample_ms, profile.tunings())
    :sightings(sightings) => @at > sample and sightings.any(sighting => sighting is :began(_))
    :controls(controls) => controls.any(press => press is some(at) and at > sample)
  }
}

// A sender's latest frames, oldest first. It sends them all every time, so the next message makes
// up for a lost one, and nothing has to be acknowledged.
pub type Window { capacity: Size, pub readonly frames: List<Frozen<Frame>> = [] }

pub fn Window.new(capacity: Size) -> Window { Window { capacity } }

pub fn Window.add(edit self, take frame: Frame) {
  claim every kept in @frames { kept == frame or (old @frames).has(kept) }

  @frames.push(Frozen.of(frame))
  if @frames.size > @capacity { _ = @frames.remove(0) }
}

pub fn Window.keep_latest(edit self, count: Size) {
  claim every kept in @frames { (old @frames).has(kept) }

  if @frames.size > count { @frames = @frames.split_off(@frames.size - count) }
}

spec fn Window.is_in_order(self) -> Bool {
  every i in 0..@frames.size {
    every j in 0..i { @frames[j].at < @frames[i].at }
  }
}

pub fn Window.is_newer_than(self, other: Window) -> Bool {
  newest = @frames.last() else return false
  other.frames.all(frame => frame.at < newest.at)
}

type Logic = smoother(Smoother) | recognizer(Recognizer) | mapper(Mapper)

fn Logic.at_rest(stage: Stage, profile: Profile) -> Logic {
  claim result.agrees_with(result) and result.is_like(result)

  match stage {
    :smoothing => :smoother(Smoother.at_rest(profile.samples_in(profile.smoothing_ms)))
    :recognition => :recognizer(Recognizer.at_rest(profile.tunings()))
    :mapping => :mapper(Mapper.at_rest(profile.bindings))
  }
}

fn Logic.forget(edit self) {
  claim every whole: Logic {
    if (old self).is_like(whole) { @agrees_with(whole) and @is_like(whole) }
  }

  match edit self {
    :smoother(smoother) => smoother.forget()
    :recognizer(recognizer) => recognizer.forget()
    :mapper(mapper) => mapper.forget()
  }
}

fn Logic.step(edit self, frame: Frame) -> Signal? {
  claim (old self).leads_to(frame.at, frame.signal, self, result)

  match edit self {
    :smoother(smoother) => if frame.signal is :levels(levels) {
      return :levels(try smoother.step(levels))
    }
    :recognizer(recognizer) => if frame.signal is :levels(levels) {
      return :sightings(recognizer.step(levels))
    }
    :mapper(mapper) => if frame.signal is :sightings(sightings) {
      return :controls(mapper.step(frame.at, sightings))
    }
  }

  panic("a stage is only sent the output of the one before it")
}

pub type Worker {
  logic: Logic,
  sample_ms: Int,
  pub readonly expected: Time = 0,
  pub readonly caught_up_to: Time = 0,  // the latest sample after which it had no backlog
  inbox: Window,
  pub readonly outbox: Window,
}
  // It never goes back to an earlier sample.
  claim @sample_ms > 0 and @outbox.is_in_order()
  claim every frame in @outbox.frames { frame.at < @expected }

// A new worker expects the very first sample. So one that starts later finds a gap, and forgets.
pub fn Worker.new(stage: Stage, profile: Profile, window: Size) -> Worker {
  Worker {
    logic: Logic.at_rest(stage, profile),
    sample_ms: profile.sample_ms,
    inbox: Window.new(window),
    outbox: Window.new(window),
  }
}

pub fn Worker.receive(edit self, take window: Window) {
  claim @logic == old @logic and @expected == old @expected

  if window.is_newer_than(@inbox) { @inbox = window }
}

// Whether this has been running, but its sender no longer has the sample that it expects.
pub fn Worker.has_lost_track(self, window: Window) -> Bool {
  window.frames.first() is some(oldest) and 0 < @expected < oldest.at
}

// The frame to work on next. After a gap that's the newest, since a backlog would only add delay.
pub fn Worker.pending(self) -> Frozen<Frame>? {
  claim if result is some(frame) { @inbox.frames.has(frame) }

  // It only skips ahead if the sample that it expects isn't there.
  claim if @inbox.is_in_order() {
    every frame in @inbox.frames {
      if frame.at == @expected { result == frame }
    }
  }

  newest = try @inbox.frames.last()
  if newest.at < @expected { return none }
  first = @inbox.frames[@inbox.frames.partition_point(frame => frame.at < @expected)]
  if first.at == @expected { first } else { newest }
}

// Works on the pending frame, and returns whether that added a frame to the outbox.
pub fn Worker.work(edit self) -> Bool {
  // Whatever it has missed, what it knows and sends still agrees with a run that missed nothing.
  claim every run: Run {
    every stage: Stage {
      if run.is_perfect() and (old self).follows(run, stage) { @follows(run, stage) }
    }
  }

  // If it has missed nothing, it forgets nothing, wherever it runs.
  claim if (old self).pending() is some(frame) and frame.at == old @expected {
    @expected == frame.at + @sample_ms and any output: Signal? {
      (old @logic).leads_to(frame.at, frame.signal, @logic, output)
    }
  }

  frame = @pending() else return false
  if frame.at != @expected { @logic.forget() }
  if @inbox.frames.last()?.at == frame.at { @caught_up_to = frame.at }
  @expected = frame.at + @sample_ms
  spec ready = @logic
  output = @logic.step(frame)
  prove every run: Run {
    every stage: Stage {
      if run.is_perfect() and (old self).follows(run, stage) {
        @follows(run, stage)
          and if output is some(signal) {
            Frame { at: frame.at, signal }.follows(run, Int(stage) + 1)
          }
      }
    }
  } by {
    work_follows(run, stage, old self, frame, ready, @logic, output)
  }

  signal = output else return false
  @outbox.add(Frame { at: frame.at, signal })
  true
}

// What the gamer would lose if this worker were lost, in words.
pub fn Worker.unfinished(self) -> List<Text> {
  match @logic {
    :smoother(_) => []
    :recognizer(recognizer) => recognizer.half_finished().map(way => "a half-finished {way.name}")
    :mapper(mapper) => mapper.held_buttons().map(button => "{button} held")
  }
}
