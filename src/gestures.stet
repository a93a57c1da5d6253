// The second stage, which finds gestures in the smoothed signals.
import ./signals { Levels }

pub type Direction = puff | sip | left | right | up | down

// A short gesture counts when it has ended and no second one has followed. A double counts as its
// second half starts, and a long one when it has lasted long enough. Both can then be held.
pub type Shape = short | double | long

pub data Gesture { shape: Shape, direction: Direction }

pub Gesture is Shown {
  fn text(self) -> Text { "{@shape.name} {@direction.name}" }
}

pub Gesture is FromText {
  misfit = "must be short, double or long, and then puff, sip, left, right, up or down"

  fn read(text: Str) -> Gesture? {
    (shape, direction) = text.cut(' ')
    Gesture { shape: try Shape.from_name(shape), direction: try Direction.from_name(try direction) }
  }
}

fn Direction.strength(self, levels: Levels) -> Int {
  match self {
    :puff => levels.breath
    :sip => -levels.breath
    :right => levels.turn
    :left => -levels.turn
    :up => levels.nod
    :down => -levels.nod
  }
}

pub type Threshold = Int where 1 <= it <= 100

// How one direction's gestures are told apart. Both lengths are numbers of samples. With a `gap`
// of 0 there are no doubles, and a short gesture counts as soon as it ends.
pub data Tuning { threshold: Threshold, long: u16, gap: u16 }

// A push starts when it's strong, and only ends when it's weak, so that wavering doesn't split it.
type Push = strong | middling | weak

fn Tuning.push(self, strength: Int) -> Push {
  if strength >= @threshold { return :strong }
  if strength * 2 < @threshold { :weak } else { :middling }
}

// What one direction shows in one sample.
pub type Sighting = unknown | nothing | began(Shape) | lasting

// How far along a gesture is. The numbers count samples.
type Phase =
  | rest
  | pushing(u16)
  | pausing(u16)
  | holding
  | unsure(quiet: u16)  // Samples were missed, so this may be the middle of a gesture.

fn advance(phase: Phase, push: Push, tuning: Tuning) -> (Phase, Sighting) {
  match phase {
    :rest => if push is :strong { push_on(0, tuning) } else { (:rest, :nothing) }
    :pushing(length) => if push is :weak { pause_on(0, tuning) } else { push_on(length, tuning) }
    :pausing(length) => {
      if push is :strong { (:holding, :began(:double)) } else { pause_on(length, tuning) }
    }
    :holding => if push is :weak { (:rest, :nothing) } else { (:holding, :lasting) }
    :unsure(quiet) => {
      if push is not :weak { return (:unsure(0), :unknown) }
      (if quiet >= tuning.gap { :rest } else { :unsure(quiet + 1) }, :unknown)
    }
  }
}

fn push_on(length: u16, tuning: Tuning) -> (Phase, Sighting) {
  if Int(length) + 1 >= tuning.long { return (:holding, :began(:long)) }
  (:pushing(length + 1), :nothing)
}

fn pause_on(length: u16, tuning: Tuning) -> (Phase, Sighting) {
  if length >= tuning.gap { (:rest, :began(:short)) } else { (:pausing(length + 1), :nothing) }
}

// These arrays have an item for each direction, in the order of `Direction.all`.
pub type Tunings = [Tuning; 6]
pub type Sightings = [Sighting; 6]

// Whether a push at these levels could be part of a gesture that hasn't counted `samples` later.
pub fn may_still_count(levels: Levels, samples: Int, tunings: Tunings) -> Bool {
  Direction.all.any(direction => {
    tuning = tunings[Int(direction)]
    tuning.push(direction.strength(levels)) is not :weak and samples <= tuning.gap
  })
}

pub type Recognizer { tunings: Tunings, phases: [Phase; 6] }

pub fn Recognizer.at_rest(tunings: Tunings) -> Recognizer {
  Recognizer { tunings, phases: [:rest; 6] }
}

// After this, a direction reports nothing until it has been quiet for longer than the gap in a
// double. Otherwise the rest of a gesture that has already counted could count again.
pub fn Recognizer.forget(edit self) {
  claim every whole: Recognizer {
    if (old self).is_like(whole) { @agrees_with(whole) }
  }

  @phases = [:unsure(0); 6]
}

pub fn Recognizer.step(edit self, levels: Levels) -> Sightings {
  claim (old self).leads_to(levels, self, result)

  var sightings: Sightings = [:nothing; 6]
  for i, direction in Direction.all {
    push = @tunings[i].push(direction.strength(levels))
    (phase, sighting) = advance(@phases[i], push, @tunings[i])
    @phases[i] = phase
    sightings[i] = sighting
  }

  sightings
}

// The directions in which a gesture has started but hasn't counted yet.
pub fn Recognizer.half_finished(self) -> List<Direction> {
  Direction.all.filter(direction => @phases[Int(direction)] is :pushing(_) | :pausing(_))
}

// Whether a recognizer could be in this phase after so many weak samples in a row.
spec fn fits_quiet(phase: Phase, quiet: u16) -> Bool {
  match phase {
    :rest => true
    :pushing(_) | :holding => quiet == 0
    :pausing(length) | :unsure(length) => length >= quiet
  }
}

// What one step does: each direction advances by its own strength and tuning.
pub spec fn Recognizer.leads_to(self, levels: Levels, next: Recognizer, output: Sightings) -> Bool {
  next.tunings == @tunings and every i, direction in Direction.all {
    push = @tunings[i].push(direction.strength(levels))
    (next.phases[i], output[i]) == advance(@phases[i], push, @tunings[i])
  }
}

pub spec fn Recognizer.is_like(self, whole: Recognizer) -> Bool { @tunings == whole.tunings }

// Whether each direction is either where `whole` has it, or is waiting for enough quiet.
pub spec fn Recognizer.agrees_with(self, whole: Recognizer) -> Bool {
  @is_like(whole) and every i in 0..6 {
    @phases[i] == whole.phases[i]
      or @phases[i] is :unsure(quiet) and fits_quiet(whole.phases[i], quiet)
  }
}

pub spec fn is_part_of(seen: Sightings, actual: Sightings) -> Bool {
  every i in 0..6 { seen[i] is :unknown or seen[i] == actual[i] }
}

// In each direction, a recognizer that has forgotten reports either unknown or what `whole` does.
pub proof fn keeps_agreeing(
  part: Recognizer,
  next_part: Recognizer,
  seen: Sightings,
  whole: Recognizer,
  next_whole: Recognizer,
  actual: Sightings,
  levels: Levels,
) {
  require part.agrees_with(whole)
  require part.leads_to(levels, next_part, seen), whole.leads_to(levels, next_whole, actual)

  claim next_part.agrees_with(next_whole) and is_part_of(seen, actual)
}
