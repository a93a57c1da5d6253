// The third stage, which turns gestures into buttons.
import json { Json }
import ./gestures { Gesture, Sightings }
import ./signals { Time }

pub type Hold = Int where 1 <= it <= 65_535  // in milliseconds

// A button is down while its gesture lasts. With `until`, it's latched: it stays down until that
// other gesture is made. There are no toggles, since one missed gesture would reverse all the rest.
pub data Binding is Json {
  button: Text,
  gesture: Gesture,
  until: Gesture? = none,
  hold_ms: Hold? = none,  // The pad keeps each press down for this long, whatever the stages say.
}

// For each binding, the press that should be down. A press is identified by the time of the sample
// that completed its gesture, which is the same on whichever device works it out.
pub type Controls = List<Time?>

fn has_begun(gesture: Gesture, sightings: Sightings) -> Bool {
  sightings[Int(gesture.direction)] == :began(gesture.shape)
}

fn Binding.next(self, held: Time?, at: Time, sightings: Sightings) -> Time? {
  if has_begun(@gesture, sightings) { return at }
  if @stays_down(sightings) { held } else { none }
}

// When in doubt, let go: the gesture that would have released the button may have been missed.
fn Binding.stays_down(self, sightings: Sightings) -> Bool {
  own = sightings[Int(@gesture.direction)]
  until = @until else return own is :lasting
  is_in_doubt = own is :unknown or sightings[Int(until.direction)] is :unknown
  not is_in_doubt and not has_begun(until, sightings)
}

pub type Mapper { bindings: List<Binding>, held: Controls } where held.size == bindings.size

pub fn Mapper.at_rest(bindings: [Binding]) -> Mapper {
  Mapper { bindings, held: List.filled(bindings.size, none) }
}

pub fn Mapper.forget(edit self) {
  claim @bindings == old @bindings and every press in @held { press is none }

  for i in 0..@held.size { @held[i] = none }
}

pub fn Mapper.step(edit self, at: Time, sightings: Sightings) -> Controls {
  claim (old self).leads_to(at, sightings, self, result)

  for i in 0..@held.size { @held[i] = @bindings[i].next(@held[i], at, sightings) }
  @held
}

pub fn Mapper.held_buttons(self) -> List<Text> {
  var buttons = List<Text>()
  for i, binding in @bindings {
    if @held[i] is not none { buttons.push(binding.button) }
  }

  buttons
}

// What one step does: each binding follows the sightings, apart from all the others.
pub spec fn Mapper.leads_to(
  self,
  at: Time,
  sightings: Sightings,
  next: Mapper,
  output: Controls,
) -> Bool {
  next.bindings == @bindings
    and output == next.held
    and every i, binding in @bindings { next.held[i] == binding.next(@held[i], at, sightings) }
}

pub spec fn is_part_of(seen: Controls, actual: Controls) -> Bool {
  seen.size == actual.size and every i, press in seen { press is none or press == actual[i] }
}

pub spec fn Mapper.is_like(self, whole: Mapper) -> Bool { @bindings == whole.bindings }

pub spec fn Mapper.agrees_with(self, whole: Mapper) -> Bool {
  @is_like(whole) and is_part_of(@held, whole.held)
}

// A mapper that has forgotten a press, or whose recognizer is unsure, holds either nothing or the
// very press that a mapper which knew everything would hold.
pub proof fn keeps_agreeing(
  part: Mapper,
  next_part: Mapper,
  seen: Sightings,
  held: Controls,
  whole: Mapper,
  next_whole: Mapper,
  actual: Sightings,
  actual_held: Controls,
  at: Time,
) {
  require part.agrees_with(whole), gestures.is_part_of(seen, actual)
  require part.leads_to(at, seen, next_part, held),
    whole.leads_to(at, actual, next_whole, actual_held)

  claim next_part.agrees_with(next_whole) and is_part_of(held, actual_held)
}
