// The presses that the gamer intends: what the stages make of a trace on one perfect machine.
import ./gestures { Recognizer }
import ./mapping { Mapper }
import ./profile { Profile }
import ./signals { Time, Trace }
import ./smoothing { Smoother }

// `until` is none if the button is still down when the trace ends.
pub data Intent { at: Time, until: Time? = none }

// Returns a list for each binding, in order of time.
pub fn intended_presses(profile: Profile, signals: Trace) -> List<List<Intent>> {
  var smoother = Smoother.at_rest(profile.samples_in(profile.smoothing_ms))
  var recognizer = Recognizer.at_rest(profile.tunings())
  var mapper = Mapper.at_rest(profile.bindings)
  var intents = List.filled(profile.bindings.size, List<Intent>())
  for at in 0..=profile.last_sample(signals.last_change()) by profile.sample_ms {
    levels = smoother.step(signals.levels_at(at)) else panic("no sample is missed")
    for button, wanted in mapper.step(at, recognizer.step(levels)) {
      edit presses = intents[button]
      if presses.last() is some(latest) and latest.until is none and wanted != latest.at {
        presses[presses.size - 1].until = at
      }

      if wanted == at { presses.push(Intent { at }) }
    }
  }

  for button, hold_ms in profile.holds_ms() { lengthen(edit intents[button], hold_ms) }
  intents
}

// Has each of one button's presses last for `hold_ms`, unless the next one comes first.
fn lengthen(edit presses: List<Intent>, hold_ms: u16) {
  for i in 0..presses.size {
    until = presses[i].until else continue
    var charged_at = presses[i].at + hold_ms
    if presses.get(i + 1) is some(next) { charged_at = min(charged_at, next.at) }
    presses[i].until = max(until, charged_at)
  }
}
