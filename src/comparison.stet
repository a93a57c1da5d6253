// Sets the presses that were intended beside those that reached the pad.
import ./intent { Intent }
import ./pad { Press }
import ./signals { Time }

pub type Verdict =
  | delivered(Intent, Press)
  | too_late(Intent, Press)
  | missed(Intent)
  | unintended(Press)  // A second press for one gesture, or a press for none.

// `binding` is a position in the profile's bindings.
pub data Row { at: Time, binding: Size, verdict: Verdict }

// Both arguments have a list for each binding. The rows are in order of time.
pub fn compare(intents: [List<Intent>], presses: [List<Press>]) -> List<Row> {
  require intents.size == presses.size

  var rows = List<Row>()
  for binding in 0..intents.size {
    var unmatched = Map.of(intents[binding], intent => (intent.at, intent))
    for press in presses[binding] {
      verdict: Verdict = match unmatched.swap_remove(press.intended_at) {
        none => :unintended(press)
        some(intent) if press.fate is :discarded => :too_late(intent, press)
        some(intent) => :delivered(intent, press)
      }

      rows.push(Row { at: press.intended_at, binding, verdict })
    }

    for at, intent in unmatched { rows.push(Row { at, binding, verdict: :missed(intent) }) }
  }

  rows.sort_by(row => row.at)
  rows
}
