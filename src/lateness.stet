// What the console remembers of late frames, so that it can ask for a backlog to be dropped.
import ./signals { Time }

// Frames that are all late for less than this may just have met jitter, or a lost message.
const stuck_ms = 250

// If only some are late, that has to go on for longer, with no pause as long as `pause_ms`.
const recurring_ms = 500
const pause_ms = 2000

pub type Extent = every_frame | some_frames

// No button was down once the pad had had `sample`, which was its newest.
pub data Complaint { sample: Time, extent: Extent }

// When the first and the latest of a run of late frames arrived.
data Spell { from: Time, until: Time }

pub type Lateness {
  timely_sample: Time,  // the latest whose frame reached the pad in time
  spell: Spell? = none,
}

pub fn Lateness.new(now: Time) -> Lateness { Lateness { timely_sample: now } }

pub fn Lateness.note_timely(edit self, sample: Time) {
  @timely_sample = max(@timely_sample, sample)
}

pub fn Lateness.note_late(edit self, now: Time) {
  @spell = Spell { from: @current_spell(now)?.from else now, until: now }
}

fn Lateness.current_spell(self, now: Time) -> Spell? {
  spell = try @spell
  if now - spell.until < pause_ms { spell } else { none }
}

pub fn Lateness.extent(self, newest_sample: Time, now: Time) -> Extent? {
  if newest_sample - @timely_sample >= stuck_ms { return :every_frame }
  spell = try @current_spell(now)
  if spell.until - spell.from >= recurring_ms { :some_frames } else { none }
}
