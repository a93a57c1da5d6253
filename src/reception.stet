// How well one device hears another. Every message is numbered, so the gaps show how many a link
// loses, and no extra message is needed.
import ./home { Timing }
import ./layout { Link }
import ./signals { Time }

// From best to worst. A doubtful link is no reason to move a stage away, nor a place to move one.
// Between that and the wide gap in the evidence below, no steady loss sends stages back and forth.
pub type Quality = sound | doubtful | lossy

pub fn Quality.worse_of(self, other: Quality) -> Quality {
  if Int(other) > Int(self) { other } else { self }
}

// How long a neighbor has been quiet: no longer than jitter or a few lost messages explain, for
// longer, or for all of `suspect_ms`.
pub type Contact = steady | faltering | lost

// What a device says of its link to another. Two of these go by how long it has been quiet, but
// they ask different things, so they count from different moments.
pub data LinkState {
  // Whether frames would get through. This counts from the arrival of the last message that showed
  // so, since a link that's steadily slow still works, and one that loses its frames doesn't.
  is_working: Bool,
  quality: Quality,

  // Whether the neighbor lives. Any message shows that, but only as of when it was sent. So this
  // counts from when the newest was due, or jitter would put off the news of a death.
  contact: Contact,
}

pub const well_link = LinkState { is_working: true, quality: :sound, contact: :steady }
pub const no_link = LinkState { is_working: false, quality: :lossy, contact: :lost }

// `number` counts the messages that the sender has sent this device since it started.
pub data Stamp { sent_at: Time, number: Int, has_frames: Bool }

// A message counts 2 as evidence of its own kind, and 3 against the other. So evidence of loss only
// builds up steadily above 60% loss, and evidence of health below 40%.
const weight_for = 2
const weight_against = 3

const doubtful_evidence = 10 * weight_for
const lossy_evidence = 25 * weight_for

// One outage isn't a steady loss, however long it was.
const longest_gap = 16

// How long a lossy link may be quiet before it's taken for cut, and any other before it's lossy.
pub fn patience_ms(timing: Timing) -> Int { max(2000, 10 * timing.heartbeat_ms) }

// A link that's out of use only carries heartbeats. It takes a second's worth to trust it again,
// but enough that a lossy link can't manage it by luck.
fn sound_evidence(timing: Timing) -> Int { (1000 / timing.heartbeat_ms).clamp(6, 50) * weight_for }

pub type Reception {
  timing: Timing,
  link: Link,
  started_at: Time,
  worked_at: Time = 0,    // when a message last showed that the link works
  latest: Stamp? = none,  // that of the message that was sent last
  uncounted: List<Stamp> = [],
  counted: Int = 0,  // the number of the last message that was counted
  verdict: Quality,
  loss: Int = 0,
  health: Int = 0,
}

// A device only assumes that its links work when the whole home starts, at 0. After a restart, that
// guess could draw the stages away from a route that does work.
pub fn Reception.new(link: Link, timing: Timing, now: Time) -> Reception {
  Reception { timing, link, started_at: now, verdict: if now == 0 { :sound } else { :doubtful } }
}

pub fn Reception.hear(edit self, stamp: Stamp, now: Time) {
  // A heartbeat doesn't show that the link works if the frames before it were lost. Otherwise it
  // could put off a rescue until the silence had ended a hold, which a cut doesn't.
  if stamp.has_frames or @frames_lost_before(stamp) < 2 or @verdict is :lossy { @worked_at = now }
  if not (@latest is some(latest) and latest.sent_at > stamp.sent_at) { @latest = stamp }
  @uncounted.push(stamp)
}

// Any more messages than one for each heartbeat had frames.
fn Reception.frames_lost_before(self, heartbeat: Stamp) -> Int {
  latest = @latest else return 0
  heartbeat.number
    - latest.number
    - (heartbeat.sent_at - latest.sent_at).ceil_div(@timing.heartbeat_ms)
}

// A message is only counted once all earlier ones are due, so that jitter doesn't pass for loss.
pub fn Reception.count_messages(edit self, now: Time) {
  @uncounted.sort_by(stamp => (-stamp.sent_at, -stamp.number))
  while @uncounted.last() is some(stamp) and stamp.sent_at + @link.longest_ms() <= now {
    // The numbers go back if the sender has restarted.
    missed = (stamp.number - @counted - 1).clamp(0, longest_gap)
    @counted = stamp.number
    _ = @uncounted.pop()
    @weigh(missed)
  }
}

// Takes in a message that came after some were missed.
fn Reception.weigh(edit self, missed: Int) {
  @loss += missed * weight_for
  if @loss >= doubtful_evidence { @verdict = @verdict.worse_of(:doubtful) }
  if @loss >= lossy_evidence { @verdict = :lossy }
  @loss = max(@loss - weight_against, 0)
  if @verdict is :sound { return }

  @health = max(@health - missed * weight_against, 0) + weight_for
  if @health >= sound_evidence(@timing) {
    @verdict = :sound
    @loss = 0
    @health = 0
  }
}

pub fn Reception.state(self, now: Time) -> LinkState {
  LinkState { is_working: @is_working(now), quality: @quality(now), contact: @contact(now) }
}

fn Reception.quality(self, now: Time) -> Quality {
  if now - max(@worked_at, @started_at) >= patience_ms(@timing) { :lossy } else { @verdict }
}

// A lossy link is often quiet for a while, without being cut.
fn Reception.is_working(self, now: Time) -> Bool {
  quiet_ms = now - @worked_at
  quiet_ms < @timing.suspect_ms or @verdict is :lossy and quiet_ms < patience_ms(@timing)
}

// It falters three heartbeats before it's lost, so that over quick links the news is there by the
// time that a rescue needs it.
fn Reception.contact(self, now: Time) -> Contact {
  // No delay or jitter passes for a death. The next heartbeat has to be overdue.
  claim if now
      < (@latest?.sent_at else 0) + @timing.heartbeat_ms + @link.delay_ms + @link.jitter_ms {
    result is :steady
  }

  quiet_ms = now - (@latest?.sent_at else 0) - @link.delay_ms
  usual_ms =
    max(@timing.heartbeat_ms + @link.jitter_ms, @timing.suspect_ms - 3 * @timing.heartbeat_ms)
  if quiet_ms < usual_ms { return :steady }
  if quiet_ms < @timing.suspect_ms { :faltering } else { :lost }
}
