// When a device drops its backlog.
//
// A device with exactly `sample_ms` of work keeps up, but never catches up. So a backlog from a
// move or an outage would make presses late for good, in a placement that should be in time. The
// console complains of late frames, and a host that finds itself to blame starts its stages afresh.
import ./estimates { Placement, View }
import ./home { Setup }
import ./pace { Pace }
import ./pad { Pad }
import ./processor { Processor }
import ./signals { Time }
import ./stages { Stage }

pub type Extent = every_frame | some_frames

// No button was down once the pad had had `sample`, which was its newest.
pub data Complaint { sample: Time, extent: Extent }

// The console's part.

// Frames that are all late for less than this may just have met jitter, or a lost message.
const stuck_ms = 250

// If only some are late, that has to go on for longer, with no pause as long as `pause_ms`.
const recurring_ms = 500
const pause_ms = 2000

// When the first and the latest of a run of late frames arrived.
data LateRun { from: Time, until: Time }

pub type Lateness {
  timely_sample: Time,  // the latest whose frame reached the pad in time
  run: LateRun? = none,
}

pub fn Lateness.new(now: Time) -> Lateness { Lateness { timely_sample: now } }

// This comes before the pad is given the frame. A repeated or overtaken one shows nothing new.
pub fn Lateness.note_frame(edit self, pad: Pad, sample: Time, now: Time) {
  if pad.newest_sample is some(newest) and sample <= newest { return }
  if now - sample <= pad.limits.late_ms {
    @timely_sample = max(@timely_sample, sample)
  } else if pad.newest_sample is not none {
    @run = LateRun { from: @current_run(now)?.from else now, until: now }
  }
}

fn Lateness.current_run(self, now: Time) -> LateRun? {
  run = try @run
  if now - run.until < pause_ms { run } else { none }
}

fn Lateness.extent(self, newest_sample: Time, now: Time) -> Extent? {
  if newest_sample - @timely_sample >= stuck_ms { return :every_frame }
  run = try @current_run(now)
  if run.until - run.from >= recurring_ms { :some_frames } else { none }
}

// A button that's down comes first, since dropping a backlog would release it. But that doesn't
// release a charge, and waiting for one would let `hold_ms` make other presses late.
pub fn Lateness.complaint(self, pad: Pad, now: Time) -> Complaint? {
  sample = try pad.newest_sample
  extent = try @extent(sample, now)
  if pad.is_any_button_down_unaided() { none } else { Complaint { sample, extent } }
}

// The host's part.

// When a device last started all its stages afresh: as it booted, or else to drop a backlog.
pub data FreshStart { at: Time, is_drop: Bool }

// What a device goes by when it hears a complaint.
pub data Host {
  setup: read Setup,
  view: read View,
  placement: Placement,
  processor: read Processor,
  pace: read Pace,
  fresh_start: FreshStart,
}

pub fn Host.should_drop_backlog(self, complaint: Complaint, now: Time) -> Bool {
  complaint.sample > @fresh_start.at
    and @processor.load_ms() * @pace.slowdown == @setup.profile.sample_ms
    and @view.estimate(@setup, @placement) is some(estimate)
    and not estimate.loses_presses(@setup)
    and match complaint.extent {
      :every_frame => true
      // A press may have got through in time since the complaint, and be down now.
      :some_frames => not @has_just_dropped(now)
        and @is_far_behind(now)
        and not @may_have_pressed_after(complaint.sample)
    }
}

const retry_ms = 10_000

// A backlog that comes straight back, with no slowdown to explain it, is probably the links' doing.
fn Host.has_just_dropped(self, now: Time) -> Bool {
  @fresh_start.is_drop
    and now - @fresh_start.at < retry_ms
    and not @pace.has_sped_up_since(@fresh_start.at)
}

// Whether a backlog here takes up most of the time that the route has to spare. If not, it's the
// links that make frames late, and dropping it would only cost gestures.
fn Host.is_far_behind(self, now: Time) -> Bool {
  usual = @view.longest_ages(@setup, @placement) else return false
  half_of_spare_ms = max(@setup.timing.late_ms - usual.at_pad_ms, 0) / 2
  for stage in Stage.all {
    frame = @processor.worker(stage)?.pending() else continue
    behind_ms = now - frame.at - usual.leaving_ms[Int(stage)]
    if behind_ms > half_of_spare_ms { return true }
  }

  false
}

// This goes by the output of the device's last stage.
fn Host.may_have_pressed_after(self, sample: Time) -> Bool {
  for stage in reverse Stage.all {
    if @processor.worker(stage) is some(worker) {
      return worker.outbox.frames.any(frame => frame.may_press_after(sample, @setup.profile))
    }
  }

  false
}
