// The game pad that the final device presents to the game. It has the last word on every button,
// and its rules hold whatever the stages and the network send it.
import ./mapping { Controls }
import ./signals { Time }

pub data Limits {
  late_ms: u16,      // A press that's older than this is discarded.
  silence_ms: u16,   // Every button is released after this long with nothing new.
  shortest_ms: u16,  // A tap lasts this long, so that the game notices it.
}

// A frame that's older than this isn't news. One that's merely too late to press still is, so that
// holds survive while a stage catches up after a move.
fn Limits.stale_ms(self) -> u16 { max(@late_ms, @silence_ms) }

pub type Cause = let_go | pressed_again | silence | power_loss
pub type Fate = discarded | held | released(at: Time, Cause)

// `intended_at` is the time of the sample that completed the gesture, and identifies the press.
pub data Press { intended_at: Time, arrived_at: Time, fate: Fate }

// One button, and every press that has reached it since the pad was switched on.
pub type Button {
  pub readonly late_ms: u16,
  pub readonly hold_ms: u16,  // A press lasts this long, even if no frame asks for it any more.
  pub readonly started_at: Time,
  pub readonly presses: List<Press> = [],
  is_wanted: Bool = false,
  is_prolonged: Bool = false,  // The latest press would have come up, but for `hold_ms`.
}
  // No gesture is pressed twice.
  claim every i in 0..@presses.size {
    every j in 0..i { @presses[j].intended_at < @presses[i].intended_at }
  }

  // Nor is a gesture from before a restart, which the pad may have pressed then.
  claim every press in @presses { @started_at <= press.intended_at }

  // A press is discarded if, and only if, it came too late.
  claim every press in @presses {
    (press.fate is :discarded) == (press.arrived_at - press.intended_at > @late_ms)
  }

  // Only the latest press can be down.
  claim every i in 0..@presses.size - 1 { @presses[i].fate is not :held }

  // No press is let go before its `hold_ms` is over.
  claim every press in @presses {
    if press.fate is :released(at, :let_go) { at - press.arrived_at >= @hold_ms }
  }

  // The record is only added to, and a press that's up never goes down again.
  claim every method { continues(old @presses, @presses) }

spec fn continues(earlier: [Press], later: [Press]) -> Bool {
  earlier.size <= later.size and every i in 0..earlier.size {
    later[i] == earlier[i]
      or earlier[i].fate is :held and later[i] == Press { ..earlier[i], fate: later[i].fate }
  }
}

pub fn Button.is_down(self) -> Bool {
  claim result == any press in @presses { press.fate is :held }

  @presses.last() is some(press) and press.fate is :held
}

fn Button.is_new(self, intended_at: Time) -> Bool {
  claim result
    == (intended_at >= @started_at and every press in @presses { press.intended_at < intended_at })

  if @presses.last() is some(latest) {
    intended_at > latest.intended_at
  } else {
    intended_at >= @started_at
  }
}

fn Button.release(edit self, now: Time, cause: Cause) {
  proved require if cause is :let_go and @presses.last() is some(press) {
    now - press.arrived_at >= @hold_ms
  }

  claim not @is_down()

  if @is_down() { @presses[@presses.size - 1].fate = :released(now, cause) }
}

fn Button.press_if_new(edit self, wanted: Time?, now: Time) {
  // A new press that comes in time goes down at once.
  claim if wanted is some(at) and (old self).is_new(at) and now - at <= @late_ms {
    @presses.last() == Press { intended_at: at, arrived_at: now, fate: :held }
  }

  if wanted is some(intended_at) and @is_new(intended_at) {
    @release(now, :pressed_again)
    fate: Fate = if now - intended_at > @late_ms { :discarded } else { :held }
    @presses.push(Press { intended_at, arrived_at: now, fate })
    @is_wanted = false
    @is_prolonged = false
  }
}

fn Button.follow(edit self, wanted: Time?, now: Time) {
  @press_if_new(wanted, now)
  @is_wanted = wanted is not none and wanted == @presses.last()?.intended_at
}

spec fn Button.is_spent(self, now: Time, shortest_ms: u16) -> Bool {
  @presses.last() is some(press)
    and press.fate is :held
    and not @is_wanted
    and now - press.arrived_at >= shortest_ms
}

spec fn Button.is_due(self, now: Time, shortest_ms: u16) -> Bool {
  @is_spent(now, shortest_ms)
    and @presses.last() is some(press)
    and now - press.arrived_at >= @hold_ms
}

fn Button.let_go_if_due(edit self, now: Time, shortest_ms: u16) {
  latest = @presses.last() else return
  if @is_wanted or now - latest.arrived_at < shortest_ms { return }
  if now - latest.arrived_at >= @hold_ms { @release(now, :let_go) } else { @is_prolonged = true }
}

pub type Pad {
  pub readonly limits: Limits,
  pub readonly buttons: List<Button>,
  pub readonly heard_at: Time,
  pub readonly newest_sample: Time? = none,
}
  claim every button in @buttons { button.late_ms == @limits.late_ms }
  claim every method {
    @limits == old @limits
      and @buttons.size == old @buttons.size
      and every i, button in old @buttons {
        @buttons[i].hold_ms == button.hold_ms
          and @buttons[i].started_at == button.started_at
          and continues(button.presses, @buttons[i].presses)
      }
  }

// There's a button for each of `holds_ms`.
pub fn Pad.new(limits: Limits, holds_ms: [u16], now: Time) -> Pad {
  claim result.limits == limits and result.buttons.size == holds_ms.size
  claim every button in result.buttons { button.started_at == now and button.presses.is_empty() }
  claim every i, button in result.buttons { button.hold_ms == holds_ms[i] }

  buttons = holds_ms.map(hold_ms => Button { late_ms: limits.late_ms, hold_ms, started_at: now })
  Pad { limits, buttons, heard_at: now }
}

pub fn Pad.is_any_button_down(self) -> Bool { @buttons.any(button => button.is_down()) }

// Whether any would be down if no button had a `hold_ms`.
pub fn Pad.is_any_button_down_unaided(self) -> Bool {
  @buttons.any(button => button.is_down() and not button.is_prolonged)
}

// Whether a frame is from a later sample than any that the pad has had.
spec fn Pad.is_ahead(self, sampled_at: Time) -> Bool {
  not (@newest_sample is some(newest) and sampled_at <= newest)
}

spec fn Pad.is_news(self, sampled_at: Time, now: Time) -> Bool {
  @is_ahead(sampled_at) and now - sampled_at <= max(@limits.late_ms, @limits.silence_ms)
}

// Takes in the controls that were worked out from the sample at `sampled_at`.
pub fn Pad.receive(edit self, sampled_at: Time, controls: Controls, now: Time) {
  require controls.size == @buttons.size

  // Each new press that comes in time goes down at once, on its own button.
  claim every i, button in old @buttons {
    if controls[i] is some(at) and button.is_new(at) and now - @limits.late_ms <= at <= sampled_at {
      @buttons[i].presses.last() == Press { intended_at: at, arrived_at: now, fate: :held }
    }
  }

  // Nothing else is pressed, and nothing is released except by a new press of the same button.
  claim every i, button in old @buttons {
    @buttons[i].presses == button.presses
      or @buttons[i].presses.size == button.presses.size + 1
        and controls[i] == @buttons[i].presses.last()?.intended_at
  }

  // Whether a press is recorded, and as of when, doesn't depend on `hold_ms`.
  claim every i, button in old @buttons {
    is_read = (old self).is_ahead(sampled_at) or now - sampled_at <= @limits.late_ms
    if is_read and controls[i] is some(at) and button.is_new(at) {
      @buttons[i].presses.size == button.presses.size + 1
        and @buttons[i].presses.last()?.arrived_at == now
        and @buttons[i].is_down() == (now - at <= @limits.late_ms)
        and not @buttons[i].is_prolonged
    } else if (old self).is_ahead(sampled_at) {
      @buttons[i] == Button { ..button, is_wanted: @buttons[i].is_wanted }
    } else {
      @buttons[i] == button
    }
  }

  // The newest frame decides which presses are still wanted.
  claim if (old self).is_ahead(sampled_at) {
    every i, button in @buttons {
      button.is_wanted == (controls[i] is some(at) and button.presses.last()?.intended_at == at)
    }
  }

  // A repeated or overtaken frame only affects a button if it has a new press for it.
  claim if not (old self).is_ahead(sampled_at) {
    every i, button in old @buttons {
      @buttons[i] == button
        or controls[i] is some(at) and button.is_new(at) and not @buttons[i].is_wanted
    }
  }

  claim @newest_sample == max(old @newest_sample else sampled_at, sampled_at)

  // News restarts the silence timer. A repeated, overtaken or stale frame doesn't, or a backlog
  // could hold a button down long after the gamer let go.
  claim @heard_at == if (old self).is_news(sampled_at, now) { now } else { old @heard_at }

  if @newest_sample is some(newest) and sampled_at <= newest {
    // A tap is in only one frame, which a later one may overtake. But most repeats are too old to
    // press anything, and aren't worth reading.
    if now - sampled_at > @limits.late_ms { return }
    for i in 0..@buttons.size { @buttons[i].press_if_new(controls[i], now) }
    return
  }

  @newest_sample = sampled_at
  if now - sampled_at <= @limits.stale_ms() { @heard_at = now }
  for i in 0..@buttons.size { @buttons[i].follow(controls[i], now) }
}

// This has to be called every millisecond.
pub fn Pad.tick(edit self, now: Time) {
  claim @heard_at == old @heard_at and @newest_sample == old @newest_sample

  // After the set silence, no press of any button is down.
  claim if now - old @heard_at >= old @limits.silence_ms {
    every button in @buttons {
      every press in button.presses { press.fate is not :held }
    }
  }

  // Until then, a press comes up just when it's no longer wanted and has lasted long enough.
  claim if now - @heard_at < @limits.silence_ms {
    every i, button in old @buttons {
      if button.is_due(now, @limits.shortest_ms) {
        @buttons[i].presses.last()?.fate == :released(now, :let_go)
      } else {
        @buttons[i] == Button { ..button, is_prolonged: @buttons[i].is_prolonged }
      }
    }
  }

  // One that's still down is prolonged once it would have come up with no `hold_ms`.
  claim every i, button in old @buttons {
    if @buttons[i].is_down() {
      @buttons[i].is_prolonged == (button.is_prolonged or button.is_spent(now, @limits.shortest_ms))
    }
  }

  // Time alone presses nothing.
  claim every i, button in old @buttons {
    @buttons[i].presses.size == button.presses.size and @buttons[i].is_wanted == button.is_wanted
  }

  // The silence comes before `hold_ms`, or a button could stick.
  if now - @heard_at >= @limits.silence_ms { return @release_all(now, :silence) }
  for i in 0..@buttons.size { @buttons[i].let_go_if_due(now, @limits.shortest_ms) }
}

pub fn Pad.release_all(edit self, now: Time, cause: Cause) {
  proved require cause is :silence | :power_loss
  claim every button in @buttons { not button.is_down() }

  for i in 0..@buttons.size { @buttons[i].release(now, cause) }
}

// A press that's down stays down while fresh frames ask for it. If a frame stops asking, it comes
// up as soon as it has lasted long enough to notice, and for its `hold_ms`. `later` is any time
// before the next silence.
pub fn a_hold_follows_the_frames(
  take pad: Pad,
  button: Size,
  press: Press,
  sampled_at: Time,
  controls: Controls,
  now: Time,
  later: Time,
) -> Bool {
  proved require button < controls.size == pad.buttons.size
  proved require pad.buttons[button].presses.last() == press and press.fate is :held
  proved require controls[button] is none or controls[button] == press.intended_at
  proved require pad.is_news(sampled_at, now) and later - now < pad.limits.silence_ms
  claim result

  pad.receive(sampled_at, controls, now)
  pad.tick(later)
  is_asked_for = controls[button] is not none
  is_too_brief = later - press.arrived_at < pad.limits.shortest_ms
  is_charging = later - press.arrived_at < pad.buttons[button].hold_ms
  pad.buttons[button].is_down() == (is_asked_for or is_too_brief or is_charging)
}

// Until its `hold_ms` is over, no frame ends a press unless it has a later one for that button, and
// no tick does before the silence.
pub fn a_charge_outlasts_any_frame(
  take pad: Pad,
  button: Size,
  press: Press,
  sampled_at: Time,
  controls: Controls,
  now: Time,
  later: Time,
) -> Bool {
  proved require button < controls.size == pad.buttons.size
  proved require pad.buttons[button].presses.last() == press and press.fate is :held
  proved require not (controls[button] is some(at) and at > press.intended_at)
  proved require later - press.arrived_at < pad.buttons[button].hold_ms
  claim result

  pad.receive(sampled_at, controls, now)
  is_silent = later - pad.heard_at >= pad.limits.silence_ms
  pad.tick(later)
  is_silent or pad.buttons[button].presses.last() == press
}

// Whether this has made and discarded the same presses as a button with no `hold_ms`, at the same
// times, and is only down when that one isn't if it's prolonged.
spec fn Button.mirrors(self, plain: Button) -> Bool {
  plain.hold_ms == 0
    and (@late_ms, @started_at, @is_wanted) == (plain.late_ms, plain.started_at, plain.is_wanted)
    and @presses.size == plain.presses.size
    and (@is_down() and not @is_prolonged) == plain.is_down()
    and every i, press in @presses {
      press.intended_at == plain.presses[i].intended_at
        and press.arrived_at == plain.presses[i].arrived_at
    }
}

spec fn Pad.mirrors(self, plain: Pad) -> Bool {
  (@limits, @heard_at, @newest_sample) == (plain.limits, plain.heard_at, plain.newest_sample)
    and @buttons.size == plain.buttons.size
    and every i, button in @buttons { button.mirrors(plain.buttons[i]) }
}

// `hold_ms` never adds, drops or delays a press. A pad starts out mirroring one that has none, and
// goes on doing so after any frame and any tick.
pub proof fn a_new_pad_mirrors(limits: Limits, holds_ms: [u16], zeros: [u16], now: Time) {
  require zeros.size == holds_ms.size and every zero in zeros { zero == 0 }

  claim Pad.new(limits, holds_ms, now).mirrors(Pad.new(limits, zeros, now))
}

pub fn a_frame_keeps_the_mirror(
  take pad: Pad,
  take plain: Pad,
  sampled_at: Time,
  controls: Controls,
  now: Time,
) -> ProofOnly<Bool> {
  proved require pad.mirrors(plain) and controls.size == pad.buttons.size
  claim result

  pad.receive(sampled_at, controls, now)
  plain.receive(sampled_at, controls, now)
  proof_only(pad.mirrors(plain))
}

pub fn a_tick_keeps_the_mirror(take pad: Pad, take plain: Pad, now: Time) -> ProofOnly<Bool> {
  proved require pad.mirrors(plain)
  claim result

  pad.tick(now)
  plain.tick(now)
  proof_only(pad.mirrors(plain))
}

// So a backlog is dropped just when it would be with no `hold_ms`.
pub proof fn a_mirror_is_down_unaided_alike(pad: Pad, plain: Pad) {
  require pad.mirrors(plain)

  claim pad.is_any_button_down_unaided() == plain.is_any_button_down()
}
