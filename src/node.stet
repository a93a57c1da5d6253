// The rules that every device follows. A node knows the setup, the time, its own speed and what its
// messages tell it, and nothing else. It saves nothing, so after a crash it starts afresh.
import ./estimates { Placement }
import ./home { Setup, Slowdown }
import ./layout { DeviceId }
import ./network { Envelope }
import ./pad { Limits, Pad }
import ./processor { Processor }
import ./signals { Levels, Time }
import ./stages { Frame, Stage, Window, Worker }

// Frames for no stage are for the pad.
pub type Message = frames(stage: Stage?, Window)

pub type Node {
  id: DeviceId,
  setup: Frozen<Setup>,
  placement: Placement,
  processor: Processor,
  samples: Window,
  pub readonly pad: Pad?,
  outgoing: List<Envelope<Message>> = [],
}

pub fn Node.boot(id: DeviceId, setup: Frozen<Setup>, first: Placement, now: Time) -> Node {
  timing = setup.timing
  limits = Limits {
    late_ms: u16(timing.late_ms),
    silence_ms: u16(timing.silence_ms),
    shortest_ms: timing.shortest_ms,
  }

  var node = Node {
    id,
    setup,
    placement: first,
    processor: Processor.new(setup.layout.devices[id]),
    samples: Window.new(window_size(setup)),
    pad: if id == setup.layout.console {
      Pad.new(limits, setup.profile.bindings.size, now)
    } else {
      none
    },
  }

  node.run_own_stages()
  node
}

fn window_size(setup: Setup) -> Size { setup.profile.samples_in(setup.timing.resend_ms) }

fn Node.host(self, stage: Stage) -> DeviceId { @placement[Int(stage)] }

// Stops the stages that belong elsewhere, and starts afresh any that belong here but are missing.
fn Node.run_own_stages(edit self) {
  for stage in Stage.all {
    if @host(stage) != @id {
      @processor.stop(stage)
    } else if @processor.worker(stage) is none {
      @processor.start(stage, Worker.new(stage, @setup.profile, window_size(@setup)))
    }
  }
}

// Only the device with the sensors is given samples.
pub fn Node.sense(edit self, levels: Levels, now: Time) {
  @samples.add(Frame { at: now, signal: :levels(levels) })
  @pass_on(:smoothing, @samples, now)
}

pub fn Node.receive(edit self, take message: Message, now: Time) {
  match take message {
    :frames(stage, window) => @take_in(stage, window, now)
  }
}

// This has to be called every millisecond, after any samples and messages.
pub fn Node.tick(edit self, now: Time, slowdown: Slowdown) {
  while @processor.next_output(now, slowdown) is some((stage, window)) {
    @pass_on(stage.next(), window, now)
  }

  if edit @pad is some(pad) { pad.tick(now) }
}

pub fn Node.next_outgoing(edit self) -> Envelope<Message>? { @outgoing.pop() }

// The game sees every button come up when the pad loses power.
pub fn Node.lose_power(edit self, now: Time) {
  if edit @pad is some(pad) { pad.release_all(now, :power_loss) }
}

fn Node.pass_on(edit self, stage: Stage?, take window: Window, now: Time) {
  to = if stage is some(next) { @host(next) } else { @setup.layout.console }
  if to == @id {
    @take_in(stage, window, now)
  } else if @setup.layout.links[@id][to] is not none {
    @outgoing.push(Envelope { from: @id, to, message: :frames(stage, window) })
  }
}

fn Node.take_in(edit self, stage: Stage?, take window: Window, now: Time) {
  if stage is some(next) { return @processor.receive(next, window) }
  edit pad = @pad else panic("only the console is sent frames for the pad")
  for frame in window.frames {
    :controls(controls) = frame.signal else panic("the pad is only sent the last stage's output")
    pad.receive(frame.at, controls, now)
  }
}
