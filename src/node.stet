// The rules that every device follows. A node knows the setup, the time, its own speed and what its
// messages tell it, and nothing else. It saves nothing, so after a crash it starts afresh.
//
// A move takes no lock and no acknowledgment. Every device makes the same plan. A stage's host
// keeps running it, and puts a fresh copy in each heartbeat. The receiver starts from whichever
// copy gets through and announces itself, and the old host stops when it hears that.
//
// With standby, every heartbeat has a spare copy of each stage, to resume from if its host dies.
// comeback.stet has the rule for a host that then comes back.
import ./estimates { Estimate, Placement, View }
import ./gossip { Gossip, Heartbeat, Resumption, Snapshot, Spares }
import ./home { Setup, Slowdown }
import ./backlog { FreshStart, Host, Lateness }
import ./layout { DeviceId }
import ./network { Envelope }
import ./pace { Pace }
import ./pad { Limits, Pad }
import ./planning { Plan, Policy, is_healthy, outlook, plan }
import ./processor { Processor }
import ./reception { Stamp }
import ./signals { Levels, Time }
import ./stages { Frame, Stage, Window, Worker }

// Frames for no stage are for the pad.
pub type Message = frames(stage: Stage?, Window) | heartbeat(Frozen<Heartbeat>)

pub data Packet {
  stamp: Stamp,
  resumption: Frozen<Resumption>?,  // as in the sender's Comebacks
  forgot_at: Time?,                 // likewise
  message: Message,
}

// How a stage came to its new host, and with what that the gamer would otherwise have lost.
pub type Arrival =
  | carried(List<Text>)  // from a living host
  | resumed(List<Text>)  // from a spare, since the host was taken for dead
  | restarted

// A stage that a device took. The estimates are those of the plan that it was following.
pub data Move {
  at: Time,
  stage: Stage,
  from: DeviceId,
  to: DeviceId,
  before: Estimate?,
  after: Estimate,
  arrival: Arrival,
}

// Since when a device has had a plan at every heartbeat, and since when it has been for
// `placement`.
data Wait { began: Time, placement: Placement, unchanged_since: Time }

fn Wait.after(earlier: Wait?, placement: Placement, now: Time) -> Wait {
  if earlier is some(wait) and wait.placement == placement { return wait }
  Wait { began: earlier?.began else now, placement, unchanged_since: now }
}

pub type Node {
  id: DeviceId,
  setup: Frozen<Setup>,
  policy: Policy,
  gossip: Gossip,
  wait: Wait? = none,
  processor: Processor,
  pace: Pace = Pace.new(),
  fresh_start: FreshStart,
  samples: Window,
  lateness: Lateness,  // which only the console keeps up
  pub readonly pad: Pad?,
  pub readonly moves: List<Move> = [],
  sent: List<Int>,  // how many messages each device has been sent
  outgoing: List<Envelope<Packet>> = [],
}
  claim @gossip.id == @id

pub fn Node.boot(
  id: DeviceId,
  setup: Frozen<Setup>,
  first: Placement,
  policy: Policy,
  now: Time,
) -> Node {
  // The console has a pad with the home's limits, which takes no press from before now.
  claim if id == setup.layout.console {
    result.pad is some(pad)
      and pad.limits.late_ms == setup.timing.late_ms
      and pad.limits.silence_ms == setup.timing.silence_ms
      and pad.limits.shortest_ms == setup.timing.shortest_ms
      and every button in pad.buttons { button.started_at == now }
  }

  // Each of its buttons has its own binding's `hold_ms`.
  claim if result.pad is some(pad) {
    pad.buttons.size == setup.profile.bindings.size and every i, binding in setup.profile.bindings {
      pad.buttons[i].hold_ms == (binding.hold_ms else 0)
    }
  }

  claim never uses Gossip.become_host

  timing = setup.timing
  limits = Limits {
    late_ms: u16(timing.late_ms),
    silence_ms: u16(timing.silence_ms),
    shortest_ms: timing.shortest_ms,
  }

  var node = Node {
    id,
    setup,
    policy,
    gossip: Gossip.new(id, setup, first, policy, now),
    processor: Processor.new(setup.layout.devices[id]),
    fresh_start: FreshStart { at: now, is_drop: false },
    samples: Window.new(window_size(setup)),
    lateness: Lateness.new(now),
    pad: if id == setup.layout.console {
      Pad.new(limits, setup.profile.holds_ms(), now)
    } else {
      none
    },
    sent: List.filled(setup.layout.devices.size, 0),
  }

  if now > 0 { node.gossip.note_forgetting(now) }
  node.run_own_stages()
  node
}

fn resend_size(setup: Setup) -> Size { setup.profile.samples_in(setup.timing.resend_ms) }

// A stage may resume as much as `resend_ms` behind, and falls further behind until its sender hears
// of it. So with standby there's a reserve of older frames, for as long as the pad would wait.
fn window_size(setup: Setup) -> Size {
  reserve = if setup.has_standby { setup.profile.samples_in(setup.timing.silence_ms) } else { 0 }
  resend_size(setup) + reserve
}

fn Node.new_worker(self, stage: Stage) -> Worker {
  Worker.new(stage, @setup.profile, window_size(@setup))
}

// Stops the stages that belong elsewhere, and starts afresh any that belong here but are missing.
fn Node.run_own_stages(edit self) {
  // A stage that's running here, and still belongs here, keeps its state.
  claim every stage: Stage {
    if @gossip.host(stage) == @id and (old @processor).worker(stage) is some(worker) {
      @processor.worker(stage) == worker
    }
  }

  for stage in Stage.all {
    if @gossip.host(stage) != @id {
      @processor.stop(stage)
    } else if @processor.worker(stage) is none {
      @processor.start(stage, @new_worker(stage))
    }
  }
}

// Only the device with the sensors is given samples.
pub fn Node.sense(edit self, levels: Levels, now: Time) {
  claim never uses Gossip.become_host

  @samples.add(Frame { at: now, signal: :levels(levels) })
  @pass_on(:smoothing, @samples, now)
}

pub fn Node.receive(edit self, from: DeviceId, take packet: Packet, now: Time) {
  claim never uses Gossip.become_host

  @gossip.hear_from(from, packet.stamp, now)
  if packet.resumption is some(news) and @gossip.hear_of_resumption(news, now) is some(spares) {
    @resume_own_stages(spares)
  }

  match take packet.message {
    :frames(stage, window) => {
      if @gossip.ignores_frames(from, stage, packet.forgot_at, packet.stamp.sent_at) { return }
      @take_in(stage, window, now)
    }
    :heartbeat(heartbeat) => {
      @gossip.merge(heartbeat, now)
      @run_own_stages()
    }
  }
}

fn Node.resume_own_stages(edit self, spares: Spares) {
  for stage in Stage.all {
    if @gossip.host(stage) == @id and spares[Int(stage)] is some(spare) {
      @processor.stop(stage)
      @processor.start(stage, spare)
    }
  }
}

// This has to be called every millisecond, after any samples and messages.
pub fn Node.tick(edit self, now: Time, slowdown: Slowdown) {
  // A stage is only taken by way of the function that's proved to lower the estimate.
  claim never uses Gossip.become_host except [Node.review_placement]

  // Whatever else the console is doing, it releases every button after the set silence.
  claim if @pad is some(pad) and now - pad.heard_at >= pad.limits.silence_ms {
    every button in pad.buttons { not button.is_down() }
  }

  @pace.note(slowdown, now)
  if now % @setup.timing.heartbeat_ms == 0 { @beat(now, slowdown) }
  while @processor.next_output(now, slowdown) is some((stage, window)) {
    @pass_on(stage.next(), window, now)
  }

  if edit @pad is some(pad) { pad.tick(now) }
}

pub fn Node.next_outgoing(edit self) -> Envelope<Packet>? { @outgoing.pop() }

// The game sees every button come up when the pad loses power.
pub fn Node.lose_power(edit self, now: Time) {
  claim if @pad is some(pad) {
    every button in pad.buttons { not button.is_down() }
  }

  if edit @pad is some(pad) { pad.release_all(now, :power_loss) }
}

fn Node.pass_on(edit self, stage: Stage?, take window: Window, now: Time) {
  to = if stage is some(next) { @gossip.host(next) } else { @setup.layout.console }
  if to == @id {
    @take_in(stage, window, now)
  } else if @setup.layout.links[@id][to] is not none {
    @send(to, :frames(stage, window), now)
  }
}

fn Node.send(edit self, to: DeviceId, take message: Message, now: Time) {
  @sent[to] += 1
  packet = Packet {
    stamp: Stamp { sent_at: now, number: @sent[to], has_frames: message is :frames(_, _) },
    resumption: @gossip.comebacks.resumption,
    forgot_at: @gossip.comebacks.forgot_at,
    message,
  }

  @outgoing.push(Envelope { from: @id, to, message: packet })
}

fn Node.take_in(edit self, stage: Stage?, take window: Window, now: Time) {
  @trim_reserve(stage, edit window)
  if stage is some(next) { @feed_stage(next, window, now) } else { @feed_pad(window, now) }
}

// The reserve of older frames is only for a stage that's catching up.
fn Node.trim_reserve(self, stage: Stage?, edit window: Window) {
  if @setup.has_standby and not @is_catching_up(stage) { window.keep_latest(resend_size(@setup)) }
}

// Any stage may have to catch up after a resumption, since the backlog is passed down the chain.
// That goes for later moves too, such as the one back to the old host.
fn Node.is_catching_up(self, stage: Stage?) -> Bool {
  stage is some(own)
    and @processor.worker(own) is some(worker)
    and @gossip.comebacks.resumption is some(latest)
    and worker.caught_up_to < max(latest.at, @gossip.last_taken_at())
}

fn Node.feed_stage(edit self, stage: Stage, take window: Window, now: Time) {
  if @processor.worker(stage) is some(worker) and worker.has_lost_track(window) {
    @gossip.note_forgetting(now)
  }

  @processor.receive(stage, window)
}

fn Node.feed_pad(edit self, window: Window, now: Time) {
  edit pad = @pad else panic("only the console is sent frames for the pad")
  for frame in window.frames {
    :controls(controls) = frame.signal else panic("the pad is only sent the last stage's output")
    @lateness.note_frame(pad, frame.at, now)
    pad.receive(frame.at, controls, now)
  }
}

fn Node.beat(edit self, now: Time, slowdown: Slowdown) {
  @gossip.review_comeback(now)
  @gossip.report(slowdown, @pace.past_slowdown(now), now)
  if @policy is :adaptive {
    if @pad is some(pad) and @lateness.complaint(pad, now) is some(complaint) {
      @gossip.complain(complaint)
    }

    @gossip.review_probation(now)
    view = @gossip.view(now)
    @review_backlog(view, now)
    @review_placement(outlook(@setup, view, @gossip.placement()), now)
    if @setup.has_standby { @share_spares() }
  }

  heartbeat = Frozen.of(@gossip.heartbeat(now))
  for to in @setup.layout.neighbors(@id) { @send(to, :heartbeat(heartbeat), now) }
}

// This comes after any move, so that whoever hears of a stage's new host has a copy from it.
fn Node.share_spares(edit self) {
  for stage in Stage.all {
    if @processor.worker(stage) is some(worker) { @gossip.share_spare(stage, worker) }
  }
}

fn Node.review_backlog(edit self, view: View, now: Time) {
  complaint = @gossip.complaint(@setup.layout.console) else return
  host = Host {
    setup: @setup,
    view,
    placement: @gossip.placement(),
    processor: @processor,
    pace: @pace,
    fresh_start: @fresh_start,
  }

  if host.should_drop_backlog(complaint, now) { @drop_backlog(now) }
}

// Each stage goes on from the newest sample.
fn Node.drop_backlog(edit self, now: Time) {
  for stage in Stage.all { @processor.stop(stage) }
  @run_own_stages()
  @fresh_start = FreshStart { at: now, is_drop: true }
  @gossip.note_forgetting(now)
}

fn Node.review_placement(edit self, view: View, now: Time) {
  // This is the only place where a device takes a stage. If it didn't have to, then the placement
  // that it really leaves has a lower estimated delay than the one that it found.
  claim if is_healthy(old @setup, view, old @gossip.placement()) {
    @gossip.placement() == old @gossip.placement()
      or view.estimate(old @setup, old @gossip.placement()) is some(before)
        and view.estimate(old @setup, @gossip.placement()) is some(after)
        and after.overload_ms == 0
        and after.delay_ms < before.delay_ms
  }

  // A device that knows it's avoided, as one on probation is, takes no stage by choice.
  claim if is_healthy(old @setup, view, old @gossip.placement()) and view.avoided.has(old @id) {
    @gossip.placement() == old @gossip.placement()
  }

  // One that takes a host for dead takes no stage while the route's devices say they hear each
  // other.
  claim every stage: Stage {
    if view.statuses.get((old @gossip).host(stage)) is some(none)
        and view.is_route_heard(old @setup, old @gossip.placement()) {
      @gossip.placement() == old @gossip.placement()
    }
  }

  chosen = plan(@setup, view, @gossip.placement()) else {
    @wait = none
    if view.estimate(@setup, @gossip.placement()) is not none { @gossip.renew_tenures(now) }
    return
  }

  @offer_leaving_stages(chosen)
  wait = Wait.after(@wait, chosen.placement, now)
  @wait = wait

  // A rescue doesn't start over when it changes, or a flaky link could put it off for good.
  since = if chosen.is_voluntary(@setup) { wait.unchanged_since } else { wait.began }
  is_settled = now - since >= @setup.timing.settle_ms
  if is_settled and not view.has_unconfirmed_death(@setup, @gossip.placement()) {
    @take_arriving_stages(chosen, view, now)
  }
}

fn Node.offer_leaving_stages(edit self, chosen: Plan) {
  claim @gossip.placement() == old @gossip.placement() and @id == old @id

  for stage in Stage.all {
    if chosen.placement[Int(stage)] != @id and @processor.worker(stage) is some(worker) {
      @gossip.offer(Snapshot { stage, worker })
    }
  }
}

// Takes all of them or none, since the plan's estimate is for all. While a stage's host lives, this
// waits for a copy, however many are lost.
fn Node.take_arriving_stages(edit self, chosen: Plan, view: View, now: Time) {
  claim @gossip.placement() == old @gossip.placement() or every i in 0..3 {
    @gossip.placement()[i]
      == if chosen.placement[i] == @id { @id } else { (old @gossip.placement())[i] }
  }

  // A stage that's taken from a living host starts from that host's copy, and never afresh.
  claim every stage: Stage {
    from = (old @gossip).host(stage)
    if @gossip.host(stage) != from and view.is_alive(from) {
      (old @gossip).offered(stage) is some(worker) and @processor.worker(stage) == worker
    }
  }

  // One that's taken from a dead host goes on from the spare, if there's one to resume from.
  claim every stage: Stage {
    from = (old @gossip).host(stage)
    if @gossip.host(stage) != from
        and not view.is_alive(from)
        and (old @gossip).spare(stage, now) is some(worker) {
      @processor.worker(stage) == worker
    }
  }

  for stage in Stage.all {
    is_awaited = view.is_alive(@gossip.host(stage)) and @gossip.offered(stage) is none
    if @is_arriving(stage, chosen) and is_awaited { return }
  }

  for stage in Stage.all {
    if @is_arriving(stage, chosen) { @take_stage(stage, chosen, view, now) }
  }
}

fn Node.is_arriving(self, stage: Stage, chosen: Plan) -> Bool {
  chosen.placement[Int(stage)] == @id and @gossip.host(stage) != @id
}

fn Node.take_stage(edit self, stage: Stage, chosen: Plan, view: View, now: Time) {
  from = @gossip.host(stage)
  copied = if view.is_alive(from) { @gossip.offered(stage) } else { @gossip.spare(stage, now) }
  arrival: Arrival = match copied {
    none => :restarted
    some(worker) if view.is_alive(from) => :carried(worker.unfinished())
    some(worker) => :resumed(worker.unfinished())
  }

  @moves.push(Move {
    at: now,
    stage,
    from,
    to: @id,
    before: chosen.before,
    after: chosen.after,
    arrival,
  })

  @processor.start(stage, copied else @new_worker(stage))
  @gossip.become_host(stage, now)
  @gossip.note_taking(if arrival is :resumed(_) { from } else { none }, now)
}
