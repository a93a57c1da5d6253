// Plays a trace through a home, a millisecond at a time. This stands in for the world: it powers
// the devices, reads the sensors and carries messages, and makes none of the devices' decisions.
import ./estimates { Placement }
import ./home { Home, Setup, Slowdown, Trouble }
import ./layout { DeviceId, Link }
import ./network { Network }
import ./node { Move, Node, Packet }
import ./pad { Press }
import ./planning { Policy, first_placement }
import ./signals { Time, Trace }

pub data Options { seed: Int = 1, policy: Policy = :adaptive }

// `presses` has a list for each binding, of all that reached the pad.
pub data Outcome {
  first: Placement,
  moves: List<Move>,
  presses: List<List<Press>>,
  sent: Int,
  lost: Int,
}

pub data NoPlacement {}

pub NoPlacement is Shown {
  fn text(self) -> LogLine {
    "no route from the sensors to the console has devices that can run all three stages"
  }
}

// How things stand while the same troubles are active. Where they overlap, the worst applies.
data Conditions { slowdowns: List<Slowdown>, crashed: List<Bool>, links: List<List<Link?>> }

fn Conditions.at(home: Home, now: Time) -> Conditions {
  count = home.setup.layout.devices.size
  var slowdowns = List<Slowdown>.filled(count, 1), crashed = List.filled(count, false)
  var links = home.setup.layout.links
  for trouble in home.troubles {
    if not trouble.is_active(now) { continue }
    match trouble.fault {
      :slow(device, times) => slowdowns[device] = max(slowdowns[device], times)
      :crash(device) => crashed[device] = true
      :loss(one, other, percent) => for (from, to) in [(one, other), (other, one)] {
        edit link = links[from][to] else panic("a trouble names a link that exists")
        link.loss_percent = max(link.loss_percent, percent)
      }
    }
  }

  Conditions { slowdowns, crashed, links }
}

// The times at which troubles start or end, with the earliest last.
fn turning_points(troubles: [Trouble]) -> List<Time> {
  var times = troubles.map(trouble => trouble.from) + troubles.filter_map(trouble => trouble.until)
  times.sort_by(time => -time)
  times.dedup()
  times
}

type World {
  setup: Frozen<Setup>,
  first: Placement,
  policy: Policy,
  conditions: Conditions,
  nodes: List<Node?>,  // none while a device is off
  network: Network<Packet>,
  moves: List<Move> = [],
  presses: List<List<Press>>,
}

pub fn simulate_home(home: Home, signals: Trace, options: Options) -> Outcome {
  setup = home.setup
  var world = World {
    setup: Frozen.of(setup),
    first: first_placement(setup) else fail NoPlacement {},
    policy: options.policy,
    conditions: Conditions.at(home, 0),
    nodes: List.filled_by(setup.layout.devices.size, _ => none),
    network: Network.new(options.seed),
    presses: List.filled(setup.profile.bindings.size, []),
  }

  world.switch_devices(0)
  end = last_reading(setup, signals)
  var changes = turning_points(home.troubles), now = 0
  while now <= end or world.is_any_button_down() {
    if changes.last() == now {
      _ = changes.pop()
      world.conditions = Conditions.at(home, now)
      world.switch_devices(now)
    }

    if now <= end and now % setup.profile.sample_ms == 0 {
      if edit world.nodes[setup.layout.sensors] is some(node) {
        node.sense(signals.levels_at(now), now)
      }
    }

    world.tick(now)
    now += 1
  }

  for id in 0..world.nodes.size { world.switch_off(id, now) }
  Outcome {
    first: world.first,
    moves: world.moves.sorted_by(move => move.at),
    presses: world.presses,
    sent: world.network.sent,
    lost: world.network.lost,
  }
}

// The sensors are read until the last gesture has had time to cross four links, and to be sent
// again. Only a new sample makes up for a lost message. Then its press has time for any `hold_ms`.
fn last_reading(setup: Setup, signals: Trace) -> Time {
  slowest_ms = setup.layout.slowest_link_ms()
  waits_ms = setup.timing.late_ms + setup.timing.resend_ms
  longest_hold_ms = setup.profile.holds_ms().max() else 0
  setup.profile.last_sample(signals.last_change()) + 4 * slowest_ms + waits_ms + longest_hold_ms
}

fn World.switch_devices(edit self, now: Time) {
  for id in 0..@nodes.size {
    if @conditions.crashed[id] {
      @switch_off(id, now)
    } else if @nodes[id] is none {
      @nodes[id] = Node.boot(id, @setup, @first, @policy, now)
    }
  }
}

// Keeps the device's records for the report.
fn World.switch_off(edit self, id: DeviceId, now: Time) {
  var node = @nodes[id].take() else return
  node.lose_power(now)
  @moves.extend(node.moves)
  pad = node.pad else return
  for i, button in pad.buttons { @presses[i].extend(button.presses) }
}

fn World.is_any_button_down(self) -> Bool {
  @nodes[@setup.layout.console] is some(node) and node.pad is some(pad) and pad.is_any_button_down()
}

fn World.tick(edit self, now: Time) {
  while @network.next_arrival(now) is some(envelope) {
    if edit @nodes[envelope.to] is some(node) { node.receive(envelope.from, envelope.message, now) }
  }

  for id in 0..@nodes.size {
    edit node = @nodes[id] else continue
    node.tick(now, @conditions.slowdowns[id])
    while node.next_outgoing() is some(envelope) {
      link = @conditions.links[id][envelope.to] else panic("a node only sends to its neighbors")
      @network.send(envelope, link, now)
    }
  }
}
