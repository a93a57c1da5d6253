// Random homes, troubles and traces for the tests of whole runs, and a model of which homes can
// work.
import random
import ./estimates { Placement }
import ./fixtures { Ends, loss_everywhere, sample_setup }
import ./games { Game, play }
import ./home { Fault, Home, Setup, Timing, Trouble }
import ./layout { Device, DeviceId, Layout, Link, Percent }
import ./planning { first_placement }
import ./profile { Profile }
import ./signals { Time }

// Random troubles and gestures are over by this time.
pub const stormy_ms = 4000

// The last row of a trace that leaves them time to finish.
pub const game_end = stormy_ms + 1000

fn random_cost(edit rng: random.Rng) -> u16? {
  if rng.chance(0.2) { none } else { u16(rng.between(0, 6)) }
}

pub fn random_setup(edit rng: random.Rng) -> Setup {
  loop {
    count = rng.between(1, 5)
    devices = List.filled_by(count, id => Device {
      name: "d{id}",
      smoothing_ms: random_cost(edit rng),
      recognition_ms: random_cost(edit rng),
      mapping_ms: random_cost(edit rng),
    })

    var links = List.filled(count, List<Link?>.filled(count, none))
    for one in 0..count {
      for other in 0..one {
        if rng.chance(0.25) { continue }
        link = Link { delay_ms: rng.between(1, 10), jitter_ms: u16(rng.below(12)) }
        links[one][other] = link
        links[other][one] = link
      }
    }

    layout = Layout { devices, links, sensors: rng.below(count), console: rng.below(count) }
    setup = Setup { ..sample_setup(), layout }
    if first_placement(setup) is not none { return setup }
  }
}

// Settings that nobody would choose, such as messages that repeat nothing, or a hair-trigger
// suspicion. A home's file can't have all of these, but no press may go wrong even with them.
pub fn with_odd_settings(edit rng: random.Rng, setup: Setup) -> Setup {
  profile = Profile {
    ..setup.profile,
    sample_ms: rng.between(3, 20),
    smoothing_ms: rng.between(1, 80),
  }

  heartbeat_ms = rng.between(3, 50)
  timing = Timing {
    late_ms: rng.between(1, 1000),
    silence_ms: profile.sample_ms + rng.between(1, 400),
    shortest_ms: u16(rng.below(200)),
    resend_ms: if rng.chance(0.3) { 1 } else { rng.between(1, 600) },
    heartbeat_ms,
    suspect_ms: heartbeat_ms + rng.between(1, 60),
    settle_ms: u16(rng.below(30)),
  }

  Setup { ..setup, profile, timing }
}

pub fn first_hosts(setup: Setup) -> Placement {
  first_placement(setup) else panic("a random setup has a placement")
}

// One of the devices that the stages start on.
pub fn random_host(edit rng: random.Rng, setup: Setup) -> DeviceId {
  first_hosts(setup)[rng.below(3)]
}

pub fn route_links(setup: Setup, placement: Placement) -> List<Ends> {
  route = [setup.layout.sensors, placement[0], placement[1], placement[2], setup.layout.console]
  [0, 1, 2, 3]
    .filter(i => route[i] != route[i + 1])
    .map(i => (min(route[i], route[i + 1]), max(route[i], route[i + 1])))
}

// A link is either cut for good, or loses messages for a while.
fn random_trouble(edit rng: random.Rng, layout: Layout) -> Trouble {
  device = rng.below(layout.devices.size)
  from = rng.below(stormy_ms - 1000)
  until: Time? = if rng.chance(0.2) { none } else { from + rng.between(1, 1000) }
  kind = rng.below(3)
  fault: Fault = if kind == 0 and rng.choice(layout.neighbors(device)) is some(other) {
    :loss(device, other, if until is none { 100 } else { rng.between(30, 100) })
  } else if kind == 1 {
    :crash(device)
  } else {
    :slow(device, rng.between(2, 12))
  }

  Trouble { fault, from, until }
}

pub fn random_troubles(edit rng: random.Rng, setup: Setup, least: Size = 0) -> List<Trouble> {
  List.filled_by(rng.between(least, 8), _ => random_trouble(edit rng, setup.layout))
}

pub fn with_crash(setup: Setup, host: DeviceId, from: Time) -> Home {
  Home { setup, troubles: [Trouble { fault: :crash(host), from }] }
}

// Whether the devices could still keep up, with only the troubles that never end, and have
// `idle_ms` to spare in each sample.
pub fn can_keep_up(home: Home, idle_ms: Int = 1) -> Bool {
  layout = home.setup.layout
  faults = home.troubles.filter(trouble => trouble.until is none).map(trouble => trouble.fault)
  n = layout.devices.size
  most_ms = home.setup.profile.sample_ms - idle_ms
  for choice in 0..n * n * n {
    route = [layout.sensors, choice % n, choice / n % n, choice / n / n, layout.console]
    var works = not route.any(device => faults.has(:crash(device))), loads = List.filled(n, 0)
    for i in 0..4 {
      (one, other) = (route[i], route[i + 1])
      is_cut = faults.has(:loss(one, other, 100)) or faults.has(:loss(other, one, 100))
      if one != other and (is_cut or layout.links[one][other] is none) { works = false }
    }

    for i in 1..4 {
      device = layout.devices[route[i]]
      cost = [device.smoothing_ms, device.recognition_ms, device.mapping_ms][i - 1]
      if cost is some(ms) { loads[route[i]] += ms } else { works = false }
    }

    for fault in faults {
      if fault is :slow(device, times) and loads[device] * times > most_ms { works = false }
    }

    if works and loads.all(load => load <= most_ms) { return true }
  }

  false
}

// Also returns one of the first hosts, which the others could do without.
pub fn setup_with_needless_host(edit rng: random.Rng) -> (Setup, DeviceId) {
  loop {
    setup = random_setup(edit rng)
    host = random_host(edit rng, setup)
    if can_keep_up(with_crash(setup, host, 0)) { return (setup, host) }
  }
}

// Once its troubles are over, this can only keep up by leaving some device with no idle time.
pub fn home_with_no_idle_time(edit rng: random.Rng, has_standby: Bool) -> Home {
  loop {
    setup = Setup { ..random_setup(edit rng), has_standby }
    home = Home { setup, troubles: random_troubles(edit rng, setup, least: 1) }
    if can_keep_up(home, idle_ms: 0) and not can_keep_up(home) { return home }
  }
}

// Nothing dies in this home, but one device after another slows down, so the stages keep moving.
pub fn restless_home(edit rng: random.Rng, loss: Percent) -> Home {
  var setup = random_setup(edit rng)
  while setup.layout.devices.size < 3 or not can_keep_up(Home { setup, troubles: [] }) {
    setup = random_setup(edit rng)
  }

  // Six heartbeats in a row are sometimes lost, which would be a death and not a move.
  setup.timing.suspect_ms = 240

  // One slowdown after another can leave a backlog of over 250 ms, which the pad would rightly
  // take for late and stale. The silence is still the usual one, so a move can't pause for long.
  setup.timing.late_ms = setup.timing.resend_ms

  var troubles = loss_everywhere(setup, loss), from = 200
  while from < stormy_ms {
    device = if rng.chance(0.5) {
      random_host(edit rng, setup)
    } else {
      rng.below(setup.layout.devices.size)
    }

    fault: Fault = :slow(device, rng.between(2, 12))
    until = from + rng.between(100, 700)
    if can_keep_up(Home { setup, troubles: [Trouble { fault, from }] }) {
      troubles.push(Trouble { fault, from, until })
    }

    from = until + rng.below(300)
  }

  Home { setup, troubles }
}

// The levels lie around the thresholds, where one changed sample could split or join gestures.
pub fn random_trace(edit rng: random.Rng) -> Text {
  var text = "", time = 0, levels = [0; 3]
  while time < stormy_ms {
    levels[rng.below(3)] = if rng.chance(0.5) { 0 } else { rng.between(-70, 70) }
    text.add("{time},{levels[0]},{levels[1]},{levels[2]}\n")
    time += rng.between(1, 60)
  }

  text + "{time},0,0,0\n"
}

// The head is turned from 7,000 to 9,500, with a nod every 100 ms.
pub fn steady_trace() -> Text {
  nods = List.filled_by(25, i => "{7000 + i * 100},0,-80,80\n{7050 + i * 100},0,-80,0\n")
  "{nods.join("")}9500,0,0,0\n"
}

// A device with a tenth of its time to spare needs 5 s to catch up on the 500 ms that are resent.
// There are several puffs, since one could get through by luck while the delay rose and fell.
const last_puffs: List<Time> = [10_000, 10_450, 10_920, 11_410]

pub fn calm_ending() -> Text {
  last_puffs.map(at => "{at},80,0,0\n{at + 100},0,0,0\n").join("")
}

pub fn expect_last_puffs(game: Game) {
  puffs = game.rows.last_items(last_puffs.size)
  expect puffs.map(row => row.at) == last_puffs.map(at => at + 330)
  expect puffs.all(row => row.verdict is :delivered(_, _))
}

pub fn random_game(
  seed: Int,
  is_odd: Bool = false,
  ending: Str = "",
  is_guarded: Bool = false,
) -> Game {
  var rng = random.new(seed)
  var setup = random_setup(edit rng)
  if is_odd { setup = with_odd_settings(edit rng, setup) }
  if is_guarded {
    setup.has_standby = seed % 3 != 0
    setup.timing.probation_ms = if seed % 3 == 1 { 0 } else { 60_000 }
  }

  troubles = random_troubles(edit rng, setup)
  play(Home { setup, troubles }, random_trace(edit rng) + ending, seed)
}
