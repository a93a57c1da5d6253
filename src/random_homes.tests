// Whole runs of random play, in random homes with random troubles, checked against what a gamer
// relies on.
import random
import ./estimates { Placement, View }
import ./fixtures { Ends, all_links, bursts, loss_everywhere, sample_setup, set_link }
import ./games { Game, expect_whole_presses, play }
import ./home { Fault, Home, Setup, Timing, Trouble }
import ./layout { Device, DeviceId, Layout, Link, Percent }
import ./pad { Press }
import ./planning { first_placement, plan }
import ./profile { Profile }
import ./signals { Time }
import ./simulation { Outcome }

pub const stormy_ms = 4000

fn random_cost(edit rng: random.Rng) -> u16? {
  if rng.chance(0.2) { none } else { u16(rng.between(0, 6)) }
}

pub fn random_setup(edit rng: random.Rng) -> Setup {
  loop {
    count = rng.between(1, 5)
    devices = List.filled_by(count, id => Device {
      name: "d{id}",
      smoothing_ms: random_cost(edit rng),
      recognition_ms: random_cost(edit rng),
      mapping_ms: random_cost(edit rng),
    })

    var links = List.filled(count, List<Link?>.filled(count, none))
    for one in 0..count {
      for other in 0..one {
        if rng.chance(0.25) { continue }
        link = Link { delay_ms: rng.between(1, 10), jitter_ms: u16(rng.below(12)) }
        links[one][other] = link
        links[other][one] = link
      }
    }

    layout = Layout { devices, links, sensors: rng.below(count), console: rng.below(count) }
    setup = Setup { ..sample_setup(), layout }
    if first_placement(setup) is not none { return setup }
  }
}

pub fn first_hosts(setup: Setup) -> Placement {
  first_placement(setup) else panic("a random setup has a placement")
}

// One of the devices that the stages start on.
pub fn random_host(edit rng: random.Rng, setup: Setup) -> DeviceId {
  first_hosts(setup)[rng.below(3)]
}

// A link is either cut for good, or loses messages for a while.
fn random_trouble(edit rng: random.Rng, layout: Layout) -> Trouble {
  device = rng.below(layout.devices.size)
  from = rng.below(stormy_ms - 1000)
  until: Time? = if rng.chance(0.2) { none } else { from + rng.between(1, 1000) }
  kind = rng.below(3)
  fault: Fault = if kind == 0 and rng.choice(layout.neighbors(device)) is some(other) {
    :loss(device, other, if until is none { 100 } else { rng.between(30, 100) })
  } else if kind == 1 {
    :crash(device)
  } else {
    :slow(device, rng.between(2, 12))
  }

  Trouble { fault, from, until }
}

pub fn random_troubles(edit rng: random.Rng, setup: Setup, least: Size = 0) -> List<Trouble> {
  List.filled_by(rng.between(least, 8), _ => random_trouble(edit rng, setup.layout))
}

// The levels lie around the thresholds, where one changed sample could split or join gestures.
pub fn random_trace(edit rng: random.Rng) -> Text {
  var text = "", time = 0, levels = [0; 3]
  while time < stormy_ms {
    levels[rng.below(3)] = if rng.chance(0.5) { 0 } else { rng.between(-70, 70) }
    text.add("{time},{levels[0]},{levels[1]},{levels[2]}\n")
    time += rng.between(1, 60)
  }

  text + "{time},0,0,0\n"
}

// Settings that nobody would choose, such as messages that repeat nothing, or a hair-trigger
// suspicion. A home's file can't have all of these, but no press may go wrong even with them.
pub fn with_odd_settings(edit rng: random.Rng, setup: Setup) -> Setup {
  profile = Profile {
    ..setup.profile,
    sample_ms: rng.between(3, 20),
    smoothing_ms: rng.between(1, 80),
  }

  heartbeat_ms = rng.between(3, 50)
  timing = Timing {
    late_ms: rng.between(1, 1000),
    silence_ms: profile.sample_ms + rng.between(1, 400),
    shortest_ms: u16(rng.below(200)),
    resend_ms: if rng.chance(0.3) { 1 } else { rng.between(1, 600) },
    heartbeat_ms,
    suspect_ms: heartbeat_ms + rng.between(1, 60),
    settle_ms: u16(rng.below(30)),
  }

  Setup { ..setup, profile, timing }
}

pub fn random_game(
  seed: Int,
  is_odd: Bool = false,
  ending: Str = "",
  is_guarded: Bool = false,
) -> Game {
  var rng = random.new(seed)
  var setup = random_setup(edit rng)
  if is_odd { setup = with_odd_settings(edit rng, setup) }
  if is_guarded {
    setup.has_standby = seed % 3 != 0
    setup.timing.probation_ms = if seed % 3 == 1 { 0 } else { 60_000 }
  }

  troubles = random_troubles(edit rng, setup)
  play(Home { setup, troubles }, random_trace(edit rng) + ending, seed)
}

// Whether the devices could still keep up, with only the troubles that never end, and have
// `idle_ms` to spare in each sample.
pub fn can_keep_up(home: Home, idle_ms: Int = 1) -> Bool {
  layout = home.setup.layout
  faults = home.troubles.filter(trouble => trouble.until is none).map(trouble => trouble.fault)
  n = layout.devices.size
  most_ms = home.setup.profile.sample_ms - idle_ms
  for choice in 0..n * n * n {
    route = [layout.sensors, choice % n, choice / n % n, choice / n / n, layout.console]
    var works = not route.any(device => faults.has(:crash(device))), loads = List.filled(n, 0)
    for i in 0..4 {
      (one, other) = (route[i], route[i + 1])
      is_cut = faults.has(:loss(one, other, 100)) or faults.has(:loss(other, one, 100))
      if one != other and (is_cut or layout.links[one][other] is none) { works = false }
    }

    for i in 1..4 {
      device = layout.devices[route[i]]
      cost = [device.smoothing_ms, device.recognition_ms, device.mapping_ms][i - 1]
      if cost is some(ms) { loads[route[i]] += ms } else { works = false }
    }

    for fault in faults {
      if fault is :slow(device, times) and loads[device] * times > most_ms { works = false }
    }

    if works and loads.all(load => load <= most_ms) { return true }
  }

  false
}

// A device with a tenth of its time to spare needs 5 s to catch up on the 500 ms that are resent.
// There are several puffs, since one could get through by luck while the delay rose and fell.
const last_puffs: List<Time> = [10_000, 10_450, 10_920, 11_410]

pub fn calm_ending() -> Text {
  last_puffs.map(at => "{at},80,0,0\n{at + 100},0,0,0\n").join("")
}

pub fn expect_last_puffs(game: Game) {
  puffs = game.rows.last_items(last_puffs.size)
  expect puffs.map(row => row.at) == last_puffs.map(at => at + 330)
  expect puffs.all(row => row.verdict is :delivered(_, _))
}

// Once its troubles are over, this can only keep up by leaving some device with no idle time.
pub fn home_with_no_idle_time(edit rng: random.Rng, has_standby: Bool) -> Home {
  loop {
    setup = Setup { ..random_setup(edit rng), has_standby }
    home = Home { setup, troubles: random_troubles(edit rng, setup, least: 1) }
    if can_keep_up(home, idle_ms: 0) and not can_keep_up(home) { return home }
  }
}

// Nothing dies in this home, but one device after another slows down, so the stages keep moving.
pub fn restless_home(edit rng: random.Rng, loss: Percent) -> Home {
  var setup = random_setup(edit rng)
  while setup.layout.devices.size < 3 or not can_keep_up(Home { setup, troubles: [] }) {
    setup = random_setup(edit rng)
  }

  // Six heartbeats in a row are sometimes lost, which would be a death and not a move.
  setup.timing.suspect_ms = 240

  // One slowdown after another can leave a backlog of over 250 ms, which the pad would rightly
  // take for late and stale. The silence is still the usual one, so a move can't pause for long.
  setup.timing.late_ms = setup.timing.resend_ms

  var troubles = loss_everywhere(setup, loss), from = 200
  while from < stormy_ms {
    device = if rng.chance(0.5) {
      random_host(edit rng, setup)
    } else {
      rng.below(setup.layout.devices.size)
    }

    fault: Fault = :slow(device, rng.between(2, 12))
    until = from + rng.between(100, 700)
    if can_keep_up(Home { setup, troubles: [Trouble { fault, from }] }) {
      troubles.push(Trouble { fault, from, until })
    }

    from = until + rng.below(300)
  }

  Home { setup, troubles }
}

pub const game_end = stormy_ms + 1000

// The head is turned from 7,000 to 9,500, with a nod every 100 ms.
pub fn steady_trace() -> Text {
  nods = List.filled_by(25, i => "{7000 + i * 100},0,-80,80\n{7050 + i * 100},0,-80,0\n")
  "{nods.join("")}9500,0,0,0\n"
}

const loss_from = 1000
const loss_until = 12_500

fn route_links(setup: Setup, placement: Placement) -> List<Ends> {
  route = [setup.layout.sensors, placement[0], placement[1], placement[2], setup.layout.console]
  [0, 1, 2, 3]
    .filter(i => route[i] != route[i + 1])
    .map(i => (min(route[i], route[i + 1]), max(route[i], route[i + 1])))
}

// One of the links that the stages start on turns lossy, and so may others. The rest are sound.
// Returns the lossy ones too.
fn lossy_game(seed: Int, has_way_round: Bool, most: Percent) -> (Game, List<Ends>) {
  var rng = random.new(seed)
  loop {
    setup = random_setup(edit rng)
    in_use = rng.choice(route_links(setup, first_hosts(setup))) else continue
    var lossy = List<Ends>(), troubles = List<Trouble>()
    for (one, other) in all_links(setup) {
      troubles.push(Trouble { fault: :loss(one, other, 10 * rng.below(3)), from: 0 })
      if (one, other) != in_use and rng.chance(0.8) { continue }
      lossy.push((one, other))
      fault: Fault = :loss(one, other, if rng.chance(0.3) { 75 } else { rng.between(75, most) })
      troubles.push(Trouble { fault, from: loss_from, until: loss_until })
    }

    cuts = lossy.map(((one, other)) => Trouble { fault: :loss(one, other, 100), from: 0 })
    if can_keep_up(Home { setup, troubles: [] })
        and can_keep_up(Home { setup, troubles: cuts }) == has_way_round {
      trace = "{calm_ending()}{loss_until + 5000},0,0,0\n"
      return (play(Home { setup, troubles }, trace, seed), lossy)
    }
  }
}

fn expect_no_moves_while_lossy(game: Game) {
  expect game.outcome.moves.all(move => not (loss_from + 3000 < move.at < loss_until))
}

test "a lossy link doesn't keep my controls from coming back, if there's a way round" {
  (game, lossy) = lossy_game(each(0..120), has_way_round: true, most: 99)
  setup = game.home.setup
  expect not route_links(setup, game.placement_at(loss_from + 3000)).any(link => lossy.has(link))
  expect_no_moves_while_lossy(game)
  expect_last_puffs(game)

  // After the loss, the stages are where they would stay if there had never been any.
  expect plan(setup, View.all_well(setup), game.placement_at(loss_until + 5000)) is none
}

test "with no way round, the stages go on using a lossy link" {
  (game, lossy) = lossy_game(each(0..120), has_way_round: false, most: 90)
  expect route_links(game.home.setup, game.placement_at(loss_from + 3000))
    .any(link => lossy.has(link))
  expect_no_moves_while_lossy(game)
}

pub fn with_crash(setup: Setup, host: DeviceId, from: Time) -> Home {
  Home { setup, troubles: [Trouble { fault: :crash(host), from }] }
}

// The same run without and with `hold_ms`. The first has a longer trace, so that the sensors are
// read for just as long.
fn plain_and_charged(edit rng: random.Rng, home: Home, seed: Int) -> (Game, Game) {
  var charged = home
  for edit binding in charged.setup.profile.bindings {
    if rng.chance(0.7) { binding.hold_ms = rng.between(1, 3000) }
  }

  extra_ms = 3000.round_up(home.setup.profile.sample_ms)
  charged.setup.profile.bindings[rng.below(4)].hold_ms = extra_ms
  trace = random_trace(edit rng)
  plain = play(home, trace + "{game_end + extra_ms},0,0,0\n", seed)
  (plain, play(charged, trace + "{game_end},0,0,0\n", seed))
}

fn expect_only_longer_presses(plain: Game, charged: Game) {
  expect Outcome { ..charged.outcome, presses: plain.outcome.presses } == plain.outcome
  for button, binding in charged.home.setup.profile.bindings {
    (before, after) = (plain.outcome.presses[button], charged.outcome.presses[button])
    hold_ms = binding.hold_ms else {
      expect after == before
      continue
    }

    expect after.size == before.size
    for i, press in after {
      expect Press { ..press, fate: before[i].fate } == before[i]
      expect (press.fate is :discarded) == (before[i].fate is :discarded)
      (:released(at, cause), :released(plain_at, _)) = (press.fate, before[i].fate) else continue
      whole_at = max(plain_at, press.arrived_at + hold_ms)
      expect plain_at <= at <= whole_at
      match cause {
        :let_go => expect at == whole_at
        :pressed_again => expect after[i + 1].arrived_at == at
        :power_loss => expect charged.home.troubles.any(
          trouble => trouble.fault == :crash(charged.home.setup.layout.console)
            and trouble.from == at
        )
        :silence => {}
      }
    }
  }
}

test "hold_ms makes presses longer, and changes nothing else" {
  seed = each(0..200)
  var rng = random.new(seed)
  var setup = Setup { ..random_setup(edit rng), has_standby: seed % 2 == 0 }
  if each(false, true) { setup = with_odd_settings(edit rng, setup) }
  troubles = random_troubles(edit rng, setup)
  (plain, charged) = plain_and_charged(edit rng, Home { setup, troubles }, seed)
  expect_only_longer_presses(plain, charged)
}

test "hold_ms only makes presses longer where a device with no idle time drops a backlog" {
  seed = each(0..150)
  var rng = random.new(seed)
  home = home_with_no_idle_time(edit rng, has_standby: seed % 2 == 0)
  (plain, charged) = plain_and_charged(edit rng, home, seed)
  expect_only_longer_presses(plain, charged)
}

test "however the stages move, every charge is whole" {
  seed = each(0..100)
  var rng = random.new(seed)
  (_, charged) = plain_and_charged(edit rng, restless_home(edit rng, loss: 20), seed)
  expect_whole_presses(charged)
}

const bursts_until = 12_500

// The slowdowns and the gaps have no fixed lengths, though in some homes all of them are short.
fn random_bursts(edit rng: random.Rng, device: DeviceId) -> List<Trouble> {
  longest_ms = [3, 30, 100, 500][rng.below(4)]
  var troubles = List<Trouble>(), from = rng.below(100)
  while from < bursts_until {
    until = min(from + rng.between(1, longest_ms), bursts_until)
    times = if troubles.size % 3 == 0 { 12 } else { rng.between(2, 12) }
    troubles.push(Trouble { fault: :slow(device, times), from, until })
    from = until + rng.between(1, longest_ms)
  }

  troubles
}

test "a device that keeps slowing down doesn't keep my controls from coming back" {
  set_time_limit(120s)
  seed = each(0..150)
  var rng = random.new(seed)
  loop {
    setup = random_setup(edit rng)
    host = random_host(edit rng, setup)
    if not can_keep_up(Home { setup, troubles: [Trouble { fault: :slow(host, 12), from: 0 }] }) {
      continue
    }

    trace = "{calm_ending()}{bursts_until + 10_000},0,0,0\n"
    game = play(Home { setup, troubles: random_bursts(edit rng, host) }, trace, seed)
    expect_last_puffs(game)
    expect game.outcome.moves.count(move => 4000 <= move.at <= bursts_until) == 0

    // Afterward, the stages are where they would stay if it had never been slow.
    expect plan(setup, View.all_well(setup), game.placement_at(bursts_until + 10_000)) is none
    return
  }
}

test "a device's past slowness doesn't stop a rescue that needs it" {
  seed = each(0..150)
  var rng = random.new(seed)
  loop {
    setup = random_setup(edit rng)
    needed = rng.below(setup.layout.devices.size)
    other = rng.choice(setup.layout.neighbors(needed)) else continue
    neighbor = rng.choice(setup.layout.neighbors(other)) else continue
    faults: List<Fault> = [
      :crash(other),
      :slow(other, rng.between(2, 12)),
      :loss(other, neighbor, 95),
    ]
    lasting = Trouble { fault: faults[seed % 3], from: rng.between(1500, 2000) }
    as_if = if seed % 3 == 2 {
      Trouble { ..lasting, fault: :loss(other, neighbor, 100) }
    } else {
      lasting
    }

    stall = Trouble { fault: :slow(needed, 12), from: 0 }
    if can_keep_up(Home { setup, troubles: [stall] })
        and can_keep_up(Home { setup, troubles: [as_if] })
        and not can_keep_up(Home { setup, troubles: [as_if, stall] }, idle_ms: 0) {
      blips = bursts(stall.fault, from: 0, lasts_ms: 1, every_ms: 333, count: 40)
      home = Home { setup, troubles: blips + [lasting] }
      return expect_last_puffs(play(home, calm_ending(), seed))
    }
  }
}

// Also returns one of the first hosts, which the others could do without.
pub fn setup_with_needless_host(edit rng: random.Rng) -> (Setup, DeviceId) {
  loop {
    setup = random_setup(edit rng)
    host = random_host(edit rng, setup)
    if can_keep_up(with_crash(setup, host, 0)) { return (setup, host) }
  }
}

test "no delay, jitter or loss on links that carry no frames moves a stage, or costs a hold" {
  seed = each(0..300)
  var rng = random.new(seed)
  var setup = setup_with_needless_host(edit rng).0
  setup.has_standby = seed % 2 == 0
  in_use = route_links(setup, first_hosts(setup))
  var troubles = List<Trouble>()
  for (one, other) in all_links(setup).filter(ends => not in_use.has(ends)) {
    var link = copy (setup.layout.links[one][other] else panic("it's a link"))
    if rng.chance(0.5) { link.delay_ms += rng.below(600) }
    if rng.chance(0.3) { link.jitter_ms += u16(rng.below(600)) }
    set_link(edit setup, one, other, link)
    fault: Fault = :loss(one, other, [0, 50, 90, 100][rng.below(4)])
    from = rng.below(stormy_ms)
    troubles.push(Trouble { fault, from, until: from + rng.between(1, stormy_ms) })
  }

  game = play(Home { setup, troubles }, random_trace(edit rng) + "{game_end},0,0,0\n", seed)
  expect game.outcome.moves == []
  expect_whole_presses(game)
}

// Some host has exactly `sample_ms` of work, and a brief trouble leaves a backlog of about
// `late_ms`.
fn home_with_backlog(edit rng: random.Rng) -> Home {
  loop {
    setup = random_setup(edit rng)
    calm = Home { setup, troubles: [] }
    if can_keep_up(calm) or not can_keep_up(calm, idle_ms: 0) { continue }
    (one, other) = rng.choice(route_links(setup, first_hosts(setup))) else continue
    fault: Fault = if rng.chance(0.5) {
      :slow(random_host(edit rng, setup), 200)
    } else {
      :loss(one, other, 100)
    }

    return Home {
      setup,
      troubles: [Trouble { fault, from: 100, until: 100 + rng.between(105, 140) }],
    }
  }
}

test "no backlog leaves any of my presses late for good" {
  seed = each(0..200)
  var rng = random.new(seed)
  game = play(home_with_backlog(edit rng), steady_trace(), seed)
  expect game.rows.count(row => row.verdict is :delivered(_, _)) == 26
}
