// The delay to expect from a placement of the stages, going by what one device believes.
import ./home { Setup, Slowdown }
import ./layout { DeviceId, Link }
import ./reception { Contact, LinkState, Quality, well_link }
import ./stages { Stage }

// The device that runs each stage, in the order of `Stage.all`.
pub type Placement = [DeviceId; 3]

// What a device says of itself.
pub data Status {
  slowdown: Slowdown,
  past_slowdown: Slowdown = 1,  // the worst of late, if it keeps slowing down
  links: List<LinkState>,       // one for every device
}

pub fn Status.well(device_count: Size) -> Status {
  Status { slowdown: 1, links: List.filled(device_count, well_link) }
}

pub fn Status.hears_lossy_link(self) -> Bool {
  @links.any(link => link.is_working and link.quality is :lossy)
}

pub data View {
  statuses: List<Frozen<Status>?>,  // each device's latest, or none if it's taken for dead

  // The devices that are sent no stage without need. That's those on probation, and any unsteady
  // ones that `outlook` adds.
  avoided: List<DeviceId> = [],
}

pub fn View.all_well(setup: Setup) -> View {
  count = setup.layout.devices.size
  View { statuses: List.filled(count, Frozen.of(Status.well(count))) }
}

pub fn View.is_alive(self, device: DeviceId) -> Bool { @statuses[device] is not none }

// The devices that keep slowing down, and are quicker now than they have lately been.
pub fn View.unsteady_devices(self) -> List<DeviceId> {
  claim every device, slot in @statuses {
    if slot is some(status) and status.past_slowdown > status.slowdown { result.has(device) }
  }

  var devices = List<DeviceId>()
  for device, slot in @statuses {
    if slot is some(status) and status.past_slowdown > status.slowdown { devices.push(device) }
  }

  devices
}

// As if each of those were slow again.
pub fn View.at_worst(self) -> View {
  claim result.statuses.size == @statuses.size and result.avoided == @avoided
  claim every device, slot in @statuses {
    if slot is some(status) {
      result.statuses[device] is some(worst)
        and worst.slowdown == max(status.slowdown, status.past_slowdown)
        and worst.links == status.links
    } else {
      result.statuses[device] is none
    }
  }

  View { ..self, statuses: @statuses.map(slot => status_at_worst(slot)) }
}

fn status_at_worst(slot: Frozen<Status>?) -> Frozen<Status>? {
  status = try slot
  Frozen.of(Status { ..status, slowdown: max(status.slowdown, status.past_slowdown) })
}

pub data Estimate {
  delay_ms: Int,               // the time that one sample spends on links and in stages
  overload_ms: Int,            // what the devices lack of the idle time that works off a backlog
  falls_behind: Bool = false,  // whether some device has so much work that its backlog grows
  quality: Quality = :sound,   // that of the worst link, which the numbers leave out
}

// Whether the pad would discard every press, from the start or once a backlog had grown.
pub fn Estimate.loses_presses(self, setup: Setup) -> Bool {
  @delay_ms > setup.timing.late_ms or @falls_behind
}

// Returns none if samples wouldn't get through at all.
pub fn View.estimate(self, setup: Setup, placement: Placement) -> Estimate? {
  claim if result is some(estimate) { estimate.overload_ms >= 0 }
  claim (result is not none) == @works(setup, placement)

  // The delay is that of the four hops and the three stages, from the sensors to the console.
  claim if result is some(estimate) {
    estimate.delay_ms
      == travel_ms(setup, setup.layout.sensors, placement[0])
        + @busy_ms(setup, placement[0], :smoothing)
        + travel_ms(setup, placement[0], placement[1])
        + @busy_ms(setup, placement[1], :recognition)
        + travel_ms(setup, placement[1], placement[2])
        + @busy_ms(setup, placement[2], :mapping)
        + travel_ms(setup, placement[2], setup.layout.console)
  }

  // The overload is that of each host, counted once.
  claim if result is some(estimate) {
    [first, second, third] = placement
    estimate.overload_ms
      == @excess_ms(setup, placement, first)
        + (if second == first { 0 } else { @excess_ms(setup, placement, second) })
        + (if third == first or third == second { 0 } else { @excess_ms(setup, placement, third) })
  }

  claim if result is some(estimate) { estimate.falls_behind != @keeps_up(setup, placement) }
  claim if result is some(estimate) {
    (estimate.quality is :lossy) == @uses_link(setup, placement, :lossy)
      and (estimate.quality is :sound) == @uses_only_sound_links(setup, placement)
  }

  var delay_ms = 0, loads = [0; 3], from = setup.layout.sensors
  for i, stage in Stage.all {
    host = placement[i]
    work_ms = try @work_ms(setup, host, stage)
    delay_ms += work_ms + try @hop_ms(setup, from, host)

    // A device's whole load is kept under the first stage that it runs.
    loads[placement.find(host) else panic("the host is in the placement")] += work_ms
    from = host
  }

  delay_ms += try @hop_ms(setup, from, setup.layout.console)

  // A device needs some idle time, or it would never work off a backlog.
  capacity_ms = setup.profile.sample_ms - 1
  Estimate {
    delay_ms,
    overload_ms: loads.sum(load => max(load - capacity_ms, 0)),
    falls_behind: loads.any(load => load > setup.profile.sample_ms),
    quality: @worst_quality(setup, placement),
  }
}

// How old a sample is as it leaves each stage, and as it reaches the pad.
pub data Ages { leaving_ms: [Int; 3], at_pad_ms: Int }

// These allow for the worst jitter, but for no backlog or loss.
pub fn View.longest_ages(self, setup: Setup, placement: Placement) -> Ages? {
  var leaving_ms = [0; 3], age_ms = 0
  for i, (from, to) in hops(setup, placement) {
    if from != to { age_ms += (try setup.layout.links[from][to]).longest_ms() }
    if Stage.all.get(i) is some(stage) {
      age_ms += try @work_ms(setup, to, stage)
      leaving_ms[Int(stage)] = age_ms
    }
  }

  Ages { leaving_ms, at_pad_ms: age_ms }
}

fn View.work_ms(self, setup: Setup, host: DeviceId, stage: Stage) -> Int? {
  status = try @statuses[host]
  status.slowdown * Int(try setup.layout.devices[host].cost(stage))
}

fn View.hop_ms(self, setup: Setup, from: DeviceId, to: DeviceId) -> Int? {
  if from == to { return 0 }
  link = try setup.layout.links[from][to]
  receiver = try @statuses[to]
  if not @is_alive(from) or not receiver.links[from].is_working { return none }
  link.delay_ms + Int(link.jitter_ms) / 2
}

// A link loses as much one way as the other, so the word of either end counts against it.
fn View.quality(self, one: DeviceId, other: DeviceId) -> Quality {
  if one == other { return :sound }
  near = @statuses[one] else return :lossy
  far = @statuses[other] else return :lossy
  near.links[other].quality.worse_of(far.links[one].quality)
}

fn View.worst_quality(self, setup: Setup, placement: Placement) -> Quality {
  var worst = Quality.sound
  for (one, other) in hops(setup, placement) { worst = worst.worse_of(@quality(one, other)) }
  worst
}

// Whether a move would bring a link into use that isn't known to be sound.
pub fn View.adds_unsound_link(self, setup: Setup, from: Placement, to: Placement) -> Bool {
  claim if not result and @uses_link(setup, to, :lossy) {
    @uses_link(setup, from, :lossy) or not @works(setup, to)
  }

  in_use = hops(setup, from)
  hops(setup, to)
    .any(((one, other)) => @quality(one, other) is not :sound and not in_use.has((one, other)))
}

// Whether some host is taken for dead, though no device next to a dead one on the route says so.
// Its news may just be held up on the way here. The device before it has only heartbeats to go by,
// so it has to have missed more.
pub fn View.has_unconfirmed_death(self, setup: Setup, placement: Placement) -> Bool {
  claim if @is_route_heard(setup, placement) {
    result == any host in placement { @status(host) is none }
  }

  placement.any(host => not @is_alive(host))
    and not hops(setup, placement).any(
      ((from, to)) => @contact_with_dead(to, from) is not :steady
        or @contact_with_dead(from, to) is :lost
    )
}

fn View.contact_with_dead(self, witness: DeviceId, device: DeviceId) -> Contact {
  if @statuses[witness] is some(status) and not @is_alive(device) {
    status.links[device].contact
  } else {
    :steady
  }
}

fn hops(setup: Setup, placement: Placement) -> [(DeviceId, DeviceId); 4] {
  [first, second, third] = placement
  [(setup.layout.sensors, first), (first, second), (second, third), (third, setup.layout.console)]
}

// The rest says what an estimate means, and shares no code with the functions that work it out.

// Each stage is on a living device that can run it, and each hop of the route gets through.
spec fn View.works(self, setup: Setup, placement: Placement) -> Bool {
  @can_run(setup, placement[0], :smoothing)
    and @can_run(setup, placement[1], :recognition)
    and @can_run(setup, placement[2], :mapping)
    and @can_send(setup, setup.layout.sensors, placement[0])
    and @can_send(setup, placement[0], placement[1])
    and @can_send(setup, placement[1], placement[2])
    and @can_send(setup, placement[2], setup.layout.console)
}

// No device has more than `sample_ms` of work for each sample.
pub spec fn View.keeps_up(self, setup: Setup, placement: Placement) -> Bool {
  @load_ms(setup, placement, placement[0]) <= setup.profile.sample_ms
    and @load_ms(setup, placement, placement[1]) <= setup.profile.sample_ms
    and @load_ms(setup, placement, placement[2]) <= setup.profile.sample_ms
}

// Some device at either end of a hop says this of its link.
pub spec fn View.uses_link(self, setup: Setup, placement: Placement, quality: Quality) -> Bool {
  @is_called(setup.layout.sensors, placement[0], quality)
    or @is_called(placement[0], placement[1], quality)
    or @is_called(placement[1], placement[2], quality)
    or @is_called(placement[2], setup.layout.console, quality)
}

pub spec fn View.uses_only_sound_links(self, setup: Setup, placement: Placement) -> Bool {
  not @uses_link(setup, placement, :doubtful) and not @uses_link(setup, placement, :lossy)
}

// No living device on the route has missed the one before it, or lost the one after it.
pub spec fn View.is_route_heard(self, setup: Setup, placement: Placement) -> Bool {
  @is_heard(setup.layout.sensors, placement[0])
    and @is_heard(placement[0], placement[1])
    and @is_heard(placement[1], placement[2])
    and @is_heard(placement[2], setup.layout.console)
}

spec fn View.is_heard(self, from: DeviceId, to: DeviceId) -> Bool {
  from == to
    or (if @status(to) is some(receiver) { receiver.links.get(from)?.contact == :steady })
      and if @status(from) is some(sender) { sender.links.get(to)?.contact != :lost }
}

spec fn View.is_called(self, one: DeviceId, other: DeviceId, quality: Quality) -> Bool {
  one != other and (@says(one, other) == quality or @says(other, one) == quality)
}

spec fn View.says(self, device: DeviceId, other: DeviceId) -> Quality? {
  (try @status(device)).links.get(other)?.quality
}

spec fn View.status(self, device: DeviceId) -> Frozen<Status>? { try @statuses.get(device) }

spec fn listed_cost(setup: Setup, id: DeviceId, stage: Stage) -> u16? {
  device = try setup.layout.devices.get(id)
  match stage {
    :smoothing => device.smoothing_ms
    :recognition => device.recognition_ms
    :mapping => device.mapping_ms
  }
}

spec fn link_between(setup: Setup, from: DeviceId, to: DeviceId) -> Link? {
  try (try setup.layout.links.get(from)).get(to)
}

spec fn View.can_run(self, setup: Setup, device: DeviceId, stage: Stage) -> Bool {
  @status(device) is not none and listed_cost(setup, device, stage) is not none
}

spec fn View.can_send(self, setup: Setup, from: DeviceId, to: DeviceId) -> Bool {
  @status(from) is not none
    and @status(to) is some(receiver)
    and (from == to
      or link_between(setup, from, to) is not none and receiver.links.get(from)?.is_working == true)
}

spec fn View.busy_ms(self, setup: Setup, device: DeviceId, stage: Stage) -> Int {
  (@status(device)?.slowdown else 0) * Int(listed_cost(setup, device, stage) else 0)
}

spec fn travel_ms(setup: Setup, from: DeviceId, to: DeviceId) -> Int {
  if from != to and link_between(setup, from, to) is some(link) {
    link.delay_ms + link.jitter_ms / 2
  } else {
    0
  }
}

spec fn View.load_ms(self, setup: Setup, placement: Placement, device: DeviceId) -> Int {
  (if placement[0] == device { @busy_ms(setup, device, :smoothing) } else { 0 })
    + (if placement[1] == device { @busy_ms(setup, device, :recognition) } else { 0 })
    + (if placement[2] == device { @busy_ms(setup, device, :mapping) } else { 0 })
}

// How far a device is from having 1 ms idle in each sample.
spec fn View.excess_ms(self, setup: Setup, placement: Placement, device: DeviceId) -> Int {
  max(@load_ms(setup, placement, device) + 1 - setup.profile.sample_ms, 0)
}
