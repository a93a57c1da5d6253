// The delay to expect from a placement of the stages, going by what one device believes.
import ./home { Setup, Slowdown }
import ./layout { DeviceId }
import ./stages { Stage }

// The device that runs each stage, in the order of `Stage.all`.
pub type Placement = [DeviceId; 3]

// What a device says of itself. `hears` has an item for every device.
pub data Status { slowdown: Slowdown, hears: List<Bool> }

pub fn Status.well(device_count: Size) -> Status {
  Status { slowdown: 1, hears: List.filled(device_count, true) }
}

// Each device's latest status, or none if it's taken for dead.
pub data View { statuses: List<Frozen<Status>?> }

pub fn View.all_well(setup: Setup) -> View {
  count = setup.layout.devices.size
  View { statuses: List.filled(count, Frozen.of(Status.well(count))) }
}

pub fn View.is_alive(self, device: DeviceId) -> Bool { @statuses[device] is not none }

// `delay_ms` is the time that one sample spends on links and in stages. `overload_ms` is the work
// for each sample that devices can't keep up with, so that a backlog builds up and stays.
pub data Estimate { overload_ms: Int, delay_ms: Int }

// Any overload outweighs a fixed delay in the long run.
pub fn Estimate.is_below(self, other: Estimate) -> Bool {
  (@overload_ms, @delay_ms) < (other.overload_ms, other.delay_ms)
}

// Returns none if samples wouldn't get through at all.
pub fn View.estimate(self, setup: Setup, placement: Placement) -> Estimate? {
  claim if result is some(estimate) { estimate.overload_ms >= 0 }

  var delay_ms = 0, loads = [0; 3], from = setup.layout.sensors
  for i, stage in Stage.all {
    host = placement[i]
    work_ms = try @work_ms(setup, host, stage)
    delay_ms += work_ms + try @hop_ms(setup, from, host)

    // A device's whole load is kept under the first stage that it runs.
    loads[placement.find(host) else panic("the host is in the placement")] += work_ms
    from = host
  }

  delay_ms += try @hop_ms(setup, from, setup.layout.console)

  // A device needs some idle time, or it would never work off a backlog.
  capacity_ms = setup.profile.sample_ms - 1
  Estimate { overload_ms: loads.sum(load => max(load - capacity_ms, 0)), delay_ms }
}

fn View.work_ms(self, setup: Setup, host: DeviceId, stage: Stage) -> Int? {
  status = try @statuses[host]
  status.slowdown * Int(try setup.layout.devices[host].cost(stage))
}

fn View.hop_ms(self, setup: Setup, from: DeviceId, to: DeviceId) -> Int? {
  if from == to { return 0 }
  link = try setup.layout.links[from][to]
  receiver = try @statuses[to]
  if not @is_alive(from) or not receiver.hears[from] { return none }
  link.delay_ms + Int(link.jitter_ms) / 2
}
