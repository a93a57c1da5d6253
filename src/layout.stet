// What every device is told about the home: what each stage costs where, and the links' delays.
import json { Json }
import ./profile { Interval }
import ./stages { Stage }

// A device's position in `Layout.devices`.
pub type DeviceId = Size

// The milliseconds that a stage takes for each sample, or none if the device can't run it.
pub data Device is Json { name: Text, smoothing_ms: u16?, recognition_ms: u16?, mapping_ms: u16? }

pub table Device.cost(self, stage: Stage) -> u16? {
  _ | :smoothing   => @smoothing_ms
  _ | :recognition => @recognition_ms
  _ | :mapping     => @mapping_ms
}

pub type Percent = Int where 0 <= it <= 100

// A link works both ways. A message takes `delay_ms`, and up to `jitter_ms` more.
pub data Link { delay_ms: Interval, jitter_ms: u16 = 0, loss_percent: Percent = 0 }

pub fn Link.longest_ms(self) -> Int { @delay_ms + @jitter_ms }

pub data Layout {
  devices: List<Device>,
  links: List<List<Link?>>,  // by the devices at the two ends
  sensors: DeviceId,
  console: DeviceId,
}

pub fn Layout.neighbors(self, device: DeviceId) -> List<DeviceId> {
  var neighbors = List<DeviceId>()
  for other, link in @links[device] {
    if link is not none { neighbors.push(other) }
  }

  neighbors
}

pub fn Layout.slowest_link_ms(self) -> Int {
  var slowest_ms = 0
  for links in @links {
    for slot in links {
      if slot is some(link) { slowest_ms = max(slowest_ms, link.longest_ms()) }
    }
  }

  slowest_ms
}
