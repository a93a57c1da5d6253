// The file that describes a home: its devices and links, the gamer's profile, and what goes wrong.
import json { Json }
import ./layout { Device, DeviceId, Layout, Link, Percent }
import ./profile { Interval, Profile, are_distinct }
import ./signals { Time }

pub type Probation = Int where 0 <= it <= 3_600_000  // in milliseconds

// The waits that the devices agree on.
pub data Timing is Json {
  late_ms: Interval = 150,      // The pad discards a press that's older than this.
  silence_ms: Interval = 250,   // The pad releases every button after this long without news.
  shortest_ms: u16 = 40,        // The pad holds a tap for this long.
  resend_ms: Interval = 500,    // Each message repeats this much of the sender's earlier output.
  heartbeat_ms: Interval = 20,  // How often a device reports to its neighbors.
  suspect_ms: Interval = 120,   // A device or a link that's quiet for this long is taken for dead.
  settle_ms: u16 = 40,          // A move has to look right for this long before it starts.
  probation_ms: Probation = 0,  // A device that was taken for dead is avoided for this long.
} where heartbeat_ms < suspect_ms, "heartbeat_ms must be less than suspect_ms"

// How many times as long a device takes over its work.
pub type Slowdown = Int where 1 <= it <= 65_535

pub type Fault = slow(DeviceId, Slowdown) | crash(DeviceId) | loss(DeviceId, DeviceId, Percent)

// With no `until`, it lasts for good.
pub data Trouble { fault: Fault, from: Time, until: Time? = none }

pub fn Trouble.is_active(self, now: Time) -> Bool {
  @from <= now and not (@until is some(end) and end <= now)
}

// All that the devices are told. They have to find out about troubles for themselves.
pub data Setup { layout: Layout, profile: Profile, timing: Timing, has_standby: Bool }

pub data Home { setup: Setup, troubles: List<Trouble> }

// As the file has them, with names in place of ids.
data HomeEntry is Json {
  devices: List<Device>,
  links: List<LinkEntry> = [],
  sensors: Text,
  console: Text,
  profile: Profile,
  timing: Timing = Timing {},
  standby: Bool = false,
  troubles: List<TroubleEntry> = [],
}

data LinkEntry {
  between: [Text; 2],
  delay_ms: Interval,
  jitter_ms: u16 = 0,
  loss_percent: Percent = 0,
}

data TroubleEntry { from_ms: u32, until_ms: u32?, fault: FaultEntry }
  where not (until_ms is some(end) and end <= from_ms), "must end after it starts"

type FaultEntry = slow(SlowEntry) | crash(CrashEntry) | loss(LossEntry)
data SlowEntry { device: Text, times: Slowdown }
data CrashEntry { device: Text }
data LossEntry { between: [Text; 2], percent: Percent }

FaultEntry is Json { tag = :member("type") }

pub type Mistake =
  | repeated_name
  | unknown_device(Text)
  | link_to_itself(Text)
  | repeated_link(Text, Text)
  | unknown_link(Text, Text)
  | resend_too_short(least_ms: Int)
  | silence_too_short(least_ms: Int)

pub Mistake is Shown {
  fn text(self) -> LogLine {
    match self {
      :repeated_name => "two devices have the same name"
      :unknown_device(name) => "there's no device named {name}"
      :link_to_itself(name) => "a link joins {name} to itself"
      :repeated_link(one, other) => "there's a second link between {one} and {other}"
      :unknown_link(one, other) => "there's no link between {one} and {other}"
      :resend_too_short(least_ms) => "resend_ms must be at least {least_ms}, to allow for a move"
      :silence_too_short(least_ms) => "silence_ms must be at least {least_ms}, to allow for a move"
    }
  }
}

pub fn Home.parse(text: Str) -> Home {
  entry = json.decode_strict<HomeEntry>(text)
  entry.timing.check_time_to_move(entry.profile.sample_ms)
  layout = entry.layout()
  troubles = entry.troubles.map(trouble => Trouble {
    fault: trouble.fault.resolve(layout),
    from: trouble.from_ms,
    until: trouble.until_ms,
  })

  setup = Setup { layout, profile: entry.profile, timing: entry.timing, has_standby: entry.standby }
  Home { setup, troubles }
}

// A stage's copy is a heartbeat old when it's taken, and its sender needs another to hear of that.
// The samples in between must still be repeated then, and the pad must still be waiting.
fn Timing.check_time_to_move(self, sample_ms: Interval) {
  least_ms = 2 * (@heartbeat_ms + sample_ms)
  if @resend_ms < least_ms { fail Mistake.resend_too_short(least_ms) }
  if @silence_ms < least_ms { fail Mistake.silence_too_short(least_ms) }
}

fn find_device(devices: [Device], name: Str) -> DeviceId {
  devices.find_where(device => device.name == name) else fail Mistake.unknown_device(name)
}

fn HomeEntry.layout(self) -> Layout {
  if not are_distinct(@devices.map(device => device.name)) { fail Mistake.repeated_name }
  var links = List.filled(@devices.size, List<Link?>.filled(@devices.size, none))
  for entry in @links {
    [one_name, other_name] = entry.between
    one = find_device(@devices, one_name)
    other = find_device(@devices, other_name)
    if one == other { fail Mistake.link_to_itself(one_name) }
    if links[one][other] is not none { fail Mistake.repeated_link(one_name, other_name) }
    link = Link {
      delay_ms: entry.delay_ms,
      jitter_ms: entry.jitter_ms,
      loss_percent: entry.loss_percent,
    }

    links[one][other] = link
    links[other][one] = link
  }

  sensors = find_device(@devices, @sensors)
  Layout { devices: @devices, links, sensors, console: find_device(@devices, @console) }
}

fn FaultEntry.resolve(self, layout: Layout) -> Fault {
  match self {
    :slow(slow) => :slow(find_device(layout.devices, slow.device), slow.times)
    :crash(crash) => :crash(find_device(layout.devices, crash.device))
    :loss(loss) => {
      [one_name, other_name] = loss.between
      one = find_device(layout.devices, one_name)
      other = find_device(layout.devices, other_name)
      if layout.links[one][other] is none { fail Mistake.unknown_link(one_name, other_name) }
      :loss(one, other, loss.percent)
    }
  }
}
