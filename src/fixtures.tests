// Homes that several modules' tests share.
import ./home { Fault, Home, Setup, Slowdown, Trouble }
import ./layout { Device, DeviceId, Link, Percent }
import ./signals { Time }

pub const chair: DeviceId = 0
pub const tablet: DeviceId = 1
pub const pi: DeviceId = 2
pub const tv: DeviceId = 3
pub const adapter: DeviceId = 3  // in the homes that have one in place of the tv
pub const pc: DeviceId = 2       // in `tablet_and_pc`

// The chair can only smooth and the tv can only map. Every route between them goes through the
// tablet, which is the quicker, or the pi. Those two have no link to each other.
pub const home_json = """
  \{
    "devices": [
      \{"name": "chair", "smoothing_ms": 4},
      \{"name": "tablet", "smoothing_ms": 1, "recognition_ms": 2, "mapping_ms": 1},
      \{"name": "pi", "smoothing_ms": 2, "recognition_ms": 3, "mapping_ms": 2},
      \{"name": "tv", "mapping_ms": 4}
    ],
    "links": [
      \{"between": ["chair", "tablet"], "delay_ms": 3},
      \{"between": ["chair", "pi"], "delay_ms": 4},
      \{"between": ["tablet", "tv"], "delay_ms": 3},
      \{"between": ["pi", "tv"], "delay_ms": 4}
    ],
    "sensors": "chair",
    "console": "tv",
    "profile": \{
      "bindings": [
        \{"button": "jump", "gesture": "short puff"},
        \{"button": "reload", "gesture": "double puff"},
        \{"button": "aim", "gesture": "long left"},
        \{"button": "run", "gesture": "short up", "until": "short down"}
      ]
    }
  }
  """

pub fn sample_setup() -> Setup { Home.parse(home_json).setup }

const example: [u8] = embed "../examples/home.json"

pub fn example_with(troubles: [Trouble]) -> Home {
  Home { ..Home.parse(example.utf8_lossy()), troubles }
}

// With standby.
pub fn lossless_example(troubles: [Trouble]) -> Home {
  var home = example_with(troubles)
  home.setup.has_standby = true
  change_links(edit home.setup, link => Link { ..link, loss_percent: 0 })
  home
}

// The constants below are groups of fields for this.
pub fn home_file(fields: [Str]) -> Text { "\{{fields.join(",")}}" }

pub fn home_of(fields: [Str], troubles: [Trouble] = []) -> Home {
  var home = Home.parse(home_file(fields))
  home.troubles.extend(troubles)
  home
}

// The stages start on the tablet. The pi is half as quick, and has links that are as good.
pub const tablet_and_pi = """
  "devices": [
    \{"name": "chair"},
    \{"name": "tablet", "smoothing_ms": 1, "recognition_ms": 1, "mapping_ms": 1},
    \{"name": "pi", "smoothing_ms": 2, "recognition_ms": 2, "mapping_ms": 2},
    \{"name": "adapter"}
  ],
  "links": [
    \{"between": ["chair", "tablet"], "delay_ms": 4},
    \{"between": ["tablet", "adapter"], "delay_ms": 3},
    \{"between": ["chair", "pi"], "delay_ms": 4},
    \{"between": ["pi", "adapter"], "delay_ms": 3},
    \{"between": ["tablet", "pi"], "delay_ms": 3}
  ],
  "sensors": "chair",
  "console": "adapter"
  """

// The stages start on the tablet, and the console can run them too.
pub const tablet_and_pc = """
  "devices": [
    \{"name": "chair"},
    \{"name": "tablet", "smoothing_ms": 1, "recognition_ms": 1, "mapping_ms": 1},
    \{"name": "pc", "smoothing_ms": 2, "recognition_ms": 2, "mapping_ms": 2}
  ],
  "links": [
    \{"between": ["chair", "tablet"], "delay_ms": 2},
    \{"between": ["tablet", "pc"], "delay_ms": 2},
    \{"between": ["chair", "pc"], "delay_ms": 4}
  ],
  "sensors": "chair",
  "console": "pc"
  """

pub const jump_and_fire = """
  "profile": \{
    "bindings": [
      \{"button": "jump", "gesture": "short puff"},
      \{"button": "fire", "gesture": "long sip"}
    ]
  }
  """

pub const jump_fire_and_run = """
  "profile": \{
    "bindings": [
      \{"button": "jump", "gesture": "short puff"},
      \{"button": "fire", "gesture": "long sip"},
      \{"button": "run", "gesture": "short up", "until": "short down"}
    ]
  }
  """

pub const standby = `"standby": true`

pub const tablet_dies = Trouble { fault: :crash(tablet), from: 2000 }

pub fn slow_tablet(times: Slowdown, from: Time, until: Time? = none) -> Trouble {
  Trouble { fault: :slow(tablet, times), from, until }
}

pub fn id_of(setup: Setup, name: Str) -> DeviceId {
  setup.layout.devices.find_where(device => device.name == name) else panic("no such device")
}

pub fn position_of(setup: Setup, button: Str) -> Size {
  setup.profile.bindings.find_where(binding => binding.button == button)
    else panic("no such button")
}

// It has no links yet.
pub fn add_device(edit setup: Setup, take device: Device) -> DeviceId {
  id = setup.layout.devices.size
  setup.layout.devices.push(device)
  for edit links in setup.layout.links { links.push(none) }
  setup.layout.links.push(List.filled(id + 1, none))
  id
}

// The two ends of a link, with the lower id first.
pub type Ends = (DeviceId, DeviceId)

pub fn all_links(setup: Setup) -> List<Ends> {
  var links = List<Ends>()
  for other in 0..setup.layout.devices.size {
    for one in setup.layout.neighbors(other) {
      if one < other { links.push((one, other)) }
    }
  }

  links
}

pub fn set_link(edit setup: Setup, one: DeviceId, other: DeviceId, link: Link) {
  setup.layout.links[one][other] = link
  setup.layout.links[other][one] = link
}

pub fn change_links(edit setup: Setup, change: fn(Link) -> Link) {
  for (one, other) in all_links(setup) {
    link = setup.layout.links[one][other] else panic("it's a link")
    set_link(edit setup, one, other, change(link))
  }
}

pub fn loss_everywhere(setup: Setup, percent: Percent) -> List<Trouble> {
  all_links(setup).map(((one, other)) => Trouble { fault: :loss(one, other, percent), from: 0 })
}

pub fn cut_off(setup: Setup, device: DeviceId, from: Time, until: Time?) -> List<Trouble> {
  setup.layout.neighbors(device)
    .map(other => Trouble { fault: :loss(device, other, 100), from, until })
}

pub fn bursts(
  fault: Fault,
  from: Time,
  lasts_ms: Int,
  every_ms: Int,
  count: Size,
) -> List<Trouble> {
  List
    .filled_by(count, i => from + i * every_ms)
    .map(at => Trouble { fault, from: at, until: at + lasts_ms })
}
