// Homes that several modules' tests share.
import ./home { Fault, Home, Setup, Trouble }
import ./layout { DeviceId }
import ./signals { Time }

pub const chair: DeviceId = 0
pub const tablet: DeviceId = 1
pub const pi: DeviceId = 2
pub const tv: DeviceId = 3
pub const adapter: DeviceId = 3  // in the homes that have one in place of the tv
pub const pc: DeviceId = 2       // in `tablet_and_pc`

// The chair can only smooth and the tv can only map. Every route between them goes through the
// tablet, which is the quicker, or the pi. Those two have no link to each other.
pub const home_json = """
  \{
    "devices": [
      \{"name": "chair", "smoothing_ms": 4},
      \{"name": "tablet", "smoothing_ms": 1, "recognition_ms": 2, "mapping_ms": 1},
      \{"name": "pi", "smoothing_ms": 2, "recognition_ms": 3, "mapping_ms": 2},
      \{"name": "tv", "mapping_ms": 4}
    ],
    "links": [
      \{"between": ["chair", "tablet"], "delay_ms": 3},
      \{"between": ["chair", "pi"], "delay_ms": 4},
      \{"between": ["tablet", "tv"], "delay_ms": 3},
      \{"between": ["pi", "tv"], "delay_ms": 4}
    ],
    "sensors": "chair",
    "console": "tv",
    "profile": \{
      "bindings": [
        \{"button": "jump", "gesture": "short puff"},
        \{"button": "reload", "gesture": "double puff"},
        \{"button": "aim", "gesture": "long left"},
        \{"button": "run", "gesture": "short up", "until": "short down"}
      ]
    }
  }
  """

pub fn sample_setup() -> Setup { Home.parse(home_json).setup }

const example: [u8] = embed "../examples/home.json"

pub fn example_with(troubles: [Trouble]) -> Home {
  Home { ..Home.parse(example.utf8_lossy()), troubles }
}

// The constants below are groups of fields for this.
pub fn home_file(fields: [Str]) -> Text { "\{{fields.join(",")}}" }

pub fn home_of(fields: [Str], troubles: [Trouble] = []) -> Home {
  var home = Home.parse(home_file(fields))
  home.troubles.extend(troubles)
  home
}

// The stages start on the tablet. The pi is half as quick, and has links that are as good.
pub const tablet_and_pi = """
  "devices": [
    \{"name": "chair"},
    \{"name": "tablet", "smoothing_ms": 1, "recognition_ms": 1, "mapping_ms": 1},
    \{"name": "pi", "smoothing_ms": 2, "recognition_ms": 2, "mapping_ms": 2},
    \{"name": "adapter"}
  ],
  "links": [
    \{"between": ["chair", "tablet"], "delay_ms": 4},
    \{"between": ["tablet", "adapter"], "delay_ms": 3},
    \{"between": ["chair", "pi"], "delay_ms": 4},
    \{"between": ["pi", "adapter"], "delay_ms": 3},
    \{"between": ["tablet", "pi"], "delay_ms": 3}
  ],
  "sensors": "chair",
  "console": "adapter"
  """

// The stages start on the tablet, and the console can run them too.
pub const tablet_and_pc = """
  "devices": [
    \{"name": "chair"},
    \{"name": "tablet", "smoothing_ms": 1, "recognition_ms": 1, "mapping_ms": 1},
    \{"name": "pc", "smoothing_ms": 2, "recognition_ms": 2, "mapping_ms": 2}
  ],
  "links": [
    \{"between": ["chair", "tablet"], "delay_ms": 2},
    \{"between": ["tablet", "pc"], "delay_ms": 2},
    \{"between": ["chair", "pc"], "delay_ms": 4}
  ],
  "sensors": "chair",
  "console": "pc"
  """

pub const jump_and_fire = """
  "profile": \{
    "bindings": [
      \{"button": "jump", "gesture": "short puff"},
      \{"button": "fire", "gesture": "long sip"}
    ]
  }
  """

pub const jump_fire_and_run = """
  "profile": \{
    "bindings": [
      \{"button": "jump", "gesture": "short puff"},
      \{"button": "fire", "gesture": "long sip"},
      \{"button": "run", "gesture": "short up", "until": "short down"}
    ]
  }
  """

pub const standby = `"standby": true`

pub const tablet_dies = Trouble { fault: :crash(tablet), from: 2000 }

pub fn cut_off(setup: Setup, device: DeviceId, from: Time, until: Time?) -> List<Trouble> {
  setup.layout.neighbors(device)
    .map(other => Trouble { fault: :loss(device, other, 100), from, until })
}

pub fn bursts(
  fault: Fault,
  from: Time,
  lasts_ms: Int,
  every_ms: Int,
  count: Size,
) -> List<Trouble> {
  List
    .filled_by(count, i => from + i * every_ms)
    .map(at => Trouble { fault, from: at, until: at + lasts_ms })
}
