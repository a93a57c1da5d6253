const sample = """
  \{
    "devices": [\{"name": "chair", "smoothing_ms": 1}, \{"name": "tv", "mapping_ms": 2}, \{"name": "pi"}],
    "links": [\{"between": ["tv", "chair"], "delay_ms": 4, "loss_percent": 5}],
    "sensors": "chair",
    "console": "tv",
    "profile": \{"bindings": []},
    "timing": \{"late_ms": 90},
    "troubles": [
      \{"from_ms": 10, "until_ms": 20, "fault": \{"type": "slow", "device": "tv", "times": 3}},
      \{"from_ms": 30, "fault": \{"type": "crash", "device": "pi"}},
      \{"from_ms": 40, "fault": \{"type": "loss", "between": ["chair", "tv"], "percent": 50}}
    ]
  }
  """

test "names become ids, and a link works both ways" {
  Home { setup, troubles } = Home.parse(sample)
  expect (setup.layout.sensors, setup.layout.console) == (0, 1)
  expect setup.layout.links[0][1] == Link { delay_ms: 4, loss_percent: 5 }
  expect setup.layout.links[1][0] == setup.layout.links[0][1]
  expect setup.layout.neighbors(0) == [1] and setup.layout.neighbors(2) == []
  expect setup.layout.devices[1].cost(:mapping) == 2
  expect setup.layout.devices[1].cost(:smoothing) is none
  expect setup.timing == Timing { late_ms: 90 } and not setup.has_standby
  expect troubles == [
    Trouble { fault: :slow(1, 3), from: 10, until: 20 },
    Trouble { fault: :crash(2), from: 30 },
    Trouble { fault: :loss(0, 1, 50), from: 40 },
  ]
}

test "a trouble includes its start but not its end" {
  trouble = Trouble { fault: :crash(0), from: 10, until: 20 }
  expect [9, 10, 19, 20].map(now => trouble.is_active(now)) == [false, true, true, false]
}

test "each mistake is explained" {
  (right, wrong, message) = each(
    (`"name": "pi"`, `"name": "tv"`, "two devices have the same name"),
    (`"console": "tv"`, `"console": "box"`, "there's no device named box"),
    (`["tv", "chair"]`, `["tv", "tv"]`, "a link joins tv to itself"),
    (
      `5}]`,
      `5}, {"between": ["chair", "tv"], "delay_ms": 1}]`,
      "a second link between chair and tv",
    ),
    (`["chair", "tv"]`, `["chair", "pi"]`, "no link between chair and pi"),
    (`"late_ms": 90`, `"silence_ms": 10`, "silence_ms must be at least 60"),
    (`"late_ms": 90`, `"suspect_ms": 20`, "heartbeat_ms must be less than suspect_ms"),
    (`"late_ms": 90`, `"lat_ms": 90`, "lat_ms"),
    (`"sensors"`, `"standby": 1, "sensors"`, "standby"),
    (`"until_ms": 20`, `"until_ms": 10`, "must end after it starts"),
    (`"delay_ms": 4`, `"delay_ms": 0`, "must be 1 to 65535"),
  )
  _ = Home.parse(sample.replace(right, wrong)) catch e {
    expect "{e}".contains(message)
    return
  }

  panic("the mistake was accepted")
}
