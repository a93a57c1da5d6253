{
  "devices": [
    {"name": "chair", "smoothing_ms": 3},
    {"name": "tablet", "smoothing_ms": 1, "recognition_ms": 2, "mapping_ms": 1},
    {"name": "pi", "smoothing_ms": 2, "recognition_ms": 4, "mapping_ms": 1},
    {"name": "adapter", "mapping_ms": 2}
  ],
  "links": [
    {"between": ["chair", "tablet"], "delay_ms": 4, "jitter_ms": 2, "loss_percent": 10},
    {"between": ["chair", "pi"], "delay_ms": 6, "jitter_ms": 4, "loss_percent": 10},
    {"between": ["tablet", "pi"], "delay_ms": 3, "jitter_ms": 2, "loss_percent": 10},
    {"between": ["tablet", "adapter"], "delay_ms": 3, "jitter_ms": 2, "loss_percent": 10},
    {"between": ["pi", "adapter"], "delay_ms": 2}
  ],
  "sensors": "chair",
  "console": "adapter",
  "profile": {
    "bindings": [
      {"button": "jump", "gesture": "short puff"},
      {"button": "reload", "gesture": "double puff"},
      {"button": "fire", "gesture": "long sip"},
      {"button": "left", "gesture": "long left"},
      {"button": "right", "gesture": "long right"},
      {"button": "run", "gesture": "short up", "until": "short down"}
    ]
  },
  "troubles": [
    {"from_ms": 2000, "until_ms": 4500, "fault": {"type": "slow", "device": "tablet", "times": 12}},
    {"from_ms": 6500, "fault": {"type": "crash", "device": "tablet"}},
    {"from_ms": 9000, "until_ms": 9200, "fault": {"type": "loss", "between": ["pi", "adapter"], "percent": 100}}
  ]
}
