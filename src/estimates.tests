import ./fixtures { chair, pi, sample_setup, tablet, tv }

fn estimate(view: View, placement: Placement) -> Estimate? {
  view.estimate(sample_setup(), placement)
}

fn with_status(device: DeviceId, slowdown: Slowdown, deaf_to: DeviceId? = none) -> View {
  var view = View.all_well(sample_setup())
  var status = Status { ..Status.well(4), slowdown }
  if deaf_to is some(other) { status.links[other].is_working = false }
  view.statuses[device] = Frozen.of(status)
  view
}

test "the delay adds up the links and the stages" {
  view = View.all_well(sample_setup())
  expect estimate(view, [tablet; 3]) == Estimate { overload_ms: 0, delay_ms: 3 + 4 + 3 }
  expect estimate(view, [chair, pi, tv]) == Estimate { overload_ms: 0, delay_ms: 4 + 4 + 3 + 4 + 4 }
}

test "half of a link's jitter counts" {
  var setup = sample_setup()
  if edit setup.layout.links[chair][tablet] is some(link) { link.jitter_ms = 8 }
  expect View.all_well(setup).estimate(setup, [tablet; 3])?.delay_ms == 14
}

test "stages on one device share its time" {
  view = with_status(tablet, 5)
  expect estimate(view, [tablet; 3])
    == Estimate { overload_ms: 11, delay_ms: 26, falls_behind: true }
  expect estimate(with_status(tablet, 3), [chair, tablet, tablet])
    == Estimate { overload_ms: 0, delay_ms: 19 }
}

test "a device with no idle time is overloaded, but doesn't fall behind" {
  expect estimate(with_status(tablet, 5), [chair, tablet, tv])
    == Estimate { overload_ms: 1, delay_ms: 24 }
}

test "a placement needs able devices and working links" {
  var view = View.all_well(sample_setup())
  expect estimate(view, [chair, chair, tablet]) is none
  expect estimate(view, [tablet, pi, pi]) is none
  expect estimate(with_status(tv, 1, deaf_to: tablet), [tablet; 3]) is none
  view.statuses[each(chair, tablet, tv)] = none
  expect estimate(view, [tablet; 3]) is none
}
