import random
import ./estimates { Status }
import ./fixtures { chair, pi, sample_setup, tablet, tv }
import ./home { Slowdown }
import ./random_homes { random_setup }
import ./reception { Quality }

// A slowdown of none is a dead device.
fn view_of(slowdowns: [Slowdown?]) -> View {
  View {
    statuses: slowdowns.map(times => times.map(slowdown => Frozen.of(Status {
      ..Status.well(4),
      slowdown,
    }))),
  }
}

fn planned(slowdowns: [Slowdown?], current: Placement) -> Placement? {
  plan(sample_setup(), view_of(slowdowns), current)?.placement
}

expect first_placement(sample_setup()) == [tablet; 3]

test "nothing moves unless that would be quicker" {
  expect planned([1, 1, 1, 1], [tablet; 3]) is none
  expect planned([1, 2, 1, 1], [tablet; 3]) is none  // 14 ms, against 15 on the pi
}

test "nothing moves for a tie" {
  var setup = sample_setup()
  setup.layout.devices[pi].recognition_ms = 2  // Now both take 14 ms.
  expect plan(setup, view_of([1, 2, 1, 1]), each([tablet; 3], [pi; 3])) is none
}

test "stages move together where one couldn't move alone" {
  expect planned([1, 1, 1, 1], [pi; 3]) == [tablet; 3]
}

test "a voluntary plan is the quickest that one receiver can bring about" {
  var rng = random.new(each(0..200))
  setup = random_setup(edit rng)
  view = View.all_well(setup)
  n = setup.layout.devices.size
  var delays = Map<Placement, Int>()
  for choice in 0..n * n * n {
    placement: Placement = [choice % n, choice / n % n, choice / n / n]
    if view.estimate(setup, placement) is some(estimate) and estimate.overload_ms == 0 {
      delays[placement] = estimate.delay_ms
    }
  }

  for current, delay_ms in delays {
    var least_ms = delay_ms
    for other, other_ms in delays {
      receivers = [0, 1, 2].filter(i => other[i] != current[i]).map(i => other[i])
      if Set.of(receivers).size == 1 { least_ms = min(least_ms, other_ms) }
    }

    expect (plan(setup, view, current)?.after.delay_ms else delay_ms) == least_ms
  }
}

test "an overloaded device sheds as few stages as it can" {
  expect planned([1, 3, 1, 1], [tablet; 3]) == [chair, tablet, tablet]
  expect planned([1, 9, 1, 1], [tablet; 3]) == [pi; 3]
}

test "a dead device's stages go elsewhere, and the others stay" {
  expect planned([1, none, 1, 1], [chair, tablet, tv]) == [chair, pi, tv]
}

test "there's no plan if nothing would work" {
  expect planned([1, none, none, 1], [tablet; 3]) is none
  expect planned([none, 1, 1, 1], [pi; 3]) is none
}

type Few = Int where 1 <= it <= 12
type Id = Int where 0 <= it < 4

test "plans come to an end, with as little overload as there can be" (
  slowdowns: [Few?; 4],
  start: [Id; 3],
  order: [Id; 8],
) {
  setup = sample_setup()
  view = view_of(slowdowns.map(times => times.map(few => Slowdown(few))))
  var current: Placement = [start[0], start[1], start[2]], steps = 0
  while plan(setup, view, current) is some(next) {
    // Only one of the plan's receivers acts before everyone plans again.
    moving = [0, 1, 2].filter(i => next.placement[i] != current[i])
    receiver = next.placement[moving[order[steps] % moving.size]]
    for i in moving {
      if next.placement[i] == receiver { current[i] = receiver }
    }

    steps += 1
    expect steps < 8
  }

  for n in 0..64 {
    other = view.estimate(setup, [n / 16, n / 4 % 4, n % 4]) else continue
    expect view.estimate(setup, current) is some(reached)
      and reached.overload_ms <= other.overload_ms
  }
}

test "a rescue makes more moves if fewer would be too slow, but not if they'd be just in time" {
  (late_ms, placement) = each((19, [chair, pi, tv]), (18, [chair, pi, pi]), (16, [pi; 3]))
  var setup = sample_setup()
  setup.timing.late_ms = late_ms
  expect plan(setup, view_of([1, none, 1, 1]), [chair, tablet, tv])?.placement == placement
}

test "placements rank by being in time, then by overload, and then by delay" {
  ranked: List<Estimate> = [
    Estimate { delay_ms: 20, overload_ms: 0 },
    Estimate { delay_ms: 150, overload_ms: 0 },
    Estimate { delay_ms: 150, overload_ms: 1 },
    Estimate { delay_ms: 20, overload_ms: 3 },
    Estimate { delay_ms: 151, overload_ms: 0 },
    Estimate { delay_ms: 900, overload_ms: 0 },
    Estimate { delay_ms: 151, overload_ms: 1 },
    Estimate { delay_ms: 20, overload_ms: 2, falls_behind: true },
  ]
  i = each(0..8)
  j = each(0..8)
  expect is_better(sample_setup(), ranked[i], ranked[j]) == (i < j)
}

// The tablet says this of its link to the chair, and the pi says that of its own.
fn view_of_links(tablet_link: Quality, pi_link: Quality, pi_times: Slowdown = 1) -> View {
  var view = View.all_well(sample_setup())
  for (device, quality, slowdown) in [(tablet, tablet_link, 1), (pi, pi_link, pi_times)] {
    var status = Status { ..Status.well(4), slowdown }
    status.links[chair].quality = quality
    view.statuses[device] = Frozen.of(status)
  }

  view
}

test "only a lossy link is left, and only a sound one is taken up" {
  tablet_link = each(Quality.all)
  pi_link = each(Quality.all)
  setup = sample_setup()
  view = view_of_links(tablet_link, pi_link)
  away = plan(setup, view, [tablet; 3])
  expect (away is not none) == (tablet_link is :lossy and pi_link is :sound)
  if away is some(chosen) {
    expect chosen.placement == [pi; 3] and not chosen.is_voluntary(setup)
  }

  expect (plan(setup, view, [pi; 3]) is not none) == (tablet_link is :sound)
}

test "a placement that's late or overloaded is no way round" {
  (late_ms, pi_times) = each((14, 1), (150, 4))
  var setup = sample_setup()
  setup.timing.late_ms = late_ms
  expect plan(setup, view_of_links(:lossy, :sound, pi_times), [tablet; 3]) is none
}

test "a lossy link that every route needs doesn't stop a voluntary move" {
  var setup = sample_setup()
  setup.layout.devices[pi].recognition_ms = none
  expect plan(setup, view_of_links(:lossy, :sound), [chair, tablet, tv]) is some(chosen)
    and chosen.placement == [tablet; 3]
    and chosen.is_voluntary(setup)
}

test "probation stops a voluntary move to a device, but moves nothing off it" {
  view = View { ..View.all_well(sample_setup()), avoided: [tablet] }
  expect plan(sample_setup(), view, each([pi; 3], [tablet; 3])) is none

  // The tablet would be quicker still, and already has a stage, but is sent no more.
  expect plan(sample_setup(), view, [chair, tablet, tv])?.placement == [pi; 3]
}

test "a rescue uses a device on probation if no other would do as well" {
  view = each(view_of([1, 1, none, 1]), view_of([1, 1, 9, 1]), view_of_links(:sound, :lossy))
  expect plan(sample_setup(), View { ..view, avoided: [tablet] }, [pi; 3])?.placement == [tablet; 3]
}

test "a rescue makes more moves to avoid a device on probation, but may leave stages on one" {
  (avoided, placement): (List<DeviceId>, Placement) =
    each(([tablet], [chair, tablet, tablet]), ([chair, tv], [pi; 3]))
  view = View { ..view_of([1, 3, 1, 1]), avoided }
  expect plan(sample_setup(), view, [tablet; 3])?.placement == placement
}
