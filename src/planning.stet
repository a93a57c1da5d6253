// Where the stages should go. Every device runs these rules on its own view, so devices that have
// heard the same news come to the same plan, and no leader is needed.
import ./estimates { Estimate, Placement, View }
import ./home { Setup }
import ./layout { DeviceId }

// Pinned stages stay where they start.
pub type Policy = adaptive | pinned

// `before` is none if samples aren't getting through.
pub data Plan { placement: Placement, before: Estimate?, after: Estimate }

// Returns none if the stages should stay where they are.
pub fn plan(setup: Setup, view: View, current: Placement) -> Plan? {
  claim if result is some(chosen) { is_justified(setup, view, current, chosen) }
  claim if result is some(chosen) and is_healthy(setup, view, current) {
    has_one_receiver(current, chosen.placement)
  }

  // No voluntary move sends a stage to a device on probation. The claims below hold whoever is on
  // it.
  claim if result is some(chosen) and is_healthy(setup, view, current) {
    avoids_probation(view, current, chosen.placement)
  }

  // If any placement works, the stages are in one with the least overload, or are sent to one. Only
  // being in time counts for more.
  claim every other: Placement {
    if is_at_home(setup, other) and view.estimate(setup, other) returns some(rival) {
      next = result?.placement else current
      view.estimate(setup, next) is some(reached)
        and (reached.overload_ms <= rival.overload_ms
          or is_in_time(setup, view, next) and not is_in_time(setup, view, other))
    }
  }

  // The stages are never left where every press is late, or sent there, if some placement keeps up
  // and is in time.
  claim every other: Placement {
    if is_at_home(setup, other)
        and view.estimate(setup, other) returns some(_)
        and is_in_time(setup, view, other) {
      is_in_time(setup, view, result?.placement else current)
    }
  }

  // If any placement is in time with idle time on every device, the stages are in one, or are sent
  // to one.
  claim every other: Placement {
    if is_at_home(setup, other)
        and view.estimate(setup, other) returns some(rival)
        and is_playable(setup, rival) {
      if result is some(chosen) {
        is_playable(setup, chosen.after)
      } else {
        view.estimate(setup, current) is some(kept) and is_playable(setup, kept)
      }
    }
  }

  // The stages are never left on a lossy link, or sent onto one, if there's a way round.
  claim every other: Placement {
    if is_at_home(setup, other)
        and view.estimate(setup, other) returns some(_)
        and goes_round(setup, view, other) {
      not view.uses_link(setup, result?.placement else current, :lossy)
    }
  }

  before = view.estimate(setup, current) else return rescue(setup, view, current, none)
  if (shortfall(setup, before) != no_shortfall or before.quality is :lossy)
      and rescue(setup, view, current, before) is some(found) {
    if shortfall(setup, found.after) < shortfall(setup, before)
        or is_way_round(setup, before, found.after) {
      return found
    }
  }

  improve(setup, view, current, before)
}

// The view to plan by. A device that keeps slowing down counts as slow between its slowdowns too,
// unless the stages would then be late or on a lossy link. It may be needed in that case, so it's
// only avoided as one on probation is.
pub fn outlook(setup: Setup, view: View, current: Placement) -> View {
  // Past slowness only counts if the stages are then in time and on no lossy link, or are sent
  // there.
  claim result.statuses == view.statuses or {
    next = plan(setup, result, current)?.placement else current
    result == view.at_worst()
      and is_in_time(setup, result, next)
      and not result.uses_link(setup, next, :lossy)
  }

  // It does count if there's a way round that would stand every device's worst.
  claim every other: Placement {
    if not view.unsteady_devices().is_empty()
        and is_at_home(setup, other)
        and view.at_worst().estimate(setup, other) returns some(_)
        and goes_round(setup, view.at_worst(), other) {
      result == view.at_worst()
    }
  }

  unsteady = view.unsteady_devices()
  if unsteady.is_empty() { return view }
  worst = view.at_worst()
  next = plan(setup, worst, current)?.placement else current
  if worst.estimate(setup, next) is some(estimate)
      and not estimate.loses_presses(setup)
      and estimate.quality is not :lossy {
    return worst
  }

  View { ..view, on_probation: view.on_probation + unsteady }
}

// What keeps the gamer from playing, worst first: that the pad would discard every press sooner or
// later, the overload, and that it would discard them from the start.
type Shortfall = (Bool, Int, Bool)

const no_shortfall: Shortfall = (false, 0, false)

fn shortfall(setup: Setup, estimate: Estimate) -> Shortfall {
  (estimate.loses_presses(setup), estimate.overload_ms, estimate.delay_ms > setup.timing.late_ms)
}

fn is_better(setup: Setup, one: Estimate, other: Estimate) -> Bool {
  (shortfall(setup, one), one.delay_ms) < (shortfall(setup, other), other.delay_ms)
}

// Whether a move leaves a lossy link for a placement that has nothing wrong with it.
pub fn is_way_round(setup: Setup, before: Estimate, after: Estimate) -> Bool {
  before.quality is :lossy and after.quality is :sound and shortfall(setup, after) == no_shortfall
}

pub fn Plan.is_voluntary(self, setup: Setup) -> Bool {
  @before is some(before)
    and shortfall(setup, before) == no_shortfall
    and not is_way_round(setup, before, @after)
}

// The plan's placement works. If the current one does too, the plan brings presses in time, takes
// a way round a lossy link, or has a lower estimate.
pub spec fn is_justified(setup: Setup, view: View, current: Placement, chosen: Plan) -> Bool {
  chosen.before == view.estimate(setup, current)
    and view.estimate(setup, chosen.placement) == chosen.after
    and if chosen.before is some(before) {
      is_in_time(setup, view, chosen.placement) and not is_in_time(setup, view, current)
        or view.uses_link(setup, current, :lossy) and goes_round(setup, view, chosen.placement)
        or chosen.after.overload_ms < before.overload_ms
        or chosen.after.overload_ms == before.overload_ms
          and chosen.after.delay_ms < before.delay_ms
    }
}

// Presses get through in time, and go on doing so.
spec fn is_in_time(setup: Setup, view: View, placement: Placement) -> Bool {
  view.estimate(setup, placement) is some(estimate)
    and estimate.delay_ms <= setup.timing.late_ms
    and view.keeps_up(setup, placement)
}

spec fn is_playable(setup: Setup, estimate: Estimate) -> Bool {
  estimate.overload_ms <= 0 and estimate.delay_ms <= setup.timing.late_ms
}

// What README.md calls a way round.
spec fn goes_round(setup: Setup, view: View, placement: Placement) -> Bool {
  view.estimate(setup, placement) is some(estimate)
    and is_playable(setup, estimate)
    and view.uses_only_sound_links(setup, placement)
}

// Samples get through in time, every device has idle time, and there's no lossy link with a way
// round it. So any move is voluntary.
pub spec fn is_healthy(setup: Setup, view: View, placement: Placement) -> Bool {
  view.estimate(setup, placement) is some(estimate)
    and is_playable(setup, estimate)
    and if view.uses_link(setup, placement, :lossy) {
      every other: Placement {
        if is_at_home(setup, other) and view.estimate(setup, other) returns some(_) {
          not goes_round(setup, view, other)
        }
      }
    }
}

spec fn is_at_home(setup: Setup, placement: Placement) -> Bool {
  every host in placement { host < setup.layout.devices.size }
}

pub spec fn has_one_receiver(from: Placement, to: Placement) -> Bool {
  (to[0] == from[0] or to[1] == from[1] or to[0] == to[1])
    and (to[0] == from[0] or to[2] == from[2] or to[0] == to[2])
    and (to[1] == from[1] or to[2] == from[2] or to[1] == to[2])
}

pub spec fn avoids_probation(view: View, from: Placement, to: Placement) -> Bool {
  every device in view.on_probation {
    every i in 0..3 {
      if to[i] == device { from[i] == device }
    }
  }
}

// The best placement when all is well, or none if no placement works.
pub fn first_placement(setup: Setup) -> Placement? {
  // Nor do the stages start where every press is late, if some placement keeps up and is in time.
  claim every other: Placement {
    if is_at_home(setup, other)
        and View.all_well(setup).estimate(setup, other) returns some(_)
        and is_in_time(setup, View.all_well(setup), other) {
      result is some(first) and is_in_time(setup, View.all_well(setup), first)
    }
  }

  best_by(setup, View.all_well(setup), _ => (false, 0))?.0
}

// For a placement that's broken, overloaded, too slow or lossy. This may take several devices'
// moves. It prefers the fewest, so that each one that's made brings the devices closer to
// finishing. Off a lossy link it counts receivers instead, which saves a second move to a quicker
// placement. Avoiding devices on probation counts for more than either.
fn rescue(setup: Setup, view: View, current: Placement, before: Estimate?) -> Plan? {
  claim if result is some(chosen) {
    chosen.before == before and view.estimate(setup, chosen.placement) == chosen.after
  }

  claim every other: Placement {
    if is_at_home(setup, other) and view.estimate(setup, other) returns some(rival) {
      result is some(chosen) and faults(setup, chosen.after) <= faults(setup, rival)
    }
  }

  // It only sends a stage to a device on probation if no other placement would do as well.
  claim every other: Placement {
    if is_at_home(setup, other)
        and view.estimate(setup, other) returns some(rival)
        and avoids_probation(view, current, other) {
      result is some(chosen)
        and (avoids_probation(view, current, chosen.placement)
          or faults(setup, chosen.after) < faults(setup, rival))
    }
  }

  is_lossy = before?.quality == :lossy
  (placement, after) = try best_by(setup, view, other => {
    count = if is_lossy { count_receivers(current, other) } else { count_moves(current, other) }
    (sends_to_probation(view, current, other), count)
  })

  Plan { placement, before, after }
}

// A stage that's already on such a device doesn't count, or probation would move it off.
fn sends_to_probation(view: View, from: Placement, to: Placement) -> Bool {
  claim result != avoids_probation(view, from, to)

  [0, 1, 2].any(i => from[i] != to[i] and view.on_probation.has(to[i]))
}

fn count_receivers(from: Placement, to: Placement) -> Int {
  var receivers = List<DeviceId>()
  for i in 0..3 {
    if from[i] != to[i] { receivers.push_unique(to[i]) }
  }

  receivers.size
}

fn count_moves(from: Placement, to: Placement) -> Int {
  var moves = 0
  for i in 0..3 {
    if from[i] != to[i] { moves += 1 }
  }

  moves
}

fn faults(setup: Setup, estimate: Estimate) -> (Shortfall, Int) {
  (shortfall(setup, estimate), Int(estimate.quality))
}

// Tries every placement, for the least shortfall, then the soundest links, then the least
// `upheaval`, and then the least delay.
fn best_by(
  setup: Setup,
  view: View,
  upheaval: fn(Placement) -> (Bool, Int),
) -> (Placement, Estimate)? {
  claim if result is some((placement, estimate)) { view.estimate(setup, placement) == estimate }
  claim every other: Placement {
    if is_at_home(setup, other) and view.estimate(setup, other) returns some(rival) {
      result is some((placement, estimate))
        and (faults(setup, estimate), upheaval(placement).0)
          <= (faults(setup, rival), upheaval(other).0)
    }
  }

  count = setup.layout.devices.size
  var best: (Placement, Estimate)? = none, best_rank = ((no_shortfall, 0), (false, 0), 0)
  for first in 0..count {
    for second in 0..count {
      for third in 0..count {
        invariant is_best_before(
          setup,
          view,
          (first, second, third),
          best,
          (best_rank.0, best_rank.1.0),
          upheaval,
        )

        placement: Placement = [first, second, third]
        estimate = view.estimate(setup, placement) else continue
        rank = (faults(setup, estimate), upheaval(placement), estimate.delay_ms)
        if best is none or rank < best_rank {
          best = (placement, estimate)
          best_rank = rank
        }
      }
    }
  }

  best
}

// No placement that's tried before `next` has lesser faults than `best`, or as few and a lesser
// first part of its upheaval.
spec fn is_best_before(
  setup: Setup,
  view: View,
  next: (Int, Int, Int),
  best: (Placement, Estimate)?,
  least: ((Shortfall, Int), Bool),
  upheaval: fn(Placement) -> (Bool, Int),
) -> Bool {
  (if best is some((placement, estimate)) {
    (faults(setup, estimate), upheaval(placement).0) == least
  })
    and every other: Placement {
      if is_at_home(setup, other)
          and (other[0], other[1], other[2]) < next
          and view.estimate(setup, other) returns some(rival) {
        best is not none and least <= (faults(setup, rival), upheaval(other).0)
      }
    }
}

// The groups of stages that can move together. Moving just one often adds more hops than it saves.
const groups: List<List<Size>> = [[0], [1], [2], [0, 1], [1, 2], [0, 2], [0, 1, 2]]

// A voluntary move has only one receiver, which takes the whole group at once. So there's no stop
// on the way at which the delay would be worse.
fn improve(setup: Setup, view: View, current: Placement, before: Estimate) -> Plan? {
  claim if result is some(chosen) { has_one_receiver(current, chosen.placement) }
  claim if result is some(chosen) { avoids_probation(view, current, chosen.placement) }
  claim if result is some(chosen) {
    chosen.before == before
      and view.estimate(setup, chosen.placement) == chosen.after
      and is_better(setup, chosen.after, before)
      and if view.uses_link(setup, chosen.placement, :lossy) {
        view.uses_link(setup, current, :lossy)
      }
  }

  var best = current, after = before
  for group in groups {
    for receiver in 0..setup.layout.devices.size {
      placement = with_group_on(current, group, receiver)
      if placement == current { continue }
      if view.estimate(setup, placement) is some(estimate)
          and is_better(setup, estimate, after)
          and not view.adds_unsound_link(setup, current, placement)
          and not sends_to_probation(view, current, placement) {
        best = placement
        after = estimate
      }
    }
  }

  if is_better(setup, after, before) { Plan { placement: best, before, after } } else { none }
}

fn with_group_on(current: Placement, group: [Size], receiver: DeviceId) -> Placement {
  claim every i in 0..3 { result[i] == current[i] or result[i] == receiver }

  var placement = current
  for stage in group { placement[stage] = receiver }
  placement
}
