// Where the stages should go. Every device runs these rules on its own view, so devices that have
// heard the same news come to the same plan, and no leader is needed.
import ./estimates { Estimate, Placement, View }
import ./home { Setup }
import ./layout { DeviceId }

// Pinned stages stay where they start.
pub type Policy = adaptive | pinned

// `before` is none if samples aren't getting through.
pub data Plan { placement: Placement, before: Estimate?, after: Estimate }

// Returns none if the stages should stay where they are.
pub fn plan(setup: Setup, view: View, current: Placement) -> Plan? {
  claim if result is some(chosen) { is_justified(setup, view, current, chosen) }
  claim if result is some(chosen) and is_healthy(setup, view, current) {
    has_one_receiver(current, chosen.placement)
  }

  // No voluntary move sends a stage to an avoided device. The claims below hold whoever is avoided.
  claim if result is some(chosen) and is_healthy(setup, view, current) {
    keeps_off_avoided(view, current, chosen.placement)
  }

  // If any placement works, the stages are in one with the least overload, or are sent to one. Only
  // being in time counts for more.
  claim every other: Placement {
    if is_at_home(setup, other) and view.estimate(setup, other) returns some(rival) {
      next = result?.placement else current
      view.estimate(setup, next) is some(reached)
        and (reached.overload_ms <= rival.overload_ms
          or is_in_time(setup, view, next) and not is_in_time(setup, view, other))
    }
  }

  // The stages are never left where every press is late, or sent there, if some placement keeps up
  // and is in time.
  claim every other: Placement {
    if is_at_home(setup, other)
        and view.estimate(setup, other) returns some(_)
        and is_in_time(setup, view, other) {
      is_in_time(setup, view, result?.placement else current)
    }
  }

  // If any placement is in time with idle time on every device, the stages are in one, or are sent
  // to one.
  claim every other: Placement {
    if is_at_home(setup, other)
        and view.estimate(setup, other) returns some(rival)
        and is_playable(setup, rival) {
      if result is some(chosen) {
        is_playable(setup, chosen.after)
      } else {
        view.estimate(setup, current) is some(kept) and is_playable(setup, kept)
      }
    }
  }

  // The stages are never left on a lossy link, or sent onto one, if there's a way round.
  claim every other: Placement {
    if is_at_home(setup, other)
        and view.estimate(setup, other) returns some(_)
        and goes_round(setup, view, other) {
      not view.uses_link(setup, result?.placement else current, :lossy)
    }
  }

  before = view.estimate(setup, current) else return rescue(setup, view, current, none)
  if (shortfall(setup, before) != no_shortfall or before.quality is :lossy)
      and rescue(setup, view, current, before) is some(found) {
    if shortfall(setup, found.after) < shortfall(setup, before)
        or is_way_round(setup, before, found.after) {
      return found
    }
  }

  improve(setup, view, current, before)
}

// The view to plan by. A device that keeps slowing down counts as slow between its slowdowns too,
// unless the stages would then be late or on a lossy link. It may be needed in that case, so it's
// only avoided as one on probation is.
pub fn outlook(setup: Setup, view: View, current: Placement) -> View {
  // Past slowness only counts if the stages are then in time and on no lossy link, or are sent
  // there.
  claim result.statuses == view.statuses or {
    next = plan(setup, result, current)?.placement else current
    result == view.at_worst()
      and is_in_time(setup, result, next)
      and not result.uses_link(setup, next, :lossy)
  }

  // It does count if there's a way round that would stand every device's worst.
  claim every other: Placement {
    if not view.unsteady_devices().is_empty()
        and is_at_home(setup, other)
        and view.at_worst().estimate(setup, other) returns some(_)
        and goes_round(setup, view.at_worst(), other) {
      result == view.at_worst()
    }
  }

  unsteady = view.unsteady_devices()
  if unsteady.is_empty() { return view }
  worst = view.at_worst()
  next = plan(setup, worst, current)?.placement else current
  if worst.estimate(setup, next) is some(estimate)
      and not estimate.loses_presses(setup)
      and estimate.quality is not :lossy {
    return worst
  }

  View { ..view, avoided: view.avoided + unsteady }
}

// What keeps the gamer from playing. Like the other records that placements are ranked by, it's
// compared a field at a time from the top, and less is better.
data Shortfall {
  loses_presses: Bool,  // the pad would discard every press, sooner or later
  overload_ms: Int,
  is_late: Bool,  // it would discard them from the start
}

Shortfall is Ordered

const no_shortfall = Shortfall { loses_presses: false, overload_ms: 0, is_late: false }

fn shortfall(setup: Setup, estimate: Estimate) -> Shortfall {
  Shortfall {
    loses_presses: estimate.loses_presses(setup),
    overload_ms: estimate.overload_ms,
    is_late: estimate.delay_ms > setup.timing.late_ms,
  }
}

fn is_better(setup: Setup, one: Estimate, other: Estimate) -> Bool {
  (shortfall(setup, one), one.delay_ms) < (shortfall(setup, other), other.delay_ms)
}

// Whether a move leaves a lossy link for a placement that has nothing wrong with it.
pub fn is_way_round(setup: Setup, before: Estimate, after: Estimate) -> Bool {
  before.quality is :lossy and after.quality is :sound and shortfall(setup, after) == no_shortfall
}

pub fn Plan.is_voluntary(self, setup: Setup) -> Bool {
  @before is some(before)
    and shortfall(setup, before) == no_shortfall
    and not is_way_round(setup, before, @after)
}

// The plan's placement works. If the current one does too, the plan brings presses in time, takes
// a way round a lossy link, or has a lower estimate.
pub spec fn is_justified(setup: Setup, view: View, current: Placement, chosen: Plan) -> Bool {
  chosen.before == view.estimate(setup, current)
    and view.estimate(setup, chosen.placement) == chosen.after
    and if chosen.before is some(before) {
      is_in_time(setup, view, chosen.placement) and not is_in_time(setup, view, current)
        or view.uses_link(setup, current, :lossy) and goes_round(setup, view, chosen.placement)
        or chosen.after.overload_ms < before.overload_ms
        or chosen.after.overload_ms == before.overload_ms
          and chosen.after.delay_ms < before.delay_ms
    }
}

// Presses get through in time, and go on doing so.
spec fn is_in_time(setup: Setup, view: View, placement: Placement) -> Bool {
  view.estimate(setup, placement) is some(estimate)
    and estimate.delay_ms <= setup.timing.late_ms
    and view.keeps_up(setup, placement)
}

spec fn is_playable(setup: Setup, estimate: Estimate) -> Bool {
  estimate.overload_ms <= 0 and estimate.delay_ms <= setup.timing.late_ms
}

// What README.md calls a way round.
spec fn goes_round(setup: Setup, view: View, placement: Placement) -> Bool {
  view.estimate(setup, placement) is some(estimate)
    and is_playable(setup, estimate)
    and view.uses_only_sound_links(setup, placement)
}

// Samples get through in time, every device has idle time, and there's no lossy link with a way
// round it. So any move is voluntary.
pub spec fn is_healthy(setup: Setup, view: View, placement: Placement) -> Bool {
  view.estimate(setup, placement) is some(estimate)
    and is_playable(setup, estimate)
    and if view.uses_link(setup, placement, :lossy) {
      every other: Placement {
        if is_at_home(setup, other) and view.estimate(setup, other) returns some(_) {
          not goes_round(setup, view, other)
        }
      }
    }
}

spec fn is_at_home(setup: Setup, placement: Placement) -> Bool {
  every host in placement { host < setup.layout.devices.size }
}

pub spec fn has_one_receiver(from: Placement, to: Placement) -> Bool {
  (to[0] == from[0] or to[1] == from[1] or to[0] == to[1])
    and (to[0] == from[0] or to[2] == from[2] or to[0] == to[2])
    and (to[1] == from[1] or to[2] == from[2] or to[1] == to[2])
}

pub spec fn keeps_off_avoided(view: View, from: Placement, to: Placement) -> Bool {
  every device in view.avoided {
    every i in 0..3 {
      if to[i] == device { from[i] == device }
    }
  }
}

// The best placement when all is well, or none if no placement works.
pub fn first_placement(setup: Setup) -> Placement? {
  // Nor do the stages start where every press is late, if some placement keeps up and is in time.
  claim every other: Placement {
    if is_at_home(setup, other)
        and View.all_well(setup).estimate(setup, other) returns some(_)
        and is_in_time(setup, View.all_well(setup), other) {
      result is some(first) and is_in_time(setup, View.all_well(setup), first)
    }
  }

  best_by(setup, View.all_well(setup), _ => no_upheaval)?.placement
}

// For a placement that's broken, overloaded, too slow or lossy. This may take several devices'
// moves. It prefers the fewest, so that each one that's made brings the devices closer to
// finishing. Off a lossy link it counts receivers instead, which saves a second move to a quicker
// placement. Keeping off avoided devices counts for more than either.
fn rescue(setup: Setup, view: View, current: Placement, before: Estimate?) -> Plan? {
  claim if result is some(chosen) {
    chosen.before == before and view.estimate(setup, chosen.placement) == chosen.after
  }

  claim every other: Placement {
    if is_at_home(setup, other) and view.estimate(setup, other) returns some(rival) {
      result is some(chosen) and drawbacks(setup, chosen.after) <= drawbacks(setup, rival)
    }
  }

  // It only sends a stage to an avoided device if no other placement would do as well.
  claim every other: Placement {
    if is_at_home(setup, other)
        and view.estimate(setup, other) returns some(rival)
        and keeps_off_avoided(view, current, other) {
      result is some(chosen)
        and (keeps_off_avoided(view, current, chosen.placement)
          or drawbacks(setup, chosen.after) < drawbacks(setup, rival))
    }
  }

  is_lossy = before?.quality == :lossy
  best = try best_by(setup, view, other => Upheaval {
    sends_to_avoided: sends_to_avoided(view, current, other),
    steps: if is_lossy { count_receivers(current, other) } else { count_moves(current, other) },
  })

  Plan { placement: best.placement, before, after: best.estimate }
}

// A stage that's already on such a device doesn't count, or it would be moved off for that alone.
fn sends_to_avoided(view: View, from: Placement, to: Placement) -> Bool {
  claim result != keeps_off_avoided(view, from, to)

  [0, 1, 2].any(i => from[i] != to[i] and view.avoided.has(to[i]))
}

fn count_receivers(from: Placement, to: Placement) -> Int {
  var receivers = List<DeviceId>()
  for i in 0..3 {
    if from[i] != to[i] { receivers.push_unique(to[i]) }
  }

  receivers.size
}

fn count_moves(from: Placement, to: Placement) -> Int {
  var moves = 0
  for i in 0..3 {
    if from[i] != to[i] { moves += 1 }
  }

  moves
}

// What's wrong with a placement itself.
data Drawbacks {
  shortfall: Shortfall,
  worst_link: Int,  // the position of its `Quality`
}

Drawbacks is Ordered

fn drawbacks(setup: Setup, estimate: Estimate) -> Drawbacks {
  Drawbacks { shortfall: shortfall(setup, estimate), worst_link: Int(estimate.quality) }
}

// What it takes to get to a placement.
data Upheaval {
  sends_to_avoided: Bool,
  steps: Int,  // the stages that move, or the devices that receive them
}

Upheaval is Ordered

const no_upheaval = Upheaval { sends_to_avoided: false, steps: 0 }

data Rank { drawbacks: Drawbacks, upheaval: Upheaval, delay_ms: Int }

Rank is Ordered

data Candidate { placement: Placement, estimate: Estimate, rank: Rank }

// Tries every placement, for the one with the least `Rank`.
fn best_by(setup: Setup, view: View, upheaval: fn(Placement) -> Upheaval) -> Candidate? {
  claim if result is some(best) { view.estimate(setup, best.placement) == best.estimate }
  claim every other: Placement {
    if is_at_home(setup, other) and view.estimate(setup, other) returns some(rival) {
      result is some(best)
        and (drawbacks(setup, best.estimate), upheaval(best.placement).sends_to_avoided)
          <= (drawbacks(setup, rival), upheaval(other).sends_to_avoided)
    }
  }

  count = setup.layout.devices.size
  var best: Candidate? = none
  for first in 0..count {
    for second in 0..count {
      for third in 0..count {
        invariant is_best_before(setup, view, (first, second, third), best, upheaval)

        placement: Placement = [first, second, third]
        estimate = view.estimate(setup, placement) else continue
        rank = Rank {
          drawbacks: drawbacks(setup, estimate),
          upheaval: upheaval(placement),
          delay_ms: estimate.delay_ms,
        }

        if best is some(leader) and leader.rank <= rank { continue }
        best = Candidate { placement, estimate, rank }
      }
    }
  }

  best
}

// No placement that's tried before `next` has lesser drawbacks than `best`. Nor does one with the
// same drawbacks keep off the avoided devices, if `best` doesn't.
spec fn is_best_before(
  setup: Setup,
  view: View,
  next: (Int, Int, Int),
  best: Candidate?,
  upheaval: fn(Placement) -> Upheaval,
) -> Bool {
  (if best is some(leader) {
    leader.rank.drawbacks == drawbacks(setup, leader.estimate)
      and leader.rank.upheaval == upheaval(leader.placement)
  })
    and every other: Placement {
      if is_at_home(setup, other)
          and (other[0], other[1], other[2]) < next
          and view.estimate(setup, other) returns some(rival) {
        best is some(leader)
          and (leader.rank.drawbacks, leader.rank.upheaval.sends_to_avoided)
            <= (drawbacks(setup, rival), upheaval(other).sends_to_avoided)
      }
    }
}

// The groups of stages that can move together. Moving just one often adds more hops than it saves.
const groups: List<List<Size>> = [[0], [1], [2], [0, 1], [1, 2], [0, 2], [0, 1, 2]]

// A voluntary move has only one receiver, which takes the whole group at once. So there's no stop
// on the way at which the delay would be worse.
fn improve(setup: Setup, view: View, current: Placement, before: Estimate) -> Plan? {
  claim if result is some(chosen) { has_one_receiver(current, chosen.placement) }
  claim if result is some(chosen) { keeps_off_avoided(view, current, chosen.placement) }
  claim if result is some(chosen) {
    chosen.before == before
      and view.estimate(setup, chosen.placement) == chosen.after
      and is_better(setup, chosen.after, before)
      and if view.uses_link(setup, chosen.placement, :lossy) {
        view.uses_link(setup, current, :lossy)
      }
  }

  var best = current, after = before
  for group in groups {
    for receiver in 0..setup.layout.devices.size {
      placement = with_group_on(current, group, receiver)
      if placement == current { continue }
      if view.estimate(setup, placement) is some(estimate)
          and is_better(setup, estimate, after)
          and not view.adds_unsound_link(setup, current, placement)
          and not sends_to_avoided(view, current, placement) {
        best = placement
        after = estimate
      }
    }
  }

  if is_better(setup, after, before) { Plan { placement: best, before, after } } else { none }
}

fn with_group_on(current: Placement, group: [Size], receiver: DeviceId) -> Placement {
  claim every i in 0..3 { result[i] == current[i] or result[i] == receiver }

  var placement = current
  for stage in group { placement[stage] = receiver }
  placement
}
