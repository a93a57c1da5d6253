import ./estimates { Status }
import ./fixtures { chair, pi, sample_setup, tablet, tv }

type Few = Int where 1 <= it <= 5

// The chair can run every stage by itself, and so can the tablet and the pi, which are quicker.
fn setup_with_rivals() -> Setup {
  var setup = sample_setup()
  setup.profile.sample_ms = 30
  setup.layout.console = chair
  setup.layout.devices[chair].recognition_ms = 12
  setup.layout.devices[chair].mapping_ms = 3
  setup
}

// Each stretch has the speeds of the tablet and the pi, and lasts for some heartbeats.
test "a voluntary move is made just when that very move has been called for long enough" (
  stretches: List<(Few, Few, Few)>,
) {
  setup = Frozen.of(setup_with_rivals())
  first: Placement = [chair; 3]
  var node = Node.boot(pi, setup, first, :adaptive, 0)
  var host = Gossip.new(chair, setup, first, :adaptive, 0)
  host.report(slowdown: 1, past_slowdown: 1, now: 0)
  for stage in Stage.all {
    host.offer(Snapshot { stage, worker: node.new_worker(stage) })
  }

  node.gossip.merge(host.heartbeat(0), 0)

  var view = View.all_well(setup), calls = List<Placement?>()
  for (tablet_times, pi_times, beats) in stretches {
    view.statuses[tablet] = Frozen.of(Status { ..Status.well(4), slowdown: tablet_times })
    view.statuses[pi] = Frozen.of(Status { ..Status.well(4), slowdown: pi_times })
    call = plan(setup, view, first)?.placement
    for _ in 0..beats {
      node.review_placement(view, calls.size * setup.timing.heartbeat_ms)
      calls.push(call)

      // The 40 ms that it takes to settle span three heartbeats.
      is_due = call is some(placement) and placement.has(pi) and calls.last_items(3) == [call; 3]
      expect node.moves.is_empty() != is_due
      if is_due { return }
    }
  }
}

test "a rescue isn't put off by a plan that keeps changing" {
  setup = Frozen.of(sample_setup())
  var node = Node.boot(pi, setup, [tablet; 3], :adaptive, 0), view = View.all_well(setup)
  view.statuses[tablet] = none
  var witness = Status.well(4)
  for device in [chair, tablet, tv] { witness.links[device].contact = :lost }
  view.statuses[tv] = Frozen.of(witness)

  // At half speed the pi has to share the stages.
  for (now, slowdown) in [(0, 1), (20, 2), (40, 1)] {
    expect node.moves.is_empty()
    view.statuses[pi] = Frozen.of(Status { ..Status.well(4), slowdown })
    node.review_placement(view, now)
  }

  expect node.gossip.placement() == [pi; 3]
}

test "a press from a host that has lost its stage is still made, unless that host has forgotten" {
  has_forgotten = each(false, true)
  var console = Node.boot(tv, Frozen.of(sample_setup()), [pi; 3], :adaptive, 0)
  var window = Window.new(1)
  window.add(Frame { at: 1000, signal: :controls([1000, none, none, none]) })
  packet = Packet {
    stamp: Stamp { sent_at: 1010, number: 1, has_frames: true },
    resumption: Frozen.of(Resumption { at: 1000, from: tablet, spares: [none, none, none] }),
    forgot_at: if has_forgotten { 1001 } else { none },
    message: :frames(none, window),
  }

  console.receive(tablet, packet, 1013)
  expect console.pad?.is_any_button_down() != has_forgotten
}
