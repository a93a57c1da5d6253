import random
import ./layout { Percent }

const quick = Link { delay_ms: 4 }

// A link with nothing but heartbeats on it, which gives the least to go by.
type Idle { reception: Reception, link: Link, rng: random.Rng, now: Time = 0, number: Int = 0 }

fn Idle.new(seed: Int, link: Link = quick, timing: Timing = Timing {}) -> Idle {
  Idle { reception: Reception.new(link, timing, 0), link, rng: random.new(seed) }
}

// Returns the quality at each heartbeat.
fn Idle.lose(edit self, percent: Percent, length_ms: Int) -> List<Quality> {
  beat_ms = @reception.timing.heartbeat_ms
  var qualities = List<Quality>(), in_flight = List<(Time, Stamp)>()
  for _ in 0..length_ms / beat_ms {
    @number += 1
    if @rng.below(100) >= percent {
      due_at = @now + @link.delay_ms + @rng.between(0, @link.jitter_ms)
      in_flight.push((due_at, Stamp { sent_at: @now, number: @number, has_frames: false }))
    }

    @now += beat_ms
    for (due_at, stamp) in in_flight {
      if due_at <= @now { @reception.hear(stamp, @now) }
    }

    in_flight.retain(((due_at, _)) => due_at > @now)
    @reception.count_messages(@now)
    qualities.push(@reception.quality(@now))
  }

  qualities
}

test "a link that loses a fifth is sound, however its messages overtake each other" {
  var idle = Idle.new(each(0..10), Link { delay_ms: 4, jitter_ms: each(0, 1000) })
  expect idle.lose(20, 300_000).all(quality => quality is :sound)
}

test "a lossy link is known in 3 s, stays so, and is sound within 5 s of the loss ending" {
  var idle = Idle.new(each(0..40))
  percent = each(75, 90, 100)
  _ = idle.lose(percent, 3000)
  expect idle.lose(percent, 60_000).all(quality => quality is :lossy)
  expect idle.lose(20, 5000).last() == :sound
}

test "slower heartbeats don't put off trusting a link again" {
  heartbeat_ms = each(5, 50, 100, 300)
  var idle = Idle.new(1, timing: Timing { heartbeat_ms, suspect_ms: 6 * heartbeat_ms })
  expect idle.lose(90, 30_000).last() == :lossy
  expect idle.lose(0, 3000).last() == :sound
}

test "one outage makes a link doubtful for a second, but not lossy" {
  var idle = Idle.new(1)
  _ = idle.lose(100, each(200, 60_000))
  expect idle.lose(0, 1000) == List.filled(49, Quality.doubtful) + [:sound]
}

test "a sender that restarts its numbers hasn't lost anything" {
  var idle = Idle.new(1)
  _ = idle.lose(0, 1000)
  idle.number = 0
  expect idle.lose(0, 1000).all(quality => quality is :sound)
  expect idle.lose(75, 3000).last() == :lossy
}

test "a restarted device doubts its links, and counts none as working until it's heard" {
  reception = Reception.new(quick, Timing {}, 5000)
  expect reception.quality(5000) == :doubtful and not reception.is_working(5000)
}

test "a lossy link is only taken for cut after 2 s" {
  (percent, quiet_ms) = each((0, 120), (80, 2000))
  var idle = Idle.new(1)
  _ = idle.lose(percent, 3000)
  end = idle.reception.worked_at + quiet_ms
  expect idle.reception.is_working(end - 1) and not idle.reception.is_working(end)
}

test "a message that was held up shows that its link works, but not that its sender still lives" {
  var reception = Reception.new(Link { delay_ms: 4, jitter_ms: 200 }, Timing {}, 0)
  reception.hear(Stamp { sent_at: 1000, number: 1, has_frames: true }, 1200)
  expect reception.state(1224) == LinkState { is_working: true, quality: :sound, contact: :lost }
}

test "a heartbeat after lost frames shows that its sender lives, but not that its link works" {
  var reception = Reception.new(quick, Timing {}, 0)
  reception.hear(Stamp { sent_at: 1000, number: 1, has_frames: true }, 1004)
  reception.hear(Stamp { sent_at: 1120, number: 19, has_frames: false }, 1124)
  expect reception.state(1124) == LinkState { is_working: false, quality: :sound, contact: :steady }
}
