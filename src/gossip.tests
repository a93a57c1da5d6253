import ./fixtures { chair, pi, sample_setup, tablet, tv }
import ./signals { Levels }
import ./stages { Frame, Window }

fn started(id: DeviceId) -> Gossip { Gossip.new(id, sample_setup(), [tablet; 3], :adaptive, 0) }

fn Gossip.report_full_speed(edit self, now: Time) { @report(slowdown: 1, past_slowdown: 1, now) }

fn Gossip.listen_to(edit self, other: Gossip, now: Time) { @merge(other.heartbeat(now), now) }

test "a report and its snapshots reach a device with no link to their source" {
  var source = started(tablet), relay = started(chair), far = started(pi)
  source.report(slowdown: 7, past_slowdown: 1, now: 10)
  source.offer(Snapshot {
    stage: :mapping,
    worker: Worker.new(:mapping, sample_setup().profile, 5),
  })

  relay.listen_to(source, 13)
  far.listen_to(relay, 24)
  expect far.view(24).statuses[tablet]?.slowdown == 7
  expect far.offered(:mapping) is not none and far.offered(:smoothing) is none

  source.report_full_speed(30)
  far.listen_to(source, 33)
  far.listen_to(relay, 34)  // This is older, so it changes nothing.
  expect far.view(34).statuses[tablet]?.slowdown == 1 and far.offered(:mapping) is none
}

test "a quiet device is taken for dead, however often its last report is repeated" {
  var source = started(tablet), listener = started(tv)
  source.report_full_speed(10)
  listener.listen_to(source, 20)
  listener.merge(source.heartbeat(100), 100)
  expect listener.view(139).is_alive(tablet) and not listener.view(140).is_alive(tablet)
}

test "a report says which devices are heard directly" {
  var gossip = started(tv)
  gossip.hear_from(pi, Stamp { sent_at: 96, number: 1, has_frames: false }, 100)
  gossip.report_full_speed(200)
  expect gossip.view(200).statuses[tv] is some(status)
    and status.links.map(link => link.is_working) == [false, false, true, false]
}

test "two devices that take a stage at once come to agree, and a later taker wins" {
  var one = started(chair), other = started(pi)
  one.become_host(:smoothing, 1)
  other.become_host(:smoothing, 1)
  earlier = one
  one.listen_to(other, 5)
  other.listen_to(earlier, 5)
  expect one.placement() == [pi, tablet, tablet] and other.placement() == one.placement()

  one.become_host(:smoothing, 6)
  other.listen_to(one, 9)
  expect other.host(:smoothing) == chair
}

test "a renewed tenure outlasts what a quiet device took, but not what one takes afterward" {
  (taken_at, host) = each((239, tablet), (241, chair))
  var running = started(tablet), taker = started(chair)
  running.report_full_speed(1000)
  running.renew_tenures(1000)
  taker.become_host(:mapping, taken_at)
  running.listen_to(taker, 1005)
  expect running.placement() == [tablet, tablet, host]
}

type Id = Int where 0 <= it < 4

// Devices report at every step unless they're silent, and some pass on what they know.
test "no device passes for alive on the word of one that takes it for dead" (
  steps: List<([Bool; 4], Id, Id)>,
) {
  var devices = List.filled_by(4, id => started(id))
  for i, (silences, from, to) in steps {
    now = 100 * (i + 1)
    for id in 0..4 {
      if not silences[id] or id == from { devices[id].report_full_speed(now) }
    }

    sender = devices[from].view(now)
    before = devices[to].view(now)
    devices[to].listen_to(devices[from], now)
    for id in 0..4 {
      if devices[to].view(now).is_alive(id) { expect before.is_alive(id) or sender.is_alive(id) }
    }
  }
}

fn smoother_after(sample: Time) -> Worker {
  var worker = Worker.new(:smoothing, sample_setup().profile, 1), window = Window.new(1)
  window.add(Frame { at: sample, signal: :levels(Levels {}) })
  worker.receive(window)
  _ = worker.work()
  worker
}

test "the spare is the copy that has got furthest, until it's more than resend_ms behind" {
  var listener = started(tv)
  for (id, sample, now) in [(tablet, 80, 100), (pi, 190, 200), (tablet, 90, 300)] {
    var source = started(id)
    source.report_full_speed(now)
    source.share_spare(:smoothing, smoother_after(sample))
    listener.listen_to(source, now)
  }

  expect listener.spare(:smoothing, 700) == smoother_after(190)
  expect listener.spare(:smoothing, 701) is none and listener.spare(:mapping, 300) is none
  expect listener.offered(:smoothing) is none
}
