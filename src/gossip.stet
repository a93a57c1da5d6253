// What one device has heard of the others. A heartbeat carries its sender's news of every living
// device, so news crosses devices that have no link, and the next one makes up for a lost one.
import ./estimates { Placement, Status, View }
import ./home { Setup, Slowdown }
import ./layout { DeviceId }
import ./signals { Time }
import ./stages { Stage, Worker }

// Which device runs a stage, and when it took or renewed it. The latest wins. If two take it at
// once, all devices settle on the same one, and until then both run it, which does no harm.
pub data Tenure { dated: Time, host: DeviceId }

Tenure is Ordered

fn first_tenure(host: DeviceId) -> Tenure { Tenure { dated: 0, host } }

// A copy of a running stage, for the device that's about to take it.
pub data Snapshot { stage: Stage, worker: Worker }

// Only the device that a report describes ever writes one.
data Report {
  made_at: Time,
  status: Frozen<Status>,
  snapshots: List<Snapshot> = [],
  late_sample: Time? = none,  // the console's latest, if it asks for backlogs to be dropped
}

pub type Heartbeat { reports: List<Frozen<Report>?>, tenures: [Tenure; 3] }

pub type Gossip {
  pub readonly id: DeviceId,
  suspect_ms: Int,
  reports: List<Frozen<Report>>,
  tenures: [Tenure; 3],
  updated_at: List<Time>,  // when each device's report last changed
  heard_at: List<Time>,    // when a message last came straight from each device
}

// A device starts out assuming that the others are well, so that it suspects nobody before they've
// had time to be heard. But it only assumes that its links work when the whole home starts, at 0.
// After a restart, that guess could draw the stages away from a route that does work.
pub fn Gossip.new(id: DeviceId, setup: Setup, first: Placement, now: Time) -> Gossip {
  count = setup.layout.devices.size
  assumed = Frozen.of(Report { made_at: -1, status: Frozen.of(Status.well(count)) })
  Gossip {
    id,
    suspect_ms: setup.timing.suspect_ms,
    reports: List.filled(count, assumed),
    tenures: [first_tenure(first[0]), first_tenure(first[1]), first_tenure(first[2])],
    updated_at: List.filled(count, now),
    heard_at: List.filled(count, 0),
  }
}

pub fn Gossip.hear_from(edit self, sender: DeviceId, now: Time) { @heard_at[sender] = now }

pub fn Gossip.merge(edit self, heartbeat: Heartbeat, now: Time) {
  // A stage only changes hands on the word of a later tenure.
  claim every i in 0..3 {
    @tenures[i]
      == if heartbeat.tenures[i] > (old @tenures)[i] {
        heartbeat.tenures[i]
      } else {
        (old @tenures)[i]
      }
  }

  for device, news in heartbeat.reports {
    if news is some(report) and report.made_at > @reports[device].made_at {
      @reports[device] = report
      @updated_at[device] = now
    }
  }

  for i, tenure in heartbeat.tenures {
    if tenure > @tenures[i] { @tenures[i] = tenure }
  }
}

fn Gossip.is_recent(self, time: Time, now: Time) -> Bool { now - time < @suspect_ms }

// Replaces this device's own report with a new one, which has no snapshots.
pub fn Gossip.report(edit self, slowdown: Slowdown, now: Time) {
  status = Status { slowdown, hears: @heard_at.map(time => @is_recent(time, now)) }
  @reports[@id] = Frozen.of(Report { made_at: now, status: Frozen.of(status) })
  @updated_at[@id] = now
}

pub fn Gossip.offer(edit self, take snapshot: Snapshot) {
  @reports[@id].edit_value(report => report.snapshots.push(snapshot))
}

// The copy of a stage in its host's latest report.
pub fn Gossip.offered(self, stage: Stage) -> Worker? {
  claim if result is some(worker) {
    any snapshot in @reports[@tenures[Int(stage)].host].snapshots {
      snapshot.stage == stage and snapshot.worker == worker
    }
  }

  @reports[@host(stage)].snapshots.first_where(snapshot => snapshot.stage == stage)?.worker
}

pub fn Gossip.complain(edit self, late_sample: Time) {
  @reports[@id].edit_value(report => report.late_sample = late_sample)
}

pub fn Gossip.complaint(self, device: DeviceId) -> Time? { @reports[device].late_sample }

pub fn Gossip.become_host(edit self, stage: Stage, now: Time) {
  edit tenure = @tenures[Int(stage)]
  tenure = Tenure { dated: max(now, tenure.dated + 1), host: @id }
}

// A device that has gone quiet may have taken a stage unheard, and mustn't displace the running one
// when it comes back. It stops taking stages once it suspects the others in turn, so a tenure
// that's dated well after that outlasts it. Renewing to `now` each time would cancel every ordinary
// move.
pub fn Gossip.renew_tenures(edit self, now: Time) {
  claim @placement() == old @placement()

  lapses = @updated_at.map(time => time + 2 * @suspect_ms)
  latest = lapses.filter(time => time <= now).max() else return
  for i in 0..3 {
    edit tenure = @tenures[i]
    if tenure.host == @id { tenure.dated = max(tenure.dated, latest) }
  }
}

// Each device's latest report, or none if it's taken for dead.
fn Gossip.living_reports(self, now: Time) -> List<Frozen<Report>?> {
  List.filled_by(@reports.size, device => if @is_recent(@updated_at[device], now) {
    @reports[device]
  } else {
    none
  })
}

// A dead device's last report is left out, or it would be a sign of life to whoever had missed it.
pub fn Gossip.heartbeat(self, now: Time) -> Heartbeat {
  Heartbeat { reports: @living_reports(now), tenures: @tenures }
}

pub fn Gossip.host(self, stage: Stage) -> DeviceId { @tenures[Int(stage)].host }

pub fn Gossip.placement(self) -> Placement {
  [@host(:smoothing), @host(:recognition), @host(:mapping)]
}

pub fn Gossip.view(self, now: Time) -> View {
  View { statuses: @living_reports(now).map(report => report?.status) }
}
