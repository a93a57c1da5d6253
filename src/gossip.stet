// What one device has heard of the others. A heartbeat carries its sender's news of every living
// device, so news crosses devices that have no link, and the next one makes up for a lost one.
part comeback

import ./estimates { Placement, Status, View }
import ./home { Setup, Slowdown, Timing }
import ./backlog { Complaint }
import ./layout { DeviceId }
import ./planning { Policy }
import ./probation { Standing }
import ./reception { Reception, Stamp, no_link, patience_ms }
import ./signals { Time }
import ./stages { Stage, Worker }

// Which device runs a stage, and when it took or renewed it. The latest wins. If two take it at
// once, all devices settle on the same one, and until then both run it, which does no harm.
pub data Tenure { dated: Time, host: DeviceId }

Tenure is Ordered

fn first_tenure(host: DeviceId) -> Tenure { Tenure { dated: 0, host } }

// A copy of a running stage, for the device that's about to take it.
pub data Snapshot { stage: Stage, worker: Worker }

// With standby, a copy of each stage for whoever takes it if its host dies. They're kept apart from
// the snapshots, since a move from a living host has to wait until that host offers one.
pub type Spares = [Frozen<Worker>?; 3]

// Only the device that a report describes ever writes one, though a neighbor may vouch for it.
data Report {
  made_at: Time,
  vouched_at: Time = 0,
  status: Frozen<Status>,
  snapshots: List<Snapshot> = [],
  spares: Spares = [none, none, none],
  forgot_at: Time? = none,            // as in Comebacks
  complaint: Complaint? = none,       // the console's, if it asks for backlogs to be dropped
  on_probation: List<DeviceId> = [],  // only in the console's
}

fn Report.is_newer_than(self, other: Report) -> Bool {
  (@made_at, @vouched_at) > (other.made_at, other.vouched_at)
}

pub type Heartbeat { reports: List<Frozen<Report>?>, tenures: [Tenure; 3] }

pub type Gossip {
  pub readonly id: DeviceId,
  console: DeviceId,
  timing: Timing,
  reports: List<Frozen<Report>>,
  tenures: [Tenure; 3],
  updated_at: List<Time>,               // when each device's report last changed
  timeouts: List<Int>,                  // how long after that each is taken for dead
  receptions: List<Reception?>,         // none where there's no link
  standings: List<Standing>,            // which only the console keeps up
  spares: Spares = [none, none, none],  // the latest that any device has reported
  pub readonly comebacks: Comebacks,
}

// A device starts out assuming that the others are well, so that it suspects nobody before they've
// had time to be heard.
pub fn Gossip.new(
  id: DeviceId,
  setup: Setup,
  first: Placement,
  policy: Policy,
  now: Time,
) -> Gossip {
  count = setup.layout.devices.size
  assumed = Frozen.of(Report { made_at: -1, status: Frozen.of(Status.well(count)) })
  Gossip {
    id,
    console: setup.layout.console,
    timing: setup.timing,
    reports: List.filled(count, assumed),
    tenures: [first_tenure(first[0]), first_tenure(first[1]), first_tenure(first[2])],
    updated_at: List.filled(count, now),
    timeouts: List.filled(count, setup.timing.suspect_ms),
    receptions: setup.layout.links[id].map(
      slot => slot.map(link => Reception.new(link, setup.timing, now))
    ),
    standings: List.filled(count, :trusted),
    comebacks: Comebacks.new(id, setup, policy),
  }
}

pub fn Gossip.hear_from(edit self, sender: DeviceId, stamp: Stamp, now: Time) {
  edit reception = @receptions[sender] else panic("messages only come over links")
  reception.hear(stamp, now)

  // While a link loses a device's heartbeats, its frames show that it lives and is worth waiting
  // for. Otherwise its stages would be restarted before the link was found to be lossy.
  is_overdue =
    now - @updated_at[sender] > 2 * @timing.heartbeat_ms or @reports[sender].vouched_at > 0
  if is_overdue and now < @lapse(sender) {
    @reports[sender].edit_value(report => report.vouched_at = now)
    @updated_at[sender] = now
  }
}

pub fn Gossip.merge(edit self, heartbeat: Heartbeat, now: Time) {
  // A stage only changes hands on the word of a later tenure.
  claim every i in 0..3 {
    @tenures[i]
      == if heartbeat.tenures[i] > (old @tenures)[i] {
        heartbeat.tenures[i]
      } else {
        (old @tenures)[i]
      }
  }

  for device, news in heartbeat.reports {
    if news is some(report) and report.is_newer_than(@reports[device]) {
      @note_any_absence(device, report)
      @reports[device] = report
      @updated_at[device] = now
      if not @ignores_copies(device) { keep_latest(edit @spares, report.spares) }
    }
  }

  for i, tenure in heartbeat.tenures {
    if tenure > @tenures[i] { @tenures[i] = tenure }
  }
}

// The latest copy is the one that has got furthest. A host that was cut off reports an old one.
fn keep_latest(edit kept: Spares, heard: Spares) {
  claim every i in 0..3 {
    (kept[i] == (old kept)[i] or kept[i] == heard[i])
      and is_as_far(kept[i], (old kept)[i])
      and is_as_far(kept[i], heard[i])
  }

  for i in 0..3 {
    spare = heard[i] else continue
    if not (kept[i] is some(other) and other.expected > spare.expected) { kept[i] = spare }
  }
}

spec fn is_as_far(one: Frozen<Worker>?, other: Frozen<Worker>?) -> Bool {
  if other is some(rival) { one is some(spare) and spare.expected >= rival.expected }
}

fn Gossip.is_alive(self, device: DeviceId, now: Time) -> Bool {
  now - @updated_at[device] < @timeouts[device]
}

// Replaces this device's own report with a new one, which has no copies of stages.
pub fn Gossip.report(edit self, slowdown: Slowdown, past_slowdown: Slowdown, now: Time) {
  for edit slot in @receptions {
    if edit slot is some(reception) { reception.count_messages(now) }
  }

  links = @receptions.map(reception => reception?.state(now) else no_link)
  status = Status { slowdown, past_slowdown, links }
  @reports[@id] =
    Frozen.of(Report { made_at: now, status: Frozen.of(status), forgot_at: @comebacks.forgot_at })
  @updated_at[@id] = now
  @set_timeouts(now)
}

// Only for devices that could time out by the next heartbeat. Giving longer to one that already has
// would bring it back to life.
fn Gossip.set_timeouts(edit self, now: Time) {
  for device in 0..@timeouts.size {
    is_due = now + @timing.heartbeat_ms - @updated_at[device] >= @timing.suspect_ms
    if is_due and @is_alive(device, now) { @timeouts[device] = @timeout_ms(device) }
  }
}

// Lossy links mustn't make a living device pass for dead.
fn Gossip.timeout_ms(self, device: DeviceId) -> Int {
  reached = @reached_without_loss()
  if not reached.has(device) { return max(@timing.suspect_ms, patience_ms(@timing)) }

  // A report that does get over one can be far ahead of those that take a slower, sound way.
  statuses = reached.map(id => @reports[id].status)
  is_uneven = statuses.any(status => status.hears_lossy_link())
  is_heard = statuses.any(
    status => status.links[device].is_working and status.links[device].quality is not :lossy
  )
  if is_uneven and is_heard { 2 * @timing.suspect_ms } else { @timing.suspect_ms }
}

// The devices whose news doesn't have to cross a lossy link to get here.
fn Gossip.reached_without_loss(self) -> List<DeviceId> {
  var reached: List<DeviceId> = [@id], next = 0
  while reached.get(next) is some(one) {
    for other, link in @reports[one].status.links {
      if link.quality is not :lossy and @reports[other].status.links[one].quality is not :lossy {
        reached.push_unique(other)
      }
    }

    next += 1
  }

  reached
}

pub fn Gossip.offer(edit self, take snapshot: Snapshot) {
  @reports[@id].edit_value(report => report.snapshots.push(snapshot))
}

// The copy of a stage in its host's latest report.
pub fn Gossip.offered(self, stage: Stage) -> Worker? {
  claim if result is some(worker) {
    any snapshot in @reports[@tenures[Int(stage)].host].snapshots {
      snapshot.stage == stage and snapshot.worker == worker
    }
  }

  if @ignores_copies(@host(stage)) { return none }
  @reports[@host(stage)].snapshots.first_where(snapshot => snapshot.stage == stage)?.worker
}

pub fn Gossip.share_spare(edit self, stage: Stage, take worker: Worker) {
  spare = Frozen.of(worker)
  @reports[@id].edit_value(report => report.spares[Int(stage)] = spare)
  keep_latest(edit @spares, @reports[@id].spares)
}

// The latest copy of a stage, unless it's too far behind to resume from.
pub fn Gossip.spare(self, stage: Stage, now: Time) -> Worker? {
  claim match @spares[Int(stage)] {
    some(kept) if kept.expected + @timing.resend_ms >= now =>
      result is some(worker) and worker == kept
    else => result is none
  }

  spare = try @spares[Int(stage)]
  if now - spare.expected > @timing.resend_ms { return none }
  spare
}

pub fn Gossip.complain(edit self, complaint: Complaint) {
  @reports[@id].edit_value(report => report.complaint = complaint)
}

pub fn Gossip.complaint(self, device: DeviceId) -> Complaint? { @reports[device].complaint }

// Only the console judges, and the others take its word, so that all make the same plan. A device
// is listed while it's dead too, so that news of its return can't come before its probation.
pub fn Gossip.review_probation(edit self, now: Time) {
  if @id != @console or @timing.probation_ms == 0 { return }
  for device in 0..@standings.size {
    heard_at: Time? = if @is_alive(device, now) { @updated_at[device] } else { none }
    @standings[device] = @standings[device].next(heard_at, @timing.probation_ms, now)
    if @standings[device] is not :trusted {
      @reports[@id].edit_value(report => report.on_probation.push(device))
    }
  }
}

pub fn Gossip.become_host(edit self, stage: Stage, now: Time) {
  edit tenure = @tenures[Int(stage)]
  tenure = Tenure { dated: max(now, tenure.dated + 1), host: @id }
}

// By this time a device has been taken for dead for a while, unless there's news of it.
fn Gossip.lapse(self, device: DeviceId) -> Time {
  @updated_at[device] + @timeouts[device] + @timing.suspect_ms
}

// A device that has gone quiet may have taken a stage unheard, and mustn't displace the running one
// when it comes back. It stops taking stages once it suspects the others in turn, so a tenure
// that's dated well after that outlasts it. Renewing to `now` each time would cancel every ordinary
// move.
pub fn Gossip.renew_tenures(edit self, now: Time) {
  claim @placement() == old @placement()

  lapses = List.filled_by(@reports.size, device => @lapse(device))
  latest = lapses.filter(time => time <= now).max() else return
  for i in 0..3 {
    edit tenure = @tenures[i]
    if tenure.host == @id { tenure.dated = max(tenure.dated, latest) }
  }
}

// Each device's latest report, or none if it's taken for dead.
fn Gossip.living_reports(self, now: Time) -> List<Frozen<Report>?> {
  List.filled_by(@reports.size, device => if @is_alive(device, now) {
    @reports[device]
  } else {
    none
  })
}

// A dead device's last report is left out, or it would be a sign of life to whoever had missed it.
pub fn Gossip.heartbeat(self, now: Time) -> Heartbeat {
  Heartbeat { reports: @living_reports(now), tenures: @tenures }
}

pub fn Gossip.host(self, stage: Stage) -> DeviceId { @tenures[Int(stage)].host }

// When any stage was last taken or renewed.
pub fn Gossip.last_taken_at(self) -> Time {
  max(@tenures[0].dated, max(@tenures[1].dated, @tenures[2].dated))
}

pub fn Gossip.placement(self) -> Placement {
  [@host(:smoothing), @host(:recognition), @host(:mapping)]
}

pub fn Gossip.view(self, now: Time) -> View {
  View {
    statuses: @living_reports(now).map(report => report?.status),
    avoided: @reports[@console].on_probation,
  }
}
