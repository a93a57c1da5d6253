// The rule for a host that comes back, with standby.
//
// A host *forgets* if it restarts, is cut off until it loses track of the samples, or drops a
// backlog. It then runs its stages without their holds. But another device may have resumed those
// stages meanwhile, and what the host sends would end the holds that were saved. So:
// 1. The host says in all its messages when it forgot, until it knows where the stages are.
// 2. While it does, the others ignore its frames and its copies, if its stages may be resumed.
// 3. If it hears that only some of its stages were resumed, it resumes the rest itself.
part of gossip

// When a stage was resumed, which device lost it, and the copies that its new host had then.
pub data Resumption { at: Time, from: DeviceId, spares: Spares }

pub type Comebacks {
  is_replaceable: Bool,  // whether another device could ever resume this one's stages
  news_ms: Int,          // the longest that news can take to get here, if none is lost
  left_at: List<Time?>,  // for each device, the date of its last report before a long gap

  // Every packet carries these two.
  pub readonly forgot_at: Time? = none,                 // until this knows where the stages are
  pub readonly resumption: Frozen<Resumption>? = none,  // the latest that this knows of
}

fn Comebacks.new(id: DeviceId, setup: Setup, policy: Policy) -> Comebacks {
  // No rescue is made while the sensors or the console are dead.
  is_needed = id == setup.layout.sensors or id == setup.layout.console
  count = setup.layout.devices.size
  Comebacks {
    is_replaceable: setup.has_standby and policy is :adaptive and not is_needed,
    news_ms: (count - 1) * (setup.layout.slowest_link_ms() + setup.timing.heartbeat_ms),
    left_at: List.filled(count, none),
  }
}

// 1. The host's part.

pub fn Gossip.note_forgetting(edit self, now: Time) {
  if @comebacks.is_replaceable { @comebacks.forgot_at = now }
}

// A host knows where the stages are once it has heard of every move that could have been made
// before the others heard that it was back.
pub fn Gossip.review_comeback(edit self, now: Time) {
  forgot_at = @comebacks.forgot_at else return
  known_back_at = forgot_at + max(@timing.suspect_ms, @comebacks.news_ms)
  if @has_heard_of_moves_before(known_back_at, now) { @comebacks.forgot_at = none }
}

// Each device has either reported since `time`, or is taken for dead and has had time to be heard.
fn Gossip.has_heard_of_moves_before(self, time: Time, now: Time) -> Bool {
  for device, report in @reports {
    is_awaited = now < time + @comebacks.news_ms or @is_alive(device, now)
    if report.made_at < time and is_awaited { return false }
  }

  true
}

// A device that takes a stage is its rightful host, so it mustn't be ignored any longer.
pub fn Gossip.note_taking(edit self, resumed_from: DeviceId?, now: Time) {
  @comebacks.forgot_at = none
  if resumed_from is some(from) {
    @comebacks.resumption = Frozen.of(Resumption { at: now, from, spares: @spares })
  }
}

// 2. The others' part.

// A device's first report after an absence mustn't hide that absence.
fn Gossip.note_any_absence(edit self, device: DeviceId, newer: Report) {
  last_at = @reports[device].made_at
  if newer.made_at - last_at > @timing.suspect_ms { @comebacks.left_at[device] = last_at }
}

// Frames for no stage are for the pad.
pub fn Gossip.ignores_frames(
  self,
  sender: DeviceId,
  for_stage: Stage?,
  forgot_at: Time?,
  sent_at: Time,
) -> Bool {
  back_at = forgot_at else return false
  has_lost_stage = Stage.all.any(source => source.next() == for_stage and @host(source) != sender)
  is_known_resumed = has_lost_stage and @comebacks.resumption is not none
  is_known_resumed or @may_be_resumed_elsewhere(sender, back_at, sent_at)
}

// This goes for both the snapshots and the spares in the device's latest report.
fn Gossip.ignores_copies(self, device: DeviceId) -> Bool {
  @reports[device].forgot_at is some(back_at)
    and @may_be_resumed_elsewhere(device, back_at, @reports[device].made_at)
}

// What a host sends can outrun the news that its stages were resumed, so this goes by how long it
// was away. It left after its latest report, or after an earlier one if it has reported since.
fn Gossip.may_be_resumed_elsewhere(self, host: DeviceId, back_at: Time, sent_at: Time) -> Bool {
  latest = @reports[host].made_at
  [latest, @comebacks.left_at[host] else latest].any(left_at => {
    suspected_at = left_at + @timing.suspect_ms
    was_away_long_enough = back_at > suspected_at
    may_have_hold_to_save = sent_at < suspected_at + @timing.silence_ms
    was_away_long_enough and may_have_hold_to_save
  })
}

// 3. Joining a resume.

// Returns the copies that this device has to resume its own stages from, if any. They're the ones
// that the other stages went on from, so that all have the same holds.
pub fn Gossip.hear_of_resumption(edit self, news: Frozen<Resumption>, now: Time) -> Spares? {
  if @comebacks.resumption is some(known) and known.at >= news.at { return none }
  @comebacks.resumption = news
  is_recent = now - news.at < @timing.silence_ms
  if not (is_recent and news.from == @id and @comebacks.forgot_at is not none) { return none }
  @comebacks.forgot_at = none
  news.spares
}
