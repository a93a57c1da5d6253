# handover

A gamer plays with a breath switch and a head tracker. Their signals pass through three stages,
*smoothing*, *recognition* and *mapping*, on small computers around the home. This program simulates
those computers as they choose where each stage runs, hand stages over when one of them struggles,
and restart or resume the stages of one that dies. It then compares the presses that were intended with
those that were delivered.

    stet build -o tmp/handover
    tmp/handover examples/home.json examples/play.csv
    tmp/handover examples/home.json examples/play.csv --pinned   # no moves: 5 of 11 presses arrive
    tmp/handover examples/home.json examples/play.csv --seed 2   # other messages are lost

In the example, a tablet slows down in the middle of a double puff, recovers, and later dies. Here is
part of [the report](test/example.out), in which all numbers are milliseconds:

      ms  stage        from    to      estimate          state
    2060  recognition  tablet  pi      overloaded -> 17  carried, with a half-finished puff
    2060  mapping      tablet  pi      overloaded -> 17  carried, with left held, run held
    4540  mapping      pi      tablet  17 -> 13          carried, with fire held
    6660  mapping      tablet  pi      broken -> 17      restarted

       ms  gesture      button  delay  meant  held  result
     2180  double puff  reload     16    140   140  delivered
     6150  long right   right      23   1280   569  delivered, released by silence
     9010  short puff   jump      196     10     -  too late, discarded

    Presses:  11 intended, 10 delivered (1 cut short), 1 too late, 0 missed, 0 unintended

`meant` is how long the button would be down on one perfect machine, with any `hold_ms`, and `held` is how
long it was.
A press that was held for less than `shortest_ms` is marked as delivered "too briefly". The summary
counts those, and the presses that were "cut short": they came up before `ms` plus `meant`, or before the
trace's last row if they were meant "to end". A press can count as both.
The exit code is 0 after any report, 1 for a mistake in a file, 2 for a wrong option or a file that
can't be read, and 3 if the report can't be written. The example's home plays an hour in about a second.

## The files
**The trace** is CSV with the columns `ms,breath,turn,nod`. Levels run from -100 to 100, and last
until the next row. Positive is a puff, right and up.

**The home** is JSON, as in [examples/home.json](examples/home.json).

| Field | What it holds |
|-|-|
| `devices` | Each has a `name`, and its cost per sample for each stage that it can run: `smoothing_ms`, `recognition_ms`, `mapping_ms`. |
| `links` | Each is `between` two devices, both ways, with a `delay_ms` and optionally `jitter_ms` and `loss_percent`. |
| `sensors`, `console` | The device that reads both sensors, and the final device, which acts as the game pad. |
| `profile.bindings` | A `button` and its `gesture`: `short`, `double` or `long`, then `puff`, `sip`, `left`, `right`, `up` or `down`. A button is down while its gesture lasts, or `until` another gesture, and for at least its `hold_ms` if it has one. |
| the rest of `profile` | `sample_ms` (10), `smoothing_ms` (40), and a `threshold`, `long_ms` and `gap_ms` for `breath` (40, 400, 200) and for `head` (30, 150, 200). |
| `standby` (false) | Whether a dead host's stages resume from a copy, or else restart. |
| `troubles` | Each has `from_ms`, optionally `until_ms`, and a `fault` whose `type` is `slow` (`device`, `times`), `crash` (`device`) or `loss` (`between`, `percent`). |
| `timing.late_ms` (150) | The pad discards a press that's older than this. |
| `timing.silence_ms` (250) | The pad releases every button after this long with nothing new. |
| `timing.shortest_ms` (40) | The pad holds a tap this long, so that the game notices it, unless the next press or the silence comes first. |
| `timing.resend_ms` (500) | Each message repeats this much of its sender's earlier output. |
| `timing.heartbeat_ms` (20) | How often a device reports to its neighbors. |
| `timing.suspect_ms` (120) | A device or a link that's quiet for this long is taken for dead. Lossy links get longer. |
| `timing.settle_ms` (40) | A voluntary move has to be called for this long before it's made. A rescue waits as long, but may change meanwhile. |
| `timing.probation_ms` (0) | How long the stages avoid a device that has come back from the dead, up to 3,600,000. |

A move takes time, so a home is refused, even with `--pinned`, if its `resend_ms` or `silence_ms` is less
than twice the sum of `heartbeat_ms` and `sample_ms`. That's 60 by default. Slow or relayed links can
need more, or a move will end a hold.

## Charging a shot
    {"button": "bow", "gesture": "short puff", "hold_ms": 1500}

With a `hold_ms`, from 1 to 65,535, each press of that button stays down for at least that long, counted from
when it goes down at the console. The console times it, so the charge outlasts stages that move, restart or
lose the gesture, also with `--pinned`. The gesture, a latch or `shortest_ms` may keep it down for longer.
- **The silence still comes first.** If the pad hears nothing new for `silence_ms`, as when a host dies and
  no other takes over in time, it releases every button, charging or not. So does a console that dies. The
  report says which it was. A longer `silence_ms` lets a charge ride out a longer outage.
- A new press of the same button ends the last one at once, and gets its own `hold_ms`. One that's too late
  ends the last one too, and is discarded.
- `meant` is raised to `hold_ms`, but never past that button's next intended press. "to end" stays so.
- The sensors are read for longer after the trace's last row, by the home's longest `hold_ms`. So any button
  that's meant "to end" is held that much longer.

## Devices that keep slowing down
**A device that slows down three times, each within 5 seconds of the end of the last, is *unsteady*.** From
the third on, each slowdown counts as if it lasted 5 seconds longer, however brief it was. So the stages
leave that device, stay off it, and return 5 seconds and `settle_ms` after the last one.

If counting it so would leave the stages late or on a lossy link, it may be needed. Rescues then go by its
present speed, and it's only avoided as a device on probation is (see below). The rule has these limits:
- The stages follow the first two slowdowns out and back, and any that are 5 seconds or more apart.
- It ignores how long slowdowns last. So harmless ones can send the stages to a slower placement, so long as
  that's estimated in time.
- If the steady devices can't run the stages in time, rescues can still go back and forth, and bursts that
  are shorter than `settle_ms` still move nothing. Add a steady device, or raise `settle_ms` to stop a chase.

## Devices that die or drop out
A host is taken for dead after `suspect_ms` with no news of it, and its stages are rescued `settle_ms` later.
**But the rescue also waits for word from the route,** since a device off it may just be hearing late. The
device after the host gives that word in its first heartbeat after the host has been quiet for `suspect_ms`
less three heartbeats, which is 60 ms by default. The device before it does after `suspect_ms`. Neither does
before a heartbeat and its link's `jitter_ms` have passed.

Each link that the word crosses adds its delay, its jitter and up to a heartbeat, and another heartbeat for
each that it loses. So by default, a rescue is only later if those come to more than about 80 ms. A device
that's 400 ms away takes over about 460 ms after the death. Raise `silence_ms` and `resend_ms` to match.

**With `standby`,** a dead host's stages are rescued at the same moment and to the same place as without.
But each goes on from the latest copy that its new host has heard of, and catches up on the samples since.
Its state reads `resumed`, or `resumed, with fire held`. Holds, latches and half-finished gestures survive.
A release during the outage is made, and a press is made or discarded by its age, even if it starts a hold.
- The silence comes first. If no new frame has reached the pad by then, it lets go, and those presses stay
  up. In the example's home with no loss, no crash of the tablet has come to that, though the margin can be
  under 10 ms. With its 10% loss, about 1 crash in 100 does.
- With no copy, or one that's more than `resend_ms` behind, the stage is `restarted`. A host that restarts
  before any of its stages is taken also starts them afresh.
- Once a stage has resumed, its old host's return costs no hold. What that host sends is ignored until it
  has heard where the stages are, and any stage that it still has then goes on from the same copies.
- **Beware of resuming on a device with no idle time,** one with exactly `sample_ms` of work. The stage never
  catches up there. Holds survive, but new presses are late until no button is down, other than for its
  `hold_ms`. The backlog is then dropped, and any half-finished gesture with it.

**With `probation_ms`,** a device that the console has taken for dead is on probation until the console has
heard of it again for that long. Each further death starts that over, and a console that restarts forgets
it. No voluntary move goes to such a device. A rescue only sends it a stage if no other placement would be
as good on being in time, overload and sound links. Probation alone moves no stage off a device.

`--pinned` ignores both settings.

## Links that lose messages
A link is *lossy* while it steadily loses three quarters of its messages or more, and *sound* if it
loses a fifth or less. A *way round* is a placement that's in time, has no overload and uses only sound
links. If there is one, the stages are off a lossy link within 3 seconds, and stay off. The estimate of
that move reads like `lossy -> 17`, or starts with `broken` if the link had gone quiet. If there is none,
they go on using the link. It's sound again within 5 seconds of the end of the loss, a cut or a crash.
The move carries holds and half-finished gestures, though as with a cut, the pad lets go if it hears
nothing for `silence_ms` first.

**For links in between, the stages stay where they are.** They aren't moved onto such a link by choice,
and only leave it if a stretch of its losses looks lossy. Then they stay off until it looks sound.

To tell, each device keeps two scores for each link, which never go below 0 (src/reception.stet). For
loss, a lost message adds 2 and one that arrives takes off 3. At 20 the link is in doubt, and at 50 it's
lossy. For health it's the other way round, and a second's worth of heartbeats makes the link sound
again. One outage, or a restart, only puts a link in doubt. A link that's out of use carries nothing but
heartbeats, so with a `heartbeat_ms` above about 100 the times above can be missed.

## Limits
- **Choices go by the estimate,** which leaves out a stage's wait for its turn. Within a few ms of `late_ms`,
  the stages can stay where every press is late. Raise `late_ms`, or take a stage's cost off that device.
- **Having no idle time ranks as worse than any loss,** so the stages can leave a device with exactly
  `sample_ms` of work for a link that loses 95%. Raise `sample_ms`, or take that link out of the home.
- **The silence ends a charge.** Raise `silence_ms`, keep `smoothing_ms` well below it, and turn on `standby`.
- **A latch can keep other presses late** on a device with no idle time, which only drops its backlog once no
  button is down. Release the latch, or raise `sample_ms`.
- **Standby doesn't cover a quick restart.** A host that's back before its stages are taken ends any hold.
  Repeat the gesture, or lower `suspect_ms` and `settle_ms` so that they're taken sooner.
- **A host that keeps restarting briefly is never left,** and may miss every press. Lower those two until
  they add up to less than its outages, and set `probation_ms`. Or take its costs out of the home.
- **Several moves in quick succession can end a hold,** however little they gain. Raise `settle_ms` for fewer
  moves, or `silence_ms` to ride them out.
- **A `resend_ms` that's shorter than a link's jitter is accepted,** though it loses holds and presses. Keep
  it well above every `jitter_ms`.

## How it works
Every device follows the rules in src/node.stet, and there is no leader.
- **Choosing.** Heartbeats spread each device's speed and how its links are working, and each device
  makes the same plan from them (src/planning.stet). An unsteady device adds its worst recent speed
  (src/pace.stet).
- **Moving.** The old host keeps running the stage, and puts a copy of it in every heartbeat. The new
  host starts from whichever copy gets through, and the old one stops when it hears so. If that news
  never gets out, the old host renews its claim to the stage (src/gossip.stet).
- **Resuming.** With standby, every heartbeat has a spare copy of its sender's stages, and every message
  of frames has a reserve of older ones, which is only read to catch up after a resume, or a later move.
- **Probation.** The console keeps each device's standing (src/probation.stet), and its heartbeats tell
  the others who is on probation.
- **One press.** A press is identified by the sample that completed its gesture, so two copies of a
  stage name it alike, and the pad takes it once (src/pad.stet). A stage that has restarted or missed
  samples lets go, and waits for quiet before it trusts a gesture (src/stages.stet).

## What's proved
The proofs are about calls that return. They don't rule out a panic: indexes, overflow and each
`require` are checked at run time where the compiler can't prove them.

A *frame* is a stage's output for one sample. A frame for the pad says which presses should be down. A
*tick* is the pad's look at the clock. A *placement* says which device runs each stage.

**The pad** (src/pad.stet), whatever frames it's given:
- A button takes each identified press at most once, and none from before the pad was switched on.
  A press that has been released never goes down again.
- Otherwise, a press that comes in time goes down at once on its own button, even from an overtaken
  frame, unless that button has already had a later press. One that's too late never goes down. Nothing
  goes down that the frame didn't ask for.
- A press stays down while fresh frames ask for it. When they stop asking, it comes up at the first
  tick at which it has lasted both `shortest_ms` and its binding's `hold_ms`.
- Until its `hold_ms` is over, no frame ends a press unless it has a later press of that button, in time or
  not, and no tick does before the silence. A console that dies releases every button.
- Given the same frames and ticks, a pad makes and discards the same presses at the same times as it would
  with no `hold_ms`. That `hold_ms` doesn't change which frames it's given is only tested.
- The silence timer restarts exactly when a frame is the newest yet, unless it's older than both `late_ms`
  and `silence_ms`. Once the timer has run out, the console's next tick leaves every button up.
- The pad's limits, and each button's `hold_ms`, are those of the home.

That the console hands the pad every frame, and ticks every millisecond, is only tested.

**Nothing is invented** (src/any_history.stet). Let the three stages be started, copied and stopped
anywhere at any time, and their messages be lost, shortened, repeated and reordered. That covers
resuming from a copy of any age. Every frame for the pad still asks either nothing of a button, or the
very press that stages which missed nothing would hold at that sample. This is proved of the real
`Worker`, with its smoother, recognizer and mapper. It's only tested that a device does nothing else
with its workers, and that the stages which miss nothing make the presses that the report calls
intended.

**A move keeps the state.** A device that takes a stage from a host that it believes alive starts from
the copy in that host's latest report, and never afresh. A stage takes the sample that it expects if
that's in its inbox, in order, and then forgets nothing. It's only tested that the host offers a true
copy, that heartbeats deliver it, that the samples get there soon enough for a hold to last, and that a
running stage isn't given up to a device with an outdated claim.

**So does resuming.** A device that takes a stage from a host that it believes dead starts from the spare
copy that it has kept, if that's at most `resend_ms` behind. Of two spares, it keeps the one that has
got further. It's only tested that hosts share true spares, that each one that's heard is considered, and
that the stage then catches up in time.

**The estimate** (src/estimates.stet), going by what a device has heard:
- A placement *works*, and has an estimate, exactly when its devices are alive and can run their stages,
  and its links work.
- Its *delay* is the sum of the four hops, each with half its jitter, and the three stages' costs at their
  devices' speeds. Its *overload* is the sum of what each host lacks of having 1 ms idle in each sample.
- It counts as lossy exactly when either end of one of its links says so.

**Choosing** (src/planning.stet). A placement *looks in time* if that delay is within `late_ms`, and no
device has more than `sample_ms` of work.
- Every plan is for a placement that works. If the current one works too, the new one looks in time where
  the current one doesn't, or is a way round a lossy link, or has less overload, or as much and less delay.
- A move is *voluntary* if the current placement looks in time, has no overload, and has no lossy link with
  a way round. A voluntary move lowers the estimated delay, and sends no stage to a device on probation.
- If any placement looks in time, the stages start in such a one, and later are in one or the plan is for
  one. If any also has no overload, they are in such a one, or the plan is for one.
- No placement is kept or planned while another has less overload, unless it looks in time and the other
  doesn't. So less overload wins, even if it means using a lossy link.
- If there's a way round, the stages are on no lossy link, or the plan is for a placement that's on none.
- All of that holds whoever is on probation. So probation never stops a plan that those rules call for, and
  is never a plan's only reason. The search for a rescue only sends a stage to a device on probation if
  every placement that doesn't is worse on looking in time, overload or links.
- Those rules go by the speeds that devices are counted at. Unsteady ones are counted at their worst if there
  would still be a way round. They're counted at their present speed unless, at their worst, the stages would
  be in or sent to a placement that looks in time and has no lossy link. Telling which devices are unsteady,
  and that each device then plans by those speeds, is only tested.
- A device that takes a host for dead takes no stage while the living devices on the route all report that
  they hear their neighbors on it. A neighbor doesn't count as missed until its next heartbeat is overdue by
  the link's whole delay and jitter. That the reports carry this is only tested.

Those rules are about plans and estimates. That plans get carried out, and that presses then arrive in
time, is only tested. The estimate leaves out lost messages, backlogs and a stage's wait for its turn, so
a placement can look in time and still make every press late. Nor is it proved that what a device believes
is true: if enough messages are lost on the route itself, a living host's stages can be restarted.

**Probation** (src/probation.stet). Being taken for dead starts probation over, and nothing else
starts it. It ends at the console's first check that's at least `probation_ms` after the device was heard of
again. That the console checks at every heartbeat, and that the others hear, is only tested.

**Smoothing** gives the mean of the latest samples, or nothing until it has enough.

## What's only tested
- That those parts add up: in 1,000 runs with random homes, play, crashes, slowdowns and lost messages,
  no press is doubled, unintended, late or stuck. Nor is one in 600 more with standby, probation or both,
  and in 300 such runs the controls come back.
- That with standby a death costs no hold in the example's home without loss, at each of 700 moments around
  two moves. In 150 random homes with a `late_ms` and `silence_ms` of 600, that it costs no hold or gesture
  if a host dies, or is cut off and comes back, and in at least 20 if a second one dies.
- That a host which comes back after a resume, from a crash or from being cut off, costs no hold, in 150
  random homes with links of up to 300 ms.
- That standby changes nothing until a host is taken for dead, nor the first move of that rescue, in 300
  random runs.
- That held buttons and half-finished gestures survive a move, also with a fifth of all messages lost:
  at any moment of a sample game, and in 250 random homes whose devices keep slowing down. Those homes
  have a `late_ms` of 500 and a `suspect_ms` of 240, since a long backlog or a device that's taken for
  dead does end a hold (see NOTES.md).
- That `hold_ms` makes presses longer and changes nothing else, in 550 random runs that are each played with
  and without it. In 150 of them a device is left with no idle time. That every charge is whole in 100
  random homes whose stages keep moving.
- That any timing which is accepted keeps a hold through a move, in one home with quick, direct links.
- That the stages settle and the controls come back, in 500 random homes, if the survivors can keep up.
  In 150 more, the controls come back though some survivor has no idle time.
- That the stages leave a lossy link in time, stay off it and come back, in 120 random homes with a way
  round, and stay on it in 120 without. In the example's home, that no steady loss sends them back and
  forth, that restarts don't draw them back, and that the move carries holds and gestures.
- That the stages leave a device with random bursts of slowness, stay put and return, in 150 random homes.
  In 150 more, that it still takes over when another device dies or slows down, or a link turns lossy.
- That no delay, jitter or loss on the links that carry no frames moves a stage or costs a hold, in 300
  random homes. That a real death is rescued at the times given above, in one home.
- That a device or a link that comes back costs no hold and no press, in 250 random homes, even if the
  device was cut off in the middle of a move.
- That a press really takes the estimated delay, apart from any wait for a turn on a device, in those of
  200 random homes that can keep up, with no jitter or loss.
- That no sample leaves a stage before its cost has passed, and that where a trace ends doesn't change
  what reaches the pad.
- That a voluntary move waits for `settle_ms`, is the best that one receiver can make, and takes up no
  link that's in doubt.
- That a device with no idle time keeps a short backlog, and doesn't drop a long one during a hold. That
  it drops one that makes only some presses late, in 200 random homes.
- Gesture recognition (against a model), the bindings, `meant`, heartbeats, the links' scores,
  the network, the files and the report.
