# handover

A gamer plays with a breath switch and a head tracker. Their signals pass through three stages,
*smoothing*, *recognition* and *mapping*, on small computers around the home. This program simulates
those computers as they choose where each stage runs, hand stages over when one of them struggles,
and restart the stages of one that dies. It then compares the presses that were intended with those
that were delivered.

    stet build -o tmp/handover
    tmp/handover examples/home.json examples/play.csv
    tmp/handover examples/home.json examples/play.csv --pinned   # no moves: 5 of 11 presses arrive
    tmp/handover examples/home.json examples/play.csv --seed 2   # other messages are lost

In the example, a tablet slows down in the middle of a double puff, recovers, and later dies. Here is
part of [the report](test/example.out), in which all numbers are milliseconds:

      ms  stage        from    to      estimate          state
    2060  recognition  tablet  pi      overloaded -> 17  carried, with a half-finished puff
    2060  mapping      tablet  pi      overloaded -> 17  carried, with left held, run held
    4540  mapping      pi      tablet  17 -> 13          carried, with fire held
    6660  mapping      tablet  pi      broken -> 17      restarted

       ms  gesture      button  delay  meant  held  result
     2180  double puff  reload     16    140   140  delivered
     6150  long right   right      23   1280   569  delivered, released by silence
     9010  short puff   jump      196     10     -  too late, discarded

    Presses:  11 intended, 10 delivered, 1 too late, 0 missed, 0 unintended

`meant` is how long the button would be down on one perfect machine, and `held` is how long it was.
The exit code is 0 after any report, 1 for a mistake in a file, 2 for a wrong option or a file that
can't be read, and 3 if the report can't be written. The example's home plays an hour in about a second.

## The files
**The trace** is CSV with the columns `ms,breath,turn,nod`. Levels run from -100 to 100, and last
until the next row. Positive is a puff, right and up.

**The home** is JSON, as in [examples/home.json](examples/home.json).

| Field | What it holds |
|-|-|
| `devices` | Each has a `name`, and its cost per sample for each stage that it can run: `smoothing_ms`, `recognition_ms`, `mapping_ms`. |
| `links` | Each is `between` two devices, both ways, with a `delay_ms` and optionally `jitter_ms` and `loss_percent`. |
| `sensors`, `console` | The device that reads both sensors, and the final device, which acts as the game pad. |
| `profile.bindings` | A `button` and its `gesture`: `short`, `double` or `long`, then `puff`, `sip`, `left`, `right`, `up` or `down`. A button is down while its gesture lasts, or `until` another gesture. |
| the rest of `profile` | `sample_ms` (10), `smoothing_ms` (40), and a `threshold`, `long_ms` and `gap_ms` for `breath` (40, 400, 200) and for `head` (30, 150, 200). |
| `troubles` | Each has `from_ms`, optionally `until_ms`, and a `fault` whose `type` is `slow` (`device`, `times`), `crash` (`device`) or `loss` (`between`, `percent`). |
| `timing.late_ms` (150) | The pad discards a press that's older than this. |
| `timing.silence_ms` (250) | The pad releases every button after this long with nothing new. |
| `timing.shortest_ms` (40) | The pad holds a tap this long, so that the game notices it. |
| `timing.resend_ms` (500) | Each message repeats this much of its sender's earlier output. |
| `timing.heartbeat_ms` (20) | How often a device reports to its neighbors. |
| `timing.suspect_ms` (120) | A device or a link that's quiet for this long is taken for dead. |
| `timing.settle_ms` (40) | A move has to be called for this long before it's made. |

## How it works
Every device follows the rules in src/node.stet, and there is no leader.
- **Choosing.** Heartbeats spread each device's speed and working links, and each device makes the
  same plan from them (src/planning.stet).
- **Moving.** The old host keeps running the stage, and puts a copy of it in every heartbeat. The new
  host starts from whichever copy gets through, and the old one stops when it hears so.
- **One press.** A press is identified by the sample that completed its gesture, so two copies of a
  stage name it alike, and the pad takes it once (src/pad.stet). A stage that has restarted or missed
  samples lets go, and waits for quiet before it trusts a gesture (src/stages.stet).

## What's proved
- A button takes each identified press at most once, and none from before the pad was switched on.
  A press that has been released never goes down again.
- A new press that reaches a button is discarded exactly when it's too late. Otherwise it goes down
  at once.
- When the pad checks its timer after the set silence, every button comes up. Repeated and stale
  frames don't put that off.
- A gesture detector that has missed samples reports, for the same smoothed signal, either nothing
  known or just what an uninterrupted one reports. From such reports, a binding that has forgotten its
  state holds either nothing or the right press.
- Every plan is for a placement that works, with a lower estimate (less overload, or else less delay)
  if the current one works too. When a device takes stages by choice, the placement that results has a lower estimate. Both go by
  what that device has heard, and the estimate's formula is only tested.

## What's only tested
- That those parts add up: in 1,000 runs with random homes, play, crashes, slowdowns and lost messages,
  no press is doubled, unintended, late or stuck.
- That held buttons and half-finished gestures survive a move at any moment of a sample game, also with
  a fifth of all messages lost.
- That the stages settle and the controls come back, in 500 random homes, if the survivors can keep up.
- Gesture recognition (against a model), smoothing, the network, the files and the report.
