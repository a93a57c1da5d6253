# handover

A gamer plays with a breath switch and a head tracker. Their signals become button presses in three
*stages*, called smoothing, recognition and mapping, which run on small computers around the home. The last
computer, the *console*, acts as the game pad.

This program simulates those devices as they choose where each stage runs, and move the stages when a device
slows down or dies. It then compares the presses that the gamer intended with those that were delivered. So
you can try a home and its settings before anyone relies on them.

## Running it
Give it a *home*, which describes the devices and their troubles, and a *trace* of what the gamer does.

    stet build -o tmp/handover
    tmp/handover examples/home.json examples/play.csv

In this example a tablet slows down during a double puff, recovers, and later dies. Here are some lines of
[the report](test/example.out). All times are in milliseconds.

      ms  stage        from    to      estimate          state
    2060  recognition  tablet  pi      overloaded -> 17  carried, with a half-finished puff
    4540  mapping      pi      tablet  17 -> 13          carried, with fire held
    6660  mapping      tablet  pi      broken -> 17      restarted

       ms  gesture      button  delay  meant  held  result
     2180  double puff  reload     16    140   140  delivered
     6150  long right   right      23   1280   569  delivered, released by silence
     9010  short puff   jump      196     10     -  too late, discarded

    Presses:  11 intended, 10 delivered (1 cut short), 1 too late, 0 missed, 0 unintended

The first table lists the moves. Its `estimate` is the delay that the devices expected before and after each
one, or else says what was wrong. Its `state` says whether the stage kept what it knew.

The second table lists the presses. `meant` is how long the button would be down on one perfect machine, and
`held` is how long it was. A press is "cut short" if it came up before it was meant to, and is delivered "too
briefly" if the game had no time to notice it.

Add `--pinned` to keep the stages where they start, and only 5 of the 11 presses arrive. Add `--seed 2` to
have other messages lost. The exit code is 0 after any report, 1 for a mistake in a file, 2 for a wrong
option or a file that can't be read, and 3 if the report can't be written.

## What the devices do
The sensors are read every few milliseconds, and each such *sample* goes through the stages to the console.
The devices and links that it crosses are the *route*. A device that runs a stage is its *host*, and a choice
of three hosts is a *placement*. There is no leader. Each device sends its neighbors regular *heartbeats*
with its news, and all plan by the same rules.

- **They estimate each placement's delay,** by adding up its links' delays, half of their jitter, and its
  stages' costs. A placement *looks in time* if that's soon enough for the console, and every host keeps up
  with the samples. A host that has no idle time is *overloaded*. It can't work off a *backlog* of waiting
  samples, and may drop one by restarting its stages.
- **They move stages.** A *rescue* leaves a placement that's broken, late or overloaded. A *voluntary* move
  only seeks a lower delay. A living host hands over a copy of its stage, which carries any half-finished
  gesture and any *hold*, that is, a button that's being held down.
- **They leave a *lossy* link,** which steadily loses three quarters of its messages or more, if there's a
  *way round*. That's a placement that looks in time, isn't overloaded, and only uses links that lose a
  fifth or less. This is a rescue too.
- **They keep off an *unsteady* device,** which has slowed down three times, each within 5 seconds of the end
  of the last. It counts as slow for 5 seconds after each slowdown, unless it's needed.
- **They restart the stages of a host that has gone quiet.** With *standby*, they *resume* those stages from
  recent copies instead, so that holds and gestures survive. With *probation*, they avoid a device for a
  while after it comes back.
- **The console has the last word.** It discards a press that's too late, and releases every button after a
  set *silence*. It can also *charge* a button, by keeping each press down for a set time.

[NOTES.md](NOTES.md) has the finer rules. To read the code, start at src/node.stet.

## The files
The trace is CSV with the columns `ms,breath,turn,nod`. Levels run from -100 to 100, and last until the next
row. Positive levels are a puff, a turn to the right and a nod upward.

The home is JSON, as in [examples/home.json](examples/home.json). Defaults are in brackets.

| Field | What it holds |
|-|-|
| `devices` | Each has a `name`, and a cost per sample for each stage that it can run: `smoothing_ms`, `recognition_ms` and `mapping_ms`. |
| `links` | Each is `between` two devices, and works both ways. It has a `delay_ms`, and may have a `jitter_ms` and a `loss_percent`. |
| `sensors`, `console` | These name the device that reads both sensors, and the one that acts as the game pad. |
| `profile.bindings` | Each has a `button` and its `gesture`, which is `short`, `double` or `long`, and then `puff`, `sip`, `left`, `right`, `up` or `down`. The button is down while the gesture lasts, or is *latched* `until` another gesture. With a `hold_ms`, it's charged for that long. |
| `profile.sample_ms` (10) | The sensors are read this often. |
| `profile.smoothing_ms` (40) | Their levels are averaged over this long. |
| `profile.breath` (40, 400, 200), `profile.head` (30, 150, 200) | Each has the `threshold` at which a gesture starts, the `long_ms` that makes it long, and the longest `gap_ms` within a double. |
| `standby` (false) | This turns standby on. |
| `troubles` | Each has a `from_ms`, perhaps an `until_ms`, and a `fault`. Its `type` is `slow` (with a `device` and `times`), `crash` (with a `device`) or `loss` (with `between` and `percent`). |
| `timing.late_ms` (150) | A press that's older than this is too late. |
| `timing.silence_ms` (250) | The console releases every button after this long with nothing new. |
| `timing.shortest_ms` (40) | A tap is held this long so that the game notices it, unless the next press or the silence comes first. |
| `timing.resend_ms` (500) | Each message repeats this much of its sender's earlier output. |
| `timing.heartbeat_ms` (20) | Heartbeats are sent this often. |
| `timing.suspect_ms` (120) | A device or a link that's quiet for this long is taken for dead. Lossy links get longer. |
| `timing.settle_ms` (40) | A move has to be called for this long before it's made. |
| `timing.probation_ms` (0) | Probation lasts this long. |

## What's proved, and what's only tested
A proof covers one part of the program for every input, so long as that part doesn't stop with an error. That
the parts add up is only tested, in thousands of runs with random homes, play and troubles. So are the files,
the simulated network and the report. The claims in src/ give the finer points, and the next section gives the
exceptions.

1. **One gesture of mine is never two presses, and nothing is pressed that I didn't ask for.** It's proved
   that the console makes each press at most once, and only if the stages ask for it. However the stages are
   copied or restarted, and whatever messages are lost, it's proved that they only ask for presses that
   undisturbed stages would make. It's only tested that the devices do nothing else to the stages, and that
   undisturbed stages read my gestures rightly.
2. **No button sticks.** It's proved that every button is up when the console checks its clock after the
   silence, and when it dies. That it checks every millisecond is only tested.
3. **A late press is discarded, and one that's in time is made.** This is proved of the console's pad, unless
   that button has had a later press, or the gesture came before the console started. That the console gives
   its pad the messages that arrive is only tested.
4. **My holds and half-finished gestures survive a move.** It's proved that a stage taken from a host that's
   believed alive goes on from that host's copy, and forgets nothing if it misses no sample. It's only tested
   that the copy is true, and that it and the samples arrive soon enough, even with a fifth of all messages
   lost.
5. **A voluntary move lowers my delay.** It's proved that it lowers the estimate, and that the estimate is the
   sum given above. It's only tested that real presses take that long, and that the move waits for
   `settle_ms`.
6. **My controls come back if the other devices can run them.** It's proved that a device plans a rescue from
   a broken placement if it knows of one that works, and from a lossy link if it knows of a way round.
   Probation stops no such plan. An unsteady device only counts as slow if the stages can then still look in
   time and avoid lossy links. It's only tested that the devices notice troubles, plan by these rules and carry
   out their plans.
7. **The stages don't stay where every press is late.** If any placement looks in time, it's proved that the
   stages start in such a one, and later are in one or are planned to go to one. It's only tested that they
   get there, that backlogs are dropped, and that presses then arrive in time.
8. **With standby, a host's death costs me no hold.** It's proved that a stage resumes from the copy that its
   new host has kept, if that's at most `resend_ms` behind. It's only tested that the copies are true, that the
   stage catches up before the silence, and that the old host's return does no harm if nothing else is moving.
9. **A charge lasts for its `hold_ms`, and changes no other press.** It's proved that only a new press of that
   button, the silence or the console's death ends it sooner. Given the same messages, it's proved that the
   console makes the same presses at the same times as with no `hold_ms`. That it gets the same messages is
   only tested.
10. **Trouble on a link that's off my route costs me no hold.** It's proved that a device which takes a host
    for dead takes no stage while the route's devices report that they hear each other. That their reports
    are true, and get there, is only tested.
11. **The stages don't go back to a device on probation by choice.** It's proved that no voluntary move sends
    it a stage, that each death starts its probation over, and that this lasts for `probation_ms`. It's only
    tested that the console keeps count, and that the others hear of it.

## Limits
**Some settings are refused, and some that aren't will still do harm.**
- Times in the files go up to 2^32 - 1 ms, and `probation_ms` to 3,600,000. Costs, delays, slowdowns,
  `hold_ms` and the other waits go up to 65,535, and `hold_ms` is at least 1.
- `heartbeat_ms` must be less than `suspect_ms`. Both `resend_ms` and `silence_ms` must be at least twice the
  sum of `heartbeat_ms` and `sample_ms`, even with `--pinned`. Slow or relayed links can need more, or a move
  will end a hold.
- A `resend_ms` that's shorter than a link's jitter is accepted, but loses holds and presses.

**The devices can choose badly.**
- The estimate leaves out lost messages, backlogs and a stage's wait for its turn. So near `late_ms`, the
  stages can stay where every press is late. Raise `late_ms`, or take a stage's cost off that device.
- Overload ranks as worse than any loss. So the stages can leave a device with exactly `sample_ms` of work for
  a link that loses 95%. Raise `sample_ms`, or take that link out of the home.
- With no way round, the stages stay on a lossy link. They may also stay on one that loses between a fifth and
  three quarters. With a `heartbeat_ms` above about 100, it can take over 3 seconds to leave a lossy link, and
  over 5 to trust it again.
- The stages follow a device's first two slowdowns out and back, and any that are 5 seconds or more apart. Even
  harmless slowdowns make it unsteady, and can send the stages to a slower placement.
- If the steady devices can't run the stages in time, rescues can go back and forth, and slowdowns that are
  shorter than `settle_ms` move nothing. Add a steady device, or raise `settle_ms` to stop a chase.
- A host that keeps restarting briefly is never left, and may miss every press. Lower `suspect_ms` and
  `settle_ms` until they add up to less than its outages, and set `probation_ms`. Or take its costs out of the
  home.

**A hold can end early.**
- The silence ends every hold and charge, and so does the console's death. Raise `silence_ms`, keep
  `smoothing_ms` well below it, and turn on standby.
- A long backlog can end a hold, and so can several moves in quick succession. Raise `silence_ms`, or raise
  `settle_ms` for fewer moves.
- If the route itself loses enough messages, a living host is taken for dead, and its stages may be restarted.
- A rescue waits for word from the route, so a device that's 400 ms away takes over about 460 ms after a
  death. Raise `silence_ms` and `resend_ms` to match.
- Standby has to beat the silence, and its margin can be under 10 ms. With the example's 10% loss, about 1
  crash in 100 ends a hold. A stage with no copy, or one that's more than `resend_ms` behind, is restarted.
- Standby doesn't cover a host that restarts before its stages are taken. Repeat the gesture, or lower
  `suspect_ms` and `settle_ms`.
- With standby, an old host that returns during further moves can still cost a hold. That happened in 2 of
  7,000 random homes.

**Presses can stay late.**
- A device with exactly `sample_ms` of work never catches up after a move or a resume. New presses can be late
  until it drops its backlog, which also drops any half-finished gesture. It waits for every hold to end
  first, even a latch. Release the latch, or raise `sample_ms`.
- With standby, a move after a resume can carry a backlog that's longer than `resend_ms`. In one home whose
  host had 1 ms idle in each sample, presses were late for over 5 seconds after the last trouble.
