# Notes

## Open questions about the spec
- **Has a press "arrived", for rule 3, if it's in a frame that's ignored?** We say no. With standby, rule 16
  needs the pad to ignore a restarted host until it's known whether its stages were resumed (see below).
  Later frames repeat the press, but with slow links and a long `silence_ms` they may be too late.

## Rules that must always hold
1. One gesture of mine never becomes two presses, and nothing is pressed that I didn't ask for.
2. No button sticks: once the final device has heard nothing new for the set silence, all are up.
3. A press that arrives too late is discarded, and one that arrives in time is made, unless a later
   press of its button has come first.
4. When a stage moves, my held buttons stay down and my half-finished gesture still counts, even if
   some messages are lost. Rule 2 comes first.
5. A stage only moves by choice when that would lower the estimated delay.
6. When a device dies or struggles, my controls come back, if the other devices can run them.
7. A link that loses most of its messages doesn't keep my controls from coming back, if there's a way
   round.
8. The stages never stay where the estimate makes every press late, if by the estimate another placement
   keeps up and is in time.
9. With standby, one device dying costs me no hold and no half-finished gesture, if its stages can resume
   before the silence.
10. Resuming never doubles a press, or makes one that I didn't ask for.
11. Probation never keeps my controls from coming back.
12. A button with `hold_ms` stays down for that long, unless I press it again. Rule 2 comes first, and a
    console that dies holds nothing.
13. `hold_ms` never adds, drops or delays a press.
14. A device that keeps slowing down doesn't keep my controls from coming back, if the other devices can
    run them in time. Past slowness never stops a rescue that needs that device.
15. Delay, jitter or loss on a link that carries no frames doesn't cost me a hold, while my route is well.
16. With standby, a dead host that comes back costs me no hold that a resume has saved.

## Other rules that a user would notice
- An intended press is one that the three stages would make on one perfect machine. Its delay counts from
  the sample that completes the gesture. So the report judges the devices, and not the gesture settings.
- The devices share a clock. Both sensors are on one device, so there is one chain of three stages.
- The stages start in the placement that ranks highest, whatever its links lose. A home where none works
  is refused.
- The estimate adds up link delays, half of their jitter, and stage costs. It leaves out loss. A device
  with less than 1 ms idle in each sample is overloaded. It keeps up if it has at most `sample_ms` of work.
- A placement that keeps up and is estimated within `late_ms` ranks above all others. After that, any
  overload ranks as worse than any fixed delay.
- A move is voluntary unless the placement is broken, overloaded or estimated at more than `late_ms`, or
  the move leaves a lossy link for a way round. It takes any group of stages to one device, and only
  brings sound links into use. So the stages can stay in a placement that isn't the quickest.
- Any other move is a rescue. It may have several receivers, and the placements on the way may be worse.
  It seeks a placement that keeps up in time, then the least overload, then an estimate within
  `late_ms`, then sound links, then to send no stage to a device on probation, and then the fewest moves.
  Off a lossy link it seeks the fewest receivers instead of moves. Its estimate reads `overloaded`, and
  not `lossy`, if the placement was both.
- A link that has gone quiet is left as a cut one is, by the fewest moves. So in the example's home,
  leaving the chair's link to the tablet reads `lossy -> 17`, but `broken -> 21` and then `21 -> 17`.
- The stages only leave a lossy link for a way round. Otherwise they stay, even at 95% loss, and even if a
  device with exactly `sample_ms` of work, or a link that loses 40%, would deliver more.
- A move carries its stage's backlog, and adds the age of the copy to it. The estimate leaves that out. So
  a move can make presses late for a while, and several in quick succession can make the pad let go.
- A device with exactly `sample_ms` of work never works off a backlog. If the estimate is in time, yet
  every frame has been late for 250 ms, it restarts its stages as soon as no button is down. The report
  doesn't list that, and `--pinned` turns it off. So there a latch can keep other presses late until it's
  released. A button that's only still down for its `hold_ms` isn't waited for, by rule 13. Its charge
  lasts, unless `smoothing_ms` is so long that the restart brings on the silence.
- It also restarts them if some frames have been late for 500 ms, with no pause of 2 s, and its backlog is
  over half of what the route has to spare at its worst jitter. That also waits for any press that may be on
  its way to the pad, so a device that only smooths waits for the sensors to rest. It isn't done again
  within 10 s, unless that device has been slow since.
- A device counts its own slowdowns, and forgets them if it restarts. One that only gets worse is still the
  same slowdown. The report's estimates, and rule 5, go by the speed that an unsteady device is counted at.
- Stages on one device take turns. The estimate leaves out any wait for a turn.
- Frames only cross direct links. Heartbeats, and the copies of stages in them, are relayed.
- A device that's cut off is treated as dead. One that restarts remembers nothing, and counts no link as
  working until it has heard a message on it.
- A lossy link is only taken for cut after 2 s of quiet, or ten heartbeats if that's longer. So is a
  device that's only heard over lossy links. While any link is lossy, a device that a neighbor still
  hears gets twice `suspect_ms`. A link that's quiet for those 2 s is lossy, whatever `suspect_ms` is.
- A host that may be dead isn't waited for, once its neighbor on the route has missed it too. If all its
  links turn lossy at once, it may be taken for dead.
- Slow heartbeats are accepted, though they make it take longer to leave a lossy link, and to return.
- A link whose frames are lost goes quiet, even if some heartbeats get through, until it's known to be
  lossy. Frames keep their sender from being taken for dead while its heartbeats are lost.
- If a device is cut off just as it takes a stage, the old host carries on, and keeps the stage when
  that device comes back. The report still lists the move.
- A stage that restarts, or falls behind by more than `resend_ms`, releases its buttons and ignores each
  direction until that has been quiet (for longer than `gap_ms`, if its double is bound).
- With standby, a dead host's stage is rescued when and where it would be without, but resumes from the
  latest copy that its new host has heard of, and catches up on the samples since. With no copy, or one
  that's more than `resend_ms` behind, it's restarted. So are those of a host that restarts before any
  is taken. If one was, the host resumes the rest itself, and the report doesn't list that.
- With standby, a host that restarts after more than `suspect_ms` away is ignored, as if its frames were
  lost, until it knows whether its stages were resumed. That ends `suspect_ms` plus `silence_ms` after it
  died at the latest. If none was resumed, its holds end that much later, or by the silence.
- A copy is as far behind as the first sample that it lacks is old, and the latest copy is the one that has
  got furthest. Until they've caught up after a resume, or any move that follows one, the stages may
  fall `silence_ms` further behind.
- A hold that begins during an outage is discarded if it's late, like any press, even with standby.
- A stage resumes even on a device with no idle time, though it never catches up there.
- Standby adds no messages but the samples that are caught up on, and changes no report unless a host is
  taken for dead.
- A device that the console has taken for dead is on probation until the console has heard of it again
  for `probation_ms`. Each death starts that over, and a console that restarts forgets it. No voluntary
  move goes to such a device, and probation alone moves no stage off one.
- A rescue that has to use a device on probation doesn't try to send it fewer stages.
- The console judges who is dead at its heartbeats. So one that's cut off puts all the others on probation.
- A move that would only lower the delay of an overloaded or late placement avoids probation, as a
  voluntary one does.
- `--pinned` ignores `standby` and `probation_ms`, but refuses a wrong value.
- A binding's `hold_ms` counts from when its press goes down at the console. The gesture, the latch or
  `shortest_ms` may keep it down for longer, but a latch that's released sooner waits for it. If the
  stages lose a hold and find it again during its charge, the button stays down for the whole gesture.
- A charge doesn't outlast the silence. It ends with every other press, and reads "released by silence".
- A press that's too late still ends the charge before it. The button then stays up.
- `meant` is raised to `hold_ms`, but never past that button's next intended press, and "to end" stays so.
  "Released early" and "cut short" go by that, and "too briefly" by `shortest_ms` alone.
- A delivered press is cut short if it comes up before its `ms` plus its `meant`, or before the trace's
  last row if it's meant "to end". The summary counts those.
- A hold that an outage has ended doesn't come back. The gamer has to repeat the gesture.
- A frame that's older than both `late_ms` and `silence_ms` doesn't break a silence.
- A press that's exactly `late_ms` old is made. One that never reached the pad is reported as missed.
- A press in a frame that a later one has overtaken is made as a tap. If that frame is older than
  `late_ms`, it isn't read, and the press is reported as missed.
- A press never waits for the last one to be noticed. A new press of a button, or the silence, ends its
  last press at once, even before `shortest_ms` or `hold_ms`. So of two taps in one message, a game may
  see one.
- A push starts at its threshold, and ends below half of it. A short gesture counts when it ends, or
  `gap_ms` later if that direction's double is bound. Lengths are rounded up to whole samples.
- A button has one gesture, and a gesture one button, though it may also release latches. Repeating a
  latch's gesture presses its button again. If a latch's two gestures coincide, it latches.
- The sensors are at rest before the trace's first row, and keep its last row's levels until any gesture
  has had time to finish and to reach the pad, and then for the home's longest `hold_ms`. Then they stop,
  and the silence releases whatever is still down.
- Where troubles overlap, the worst applies. A slow device still sends its heartbeats on time.
- Times in the files go up to 2^32 - 1 ms, and costs, delays, waits and slowdowns to 65,535.
