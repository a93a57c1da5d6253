# Notes

## Rules that must always hold
1. One gesture of mine never becomes two presses, and nothing is pressed that I didn't ask for, however
   the stages move, restart or resume.
2. No button sticks: once the final device has heard nothing new for the set silence, all are up.
3. A press that arrives too late is discarded, and one that arrives in time is made, unless a later
   press of its button has come first.
4. When a stage moves, my held buttons stay down and my half-finished gesture still counts, even if
   some messages are lost. Rule 2 comes first.
5. A stage only moves by choice when that would lower the estimated delay.
6. My controls come back when a device dies or struggles, if the other devices can run them; when one
   keeps slowing down, if the others can run them in time; and when a link loses most of its messages, if
   there's a way round. Probation never keeps them from coming back, and past slowness never stops a
   rescue that needs that device.
7. The stages never stay where the estimate makes every press late, if by the estimate another placement
   keeps up and is in time.
8. With standby, one device dying costs me no hold and no half-finished gesture, if its stages can resume
   before the silence. If it comes back, that costs me no hold that the resume has saved. (README.md's limits
   have a rare case where this fails today.)
9. A button with `hold_ms` stays down for that long, unless I press it again, and `hold_ms` never adds,
   drops or delays a press. Rule 2 comes first, and a console that dies holds nothing.
10. Delay, jitter or loss on a link that carries no frames doesn't cost me a hold, while my route is well.

## Other rules that a user would notice
These are the ones that neither SPEC.md nor README.md gives. A *frame* is a stage's output for one sample.

### Gestures and presses
- A push starts at its threshold, and ends below half of it. A short gesture counts when it ends, or
  `gap_ms` later if that direction's double is bound. Lengths are rounded up to whole samples.
- A button has one gesture, and a gesture one button, though it may also release latches. Repeating a
  latch's gesture presses its button again. If a latch's two gestures coincide, it latches.
- An intended press is one that the stages would make on one perfect machine. So the report judges the
  devices, and not the gesture settings.
- A press's delay counts from the sample that completes its gesture. One that's exactly `late_ms` old is
  made, and one that never reached the pad is reported as missed.
- A press in a frame that a later one has overtaken is made as a tap. If that frame is older than
  `late_ms`, it isn't read, and the press is reported as missed.
- A press in a frame that's ignored hasn't arrived, for rule 3. Later frames repeat it, but with slow links
  and a long `silence_ms` they may be too late.
- A press never waits for the last one to be noticed. So of two taps in one message, a game may see one.
- A frame that's older than both `late_ms` and `silence_ms` doesn't break a silence.
- A hold that an outage has ended doesn't come back, and the gamer has to repeat the gesture. But if the
  stages lose a hold and find it again during its charge, the button stays down for the whole gesture.
- A press is cut short if it comes up before its `ms` plus `meant`, or before the trace's last row if it's
  meant "to end". "Released early" goes by `meant` too, and "too briefly" by `shortest_ms` alone. A press can
  count as both. The report says if it was the silence or the console's death that ended one.

### Charges
- A charge counts from when the button goes down at the console. So it outlasts stages that move, restart or
  lose the gesture, also with `--pinned`. The gesture, a latch or `shortest_ms` may keep it down for longer.
- A new press of the same button ends the last one at once, and gets its own `hold_ms`. One that's too late
  ends the last one too, and is discarded.
- `meant` is raised to `hold_ms`, but never past that button's next intended press. "To end" stays so.

### The simulated home
- The devices share a clock. Both sensors are on one device, so there is one chain of three stages.
- The sensors are at rest before the trace's first row, and keep its last row's levels until any gesture
  has had time to finish and to reach the pad, and then for the home's longest `hold_ms`. Then they stop,
  and the silence releases whatever is still down.
- Frames only cross direct links. Heartbeats, and the copies of stages in them, are relayed.
- Where troubles overlap, the worst applies. A slow device still sends its heartbeats on time.
- `--pinned` ignores `standby` and `probation_ms`, but a wrong one is still refused.

### Choosing a placement
- The stages start in the placement that ranks highest, whatever its links lose. A home where none works
  is refused.
- A device keeps up if it has at most `sample_ms` of work. Its overload is what it lacks of having 1 ms idle
  in each sample.
- A placement that looks in time ranks above all others. After that, any overload ranks as worse than any
  fixed delay.
- A voluntary move starts its `settle_ms` over if the plan changes, and a rescue doesn't.
- A voluntary move takes any group of stages to one device, and only brings sound links into use. So the
  stages can stay in a placement that isn't the quickest.
- A rescue may have several receivers, and the placements on the way may be worse. It seeks a placement
  that keeps up in time, then the least overload, then an estimate within `late_ms`, then sound links,
  then to send no stage to a device on probation, and then the fewest moves. Off a lossy link it seeks the
  fewest receivers instead of moves. If it has to use a device on probation, it doesn't try to send it
  fewer stages.
- A move that would only lower the delay of an overloaded or late placement avoids probation, as a
  voluntary one does.

### Probation and unsteady devices
- A device that the console has taken for dead is on probation until the console has heard of it again for
  `probation_ms`. The console judges at its heartbeats, so one that's cut off puts all the others on
  probation. One that restarts forgets it. Probation alone moves no stage off a device.
- From its third slowdown on, a device counts as slow however brief each was. So the stages leave it, and
  return 5 seconds and `settle_ms` after the last one.
- It's needed if counting it so would leave the stages late or on a lossy link. Rescues then go by its present
  speed, and it's only avoided as a device on probation is.
- A device counts its own slowdowns, and forgets them if it restarts. One that only gets worse is still the
  same slowdown. The report's estimates, and rule 5, go by the speed that an unsteady device is counted at.

### Lossy and quiet links
- A link is sound if it loses a fifth or less. Given a way round, the stages are off a lossy link within 3
  seconds, and stay off. It's sound again within 5 seconds of the end of the loss, a cut or a crash.
- With none they stay, even at 95% loss, and even if a device with exactly `sample_ms` of work, or a link that
  loses 40%, would deliver more.
- They aren't moved by choice onto a link that's between sound and lossy. They only leave one if a stretch of
  its losses looks lossy, and then stay off until it looks sound.
- Each device keeps two scores for each link, which never go below 0. For loss, a lost message adds 2 and one
  that arrives takes off 3. At 20 the link is in doubt, and at 50 it's lossy. For health it's the other way
  round, and a second's worth of heartbeats makes it sound again. One outage, or a restart, only puts a link
  in doubt. Either end's word counts against it.
- A link that has gone quiet is left as a cut one is, by the fewest moves. So in the example's home,
  leaving the chair's link to the tablet reads `lossy -> 17`, but `broken -> 21` and then `21 -> 17`. The
  estimate reads `overloaded`, and not `lossy`, if the placement was both.
- A lossy link is only taken for cut after 2 s of quiet, or ten heartbeats if that's longer. So is a
  device that's only heard over lossy links. While any link is lossy, a device that a neighbor still
  hears gets twice `suspect_ms`. A link that's quiet for those 2 s is lossy, whatever `suspect_ms` is.
- A link whose frames are lost goes quiet, even if some heartbeats get through, until it's known to be
  lossy. Frames keep their sender from being taken for dead while its heartbeats are lost.

### Deaths, resumes and comebacks
- A device that's cut off is treated as dead. One that restarts remembers nothing, and counts no link as
  working until it has heard a message on it.
- A host's stages are rescued `settle_ms` after it's taken for dead, but not before a neighbor on the route
  has missed it too. If all its links turn lossy at once, it may be taken for dead.
- The device after the host gives that word in its first heartbeat after the host has been quiet for
  `suspect_ms` less three heartbeats. The device before it does after `suspect_ms`. Neither does before a
  heartbeat and its link's `jitter_ms` have passed. Each link that the word crosses adds its delay, its jitter
  and up to a heartbeat, and another heartbeat for each that it loses. By default, a rescue is only later if
  those come to more than about 80 ms.
- If a device is cut off just as it takes a stage, the old host carries on, and keeps the stage when
  that device comes back. The report still lists the move.
- A stage that restarts, or falls behind by more than `resend_ms`, releases its buttons and ignores each
  direction until that has been quiet (for longer than `gap_ms`, if its double is bound).
- With standby, stages are rescued at the same moment and to the same place as without. Each goes on from the
  latest copy that its new host has heard of, and the report calls it `resumed`. A release during the outage
  is made, and a press is made or discarded by its age, even if it starts a hold.
- A copy is as far behind as the first sample that it lacks is old, and the latest copy is the one that has
  got furthest. Until they've caught up after a resume, or any move that follows one, the stages may
  fall `silence_ms` further behind.
- With standby, a host that restarts after more than `suspect_ms` away is ignored, as if its frames were
  lost, until it knows whether its stages were resumed. That ends `suspect_ms` plus `silence_ms` after it
  died at the latest. If none was resumed, its holds end that much later, or by the silence. If some were,
  it resumes the rest itself from the same copies, and the report doesn't list that. A host that was cut off
  until it lost track of the samples, or that drops a backlog, counts as having restarted.

### Backlogs
- The stages on one device take turns, oldest sample first.
- A move carries its stage's backlog, and adds the age of the copy to it. So a move can make presses late
  for a while.
- If the estimate is in time, yet every frame has been late for 250 ms, a device with exactly `sample_ms` of
  work restarts its stages as soon as no button is down. The report doesn't list that, and `--pinned` turns it
  off. A button that's only still down for its `hold_ms` isn't waited for, by rule 9. Its charge lasts, unless
  `smoothing_ms` is so long that the restart brings on the silence.
- It also restarts them if some frames have been late for 500 ms, with no pause of 2 s, and its backlog is
  over half of what the route has to spare at its worst jitter. That also waits for any press that may be on
  its way to the pad, so a device that only smooths waits for the sensors to rest. It isn't done again
  within 10 s, unless that device has been slow since.
