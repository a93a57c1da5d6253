# Notes

## Open questions about the spec
- **What is an intended press?** The trace holds only signals. We take it to be a press that the
  three stages would make on one perfect machine, and count its delay from the sample that completes
  the gesture. So the report judges the devices and the network, and not the gesture settings.
- **Do the devices share a clock?** We assume so. The final device needs one to know a press's age.
- **Are the two sensors on one device?** We assume so, as on a wheelchair's hub, so there is one chain
  of three stages.
- **Should a hold come back after an outage?** We say no, since the game would see a second press.
  The gamer has to repeat the gesture.
- **Should a press be made after a later press of the same button?** We say no, even if it's in
  time, since the order is how the pad knows a repeat. This is the one exception to rule 3.
- **Should a hold outlast a long backlog?** We say no, so rule 2 wins over rule 4. A move carries its
  stage's backlog, and adds the age of the copy to it. So a move can make presses late for a while, and
  several in quick succession can make the frames stale, and then the pad lets go. The estimate could
  count the backlog, but then the stages might never leave a slow placement.
- **Should a press wait until the last one has been noticed?** We say no, since that would delay it.
  A new press ends the button's last one at once, so of two taps in one message the first is held for
  0 ms, and a game may see one press. The report counts that tap as delivered, but "too briefly".
- **Should a voluntary move have two receivers?** We say no, since the placement between the two steps
  could be worse. So the stages can stay in a placement that's in time, though not the quickest.

## Rules that must always hold
1. One gesture of mine never becomes two presses, and nothing is pressed that I didn't ask for.
2. No button sticks: once the final device has heard nothing new for the set silence, all are up.
3. A press that arrives too late is discarded, and one that arrives in time is made.
4. When a stage moves, my held buttons stay down and my half-finished gesture still counts, even if
   some messages are lost.
5. A stage only moves by choice when that would lower the estimated delay.
6. When a device dies or struggles, my controls come back, if the other devices can run them.
7. A link that loses most of its messages doesn't keep my controls from coming back, if there's a way
   round.
8. The stages never stay where every press is late, if another placement keeps up and is in time.

## Other rules that a user would notice
- The stages start in the placement with the lowest estimate. A home where none works is refused.
- The estimate adds up link delays, half of their jitter, and stage costs. It leaves out loss. A device
  with less than 1 ms idle in each sample is overloaded. It keeps up if it has at most `sample_ms` of work.
- A placement that keeps up and is estimated within `late_ms` ranks above all others. After that, any
  overload ranks as worse than any fixed delay.
- A move is voluntary unless the placement is broken, overloaded or estimated at more than `late_ms`, or
  the move leaves a lossy link for a way round. It takes any group of stages to one device, and only
  brings sound links into use.
- Any other move is a rescue. It may have several receivers, and the placements on the way may be worse.
  It seeks a placement that keeps up in time, then the least overload, then an estimate within
  `late_ms`, then sound links, and then the fewest moves. Off a lossy link it seeks the fewest receivers
  instead of moves. Its estimate reads `overloaded`, and not `lossy`, if the placement was both.
- A device with exactly `sample_ms` of work never works off a backlog. If the estimate is in time, yet
  every frame has been late for 250 ms, it restarts its stages as soon as no button is down. The report
  doesn't list that, and `--pinned` turns it off.
- Stages on one device take turns. The estimate leaves out any wait for a turn.
- Frames only cross direct links. Heartbeats, and the copies of stages in them, are relayed.
- A device that's cut off is treated as dead. One that restarts remembers nothing, and counts no link as
  working until it has heard a message on it.
- A lossy link is only taken for cut after 2 s of quiet, or ten heartbeats if that's longer. So is a
  device that's only heard over lossy links. While any link is lossy, a device that a neighbor still
  hears gets twice `suspect_ms`. A link that's quiet for those 2 s is lossy, whatever `suspect_ms` is.
- A link whose frames are lost goes quiet, even if some heartbeats get through, until it's known to be
  lossy. Frames keep their sender from being taken for dead while its heartbeats are lost.
- If a device is cut off just as it takes a stage, the old host carries on, and keeps the stage when
  that device comes back. The report still lists the move.
- A stage that restarts, or falls behind by more than `resend_ms`, releases its buttons and ignores each
  direction until that has been quiet (for longer than `gap_ms`, if its double is bound).
- A frame that's older than both `late_ms` and `silence_ms` doesn't break a silence.
- A press that's exactly `late_ms` old is made. One that never reached the pad is reported as missed.
- A press in a frame that a later one has overtaken is made as a tap. If that frame is older than
  `late_ms`, it isn't read, and the press is reported as missed.
- A new press of a button, or the silence, ends its last press at once, even before `shortest_ms`.
- A push starts at its threshold, and ends below half of it. A short gesture counts when it ends, or
  `gap_ms` later if that direction's double is bound. Lengths are rounded up to whole samples.
- A button has one gesture, and a gesture one button, though it may also release latches. Repeating a
  latch's gesture presses its button again. If a latch's two gestures coincide, it latches.
- The sensors are at rest before the trace's first row, and keep its last row's levels until any gesture
  has had time to finish and to reach the pad. Then they stop, and the silence releases whatever is
  still down.
- Where troubles overlap, the worst applies. A slow device still sends its heartbeats on time.
- Times in the files go up to 2^32 - 1 ms, and costs, delays, waits and slowdowns to 65,535.
