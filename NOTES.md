# Notes

## Open questions about the spec
- **Should a quiet link's rescue go straight to the quickest placement?** We say no, since a link that
  has gone quiet can't be told from a cut one, whose rescue makes the fewest moves. So in the example's
  home, leaving the chair's link to the tablet reads `lossy -> 17`, but `broken -> 21` and then `21 -> 17`.
- **Should the stages leave a lossy link for something short of a way round?** We say no, as the ticket
  does. So at 95% loss they stay, with nearly every press late, even if a device with exactly `sample_ms`
  of work, or a link that loses 40%, would deliver most.
- **Should a backlog be dropped while a button is down?** We say no, since that would release it, against
  rule 4. So on a device with no idle time, a latch can keep other presses late until it's released.
- **Should a host that may be dead be waited for?** We say no, or every crash would cost longer. So if all
  of a host's links turn lossy at once, it may be taken for dead, and its stages restarted and not
  carried. With a single link, that's about 1 time in 10 at 75% loss, and 6 in 10 at 90%.
- **Should slow heartbeats be refused?** We accept them, though they tell too little of an idle link. With
  a `heartbeat_ms` of 300, leaving a lossy link has taken up to 5 s, and returning up to 8 s.

## Rules that must always hold
1. One gesture of mine never becomes two presses, and nothing is pressed that I didn't ask for.
2. No button sticks: once the final device has heard nothing new for the set silence, all are up.
3. A press that arrives too late is discarded, and one that arrives in time is made, unless a later
   press of its button has come first.
4. When a stage moves, my held buttons stay down and my half-finished gesture still counts, even if
   some messages are lost. Rule 2 comes first.
5. A stage only moves by choice when that would lower the estimated delay.
6. When a device dies or struggles, my controls come back, if the other devices can run them.
7. A link that loses most of its messages doesn't keep my controls from coming back, if there's a way
   round.
8. The stages never stay where every press is late, if another placement keeps up and is in time.

## Other rules that a user would notice
- An intended press is one that the three stages would make on one perfect machine. Its delay counts from
  the sample that completes the gesture. So the report judges the devices, and not the gesture settings.
- The devices share a clock. Both sensors are on one device, so there is one chain of three stages.
- The stages start in the placement that ranks highest, whatever its links lose. A home where none works
  is refused.
- The estimate adds up link delays, half of their jitter, and stage costs. It leaves out loss. A device
  with less than 1 ms idle in each sample is overloaded. It keeps up if it has at most `sample_ms` of work.
- A placement that keeps up and is estimated within `late_ms` ranks above all others. After that, any
  overload ranks as worse than any fixed delay.
- A move is voluntary unless the placement is broken, overloaded or estimated at more than `late_ms`, or
  the move leaves a lossy link for a way round. It takes any group of stages to one device, and only
  brings sound links into use. So the stages can stay in a placement that isn't the quickest.
- Any other move is a rescue. It may have several receivers, and the placements on the way may be worse.
  It seeks a placement that keeps up in time, then the least overload, then an estimate within
  `late_ms`, then sound links, and then the fewest moves. Off a lossy link it seeks the fewest receivers
  instead of moves. Its estimate reads `overloaded`, and not `lossy`, if the placement was both.
- A move carries its stage's backlog, and adds the age of the copy to it. The estimate leaves that out. So
  a move can make presses late for a while, and several in quick succession can make the pad let go.
- A device with exactly `sample_ms` of work never works off a backlog. If the estimate is in time, yet
  every frame has been late for 250 ms, it restarts its stages as soon as no button is down. The report
  doesn't list that, and `--pinned` turns it off.
- Stages on one device take turns. The estimate leaves out any wait for a turn.
- Frames only cross direct links. Heartbeats, and the copies of stages in them, are relayed.
- A device that's cut off is treated as dead. One that restarts remembers nothing, and counts no link as
  working until it has heard a message on it.
- A lossy link is only taken for cut after 2 s of quiet, or ten heartbeats if that's longer. So is a
  device that's only heard over lossy links. While any link is lossy, a device that a neighbor still
  hears gets twice `suspect_ms`. A link that's quiet for those 2 s is lossy, whatever `suspect_ms` is.
- A link whose frames are lost goes quiet, even if some heartbeats get through, until it's known to be
  lossy. Frames keep their sender from being taken for dead while its heartbeats are lost.
- If a device is cut off just as it takes a stage, the old host carries on, and keeps the stage when
  that device comes back. The report still lists the move.
- A stage that restarts, or falls behind by more than `resend_ms`, releases its buttons and ignores each
  direction until that has been quiet (for longer than `gap_ms`, if its double is bound).
- A hold doesn't come back after an outage. The gamer has to repeat the gesture.
- A frame that's older than both `late_ms` and `silence_ms` doesn't break a silence.
- A press that's exactly `late_ms` old is made. One that never reached the pad is reported as missed.
- A press in a frame that a later one has overtaken is made as a tap. If that frame is older than
  `late_ms`, it isn't read, and the press is reported as missed.
- A press never waits for the last one to be noticed. A new press of a button, or the silence, ends its
  last press at once, even before `shortest_ms`. So of two taps in one message, a game may see one.
- A push starts at its threshold, and ends below half of it. A short gesture counts when it ends, or
  `gap_ms` later if that direction's double is bound. Lengths are rounded up to whole samples.
- A button has one gesture, and a gesture one button, though it may also release latches. Repeating a
  latch's gesture presses its button again. If a latch's two gestures coincide, it latches.
- The sensors are at rest before the trace's first row, and keep its last row's levels until any gesture
  has had time to finish and to reach the pad. Then they stop, and the silence releases whatever is
  still down.
- Where troubles overlap, the worst applies. A slow device still sends its heartbeats on time.
- Times in the files go up to 2^32 - 1 ms, and costs, delays, waits and slowdowns to 65,535.
