# Notes

## Open questions about the spec
- **What is an intended press?** The trace holds only signals. We take it to be a press that the
  three stages would make on one perfect machine, and count its delay from the sample that completes
  the gesture. So the report judges the devices and the network, and not the gesture settings.
- **Do the devices share a clock?** We assume so. The final device needs one to know a press's age.
- **Are the two sensors on one device?** We assume so, as on a wheelchair's hub, so there is one chain
  of three stages.
- **Should a hold come back after an outage?** We say no, since the game would see a second press.
  The gamer has to repeat the gesture.

## Rules that must always hold
1. One gesture of mine never becomes two presses, and nothing is pressed that I didn't ask for.
2. No button sticks: once the final device has heard nothing new for the set silence, all are up.
3. A press that arrives too late is discarded, and one that arrives in time is made.
4. When a stage moves, my held buttons stay down and my half-finished gesture still counts, even if
   some messages are lost.
5. A stage only moves by choice when that would lower the estimated delay.
6. When a device dies or struggles, my controls come back, if the other devices can run them.
