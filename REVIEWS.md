# Reviews
Bugs 1, 2, 4, 5 and 6 below have been fixed. The owner accepts bug 3 and the eight questions as limits, which
README.md lists.

## 2027-01-07, at 6c842a8
Three bugs, none of them in `hold_ms`. The numbered rules are those of NOTES.md. Two of the bugs use this
trace of 600 puffs:

    awk 'BEGIN { print "ms,breath,turn,nod"
      for (t = 5000; t < 605000; t += 1000) print t ",80,0,0\n" t + 100 ",0,0,0" }' > puffs.csv

### Bug 1: after one brief slowdown, nearly half of all presses are late for good
    {"devices": [{"name": "chair", "smoothing_ms": 3, "recognition_ms": 4, "mapping_ms": 3}, {"name": "pc"}],
     "links": [{"between": ["chair", "pc"], "delay_ms": 5, "jitter_ms": 10}],
     "sensors": "chair", "console": "pc",
     "profile": {"bindings": [{"button": "jump", "gesture": "short puff"}]},
     "troubles": [{"from_ms": 1000, "until_ms": 1260, "fault": {"type": "slow", "device": "chair", "times": 2}}]}

- **Right, with puffs.csv:** 600 delivered, by rule 6. The trouble is over long before the first puff, the
  chair keeps up, the estimate is 20 ms, and no button is held.
- **Seen:** `330 delivered, 270 too late`. Presses still take about 150 ms ten minutes later. Seeds 2 and 3
  are alike. A *longer* slowdown, to 1270, delivers all 600 at about 20 ms.
- Most presses stayed late, with no lossy link left, in 8 of 4,000 random homes that had no idle time.

### Bug 2: an unused device on a jittery link takes the stages from a healthy host, and ends a hold
    {"devices": [{"name": "pc"},
       {"name": "tablet", "smoothing_ms": 1, "recognition_ms": 1, "mapping_ms": 1},
       {"name": "pi", "smoothing_ms": 2, "recognition_ms": 2, "mapping_ms": 2}],
     "links": [{"between": ["pc", "tablet"], "delay_ms": 2},
       {"between": ["pc", "pi"], "delay_ms": 5, "jitter_ms": 200}],
     "sensors": "pc", "console": "pc",
     "profile": {"bindings": [{"button": "fire", "gesture": "long sip"}]}}

- **Right, with the rows `50000,-80,0,0` and `60000,0,0,0`:** no move, and `fire` held for 9630, as with
  `--pinned`. Nothing dies or slows down, no message is lost, and the console hears the tablet throughout.
  So there's nothing to rescue, and a move from 7 ms to 216 is against rule 5. The lost hold is against rule 4.
- **Seen:** at 53260 all three stages go to the pi, `broken -> 216  restarted`, and at 53420 they come back.
  `fire` is "released early", after 3060.
- In an hour with a 4 s sip in every 5 s, 51 of 720 are cut short and 6 are missed, with or without
  `probation_ms`. `--pinned` loses none, nor does a `suspect_ms` of 240. Standby saves the holds.
- With a `jitter_ms` of 100 and 20% loss on that link, such moves came within the hour for 6 of 8 seeds.

### Bug 3: the stages stay where every press is late, though another placement is in time
    {"devices": [{"name": "chair"}, {"name": "tablet", "smoothing_ms": 4, "mapping_ms": 1},
       {"name": "pc", "recognition_ms": 4, "mapping_ms": 5}],
     "links": [{"between": ["chair", "tablet"], "delay_ms": 35}, {"between": ["tablet", "pc"], "delay_ms": 1}],
     "sensors": "chair", "console": "pc", "timing": {"late_ms": 50},
     "profile": {"bindings": [{"button": "jump", "gesture": "short puff"}]}}

- **Right, with puffs.csv:** mapping runs on the pc, by rule 8. Take away the tablet's `mapping_ms` and it
  does: all 600 are delivered in 49 ms, with idle time on every device.
- **Seen:** mapping starts and stays on the tablet, and every press takes 51 ms: `0 delivered, 600 too late`.
- It's the same with the default `late_ms` and a `delay_ms` of 135. I only saw it within a few ms of
  `late_ms`. NOTES.md says that the estimate leaves out the wait for a turn, but rule 8 has no such exception.

### For the owner to decide
README.md or NOTES.md allows each of these, but each could hurt.
1. **Should the stages leave a placement that works for a link that loses 95%?** A pc has the sensors, the
   console and costs of 3, 4 and 3. A tablet 2 ms away can smooth in 1. With puffs.csv and 95% loss from 1000,
   smoothing goes to the pc, and at 3260 goes *back*, `overloaded -> 12`. 1 of 600 presses is delivered. With
   the link cut outright, all 600 are. Having no idle time ranks as worse than any loss.
2. **Should a charge outlast the silence?** This is open in NOTES.md, and it isn't rare. Give the example's
   `jump` a `hold_ms` of 1500, and its press at 5820 is held for 889. In that home a crash of the tablet cut a
   charge in 69 of 400 runs, or 3 with standby. It cuts one with `--pinned` too. The ticket promises the
   whole charge. In bug 1's home with no jitter, a slowdown to 1400 and a `smoothing_ms` of 250, the dropping
   of the backlog cut a charge of 5000 to 1320, though nothing died.
3. **Should a latch block every other button?** In bug 1's home with no jitter, a slowdown to 1400 and the
   example's bindings, latch `run` at the start. All 600 puffs are then too late, at 215 ms.
4. **Should standby cover a quick restart?** In the example's home with standby, a crash of the tablet from
   2000 to 2030 ends a sip after 659 of its 2630 ms, and the report lists no restart.
5. **Should the reading go on for `shortest_ms`, as it does for `hold_ms`?** With a `shortest_ms` of 1500 in
   the example's home and no troubles, the trace's last puff is "delivered too briefly, released by silence".
   One more row at rest, 4 s later, makes it "delivered".

### What else I tried, and found sound
- The 16 examples and the ticket's 8 cases.
- 5,000 random homes with troubles, against my own model of the gestures and `meant`, each with and without
  `hold_ms`. No press was doubled, invented or made late. `hold_ms` changed only lengths, and only the
  silence, the console's death or the next press cut a charge.
- Thousands more each with no trouble, one slowdown, one death with standby, lossy links, probation, and a
  calm after mixed troubles. They had up to 6 devices, links of up to 70 ms, and in some, other timings.
- Traces that are empty, cut short, doubled or not text, or have a BOM, CRLF, or columns that are reordered,
  repeated or missing. Odd button names, misspelled fields, and the edges of `hold_ms` and of the waits.
- Size: a trace that starts at hour 20 takes 17 s. A minute with 20 devices that all have links takes 0.3 s,
  but 15 s if no placement is in time.
- I didn't meet README.md's known fault in 1,200 restarts around a resume.

## 2027-01-07, again, at db1379e
Three more bugs, numbered on from those above. I looked at troubles that repeat, and at ones off the route.
Two of the bugs use puffs.csv from above, and this, which replaces a home's troubles with one that repeats:

    again() {  # HOME FAULT LASTS_MS EVERY_MS
      python3 -c 'import json, sys; home = json.load(open(sys.argv[1])); fault, lasts, every = map(
        json.loads, sys.argv[2:]); print(json.dumps(home | {"troubles": [{"from_ms": t,
        "until_ms": t + lasts, "fault": fault} for t in range(1000, 605000, every)]}))' "$@"
    }
    slow='{"type": "slow", "device": "tablet", "times": 12}'

### Bug 4: the stages chase a device that keeps slowing down, and lose presses that `--pinned` delivers
    again examples/home.json "$slow" 60 140 > bug4.json

- **Right, with puffs.csv:** 600 delivered, by rule 6. Staying on the tablet delivers them all, as `--pinned`
  shows. So does staying on the pi, as they do if the tablet is slow for good.
- **Seen:** `78 delivered, 392 too late, 130 missed`, with 21,576 moves between the tablet and the pi, and no
  recovery in ten minutes. With no loss on the links, none is delivered. Seeds 2 and 3 are alike, and standby
  and `probation_ms` change nothing. A `settle_ms` of 100 saves this input.
- It needs no exact rhythm. With slowdowns and gaps each drawn from 50 to 100 ms, 140 were delivered, against
  600 with `--pinned`. With a stage that costs 8 on one device and 9 on the other, half speed for 100 ms in
  every 500 was enough: 80 against 600.
- NOTES.md lets a move make presses late "for a while". Here the moves do so for the whole game.

### Bug 5: the stages never leave a device that falls behind in short bursts
    {"devices": [{"name": "pc", "smoothing_ms": 3, "recognition_ms": 3, "mapping_ms": 3},
       {"name": "tablet", "smoothing_ms": 2, "recognition_ms": 2, "mapping_ms": 2}],
     "links": [{"between": ["pc", "tablet"], "delay_ms": 1}],
     "sensors": "pc", "console": "pc",
     "profile": {"bindings": [{"button": "jump", "gesture": "short puff"}]}}

With that as two.json:

    again two.json "$slow" 30 50 > bug5.json

- **Right, with puffs.csv:** the stages go to the pc, which is idle and well, and all 600 are delivered, by
  rule 6. SPEC.md has them "move stages off struggling machines".
- **Seen:** no move in ten minutes, and `40 delivered, 320 too late, 240 missed`. A tablet that's slow *all* the
  time costs no press. Bursts of 17 ms in 33, 27 in 53 and 40 in 80 also bring no move, and lose most presses.
- In the example's home, 15 ms in every 20 from 1005 brings no move, and delivers none. From 1000, it delivers all.

### Bug 6: cutting a link that carries no frames ends a hold
    {"devices": [{"name": "pc"},
       {"name": "tablet", "smoothing_ms": 1, "recognition_ms": 1, "mapping_ms": 1},
       {"name": "pi", "smoothing_ms": 2, "recognition_ms": 2, "mapping_ms": 2}],
     "links": [{"between": ["pc", "tablet"], "delay_ms": 2}, {"between": ["tablet", "pi"], "delay_ms": 5},
       {"between": ["pc", "pi"], "delay_ms": 200}],
     "sensors": "pc", "console": "pc",
     "profile": {"bindings": [{"button": "fire", "gesture": "long sip"}]},
     "troubles": [{"from_ms": 6000, "fault": {"type": "loss", "between": ["tablet", "pi"], "percent": 100}}]}

- **Right, with the rows `5000,-80,0,0` and `9000,0,0,0`:** no move, and `fire` held for 3630, as with
  `--pinned`, by rules 4 and 5. The tablet and its link to the console are well throughout.
- **Seen:** at 6160 all three stages go to the pi, `broken -> 406  restarted`, and at 6440 they come back.
  `fire` is "released early", after 1080. It happens with a `delay_ms` of 150 in place of 200, but not 130.
- With 400, and 90% loss in place of the cut, ten minutes with a 4 s sip in every 5 s have 3,328 moves, and not
  one of the 120 presses is whole.
- This looks like bug 2, but has no jitter, so try a cure for that on this too. A living host's stage was also
  restarted once with only quick, sound links, which lost 10% and 20%, in 494 runs of twenty minutes.

### For the owner to decide
README.md or NOTES.md allows each of these, but each could hurt.

6. **Should the stages leave a host that keeps restarting?** In the example's home, crash the tablet for 50 ms
   in every 300. It's never taken for dead, nothing moves, and all 600 puffs are missed, even with standby and
   `probation_ms`. With both of those, crashes of 200 ms in every 300 cost none.
7. **Should a move that gains 4 ms be able to end a hold?** NOTES.md says that several moves can make the pad
   let go. Just eight of bug 4's slowdowns, from 2000, end a sip from 1000 to 9000 after 1643 of its 7630 ms.
   `--pinned` keeps it.
8. **Should a `resend_ms` that's shorter than a link's jitter be refused?** Take the pc's `smoothing_ms` out of
   two.json, and give it a `jitter_ms` of 80, a `resend_ms` of 60 and the example's bindings. With no loss and
   no move, 61 of those 120 sips are cut short, and 9 are missed. README.md only warns about moves.

### What else I tried
- 5,300 random homes with quick links, whose unused devices and links crash or lose messages, and 1,200 with
  lossy links all over and a way round. None lost a press, once it had had time to take the way round.
- 2,400 voluntary returns over links of up to 50 ms. None ended a hold.
- 2,500 homes after mixed troubles, with a `sample_ms` from 1 to 50, a `heartbeat_ms` from 1 to 100, and other
  waits to match. The controls came back in all but three, which had a `resend_ms` of 6 or less, and jitter.
- An hour each of 20% to 90% loss on one to five of the example's links, and links that are cut in bursts.
- A device that's over `suspect_ms` from the console starts out on probation. I only saw that cost 3 ms.
- Homes that are cut short, doubled, linked to, or have a BOM or a repeated field. Swapped files, a folder, a
  pipe, the report as a trace, a full disk, and the edges of `--seed`. Each is played or plainly refused.
- Size: an hour with 36,000 troubles takes 2 s. Ten minutes take at most 4 s with a `resend_ms` of 65,535, or
  a `sample_ms` or `heartbeat_ms` of 1.
- I didn't meet README.md's known fault either, in 1,800 restarts 1 to 6 ms after a resume in the example's home.
