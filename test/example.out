Stages
  ms  stage        from    to      estimate          state
   0  smoothing    -       tablet
   0  recognition  -       tablet
   0  mapping      -       tablet
2060  smoothing    tablet  pi      overloaded -> 17  carried
2060  recognition  tablet  pi      overloaded -> 17  carried, with a half-finished puff
2060  mapping      tablet  pi      overloaded -> 17  carried, with left held, run held
4540  smoothing    pi      tablet  17 -> 13          carried
4540  recognition  pi      tablet  17 -> 13          carried
4540  mapping      pi      tablet  17 -> 13          carried, with fire held
6660  smoothing    tablet  pi      broken -> 17      restarted
6660  recognition  tablet  pi      broken -> 17      restarted
6660  mapping      tablet  pi      broken -> 17      restarted

Presses
   ms  gesture      button  delay  meant  held  result
  640  short puff   jump       12     10    40  delivered
 1030  short up     run        22   2700  2697  delivered
 1550  long left    left       15   1180  1183  delivered
 2180  double puff  reload     16    140   140  delivered
 3350  short puff   jump       16     10    40  delivered
 4410  long sip     fire       19    810   805  delivered
 5820  short puff   jump       33     10    40  delivered
 6150  long right   right      23   1280   569  delivered, released by silence
 8030  short puff   jump       17     10    40  delivered
 9010  short puff   jump      196     10     -  too late, discarded
10010  long sip     fire       25    410   403  delivered

Presses:  11 intended, 10 delivered (1 cut short), 1 too late, 0 missed, 0 unintended
Delay:    median 17 ms, 95th percentile 33 ms, worst 33 ms
Messages: 7309 sent, 609 lost
