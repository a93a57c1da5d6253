#!/bin/sh
# Runs the built program, $PROGRAM, on the example and on an hour of play.
set -eu
here=$(dirname "$0")
home=$here/../examples/home.json

"$PROGRAM" "$home" "$here/../examples/play.csv" > out
diff "$here/example.out" out

# A sample every 10 ms, with a tremor, and a puff in every second after the troubles have ended.
awk 'BEGIN {
  print "ms,breath,turn,nod"
  for (t = 10000; t < 3610000; t += 10) print t "," (t % 1000 < 100 ? 80 : t % 70 / 5) ",0,0"
}' > hour.csv
"$PROGRAM" "$home" hour.csv > out
grep -q '3600 intended, 3600 delivered, 0 too late, 0 missed, 0 unintended' out

# The same hour, with a link that loses most messages as the only trouble. The stages move once.
sed -e '/"type": "slow"/d' -e '/"type": "crash"/d' \
  -e 's/"from_ms": 9000, "until_ms": 9200/"from_ms": 0/' \
  -e 's/\["pi", "adapter"\], "percent": 100/["chair", "tablet"], "percent": 75/' "$home" > lossy.json
"$PROGRAM" lossy.json hour.csv > out
grep -q '3600 intended, 3600 delivered, 0 too late, 0 missed, 0 unintended' out
test "$(grep -c ' -> ' out)" = 3
