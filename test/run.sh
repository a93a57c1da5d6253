#!/bin/sh
# Runs the built program, $PROGRAM, on the example and on an hour of play.
set -eu
here=$(dirname "$0")
home=$here/../examples/home.json

"$PROGRAM" "$home" "$here/../examples/play.csv" > out
diff "$here/example.out" out

# A sample every 10 ms, with a tremor, and a puff in every second after the troubles have ended.
awk 'BEGIN {
  print "ms,breath,turn,nod"
  for (t = 10000; t < 3610000; t += 10) print t "," (t % 1000 < 100 ? 80 : t % 70 / 5) ",0,0"
}' > hour.csv
"$PROGRAM" "$home" hour.csv > out
grep -q '3600 intended, 3600 delivered, 0 too late, 0 missed, 0 unintended' out

# The same hour, with a link that loses most messages as the only trouble. The stages move once.
sed -e '/"type": "slow"/d' -e '/"type": "crash"/d' \
  -e 's/"from_ms": 9000, "until_ms": 9200/"from_ms": 0/' \
  -e 's/\["pi", "adapter"\], "percent": 100/["chair", "tablet"], "percent": 75/' "$home" > lossy.json
"$PROGRAM" lossy.json hour.csv > out
grep -q '3600 intended, 3600 delivered, 0 too late, 0 missed, 0 unintended' out
test "$(grep -c ' -> ' out)" = 3

# The same hour, with standby and the longest probation, and the tablet cut off for 200 ms in every 5 s.
# The stages leave it once, and no press is lost.
sed '/"troubles"/,$d' "$home" > dropouts.json
awk 'BEGIN {
  print "\"standby\": true, \"timing\": {\"probation_ms\": 3600000}, \"troubles\": ["
  split("chair pi adapter", others)
  for (t = 10500; t < 3610000; t += 5000) for (i = 1; i <= 3; i++) {
    printf "%s{\"from_ms\": %d, \"until_ms\": %d, ", comma, t, t + 200
    print "\"fault\": {\"type\": \"loss\", \"between\": [\"tablet\", \"" others[i] "\"], \"percent\": 100}}"
    comma = ","
  }
  print "]}"
}' >> dropouts.json
"$PROGRAM" dropouts.json hour.csv > out
grep -q '3600 intended, 3600 delivered, 0 too late, 0 missed, 0 unintended' out
test "$(grep -c ' -> ' out)" = 3
test "$(grep -c ' resumed' out)" = 3

# The same hour in the example's home, with the longest hold_ms. Each press lasts until the next, and the
# last one gets its whole charge.
sed 's/"jump",/"jump", "hold_ms": 65535,/' "$home" > charged.json
"$PROGRAM" charged.json hour.csv > out
grep -q '3600 intended, 3600 delivered, 0 too late, 0 missed, 0 unintended' out
test "$(grep -c ' 1000  *[0-9]*  delivered$' out)" = 3599
test "$(grep -c ' 65535  65535  delivered$' out)" = 1

# The same hour, with the tablet slow for 60 ms in every 140. The stages leave it in the first 2 s, for good.
sed '/"troubles"/,$d' "$home" > unsteady.json
awk 'BEGIN {
  print "\"troubles\": ["
  for (t = 1000; t < 3610000; t += 140) {
    printf "%s{\"from_ms\": %d, \"until_ms\": %d, ", comma, t, t + 60
    print "\"fault\": {\"type\": \"slow\", \"device\": \"tablet\", \"times\": 12}}"
    comma = ","
  }
  print "]}"
}' >> unsteady.json
"$PROGRAM" unsteady.json hour.csv > out
grep -q '3600 intended, 3600 delivered, 0 too late, 0 missed, 0 unintended' out
test "$(awk '/ -> / && $1 > 2000' out)" = ''
