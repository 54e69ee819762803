#!/bin/sh
# A long survey: two stations, logged together at 1 kHz for 1,000 cycles. Each edge has a spike,
# and every tenth off period lasts only 100 ms.
set -eu

awk 'BEGIN {
  print "station,time_ms,potential_mv"
  for (t = 0; t < 2001000; t++) {
    phase = t % 2000
    off_ends = int(t / 2000) % 10 == 9 ? 1600 : 2000
    if (phase >= 1500 && phase < off_ends) level = phase < 1580 ? -400 : -900
    else level = phase < 80 ? -1700 : -1200
    print "near," t "," level
    print "far," t "," level / 2
  }
}' | "$PROGRAM" --spike-window 200ms > report

cat > expected <<'END'
station  records  in cycles  accepted  rejected  mean on mV  mean off mV
near           1        99%       900       100   -1200.000     -900.000
far            1        99%       900       100    -600.000     -450.000

1800 accepted, 200 rejected, with a spike window of 200 ms
END
tail -n 5 report | diff expected -
test "$(grep -c 'off sample 74 ms after its edge' report)" = 200
