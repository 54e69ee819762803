#!/bin/sh
# A long survey: two stations, logged together at 1 kHz for 1,000 cycles. Each edge has a spike,
# and every tenth off period lasts only 100 ms. In another tenth, a lead slips on the off reading.
set -eu

awk 'BEGIN {
  print "station,time_ms,potential_mv"
  for (t = 0; t < 2001000; t++) {
    phase = t % 2000
    off_ends = int(t / 2000) % 10 == 9 ? 1600 : 2000
    if (phase >= 1500 && phase < off_ends) level = phase < 1580 ? -400 : -900
    else level = phase < 80 ? -1700 : -1200
    if (int(t / 2000) % 10 == 4 && phase == 1874) level = 0
    print "near," t "," level
    print "far," t "," level / 2
  }
}' > log
options='--spike-window 200ms --off-period 500ms --min-step 150'
cat log | "$PROGRAM" $options > report

cat > expected <<'END'
station  records  in cycles  accepted  rejected  mean on mV  mean off mV
near           1        99%       800       200   -1200.000     -900.000
far            1        99%       800       200    -600.000     -450.000

1600 accepted, 400 rejected, with a spike window of 200 ms
END
tail -n 5 report | diff expected -
test "$(grep -c 'off sample 74 ms after its edge' report)" = 200
test "$(grep -c 'off sample is wild' report)" = 200

# Keeping one station's 100 slips moves its mean, and leaves the other's alone.
keeps=$(awk 'BEGIN { for (cycle = 5; cycle < 1000; cycle += 10) print "--keep near:" cycle }')
"$PROGRAM" $options $keeps log > report

cat > expected <<'END'
station  records  in cycles  accepted  rejected  mean on mV  mean off mV
near           1        99%       900       100   -1200.000     -800.000
far            1        99%       800       200    -600.000     -450.000

1700 accepted, 300 rejected, with a spike window of 200 ms
END
tail -n 5 report | diff expected -
test "$(grep -c ' kept$' report)" = 100
