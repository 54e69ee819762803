#!/bin/sh
# An hour's log at 1 kHz, with a step of 100 mV and a spike at each edge. Both levels rise at the
# limit of 10 mV a second for 10 minutes, and fall back as fast, three times over.
set -eu

awk 'BEGIN {
  print "station,time_ms,potential_mv"
  for (t = 0; t < 3601000; t++) {
    phase = t % 4000
    if (phase >= 3000) level = phase < 3080 ? -500 : -900
    else level = phase < 80 ? -1400 : -1000
    swing = t % 1200000
    printf "TS-1,%d,%.2f\n", t, level + (swing < 600000 ? swing : 1200000 - swing) / 100
  }
}' | "$PROGRAM" --spike-window 200ms > report

tail -n 1 report | grep -qx '900 accepted, 0 rejected, with a spike window of 200 ms'
awk 'NR > 2 && NR <= 902 && $3 != $2 * 4000 - 1000 { print "not a switch: " $0; exit 1 }' report
