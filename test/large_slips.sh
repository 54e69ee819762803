#!/bin/sh
# An hour's log at 1 kHz, with a step of 100 mV. Once a minute, the leads are off for 2.5 s, which
# touches two of that minute's 15 cycles.
set -eu

awk 'BEGIN {
  print "station,time_ms,potential_mv"
  for (t = 0; t < 3601000; t++) {
    level = t % 4000 < 3000 ? -970 : -870
    if (t % 60000 >= 6900 && t % 60000 < 9400) level = 0
    print "TS-1," t "," level
  }
}' | "$PROGRAM" --spike-window 200ms --off-period 1s --min-step 20 > report

# The second of those cycles still has the end of its on period, and so is accepted.
tail -n 3 report | grep -q ' 840  *[0-9]*  *-970.000  *-870.000$'
