#!/bin/sh
# 50 cycles at 20,000 samples a second, with 5 V of 60 Hz hum on a step of 250 mV.
set -eu

awk 'BEGIN {
  print "station,time_ms,potential_mv"
  for (i = 0; i < 4020000; i++) {
    t = i / 20
    level = t % 4000 >= 3000 ? -900 : -1150
    printf "TS-1,%.2f,%.3f\n", t, level + 5000 * sin(0.12 * 3.141592653589793 * t)
  }
}' | "$PROGRAM" --spike-window 200ms --off-period 1s --min-step 200 --mains 60 > report

tail -n 1 report | grep -qx '50 accepted, 0 rejected, with a spike window of 225 ms and 60 Hz mains'

# Each edge is within 25 ms after its switch, and under a thousandth of the hum is in each reading.
awk 'NR > 2 && NR <= 52 {
  late = $3 - ($2 * 4000 - 1000)
  if (late < 0 || late > 25 || ($4 + 1150) ^ 2 >= 25 || ($5 + 900) ^ 2 >= 25) { print; exit 1 }
}' report

# The true AC voltage is 3,536 mV. A period has 333 and a third gaps, so 334 samples give it to 0.1%.
tail -n 3 report | awk 'NR == 1 && ($8 < 3532 || $8 > 3540) { print; exit 1 }'
