# Notes

## Open questions about the spec
- **Is a cycle rejected when its *on* sample is inside the spike window?** The spec only rejects for
  the off sample, but it calls the readings after *each* edge worthless. The program takes the safer
  side: it rejects that cycle too, and lists it with a reason of its own.
- **Is a sample exactly at the end of the window inside it?** The program says yes, and rejects it.
- **Which level is "on"?** The program takes the more negative one, as it is with the meter's
  positive lead on the pipe. A log taken with the leads swapped has to be negated first, or its on
  and off potentials change places.

## Rules that always hold
1. Every sample that the C routine points to is inside the record.
2. An off reading is taken after its own switch-off edge, and before the next edge.
3. A cycle whose off reading is inside the spike window is rejected, and a cycle with both readings
   clear of the window is accepted.
4. A station's averages come from all of its accepted cycles, and from nothing else. A station
   without any has no average.
5. Every cycle found is reported, and counted once, as accepted or as rejected.
6. A log that can't be read in full gives an error, and no report.

## Other rules that a user would notice
- A cycle is an on period, an off period and the next switch-on edge. An off period that either end
  of a record cuts isn't a cycle, so it's neither accepted nor rejected.
- A level has to hold for 50 ms, and so for two samples, to be a period. Anything shorter is ringing
  or a glitch. An edge is the first sample that holds, and delays count from there.
- The on reading is three quarters of the way through its period. The off reading is the first
  sample that's at least the off delay after its edge, but no later than three quarters through.
- A record's first sample counts as a switch-on edge, and so does the end of a glitch in an on
  period. A glitch in an off period ends the part that the reading may come from.
- If both readings are in the window, the cycle is listed for its off reading.
- The two levels are found afresh for every 30 s, so each such stretch has to include both. It has
  no cycles unless they're 5 mV apart, and half of its samples are within an eighth of that step of
  their level.
- A gap begins a new record if it's over 50 ms, and over twice a gap beside it. A station's records
  share one average.
- Stations are listed in the order they first appear, and their rows may be mixed. Their names are
  trimmed, and case matters.
- Columns may come in any order and any case, and others are ignored. A log with no samples is invalid.
- Times are rounded to a microsecond, and potentials and means to a microvolt, with ties to even.
- If the off delay is inside the spike window, a warning on standard error follows the report.
