# Notes

## Open questions about the spec
- **Should a wild reading be rejected?** If the lead slips and the logger writes 0 mV just as a
  reading is taken, that's accepted: one such among seven offs of -900 mV makes their mean -771 mV.
  Rule 10 keeps the logged sample. The alternative is a third reason to reject, for a reading that's
  far from the samples around it.
- **Should the survey give its interrupter's timing, or its smallest step?** The program knows
  neither, so any sudden step of 5 mV is a switch. With no interrupter running, a burst of noise or
  a coarse logger can then make accepted cycles, which give an on potential as the instant-off. The
  timing would also show a logger that's too slow, or a spike that was taken for a period.
- **When is the instant-off, if the interrupters are out of step?** The program counts from the
  change that crosses halfway, so another rectifier may still be on at the reading. The alternative
  is to count from the last change, or to reject the cycle.
- **How slow may an edge be, and still be sudden?** "A few samples" is a long time in a slow log, and
  quick wander looks the same. The program takes the safer side, and calls it wander if it takes over
  about a second. So at two samples a second or fewer, an edge of three samples makes no cycle.
- **Should a log of under four samples a second be refused, or warned about?** Rules 8 and 9 name no
  rate, but a few such logs break them, as README.md lists. The program still reports on them.
- **Is a lost cycle better than a false one?** In a short, slow and noisy record the two can't both
  be avoided. The program loses the cycle, since `in cycles` shows that, and nothing shows a false
  one.

## Rules that always hold
1. Every sample that the C routine points to is inside the record.
2. An off reading is taken after its own switch-off edge, and before the next edge.
3. A cycle whose off reading or on reading is inside the spike window is rejected, and a cycle with
   both clear of it is accepted. The window's very end is inside it.
4. A station's averages come from all of its accepted cycles, and from nothing else. A station
   without any has no average.
5. Every cycle found is reported, and counted once, as accepted or as rejected.
6. A log that can't be read in full gives an error, and no report.
7. The more negative level is on. A log taken with the leads swapped has to be negated first.
8. A switch is a sudden step, and wander is never an edge. Within the limits that README.md gives,
   each reported edge is a real switch, and each reading comes from its own period.
9. Wander of up to a tenth of the step each second, however far it goes, changes neither which
   cycles are found nor which are accepted.
10. A reading is the logged sample, with no correction for wander.

## Other rules that a user would notice
- A cycle is an on period, an off period and the next switch-on edge. An off period that either end
  of a record cuts isn't a cycle, so it's neither accepted nor rejected.
- An answer of the C routine that fails README.md's check of the potentials isn't a cycle either, so
  it's neither accepted nor rejected.
- A level has to hold for 50 ms, and so for two samples, to be a period. Anything shorter is ringing
  or a glitch. An edge is the first sample that holds, and delays count from there.
- Ringing or hum that lets no level hold for over 500 ms, and over four samples, is in no cycle,
  since it may hide a switch.
- The on reading is three quarters of the way through its period. The off reading is the first
  sample that's at least the off delay after its edge, but no later than three quarters through.
- A record's first sample counts as a switch-on edge, and so does the end of a glitch or of fast
  wander in an on period. A glitch in an off period ends the part that the reading may come from.
- If both readings are in the window, the cycle is listed for its off reading.
- The two levels are found afresh for every 30 s. Such a stretch has no cycles unless they're 5 mV
  apart, and half of its samples are within an eighth of that step of their level, once the wander
  is taken away. Under wander the step is rounded to a millivolt.
- Where the switching starts or stops, a cycle may reach 15 s into a stretch that has no switch. A
  longer on period counts from there, and a longer off period is in no cycle.
- A stretch of under 200 samples also has no cycles if noise could fit its two levels by chance. The
  fewer its samples and the shorter its periods, the cleaner it has to be. Samples in which the
  levels were lost don't count.
- An edge is sudden if two fifths of the step come within about 200 ms, or three samples if that's
  longer, and the change then slows. Below five samples a second, fewer samples are allowed, and
  where they're over 150 ms apart, half of the step is needed. The period after a gradual change is
  in no cycle.
- Where the levels wander, a potential that's a quarter of the step from its level for over 400 ms
  is in no cycle, unless that's the spike after an edge, which may last up to 2 s.
- A gap begins a new record if it's over 50 ms, and over 2.5 times a gap beside it. A station's
  records share one average.
- Stations are listed in the order they first appear, and their rows may be mixed. Their names are
  trimmed, and case matters.
- Columns may come in any order and any case, and others are ignored, but no two may have the same
  name. A log with no samples is invalid.
- Times are rounded to a microsecond, and potentials and means to a microvolt, with ties to even.
- If the off delay is inside the spike window, a warning on standard error follows the report.
