# Notes

## Rules that always hold
1. Every sample that the C routine points to is inside the record. An off reading is taken after its
   own switch-off edge, and before the next edge.
2. A cycle is rejected for the first of README.md's reasons that applies, and accepted if none does.
   Only `--keep` can overrule that.
3. A station's averages come from all of its accepted cycles, and from nothing else. A station
   without any has no average.
4. Every cycle found is reported, and counted once, as accepted or as rejected.
5. A log that can't be read in full gives an error, and no report. No log is refused for being slow.
6. A reading is the logged sample, or with `--mains` that sample's smoothed potential. It has no
   correction for wander.
7. Within LIMITS.md's limits, each reported edge is a real switch, and each reading comes from its
   own period, before any kick. An accepted reading is also clear of the real switches' spikes. With
   `--mains`, no sample from the spike window that was given, or from another period, has any share
   in an accepted reading, or in a kept one.
8. `--off-period`, `--min-step` and `--keep` never change which cycles are found, their numbers or
   their readings.
9. `--keep` changes only the result of a rejected cycle that it names, which is then marked as kept
   and counted as accepted. It can't keep a cycle whose off reading is inside the spike window, since
   that never enters an average, or one that may break rule 7's promise for `--mains`. If any `--keep`
   can't be carried out, there's no report.
10. A switch is a sudden step between two levels, of which the more negative is on. A change that
    takes over about a second is wander, and is never an edge. With interrupters out of step, the off
    edge is the change that crosses halfway.
11. Within LIMITS.md's limits, wander of up to a tenth of the step each second, however far it goes,
    changes neither which cycles are found nor which are accepted.
12. With `--mains`, and within LIMITS.md's limits, steady hum of up to twenty times the step neither
    hides nor makes a cycle. Rounding aside, under a thousandth of it is left in a reading.
13. Within LIMITS.md's limits, leads that are off for up to 5 s cost no cycle that they don't touch.
14. A lost cycle is better than a false one.

## Other rules that a user would notice
- A cycle is an on period, an off period and the next switch-on edge. An off period that either end
  of a record cuts isn't a cycle, so it's neither accepted nor rejected.
- A level has to hold for 50 ms, and so for two samples, to be a period. Anything shorter is ringing
  or a glitch. An edge is the first sample that holds, and delays count from there.
- Ringing or hum that lets no level hold for over 500 ms, and over four samples, is in no cycle,
  since it may hide a switch.
- The on reading is three quarters of the way through its period. The off reading is the first
  sample that's at least the off delay after its edge, but no later than three quarters through.
- Three quarters through goes by time, in the part of the period that the reading may come from. It's
  the last sample within three quarters of the time from that part's first sample to its last. If
  that's the first, the second is taken.
- A record's first sample counts as a switch-on edge, and so does the end of a glitch or of fast
  wander in an on period. A glitch in an off period ends the part that the reading may come from.
- With `--mains`, it's a record's first smoothed sample that counts as that edge.
- If the potential jumps to an extreme for up to 5 s, and the log shows more cycles without that part,
  it's left out as a slip. Each side is then searched as if it were a record of its own. The slip begins
  no new record, but the first sample after it counts as an edge too.
- A kick that goes a third of the step or more beyond the level ends the part of its period that the
  reading may come from. The edge stays late, and the spike window counts from it. The kick's samples
  still count toward the level of the period that they end.
- The level at a sample is the median of the samples of its own period that are within a second of
  it, inclusive, and clear of the spike window. A cycle's step is the level at its off period's first
  clear sample, less the level at its on period's last sample.
- An outlier goes by the two levels that the routine found for its 30 s, with wander taken away.
- An answer of the routine is no cycle, and so is neither accepted nor rejected, unless all of these
  hold. The times are limited because wander may close the step.
  - From the off edge to the off reading, but for at most 2 s, every sample is at least 1 mV, and about
    an eighth of the step, less negative than the level before the edge. That level is taken from half
    of the samples in the last 400 ms.
  - At the next edge, the potential is more negative than the level before it.
  - The off reading is less negative than the on reading, if they're within 4 s of each other.
- A rejected cycle keeps its number and its readings, and counts toward `in cycles`.
- With `--mains`, each record is smoothed alone, with its samples joined by straight lines. Its first
  mains period is in no cycle, but counts in the total for `in cycles`.
- A gap that only touches one end of a mains period doesn't overlap it.
- README.md's reason 7 applies unless each reading's own period has two samples with no gap of over
  5 ms in their mains periods. One has to be more than the spike window before the reading, and the
  other at least a mains period after it. For a cycle to be kept, the earlier one also has to be more
  than the given `--spike-window` before the first sample with a share in the reading.
- `ac mV` is the root mean square of the logged samples in each accepted off reading's mains period,
  each less that reading, to the nearest millivolt.
- `--min-step` takes up to three decimal places. Levels and steps are compared exactly, unrounded.
- If a cycle's step is below zero, any off reading is wild.
- The two levels are found afresh for every 30 s. Such a stretch has no cycles unless they're 5 mV
  apart, and half of its samples are within an eighth of that step of their level, once the wander
  is taken away. Under wander the step is rounded to a millivolt.
- Where the switching starts or stops, a cycle may reach 15 s into a stretch that has no switch. A
  longer on period counts from there, and a longer off period is in no cycle.
- A stretch of under 200 samples also has no cycles if noise could fit its two levels by chance. The
  fewer its samples and the shorter its periods, the cleaner it has to be. Samples in which the
  levels were lost don't count.
- An edge is sudden if two fifths of the step come within about 200 ms, or three samples if that's
  longer, and the change then slows. Below five samples a second, fewer samples are allowed, and
  where they're over 150 ms apart, half of the step is needed. The period after a gradual change is
  in no cycle.
- From one to about six samples a second, a single sample partway through an edge counts with the
  nearer level, if the log plainly switches within a minute of it. If a period has just one sample at
  its level, between two halfway ones, all three are that period, and the middle one is its reading.
- A lone cycle with a halfway sample in each of its edges counts if its record is clean and lies
  within a minute of it, though a burst of noise or a swell can have that very shape. Otherwise it
  may be lost.
- Where the levels wander, a potential that's a quarter of the step from its level for over 400 ms
  is in no cycle, unless that's the spike after an edge, which may last up to 2 s.
- A gap begins a new record if it's over 50 ms, and over 2.5 times a gap beside it. A station's
  records share one average.
- Stations are listed in the order they first appear, and their rows may be mixed. Their names are
  trimmed, and case matters.
- Columns may come in any order and any case, and others are ignored, but no two may have the same
  name. A log with no samples is invalid.
- Times are rounded to a microsecond, and potentials and means to a microvolt, with ties to even.
- A `--keep`'s number follows its last colon. Its name is trimmed, and case matters. Naming an accepted
  cycle, or naming one again, changes nothing.
- The number in a `--keep` is digits alone, with no sign or space. A value of the wrong form is refused
  before the log is read, so it exits with 2 even if the log is invalid. Only one bad value is named.
- If the off delay is inside the spike window, a warning on standard error follows the report.
