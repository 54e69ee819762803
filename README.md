# Interrupter Waveform Splitter
Splits the pipe potentials that were logged in an interrupted survey into an on and an instant-off
reading for each cycle. An older C routine, in legacy/, finds the switching edges and chooses the
samples. The command rejects each cycle that has a reading inside the survey's spike window, has a
wild reading, or doesn't fit the survey's limits, and averages the rest for each test station.

## Running it
Build it with `stet build`, which needs a C compiler. Keep tmp/main.foreign beside the program.

    tmp/main --spike-window 250ms --off-period 1s --min-step 20 examples/survey.csv

```text
Cycles
station  cycle  off edge ms      on mV    off mV  off delay ms  result
TS-101       1         3000  -1184.300  -911.200           400  accepted
TS-101       2         7000  -1185.000  -826.400           100  rejected
TS-101       3        10200  -1185.600  -911.300           400  accepted
TS-102       1         3000  -1041.200  -835.800           400  accepted
TS-102       2         7000  -1039.700  -836.600           400  accepted

Rejected cycles
station  cycle  off edge ms  reason
TS-101       2         7000  off sample 100 ms after its edge

Stations
station  records  in cycles  accepted  rejected  mean on mV  mean off mV
TS-101         1        97%         2         1   -1184.950     -911.250
TS-102         1        96%         2         0   -1040.450     -836.200

4 accepted, 1 rejected, with a spike window of 250 ms
```

The log is a CSV file, or standard input, with the columns `station`, `time_ms` and `potential_mv`.
Each station's times have to rise.

- `--spike-window` is how long after an edge the samples are worthless. It has no default.
- `--off-delay` is how long after its edge the routine aims to take an off reading, 400ms by default.
  It takes the reading sooner in a short off period. Keep it longer than the spike window.
- `--off-period` is how long the interrupter is set to stay off, and `--min-step` is the least step
  that a real cycle has, in millivolts, such as 20 or 12.5. Each may be given alone, and has to be
  above zero. **Give both.** Without them, a slipped lead can get a spike accepted, and any sudden jump
  of 5 mV can pass for a cycle. They never change which cycles are found, or their readings.
- `--mains` is 50 or 60, and takes hum at that frequency out of the readings. See "Mains hum".
- `--keep STATION:CYCLE` overrules that cycle's rejection. See "Keeping a cycle by hand".
- `records` counts a station's unbroken runs of logging, and `in cycles` is the share of its samples
  that lie in a cycle. A low share means that the interrupter stood still, or that noise or fast
  wander hid the step. Only whole cycles count, so a little is left over at each record's ends.

It exits with 0 after a report, even if cycles were rejected, with 1 for an invalid log, 2 for a bad
option or an unreadable file, and 3 if the report couldn't be written.

## Why a cycle is rejected
The *level* at a sample is the median of the samples of its own period that are within a second of
it, inclusive, and clear of the spike window. A cycle's *step* is the level at its off period's first
clear sample, less the level at its on period's last sample. The first reason that applies is listed:

1. `off sample 100 ms after its edge`, or `on sample 60 ms into its period`. The reading is inside
   the spike window, whose very end is inside it.
2. `samples too far apart`, only with `--mains`. A gap of over 5 ms overlaps either reading's mains
   period. Touching it at one end doesn't count.
3. `period too short`, only with `--mains`. Either reading is 25 ms or less before the edge that ends
   its period.
4. `off period of 600 ms`. The time from the off edge to the next edge differs from `--off-period` by
   more than a tenth of that, plus the longer of the sample gaps just before those two edges. Or
   else the off reading may be in the spike. A slip just before the switch-off makes the edge early,
   so the switch may have come as late as `--off-period` before the next edge. The reading has to be
   more than the spike window after that time. That costs some sound cycles, such as one that's off
   for 1200 ms in place of 1 s, read at 400 ms with a window of 200 ms. **Without `--off-period`, such
   a slip isn't caught.**
5. `step too small`. The step is under `--min-step`.
6. `off sample is wild`, and then `on sample is wild`. The reading is more than half of the step from
   the level at it. Or else it's in a slip: more than a whole step beyond the two levels that the
   routine found for its 30 s, with wander taken away. This needs no option.
7. `samples too far apart` again, only with `--mains`. Hum gets through a gap, and can move an edge.
   So each reading's own period needs two samples with no such gap in their mains periods: one more
   than the spike window before the reading, and one at least a mains period after it.

A rejected cycle keeps its number and its logged readings, and counts toward `in cycles`.

## Keeping a cycle by hand
If you've looked at the trace and trust a rejected cycle, name it, as in `--keep TS-7:3`. Give the
option once for each cycle. The number is the one in the `cycle` column, and follows the last colon.
The name is trimmed, and case matters.

A kept cycle has `kept` in the `result` column, and leaves the list of rejected cycles. It counts as
accepted in its station's counts, means and `ac mV`, and in the last line. Naming an accepted cycle,
or naming one again, changes nothing.

**Two kinds of cycle can't be kept:**
- One whose off sample is inside the spike window, since that never enters an average. If the trace
  shows that the spike was over, give a shorter `--spike-window`.
- With `--mains`, one where a sample from the spike window or from another period may have a share
  in either reading. That's so if reason 1, 3 or 7 applies, even if the cycle is listed for another,
  and so for any log of under 200 samples a second. Reason 2 can be overruled if the gap is well clear
  of the switch: reason 7's earlier sample also has to be more than your `--spike-window` before the
  first sample with a share in the reading.

If you name such a cycle, or one that the log doesn't have, or the value has the wrong form, there's
no report. The exit code is 2, and the message gives the value and says why.

## Setting up a survey
- **Set the off delay longer than the interrupters' spread.** If they're out of step, the off edge is
  the change that crosses halfway, and a rectifier may still be on after it. Keep the spread under
  half of the off period too. A later change can be taken for a kick, and the reading then comes from
  before it.
- **Log at least four samples a second.** A slower log is reported on, and never refused, but wander
  may then make a cycle or cost one.
- **A change that takes over about a second is wander.** One sample partway through an edge is fine,
  down to one sample a second. But at two a second or fewer, an edge with two makes no cycle.
- **A lost cycle is better than a false one,** since `in cycles` shows the loss. So a short, slow and
  noisy record may lose some, above all if its off periods are two samples at one a second.

## Spikes that kick against the step
Such a spike keeps the potential on its old side, so the edge is late, and the period before it ends
in the *kick*. A kick that goes a third of the step or more beyond the level ends the part of that
period that its reading may come from. The edge stays late, and the spike window counts from it. A
period with only one sample before its kick is in no cycle. A kick that's larger than the step can
make a sound reading wild. Noise of over a tenth of the step can pass for a kick, and so make a reading
earlier.

**These kicks aren't seen.** One that fills under a quarter of its period is harmless, since the last
quarter isn't read, unless the period has just two samples or the record's start cuts it. A longer one
can be read, and accepted.
- **A kick of under a third of the step.** It moves the reading by its own height, or by up to half of
  the step the other way as it decays. With `--mains`, it's the smoothed kick that counts, which is up
  to 20 ms longer, and lower if it's brief or decays fast.
- A kick that fills half of its period, or that fills over a quarter and lasts 200 ms or more. It looks
  like a second interrupter that's late. It's still seen if it lasts up to 2 s, and a kick at least
  half as long was seen at the switch before.
- A kick that seems to rest at the old level for 50 ms on its way down. That looks like a slip. At 20
  samples a second or fewer, it takes only one sample.

## Slipped leads
Leads that are off for up to 5 s cost no cycle that they don't touch. A cycle runs from its switch-on
until the next one has held for 50 ms. One that a slip touches may be rejected or left out.

**The rule is that a slip is what hides cycles.** If the potential jumps to an extreme for up to 5 s,
and the log shows more cycles without that part, the part is in no cycle. What's on each side of it is
then searched as if it were a record of its own. A slip can't be told from switching, and may still
cost up to a minute's cycles, unless all of these hold:

- The step is 20 mV or more, and each period lasts 200 ms or more. There are at least four samples a
  second, and three in an on period.
- The slip goes one and a half steps or more beyond the levels. If they wander, it has to clear all
  that they reach within two minutes of it, by as much again as they span.
- Within a minute of it, there's a whole cycle that no slip touches, and one for each slip. Such a
  cycle needs 200 ms and three samples of an on period on each side.
- There are at most 12 slips in three minutes, and they don't come at even intervals of 35 s or less.
  Slips that are so near each other go to about the same potential.

Even so, a few drawn logs lose a cycle: about 1 in 150 with spikes, polarisation and noise, and 1 in 60
with wander at the limit too. Most have only one untouched cycle, a large flat spike, or that wander.

The rule can also misfire. If a record has only one or two cycles, or a few uneven ones, and as many
smaller jumps of 16 mV or more between them, its real off periods may be taken for slips.

## Mains hum
**Give `--mains` beside a power line, or wherever the log shows hum, and log 1,000 samples a second.**
A GPS-timed interrupter meets the hum at the same phase in every cycle, so it doesn't average out.
40 mV of it can make an off potential of -830 mV read -853, and a little more can hide every cycle.

A *mains period* is 20 ms at 50 Hz, and 16.667 ms at 60 Hz. Each sample is replaced by the mean over
the mains period that ends at it, with the logged samples joined by straight lines. Edges, readings,
levels, steps and means all come from those smoothed potentials. Wander is still uncorrected.

- An edge may be up to 25 ms after its switch.
- A reading reaches back in time, so the spike window is 25 ms longer than you gave, wherever it's
  used. The report's last line gives the longer one. Keep the off delay above that.
- Each record is smoothed alone. Its first mains period is in no cycle, but counts in the total for
  `in cycles`.
- The Stations table gains `ac mV`, the AC voltage. It's the root mean square of the logged samples
  in each accepted off reading's mains period, each less that reading, to the nearest millivolt.
- A log of under 200 samples a second has its cycles listed and rejected.

From 1,000 evenly spaced samples a second, steady hum of up to twenty times the step neither hides
nor makes a cycle, and under a thousandth of it is left in a reading. That much can still tip a cycle
that's at a limit, such as the least step of 5 mV. These aren't caught, and give no warning:

- **The wrong frequency** leaves up to a fifth of the hum. Mains that's 0.1 Hz out leaves 0.2%.
- **A slower clock** leaves more. Of 60 Hz hum, 0.5% is left at 250 samples a second, and 1.5% at 200.
- **So does an uneven clock.** At 1,000 a second, one dropped sample leaves up to 0.4%, and a gap of
  5 ms up to 8%. With strong hum that can also move an edge, and so let the spike or the next period
  into a reading.
- **A brief slip is diluted** until it isn't wild. One of 900 mV for 1 ms moves a reading by 45 mV at
  50 Hz, and that's accepted on a step of 250 mV.

## Wander
Earth currents and stray currents move the on and off levels together. The routine follows that, and
takes only a sudden step for a switch. The readings aren't corrected for it. There are two limits:

- **The levels may wander by up to a tenth of the step each second,** however far. With a step of
  100 mV, that's 10 mV a second. Faster wander may cost cycles, and `in cycles` shows that. Even
  slower wander may tip a cycle that's near the limit on its off period, its step or a wild reading.
- **A sudden jump of stray current can't be told from a switch.** Sudden means within about half a
  second, or a few samples, so log at least four samples a second where there's stray current.

## How far to trust it
Nothing is proved about the C routine. It runs in a sandbox, and its answers are checked. With
`--mains`, the potentials and samples that it's given and checked against are the smoothed ones.

**The checks and proofs below go by the edges that the routine reports.** That those are the real
switches, and that it finds them all, is only tested. If it misplaces an edge, a reading from a spike
or from the next period can be accepted. If it misses a cycle, `in cycles` may not show the loss.
The limits above, and "Known to go wrong" below, say when that happens.

**Checked on every call of the routine:**
- Each index is inside the record, each reading is after its own edge and before the next, and no two
  cycles overlap. If an answer breaks that, the program stops and prints no report.
- The potentials bear the answer out. If they don't, it's no cycle, so it's neither accepted nor
  rejected, and `in cycles` is lower.
  - From the off edge to the off reading, every sample is at least 1 mV, and about an eighth of the
    step, less negative than the level before the edge. That level is taken from half of the samples
    in the last 400 ms.
  - At the next edge, the potential is more negative than the level before it.
  - The off reading is less negative than the on reading.

  Wander may close the step in time, so the first of these stops 2 s after the edge, and the last
  only applies to readings within 4 s of each other. An on period can still pass for off if wander or
  depolarisation has lifted it by an eighth of the step. Nothing is checked between the off reading
  and the next edge, and no check can tell that the routine skipped a cycle.

**Proved,** whatever the routine answers. If the log can't be read in full, there's no report, and
the exit code isn't 0. The rest holds whenever there is a report. A kept cycle counts as accepted,
except where a rule names it.

*From the log to cycles*
- Each row that's read adds one sample, and each station's times rise.
- A station's records are all of its samples, cut at each pause and nowhere else.
- With `--mains`, each smoothed potential is the exact mean over its mains period, to the nearest
  microvolt. Only a record's first mains period is left out. Without `--mains`, nothing is smoothed.
- The routine is given each record, and asked for cycles until it has no more. A station's cycles are
  exactly the answers that pass the checks above. The check of the potentials never throws out a flat
  cycle with a step of 5 mV or more.
- Each cycle is measured once, from the very samples that the routine chose.
- `--off-period` and `--min-step` play no part in finding cycles, or in their readings.

*Accepting, rejecting and keeping*
- A cycle that isn't kept is rejected for the first reason in "Why a cycle is rejected" that applies,
  and accepted if none does. Its levels and its step are worked out exactly. Whether a reading is in
  a slip is the routine's word, and is only tested.
- A cycle whose off sample is inside the spike window is never accepted or kept.
- With `--mains`, an accepted reading is smoothed only from samples that are past the spike window
  that you gave, and over 25 ms before the next edge.
- `--keep` changes only the result of a cycle that it names, and only from rejected to kept. A kept
  cycle is counted once, and its row says `kept`.
- Without `--mains`, any rejected cycle can be kept, unless its off sample is inside the spike window.
  With `--mains`, it's only tested that some can be kept.

*The report*
- A station's means are those of its accepted cycles, to the nearest microvolt. Rejected cycles can't
  move them, and a station with no accepted cycle has no means.
- A station's two counts are the numbers of its accepted and its rejected cycles.
- `in cycles` is the share of a station's samples that lie in one of its reported cycles, rounded down.
- `ac mV` comes from just the samples in the mains periods of the accepted off readings. Taking their
  root mean square is only tested.
- Each cycle has a row, each rejected cycle has another with its reason, and each station has one.
  The rows are in order, and have the right figures. The totals cover all of the stations.

**Only tested:**
- That the routine finds every cycle, at its true edges, and chooses the samples as NOTES.md says.
  The waveforms are made up. They have from 1 to 1,000 samples a second, and wander up to the limit.
  Some combine steps of 10 mV to 1 V, polarisation of up to 20% of the step, spikes of 400%, noise
  and hum of 5% each, and samples up to a fifth of a gap early or late. Others have a burst of strong
  hum, an interrupter that starts late and stops early, or a sample partway through each edge.
  Others again have a logger whose rate changes, or flat or decaying kicks.
- That hum of up to twenty times the step neither hides nor makes a cycle with `--mains`, and how much
  of it is left, from 1,000 to 20,000 samples a second. Also that no spike or other period gets into
  an accepted reading, on an uneven clock with no hum, or with hum and long gaps beside the edges.
- That a slip of up to 5 s, anywhere in a log or at both ends, costs no cycle that it doesn't touch.
  Also that it's never an accepted reading, and that one just before a switch-off lets no spike in.
- That steady noise and wander make no cycle, and that the check of the potentials keeps real ones
  that aren't flat. Its eighth of the step is only tested too.
- That the routine stays inside its memory, on uneven and extreme times. test/memory.sh does that
  with the C compiler's sanitizers, and is skipped where there are none.
- That a valid log with valid options gets a report at all.
- Reading the options, such as a `--keep`'s station and number, and the message for a bad one.
- That the log is the file that was named, and reading each row as a station, a time and a potential.
- The report's headings, its layout, and how it writes a time.

**Known to go wrong,** on made-up waveforms. These give a wrong average with no warning:
- A slip that fills most of a second around a reading, or half of the samples that give its level,
  becomes that level. In a slow log, one sample can do that. It's then only wild if it's over a step
  beyond the levels. No reading is wild for being out by half of the step or less.
- A slip just before an edge that has a partway sample can make that sample a reading.
- A slip in an on period can make a cycle that's accepted, if it happens to fit both options. It has
  to be within a step of the off level, or be taken for that level, as where its 30 s has no whole
  off period. So can a burst of noise in a quiet log. Without the options that's common, and so are
  cycles from wander, if the logger rounds to 5 mV or more.
- A slip that hides a switch can leave a reading in that switch's spike.
- At one sample a second, steady noise makes a cycle about once in 100 hours of logging, and more
  often in a slower log.
- Below four samples a second, wander that turns every 2 or 3 s can make a cycle.
- If the interrupters are out of step by more than the off delay, the off reading may be taken
  while a rectifier is still on.
- A second interrupter that's briefly late counts as a kick, so the reading comes from before it. With
  200 ms off and a window of 50 ms, one that's 120 ms late gets -910 mV accepted for -830.
- A log taken with the leads swapped has to be negated first, or its on and off readings change places.
- A logger that takes about one sample in each cycle can show a slow cycle that isn't there.

These lose cycles, or misplace an edge:
- Wander within the limit can cost cycles if spikes, ringing or noise leave little of each period at
  its level. At one sample a second, with all the faults above, under 1 record in 100 loses some, and
  more do with more noise. If such a log's off periods have only two samples, noise or polarisation
  may hide a short record's.
- **A spike can hide off periods of two samples,** at any rate. One as large as the step hides them all.
  Log at least three samples in each.
- **A logger's 5 mV flicker can hide brief off periods,** such as 0.2 s in every 10 s, however large the
  step. The flicker is listed in their place, so `in cycles` doesn't show the loss.
- **Periods of 30 s or more can be lost,** even in a clean log. `in cycles` shows that.
- In a slow log, a sample partway through each edge can still cost cycles: under wander near the
  limit, under strong polarisation, or if there's only one cycle and it's noisy or in a long record.
- With 12 s on, 3 s off and the leads off for the first 2.75 s, a switch-off at 14,900 ms is listed
  at 15,000.
- At one sample a second, a slip may cost the cycles in its 30 s.
- An edge can move by a sample, if that sample is near halfway between the levels. That takes a
  sloped edge with noise, or polarisation as large as the sudden step.
- A spike that stays flat for 300 ms or more, or that fills most of a short period, can be taken for
  a level. An edge is then misplaced, and the cycle rejected, if the spike window covers the spike.
  Spikes of ten times the step can hide every short off period.
- A burst of hum of half the step or more costs the cycles in it, and perhaps those within 4 s.
- With `--mains`, a period of barely over 50 ms can be lost, and so can a record's first cycle if its
  on period is under 70 ms.
- If the step changes suddenly, as when a rectifier is adjusted, up to a minute's cycles may be lost.
- In a record of a few seconds, wander near the limit now and then has its one short off period taken
  for a spike, and the cycle is lost.
- Wander of several times the limit can misplace or hide an edge, mostly beside a spike. So distrust
  the cycles next to a gap in the list.
