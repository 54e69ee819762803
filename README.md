# Interrupter Waveform Splitter
In a pipeline corrosion survey, interrupters switch the rectifiers on and off every few seconds while a
logger records the pipe's potential. This command reads that log, and reports an on reading and an
instant-off reading for each cycle. It rejects the cycles that can't be trusted, and averages the rest
for each test station. An older C routine finds the switches, and the command checks its answers.

Read [LIMITS.md](LIMITS.md) before you rely on an average. Some logs give a wrong one with no warning.

## Words used here
- The potential switches between two *levels*, and the more negative one is on. The *step* is the
  distance between them.
- An *edge* is where a switch shows in the log. It's the first sample that holds at the new level.
- A *period* runs from one edge to the next, and a *cycle* is an on period and the off period after it.
- Each switch makes a *spike*. The *spike window* is how long after an edge the samples are worthless.
- A *kick* is a spike that goes against the step. It keeps the potential on its old side, so the edge
  is late. A reading is taken from before the kick.
- A *slip* is a time when the leads are off, so that the log jumps to some unrelated potential. One of
  up to 5 s is left out if it hides cycles.
- *Wander* is a slow movement of both levels together, caused by earth currents or stray currents. The
  routine follows it to find the edges, but the readings aren't corrected for it.
- A *record* is an unbroken run of logging at one station.

## Running it
You need Stet and a C compiler. If you move the program, keep tmp/main.foreign beside it.

    stet build
    tmp/main --spike-window 250ms --off-period 1s --min-step 20 examples/survey.csv

```text
Cycles
station  cycle  off edge ms      on mV    off mV  off delay ms  result
TS-101       1         3000  -1184.300  -911.200           400  accepted
TS-101       2         7000  -1185.000  -826.400           100  rejected
TS-101       3        10200  -1185.600  -911.300           400  accepted
TS-102       1         3000  -1041.200  -835.800           400  accepted
TS-102       2         7000  -1039.700  -836.600           400  accepted

Rejected cycles
station  cycle  off edge ms  reason
TS-101       2         7000  off sample 100 ms after its edge

Stations
station  records  in cycles  accepted  rejected  mean on mV  mean off mV
TS-101         1        97%         2         1   -1184.950     -911.250
TS-102         1        96%         2         0   -1040.450     -836.200

4 accepted, 1 rejected, with a spike window of 250 ms
```

`in cycles` is the share of a station's samples that lie in a whole cycle. A low share means that the
interrupter stood still, or that noise or fast wander hid the step.

The log is a CSV file, or standard input, with the columns `station`, `time_ms` and `potential_mv`.
Each station's times have to rise. Log at least four samples a second, and three in each off period.

- `--spike-window` has to be given, since it differs from one survey to the next.
- `--off-delay` is how long after its edge an off reading is taken, or sooner in a short off period.
  It's 400ms by default. Keep it longer than the spike window, and than the interrupters' spread.
- `--off-period` is how long the interrupter is set to stay off, and `--min-step` is the least step
  that a real cycle has, in millivolts. Each is optional, and has to be above zero. **Give both,** or
  a slip or a small jump can pass for a cycle.
- `--mains` is 50 or 60, and takes out hum at that frequency. See "Mains hum".
- `--keep STATION:CYCLE` overrules a rejection. See "Keeping a cycle by hand".

It exits with 0 after a report, even if cycles were rejected, with 1 for an invalid log, 2 for a bad
option or an unreadable file, and 3 if the report couldn't be written.

## Why a cycle is rejected
The report lists the first reason that applies. NOTES.md says exactly how levels and steps are measured.

1. `off sample 100 ms after its edge`, or else `on sample 60 ms into its period`. The reading is inside
   the spike window, whose very end is inside it.
2. `samples too far apart`. With `--mains`, a gap of over 5 ms overlaps either reading's mains period.
3. `period too short`. With `--mains`, either reading is 25 ms or less before the next edge.
4. `off period of 600 ms`. The off period differs from `--off-period` by more than a tenth of that, plus
   the longer of the sample gaps just before its two edges. Or else the off reading is inside the spike
   window of a switch that came `--off-period` before the next edge, since a slip can make an edge early.
5. `step too small`. The step is under `--min-step`.
6. `off sample is wild`, or else `on sample is wild`. The reading is more than half of the step from the
   level at it, or it's an *outlier*, which is more than a whole step beyond the two levels.
7. `samples too far apart`. With `--mains`, gaps beside an edge leave it in doubt that a reading is
   clear of the switch, since hum gets through a gap and can move the edge.

## Keeping a cycle by hand
If you've looked at the trace and trust a rejected cycle, name its station and number, as in
`--keep TS-7:3`. Give the option once for each cycle. Its result is then `kept`, it leaves the list of
rejected cycles, and it counts as accepted everywhere. Two kinds of cycle can't be kept:

- One has its off sample inside the spike window. If the trace shows that the spike was over, give a
  shorter `--spike-window`.
- With `--mains`, the other may have a sample from the spike window or from another period mixed into a
  reading. That's so if reason 1, 3 or 7 applies, even if the cycle is listed for another. Reason 2 can
  only be overruled if the gap is well clear of the switch.

If you name such a cycle, or one that the log doesn't have, or the value has the wrong form, there's no
report. The exit code is 2, and the message gives the value and says why.

## Mains hum
**Give `--mains` beside a power line, or wherever the log shows hum, and log 1,000 samples a second.**
Each sample is then replaced by the mean over the *mains period* that ends at it, which is 20 ms at
50 Hz and 16.667 ms at 60 Hz. Edges, readings, levels and the checks below all go by those smoothed
potentials.

A smoothed reading reaches back in time, so the spike window is 25 ms longer than you gave, wherever
it's used. The report's last line gives the longer one. The Stations table also gains `ac mV`, which is
the AC voltage at the accepted off readings.

## How far to trust it
Nothing is proved about the C routine. It runs in a sandbox, and its answers are checked. **The checks
and proofs go by the edges that the routine reports.** That those are the real switches, and that it
finds them all, is only tested.

### Checked on every call of the routine
- Each index is inside the record, each reading is after its own edge and before the next, and no two
  cycles overlap. If an answer breaks that, the program stops and prints no report.
- The potential rises at the off edge, stays up until the off reading or for 2 s, and falls at the next
  edge. If it doesn't, the answer is no cycle. NOTES.md gives this check in full.

### Proved, whatever the routine answers
If the log can't be read in full, there's no report, and the exit code isn't 0. The rest holds whenever
there is a report. A kept cycle counts as accepted, except where a rule names it.

- Each row that's read adds one sample, and each station's times rise.
- A station's records are all of its samples, cut at each pause and nowhere else.
- With `--mains`, each smoothed potential is the exact mean over its mains period, to the nearest
  microvolt. Only a record's first mains period is left out. Without `--mains`, nothing is smoothed.
- The routine is given each record, and asked for cycles until it has no more. A station's cycles are
  exactly the answers that pass the checks above. The check of the potentials never throws out a flat
  cycle with a step of 5 mV or more.
- Each cycle is measured once, from the very samples that the routine chose.
- `--off-period` and `--min-step` play no part in finding cycles, or in their readings.
- A cycle that isn't kept is rejected for the first reason in "Why a cycle is rejected" that applies,
  and accepted if none does. Its levels and its step are worked out exactly. Whether a reading is an
  outlier is the routine's word, and is only tested.
- A cycle whose off sample is inside the spike window is never accepted or kept.
- With `--mains`, an accepted reading is smoothed only from samples that are past the spike window
  that you gave, and over 25 ms before the next edge.
- `--keep` changes only the result of a cycle that it names, and only from rejected to kept. A kept
  cycle is counted once, and its row says `kept`.
- Without `--mains`, any rejected cycle can be kept, unless its off sample is inside the spike window.
  With `--mains`, it's only tested that some can be kept.
- A station's means are those of its accepted cycles, to the nearest microvolt. Rejected cycles can't
  move them, and a station with no accepted cycle has no means.
- A station's two counts are the numbers of its accepted and its rejected cycles.
- `in cycles` is the share of a station's samples that lie in one of its reported cycles, rounded down.
- `ac mV` comes from just the samples in the mains periods of the accepted off readings. Taking their
  root mean square is only tested.
- Each cycle has a row, each rejected cycle has another with its reason, and each station has one.
  The rows are in order, and have the right figures. The totals cover all of the stations.

### Only tested
The tests' waveforms are all made up. They have from 1 to 20,000 samples a second, and steps of up to
1 V. Their faults include wander, polarisation, spikes, kicks, slips, noise, hum, sloped edges, uneven
clocks and an interrupter that starts late or stops early.

- The routine finds every cycle, at its true edges, and chooses the samples as NOTES.md says.
- With `--mains`, hum of up to twenty times the step neither hides nor makes a cycle, and under a
  thousandth of it is left. No spike or other period gets into an accepted reading, on an uneven clock
  with no hum, or with hum and long gaps beside the edges.
- A slip of up to 5 s costs no cycle that it doesn't touch, and is never an accepted reading. One just
  before a switch-off lets no spike in.
- Steady noise and wander make no cycle.
- The check of the potentials keeps real cycles that aren't flat, and asks for an eighth of the step.
- The routine stays inside its memory. That test needs the C compiler's sanitizers, or it's skipped.
- A valid log with valid options gets a report.
- The options, the named file and each of its rows are read rightly, and a bad one gets its message.
- The report has the right headings and layout, and writes its times rightly.

## Finding your way in the code
- legacy/ has the C routine. Start at wavesplit.c, which lists its stages in order.
- src/main.stet is the command. A station's log goes from station.stet to measurements.stet, which gets
  its cycles from splitter.stet and has verdicts.stet judge them.
- src/made_up/ makes the tests' logs, and src/by_subject/ has the tests on each subject, such as wander.
  The scripts in test/ try the built program. Run `stet prove` and `stet test --scripts` after a change.
- NOTES.md has the rules that must always hold.
