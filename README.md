# Interrupter Waveform Splitter
Splits the pipe potentials that were logged in an interrupted survey into an on and an instant-off
reading for each cycle. An older C routine, in legacy/, finds the switching edges and chooses the
samples. The command rejects each cycle that has a reading inside the survey's spike window, and
averages the rest for each test station.

## Running it
Build it with `stet build`, which needs a C compiler. Keep tmp/main.foreign beside the program.

    tmp/main --spike-window 250ms examples/survey.csv

```text
Cycles
station  cycle  off edge ms      on mV    off mV  off delay ms  result
TS-101       1         3000  -1184.300  -911.200           400  accepted
TS-101       2         7000  -1185.000  -826.400           100  rejected
TS-101       3        10200  -1185.600  -911.300           400  accepted
TS-102       1         3000  -1041.200  -835.800           400  accepted
TS-102       2         7000  -1039.700  -836.600           400  accepted

Rejected cycles
station  cycle  off edge ms  reason
TS-101       2         7000  off sample 100 ms after its edge

Stations
station  records  in cycles  accepted  rejected  mean on mV  mean off mV
TS-101         1        97%         2         1   -1184.950     -911.250
TS-102         1        96%         2         0   -1040.450     -836.200

4 accepted, 1 rejected, with a spike window of 250 ms
```

The log is a CSV file, or standard input, with the columns `station`, `time_ms` and `potential_mv`.
Each station's times have to rise.

- `--spike-window` is how long after an edge the samples are worthless. It has no default.
- `--off-delay` is how long after its edge the routine aims to take an off reading, 400ms by default.
  It takes the reading sooner in a short off period. Keep it longer than the spike window.
- `records` counts a station's unbroken runs of logging, and `in cycles` is the share of its samples
  that lie in a cycle. A low share means that the interrupter stood still, or that noise or fast
  wander hid the step. Only whole cycles count, so a little is left over at each record's ends.

It exits with 0 after a report, even if cycles were rejected, with 1 for an invalid log, 2 for a bad
option or an unreadable file, and 3 if the report couldn't be written.

## Wander
Earth currents and stray currents move the on and off levels together. The routine follows that, and
takes only a sudden step for a switch. The readings are still the logged samples, uncorrected. There
are two limits:

- **The levels may wander by up to a tenth of the step each second,** however far. With a step of
  100 mV, that's 10 mV a second. Faster wander may cost cycles, and `in cycles` shows that.
- **A sudden jump of stray current can't be told from a switch.** Sudden means within about half a
  second, or a few samples, so log at least four samples a second where there's stray current.

## How far to trust it
**Checked on every call of the C routine,** which runs in a sandbox: each index is inside the record,
each reading is after its own edge and before the next, and no two cycles overlap. If an answer
breaks that, the program stops and prints no report.

**Proved,** for any answers that pass that check:
- Each cycle found in a record is measured once, from the very samples that the routine chose.
- A cycle is accepted exactly when both readings come later than the spike window after their edges.
- A station's means are those of its accepted cycles, to the nearest microvolt. Rejected cycles can't
  move them, and a station with no accepted cycle has none.
- A station's two counts are the numbers of its accepted and its rejected cycles.

**Only tested,** on made-up waveforms: that the routine finds the true edges, with wander and without,
reading the log, splitting it at pauses, gathering all of a station's records, and printing the
report with its totals.

**Known to go wrong,** on a small share of made-up waveforms:
- Wander within the limit can cost cycles if spikes, ringing or noise leave little of each period at
  its level. It can also move an edge by a sample, if that sample is near halfway between the levels.
- A spike that stays flat for 300 ms or more can be taken for a level.
- Wander of several times the limit can misplace or hide an edge, mostly beside a spike. So distrust
  the cycles next to a gap in the list.
