# Reviews
Bugs 1 to 3 and 5 to 7 below have since been fixed, within README.md's limits. The owner chose to leave
bugs 4 and 8, and README.md warns of them.

## 2027-01-07, of commit 98cc591
Four bugs were found, all in which cycles and readings come out of a waveform. None was found in
`--keep` itself, in reading the log or the options, or in speed.

**What I tried,** all through the built program:
- 38,000 drawn logs, each held to its true switches. They had cycles of 0.4 to 60 s, 4 to 1,000
  samples a second, noise, wander, polarisation, ringing, spikes in both directions, hum with and
  without `--mains`, dropped samples, and coarse loggers. Also slips of one sample to 5 s.
- Logs that were cut short or given twice, with a BOM, CRLF, odd names, and extreme numbers and times.
- Good and bad values of each option, and `--keep` on cycles that can and can't be kept.
- 2.7 million samples, 500,000 records, and 50,000 stations with 25,000 `--keep`s. None took over 5 s.

The inputs below use this shell function, whose times are in milliseconds:

```sh
log() {  # log GAP END 'awk code that sets the potential v from the time t'
  awk "BEGIN { print \"station,time_ms,potential_mv\"
    for (t = 0; t < $2; t += $1) { $3; printf \"A,%d,%.0f\\n\", t, v } }"
}
```

### Bug 1. An off reading is taken from the next switch-on's spike, and accepted
The interrupter is 0.8 s on and 0.2 s off. For 80 ms after each switch, the spike kicks against the
step.

```sh
log 1 3500 'x = t % 1000; v = x < 800 ? -1170 : -870
  if (x >= 800 && x < 880) v = -1300; if (t >= 1000 && x < 80) v = -740' |
  tmp/main --spike-window 100ms --off-period 200ms --min-step 20
```

- **Right:** a mean off of -870 mV, or else no accepted cycle. SPEC.md has each off sample before the
  next edge, and NOTES.md's rules 8 and 16 have it in its own period. README.md says that a cycle with
  such a spike is rejected if the window covers the spike, as it does here.
- **Seen:** 3 accepted, a mean off of **-740.000**, and no warning. Each off edge is 80 ms late, and
  each reading is 29 ms after the rectifier came back on. The mean is the same with `--mains 50`.

Spikes of 600 mV that decay with a time constant of 30 ms do it too, with `--mains 50`: -850 mV reads
-815.350. So does a spike of one sample, at four samples a second and 0.5 s off.

### Bug 2. One slip of half a second loses 30 s of cycles, and `in cycles` doesn't show it
The log is clean, with 3 s on, 1 s off, a step of 100 mV and 100 samples a second. The lead slips once.

```sh
log 10 122000 'v = t % 4000 < 3000 ? -970 : -870; if (t >= 7300 && t < 7800) v = 0' |
  tmp/main --spike-window 200ms --off-period 1s --min-step 20
```

- **Right:** the 29 cycles that the slip doesn't touch are accepted. If any are lost, `in cycles`
  shows it, as README.md promises. It only warns of such a loss at one sample a second.
- **Seen:** 23 accepted, and `in cycles` is **98%**, just as with no slip. None of the seven real
  cycles from 3 to 27 s is listed. The slip is listed in their place.

With `log 10 30000` the station has no average, though six cycles are sound. If the slip also lasts
until 8300, it's the station's only cycle, and the mean off is **0.000**. README.md warns that such a
slip may be accepted, but not that every sound cycle goes.

### Bug 3. A slip just before the switch-off gets a reading from the spike window accepted
There are four samples a second, and the spike lasts 300 ms. One sample, the last before the switch at
3000, is 0 mV.

```sh
log 250 6000 'x = t % 4000; v = x < 3000 ? -1170 : x < 3300 ? -780 : -870; if (t == 2750) v = 0' |
  tmp/main --spike-window 300ms --off-period 1s --min-step 20
```

- **Right:** an edge at 3000 and -870 mV, as without the slip, or else a rejection. SPEC.md says that
  an off sample inside the spike window never enters an average, and rule 8 that each edge is a real
  switch. README.md's warning is only about an edge with a partway sample, and this has none.
- **Seen:** the edge is 2750, and **-780.000** is accepted with an off delay of 500 ms. That sample
  is 250 ms after the switch.

A slip of 100 ms does the same at 100 samples a second, with a window of 350 ms.

### Bug 4. A logger's 5 mV flicker hides a step of 300 mV, if the off period is a small share
The interrupter is 9.8 s on and 0.2 s off, and the logger's last digit flickers by 5 mV.

```sh
log 10 65000 'v = t % 10000 < 9800 ? -1150 : -850; if (t % 200 < 100) v -= 5' |
  tmp/main --spike-window 50ms --off-period 200ms --min-step 20
```

- **Right:** 6 accepted, as with a flicker of 4 mV. It's under 2% of the step. README.md warns that a
  coarse logger can make false cycles, but not that it hides the real ones.
- **Seen:** **0 accepted** and 318 rejected, with no average, and `in cycles` is 99%.

Gaussian noise of 2 mV, rounded to 5 mV, also lost all 20 cycles in each of 10 logs, and did so again
at 14.7 s on and 0.3 s off. At 29 s on and 1 s off it mostly lost 2 of 20.

### For the owner to decide
These are known gaps or look deliberate, but could hurt. I tried each. Where a mean is given, the true
off potential is -870 mV, there are two or three cycles, and there's no warning.

- **Should `--keep` take an on reading from the spike window?** Without `--mains` it does, and moved a
  mean on from -1170 to -1336.667. With `--mains`, no cycle of a log under 200 samples a second can be
  kept, however sound. See the open question in NOTES.md.
- **Does rule 16 hold on an uneven clock?** NOTES.md says always, and README.md says not. With gaps
  of up to 5 ms and hum of twenty times the step, 13 of 1,500 cycles were accepted with some of the
  spike in their off reading. The off delay was just past the window.
- **Should hum get a warning?** 30 mV of it without `--mains` gave -844.756. 150 mV at 60 Hz with
  `--mains 50` gave -892.723.
- **Should more slips be caught?** One of 1 s in an on period fits `--off-period 1s`, and gave
  -652.500. One reading that was out by just under half of the step gave -823.333. With `--mains`, one
  sample of 0 mV gave -855.500.
- **Should interrupters that are out of step get a warning?** One that was 500 ms late gave -970.000.
- **Should swapped leads get a warning?** The on and off readings change places, and the mean off was
  1170.000. Only NOTES.md says to negate such a log. `--off-period` can't tell if on and off are as long.
- **Do long periods matter?** A clean log of 30 s on and 30 s off that starts on a switch gave 1 of its
  4 cycles, and all 4 if it started a second later. One of 4 minutes on and 1 off gave none.
  `in cycles` shows the loss, but README.md gives no longest period.
- **Does strong depolarisation matter?** With a sudden step of 30 mV, and up to 60 mV more with a time
  constant of 1 s, a clean log of 3 s on and 1 s off gave no cycles. `in cycles` shows the loss. With
  0.2 s off and no `--off-period`, readings from the next on period were accepted.

## 2027-01-07, a second review, of commit 535632f
The code is as it was for the review above, so those four bugs are still open. This one looked
elsewhere, and found four more, again all in which cycles and readings come out of a waveform.

**What I tried,** all through the built program:
- About 60,000 drawn logs, each held to its true switches. They had leads that were off at either end,
  an adjusted rectifier, a jump in both levels, a stuck interrupter, overrange values, a slow filter, a
  growing step, spikes on one edge only, and wander at the limit with 23 kinds of cycle. With
  `--mains`, they had harmonics and rectifier ripple, at up to 2,000 samples a second.
- A logger whose rate changes within a record, and off periods of two to four samples.
- The log and the program through links, pipes, closed streams, a folder, and the report as input. Odd
  line ends, quotes, extra columns, decimal commas, UTF-16, and ties in rounding. I found no bug there.
- One record of 43 million samples, which is 12 hours at 1,000 a second. It took 17 s and 3 GB.

The inputs use the function `log` from the review above.

### Bug 5. If the logger speeds up at each switch, the off reading is taken too early, and accepted
The interrupter is 3 s on and 1 s off, and a second one switches off 300 ms late. The logger takes 1,000
samples a second for 300 ms after each switch, and 20 a second otherwise. That's all one record.

```sh
log g 13000 'x = t % 4000; v = x < 3000 ? -1170 : x < 3300 ? -970 : -870
  g = x % 3000 < 300 ? 1 : 50' |
  tmp/main --spike-window 200ms --off-period 1s --min-step 20
```

- **Right:** -870 mV at an off delay of 400 ms, as with a steady `g = 1` or `g = 50`. NOTES.md takes
  the first sample that's the off delay after its edge, unless that's over three quarters through the
  period, which here is 750 ms. The off delay is longer than the interrupters' spread, as README.md asks.
- **Seen:** 3 accepted at an off delay of 234 ms, a mean off of **-970.000**, and no warning.

With no late interrupter, and `g = x % 3000 < 150 ? 1 : 20`, each cycle of a clean log is rejected
instead, for an off sample 136 ms after its edge.

### Bug 6. If the leads go on after the logger starts, an on reading can come from an off period
The log is clean, with 2 s on, 2 s off and a step of 30 mV. It reads 0 mV for its first 2 s.

```sh
log 100 61000 'v = (t + 1000) % 4000 < 2000 ? -900 : -870; if (t < 2000) v = 0' |
  tmp/main --spike-window 200ms --off-period 2s --min-step 20
```

- **Right:** 14 cycles and a mean on of -900 mV. NOTES.md's rule 8 has each reading come from its own
  period. If any cycles are lost, `in cycles` shows it.
- **Seen:** cycle 1 is accepted with **-870.000 both on and off**, and the mean on is -897.273. The
  three cycles before it are missing, and `in cycles` is 93%, which is more than 11 cycles can fill.

This is rare. It came up in 6 of 1,000 drawn logs whose leads went on late.

### Bug 7. Two seconds with the leads off, at either end, lose all of a short station's cycles
The log is clean, with 3 s on, 1 s off and a step of 100 mV. The surveyor unclips the leads, and stops
the logger 2 s later.

```sh
log 10 23000 'v = t % 4000 < 3000 ? -970 : -870; if (t >= 21000) v = 0' |
  tmp/main --spike-window 200ms --off-period 1s --min-step 20
```

- **Right:** 5 accepted and a mean off of -870 mV, as without those 2 s, which touch none of the five.
  README.md puts a low `in cycles` down to a still interrupter, noise or wander, and this has none.
- **Seen:** **no cycles**, no average, and `in cycles` is 0%.

It's the same with `log 10 21000` and `if (t < 2000) v = 0`. Of 2,000 drawn logs with the leads off for
0.3 to 5 s at one end, 740 lost sound cycles. Bug 2 is much like it, but takes a slip during the log.

### Bug 8. A spike as large as the step hides every off period of two samples
The interrupter is 0.8 s on and 0.2 s off, and there are ten samples a second. The first sample of each
off period overshoots by the step of 100 mV, and the second is sound.

```sh
log 100 61000 'x = t % 1000; v = x < 800 ? -970 : x == 800 ? -770 : -870' |
  tmp/main --spike-window 50ms --off-period 200ms --min-step 20
```

- **Right:** 60 accepted at -870 mV, as with an overshoot of 50 mV. The window covers the spike, and the
  log has over four samples a second. README.md warns of this only at one sample a second, or for
  spikes of ten times the step. Where a spike fills most of a period, it promises a rejected cycle.
- **Seen:** **0 accepted and 0 rejected**, no average, and `in cycles` is 0%.

The same goes for 4.5 s on and 0.5 s off at four samples a second. Three samples in the period are enough.

### For the owner to decide
These are known gaps or look deliberate, but could hurt. I tried each, and the list above has none of them.

- **Should a short dropout end a record?** At ten samples a second, two dropped samples late in each off
  period of 1 s lost all 10 cycles. So did the logger of bug 5, if its slower rate was ten a second.
  `records` and `in cycles` show it.
- **Should an adjusted rectifier show in `in cycles`?** A step that fell from 300 to 90 mV cost 14 of 99
  cycles, as README.md allows, but the share stayed at 99%.
- **Should a large, flat spike cost every cycle?** One of four times the step, for 150 ms of a 500 ms off
  period, had all 41 rejected, though the window covered it. README.md only warns of one that lasts
  300 ms, or fills most of its period.
- **Does rule 9 hold with a spike?** NOTES.md says always, and README.md says not if little of a period
  is at its level. With one of an off period's four samples in a spike, at 20 a second, wander at the
  limit lost all 10 cycles. With no wander, all were accepted.
- **Should a cell be allowed to span lines?** A ditto mark, `"`, in a column of notes makes one row of
  each two. That's valid CSV, but half of the samples went with no warning.
