# Limits
These are the ways that the program is known to go wrong, as found on made-up waveforms. README.md
explains the words.

## These can give a wrong average, with no warning
### Setting up
- A log taken with the leads swapped has to be negated first, or its on and off readings change places.
- Without `--off-period` and `--min-step`, a slip can get a spike accepted, and any sudden jump of 5 mV
  can pass for a cycle.
- If the interrupters are out of step by more than the off delay, the off reading may be taken while a
  rectifier is still on. The off edge is the change that crosses halfway.
- A second interrupter that's briefly late counts as a kick, so the reading comes from before it
  switches. With 200 ms off and a window of 50 ms, one that makes a quarter of the step and is 120 ms
  late gets -910 mV accepted for -830. Keep the interrupters' spread under half of the off period.

### Kicks that aren't seen
The three kinds below aren't seen. One that fills under a quarter of its period is harmless, since the
last quarter isn't read, unless the period has just two samples or the record's start cuts it. A longer
one can be read, and accepted.

- A kick of under a third of the step moves the reading by its own height, or by up to half of the step
  the other way as it decays. With `--mains`, it's the smoothed kick that counts, which is up to 20 ms
  longer, and lower if it's brief or decays fast.
- A kick looks like a late second interrupter if it fills half of its period, or if it fills over a
  quarter and lasts 200 ms or more. It's still seen if it lasts up to 2 s, and a kick at least half as
  long was seen at the switch before. With `--mains`, smoothing can stretch a kick of 190 ms that far.
  After a record's first 600 ms on, one such kick gets -899 mV accepted as the on reading for -890.
- A kick looks like a slip if it seems to rest at the old level for 50 ms on its way down. At 20
  samples a second or fewer, that takes only one sample.

### Slips that get into a reading
- No reading is wild for being out by half of the step or less.
- A slip that fills most of a second around a reading, or half of the samples that give its level,
  becomes that level. In a slow log, one sample can do that. It's then only wild if it's over a step
  beyond the levels.
- A slip in an on period can make a cycle that's accepted, if it happens to fit both options. It has
  to be within a step of the off level, or be taken for that level, as where its 30 s has no whole
  off period. Without the options that's common.
- A slip just before a switch-off makes the edge early, so the off reading may be in the spike. Only
  `--off-period` catches that.
- A slip just before an edge that has a sample partway through it can make that sample a reading.
- A slip that hides a switch can leave a reading in that switch's spike.
- With `--mains`, a brief slip is diluted until it isn't wild. One of 900 mV for 1 ms moves a reading
  by 45 mV at 50 Hz, and that's accepted on a step of 250 mV.

### Hum that gets into a reading
- Without `--mains`, hum doesn't average out, since a GPS-timed interrupter meets it at the same phase
  in every cycle. 40 mV of it can make an off potential of -830 mV read -853, and a little more can
  hide every cycle.
- The wrong frequency leaves up to a fifth of the hum. Mains that's 0.1 Hz out leaves 0.2%.
- From 1,000 evenly spaced samples a second, under a thousandth of steady hum is left, but a slower
  clock leaves more. Of 60 Hz hum, 0.5% is left at 250 samples a second, and 1.5% at 200.
- An uneven clock leaves more too. At 1,000 a second, one dropped sample leaves up to 0.4%, and a gap
  of 5 ms up to 8%. With strong hum that can also move an edge, and so let the spike or the next
  period into a reading.

### Wander, noise and slow logs
- The readings aren't corrected for wander.
- A sudden jump of stray current can't be told from a switch. Sudden means within about half a second,
  or a few samples, so log at least four samples a second where there's stray current.
- Below four samples a second, wander can make a cycle, as when it turns every 2 or 3 s.
- A burst of noise in a quiet log can make a cycle that's accepted, if it happens to fit both options.
  Without them that's common, and so are cycles from wander, if the logger rounds to 5 mV or more.
- At one sample a second, steady noise makes a cycle about once in 100 hours of logging, and more
  often in a slower log.
- A logger that takes about one sample in each cycle can show a slow cycle that isn't there.

### What the check of the routine's answers misses
- An on period can pass for off if wander or depolarisation has lifted it by an eighth of the step.
- Nothing is checked between the off reading and the next edge.

## These can misplace an edge
A misplaced edge may in turn let a reading from a spike, or from the next period, be accepted.

- With 12 s on, 3 s off and the leads off for the first 2.75 s, a switch-off at 14,900 ms is listed
  at 15,000.
- An edge is late by as long as its kick lasts. With `--mains`, it may be up to 25 ms after its switch.
- An edge can move by a sample, if that sample is near halfway between the levels. That takes a
  sloped edge with noise, or polarisation as large as the sudden step.
- A spike that stays flat for 300 ms or more, or that fills most of a short period, can be taken for
  a level. An edge is then misplaced, and the cycle rejected, if the spike window covers the spike.
- Wander of several times the limit below can misplace or hide an edge, mostly beside a spike. So
  distrust the cycles next to a gap in the list.

## These can lose or reject sound cycles
A lost cycle is better than a false one, since `in cycles` usually shows the loss. It may not, though,
and no check can tell that the routine skipped a cycle.

### The logger and the interrupter
- A short, slow and noisy record may lose cycles, above all if its off periods are two samples at one
  a second. Polarisation can hide those too.
- At one sample a second, with spikes, polarisation, noise, hum, wander and an uneven clock together,
  under 1 record in 100 loses some cycles. More do with more noise.
- A change that takes over about a second is wander. One sample partway through an edge is usually
  fine, down to one sample a second. But at two a second or fewer, an edge with two makes no cycle.
- In a slow log, a sample partway through each edge can still cost cycles under wander near the limit,
  under strong polarisation, or if there's only one cycle and it's noisy or in a long record.
- A logger's 5 mV flicker can hide brief off periods, such as 0.2 s in every 10 s, however large the
  step. The flicker is listed in their place, so `in cycles` doesn't show the loss.
- Periods of 30 s or more can be lost, even in a clean log. `in cycles` shows that.
- If the step changes suddenly, as when a rectifier is adjusted, up to a minute's cycles may be lost.
- `--off-period` rejects some sound cycles because their reading might be in the spike. One example is
  off for 1200 ms in place of 1 s, and is read at 400 ms with a window of 200 ms.

### Spikes and kicks
- A spike can hide off periods of two samples, at any rate, and one as large as the step hides them
  all. Log at least three samples in each.
- Spikes of ten times the step can hide every short off period.
- A period with only one sample before its kick is in no cycle.
- A kick that's larger than the step can make a sound reading wild.
- Noise of over a tenth of the step can pass for a kick, and so make a reading earlier.

### Wander
**The limit on wander is a tenth of the step each second,** however far it goes. With a step of 100 mV,
that's 10 mV a second.

- Faster wander may cost cycles, and `in cycles` shows that.
- Wander within the limit can cost cycles below four samples a second, or if spikes, ringing or noise
  leave little of each period at its level.
- It may also tip a cycle that's near the limit on its off period, its step or a wild reading.
- In a record of a few seconds, wander near the limit now and then has its one short off period taken
  for a spike, and the cycle is lost.

### Slips
Leads that are off for up to 5 s should cost no cycle that they don't touch. A cycle runs from its
switch-on until the next one has held for 50 ms, and one that a slip touches may be rejected or left
out. But a slip can't be told from switching, and may cost up to a minute's cycles, unless all of these
hold:

- The step is 20 mV or more, and each period lasts 200 ms or more. There are at least four samples a
  second, and three in an on period. At one a second, a slip may cost the cycles in its 30 s.
- The slip goes one and a half steps or more beyond the levels. If they wander, it has to clear all
  that they reach within two minutes of it, by as much again as they span.
- Within a minute of it, there's a whole cycle that no slip touches, and one for each slip. Such a
  cycle needs 200 ms and three samples of an on period on each side.
- There are at most 12 slips in three minutes, and they don't come at even intervals of 35 s or less.
  Slips that are so near each other go to about the same potential.

Even so, a few drawn logs lose a cycle: about 1 in 150 with spikes, polarisation and noise, and 1 in 60
with wander at the limit too. Most have only one untouched cycle, a large flat spike, or that wander.

The rule for slips can also misfire. If a record has only one or two cycles, or a few uneven ones, and
as many smaller jumps of 16 mV or more between them, its real off periods may be taken for slips.

### Hum
- A burst of hum of half the step or more costs the cycles in it, and perhaps those within 4 s.
- With `--mains`, from 1,000 evenly spaced samples a second, a steady sine wave of up to twenty times
  the step neither hides nor makes a cycle. What's left of it can still tip a cycle that's at a limit,
  such as the least step of 5 mV.
- With `--mains`, a log of under 200 samples a second has all of its cycles rejected, and none of them
  can be kept.
- With `--mains`, a gap beside an edge may reject a cycle whose readings were sound.
- With `--mains`, a period of barely over 50 ms can be lost, and so can a record's first cycle if its
  on period is under 70 ms.
