// Takes the mains hum out of a record, by averaging over one mains period.

import ./samples { Millivolts, Sample, times_rise }

pub type Mains = Int where it == 50 or it == 60, "has to be 50 or 60"

// A line across a longer gap doesn't follow the hum.
const longest_gap = 5ms

// How far back a smoothed potential may reach, and so how late it may show an edge. That's the
// longer mains period, and the gap that it starts in.
pub const lag = 25ms

spec fn length_of(mains: Mains) -> Duration {
  if mains == 60 { 16.667ms } else { 20ms }
}

fn period_of(mains: Mains) -> Duration {
  if mains == 50 { 20ms } else { 16_667us }
}

// Twice the area under the line that starts at a sample, in microvolts times microseconds.
spec fn area_after(record: [Sample], at: Int) -> Int {
  if not (0 <= at < record.size - 1) { return 0 }
  (from, to) = (record[at], record[at + 1])
  (from.potential.units + to.potential.units) * (to.time.micros() - from.time.micros())
}

// Whether `value` is the nearest whole number to a fraction, or the even one of two.
spec fn is_rounded(value: Int, top: Int, bottom: Int) -> Bool {
  error = 2 * (value * bottom - top)
  -bottom < error < bottom or (value % 2 == 0 and -bottom <= error <= bottom)
}

// Whether `value` is the mean over a period that starts `width` before the end of a line, if `rest`
// is twice the area from there on. Both sides of the fraction are multiplied by the line's gap.
spec fn is_mean(
  value: Int,
  before: Sample,
  after: Sample,
  width: Int,
  rest: Int,
  period: Int,
) -> Bool {
  gap = after.time.micros() - before.time.micros()
  at_start = before.potential.units * width + after.potential.units * (gap - width)
  is_rounded(value, (at_start + after.potential.units * gap) * width + rest * gap, 2 * period * gap)
}

// Whether a sample is the smoothed one for `record[at]`. Its period starts on the line that ends
// at `record[inside]`, so no sample before that line has a share.
spec fn is_smoothed(sample: Sample, record: [Sample], at: Int, mains: Mains) -> Bool {
  if not (0 <= at < record.size) { return false }
  period = length_of(mains).micros()
  start = record[at].time.micros() - period
  sample.time == record[at].time and any inside in 1..at + 1 {
    record[inside - 1].time.micros() <= start < record[inside].time.micros()
      and is_mean(
        sample.potential.units,
        record[inside - 1],
        record[inside],
        record[inside].time.micros() - start,
        range_list(inside, at).sum(from => area_after(record, from)),
        period,
      )
  }
}

// Ties lie at whole numbers, so any fraction that's taken from `whole` rounds as a half would.
proof fn fraction_rounds_as_half(value: Int, whole: Int, remainder: Int, gap: Int, period: Int) {
  require 0 <= remainder < gap, period > 0
  require is_rounded(value, 2 * whole - (if remainder == 0 { 0 } else { 1 }), 4 * period)
  claim is_rounded(value, whole * gap - remainder, 2 * period * gap)
}

fn trapezoid(from: Sample, to: Sample) -> i128 {
  (i128(from.potential.units) + to.potential.units) * (to.time.micros() - from.time.micros())
}

// The mean over a period that starts on the line from `before` to `after`, `width` ahead of
// `after`. `rest` is the sum of the trapezoids from there on.
fn mean(
  before: Sample,
  after: Sample,
  width: Duration,
  rest: i128,
  period: Duration,
) -> Millivolts {
  require before.time < after.time, period > 0s
  claim is_mean(result.units, before, after, width.micros(), rest, period.micros())

  // The line's share is a rectangle less a triangle, and only the triangle can have a fraction.
  gap = after.time.micros() - before.time.micros()
  rectangle = 2 * i128(after.potential.units) * width.micros()
  scaled = (i128(after.potential.units) - before.potential.units) * width.micros() * width.micros()
  triangle = scaled.floor_div(gap)

  // Any fraction rounds as a half would. Multiplying through by the gap instead could overflow.
  halves = 2 * (rest + rectangle - triangle) - (if triangle * gap == scaled { 0 } else { 1 })
  rounded = halves.div_round(4 * period.micros(), :half_even) else never

  spec whole = rest + rectangle - triangle
  spec remainder = scaled - triangle * gap
  proof fraction_rounds_as_half(rounded, whole, remainder, gap, period.micros())
  Millivolts.units(Int(rounded))
}

// Gives each sample the mean over the mains period that ends at it, with the samples joined by
// straight lines. Those that are less than a period after the first are left out.
pub fn smooth(record: [Sample], mains: Mains) -> List<Sample> {
  proved require times_rise(record)

  spec lead = record.size - result.size
  claim result.size <= record.size
  claim every at, sample in record {
    (at < lead) == (sample.time - record[0].time < length_of(mains))
  }

  claim every i, sample in result { is_smoothed(sample, record, lead + i, mains) }
  claim times_rise(result)

  period = period_of(mains)
  var smoothed = List<Sample>()
  smoothed.reserve(record.size)

  // The first sample after the period's start, and the sum of the trapezoids from it to the end.
  var inside = 0, area: i128 = 0
  for at in 1..record.size {
    invariant area == range_list(inside, at - 1).sum(from => area_after(record, from))
    invariant if inside == 0 {
      smoothed.is_empty()
    } else {
      record[at - 1].time - record[inside - 1].time >= period
    }

    invariant every i, sample in smoothed {
      is_smoothed(sample, record, at - smoothed.size + i, mains)
    }

    time = record[at].time
    area += trapezoid(record[at - 1], record[at])
    while time - record[inside].time >= period {
      invariant area == range_list(inside, at).sum(from => area_after(record, from))
      invariant if inside == 0 {
        smoothed.is_empty()
      } else {
        time - record[inside - 1].time >= period
      }

      area -= trapezoid(record[inside], record[inside + 1])
      inside += 1
    }

    if inside == 0 { continue }
    width = period - (time - record[inside].time)
    potential = mean(record[inside - 1], record[inside], width, area, period)
    smoothed.push(Sample { time, potential })
  }

  smoothed
}

// The first sample that's in the mains period ending at `end`, and not at its very start.
fn first_inside(record: [Sample], end: Duration, mains: Mains) -> Int {
  record.partition_point(sample => end - sample.time >= period_of(mains))
}

// Whether a gap of over 5 ms overlaps the mains period that ends at `end`, and doesn't just touch
// it.
pub spec fn is_sparse(record: [Sample], end: Duration, mains: Mains) -> Bool {
  any at in 1..record.size {
    record[at].time - record[at - 1].time > 5ms
      and record[at - 1].time < end
      and end - record[at].time < length_of(mains)
  }
}

pub fn has_long_gap(record: [Sample], end: Duration, mains: Mains) -> Bool {
  proved require times_rise(record)
  claim result == is_sparse(record, end, mains)

  for at in max(first_inside(record, end, mains), 1)..record.size {
    if record[at - 1].time >= end { break }
    if record[at].time - record[at - 1].time > longest_gap { return true }
  }

  false
}

// The potentials in the mains period that ends at `end`, but for one at its very start.
pub spec fn potentials_in(record: [Sample], end: Duration, mains: Mains) -> [Millivolts] {
  record
    .filter(sample => sample.time <= end and end - sample.time < length_of(mains))
    .map(sample => sample.potential)
}

pub fn potentials_until(record: [Sample], end: Duration, mains: Mains) -> List<Millivolts> {
  proved require times_rise(record)
  claim result == potentials_in(record, end, mains)

  until_end = record[..record.partition_point(sample => sample.time <= end)]
  until_end[first_inside(until_end, end, mains)..].map(sample => sample.potential)
}

// Hum gets through a long gap, and can then make an edge early or late. But a sample whose mains
// period has no such gap shows the true level. So one that's over `window` before the reading shows
// that the spike has passed, and one a mains period after it that the next switch hasn't come.
pub fn is_vouched_for(
  logged: [Sample],
  period: [Sample],
  reading: Duration,
  window: Duration,
  mains: Mains,
) -> Bool {
  proved require times_rise(logged)
  claim result == has_witnesses(logged, period, reading, window, mains)

  period.any(
    sample => reading - sample.time > window and not has_long_gap(logged, sample.time, mains)
  )
    and period.any(
      sample => sample.time - reading >= period_of(mains)
        and not has_long_gap(logged, sample.time, mains)
    )
}

pub spec fn has_witnesses(
  logged: [Sample],
  period: [Sample],
  reading: Duration,
  window: Duration,
  mains: Mains,
) -> Bool {
  (any early in period {
    reading - early.time > window and not is_sparse(logged, early.time, mains)
  })
    and any late in period {
      late.time - reading >= length_of(mains) and not is_sparse(logged, late.time, mains)
    }
}

// Whether a sample is in the mains period that ends at `end`, or starts a line that reaches into
// it.
pub spec fn has_share(record: [Sample], at: Int, end: Duration, mains: Mains) -> Bool {
  0 <= at < record.size
    and record[at].time <= end
    and end - record[min(at + 1, record.size - 1)].time < length_of(mains)
}

// How long before `end` the earliest sample with a share was logged. A long gap makes that more
// than `lag`.
pub fn reach(record: [Sample], end: Duration, mains: Mains) -> Duration {
  proved require times_rise(record)
  claim every at, sample in record {
    if has_share(record, at, end, mains) { end - sample.time <= result }
  }

  end - record[max(first_inside(record, end, mains), 1) - 1].time
}
