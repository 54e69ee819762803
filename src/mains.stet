// Takes the mains hum out of a record, by averaging over one mains period.

import ./samples { Millivolts, Sample, times_rise }

pub type Mains = Int where it == 50 or it == 60, "has to be 50 or 60"

// A line across a longer gap doesn't follow the hum.
const longest_gap = 5ms

// How far back a smoothed potential may reach, and so how late it may show an edge. That's the
// longer mains period, and the gap that it starts in.
pub const lag = 25ms

spec fn length_of(mains: Mains) -> Duration {
  if mains == 60 { 16.667ms } else { 20ms }
}

fn period_of(mains: Mains) -> Duration {
  if mains == 50 { 20ms } else { 16_667us }
}

// Twice the area under the line between two samples, in microvolts times microseconds.
fn trapezoid(from: Sample, to: Sample) -> i128 {
  (i128(from.potential.units) + to.potential.units) * (to.time.micros() - from.time.micros())
}

// The mean over a period that starts on the line from `before` to `after`, `width` ahead of
// `after`. `rest` is the sum of the trapezoids from there on.
fn mean(
  before: Sample,
  after: Sample,
  width: Duration,
  rest: i128,
  period: Duration,
) -> Millivolts {
  require before.time < after.time, period > 0s

  // The line's share is a rectangle less a triangle, and only the triangle can have a fraction.
  gap = after.time.micros() - before.time.micros()
  rectangle = 2 * i128(after.potential.units) * width.micros()
  scaled = (i128(after.potential.units) - before.potential.units) * width.micros() * width.micros()
  triangle = scaled.floor_div(gap)

  // Any fraction rounds as a half would. Multiplying through by the gap instead could overflow.
  halves = 2 * (rest + rectangle - triangle) - (if triangle * gap == scaled { 0 } else { 1 })
  Millivolts.units(Int(halves.div_round(4 * period.micros(), :half_even) else never))
}

// Gives each sample the mean over the mains period that ends at it, with the samples joined by
// straight lines. Those that are less than a period after the first are left out.
pub fn smooth(record: [Sample], mains: Mains) -> List<Sample> {
  proved require times_rise(record)

  period = period_of(mains)
  var smoothed = List<Sample>()
  smoothed.reserve(record.size)

  // The first sample after the period's start, and the sum of the trapezoids from it to the end.
  var inside = 0, area: i128 = 0
  for at in 1..record.size {
    time = record[at].time
    area += trapezoid(record[at - 1], record[at])
    while time - record[inside].time >= period {
      area -= trapezoid(record[inside], record[inside + 1])
      inside += 1
    }

    if inside == 0 { continue }
    width = period - (time - record[inside].time)
    potential = mean(record[inside - 1], record[inside], width, area, period)
    smoothed.push(Sample { time, potential })
  }

  smoothed
}

// The first sample that's in the mains period ending at `end`, and not at its very start.
fn first_inside(record: [Sample], end: Duration, mains: Mains) -> Int {
  record.partition_point(sample => end - sample.time >= period_of(mains))
}

// Whether a gap of over 5 ms overlaps the mains period that ends at `end`, and doesn't just touch
// it.
pub spec fn is_sparse(record: [Sample], end: Duration, mains: Mains) -> Bool {
  any at in 1..record.size {
    record[at].time - record[at - 1].time > 5ms
      and record[at - 1].time < end
      and end - record[at].time < length_of(mains)
  }
}

pub fn has_long_gap(record: [Sample], end: Duration, mains: Mains) -> Bool {
  proved require times_rise(record)
  claim result == is_sparse(record, end, mains)

  for at in max(first_inside(record, end, mains), 1)..record.size {
    if record[at - 1].time >= end { break }
    if record[at].time - record[at - 1].time > longest_gap { return true }
  }

  false
}

// The potentials in the mains period that ends at `end`, but for one at its very start.
pub spec fn potentials_in(record: [Sample], end: Duration, mains: Mains) -> [Millivolts] {
  record
    .filter(sample => sample.time <= end and end - sample.time < length_of(mains))
    .map(sample => sample.potential)
}

pub fn potentials_until(record: [Sample], end: Duration, mains: Mains) -> List<Millivolts> {
  proved require times_rise(record)
  claim result == potentials_in(record, end, mains)

  until_end = record[..record.partition_point(sample => sample.time <= end)]
  until_end[first_inside(until_end, end, mains)..].map(sample => sample.potential)
}

// Hum gets through a long gap, and can then make an edge early or late. But a sample whose mains
// period has no such gap shows the true level. So one that's over `window` before the reading shows
// that the spike has passed, and one a mains period after it that the next switch hasn't come.
pub fn is_vouched_for(
  logged: [Sample],
  period: [Sample],
  reading: Duration,
  window: Duration,
  mains: Mains,
) -> Bool {
  proved require times_rise(logged)
  claim result == has_witnesses(logged, period, reading, window, mains)

  period.any(
    sample => reading - sample.time > window and not has_long_gap(logged, sample.time, mains)
  )
    and period.any(
      sample => sample.time - reading >= period_of(mains)
        and not has_long_gap(logged, sample.time, mains)
    )
}

pub spec fn has_witnesses(
  logged: [Sample],
  period: [Sample],
  reading: Duration,
  window: Duration,
  mains: Mains,
) -> Bool {
  (any early in period {
    reading - early.time > window and not is_sparse(logged, early.time, mains)
  })
    and any late in period {
      late.time - reading >= length_of(mains) and not is_sparse(logged, late.time, mains)
    }
}
