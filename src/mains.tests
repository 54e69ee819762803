import big { Integer }

// Each pair is a time in microseconds, and a potential in microvolts.
fn logged(points: [(Int, Int)]) -> List<Sample> {
  points.map(((time, potential)) => Sample {
    time: time * 1us,
    potential: Millivolts.units(potential),
  })
}

test "samples less than a mains period after the first have no smoothed potential" {
  expect smooth([], 50) == [] and smooth(logged([(0, 7)]), 50) == []

  record = logged([(0, 7), (16_666, 7), (16_667, 7), (19_999, 7), (20_000, 7)])
  expect smooth(record, 50) == record[4..] and smooth(record, 60) == record[2..]
}

test "a step becomes a ramp, since the samples are joined by straight lines" {
  record = logged(List.filled_by(10, i => (5000 * i, if i < 5 { 0 } else { 800 })))
  expect smooth(record, 50).map(sample => sample.potential.units) == [0, 100, 300, 500, 700, 800]
}

test "a mean is rounded to a microvolt, and only an exact tie goes to the even one" {
  (rise, gap, mean) = each(
    (1, 20_000, 0),
    (3, 20_000, 2),
    (-1, 20_000, 0),
    (-3, 20_000, -2),
    (1, 20_001, 1),
    (-1, 20_001, -1),
  )

  expect smooth(logged([(0, 0), (gap, rise)]), 50) == logged([(gap, mean)])
}

test "the longest gap and the largest potentials don't overflow" {
  (low, high, latest) = (Int.min_value(), Int.max_value(), 1 << 60)
  expect smooth(logged([(-latest, low), (latest, high)]), 50) == logged([(latest, high - 80_000)])
  expect smooth(logged([(-latest, low), (latest, low)]), 60) == logged([(latest, low)])
}

// Each line's share is its height at the middle of the part that's in the period, times that part's
// width. The shares are added up as exact fractions.
fn slow_mean(points: [(Int, Int)], end: Int, period: Int) -> Int {
  var top = Integer.from_int(0), bottom = Integer.from_int(1)
  for i in 1..points.size {
    ((early, from), (late, to)) = (points[i - 1], points[i])
    (left, right) = (max(early, end - period), min(late, end))
    if left >= right { continue }

    share = Integer.from_int(from)
      .mul_int(2 * late - left - right)
      .add(Integer.from_int(to).mul_int(left + right - 2 * early))
      .mul_int(right - left)
    top = top.mul_int(2 * (late - early)).add(share.mul(bottom))
    bottom = bottom.mul_int(2 * (late - early))
  }

  top.div_rounded(bottom.mul_int(period), :half_even)?.to_int() else panic("a mean fits")
}

type Gap = Int where 1 <= it <= 30_000

test "smoothing matches a slow model, on any clock" (steps: List<(Gap, Int)>) {
  (mains, period) = each((50, 20_000), (60, 16_667))
  pace = each(1, 8)
  var points = List<(Int, Int)>(), now = -40_000
  for (gap, potential) in steps.first_items(40) {
    now += gap.ceil_div(pace)
    points.push((now, potential))
  }

  expected = points
    .filter(((time, _)) => time - points[0].0 >= period)
    .map(((time, _)) => (time, slow_mean(points, time, period)))
  expect smooth(logged(points), mains) == logged(expected)
}
