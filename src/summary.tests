import ./measurements { Reading }
import ./verdicts { Verdict }

fn cycle(on: Millivolts, off: Millivolts, verdict: Verdict = :accepted) -> Measurement {
  Measurement {
    off_edge_time: 0s,
    sample_count: 400,
    on: Reading { potential: on, delay: 1s },
    off: Reading { potential: off, delay: 1s },
    verdict,
  }
}

test "only the accepted cycles are averaged" {
  cycles = [
    cycle(-1200, -900),
    cycle(-1100, -300, :off_in_spike),
    cycle(-1900, -950, :on_in_spike),
    cycle(-1201, -905),
  ]
  expect summarize(cycles)
    == Summary { accepted: 2, rejected: 2, averages: Averages { on: -1200.5, off: -902.5 } }
}

test "with no accepted cycle there's no average" {
  expect summarize([]) == Summary { accepted: 0, rejected: 0, averages: none }
  expect summarize([cycle(-1200, -300, :off_in_spike)])
    == Summary { accepted: 0, rejected: 1, averages: none }
}

test "a mean is rounded to the nearest microvolt, and a tie to the even one" {
  expect mean([-1, -1, 0]) == -0.667
  expect mean([-0.001, -0.002]) == -0.002 and mean([-0.002, -0.003]) == -0.002
}

test "the largest potentials don't overflow" {
  extreme = Millivolts.units(each(Int.min_value(), Int.max_value()))
  expect mean([extreme, extreme, extreme]) == extreme
}

test "the AC voltage pools the samples of the accepted cycles, each about its own off reading" {
  few = Measurement { ..cycle(-1200, -900), behind_off: [-800] }
  many = Measurement { ..cycle(-1300, -1000), behind_off: [-1000, -1000, -1000] }
  rejected = Measurement { ..cycle(-1200, -900, :off_wild), behind_off: [5000] }
  expect ac_voltage([few, rejected, many]) == 50
  expect ac_voltage([rejected]) is none and ac_voltage([]) is none
}

test "the AC voltage is rounded to a millivolt, with halves up" {
  expect root_mean_square([0]) == 0 and root_mean_square([499]) == 0
  expect root_mean_square([-500]) == 1 and root_mean_square([2500, -2500]) == 3
  expect root_mean_square([2500, -2499]) == 2

  widest = i128(Int.max_value()) - Int.min_value()
  expect root_mean_square([widest, -widest]) == 18_446_744_073_709_552
}

test "the AC voltage is within half a millivolt of the exact root" (first: i32, others: List<i32>) {
  microvolts = ([first] + others).map(value => i128(value))
  (root, squares) = (i128(root_mean_square(microvolts)), microvolts.sum(value => value * value))
  (low, high) = (max(1000 * root - 500, 0), 1000 * root + 500)
  expect low * low * microvolts.size <= squares < high * high * microvolts.size
}

test "a kept cycle counts as accepted, in the means and in the AC voltage" {
  cycles = [
    Measurement { ..cycle(-1200, -900), behind_off: [-900, -900, -900] },
    Measurement { ..cycle(-1300, -1000, :kept), behind_off: [-900] },
  ]
  expect summarize(cycles)
    == Summary { accepted: 2, rejected: 0, averages: Averages { on: -1250, off: -950 } }
  expect ac_voltage(cycles) == 50
}
