import ./made_up/waves { sampled }

// A period whose edge is at 10 s.
fn period(gap: Duration, millivolts: [Millivolts]) -> List<Sample> { sampled(millivolts, gap, 10s) }

test "the median of an even number is exactly the mean of the middle two" {
  expect median([7]) == 14 and median([9, -50, 2]) == 4 and median([2, 90, -50, 1]) == 3

  extreme = each(Int.min_value(), Int.max_value())
  expect median([extreme, extreme]) == 2 * i128(extreme)
}

test "a level takes in the samples that are just a second away, and no others" {
  millivolts: List<Millivolts> = [500, 100, 1, 2, 3, 4, 50, 600]
  expect level_at(period(500ms, millivolts), 12s, 0s) == in_half_microvolts(3)
  expect level_at(period(1s, millivolts), 11s, 0s) == in_half_microvolts(50.5)
  expect level_at(period(1s, millivolts), 17s, 0s) == in_half_microvolts(325)
  expect level_at(period(1s + 1us, millivolts), 11s + 1us, 0s) == in_half_microvolts(100)
}

test "a level leaves out the spike window, up to its last instant" {
  samples = period(100ms, [900, 800, 700, 10])
  expect level_at(samples, 10.3s, 200ms) == in_half_microvolts(10)
  expect level_at(samples, 10.3s, 200ms - 1us) == in_half_microvolts(355)
}

test "the step is from the end of the on period to the first clear sample of the off one" {
  on = period(1s, [-1500, -1300, -1210, -1200])
  off = period(1s, [-400, -900, -910, -990])
  expect step_between(on, off, 200ms) == in_half_microvolts(300)
  expect step_between(on, off, 1s) == in_half_microvolts(255)
}
