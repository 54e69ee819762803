import ./measurements { Reading, Verdict }

fn cycle(on: Millivolts, off: Millivolts, verdict: Verdict = :accepted) -> Measurement {
  Measurement {
    off_edge_time: 0s,
    sample_count: 400,
    on: Reading { potential: on, delay: 1s },
    off: Reading { potential: off, delay: 1s },
    verdict,
  }
}

test "only the accepted cycles are averaged" {
  cycles = [
    cycle(-1200, -900),
    cycle(-1100, -300, :off_in_spike),
    cycle(-1900, -950, :on_in_spike),
    cycle(-1201, -905),
  ]
  expect summarize(cycles)
    == Summary { accepted: 2, rejected: 2, averages: Averages { on: -1200.5, off: -902.5 } }
}

test "with no accepted cycle there's no average" {
  expect summarize([]) == Summary { accepted: 0, rejected: 0, averages: none }
  expect summarize([cycle(-1200, -300, :off_in_spike)])
    == Summary { accepted: 0, rejected: 1, averages: none }
}

test "a mean is rounded to the nearest microvolt, and a tie to the even one" {
  expect mean([-1, -1, 0]) == -0.667
  expect mean([-0.001, -0.002]) == -0.002 and mean([-0.002, -0.003]) == -0.002
}

test "the largest potentials don't overflow" {
  extreme = Millivolts.units(each(Int.min_value(), Int.max_value()))
  expect mean([extreme, extreme, extreme]) == extreme
}
