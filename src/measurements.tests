import ./waves { interrupted, sampled }

fn verdicts(periods: [Int], spike_window: Duration) -> List<Verdict> {
  measure_record(sampled(interrupted(periods)), Settings { spike_window, off_delay: 400ms })
    .map(measured => measured.verdict)
}

test "a short off period's reading is in the spike, and is rejected" {
  record = sampled(interrupted([300, 100, 300, 9, 50], spike: 400))
  on = Reading { potential: -1200, delay: 2240ms }
  expect measure_record(record, Settings { spike_window: 200ms, off_delay: 400ms }) == [
    Measurement {
      off_edge_time: 3s,
      sample_count: 400,
      on,
      off: Reading { potential: -900, delay: 400ms },
      verdict: :accepted,
    },
    Measurement {
      off_edge_time: 7s,
      sample_count: 309,
      on,
      off: Reading { potential: -830, delay: 60ms },
      verdict: :off_in_spike,
    },
  ]
}

test "the window includes its last instant" {
  expect verdicts([300, 100, 50], 400ms - 1us) == [:accepted]
  expect verdicts([300, 100, 50], 400ms) == [:off_in_spike]
}

test "a window of zero rejects nothing, and a huge one everything" {
  expect verdicts([6, 6, 6], 0ms) == [:accepted]
  expect verdicts([300, 100, 50], 1_000_000h) == [:off_in_spike]
}

test "an on reading in the spike is rejected too, but the off reading is named first" {
  expect verdicts([300, 100, 10, 100, 10, 10, 50], 200ms)
    == [:accepted, :on_in_spike, :off_in_spike]
}

test "a record may have begun just after a switch, so its start counts as an edge" {
  expect verdicts([20, 100, 50], 200ms) == [:on_in_spike]
}

// In millivolts. Any potential at all is tried too.
type Slip = Int where -400 <= it <= 400

test "whatever is logged in place of a reading, what's averaged is within half a step of the truth" (
  slip: Slip,
  anything: Millivolts,
) {
  var record = sampled(interrupted([300, 100, 300, 100, 300, 100, 50]))
  at = each(624, 740)  // The second cycle's readings.
  record[at].potential = each(record[at].potential + Millivolts(slip), anything)

  cycles = measure_record(record, Settings { spike_window: 100ms, off_delay: 400ms })
  expect cycles.count(cycle => cycle.is_accepted()) >= 2
  for cycle in cycles {
    is_sound = -1350 <= cycle.on.potential <= -1050 and -1050 <= cycle.off.potential <= -750
    expect cycle.is_accepted() == is_sound
  }
}
