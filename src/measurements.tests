import ./made_up/faults { with_gap }
import ./made_up/waves { decaying, interrupted, sampled }
import ./survey_settings { Settings }

fn verdicts_in(periods: [Int], spike_window: Duration) -> List<Verdict> {
  measure_record(sampled(interrupted(periods)), Settings { spike_window, off_delay: 400ms })
    .map(measured => measured.verdict)
}

test "a short off period's reading is in the spike, and is rejected" {
  record = sampled(interrupted([300, 100, 300, 9, 50], spike: decaying(400)))
  on = Reading { potential: -1200, delay: 2240ms }
  expect measure_record(record, Settings { spike_window: 200ms, off_delay: 400ms }) == [
    Measurement {
      off_edge_time: 3s,
      sample_count: 400,
      on,
      off: Reading { potential: -900, delay: 400ms },
      verdict: :accepted,
    },
    Measurement {
      off_edge_time: 7s,
      sample_count: 309,
      on,
      off: Reading { potential: -830, delay: 60ms },
      verdict: :off_in_spike,
    },
  ]
}

test "the window includes its last instant" {
  expect verdicts_in([300, 100, 50], 400ms - 1us) == [:accepted]
  expect verdicts_in([300, 100, 50], 400ms) == [:off_in_spike]
}

test "a window of zero rejects nothing, and a huge one everything" {
  expect verdicts_in([6, 6, 6], 0ms) == [:accepted]
  expect verdicts_in([300, 100, 50], 1_000_000h) == [:off_in_spike]
}

test "an on reading in the spike is rejected too, but the off reading is named first" {
  expect verdicts_in([300, 100, 10, 100, 10, 10, 50], 200ms)
    == [:accepted, :on_in_spike, :off_in_spike]
}

test "a record may have begun just after a switch, so its start counts as an edge" {
  expect verdicts_in([20, 100, 50], 200ms) == [:on_in_spike]
}

// In millivolts. Any potential at all is tried too.
type Slip = Int where -400 <= it <= 400

test "whatever is logged in place of a reading, what's averaged is within half a step of the truth" (
  slip: Slip,
  anything: Millivolts,
) {
  var record = sampled(interrupted([300, 100, 300, 100, 300, 100, 50]))
  at = each(624, 740)  // The second cycle's readings.
  record[at].potential = each(record[at].potential + Millivolts(slip), anything)

  cycles = measure_record(record, Settings { spike_window: 100ms, off_delay: 400ms })
  expect cycles.count(cycle => cycle.is_accepted()) >= 2
  for cycle in cycles {
    is_sound = -1350 <= cycle.on.potential <= -1050 and -1050 <= cycle.off.potential <= -750
    expect cycle.is_accepted() == is_sound
  }
}

fn verdict_of(record: [Sample], off_period: Duration?, min_step: Millivolts?) -> Verdict {
  settings = Settings { spike_window: 200ms, off_delay: 400ms, off_period, min_step }

  [cycle] = measure_record(record, settings) else panic("the record has one cycle")
  cycle.verdict
}

test "a cycle is rejected for the first reason that applies" {
  var record = sampled(interrupted([300, 100, 50]))
  record[224].potential = -1400
  expect verdict_of(record, 1s, 300) == :on_wild

  record[340].potential = 0
  expect verdict_of(record, 1s, 300) == :off_wild
  expect verdict_of(record, 1s, 300.001) == :step_too_small
  expect verdict_of(record, 2s, 300.001) == :wrong_off_period(1s)
  expect verdict_of(record[290..], 2s, 300.001) == :on_in_spike
}

test "an off period is allowed the longer of the gaps before its edges, to the microsecond" {
  // The gap before one edge is 20 ms, and the off period lasts 1,010 ms.
  var record = sampled(interrupted([300, 101, 50]))
  record.remove(each(299, 400))
  expect verdict_of(record, 900ms, none) == :accepted
  expect verdict_of(record, 900ms - 1us, none) == :wrong_off_period(1010ms)
  expect verdict_of(record, 1_144_444us, none) == :accepted
  expect verdict_of(record, 1_144_445us, none) == :wrong_off_period(1010ms)
}

// One sample every millisecond, so that an index is a time. A smoothed edge is 10 ms after its
// switch.
fn quick(periods: [Int]) -> List<Sample> { sampled(interrupted(periods), 1ms) }

fn smoothed_cycle(
  record: [Sample],
  spike_window: Duration,
  off_period: Duration? = none,
) -> Measurement {
  settings = Settings { spike_window, off_delay: 200ms, off_period, mains: 50 }
  [cycle] = measure_record(record, settings) else panic("the record has one cycle")
  cycle
}

fn smoothed_verdict(
  record: [Sample],
  spike_window: Duration = 0ms,
  off_period: Duration? = none,
) -> Verdict {
  smoothed_cycle(record, spike_window, off_period).verdict
}

test "a gap counts if it's over 5 ms, and does more than touch the off reading's mains period" {
  // The period is from 690 to 710 ms.
  (from, to, verdict) = each(
    (684, 690, Verdict.accepted),
    (685, 691, Verdict.gap_at_reading),
    (695, 700, Verdict.accepted),
    (704, 710, Verdict.gap_at_reading),
    (710, 716, Verdict.accepted),
  )

  expect smoothed_verdict(with_gap(quick([500, 400, 100]), from, to)) == verdict
}

test "a long gap in the on reading's mains period rejects the cycle" {
  expect smoothed_verdict(with_gap(quick([500, 400, 100]), 375, 381)) == :gap_at_reading
}

test "each smoothed reading has to be over 25 ms before the edge that ends its period" {
  expect smoothed_verdict(quick([500, 97, 100])) == :period_too_short
  expect smoothed_verdict(quick([500, 98, 100])) == :accepted
  expect smoothed_verdict(quick([107, 400, 100])) == :period_too_short
  expect smoothed_verdict(quick([108, 400, 100])) == :accepted
}

test "the reasons that come with --mains follow the spike window, and are ahead of the others" {
  record = quick([500, 80, 100])
  expect smoothed_verdict(record, 0ms, 1s) == :period_too_short
  expect smoothed_verdict(with_gap(record, 375, 381), 0ms, 1s) == :gap_at_reading
  expect smoothed_verdict(with_gap(record, 375, 381), 100ms, 1s) == :off_in_spike
}

test "the latest time for the switch goes by the longer window, to the microsecond" {
  // The reading is 210 ms before the next edge.
  record = quick([500, 410, 100])
  expect smoothed_verdict(record, 165ms - 1us, 400ms) == :accepted
  expect smoothed_verdict(record, 165ms, 400ms) == :wrong_off_period(410ms)
}

test "a smoothed reading may be mixed if it's too near either end of its period" {
  (on, off, window, verdict) = each(
    (500, 97, 0ms, Verdict.period_too_short),
    (500, 98, 0ms, Verdict.accepted),
    (107, 400, 0ms, Verdict.period_too_short),
    (108, 400, 0ms, Verdict.accepted),
    (200, 400, 116ms, Verdict.on_in_spike),
    (200, 400, 116ms - 1us, Verdict.accepted),
  )

  cycle = smoothed_cycle(quick([on, off, 100]), window)
  expect cycle.verdict == verdict and cycle.may_be_mixed == (verdict is not :accepted)
}

test "a gap behind a reading only mixes it if the gap starts inside the spike window" {
  // The edges are at 20 and 210 ms, and each gap ends about 10 ms before a reading.
  (edge, window, gap_ends) = each((20, 110, 160), (210, 110, 350))
  late_by = each(0, 1)
  record = with_gap(quick([200, 400, 100]), edge + window + late_by, gap_ends)
  settings = Settings { spike_window: window * 1ms, off_delay: 150ms, mains: 50 }
  [cycle] = measure_record(record, settings) else panic("the record has one cycle")
  expect cycle.verdict == :gap_at_reading and cycle.may_be_mixed == (late_by == 0)
}

test "a gap beside an edge has a verdict of its own, if no other reason applies" {
  expect smoothed_verdict(with_gap(quick([500, 400, 100]), 502, 508), 170ms) == :gap_beside_edge
}

test "a gap beside an edge may mix a reading, though the cycle is listed for another reason" {
  whole = smoothed_cycle(quick([500, 400, 100]), 170ms, 1s)
  expect whole.verdict is :wrong_off_period(_) and not whole.may_be_mixed

  gapped = smoothed_cycle(with_gap(quick([500, 400, 100]), 502, 508), 170ms, 1s)
  expect gapped.verdict is :wrong_off_period(_) and gapped.may_be_mixed
}
