// Takes each cycle's two readings from a record, and judges whether they can be trusted.

import ./levels { HalfMicrovolts, in_half_microvolts, is_in_spike, level_of, step_of }
import ./mains {
  Mains, has_long_gap, has_share, has_witnesses, is_sparse, is_vouched_for, lag, potentials_in,
  potentials_until, reach, smooth,
}
import ./periods { Period, periods_of }
import ./samples { Millivolts, Sample, times_rise }
import ./splitter { Cycle, are_apart, find_cycles }
import ./survey_settings { Settings }

// The delay counts from the edge's sample, and not from the switch itself.
pub data Reading { potential: Millivolts, delay: Duration }

pub type Verdict =
  | accepted
  | kept  // rejected, but then kept by hand
  | off_in_spike
  | on_in_spike
  | gap_at_reading
  | period_too_short
  | wrong_off_period(length: Duration)
  | step_too_small
  | off_wild
  | on_wild
  | gap_beside_edge

pub data Measurement {
  off_edge_time: Duration,
  sample_count: Size,
  on: Reading,
  off: Reading,
  verdict: Verdict,
  behind_off: List<Millivolts> = [],  // what was logged in the off reading's mains period
  may_be_mixed: Bool = false,  // whether a spike or another period may have a share in a reading
}

// A kept cycle counts as accepted.
pub fn Measurement.is_accepted(self) -> Bool { @verdict is :accepted | :kept }

fn reading_of(period: Period) -> Reading {
  Reading { potential: period.reading.potential, delay: period.delay() }
}

// Each switch came at some time in the gap before its edge, so a length may be out by that much.
fn fits(length: Duration, gap: Duration, setting: Duration) -> Bool {
  error = (i128(length.micros()) - setting.micros()).abs()
  10 * (error - gap.micros()) <= setting.micros()
}

// A slip just before the switch-off makes its edge early, so this times it from the next edge.
fn clears_latest_switch(off: Period, setting: Duration, window: Duration) -> Bool {
  time_left = i128(off.next_edge.time.micros()) - off.reading.time.micros()
  setting.micros() - time_left > window.micros()
}

fn is_wild(period: Period, step: HalfMicrovolts, window: Duration) -> Bool {
  // A long run of outliers is its own level, so only the routine's levels can show it.
  if period.is_outlier { return true }

  level = levels.level_at(period.samples, period.reading.time, window)
  2 * (in_half_microvolts(period.reading.potential) - level).abs() > step
}

// Whether a sample is more than half of the step from the level at it.
spec fn strays(sample: Sample, period: [Sample], step: Int, window: Duration) -> Bool {
  height = 2 * sample.potential.units - level_of(period, sample.time, window)
  not (-step <= 2 * height <= step)
}

// Whether an off period is out by more than a tenth of the setting, plus the longer of the gaps
// before its two edges.
spec fn is_mistimed(record: [Sample], cycle: Cycle, setting: Duration) -> Bool {
  if not cycle.lies_in(0, record.size) { return false }
  excess = (record[cycle.next_edge].time - record[cycle.off_edge].time).micros() - setting.micros()
  [cycle.off_edge, cycle.next_edge].all(edge => {
    allowed = setting.micros() + 10 * (record[edge].time - record[edge - 1].time).micros()
    not (-allowed <= 10 * excess <= allowed)
  })
}

// Whether the off reading is inside the window of a switch that came `setting` before the next
// edge.
spec fn may_be_in_spike(
  record: [Sample],
  cycle: Cycle,
  setting: Duration,
  window: Duration,
) -> Bool {
  if not cycle.lies_in(0, record.size) { return false }
  latest_switch = record[cycle.next_edge].time.micros() - setting.micros()
  record[cycle.off].time.micros() <= latest_switch + window.micros()
}

// Whether a cycle is rejected for the first reason that applies, and accepted if none does.
spec fn is_fair(
  verdict: Verdict,
  logged: [Sample],
  record: [Sample],
  cycle: Cycle,
  settings: Settings,
) -> Bool {
  if not cycle.lies_in(0, record.size) { return false }
  window = settings.window()
  on_period = record[cycle.start..cycle.off_edge]
  off_period = record[cycle.off_edge..cycle.next_edge]
  step = step_of(on_period, off_period, window)

  // Each of these includes those above it.
  off_is_clear = record[cycle.off].time - off_period[0].time > window
  are_clear = off_is_clear and record[cycle.on].time - on_period[0].time > window
  are_dense = are_clear
    and not (settings.mains is some(mains)
      and (is_sparse(logged, record[cycle.on].time, mains)
        or is_sparse(logged, record[cycle.off].time, mains)))
  are_early = are_dense
    and (settings.mains is none
      or (record[cycle.off_edge].time - record[cycle.on].time > 25ms
        and record[cycle.next_edge].time - record[cycle.off].time > 25ms))
  is_timely = are_early
    and not (settings.off_period is some(setting)
      and (is_mistimed(record, cycle, setting) or may_be_in_spike(record, cycle, setting, window)))
  is_large = is_timely and not (settings.min_step is some(least) and step < 2 * least.units)
  off_is_sound = is_large
    and not cycle.off_is_outlier
    and not strays(record[cycle.off], off_period, step, window)
  are_sound = off_is_sound
    and not cycle.on_is_outlier
    and not strays(record[cycle.on], on_period, step, window)
  are_placed = are_sound
    and not (settings.mains is some(mains)
      and not (has_witnesses(logged, on_period, record[cycle.on].time, window, mains)
        and has_witnesses(logged, off_period, record[cycle.off].time, window, mains)))

  match verdict {
    :off_in_spike => not off_is_clear
    :on_in_spike => off_is_clear and not are_clear
    :gap_at_reading => are_clear and not are_dense
    :period_too_short => are_dense and not are_early
    :wrong_off_period(length) =>
      are_early and not is_timely and length == record[cycle.next_edge].time - off_period[0].time
    :step_too_small => is_timely and not is_large
    :off_wild => is_large and not off_is_sound
    :on_wild => off_is_sound and not are_sound
    :gap_beside_edge => are_sound and not are_placed
    :accepted => are_placed
    :kept => false
  }
}

// Whether every logged sample with a share in a smoothed reading is past the spike window that was
// given, and over 25 ms before the edge that ends its period.
spec fn is_unmixed(
  logged: [Sample],
  edge: Sample,
  taken: Sample,
  next_edge: Sample,
  settings: Settings,
) -> Bool {
  mains = settings.mains else return true
  every at, sample in logged {
    if has_share(logged, at, taken.time, mains) {
      sample.time - edge.time > settings.spike_window and next_edge.time - sample.time > 25ms
    }
  }
}

spec fn are_unmixed(logged: [Sample], record: [Sample], cycle: Cycle, settings: Settings) -> Bool {
  if not cycle.lies_in(0, record.size) { return false }
  off_edge = record[cycle.off_edge]
  is_unmixed(logged, record[cycle.start], record[cycle.on], off_edge, settings)
    and is_unmixed(logged, off_edge, record[cycle.off], record[cycle.next_edge], settings)
}

fn judge(logged: [Sample], record: [Sample], cycle: Cycle, settings: Settings) -> Verdict {
  proved require times_rise(logged), times_rise(record)
  require cycle.lies_in(0, record.size)
  claim is_fair(result, logged, record, cycle, settings)
  claim if result is :accepted { are_unmixed(logged, record, cycle, settings) }

  (on, off) = periods_of(record, cycle)
  window = settings.window()
  if is_in_spike(off.delay(), window) { return :off_in_spike }
  if is_in_spike(on.delay(), window) { return :on_in_spike }

  if settings.mains is some(mains) {
    if [on, off].any(period => has_long_gap(logged, period.reading.time, mains)) {
      return :gap_at_reading
    }

    if [on, off].any(ends_too_soon) { return :period_too_short }
  }

  if settings.off_period is some(setting) {
    gap = max(on.last_gap(), off.last_gap())
    if not fits(off.length(), gap, setting) or not clears_latest_switch(off, setting, window) {
      return :wrong_off_period(off.length())
    }
  }

  step = levels.step_between(on.samples, off.samples, window)
  if settings.min_step is some(least) and step < in_half_microvolts(least) {
    return :step_too_small
  }

  if is_wild(off, step, window) { return :off_wild }
  if is_wild(on, step, window) { return :on_wild }

  // Every other way for a reading to be mixed has its own reason above.
  if may_be_mixed(logged, on, off, settings) { :gap_beside_edge } else { :accepted }
}

// Smoothing may show the switch that ends a period as much as `lag` late.
fn ends_too_soon(period: Period) -> Bool { period.time_left() <= lag }

// How long after its switch a smoothed reading has to be. That's the survey's usual window, unless
// a long gap makes the reading reach further back. Such a cycle is rejected for the gap, so the
// longer window only decides whether it can be kept.
fn window_at(logged: [Sample], time: Duration, settings: Settings, mains: Mains) -> Duration {
  proved require times_rise(logged)

  if not has_long_gap(logged, time, mains) { return settings.window() }
  settings.spike_window + max(lag, reach(logged, time, mains))
}

// Whether a smoothed reading is sure to come from its own period alone, past the spike window.
fn is_surely_unmixed(logged: [Sample], period: Period, settings: Settings) -> Bool {
  proved require times_rise(logged), times_rise(period.samples)
  claim if result {
    is_unmixed(logged, period.edge(), period.reading, period.next_edge, settings)
  }

  claim match settings.mains {
    some(mains) => if result {
      has_witnesses(logged, period.samples, period.reading.time, settings.window(), mains)
    }
    none => result
  }

  mains = settings.mains else return true
  time = period.reading.time
  window = window_at(logged, time, settings, mains)
  not ends_too_soon(period) and is_vouched_for(logged, period.samples, time, window, mains)
}

// Whether a spike or another period may have a share in either of a cycle's readings.
fn may_be_mixed(logged: [Sample], on: Period, off: Period, settings: Settings) -> Bool {
  proved require times_rise(logged), times_rise(on.samples), times_rise(off.samples)
  claim if result {
    settings.mains is not none
  } else {
    is_unmixed(logged, on.edge(), on.reading, on.next_edge, settings)
      and is_unmixed(logged, off.edge(), off.reading, off.next_edge, settings)
  }

  not (is_surely_unmixed(logged, on, settings) and is_surely_unmixed(logged, off, settings))
}

fn measure(logged: [Sample], record: [Sample], cycle: Cycle, settings: Settings) -> Measurement {
  proved require times_rise(logged), times_rise(record)
  require cycle.lies_in(0, record.size)

  (on, off) = periods_of(record, cycle)
  verdict = judge(logged, record, cycle, settings)
  Measurement {
    off_edge_time: off.edge().time,
    sample_count: cycle.next_edge - cycle.start,
    on: reading_of(on),
    off: reading_of(off),
    verdict,
    behind_off: match settings.mains {
      some(mains) => potentials_until(logged, off.reading.time, mains)
      none => []
    },
    // A rejection only gives the first reason that applies, and so leaves this open.
    may_be_mixed: verdict is not :accepted and may_be_mixed(logged, on, off, settings),
  }
}

// What a cycle's measurement has to say, in terms of the record alone.
spec fn describes(
  measured: Measurement,
  logged: [Sample],
  record: [Sample],
  cycle: Cycle,
  settings: Settings,
) -> Bool {
  if not cycle.lies_in(0, record.size) { return false }
  on_delay = record[cycle.on].time - record[cycle.start].time
  off_delay = record[cycle.off].time - record[cycle.off_edge].time

  measured.off_edge_time == record[cycle.off_edge].time
    and measured.sample_count == cycle.next_edge - cycle.start
    and measured.on == Reading { potential: record[cycle.on].potential, delay: on_delay }
    and measured.off == Reading { potential: record[cycle.off].potential, delay: off_delay }
    and is_fair(measured.verdict, logged, record, cycle, settings)
    and (measured.may_be_mixed or are_unmixed(logged, record, cycle, settings))
    and match settings.mains {
      some(mains) => measured.behind_off == potentials_in(logged, record[cycle.off].time, mains)
      none => measured.behind_off.is_empty() and not measured.may_be_mixed
    }
}

spec fn is_in_a_cycle(cycles: [Cycle], at: Int) -> Bool {
  any cycle in cycles { cycle.start <= at < cycle.next_edge }
}

// How many of the samples in `from..end` lie in some cycle.
spec fn samples_in(cycles: [Cycle], from: Int, end: Int) -> Int {
  range_list(from, end).count(at => is_in_a_cycle(cycles, at))
}

proof fn lengths_add_up(cycles: [Cycle], end: Int) {
  require end >= 0, are_apart(cycles)
  require every cycle in cycles { 0 <= cycle.start < cycle.next_edge <= end }
  claim samples_in(cycles, 0, end) == cycles.sum(cycle => cycle.next_edge - cycle.start)

  if cycles.last() is some(last) {
    earlier = cycles[..cycles.size - 1]
    lengths_add_up(earlier, last.start)

    // Before the last cycle only the earlier ones count. In it every sample does, and after it
    // none.
    prove every at in 0..last.start { is_in_a_cycle(cycles, at) == is_in_a_cycle(earlier, at) }
    prove samples_in(cycles, last.start, last.next_edge) == last.next_edge - last.start
    prove samples_in(cycles, last.next_edge, end) == 0
  }
}

// Whether a cycle is rejected for the spike window exactly if one of its readings is inside it,
// and for its off reading exactly if that is.
pub spec fn Measurement.is_judged_by(self, window: Duration) -> Bool {
  (@verdict is :off_in_spike | :on_in_spike) == (@off.delay <= window or @on.delay <= window)
    and (@verdict is :off_in_spike) == (@off.delay <= window)
}

// The cycles come from `record`, which is either `logged` itself or its smoothed samples.
fn measure_cycles(logged: [Sample], record: [Sample], settings: Settings) -> List<Measurement> {
  proved require times_rise(logged), times_rise(record)

  // Each cycle that the routine found in this record is measured once, in order.
  claim before find_cycles(given, off_delay) { given == record and off_delay == settings.off_delay }
  claim last find_cycles returned cycles
    and result.size == cycles.size
    and every i, cycle in cycles { describes(result[i], logged, record, cycle, settings) }

  claim every measured in result { measured.is_judged_by(settings.window()) }

  // The samples that are counted are just those in a cycle, so one that the routine skips shows.
  claim last find_cycles returned cycles
    and result.sum(measured => measured.sample_count) == samples_in(cycles, 0, record.size)
  claim result.sum(measured => measured.sample_count) <= record.size

  // Each reading was taken later than its edge, and the cycles are in order of time.
  claim every measured in result { measured.on.delay > 0s and measured.off.delay > 0s }
  claim every i in 1..result.size { result[i - 1].off_edge_time < result[i].off_edge_time }

  // An accepted off potential is really in the record, after the spike had passed.
  claim every measured in result {
    if measured.is_accepted() {
      any sample in record {
        sample.potential == measured.off.potential
          and sample.time - measured.off_edge_time > settings.window()
      }
    }
  }

  found = find_cycles(record, settings.off_delay)
  proof lengths_add_up(found, record.size)
  found.map(cycle => measure(logged, record, cycle, settings))
}

pub fn measure_record(logged: [Sample], settings: Settings) -> List<Measurement> {
  proved require times_rise(logged)

  // Everything comes from the smoothed potentials if there's a frequency, and else from the log.
  claim before measure_cycles(given, record, used) {
    given == logged and used == settings and match settings.mains {
      some(mains) => record == smooth(logged, mains)
      none => record == logged
    }
  }

  claim last measure_cycles returned cycles and result == cycles
  claim every measured in result { measured.is_judged_by(settings.window()) }
  claim result.sum(measured => measured.sample_count) <= logged.size

  match settings.mains {
    some(mains) => measure_cycles(logged, smooth(logged, mains), settings)
    none => measure_cycles(logged, logged, settings)
  }
}
