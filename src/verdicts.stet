// Judges whether a cycle's two readings can be trusted.

import ./levels { HalfMicrovolts, in_half_microvolts, is_in_spike, level_of, step_of }
import ./mains { has_long_gap, has_witnesses, is_sparse }
import ./mixing { are_unmixed, ends_too_soon, may_be_mixed }
import ./periods { Period, periods_of }
import ./samples { Sample, times_rise }
import ./splitter { Cycle }
import ./survey_settings { Settings }

// The reasons to reject a cycle are in the order that they're tried. README.md defines them.
pub type Verdict =
  | accepted
  | kept  // rejected, but then kept by hand
  | off_in_spike
  | on_in_spike
  | gap_at_reading
  | period_too_short
  | wrong_off_period(length: Duration)
  | step_too_small
  | off_wild
  | on_wild
  | gap_beside_edge

// Each switch came at some time in the gap before its edge, so a length may be out by that much.
fn fits(length: Duration, gap: Duration, setting: Duration) -> Bool {
  error = (i128(length.micros()) - setting.micros()).abs()
  10 * (error - gap.micros()) <= setting.micros()
}

// A slip just before the switch-off makes its edge early, so this times it from the next edge.
fn clears_latest_switch(off: Period, setting: Duration, window: Duration) -> Bool {
  time_left = i128(off.next_edge.time.micros()) - off.reading.time.micros()
  setting.micros() - time_left > window.micros()
}

fn is_wild(period: Period, step: HalfMicrovolts, window: Duration) -> Bool {
  // A long run of outliers is its own level, so only the routine's levels can show it.
  if period.is_outlier { return true }

  level = levels.level_at(period.samples, period.reading.time, window)
  2 * (in_half_microvolts(period.reading.potential) - level).abs() > step
}

// Whether a sample is more than half of the step from the level at it.
spec fn strays(sample: Sample, period: [Sample], step: Int, window: Duration) -> Bool {
  height = 2 * sample.potential.units - level_of(period, sample.time, window)
  not (-step <= 2 * height <= step)
}

// Whether an off period is out by more than a tenth of the setting, plus the longer of the gaps
// before its two edges.
spec fn is_mistimed(record: [Sample], cycle: Cycle, setting: Duration) -> Bool {
  if not cycle.lies_in(0, record.size) { return false }
  excess = (record[cycle.next_edge].time - record[cycle.off_edge].time).micros() - setting.micros()
  [cycle.off_edge, cycle.next_edge].all(edge => {
    allowed = setting.micros() + 10 * (record[edge].time - record[edge - 1].time).micros()
    not (-allowed <= 10 * excess <= allowed)
  })
}

// Whether the off reading is inside the window of a switch that came `setting` before the next
// edge.
spec fn may_be_in_spike(
  record: [Sample],
  cycle: Cycle,
  setting: Duration,
  window: Duration,
) -> Bool {
  if not cycle.lies_in(0, record.size) { return false }
  latest_switch = record[cycle.next_edge].time.micros() - setting.micros()
  record[cycle.off].time.micros() <= latest_switch + window.micros()
}

// Whether a cycle is rejected for the first reason that applies, and accepted if none does.
pub spec fn is_fair(
  verdict: Verdict,
  logged: [Sample],
  record: [Sample],
  cycle: Cycle,
  settings: Settings,
) -> Bool {
  if not cycle.lies_in(0, record.size) { return false }
  window = settings.window()
  on_period = record[cycle.start..cycle.off_edge]
  off_period = record[cycle.off_edge..cycle.next_edge]
  step = step_of(on_period, off_period, window)

  // Each of these includes those above it.
  off_is_clear = record[cycle.off].time - off_period[0].time > window
  are_clear = off_is_clear and record[cycle.on].time - on_period[0].time > window
  are_dense = are_clear
    and not (settings.mains is some(mains)
      and (is_sparse(logged, record[cycle.on].time, mains)
        or is_sparse(logged, record[cycle.off].time, mains)))
  are_early = are_dense
    and (settings.mains is none
      or (record[cycle.off_edge].time - record[cycle.on].time > 25ms
        and record[cycle.next_edge].time - record[cycle.off].time > 25ms))
  is_timely = are_early
    and not (settings.off_period is some(setting)
      and (is_mistimed(record, cycle, setting) or may_be_in_spike(record, cycle, setting, window)))
  is_large = is_timely and not (settings.min_step is some(least) and step < 2 * least.units)
  off_is_sound = is_large
    and not cycle.off_is_outlier
    and not strays(record[cycle.off], off_period, step, window)
  are_sound = off_is_sound
    and not cycle.on_is_outlier
    and not strays(record[cycle.on], on_period, step, window)
  are_placed = are_sound
    and not (settings.mains is some(mains)
      and not (has_witnesses(logged, on_period, record[cycle.on].time, window, mains)
        and has_witnesses(logged, off_period, record[cycle.off].time, window, mains)))

  match verdict {
    :off_in_spike => not off_is_clear
    :on_in_spike => off_is_clear and not are_clear
    :gap_at_reading => are_clear and not are_dense
    :period_too_short => are_dense and not are_early
    :wrong_off_period(length) =>
      are_early and not is_timely and length == record[cycle.next_edge].time - off_period[0].time
    :step_too_small => is_timely and not is_large
    :off_wild => is_large and not off_is_sound
    :on_wild => off_is_sound and not are_sound
    :gap_beside_edge => are_sound and not are_placed
    :accepted => are_placed
    :kept => false
  }
}

// The cycle is in `record`, which is either `logged` itself or its smoothed samples.
pub fn judge(logged: [Sample], record: [Sample], cycle: Cycle, settings: Settings) -> Verdict {
  proved require times_rise(logged), times_rise(record)
  require cycle.lies_in(0, record.size)
  claim is_fair(result, logged, record, cycle, settings)
  claim if result is :accepted { are_unmixed(logged, record, cycle, settings) }

  (on, off) = periods_of(record, cycle)
  window = settings.window()
  if is_in_spike(off.delay(), window) { return :off_in_spike }
  if is_in_spike(on.delay(), window) { return :on_in_spike }

  if settings.mains is some(mains) {
    if [on, off].any(period => has_long_gap(logged, period.reading.time, mains)) {
      return :gap_at_reading
    }

    if [on, off].any(ends_too_soon) { return :period_too_short }
  }

  if settings.off_period is some(setting) {
    gap = max(on.last_gap(), off.last_gap())
    if not fits(off.length(), gap, setting) or not clears_latest_switch(off, setting, window) {
      return :wrong_off_period(off.length())
    }
  }

  step = levels.step_between(on.samples, off.samples, window)
  if settings.min_step is some(least) and step < in_half_microvolts(least) {
    return :step_too_small
  }

  if is_wild(off, step, window) { return :off_wild }
  if is_wild(on, step, window) { return :on_wild }

  // Every other way for a reading to be mixed has its own reason above.
  if may_be_mixed(logged, on, off, settings) { :gap_beside_edge } else { :accepted }
}
