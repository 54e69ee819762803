// A smoothed reading is a mean of logged samples. This says whether one of those may come from the
// spike window or from another period, in which case the reading is mixed.

import ./mains { Mains, has_long_gap, has_share, has_witnesses, is_vouched_for, lag, reach }
import ./periods { Period }
import ./samples { Sample, times_rise }
import ./splitter { Cycle }
import ./survey_settings { Settings }

// Whether every logged sample with a share in a smoothed reading is past the spike window that was
// given, and over 25 ms before the edge that ends its period.
spec fn is_unmixed(
  logged: [Sample],
  edge: Sample,
  taken: Sample,
  next_edge: Sample,
  settings: Settings,
) -> Bool {
  mains = settings.mains else return true
  every at, sample in logged {
    if has_share(logged, at, taken.time, mains) {
      sample.time - edge.time > settings.spike_window and next_edge.time - sample.time > 25ms
    }
  }
}

pub spec fn are_unmixed(
  logged: [Sample],
  record: [Sample],
  cycle: Cycle,
  settings: Settings,
) -> Bool {
  if not cycle.lies_in(0, record.size) { return false }
  off_edge = record[cycle.off_edge]
  is_unmixed(logged, record[cycle.start], record[cycle.on], off_edge, settings)
    and is_unmixed(logged, off_edge, record[cycle.off], record[cycle.next_edge], settings)
}

// Smoothing may show the switch that ends a period as much as `lag` late.
pub fn ends_too_soon(period: Period) -> Bool { period.time_left() <= lag }

// How long after its switch a smoothed reading has to be. That's the survey's usual window, unless
// a long gap makes the reading reach further back. Such a cycle is rejected for the gap, so the
// longer window only decides whether it can be kept.
fn window_at(logged: [Sample], time: Duration, settings: Settings, mains: Mains) -> Duration {
  proved require times_rise(logged)

  if not has_long_gap(logged, time, mains) { return settings.window() }
  settings.spike_window + max(lag, reach(logged, time, mains))
}

// Whether a smoothed reading is sure to come from its own period alone, past the spike window.
fn is_surely_unmixed(logged: [Sample], period: Period, settings: Settings) -> Bool {
  proved require times_rise(logged), times_rise(period.samples)
  claim if result {
    is_unmixed(logged, period.edge(), period.reading, period.next_edge, settings)
  }

  claim match settings.mains {
    some(mains) => if result {
      has_witnesses(logged, period.samples, period.reading.time, settings.window(), mains)
    }
    none => result
  }

  mains = settings.mains else return true
  time = period.reading.time
  window = window_at(logged, time, settings, mains)
  not ends_too_soon(period) and is_vouched_for(logged, period.samples, time, window, mains)
}

// Whether a spike or another period may have a share in either of a cycle's readings.
pub fn may_be_mixed(logged: [Sample], on: Period, off: Period, settings: Settings) -> Bool {
  proved require times_rise(logged), times_rise(on.samples), times_rise(off.samples)
  claim if result {
    settings.mains is not none
  } else {
    is_unmixed(logged, on.edge(), on.reading, on.next_edge, settings)
      and is_unmixed(logged, off.edge(), off.reading, off.next_edge, settings)
  }

  not (is_surely_unmixed(logged, on, settings) and is_surely_unmixed(logged, off, settings))
}
