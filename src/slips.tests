// Tries logs in which the leads come off. What's right comes from the interrupter's schedule.
import ./measurements { Settings, measure_record }
import ./samples { Millivolts, Sample }

type Step = Int where 20 <= it <= 1000

// The log reads `potential` from one time up to the other.
data Slip { from: Duration, end: Duration, potential: Millivolts }

fn with_slips(record: [Sample], slips: [Slip]) -> List<Sample> {
  record.map(sample => {
    slip = slips.first_where(slip => slip.from <= sample.time < slip.end)
    Sample { ..sample, potential: slip?.potential else sample.potential }
  })
}

type Lead = Int where 1 <= it <= 600      // in milliseconds
type Window = Int where 0 <= it <= 450    // in milliseconds
type Margin = Int where 1 <= it <= 300    // in milliseconds
type Overshoot = Int where 1 <= it <= 45  // in percent of the step, and too little to be wild

test "no slip just before a switch-off gets a reading from its spike accepted" (
  step: Step,
  lead: Lead,
  window: Window,
  margin: Margin,
  overshoot: Overshoot,
) {
  gap = each(2ms, 10ms, 100ms, 250ms)
  record = List.filled_by(10s / gap, i => {
    since_switch = (i * gap.ms()) % 4000 - 3000
    percent = if since_switch < 0 { -100 } else if since_switch <= window { overshoot } else { 0 }
    Sample { time: i * gap, potential: Millivolts.units(10 * step * percent - 870_000) }
  })

  settings = Settings {
    spike_window: window * 1ms,
    off_delay: (window + margin) * 1ms,
    off_period: 1s,
    mains: if gap == 2ms { 50 } else { none },
  }

  slip = Slip { from: 3s - lead * 1ms, end: 3s, potential: 0 }
  for cycle in measure_record(with_slips(record, [slip]), settings) {
    if cycle.is_accepted() { expect cycle.off.potential == -870 }
  }
}
