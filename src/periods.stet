// Cuts a cycle out of its record, as an on period and an off period that can be treated alike.

import ./samples { Sample }
import ./splitter { Cycle }

pub data Period {
  samples: [Sample],  // from its edge up to the next one
  reading: Sample,
  next_edge: Sample,
  is_outlier: Bool,  // whether the reading is over a step beyond the routine's two levels
} where not samples.is_empty()

// The on period, and then the off period.
pub fn periods_of(record: [Sample], cycle: Cycle) -> (Period, Period) {
  require cycle.lies_in(0, record.size)

  on = Period {
    samples: record[cycle.start..cycle.off_edge],
    reading: record[cycle.on],
    next_edge: record[cycle.off_edge],
    is_outlier: cycle.on_is_outlier,
  }

  off = Period {
    samples: record[cycle.off_edge..cycle.next_edge],
    reading: record[cycle.off],
    next_edge: record[cycle.next_edge],
    is_outlier: cycle.off_is_outlier,
  }

  (on, off)
}

pub fn Period.edge(self) -> Sample { @samples[0] }
pub fn Period.length(self) -> Duration { @next_edge.time - @edge().time }

// How long the reading is after the edge, and before the next one.
pub fn Period.delay(self) -> Duration { @reading.time - @edge().time }
pub fn Period.time_left(self) -> Duration { @next_edge.time - @reading.time }

// The switch that ends the period came at some time in this gap.
pub fn Period.last_gap(self) -> Duration { @next_edge.time - @samples[@samples.size - 1].time }
