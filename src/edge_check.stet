// Checks a cycle against the logged potentials, so that the routine's word isn't taken for where
// the edges are. It knows neither the step nor the wander, so it only asks for what any real cycle
// shows.

import ./samples { Sample }
import ./splitter { Cycle }

// The time before an edge that shows the level. It's long enough to outvote a slope or ringing.
const level_time = 400ms

// The shortest period that the routine takes for one.
const shortest_period = 50ms

// Wander within the limit moves the levels by only a fifth of the step in this time. Over a longer
// one, the off level may really sink to where the on level was.
const steady_time = 2s

// A fifth of the smallest step.
const least_rise_microvolts = 1000

// The samples that are within `time` of the last one.
fn last_part(samples: [Sample], time: Duration) -> List<Sample> {
  require not samples.is_empty()

  end = samples[samples.size - 1].time
  samples.filter(sample => end - sample.time <= time)
}

// The most negative of `potential` and those of the samples.
fn lowest(samples: [Sample], potential: Int) -> Int {
  claim result <= potential and every sample in samples { result <= sample.potential.units }
  claim result == potential or any sample in samples { result == sample.potential.units }

  var low = potential
  for sample in samples { low = min(low, sample.potential.units) }
  low
}

// Whether the potential rises at the off edge, and stays up until the off reading. It has to keep
// an eighth of the step, or a little wander would lift the next on period into an off one.
fn rises_and_stays(record: [Sample], cycle: Cycle) -> Bool {
  require cycle.lies_in(0, record.size)

  edge = record[cycle.off_edge]
  until_reading =
    record[cycle.off_edge..=cycle.off].filter(sample => sample.time - edge.time <= steady_time)
  low = lowest(until_reading, edge.potential.units)

  // A spike may lift the period's start, and wander its end, so the lower is the better guess.
  off_level = lowest(
    last_part(record[cycle.off_edge..cycle.next_edge], shortest_period),
    edge.potential.units,
  )

  before = last_part(record[cycle.start..cycle.off_edge], level_time)
  2 * before.count(sample => {
    rise = i128(low) - sample.potential.units
    rise >= least_rise_microvolts and 8 * rise >= i128(off_level) - sample.potential.units
  }) >= before.size
}

fn falls_at_next_edge(record: [Sample], cycle: Cycle) -> Bool {
  require cycle.lies_in(0, record.size)

  before = last_part(record[cycle.off_edge..cycle.next_edge], level_time)
  2 * before.count(sample => sample.potential > record[cycle.next_edge].potential) >= before.size
}

// Whether at least half of the samples in the last 400 ms of `period` pass the test.
spec fn holds_at_end(period: [Sample], passes: fn(Sample) -> Bool) -> Bool {
  if period.is_empty() { return false }
  end = period.filter(sample => period[period.size - 1].time - sample.time <= 400ms)
  2 * end.count(passes) >= end.size
}

// What's known of a cycle that passes the check.
pub spec fn shows_switches(record: [Sample], cycle: Cycle) -> Bool {
  if not cycle.lies_in(0, record.size) { return false }
  (on, edge, off) = (record[cycle.on], record[cycle.off_edge], record[cycle.off])

  holds_at_end(
    record[cycle.start..cycle.off_edge],
    earlier => every later in record[cycle.off_edge..=cycle.off] {
      later.time - edge.time > 2s or later.potential.units >= earlier.potential.units + 1000
    },
  )
    and holds_at_end(
      record[cycle.off_edge..cycle.next_edge],
      earlier => record[cycle.next_edge].potential < earlier.potential,
    )
    and (off.time - on.time > 4s or off.potential > on.potential)
}

// Whether a cycle is flat in both periods, with a step of 5 mV or more.
spec fn is_square(record: [Sample], cycle: Cycle) -> Bool {
  if not cycle.lies_in(0, record.size) { return false }
  (on, off) = (record[cycle.on].potential, record[cycle.off].potential)

  off.units - on.units >= 5000
    and every sample in record[cycle.start..cycle.off_edge] { sample.potential == on }
    and every sample in record[cycle.off_edge..cycle.next_edge] { sample.potential == off }
    and record[cycle.next_edge].potential == on
}

pub fn is_borne_out(record: [Sample], cycle: Cycle) -> Bool {
  require cycle.lies_in(0, record.size)
  claim if result { shows_switches(record, cycle) }
  claim if is_square(record, cycle) { result }

  (on, off) = (record[cycle.on], record[cycle.off])
  rises_and_stays(record, cycle)
    and falls_at_next_edge(record, cycle)
    and (off.time - on.time > steady_time * 2 or off.potential > on.potential)
}
