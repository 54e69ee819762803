// Takes each cycle's two readings from a record, and applies the spike window to them.

import ./samples { Millivolts, Sample, times_rise }
import ./splitter { Cycle, find_cycles }

pub data Timing {
  spike_window: Duration,  // how long after an edge the samples are worthless
  off_delay: Duration,     // how long after its edge the routine aims to take an off reading
}

// The switch itself came just before its edge's sample, so the true delay is never shorter.
pub data Reading { potential: Millivolts, delay: Duration }

pub type Verdict = accepted | off_in_spike | on_in_spike

pub data Measurement {
  off_edge_time: Duration,
  sample_count: Size,
  on: Reading,
  off: Reading,
  verdict: Verdict,
}

pub fn Measurement.is_accepted(self) -> Bool { @verdict is :accepted }

fn reading(sample: Sample, edge: Sample) -> Reading {
  Reading { potential: sample.potential, delay: sample.time - edge.time }
}

fn Reading.is_in_spike(self, spike_window: Duration) -> Bool { @delay <= spike_window }

fn judge(on: Reading, off: Reading, spike_window: Duration) -> Verdict {
  if off.is_in_spike(spike_window) { return :off_in_spike }
  if on.is_in_spike(spike_window) { return :on_in_spike }
  :accepted
}

fn measure(record: [Sample], cycle: Cycle, spike_window: Duration) -> Measurement {
  require cycle.lies_in(0, record.size)

  on = reading(record[cycle.on], record[cycle.start])
  off = reading(record[cycle.off], record[cycle.off_edge])
  Measurement {
    off_edge_time: record[cycle.off_edge].time,
    sample_count: cycle.next_edge - cycle.start,
    on,
    off,
    verdict: judge(on, off, spike_window),
  }
}

// What a cycle's measurement has to say, in terms of the record alone.
spec fn describes(measured: Measurement, record: [Sample], cycle: Cycle, window: Duration) -> Bool {
  if not cycle.lies_in(0, record.size) { return false }
  on_delay = record[cycle.on].time - record[cycle.start].time
  off_delay = record[cycle.off].time - record[cycle.off_edge].time

  measured.off_edge_time == record[cycle.off_edge].time
    and measured.on == Reading { potential: record[cycle.on].potential, delay: on_delay }
    and measured.off == Reading { potential: record[cycle.off].potential, delay: off_delay }
    and (measured.verdict is :off_in_spike) == (off_delay <= window)
    and (measured.verdict is :accepted) == (off_delay > window and on_delay > window)
}

pub fn measure_record(record: [Sample], timing: Timing) -> List<Measurement> {
  proved require times_rise(record)

  // Each cycle that the routine found is measured once, in order.
  claim last find_cycles returned cycles
    and result.size == cycles.size
    and every i, cycle in cycles { describes(result[i], record, cycle, timing.spike_window) }

  // Each reading was taken later than its edge, and the cycles are in order of time.
  claim every measured in result { measured.on.delay > 0s and measured.off.delay > 0s }
  claim every i in 1..result.size { result[i - 1].off_edge_time < result[i].off_edge_time }

  // An accepted off potential was really logged, after the spike had passed.
  claim every measured in result {
    if measured.is_accepted() {
      any sample in record {
        sample.potential == measured.off.potential
          and sample.time - measured.off_edge_time > timing.spike_window
      }
    }
  }

  find_cycles(record, timing.off_delay).map(cycle => measure(record, cycle, timing.spike_window))
}
