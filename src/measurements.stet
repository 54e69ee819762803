// Takes each cycle's two readings from a record, and applies the spike window to them.

import ./samples { Millivolts, Sample, times_rise }
import ./splitter { Cycle, are_apart, find_cycles }

pub data Timing {
  spike_window: Duration,  // how long after an edge the samples are worthless
  off_delay: Duration,     // how long after its edge the routine aims to take an off reading
}

// The switch itself came just before its edge's sample, so the true delay is never shorter.
pub data Reading { potential: Millivolts, delay: Duration }

pub type Verdict = accepted | off_in_spike | on_in_spike

pub data Measurement {
  off_edge_time: Duration,
  sample_count: Size,
  on: Reading,
  off: Reading,
  verdict: Verdict,
}

pub fn Measurement.is_accepted(self) -> Bool { @verdict is :accepted }

fn reading(sample: Sample, edge: Sample) -> Reading {
  Reading { potential: sample.potential, delay: sample.time - edge.time }
}

fn Reading.is_in_spike(self, spike_window: Duration) -> Bool { @delay <= spike_window }

fn judge(on: Reading, off: Reading, spike_window: Duration) -> Verdict {
  if off.is_in_spike(spike_window) { return :off_in_spike }
  if on.is_in_spike(spike_window) { return :on_in_spike }
  :accepted
}

fn measure(record: [Sample], cycle: Cycle, spike_window: Duration) -> Measurement {
  require cycle.lies_in(0, record.size)

  on = reading(record[cycle.on], record[cycle.start])
  off = reading(record[cycle.off], record[cycle.off_edge])
  Measurement {
    off_edge_time: record[cycle.off_edge].time,
    sample_count: cycle.next_edge - cycle.start,
    on,
    off,
    verdict: judge(on, off, spike_window),
  }
}

// What a cycle's measurement has to say, in terms of the record alone.
spec fn describes(measured: Measurement, record: [Sample], cycle: Cycle, window: Duration) -> Bool {
  if not cycle.lies_in(0, record.size) { return false }
  on_delay = record[cycle.on].time - record[cycle.start].time
  off_delay = record[cycle.off].time - record[cycle.off_edge].time

  measured.off_edge_time == record[cycle.off_edge].time
    and measured.sample_count == cycle.next_edge - cycle.start
    and measured.on == Reading { potential: record[cycle.on].potential, delay: on_delay }
    and measured.off == Reading { potential: record[cycle.off].potential, delay: off_delay }
    and (measured.verdict is :off_in_spike) == (off_delay <= window)
    and (measured.verdict is :accepted) == (off_delay > window and on_delay > window)
}

spec fn is_in_a_cycle(cycles: [Cycle], at: Int) -> Bool {
  any cycle in cycles { cycle.start <= at < cycle.next_edge }
}

// How many of the samples in `from..end` lie in some cycle.
spec fn samples_in(cycles: [Cycle], from: Int, end: Int) -> Int {
  range_list(from, end).count(at => is_in_a_cycle(cycles, at))
}

proof fn lengths_add_up(cycles: [Cycle], end: Int) {
  require end >= 0, are_apart(cycles)
  require every cycle in cycles { 0 <= cycle.start < cycle.next_edge <= end }
  claim samples_in(cycles, 0, end) == cycles.sum(cycle => cycle.next_edge - cycle.start)

  if cycles.last() is some(last) {
    earlier = cycles[..cycles.size - 1]
    lengths_add_up(earlier, last.start)

    // Before the last cycle only the earlier ones count. In it every sample does, and after it
    // none.
    prove every at in 0..last.start { is_in_a_cycle(cycles, at) == is_in_a_cycle(earlier, at) }
    prove samples_in(cycles, last.start, last.next_edge) == last.next_edge - last.start
    prove samples_in(cycles, last.next_edge, end) == 0
  }
}

// Whether a cycle is accepted exactly if both of its readings are clear of the window.
pub spec fn Measurement.is_judged_by(self, window: Duration) -> Bool {
  (@verdict is :accepted) == (@off.delay > window and @on.delay > window)
}

pub fn measure_record(record: [Sample], timing: Timing) -> List<Measurement> {
  proved require times_rise(record)

  // Each cycle that the routine found in this record is measured once, in order.
  claim before find_cycles(given, off_delay) { given == record and off_delay == timing.off_delay }
  claim last find_cycles returned cycles
    and result.size == cycles.size
    and every i, cycle in cycles { describes(result[i], record, cycle, timing.spike_window) }

  claim every measured in result { measured.is_judged_by(timing.spike_window) }

  // The samples that are counted are just those in a cycle, so one that the routine skips shows.
  claim last find_cycles returned cycles
    and result.sum(measured => measured.sample_count) == samples_in(cycles, 0, record.size)
  claim result.sum(measured => measured.sample_count) <= record.size

  // Each reading was taken later than its edge, and the cycles are in order of time.
  claim every measured in result { measured.on.delay > 0s and measured.off.delay > 0s }
  claim every i in 1..result.size { result[i - 1].off_edge_time < result[i].off_edge_time }

  // An accepted off potential was really logged, after the spike had passed.
  claim every measured in result {
    if measured.is_accepted() {
      any sample in record {
        sample.potential == measured.off.potential
          and sample.time - measured.off_edge_time > timing.spike_window
      }
    }
  }

  found = find_cycles(record, timing.off_delay)
  proof lengths_add_up(found, record.size)
  found.map(cycle => measure(record, cycle, timing.spike_window))
}
