// Takes each cycle's two readings from a record, along with the verdict on them.

import ./mains { potentials_in, potentials_until, smooth }
import ./mixing { are_unmixed, may_be_mixed }
import ./periods { Period, periods_of }
import ./samples { Millivolts, Sample, times_rise }
import ./splitter { Cycle, are_apart, find_cycles }
import ./survey_settings { Settings }
import ./verdicts { Verdict, is_fair, judge }

// The delay counts from the edge's sample, and not from the switch itself.
pub data Reading { potential: Millivolts, delay: Duration }

pub data Measurement {
  off_edge_time: Duration,
  sample_count: Size,
  on: Reading,
  off: Reading,
  verdict: Verdict,
  behind_off: List<Millivolts> = [],  // what was logged in the off reading's mains period
  may_be_mixed: Bool = false,  // whether a spike or another period may have a share in a reading
}

// A kept cycle counts as accepted.
pub fn Measurement.is_accepted(self) -> Bool { @verdict is :accepted | :kept }

fn reading_of(period: Period) -> Reading {
  Reading { potential: period.reading.potential, delay: period.delay() }
}

fn measure(logged: [Sample], record: [Sample], cycle: Cycle, settings: Settings) -> Measurement {
  proved require times_rise(logged), times_rise(record)
  require cycle.lies_in(0, record.size)

  (on, off) = periods_of(record, cycle)
  verdict = judge(logged, record, cycle, settings)
  Measurement {
    off_edge_time: off.edge().time,
    sample_count: cycle.next_edge - cycle.start,
    on: reading_of(on),
    off: reading_of(off),
    verdict,
    behind_off: match settings.mains {
      some(mains) => potentials_until(logged, off.reading.time, mains)
      none => []
    },
    // A rejection only gives the first reason that applies, and so leaves this open.
    may_be_mixed: verdict is not :accepted and may_be_mixed(logged, on, off, settings),
  }
}

// What a cycle's measurement has to say, in terms of the record alone.
spec fn describes(
  measured: Measurement,
  logged: [Sample],
  record: [Sample],
  cycle: Cycle,
  settings: Settings,
) -> Bool {
  if not cycle.lies_in(0, record.size) { return false }
  on_delay = record[cycle.on].time - record[cycle.start].time
  off_delay = record[cycle.off].time - record[cycle.off_edge].time

  measured.off_edge_time == record[cycle.off_edge].time
    and measured.sample_count == cycle.next_edge - cycle.start
    and measured.on == Reading { potential: record[cycle.on].potential, delay: on_delay }
    and measured.off == Reading { potential: record[cycle.off].potential, delay: off_delay }
    and is_fair(measured.verdict, logged, record, cycle, settings)
    and (measured.may_be_mixed or are_unmixed(logged, record, cycle, settings))
    and match settings.mains {
      some(mains) => measured.behind_off == potentials_in(logged, record[cycle.off].time, mains)
      none => measured.behind_off.is_empty() and not measured.may_be_mixed
    }
}

spec fn is_in_a_cycle(cycles: [Cycle], at: Int) -> Bool {
  any cycle in cycles { cycle.start <= at < cycle.next_edge }
}

// How many of the samples in `from..end` lie in some cycle.
spec fn samples_in(cycles: [Cycle], from: Int, end: Int) -> Int {
  range_list(from, end).count(at => is_in_a_cycle(cycles, at))
}

proof fn lengths_add_up(cycles: [Cycle], end: Int) {
  require end >= 0, are_apart(cycles)
  require every cycle in cycles { 0 <= cycle.start < cycle.next_edge <= end }
  claim samples_in(cycles, 0, end) == cycles.sum(cycle => cycle.next_edge - cycle.start)

  if cycles.last() is some(last) {
    earlier = cycles[..cycles.size - 1]
    lengths_add_up(earlier, last.start)

    // Before the last cycle only the earlier ones count. In it every sample does, and after it
    // none.
    prove every at in 0..last.start { is_in_a_cycle(cycles, at) == is_in_a_cycle(earlier, at) }
    prove samples_in(cycles, last.start, last.next_edge) == last.next_edge - last.start
    prove samples_in(cycles, last.next_edge, end) == 0
  }
}

// Whether a cycle is rejected for the spike window exactly if one of its readings is inside it,
// and for its off reading exactly if that is.
pub spec fn Measurement.is_judged_by(self, window: Duration) -> Bool {
  (@verdict is :off_in_spike | :on_in_spike) == (@off.delay <= window or @on.delay <= window)
    and (@verdict is :off_in_spike) == (@off.delay <= window)
}

// The cycles come from `record`, which is either `logged` itself or its smoothed samples.
fn measure_cycles(logged: [Sample], record: [Sample], settings: Settings) -> List<Measurement> {
  proved require times_rise(logged), times_rise(record)

  // Each cycle that the routine found in this record is measured once, in order.
  claim before find_cycles(given, off_delay) { given == record and off_delay == settings.off_delay }
  claim last find_cycles returned cycles
    and result.size == cycles.size
    and every i, cycle in cycles { describes(result[i], logged, record, cycle, settings) }

  claim every measured in result { measured.is_judged_by(settings.window()) }

  // The samples that are counted are just those in a cycle, so one that the routine skips shows.
  claim last find_cycles returned cycles
    and result.sum(measured => measured.sample_count) == samples_in(cycles, 0, record.size)
  claim result.sum(measured => measured.sample_count) <= record.size

  // Each reading was taken later than its edge, and the cycles are in order of time.
  claim every measured in result { measured.on.delay > 0s and measured.off.delay > 0s }
  claim every i in 1..result.size { result[i - 1].off_edge_time < result[i].off_edge_time }

  // An accepted off potential is really in the record, after the spike had passed.
  claim every measured in result {
    if measured.is_accepted() {
      any sample in record {
        sample.potential == measured.off.potential
          and sample.time - measured.off_edge_time > settings.window()
      }
    }
  }

  found = find_cycles(record, settings.off_delay)
  proof lengths_add_up(found, record.size)
  found.map(cycle => measure(logged, record, cycle, settings))
}

pub fn measure_record(logged: [Sample], settings: Settings) -> List<Measurement> {
  proved require times_rise(logged)

  // Everything comes from the smoothed potentials if there's a frequency, and else from the log.
  claim before measure_cycles(given, record, used) {
    given == logged and used == settings and match settings.mains {
      some(mains) => record == smooth(logged, mains)
      none => record == logged
    }
  }

  claim last measure_cycles returned cycles and result == cycles
  claim every measured in result { measured.is_judged_by(settings.window()) }
  claim result.sum(measured => measured.sample_count) <= logged.size

  match settings.mains {
    some(mains) => measure_cycles(logged, smooth(logged, mains), settings)
    none => measure_cycles(logged, logged, settings)
  }
}
