// Splits a record into cycles, using the older C routine in legacy/. splitter.c answers the port.

import ./edge_check { is_borne_out, shows_switches }
import ./samples { Sample, times_rise }

// Indices into a record. An edge is the first sample that holds at the new level.
//
// `start` begins the last unbroken part of the on period, and counts as its edge. It's the
// switch-on edge, unless the record starts later than that, or the period has a glitch, a slip or
// fast wander in it. It's then the record's first sample, or the first one after that break.
pub data Cycle {
  start: Int,
  on: Int,
  off_edge: Int,
  off: Int,
  next_edge: Int,
  on_is_outlier: Bool = false,  // whether that reading is over a step beyond the two levels
  off_is_outlier: Bool = false,
}

// Whether the indices are all in `from..end`, with each reading between its own two edges.
pub fn Cycle.lies_in(self, from: Int, end: Int) -> Bool {
  from <= @start < @on < @off_edge < @off < @next_edge < end
}

// Whether each cycle ends before any later one starts.
pub spec fn are_apart(cycles: [Cycle]) -> Bool {
  every later in 0..cycles.size {
    every earlier in 0..later { cycles[earlier].next_edge <= cycles[later].start }
  }
}

// The routine's own copy of a record, which is freed when the handle is dropped.
pub foreign type Waveform

pub port Splitter {
  Waveform.load(times: [Duration], microvolts: [Int]) -> Waveform
    require times.size == microvolts.size
    // The routine sizes a buffer by how many seconds a run of samples can span.
    proved require every i in 1..times.size { times[i - 1] < times[i] }

  Waveform.next_cycle(self, from: Size, end: Size, off_delay: Duration) readonly -> Cycle?
    guarded claim if result is some(cycle) { cycle.lies_in(from, end) }
}

fn propose_cycles(record: [Sample], off_delay: Duration) -> List<Cycle> {
  proved require times_rise(record)

  // The routine is given this very record. It's asked about all of it, each time from where its
  // last cycle ended, until it has no more. Every answer is kept.
  claim Splitter.load.calls.size == 1
  claim before Splitter.load(times, microvolts) {
    times == record.map(sample => sample.time)
      and microvolts == record.map(sample => sample.potential.units)
  }

  claim before Splitter.next_cycle(_, _, end, delay) { end == record.size and delay == off_delay }
  claim Splitter.next_cycle.calls.size == result.size + 1
  claim every i, call in Splitter.next_cycle.calls {
    call.args.from == (if i == 0 { 0 } else { result[i - 1].next_edge })
      and call.result is some(answer)
      and answer == result.get(i)
  }

  claim every cycle in result { cycle.lies_in(0, record.size) }
  claim are_apart(result)

  waveform =
    Waveform.load(record.map(sample => sample.time), record.map(sample => sample.potential.units))

  var cycles = List<Cycle>(), from: Size = 0
  while waveform.next_cycle(from, record.size, off_delay) is some(cycle) {
    invariant from == (if cycles.is_empty() { 0 } else { cycles[cycles.size - 1].next_edge })
    invariant Splitter.next_cycle.calls.size == cycles.size

    cycles.push(cycle)
    from = cycle.next_edge
  }

  cycles
}

// The routine aims to take each off reading `off_delay` after its edge. It can be fooled, so an
// answer that the potentials contradict is no cycle, and its samples count as lost.
pub fn find_cycles(record: [Sample], off_delay: Duration) -> List<Cycle> {
  proved require times_rise(record)

  claim before propose_cycles(given, delay) { given == record and delay == off_delay }
  claim last propose_cycles returned proposed
    and result
      == proposed.filter(cycle => cycle.lies_in(0, record.size) and is_borne_out(record, cycle))
  claim every cycle in result { shows_switches(record, cycle) }

  claim every cycle in result {
    [cycle.start, cycle.on, cycle.off_edge, cycle.off, cycle.next_edge].all(
      index => 0 <= index < record.size
    )
  }

  claim every cycle in result {
    cycle.start < cycle.on < cycle.off_edge < cycle.off < cycle.next_edge
  }

  // No cycle is found twice.
  claim are_apart(result)

  propose_cycles(record, off_delay).filter(cycle => is_borne_out(record, cycle))
}
