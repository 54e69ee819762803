// Splits a record into cycles, using the older C routine in legacy/. splitter.c answers the port.

import ./samples { Sample, times_rise }

// Indices into a record. An edge is the first sample that holds at the new level.
pub data Cycle {
  start: Int,  // the switch-on edge, or the record's first sample if the edge came before it
  on: Int,
  off_edge: Int,
  off: Int,
  next_edge: Int,
}

// Whether the indices are all in `from..end`, with each reading between its own two edges.
pub fn Cycle.lies_in(self, from: Int, end: Int) -> Bool {
  from <= @start < @on < @off_edge < @off < @next_edge < end
}

// The routine's own copy of a record, which is freed when the handle is dropped.
pub foreign type Waveform

pub port Splitter {
  Waveform.load(times: [Duration], microvolts: [Int]) -> Waveform
    require times.size == microvolts.size
    // The routine sizes a buffer by how many seconds a run of samples can span.
    proved require every i in 1..times.size { times[i - 1] < times[i] }

  Waveform.next_cycle(self, from: Size, end: Size, off_delay: Duration) readonly -> Cycle?
    guarded claim if result is some(cycle) { cycle.lies_in(from, end) }
}

// The routine aims to take each off reading `off_delay` after its edge.
pub fn find_cycles(record: [Sample], off_delay: Duration) -> List<Cycle> {
  proved require times_rise(record)

  claim every cycle in result {
    [cycle.start, cycle.on, cycle.off_edge, cycle.off, cycle.next_edge].all(
      index => 0 <= index < record.size
    )
  }

  claim every cycle in result {
    cycle.start < cycle.on < cycle.off_edge < cycle.off < cycle.next_edge
  }

  // No cycle is found twice.
  claim every i in 1..result.size { result[i - 1].next_edge <= result[i].start }

  waveform =
    Waveform.load(record.map(sample => sample.time), record.map(sample => sample.potential.units))

  var cycles = List<Cycle>(), from: Size = 0
  while waveform.next_cycle(from, record.size, off_delay) is some(cycle) {
    cycles.push(cycle)
    from = cycle.next_edge
  }

  cycles
}
