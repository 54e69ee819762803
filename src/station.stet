// Works out all that the report says about one test station.

import ./measurements { Measurement, Timing, measure_record }
import ./samples { Sample, times_rise }
import ./summary { Summary, summarize }

// A gap this short can't hide a period, since the routine needs a level to hold for as long.
const harmless_gap = 50ms

pub type Station {
  pub readonly name: Text,
  pub readonly sample_count: Size,
  pub readonly record_count: Size,
  pub readonly cycles: List<Measurement>,
  pub readonly summary: Summary,
}
  claim @summary == summarize(@cycles)

fn gap_before(samples: [Sample], at: Int) -> Duration? {
  (try samples.get(at)).time - (try samples.get(at - 1)).time
}

// Whether the logger stopped just before this sample. A gap is compared with the two beside it, and
// not with the whole log's, since the rate may differ from one visit to the next.
fn follows_pause(samples: [Sample], at: Size) -> Bool {
  gap = gap_before(samples, at) else return false
  gap > harmless_gap
    and [at - 1, at + 1].any(other => gap_before(samples, other) is some(usual) and gap > usual * 2)
}

// A pause may hide any number of edges, so the samples on its two sides are separate records.
fn split_at_pauses(samples: [Sample]) -> List<[Sample]> {
  claim if times_rise(samples) {
    every record in result { times_rise(record) }
  }

  var records = List<[Sample]>(), first: Size = 0
  for end in 1..=samples.size {
    if end == samples.size or follows_pause(samples, end) {
      records.push(samples[first..end])
      first = end
    }
  }

  records
}

pub fn Station.new(name: Str, samples: [Sample], timing: Timing) -> Station {
  proved require times_rise(samples)

  // Whatever the routine answered, the accepted cycles are those that are clear of this window.
  claim every cycle in result.cycles {
    (cycle.verdict is :accepted)
      == (cycle.off.delay > timing.spike_window and cycle.on.delay > timing.spike_window)
  }

  records = split_at_pauses(samples)
  var cycles = List<Measurement>()
  for record in records { cycles.append(measure_record(record, timing)) }

  Station {
    name,
    sample_count: samples.size,
    record_count: records.size,
    summary: summarize(cycles),
    cycles,
  }
}

// How much of the log lies in a cycle, rounded down. A low share means that the interrupter stood
// still, or that the routine couldn't tell on from off.
pub fn Station.percent_in_cycles(self) -> Int {
  if @cycles.is_empty() { return 0 }
  100 * @cycles.sum(cycle => cycle.sample_count) / @sample_count
}
