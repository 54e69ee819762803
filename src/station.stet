// Works out all that the report says about one test station.

import ./keep_rules { can_be_kept, follows_from, is_barred }
import ./measurements { Measurement, measure_record }
import ./samples { Sample, times_rise }
import ./summary { Summary, summarize }
import ./survey_settings { Settings }

// A gap this short can't hide a period, since the routine needs a level to hold for as long.
const harmless_gap = 50ms

pub type Station {
  pub readonly name: Text,
  pub readonly sample_count: Size,
  pub readonly record_count: Size,
  pub readonly cycles: List<Measurement>,
  pub readonly summary: Summary,
}
  claim @summary == summarize(@cycles)
  claim @cycles.sum(cycle => cycle.sample_count) <= @sample_count

fn gap_before(samples: [Sample], at: Int) -> Duration? {
  (try samples.get(at)).time - (try samples.get(at - 1)).time
}

// Whether the logger stopped just before this sample. A gap is compared with the two beside it, and
// not with the whole log's, since the rate may differ from one visit to the next. The ratio lies
// between one dropped sample and two, so that an uneven clock doesn't tip either over it.
fn follows_pause(samples: [Sample], at: Size) -> Bool {
  claim if at > 0 { result == starts_record(samples, at) }

  gap = gap_before(samples, at) else return false
  gap > harmless_gap
    and [at - 1, at + 1].any(
      other => gap_before(samples, other) is some(usual) and gap > usual * 5 / 2
    )
}

// Whether a gap of over 50 ms is also over 2.5 times the gap `beside` it.
spec fn is_pause(gap: Duration, beside: Duration) -> Bool { gap > 50ms and gap > beside * 5 / 2 }

spec fn starts_record(samples: [Sample], at: Int) -> Bool {
  if not (0 < at < samples.size) { return at == 0 }
  gap = samples[at].time - samples[at - 1].time
  (at >= 2 and is_pause(gap, samples[at - 1].time - samples[at - 2].time))
    or (at + 1 < samples.size and is_pause(gap, samples[at + 1].time - samples[at].time))
}

spec fn are_cut_at_pauses(records: [[Sample]], samples: [Sample]) -> Bool {
  every i, record in records {
    first = records[..i].sum(earlier => earlier.size)
    every at in first..first + record.size { starts_record(samples, at) == (at == first) }
  }
}

// A pause may hide any number of edges, so the samples on its two sides are separate records.
fn split_at_pauses(samples: [Sample]) -> List<[Sample]> {
  // Every sample is in one record, in order.
  claim result.flat_map(record => record) == samples
  claim result.sum(record => record.size) == samples.size
  claim every record in result { not record.is_empty() }

  // A record begins at each pause, and nowhere else.
  claim are_cut_at_pauses(result, samples)

  claim if times_rise(samples) {
    every record in result { times_rise(record) }
  }

  var records = List<[Sample]>(), first: Size = 0
  for end in 1..samples.size + 1 {
    invariant first < end and (first < samples.size) == (end <= samples.size)
    invariant records.flat_map(record => record) == samples[..first]
    invariant records.sum(record => record.size) == first
    invariant are_cut_at_pauses(records, samples)
    invariant every at in first..min(end, samples.size) {
      starts_record(samples, at) == (at == first)
    }

    if end == samples.size or follows_pause(samples, end) {
      records.push(samples[first..end])
      first = end
    }
  }

  records
}

pub fn Station.new(name: Str, samples: [Sample], settings: Settings) -> Station {
  proved require times_rise(samples)

  claim result.name == name and result.sample_count == samples.size

  // Each of the station's records is measured once, and its cycles are those of them all, in order.
  claim before split_at_pauses(whole) { whole == samples }
  claim before measure_record(record, used) {
    used == settings
      and last split_at_pauses returned records
      and records.get(measure_record.calls.size) == record
  }

  claim last split_at_pauses returned records and result.record_count == records.size
  claim measure_record.calls.size == result.record_count
  claim result.cycles == measure_record.calls.flat_map(call => call.result else [])

  // Whatever the routine answered, every cycle with a reading in this window is rejected.
  claim every cycle in result.cycles { cycle.is_judged_by(settings.window()) }

  records = split_at_pauses(samples)
  var cycles = List<Measurement>()
  for i, record in records {
    invariant cycles.sum(cycle => cycle.sample_count) <= records[..i].sum(done => done.size)

    cycles.append(measure_record(record, settings))
  }

  Station {
    name,
    sample_count: samples.size,
    record_count: records.size,
    summary: summarize(cycles),
    cycles,
  }
}

pub spec fn Station.has_same_log(self, other: Station) -> Bool {
  @name == other.name
    and @sample_count == other.sample_count
    and @record_count == other.record_count
    and @cycles.size == other.cycles.size
}

// Overrules the rejections of the cycles with these numbers, which count from 1, where it may.
pub fn Station.with_kept(self, numbers: [Int]) -> Station {
  claim result.has_same_log(self)
  claim every i, cycle in @cycles {
    follows_from(result.cycles[i], cycle, numbers.has(i + 1) and not is_barred(cycle))
  }

  var cycles = List<Measurement>()
  for i, cycle in @cycles {
    is_kept = can_be_kept(cycle) and numbers.has(i + 1)
    cycles.push(Measurement { ..cycle, verdict: if is_kept { :kept } else { cycle.verdict } })
  }

  Station { ..self, summary: summarize(cycles), cycles }
}

// How much of the log lies in a cycle, rounded down. A low share means that the interrupter stood
// still, or that the routine couldn't tell on from off.
pub fn Station.percent_in_cycles(self) -> Int {
  spec in_cycles = @cycles.sum(cycle => cycle.sample_count)
  claim 0 <= result <= 100
  claim if @sample_count > 0 {
    result * @sample_count <= 100 * in_cycles < (result + 1) * @sample_count
  }

  if @cycles.is_empty() { return 0 }
  100 * @cycles.sum(cycle => cycle.sample_count) / @sample_count
}
