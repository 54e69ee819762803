// What can spoil a made-up log, one fault at a time.
import math { tau }
import ../samples { Millivolts, Sample }

// A sine wave. Its phase is in radians, at time 0.
pub data Hum {
  hertz: F64,
  peak: Millivolts,
  phase: F64 = 0.0,
  resolution: Millivolts = 1,           // what the logger rounds it to
  burst: (Duration, Duration)? = none,  // It only lasts from the first time up to the second.
}

pub fn with_hum(record: [Sample], hum: Hum) -> List<Sample> {
  record.map(sample => {
    if hum.burst is some((from, end)) and not (from <= sample.time < end) { return sample }

    angle = tau * hum.hertz * sample.time.float_seconds() + hum.phase
    height = F64(hum.peak.units) / F64(hum.resolution.units) * angle.sin()
    rounded = height.round().to_int() else panic("the hum is finite")
    Sample { ..sample, potential: sample.potential + hum.resolution * rounded }
  })
}

// Drops the samples between two times, in milliseconds.
pub fn with_gap(record: [Sample], from: Int, to: Int) -> List<Sample> {
  record.filter(sample => not (from * 1ms < sample.time < to * 1ms))
}

// The log reads `potential` from one time up to the other.
pub data Slip { from: Duration, end: Duration, potential: Millivolts }

pub fn with_slips(record: [Sample], slips: [Slip]) -> List<Sample> {
  record.map(sample => {
    slip = slips.first_where(slip => slip.from <= sample.time < slip.end)
    Sample { ..sample, potential: slip?.potential else sample.potential }
  })
}
