// What can spoil a made-up log, one fault at a time.
import math { tau }
import random
import ../samples { Millivolts, Sample }

// A sine wave. Its phase is in radians, at time 0.
pub data Hum {
  hertz: F64,
  peak: Millivolts,
  phase: F64 = 0.0,
  resolution: Millivolts = 1,           // what the logger rounds it to
  burst: (Duration, Duration)? = none,  // It only lasts from the first time up to the second.
}

pub fn with_hum(record: [Sample], hum: Hum) -> List<Sample> {
  record.map(sample => {
    if hum.burst is some((from, end)) and not (from <= sample.time < end) { return sample }

    angle = tau * hum.hertz * sample.time.float_seconds() + hum.phase
    height = F64(hum.peak.units) / F64(hum.resolution.units) * angle.sin()
    rounded = height.round().to_int() else panic("the hum is finite")
    Sample { ..sample, potential: sample.potential + hum.resolution * rounded }
  })
}

// Drops the samples between two times, in milliseconds.
pub fn with_gap(record: [Sample], from: Int, to: Int) -> List<Sample> {
  record.filter(sample => not (from * 1ms < sample.time < to * 1ms))
}

// The log reads `potential` from one time up to the other.
pub data Slip { from: Duration, end: Duration, potential: Millivolts }

pub fn with_slips(record: [Sample], slips: [Slip]) -> List<Sample> {
  record.map(sample => {
    slip = slips.first_where(slip => slip.from <= sample.time < slip.end)
    Sample { ..sample, potential: slip?.potential else sample.potential }
  })
}

pub fn with_noise(millivolts: [Millivolts], seed: u8, peak: Int) -> List<Millivolts> {
  var rng = random.new(seed)
  millivolts.map(level => level + Millivolts(rng.below(2 * peak + 1) - peak))
}

// A time in which both levels move at one pace, which is in percent of the step each second.
pub data Leg { percent: Percent, seconds: Seconds }
pub type Percent = Int where -10 <= it <= 10
pub type Seconds = Int where 2 <= it <= 30
pub type Legs = List<Leg> where it.size > 0

pub const no_wander: List<Leg> = [Leg { percent: 0, seconds: 30 }]

// The pace in each second. The legs repeat for as long as a record lasts.
pub fn paces_of(legs: [Leg]) -> List<Int> {
  legs.flat_map(leg => List.filled(leg.seconds, Int(leg.percent)))
}

// The levels move `speed` times as fast as the legs say, for a step of 300 mV.
pub fn with_wander(
  millivolts: [Millivolts],
  gap: Duration,
  legs: [Leg],
  speed: Int = 1,
) -> List<Sample> {
  paces = paces_of(legs)
  var record = List<Sample>(), microvolts = 0
  for i, level in millivolts {
    time = i * gap
    record.push(Sample { time, potential: level + Millivolts.units(microvolts) })
    microvolts += 3 * speed * paces[time.ms() / 1000 % paces.size] * gap.ms()
  }

  record
}
