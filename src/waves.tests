// Made-up waveforms, for the tests of other modules.
import ./samples { Millivolts, Sample }

// One sample every 10 ms, from time 0.
pub fn sampled(millivolts: [Int]) -> List<Sample> {
  List.filled_by(millivolts.size, i => Sample {
    time: i * 10ms,
    potential: Millivolts(millivolts[i]),
  })
}

// Periods of these numbers of samples, starting with on. On is -1200 mV, and off is -900 mV. Each
// edge overshoots by `spike`, which loses a quarter with each sample.
pub fn interrupted(periods: [Int], spike: Int = 0) -> List<Int> {
  var millivolts = List<Int>()
  for i, length in periods {
    var overshoot = if i == 0 { 0 } else { spike }
    for _ in 0..length {
      millivolts.push(if i % 2 == 0 { -1200 - overshoot } else { -900 + overshoot })
      overshoot = overshoot * 3 / 4
    }
  }

  millivolts
}
