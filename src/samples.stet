// What a logger writes down.

pub type Millivolts = Decimal(3)

// The time counts from whatever start the logger uses.
pub data Sample { time: Duration, potential: Millivolts }

// Whether each sample is later than all those before it.
pub spec fn times_rise(samples: [Sample]) -> Bool {
  every later in 0..samples.size {
    every earlier in 0..later { samples[earlier].time < samples[later].time }
  }
}
