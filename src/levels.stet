// Finds the level around a sample, and the step between two periods. A period is the samples from
// one edge up to the next.

import ./samples { Millivolts, Sample }

// A median may lie halfway between two potentials, and this unit holds that exactly.
pub type HalfMicrovolts = i128

// How far a level looks to either side of its sample.
const reach = 1s

pub fn in_half_microvolts(potential: Millivolts) -> HalfMicrovolts { 2 * i128(potential.units) }

// The switch's spike lasts until the window's very end.
pub fn is_in_spike(delay: Duration, spike_window: Duration) -> Bool { delay <= spike_window }

// Whether sorting the values would put this one at `place`.
spec fn is_ranked(values: [Int], place: Int, value: Int) -> Bool {
  values.count(other => other < value) <= place < values.count(other => other <= value)
}

spec fn ranked(values: [Int], place: Int) -> Int {
  values.first_where(value => is_ranked(values, place, value)) else 0
}

// Twice the median, which for an even number of values is the mean of the middle two.
spec fn twice_median(values: [Int]) -> Int {
  ranked(values, (values.size - 1) / 2) + ranked(values, values.size / 2)
}

proof fn sorting_ranks(ordered: [Int], values: [Int], place: Int) {
  require is_permutation(ordered, values), ordered.sorted((a, b) => a < b)
  require 0 <= place < ordered.size
  claim ranked(values, place) == ordered[place]

  value = ordered[place]
  prove is_ranked(ordered, place, value)

  // No smaller value has that place.
  found = ranked(values, place)
  prove is_ranked(values, place, found)
  prove if found < value {
    values.count(other => other <= found) <= values.count(other => other < value)
  }

  // The same goes for a larger one.
  prove if value < found {
    values.count(other => other <= value) <= values.count(other => other < found)
  }
}

fn median(microvolts: [Int]) -> HalfMicrovolts {
  require not microvolts.is_empty()
  claim result == twice_median(microvolts)

  var ordered = copy microvolts
  ordered.sort_by_int(value => value)

  // Each of the middle two is where its rank says.
  proof sorting_ranks(ordered, microvolts, (ordered.size - 1) / 2)
  proof sorting_ranks(ordered, microvolts, ordered.size / 2)
  i128(ordered[(ordered.size - 1) / 2]) + ordered[ordered.size / 2]
}

// The level at `time`, in half microvolts.
pub spec fn level_of(period: [Sample], time: Duration, window: Duration) -> Int {
  if period.is_empty() { return 0 }
  twice_median(
    period
      .filter(sample => sample.time - period[0].time > window and -1s <= sample.time - time <= 1s)
      .map(sample => sample.potential.units)
  )
}

// The period has to have a sample at `time`, which is clear of the spike window.
pub fn level_at(period: [Sample], time: Duration, spike_window: Duration) -> HalfMicrovolts {
  require not period.is_empty()
  claim result == level_of(period, time, spike_window)

  nearby = period.filter(sample => {
    not is_in_spike(sample.time - period[0].time, spike_window)
      and -reach <= sample.time - time <= reach
  })

  median(nearby.map(sample => sample.potential.units))
}

// The step from an on period to the off period after it, in half microvolts.
pub spec fn step_of(on: [Sample], off: [Sample], window: Duration) -> Int {
  last = on.last() else return 0
  first_clear = off.first_where(sample => sample.time - off[0].time > window) else return 0
  level_of(off, first_clear.time, window) - level_of(on, last.time, window)
}

// Both levels are taken beside the edge, where wander has had the least time to move them. Each
// period has to outlast the spike window.
pub fn step_between(on: [Sample], off: [Sample], spike_window: Duration) -> HalfMicrovolts {
  require not on.is_empty()
  claim result == step_of(on, off, spike_window)

  first_clear = off.first_where(sample => not is_in_spike(sample.time - off[0].time, spike_window))
    else panic("the off period outlasts the spike window")
  level_at(off, first_clear.time, spike_window) - level_at(on, on[on.size - 1].time, spike_window)
}
