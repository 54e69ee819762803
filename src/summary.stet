// Counts a station's cycles, and averages the accepted ones.

import big { Integer, Nat }
import ./measurements { Measurement }
import ./samples { Millivolts }

pub data Averages { on: Millivolts, off: Millivolts }
pub data Summary { accepted: Size, rejected: Size, averages: Averages? }

// Whether `mean` is within half a microvolt of the exact mean.
spec fn is_mean(mean: Millivolts, total_microvolts: Int, count: Int) -> Bool {
  -count <= 2 * (mean.units * count - total_microvolts) <= count
}

fn mean(potentials: [Millivolts]) -> Millivolts {
  require not potentials.is_empty()
  claim is_mean(result, potentials.sum(potential => potential.units), potentials.size)

  total = potentials.sum(potential => i128(potential.units))
  rounded = total.div_round(potentials.size, :half_even) else never
  Millivolts.units(Int(rounded))
}

pub fn summarize(cycles: [Measurement]) -> Summary {
  spec counted = cycles.filter(cycle => cycle.verdict is :accepted | :kept)
  claim result.accepted == counted.size
  claim result.rejected == cycles.count(cycle => cycle.verdict is not :accepted | :kept)
  claim result.accepted + result.rejected == cycles.size
  claim (result.averages is none) == counted.is_empty()
  claim if result.averages is some(averages) {
    is_mean(averages.on, counted.sum(cycle => cycle.on.potential.units), counted.size)
      and is_mean(averages.off, counted.sum(cycle => cycle.off.potential.units), counted.size)
  }

  accepted = cycles.filter(cycle => cycle.is_accepted())
  averages: Averages? = if accepted.is_empty() {
    none
  } else {
    Averages {
      on: mean(accepted.map(cycle => cycle.on.potential)),
      off: mean(accepted.map(cycle => cycle.off.potential)),
    }
  }

  Summary { accepted: accepted.size, rejected: cycles.size - accepted.size, averages }
}

// However many cycles are rejected, and however wild their readings are, they move no average.
pub proof fn rejected_cycles_move_no_average(cycles: [Measurement]) {
  require cycles.size <= Size.max_items()  // That's as many as any list holds.
  claim summarize(cycles).averages
    == summarize(cycles.filter(cycle => cycle.verdict is :accepted | :kept)).averages
}

// To the nearest millivolt, with halves up. One square alone can overflow an i128.
fn root_mean_square(microvolts: [i128]) -> Int {
  require not microvolts.is_empty()

  var squares = Nat.zero()
  for value in microvolts {
    squares = squares.add(Integer.from_i128(value).magnitude.pow(2))
  }

  // The root is found in half millivolts and rounded down, so an odd one rounds up.
  scale = Nat.from_u64(u64(microvolts.size)).mul(Nat.from_u64(500 * 500))
  mean_square = squares.div_rem(scale) else panic("there's a value")
  halves = mean_square.quotient.sqrt().to_u64() else panic("a root is no larger than its values")
  Int(halves + 1) / 2
}

// How far the logged samples behind an off reading are from it, in microvolts.
fn ripple(cycle: Measurement) -> List<i128> {
  claim result.size == cycle.behind_off.size
  claim every i, logged in cycle.behind_off {
    result[i] == logged.units - cycle.off.potential.units
  }

  cycle.behind_off.map(logged => i128(logged.units) - cycle.off.potential.units)
}

// The AC voltage in whole millivolts, over all the accepted cycles together.
pub fn ac_voltage(cycles: [Measurement]) -> Int? {
  spec counted =
    cycles.filter(cycle => cycle.verdict is :accepted | :kept).flat_map(cycle => ripple(cycle))
  claim if result is some(ac) {
    not counted.is_empty() and ac == root_mean_square(counted)
  } else {
    counted.is_empty()
  }

  microvolts = cycles.filter(cycle => cycle.is_accepted()).flat_map(cycle => ripple(cycle))
  if microvolts.is_empty() { return none }
  root_mean_square(microvolts)
}
