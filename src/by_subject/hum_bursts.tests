// Tries the C routine on bursts of strong hum, without --mains.
import ../made_up/faults { Hum, with_hum }
import ../made_up/waves { interrupted, sampled, steady_periods }
import ../samples { Millivolts }
import ../splitter { find_cycles, switches_of }

// Seven cycles, with a passing train's hum at twice the step from one time up to another.
fn off_edges_beside_train(from: Duration, end: Duration) -> List<Int> {
  hum = Hum { hertz: 16.7, peak: 600, burst: (from, end) }
  record = with_hum(sampled(interrupted(steady_periods(7))), hum)
  find_cycles(record, 400ms).map(cycle => cycle.off_edge)
}

test "the end of a burst of hum isn't a switch-off edge" {
  // The burst hides the switch-offs at 3 s and 7 s, and ends at 7.3 s.
  expect off_edges_beside_train(2500ms, 7300ms) == [1100, 1500, 1900, 2300, 2700]
}

test "no cycle spans a burst of hum that hides another" {
  // The burst lasts from the first off period until the third on period.
  expect off_edges_beside_train(3600ms, 8500ms) == [1100, 1500, 1900, 2300, 2700]
}

table Supply | hertz: F64 {
  railway    | 16.7
  european   | 50.0
  american   | 60.0
}

// Hum that comes and goes. `from` and `length` are in samples of 10 ms.
data HumBurst { supply: Supply, peak_mv: HumPeak, from: HumStart, length: HumLength }
type HumPeak = Int where 150 <= it <= 1500
type HumStart = Int where 0 <= it <= 4000
type HumLength = Int where 1 <= it <= 800

fn HumBurst.hum(self) -> Hum {
  burst = (@from * 10ms, (@from + @length) * 10ms)
  Hum { hertz: @supply.hertz, peak: Millivolts(@peak_mv), phase: 1.0, burst }
}

test "under any burst of hum, each cycle is one of the interrupter's, to about half a second" (
  hum: HumBurst,
) {
  (on, off, count) = each((80, 20, 50), (300, 100, 12), (100, 300, 12), (1200, 300, 3))
  period = on + off
  plain = interrupted(steady_periods(count, on, off))
  found = find_cycles(with_hum(sampled(plain), hum.hum()), 400ms)
  for cycle in found {
    start = cycle.on / period * period
    expect (cycle.off_edge - (start + on)).abs() <= 55
    expect (cycle.next_edge - (start + period)).abs() <= 55
  }

  // The hum can pass for the levels in a window that it's in, but costs no cycle beyond those 4 s.
  for start in 0..count * period by period {
    if start + period + 400 < hum.from or hum.from + hum.length + 400 < start {
      expect switches_of(found).has((start + on, start + period))
    }
  }
}
