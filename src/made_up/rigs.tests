// The loggers and interrupters that made-up logs come from. Each test draws from just some of them.
import ../mains { Mains }
import ./waves { steady_periods }

// The periods are in samples.
pub table Rig    | gap: Duration | on: Size | off: Size | mains: Mains? {
  smoothed       | 5ms           | 320      | 80        | 50
  fast           | 10ms          | 80       | 20        | none
  quick          | 10ms          | 160      | 40        | none
  dense          | 10ms          | 300      | 100       | none
  brisk          | 20ms          | 80       | 20        | none
  resting        | 50ms          | 20       | 60        | none
  common         | 100ms         | 30       | 10        | none
  even           | 100ms         | 20       | 20        | none
  long_even      | 100ms         | 100      | 100       | none
  four_a_second  | 250ms         | 48       | 12        | none
  hurried        | 250ms         | 6        | 3         | none
  three_a_second | 333ms         | 24       | 6         | none
  two_a_second   | 500ms         | 24       | 6         | none
  middling       | 500ms         | 8        | 4         | none
  long           | 500ms         | 54       | 6         | none
  short          | 500ms         | 6        | 2         | none
  one_a_second   | 1s            | 12       | 3         | none
  sparse         | 1s            | 8        | 4         | none
  brief          | 1s            | 8        | 2         | none
}

pub type CycleCount = Int where 1 <= it <= 12

pub fn Rig.on_time(self) -> Duration { @on * @gap }
pub fn Rig.off_time(self) -> Duration { @off * @gap }
pub fn Rig.cycle_time(self) -> Duration { @on_time() + @off_time() }

// A log that starts off has an on period of no samples first.
pub fn Rig.periods(self, cycle_count: Size, starts_off: Bool = false) -> List<Int> {
  lead: List<Int> = if starts_off { [0, @off] } else { [] }
  lead + steady_periods(cycle_count, @on, @off)
}
