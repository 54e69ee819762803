// These tests call the real C routine, in its sandbox. Those on one kind of fault are in
// by_subject/, and share the helpers here.
import sim
import tasks
import ./made_up/faults { with_noise }
import ./made_up/waves { decaying, held, interrupted, sampled, scheduled_edges, steady_periods }
import ./samples { Millivolts }

pub fn cycles_in(millivolts: [Millivolts]) -> List<Cycle> {
  find_cycles(sampled(millivolts), 400ms)
}

pub fn off_edges(millivolts: [Millivolts]) -> List<Int> {
  cycles_in(millivolts).map(cycle => cycle.off_edge)
}

pub fn edges_of(cycles: [Cycle]) -> List<(Int, Int, Int)> {
  cycles.map(cycle => (cycle.start, cycle.off_edge, cycle.next_edge))
}

pub fn switches_of(cycles: [Cycle]) -> List<(Int, Int)> {
  cycles.map(cycle => (cycle.off_edge, cycle.next_edge))
}

// ---- What makes a cycle

test "each whole cycle is found, even under a spike far larger than the step" {
  expect cycles_in(interrupted([300, 100, 300, 100, 50], spike: decaying(each(0, 400, 3000)))) == [
    Cycle { start: 0, on: 224, off_edge: 300, off: 340, next_edge: 400 },
    Cycle { start: 400, on: 624, off_edge: 700, off: 740, next_edge: 800 },
  ]
}

test "an off period that either end of the record cuts isn't a cycle" {
  expect off_edges(interrupted([0, 60, 300, 100, 300, 60])) == [360]
}

test "an off period needs two samples, so that one can come after the edge" {
  length = each(1, 2)
  record = sampled(interrupted([6, length, 6]), 500ms)
  expected: List<Int> = if length == 2 { [7] } else { [] }
  expect find_cycles(record, 400ms).map(cycle => cycle.off) == expected
}

test "a step has to be 5 mV" {
  step = each(4, 5)
  millivolts = interrupted([300, 100, 50], on: 0, off: Millivolts(step))
  expect cycles_in(millivolts).size == step - 4
}

test "a record with no interrupter has no cycles" (seed: u8) {
  expect cycles_in(held([(-1000, each(0, 1, 2, 1000))])) == []
  expect cycles_in(with_noise(held([(-1000, 1000)]), seed, 100)) == []
  expect cycles_in(List.filled_by(1000, i => Millivolts(-1000 + (i % 200 - 100).abs()))) == []
}

// ---- Edges

test "ringing makes no cycles, and the edge is where it ends" {
  expect cycles_in(interrupted([300, 2, 2, 2, 2, 100, 3, 3, 100]))
    == [Cycle { start: 0, on: 224, off_edge: 308, off: 348, next_edge: 414 }]
}

test "a change of threshold between two stretches isn't an edge" {
  // From 28 s on, the old on level is the new off level. Nothing switches at 30 s.
  before = interrupted(steady_periods(7))[..3000]
  after = interrupted([0, 100, 300, 100, 300, 100, 2200]).map(level => level - 300)
  expect off_edges(before + after) == List.filled_by(7, i => 300 + 400 * i) + [3400, 3800]
}

type Period = Int where 6 <= it <= 60

// Each pair is a cycle's on and off periods. A short on period ends the last.
fn periods_from(pairs: [(Period, Period)]) -> List<Int> {
  pairs.flat_map(((on, off)) => [Int(on), Int(off)]) + [6]
}

test "the edges are where the interrupter switched" (pairs: List<(Period, Period)>) {
  periods = periods_from(pairs)
  expect edges_of(cycles_in(interrupted(periods))) == scheduled_edges(periods)
}

type Tick = Int where 20 <= it <= 140

test "the edges are where the interrupter switched, on an uneven clock" (
  pairs: List<(Period, Period)>,
  ticks: List<Tick>,
) {
  periods = periods_from(pairs)
  gaps = ticks.map(tick => tick * 1ms) + [20ms]
  var record = sampled(interrupted(periods)), time = -10s
  for i in 0..record.size {
    time += gaps[i % gaps.size]
    record[i].time = time
  }

  expect edges_of(find_cycles(record, 400ms)) == scheduled_edges(periods)
}

// ---- Readings

test "the off sample is the first at or past the delay, but in the period's first three quarters" {
  (delay, off) = each((0ms, 301), (100ms, 310), (101ms, 311), (740ms, 374), (1h, 374))
  expect find_cycles(sampled(interrupted([300, 100, 50])), delay).map(cycle => cycle.off) == [off]
}

test "neither reading is taken from a glitch, or across one from the edge" {
  expect cycles_in(interrupted([224, 1, 75, 39, 2, 59, 50]))
    == [Cycle { start: 225, on: 280, off_edge: 300, off: 328, next_edge: 400 }]
}

// ---- The routine's contract

test "the routine keeps its contract on any potentials" (
  runs: List<(Millivolts, Period)>,
  off_delay: Duration,
) {
  record = sampled(held(runs.map(((potential, length)) => (potential, length - 5))), 50ms)
  expect find_cycles(record, off_delay).all(cycle => cycle.lies_in(0, record.size))
}

// Gaps at each of the routine's own limits, and far to either side of them.
table Gap | length: Duration {
  instant | 1us
  brief   | 10ms
  hold    | 50ms
  edge    | 200ms
  stray   | 400ms
  hop     | 1s
  window  | 4s
  stretch | 30s
  day     | 24h
}

// Samples at one rate, with an interrupter whose periods are this many samples.
data Burst { gap: Gap, nudge: Nudge, count: u8, on: Length, off: Length, level: i16, pace: i8 }
type Nudge = Int where -1 <= it <= 1
type Length = Int where 1 <= it <= 12

fn uneven_record(bursts: [Burst], start: Duration) -> List<Sample> {
  var record = List<Sample>(), time = start
  for burst in bursts {
    for i in 0..Int(burst.count) {
      time += max(burst.gap.length + burst.nudge * 1us, 1us)
      step = if i % (burst.on + burst.off) < burst.on { 0 } else { 300 }
      record.push(Sample { time, potential: Millivolts(step + burst.level + i * burst.pace / 8) })
    }
  }

  record
}

test "the routine keeps its contract on any rising times, wherever they start" (
  bursts: List<Burst>,
  off_delay: Duration,
) {
  record = uneven_record(bursts, 0s)
  proposed = propose_cycles(record, off_delay)
  expect proposed.all(cycle => cycle.lies_in(0, record.size))

  start = each(-45s, 1us, 500_000h, -300_000_000h)
  expect propose_cycles(uneven_record(bursts, start), off_delay) == proposed
}

test "a wrong answer from the routine panics" {
  right = Cycle { start: 0, on: 2, off_edge: 4, off: 6, next_edge: 8 }
  Splitter.next_cycle.answer_next(
    each(
      Cycle { ..right, start: -1 },
      Cycle { ..right, on: 4 },
      Cycle { ..right, off: 4 },
      Cycle { ..right, off: 8 },
      Cycle { ..right, next_edge: 10 },
    )
  )
  sim.allow_panics(1)
  expect tasks.isolated(() => cycles_in(held([(-1000, 10)]))) fails tasks.StopReport {
    reason: :panic,
    ..,
  }
}
