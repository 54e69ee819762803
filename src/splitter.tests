// These tests call the real C routine, in its sandbox.
import random
import sim
import tasks
import ./made_up/faults { Hum, Leg, Legs, with_hum, with_noise, with_wander }
import ./made_up/flawed_logs { FlawedLog }
import ./made_up/rigs { CycleCount, Rig }
import ./made_up/waves { decaying, held, interrupted, sampled, scheduled_edges, steady_periods }
import ./samples { Millivolts }

pub fn cycles_in(millivolts: [Millivolts]) -> List<Cycle> {
  find_cycles(sampled(millivolts), 400ms)
}

pub fn off_edges(millivolts: [Millivolts]) -> List<Int> {
  cycles_in(millivolts).map(cycle => cycle.off_edge)
}

pub fn edges_of(cycles: [Cycle]) -> List<(Int, Int, Int)> {
  cycles.map(cycle => (cycle.start, cycle.off_edge, cycle.next_edge))
}

pub fn switches_of(cycles: [Cycle]) -> List<(Int, Int)> {
  cycles.map(cycle => (cycle.off_edge, cycle.next_edge))
}

test "each whole cycle is found, even under a spike far larger than the step" {
  expect cycles_in(interrupted([300, 100, 300, 100, 50], spike: decaying(each(0, 400, 3000)))) == [
    Cycle { start: 0, on: 224, off_edge: 300, off: 340, next_edge: 400 },
    Cycle { start: 400, on: 624, off_edge: 700, off: 740, next_edge: 800 },
  ]
}

test "the off sample is the first at or past the delay, but in the period's first three quarters" {
  (delay, off) = each((0ms, 301), (100ms, 310), (101ms, 311), (740ms, 374), (1h, 374))
  expect find_cycles(sampled(interrupted([300, 100, 50])), delay).map(cycle => cycle.off) == [off]
}

test "an off period that either end of the record cuts isn't a cycle" {
  expect off_edges(interrupted([0, 60, 300, 100, 300, 60])) == [360]
}

test "an off period needs two samples, so that one can come after the edge" {
  length = each(1, 2)
  record = sampled(interrupted([6, length, 6]), 500ms)
  expected: List<Int> = if length == 2 { [7] } else { [] }
  expect find_cycles(record, 400ms).map(cycle => cycle.off) == expected
}

test "ringing makes no cycles, and the edge is where it ends" {
  expect cycles_in(interrupted([300, 2, 2, 2, 2, 100, 3, 3, 100]))
    == [Cycle { start: 0, on: 224, off_edge: 308, off: 348, next_edge: 414 }]
}

test "neither reading is taken from a glitch, or across one from the edge" {
  expect cycles_in(interrupted([224, 1, 75, 39, 2, 59, 50]))
    == [Cycle { start: 225, on: 280, off_edge: 300, off: 328, next_edge: 400 }]
}

test "noise doesn't move the edges, whichever period is longer" (seed: u8) {
  (on, off) = each((300, 100), (100, 300), (380, 20))
  expect off_edges(with_noise(interrupted([on, off, on, off, on]), seed, 60)) == [on, 400 + on]
}

test "a record with no interrupter has no cycles" (seed: u8) {
  expect cycles_in(held([(-1000, each(0, 1, 2, 1000))])) == []
  expect cycles_in(with_noise(held([(-1000, 1000)]), seed, 100)) == []
  expect cycles_in(List.filled_by(1000, i => Millivolts(-1000 + (i % 200 - 100).abs()))) == []
}

test "a step has to be 5 mV" {
  step = each(4, 5)
  millivolts = interrupted([300, 100, 50], on: 0, off: Millivolts(step))
  expect cycles_in(millivolts).size == step - 4
}

test "no cycle spans a stretch in which the interrupter stood still" {
  millivolts =
    interrupted(steady_periods(7)) + held([(-900, 5900)]) + interrupted(steady_periods(8))
  expect off_edges(millivolts)
    == List.filled_by(7, i => 300 + 400 * i) + List.filled_by(8, i => 9300 + 400 * i)
}

test "a change of threshold between two stretches isn't an edge" {
  // From 28 s on, the old on level is the new off level. Nothing switches at 30 s.
  before = interrupted(steady_periods(7))[..3000]
  after = interrupted([0, 100, 300, 100, 300, 100, 2200]).map(level => level - 300)
  expect off_edges(before + after) == List.filled_by(7, i => 300 + 400 * i) + [3400, 3800]
}

type Period = Int where 6 <= it <= 60

// Each pair is a cycle's on and off periods. A short on period ends the last.
fn periods_from(pairs: [(Period, Period)]) -> List<Int> {
  pairs.flat_map(((on, off)) => [Int(on), Int(off)]) + [6]
}

test "the edges are where the interrupter switched" (pairs: List<(Period, Period)>) {
  periods = periods_from(pairs)
  expect edges_of(cycles_in(interrupted(periods))) == scheduled_edges(periods)
}

test "the routine keeps its contract on any potentials" (
  runs: List<(Millivolts, Period)>,
  off_delay: Duration,
) {
  record = sampled(held(runs.map(((potential, length)) => (potential, length - 5))), 50ms)
  expect find_cycles(record, off_delay).all(cycle => cycle.lies_in(0, record.size))
}

test "a wrong answer from the routine panics" {
  right = Cycle { start: 0, on: 2, off_edge: 4, off: 6, next_edge: 8 }
  Splitter.next_cycle.answer_next(
    each(
      Cycle { ..right, start: -1 },
      Cycle { ..right, on: 4 },
      Cycle { ..right, off: 4 },
      Cycle { ..right, off: 8 },
      Cycle { ..right, next_edge: 10 },
    )
  )
  sim.allow_panics(1)
  expect tasks.isolated(() => cycles_in(held([(-1000, 10)]))) fails tasks.StopReport {
    reason: :panic,
    ..,
  }
}

test "an edge may take five samples, but a slope that takes two seconds is wander" {
  (length, expected) = each((5, 1), (20, 0))
  slope = List.filled_by(length, i => Millivolts(-1200 + 300 * (i + 1) / length))
  millivolts =
    held([(-1200, 60)]) + slope + held([(-900, 60)]) + slope.reversed() + held([(-1200, 60)])
  record = sampled(millivolts, 100ms)
  expect find_cycles(record, 400ms).size == expected
}

fn noise_alone(count: Size, gap: Duration, seed: Int) -> List<Sample> {
  var rng = random.new(u64(seed))
  List.filled_by(count, i => Sample {
    time: i * gap,
    potential: Millivolts.units((-900_000.0 + 8000.0 * rng.normal()).to_int() else panic("finite")),
  })
}

// Noise can look like anything, so these logs have fixed seeds. About 3 in 10,000 of the second and
// third kinds still make a cycle, so measure that rate again if a change makes one of these fail.
test "noise alone makes no cycle in a slow log, or in a short one" {
  (count, gap, logs) = each(
    (60, 1s, 4000),
    (120, 1s, 1000),
    (60, 2s, 1000),
    (300, 500ms, 1000),
    (12, 100ms, 1000),
    (30, 250ms, 1000),
  )

  var fooled = List<Int>()
  for seed in 0..logs {
    if find_cycles(noise_alone(count, gap, seed), 400ms) != [] { fooled.push(seed) }
  }

  expect fooled == []
}

test "an interrupter is still found under that noise" (seed: u8) {
  (gap, on, off) = each((1s, 12, 3), (1s, 8, 4), (2s, 6, 3), (100ms, 8, 2))
  levels = interrupted([on, off, on, off, on, off, on])
  record = noise_alone(levels.size, gap, seed)
  switched = List.filled_by(levels.size, i => Sample {
    ..record[i],
    potential: record[i].potential + levels[i] + 900,
  })

  expect find_cycles(switched, 400ms).map(cycle => cycle.off_edge)
    == [on, 2 * on + off, 3 * on + 2 * off]
}

test "an edge of three samples is still a switch at three samples a second or more" {
  gap = each(100ms, 200ms, 250ms, 333ms)
  log = FlawedLog {
    rig: :four_a_second,
    flaw: :sloped_edges,
    starts_off: false,
    cycle_count: 3,
    seed: 0,
  }

  record = with_wander(log.millivolts(), gap, [Leg { percent: 0, seconds: 2 }])
  expect switches_of(find_cycles(record, 400ms)) == log.switches()
}

// Gaps at each of the routine's own limits, and far to either side of them.
table Gap | length: Duration {
  instant | 1us
  brief   | 10ms
  hold    | 50ms
  edge    | 200ms
  stray   | 400ms
  hop     | 1s
  window  | 4s
  stretch | 30s
  day     | 24h
}

// Samples at one rate, with an interrupter whose periods are this many samples.
data Burst { gap: Gap, nudge: Nudge, count: u8, on: Length, off: Length, level: i16, pace: i8 }
type Nudge = Int where -1 <= it <= 1
type Length = Int where 1 <= it <= 12

fn uneven_record(bursts: [Burst], start: Duration) -> List<Sample> {
  var record = List<Sample>(), time = start
  for burst in bursts {
    for i in 0..Int(burst.count) {
      time += max(burst.gap.length + burst.nudge * 1us, 1us)
      step = if i % (burst.on + burst.off) < burst.on { 0 } else { 300 }
      record.push(Sample { time, potential: Millivolts(step + burst.level + i * burst.pace / 8) })
    }
  }

  record
}

test "the routine keeps its contract on any rising times, wherever they start" (
  bursts: List<Burst>,
  off_delay: Duration,
) {
  record = uneven_record(bursts, 0s)
  proposed = propose_cycles(record, off_delay)
  expect proposed.all(cycle => cycle.lies_in(0, record.size))

  start = each(-45s, 1us, 500_000h, -300_000_000h)
  expect propose_cycles(uneven_record(bursts, start), off_delay) == proposed
}

type Tick = Int where 20 <= it <= 140

test "the edges are where the interrupter switched, on an uneven clock" (
  pairs: List<(Period, Period)>,
  ticks: List<Tick>,
) {
  periods = periods_from(pairs)
  gaps = ticks.map(tick => tick * 1ms) + [20ms]
  var record = sampled(interrupted(periods)), time = -10s
  for i in 0..record.size {
    time += gaps[i % gaps.size]
    record[i].time = time
  }

  expect edges_of(find_cycles(record, 400ms)) == scheduled_edges(periods)
}

// The last of these times that's within three quarters of their span, but never the first.
fn three_quarters_through(times: [Duration]) -> Duration {
  span = times[times.size - 1] - times[0]
  times[max(1, times.count(time => 4 * (time - times[0]) <= 3 * span) - 1)]
}

// Some samples at one rate.
data Pace { gap_us: PaceGap, count: PaceCount }
type PaceGap = Int where 500 <= it <= 50_000
type PaceCount = Int where 1 <= it <= 300
type Paces = List<Pace> where it.size > 0
type OffDelay = Int where 1 <= it <= 1000

test "both readings go by time, however the logger's rate changes" (
  paces: Paces,
  delay_ms: OffDelay,
) {
  (on, off) = each((3s, 1s), (800ms, 200ms))
  gaps = paces.flat_map(pace => List.filled(pace.count, pace.gap_us * 1us))
  var record = List<Sample>(), time = 0s
  while time < 2 * on + off {
    record.push(Sample { time, potential: if on <= time < on + off { -900 } else { -1200 } })
    time += gaps[record.size % gaps.size]
  }

  times = record.map(sample => sample.time)
  off_times = times.filter(at => on <= at < on + off)
  latest = three_quarters_through(off_times)
  wanted = off_times.first_where(at => at - off_times[0] >= delay_ms * 1ms or at == latest)

  [cycle] = find_cycles(record, delay_ms * 1ms) else panic("the record has one cycle")
  expect record[cycle.on].time == three_quarters_through(times.filter(at => at < on))
  expect record[cycle.off].time == wanted
}

// Seven cycles, with a passing train's hum at twice the step from one time up to another.
fn off_edges_beside_train(from: Duration, end: Duration) -> List<Int> {
  hum = Hum { hertz: 16.7, peak: 600, burst: (from, end) }
  record = with_hum(sampled(interrupted(steady_periods(7))), hum)
  find_cycles(record, 400ms).map(cycle => cycle.off_edge)
}

test "the end of a burst of hum isn't a switch-off edge" {
  // The burst hides the switch-offs at 3 s and 7 s, and ends at 7.3 s.
  expect off_edges_beside_train(2500ms, 7300ms) == [1100, 1500, 1900, 2300, 2700]
}

test "no cycle spans a burst of hum that hides another" {
  // The burst lasts from the first off period until the third on period.
  expect off_edges_beside_train(3600ms, 8500ms) == [1100, 1500, 1900, 2300, 2700]
}

table Supply | hertz: F64 {
  railway    | 16.7
  european   | 50.0
  american   | 60.0
}

// Hum that comes and goes. `from` and `length` are in samples of 10 ms.
data HumBurst { supply: Supply, peak_mv: HumPeak, from: HumStart, length: HumLength }
type HumPeak = Int where 150 <= it <= 1500
type HumStart = Int where 0 <= it <= 4000
type HumLength = Int where 1 <= it <= 800

fn HumBurst.hum(self) -> Hum {
  burst = (@from * 10ms, (@from + @length) * 10ms)
  Hum { hertz: @supply.hertz, peak: Millivolts(@peak_mv), phase: 1.0, burst }
}

test "under any burst of hum, each cycle is one of the interrupter's, to about half a second" (
  hum: HumBurst,
) {
  (on, off, count) = each((80, 20, 50), (300, 100, 12), (100, 300, 12), (1200, 300, 3))
  period = on + off
  plain = interrupted(steady_periods(count, on, off))
  found = find_cycles(with_hum(sampled(plain), hum.hum()), 400ms)
  for cycle in found {
    start = cycle.on / period * period
    expect (cycle.off_edge - (start + on)).abs() <= 55
    expect (cycle.next_edge - (start + period)).abs() <= 55
  }

  // The hum can pass for the levels in a window that it's in, but costs no cycle beyond those 4 s.
  for start in 0..count * period by period {
    if start + period + 400 < hum.from or hum.from + hum.length + 400 < start {
      expect switches_of(found).has((start + on, start + period))
    }
  }
}

// Seven cycles, with the current left on for this many samples before them and after them.
fn cycles_between(lead: Int, tail: Int) -> List<Millivolts> {
  held([(-1200, lead)]) + interrupted(steady_periods(7)) + held([(-1200, tail)])
}

test "an interrupter that starts late has its first cycle, with a settled on reading" {
  // The first switch-off is at 30 s, or 100 ms later.
  lead = each(2700, 2710)
  found = cycles_in(cycles_between(lead, 1000))
  expect found.map(cycle => cycle.off_edge) == List.filled_by(7, i => lead + 300 + 400 * i)
  expect found[0].on - found[0].start >= 224
}

test "an interrupter that stops early has its last cycle" {
  // The last switch-on is at 30 s.
  expect off_edges(cycles_between(200, 3000)) == List.filled_by(7, i => 500 + 400 * i)
}

// A number of samples.
type Shift = Int where -60 <= it <= 60

test "how long the current stays on, before the cycles and after, changes none of them" (
  log: FlawedLog,
  legs: Legs,
  shift: Shift,
) {
  running = FlawedLog { ..log, starts_off: false, cycle_count: max(log.cycle_count, 3) }
  (switches, half_minute) = (running.switches(), 30_000 / running.rig.gap.ms())

  // The first switch or the last comes near a whole number of half minutes.
  near = each(switches[0].0, switches[switches.size - 1].1)
  lead = half_minute + (shift - near).floor_mod(half_minute)
  millivolts = running.idle(lead) + running.millivolts() + running.idle(2 * half_minute)

  record = with_wander(millivolts, running.rig.gap, legs, speed: each(0, 1))
  found = find_cycles(record, 400ms)
  expect switches_of(found) == switches.map(((off, on)) => (lead + off, lead + on))
  if running.flaw is not :glitch { expect found[0].start <= lead }
}

test "a jump of stray current, long before the interrupter starts, doesn't cost the first cycle" {
  millivolts = held([(-1250, 1000)]) + cycles_between(2500, 0)
  expect off_edges(millivolts) == List.filled_by(7, i => 3800 + 400 * i)
}

test "noise under wander makes no cycle, where the levels can be followed in only a few samples" {
  log = FlawedLog { rig: :long_even, flaw: :noise, starts_off: false, cycle_count: 3, seed: 63 }

  legs = [
    Leg { percent: 0, seconds: 6 },
    Leg { percent: 7, seconds: 20 },
    Leg { percent: 0, seconds: 4 },
  ]
  idle = log.millivolts()[600..] + log.idle(200)
  expect find_cycles(with_wander(idle, 100ms, legs), 400ms) == []
}

// These logs have fixed seeds too. Each has just too many samples to count as a short one.
test "noise and wander together make no cycle" {
  gap = each(140ms, 125ms, 100ms)
  var fooled = List<Int>()
  for seed in 0..4000 {
    var rng = random.new(u64(seed))
    legs = List.filled_by(4, _ => Leg {
      percent: if rng.chance(0.5) { 0 } else { rng.between(-10, 10) },
      seconds: rng.between(2, 30),
    })

    millivolts = with_noise(held([(-900, 30_000 / gap.ms())]), u8.wrap(seed), rng.between(15, 40))
    if find_cycles(with_wander(millivolts, gap, legs), 400ms) != [] { fooled.push(seed) }
  }

  expect fooled == []
}

const slow_rigs: List<Rig> = [
  :one_a_second,
  :sparse,
  :brief,
  :two_a_second,
  :long,
  :short,
  :hurried,
]

// How far through its edge a sample is, in percent.
type Progress = Int where 30 <= it <= 70
type Progresses = List<Progress> where it.size > 0

// The first sample of each period is caught partway through its edge. The progresses repeat.
fn caught_partway(rig: Rig, cycle_count: Int, progresses: [Progress]) -> List<Millivolts> {
  periods = rig.periods(cycle_count)
  var millivolts = interrupted(periods), edge = 0
  for i in 0..2 * cycle_count {
    edge += periods[i]
    progress = progresses[i % progresses.size]
    (before, after) = (millivolts[edge - 1], millivolts[edge])
    millivolts[edge] = before + Millivolts.units((after - before).units * progress / 100)
  }

  millivolts
}

test "a sample partway through each edge costs no cycle, and is never a reading" (
  cycle_count: CycleCount,
  progresses: Progresses,
  legs: Legs,
  seed: u8,
) {
  rig = each(slow_rigs)

  // The noise is 1% of the step. Several cycles also get wander, of up to 2.5% in each gap.
  millivolts = with_noise(caught_partway(rig, cycle_count, progresses), seed, 3)
  slowed = legs.map(leg => Leg { ..leg, percent: leg.percent * 250 / rig.gap.ms() })
  record = with_wander(millivolts, rig.gap, slowed, speed: if cycle_count > 1 { 1 } else { 0 })

  found = find_cycles(record, 400ms)
  expect found.size == cycle_count
  for i, cycle in found {
    start = i * (rig.on + rig.off)
    (off_edge, next_edge) = (start + rig.on, start + rig.on + rig.off)
    expect cycle.off_edge - off_edge is 0 | 1 and cycle.next_edge - next_edge is 0 | 1
    expect start < cycle.on < off_edge < cycle.off < next_edge
  }
}

// Each sample keeps most of the last one's noise, so it's often halfway between its neighbors. That
// fools the routine now and then, and these logs have fixed seeds to show if it does so more often.
test "noise that drifts in a slow log seldom makes a cycle" {
  (count, gap, most) = each((20, 1s, 5), (120, 1s, 7), (30, 500ms, 13))
  var found = 0
  for seed in 0..200_000 / count {
    var record = noise_alone(count, gap, seed)
    for i in 1..count {
      record[i].potential += Millivolts.units((record[i - 1].potential.units + 900_000) * 9 / 10)
    }

    found += find_cycles(record, 400ms).size
  }

  expect found <= most
}
