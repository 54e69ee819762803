// Clean square waves, for the tests of other modules.
import ../samples { Millivolts, Sample }

pub fn sampled(
  potentials: [Millivolts],
  gap: Duration = 10ms,
  start: Duration = 0s,
) -> List<Sample> {
  List.filled_by(potentials.size, i => Sample { time: start + i * gap, potential: potentials[i] })
}

pub fn even_times(length: Duration, gap: Duration) -> List<Duration> {
  List.filled_by(length / gap, i => i * gap)
}

// Each level is held for its number of samples.
pub fn held(levels: [(Millivolts, Int)]) -> List<Millivolts> {
  levels.flat_map(((level, count)) => List.filled(count, level))
}

// An interrupter, as it shows at one test station. The periods are on and off by turns, starting
// with on at time 0. The first also covers any time before that, and the last any time after it.
pub data Site { periods: List<Duration>, on: Millivolts, off: Millivolts }

pub fn Site.length(self) -> Duration { @periods.sum(period => period.micros()) * 1us }

// When each period starts.
pub fn Site.starts(self) -> List<Duration> {
  var starts = List<Duration>(), time = 0s
  for length in @periods {
    starts.push(time)
    time += length
  }

  starts
}

// `spike` says how far the potential overshoots its new level, at some time after a switch.
pub fn Site.record(self, times: [Duration], spike: fn(Duration) -> Millivolts) -> List<Sample> {
  starts = @starts()
  times.map(time => {
    period = starts[1..].partition_point(start => start <= time)
    overshoot = if period == 0 { Millivolts(0) } else { spike(time - starts[period]) }
    Sample { time, potential: if period % 2 == 0 { @on - overshoot } else { @off + overshoot } }
  })
}

pub type Spike = Int where 0 <= it <= 400  // in percent of the step

// Each sample overshoots by `spike` until `spike_time` after its switch, inclusive.
pub fn Site.spiked_record(
  self,
  times: [Duration],
  spike: Spike,
  spike_time: Duration,
) -> List<Sample> {
  height = Millivolts.units((@off - @on).units * spike / 100)
  @record(times, delay => if delay <= spike_time { height } else { 0 })
}

// What an even clock logs at a site whose periods are these numbers of samples. The samples after
// each switch overshoot by those of `spike`.
pub fn interrupted(
  periods: [Int],
  on: Millivolts = -1200,
  off: Millivolts = -900,
  spike: [Int] = [],
) -> List<Millivolts> {
  site = Site { periods: periods.map(count => count * 1ms), on, off }
  site
    .record(even_times(periods.sum() * 1ms, 1ms), delay => Millivolts(spike.get(delay.ms()) else 0))
    .map(sample => sample.potential)
}

// A spike of this many millivolts, which loses a quarter with each sample.
pub fn decaying(height: Int) -> List<Int> {
  if height == 0 { [] } else { [height] + decaying(height * 3 / 4) }
}

// The periods of this many cycles, and of the on period that ends the last.
pub fn steady_periods(count: Size, on: Int = 300, off: Int = 100) -> List<Int> {
  List.filled_by(2 * count + 1, i => if i % 2 == 0 { on } else { off })
}

// At ten samples a second, these are 3 s on and 1 s off.
pub const seven_cycles: List<Int> = [30, 10, 30, 10, 30, 10, 30, 10, 30, 10, 30, 10, 30, 10, 10]

// Potentials that are written out, with spaces between them.
pub fn listed(text: Str) -> List<Millivolts> {
  text.words().map(word => Millivolts.read(word) else panic("each word is a number"))
}

// Where each whole cycle starts, switches off and ends, from the periods alone.
pub fn scheduled_edges(periods: [Int]) -> List<(Int, Int, Int)> {
  var edges = List<(Int, Int, Int)>(), start = 0
  for i in 0..periods.size - 2 by 2 {
    (on, off) = (periods[i], periods[i + 1])
    if on > 0 { edges.push((start, start + on, start + on + off)) }
    start += on + off
  }

  edges
}
