// Holds --mains to its promises, on made-up logs. What's right comes from the interrupter's
// schedule.
import math { tau }
import random
import ./keep_rules { can_be_kept }
import ./made_up/faults { Hum, with_hum }
import ./made_up/waves { Site, Spike, even_times }
import ./mains { Mains, smooth }
import ./measurements { Measurement, measure_record }
import ./samples { Millivolts, Sample }
import ./survey_settings { Settings }

type Length = Int where 60 <= it <= 700  // of a period, in milliseconds
type Schedule = List<(Length, Length)> where it.size <= 3
type Step = Int where 6 <= it <= 1000

// Off is -900 mV. The log starts in an on period, and ends 200 ms into another.
fn site_of(schedule: [(Int, Int)], step: Step) -> Site {
  periods = schedule.flat_map(((on, off)) => [on * 1ms, off * 1ms]) + [200ms]
  Site { periods, on: Millivolts(-900 - step), off: -900 }
}

// The phase is in 256ths of a turn.
fn mains_hum(mains: Mains, peak: Millivolts, phase: u8) -> Hum {
  Hum { hertz: F64(mains), peak, phase: tau * F64(phase) / 256.0, resolution: 0.001 }
}

type EvenGap = Int where 50 <= it <= 1000  // in microseconds
type Strength = Int where 0 <= it <= 2000  // in percent of the step

test "hum of up to twenty steps neither hides nor makes a cycle, and under a thousandth is left" (
  schedule: Schedule,
  drawn_gap: EvenGap,
  step: Step,
  spike: Spike,
  strength: Strength,
  phase: u8,
  mains: Mains,
) {
  (gap, hum) = each((drawn_gap * 1us, 10 * strength * step), (1ms, 20_000 * step))
  site = site_of(schedule.map(((on, off)) => (max(Int(on), 150), max(Int(off), 150))), step)
  times = even_times(site.length(), gap)
  record =
    with_hum(site.spiked_record(times, spike, 10ms), mains_hum(mains, Millivolts.units(hum), phase))

  cycles = measure_record(record, Settings { spike_window: 10ms, off_delay: 60ms, mains })
  expect cycles.size == schedule.size
  for i, cycle in cycles {
    expect cycle.is_accepted() and 0ms <= cycle.off_edge_time - site.starts()[2 * i + 1] <= 25ms

    // The log and the smoothing each round by up to half a microvolt.
    expect 1000 * ((cycle.off.potential.units + 900_000).abs() - 1) < max(hum, 1)
    expect 1000 * ((cycle.on.potential.units + 900_000 + 1000 * step).abs() - 1) < max(hum, 1)
  }
}

type Window = Int where 0 <= it <= 60
type Margin = Int where 0 <= it <= 40
type LongestGap = Int where 500 <= it <= 6000  // in microseconds

fn may_be_averaged(cycle: Measurement) -> Bool { cycle.is_accepted() or can_be_kept(cycle) }

// Each sample in the window, or in another period, is off its level, so any share would show.
test "an averaged reading has no share of the spike or of another period, on an uneven clock" (
  schedule: Schedule,
  step: Step,
  spike: Spike,
  window: Window,
  margin: Margin,
  longest: LongestGap,
  seed: u8,
  mains: Mains,
) {
  shrink = each(1, 5)
  site =
    site_of(schedule.map(((on, off)) => (60 + (on - 60) / shrink, 60 + (off - 60) / shrink)), step)
  var rng = random.new(seed), times = List<Duration>(), time = 0ms
  while time < site.length() {
    times.push(time)
    time += rng.between(longest / 2, longest) * 1us
  }

  settings = Settings { spike_window: window * 1ms, off_delay: (window + margin) * 1ms, mains }

  record = site.spiked_record(times, spike, settings.spike_window)
  for cycle in measure_record(record, settings).filter(may_be_averaged) {
    expect (cycle.on.potential, cycle.off.potential) == (Millivolts(-900 - step), Millivolts(-900))
  }
}

// Logs one cycle every millisecond, but for the gaps, with 2 V of hum on a step of 250 mV. The
// spike lasts 15 ms. Returns how far each off reading that may be averaged is from what it would be
// if the interrupter had stayed off.
fn off_errors(
  off_ms: Int,
  gaps: [(Int, Int)],
  off_delay: Duration,
  mains: Mains,
  phase: u8,
) -> List<Int> {
  // The switch-off is at 200 ms, and a gap may open as early as 150. Starting at -100 ms puts the
  // on reading, three quarters through its period, well before that, so that the gap only bears on
  // the off reading.
  times = List
    .filled_by(off_ms + 450, i => (i - 100) * 1ms)
    .filter(time => not gaps.any(((from, to)) => from * 1ms < time < to * 1ms))
  record = site_of([(200, off_ms)], 250).spiked_record(times, each(0, 200), 15ms)
  off = times.map(time => Sample { time, potential: -900 })
  hum = mains_hum(mains, 2000, phase)
  still = smooth(with_hum(off, hum), mains)

  settings = Settings { spike_window: 15ms, off_delay, mains }
  measure_record(with_hum(record, hum), settings).filter(may_be_averaged).map(cycle => {
    time = cycle.off_edge_time + cycle.off.delay
    truth = still.first_where(sample => sample.time == time) else panic("a reading is a sample")
    cycle.off.potential.units - truth.potential.units
  })
}

test "a gap that makes an edge early or late lets no spike or other period into a reading" {
  (off_ms, gap, off_delay) = each((125, (165, 187), 45ms), (76, (284, 302), 400ms))
  expect off_errors(off_ms, [gap], off_delay, 50, u8(16 * each(0..16))).all(error => error == 0)
}

test "a gap beside an edge costs nothing if the reading is well clear of it" {
  gap = each((165, 187), (195, 215), (495, 515))
  expect off_errors(300, [gap], 100ms, 50, u8(16 * each(0..16))) == [0]
}

type ShortOff = Int where 70 <= it <= 140
type Offset = Int where -50 <= it <= 20

// 1 ms is no gap. One of 2 to 5 ms is an uneven clock, which README.md gives as a limit.
type Dropout = Int where 1 <= it <= 45 and not (2 <= it <= 5)

test "no long gap beside either edge lets a spike or another period into a reading" (
  off_ms: ShortOff,
  first: (Offset, Dropout),
  second: (Offset, Dropout),
  mains: Mains,
  phase: u8,
) {
  gaps = [(200, first), (200 + off_ms, second)].map(
    ((switch, (offset, length))) => (switch + offset, switch + offset + length)
  )
  expect off_errors(off_ms, gaps, each(45ms, 400ms), mains, phase).all(error => error == 0)
}
