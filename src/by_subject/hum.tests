// Holds --mains to its promises, on made-up logs. What's right comes from the interrupter's
// schedule.
import math { tau }
import random
import server/scenarios
import ../keep_rules { can_be_kept }
import ../made_up/faults { Hum, with_gap, with_hum }
import ../made_up/waves { Site, Spike, even_times, held, interrupted, sampled }
import ../main { expect_report, log_rows }
import ../mains { Mains, smooth }
import ../measurements { Measurement, measure_record }
import ../samples { Millivolts, Sample }
import ../survey_settings { Settings }

type Length = Int where 60 <= it <= 700  // of a period, in milliseconds
type Schedule = List<(Length, Length)> where it.size <= 3
type Step = Int where 6 <= it <= 1000

// Off is -900 mV. The log starts in an on period, and ends 200 ms into another.
fn site_of(schedule: [(Int, Int)], step: Step) -> Site {
  periods = schedule.flat_map(((on, off)) => [on * 1ms, off * 1ms]) + [200ms]
  Site { periods, on: Millivolts(-900 - step), off: -900 }
}

// The phase is in 256ths of a turn.
fn mains_hum(mains: Mains, peak: Millivolts, phase: u8) -> Hum {
  Hum { hertz: F64(mains), peak, phase: tau * F64(phase) / 256.0, resolution: 0.001 }
}

type EvenGap = Int where 50 <= it <= 1000  // in microseconds
type Strength = Int where 0 <= it <= 2000  // in percent of the step

test "hum of up to twenty steps neither hides nor makes a cycle, and under a thousandth is left" (
  schedule: Schedule,
  drawn_gap: EvenGap,
  step: Step,
  spike: Spike,
  strength: Strength,
  phase: u8,
  mains: Mains,
) {
  (gap, hum) = each((drawn_gap * 1us, 10 * strength * step), (1ms, 20_000 * step))
  site = site_of(schedule.map(((on, off)) => (max(Int(on), 150), max(Int(off), 150))), step)
  times = even_times(site.length(), gap)
  record =
    with_hum(site.spiked_record(times, spike, 10ms), mains_hum(mains, Millivolts.units(hum), phase))

  cycles = measure_record(record, Settings { spike_window: 10ms, off_delay: 60ms, mains })
  expect cycles.size == schedule.size
  for i, cycle in cycles {
    expect cycle.is_accepted() and 0ms <= cycle.off_edge_time - site.starts()[2 * i + 1] <= 25ms

    // The log and the smoothing each round by up to half a microvolt.
    expect 1000 * ((cycle.off.potential.units + 900_000).abs() - 1) < max(hum, 1)
    expect 1000 * ((cycle.on.potential.units + 900_000 + 1000 * step).abs() - 1) < max(hum, 1)
  }
}

type Window = Int where 0 <= it <= 60
type Margin = Int where 0 <= it <= 40
type LongestGap = Int where 500 <= it <= 6000  // in microseconds

fn may_be_averaged(cycle: Measurement) -> Bool { cycle.is_accepted() or can_be_kept(cycle) }

// Each sample in the window, or in another period, is off its level, so any share would show.
test "an averaged reading has no share of the spike or of another period, on an uneven clock" (
  schedule: Schedule,
  step: Step,
  spike: Spike,
  window: Window,
  margin: Margin,
  longest: LongestGap,
  seed: u8,
  mains: Mains,
) {
  shrink = each(1, 5)
  site =
    site_of(schedule.map(((on, off)) => (60 + (on - 60) / shrink, 60 + (off - 60) / shrink)), step)
  var rng = random.new(seed), times = List<Duration>(), time = 0ms
  while time < site.length() {
    times.push(time)
    time += rng.between(longest / 2, longest) * 1us
  }

  settings = Settings { spike_window: window * 1ms, off_delay: (window + margin) * 1ms, mains }

  record = site.spiked_record(times, spike, settings.spike_window)
  for cycle in measure_record(record, settings).filter(may_be_averaged) {
    expect (cycle.on.potential, cycle.off.potential) == (Millivolts(-900 - step), Millivolts(-900))
  }
}

// Logs one cycle every millisecond, but for the gaps, with 2 V of hum on a step of 250 mV. The
// spike lasts 15 ms. Returns how far each off reading that may be averaged is from what it would be
// if the interrupter had stayed off.
fn off_errors(
  off_ms: Int,
  gaps: [(Int, Int)],
  off_delay: Duration,
  mains: Mains,
  phase: u8,
) -> List<Int> {
  // The switch-off is at 200 ms, and a gap may open as early as 150. In a log that started at 0,
  // the on reading would be at about 158 ms, and a gap beside it would reject the cycle whatever
  // its off reading. Starting at -100 ms moves it clear of the fixed gaps.
  times = List
    .filled_by(off_ms + 450, i => (i - 100) * 1ms)
    .filter(time => not gaps.any(((from, to)) => from * 1ms < time < to * 1ms))
  record = site_of([(200, off_ms)], 250).spiked_record(times, each(0, 200), 15ms)
  off = times.map(time => Sample { time, potential: -900 })
  hum = mains_hum(mains, 2000, phase)
  still = smooth(with_hum(off, hum), mains)

  settings = Settings { spike_window: 15ms, off_delay, mains }
  measure_record(with_hum(record, hum), settings).filter(may_be_averaged).map(cycle => {
    time = cycle.off_edge_time + cycle.off.delay
    truth = still.first_where(sample => sample.time == time) else panic("a reading is a sample")
    cycle.off.potential.units - truth.potential.units
  })
}

test "a gap that makes an edge early or late lets no spike or other period into a reading" {
  (off_ms, gap, off_delay) = each((125, (165, 187), 45ms), (76, (284, 302), 400ms))
  expect off_errors(off_ms, [gap], off_delay, 50, u8(16 * each(0..16))).all(error => error == 0)
}

test "a gap beside an edge costs nothing if the reading is well clear of it" {
  gap = each((165, 187), (195, 215), (495, 515))
  expect off_errors(300, [gap], 100ms, 50, u8(16 * each(0..16))) == [0]
}

type ShortOff = Int where 70 <= it <= 140
type Offset = Int where -50 <= it <= 20

// 1 ms is no gap. One of 2 to 5 ms is an uneven clock, which LIMITS.md gives as a limit.
type Dropout = Int where 1 <= it <= 45 and not (2 <= it <= 5)

test "no long gap beside either edge lets a spike or another period into a reading" (
  off_ms: ShortOff,
  first: (Offset, Dropout),
  second: (Offset, Dropout),
  mains: Mains,
  phase: u8,
) {
  gaps = [(200, first), (200 + off_ms, second)].map(
    ((switch, (offset, length))) => (switch + offset, switch + offset + length)
  )
  expect off_errors(off_ms, gaps, each(45ms, 400ms), mains, phase).all(error => error == 0)
}

// ---- Through the command

// 200 samples a second, under 50 Hz hum.
fn humming(millivolts: [Millivolts], peak: Millivolts, start: Duration = 0s) -> List<Sample> {
  with_hum(sampled(millivolts, 5ms, start), Hum { hertz: 50.0, peak, phase: 0.7 })
}

test "hum doesn't make an off reading pass the criterion" with scenarios {
  millivolts = interrupted([140, 60, 140, 60, 40], on: -1150, off: -830)
  hum = Hum { hertz: 50.0, peak: 40, phase: -0.6 }
  expect_report(
    log_rows("TS-1", with_hum(sampled(millivolts, 5ms), hum)),
    "--spike-window 100ms --off-delay 200ms --mains 50",
    """
      Cycles
      station  cycle  off edge ms      on mV    off mV  off delay ms  result
      TS-1         1          710  -1150.000  -830.000           200  accepted
      TS-1         2         1710  -1150.000  -830.000           200  accepted

      Rejected cycles
      none

      Stations
      station  records  in cycles  accepted  rejected  mean on mV  mean off mV  ac mV
      TS-1           1        90%         2         0   -1150.000     -830.000     28

      2 accepted, 0 rejected, with a spike window of 125 ms and 50 Hz mains

      """,
  )
}

test "a 60 Hz period needn't start on a sample" with scenarios {
  var millivolts = interrupted([100, 50, 100, 50, 25], on: -1150)
  for (edge, spike) in [(100, 200), (150, -200), (250, 200), (300, -200)] {
    for at in edge + 8..edge + 15 { millivolts[at] += Millivolts(spike) }
  }

  hum = Hum { hertz: 60.0, peak: 500, phase: 0.7 }
  expect_report(
    log_rows("TS-1", with_hum(sampled(millivolts, 4ms), hum))
      + log_rows("TS-2", with_hum(sampled(held([(-1000, 150)]), 4ms), hum)),
    "--spike-window 100ms --mains 60",
    """
      Cycles
      station  cycle  off edge ms      on mV    off mV  off delay ms  result
      TS-1         1          408  -1151.972  -897.595           144  accepted
      TS-1         2         1008  -1148.487  -897.595           144  accepted

      Rejected cycles
      none

      Stations
      station  records  in cycles  accepted  rejected  mean on mV  mean off mV  ac mV
      TS-1           1        91%         2         0   -1150.230     -897.595    385
      TS-2           1         0%         0         0         n/a          n/a    n/a

      2 accepted, 0 rejected, with a spike window of 125 ms and 60 Hz mains

      """,
  )
}

test "each record is smoothed alone, and they share one AC voltage" with scenarios {
  first = humming(interrupted([100, 60, 30], on: -1150), peak: 100)
  second = humming(interrupted([100, 60, 30], on: -1400, off: -1000), peak: 700, start: 1m)
  expect_report(
    log_rows("TS-1", first + second),
    "--spike-window 100ms --off-delay 200ms --mains 50",
    """
      Cycles
      station  cycle  off edge ms      on mV     off mV  off delay ms  result
      TS-1         1          510  -1150.000   -900.000           200  accepted
      TS-1         2        60510  -1400.000  -1000.000           200  accepted

      Rejected cycles
      none

      Stations
      station  records  in cycles  accepted  rejected  mean on mV  mean off mV  ac mV
      TS-1           2        83%         2         0   -1275.000     -950.000    353

      2 accepted, 0 rejected, with a spike window of 125 ms and 50 Hz mains

      """,
  )
}

test "with --mains, the spike window is 25 ms longer, under hum of several volts" with scenarios {
  expect_report(
    log_rows("TS-1", humming(interrupted([100, 40, 100, 42, 30], on: -1150), peak: 5000)),
    "--spike-window 120ms --mains 50",
    """
      Cycles
      station  cycle  off edge ms      on mV    off mV  off delay ms  result
      TS-1         1          510  -1150.000  -900.000           145  rejected
      TS-1         2         1210  -1150.000  -900.000           150  accepted

      Rejected cycles
      station  cycle  off edge ms  reason
      TS-1         1          510  off sample 145 ms after its edge

      Stations
      station  records  in cycles  accepted  rejected  mean on mV  mean off mV  ac mV
      TS-1           1        89%         1         1   -1150.000     -900.000   3535

      1 accepted, 1 rejected, with a spike window of 145 ms and 50 Hz mains

      """,
  )
}

test "a dropped sample just before a smoothed reading rejects it, and so does a slow log"
    with scenarios {
  whole = humming(interrupted([100, 60, 100, 60, 100, 60, 30], on: -1150), peak: 20)
  quick = with_gap(with_gap(whole, 1495, 1505), 1895, 1905)
  slow = sampled(interrupted([30, 10, 30, 10, 10], on: -1150), 100ms)
  expect_report(
    log_rows("TS-1", quick)
      + log_rows("TS-2", with_hum(slow, Hum { hertz: 50.0, peak: 20, phase: 0.7 })),
    "--spike-window 100ms --off-delay 200ms --mains 50",
    """
      Cycles
      station  cycle  off edge ms      on mV    off mV  off delay ms  result
      TS-1         1          510  -1150.000  -900.000           200  accepted
      TS-1         2         1310  -1150.000  -903.250           200  rejected
      TS-1         3         2110  -1150.000  -900.000           200  accepted
      TS-2         1         3000  -1137.000  -887.000           200  rejected
      TS-2         2         7000  -1137.000  -887.000           200  rejected

      Rejected cycles
      station  cycle  off edge ms  reason
      TS-1         2         1310  samples too far apart
      TS-2         1         3000  samples too far apart
      TS-2         2         7000  samples too far apart

      Stations
      station  records  in cycles  accepted  rejected  mean on mV  mean off mV  ac mV
      TS-1           1        93%         2         1   -1150.000     -900.000     14
      TS-2           1        87%         0         2         n/a          n/a    n/a

      2 accepted, 3 rejected, with a spike window of 125 ms and 50 Hz mains

      """,
  )
}

// Two stations at 1,000 samples a second. A has a gap of 6 ms just before its off edge.
pub fn gapped_log() -> Text {
  record = sampled(interrupted([500, 400, 100], on: -1150), 1ms)
  log_rows("A", with_gap(record, 502, 508)) + log_rows("B", record)
}

test "a gap beside an edge rejects a cycle whose reading is barely past the window" with scenarios {
  expect_report(
    gapped_log(),
    "--spike-window 170ms --off-delay 200ms --mains 50",
    """
      Cycles
      station  cycle  off edge ms      on mV    off mV  off delay ms  result
      A            1          510  -1150.000  -900.000           200  rejected
      B            1          510  -1150.000  -900.000           200  accepted

      Rejected cycles
      station  cycle  off edge ms  reason
      A            1          510  samples too far apart

      Stations
      station  records  in cycles  accepted  rejected  mean on mV  mean off mV  ac mV
      A              1        88%         0         1         n/a          n/a    n/a
      B              1        89%         1         0   -1150.000     -900.000      0

      1 accepted, 1 rejected, with a spike window of 195 ms and 50 Hz mains

      """,
  )
}

test "a smoothed reading too near the end of its period is rejected" with scenarios {
  expect_report(
    log_rows("TS-1", humming(interrupted([80, 20, 80, 16, 80, 20, 40], on: -1150), peak: 300)),
    "--spike-window 20ms --mains 50",
    """
      Cycles
      station  cycle  off edge ms      on mV    off mV  off delay ms  result
      TS-1         1          410  -1150.000  -900.000            70  accepted
      TS-1         2          910  -1150.000  -900.000            55  rejected
      TS-1         3         1390  -1150.000  -900.000            70  accepted

      Rejected cycles
      station  cycle  off edge ms  reason
      TS-1         2          910  period too short

      Stations
      station  records  in cycles  accepted  rejected  mean on mV  mean off mV  ac mV
      TS-1           1        87%         2         1   -1150.000     -900.000    212

      2 accepted, 1 rejected, with a spike window of 45 ms and 50 Hz mains

      """,
  )
}

test "a smoothed cycle is rejected for a wild reading, or for its off period" with scenarios {
  var millivolts = interrupted([100, 60, 100, 60, 100, 90, 100, 60, 30], on: -1150)
  for at in 298..303 { millivolts[at] = 0 }
  expect_report(
    log_rows("TS-1", humming(millivolts, peak: 300)),
    "--spike-window 100ms --off-delay 200ms --off-period 300ms --min-step 100 --mains 50",
    """
      Cycles
      station  cycle  off edge ms      on mV    off mV  off delay ms  result
      TS-1         1          510  -1150.000  -900.000           200  accepted
      TS-1         2         1310  -1150.000     0.000           200  rejected
      TS-1         3         2110  -1150.000  -900.000           200  rejected
      TS-1         4         3060  -1150.000  -900.000           200  accepted

      Rejected cycles
      station  cycle  off edge ms  reason
      TS-1         2         1310  off sample is wild
      TS-1         3         2110  off period of 450 ms

      Stations
      station  records  in cycles  accepted  rejected  mean on mV  mean off mV  ac mV
      TS-1           1        95%         2         2   -1150.000     -900.000    212

      2 accepted, 2 rejected, with a spike window of 125 ms and 50 Hz mains

      """,
  )
}
