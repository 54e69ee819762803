// Tries logs in which the leads come off. What's right comes from the interrupter's schedule.
import random
import server/scenarios { run_command }
import ../made_up/faults { Slip, with_slips }
import ../made_up/rigs { Rig }
import ../made_up/waves {
  Site, Spike, even_times, held, interrupted, sampled, seven_cycles, steady_periods,
}
import ../main { expect_report, header, log_rows, with_tool }
import ../measurements { Measurement, measure_record }
import ../samples { Millivolts, Sample }
import ../survey_settings { Settings }

type Step = Int where 20 <= it <= 1000

// ---- A slip just before a switch-off

type Lead = Int where 1 <= it <= 600      // in milliseconds
type Window = Int where 0 <= it <= 450    // in milliseconds
type Margin = Int where 1 <= it <= 300    // in milliseconds
type Overshoot = Int where 1 <= it <= 45  // in percent of the step, and too little to be wild

test "no slip just before a switch-off gets a reading from its spike accepted" (
  step: Step,
  lead: Lead,
  window: Window,
  margin: Margin,
  overshoot: Overshoot,
) {
  gap = each(2ms, 10ms, 100ms, 250ms)
  site = Site { periods: [3s, 1s, 3s, 1s, 2s], on: Millivolts(-870 - step), off: -870 }

  // Only the switch-offs have a spike.
  record = site.spiked_record(even_times(site.length(), gap), overshoot, window * 1ms)
    .map(sample => Sample { ..sample, potential: max(sample.potential, site.on) })

  settings = Settings {
    spike_window: window * 1ms,
    off_delay: (window + margin) * 1ms,
    off_period: 1s,
    mains: if gap == 2ms { 50 } else { none },
  }

  slip = Slip { from: 3s - lead * 1ms, end: 3s, potential: 0 }
  for cycle in measure_record(with_slips(record, [slip]), settings) {
    if cycle.is_accepted() { expect cycle.off.potential == -870 }
  }
}

// ---- Slips that hide cycles

type SlipRig = Rig
  where it is :common | :dense | :fast | :even | :resting | :four_a_second | :smoothed

type ManyCycles = Int where 4 <= it <= 20
type Noise = Int where 0 <= it <= 5

// The spike and the noise are in percent of the step. The spike is a switch's first sample.
data NoisyLog {
  rig: SlipRig,
  step: Step,
  cycle_count: ManyCycles,
  spike: Spike,
  noise: Noise,
  seed: u8,
}

// There's room for two slips, as well as the cycles.
fn NoisyLog.length(self) -> Duration { @cycle_count * @rig.cycle_time() + 10s }

// It starts on a switch-on, so its very first sample has a spike.
fn NoisyLog.record(self) -> List<Sample> {
  counts = [0, 0] + @rig.periods(@length() / @rig.cycle_time() + 1)
  site = Site {
    periods: counts.map(count => count * @rig.gap),
    on: Millivolts(-870 - @step),
    off: -870,
  }

  var rng = random.new(@seed)
  site.spiked_record(even_times(@length(), @rig.gap), @spike, 0s).map(sample => {
    noise = Millivolts.units(rng.between(-10 * @noise, 10 * @noise) * @step)
    Sample { ..sample, potential: sample.potential + noise }
  })
}

fn NoisyLog.accepted(self, slips: [Slip]) -> List<Measurement> {
  settings = Settings {
    spike_window: 100ms,
    off_delay: 400ms,
    off_period: @rig.off_time(),
    min_step: 15,
    mains: @rig.mains,
  }

  measure_record(with_slips(@record(), slips), settings).filter(cycle => cycle.is_accepted())
}

// A cycle runs until its next switch-on has held.
fn NoisyLog.expect_untouched_cycles(self, slips: [Slip]) {
  accepted = @accepted(slips)
  for i in 0..(@length() - 500ms) / @rig.cycle_time() {
    (start, end) = (i * @rig.cycle_time(), (i + 1) * @rig.cycle_time() + 75ms + @rig.gap)
    if slips.any(slip => slip.from <= end and start < slip.end) { continue }
    expect accepted.any(cycle => 0ms <= cycle.off_edge_time - (start + @rig.on_time()) <= 25ms)
  }
}

type SlipLength = Int where 1 <= it <= 5000    // in milliseconds
type Distance = Int where 150 <= it <= 10_000  // beyond the nearer level, in percent of the step
type Place = Int where 0 <= it <= 1000         // in thousandths of the log

data Mishap { length_ms: SlipLength, distance: Distance, is_negative: Bool }

fn NoisyLog.slip(self, mishap: Mishap, place: Place) -> Slip {
  from = (@length() - mishap.length_ms * 1ms) * place / 1000
  percent = if mishap.is_negative { -100 - mishap.distance } else { mishap.distance }
  potential = Millivolts.units(10 * percent * @step - 870_000)
  Slip { from, end: from + mishap.length_ms * 1ms, potential }
}

test "leads that are off for up to 5 s cost no cycle that they don't touch" (
  log: NoisyLog,
  mishap: Mishap,
  place: Place,
) {
  length_ms = each(mishap.length_ms, 5000)
  log.expect_untouched_cycles([log.slip(Mishap { ..mishap, length_ms }, each(0, place, 1000))])
}

test "leads that are off at both ends of a log cost no untouched cycle" (
  log: NoisyLog,
  first: Mishap,
  last: Mishap,
) {
  log.expect_untouched_cycles([log.slip(first, 0), log.slip(each(first, last), 1000)])
}

test "slips that are more negative than on, for most of the log, cost no untouched cycle" {
  log = NoisyLog { rig: :smoothed, step: 20, cycle_count: 4, spike: 0, noise: 0, seed: 0 }
  mishap = Mishap { length_ms: 4506, distance: 150, is_negative: true }
  log.expect_untouched_cycles([log.slip(mishap, 0), log.slip(mishap, 1000)])
}

test "slips that go about as far to opposite sides, at a log's two ends, cost no untouched cycle" {
  log = NoisyLog { rig: :even, step: 20, cycle_count: 4, spike: 0, noise: 0, seed: 0 }
  first = Mishap { length_ms: 1801, distance: 348, is_negative: false }
  last = Mishap { length_ms: 3900, distance: 411, is_negative: true }
  log.expect_untouched_cycles([log.slip(first, 0), log.slip(last, 1000)])
}

test "a loose clip, which slips again and again, costs no untouched cycle" {
  log = NoisyLog {
    rig: :common,
    step: each(100, 300),
    cycle_count: 20,
    spike: 0,
    noise: 2,
    seed: 0,
  }

  log.expect_untouched_cycles([7300ms, 21s, 26s, 58s, 71s, 80s].map(from => Slip {
    from,
    end: from + 2s,
    potential: 0,
  }))
}

test "no slip gets into an accepted reading" (log: NoisyLog, mishap: Mishap, place: Place) {
  length_ms = each(mishap.length_ms, log.rig.off_time().ms(), log.rig.off_time().ms() / 2)

  // Smoothing dilutes either end of a slip until it isn't wild, as LIMITS.md says.
  most = 10 * (log.noise + (if log.rig.mains is none { 0 } else { 100 })) * log.step
  for cycle in log.accepted([log.slip(Mishap { ..mishap, length_ms }, place)]) {
    expect (cycle.off.potential.units + 870_000).abs() <= most
    expect (cycle.on.potential.units + 870_000 + 1000 * log.step).abs() <= most
  }
}

// ---- Periods that are no slips

test "a short log's off periods aren't taken for slips, though a coarse logger flickers" {
  length = each(6s, 10s, 14s)
  record = List.filled_by(length / 10ms, i => Sample {
    time: i * 10ms,
    potential: Millivolts((if i % 400 < 300 { -1170 } else { -870 }) + 5 * (i / 30 % 2)),
  })

  cycles = measure_record(record, Settings { spike_window: 200ms, off_delay: 400ms })
  expect cycles.map(cycle => cycle.off_edge_time) == List.filled_by(length / 4s, i => 3s + i * 4s)
}

test "regular off periods aren't taken for slips, though a quicker interrupter shows between them" {
  record = List.filled_by(6200, i => Sample {
    time: i * 10ms,
    potential: Millivolts((if i % 1500 < 1200 { -1170 } else { -870 }) + 20 * (i % 100 / 80)),
  })

  cycles = measure_record(record, Settings { spike_window: 200ms, off_delay: 400ms })
  expect cycles.map(cycle => cycle.off_edge_time) == [12s, 27s, 42s, 57s]
}

// ---- Through the command

// 3 s on at -970 mV, and 1 s off at -870, but for one slip.
fn slipping_log(gap: Duration, length: Duration, slip: Slip) -> Text {
  periods = steady_periods(length / 4s + 1, 3s / gap, 1s / gap)
  record = sampled(interrupted(periods, on: -970, off: -870)[..length / gap], gap)
  log_rows("A", with_slips(record, [slip]))
}

test "leads that are off at either end of a short log cost none of its cycles" with scenarios {
  (length, slip, percent) = each(
    (23s, Slip { from: 21s, end: 23s, potential: 0 }, 86),
    (21s, Slip { from: 0s, end: 2s, potential: 0 }, 85),
    (23s, Slip { from: 20.5s, end: 22s, potential: -3000 }, 86),
  )

  expect_report(
    slipping_log(100ms, length, slip),
    "--spike-window 200ms --off-period 1000ms --min-step 20",
    """
      Cycles
      station  cycle  off edge ms     on mV    off mV  off delay ms  result
      A            1         3000  -970.000  -870.000           400  accepted
      A            2         7000  -970.000  -870.000           400  accepted
      A            3        11000  -970.000  -870.000           400  accepted
      A            4        15000  -970.000  -870.000           400  accepted
      A            5        19000  -970.000  -870.000           400  accepted

      Rejected cycles
      none

      Stations
      station  records  in cycles  accepted  rejected  mean on mV  mean off mV
      A              1        {percent}%         5         0    -970.000     -870.000

      5 accepted, 0 rejected, with a spike window of 200 ms

      """,
  )
}

test "one slip costs only the cycles that it touches" with scenarios {
  (length, end, accepted) = each((122s, 7800ms, 29), (30s, 7800ms, 6), (30s, 8300ms, 6))
  log = header + slipping_log(10ms, length, Slip { from: 7300ms, end, potential: 0 })
  with_tool(() => {
    report = run_command("--spike-window 200ms --off-period 1s --min-step 20", input: log).stdout
    expect report.contains("-970.000     -870.000\n\n{accepted} accepted")
  })
}

test "a slip in mid-log is in no cycle, and the share in cycles shows the loss" with scenarios {
  expect_report(
    slipping_log(100ms, 30s, Slip { from: 7300ms, end: 8300ms, potential: 0 }),
    "--spike-window 200ms --off-period 1s --min-step 20",
    """
      Cycles
      station  cycle  off edge ms     on mV    off mV  off delay ms  result
      A            1         3000  -970.000  -870.000           400  accepted
      A            2        11000  -970.000  -870.000           400  accepted
      A            3        15000  -970.000  -870.000           400  accepted
      A            4        19000  -970.000  -870.000           400  accepted
      A            5        23000  -970.000  -870.000           400  accepted
      A            6        27000  -970.000  -870.000           400  accepted

      Rejected cycles
      none

      Stations
      station  records  in cycles  accepted  rejected  mean on mV  mean off mV
      A              1        79%         6         0    -970.000     -870.000

      6 accepted, 0 rejected, with a spike window of 200 ms

      """,
  )
}

test "a slip isn't averaged, though it's as long as an off period" with scenarios {
  var millivolts = interrupted(seven_cycles, on: -1150)
  for at in 90..100 { millivolts[at] = 0 }
  log = header + log_rows("A", sampled(millivolts, 100ms))
  with_tool(() => {
    report = run_command("--spike-window 200ms --off-period 1s --min-step 20", input: log).stdout
    expect report.contains("-1150.000     -900.000\n\n7 accepted")
  })
}

test "a slip in an on period is rejected for its length" with scenarios {
  var millivolts = interrupted(seven_cycles, on: -1150)
  for at in 90..96 { millivolts[at] = 0 }
  expect_report(
    log_rows("TS-3", sampled(millivolts, 100ms)),
    "--spike-window 200ms --off-period 1s",
    """
      Cycles
      station  cycle  off edge ms      on mV    off mV  off delay ms  result
      TS-3         1         3000  -1150.000  -900.000           400  accepted
      TS-3         2         7000  -1150.000  -900.000           400  accepted
      TS-3         3         9000  -1150.000     0.000           300  rejected
      TS-3         4        11000  -1150.000  -900.000           400  accepted
      TS-3         5        15000  -1150.000  -900.000           400  accepted
      TS-3         6        19000  -1150.000  -900.000           400  accepted
      TS-3         7        23000  -1150.000  -900.000           400  accepted
      TS-3         8        27000  -1150.000  -900.000           400  accepted

      Rejected cycles
      station  cycle  off edge ms  reason
      TS-3         3         9000  off period of 600 ms

      Stations
      station  records  in cycles  accepted  rejected  mean on mV  mean off mV
      TS-3           1        96%         7         1   -1150.000     -900.000

      7 accepted, 1 rejected, with a spike window of 200 ms

      """,
  )
}

test "a lead that slips on an off reading doesn't move the average" with scenarios {
  var millivolts = interrupted(seven_cycles, on: -1150)
  millivolts[114] = 0
  expect_report(
    log_rows("TS-1", sampled(millivolts, 100ms)),
    "--spike-window 200ms",
    """
      Cycles
      station  cycle  off edge ms      on mV    off mV  off delay ms  result
      TS-1         1         3000  -1150.000  -900.000           400  accepted
      TS-1         2         7000  -1150.000  -900.000           400  accepted
      TS-1         3        11000  -1150.000     0.000           400  rejected
      TS-1         4        15000  -1150.000  -900.000           400  accepted
      TS-1         5        19000  -1150.000  -900.000           400  accepted
      TS-1         6        23000  -1150.000  -900.000           400  accepted
      TS-1         7        27000  -1150.000  -900.000           400  accepted

      Rejected cycles
      station  cycle  off edge ms  reason
      TS-1         3        11000  off sample is wild

      Stations
      station  records  in cycles  accepted  rejected  mean on mV  mean off mV
      TS-1           1        96%         6         1   -1150.000     -900.000

      6 accepted, 1 rejected, with a spike window of 200 ms

      """,
  )
}

test "a slip just before the switch-off doesn't get the spike accepted" with scenarios {
  off = held([(-780, 2), (-870, 2)])
  millivolts = held([(-1170, 11), (0, 1)]) + off + held([(-1170, 12)]) + off + held([(-1170, 8)])
  expect_report(
    log_rows("A", sampled(millivolts, 250ms)),
    "--spike-window 300ms --off-period 1000ms --min-step 20",
    """
      Cycles
      station  cycle  off edge ms      on mV    off mV  off delay ms  result
      A            1         2750  -1170.000  -780.000           500  rejected
      A            2         7000  -1170.000  -870.000           500  accepted

      Rejected cycles
      station  cycle  off edge ms  reason
      A            1         2750  off period of 1250 ms

      Stations
      station  records  in cycles  accepted  rejected  mean on mV  mean off mV
      A              1        80%         1         1   -1170.000     -870.000

      1 accepted, 1 rejected, with a spike window of 300 ms

      """,
  )
}
