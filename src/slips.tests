// Tries logs in which the leads come off. What's right comes from the interrupter's schedule.
import random
import ./made_up/faults { Slip, with_slips }
import ./made_up/rigs { Rig }
import ./made_up/waves { Site, Spike, even_times }
import ./measurements { Measurement, measure_record }
import ./samples { Millivolts, Sample }
import ./survey_settings { Settings }

type Step = Int where 20 <= it <= 1000

type Lead = Int where 1 <= it <= 600      // in milliseconds
type Window = Int where 0 <= it <= 450    // in milliseconds
type Margin = Int where 1 <= it <= 300    // in milliseconds
type Overshoot = Int where 1 <= it <= 45  // in percent of the step, and too little to be wild

test "no slip just before a switch-off gets a reading from its spike accepted" (
  step: Step,
  lead: Lead,
  window: Window,
  margin: Margin,
  overshoot: Overshoot,
) {
  gap = each(2ms, 10ms, 100ms, 250ms)
  site = Site { periods: [3s, 1s, 3s, 1s, 2s], on: Millivolts(-870 - step), off: -870 }

  // Only the switch-offs have a spike.
  record = site.spiked_record(even_times(site.length(), gap), overshoot, window * 1ms)
    .map(sample => Sample { ..sample, potential: max(sample.potential, site.on) })

  settings = Settings {
    spike_window: window * 1ms,
    off_delay: (window + margin) * 1ms,
    off_period: 1s,
    mains: if gap == 2ms { 50 } else { none },
  }

  slip = Slip { from: 3s - lead * 1ms, end: 3s, potential: 0 }
  for cycle in measure_record(with_slips(record, [slip]), settings) {
    if cycle.is_accepted() { expect cycle.off.potential == -870 }
  }
}

type SlipRig = Rig
  where it is :common | :dense | :fast | :even | :resting | :four_a_second | :smoothed

type CycleCount = Int where 4 <= it <= 20
type Noise = Int where 0 <= it <= 5

// The spike and the noise are in percent of the step. The spike is a switch's first sample.
data NoisyLog {
  rig: SlipRig,
  step: Step,
  cycle_count: CycleCount,
  spike: Spike,
  noise: Noise,
  seed: u8,
}

// There's room for two slips, as well as the cycles.
fn NoisyLog.length(self) -> Duration { @cycle_count * @rig.cycle_time() + 10s }

// It starts on a switch-on, so its very first sample has a spike.
fn NoisyLog.record(self) -> List<Sample> {
  counts = [0, 0] + @rig.periods(@length() / @rig.cycle_time() + 1)
  site = Site {
    periods: counts.map(count => count * @rig.gap),
    on: Millivolts(-870 - @step),
    off: -870,
  }

  var rng = random.new(@seed)
  site.spiked_record(even_times(@length(), @rig.gap), @spike, 0s).map(sample => {
    noise = Millivolts.units(rng.between(-10 * @noise, 10 * @noise) * @step)
    Sample { ..sample, potential: sample.potential + noise }
  })
}

fn NoisyLog.accepted(self, slips: [Slip]) -> List<Measurement> {
  settings = Settings {
    spike_window: 100ms,
    off_delay: 400ms,
    off_period: @rig.off_time(),
    min_step: 15,
    mains: @rig.mains,
  }

  measure_record(with_slips(@record(), slips), settings).filter(cycle => cycle.is_accepted())
}

// A cycle runs until its next switch-on has held.
fn NoisyLog.expect_untouched_cycles(self, slips: [Slip]) {
  accepted = @accepted(slips)
  for i in 0..(@length() - 500ms) / @rig.cycle_time() {
    (start, end) = (i * @rig.cycle_time(), (i + 1) * @rig.cycle_time() + 75ms + @rig.gap)
    if slips.any(slip => slip.from <= end and start < slip.end) { continue }
    expect accepted.any(cycle => 0ms <= cycle.off_edge_time - (start + @rig.on_time()) <= 25ms)
  }
}

type SlipLength = Int where 1 <= it <= 5000    // in milliseconds
type Distance = Int where 150 <= it <= 10_000  // beyond the nearer level, in percent of the step
type Place = Int where 0 <= it <= 1000         // in thousandths of the log

data Mishap { length_ms: SlipLength, distance: Distance, is_negative: Bool }

fn NoisyLog.slip(self, mishap: Mishap, place: Place) -> Slip {
  from = (@length() - mishap.length_ms * 1ms) * place / 1000
  percent = if mishap.is_negative { -100 - mishap.distance } else { mishap.distance }
  potential = Millivolts.units(10 * percent * @step - 870_000)
  Slip { from, end: from + mishap.length_ms * 1ms, potential }
}

test "leads that are off for up to 5 s cost no cycle that they don't touch" (
  log: NoisyLog,
  mishap: Mishap,
  place: Place,
) {
  length_ms = each(mishap.length_ms, 5000)
  log.expect_untouched_cycles([log.slip(Mishap { ..mishap, length_ms }, each(0, place, 1000))])
}

test "nor do leads that are off at both ends of a log" (
  log: NoisyLog,
  first: Mishap,
  last: Mishap,
) {
  log.expect_untouched_cycles([log.slip(first, 0), log.slip(each(first, last), 1000)])
}

test "even if they read more negative than the on level, for most of the log" {
  log = NoisyLog { rig: :smoothed, step: 20, cycle_count: 4, spike: 0, noise: 0, seed: 0 }
  mishap = Mishap { length_ms: 4506, distance: 150, is_negative: true }
  log.expect_untouched_cycles([log.slip(mishap, 0), log.slip(mishap, 1000)])
}

test "or if they go about as far to one side at the start as to the other at the end" {
  log = NoisyLog { rig: :even, step: 20, cycle_count: 4, spike: 0, noise: 0, seed: 0 }
  first = Mishap { length_ms: 1801, distance: 348, is_negative: false }
  last = Mishap { length_ms: 3900, distance: 411, is_negative: true }
  log.expect_untouched_cycles([log.slip(first, 0), log.slip(last, 1000)])
}

test "nor does a loose clip, which slips again and again" {
  log = NoisyLog {
    rig: :common,
    step: each(100, 300),
    cycle_count: 20,
    spike: 0,
    noise: 2,
    seed: 0,
  }

  log.expect_untouched_cycles([7300ms, 21s, 26s, 58s, 71s, 80s].map(from => Slip {
    from,
    end: from + 2s,
    potential: 0,
  }))
}

test "no slip gets into an accepted reading" (log: NoisyLog, mishap: Mishap, place: Place) {
  length_ms = each(mishap.length_ms, log.rig.off_time().ms(), log.rig.off_time().ms() / 2)

  // Smoothing dilutes either end of a slip until it isn't wild, as README.md says.
  most = 10 * (log.noise + (if log.rig.mains is none { 0 } else { 100 })) * log.step
  for cycle in log.accepted([log.slip(Mishap { ..mishap, length_ms }, place)]) {
    expect (cycle.off.potential.units + 870_000).abs() <= most
    expect (cycle.on.potential.units + 870_000 + 1000 * log.step).abs() <= most
  }
}

test "a short log's off periods aren't taken for slips, though a coarse logger flickers" {
  length = each(6s, 10s, 14s)
  record = List.filled_by(length / 10ms, i => Sample {
    time: i * 10ms,
    potential: Millivolts((if i % 400 < 300 { -1170 } else { -870 }) + 5 * (i / 30 % 2)),
  })

  cycles = measure_record(record, Settings { spike_window: 200ms, off_delay: 400ms })
  expect cycles.map(cycle => cycle.off_edge_time) == List.filled_by(length / 4s, i => 3s + i * 4s)
}

test "nor are regular ones, though another line's quicker interrupter shows between them" {
  record = List.filled_by(6200, i => Sample {
    time: i * 10ms,
    potential: Millivolts((if i % 1500 < 1200 { -1170 } else { -870 }) + 20 * (i % 100 / 80)),
  })

  cycles = measure_record(record, Settings { spike_window: 200ms, off_delay: 400ms })
  expect cycles.map(cycle => cycle.off_edge_time) == [12s, 27s, 42s, 57s]
}
