// Tries logs whose spikes kick against the step. What's right comes from the interrupter's
// schedule.
import server/scenarios
import ../made_up/waves { Site, even_times, held, sampled, steady_periods }
import ../main { expect_report, log_rows }
import ../mains { Mains }
import ../measurements { measure_record }
import ../samples { Millivolts, Sample }
import ../splitter { find_cycles }
import ../survey_settings { Settings }

table Logger | gap: Duration | mains: Mains? {
  european   | 1ms           | 50
  american   | 2ms           | 60
  quick      | 2ms           | none
  common     | 10ms          | none
}

type Length = Int where 150 <= it <= 3000  // of a period, in milliseconds
type Step = Int where 20 <= it <= 1000
type Height = Int where 34 <= it <= 300  // beyond the old level, in percent of the step
type Share = Int where 15 <= it <= 70    // of the shorter period, in percent

data KickedLog { on_ms: Length, off_ms: Length, step: Step, height: Height, share: Share }

// A kick that filled much of both periods would look like a second interrupter that's late.
fn KickedLog.kick_ms(self) -> Int {
  min(min(@on_ms, @off_ms) * @share / 100, max(@on_ms / 4, min(@on_ms * 2 / 5, 190)))
}

// Three cycles, with off at -870 mV. `kick` gives the percent of the step by which the potential
// is short of its new level, some milliseconds after a switch.
fn KickedLog.record(self, gap: Duration, kick: fn(Int) -> F64) -> List<Sample> {
  periods = steady_periods(3, @on_ms, @off_ms).map(length => length * 1ms)
  site = Site { periods, on: Millivolts(-870 - @step), off: -870 }
  site.record(even_times(site.length(), gap), delay => {
    short = (10.0 * kick(delay.ms()) * F64(@step)).round().to_int() else panic("the kick is finite")
    Millivolts.units(-short)
  })
}

// Expects each accepted reading to come from its own period alone, past the real switch's spike.
// Returns how many cycles are accepted.
fn KickedLog.count_sound(
  self,
  logger: Logger,
  spike_window: Duration,
  kick: fn(Int) -> F64,
) -> Int {
  record = @record(logger.gap, kick)
  settings = Settings { spike_window, off_delay: 1h, mains: logger.mains }
  accepted = measure_record(record, settings).filter(cycle => cycle.is_accepted())
  left = kick(spike_window.ms()) * F64(10 * @step)
  for cycle in accepted {
    phase = (cycle.off_edge_time + cycle.off.delay).ms() % (@on_ms + @off_ms)
    expect phase > @on_ms + spike_window.ms()
    expect F64((cycle.off.potential.units + 870_000).abs()) <= left
    expect F64((cycle.on.potential.units + 870_000 + 1000 * @step).abs()) <= left
  }

  accepted.size
}

test "no flat kick gets into an accepted reading, and a modest one costs no cycle" (
  log: KickedLog,
) {
  logger = each(Logger.all)
  count = log.count_sound(logger, log.kick_ms() * 1ms, time => if time < log.kick_ms() {
    F64(100 + log.height)
  } else {
    0.0
  })

  if log.share <= 25 and log.height <= 90 { expect count == 3 }
}

test "no decaying kick gets into an accepted reading" (log: KickedLog) {
  logger = each(Logger.all)

  // It still has its height after 10 ms, so smoothing leaves it that high.
  lag = F64(log.kick_ms()) / 3.0
  _ = log.count_sound(
    logger,
    log.kick_ms() * 1ms,
    time => F64(100 + log.height) * (F64(10 - time) / lag).exp(),
  )
}

test "a kick of twice the step that decays in 30 ms costs no cycle, with --mains or without" {
  log = KickedLog { on_ms: 800, off_ms: 200, step: 300, height: 100, share: 40 }
  expect log.count_sound(each(Logger.all), 80ms, time => 200.0 * (F64(-time) / 30.0).exp()) == 3
}

test "a large kick isn't run together with the slow recovery from the one before" {
  log = KickedLog { on_ms: 272, off_ms: 190, step: 20, height: 294, share: 57 }
  expect log.count_sound(:common, 108ms, time => 394.0 * (F64(10 - time) / 36.0).exp()) == 0
}

test "a kick of just over a third is seen, though filling half of the off period sways its level" {
  log = KickedLog { on_ms: 820, off_ms: 410, step: 20, height: 34, share: 50 }
  expect log.count_sound(:american, 205ms, time => if time < 205 { 134.0 } else { 0.0 }) == 0
}

// ---- What counts as a kick

test "a kick counts from exactly a third of the step" {
  (height, on, off) = each((Millivolts(100), 38, 68), (Millivolts(99), 44, 74))
  levels: List<(Millivolts, Int)> = [
    (-1170, 52),
    (-1170 - height, 8),
    (-870, 12),
    (-870 + height, 8),
    (-1170, 50),
  ]
  expect find_cycles(sampled(held(levels)), 400ms).map(cycle => (cycle.on, cycle.off))
    == [(on, off)]
}

test "a period with only one sample before its kick has no reading, and so is in no cycle" {
  cycle: List<(Millivolts, Int)> = [(-1170, 17), (-1300, 1), (-870, 1), (-740, 1)]
  expect find_cycles(sampled(held(cycle + cycle + [(-1170, 17)]), 250ms), 400ms) == []
}

test "a sample partway through the switch-off doesn't make the next one a kick" {
  cycle: List<(Millivolts, Int)> = [(-1170, 18), (-960, 1), (-870, 1)]
  found = find_cycles(sampled(held(cycle + cycle + [(-1170, 18)]), 250ms), 400ms)
  expect found.map(taken => taken.off) == [19, 39]
}

test "a slip is no kick if the level comes back before the edge" {
  record = sampled(held([(-1170, 12), (-870, 2), (0, 1), (-870, 1), (-1170, 12)]), 250ms)
  cycles = measure_record(record, Settings { spike_window: 200ms, off_delay: 400ms })
  expect cycles.map(cycle => cycle.verdict) == [:off_wild]
}

type Lateness = Int where 10 <= it <= 390
type Stage = Int where 5 <= it <= 45  // in percent of the step

test "a second interrupter that's late is no kick in a long period, at one switch or both" (
  late_ms: Lateness,
  stage: Stage,
) {
  (late, late_on) = (late_ms / 10, each(0, late_ms / 10))
  cycle: List<(Millivolts, Int)> = [
    (Millivolts(-1170 + 3 * stage), late_on),
    (-1170, 300 - late_on),
    (Millivolts(-870 - 3 * stage), late),
    (-870, 100 - late),
  ]

  record = sampled(held(cycle + cycle + cycle[..2]))
  found = find_cycles(record, 400ms)
  expect found.map(taken => taken.off) == [340, 740]
  expect found.all(taken => record[taken.on].potential == -1170)
}

test "a kick counts even if only the switch-on has one" {
  found = find_cycles(sampled(held([(-1170, 80), (-870, 12), (-740, 8), (-1170, 80)])), 400ms)
  expect found.map(cycle => cycle.off) == [88]
}

// ---- Through the command

// 0.8 s on and 0.2 s off. For 80 ms after each switch, the spike kicks against the step.
fn kicked_log(gap: Duration, length: Duration) -> Text {
  site = Site { periods: steady_periods(3, 800, 200).map(ms => ms * 1ms), on: -1170, off: -870 }
  log_rows("A", site.record(even_times(length, gap), delay => if delay < 80ms { -430 } else { 0 }))
}

test "an off reading isn't taken from the next switch-on's kick" with scenarios {
  expect_report(
    kicked_log(5ms, 3500ms),
    "--spike-window 80ms --off-period 200ms --min-step 20",
    """
      Cycles
      station  cycle  off edge ms      on mV    off mV  off delay ms  result
      A            1          880  -1170.000  -870.000            85  accepted
      A            2         1880  -1170.000  -870.000            85  accepted
      A            3         2880  -1170.000  -870.000            85  accepted

      Rejected cycles
      none

      Stations
      station  records  in cycles  accepted  rejected  mean on mV  mean off mV
      A              1        88%         3         0   -1170.000     -870.000

      3 accepted, 0 rejected, with a spike window of 80 ms

      """,
  )
}

test "a reading from before a kick is still judged by the spike window" with scenarios {
  expect_report(
    kicked_log(10ms, 2500ms),
    "--spike-window 100ms --off-period 200ms --min-step 20",
    """
      Cycles
      station  cycle  off edge ms      on mV    off mV  off delay ms  result
      A            1          880  -1170.000  -870.000            80  rejected
      A            2         1880  -1170.000  -870.000            80  rejected

      Rejected cycles
      station  cycle  off edge ms  reason
      A            1          880  off sample 80 ms after its edge
      A            2         1880  off sample 80 ms after its edge

      Stations
      station  records  in cycles  accepted  rejected  mean on mV  mean off mV
      A              1        83%         0         2         n/a          n/a

      0 accepted, 2 rejected, with a spike window of 100 ms

      """,
  )
}

// 0.8 s on and 0.2 s off. A quarter of each switch-off comes this many samples late.
fn late_log(station: Str, late: Int) -> Text {
  cycle = held([(-1150, 80), (-910, late), (-830, 20 - late)])
  log_rows(station, sampled(cycle + cycle + cycle[..50]))
}

test "a second interrupter counts as a kick if it's late by over half of a short off period"
    with scenarios {
  expect_report(
    late_log("A", 9) + late_log("B", 12),
    "--spike-window 100ms --off-period 200ms --min-step 20",
    """
      Cycles
      station  cycle  off edge ms      on mV    off mV  off delay ms  result
      A            1          800  -1150.000  -830.000           140  accepted
      A            2         1800  -1150.000  -830.000           140  accepted
      B            1          800  -1150.000  -910.000            80  rejected
      B            2         1800  -1150.000  -910.000            80  rejected

      Rejected cycles
      station  cycle  off edge ms  reason
      B            1          800  off sample 80 ms after its edge
      B            2         1800  off sample 80 ms after its edge

      Stations
      station  records  in cycles  accepted  rejected  mean on mV  mean off mV
      A              1        80%         2         0   -1150.000     -830.000
      B              1        80%         0         2         n/a          n/a

      2 accepted, 2 rejected, with a spike window of 100 ms

      """,
  )
}
