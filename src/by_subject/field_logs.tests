// Tries the C routine on logs that have many faults at once, as those from the field do. What's
// right always comes from the interrupter's schedule.
import math { tau }
import random
import ../made_up/faults { Hum, Leg, Legs, no_wander, paces_of, with_hum }
import ../made_up/rigs { CycleCount, Rig }
import ../made_up/waves { Spike, interrupted, scheduled_edges }
import ../mains { Mains }
import ../samples { Millivolts, Sample }
import ../splitter { edges_of, find_cycles }
import ../station { Station }
import ../survey_settings { Settings }

type FieldRig = Rig
  where it is :quick | :common | :resting | :four_a_second | :three_a_second | :middling
    | :one_a_second | :sparse

type Step = Int where 10 <= it <= 1000
type Polarisation = Int where 0 <= it <= 20
type Ripple = Int where 0 <= it <= 5
type Jitter = Int where 0 <= it <= 20
type Lag = Int where 300 <= it <= 3000

// The faults are in percent of the step, except for the jitter, which is in percent of the gap.
data FieldLog {
  rig: FieldRig,
  step_mv: Step = 100,
  cycle_count: CycleCount = 12,
  starts_off: Bool = false,
  start_ms: i32 = 0,
  polarisation: Polarisation = 0,  // what builds up during an on period, and decays in an off one
  polarisation_ms: Lag = 1000,     // its time constant
  spike: Spike = 0,
  noise: Ripple = 0,
  hum: Ripple = 0,
  mains: Mains = 50,
  jitter: Jitter = 0,
  seed: u8 = 0,
}

fn FieldLog.periods(self) -> List<Int> { @rig.periods(@cycle_count, @starts_off) }
fn FieldLog.switches(self) -> List<(Int, Int, Int)> { scheduled_edges(@periods()) }

// The legs repeat for as long as the record lasts.
fn FieldLog.record(self, legs: [Leg]) -> List<Sample> {
  paces = paces_of(legs)
  states = interrupted(@periods(), on: -1, off: 0).map(level => level < 0)
  var rng = random.new(@seed), record = List<Sample>()
  phase = tau * rng.float()
  var earlier = 0s, spike = 0.0, wander = 0.0, polarised = if @starts_off { 0.0 } else { 1.0 }
  for i, is_on in states {
    time =
      i * @rig.gap + (if i == 0 { 0s } else { @rig.gap * rng.between(-@jitter, @jitter) / 100 })
    seconds = (time - earlier).float_seconds()
    earlier = time

    was_on = states[max(i - 1, 0)]
    target = if was_on { 1.0 } else { 0.0 }
    polarised = target + (polarised - target) * (-seconds * 1000.0 / F64(@polarisation_ms)).exp()
    spike = if is_on == was_on { spike * (-seconds / 0.04).exp() } else { F64(@spike) }
    wander += F64(paces[time.ms() / 1000 % paces.size]) * seconds

    percent = (if is_on { -100.0 - spike } else { spike })
      - F64(@polarisation) * polarised
      + F64(@hum) * (tau * F64(@mains) * time.float_seconds() + phase).sin()
      + F64(@noise) * (2.0 * rng.float() - 1.0)
      + wander
    microvolts = (10.0 * percent * F64(@step_mv)).to_int() else panic("the potential is finite")
    record.push(Sample {
      time: time + Int(@start_ms) * 1ms,
      potential: Millivolts.units(microvolts - 900_000),
    })
  }

  record
}

fn expect_every_cycle(log: FieldLog, legs: [Leg]) {
  still = find_cycles(log.record(no_wander), 400ms)
  expect edges_of(still) == log.switches()
  expect find_cycles(log.record(legs), 400ms) == still
}

test "wander within the limit changes nothing, with every fault at once" (
  log: FieldLog,
  legs: Legs,
) {
  rig = each(Rig.all.filter(rig => FieldRig.of(rig) is not none and rig.gap < 1s))
  expect_every_cycle(FieldLog { ..log, rig }, legs)
}

test "wander changes nothing at one sample a second, with polarisation and an uneven clock" (
  log: FieldLog,
  legs: Legs,
) {
  rig = each(Rig.one_a_second, Rig.sparse)
  slow = FieldLog { ..log, rig, spike: 0, noise: 0, hum: 0 }

  // The rule on wander only holds from four samples a second. At this rate, wander that turns every
  // 2 s can make the step look too small, and so cost a record its only cycle.
  is_lost = slow.cycle_count == 1 and find_cycles(slow.record(legs), 400ms) == []
  expect_every_cycle(slow, if is_lost { no_wander } else { legs })
}

test "a steady slope in a slow log isn't counted as part of the step" {
  log = FieldLog {
    rig: each(Rig.one_a_second, Rig.sparse),
    starts_off: each(false, true),
    jitter: each(0, 1, 20),
    seed: 2,
  }

  expect_every_cycle(log, [Leg { percent: each(10, -10), seconds: 2 }])
}

test "a spike in a slow log isn't taken for a level, under a steady slope" {
  log = FieldLog { rig: each(Rig.one_a_second, Rig.sparse), spike: each(150, 400) }
  expect_every_cycle(log, [Leg { percent: each(10, -10), seconds: 2 }])
}

// A log with every fault drawn from its whole range, and wander that's often at the limit.
fn rough_log(rig: FieldRig, seed: Int) -> (FieldLog, List<Leg>) {
  var rng = random.new(u64(seed))
  log = FieldLog {
    rig,
    step_mv: rng.between(10, 1000),
    starts_off: rng.chance(0.5),
    polarisation: rng.between(0, 20),
    polarisation_ms: rng.between(300, 3000),
    spike: rng.between(0, 400),
    noise: rng.between(0, 5),
    hum: rng.between(0, 5),
    jitter: rng.between(0, 20),
    seed: u8.wrap(seed),
  }

  legs = List.filled_by(4, _ => Leg {
    percent: rng.between(-20, 20).clamp(-10, 10),
    seconds: rng.between(2, 30),
  })

  (log, legs)
}

// These logs do lose cycles, though the wander is within the limit, as LIMITS.md says.
test "at one sample a second, with every fault, each edge is real and few cycles are lost" {
  rig = each(Rig.one_a_second, Rig.sparse)
  var found = 0
  for seed in 0..200 {
    (log, legs) = rough_log(rig, seed)
    for cycle in find_cycles(log.record(legs), 400ms) {
      expect log.switches().any(((start, off_edge, next_edge)) => {
        start <= cycle.start and (cycle.off_edge, cycle.next_edge) == (off_edge, next_edge)
      })

      found += 1
    }
  }

  expect found >= 200 * 12 * 99 / 100
}

// At these rates, 50 Hz puts the samples above and below their level by turns.
test "hum of a tenth of the step, at half the logger's rate, doesn't hide the levels" {
  log = FieldLog {
    rig: each(Rig.quick, Rig.resting, Rig.four_a_second),
    starts_off: each(false, true),
  }

  (percent, seconds) = (each(0, 3, 10), each(7, 30))
  plain = log.record([Leg { percent, seconds }, Leg { percent: -percent, seconds }])
  humming = with_hum(plain, Hum { hertz: 50.0, peak: 10, phase: tau / 4.0 })
  expect edges_of(find_cycles(humming, 400ms)) == log.switches()
}

test "a slope isn't taken for the step, and a short record's only off period for its spike" {
  log = FieldLog {
    rig: :quick,
    step_mv: 29,
    cycle_count: 1,
    polarisation: 13,
    polarisation_ms: 336,
  }

  expect_every_cycle(log, [Leg { percent: 8, seconds: 2 }])
}

test "a station that was logged without a pause has every cycle, however uneven its clock" (
  log: FieldLog,
) {
  clean = FieldLog {
    ..log,
    polarisation: 0,
    spike: 0,
    noise: 0,
    hum: 0,
    jitter: each(log.jitter, 20),
  }

  record = clean.record(no_wander)
  station = Station("TS-1", record, Settings { spike_window: 200ms, off_delay: 400ms })
  expect station.cycles.map(cycle => cycle.off_edge_time)
    == clean.switches().map(((_, off_edge, _)) => record[off_edge].time)
  expect station.record_count == 1
}
