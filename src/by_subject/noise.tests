// Tries the C routine on noise, which should neither make a cycle nor move one.
import random
import ../made_up/faults { Leg, with_noise, with_wander }
import ../made_up/flawed_logs { FlawedLog }
import ../made_up/waves { held, interrupted }
import ../samples { Millivolts, Sample }
import ../splitter { find_cycles, off_edges }

fn noise_alone(count: Size, gap: Duration, seed: Int) -> List<Sample> {
  var rng = random.new(u64(seed))
  List.filled_by(count, i => Sample {
    time: i * gap,
    potential: Millivolts.units((-900_000.0 + 8000.0 * rng.normal()).to_int() else panic("finite")),
  })
}

// ---- With an interrupter

test "noise doesn't move the edges, whichever period is longer" (seed: u8) {
  (on, off) = each((300, 100), (100, 300), (380, 20))
  expect off_edges(with_noise(interrupted([on, off, on, off, on]), seed, 60)) == [on, 400 + on]
}

test "an interrupter is still found under Gaussian noise, in a slow log or a short one" (seed: u8) {
  (gap, on, off) = each((1s, 12, 3), (1s, 8, 4), (2s, 6, 3), (100ms, 8, 2))
  levels = interrupted([on, off, on, off, on, off, on])
  record = noise_alone(levels.size, gap, seed)
  switched = List.filled_by(levels.size, i => Sample {
    ..record[i],
    potential: record[i].potential + levels[i] + 900,
  })

  expect find_cycles(switched, 400ms).map(cycle => cycle.off_edge)
    == [on, 2 * on + off, 3 * on + 2 * off]
}

// ---- With no interrupter

// Noise can look like anything, so these logs have fixed seeds. About 3 in 10,000 of the second and
// third kinds still make a cycle, so measure that rate again if a change makes one of these fail.
test "noise alone makes no cycle in a slow log, or in a short one" {
  (count, gap, logs) = each(
    (60, 1s, 4000),
    (120, 1s, 1000),
    (60, 2s, 1000),
    (300, 500ms, 1000),
    (12, 100ms, 1000),
    (30, 250ms, 1000),
  )

  var fooled = List<Int>()
  for seed in 0..logs {
    if find_cycles(noise_alone(count, gap, seed), 400ms) != [] { fooled.push(seed) }
  }

  expect fooled == []
}

// Each sample keeps most of the last one's noise, so it's often halfway between its neighbors. That
// fools the routine now and then, and these logs have fixed seeds to show if it does so more often.
test "noise that drifts in a slow log seldom makes a cycle" {
  (count, gap, most) = each((20, 1s, 5), (120, 1s, 7), (30, 500ms, 13))
  var found = 0
  for seed in 0..200_000 / count {
    var record = noise_alone(count, gap, seed)
    for i in 1..count {
      record[i].potential += Millivolts.units((record[i - 1].potential.units + 900_000) * 9 / 10)
    }

    found += find_cycles(record, 400ms).size
  }

  expect found <= most
}

// These logs have fixed seeds. Each has just too many samples to count as a short one.
test "noise and wander together make no cycle" {
  gap = each(140ms, 125ms, 100ms)
  var fooled = List<Int>()
  for seed in 0..4000 {
    var rng = random.new(u64(seed))
    legs = List.filled_by(4, _ => Leg {
      percent: if rng.chance(0.5) { 0 } else { rng.between(-10, 10) },
      seconds: rng.between(2, 30),
    })

    millivolts = with_noise(held([(-900, 30_000 / gap.ms())]), u8.wrap(seed), rng.between(15, 40))
    if find_cycles(with_wander(millivolts, gap, legs), 400ms) != [] { fooled.push(seed) }
  }

  expect fooled == []
}

test "noise under wander makes no cycle, where the levels can be followed in only a few samples" {
  log = FlawedLog { rig: :long_even, flaw: :noise, starts_off: false, cycle_count: 3, seed: 63 }

  legs = [
    Leg { percent: 0, seconds: 6 },
    Leg { percent: 7, seconds: 20 },
    Leg { percent: 0, seconds: 4 },
  ]
  idle = log.millivolts()[600..] + log.idle(200)
  expect find_cycles(with_wander(idle, 100ms, legs), 400ms) == []
}
