// Tries the C routine on logs in which the interrupter only runs for some of the time.
import ../made_up/faults { Legs, with_wander }
import ../made_up/flawed_logs { FlawedLog }
import ../made_up/waves { held, interrupted, steady_periods }
import ../samples { Millivolts }
import ../splitter { cycles_in, find_cycles, off_edges, switches_of }

test "no cycle spans a stretch in which the interrupter stood still" {
  millivolts =
    interrupted(steady_periods(7)) + held([(-900, 5900)]) + interrupted(steady_periods(8))
  expect off_edges(millivolts)
    == List.filled_by(7, i => 300 + 400 * i) + List.filled_by(8, i => 9300 + 400 * i)
}

// Seven cycles, with the current left on for this many samples before them and after them.
fn cycles_between(lead: Int, tail: Int) -> List<Millivolts> {
  held([(-1200, lead)]) + interrupted(steady_periods(7)) + held([(-1200, tail)])
}

test "an interrupter that starts late has its first cycle, with a settled on reading" {
  // The first switch-off is at 30 s, or 100 ms later.
  lead = each(2700, 2710)
  found = cycles_in(cycles_between(lead, 1000))
  expect found.map(cycle => cycle.off_edge) == List.filled_by(7, i => lead + 300 + 400 * i)
  expect found[0].on - found[0].start >= 224
}

test "an interrupter that stops early has its last cycle" {
  // The last switch-on is at 30 s.
  expect off_edges(cycles_between(200, 3000)) == List.filled_by(7, i => 500 + 400 * i)
}

test "a jump of stray current, long before the interrupter starts, doesn't cost the first cycle" {
  millivolts = held([(-1250, 1000)]) + cycles_between(2500, 0)
  expect off_edges(millivolts) == List.filled_by(7, i => 3800 + 400 * i)
}

// A number of samples.
type Shift = Int where -60 <= it <= 60

test "how long the current stays on, before the cycles and after, changes none of them" (
  log: FlawedLog,
  legs: Legs,
  shift: Shift,
) {
  running = FlawedLog { ..log, starts_off: false, cycle_count: max(log.cycle_count, 3) }
  (switches, half_minute) = (running.switches(), 30_000 / running.rig.gap.ms())

  // The first switch or the last comes near a whole number of half minutes.
  near = each(switches[0].0, switches[switches.size - 1].1)
  lead = half_minute + (shift - near).floor_mod(half_minute)
  millivolts = running.idle(lead) + running.millivolts() + running.idle(2 * half_minute)

  record = with_wander(millivolts, running.rig.gap, legs, speed: each(0, 1))
  found = find_cycles(record, 400ms)
  expect switches_of(found) == switches.map(((off, on)) => (lead + off, lead + on))
  if running.flaw is not :glitch { expect found[0].start <= lead }
}
