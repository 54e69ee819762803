// Tries edges that take more than one sample.
import server/scenarios
import ../made_up/faults { Leg, Legs, with_noise, with_wander }
import ../made_up/flawed_logs { FlawedLog }
import ../made_up/rigs { CycleCount, Rig }
import ../made_up/waves { held, interrupted, listed, sampled }
import ../main { expect_report, log_rows }
import ../samples { Millivolts }
import ../splitter { find_cycles, switches_of }

test "an edge may take five samples, but a slope that takes two seconds is wander" {
  (length, expected) = each((5, 1), (20, 0))
  slope = List.filled_by(length, i => Millivolts(-1200 + 300 * (i + 1) / length))
  millivolts =
    held([(-1200, 60)]) + slope + held([(-900, 60)]) + slope.reversed() + held([(-1200, 60)])
  record = sampled(millivolts, 100ms)
  expect find_cycles(record, 400ms).size == expected
}

test "an edge of three samples is still a switch at three samples a second or more" {
  gap = each(100ms, 200ms, 250ms, 333ms)
  log = FlawedLog {
    rig: :four_a_second,
    flaw: :sloped_edges,
    starts_off: false,
    cycle_count: 3,
    seed: 0,
  }

  record = with_wander(log.millivolts(), gap, [Leg { percent: 0, seconds: 2 }])
  expect switches_of(find_cycles(record, 400ms)) == log.switches()
}

const slow_rigs: List<Rig> = [
  :one_a_second,
  :sparse,
  :brief,
  :two_a_second,
  :long,
  :short,
  :hurried,
]

// How far through its edge a sample is, in percent.
type Progress = Int where 30 <= it <= 70
type Progresses = List<Progress> where it.size > 0

// The first sample of each period is caught partway through its edge. The progresses repeat.
fn caught_partway(rig: Rig, cycle_count: Int, progresses: [Progress]) -> List<Millivolts> {
  periods = rig.periods(cycle_count)
  var millivolts = interrupted(periods), edge = 0
  for i in 0..2 * cycle_count {
    edge += periods[i]
    progress = progresses[i % progresses.size]
    (before, after) = (millivolts[edge - 1], millivolts[edge])
    millivolts[edge] = before + Millivolts.units((after - before).units * progress / 100)
  }

  millivolts
}

test "a sample partway through each edge costs no cycle, and is never a reading" (
  cycle_count: CycleCount,
  progresses: Progresses,
  legs: Legs,
  seed: u8,
) {
  rig = each(slow_rigs)

  // The noise is 1% of the step. Several cycles also get wander, of up to 2.5% in each gap.
  millivolts = with_noise(caught_partway(rig, cycle_count, progresses), seed, 3)
  slowed = legs.map(leg => Leg { ..leg, percent: leg.percent * 250 / rig.gap.ms() })
  record = with_wander(millivolts, rig.gap, slowed, speed: if cycle_count > 1 { 1 } else { 0 })

  found = find_cycles(record, 400ms)
  expect found.size == cycle_count
  for i, cycle in found {
    start = i * (rig.on + rig.off)
    (off_edge, next_edge) = (start + rig.on, start + rig.on + rig.off)
    expect cycle.off_edge - off_edge is 0 | 1 and cycle.next_edge - next_edge is 0 | 1
    expect start < cycle.on < off_edge < cycle.off < next_edge
  }
}

// ---- Through the command

// 12 s on and 3 s off, at one sample a second.
const halfway_log = """
  -1148.7 -1148.6 -1149.9 -1150.8 -1151.1 -1150 -1151 -1151.4 -1149.8 -1149.9 -1149.5 -1150.9 -1050
  -900.1 -901.5 -999.5 -1149.7 -1147.6 -1149.8 -1150.1 -1148.8 -1149.8 -1149.1 -1150.4 -1149.8
  -1149 -1149.3 -1049.9 -901.1 -899.6 -999.9 -1149.3 -1149.8 -1148.9 -1150.1 -1149.8 -1149.3
  -1151.1 -1150.4 -1150.5 -1148 -1150.1 -1049.3 -899.4 -900.3 -1001.6 -1149 -1150.4 -1149.3 -1151.3
  -1150.4 -1148.7 -1148.6 -1151.3 -1151.3 -1150 -1149.3 -1049.8 -899.7 -901 -999.4 -1148.9 -1150.4
  -1151.4 -1150.8 -1149.2 -1151.7 -1150.1 -1151 -1150.1 -1150.2 -1150 -1048.5 -899.6 -898.7 -1000.1
  -1150.5 -1149.6 -1152.8 -1150 -1149.8 -1151.2 -1149.5 -1150.6 -1152.5 -1150.2 -1151 -1050.5
  -900.2 -898.7 -999.9 -1150 -1149.6 -1151.8 -1148.8 -1151.1 -1149.6 -1151.1 -1151 -1150.4 -1148.1
  -1149.3 -1050.6 -900.3 -901.2 -1000 -1150.6 -1149.3 -1151.4 -1150.3 -1150.8 -1150.7 -1149.3
  -1149.9 -1149.4 -1148.8 -1148.9 -1051.4 -899.5 -901.8 -1000.1 -1148.1 -1150.2 -1150.4 -1149.8
  """

test "a sample near halfway through each edge costs a slow log no cycle" with scenarios {
  expect_report(
    log_rows("TS-7", sampled(listed(halfway_log), 1s)),
    "--spike-window 200ms",
    """
      Cycles
      station  cycle  off edge ms      on mV    off mV  off delay ms  result
      TS-7         1        13000  -1149.900  -901.500          1000  accepted
      TS-7         2        28000  -1149.800  -899.600          1000  accepted
      TS-7         3        43000  -1150.500  -900.300          1000  accepted
      TS-7         4        58000  -1151.300  -901.000          1000  accepted
      TS-7         5        73000  -1150.100  -898.700          1000  accepted
      TS-7         6        88000  -1152.500  -898.700          1000  accepted
      TS-7         7       103000  -1150.400  -901.200          1000  accepted
      TS-7         8       118000  -1149.400  -901.800          1000  accepted

      Rejected cycles
      none

      Stations
      station  records  in cycles  accepted  rejected  mean on mV  mean off mV
      TS-7           1        96%         8         0   -1150.488     -900.350

      8 accepted, 0 rejected, with a spike window of 200 ms

      """,
  )
}
