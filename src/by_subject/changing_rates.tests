// Tries loggers whose rate changes within a record.
import server/scenarios
import ../main { expect_report }
import ../samples { Sample }
import ../splitter { find_cycles }

// The last of these times that's within three quarters of their span, but never the first.
fn three_quarters_through(times: [Duration]) -> Duration {
  span = times[times.size - 1] - times[0]
  times[max(1, times.count(time => 4 * (time - times[0]) <= 3 * span) - 1)]
}

// Some samples at one rate.
data Pace { gap_us: PaceGap, count: PaceCount }
type PaceGap = Int where 500 <= it <= 50_000
type PaceCount = Int where 1 <= it <= 300
type Paces = List<Pace> where it.size > 0
type OffDelay = Int where 1 <= it <= 1000

test "both readings go by time, however the logger's rate changes" (
  paces: Paces,
  delay_ms: OffDelay,
) {
  (on, off) = each((3s, 1s), (800ms, 200ms))
  gaps = paces.flat_map(pace => List.filled(pace.count, pace.gap_us * 1us))
  var record = List<Sample>(), time = 0s
  while time < 2 * on + off {
    record.push(Sample { time, potential: if on <= time < on + off { -900 } else { -1200 } })
    time += gaps[record.size % gaps.size]
  }

  times = record.map(sample => sample.time)
  off_times = times.filter(at => on <= at < on + off)
  latest = three_quarters_through(off_times)
  wanted = off_times.first_where(at => at - off_times[0] >= delay_ms * 1ms or at == latest)

  [cycle] = find_cycles(record, delay_ms * 1ms) else panic("the record has one cycle")
  expect record[cycle.on].time == three_quarters_through(times.filter(at => at < on))
  expect record[cycle.off].time == wanted
}

test "a logger that speeds up at each switch is still read at the off delay" with scenarios {
  var rows = "", time = 0
  while time < 9000 {
    phase = time % 4000
    rows.add("A,{time},{if phase < 3000 { -1170 } else if phase < 3300 { -970 } else { -870 }}\n")
    time += if phase % 3000 < 300 { 2 } else { 50 }
  }

  expect_report(
    rows,
    "--spike-window 200ms --off-period 1000ms --min-step 20",
    """
      Cycles
      station  cycle  off edge ms      on mV    off mV  off delay ms  result
      A            1         3000  -1170.000  -870.000           400  accepted
      A            2         7000  -1170.000  -870.000           400  accepted

      Rejected cycles
      none

      Stations
      station  records  in cycles  accepted  rejected  mean on mV  mean off mV
      A              1        81%         2         0   -1170.000     -870.000

      2 accepted, 0 rejected, with a spike window of 200 ms

      """,
  )
}
