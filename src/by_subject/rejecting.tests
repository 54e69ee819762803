// Runs the command on cycles that are wild, or that don't fit --off-period or --min-step.
import server/scenarios { run_command }
import ../made_up/waves { held, interrupted, sampled, seven_cycles }
import ../main { expect_report, header, log_rows, with_tool }
import ../samples { Millivolts }

// ---- Wild readings

test "a reading is wild only if it's over half of the step from its level" with scenarios {
  var millivolts = interrupted(seven_cycles, on: -1150)
  millivolts[34] = -775
  millivolts[114] = -774.9
  millivolts[181] = -1275.1
  millivolts[261] = -1275
  expect_report(
    log_rows("TS-2", sampled(millivolts, 100ms)),
    "--spike-window 200ms",
    """
      Cycles
      station  cycle  off edge ms      on mV    off mV  off delay ms  result
      TS-2         1         3000  -1150.000  -775.000           400  accepted
      TS-2         2         7000  -1150.000  -900.000           400  accepted
      TS-2         3        11000  -1150.000  -774.900           400  rejected
      TS-2         4        15000  -1150.000  -900.000           400  accepted
      TS-2         5        19000  -1275.100  -900.000           400  rejected
      TS-2         6        23000  -1150.000  -900.000           400  accepted
      TS-2         7        27000  -1275.000  -900.000           400  accepted

      Rejected cycles
      station  cycle  off edge ms  reason
      TS-2         3        11000  off sample is wild
      TS-2         5        19000  on sample is wild

      Stations
      station  records  in cycles  accepted  rejected  mean on mV  mean off mV
      TS-2           1        96%         5         2   -1175.000     -875.000

      5 accepted, 2 rejected, with a spike window of 200 ms

      """,
  )
}

// ---- The off period

test "an off period may be out by a tenth and one gap, unless its reading may be in the spike"
    with scenarios {
  millivolts = interrupted([30, 10, 30, 8, 30, 7, 30, 12, 30, 13, 30, 3, 30, 10, 10], on: -1150)
  expect_report(
    log_rows("TS-4", sampled(millivolts, 100ms)),
    "--spike-window 200ms --off-period 1s",
    """
      Cycles
      station  cycle  off edge ms      on mV    off mV  off delay ms  result
      TS-4         1         3000  -1150.000  -900.000           400  accepted
      TS-4         2         7000  -1150.000  -900.000           400  accepted
      TS-4         3        10800  -1150.000  -900.000           400  rejected
      TS-4         4        14500  -1150.000  -900.000           400  rejected
      TS-4         5        18700  -1150.000  -900.000           400  rejected
      TS-4         6        23000  -1150.000  -900.000           100  rejected
      TS-4         7        26300  -1150.000  -900.000           400  accepted

      Rejected cycles
      station  cycle  off edge ms  reason
      TS-4         3        10800  off period of 700 ms
      TS-4         4        14500  off period of 1200 ms
      TS-4         5        18700  off period of 1300 ms
      TS-4         6        23000  off sample 100 ms after its edge

      Stations
      station  records  in cycles  accepted  rejected  mean on mV  mean off mV
      TS-4           1        96%         3         4   -1150.000     -900.000

      3 accepted, 4 rejected, with a spike window of 200 ms

      """,
  )
}

test "an off reading has to be more than the window after the latest time for its switch"
    with scenarios {
  expect_report(
    log_rows("A", sampled(held([(-1170, 295), (0, 5), (-780, 30), (-870, 70), (-1170, 50)])))
      + log_rows("B", sampled(held([(-1170, 296), (0, 4), (-780, 30), (-870, 70), (-1170, 50)]))),
    "--spike-window 350ms --off-period 1000ms --min-step 20",
    """
      Cycles
      station  cycle  off edge ms      on mV    off mV  off delay ms  result
      A            1         2950  -1170.000  -870.000           400  rejected
      B            1         2960  -1170.000  -870.000           400  accepted

      Rejected cycles
      station  cycle  off edge ms  reason
      A            1         2950  off period of 1050 ms

      Stations
      station  records  in cycles  accepted  rejected  mean on mV  mean off mV
      A              1        88%         0         1         n/a          n/a
      B              1        88%         1         0   -1170.000     -870.000

      1 accepted, 1 rejected, with a spike window of 350 ms

      """,
  )
}

// ---- The least step

test "a coarse logger's jumps are too small, and a step of just the minimum isn't" with scenarios {
  coarse = interrupted([30, 15, 30, 25, 10], on: -1005, off: -1000)
  real = interrupted([30, 10, 30, 10, 10], on: -920)
  expect_report(
    log_rows("TS-5", sampled(coarse, 100ms)) + log_rows("TS-6", sampled(real, 100ms)),
    "--spike-window 200ms --min-step 20",
    """
      Cycles
      station  cycle  off edge ms      on mV     off mV  off delay ms  result
      TS-5         1         3000  -1005.000  -1000.000           400  rejected
      TS-5         2         7500  -1005.000  -1000.000           400  rejected
      TS-6         1         3000   -920.000   -900.000           400  accepted
      TS-6         2         7000   -920.000   -900.000           400  accepted

      Rejected cycles
      station  cycle  off edge ms  reason
      TS-5         1         3000  step too small
      TS-5         2         7500  step too small

      Stations
      station  records  in cycles  accepted  rejected  mean on mV  mean off mV
      TS-5           1        90%         0         2         n/a          n/a
      TS-6           1        88%         2         0    -920.000     -900.000

      2 accepted, 2 rejected, with a spike window of 200 ms

      """,
  )
}

test "the step is taken at the edge, so wander between the readings doesn't shrink it"
    with scenarios {
  level = interrupted([108, 12, 108, 12, 108, 12, 8], on: -1000)
  millivolts = List.filled_by(level.size, i => level[i] - Millivolts.units(2250 * i))
  expect_report(
    log_rows("TS-8", sampled(millivolts, 250ms)),
    "--spike-window 200ms --off-period 3s --min-step 50",
    """
      Cycles
      station  cycle  off edge ms      on mV     off mV  off delay ms  result
      TS-8         1        27000  -1180.000  -1147.500           500  accepted
      TS-8         2        57000  -1450.000  -1417.500           500  accepted
      TS-8         3        87000  -1720.000  -1687.500           500  accepted

      Rejected cycles
      none

      Stations
      station  records  in cycles  accepted  rejected  mean on mV  mean off mV
      TS-8           1        97%         3         0   -1450.000    -1417.500

      3 accepted, 0 rejected, with a spike window of 200 ms

      """,
  )
}

// ---- Both options, against a model

// A jump of the potential, from the interrupter or not, which lasts this many samples of 100 ms.
type JumpLength = Int where 5 <= it <= 25
type Jumps = List<JumpLength> where 1 <= it.size <= 6
type JumpHeight = Int where 5 <= it <= 40
type OffSetting = Int where 1 <= it <= 3000
type LeastStep = Int where 1 <= it <= 400  // in tenths of a millivolt

test "each option rejects just the jumps that don't fit it, and changes nothing else in a row" (
  jumps: Jumps,
  height: JumpHeight,
  off_ms: OffSetting,
  least: LeastStep,
) with scenarios {
  periods = jumps.flat_map(length => [30, Int(length)]) + [10]
  millivolts = interrupted(periods, on: -1000, off: Millivolts(height - 1000))
  (has_period, has_step) = (each(false, true), each(false, true))
  options = (if has_period { " --off-period {off_ms}ms" } else { "" })
    + (if has_step { " --min-step {least / 10}.{least % 10}" } else { "" })

  var cycles = List<Text>(), rejected = List<Text>(), edge = 0
  for i, length in jumps {
    edge += 3000
    delay = min(400, (length - 1) * 3 / 4 * 100)
    excess = 100 * length - off_ms
    reason: Text? = if has_period
        and (10 * (excess.abs() - 100) > off_ms or delay <= excess + 200) {
      "off period of {100 * length} ms"
    } else if has_step and 10 * height < least {
      "step too small"
    } else {
      none
    }

    readings = "-1000.000 {height - 1000}.000 {delay}"
    cycles.push(
      "A {i + 1} {edge} {readings} {if reason is none { "accepted" } else { "rejected" }}"
    )
    if reason is some(text) { rejected.push("A {i + 1} {edge} {text}") }
    edge += 100 * length
  }

  with_tool(() => {
    log = header + log_rows("A", sampled(millivolts, 100ms))
    report = run_command("--spike-window 200ms{options}", input: log).stdout
    lines = report.lines().map(line => line.words().list().join(" "))
    rows = lines.filter(line => line.starts_with("A "))
    expect rows.size == cycles.size + rejected.size + 1
    expect rows[..rows.size - 1] == cycles + rejected
  })
}
