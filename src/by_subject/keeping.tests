// Runs the command with --keep.
import server/scenarios { CommandResult, run_command }
import ../made_up/faults { Hum, with_hum }
import ../made_up/waves { held, interrupted, sampled }
import ../main { expect_report, header, log_rows, survey, with_tool }
import ./hum { gapped_log }

// The second and fourth off periods run long.
fn resetting_log() -> Text {
  first = held([(-1180, 15), (-910, 10), (-1183, 15), (-904, 15)])
  rest = held([(-1181, 15), (-911, 10), (-1180, 15), (-908, 14), (-1180, 6)])
  log_rows("TS-101", sampled(first + rest, 100ms))
}

// The second and third on periods are short, and so is the fourth off period.
fn hurried_log() -> Text {
  first = held([(-1150, 30), (-900, 10), (-1156, 4), (-902, 10)])
  rest = held([(-1158, 4), (-904, 10), (-1150, 30), (-900, 3), (-1150, 10)])
  log_rows("A", sampled(first + rest, 100ms))
}

// ---- What keeping changes

test "a kept cycle is marked, counted and averaged, and isn't listed as rejected" with scenarios {
  expect_report(
    resetting_log(),
    "--spike-window 200ms --off-period 1s --keep TS-101:2",
    """
      Cycles
      station  cycle  off edge ms      on mV    off mV  off delay ms  result
      TS-101       1         1500  -1180.000  -910.000           400  accepted
      TS-101       2         4000  -1183.000  -904.000           400  kept
      TS-101       3         7000  -1181.000  -911.000           400  accepted
      TS-101       4         9500  -1180.000  -908.000           400  rejected

      Rejected cycles
      station  cycle  off edge ms  reason
      TS-101       4         9500  off period of 1400 ms

      Stations
      station  records  in cycles  accepted  rejected  mean on mV  mean off mV
      TS-101         1        94%         3         1   -1181.333     -908.333

      3 accepted, 1 rejected, with a spike window of 200 ms

      """,
  )
}

test "a kept cycle's number runs on through its own station's records" with scenarios {
  first = held([(-885, 15), (-870, 10), (-885.2, 15), (-870.4, 10), (-885.2, 6)])
  second = held([(-885, 15), (-869.5, 10), (-885, 6)])
  other = held([(-876, 15), (-862, 10), (-876, 15), (-862.2, 10), (-876, 6)])
  expect_report(
    log_rows("TS-7", sampled(first, 100ms))
      + log_rows("TS-7", sampled(second, 100ms, start: 1m))
      + log_rows("TS-8", sampled(other, 100ms)),
    "--spike-window 200ms --min-step 20 --keep TS-7:3 --keep TS-7:1",
    """
      Cycles
      station  cycle  off edge ms     on mV    off mV  off delay ms  result
      TS-7         1         1500  -885.000  -870.000           400  kept
      TS-7         2         4000  -885.200  -870.400           400  rejected
      TS-7         3        61500  -885.000  -869.500           400  kept
      TS-8         1         1500  -876.000  -862.000           400  rejected
      TS-8         2         4000  -876.000  -862.200           400  rejected

      Rejected cycles
      station  cycle  off edge ms  reason
      TS-7         2         4000  step too small
      TS-8         1         1500  step too small
      TS-8         2         4000  step too small

      Stations
      station  records  in cycles  accepted  rejected  mean on mV  mean off mV
      TS-7           2        86%         2         1    -885.000     -869.750
      TS-8           1        89%         0         2         n/a          n/a

      2 accepted, 3 rejected, with a spike window of 200 ms

      """,
  )
}

test "a kept cycle gives its station an AC voltage" with scenarios {
  level = sampled(interrupted([300, 250, 300, 250, 120], on: -915), 1ms)
  expect_report(
    log_rows("A", with_hum(level, Hum { hertz: 50.0, peak: 100, resolution: 0.1 })),
    "--spike-window 80ms --off-delay 150ms --min-step 20 --mains 50 --keep A:2",
    """
      Cycles
      station  cycle  off edge ms     on mV    off mV  off delay ms  result
      A            1          310  -915.000  -900.000           150  rejected
      A            2          860  -915.000  -900.000           150  kept

      Rejected cycles
      station  cycle  off edge ms  reason
      A            1          310  step too small

      Stations
      station  records  in cycles  accepted  rejected  mean on mV  mean off mV  ac mV
      A              1        89%         1         1    -915.000     -900.000     71

      1 accepted, 1 rejected, with a spike window of 105 ms and 50 Hz mains

      """,
  )
}

test "naming an accepted cycle changes nothing, and nor does naming one again" with scenarios {
  millivolts = held([(-1100, 15), (-880, 10), (-1101, 15), (-875, 15), (-1101, 6)])
  expect_report(
    log_rows("KP 12:400", sampled(millivolts, 100ms)),
    "--spike-window 200ms --off-period 1s --keep 'KP 12:400:2' --keep 'KP 12:400:1' --keep ' KP 12:400 :2'",
    """
      Cycles
      station    cycle  off edge ms      on mV    off mV  off delay ms  result
      KP 12:400      1         1500  -1100.000  -880.000           400  accepted
      KP 12:400      2         4000  -1101.000  -875.000           400  kept

      Rejected cycles
      none

      Stations
      station    records  in cycles  accepted  rejected  mean on mV  mean off mV
      KP 12:400        1        90%         2         0   -1100.500     -877.500

      2 accepted, 0 rejected, with a spike window of 200 ms

      """,
  )
}

// ---- What can be kept

test "a wild reading can be kept" with scenarios {
  var millivolts =
    held([(-1150, 15), (-900, 10), (-1150, 15), (-901, 10), (-1150, 15), (-902, 10), (-1150, 6)])
  millivolts[44] = -770
  millivolts[69] = -760
  expect_report(
    log_rows("TS-9", sampled(millivolts, 100ms)),
    "--spike-window 200ms --keep TS-9:2",
    """
      Cycles
      station  cycle  off edge ms      on mV    off mV  off delay ms  result
      TS-9         1         1500  -1150.000  -900.000           400  accepted
      TS-9         2         4000  -1150.000  -770.000           400  kept
      TS-9         3         6500  -1150.000  -760.000           400  rejected

      Rejected cycles
      station  cycle  off edge ms  reason
      TS-9         3         6500  off sample is wild

      Stations
      station  records  in cycles  accepted  rejected  mean on mV  mean off mV
      TS-9           1        92%         2         1   -1150.000     -835.000

      2 accepted, 1 rejected, with a spike window of 200 ms

      """,
  )
}

test "a kept on reading from the spike window enters the average" with scenarios {
  expect_report(
    hurried_log(),
    "--spike-window 200ms --keep A:2",
    """
      Cycles
      station  cycle  off edge ms      on mV    off mV  off delay ms  result
      A            1         3000  -1150.000  -900.000           400  accepted
      A            2         4400  -1156.000  -902.000           400  kept
      A            3         5800  -1158.000  -904.000           400  rejected
      A            4         9800  -1150.000  -900.000           100  rejected

      Rejected cycles
      station  cycle  off edge ms  reason
      A            3         5800  on sample 200 ms into its period
      A            4         9800  off sample 100 ms after its edge

      Stations
      station  records  in cycles  accepted  rejected  mean on mV  mean off mV
      A              1        90%         2         2   -1153.000     -901.000

      2 accepted, 2 rejected, with a spike window of 200 ms

      """,
  )
}

test "a cycle whose switch may have come late can be kept" with scenarios {
  log = header + log_rows("A", sampled(interrupted([30, 12, 10], on: -1150), 100ms))
  options = "--spike-window 200ms --off-period 1s"
  with_tool(() => {
    expect run_command(options, input: log).stdout.contains("off period of 1200 ms")
    expect run_command("{options} --keep A:1", input: log).stdout.contains("400  kept\n")
  })
}

test "a dropped sample that's well clear of both switches can be overruled" with scenarios {
  log = header + log_rows("A", sampled(interrupted([100, 100, 30], on: -1150), 5ms))
    .replace("A,700,-900\n", "")
  options = "--spike-window 100ms --off-delay 200ms --mains 50"
  with_tool(() => {
    expect run_command(options, input: log).stdout.contains("samples too far apart")
    expect run_command("{options} --keep A:1", input: log).stdout.contains("200  kept\n")
  })
}

// ---- What's refused

fn refusal(value: Str, why: Str) -> CommandResult {
  CommandResult { exit_code: 2, stderr: "wavesplit: --keep \"{value}\": {why}\n" }
}

test "one bad --keep gives no report, and its message has the value and the reason" with scenarios {
  (value, why) = each(
    ("TS-101", "it needs a colon, as in TS-101:2"),
    (" :2", "the station is blank"),
    ("TS-101:0", "the cycle isn't a whole number from 1 up, or is too large"),
    ("ts-101:2", "the log has no such station"),
    ("-north:2", "the log has no such station"),
    ("TS-101:5", "the station has no such cycle"),
  )

  options = "--spike-window 200ms --off-period 1s {each("", "--keep TS-101:2")} --keep '{value}'"
  with_tool(() => {
    expect run_command(options, input: header + resetting_log()) == refusal(value, why)
  })
}

test "an invalid log still exits with 1, whichever cycle is named" with scenarios {
  value = each("TS-1:4", "TS-1:9", "TS-9:1")
  with_tool(() => {
    outcome = run_command("--spike-window 120ms --keep {value}", input: survey() + "TS-1,0,-900")
    expect outcome.exit_code == 1 and outcome.stdout == ""
  })
}

test "an off reading in the spike window can't be kept, but an on reading can" with scenarios {
  with_tool(() => {
    expect run_command("--spike-window 120ms --keep TS-1:2 survey.csv") == refusal(
      "TS-1:2",
      "its off sample is inside the spike window, so it can't enter an average",
    )

    report = run_command("--spike-window 120ms --keep TS-1:4 survey.csv").stdout
    expect report.contains("10390  -1270.000  -900.000           400  kept\n")
    expect report.contains("3         1   -1223.333     -898.000\n")
  })
}

test "keeping an off reading from the spike window gives no report, even after a good --keep"
    with scenarios {
  with_tool(() => {
    expect run_command("--spike-window 200ms --keep A:2 --keep A:4", input: header + hurried_log())
      == refusal("A:4", "its off sample is inside the spike window, so it can't enter an average")
  })
}

test "with --mains, a reading that may have a share of a spike or another period can't be kept"
    with scenarios {
  (on, off, gap, reason) = each(
    (12, 80, 5ms, "ms into its period"),
    (80, 16, 5ms, "period too short"),
    (30, 10, 100ms, "samples too far apart"),
  )

  log = header + log_rows("A", sampled(interrupted([80, 40, on, off, 40], on: -1150), gap))
  why = "with --mains, a sample from the spike window or another period may be in its readings"
  with_tool(() => {
    expect run_command("--spike-window 20ms --mains 50", input: log).stdout.contains(reason)
    expect run_command("--spike-window 20ms --mains 50 --keep A:2", input: log)
      == refusal("A:2", why)
  })
}

test "a gap beside an edge bars keeping a cycle that's listed for another reason" with scenarios {
  options = "--spike-window 170ms --off-delay 200ms --mains 50 --min-step 300"
  why = "with --mains, a sample from the spike window or another period may be in its readings"
  with_tool(() => {
    expect run_command("{options} --keep B:1 --keep A:1", input: header + gapped_log())
      == refusal("A:1", why)
  })
}
