// These tests run the real main on a simulated machine, with the real C routine.
import server/scenarios { CommandResult, run_command, start_command }
import ./made_up/waves { decaying, held, interrupted, listed, sampled, seven_cycles }
import ./samples { Millivolts, Sample }

pub const header = "station,time_ms,potential_mv\n"

// The times have to be whole milliseconds.
pub fn log_rows(station: Str, record: [Sample]) -> Text {
  record
    .map(
      sample => "{station},{sample.time.ms()},{sample.potential.text().without_trailing_zeros()}\n"
    )
    .join("")
}

pub fn survey() -> Text {
  header
    + log_rows(
      "TS-1",
      sampled(interrupted([300, 100, 300, 9, 300, 20, 10, 100, 50], spike: decaying(400))),
    )
    + log_rows("TS-2", sampled(interrupted([300, 9, 50], spike: decaying(400))))
    + log_rows("TS-3", sampled(interrupted([100])))
}

pub fn with_tool(scene: fn()) {
  scenarios.run(main, autostart: false, files: [("survey.csv", survey())], scene)
}

const expected_report = """
  Cycles
  station  cycle  off edge ms      on mV    off mV  off delay ms  result
  TS-1         1         3000  -1200.000  -900.000           400  accepted
  TS-1         2         7000  -1200.000  -830.000            60  rejected
  TS-1         3        10090  -1200.000  -894.000           140  accepted
  TS-1         4        10390  -1270.000  -900.000           400  rejected
  TS-2         1         3000  -1200.000  -830.000            60  rejected

  Rejected cycles
  station  cycle  off edge ms  reason
  TS-1         2         7000  off sample 60 ms after its edge
  TS-1         4        10390  on sample 60 ms into its period
  TS-2         1         3000  off sample 60 ms after its edge

  Stations
  station  records  in cycles  accepted  rejected  mean on mV  mean off mV
  TS-1           1        95%         2         2   -1200.000     -897.000
  TS-2           1        86%         0         1         n/a          n/a
  TS-3           1         0%         0         0         n/a          n/a

  2 accepted, 3 rejected, with a spike window of 120 ms

  """

test "a survey is reported, from a file or from standard input" with scenarios {
  with_tool(() => {
    expected = CommandResult { stdout: expected_report }
    expect run_command("--spike-window 120ms survey.csv") == expected
    expect run_command("--spike-window 0.12s", input: survey()) == expected
  })
}

test "a window that covers the off delay rejects everything, and says what to do" with scenarios {
  with_tool(() => {
    covered = run_command("--spike-window 400ms survey.csv")
    expect covered.stdout.contains("\n0 accepted, 5 rejected") and covered.exit_code == 0
    expect covered.stderr
      == "wavesplit: the off delay of 400ms is inside the spike window; raise --off-delay\n"

    later = run_command("--spike-window 400ms --off-delay 500ms survey.csv")
    expect later.stdout.contains("\n1 accepted, 4 rejected") and later.stderr == ""
  })
}

test "a log that's bad at its very end gives no report" with scenarios {
  (row, message) = each(
    ("TS-1,0,-900", "the time isn't later than this station's last one"),
    ("TS-1,0", "a row has a different number of cells than the header"),
  )

  with_tool(() => {
    expect run_command("--spike-window 120ms", input: survey() + row)
      == CommandResult { exit_code: 1, stderr: "wavesplit: line 1650: {message}\n" }
  })
}

test "the window has to be given, with a unit, and not be negative" with scenarios {
  arguments = each("", "--spike-window 200", "--spike-window=-1ms")
  with_tool(() => {
    outcome = run_command("{arguments} survey.csv")
    expect outcome.exit_code == 2 and outcome.stdout == ""
    expect outcome.stderr.contains("--spike-window")
  })
}

test "a missing file is named" with scenarios {
  with_tool(() => {
    expect run_command("--spike-window 120ms x")
      == CommandResult { exit_code: 2, stderr: "wavesplit: \"x\": no such file or folder\n" }
  })
}

test "a station's name can't send codes to the terminal" with scenarios {
  with_tool(() => {
    outcome = run_command("--spike-window 120ms", input: "{header}A\u{1b}[2J,0,-900\n")
    expect outcome.stdout.contains("A\u{fffd}[2J")
    expect outcome.stdout.starts_with("Cycles\nnone\n\nRejected cycles\nnone\n")
  })
}

test "a reader that goes away ends the tool with 141" with scenarios {
  with_tool(() => {
    process = start_command("--spike-window 120ms survey.csv")
    process.close_output()
    expect process.wait_for_exit(1m) == 141
  })
}

// Moves the levels by 1 mV a sample, until they're out by `height` at sample `peak`, and then back.
fn with_swell(millivolts: [Millivolts], peak: Int, height: Int) -> List<Millivolts> {
  List.filled_by(
    millivolts.size,
    i => millivolts[i] + Millivolts(height.sign() * max(0, height.abs() - (i - peak).abs())),
  )
}

pub fn expect_report(rows: Str, options: Str, expected: Str) {
  with_tool(() => {
    expect run_command(options, input: header + rows) == CommandResult { stdout: expected }
  })
}

test "an on level that wanders up isn't a switch-off" with scenarios {
  millivolts = with_swell(interrupted(seven_cycles, on: -1000), peak: 180, height: 60)
  expect_report(
    log_rows("TS-1", sampled(millivolts, 100ms)),
    "--spike-window 200ms",
    """
      Cycles
      station  cycle  off edge ms      on mV    off mV  off delay ms  result
      TS-1         1         3000  -1000.000  -900.000           400  accepted
      TS-1         2         7000  -1000.000  -900.000           400  accepted
      TS-1         3        11000  -1000.000  -900.000           400  accepted
      TS-1         4        15000   -979.000  -866.000           400  accepted
      TS-1         5        19000   -941.000  -854.000           400  accepted
      TS-1         6        23000   -981.000  -894.000           400  accepted
      TS-1         7        27000  -1000.000  -900.000           400  accepted

      Rejected cycles
      none

      Stations
      station  records  in cycles  accepted  rejected  mean on mV  mean off mV
      TS-1           1        96%         7         0    -985.857     -887.714

      7 accepted, 0 rejected, with a spike window of 200 ms

      """,
  )
}

test "an off level that wanders down doesn't hide its cycle" with scenarios {
  millivolts = with_swell(interrupted(seven_cycles, on: -1000), peak: 195, height: -65)
  expect_report(
    log_rows("TS-2", sampled(millivolts, 100ms)),
    "--spike-window 200ms",
    """
      Cycles
      station  cycle  off edge ms      on mV    off mV  off delay ms  result
      TS-2         1         3000  -1000.000  -900.000           400  accepted
      TS-2         2         7000  -1000.000  -900.000           400  accepted
      TS-2         3        11000  -1000.000  -900.000           400  accepted
      TS-2         4        15000  -1011.000  -924.000           400  accepted
      TS-2         5        19000  -1051.000  -964.000           400  accepted
      TS-2         6        23000  -1039.000  -926.000           400  accepted
      TS-2         7        27000  -1000.000  -900.000           400  accepted

      Rejected cycles
      none

      Stations
      station  records  in cycles  accepted  rejected  mean on mV  mean off mV
      TS-2           1        96%         7         0   -1014.429     -916.286

      7 accepted, 0 rejected, with a spike window of 200 ms

      """,
  )
}

test "wander doesn't get a cycle past the spike window" with scenarios {
  periods = [30, 10, 30, 10, 30, 10, 30, 10, 30, 3, 30, 10, 30, 10, 17]
  millivolts =
    with_swell(interrupted(periods, on: -1000, spike: [120, 60, 20]), peak: 193, height: 60)
  expect_report(
    log_rows("TS-3", sampled(millivolts, 100ms)),
    "--spike-window 200ms",
    """
      Cycles
      station  cycle  off edge ms      on mV    off mV  off delay ms  result
      TS-3         1         3000  -1000.000  -900.000           400  accepted
      TS-3         2         7000  -1000.000  -900.000           400  accepted
      TS-3         3        11000  -1000.000  -900.000           400  accepted
      TS-3         4        15000   -992.000  -879.000           400  accepted
      TS-3         5        19000   -952.000  -782.000           100  rejected
      TS-3         6        22300   -961.000  -874.000           400  accepted
      TS-3         7        26300  -1000.000  -900.000           400  accepted

      Rejected cycles
      station  cycle  off edge ms  reason
      TS-3         5        19000  off sample 100 ms after its edge

      Stations
      station  records  in cycles  accepted  rejected  mean on mV  mean off mV
      TS-3           1        94%         6         1    -992.167     -892.167

      6 accepted, 1 rejected, with a spike window of 200 ms

      """,
  )
}

test "wander with no interrupter makes no cycle" with scenarios {
  millivolts = with_swell(held([(-900, 290)]), peak: 150, height: 70).map(mv => min(mv, -860))
  expect_report(
    log_rows("TS-4", sampled(millivolts, 100ms)),
    "--spike-window 200ms",
    """
      Cycles
      none

      Rejected cycles
      none

      Stations
      station  records  in cycles  accepted  rejected  mean on mV  mean off mV
      TS-4           1         0%         0         0         n/a          n/a

      0 accepted, 0 rejected, with a spike window of 200 ms

      """,
  )
}

// 12 s on and 3 s off, with a step of 250 mV, while both levels swing by 300 mV.
const swinging_log = """
  -1150.4 -1145.7 -1139.7 -1135.8 -1129.9 -1125.3 -1121 -1115.2 -1111.3 -1105.7 -1101.7 -1096.9
  -1091.6 -1086.2 -1083.1 -1078.5 -1073.3 -1068.4 -1065 -1061.2 -1056.1 -1054.1 -1048.7 -1046.1
  -1042.9 -1039.5 -1035.8 -1031.6 -1029.9 -1026.2 -1023.3 -1021.2 -1018.4 -1017 -1014.8 -1012.5
  -1009.7 -1008.4 -1007.1 -1005.2 -1004.2 -1003.4 -1001.5 -1000.9 -1001.3 -1000.2 -1000 -999.2
  -669.6 -750.8 -749.8 -752.1 -752.3 -752.5 -754.8 -755.4 -757.7 -758 -759.5 -761.8 -1093.2
  -1016.5 -1018.1 -1020.8 -1023.4 -1026.4 -1028.6 -1031.4 -1035.5 -1038.4 -1043.1 -1045.3 -1049.1
  -1052.2 -1056.4 -1061.5 -1065.3 -1069 -1074.5 -1078 -1083 -1087.6 -1092.3 -1095.6 -1101.5
  -1106.1 -1110.6 -1114.5 -1121 -1125.2 -1129.9 -1134.2 -1139.3 -1144.3 -1150.4 -1155.2 -1160.3
  -1164.2 -1169.1 -1175.6 -1180.5 -1185.3 -1190.2 -1194.5 -1199 -1204.4 -1209.6 -1213.3 -887.9
  -972 -975.5 -980.3 -984.9 -988.7 -992.6 -997.7 -999.8 -1003.7 -1007.1 -1010.7 -1344.8 -1267.9
  -1271.6 -1273.4 -1277.3 -1279.9 -1282.1 -1284.6 -1286.4 -1289 -1291 -1292.4 -1294.1 -1294.9
  -1296.9 -1296.2 -1297.7 -1299.4 -1299.7 -1300 -1300.2 -1300.8 -1299.2 -1298.7 -1299.3 -1298.7
  -1298.7 -1297.8 -1296.2 -1295.1 -1292.6 -1292.4 -1290.9 -1287.2 -1286 -1284.6 -1281.5 -1280
  -1276.4 -1272.7 -1270 -1267.3 -1265 -1261.5 -1258.5 -1253.7 -1250.6 -1246.3 -913.3 -989.5 -984.3
  -979.7 -975.7 -971.5 -967 -962.7 -959.1 -953.9 -949.5 -945.4 -1270.6 -1185.2 -1180.4 -1174.6
  -1169.1 -1165.1 -1159.1 -1154 -1149.1 -1145.3 -1140.5 -1135.5 -1130.6 -1125.6 -1119.9 -1114.4
  -1109.7 -1105.6 -1100.5 -1095.5 -1092.3 -1086.5 -1081.5 -1077.3 -1073.1 -1069.3 -1065.8 -1060.4
  -1057.4 -1052.6 -1048.4 -1045.9 -1042.4 -1037.9 -1035 -1032.9 -1030 -1027 -1022.8 -1020.3
  -1019.2 -1015.5 -1013 -1011.6 -1010.3 -1008.2 -1007.5 -1006.3 -673.1 -752.7 -752 -750.5 -750.9
  -749.6 -749.4 -750.6 -750.6 -750.7 -751.3 -751.2 -1082.6 -1003.2 -1004.8 -1004.5 -1007 -1008.4
  -1009.9 -1011.1 -1014.1 -1015.3 -1018.5 -1020.9 -1023.5 -1027.3 -1029.4 -1032.9 -1036.4 -1038.2
  -1042.8 -1045.8 -1048.9 -1053 -1057.4 -1061 -1065 -1068.7 -1074.3 -1077.8 -1082.9 -1087.3
  -1090.9 -1096.1 -1100.7 -1105 -1109.5 -1115.3 -1119.9 -1125 -1130 -1134.6 -1140.1 -1144.9 -1150
  -1154.1 -1159.6 -1164.3 -1169.1 -1175.4 -849.8 -933.9 -938.9 -945.2 -950 -954 -959.4 -963.7
  -968.5 -971.7 -975.9 -979.9 -1315.6 -1238.5 -1242.6 -1247.6 -1249.9 -1253.3 -1258.4 -1260.3
  -1264.8 -1267.7 -1269.8 -1273 -1277.1 -1279.2 -1281.5 -1284.2 -1286.7 -1288.5 -1289.5 -1292.7
  -1293.2 -1294.8 -1296.9 -1297.3 -1297.7 -1298.6 -1300.1 -1298.7 -1299.3 -1299.1 -1300.7 -1300.1
  -1300.2 -1298.1 -1298.4 -1297.7 -1296.1 -1293.8 -1292.6 -1292.2 -1290.7 -1287.3 -1285.9 -1283.5
  -1282.4 -1279.9 -1276.1 -1273.8 -941.6 -1016.8 -1014.3 -1010.6 -1008.7 -1003.6 -1001.5 -996.1
  -993.1 -989.3 -984.8 -979.9 -1306.9 -1222.8 -1217.6 -1213.7 -1209.3 -1204.6 -1200.1 -1195
  """

test "long cycles are found under wander that's larger than the step" with scenarios {
  millivolts = listed(swinging_log)
  expect_report(
    log_rows("TS-5", sampled(millivolts, 250ms)),
    "--spike-window 300ms",
    """
      Cycles
      station  cycle  off edge ms      on mV     off mV  off delay ms  result
      TS-5         1        12000  -1012.500   -749.800           500  accepted
      TS-5         2        27000  -1155.200   -975.500           500  accepted
      TS-5         3        42000  -1284.600   -984.300           500  accepted
      TS-5         4        57000  -1032.900   -752.000           500  accepted
      TS-5         5        72000  -1115.300   -938.900           500  accepted
      TS-5         6        87000  -1297.700  -1014.300           500  accepted

      Rejected cycles
      none

      Stations
      station  records  in cycles  accepted  rejected  mean on mV  mean off mV
      TS-5           1        97%         6         0   -1149.700     -902.467

      6 accepted, 0 rejected, with a spike window of 300 ms

      """,
  )
}

test "a spike's recovery isn't an edge, though it's sudden and larger than the step"
    with scenarios {
  millivolts = interrupted([60, 20, 60, 20, 60, 20, 20], on: -1000, spike: [600, 200, 60, 15])
  expect_report(
    log_rows("TS-6", sampled(millivolts, 50ms)),
    "--spike-window 200ms",
    """
      Cycles
      station  cycle  off edge ms      on mV    off mV  off delay ms  result
      TS-6         1         3000  -1000.000  -900.000           400  accepted
      TS-6         2         7000  -1000.000  -900.000           400  accepted
      TS-6         3        11000  -1000.000  -900.000           400  accepted

      Rejected cycles
      none

      Stations
      station  records  in cycles  accepted  rejected  mean on mV  mean off mV
      TS-6           1        92%         3         0   -1000.000     -900.000

      3 accepted, 0 rejected, with a spike window of 200 ms

      """,
  )
}

type Period = Int where 6 <= it <= 80
type Visit = List<(Period, Period)> where 1 <= it.size <= 4
type Visits = List<Visit> where 1 <= it.size <= 3
type Window = Int where 0 <= it <= 399

// Two stations are logged together, a quarter of a millisecond apart, with a minute between visits.
// The model works from the schedule alone, and so covers reading the numbers and writing them.
test "the report matches a model of the survey" (visits: Visits, window: Window) with scenarios {
  var log: Text = header, time = 0, near = List<Text>(), far = List<Text>(), accepted = 0
  for visit in visits {
    for (on, off) in visit + [(6, 6)] {
      for i in 0..on + off {
        log.add("near,{time + 10 * i},{if i < on { "-1200.5" } else { "-900.25" }}\n")
        log.add("far,{time + 10 * i}.25,{if i < on { "-80" } else { "0.001" }}\n")
      }

      time += 10 * (on + off)
    }

    var edge = time - 10 * (visit.sum(((on, off)) => on + off) + 12)
    for (on, off) in visit {
      edge += 10 * on
      delay = min(400, (off - 1) * 3 / 4 * 10)
      is_clear = delay > window and (on - 1) * 3 / 4 * 10 > window
      if is_clear { accepted += 2 }
      ending = "{delay} {if is_clear { "accepted" } else { "rejected" }}"
      near.push("near {near.size + 1} {edge} -1200.500 -900.250 {ending}")
      far.push("far {far.size + 1} {edge}.25 -80.000 0.001 {ending}")
      edge += 10 * off
    }

    time += 60_000
  }

  with_tool(() => {
    report = run_command("--spike-window {window}ms", input: log).stdout
    lines = report.lines().map(line => line.words().list().join(" "))
    expect lines[2..].first_items(2 * near.size + 1) == near + far + [""]
    expect lines.last()
      == "{accepted} accepted, {2 * near.size - accepted} rejected, with a spike window of {window} ms"
  })
}

test "the earliest and latest times, and the largest potentials, are read" with scenarios {
  rows = [-1, 1].map(sign => {
    List
      .filled_by(
        18,
        i => "A,{sign * 1_152_921_504_606_000 + 50 * i - 450},{if i / 6 == 1 { 9 } else { -9 }}e15\n",
      )
      .join("")
  })

  with_tool(() => {
    outcome = run_command("--spike-window 0ms", input: header + rows.join(""))
    expect outcome.stdout.contains(
      "-9000000000000000.000  9000000000000000.000\n\n2 accepted, 0 rejected"
    )
  })
}

test "the off period and the least step have to be above zero" with scenarios {
  (option, value) = each(
    ("--off-period", "0s"),
    ("--off-period", "-1s"),
    ("--off-period", "1"),
    ("--min-step", "0"),
    ("--min-step", "-12.5"),
    ("--min-step", "20mV"),
  )

  with_tool(() => {
    outcome = run_command("--spike-window 200ms {option} {value} survey.csv")
    expect outcome.exit_code == 2 and outcome.stdout == ""
    expect outcome.stderr.contains(option)
  })
}

// 12 s on and 3 s off, at one sample a second.
const halfway_log = """
  -1148.7 -1148.6 -1149.9 -1150.8 -1151.1 -1150 -1151 -1151.4 -1149.8 -1149.9 -1149.5 -1150.9 -1050
  -900.1 -901.5 -999.5 -1149.7 -1147.6 -1149.8 -1150.1 -1148.8 -1149.8 -1149.1 -1150.4 -1149.8
  -1149 -1149.3 -1049.9 -901.1 -899.6 -999.9 -1149.3 -1149.8 -1148.9 -1150.1 -1149.8 -1149.3
  -1151.1 -1150.4 -1150.5 -1148 -1150.1 -1049.3 -899.4 -900.3 -1001.6 -1149 -1150.4 -1149.3 -1151.3
  -1150.4 -1148.7 -1148.6 -1151.3 -1151.3 -1150 -1149.3 -1049.8 -899.7 -901 -999.4 -1148.9 -1150.4
  -1151.4 -1150.8 -1149.2 -1151.7 -1150.1 -1151 -1150.1 -1150.2 -1150 -1048.5 -899.6 -898.7 -1000.1
  -1150.5 -1149.6 -1152.8 -1150 -1149.8 -1151.2 -1149.5 -1150.6 -1152.5 -1150.2 -1151 -1050.5
  -900.2 -898.7 -999.9 -1150 -1149.6 -1151.8 -1148.8 -1151.1 -1149.6 -1151.1 -1151 -1150.4 -1148.1
  -1149.3 -1050.6 -900.3 -901.2 -1000 -1150.6 -1149.3 -1151.4 -1150.3 -1150.8 -1150.7 -1149.3
  -1149.9 -1149.4 -1148.8 -1148.9 -1051.4 -899.5 -901.8 -1000.1 -1148.1 -1150.2 -1150.4 -1149.8
  """

test "a sample near halfway through each edge costs a slow log no cycle" with scenarios {
  expect_report(
    log_rows("TS-7", sampled(listed(halfway_log), 1s)),
    "--spike-window 200ms",
    """
      Cycles
      station  cycle  off edge ms      on mV    off mV  off delay ms  result
      TS-7         1        13000  -1149.900  -901.500          1000  accepted
      TS-7         2        28000  -1149.800  -899.600          1000  accepted
      TS-7         3        43000  -1150.500  -900.300          1000  accepted
      TS-7         4        58000  -1151.300  -901.000          1000  accepted
      TS-7         5        73000  -1150.100  -898.700          1000  accepted
      TS-7         6        88000  -1152.500  -898.700          1000  accepted
      TS-7         7       103000  -1150.400  -901.200          1000  accepted
      TS-7         8       118000  -1149.400  -901.800          1000  accepted

      Rejected cycles
      none

      Stations
      station  records  in cycles  accepted  rejected  mean on mV  mean off mV
      TS-7           1        96%         8         0   -1150.488     -900.350

      8 accepted, 0 rejected, with a spike window of 200 ms

      """,
  )
}

test "the mains frequency has to be 50 or 60" with scenarios {
  value = each("55", "0", "-50", "50.5", "50Hz")
  with_tool(() => {
    outcome = run_command("--spike-window 100ms --mains {value} survey.csv")
    expect outcome.exit_code == 2 and outcome.stdout == ""
    expect outcome.stderr.contains("--mains")
  })
}

test "the warning about the off delay goes by the longer window" with scenarios {
  with_tool(() => {
    expect run_command("--spike-window 375ms --mains 60 survey.csv").stderr
      == "wavesplit: the off delay of 400ms is inside the spike window; raise --off-delay\n"
    expect run_command("--spike-window 374.999ms --mains 60 survey.csv").stderr == ""
  })
}

test "a logger that speeds up at each switch is still read at the off delay" with scenarios {
  var rows = "", time = 0
  while time < 9000 {
    phase = time % 4000
    rows.add("A,{time},{if phase < 3000 { -1170 } else if phase < 3300 { -970 } else { -870 }}\n")
    time += if phase % 3000 < 300 { 2 } else { 50 }
  }

  expect_report(
    rows,
    "--spike-window 200ms --off-period 1000ms --min-step 20",
    """
      Cycles
      station  cycle  off edge ms      on mV    off mV  off delay ms  result
      A            1         3000  -1170.000  -870.000           400  accepted
      A            2         7000  -1170.000  -870.000           400  accepted

      Rejected cycles
      none

      Stations
      station  records  in cycles  accepted  rejected  mean on mV  mean off mV
      A              1        81%         2         0   -1170.000     -870.000

      2 accepted, 0 rejected, with a spike window of 200 ms

      """,
  )
}

test "a spreadsheet's export is reported, with its own columns and its stations mixed"
    with scenarios {
  north = held([(-1180.5, 15), (-911.25, 10), (-1180.5, 15), (-911.25, 10), (-1180.5, 5)])
  other = held([(-1040, 12), (-836, 10), (-1040, 15), (-836, 10), (-1040, 8)])
  var export = "Potential_mV,Note,TIME_MS,Station\r\n"
  for i in 0..north.size {
    export.add("{north[i]},wet,{100 * i},\" TS 2, north \"\r\n")
    export.add("{other[i]},wet,{100 * i},\" TS 1 \"\r\n")
  }

  report = """
    Cycles
    station      cycle  off edge ms      on mV    off mV  off delay ms  result
    TS 2, north      1         1500  -1180.500  -911.250           400  accepted
    TS 2, north      2         4000  -1180.500  -911.250           400  accepted
    TS 1             1         1200  -1040.000  -836.000           400  accepted
    TS 1             2         3700  -1040.000  -836.000           400  accepted

    Rejected cycles
    none

    Stations
    station      records  in cycles  accepted  rejected  mean on mV  mean off mV
    TS 2, north        1        90%         2         0   -1180.500     -911.250
    TS 1               1        85%         2         0   -1040.000     -836.000

    4 accepted, 0 rejected, with a spike window of 200 ms

    """

  scenarios.run(main, autostart: false, files: [("export.csv", export)], () => {
    expect run_command("--spike-window 200ms export.csv") == CommandResult { stdout: report }
  })
}

test "a repeated time gives no report, though a whole cycle came before it" with scenarios {
  log = header
    + log_rows("A", sampled(interrupted([15, 10, 5], on: -1150), 100ms))
    + "A,2900,-1150\n"
  message = "wavesplit: line 32: the time isn't later than this station's last one\n"
  with_tool(() => {
    expect run_command("--spike-window 200ms", input: log)
      == CommandResult { exit_code: 1, stderr: message }
  })
}
