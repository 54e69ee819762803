// These tests run the real main on a simulated machine, with the real C routine. Those on one
// kind of fault, or on rejecting and keeping, are in by_subject/, and share the helpers here.
import server/scenarios { CommandResult, run_command, start_command }
import ./made_up/waves { decaying, held, interrupted, sampled }
import ./samples { Sample }

pub const header = "station,time_ms,potential_mv\n"

// The times have to be whole milliseconds.
pub fn log_rows(station: Str, record: [Sample]) -> Text {
  record
    .map(
      sample => "{station},{sample.time.ms()},{sample.potential.text().without_trailing_zeros()}\n"
    )
    .join("")
}

pub fn survey() -> Text {
  uneven = interrupted([300, 100, 300, 9, 300, 20, 10, 100, 50], spike: decaying(400))
  header
    + log_rows("TS-1", sampled(uneven))
    + log_rows("TS-2", sampled(interrupted([300, 9, 50], spike: decaying(400))))
    + log_rows("TS-3", sampled(interrupted([100])))
}

pub fn with_tool(scene: fn()) {
  scenarios.run(main, autostart: false, files: [("survey.csv", survey())], scene)
}

pub fn expect_report(rows: Str, options: Str, expected: Str) {
  with_tool(() => {
    expect run_command(options, input: header + rows) == CommandResult { stdout: expected }
  })
}

// ---- The report

const expected_report = """
  Cycles
  station  cycle  off edge ms      on mV    off mV  off delay ms  result
  TS-1         1         3000  -1200.000  -900.000           400  accepted
  TS-1         2         7000  -1200.000  -830.000            60  rejected
  TS-1         3        10090  -1200.000  -894.000           140  accepted
  TS-1         4        10390  -1270.000  -900.000           400  rejected
  TS-2         1         3000  -1200.000  -830.000            60  rejected

  Rejected cycles
  station  cycle  off edge ms  reason
  TS-1         2         7000  off sample 60 ms after its edge
  TS-1         4        10390  on sample 60 ms into its period
  TS-2         1         3000  off sample 60 ms after its edge

  Stations
  station  records  in cycles  accepted  rejected  mean on mV  mean off mV
  TS-1           1        95%         2         2   -1200.000     -897.000
  TS-2           1        86%         0         1         n/a          n/a
  TS-3           1         0%         0         0         n/a          n/a

  2 accepted, 3 rejected, with a spike window of 120 ms

  """

test "a survey is reported, from a file or from standard input" with scenarios {
  with_tool(() => {
    expected = CommandResult { stdout: expected_report }
    expect run_command("--spike-window 120ms survey.csv") == expected
    expect run_command("--spike-window 0.12s", input: survey()) == expected
  })
}

test "a spike's recovery isn't an edge, though it's sudden and larger than the step"
    with scenarios {
  millivolts = interrupted([60, 20, 60, 20, 60, 20, 20], on: -1000, spike: [600, 200, 60, 15])
  expect_report(
    log_rows("TS-6", sampled(millivolts, 50ms)),
    "--spike-window 200ms",
    """
      Cycles
      station  cycle  off edge ms      on mV    off mV  off delay ms  result
      TS-6         1         3000  -1000.000  -900.000           400  accepted
      TS-6         2         7000  -1000.000  -900.000           400  accepted
      TS-6         3        11000  -1000.000  -900.000           400  accepted

      Rejected cycles
      none

      Stations
      station  records  in cycles  accepted  rejected  mean on mV  mean off mV
      TS-6           1        92%         3         0   -1000.000     -900.000

      3 accepted, 0 rejected, with a spike window of 200 ms

      """,
  )
}

type Period = Int where 6 <= it <= 80
type Visit = List<(Period, Period)> where 1 <= it.size <= 4
type Visits = List<Visit> where 1 <= it.size <= 3
type Window = Int where 0 <= it <= 399

// Two stations are logged together, a quarter of a millisecond apart, with a minute between visits.
// The model works from the schedule alone, and so covers reading the numbers and writing them.
test "the report matches a model of the survey" (visits: Visits, window: Window) with scenarios {
  var log: Text = header, time = 0, near = List<Text>(), far = List<Text>(), accepted = 0
  for visit in visits {
    for (on, off) in visit + [(6, 6)] {
      for i in 0..on + off {
        log.add("near,{time + 10 * i},{if i < on { "-1200.5" } else { "-900.25" }}\n")
        log.add("far,{time + 10 * i}.25,{if i < on { "-80" } else { "0.001" }}\n")
      }

      time += 10 * (on + off)
    }

    var edge = time - 10 * (visit.sum(((on, off)) => on + off) + 12)
    for (on, off) in visit {
      edge += 10 * on
      delay = min(400, (off - 1) * 3 / 4 * 10)
      is_clear = delay > window and (on - 1) * 3 / 4 * 10 > window
      if is_clear { accepted += 2 }
      ending = "{delay} {if is_clear { "accepted" } else { "rejected" }}"
      near.push("near {near.size + 1} {edge} -1200.500 -900.250 {ending}")
      far.push("far {far.size + 1} {edge}.25 -80.000 0.001 {ending}")
      edge += 10 * off
    }

    time += 60_000
  }

  with_tool(() => {
    report = run_command("--spike-window {window}ms", input: log).stdout
    lines = report.lines().map(line => line.words().list().join(" "))
    expect lines[2..].first_items(2 * near.size + 1) == near + far + [""]
    expect lines.last()
      == "{accepted} accepted, {2 * near.size - accepted} rejected, with a spike window of {window} ms"
  })
}

test "a station's name can't send codes to the terminal" with scenarios {
  with_tool(() => {
    outcome = run_command("--spike-window 120ms", input: "{header}A\u{1b}[2J,0,-900\n")
    expect outcome.stdout.contains("A\u{fffd}[2J")
    expect outcome.stdout.starts_with("Cycles\nnone\n\nRejected cycles\nnone\n")
  })
}

test "a reader that goes away ends the tool with 141" with scenarios {
  with_tool(() => {
    process = start_command("--spike-window 120ms survey.csv")
    process.close_output()
    expect process.wait_for_exit(1m) == 141
  })
}

// ---- The log

test "a spreadsheet's export is reported, with its own columns and its stations mixed"
    with scenarios {
  north = held([(-1180.5, 15), (-911.25, 10), (-1180.5, 15), (-911.25, 10), (-1180.5, 5)])
  other = held([(-1040, 12), (-836, 10), (-1040, 15), (-836, 10), (-1040, 8)])
  var export = "Potential_mV,Note,TIME_MS,Station\r\n"
  for i in 0..north.size {
    export.add("{north[i]},wet,{100 * i},\" TS 2, north \"\r\n")
    export.add("{other[i]},wet,{100 * i},\" TS 1 \"\r\n")
  }

  report = """
    Cycles
    station      cycle  off edge ms      on mV    off mV  off delay ms  result
    TS 2, north      1         1500  -1180.500  -911.250           400  accepted
    TS 2, north      2         4000  -1180.500  -911.250           400  accepted
    TS 1             1         1200  -1040.000  -836.000           400  accepted
    TS 1             2         3700  -1040.000  -836.000           400  accepted

    Rejected cycles
    none

    Stations
    station      records  in cycles  accepted  rejected  mean on mV  mean off mV
    TS 2, north        1        90%         2         0   -1180.500     -911.250
    TS 1               1        85%         2         0   -1040.000     -836.000

    4 accepted, 0 rejected, with a spike window of 200 ms

    """

  scenarios.run(main, autostart: false, files: [("export.csv", export)], () => {
    expect run_command("--spike-window 200ms export.csv") == CommandResult { stdout: report }
  })
}

test "the earliest and latest times, and the largest potentials, are read" with scenarios {
  rows = [-1, 1].map(sign => {
    List
      .filled_by(
        18,
        i => "A,{sign * 1_152_921_504_606_000 + 50 * i - 450},{if i / 6 == 1 { 9 } else { -9 }}e15\n",
      )
      .join("")
  })

  with_tool(() => {
    outcome = run_command("--spike-window 0ms", input: header + rows.join(""))
    expect outcome.stdout.contains(
      "-9000000000000000.000  9000000000000000.000\n\n2 accepted, 0 rejected"
    )
  })
}

test "a log that's bad at its very end gives no report" with scenarios {
  (row, message) = each(
    ("TS-1,0,-900", "the time isn't later than this station's last one"),
    ("TS-1,0", "a row has a different number of cells than the header"),
  )

  with_tool(() => {
    expect run_command("--spike-window 120ms", input: survey() + row)
      == CommandResult { exit_code: 1, stderr: "wavesplit: line 1650: {message}\n" }
  })
}

test "a repeated time gives no report, though a whole cycle came before it" with scenarios {
  log = header
    + log_rows("A", sampled(interrupted([15, 10, 5], on: -1150), 100ms))
    + "A,2900,-1150\n"
  message = "wavesplit: line 32: the time isn't later than this station's last one\n"
  with_tool(() => {
    expect run_command("--spike-window 200ms", input: log)
      == CommandResult { exit_code: 1, stderr: message }
  })
}

test "a missing file is named" with scenarios {
  with_tool(() => {
    expect run_command("--spike-window 120ms x")
      == CommandResult { exit_code: 2, stderr: "wavesplit: \"x\": no such file or folder\n" }
  })
}

// ---- The options

test "the window has to be given, with a unit, and not be negative" with scenarios {
  arguments = each("", "--spike-window 200", "--spike-window=-1ms")
  with_tool(() => {
    outcome = run_command("{arguments} survey.csv")
    expect outcome.exit_code == 2 and outcome.stdout == ""
    expect outcome.stderr.contains("--spike-window")
  })
}

test "the off period and the least step have to be above zero" with scenarios {
  (option, value) = each(
    ("--off-period", "0s"),
    ("--off-period", "-1s"),
    ("--off-period", "1"),
    ("--min-step", "0"),
    ("--min-step", "-12.5"),
    ("--min-step", "20mV"),
  )

  with_tool(() => {
    outcome = run_command("--spike-window 200ms {option} {value} survey.csv")
    expect outcome.exit_code == 2 and outcome.stdout == ""
    expect outcome.stderr.contains(option)
  })
}

test "the mains frequency has to be 50 or 60" with scenarios {
  value = each("55", "0", "-50", "50.5", "50Hz")
  with_tool(() => {
    outcome = run_command("--spike-window 100ms --mains {value} survey.csv")
    expect outcome.exit_code == 2 and outcome.stdout == ""
    expect outcome.stderr.contains("--mains")
  })
}

test "a window that covers the off delay rejects everything, and says what to do" with scenarios {
  with_tool(() => {
    covered = run_command("--spike-window 400ms survey.csv")
    expect covered.stdout.contains("\n0 accepted, 5 rejected") and covered.exit_code == 0
    expect covered.stderr
      == "wavesplit: the off delay of 400ms is inside the spike window; raise --off-delay\n"

    later = run_command("--spike-window 400ms --off-delay 500ms survey.csv")
    expect later.stdout.contains("\n1 accepted, 4 rejected") and later.stderr == ""
  })
}

test "with --mains, the warning about the off delay goes by the longer window" with scenarios {
  with_tool(() => {
    expect run_command("--spike-window 375ms --mains 60 survey.csv").stderr
      == "wavesplit: the off delay of 400ms is inside the spike window; raise --off-delay\n"
    expect run_command("--spike-window 374.999ms --mains 60 survey.csv").stderr == ""
  })
}
