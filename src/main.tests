// These tests run the real main on a simulated machine, with the real C routine.
import server/scenarios { CommandResult, run_command, start_command }
import ./waves { interrupted }

const header = "station,time_ms,potential_mv\n"

fn log_rows(station: Str, millivolts: [Int]) -> Text {
  List.filled_by(millivolts.size, i => "{station},{i * 10},{millivolts[i]}\n").join("")
}

fn survey() -> Text {
  header
    + log_rows("TS-1", interrupted([300, 100, 300, 9, 300, 20, 10, 100, 50], spike: 400))
    + log_rows("TS-2", interrupted([300, 9, 50], spike: 400))
    + log_rows("TS-3", interrupted([100]))
}

fn with_tool(scene: fn()) {
  scenarios.run(main, autostart: false, files: [("survey.csv", survey())], scene)
}

const expected_report = """
  Cycles
  station  cycle  off edge ms      on mV    off mV  off delay ms  result
  TS-1         1         3000  -1200.000  -900.000           400  accepted
  TS-1         2         7000  -1200.000  -830.000            60  rejected
  TS-1         3        10090  -1200.000  -894.000           140  accepted
  TS-1         4        10390  -1270.000  -900.000           400  rejected
  TS-2         1         3000  -1200.000  -830.000            60  rejected

  Rejected cycles
  station  cycle  off edge ms  reason
  TS-1         2         7000  off sample 60 ms after its edge
  TS-1         4        10390  on sample 60 ms into its period
  TS-2         1         3000  off sample 60 ms after its edge

  Stations
  station  records  in cycles  accepted  rejected  mean on mV  mean off mV
  TS-1           1        95%         2         2   -1200.000     -897.000
  TS-2           1        86%         0         1         n/a          n/a
  TS-3           1         0%         0         0         n/a          n/a

  2 accepted, 3 rejected, with a spike window of 120 ms

  """

test "a survey is reported, from a file or from standard input" with scenarios {
  with_tool(() => {
    expected = CommandResult { stdout: expected_report }
    expect run_command("--spike-window 120ms survey.csv") == expected
    expect run_command("--spike-window 0.12s", input: survey()) == expected
  })
}

test "a window that covers the off delay rejects everything, and says what to do" with scenarios {
  with_tool(() => {
    covered = run_command("--spike-window 400ms survey.csv")
    expect covered.stdout.contains("\n0 accepted, 5 rejected") and covered.exit_code == 0
    expect covered.stderr
      == "wavesplit: the off delay of 400ms is inside the spike window; raise --off-delay\n"

    later = run_command("--spike-window 400ms --off-delay 500ms survey.csv")
    expect later.stdout.contains("\n1 accepted, 4 rejected") and later.stderr == ""
  })
}

test "a log that's bad at its very end gives no report" with scenarios {
  (row, message) = each(
    ("TS-1,0,-900", "the time isn't later than this station's last one"),
    ("TS-1,0", "a row has a different number of cells than the header"),
  )

  with_tool(() => {
    expect run_command("--spike-window 120ms", input: survey() + row)
      == CommandResult { exit_code: 1, stderr: "wavesplit: line 1650: {message}\n" }
  })
}

test "the window has to be given, with a unit, and not be negative" with scenarios {
  arguments = each("", "--spike-window 200", "--spike-window=-1ms")
  with_tool(() => {
    outcome = run_command("{arguments} survey.csv")
    expect outcome.exit_code == 2 and outcome.stdout == ""
    expect outcome.stderr.contains("--spike-window")
  })
}

test "a missing file is named" with scenarios {
  with_tool(() => {
    expect run_command("--spike-window 120ms x")
      == CommandResult { exit_code: 2, stderr: "wavesplit: \"x\": no such file or folder\n" }
  })
}

test "a station's name can't send codes to the terminal" with scenarios {
  with_tool(() => {
    outcome = run_command("--spike-window 120ms", input: "{header}A\u{1b}[2J,0,-900\n")
    expect outcome.stdout.contains("A\u{fffd}[2J")
    expect outcome.stdout.starts_with("Cycles\nnone\n\nRejected cycles\nnone\n")
  })
}

test "a reader that goes away ends the tool with 141" with scenarios {
  with_tool(() => {
    process = start_command("--spike-window 120ms survey.csv")
    process.close_output()
    expect process.wait_for_exit(1m) == 141
  })
}
