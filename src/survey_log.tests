const header = "station,time_ms,potential_mv\n"

test "rows are gathered by station, even if they're mixed" {
  stations = parse("{header}B,0,-1200\nA,0,-950.5\nB,0.25,15\n")
  expect stations.keys() == ["B", "A"]
  expect stations["A"] == [Sample { time: 0ms, potential: -950.5 }]
  expect stations["B"]
    == [Sample { time: 0ms, potential: -1200 }, Sample { time: 250us, potential: 15 }]
}

test "a spreadsheet's export is read" {
  text = "\u{feff}Potential_mV, Note, Time_ms, Station\r\n-1.2e3,wet, -10 ,\"TS 1, north\"\r\n\r\n"
  expect parse(text)["TS 1, north"] == [Sample { time: -10ms, potential: -1200 }]
}

test "digits past a microsecond or a microvolt are rounded" {
  expect parse("{header}A,0.30000000000000004,-900.1236\n")["A"]
    == [Sample { time: 300us, potential: -900.124 }]
}

test "a bad row is refused, with its line" {
  (row, problem) = each(
    (" ,20,-900", Problem.blank_station),
    ("A,,-900", Problem.bad_time),
    ("A,12:00,-900", Problem.bad_time),
    ("A,2e15,-900", Problem.bad_time),
    ("A,20,", Problem.bad_potential),
    ("A,20,NaN", Problem.bad_potential),
    ("A,20,-inf", Problem.bad_potential),
    ("A,20,1e16", Problem.bad_potential),
    ("A,10,-900", Problem.time_not_rising),
    ("A,0,-900", Problem.time_not_rising),
  )

  expect parse("{header}A,10,-900\n{row}\nA,30,-900\n") fails InvalidLog { line: 3, problem }
}

test "a row with a cell too few or too many is refused" {
  row = each("A,10", "A,10,-900,5")
  expect parse("{header}{row}\n") fails csv.ParseError { line: 2, kind: :wrong_cell_count }
}

test "a log needs its columns, and a sample" {
  expect parse(each("", "station,time_s,potential_mv\nA,0,0\n")) fails InvalidLog {
    line: 1,
    problem: :missing_column,
  }

  expect parse(header) fails InvalidLog { problem: :no_samples, .. }
}

test "a name is trimmed of a spreadsheet's no-break spaces too" {
  expect parse("{header}A,0,-900\nA\u{a0},10,-900\n\u{3000}A,20,-900\n").keys() == ["A"]
  expect parse("{header}\u{a0},0,-900\n") fails InvalidLog { line: 2, problem: :blank_station }
}
