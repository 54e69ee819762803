// Reads a survey's log, which is CSV with a row for each sample.

import csv
import unicode
import ./samples { Millivolts, Sample, times_rise }

pub table Problem | message: Str {
  missing_column  | "the header needs the columns station, time_ms and potential_mv"
  no_samples      | "there are no samples"
  blank_station   | "the station is blank"
  bad_time        | "time_ms isn't a number, or is too large"
  bad_potential   | "potential_mv isn't a number, or is too large"
  time_not_rising | "the time isn't later than this station's last one"
}

pub data InvalidLog { line: Int, problem: Problem }

type Number = Decimal(3)

// Rounds to three places, since a logger that prints floats may write 0.30000000000000004.
fn parse_number(cell: Str) -> Number? {
  text = cell.trim()
  Number.read(text) else Number.from_float(try text.to_float(), :half_even)
}

fn parse_time(milliseconds: Str) -> Duration? {
  Duration.checked_from_micros((try parse_number(milliseconds)).units)
}

fn parse_potential(millivolts: Str) -> Millivolts? {
  Millivolts.units((try parse_number(millivolts)).units)
}

fn invalid(rows: csv.Reader, problem: Problem) -> InvalidLog {
  InvalidLog { line: rows.line, problem }
}

fn find_column(rows: csv.Reader, name: Str) -> Size {
  rows.names.find_where(column => column == name) else fail invalid(rows, :missing_column)
}

// Returns each station's samples, with the stations in the order they first appear.
pub fn parse(text: Str) -> Map<Text, List<Sample>> {
  claim if succeeds {
    every _, samples in result { times_rise(samples) }
  }

  // No row is passed over: the log is read to its end, and each row adds one sample. The two
  // other calls read the header and find the end.
  claim if succeeds {
    csv.Reader.next never failed
      and last csv.Reader.next returned false
      and result.values().sum(samples => samples.size) == csv.Reader.next.calls.size - 2
  }

  var rows = csv.named_reader(text, ',')
  rows.rename_columns(name => name.trim().lower_ascii())
  station_column = find_column(rows, "station")
  time_column = find_column(rows, "time_ms")
  potential_column = find_column(rows, "potential_mv")

  var stations = Map<Text, List<Sample>>()
  while rows.next() {
    invariant stations.values().sum(samples => samples.size) == csv.Reader.next.calls.size - 1

    name = unicode.trim(rows.row[station_column])
    if name.is_empty() { fail invalid(rows, :blank_station) }
    time = parse_time(rows.row[time_column]) else fail invalid(rows, :bad_time)
    potential = parse_potential(rows.row[potential_column]) else fail invalid(rows, :bad_potential)

    edit samples = stations.get_or_insert(name, [])
    if samples.last() is some(last) and time <= last.time { fail invalid(rows, :time_not_rising) }
    samples.push(Sample { time, potential })
  }

  if stations.is_empty() { fail invalid(rows, :no_samples) }
  stations
}
