// Lays out the report as plain text.

import unicode
import ./mains { Mains }
import ./measurements { Measurement }
import ./station { Station }
import ./summary { ac_voltage }

type Milliseconds = Decimal(3)
type Row = List<Text>

// The first row has the columns' names.
data Section { title: Text, rows: List<Row>, alignments: List<unicode.Align> }

fn milliseconds(time: Duration) -> Text {
  Milliseconds.units(time.micros()).text().without_trailing_zeros()
}

fn Section.format(self) -> Text {
  claim if @rows.size > 1 {
    result == "{@title}\n{unicode.format_table(@rows, @alignments)}"
  }

  body = if @rows.size == 1 { "none\n" } else { unicode.format_table(@rows, @alignments) }
  "{@title}\n{body}"
}

spec fn shows_cycle(row: [Text], name: Str, index: Int, cycle: Measurement) -> Bool {
  row.size == 7
    and row[0] == name
    and row[1] == "{index + 1}"
    and row[2] == milliseconds(cycle.off_edge_time)
    and row[3] == "{cycle.on.potential}"
    and row[4] == "{cycle.off.potential}"
    and row[5] == milliseconds(cycle.off.delay)
    and row[6] == match cycle.verdict {
      :accepted => "accepted"
      :kept => "kept"
      else => "rejected"
    }
}

fn cycle_rows(station: Station) -> List<Row> {
  // Each cycle has one row, and as many say "accepted" or "kept" as the station counts.
  claim result.size == station.cycles.size
  claim every i, cycle in station.cycles { shows_cycle(result[i], station.name, i, cycle) }
  claim result.count(row => row.last() == "accepted" or row.last() == "kept")
    == station.summary.accepted

  var rows = List<Row>()
  for i, cycle in station.cycles {
    rows.push([
      station.name,
      "{i + 1}",
      milliseconds(cycle.off_edge_time),
      "{cycle.on.potential}",
      "{cycle.off.potential}",
      milliseconds(cycle.off.delay),
      match cycle.verdict {
        :accepted => "accepted"
        :kept => "kept"
        else => "rejected"
      },
    ])
  }

  rows
}

spec fn shows_rejection(row: [Text], name: Str, index: Int, cycle: Measurement) -> Bool {
  row.size == 4
    and row[0] == name
    and row[1] == "{index + 1}"
    and row[2] == milliseconds(cycle.off_edge_time)
    and match cycle.verdict {
      :accepted | :kept => false
      :off_in_spike => row[3] == "off sample {milliseconds(cycle.off.delay)} ms after its edge"
      :on_in_spike => row[3] == "on sample {milliseconds(cycle.on.delay)} ms into its period"
      :gap_at_reading | :gap_beside_edge => row[3] == "samples too far apart"
      :period_too_short => row[3] == "period too short"
      :wrong_off_period(length) => row[3] == "off period of {milliseconds(length)} ms"
      :step_too_small => row[3] == "step too small"
      :off_wild => row[3] == "off sample is wild"
      :on_wild => row[3] == "on sample is wild"
    }
}

spec fn count_rejected(cycles: [Measurement]) -> Int {
  cycles.count(cycle => cycle.verdict is not :accepted | :kept)
}

spec fn lists_rejected(rows: [Row], name: Str, cycles: [Measurement]) -> Bool {
  every i, cycle in cycles {
    at = count_rejected(cycles[..i])
    cycle.verdict is :accepted | :kept
      or (0 <= at < rows.size and shows_rejection(rows[at], name, i, cycle))
  }
}

fn rejected_rows(station: Station) -> List<Row> {
  // Each rejected cycle has one row, in order, with its own number and reason. No other has.
  claim result.size == station.summary.rejected
  claim lists_rejected(result, station.name, station.cycles)

  var rows = List<Row>()
  for i, cycle in station.cycles {
    invariant rows.size == count_rejected(station.cycles[..i])

    reason = match cycle.verdict {
      :accepted | :kept => continue
      :off_in_spike => "off sample {milliseconds(cycle.off.delay)} ms after its edge"
      :on_in_spike => "on sample {milliseconds(cycle.on.delay)} ms into its period"
      :gap_at_reading | :gap_beside_edge => "samples too far apart"
      :period_too_short => "period too short"
      :wrong_off_period(length) => "off period of {milliseconds(length)} ms"
      :step_too_small => "step too small"
      :off_wild => "off sample is wild"
      :on_wild => "on sample is wild"
    }

    rows.push([station.name, "{i + 1}", milliseconds(cycle.off_edge_time), reason])
  }

  rows
}

fn station_row(station: Station, shows_ac: Bool) -> Row {
  claim result.size == (if shows_ac { 8 } else { 7 })
    and result[0] == station.name
    and result[1] == "{station.record_count}"
    and result[2] == "{station.percent_in_cycles()}%"
    and result[3] == "{station.summary.accepted}"
    and result[4] == "{station.summary.rejected}"
  claim match station.summary.averages {
    some(mean) => result[5] == "{mean.on}" and result[6] == "{mean.off}"
    none => result[5] == "n/a" and result[6] == "n/a"
  }

  claim if shows_ac {
    match ac_voltage(station.cycles) {
      some(ac) => result[7] == "{ac}"
      none => result[7] == "n/a"
    }
  }

  summary = station.summary
  var row: Row = [
    station.name,
    "{station.record_count}",
    "{station.percent_in_cycles()}%",
    "{summary.accepted}",
    "{summary.rejected}",
    summary.averages.map(mean => "{mean.on}") else "n/a",
    summary.averages.map(mean => "{mean.off}") else "n/a",
  ]

  if shows_ac {
    row.push(ac_voltage(station.cycles).map(ac => "{ac}") else "n/a")
  }

  row
}

fn cycle_section(stations: [Station]) -> Section {
  claim result.rows.size > 0
    and result.rows[1..] == stations.flat_map(station => cycle_rows(station))

  names: Row = ["station", "cycle", "off edge ms", "on mV", "off mV", "off delay ms", "result"]
  Section {
    title: "Cycles",
    rows: [names] + stations.flat_map(station => cycle_rows(station)),
    alignments: [:left, :right, :right, :right, :right, :right],
  }
}

fn rejected_section(stations: [Station]) -> Section {
  claim result.rows.size > 0
    and result.rows[1..] == stations.flat_map(station => rejected_rows(station))

  names: Row = ["station", "cycle", "off edge ms", "reason"]
  Section {
    title: "Rejected cycles",
    rows: [names] + stations.flat_map(station => rejected_rows(station)),
    alignments: [:left, :right, :right],
  }
}

fn station_section(stations: [Station], shows_ac: Bool) -> Section {
  claim result.rows.size > 0
    and result.rows[1..] == stations.map(station => station_row(station, shows_ac))

  var names: Row = [
    "station", "records", "in cycles", "accepted", "rejected", "mean on mV", "mean off mV",
  ]
  if shows_ac { names.push("ac mV") }

  Section {
    title: "Stations",
    rows: [names] + stations.map(station => station_row(station, shows_ac)),
    alignments: [:left, :right, :right, :right, :right, :right, :right, :right],
  }
}

fn describe_survey(spike_window: Duration, mains: Mains?) -> Text {
  spec window = milliseconds(spike_window)
  claim match mains {
    some(hertz) => result == "a spike window of {window} ms and {hertz} Hz mains"
    none => result == "a spike window of {window} ms"
  }

  ending = mains.map(hertz => " and {hertz} Hz mains") else ""
  "a spike window of {milliseconds(spike_window)} ms{ending}"
}

fn totals(stations: [Station], spike_window: Duration, mains: Mains?) -> Text {
  spec all_accepted =
    stations.sum(station => station.cycles.count(cycle => cycle.verdict is :accepted | :kept))
  spec all_rejected = stations.sum(station => count_rejected(station.cycles))
  claim result
    == "{all_accepted} accepted, {all_rejected} rejected, with {describe_survey(spike_window, mains)}\n"

  accepted = stations.sum(station => station.summary.accepted)
  rejected = stations.sum(station => station.summary.rejected)
  prove accepted == all_accepted and rejected == all_rejected
  "{accepted} accepted, {rejected} rejected, with {describe_survey(spike_window, mains)}\n"
}

pub fn format(stations: [Station], spike_window: Duration, mains: Mains?) -> Text {
  claim result
    == cycle_section(stations).format()
      + "\n"
      + rejected_section(stations).format()
      + "\n"
      + station_section(stations, mains is not none).format()
      + "\n"
      + totals(stations, spike_window, mains)

  [
    cycle_section(stations).format(),
    rejected_section(stations).format(),
    station_section(stations, mains is not none).format(),
    totals(stations, spike_window, mains),
  ].join("\n")
}
