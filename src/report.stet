// Lays out the report as plain text.

import unicode
import ./station { Station }

type Milliseconds = Decimal(3)

fn milliseconds(time: Duration) -> Text {
  Milliseconds.units(time.micros()).text().without_trailing_zeros()
}

fn section(title: Str, rows: [List<Text>], alignments: [unicode.Align]) -> Text {
  body = if rows.size == 1 { "none\n" } else { unicode.format_table(rows, alignments) }
  "{title}\n{body}"
}

fn cycle_section(stations: [Station]) -> Text {
  var rows: List<List<Text>> = [
    ["station", "cycle", "off edge ms", "on mV", "off mV", "off delay ms", "result"],
  ]
  for station in stations {
    for i, cycle in station.cycles {
      rows.push([
        station.name,
        "{i + 1}",
        milliseconds(cycle.off_edge_time),
        "{cycle.on.potential}",
        "{cycle.off.potential}",
        milliseconds(cycle.off.delay),
        if cycle.is_accepted() { "accepted" } else { "rejected" },
      ])
    }
  }

  section("Cycles", rows, [:left, :right, :right, :right, :right, :right])
}

fn rejected_section(stations: [Station]) -> Text {
  var rows: List<List<Text>> = [["station", "cycle", "off edge ms", "reason"]]
  for station in stations {
    for i, cycle in station.cycles {
      reason = match cycle.verdict {
        :accepted => continue
        :off_in_spike => "off sample {milliseconds(cycle.off.delay)} ms after its edge"
        :on_in_spike => "on sample {milliseconds(cycle.on.delay)} ms into its period"
      }

      rows.push([station.name, "{i + 1}", milliseconds(cycle.off_edge_time), reason])
    }
  }

  section("Rejected cycles", rows, [:left, :right, :right])
}

fn station_section(stations: [Station]) -> Text {
  var rows: List<List<Text>> = [
    ["station", "records", "in cycles", "accepted", "rejected", "mean on mV", "mean off mV"],
  ]
  for station in stations {
    summary = station.summary
    rows.push([
      station.name,
      "{station.record_count}",
      "{station.percent_in_cycles()}%",
      "{summary.accepted}",
      "{summary.rejected}",
      summary.averages.map(mean => "{mean.on}") else "n/a",
      summary.averages.map(mean => "{mean.off}") else "n/a",
    ])
  }

  section("Stations", rows, [:left, :right, :right, :right, :right, :right, :right])
}

fn totals(stations: [Station], spike_window: Duration) -> Text {
  accepted = stations.sum(station => station.summary.accepted)
  rejected = stations.sum(station => station.summary.rejected)
  "{accepted} accepted, {rejected} rejected, with a spike window of {milliseconds(spike_window)} ms\n"
}

pub fn format(stations: [Station], spike_window: Duration) -> Text {
  [
    cycle_section(stations),
    rejected_section(stations),
    station_section(stations),
    totals(stations, spike_window),
  ].join("\n")
}
