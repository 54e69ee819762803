// wavesplit --spike-window TIME [--off-delay TIME] [--off-period TIME] [--min-step MV]
//   [--mains HZ] [--keep STATION:CYCLE]... [FILE]
//
// Reads a survey's log, and prints its cycles, the rejected ones, and each station's averages.
import cli
import csv
import io
import system
import ./keep
import ./mains { Mains }
import ./report
import ./samples { Millivolts }
import ./station { Station }
import ./survey_log
import ./survey_settings { Settings }

// A log that can't be read in full gives no report.
claim before io.with_stdout(_) {
  read_stations returned _ and io.Reader.read_all never failed and survey_log.parse never failed
}

claim never uses Stdout except [io.with_stdout, cli.read, cli.report]

type Delay = Duration where it >= 0s, "can't be negative"
type OffPeriod = Duration where it > 0s, "has to be above zero"
type Step = Millivolts where it > 0, "has to be above zero"

// Splits logged waveforms into on and instant-off potentials, and averages them for each station.
data Options {
  file: cli.File?,           // CSV with the columns station, time_ms and potential_mv
  spike_window: Delay,       // reject a reading this soon after its edge, such as 200ms
  off_delay: Delay = 400ms,  // aim to take each off reading this long after its edge
  off_period: OffPeriod?,    // reject a cycle that isn't off for about this long, such as 1s
  min_step: Step?,           // reject a cycle whose step is under this many millivolts, such as 20
  mains: Mains?,             // take out hum at this frequency, which is 50 or 60
  keep: List<cli.AnyText>,   // overrule a cycle's rejection, such as TS-101:2
}

Options is cli.Cli {
  file as "FILE",
  spike_window as "--spike-window TIME",
  off_delay as "--off-delay TIME",
  off_period as "--off-period TIME",
  min_step as "--min-step MV",
  mains as "--mains HZ",
  keep as "--keep STATION:CYCLE"
}

type Failure { exit_code: u8, message: Text }

fn invalid_log(line: Int, message: Str) -> Failure {
  Failure { exit_code: 1, message: "line {line}: {message}" }
}

fn bad_keep(error: keep.BadKeep) -> Failure {
  Failure { exit_code: 2, message: "--keep \"{error.value}\": {error.problem.message}" }
}

// Whether every cycle with its off reading inside the window is rejected for that.
spec fn reject_spikes(stations: [Station], window: Duration) -> Bool {
  every station in stations {
    every cycle in station.cycles { cycle.off.delay > window or cycle.verdict is :off_in_spike }
  }
}

// Reads standard input if there's no file.
fn read_stations(file: cli.File?, settings: Settings) -> List<Station> {
  // The whole input is parsed, and each station in it is assessed once, from its own samples.
  claim before survey_log.parse(text) {
    last io.Reader.read_all returned bytes and text.bytes == bytes
  }

  claim before Station.new(name, samples, used) {
    used == settings
      and last survey_log.parse returned logs
      and logs.entry_list().get(Station.new.calls.size) is some(log)
      and log.key == name
      and log.value == samples
  }

  claim if succeeds {
    last survey_log.parse returned logs
      and result.size == logs.size
      and Station.new.calls.size == logs.size
      and every i, call in Station.new.calls { call.result == result[i] }
  }

  claim if succeeds { reject_spikes(result, settings.window()) }

  bytes = io.reader_or_stdin(file?.path()).read_all() catch e {
    fail Failure { exit_code: 2, message: "{e}" }
  }

  text = bytes.utf8() else fail Failure { exit_code: 1, message: "the log isn't UTF-8 text" }
  logs = survey_log.parse(text) catch e {
    fail match e {
      csv.ParseError(error) => invalid_log(error.line, "{error.kind.message()}")
      survey_log.InvalidLog(error) => invalid_log(error.line, error.problem.message)
    }
  }

  logs.map((name, samples) => Station(name, samples, settings))
}

fn run(options: Options) {
  claim before read_stations(_, settings) {
    settings.spike_window == options.spike_window
      and settings.off_delay == options.off_delay
      and settings.off_period == options.off_period
      and settings.min_step == options.min_step
      and settings.mains == options.mains
  }

  // Each --keep is applied to the stations as they were read.
  claim before keep.apply(judged, requests) {
    last read_stations returned stations
      and judged == stations
      and requests.size == options.keep.size
      and every i, value in options.keep { requests[i] == keep.parse(value.text()) }
  }

  // No --keep gets an off reading from the spike window into the report's averages.
  spec window = options.spike_window + (if options.mains is none { 0ms } else { 25ms })
  claim if succeeds {
    last keep.apply returned stations and reject_spikes(stations, window)
  }

  claim if succeeds {
    last keep.apply returned stations
      and io.printed() == report.format(stations, window, options.mains).bytes
  }

  settings = Settings {
    spike_window: options.spike_window,
    off_delay: options.off_delay,
    off_period: options.off_period,
    min_step: options.min_step,
    mains: options.mains,
  }

  requests = options.keep.map(value => keep.parse(value.text())) catch e { fail bad_keep(e) }
  judged = read_stations(options.file, settings)
  stations = keep.apply(judged, requests) catch e { fail bad_keep(e) }
  io.with_stdout(
    print => print(report.format(stations, settings.window(), settings.mains))
  ) catch e {
    fail Failure { exit_code: 3, message: "the report is incomplete: {e}" }
  }

  if settings.off_delay <= settings.window() {
    io.print_error(
      "wavesplit: the off delay of {settings.off_delay} is inside the spike window; raise --off-delay"
    )
  }
}

fn main() -> u8 {
  // Valid options are always run as they were given, and a failure shows in the exit code.
  claim cli.read<Options> failed _ or run called
  claim before run(used) {
    last cli.read<Options> returned given
      and used.spike_window == given.spike_window
      and used.off_delay == given.off_delay
      and used.off_period == given.off_period
      and used.min_step == given.min_step
      and used.mains == given.mains
      and used.keep == given.keep
  }

  claim if run failed _ { result != 0 }

  options = cli.read<Options>("wavesplit") catch e { return cli.report(e) }
  run(options) catch failure {
    return io.report(failure.exit_code, "wavesplit: {system.unquoted_line(failure.message)}")
  }

  0
}
