// wavesplit --spike-window TIME [--off-delay TIME] [FILE]
//
// Reads a survey's log, and prints its cycles, the rejected ones, and each station's averages.
import cli
import csv
import io
import system
import ./measurements { Timing }
import ./report
import ./station { Station }
import ./survey_log

type Delay = Duration where it >= 0s, "can't be negative"

// Splits logged waveforms into on and instant-off potentials, and averages them for each station.
data Options {
  file: cli.File?,           // CSV with the columns station, time_ms and potential_mv
  spike_window: Delay,       // reject a reading this soon after its edge, such as 200ms
  off_delay: Delay = 400ms,  // aim to take each off reading this long after its edge
}

Options is cli.Cli {
  file as "FILE", spike_window as "--spike-window TIME", off_delay as "--off-delay TIME"
}

type Failure { exit_code: u8, message: Text }

fn invalid_log(line: Int, message: Str) -> Failure {
  Failure { exit_code: 1, message: "line {line}: {message}" }
}

// Reads standard input if there's no file.
fn read_stations(file: cli.File?, timing: Timing) -> List<Station> {
  bytes = io.reader_or_stdin(file?.path()).read_all() catch e {
    fail Failure { exit_code: 2, message: "{e}" }
  }

  text = bytes.utf8() else fail Failure { exit_code: 1, message: "the log isn't UTF-8 text" }
  logs = survey_log.parse(text) catch e {
    fail match e {
      csv.ParseError(error) => invalid_log(error.line, "{error.kind.message()}")
      survey_log.InvalidLog(error) => invalid_log(error.line, error.problem.message)
    }
  }

  logs.map((name, samples) => Station(name, samples, timing))
}

fn run(options: Options) {
  timing = Timing { spike_window: options.spike_window, off_delay: options.off_delay }
  stations = read_stations(options.file, timing)
  io.with_stdout(print => print(report.format(stations, timing.spike_window))) catch e {
    fail Failure { exit_code: 3, message: "the report is incomplete: {e}" }
  }

  if timing.off_delay <= timing.spike_window {
    io.print_error(
      "wavesplit: the off delay of {timing.off_delay} is inside the spike window; raise --off-delay"
    )
  }
}

fn main() -> u8 {
  options = cli.read<Options>("wavesplit") catch e { return cli.report(e) }
  run(options) catch failure {
    return io.report(failure.exit_code, "wavesplit: {system.unquoted_line(failure.message)}")
  }

  0
}
