import ./samples { Millivolts }
import ./summary { Averages }
import ./made_up/waves { decaying, held, interrupted, sampled, steady_periods }
import ./survey_settings { Settings }

const settings = Settings { spike_window: 200ms, off_delay: 400ms }

fn record_sizes(milliseconds: [Int]) -> List<Int> {
  samples = milliseconds.map(time => Sample { time: time * 1ms, potential: 0 })
  split_at_pauses(samples).map(record => Int(record.size))
}

test "a pause begins a new record" {
  expect record_sizes([]) == [] and record_sizes([0]) == [1]
  expect record_sizes([0, 100, 200, 451, 551]) == [3, 2]
  expect record_sizes([0, 100, 200, 450, 550]) == [5]
  expect record_sizes([0, 5000, 5010, 5020, 9000]) == [1, 3, 1]
  expect record_sizes([0, 10, 5000, 9000, 9010]) == [2, 1, 2]
}

test "a dropped sample, an uneven clock or a slower second visit makes no extra record" {
  expect record_sizes([0, 100, 200, 400, 500]) == [5]
  expect record_sizes([0, 1, 2, 52, 53, 54]) == [6]
  expect record_sizes([0, 10, 20, 30, 9000, 9200, 9400]) == [4, 3]
}

test "every sample is in one record" (gaps: List<u8>) {
  var samples = List<Sample>(), time = 0ms
  for gap in gaps {
    time += (Int(gap) + 1) * 1ms
    samples.push(Sample { time, potential: 0 })
  }

  expect split_at_pauses(samples).flat_map(record => copy record) == samples
}

test "a pause doesn't make a later edge's spike look like a settled reading" {
  // The log stops 100 ms after the edge at 7 s, and goes on 10 ms after the one at 11 s.
  whole = sampled(interrupted([300, 100, 300, 100, 300, 100, 300, 100, 50], spike: decaying(400)))
  station = Station("TS-1", whole[..710] + whole[1101..], settings)
  expect station.record_count == 2
  expect station.cycles.map(cycle => cycle.off_edge_time) == [3s, 15s]
  expect station.summary
    == Summary { accepted: 2, rejected: 0, averages: Averages { on: -1200, off: -900 } }
}

test "a stretch that couldn't be split shows in the share of the log that's in cycles" {
  clear = interrupted(steady_periods(7))
  station = Station("TS-1", sampled(clear + held([(-1000, 3900)])), settings)
  expect station.cycles.size == 7 and station.percent_in_cycles() == 40
}

test "cycles that are lost to fast wander show in the share that's in cycles" {
  // Both levels fall by twice the step each second, from 13 s to 27 s.
  level = interrupted(steady_periods(10))
  falling = List.filled_by(level.size, i => level[i] - Millivolts(6 * (i - 1300).clamp(0, 1400)))
  station = Station("TS-1", sampled(falling), settings)
  expect station.cycles.all(cycle => cycle.off_edge_time.ms() % 4000 == 3000)
  expect station.cycles.all(cycle => not (13s < cycle.off_edge_time < 27s))
  expect station.percent_in_cycles() <= 100 * 400 * station.cycles.size / 4300
}

type Period = Int where 6 <= it <= 80
type Window = Int where 0 <= it <= 450

// The model works from the interrupter's schedule, and never looks at the waveform.
test "a station matches a model of its interrupter" (
  schedule: List<(Period, Period)>,
  window: Window,
) {
  var millivolts = List<Millivolts>(), kept = List<Int>()
  for i, (on, off) in schedule {
    level = i % 7  // Cycles differ, so that averaging the wrong ones would show.
    millivolts.append(
      interrupted([on, off], Millivolts(-1200 - level), Millivolts(-900 + 2 * level))
    )

    on_delay = (on - 1) * 3 / 4 * 10
    off_delay = min(400, (off - 1) * 3 / 4 * 10)
    if on_delay > window and off_delay > window { kept.push(level) }
  }

  samples = sampled(millivolts + held([(-1200, 6)]))
  found = Station("TS-1", samples, Settings { ..settings, spike_window: window * 1ms }).summary

  expect found.accepted == kept.size and found.rejected == schedule.size - kept.size
  expect (found.averages is none) == kept.is_empty()
  if found.averages is some(averages) {
    mean_level = F64(kept.sum()) / F64(kept.size)
    expect (F64(averages.on) - (-1200.0 - mean_level)).abs() < 0.000501
    expect (F64(averages.off) - (-900.0 + 2.0 * mean_level)).abs() < 0.000501
  }
}

test "a sample that's a fifth of a gap late, or a dropped one on a real clock, is no pause" {
  expect record_sizes([0, 120, 180, 320, 400, 500]) == [6]
  expect record_sizes([0, 101, 200, 401, 500, 600]) == [6]
}

test "a kept cycle is averaged once, but an off reading in the spike never is" {
  samples = sampled(interrupted([300, 100, 300, 9, 300, 200, 300, 200, 50], spike: decaying(400)))
  station =
    Station("TS-1", samples, Settings { ..settings, off_period: 1s }).with_kept([3, 1, 2, 3])
  expect station.cycles.map(cycle => cycle.verdict)
    == [:accepted, :off_in_spike, :kept, :wrong_off_period(2s)]
  expect station.summary
    == Summary { accepted: 2, rejected: 2, averages: Averages { on: -1200, off: -900 } }
}
