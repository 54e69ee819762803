import ./measurements { Measurement }
import ./made_up/waves { interrupted, sampled }
import ./survey_settings { Settings }

test "the number follows the last colon, and the name is trimmed as the log's is" {
  value = "\u{a0}KP 12:400 :02"
  expect parse(value) == Request { value, station: "KP 12:400", number: 2 }
}

test "a value needs a colon, a name and a whole number from 1 up" {
  expect parse(each("", "TS-1")) fails BadKeep { problem: :no_colon, .. }
  expect parse(each(":1", " \u{a0}:1")) fails BadKeep { problem: :blank_name, .. }

  number = each("", "0", "-1", "+1", " 1", "1.0", "two", "1:", "9223372036854775808")
  expect parse("TS-1:{number}") fails BadKeep { problem: :bad_number, .. }
}

// The lengths of a cycle's periods, in samples.
table Shape    | on: Int | off: Int {
  sound        | 300     | 100
  long_off     | 300     | 150
  on_in_spike  | 10      | 100
  off_in_spike | 300     | 9
}

// Each cycle, and whether it's chosen to be kept.
type Choices = List<(Shape, Bool)> where it.size <= 5

test "just the named cycles change, unless one has its off reading in the spike" (
  choices: Choices,
) {
  samples = sampled(interrupted(choices.flat_map(((shape, _)) => [shape.on, shape.off]) + [50]))
  settings = Settings { spike_window: 200ms, off_delay: 400ms, off_period: 1s }
  stations = ["a", "A"].map(name => Station(name, samples, settings))

  var requests = List<Request>()
  for i, (_, is_chosen) in choices {
    if is_chosen { requests.push(parse("A:{i + 1}")) }
  }

  if each(false, true) { requests.append(requests.reversed()) }
  if choices.has((:off_in_spike, true)) {
    expect apply(stations, requests) fails BadKeep { problem: :off_in_spike, .. }
    return
  }

  [other, named] = apply(stations, requests) else panic("there are two stations")
  expect other == stations[0] and named.cycles.size == choices.size
  expect named.summary.accepted
    == choices.count(((shape, is_chosen)) => is_chosen or shape is :sound)
  for i, (shape, is_chosen) in choices {
    judged = stations[1].cycles[i]
    is_kept = is_chosen and shape is not :sound
    expect named.cycles[i]
      == if is_kept { Measurement { ..judged, verdict: :kept } } else { judged }
  }
}
