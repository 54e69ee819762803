// Reads the values of --keep, and carries them out.

import unicode
import ./keep_rules { can_be_kept, follows_from, is_barred }
import ./station { Station }

// `value` is what the user typed.
pub data Request { value: Text, station: Text, number: Int }

pub table Problem | message: Str {
  no_colon        | "it needs a colon, as in TS-101:2"
  blank_name      | "the station is blank"
  bad_number      | "the cycle isn't a whole number from 1 up, or is too large"
  no_station      | "the log has no such station"
  no_cycle        | "the station has no such cycle"
  off_in_spike    | "its off sample is inside the spike window, so it can't enter an average"
  may_be_mixed    | "with --mains, a sample from the spike window or another period may be in its readings"
}

pub data BadKeep { value: Text, problem: Problem }

pub fn parse(value: Str) -> Request {
  (name, some(digits)) = value.cut_last(':') else fail BadKeep { value, problem: :no_colon }
  station = unicode.trim(name)
  if station.is_empty() { fail BadKeep { value, problem: :blank_name } }
  number = digits.parse_digits(10) else fail BadKeep { value, problem: :bad_number }
  if number == 0 { fail BadKeep { value, problem: :bad_number } }
  Request { value, station, number }
}

spec fn is_possible(stations: [Station], request: Request) -> Bool {
  stations.first_where(found => found.name == request.station) is some(station)
    and 1 <= request.number <= station.cycles.size
    and not is_barred(station.cycles[request.number - 1])
}

spec fn is_named(requests: [Request], name: Str, number: Int) -> Bool {
  any request in requests { request.station == name and request.number == number }
}

// Why a request can't be carried out, if it can't.
fn obstacle(stations: [Station], request: Request) -> Problem? {
  claim (result is none) == is_possible(stations, request)

  station = stations.first_where(found => found.name == request.station) else return :no_station
  if not (1 <= request.number <= station.cycles.size) { return :no_cycle }
  cycle = station.cycles[request.number - 1]
  if cycle.is_accepted() or can_be_kept(cycle) { return none }
  if cycle.verdict is :off_in_spike { :off_in_spike } else { :may_be_mixed }
}

fn numbers_at(name: Str, requests: [Request]) -> List<Int> {
  claim every number: Int { result.has(number) == is_named(requests, name, number) }

  requests.filter(request => request.station == name).map(request => request.number)
}

pub fn apply(take stations: List<Station>, requests: [Request]) -> List<Station> {
  claim succeeds == every request in requests { is_possible(old stations, request) }
  claim if requests.is_empty() { succeeds and result == old stations }

  // Just the named cycles change, and only from rejected to kept.
  claim if succeeds {
    result.size == (old stations).size and every at, station in old stations {
      result[at].has_same_log(station) and every i, cycle in station.cycles {
        follows_from(
          result[at].cycles[i],
          cycle,
          is_named(requests, station.name, i + 1) and not is_barred(cycle),
        )
      }
    }
  }

  if requests.is_empty() { return stations }
  for request in requests {
    if obstacle(stations, request) is some(problem) {
      fail BadKeep { value: request.value, problem }
    }
  }

  stations.map(station => station.with_kept(numbers_at(station.name, requests)))
}
