import ./samples { Millivolts }
import ./splitter { Splitter, find_cycles }
import ./made_up/waves { decaying, interrupted, sampled }

const right = Cycle { start: 0, on: 224, off_edge: 300, off: 320, next_edge: 330 }

// The levels move by `pace` microvolts a sample, so 300 is the limit of a tenth of the step a
// second.
fn two_cycles(spike: Int, pace: Int) -> List<Sample> {
  still = sampled(interrupted([300, 30, 300, 30, 50], spike: decaying(spike)))
  List.filled_by(still.size, i => Sample {
    ..still[i],
    potential: still[i].potential + Millivolts.units(pace * i),
  })
}

test "an off reading from the next on period is refused, though a later edge follows it" {
  record = two_cycles(spike: each(0, 400, 3000), pace: each(0, 300, -300))
  expect is_borne_out(record, right)
  expect not is_borne_out(record, Cycle { ..right, off: each(330, 340, 480, 640), next_edge: 660 })
}

test "an edge where nothing switched is refused" {
  record = two_cycles(spike: 0, pace: 0)
  expect not is_borne_out(
    record,
    each(
      Cycle { ..right, off_edge: 299 },
      Cycle { ..right, off_edge: 230, off: 270 },
      Cycle { ..right, next_edge: 329 },
      Cycle { ..right, next_edge: 400 },
      Cycle { start: 300, on: 320, off_edge: 330, off: 370, next_edge: 630 },
    ),
  )
}

test "an on reading from the off period before is refused" {
  second = Cycle { start: 330, on: 554, off_edge: 630, off: 650, next_edge: 660 }
  record = two_cycles(spike: 0, pace: 0)
  expect is_borne_out(record, second)
  expect not is_borne_out(record, Cycle { ..second, start: 310, on: 320 })
}

test "a late off reading stands, though wander has taken it below where the on level was" {
  still = sampled(interrupted([300, 2000, 300]))
  record = List.filled_by(still.size, i => Sample {
    ..still[i],
    potential: still[i].potential - Millivolts.units(300 * i),
  })

  expect record[1700].potential < record[299].potential
  expect find_cycles(record, 14s)
    == [Cycle { start: 0, on: 224, off_edge: 300, off: 1700, next_edge: 2300 }]
}

test "a refused answer is no cycle, and the search goes on after it" {
  record = sampled(interrupted([300, 30, 300, 30, 300, 30, 50]))
  Splitter.next_cycle.answer_next(Cycle { ..right, off: 340, next_edge: 660 })
  expect find_cycles(record, 400ms).map(cycle => cycle.off_edge) == [960]
}
