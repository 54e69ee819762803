// Tries logs whose two levels move together. What's right comes from the interrupter's schedule.
import server/scenarios
import ../made_up/faults { Leg, Legs, with_wander }
import ../made_up/flawed_logs { Flaw, FlawedLog, FlawedRig }
import ../made_up/rigs { Rig }
import ../made_up/waves { held, interrupted, listed, sampled, seven_cycles, steady_periods }
import ../main { expect_report, log_rows }
import ../samples { Millivolts, Sample }
import ../splitter { find_cycles, off_edges, switches_of }

// ---- Cycles under wander

test "levels that drift by more than the step are followed" {
  millivolts = interrupted(steady_periods(100))
  direction = each(1, -1)
  drifting = List.filled_by(millivolts.size, i => millivolts[i] + Millivolts(direction * i / 50))
  expect off_edges(drifting) == List.filled_by(100, i => 300 + 400 * i)
}

test "wander within the limit changes no cycle, no edge and no choice of sample" (
  log: FlawedLog,
  legs: Legs,
) {
  millivolts = log.millivolts()
  still = find_cycles(with_wander(millivolts, log.rig.gap, legs, speed: 0), 400ms)
  expect switches_of(still) == log.switches()
  expect find_cycles(with_wander(millivolts, log.rig.gap, legs), 400ms) == still
}

test "a step has to be 5 mV under wander too" {
  (step, direction) = (each(4, 5), each(1, -1))
  record = sampled(interrupted(steady_periods(10), on: 0, off: Millivolts(step)))
  wandering = record.map(sample => Sample {
    ..sample,
    potential: sample.potential + Millivolts.units(direction * step * sample.time.ms() / 10),
  })

  expect find_cycles(wandering, 400ms).size == (step - 4) * 10
}

test "the on level, before and after some wander, isn't taken for both levels" {
  log = FlawedLog { rig: :common, flaw: :spike, starts_off: false, cycle_count: 1, seed: 0 }
  legs = [0, -7, -9].map(percent => Leg { percent, seconds: 2 })
  record = with_wander(log.millivolts(), 100ms, legs)
  expect switches_of(find_cycles(record, 400ms)) == log.switches()
}

test "a burst of faster wander may cost cycles, but is no edge and hides none" {
  log = FlawedLog {
    rig: each(Rig.common, Rig.dense, Rig.resting),
    flaw: each(Flaw.clean, Flaw.spike),
    starts_off: false,
    cycle_count: 12,
    seed: 0,
  }

  (percent, calm) = (each(10, -10), each(17, 18, 19, 20))
  legs = [
    Leg { percent: 0, seconds: calm },
    Leg { percent, seconds: 4 },
    Leg { percent: -percent, seconds: 4 },
    Leg { percent: 0, seconds: 30 },
  ]

  record = with_wander(log.millivolts(), log.rig.gap, legs, speed: each(3, 5))
  found = switches_of(find_cycles(record, 400ms))
  expect found.all(edges => log.switches().has(edges))

  // The cycles of the first and last 12 s are well clear of the burst.
  expect found.first_items(3) == log.switches().first_items(3)
  expect found.last_items(3) == log.switches().last_items(3)
}

test "noise under wander that's too fast to follow doesn't move an edge" {
  log = FlawedLog { rig: :dense, flaw: :noise, starts_off: true, cycle_count: 7, seed: 0 }
  record = with_wander(log.millivolts(), 10ms, [Leg { percent: 7, seconds: 2 }], speed: 5)
  expect switches_of(find_cycles(record, 400ms)).all(edges => log.switches().has(edges))
}

// ---- Wander is no switch

type Speed = Int where 1 <= it <= 5

test "wander alone makes no cycle, however fast" (rig: FlawedRig, legs: Legs, speed: Speed) {
  millivolts = held([(-900, 70_000 / rig.gap.ms())])
  expect find_cycles(with_wander(millivolts, rig.gap, legs, speed), 400ms) == []
}

test "a slope isn't a switch, though only its end is in the part that has levels" {
  legs = [(0, 14), (4, 2), (0, 30), (0, 23), (-4, 2)].map(((percent, seconds)) => Leg {
    percent,
    seconds,
  })

  expect find_cycles(with_wander(held([(-900, 700)]), 100ms, legs), 400ms) == []
}

test "a quick sawtooth in a slow log isn't a switch" {
  legs = [9, -7, 2].map(percent => Leg { percent, seconds: 2 })
  expect find_cycles(with_wander(held([(-900, 280)]), 250ms, legs, speed: 2), 400ms) == []
}

test "a swell isn't a switch at four samples a second or more" {
  gap = each(100ms, 200ms, 250ms)
  (rise, fall, seconds) = (each(1..=10), each(1..=10), each(2..=5))
  legs = [
    Leg { percent: rise, seconds },
    Leg { percent: -fall, seconds },
    Leg { percent: 0, seconds: 30 },
  ]

  expect find_cycles(with_wander(held([(-900, 70_000 / gap.ms())]), gap, legs, speed: 3), 400ms)
    == []
}

// ---- Through the command

// Moves the levels by 1 mV a sample, until they're out by `height` at sample `peak`, and then back.
fn with_swell(millivolts: [Millivolts], peak: Int, height: Int) -> List<Millivolts> {
  List.filled_by(
    millivolts.size,
    i => millivolts[i] + Millivolts(height.sign() * max(0, height.abs() - (i - peak).abs())),
  )
}

test "an on level that wanders up isn't a switch-off" with scenarios {
  millivolts = with_swell(interrupted(seven_cycles, on: -1000), peak: 180, height: 60)
  expect_report(
    log_rows("TS-1", sampled(millivolts, 100ms)),
    "--spike-window 200ms",
    """
      Cycles
      station  cycle  off edge ms      on mV    off mV  off delay ms  result
      TS-1         1         3000  -1000.000  -900.000           400  accepted
      TS-1         2         7000  -1000.000  -900.000           400  accepted
      TS-1         3        11000  -1000.000  -900.000           400  accepted
      TS-1         4        15000   -979.000  -866.000           400  accepted
      TS-1         5        19000   -941.000  -854.000           400  accepted
      TS-1         6        23000   -981.000  -894.000           400  accepted
      TS-1         7        27000  -1000.000  -900.000           400  accepted

      Rejected cycles
      none

      Stations
      station  records  in cycles  accepted  rejected  mean on mV  mean off mV
      TS-1           1        96%         7         0    -985.857     -887.714

      7 accepted, 0 rejected, with a spike window of 200 ms

      """,
  )
}

test "an off level that wanders down doesn't hide its cycle" with scenarios {
  millivolts = with_swell(interrupted(seven_cycles, on: -1000), peak: 195, height: -65)
  expect_report(
    log_rows("TS-2", sampled(millivolts, 100ms)),
    "--spike-window 200ms",
    """
      Cycles
      station  cycle  off edge ms      on mV    off mV  off delay ms  result
      TS-2         1         3000  -1000.000  -900.000           400  accepted
      TS-2         2         7000  -1000.000  -900.000           400  accepted
      TS-2         3        11000  -1000.000  -900.000           400  accepted
      TS-2         4        15000  -1011.000  -924.000           400  accepted
      TS-2         5        19000  -1051.000  -964.000           400  accepted
      TS-2         6        23000  -1039.000  -926.000           400  accepted
      TS-2         7        27000  -1000.000  -900.000           400  accepted

      Rejected cycles
      none

      Stations
      station  records  in cycles  accepted  rejected  mean on mV  mean off mV
      TS-2           1        96%         7         0   -1014.429     -916.286

      7 accepted, 0 rejected, with a spike window of 200 ms

      """,
  )
}

test "wander doesn't get a cycle past the spike window" with scenarios {
  periods = [30, 10, 30, 10, 30, 10, 30, 10, 30, 3, 30, 10, 30, 10, 17]
  millivolts =
    with_swell(interrupted(periods, on: -1000, spike: [120, 60, 20]), peak: 193, height: 60)
  expect_report(
    log_rows("TS-3", sampled(millivolts, 100ms)),
    "--spike-window 200ms",
    """
      Cycles
      station  cycle  off edge ms      on mV    off mV  off delay ms  result
      TS-3         1         3000  -1000.000  -900.000           400  accepted
      TS-3         2         7000  -1000.000  -900.000           400  accepted
      TS-3         3        11000  -1000.000  -900.000           400  accepted
      TS-3         4        15000   -992.000  -879.000           400  accepted
      TS-3         5        19000   -952.000  -782.000           100  rejected
      TS-3         6        22300   -961.000  -874.000           400  accepted
      TS-3         7        26300  -1000.000  -900.000           400  accepted

      Rejected cycles
      station  cycle  off edge ms  reason
      TS-3         5        19000  off sample 100 ms after its edge

      Stations
      station  records  in cycles  accepted  rejected  mean on mV  mean off mV
      TS-3           1        94%         6         1    -992.167     -892.167

      6 accepted, 1 rejected, with a spike window of 200 ms

      """,
  )
}

test "wander with no interrupter makes no cycle" with scenarios {
  millivolts = with_swell(held([(-900, 290)]), peak: 150, height: 70).map(mv => min(mv, -860))
  expect_report(
    log_rows("TS-4", sampled(millivolts, 100ms)),
    "--spike-window 200ms",
    """
      Cycles
      none

      Rejected cycles
      none

      Stations
      station  records  in cycles  accepted  rejected  mean on mV  mean off mV
      TS-4           1         0%         0         0         n/a          n/a

      0 accepted, 0 rejected, with a spike window of 200 ms

      """,
  )
}

// 12 s on and 3 s off, with a step of 250 mV, while both levels swing by 300 mV.
const swinging_log = """
  -1150.4 -1145.7 -1139.7 -1135.8 -1129.9 -1125.3 -1121 -1115.2 -1111.3 -1105.7 -1101.7 -1096.9
  -1091.6 -1086.2 -1083.1 -1078.5 -1073.3 -1068.4 -1065 -1061.2 -1056.1 -1054.1 -1048.7 -1046.1
  -1042.9 -1039.5 -1035.8 -1031.6 -1029.9 -1026.2 -1023.3 -1021.2 -1018.4 -1017 -1014.8 -1012.5
  -1009.7 -1008.4 -1007.1 -1005.2 -1004.2 -1003.4 -1001.5 -1000.9 -1001.3 -1000.2 -1000 -999.2
  -669.6 -750.8 -749.8 -752.1 -752.3 -752.5 -754.8 -755.4 -757.7 -758 -759.5 -761.8 -1093.2
  -1016.5 -1018.1 -1020.8 -1023.4 -1026.4 -1028.6 -1031.4 -1035.5 -1038.4 -1043.1 -1045.3 -1049.1
  -1052.2 -1056.4 -1061.5 -1065.3 -1069 -1074.5 -1078 -1083 -1087.6 -1092.3 -1095.6 -1101.5
  -1106.1 -1110.6 -1114.5 -1121 -1125.2 -1129.9 -1134.2 -1139.3 -1144.3 -1150.4 -1155.2 -1160.3
  -1164.2 -1169.1 -1175.6 -1180.5 -1185.3 -1190.2 -1194.5 -1199 -1204.4 -1209.6 -1213.3 -887.9
  -972 -975.5 -980.3 -984.9 -988.7 -992.6 -997.7 -999.8 -1003.7 -1007.1 -1010.7 -1344.8 -1267.9
  -1271.6 -1273.4 -1277.3 -1279.9 -1282.1 -1284.6 -1286.4 -1289 -1291 -1292.4 -1294.1 -1294.9
  -1296.9 -1296.2 -1297.7 -1299.4 -1299.7 -1300 -1300.2 -1300.8 -1299.2 -1298.7 -1299.3 -1298.7
  -1298.7 -1297.8 -1296.2 -1295.1 -1292.6 -1292.4 -1290.9 -1287.2 -1286 -1284.6 -1281.5 -1280
  -1276.4 -1272.7 -1270 -1267.3 -1265 -1261.5 -1258.5 -1253.7 -1250.6 -1246.3 -913.3 -989.5 -984.3
  -979.7 -975.7 -971.5 -967 -962.7 -959.1 -953.9 -949.5 -945.4 -1270.6 -1185.2 -1180.4 -1174.6
  -1169.1 -1165.1 -1159.1 -1154 -1149.1 -1145.3 -1140.5 -1135.5 -1130.6 -1125.6 -1119.9 -1114.4
  -1109.7 -1105.6 -1100.5 -1095.5 -1092.3 -1086.5 -1081.5 -1077.3 -1073.1 -1069.3 -1065.8 -1060.4
  -1057.4 -1052.6 -1048.4 -1045.9 -1042.4 -1037.9 -1035 -1032.9 -1030 -1027 -1022.8 -1020.3
  -1019.2 -1015.5 -1013 -1011.6 -1010.3 -1008.2 -1007.5 -1006.3 -673.1 -752.7 -752 -750.5 -750.9
  -749.6 -749.4 -750.6 -750.6 -750.7 -751.3 -751.2 -1082.6 -1003.2 -1004.8 -1004.5 -1007 -1008.4
  -1009.9 -1011.1 -1014.1 -1015.3 -1018.5 -1020.9 -1023.5 -1027.3 -1029.4 -1032.9 -1036.4 -1038.2
  -1042.8 -1045.8 -1048.9 -1053 -1057.4 -1061 -1065 -1068.7 -1074.3 -1077.8 -1082.9 -1087.3
  -1090.9 -1096.1 -1100.7 -1105 -1109.5 -1115.3 -1119.9 -1125 -1130 -1134.6 -1140.1 -1144.9 -1150
  -1154.1 -1159.6 -1164.3 -1169.1 -1175.4 -849.8 -933.9 -938.9 -945.2 -950 -954 -959.4 -963.7
  -968.5 -971.7 -975.9 -979.9 -1315.6 -1238.5 -1242.6 -1247.6 -1249.9 -1253.3 -1258.4 -1260.3
  -1264.8 -1267.7 -1269.8 -1273 -1277.1 -1279.2 -1281.5 -1284.2 -1286.7 -1288.5 -1289.5 -1292.7
  -1293.2 -1294.8 -1296.9 -1297.3 -1297.7 -1298.6 -1300.1 -1298.7 -1299.3 -1299.1 -1300.7 -1300.1
  -1300.2 -1298.1 -1298.4 -1297.7 -1296.1 -1293.8 -1292.6 -1292.2 -1290.7 -1287.3 -1285.9 -1283.5
  -1282.4 -1279.9 -1276.1 -1273.8 -941.6 -1016.8 -1014.3 -1010.6 -1008.7 -1003.6 -1001.5 -996.1
  -993.1 -989.3 -984.8 -979.9 -1306.9 -1222.8 -1217.6 -1213.7 -1209.3 -1204.6 -1200.1 -1195
  """

test "long cycles are found under wander that's larger than the step" with scenarios {
  millivolts = listed(swinging_log)
  expect_report(
    log_rows("TS-5", sampled(millivolts, 250ms)),
    "--spike-window 300ms",
    """
      Cycles
      station  cycle  off edge ms      on mV     off mV  off delay ms  result
      TS-5         1        12000  -1012.500   -749.800           500  accepted
      TS-5         2        27000  -1155.200   -975.500           500  accepted
      TS-5         3        42000  -1284.600   -984.300           500  accepted
      TS-5         4        57000  -1032.900   -752.000           500  accepted
      TS-5         5        72000  -1115.300   -938.900           500  accepted
      TS-5         6        87000  -1297.700  -1014.300           500  accepted

      Rejected cycles
      none

      Stations
      station  records  in cycles  accepted  rejected  mean on mV  mean off mV
      TS-5           1        97%         6         0   -1149.700     -902.467

      6 accepted, 0 rejected, with a spike window of 300 ms

      """,
  )
}
