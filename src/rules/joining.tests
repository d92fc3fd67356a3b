// Where a bus that has turned back joins its next trip, whatever its driver keys on the way.
import ../fleet { Fleet }
import ../forecast { Forecast, live_minutes, rows_at, signs }
import ../positions { Report }
import ../town { TestTrip, at, one_block, report, street_and_loop, turning }
import ./drawn { Keyed }

test "a late bus that's 900 m short of where it joins isn't shown as there" {
  reports = [
    turning("e2", report("12", "08:20:00", "out", 2000)),
    report("12", "08:45:00", "back", 2900),
  ]
  expect signs(street_and_loop(), reports, "w2 w1") == ["R1 3 live", "R1 7 live"]
}

test "a bus is listed from where it really joins, if its turn changed after it first signed on" {
  plain = report("12", "08:04:00", "out", 1000)
  later = report("12", "08:06:00", "out", 1500)
  signing_on = report("12", "08:05:00", "back", 1250)

  called_off = [turning("e2", plain), signing_on, later, report("12", "08:16:00", "back", 4000)]
  expect signs(street_and_loop(), called_off, "w4 w3 w2")
    == ["R1 10 live", "R1 14 live", "R1 18 live"]

  turned = [plain, signing_on, turning("e2", later), report("12", "08:08:00", "back", 2000)]
  expect signs(street_and_loop(), turned, "w4 w3 w2 w1") == ["", "", "R1 26 live", "R1 30 live"]
}

test "a turn moves the start of only the next trip, even if the bus has no fix on that one" {
  reports = [
    turning("e2", report("12", "08:08:00", "out", 2000)),
    Report { ..report("12", "08:30:00", "back", 0), point: none },
    Report { ..report("12", "08:45:00", "again", 0), point: none },
  ]
  expect signs(one_block(), reports, "e0") == ["R1 7 timetable"]
}

test "last night's turn doesn't move where a bus starts in the morning" {
  schedule = town.schedule([
    TestTrip { id: "night", start: 22h, stops: "e0 e1 e2 e3 e4" },
    TestTrip { id: "morning", days: :saturday, stops: "e0 e1 e2 e3 e4" },
  ])
  var buses = Fleet()
  last_row = turning("e2", report("12", "22:08:00", "night", 2000))
  expect buses.update([last_row], schedule, last_row.at) == []

  // The file doesn't change until the bus comes from the depot.
  for (clock, east) in [("07:52:00", 1500), ("07:56:00", 0)] {
    row = Report { ..report("12", clock, "morning", east), at: at(clock) + 24h }
    expect buses.update([row], schedule, row.at) == []
  }

  now = at("07:56:00") + 24h
  rows = rows_at(Forecast(schedule, buses, now), "e0", now)
  expect rows.map(row => (Int(row.minutes), row.basis.name)) == [(4, "live")]
}

test "a bus that goes on to drive another trip no longer joins at its turn" {
  reports = [
    turning("e2", report("12", "08:08:00", "out", 2000)),
    report("12", "08:18:00", "follower", 2000),
    report("12", "08:22:00", "follower", 3100),
    report("12", "08:24:00", "back", 3600),
    report("12", "08:26:00", "back", 4000),
  ]
  expect signs(town.schedule(), reports, "w4") == ["R1 0 live"]
}

test "a bus that has turned back keeps its starting stop if it names a later trip by mistake" {
  reports = [
    turning("e2", report("12", "08:06:00", "out", 1500)),
    report("12", "08:07:00", "back", 1700),
    report("12", "08:07:30", "again", 1850),
    report("12", "08:08:00", "back", 2000),
  ]
  expect signs(one_block(), reports, "w2") == ["R1 26 live"]
}

test "a bus that has turned back keeps its starting stop if it names another trip on the way" {
  turn = turning("e2", report("12", "08:06:00", "out", 1500))
  (first, second) = each(("back", "follower"), ("follower", "back"), ("again", "back"))
  reports = [
    turn,
    report("12", "08:07:00", first, 1700),
    report("12", "08:07:30", second, 1850),
    report("12", "08:08:00", "back", 2000),
  ]
  expect signs(town.schedule(), reports, "w4 w2") == ["", "R1 26 live"]
}

// Bus 12 has driven the trip out, and is to turn back at w2 on the trip back.
fn second_trip_turns() -> List<Report> {
  [
    report("12", "08:00:00", "out", 0),
    report("12", "08:16:00", "out", 4000),
    report("12", "08:26:00", "back", 4000),
    turning("w2", report("12", "08:31:00", "back", 2800)),
  ]
}

test "a bus that has turned back keeps its starting stop if it names a trip that it has finished" {
  reports = second_trip_turns() + [
    report("12", "08:32:00", "out", 2500),
    report("12", "08:33:00", "again", 2300),
    report("12", "08:34:00", "again", 2000),
  ]
  expect signs(one_block(), reports, "e1 e2 e3") == ["", "R1 26 live", "R1 30 live"]
}

// The bus passes no stop between e1 and its turn, so it can't seem to drive any of these trips.
test "a bus that turns back joins across the street, whatever its driver keys" (
  keys: List<(Keyed, Bool)>,
) {
  schedule = town.schedule()
  var buses = Fleet(), now = at("08:05:00"), east = 1200
  _ = buses.update([turning("e2", report("12", "08:05:00", "out", east))], schedule, now)
  for (keyed, has_fix) in keys.first_items(12) {
    (now, east) = (now + 15s, east + 60)
    sent = keyed.report(now, east, has_fix)
    _ = buses.update([if keyed is :out { turning("e2", sent) } else { sent }], schedule, now)
    expect rows_at(Forecast(schedule, buses, now), "w3", now).is_empty()
  }

  now = at("08:10:00")
  expect buses.update([report("12", "08:10:00", "back", 2000)], schedule, now) == []
  rows = rows_at(Forecast(schedule, buses, now), "w2", now)
  expect rows.map(row => (Int(row.minutes), row.basis.name)) == [(24, "live")]
}

// The bus heads west, so it can't seem to drive any of the eastbound trips.
test "a turn stands whatever the driver keys, even with trips behind the bus" (
  keys: List<(Keyed, Bool)>,
) {
  schedule = town.schedule()
  var buses = Fleet(), now = at("08:31:00"), east = 2800
  expect buses.update(second_trip_turns(), schedule, now) == []
  for (keyed, has_fix) in keys.first_items(12) {
    (now, east) = (now + 15s, east - 60)
    sent = keyed.report(now, east, has_fix)
    _ = buses.update([if keyed is :back { turning("w2", sent) } else { sent }], schedule, now)
  }

  now = at("08:35:00")
  expect buses.update([report("12", "08:35:00", "again", 2000)], schedule, now) == []
  expect live_minutes(Forecast(schedule, buses, now), "e0 e1 e2 e3", now) == [[], [], [25], [29]]
}
