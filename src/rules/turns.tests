// Which stops a bus leaves out when it turns back.
import ../fleet { Fleet }
import ../forecast { Forecast, arrivals_of, forecast_after, rows_at, signs }
import ../positions { Report }
import ../town { TestTrip, at, one_block, report, turning }

test "a bus that will turn back is listed only before the turn, and shows where that is" {
  reports = [turning("e2", report("12", "08:22:00", "out", 565))]
  expect signs(one_block(), reports, "e2") == ["R1 38 live"]
  expect signs(one_block(), reports, "e3") == ["R1 42 live"]
  rows = rows_at(forecast_after(one_block(), reports, at("08:22:00")), "e1", at("08:22:00"))
  expect rows.map(row => (Int(row.minutes), row.banner.destination))
    == [(2, "Calle e2"), (34, "Calle e4")]
}

test "a bus that turns back joins its return trip across the street, after a rest" {
  reports = [turning("e2", report("12", "08:30:00", "out", 1030))]
  expect signs(one_block(), reports, each("w4", "w3")) == [""]
  expect signs(one_block(), reports, "w2") == ["R1 9 live"]
  expect signs(one_block(), reports, "w1") == ["R1 13 live"]
}

test "the stops beyond the turn stay unlisted, whatever the bus does as it turns" {
  turn = turning("e2", report("12", "08:20:00", "out", 1990))
  (next, expected) = each(
    (turn, "R1 13 live"),
    (report("12", "08:21:00", "back", 2000), "R1 13 live"),
    (report("12", "08:21:00", none, 2000), "R1 13 timetable"),
    (Report { ..report("12", "08:21:00", "back", 0), point: none }, "R1 13 timetable"),
  )
  expect signs(one_block(), [turn, next], each("w4", "w3"), at("08:21:00")) == [""]
  expect signs(one_block(), [turn, next], "w2", at("08:21:00")) == [expected]
}

test "a turn can be ordered and called off without a new position" {
  plain = report("12", "08:04:00", "out", 1030)
  expect signs(one_block(), [plain, turning("e2", plain)], "e3", at("08:04:00")) == ["R1 60 live"]
  expect signs(one_block(), [turning("e2", plain), plain], "e3", at("08:04:00"))
    == ["R1 8 live, R1 60 live"]
}

test "a bus turns back at its trip's first call at that stop, apart from the start" {
  schedule = town.schedule([TestTrip { id: "t", stops: "e0 e1 e2 e3 e1 e0 e4" }])
  now = at("08:00:00")
  waiting = report("12", "08:00:00", "t", 0)
  expect signs(schedule, [turning("e1", waiting)], each("e1", "e2", "e3"), now) == [""]
  expect signs(schedule, [turning("e0", waiting)], "e0", now) == ["R1 0 live"]
  expect signs(schedule, [turning("e0", waiting)], "e3", now) == ["R1 12 live"]
}

test "a bus's next trip follows its own turn, and not that of a bus that has left its trip" {
  (staying, leaving) = (report("12", "08:04:00", "out", 1030), report("13", "08:04:30", "out", 500))
  left = report("13", "08:05:00", none, 500)
  expect signs(one_block(), [turning("e2", staying), leaving, left], "w4", at("08:05:00")) == [""]
  expect signs(one_block(), [staying, turning("e2", leaving), left], "w4", at("08:05:00"))
    == ["R1 21 live"]
}

test "a bus that's to turn back at an unknown stop isn't listed anywhere on its trip" {
  schedule = town.schedule(town.trips[..1])
  now = at("08:02:00")
  var buses = Fleet()
  problems = buses.update([turning("n", report("12", "08:02:00", "out", 500))], schedule, now)
  expect problems == ["bus 12: trip out doesn't go to n, where it's to turn back"]
  expect arrivals_of(Forecast(schedule, buses, now)).all((_, coming) => coming.is_empty())
}
