import ./town { TestTrip, at }

fn sign(schedule: Timetable, stop: Str, now: Moment) -> Text {
  rows = Forecast(schedule, now).rows(stop, 9, now) else panic("no such stop")
  rows.map(row => "{row.banner.route_name} {row.minutes} {row.basis.name}").join(", ")
}

test "with no positions, a sign shows the timetable" {
  expect sign(town.schedule(), "e2", at("08:09:00"))
    == "R1 9 timetable, R2 25 timetable, R1 51 timetable"
}

test "a terminal's sign shows departures, and not the trips that end there" {
  expect sign(town.schedule(), "w4", at("08:00:00")) == "R1 26 timetable"
  expect sign(town.schedule(), "e4", at("08:00:00")) == ""
}

test "a trip runs only on its days, and may run past midnight" {
  schedule = town.schedule([
    TestTrip { id: "owl", start: 16 * 60 + 30, stops: "e0 e1" },
    TestTrip { id: "lark", start: -8 * 60 + 10, stops: "w1 w0" },
  ])
  midnight = at("00:00:00")
  expect sign(schedule, "w1", midnight - 5m) == "R1 15 timetable"
  expect sign(schedule, "w1", midnight + 24h) == ""
  expect sign(schedule, "e0", midnight + 5m) == ""
  expect sign(schedule, "e0", midnight + 24h + 5m) == "R1 25 timetable"
}

test "a bus isn't due on its next trip before it has ended this one" {
  schedule = town.schedule([
    TestTrip { id: "out", block: "b", start: 0, stops: "e0 e1 e2" },
    TestTrip { id: "back", block: "b", start: 1, stops: "w2 w1 w0" },
  ])
  expect sign(schedule, "w2", at("08:00:00")) == "R1 8 timetable"
}
