// Which calls a sign lists: by stop number, by day, and by whether they take riders.
import ../fleet { Fleet }
import ../forecast { Forecast, rows_at, signs }
import ../gtfs
import ../timetable { Timetable }
import ../town { TestTrip, at, report, turning }

test "with no positions, a sign shows the timetable" {
  expect signs(town.schedule(), [], "e2", at("08:09:00"))
    == ["R1 9 timetable, R2 25 timetable, R1 51 timetable"]
}

test "a terminal's sign shows departures, and not the trips that end there" {
  expect signs(town.schedule(), [], "w4", at("08:00:00")) == ["R1 26 timetable"]
  expect signs(town.schedule(), [], "e4", at("08:00:00")) == [""]
}

test "stops that share a number share a sign" {
  schedule = town.schedule(plaza: ["e2", "w2"])
  expect signs(schedule, [], "plaza", at("08:09:00"))
    == ["R1 9 timetable, R2 25 timetable, R1 25 timetable, R1 51 timetable"]
}

type Code = e0 | e1 | e2 | e3 | other

test "only the same code makes stops share a sign, and an id counts if it's nobody's code" (
  codes: [Code?; 4],
) {
  ids: List<Text> = ["e0", "e1", "e2", "e3"]
  var feed = town.feed(ids.map(id => TestTrip { id, stops: "{id} e4", headsign: id }))
  for index, id in ids {
    code = codes[index]?.name else ""
    feed["stops.txt"] = feed["stops.txt"].replace("\n{id},,", "\n{id},{code},")
  }

  now = at("08:00:00")
  forecast = Forecast(gtfs.parse(feed), Fleet(), now)
  for index, id in ids {
    if codes[index] is none and codes.any(code => code?.name == id) { continue }
    rows = rows_at(forecast, codes[index]?.name else id, now)
    for other, other_id in ids {
      is_shared = other == index or (codes[index] is not none and codes[other] == codes[index])
      expect rows.any(row => row.banner.destination == other_id) == is_shared
    }
  }
}

test "a trip runs only on its days, and may run past midnight" {
  schedule = town.schedule([
    TestTrip { id: "owl", start: 24h + 30m, stops: "e0 e1" },
    TestTrip { id: "lark", start: 10m, stops: "w1 w0" },
  ])
  midnight = at("00:00:00")
  expect signs(schedule, [], "w1", midnight - 5m) == ["R1 15 timetable"]
  expect signs(schedule, [], "w1", midnight + 24h) == [""]
  expect signs(schedule, [], "e0", midnight + 5m) == [""]
  expect signs(schedule, [], "e0", midnight + 24h + 5m) == ["R1 25 timetable"]
}

test "a trip that only calls at one stop is listed only if it has a shape to go round" {
  circuit: List<town.Spot> = [(0, 0), (500, 0), (500, 500), (0, 0)]
  (shape, expected) = each((circuit, "R1 5 timetable"), ([], ""))
  schedule = town.schedule([TestTrip { id: "t", stops: each("e0 e0", "e0 e0 e0"), shape }])
  expect signs(schedule, [], "e0", at("07:55:00")) == [expected]
}

// The trips out and back, with this `pickup_type` at e2 and at w2.
fn with_pickup_type(cell: Text) -> Timetable {
  town.schedule(town.trips[..2].map(trip => TestTrip { ..trip, pickup_types: ["", "", cell] }))
}

test "a bus isn't listed where it only lets riders off" {
  (cell, expected) = each(("1", ""), ("0", "R1 6 live"), ("2", "R1 6 live"), ("3", "R1 6 live"))
  reports = [report("12", "08:00:00", "out", 0), report("12", "08:02:00", "out", 500)]
  expect signs(with_pickup_type(cell), reports, "e1 e2 e3") == ["R1 2 live", expected, "R1 10 live"]
}

test "a bus can turn back and join where it only lets riders off" {
  reports = [
    turning("e2", report("12", "08:06:00", "out", 1500)),
    report("12", "08:08:00", "back", 2000),
  ]
  expect signs(with_pickup_type("1"), reports, "e3 w3 w2 w1") == ["", "", "", "R1 30 live"]
}
