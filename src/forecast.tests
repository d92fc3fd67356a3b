import ./gtfs
import ./positions { Report }
import ./travel_times
import ./town { TestCall, TestTrip, at, one_block, ordered, report, street_and_loop, turning }

// A forecast from reports that are all usable.
pub fn forecast_after(schedule: Timetable, reports: [Report], now: Moment) -> Forecast {
  var buses = Fleet()
  expect buses.update(reports, schedule, now) == []
  Forecast(schedule, buses, now)
}

pub fn rows_at(forecast: Forecast, stop: Str, now: Moment, room: Size = 16) -> List<Row> {
  forecast.rows(stop, room, now) else panic("no such stop")
}

// A sign's rows, as in "R1 2 live, R2 25 timetable".
pub fn shown(forecast: Forecast, stop: Str, now: Moment, room: Size = 16) -> Text {
  rows = rows_at(forecast, stop, now, room)
  rows.map(row => "{row.banner.route_name} {row.minutes} {row.basis.name}").join(", ")
}

// What each of these stops shows after the reports. Unless a time is given, the signs ask at that
// of the last report.
pub fn signs(
  schedule: Timetable,
  reports: [Report],
  stops: Str,
  asked_at: Moment? = none,
  room: Size = 16,
) -> List<Text> {
  now = asked_at else reports[reports.size - 1].at
  forecast = forecast_after(schedule, reports, now)
  stops.words().map(stop => shown(forecast, stop, now, room))
}

// The minutes of each stop's live rows.
pub fn live_minutes(forecast: Forecast, stops: Str, now: Moment) -> List<List<Int>> {
  stops.words().map(stop => {
    rows_at(forecast, stop, now).filter(row => row.basis is :live).map(row => Int(row.minutes))
  })
}

test "with no positions, a sign shows the timetable" {
  expect signs(town.schedule(), [], "e2", at("08:09:00"))
    == ["R1 9 timetable, R2 25 timetable, R1 51 timetable"]
}

test "a terminal's sign shows departures, and not the trips that end there" {
  expect signs(town.schedule(), [], "w4", at("08:00:00")) == ["R1 26 timetable"]
  expect signs(town.schedule(), [], "e4", at("08:00:00")) == [""]
}

test "stops that share a number share a sign" {
  schedule = town.schedule(plaza: ["e2", "w2"])
  expect signs(schedule, [], "plaza", at("08:09:00"))
    == ["R1 9 timetable, R2 25 timetable, R1 25 timetable, R1 51 timetable"]
}

type Code = e0 | e1 | e2 | e3 | other

test "only the same code makes stops share a sign, and an id counts if it's nobody's code" (
  codes: [Code?; 4],
) {
  ids: List<Text> = ["e0", "e1", "e2", "e3"]
  var feed = town.feed(ids.map(id => TestTrip { id, stops: "{id} e4", headsign: id }))
  for index, id in ids {
    code = codes[index]?.name else ""
    feed["stops.txt"] = feed["stops.txt"].replace("\n{id},,", "\n{id},{code},")
  }

  now = at("08:00:00")
  forecast = Forecast(gtfs.parse(feed), Fleet(), now)
  for index, id in ids {
    if codes[index] is none and codes.any(code => code?.name == id) { continue }
    rows = rows_at(forecast, codes[index]?.name else id, now)
    for other, other_id in ids {
      is_shared = other == index or (codes[index] is not none and codes[other] == codes[index])
      expect rows.any(row => row.banner.destination == other_id) == is_shared
    }
  }
}

test "a trip runs only on its days, and may run past midnight" {
  schedule = town.schedule([
    TestTrip { id: "owl", start: 24h + 30m, stops: "e0 e1" },
    TestTrip { id: "lark", start: 10m, stops: "w1 w0" },
  ])
  midnight = at("00:00:00")
  expect signs(schedule, [], "w1", midnight - 5m) == ["R1 15 timetable"]
  expect signs(schedule, [], "w1", midnight + 24h) == [""]
  expect signs(schedule, [], "e0", midnight + 5m) == [""]
  expect signs(schedule, [], "e0", midnight + 24h + 5m) == ["R1 25 timetable"]
}

test "a bus isn't due on its next trip before it has ended this one" {
  schedule = town.schedule([
    TestTrip { id: "out", block: "b", stops: "e0 e1 e2" },
    TestTrip { id: "back", block: "b", start: 8h + 1m, stops: "w2 w1 w0" },
  ])
  expect signs(schedule, [], "w2", at("08:00:00")) == ["R1 8 timetable"]
}

// The trip out ends at 00:20, but the next in its block ends at 00:19.
test "a very late bus isn't given a trip that's beyond one which is long over" {
  schedule = town.schedule([
    TestTrip { ..town.trips[0], start: 0h, waits: [(1, 4)] },
    TestTrip { ..town.trips[1], start: 3m },
    TestTrip { ..town.trips[2], start: 36m },
  ])
  reports = [report("13", "01:21:56", "back", 0), report("12", "03:11:04", "out", 4000)]
  expect signs(schedule, reports, "e2", at(each("03:19:00", "03:19:04"))) == [""]
}

test "a bus on a later trip has done the one before, even if a trip between them is long over" {
  schedule = town.schedule([
    TestTrip { ..town.trips[0], waits: [(1, 4 * 60)] },
    town.trips[1],
    TestTrip { ..town.trips[2], start: 12h },
  ])
  expect signs(schedule, [], "e2", at("12:00:00")) == ["R1 8 timetable, R1 8 timetable"]
  expect signs(schedule, [report("12", "12:00:00", "again", 0)], "e2") == ["R1 8 live"]
}

test "a bus's position replaces the timetable, for this trip and its next ones" {
  late = [report("12", "08:09:00", "out", 1530)]
  expect signs(town.schedule(), late, "e2", at("08:09:00"))
    == ["R1 2 live, R2 25 timetable, R1 9 timetable, R1 51 live"]
}

test "an early bus isn't listed at a stop that it has passed, however old its position gets" {
  early = [report("12", "07:30:00", "out", 2031)]
  expect signs(one_block(), early, "e2", at("07:30:00")) == ["R1 90 live"]
  expect signs(one_block(), early, "e2", at("07:40:00")) == ["R1 80 stale"]
  expect signs(one_block(), early, "e2", at("08:01:00")) == ["R1 59 timetable"]
  expect signs(one_block(), early, "e3", at("08:01:00")) == ["R1 11 timetable, R1 63 timetable"]
}

test "a live bus stays listed while it's overdue, which doesn't delay it at later stops" {
  last_heard = [report("12", "08:09:00", "out", 1030)]
  expect signs(one_block(), last_heard, "e1", at("08:10:30")) == ["R1 0 live, R1 45 live"]
  expect signs(one_block(), last_heard, "e3", at("08:10:30")) == ["R1 6 live, R1 53 live"]
}

test "a silent bus goes stale, and is taken to drive on" {
  last_heard = [report("12", "08:09:00", "out", 1030)]
  expect signs(one_block(), last_heard, "e2", at("08:10:30")) == ["R1 2 live, R1 49 live"]
  expect signs(one_block(), last_heard, "e2", at("08:10:31")) == ["R1 2 stale, R1 49 stale"]
  expect signs(one_block(), last_heard, "e2", at("08:13:01")) == ["R1 46 stale"]
}

test "a bus on a detour goes stale, though it keeps reporting" {
  detour = report("12", "08:11:00", "out", 1400, 400)
  expect signs(one_block(), [report("12", "08:09:00", "out", 1030), detour], "e2", at("08:11:00"))
    == ["R1 2 stale, R1 49 stale"]
  expect signs(one_block(), [detour], "e3", at("08:11:00")) == ["R1 1 timetable, R1 53 timetable"]
}

test "a bus at the terminal waits for its time, and stays listed if it's late" {
  expect signs(one_block(), [report("12", "07:50:00", "out", 20)], "e1")
    == ["R1 14 live, R1 66 live"]
  expect signs(one_block(), [report("12", "08:04:00", "out", 20)], "e0", at("08:05:00"))
    == ["R1 0 live, R1 47 live"]
}

test "a bus that leaves service is taken off its trip, and its later trips go by the timetable" {
  reports = [report("12", "08:04:00", "out", 1000), report("12", "08:05:00", none, 1000)]
  expect signs(one_block(), reports, "e2") == ["R1 55 timetable"]
}

test "a bus that's on its next trip has done the one before, even if nobody saw it" {
  expect signs(one_block(), [report("12", "08:10:00", "back", 4000)], "e3") == ["R1 54 live"]
}

test "when a second bus takes over a trip, each later trip is still listed once" {
  reports = [report("12", "08:06:00", "out", 1030), report("13", "08:08:00", "out", 530)]
  expect signs(one_block(), reports, "e2") == ["R1 2 stale, R1 6 live, R1 52 live"]
}

// The trip out is due at its terminal at 08:16, and the trip back is due to leave at 08:26.
test "a layover absorbs a delay, until only five minutes of rest are left" {
  expect signs(one_block(), [report("12", "08:17:00", "out", 3030)], "w4") == ["R1 9 live"]
  expect signs(one_block(), [report("12", "08:27:00", "out", 3030)], "w4") == ["R1 9 live"]
  expect signs(one_block(), [report("12", "08:27:00", "out", 3030)], "w3") == ["R1 13 live"]
}

test "a rest counts from the bus's arrival, whichever trip it reports meanwhile" {
  arrival = report("12", "08:30:00", "out", 3990)
  between = report("12", "08:31:00", each("out", "back", none), 3990)
  trip = if between.trip_id == "back" { "back" } else { each("out", "back") }
  resting = report("12", "08:33:00", trip, 3990)
  expect signs(one_block(), [arrival, between, resting], "w4", at("08:33:00")) == ["R1 2 live"]
}

test "a wrong key, before a late bus arrives or after, doesn't take away its rest" {
  wrong = each(report("12", "08:11:00", "back", 1100), report("12", "08:30:20", "again", 4000))
  reports = [
    report("12", "08:10:00", "out", 1000),
    report("12", "08:20:00", "out", 2500),
    report("12", "08:30:00", "out", 4000),
    report("12", "08:31:00", "back", 4000),
    wrong,
  ]
  expect signs(one_block(), reports, "w4", at("08:31:00")) == ["R1 4 live"]
}

test "a bus that rests for longer is due as soon as it was last seen" {
  reports = [
    report("12", "08:30:00", "out", 3990),
    report("12", "08:40:00", each("out", "back"), 3990),
  ]
  expect signs(one_block(), reports, "w3") == ["R1 4 live"]
}

test "no rest is added where the timetable has none" {
  schedule = town.schedule([
    TestTrip { id: "out", block: "b", stops: "e0 e1 e2" },
    TestTrip { id: "back", block: "b", start: 8h + 8m, stops: "w2 w1 w0" },
  ])
  expect signs(schedule, [report("12", "08:04:00", "out", 1030)], "w2") == ["R1 4 live"]
}

test "a bus that will turn back is listed only before the turn, and shows where that is" {
  reports = [turning("e2", report("12", "08:22:00", "out", 565))]
  expect signs(one_block(), reports, "e2") == ["R1 38 live"]
  expect signs(one_block(), reports, "e3") == ["R1 42 live"]
  rows = rows_at(forecast_after(one_block(), reports, at("08:22:00")), "e1", at("08:22:00"))
  expect rows.map(row => (Int(row.minutes), row.banner.destination))
    == [(2, "Calle e2"), (34, "Calle e4")]
}

test "a bus that turns back joins its return trip across the street, after a rest" {
  reports = [turning("e2", report("12", "08:30:00", "out", 1030))]
  expect signs(one_block(), reports, each("w4", "w3")) == [""]
  expect signs(one_block(), reports, "w2") == ["R1 9 live"]
  expect signs(one_block(), reports, "w1") == ["R1 13 live"]
}

test "the stops beyond the turn stay unlisted, whatever the bus does as it turns" {
  turn = turning("e2", report("12", "08:20:00", "out", 1990))
  (next, expected) = each(
    (turn, "R1 13 live"),
    (report("12", "08:21:00", "back", 2000), "R1 13 live"),
    (report("12", "08:21:00", none, 2000), "R1 13 timetable"),
    (Report { ..report("12", "08:21:00", "back", 0), point: none }, "R1 13 timetable"),
  )
  expect signs(one_block(), [turn, next], each("w4", "w3"), at("08:21:00")) == [""]
  expect signs(one_block(), [turn, next], "w2", at("08:21:00")) == [expected]
}

test "a turn can be ordered and called off without a new position" {
  plain = report("12", "08:04:00", "out", 1030)
  expect signs(one_block(), [plain, turning("e2", plain)], "e3", at("08:04:00")) == ["R1 60 live"]
  expect signs(one_block(), [turning("e2", plain), plain], "e3", at("08:04:00"))
    == ["R1 8 live, R1 60 live"]
}

test "a bus turns back at its trip's first call at that stop, apart from the start" {
  schedule = town.schedule([TestTrip { id: "t", stops: "e0 e1 e2 e3 e1 e0 e4" }])
  now = at("08:00:00")
  waiting = report("12", "08:00:00", "t", 0)
  expect signs(schedule, [turning("e1", waiting)], each("e1", "e2", "e3"), now) == [""]
  expect signs(schedule, [turning("e0", waiting)], "e0", now) == ["R1 0 live"]
  expect signs(schedule, [turning("e0", waiting)], "e3", now) == ["R1 12 live"]
}

test "a bus's next trip follows its own turn, and not that of a bus that has left its trip" {
  (staying, leaving) = (report("12", "08:04:00", "out", 1030), report("13", "08:04:30", "out", 500))
  left = report("13", "08:05:00", none, 500)
  expect signs(one_block(), [turning("e2", staying), leaving, left], "w4", at("08:05:00")) == [""]
  expect signs(one_block(), [staying, turning("e2", leaving), left], "w4", at("08:05:00"))
    == ["R1 21 live"]
}

test "a bus that's to turn back at an unknown stop isn't listed anywhere on its trip" {
  schedule = town.schedule(town.trips[..1])
  now = at("08:02:00")
  var buses = Fleet()
  problems = buses.update([turning("n", report("12", "08:02:00", "out", 500))], schedule, now)
  expect problems == ["bus 12: trip out doesn't go to n, where it's to turn back"]
  expect Forecast(schedule, buses, now).arrivals.all((_, coming) => coming.is_empty())
}

test "a bus that signs on short of the terminal is listed once it gets there" {
  reports = [
    report("12", "08:14:00", "out", 3450),
    report("12", "08:14:30", "back", 3600),
    report("12", "08:15:00", "back", 3800),
    report("12", "08:16:00", "back", 4000),
    report("12", "08:18:00", "back", 4000),
  ]
  expect signs(street_and_loop(), reports[..3], "w4 w3 w2") == ["", "R1 2 live", "R1 6 live"]
  expect signs(street_and_loop(), reports, "w4 w3 w2") == ["R1 8 live", "R1 12 live", "R1 16 live"]
}

test "a late bus that signs on early rests from when it was last seen on the trip before" {
  reports = [
    report("12", "08:30:00", "out", 3450),
    report("12", "08:30:30", "back", 3600),
    report("12", "08:32:00", "back", 4000),
  ]
  expect signs(street_and_loop(), reports, "w4 w3") == ["R1 3 live", "R1 7 live"]
}

test "a bus that comes from a depot along its route is listed once it reaches the start" {
  reports = [
    report("12", "07:48:00", "out", 2900),
    report("12", "07:52:00", "out", 1500),
    report("12", "07:56:00", "out", 0),
  ]
  expect signs(street_and_loop(), reports, "e0 e1 e3") == ["R1 4 live", "R1 8 live", "R1 16 live"]
}

test "a bus that waits up the street is listed again once it's back" {
  reports = [
    report("12", "07:50:00", "out", 0),
    report("12", "07:51:00", "out", 300),
    report("12", "07:56:00", "out", 0),
  ]
  expect signs(street_and_loop(), reports, "e0 e1") == ["R1 4 live", "R1 8 live"]
}

test "a GPS slip doesn't put a bus that has begun back at the start" {
  reports = [
    report("12", "08:00:00", "out", 0),
    report("12", "08:04:00", "out", 1100),
    report("12", "08:05:00", "out", 0),
  ]
  expect signs(street_and_loop(), reports, "e0 e1 e2") == ["", "", "R1 2 live"]
}

test "a bus that signs on short of its turn is listed from where it joins" {
  reports = [
    turning("e2", report("12", "08:06:00", "out", 1500)),
    report("12", "08:07:00", "back", 1700),
    report("12", "08:08:00", "back", 2000),
  ]
  expect signs(street_and_loop(), reports, "w4 w3 w2 w1") == ["", "", "R1 26 live", "R1 30 live"]
}

test "a late bus that's 900 m short of where it joins isn't shown as there" {
  reports = [
    turning("e2", report("12", "08:20:00", "out", 2000)),
    report("12", "08:45:00", "back", 2900),
  ]
  expect signs(street_and_loop(), reports, "w2 w1") == ["R1 3 live", "R1 7 live"]
}

test "a bus is listed from where it really joins, if its turn changed after it first signed on" {
  plain = report("12", "08:04:00", "out", 1000)
  later = report("12", "08:06:00", "out", 1500)
  signing_on = report("12", "08:05:00", "back", 1250)

  called_off = [turning("e2", plain), signing_on, later, report("12", "08:16:00", "back", 4000)]
  expect signs(street_and_loop(), called_off, "w4 w3 w2")
    == ["R1 10 live", "R1 14 live", "R1 18 live"]

  turned = [plain, signing_on, turning("e2", later), report("12", "08:08:00", "back", 2000)]
  expect signs(street_and_loop(), turned, "w4 w3 w2 w1") == ["", "", "R1 26 live", "R1 30 live"]
}

test "a bus that has turned back keeps its starting stop if it names a later trip by mistake" {
  reports = [
    turning("e2", report("12", "08:06:00", "out", 1500)),
    report("12", "08:07:00", "back", 1700),
    report("12", "08:07:30", "again", 1850),
    report("12", "08:08:00", "back", 2000),
  ]
  expect signs(one_block(), reports, "w2") == ["R1 26 live"]
}

test "a bus that has turned back keeps its starting stop if it names another trip on the way" {
  turn = turning("e2", report("12", "08:06:00", "out", 1500))
  (first, second) = each(("back", "follower"), ("follower", "back"), ("again", "back"))
  reports = [
    turn,
    report("12", "08:07:00", first, 1700),
    report("12", "08:07:30", second, 1850),
    report("12", "08:08:00", "back", 2000),
  ]
  expect signs(town.schedule(), reports, "w4 w2") == ["", "R1 26 live"]
}

// Bus 12 has driven the trip out, and is to turn back at w2 on the trip back.
fn second_trip_turns() -> List<Report> {
  [
    report("12", "08:00:00", "out", 0),
    report("12", "08:16:00", "out", 4000),
    report("12", "08:26:00", "back", 4000),
    turning("w2", report("12", "08:31:00", "back", 2800)),
  ]
}

test "a bus that has turned back keeps its starting stop if it names a trip that it has finished" {
  reports = second_trip_turns() + [
    report("12", "08:32:00", "out", 2500),
    report("12", "08:33:00", "again", 2300),
    report("12", "08:34:00", "again", 2000),
  ]
  expect signs(one_block(), reports, "e1 e2 e3") == ["", "R1 26 live", "R1 30 live"]
}

test "a bus that goes on to drive another trip no longer joins at its turn" {
  reports = [
    turning("e2", report("12", "08:08:00", "out", 2000)),
    report("12", "08:18:00", "follower", 2000),
    report("12", "08:22:00", "follower", 3100),
    report("12", "08:24:00", "back", 3600),
    report("12", "08:26:00", "back", 4000),
  ]
  expect signs(town.schedule(), reports, "w4") == ["R1 0 live"]
}

test "a turn moves the start of only the next trip, even if the bus has no fix on that one" {
  reports = [
    turning("e2", report("12", "08:08:00", "out", 2000)),
    Report { ..report("12", "08:30:00", "back", 0), point: none },
    Report { ..report("12", "08:45:00", "again", 0), point: none },
  ]
  expect signs(one_block(), reports, "e0") == ["R1 7 timetable"]
}

type Keyed = out | back | again | follower | north | unknown | nothing

fn Keyed.report(self, now: Moment, east: Int, has_fix: Bool) -> Report {
  Report {
    bus: "12",
    at: now,
    trip_id: if self is :nothing { none } else { Text(@name) },
    point: if has_fix { town.point(east) } else { none },
    turn_back_stop_id: none,
  }
}

// The bus passes no stop between e1 and its turn, so it can't seem to drive any of these trips.
test "a bus that turns back joins across the street, whatever its driver keys" (
  keys: List<(Keyed, Bool)>,
) {
  schedule = town.schedule()
  var buses = Fleet(), now = at("08:05:00"), east = 1200
  _ = buses.update([turning("e2", report("12", "08:05:00", "out", east))], schedule, now)
  for (keyed, has_fix) in keys.first_items(12) {
    (now, east) = (now + 15s, east + 60)
    sent = keyed.report(now, east, has_fix)
    _ = buses.update([if keyed is :out { turning("e2", sent) } else { sent }], schedule, now)
    expect rows_at(Forecast(schedule, buses, now), "w3", now).is_empty()
  }

  now = at("08:10:00")
  expect buses.update([report("12", "08:10:00", "back", 2000)], schedule, now) == []
  rows = rows_at(Forecast(schedule, buses, now), "w2", now)
  expect rows.map(row => (Int(row.minutes), row.basis.name)) == [(24, "live")]
}

// The bus heads west, so it can't seem to drive any of the eastbound trips.
test "a turn stands whatever the driver keys, even with trips behind the bus" (
  keys: List<(Keyed, Bool)>,
) {
  schedule = town.schedule()
  var buses = Fleet(), now = at("08:31:00"), east = 2800
  expect buses.update(second_trip_turns(), schedule, now) == []
  for (keyed, has_fix) in keys.first_items(12) {
    (now, east) = (now + 15s, east - 60)
    sent = keyed.report(now, east, has_fix)
    _ = buses.update([if keyed is :back { turning("w2", sent) } else { sent }], schedule, now)
  }

  now = at("08:35:00")
  expect buses.update([report("12", "08:35:00", "again", 2000)], schedule, now) == []
  expect live_minutes(Forecast(schedule, buses, now), "e0 e1 e2 e3", now) == [[], [], [25], [29]]
}

test "a late bus rests from its arrival, whatever its driver keys before or after" (
  before: List<(Keyed, Bool)>,
  after: List<(Keyed, Bool)>,
) {
  km = each(2, 4)
  schedule = town.schedule()
  (end, arrival) = (km * 1000, at("08:40:00"))
  var reports: List<Report> = [report("12", "08:36:00", "out", end - 900)]
  for step, (keyed, has_fix) in before.first_items(10) {
    // With a fix here and another at the terminal, the bus would seem to drive the trip follower.
    is_placed = has_fix and keyed is not :follower
    reports.push(keyed.report(arrival - 200s + step * 15s, end - 800 + step * 60, is_placed))
  }

  reports.push(report("12", "08:40:00", "out", end))
  for step, (keyed, has_fix) in after.first_items(10) {
    reports.push(keyed.report(arrival + 10s + step * 10s, end, has_fix))
  }

  now = arrival + 2m
  reports.push(report("12", "08:42:00", "back", end))
  var buses = Fleet()
  for sent in reports {
    is_cut_short = km < 4 and sent.trip_id == "out"
    _ = buses.update([if is_cut_short { turning("e2", sent) } else { sent }], schedule, sent.at)
  }

  expect live_minutes(Forecast(schedule, buses, now), "w{km}", now) == [[3]]
}

test "last night's turn doesn't move where a bus starts in the morning" {
  schedule = town.schedule([
    TestTrip { id: "night", start: 22h, stops: "e0 e1 e2 e3 e4" },
    TestTrip { id: "morning", days: :saturday, stops: "e0 e1 e2 e3 e4" },
  ])
  var buses = Fleet()
  last_row = turning("e2", report("12", "22:08:00", "night", 2000))
  expect buses.update([last_row], schedule, last_row.at) == []

  // The file doesn't change until the bus comes from the depot.
  for (clock, east) in [("07:52:00", 1500), ("07:56:00", 0)] {
    row = Report { ..report("12", clock, "morning", east), at: at(clock) + 24h }
    expect buses.update([row], schedule, row.at) == []
  }

  now = at("07:56:00") + 24h
  rows = rows_at(Forecast(schedule, buses, now), "e0", now)
  expect rows.map(row => (Int(row.minutes), row.basis.name)) == [(4, "live")]
}

test "a bus that signs on to its next lap early is at that lap's start, and not its end" {
  reports = [
    report("12", "08:14:00", "lap1", 0, 2550),
    report("12", "08:14:30", "lap2", 0, 2400),
    report("12", "08:16:00", "lap2", 0, 2000),
  ]
  expect signs(street_and_loop(), reports, "l0 l1") == ["R1 10 live", "R1 14 live"]
}

test "a bus that's first seen near the end of a lap ends it" {
  reports = [report("12", "08:14:30", "lap1", 0, 2400), report("12", "08:16:00", "lap1", 0, 2000)]
  expect signs(street_and_loop(), reports, "l0 l1") == ["R1 10 live", "R1 14 live"]
}

test "a stop across the avenue lists the bus until it has made its U-turn and come by" {
  shape: List<town.Spot> = [(0, 0), (1400, 0), (1400, 20), (0, 20)]
  schedule = town.schedule([TestTrip { id: "t", stops: "e0 e1 w1 w0", shape }])
  reports = [report("12", "08:03:30", "t", 900), report("12", "08:04:30", "t", 1150)]
  expect signs(schedule, reports, "w1") == ["R1 3 live"]
}

// Reports each minute from a bus that takes ten minutes from e1 to e2, and passes e2 at 08:20.
fn crawl(bus: Str, trip_id: Str) -> List<Report> {
  List.filled_by(12, minute => report(bus, "08:{10 + minute}:00", trip_id, 1030 + minute * 100))
}

fn route_2_at_e3(reports: [Report]) -> (Int, board.Basis) {
  rows = rows_at(forecast_after(town.schedule(), reports, at("08:29:00")), "e3", at("08:29:00"))
  row = rows.first_where(row => row.banner.route_id == "2") else panic("route 2 isn't listed")
  (row.minutes, row.basis)
}

test "buses in a jam delay a live bus of another route, but not the timetable" {
  jam = crawl("12", "out") + crawl("13", "follower")
  waiting = [report("20", "08:29:00", "north", 1000)]
  expect route_2_at_e3(waiting) == (9, :live)
  expect route_2_at_e3(jam) == (9, :timetable)

  // The link is 70 m shorter for route 2, whose terminal is at its start.
  expect route_2_at_e3(jam + waiting) == (14, :live)
}

test "the travel times that a bus gave stay when it's put back at its start" {
  // It takes two minutes from e1 to e2, where the timetable has four.
  reports = [
    report("12", "07:50:00", "out", 1030),
    report("12", "07:52:00", "out", 2030),
    report("12", "07:53:00", "out", 2500),
    report("12", "07:59:00", "out", 0),
  ]
  expect signs(street_and_loop(), reports, "e1 e2") == ["R1 5 live", "R1 8 live"]
}

type Seconds = Int where 1 <= it <= 200
type Speed = Int where 0 <= it <= 20
type Wobble = Int where -25 <= it <= 25
type TurnStop = Int where 1 <= it <= 4
type Signal = good(Wobble) | off_course | silent
data Step { seconds: Seconds, speed: Speed, signal: Signal, last_stop: TurnStop }

// How many of the street's stops a bus has passed, this far along a trip.
fn stops_behind(place: Int) -> Size { [100, 1030, 2030, 3030, 3900].count(edge => place > edge) }

// The model is only what was reported: how far the bus got, when, and where it's to turn back.
test "the signs along a street agree with what a bus reported" (steps: List<Step>) {
  schedule = town.schedule(town.trips[..1])
  var buses = Fleet(), now = at("07:55:00"), east = 0
  _ = buses.update([report("12", "07:55:00", "out", 0)], schedule, now)
  var furthest = 0, seen_at = now, last_stop = 4, has_begun = false
  for step in steps.first_items(50) {
    now += step.seconds * 1s
    east = min(east + step.seconds * step.speed, 4000)
    if step.signal is not :silent {
      var point = town.point(east, 500)
      if step.signal is :good(wobble) {
        // A wobble that makes the bus seem to outrun 30 m/s is only believed that far.
        reached = max(furthest, min(east + wobble, furthest + 30 * (now - seen_at).seconds()))
        place = if not has_begun and east + wobble <= 100 { max(east + wobble, 0) } else { reached }
        if now >= at("08:00:00") and stops_behind(place) > stops_behind(furthest) {
          has_begun = true
        }

        furthest = place
        (point, seen_at) = (town.point(east + wobble), now)
      }

      last_stop = step.last_stop
      sent = Report { bus: "12", at: now, trip_id: "out", point, turn_back_stop_id: "e{last_stop}" }
      expect buses.update([sent], schedule, now) == []
    }

    forecast = Forecast(schedule, buses, now)
    is_fresh = now - seen_at <= 90s
    var minutes = List<Int>()
    for stop in 0..=4 {
      rows = rows_at(forecast, "e{stop}", now)
      is_coming = stop < last_stop and furthest <= max(stop * 1000 + 30, 100)
      expect rows.size <= if is_coming { 1 } else { 0 }
      expect rows.any(row => row.basis is :live) == (is_coming and is_fresh)
      for row in rows { minutes.push(row.minutes) }
    }

    expect minutes.is_sorted()
  }
}

// The ways to come to a trip. `start` is the call at which the bus is to begin it.
table Approach | trip_id: Str | departure: Str | stops: Str    | start: Int {
  depot        | "out"        | "08:00:00"     | "e0 e1 e2 e3" | 0
  terminal     | "back"       | "08:26:00"     | "w4 w3 w2 w1" | 0
  turn         | "back"       | "08:26:00"     | "w4 w3 w2 w1" | 2
  lap          | "lap2"       | "08:26:00"     | "l0 l1 l2 l3" | 0
}

// The fleet before the driver signs on. With `former_turn`, the driver has been on the trip back
// once already, when the trip out was to end at that stop.
fn Approach.fleet(self, schedule: Timetable, former_turn: TurnStop? = none) -> Fleet {
  earlier: List<Report> = match self {
    :depot => []
    :terminal => [report("12", "08:14:00", "out", 3450)]
    :turn => [turning("e2", report("12", "08:06:00", "out", 1500))]
    :lap => [report("12", "08:14:00", "lap1", 0, 2550)]
  }

  var buses = Fleet()
  if former_turn is some(stop) and @trip_id == "back" {
    false_start: List<Report> = [
      turning("e{stop}", report("12", "08:02:00", "out", 500)),
      report("12", "08:03:00", "back", 750),
    ]
    expect buses.update(false_start, schedule, at("08:03:00")) == []
  }

  expect buses.update(earlier, schedule, at("08:14:00")) == []
  buses
}

// A report from so many meters along the trip.
fn Approach.report(self, along: Int, now: Moment) -> Report {
  point = match self {
    :depot => town.point(along)
    :terminal | :turn => town.point(4000 - along, 20)
    :lap => town.loop_point(along)
  }

  Report { bus: "12", at: now, trip_id: Text(@trip_id), point, turn_back_stop_id: none }
}

type Along = Int where 0 <= it <= 4000
type Wandering = List<(Seconds, Along)> where it.size <= 12

test "a bus that's at its starting stop in good time is listed, wherever it has been" (
  approach: Approach,
  former_turn: TurnStop?,
  wandering: Wandering,
) {
  schedule = street_and_loop()
  departure = at(approach.departure)
  var buses = approach.fleet(schedule, former_turn), now = departure - 11m
  for (seconds, along) in wandering {
    if now + seconds * 1s >= departure { break }
    now += seconds * 1s
    expect buses.update([approach.report(along, now)], schedule, now) == []
  }

  now += 1s
  expect buses.update([approach.report(approach.start * 1000, now)], schedule, now) == []
  forecast = Forecast(schedule, buses, now)
  for call, stop in approach.stops.words().list() {
    rows = rows_at(forecast, stop, now)
    expect rows.map(row => row.basis.name) == if call < approach.start { [] } else { ["live"] }
    if call == approach.start { expect rows[0].minutes == (departure + call * 4m - now) / 1m }
  }
}

// The timetable's pace is a kilometer in four minutes, and a stop reaches 100 m at most.
test "a late bus is due at each stop when it can drive there, wherever its trip starts" (
  east: Along,
  turn: TurnStop?,
) {
  first_km = each(0..=3)
  stops = List.filled_by(5 - first_km, call => "e{first_km + call}").join(" ")
  schedule = town.schedule([
    TestTrip { id: "in", block: "b", start: 7h + 30m, stops: "w4 w3 w2 w1 w0" },
    TestTrip { id: "t", block: "b", stops, shape: [(0, 0), (4000, 0)] },
  ])
  var reports: List<Report> = [report("12", "08:30:00", "t", east)]
  if turn is some(km) {
    reports.push(turning("w{km - 1}", report("12", "07:45:00", "in", (km - 1) * 1000)))
  }

  now = at("08:30:00")
  for km in first_km..4 {
    distance = km * 1000 - east
    if distance < 0 { continue }
    [row] = rows_at(forecast_after(schedule, reports, now), "e{km}", now)
      else panic("the bus isn't listed once")
    expect (distance - 100) / 250 <= row.minutes <= (distance + 100) / 250
  }
}

// Places are in strides of 30 m from the starting stop, so that none is on the edge of a 100 m
// limit, where rounding would decide.
type FewStrides = Int where -5 <= it <= 5
type Strides = Int where -66 <= it <= 132
type Move = near_start(FewStrides) | nearby(FewStrides) | anywhere(Strides)
type Lateness = Int where -10 <= it <= 10

// How far the bus has got, and when it was last believed.
data Progress { place: Int, at: Moment }

test "a bus goes back only to its starting stop, and only until it has begun" (
  minutes_late: Lateness,
  moves: List<(Seconds, Move)>,
) {
  schedule = street_and_loop()
  approach = each(Approach.depot, :terminal, :turn)
  (departure, start) = (at(approach.departure), approach.start * 1000)
  var buses = approach.fleet(schedule), now = departure + minutes_late * 1m, along = start
  var progress: Progress? = none, has_begun = false
  for (seconds, move) in moves.first_items(30) {
    now += seconds * 1s
    wanted = match move {
      :near_start(strides) => start + 30 * strides
      :nearby(strides) => along + 30 * strides
      :anywhere(strides) => start + 30 * strides
    }

    along = wanted.clamp(start % 30, start % 30 + 3960)  // This keeps it on the street.
    expect buses.update([approach.report(along, now)], schedule, now) == []

    is_at_start = along >= start - 100 and stops_behind(along) <= approach.start
    if progress is some(before) and (has_begun or not is_at_start) {
      place = along.clamp(before.place, before.place + 30 * (now - before.at).seconds())
      if (along - place).abs() <= 100 {
        if now >= departure and stops_behind(place) > stops_behind(before.place) {
          has_begun = true
        }

        progress = Progress { place, at: now }
      }
    } else {
      progress = Progress { place: along, at: now }
    }

    seen = progress else panic("a first position is believed")
    forecast = Forecast(schedule, buses, now)
    for call, stop in approach.stops.words().list() {
      rows = rows_at(forecast, stop, now)
      is_coming = call >= stops_behind(seen.place)
      expect rows.size <= if is_coming { 1 } else { 0 }
      expect rows.any(row => row.basis is :live) == (is_coming and now - seen.at <= 90s)
    }
  }
}

const other_trip = TestTrip {
  id: "other",
  block: "second",
  start: 8h + 20m,
  stops: "e0 e1 e2 e3 e4",
}

// One bus drives out and back, and another follows it out.
fn with_other() -> Timetable { town.schedule(town.trips[..2] + [other_trip]) }

test "a return trip that was keyed by mistake is back once the bus drives on" {
  reports = [
    report("12", "08:00:00", "out", 0),
    report("12", "08:04:00", "out", 1000),
    report("12", "08:04:30", "back", 1100),
    report("12", "08:05:00", "out", 1250),
  ]
  expect signs(street_and_loop(), reports, "e1 e2 w4 w3 w2")
    == ["", "R1 3 live", "R1 21 live", "R1 25 live", "R1 29 live"]
}

test "another bus's trip that was keyed by mistake is back once the bus drives, and no sooner" {
  reports = [
    report("12", "07:55:00", "other", 0),
    report("12", "07:56:00", "out", 0),
    report("12", "08:02:00", "out", 500),
  ]
  expect signs(with_other(), reports[..2], "e0") == ["R1 4 live"]
  expect signs(with_other(), reports, "e0 e1") == ["R1 18 timetable", "R1 2 live, R1 22 timetable"]
}

test "a trip whose last row ordered a turn stays off" {
  reports = [
    turning("e2", report("12", "07:55:00", "other", 0)),
    report("12", "07:56:00", "out", 0),
    report("12", "08:02:00", "out", 500),
  ]
  expect signs(with_other(), reports, "e0 e3") == ["", "R1 10 live"]
}

test "a trip that the bus has begun stays off" {
  reports = [
    report("12", "08:20:00", "other", 0),
    report("12", "08:22:00", "other", 500),
    report("12", "08:22:30", "out", 600),
    report("12", "08:24:00", "out", 1100),
  ]
  expect signs(with_other(), reports, "e2") == ["R1 3 live"]
}

test "a wrong key stays forgotten when the file is read again, even if the next row has its time" {
  schedule = street_and_loop()
  now = at("08:02:00")
  reports = [
    report("12", "08:00:00", "out", 0),
    report("12", "08:02:00", "back", 500),
    report("12", "08:02:00", "out", 500),
  ]
  var buses = Fleet()
  for _ in 0..2 {
    expect buses.update(reports, schedule, now) == []
    expect live_minutes(Forecast(schedule, buses, now), "w4", now) == [[24]]
  }
}

data KeyedRow { keyed: Keyed, has_fix: Bool, turns: Bool }

// Bus 12 drives out, too early to seem to begin any other trip. Bus 13 may be on the trip follower.
test "once a bus drives, the signs are as if its driver had keyed nothing else, apart from turns" (
  rows: List<KeyedRow>,
  has_company: Bool,
) {
  var reports: List<Report> = [report("12", "08:00:00", "out", 0)]
  if has_company { reports.push(report("13", "08:00:00", "follower", 0)) }
  for step, row in rows.first_items(16) {
    sent = row.keyed.report(at("08:00:15") + step * 15s, step * 60, row.has_fix)
    reports.push(
      if row.turns {
        turning(if row.keyed is :back { "w2" } else { "e2" }, sent)
      } else {
        sent
      }
    )
  }

  reports.push(report("12", "08:04:30", "out", 1100))
  meant = reports.filter(sent => {
    last_row = reports.last_where(later => later.bus == sent.bus and later.trip_id == sent.trip_id)
    sent.bus == "13" or sent.trip_id == "out" or last_row?.turn_back_stop_id is not none
  })

  (schedule, now) = (town.schedule(), at("08:04:30"))
  var mistaken = Fleet(), careful = Fleet()
  _ = mistaken.update(reports, schedule, now)
  _ = careful.update(meant, schedule, now)
  expect Forecast(schedule, mistaken, now).arrivals == Forecast(schedule, careful, now).arrivals
}

// The trip out reaches e2 at 08:08 and leaves it at 08:18. The trip back leaves at 08:36.
const layover_trips: List<TestTrip> = [
  TestTrip { ..town.trips[0], waits: [(2, 10)] },
  TestTrip { ..town.trips[1], start: 8h + 36m },
]

test "a bus is held at its layover, unless it's late or has gone by" {
  (left_at, clock, east, expected) = each(
    ("08:00:00", "08:08:00", 2000, "R1 10 live|R1 14 live"),
    ("08:15:00", "08:21:00", 1500, "R1 2 live|R1 6 live"),
    ("08:00:00", "08:10:00", 2500, "|R1 2 live"),
  )
  reports = [report("12", left_at, "out", 0), report("12", clock, "out", east)]
  expect signs(town.schedule(layover_trips), reports, "e2 e3").join("|") == expected
}

test "a layover isn't taken for traffic" {
  var reports = List.filled_by(20, minute => {
    east = 250 * (min(minute, 8) + max(minute - 18, 0))
    report("12", "08:{minute.zero_pad(2)}:00", "out", east)
  })

  reports.push(report("13", "08:19:00", "other", 0))
  expect signs(town.schedule(layover_trips + [other_trip]), reports, "e1 e2")
    == ["R1 4 live", "R1 8 live"]
}

test "a layover doesn't slow a late bus on its way to the stop where it joins" {
  schedule = town.schedule([town.trips[0], TestTrip { ..town.trips[1], waits: [(3, 20)] }])
  reports = [
    turning("e2", report("12", "08:20:00", "out", 2000)),
    report("12", "08:45:00", "back", 2900),
  ]
  expect signs(schedule, reports, "w2 w1") == ["R1 3 live", "R1 13 live"]
}

test "a bus that's first seen at its layover isn't put on its way back along the same street" {
  trip = TestTrip { id: "t", stops: "e0 e1 e2 e1 e0", waits: [(1, 30)] }
  expect signs(town.schedule([trip]), [report("12", "08:30:00", "t", 1000)], "e1 e2")
    == ["R1 4 live, R1 12 live", "R1 8 live"]
}

// The trips out and back, with this `pickup_type` at e2 and at w2.
fn with_pickup_type(cell: Text) -> Timetable {
  town.schedule(town.trips[..2].map(trip => TestTrip { ..trip, pickup_types: ["", "", cell] }))
}

test "a bus isn't listed where it only lets riders off" {
  (cell, expected) = each(("1", ""), ("0", "R1 6 live"), ("2", "R1 6 live"), ("3", "R1 6 live"))
  reports = [report("12", "08:00:00", "out", 0), report("12", "08:02:00", "out", 500)]
  expect signs(with_pickup_type(cell), reports, "e1 e2 e3") == ["R1 2 live", expected, "R1 10 live"]
}

test "a bus can turn back and join where it only lets riders off" {
  reports = [
    turning("e2", report("12", "08:06:00", "out", 1500)),
    report("12", "08:08:00", "back", 2000),
  ]
  expect signs(with_pickup_type("1"), reports, "e3 w3 w2 w1") == ["", "", "", "R1 30 live"]
}

// The trip out is due at its terminal at 08:16, and the trip back leaves at 08:22:30.
fn short_turnaround() -> Timetable {
  town.schedule([town.trips[0], TestTrip { ..town.trips[1], start: 8h + 22m + 30s }])
}

fn held_at_e1() -> List<Report> {
  [report("12", "08:00:00", "out", 0), ordered("08:09:30", report("12", "08:04:00", "out", 1000))]
}

test "a held bus is shown when it will leave, and its later stops and trips count from then" {
  expect signs(short_turnaround(), held_at_e1(), "e1 e2 w4")
    == ["R1 5 live", "R1 9 live", "R1 22 live"]
  not_held = [report("12", "08:00:00", "out", 0), report("12", "08:04:00", "out", 1000)]
  expect signs(short_turnaround(), not_held, "e1 e2 w4") == ["R1 0 live", "R1 4 live", "R1 18 live"]
}

test "an empty leave_at calls the order off" {
  expect signs(short_turnaround(), held_at_e1() + [report("12", "08:05:00", "out", 1000)], "e1 e2")
    == ["R1 0 live", "R1 4 live"]
}

test "a row without a usable position still gives an order, or calls it off" {
  unplaced = Report {
    ..report("12", "08:05:00", "out", 0),
    point: each(none, some(town.point(1000, 500))),
  }

  expect signs(short_turnaround(), held_at_e1() + [unplaced], "e1") == ["R1 0 live"]
  expect signs(short_turnaround(), held_at_e1() + [ordered("08:12:30", unplaced)], "e1")
    == ["R1 7 live"]
}

test "an order stands while the bus is stale, and until the timetable takes over" {
  expect signs(short_turnaround(), held_at_e1(), "e1", at("08:06:00")) == ["R1 3 stale"]
  expect signs(short_turnaround(), held_at_e1(), "e2", at("08:06:00")) == ["R1 7 stale"]

  silent = [ordered("08:06:30", report("12", "07:20:00", "out", 0))]
  expect signs(short_turnaround(), silent, "e0", at("07:50:00")) == ["R1 16 stale"]
  expect signs(short_turnaround(), silent, "e0", at("07:50:01")) == ["R1 9 timetable"]
}

test "an order is for the first stop that the bus hasn't passed, which it still has to get to" {
  (clock, expected) =
    each(("08:10:30", "|R1 5 live|R1 9 live"), ("08:06:30", "|R1 3 live|R1 7 live"))
  reports = [
    report("12", "08:00:00", "out", 0),
    ordered(clock, report("12", "08:05:00", "out", 1250)),
  ]
  expect signs(short_turnaround(), reports, "e1 e2 e3").join("|") == expected
}

test "an order replaces the timetable's departure, but only for a bus that has a position" {
  (clock, expected) = each(
    ("07:55:30", "R1 5 live|R1 9 live"),
    ("08:06:30", "R1 16 live|R1 20 live"),
    ("07:40:00", "R1 0 live|R1 4 live"),
  )
  waiting = ordered(clock, report("12", "07:50:00", "out", 0))
  expect signs(short_turnaround(), [waiting], "e0 e1").join("|") == expected
  expect signs(short_turnaround(), [Report { ..waiting, point: none }], "e0 e1")
    == ["R1 10 timetable", "R1 14 timetable"]
}

test "an order cuts a rest short" {
  (arrival, resting) =
    (report("12", "08:30:00", "out", 4000), report("12", "08:31:00", "back", 4000))
  expect signs(short_turnaround(), [arrival, resting], "w4") == ["R1 4 live"]
  expect signs(short_turnaround(), [arrival, ordered("08:32:30", resting)], "w4 w3")
    == ["R1 1 live", "R1 5 live"]
}

test "an order has no effect where the trip ends" {
  last = report("12", "08:14:00", "out", 3500)
  reports = [report("12", "08:00:00", "out", 0), each(last, ordered("08:40:30", last))]
  expect signs(short_turnaround(), reports, "w4") == ["R1 8 live"]
}

test "an order has no effect where the bus turns back" {
  last = turning("e2", report("12", "08:05:00", "out", 1250))
  reports = [report("12", "08:00:00", "out", 0), each(last, ordered("08:40:30", last))]
  expect signs(short_turnaround(), reports, "e2 w4 w2") == ["", "", "R1 25 live"]
}

test "an order can hold a bus at its layover, but the signs never have it leave there early" {
  (clock, expected) =
    each(("08:20:30", "R1 12 live|R1 16 live"), ("08:12:30", "R1 10 live|R1 14 live"))
  reports = [
    report("12", "08:00:00", "out", 0),
    ordered(clock, report("12", "08:08:00", "out", 2000)),
  ]
  expect signs(town.schedule(layover_trips), reports, "e2 e3").join("|") == expected
}

test "an order for a stop just short of the terminal still delays the next trip" {
  schedule = town.schedule([TestTrip { ..town.trips[0], stops: "e0 e4 w4" }, town.trips[1]])
  arrived = report("12", "08:16:00", "out", 4000)
  expect signs(schedule, [arrived], "e4 w4") == ["", "R1 10 live"]
  expect signs(schedule, [ordered("08:30:30", arrived)], "e4 w4") == ["", "R1 19 live"]
}

test "a bus that's held beyond a sign's reach isn't listed, and one long overdue to leave is" {
  (leave_at, expected) = each(
    (at("09:34:00"), "R1 90 live"),
    (at("09:34:01"), ""),
    (Moment.from_seconds(253_402_300_799), ""),
    (Moment.from_seconds(-62_135_596_800), "R1 0 live"),
  )
  held = Report { ..report("12", "08:04:00", "out", 1000), leave_at }
  expect signs(short_turnaround(), [held], "e1") == [expected]
}

data OrderedRow {
  is_bus_12: Bool,
  seconds: Seconds,
  keyed: Keyed,
  east: Along?,
  turn: TurnStop?,
  leave_in: Lateness?,
}

// No two rows have the same time, so an arrival's `seen_at` shows whose it is.
test "a bus's orders change nothing for another bus, or for the timetable" (
  rows: List<OrderedRow>,
) {
  schedule = town.schedule()
  var with_orders = Fleet(), without = Fleet(), now = at("07:55:00"), times_of_12 = List<Moment?>()
  for row in rows.first_items(30) {
    now += row.seconds * 1s
    sent = Report {
      ..row.keyed.report(now, row.east else 0, has_fix: row.east is not none),
      bus: if row.is_bus_12 { "12" } else { "13" },
      turn_back_stop_id: row.turn.map(stop => "e{stop}"),
      leave_at: row.leave_in.map(minutes => now + minutes * 3m),
    }

    if row.is_bus_12 { times_of_12.push(now) }
    _ = with_orders.update([sent], schedule, now)
    unordered = if row.is_bus_12 { Report { ..sent, leave_at: none } } else { sent }
    _ = without.update([unordered], schedule, now)
    expect arrivals_except(times_of_12, Forecast(schedule, with_orders, now))
      == arrivals_except(times_of_12, Forecast(schedule, without, now))
  }
}

fn arrivals_except(seen_at: [Moment?], forecast: Forecast) -> List<List<Arrival>> {
  forecast.arrivals.map((_, coming) => coming.filter(arrival => not seen_at.has(arrival.seen_at)))
}

test "a held bus gives the same travel times as it would without its order" {
  jam = crawl("12", "out") + crawl("13", "follower")
  waiting = [report("20", "08:29:00", "north", 1000)]
  expect route_2_at_e3(jam.map(sent => ordered("08:20:00", sent)) + waiting) == (14, :live)
}

// The trip out reaches e1 at 08:04, and leaves this stop at 08:14.
fn with_two_calls(stop: Text, east: Int, is_e1_listed: Bool) -> Timetable {
  pickup_type = if is_e1_listed { "0" } else { "1" }
  calls = [
    town.call("e0", (0, 0), 0),
    TestCall { ..town.call("e1", (1000, 0), 4), pickup_type },
    town.call(stop, (east, 0), 14),
    town.call("e2", (2000, 0), 18),
    town.call("e3", (3000, 0), 22),
    town.call("e4", (4000, 0), 26),
  ]
  town.schedule([TestTrip { id: "out", calls }])
}

test "a wait that's written as the same stop twice counts down, and a late bus doesn't make it" {
  schedule = with_two_calls("e1", 1000, is_e1_listed: each(true, false))
  waiting = [
    report("12", "08:00:00", "out", 0),
    report("12", "08:04:00", "out", 1000),
    report("12", "08:04:30", "out", 1000),
  ]
  expect signs(schedule, waiting, "e1 e2") == ["R1 9 live", "R1 13 live"]
  expect signs(schedule, waiting + [report("12", "08:13:30", "out", 1000)], "e1 e2")
    == ["R1 0 live", "R1 4 live"]
  late = [report("12", "08:15:00", "out", 0), report("12", "08:17:00", "out", 500)]
  expect signs(schedule, late, "e1 e2") == ["R1 2 live", "R1 6 live"]
}

test "a wait that's written as a drop-off bay and a boarding bay counts down" {
  schedule = with_two_calls("bay", 1015, is_e1_listed: false)
  waiting = [
    report("12", "08:00:00", "out", 0),
    report("12", "08:04:00", "out", 1000),
    report("12", "08:04:30", "out", 1015),
  ]
  expect signs(schedule, waiting, "e1 bay e2") == ["", "R1 9 live", "R1 13 live"]
  expect signs(schedule, waiting + [report("12", "08:13:30", "out", 1015)], "e1 bay e2")
    == ["", "R1 0 live", "R1 4 live"]
}

test "the time to a call that's over 30 m on is driving, and not a wait" {
  (east, expected) = each((1030, "R1 4 live"), (1031, "R1 14 live"))
  waiting = [report("12", "08:00:00", "out", 0), report("12", "08:13:30", "out", 1000)]
  expect signs(with_two_calls("bay", east, is_e1_listed: false), waiting, "e2") == [expected]
}

test "a late bus doesn't sit out a wait between its last two calls" {
  schedule =
    town.schedule([TestTrip { ..town.trips[0], stops: "e0 e1 e2 e3 e4 w4" }, town.trips[1]])
  expect signs(schedule, [report("12", "08:27:00", "out", 3030)], "w4") == ["R1 9 live"]
}

test "a trip that only calls at one stop is listed only if it has a shape to go round" {
  circuit: List<town.Spot> = [(0, 0), (500, 0), (500, 500), (0, 0)]
  (shape, expected) = each((circuit, "R1 5 timetable"), ([], ""))
  schedule = town.schedule([TestTrip { id: "t", stops: each("e0 e0", "e0 e0 e0"), shape }])
  expect signs(schedule, [], "e0", at("07:55:00")) == [expected]
}

type BayGap = Int where 1 <= it <= 30
type WaitMinutes = Int where 2 <= it <= 20
type Bays = List<(BayGap, WaitMinutes)> where 1 <= it.size <= 3

// The bus keeps to the timetable, and reports each minute. Each sign is right to within a minute.
test "waits in the bays after a stop count down, and slow no bus that comes later" (
  km: TurnStop?,
  bays: Bays,
) {
  var calls = List<TestCall>(), minute = 0, route = List<Int>()
  for stop in 0..=5 {
    var east = 1000 * stop
    calls.push(town.call("e{stop}", (east, 0), minute))
    for index, (gap, wait) in bays.first_items(if stop == (km else 0) { 3 } else { 0 }) {
      (east, minute) = (east + gap, minute + wait)
      calls.push(town.call("bay{index}", (east, 0), minute))
      route.grow_by(wait, east)
    }

    for quarter in 0..4 { route.push(east + 250 * quarter) }
    minute += 4
  }

  schedule = town.schedule([TestTrip { id: "out", calls }])
  var buses = Fleet()
  for step, east in route.first_items(route.size - 4) {
    now = at("08:00:00") + step * 1m
    sent = Report { ..report("12", "08:00:00", "out", east), at: now }
    expect buses.update([sent], schedule, now) == []
    forecast = Forecast(schedule, buses, now)
    for call in calls[..calls.size - 1] {
      due = (call.departure else 0s) / 1m - step
      if due <= 0 { continue }
      [[minutes]] = live_minutes(forecast, call.stop, now) else panic("the bus isn't listed once")
      expect (minutes - due).abs() <= 1
    }
  }

  trip = schedule.blocks[0][0].value
  for call in 1..trip.calls.size {
    link = travel_times.link_to(trip, call)
    expect buses.traffic.estimate(link, 4m, at("08:00:00") + route.size * 1m - 4m) < 4m + 45s
  }
}

// The trip out goes to 1,100 m, and comes back along the same line.
fn out_and_back() -> Timetable {
  calls = [
    town.call("s", (0, 0), 0),
    town.call("a", (1000, 0), 4),
    town.call("b", (1100, 0), 5),
    town.call("c", (500, 0), 8),
    town.call("z", (0, 0), 10),
  ]
  town.schedule([TestTrip { id: "out", calls, shape: [(0, 0), (1100, 0), (0, 0)] }])
}

test "a bus that stands still isn't put on its way back, until it moves off" {
  start: List<Report> = [report("12", "08:00:00", "out", 0)]
  standing = [
    report("12", "08:04:00", "out", 1000),
    report("12", "08:04:30", "out", 1000),
    report("12", "08:05:00", "out", 990),
  ]
  expect signs(out_and_back(), start + standing, "a b c") == ["R1 0 live", "R1 1 live", "R1 4 live"]
  expect signs(out_and_back(), start + standing.map(row => ordered("08:10:30", row)), "a b c")
    == ["R1 5 live", "R1 6 live", "R1 9 live"]
  expect signs(out_and_back(), start + standing + [report("12", "08:06:00", "out", 750)], "a b c")
    == ["", "", "R1 1 live"]
}

test "a bus may have gone round if it's over 30 m away, or wasn't placed for over 90 seconds" {
  (clock, east, expected) = each(
    ("08:05:30", 1000, "R1 0 live|R1 1 live|R1 4 live"),
    ("08:05:30", 970, "R1 0 live|R1 1 live|R1 4 live"),
    ("08:05:30", 969, "||R1 2 live"),
    ("08:05:31", 1000, "||R1 2 live"),
    ("08:06:00", 1000, "||R1 2 live"),
  )
  reports = [
    report("12", "08:00:00", "out", 0),
    report("12", "08:04:00", "out", 1000),
    report("12", clock, "out", east),
  ]
  expect signs(out_and_back(), reports, "a b c").join("|") == expected
}

test "a GPS wobble at a terminal doesn't take a bus round its U-turn" {
  calls = [
    town.call("s", (0, 0), 0),
    town.call("a", (-1000, 20), 4),
    town.call("z", (-2000, 20), 8),
  ]
  shape: List<town.Spot> = [(0, 0), (150, 0), (150, 20), (-2000, 20)]
  schedule = town.schedule([TestTrip { id: "out", calls, shape }])
  reports = [
    report("12", "08:01:00", "out", 0),
    report("12", "08:01:30", "out", 0, 15),
    report("12", "08:02:00", "out", 0),
  ]
  expect signs(schedule, reports, "s a") == ["R1 0 live", "R1 4 live"]
}

test "a stop before a U-turn is on the way out, though it's mapped nearer the opposite lane" {
  turn = each(1090, 1110)
  calls = [
    town.call("s", (0, 0), 0),
    town.call("a", (1000, 20), 4),
    town.call("b", (turn, 12), 5),
    town.call("z", (0, 25), 10),
  ]
  schedule =
    town.schedule([TestTrip { id: "out", calls, shape: [(0, 0), (turn, 0), (turn, 25), (0, 25)] }])
  reports = [
    report("12", "08:00:00", "out", 0),
    report("12", "08:04:00", "out", 1000),
    report("12", "08:04:30", "out", 1080),
    report("12", "08:05:00", "out", 1020, 25),
  ]
  expect schedule.unusable_shapes.is_empty()
  expect signs(schedule, reports[..2], "a b") == ["R1 0 live", "R1 1 live"]
  expect signs(schedule, reports, "a b") == ["", ""]
}

// The point so many meters from e0, by a way that's 2,000 m long from e1 to e2.
fn on_long_way(along: Int) -> town.Spot {
  aside = (along - 1200).clamp(0, 500) - (along - 2300).clamp(0, 500)
  (along - (along - 1200).clamp(0, 500) - (along - 2300).clamp(0, 500), aside)
}

// Reports every 30 s from a bus that drives from e0 to beyond e2, which it reaches at this minute
// after 08:00. Halfway from e1, it's stuck for ten minutes, unless it goes the long way round.
fn past_the_jam(trip: TestTrip, minute: Int) -> List<Report> {
  steps = if trip.shape.is_empty() { 28 } else { 8 }
  List.filled_by(8 + steps + 4, step => {
    (east, north) = if trip.shape.is_empty() {
      (125 * (step - (step - 12).clamp(0, 20)), 0)
    } else {
      on_long_way(125 * (step + (step - 8).clamp(0, 8)))
    }

    Report {
      ..report(trip.id, "08:00:00", trip.id, 0),
      at: at("08:00:00") + minute * 1m + (step - 8 - steps) * 30s,
      point: town.point(east, north),
    }
  })
}

test "buses that take other streets don't wipe out a jam" {
  long_way = [0, 1200, 1700, 2300, 2800, 5000].map(along => on_long_way(along))
  straight = TestTrip { ..town.trips[0], block: "" }
  (others, goes_round, expected) =
    each((0, false, "R1 18 live"), (5, false, "R1 18 live"), (5, true, "R1 8 live"))
  var planned = List<TestTrip>(), reports = List<Report>()
  for minute in [8, 9, 10, 14, 15, 16, 17, 18].first_items(3 + others) {
    trip = if minute <= 10 {
      TestTrip { ..straight, id: "{minute}", start: 8h + (minute - 18) * 1m }
    } else {
      TestTrip {
        ..straight,
        id: "{minute}",
        route: "2",
        start: 8h + (minute - 8) * 1m,
        shape: copy long_way[..],
      }
    }

    reports.append(past_the_jam(trip, minute))
    planned.push(trip)
  }

  planned.push(TestTrip {
    ..straight,
    start: 8h + 25m + 30s,
    shape: if goes_round { copy long_way[..] } else { [] },
  })

  reports.push(report("12", "08:25:00", "out", 0))
  expect signs(town.schedule(planned), reports, "e1 e2") == ["R1 4 live", expected]
}
