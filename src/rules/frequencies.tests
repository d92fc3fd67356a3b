// What the signs show for trips that are planned by frequency.
import ../fleet { Fleet }
import ../forecast { Forecast, shown, signs }
import ../positions { Report }
import ../town { TestPeriod, TestTrip, at, exact_trip, interval_trip }

test "an exact trip departs at each headway, but not at its period's end" {
  expect signs(town.schedule([exact_trip]), [], "e1", at("07:58:00"))
    == ["R1 6 timetable, R1 16 timetable, R1 26 timetable"]
}

test "a pattern is never listed itself" {
  expect signs(town.schedule([each(exact_trip, interval_trip)]), [], "e1", at("04:58:00")) == [""]
}

test "each period counts from its own start, on the trip's days, and may run past midnight" {
  owl = TestTrip {
    ..exact_trip,
    periods: [
      TestPeriod { start: 24h + 10m, end: 24h + 30m + 1s, headway: 20m },
      TestPeriod { start: 23h, end: 24h + 10m, headway: 65m },
    ],
  }

  expect signs(town.schedule([owl]), [], "e0", at("00:00:00") + 24h)
    == ["R1 5 timetable, R1 10 timetable, R1 30 timetable"]
  expect signs(town.schedule([owl]), [], "e0", at("00:00:00")) == [""]
}

test "a departure may be earlier than its pattern's own times" {
  late_pattern = TestTrip { ..exact_trip, start: 38h }
  expect signs(town.schedule([late_pattern]), [], "e1", at("08:15:00")) == ["R1 9 timetable"]
}

test "a headway that's longer than its period gives one departure" {
  period = TestPeriod { start: 8h, end: 9h, headway: Duration.from_seconds(Int.max_value()) }
  expect signs(
    town.schedule([TestTrip { ..exact_trip, periods: [period] }]),
    [],
    "e0",
    at("07:58:00"),
  ) == ["R1 2 timetable"]
}

// A bus on the trip out, so many meters east of e0.
fn on(start_time: Duration?, clock: Str, east: Int, bus: Str = "12") -> Report {
  Report { ..town.report(bus, clock, "out", east), start_time }
}

test "a bus takes the place of the exact departure that it names, and of no other" {
  reports = [on(8h + 10m, "08:12:00", 0), on(8h + 10m, "08:17:00", 1250)]
  expect signs(town.schedule([exact_trip]), reports, "e1 e2")
    == ["R1 7 timetable", "R1 3 live, R1 11 timetable"]
}

test "a bus that names no departure is out of service" {
  (trip, start_time) = each<(TestTrip, Duration?)>(
    (exact_trip, 8h + 11m),
    (exact_trip, 7h + 50m),
    (exact_trip, 8h + 30m),
    (exact_trip, none),
    (interval_trip, none),
    (interval_trip, 9h + 12m + 1s),
    (interval_trip, 4h + 55m + 59s),
    (interval_trip, 32h + 10m),
  )
  (schedule, now) = (town.schedule([trip]), at("08:12:00"))
  var buses = Fleet()
  expect buses.update([on(8h + 10m, "08:11:00", 0), on(start_time, "08:12:00", 0)], schedule, now)
    == ["bus 12: trip out needs the start_time of a departure that runs at that time"]
  expect not shown(Forecast(schedule, buses, now), "e2", now).contains("live")
}

test "an ordinary trip ignores start_time" {
  reports = [on(8h + 30m, "08:00:00", 0), on(each(none, some(9h)), "08:05:00", 1250)]
  expect signs(town.schedule(town.trips[..1]), reports, "e1 e2") == ["", "R1 3 live"]
}

test "a bus may name a departure of an interval trip outside its periods" {
  expect signs(town.schedule([interval_trip]), [on(13h + 7s, "12:58:00", 0)], "e0 e2")
    == ["R1 2 live", "R1 10 live"]
}

test "a departure has its pattern's layovers" {
  trip = TestTrip { ..interval_trip, waits: [(2, 10)] }
  reports = [on(13h, "13:00:00", 0), on(13h, "13:08:00", 2000)]
  expect signs(town.schedule([trip]), reports, "e2 e3") == ["R1 10 live", "R1 14 live"]
}

test "a bus on a departure isn't given the next trip of the pattern's block" {
  expect signs(town.schedule([exact_trip, town.trips[1]]), [on(8h, "08:20:00", 0)], "w4")
    == ["R1 6 timetable"]
}

test "a stop stays passed on a departure that has begun, whatever its driver keys" {
  reports = [
    on(13h, "13:00:00", 0),
    on(13h, "13:05:00", 1250),
    on(13h + 10m, "13:05:10", 0),
    on(13h, "13:05:20", 0),
  ]
  expect signs(town.schedule([interval_trip]), reports, "e0 e1 e2") == ["", "", "R1 2 live"]
}

test "an exact departure that was keyed by mistake is back once the bus drives" {
  reports = [
    on(8h + 20m, "08:09:00", 0),
    on(8h + 10m, "08:10:00", 0),
    on(8h + 10m, "08:12:00", 500),
  ]
  expect signs(town.schedule([exact_trip]), reports[..2], "e1") == ["R1 4 live"]
  expect signs(town.schedule([exact_trip]), reports, "e1") == ["R1 2 live, R1 12 timetable"]
}

test "an interval departure that was keyed by mistake is never listed again" {
  reports = [
    on(13h + 20m, "13:09:00", 0),
    on(13h + 10m, "13:10:00", 0),
    on(13h + 10m, "13:12:00", 500),
  ]
  expect signs(town.schedule([interval_trip]), reports[..2], "e1") == ["R1 4 live"]
  expect signs(town.schedule([interval_trip]), reports, "e1") == ["R1 2 live"]
}

test "an interval is shown while its period is in force at that stop" {
  (clock, rows) = each(
    ("08:07:00", ""),
    ("08:07:59", ""),
    ("08:08:00", "R1 10 every"),
    ("08:09:00", "R1 10 every"),
    ("09:07:00", "R1 10 every"),
    ("09:08:00", "R1 8 every"),
    ("09:09:00", "R1 8 every"),
    ("10:07:00", "R1 8 every"),
    ("10:07:59", "R1 8 every"),
    ("10:08:00", ""),
    ("10:09:00", ""),
  )

  // It goes by the clock as the sign asks, even if the forecast has been held up.
  made = Forecast(town.schedule([interval_trip]), Fleet(), at(clock) - each(0s, 5m))
  expect shown(made, "e2", at(clock)) == rows and shown(made, "e4", at(clock)) == ""
}

test "a call that takes no riders shows no interval" {
  trip = TestTrip { ..interval_trip, pickup_types: ["", "", "1", "2"] }
  expect signs(town.schedule([trip]), [], "e2 e3", at("08:30:00")) == ["", "R1 10 every"]
}

test "a period is shifted by the time from leaving the first stop to leaving this one" {
  trip = TestTrip { ..interval_trip, waits: [(0, 5), (2, 10)] }
  (clock, rows) = each(("08:17:59", ""), ("08:18:00", "R1 10 every"))
  expect signs(town.schedule([trip]), [], "e2", at(clock)) == [rows]
}

test "stops that share a sign show only the shorter of their intervals" {
  now = at("09:05:00")
  made = Forecast(town.schedule([interval_trip], plaza: ["e1", "e2"]), Fleet(), now)
  expect shown(made, "plaza", now) == "R1 8 every"
}

fn two_departures(turn_back_stop_id: Text? = none) -> List<Report> {
  [
    Report { ..on(8h + 13m, "08:13:00", 0), turn_back_stop_id },
    Report { ..on(8h + 13m, "08:19:00", 1500), turn_back_stop_id },
    on(8h + 24m, "08:19:00", 0, bus: "15"),
  ]
}

test "an interval follows the buses of its route, and no position changes it" {
  expect signs(town.schedule([interval_trip]), two_departures(), "e1 e2")
    == ["R1 9 live, R1 10 every", "R1 2 live, R1 13 live, R1 10 every"]
  expect signs(town.schedule([interval_trip]), two_departures("e2"), "e2")
    == ["R1 13 live, R1 10 every"]
}

test "a bus that has ended one departure is listed afresh for its next" {
  reports = [
    on(9h + 20m, "09:20:00", 0),
    on(9h + 20m, "09:36:00", 4000),
    on(10h + 5m, "10:03:00", 0),
  ]
  expect signs(town.schedule([interval_trip]), reports, "e0 e1")
    == ["R1 2 live", "R1 6 live, R1 8 every"]
}

const five_minutes = TestPeriod { start: 8h, end: 9h, headway: 300s }

const three_routes: List<TestTrip> = [
  interval_trip,
  TestTrip { ..interval_trip, id: "second", route: "2", periods: [five_minutes] },
  TestTrip { ..interval_trip, id: "third", route: "3", start: 8h + 40m, periods: [] },
]

const shared_rows = "R1 2 live, R2 5 every, R3 29 timetable, R1 13 live, R1 10 every"

test "intervals are shared out like any row" {
  expect signs(town.schedule(three_routes), two_departures(), "e2") == [shared_rows]
  expect signs(town.schedule(three_routes), two_departures(), "e2", room: 2)
    == ["R1 2 live, R2 5 every"]
}

test "a route's longer interval is shown only if it has another destination" {
  (headsign, added) = each(("Centro", ""), ("Norte", ", R1 20 every"))
  period = TestPeriod { ..five_minutes, headway: 1200s }
  another = TestTrip { ..interval_trip, id: "another", headsign, periods: [period] }
  expect signs(town.schedule(three_routes + [another]), two_departures(), "e2")
    == ["{shared_rows}{added}"]
}

test "a period and its departures belong to their service day, even past midnight" {
  owl = TestTrip { ..interval_trip, periods: [TestPeriod { start: 23h, end: 25h, headway: 900s }] }
  reports = [on(24h + 25m, "00:25:00", 0), on(24h + 25m, "00:30:00", 1250)]
  on_saturday = reports.map(report => Report { ..report, at: report.at + 24h })
  expect signs(town.schedule([owl]), on_saturday, "e2") == ["R1 3 live, R1 15 every"]
  expect signs(town.schedule([owl]), [], "e2", at("00:30:00")) == [""]
}
