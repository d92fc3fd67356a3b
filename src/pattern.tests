// What the signs show for trips that are planned by frequency.
import ./fleet { Fleet }
import ./forecast { Forecast }
import ./positions { Report }
import ./town { TestPeriod, TestTrip, at, exact_trip, interval_trip }

fn shown(made: Forecast, stop: Str, now: Moment, room: Size = 16) -> Text {
  rows = made.rows(stop, room, now) else panic("no such stop")
  rows.map(row => "{row.banner.route_name} {row.minutes} {row.basis.name}").join(", ")
}

// A sign in a town that has no buses.
fn sign(planned: [TestTrip], stop: Str, now: Moment) -> Text {
  shown(Forecast(town.schedule(planned), Fleet(), now), stop, now)
}

test "an exact trip departs at each headway, but not at its period's end" {
  expect sign([exact_trip], "e1", at("07:58:00"))
    == "R1 6 timetable, R1 16 timetable, R1 26 timetable"
}

test "a pattern is never listed itself" {
  expect sign([each(exact_trip, interval_trip)], "e1", at("04:58:00")) == ""
}

test "each period counts from its own start, on the trip's days, and may run past midnight" {
  owl = TestTrip {
    ..exact_trip,
    periods: [
      TestPeriod { start: 24h + 10m, end: 24h + 30m + 1s, headway: 20m },
      TestPeriod { start: 23h, end: 24h + 10m, headway: 65m },
    ],
  }

  expect sign([owl], "e0", at("00:00:00") + 24h)
    == "R1 5 timetable, R1 10 timetable, R1 30 timetable"
  expect sign([owl], "e0", at("00:00:00")) == ""
}

test "a departure may be earlier than its pattern's own times" {
  late_pattern = TestTrip { ..exact_trip, start: 30 * 60 }
  expect sign([late_pattern], "e1", at("08:15:00")) == "R1 9 timetable"
}

test "a headway that's longer than its period gives one departure" {
  period = TestPeriod { start: 8h, end: 9h, headway: Duration.from_seconds(Int.max_value()) }
  expect sign([TestTrip { ..exact_trip, periods: [period] }], "e0", at("07:58:00"))
    == "R1 2 timetable"
}

// A bus on the trip out, so many meters east of e0.
fn on(start_time: Duration?, clock: Str, east: Int, bus: Str = "12") -> Report {
  Report { ..town.report(bus, clock, "out", east), start_time }
}

// These signs, at the time of the last report.
fn signs(planned: [TestTrip], reports: [Report], stops: Str, room: Size = 16) -> List<Text> {
  (schedule, now) = (town.schedule(planned), reports[reports.size - 1].at)
  var buses = Fleet()
  expect buses.update(reports, schedule, now) == []
  made = Forecast(schedule, buses, now)
  stops.words().map(stop => shown(made, stop, now, room))
}

test "a bus takes the place of the exact departure that it names, and of no other" {
  reports = [on(8h + 10m, "08:12:00", 0), on(8h + 10m, "08:17:00", 1250)]
  expect signs([exact_trip], reports, "e1 e2") == ["R1 7 timetable", "R1 3 live, R1 11 timetable"]
}

test "a bus that names no departure is out of service" {
  (trip, start_time) = each<(TestTrip, Duration?)>(
    (exact_trip, 8h + 11m),
    (exact_trip, 7h + 50m),
    (exact_trip, 8h + 30m),
    (exact_trip, none),
    (interval_trip, none),
    (interval_trip, 9h + 12m + 1s),
    (interval_trip, 4h + 55m + 59s),
    (interval_trip, 32h + 10m),
  )
  (schedule, now) = (town.schedule([trip]), at("08:12:00"))
  var buses = Fleet()
  expect buses.update([on(8h + 10m, "08:11:00", 0), on(start_time, "08:12:00", 0)], schedule, now)
    == ["bus 12: trip out needs the start_time of a departure that runs at that time"]
  expect not shown(Forecast(schedule, buses, now), "e2", now).contains("live")
}

test "an ordinary trip ignores start_time" {
  reports = [on(8h + 30m, "08:00:00", 0), on(each(none, some(9h)), "08:05:00", 1250)]
  expect signs(town.trips[..1], reports, "e1 e2") == ["", "R1 3 live"]
}

test "a bus may name a departure of an interval trip outside its periods" {
  expect signs([interval_trip], [on(13h + 7s, "12:58:00", 0)], "e0 e2")
    == ["R1 2 live", "R1 10 live"]
}

test "a departure has its pattern's layovers" {
  trip = TestTrip { ..interval_trip, waits: [(2, 10)] }
  reports = [on(13h, "13:00:00", 0), on(13h, "13:08:00", 2000)]
  expect signs([trip], reports, "e2 e3") == ["R1 10 live", "R1 14 live"]
}

test "a bus on a departure isn't given the next trip of the pattern's block" {
  expect signs([exact_trip, town.trips[1]], [on(8h, "08:20:00", 0)], "w4") == ["R1 6 timetable"]
}

test "a stop stays passed on a departure that has begun, whatever its driver keys" {
  reports = [
    on(13h, "13:00:00", 0),
    on(13h, "13:05:00", 1250),
    on(13h + 10m, "13:05:10", 0),
    on(13h, "13:05:20", 0),
  ]
  expect signs([interval_trip], reports, "e0 e1 e2") == ["", "", "R1 2 live"]
}

test "an exact departure that was keyed by mistake is back once the bus drives" {
  reports = [
    on(8h + 20m, "08:09:00", 0),
    on(8h + 10m, "08:10:00", 0),
    on(8h + 10m, "08:12:00", 500),
  ]
  expect signs([exact_trip], reports[..2], "e1") == ["R1 4 live"]
  expect signs([exact_trip], reports, "e1") == ["R1 2 live, R1 12 timetable"]
}

test "an interval departure that was keyed by mistake is never listed again" {
  reports = [
    on(13h + 20m, "13:09:00", 0),
    on(13h + 10m, "13:10:00", 0),
    on(13h + 10m, "13:12:00", 500),
  ]
  expect signs([interval_trip], reports[..2], "e1") == ["R1 4 live"]
  expect signs([interval_trip], reports, "e1") == ["R1 2 live"]
}
