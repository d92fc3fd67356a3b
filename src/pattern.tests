// What the signs show for trips that are planned by frequency.
import ./fleet { Fleet }
import ./forecast { Forecast }
import ./town { TestPeriod, TestTrip, at, exact_trip, interval_trip }

fn shown(made: Forecast, stop: Str, now: Moment, room: Size = 16) -> Text {
  rows = made.rows(stop, room, now) else panic("no such stop")
  rows.map(row => "{row.banner.route_name} {row.minutes} {row.basis.name}").join(", ")
}

// A sign in a town that has no buses.
fn sign(planned: [TestTrip], stop: Str, now: Moment) -> Text {
  shown(Forecast(town.schedule(planned), Fleet(), now), stop, now)
}

test "an exact trip departs at each headway, but not at its period's end" {
  expect sign([exact_trip], "e1", at("07:58:00"))
    == "R1 6 timetable, R1 16 timetable, R1 26 timetable"
}

test "a pattern is never listed itself" {
  expect sign([each(exact_trip, interval_trip)], "e1", at("04:58:00")) == ""
}

test "each period counts from its own start, on the trip's days, and may run past midnight" {
  owl = TestTrip {
    ..exact_trip,
    periods: [
      TestPeriod { start: 24h + 10m, end: 24h + 30m + 1s, headway: 20m },
      TestPeriod { start: 23h, end: 24h + 10m, headway: 65m },
    ],
  }

  expect sign([owl], "e0", at("00:00:00") + 24h)
    == "R1 5 timetable, R1 10 timetable, R1 30 timetable"
  expect sign([owl], "e0", at("00:00:00")) == ""
}

test "a departure may be earlier than its pattern's own times" {
  late_pattern = TestTrip { ..exact_trip, start: 30 * 60 }
  expect sign([late_pattern], "e1", at("08:15:00")) == "R1 9 timetable"
}

test "a headway that's longer than its period gives one departure" {
  period = TestPeriod { start: 8h, end: 9h, headway: Duration.from_seconds(Int.max_value()) }
  expect sign([TestTrip { ..exact_trip, periods: [period] }], "e0", at("07:58:00"))
    == "R1 2 timetable"
}
