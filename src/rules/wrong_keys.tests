// Which trips come back to the signs after a driver has keyed them by mistake.
import ../fleet { Fleet }
import ../forecast { Forecast, arrivals_of, live_minutes, signs }
import ../positions { Report }
import ../timetable { Timetable }
import ../town { TestTrip, at, other_trip, report, street_and_loop, turning }
import ./drawn { Keyed }

// One bus drives out and back, and another follows it out.
fn with_other() -> Timetable { town.schedule(town.trips[..2] + [other_trip]) }

test "a return trip that was keyed by mistake is back once the bus drives on" {
  reports = [
    report("12", "08:00:00", "out", 0),
    report("12", "08:04:00", "out", 1000),
    report("12", "08:04:30", "back", 1100),
    report("12", "08:05:00", "out", 1250),
  ]
  expect signs(street_and_loop(), reports, "e1 e2 w4 w3 w2")
    == ["", "R1 3 live", "R1 21 live", "R1 25 live", "R1 29 live"]
}

test "another bus's trip that was keyed by mistake is back once the bus drives, and no sooner" {
  reports = [
    report("12", "07:55:00", "other", 0),
    report("12", "07:56:00", "out", 0),
    report("12", "08:02:00", "out", 500),
  ]
  expect signs(with_other(), reports[..2], "e0") == ["R1 4 live"]
  expect signs(with_other(), reports, "e0 e1") == ["R1 18 timetable", "R1 2 live, R1 22 timetable"]
}

test "several wrong keys all come back once the bus drives, even if it signed off between them" {
  schedule = town.schedule([
    town.trips[0],
    TestTrip { ..town.trips[1], start: 8h + 26m + 30s },
    TestTrip { ..other_trip, block: "", start: 8h + 20m + 30s },
  ])
  reports = [
    report("12", "07:55:00", "other", 0),
    report("12", "07:56:00", "back", 0),
    report("12", "07:57:00", none, 0),
    report("12", "07:59:30", "out", 0),
    report("12", "08:02:00", "out", 500),
  ]
  expect signs(schedule, reports[..4], "e1 w4") == ["R1 4 live", ""]
  expect signs(schedule, reports, "e1 w4") == ["R1 2 live, R1 22 timetable", "R1 24 live"]
}

test "a trip whose last row ordered a turn stays off" {
  reports = [
    turning("e2", report("12", "07:55:00", "other", 0)),
    report("12", "07:56:00", "out", 0),
    report("12", "08:02:00", "out", 500),
  ]
  expect signs(with_other(), reports, "e0 e3") == ["", "R1 10 live"]
}

test "a trip that the bus has begun stays off" {
  reports = [
    report("12", "08:20:00", "other", 0),
    report("12", "08:22:00", "other", 500),
    report("12", "08:22:30", "out", 600),
    report("12", "08:24:00", "out", 1100),
  ]
  expect signs(with_other(), reports, "e2") == ["R1 3 live"]
}

test "a wrong key stays forgotten when the file is read again, even if the next row has its time" {
  schedule = street_and_loop()
  now = at("08:02:00")
  reports = [
    report("12", "08:00:00", "out", 0),
    report("12", "08:02:00", "back", 500),
    report("12", "08:02:00", "out", 500),
  ]
  var buses = Fleet()
  for _ in 0..2 {
    expect buses.update(reports, schedule, now) == []
    expect live_minutes(Forecast(schedule, buses, now), "w4", now) == [[24]]
  }
}

data KeyedRow { keyed: Keyed, has_fix: Bool, turns: Bool }

// Bus 12 drives out, too early to seem to begin any other trip. Bus 13 may be on the trip follower.
test "once a bus drives, the signs are as if its driver had keyed nothing else, apart from turns" (
  rows: List<KeyedRow>,
  has_company: Bool,
) {
  var reports: List<Report> = [report("12", "08:00:00", "out", 0)]
  if has_company { reports.push(report("13", "08:00:00", "follower", 0)) }
  for step, row in rows.first_items(16) {
    sent = row.keyed.report(at("08:00:15") + step * 15s, step * 60, row.has_fix)
    reports.push(
      if row.turns {
        turning(if row.keyed is :back { "w2" } else { "e2" }, sent)
      } else {
        sent
      }
    )
  }

  reports.push(report("12", "08:04:30", "out", 1100))
  meant = reports.filter(sent => {
    last_row = reports.last_where(later => later.bus == sent.bus and later.trip_id == sent.trip_id)
    sent.bus == "13" or sent.trip_id == "out" or last_row?.turn_back_stop_id is not none
  })

  (schedule, now) = (town.schedule(), at("08:04:30"))
  var mistaken = Fleet(), careful = Fleet()
  _ = mistaken.update(reports, schedule, now)
  _ = careful.update(meant, schedule, now)
  expect arrivals_of(Forecast(schedule, mistaken, now))
    == arrivals_of(Forecast(schedule, careful, now))
}
