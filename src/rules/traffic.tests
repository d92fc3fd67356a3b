// Which buses' travel times change the minutes of another.
import ../board { Basis }
import ../forecast { forecast_after, rows_at, signs }
import ../positions { Report }
import ../town { TestTrip, at, layover_trips, ordered, other_trip, report, street_and_loop }

// Reports each minute from a bus that takes ten minutes from e1 to e2, and passes e2 at 08:20.
fn crawl(bus: Str, trip_id: Str) -> List<Report> {
  List.filled_by(12, minute => report(bus, "08:{10 + minute}:00", trip_id, 1030 + minute * 100))
}

fn route_2_at_e3(reports: [Report]) -> (Int, Basis) {
  rows = rows_at(forecast_after(town.schedule(), reports, at("08:29:00")), "e3", at("08:29:00"))
  row = rows.first_where(row => row.banner.route_id == "2") else panic("route 2 isn't listed")
  (row.minutes, row.basis)
}

test "buses in a jam delay a live bus of another route, but not the timetable" {
  jam = crawl("12", "out") + crawl("13", "follower")
  waiting = [report("20", "08:29:00", "north", 1000)]
  expect route_2_at_e3(waiting) == (9, :live)
  expect route_2_at_e3(jam) == (9, :timetable)

  // The link is 70 m shorter for route 2, whose terminal is at its start.
  expect route_2_at_e3(jam + waiting) == (14, :live)
}

test "the travel times that a bus gave stay when it's put back at its start" {
  // It takes two minutes from e1 to e2, where the timetable has four.
  reports = [
    report("12", "07:50:00", "out", 1030),
    report("12", "07:52:00", "out", 2030),
    report("12", "07:53:00", "out", 2500),
    report("12", "07:59:00", "out", 0),
  ]
  expect signs(street_and_loop(), reports, "e1 e2") == ["R1 5 live", "R1 8 live"]
}

test "a layover isn't taken for traffic" {
  var reports = List.filled_by(20, minute => {
    east = 250 * (min(minute, 8) + max(minute - 18, 0))
    report("12", "08:{minute.zero_pad(2)}:00", "out", east)
  })

  reports.push(report("13", "08:19:00", "other", 0))
  expect signs(town.schedule(layover_trips + [other_trip]), reports, "e1 e2")
    == ["R1 4 live", "R1 8 live"]
}

test "a held bus gives the same travel times as it would without its order" {
  jam = crawl("12", "out") + crawl("13", "follower")
  waiting = [report("20", "08:29:00", "north", 1000)]
  expect route_2_at_e3(jam.map(sent => ordered("08:20:00", sent)) + waiting) == (14, :live)
}

// The point so many meters from e0, by a way that's 2,000 m long from e1 to e2.
fn on_long_way(along: Int) -> town.Spot {
  aside = (along - 1200).clamp(0, 500) - (along - 2300).clamp(0, 500)
  (along - (along - 1200).clamp(0, 500) - (along - 2300).clamp(0, 500), aside)
}

// Reports every 30 s from a bus that drives from e0 to beyond e2, which it reaches at this minute
// after 08:00. Halfway from e1, it's stuck for ten minutes, unless it goes the long way round.
fn past_the_jam(trip: TestTrip, minute: Int) -> List<Report> {
  steps = if trip.shape.is_empty() { 28 } else { 8 }
  List.filled_by(8 + steps + 4, step => {
    (east, north) = if trip.shape.is_empty() {
      (125 * (step - (step - 12).clamp(0, 20)), 0)
    } else {
      on_long_way(125 * (step + (step - 8).clamp(0, 8)))
    }

    Report {
      ..report(trip.id, "08:00:00", trip.id, 0),
      at: at("08:00:00") + minute * 1m + (step - 8 - steps) * 30s,
      point: town.point(east, north),
    }
  })
}

test "buses that take other streets don't wipe out a jam" {
  long_way = [0, 1200, 1700, 2300, 2800, 5000].map(along => on_long_way(along))
  straight = TestTrip { ..town.trips[0], block: "" }
  (others, goes_round, expected) =
    each((0, false, "R1 18 live"), (5, false, "R1 18 live"), (5, true, "R1 8 live"))
  var planned = List<TestTrip>(), reports = List<Report>()
  for minute in [8, 9, 10, 14, 15, 16, 17, 18].first_items(3 + others) {
    trip = if minute <= 10 {
      TestTrip { ..straight, id: "{minute}", start: 8h + (minute - 18) * 1m }
    } else {
      TestTrip {
        ..straight,
        id: "{minute}",
        route: "2",
        start: 8h + (minute - 8) * 1m,
        shape: copy long_way[..],
      }
    }

    reports.append(past_the_jam(trip, minute))
    planned.push(trip)
  }

  planned.push(TestTrip {
    ..straight,
    start: 8h + 25m + 30s,
    shape: if goes_round { copy long_way[..] } else { [] },
  })

  reports.push(report("12", "08:25:00", "out", 0))
  expect signs(town.schedule(planned), reports, "e1 e2") == ["R1 4 live", expected]
}
