// Orders to leave, which hold a bus or send it off early.
import ../board { Arrival }
import ../fleet { Fleet }
import ../forecast { Forecast, arrivals_of, signs }
import ../positions { Report }
import ../timetable { Timetable }
import ../town { TestTrip, at, layover_trips, ordered, report, turning }
import ./drawn { Along, Keyed, Lateness, Seconds, TurnStop }

// The trip out is due at its terminal at 08:16, and the trip back leaves at 08:22:30.
fn short_turnaround() -> Timetable {
  town.schedule([town.trips[0], TestTrip { ..town.trips[1], start: 8h + 22m + 30s }])
}

fn held_at_e1() -> List<Report> {
  [report("12", "08:00:00", "out", 0), ordered("08:09:30", report("12", "08:04:00", "out", 1000))]
}

test "a held bus is shown when it will leave, and its later stops and trips count from then" {
  expect signs(short_turnaround(), held_at_e1(), "e1 e2 w4")
    == ["R1 5 live", "R1 9 live", "R1 22 live"]
  not_held = [report("12", "08:00:00", "out", 0), report("12", "08:04:00", "out", 1000)]
  expect signs(short_turnaround(), not_held, "e1 e2 w4") == ["R1 0 live", "R1 4 live", "R1 18 live"]
}

test "an empty leave_at calls the order off" {
  expect signs(short_turnaround(), held_at_e1() + [report("12", "08:05:00", "out", 1000)], "e1 e2")
    == ["R1 0 live", "R1 4 live"]
}

test "a row without a usable position still gives an order, or calls it off" {
  unplaced = Report {
    ..report("12", "08:05:00", "out", 0),
    point: each(none, some(town.point(1000, 500))),
  }

  expect signs(short_turnaround(), held_at_e1() + [unplaced], "e1") == ["R1 0 live"]
  expect signs(short_turnaround(), held_at_e1() + [ordered("08:12:30", unplaced)], "e1")
    == ["R1 7 live"]
}

test "an order stands while the bus is stale, and until the timetable takes over" {
  expect signs(short_turnaround(), held_at_e1(), "e1", at("08:06:00")) == ["R1 3 stale"]
  expect signs(short_turnaround(), held_at_e1(), "e2", at("08:06:00")) == ["R1 7 stale"]

  silent = [ordered("08:06:30", report("12", "07:20:00", "out", 0))]
  expect signs(short_turnaround(), silent, "e0", at("07:50:00")) == ["R1 16 stale"]
  expect signs(short_turnaround(), silent, "e0", at("07:50:01")) == ["R1 9 timetable"]
}

test "an order is for the first stop that the bus hasn't passed, which it still has to get to" {
  (clock, expected) =
    each(("08:10:30", "|R1 5 live|R1 9 live"), ("08:06:30", "|R1 3 live|R1 7 live"))
  reports = [
    report("12", "08:00:00", "out", 0),
    ordered(clock, report("12", "08:05:00", "out", 1250)),
  ]
  expect signs(short_turnaround(), reports, "e1 e2 e3").join("|") == expected
}

test "an order replaces the timetable's departure, but only for a bus that has a position" {
  (clock, expected) = each(
    ("07:55:30", "R1 5 live|R1 9 live"),
    ("08:06:30", "R1 16 live|R1 20 live"),
    ("07:40:00", "R1 0 live|R1 4 live"),
  )
  waiting = ordered(clock, report("12", "07:50:00", "out", 0))
  expect signs(short_turnaround(), [waiting], "e0 e1").join("|") == expected
  expect signs(short_turnaround(), [Report { ..waiting, point: none }], "e0 e1")
    == ["R1 10 timetable", "R1 14 timetable"]
}

test "an order cuts a rest short" {
  (arrival, resting) =
    (report("12", "08:30:00", "out", 4000), report("12", "08:31:00", "back", 4000))
  expect signs(short_turnaround(), [arrival, resting], "w4") == ["R1 4 live"]
  expect signs(short_turnaround(), [arrival, ordered("08:32:30", resting)], "w4 w3")
    == ["R1 1 live", "R1 5 live"]
}

test "an order has no effect where the trip ends" {
  last = report("12", "08:14:00", "out", 3500)
  reports = [report("12", "08:00:00", "out", 0), each(last, ordered("08:40:30", last))]
  expect signs(short_turnaround(), reports, "w4") == ["R1 8 live"]
}

test "an order has no effect where the bus turns back" {
  last = turning("e2", report("12", "08:05:00", "out", 1250))
  reports = [report("12", "08:00:00", "out", 0), each(last, ordered("08:40:30", last))]
  expect signs(short_turnaround(), reports, "e2 w4 w2") == ["", "", "R1 25 live"]
}

test "an order can hold a bus at its layover, but the signs never have it leave there early" {
  (clock, expected) =
    each(("08:20:30", "R1 12 live|R1 16 live"), ("08:12:30", "R1 10 live|R1 14 live"))
  reports = [
    report("12", "08:00:00", "out", 0),
    ordered(clock, report("12", "08:08:00", "out", 2000)),
  ]
  expect signs(town.schedule(layover_trips), reports, "e2 e3").join("|") == expected
}

test "an order for a stop just short of the terminal still delays the next trip" {
  schedule = town.schedule([TestTrip { ..town.trips[0], stops: "e0 e4 w4" }, town.trips[1]])
  arrived = report("12", "08:16:00", "out", 4000)
  expect signs(schedule, [arrived], "e4 w4") == ["", "R1 10 live"]
  expect signs(schedule, [ordered("08:30:30", arrived)], "e4 w4") == ["", "R1 19 live"]
}

test "a bus that's held beyond a sign's reach isn't listed, and one long overdue to leave is" {
  (leave_at, expected) = each(
    (at("09:34:00"), "R1 90 live"),
    (at("09:34:01"), ""),
    (Moment.from_seconds(253_402_300_799), ""),
    (Moment.from_seconds(-62_135_596_800), "R1 0 live"),
  )
  held = Report { ..report("12", "08:04:00", "out", 1000), leave_at }
  expect signs(short_turnaround(), [held], "e1") == [expected]
}

data OrderedRow {
  is_bus_12: Bool,
  seconds: Seconds,
  keyed: Keyed,
  east: Along?,
  turn: TurnStop?,
  leave_in: Lateness?,
}

// No two rows have the same time, so an arrival's `seen_at` shows whose it is.
test "a bus's orders change nothing for another bus, or for the timetable" (
  rows: List<OrderedRow>,
) {
  schedule = town.schedule()
  var with_orders = Fleet(), without = Fleet(), now = at("07:55:00"), times_of_12 = List<Moment?>()
  for row in rows.first_items(30) {
    now += row.seconds * 1s
    sent = Report {
      ..row.keyed.report(now, row.east else 0, has_fix: row.east is not none),
      bus: if row.is_bus_12 { "12" } else { "13" },
      turn_back_stop_id: row.turn.map(stop => "e{stop}"),
      leave_at: row.leave_in.map(minutes => now + minutes * 3m),
    }

    if row.is_bus_12 { times_of_12.push(now) }
    _ = with_orders.update([sent], schedule, now)
    unordered = if row.is_bus_12 { Report { ..sent, leave_at: none } } else { sent }
    _ = without.update([unordered], schedule, now)
    expect arrivals_except(times_of_12, Forecast(schedule, with_orders, now))
      == arrivals_except(times_of_12, Forecast(schedule, without, now))
  }
}

fn arrivals_except(seen_at: [Moment?], forecast: Forecast) -> List<List<Arrival>> {
  arrivals_of(forecast)
    .map((_, coming) => coming.filter(arrival => not seen_at.has(arrival.seen_at)))
}
