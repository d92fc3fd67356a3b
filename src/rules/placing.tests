// Which pass of a street a bus or a stop is put on, where a trip uses that street twice.
import ../forecast { signs }
import ../positions { Report }
import ../timetable { Timetable }
import ../town { TestTrip, ordered, report, street_and_loop }

test "a bus that's first seen near the end of a lap ends it" {
  reports = [report("12", "08:14:30", "lap1", 0, 2400), report("12", "08:16:00", "lap1", 0, 2000)]
  expect signs(street_and_loop(), reports, "l0 l1") == ["R1 10 live", "R1 14 live"]
}

test "a bus whose trip goes twice round a square is listed for each lap that it has yet to make" {
  corners: List<town.Spot> = [(0, 0), (1000, 0), (1000, 1000), (0, 1000)]
  shape = List.filled_by(9, call => corners[call % 4])
  calls = List.filled_by(9, call => town.call("l{call % 4}", shape[call], 4 * call))
  schedule = town.schedule([TestTrip { id: "out", calls, shape }])
  reports = [
    report("12", "08:00:00", "out", 0),
    report("12", "08:02:00", "out", 500),
    report("12", "08:10:00", "out", 500, 1000),
    report("12", "08:18:00", "out", 500),
  ]
  expect signs(schedule, reports[..2], "l0 l1") == ["R1 14 live", "R1 2 live, R1 18 live"]
  expect signs(schedule, reports, "l0 l1") == ["", "R1 2 live"]
}

test "a bus that's first seen at its layover isn't put on its way back along the same street" {
  trip = TestTrip { id: "t", stops: "e0 e1 e2 e1 e0", waits: [(1, 30)] }
  expect signs(town.schedule([trip]), [report("12", "08:30:00", "t", 1000)], "e1 e2")
    == ["R1 4 live, R1 12 live", "R1 8 live"]
}

// The trip out goes to 1,100 m, and comes back along the same line.
fn out_and_back() -> Timetable {
  calls = [
    town.call("s", (0, 0), 0),
    town.call("a", (1000, 0), 4),
    town.call("b", (1100, 0), 5),
    town.call("c", (500, 0), 8),
    town.call("z", (0, 0), 10),
  ]
  town.schedule([TestTrip { id: "out", calls, shape: [(0, 0), (1100, 0), (0, 0)] }])
}

test "a bus that stands still isn't put on its way back, until it moves off" {
  start: List<Report> = [report("12", "08:00:00", "out", 0)]
  standing = [
    report("12", "08:04:00", "out", 1000),
    report("12", "08:04:30", "out", 1000),
    report("12", "08:05:00", "out", 990),
  ]
  expect signs(out_and_back(), start + standing, "a b c") == ["R1 0 live", "R1 1 live", "R1 4 live"]
  expect signs(out_and_back(), start + standing.map(row => ordered("08:10:30", row)), "a b c")
    == ["R1 5 live", "R1 6 live", "R1 9 live"]
  expect signs(out_and_back(), start + standing + [report("12", "08:06:00", "out", 750)], "a b c")
    == ["", "", "R1 1 live"]
}

test "a bus may have gone round if it's over 30 m away, or wasn't placed for over 90 seconds" {
  (clock, east, expected) = each(
    ("08:05:30", 1000, "R1 0 live|R1 1 live|R1 4 live"),
    ("08:05:30", 970, "R1 0 live|R1 1 live|R1 4 live"),
    ("08:05:30", 969, "||R1 2 live"),
    ("08:05:31", 1000, "||R1 2 live"),
    ("08:06:00", 1000, "||R1 2 live"),
  )
  reports = [
    report("12", "08:00:00", "out", 0),
    report("12", "08:04:00", "out", 1000),
    report("12", clock, "out", east),
  ]
  expect signs(out_and_back(), reports, "a b c").join("|") == expected
}

test "a bus that's parked over 30 m from its trip's line isn't standing" {
  (north, expected) = each((25, "R1 0 live|R1 1 live|R1 4 live"), (40, "||R1 2 live"))
  reports = [
    report("12", "08:00:00", "out", 0),
    report("12", "08:04:00", "out", 1000, north),
    report("12", "08:04:30", "out", 1000, north),
  ]
  expect signs(out_and_back(), reports, "a b c").join("|") == expected
}

test "a GPS wobble at a terminal doesn't take a bus round its U-turn" {
  calls = [
    town.call("s", (0, 0), 0),
    town.call("a", (-1000, 20), 4),
    town.call("z", (-2000, 20), 8),
  ]
  shape: List<town.Spot> = [(0, 0), (150, 0), (150, 20), (-2000, 20)]
  schedule = town.schedule([TestTrip { id: "out", calls, shape }])
  reports = [
    report("12", "08:01:00", "out", 0),
    report("12", "08:01:30", "out", 0, 15),
    report("12", "08:02:00", "out", 0),
  ]
  expect signs(schedule, reports, "s a") == ["R1 0 live", "R1 4 live"]
}

test "a stop across the avenue lists the bus until it has made its U-turn and come by" {
  shape: List<town.Spot> = [(0, 0), (1400, 0), (1400, 20), (0, 20)]
  schedule = town.schedule([TestTrip { id: "t", stops: "e0 e1 w1 w0", shape }])
  reports = [report("12", "08:03:30", "t", 900), report("12", "08:04:30", "t", 1150)]
  expect signs(schedule, reports, "w1") == ["R1 3 live"]
}

test "a stop before a U-turn is on the way out, though it's mapped nearer the opposite lane" {
  turn = each(1090, 1110)
  calls = [
    town.call("s", (0, 0), 0),
    town.call("a", (1000, 20), 4),
    town.call("b", (turn, 12), 5),
    town.call("z", (0, 25), 10),
  ]
  schedule =
    town.schedule([TestTrip { id: "out", calls, shape: [(0, 0), (turn, 0), (turn, 25), (0, 25)] }])
  reports = [
    report("12", "08:00:00", "out", 0),
    report("12", "08:04:00", "out", 1000),
    report("12", "08:04:30", "out", 1080),
    report("12", "08:05:00", "out", 1020, 25),
  ]
  expect schedule.unusable_shapes.is_empty()
  expect signs(schedule, reports[..2], "a b") == ["R1 0 live", "R1 1 live"]
  expect signs(schedule, reports, "a b") == ["", ""]
}
