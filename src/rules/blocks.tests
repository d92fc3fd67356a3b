// Who gets each of a block's later trips: a bus, the timetable or nobody.
import ../forecast { signs }
import ../town { TestTrip, at, one_block, report }

test "a bus isn't due on its next trip before it has ended this one" {
  schedule = town.schedule([
    TestTrip { id: "out", block: "b", stops: "e0 e1 e2" },
    TestTrip { id: "back", block: "b", start: 8h + 1m, stops: "w2 w1 w0" },
  ])
  expect signs(schedule, [], "w2", at("08:00:00")) == ["R1 8 timetable"]
}

test "a bus that leaves service is taken off its trip, and its later trips go by the timetable" {
  reports = [report("12", "08:04:00", "out", 1000), report("12", "08:05:00", none, 1000)]
  expect signs(one_block(), reports, "e2") == ["R1 55 timetable"]
}

test "a bus that's on its next trip has done the one before, even if nobody saw it" {
  expect signs(one_block(), [report("12", "08:10:00", "back", 4000)], "e3") == ["R1 54 live"]
}

test "a bus on a later trip leaves an earlier one off, unless another bus will come to it" {
  schedule = town.schedule([
    town.trips[0],
    TestTrip { ..town.trips[1], start: 8h + 26m + 30s },
    TestTrip { ..town.trips[2], start: 8h + 52m + 30s },
  ])
  later = [report("13", "08:05:00", "again", 0)]
  expect signs(schedule, later, "w3 e2") == ["", "R1 55 live"]
  earlier = [report("12", "08:00:00", "out", 0), report("12", "08:05:00", "out", 1250)]
  expect signs(schedule, earlier[..] + later, "w3 e2") == ["R1 25 live", "R1 3 live, R1 55 live"]
}

test "when a second bus takes over a trip, each later trip is still listed once" {
  reports = [report("12", "08:06:00", "out", 1030), report("13", "08:08:00", "out", 530)]
  expect signs(one_block(), reports, "e2") == ["R1 2 stale, R1 6 live, R1 52 live"]
}

// The trip out ends at 00:20, but the next in its block ends at 00:19.
test "a very late bus isn't given a trip that's beyond one which is long over" {
  schedule = town.schedule([
    TestTrip { ..town.trips[0], start: 0h, waits: [(1, 4)] },
    TestTrip { ..town.trips[1], start: 3m },
    TestTrip { ..town.trips[2], start: 36m },
  ])
  reports = [report("13", "01:21:56", "back", 0), report("12", "03:11:04", "out", 4000)]
  expect signs(schedule, reports, "e2", at(each("03:19:00", "03:19:04"))) == [""]
}

test "a bus on a later trip has done the one before, even if a trip between them is long over" {
  schedule = town.schedule([
    TestTrip { ..town.trips[0], waits: [(1, 4 * 60)] },
    town.trips[1],
    TestTrip { ..town.trips[2], start: 12h },
  ])
  expect signs(schedule, [], "e2", at("12:00:00")) == ["R1 8 timetable, R1 8 timetable"]
  expect signs(schedule, [report("12", "12:00:00", "again", 0)], "e2") == ["R1 8 live"]
}
