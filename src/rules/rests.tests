// When a bus leaves its terminal, and how long it rests there.
import ../fleet { Fleet }
import ../forecast { Forecast, live_minutes, signs }
import ../positions { Report }
import ../town { TestTrip, at, one_block, report, street_and_loop, turning }
import ./drawn { Keyed }

test "a bus at the terminal waits for its time, and stays listed if it's late" {
  expect signs(one_block(), [report("12", "07:50:00", "out", 20)], "e1")
    == ["R1 14 live, R1 66 live"]
  expect signs(one_block(), [report("12", "08:04:00", "out", 20)], "e0", at("08:05:00"))
    == ["R1 0 live, R1 47 live"]
}

// The trip out is due at its terminal at 08:16, and the trip back is due to leave at 08:26.
test "the gap between trips absorbs a delay, until only five minutes of rest are left" {
  expect signs(one_block(), [report("12", "08:17:00", "out", 3030)], "w4") == ["R1 9 live"]
  expect signs(one_block(), [report("12", "08:27:00", "out", 3030)], "w4") == ["R1 9 live"]
  expect signs(one_block(), [report("12", "08:27:00", "out", 3030)], "w3") == ["R1 13 live"]
}

test "a rest counts from the bus's arrival, whichever trip it reports meanwhile" {
  arrival = report("12", "08:30:00", "out", 3990)
  between = report("12", "08:31:00", each("out", "back", none), 3990)
  trip = if between.trip_id == "back" { "back" } else { each("out", "back") }
  resting = report("12", "08:33:00", trip, 3990)
  expect signs(one_block(), [arrival, between, resting], "w4", at("08:33:00")) == ["R1 2 live"]
}

test "a bus that rests for longer is due as soon as it was last seen" {
  reports = [
    report("12", "08:30:00", "out", 3990),
    report("12", "08:40:00", each("out", "back"), 3990),
  ]
  expect signs(one_block(), reports, "w3") == ["R1 4 live"]
}

test "no rest is added where the timetable has none" {
  schedule = town.schedule([
    TestTrip { id: "out", block: "b", stops: "e0 e1 e2" },
    TestTrip { id: "back", block: "b", start: 8h + 8m, stops: "w2 w1 w0" },
  ])
  expect signs(schedule, [report("12", "08:04:00", "out", 1030)], "w2") == ["R1 4 live"]
}

test "a late bus that signs on early rests from when it was last seen on the trip before" {
  reports = [
    report("12", "08:30:00", "out", 3450),
    report("12", "08:30:30", "back", 3600),
    report("12", "08:32:00", "back", 4000),
  ]
  expect signs(street_and_loop(), reports, "w4 w3") == ["R1 3 live", "R1 7 live"]
}

test "a wrong key, before a late bus arrives or after, doesn't take away its rest" {
  wrong = each(report("12", "08:11:00", "back", 1100), report("12", "08:30:20", "again", 4000))
  reports = [
    report("12", "08:10:00", "out", 1000),
    report("12", "08:20:00", "out", 2500),
    report("12", "08:30:00", "out", 4000),
    report("12", "08:31:00", "back", 4000),
    wrong,
  ]
  expect signs(one_block(), reports, "w4", at("08:31:00")) == ["R1 4 live"]
}

test "a late bus rests from its arrival, whatever its driver keys before or after" (
  before: List<(Keyed, Bool)>,
  after: List<(Keyed, Bool)>,
) {
  km = each(2, 4)
  schedule = town.schedule()
  (end, arrival) = (km * 1000, at("08:40:00"))
  var reports: List<Report> = [report("12", "08:36:00", "out", end - 900)]
  for step, (keyed, has_fix) in before.first_items(10) {
    // With a fix here and another at the terminal, the bus would seem to drive the trip follower.
    is_placed = has_fix and keyed is not :follower
    reports.push(keyed.report(arrival - 200s + step * 15s, end - 800 + step * 60, is_placed))
  }

  reports.push(report("12", "08:40:00", "out", end))
  for step, (keyed, has_fix) in after.first_items(10) {
    reports.push(keyed.report(arrival + 10s + step * 10s, end, has_fix))
  }

  now = arrival + 2m
  reports.push(report("12", "08:42:00", "back", end))
  var buses = Fleet()
  for sent in reports {
    is_cut_short = km < 4 and sent.trip_id == "out"
    _ = buses.update([if is_cut_short { turning("e2", sent) } else { sent }], schedule, sent.at)
  }

  expect live_minutes(Forecast(schedule, buses, now), "w{km}", now) == [[3]]
}
