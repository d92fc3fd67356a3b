// Waits between the ends of a trip, whether they are written as one call or as several.
import ../fleet { Fleet }
import ../forecast { Forecast, live_minutes, signs }
import ../positions { Report }
import ../timetable { Timetable }
import ../town { TestCall, TestPeriod, TestTrip, at, layover_trips, ordered, report, turning }
import ../travel_times
import ./drawn { TurnStop }

test "a bus is held at its layover, unless it's late or has gone by" {
  (left_at, clock, east, expected) = each(
    ("08:00:00", "08:08:00", 2000, "R1 10 live|R1 14 live"),
    ("08:15:00", "08:21:00", 1500, "R1 2 live|R1 6 live"),
    ("08:00:00", "08:10:00", 2500, "|R1 2 live"),
  )
  reports = [report("12", left_at, "out", 0), report("12", clock, "out", east)]
  expect signs(town.schedule(layover_trips), reports, "e2 e3").join("|") == expected
}

test "a layover doesn't slow a late bus on its way to the stop where it joins" {
  schedule = town.schedule([town.trips[0], TestTrip { ..town.trips[1], waits: [(3, 20)] }])
  reports = [
    turning("e2", report("12", "08:20:00", "out", 2000)),
    report("12", "08:45:00", "back", 2900),
  ]
  expect signs(schedule, reports, "w2 w1") == ["R1 3 live", "R1 13 live"]
}

// The trip out reaches e1 at 08:04, and leaves this stop at 08:14.
fn two_calls(stop: Text, east: Int, is_e1_listed: Bool) -> List<TestCall> {
  pickup_type = if is_e1_listed { "0" } else { "1" }
  [
    town.call("e0", (0, 0), 0),
    TestCall { ..town.call("e1", (1000, 0), 4), pickup_type },
    town.call(stop, (east, 0), 14),
    town.call("e2", (2000, 0), 18),
    town.call("e3", (3000, 0), 22),
    town.call("e4", (4000, 0), 26),
  ]
}

fn with_two_calls(stop: Text, east: Int, is_e1_listed: Bool) -> Timetable {
  town.schedule([TestTrip { id: "out", calls: two_calls(stop, east, is_e1_listed) }])
}

test "a wait that's written as the same stop twice counts down, and a late bus doesn't make it" {
  schedule = with_two_calls("e1", 1000, is_e1_listed: each(true, false))
  waiting = [
    report("12", "08:00:00", "out", 0),
    report("12", "08:04:00", "out", 1000),
    report("12", "08:04:30", "out", 1000),
  ]
  expect signs(schedule, waiting, "e1 e2") == ["R1 9 live", "R1 13 live"]
  expect signs(schedule, waiting + [report("12", "08:13:30", "out", 1000)], "e1 e2")
    == ["R1 0 live", "R1 4 live"]
  late = [report("12", "08:15:00", "out", 0), report("12", "08:17:00", "out", 500)]
  expect signs(schedule, late, "e1 e2") == ["R1 2 live", "R1 6 live"]
}

test "a stop that has no time is timed by the arrival at a wait that's written as two calls" {
  calls = [
    town.call("e0", (0, 0), 0),
    TestCall { stop: "e1" },
    town.call("e2", (2000, 0), 8),
    town.call("e2", (2000, 0), 18),
    town.call("e3", (3000, 0), 22),
    town.call("e4", (4000, 0), 26),
  ]
  schedule = town.schedule([TestTrip { id: "out", calls }])
  expect signs(schedule, [], "e1 e2 e3", at("07:59:30"))
    == ["R1 4 timetable", "R1 18 timetable", "R1 22 timetable"]
  late = [report("12", "08:15:00", "out", 0), report("12", "08:17:00", "out", 500)]
  expect signs(schedule, late, "e1 e2 e3") == ["R1 2 live", "R1 6 live", "R1 10 live"]
}

test "a wait that's written as a drop-off bay and a boarding bay counts down" {
  schedule = with_two_calls("bay", 1015, is_e1_listed: false)
  waiting = [
    report("12", "08:00:00", "out", 0),
    report("12", "08:04:00", "out", 1000),
    report("12", "08:04:30", "out", 1015),
  ]
  expect signs(schedule, waiting, "e1 bay e2") == ["", "R1 9 live", "R1 13 live"]
  expect signs(schedule, waiting + [report("12", "08:13:30", "out", 1015)], "e1 bay e2")
    == ["", "R1 0 live", "R1 4 live"]
}

test "an order in the drop-off bay can make a bus later from the boarding bay, but not earlier" {
  (clock, expected) =
    each(("08:20:00", "|R1 15 live|R1 19 live"), ("08:06:00", "|R1 9 live|R1 13 live"))
  reports = [
    report("12", "08:00:00", "out", 0),
    report("12", "08:04:00", "out", 1000),
    ordered(clock, report("12", "08:04:30", "out", 1000)),
  ]
  expect signs(with_two_calls("bay", 1015, is_e1_listed: false), reports, "e1 bay e2").join("|")
    == expected
}

test "an interval is in force at a boarding bay from the end of the wait there" {
  (clock, expected) = each(
    ("08:13:30", "||"),
    ("08:14:30", "|R1 10 every|"),
    ("08:18:30", "|R1 10 every|R1 10 every"),
  )
  calls = two_calls("bay", 1015, is_e1_listed: false)
  period = TestPeriod { start: 8h, end: 9h, headway: 600s }
  schedule = town.schedule([TestTrip { id: "out", calls, periods: [period] }])
  expect signs(schedule, [], "e1 bay e2", at(clock)).join("|") == expected
}

test "the time to a call that's over 30 m on is driving, and not a wait" {
  (east, expected) = each((1030, "R1 4 live"), (1031, "R1 14 live"))
  waiting = [report("12", "08:00:00", "out", 0), report("12", "08:13:30", "out", 1000)]
  expect signs(with_two_calls("bay", east, is_e1_listed: false), waiting, "e2") == [expected]
}

test "a late bus doesn't sit out a wait between its last two calls" {
  schedule =
    town.schedule([TestTrip { ..town.trips[0], stops: "e0 e1 e2 e3 e4 w4" }, town.trips[1]])
  expect signs(schedule, [report("12", "08:27:00", "out", 3030)], "w4") == ["R1 9 live"]
}

type BayGap = Int where 1 <= it <= 30
type WaitMinutes = Int where 2 <= it <= 20
type Bays = List<(BayGap, WaitMinutes)> where 1 <= it.size <= 3

// The bus keeps to the timetable, and reports each minute. Each sign is right to within a minute.
test "waits in the bays after a stop count down, and slow no bus that comes later" (
  km: TurnStop?,
  bays: Bays,
) {
  var calls = List<TestCall>(), minute = 0, route = List<Int>()
  for stop in 0..=5 {
    var east = 1000 * stop
    calls.push(town.call("e{stop}", (east, 0), minute))
    for index, (gap, wait) in bays.first_items(if stop == (km else 0) { 3 } else { 0 }) {
      (east, minute) = (east + gap, minute + wait)
      calls.push(town.call("bay{index}", (east, 0), minute))
      route.grow_by(wait, east)
    }

    for quarter in 0..4 { route.push(east + 250 * quarter) }
    minute += 4
  }

  schedule = town.schedule([TestTrip { id: "out", calls }])
  var buses = Fleet()
  for step, east in route.first_items(route.size - 4) {
    now = at("08:00:00") + step * 1m
    sent = Report { ..report("12", "08:00:00", "out", east), at: now }
    expect buses.update([sent], schedule, now) == []
    forecast = Forecast(schedule, buses, now)
    for call in calls[..calls.size - 1] {
      due = (call.departure else 0s) / 1m - step
      if due <= 0 { continue }
      [[minutes]] = live_minutes(forecast, call.stop, now) else panic("the bus isn't listed once")
      expect (minutes - due).abs() <= 1
    }
  }

  trip = schedule.blocks[0][0].value
  for call in 1..trip.calls.size {
    link = travel_times.link_to(trip, call)
    expect buses.traffic.estimate(link, 4m, at("08:00:00") + route.size * 1m - 4m) < 4m + 45s
  }
}
