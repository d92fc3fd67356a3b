// How a position replaces the timetable, and what happens as it grows old.
import ../fleet { Fleet }
import ../forecast { Forecast, rows_at, signs }
import ../positions { Report }
import ../town { at, one_block, report }
import ./drawn { Seconds, TurnStop, stops_behind }

test "a bus's position replaces the timetable, for this trip and its next ones" {
  late = [report("12", "08:09:00", "out", 1530)]
  expect signs(town.schedule(), late, "e2", at("08:09:00"))
    == ["R1 2 live, R2 25 timetable, R1 9 timetable, R1 51 live"]
}

test "an early bus isn't listed at a stop that it has passed, however old its position gets" {
  early = [report("12", "07:30:00", "out", 2031)]
  expect signs(one_block(), early, "e2", at("07:30:00")) == ["R1 90 live"]
  expect signs(one_block(), early, "e2", at("07:40:00")) == ["R1 80 stale"]
  expect signs(one_block(), early, "e2", at("08:01:00")) == ["R1 59 timetable"]
  expect signs(one_block(), early, "e3", at("08:01:00")) == ["R1 11 timetable, R1 63 timetable"]
}

test "a live bus stays listed while it's overdue, which doesn't delay it at later stops" {
  last_heard = [report("12", "08:09:00", "out", 1030)]
  expect signs(one_block(), last_heard, "e1", at("08:10:30")) == ["R1 0 live, R1 45 live"]
  expect signs(one_block(), last_heard, "e3", at("08:10:30")) == ["R1 6 live, R1 53 live"]
}

test "a silent bus goes stale, and is taken to drive on" {
  last_heard = [report("12", "08:09:00", "out", 1030)]
  expect signs(one_block(), last_heard, "e2", at("08:10:30")) == ["R1 2 live, R1 49 live"]
  expect signs(one_block(), last_heard, "e2", at("08:10:31")) == ["R1 2 stale, R1 49 stale"]
  expect signs(one_block(), last_heard, "e2", at("08:13:01")) == ["R1 46 stale"]
}

test "a bus on a detour goes stale, though it keeps reporting" {
  detour = report("12", "08:11:00", "out", 1400, 400)
  expect signs(one_block(), [report("12", "08:09:00", "out", 1030), detour], "e2", at("08:11:00"))
    == ["R1 2 stale, R1 49 stale"]
  expect signs(one_block(), [detour], "e3", at("08:11:00")) == ["R1 1 timetable, R1 53 timetable"]
}

type Speed = Int where 0 <= it <= 20
type Wobble = Int where -25 <= it <= 25
type Signal = good(Wobble) | off_course | silent

data Step { seconds: Seconds, speed: Speed, signal: Signal, last_stop: TurnStop }

// The model is only what was reported: how far the bus got, when, and where it's to turn back.
test "the signs along a street agree with what a bus reported" (steps: List<Step>) {
  schedule = town.schedule(town.trips[..1])
  var buses = Fleet(), now = at("07:55:00"), east = 0
  _ = buses.update([report("12", "07:55:00", "out", 0)], schedule, now)
  var furthest = 0, seen_at = now, last_stop = 4, has_begun = false
  for step in steps.first_items(50) {
    now += step.seconds * 1s
    east = min(east + step.seconds * step.speed, 4000)
    if step.signal is not :silent {
      var point = town.point(east, 500)
      if step.signal is :good(wobble) {
        // A wobble that makes the bus seem to outrun 30 m/s is only believed that far.
        reached = max(furthest, min(east + wobble, furthest + 30 * (now - seen_at).seconds()))
        place = if not has_begun and east + wobble <= 100 { max(east + wobble, 0) } else { reached }
        if now >= at("08:00:00") and stops_behind(place) > stops_behind(furthest) {
          has_begun = true
        }

        furthest = place
        (point, seen_at) = (town.point(east + wobble), now)
      }

      last_stop = step.last_stop
      sent = Report { bus: "12", at: now, trip_id: "out", point, turn_back_stop_id: "e{last_stop}" }
      expect buses.update([sent], schedule, now) == []
    }

    forecast = Forecast(schedule, buses, now)
    is_fresh = now - seen_at <= 90s
    var minutes = List<Int>()
    for stop in 0..=4 {
      rows = rows_at(forecast, "e{stop}", now)
      is_coming = stop < last_stop and furthest <= max(stop * 1000 + 30, 100)
      expect rows.size <= if is_coming { 1 } else { 0 }
      expect rows.any(row => row.basis is :live) == (is_coming and is_fresh)
      for row in rows { minutes.push(row.minutes) }
    }

    expect minutes.is_sorted()
  }
}
