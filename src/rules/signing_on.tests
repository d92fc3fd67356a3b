// A bus that signs on early, and when it has begun its trip.
import ../fleet { Fleet }
import ../forecast { Forecast, forecast_after, rows_at, signs }
import ../positions { Report }
import ../timetable { Timetable }
import ../town { TestTrip, at, report, street_and_loop, turning }
import ./drawn { Along, Lateness, Seconds, TurnStop, stops_behind }

test "a bus that signs on short of the terminal is listed once it gets there" {
  reports = [
    report("12", "08:14:00", "out", 3450),
    report("12", "08:14:30", "back", 3600),
    report("12", "08:15:00", "back", 3800),
    report("12", "08:16:00", "back", 4000),
    report("12", "08:18:00", "back", 4000),
  ]
  expect signs(street_and_loop(), reports[..3], "w4 w3 w2") == ["", "R1 2 live", "R1 6 live"]
  expect signs(street_and_loop(), reports, "w4 w3 w2") == ["R1 8 live", "R1 12 live", "R1 16 live"]
}

test "a bus that comes from a depot along its route is listed once it reaches the start" {
  reports = [
    report("12", "07:48:00", "out", 2900),
    report("12", "07:52:00", "out", 1500),
    report("12", "07:56:00", "out", 0),
  ]
  expect signs(street_and_loop(), reports, "e0 e1 e3") == ["R1 4 live", "R1 8 live", "R1 16 live"]
}

test "a bus that waits up the street is listed again once it's back" {
  reports = [
    report("12", "07:50:00", "out", 0),
    report("12", "07:51:00", "out", 300),
    report("12", "07:56:00", "out", 0),
  ]
  expect signs(street_and_loop(), reports, "e0 e1") == ["R1 4 live", "R1 8 live"]
}

test "a GPS slip doesn't put a bus that has begun back at the start" {
  reports = [
    report("12", "08:00:00", "out", 0),
    report("12", "08:04:00", "out", 1100),
    report("12", "08:05:00", "out", 0),
  ]
  expect signs(street_and_loop(), reports, "e0 e1 e2") == ["", "", "R1 2 live"]
}

test "a bus that signs on short of its turn is listed from where it joins" {
  reports = [
    turning("e2", report("12", "08:06:00", "out", 1500)),
    report("12", "08:07:00", "back", 1700),
    report("12", "08:08:00", "back", 2000),
  ]
  expect signs(street_and_loop(), reports, "w4 w3 w2 w1") == ["", "", "R1 26 live", "R1 30 live"]
}

test "a bus that signs on to its next lap early is at that lap's start, and not its end" {
  reports = [
    report("12", "08:14:00", "lap1", 0, 2550),
    report("12", "08:14:30", "lap2", 0, 2400),
    report("12", "08:16:00", "lap2", 0, 2000),
  ]
  expect signs(street_and_loop(), reports, "l0 l1") == ["R1 10 live", "R1 14 live"]
}

// The ways to come to a trip. `start` is the call at which the bus is to begin it.
table Approach | trip_id: Str | departure: Str | stops: Str    | start: Int {
  depot        | "out"        | "08:00:00"     | "e0 e1 e2 e3" | 0
  terminal     | "back"       | "08:26:00"     | "w4 w3 w2 w1" | 0
  turn         | "back"       | "08:26:00"     | "w4 w3 w2 w1" | 2
  lap          | "lap2"       | "08:26:00"     | "l0 l1 l2 l3" | 0
}

// The fleet before the driver signs on. With `former_turn`, the driver has been on the trip back
// once already, when the trip out was to end at that stop.
fn Approach.fleet(self, schedule: Timetable, former_turn: TurnStop? = none) -> Fleet {
  earlier: List<Report> = match self {
    :depot => []
    :terminal => [report("12", "08:14:00", "out", 3450)]
    :turn => [turning("e2", report("12", "08:06:00", "out", 1500))]
    :lap => [report("12", "08:14:00", "lap1", 0, 2550)]
  }

  var buses = Fleet()
  if former_turn is some(stop) and @trip_id == "back" {
    false_start: List<Report> = [
      turning("e{stop}", report("12", "08:02:00", "out", 500)),
      report("12", "08:03:00", "back", 750),
    ]
    expect buses.update(false_start, schedule, at("08:03:00")) == []
  }

  expect buses.update(earlier, schedule, at("08:14:00")) == []
  buses
}

// A report from so many meters along the trip.
fn Approach.report(self, along: Int, now: Moment) -> Report {
  point = match self {
    :depot => town.point(along)
    :terminal | :turn => town.point(4000 - along, 20)
    :lap => town.loop_point(along)
  }

  Report { bus: "12", at: now, trip_id: Text(@trip_id), point, turn_back_stop_id: none }
}

type Wandering = List<(Seconds, Along)> where it.size <= 12

test "a bus that's at its starting stop in good time is listed, wherever it has been" (
  approach: Approach,
  former_turn: TurnStop?,
  wandering: Wandering,
) {
  schedule = street_and_loop()
  departure = at(approach.departure)
  var buses = approach.fleet(schedule, former_turn), now = departure - 11m
  for (seconds, along) in wandering {
    if now + seconds * 1s >= departure { break }
    now += seconds * 1s
    expect buses.update([approach.report(along, now)], schedule, now) == []
  }

  now += 1s
  expect buses.update([approach.report(approach.start * 1000, now)], schedule, now) == []
  forecast = Forecast(schedule, buses, now)
  for call, stop in approach.stops.words().list() {
    rows = rows_at(forecast, stop, now)
    expect rows.map(row => row.basis.name) == if call < approach.start { [] } else { ["live"] }
    if call == approach.start { expect rows[0].minutes == (departure + call * 4m - now) / 1m }
  }
}

// The timetable's pace is a kilometer in four minutes, and a stop reaches 100 m at most.
test "a late bus is due at each stop when it can drive there, wherever its trip starts" (
  east: Along,
  turn: TurnStop?,
) {
  first_km = each(0..=3)
  stops = List.filled_by(5 - first_km, call => "e{first_km + call}").join(" ")
  schedule = town.schedule([
    TestTrip { id: "in", block: "b", start: 7h + 30m, stops: "w4 w3 w2 w1 w0" },
    TestTrip { id: "t", block: "b", stops, shape: [(0, 0), (4000, 0)] },
  ])
  var reports: List<Report> = [report("12", "08:30:00", "t", east)]
  if turn is some(km) {
    reports.push(turning("w{km - 1}", report("12", "07:45:00", "in", (km - 1) * 1000)))
  }

  now = at("08:30:00")
  for km in first_km..4 {
    distance = km * 1000 - east
    if distance < 0 { continue }
    [row] = rows_at(forecast_after(schedule, reports, now), "e{km}", now)
      else panic("the bus isn't listed once")
    expect (distance - 100) / 250 <= row.minutes <= (distance + 100) / 250
  }
}

// Places are in strides of 30 m from the starting stop, so that none is on the edge of a 100 m
// limit, where rounding would decide.
type FewStrides = Int where -5 <= it <= 5
type Strides = Int where -66 <= it <= 132
type Move = near_start(FewStrides) | nearby(FewStrides) | anywhere(Strides)

// How far the bus has got, and when it was last believed.
data Progress { place: Int, at: Moment }

test "a bus goes back only to its starting stop, and only until it has begun" (
  minutes_late: Lateness,
  moves: List<(Seconds, Move)>,
) {
  schedule = street_and_loop()
  approach = each(Approach.depot, :terminal, :turn)
  (departure, start) = (at(approach.departure), approach.start * 1000)
  var buses = approach.fleet(schedule), now = departure + minutes_late * 1m, along = start
  var progress: Progress? = none, has_begun = false
  for (seconds, move) in moves.first_items(30) {
    now += seconds * 1s
    wanted = match move {
      :near_start(strides) => start + 30 * strides
      :nearby(strides) => along + 30 * strides
      :anywhere(strides) => start + 30 * strides
    }

    along = wanted.clamp(start % 30, start % 30 + 3960)  // This keeps it on the street.
    expect buses.update([approach.report(along, now)], schedule, now) == []

    is_at_start = along >= start - 100 and stops_behind(along) <= approach.start
    if progress is some(before) and (has_begun or not is_at_start) {
      place = along.clamp(before.place, before.place + 30 * (now - before.at).seconds())
      if (along - place).abs() <= 100 {
        if now >= departure and stops_behind(place) > stops_behind(before.place) {
          has_begun = true
        }

        progress = Progress { place, at: now }
      }
    } else {
      progress = Progress { place: along, at: now }
    }

    seen = progress else panic("a first position is believed")
    forecast = Forecast(schedule, buses, now)
    for call, stop in approach.stops.words().list() {
      rows = rows_at(forecast, stop, now)
      is_coming = call >= stops_behind(seen.place)
      expect rows.size <= if is_coming { 1 } else { 0 }
      expect rows.any(row => row.basis is :live) == (is_coming and now - seen.at <= 90s)
    }
  }
}
