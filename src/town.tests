// A small town for the tests to share.
//
// One street runs east. It has the stops e0 to e4 on its south side, a kilometer apart, and w0 to
// w4 opposite them. The stop n is a kilometer north of e3. Further north, l0 to l3 are the corners
// of a square loop, a kilometer a side, which starts at (0, 2000) and comes back from (0, 3000).
import time
import ./geometry { Point }
import ./gtfs { Feed }
import ./positions { Report }
import ./timetable { Timetable }

// The point that's so many meters east and north of e0.
pub fn point(east: Int, north: Int = 0) -> Point {
  Point { latitude: 19.0 + F64(north) / 111_195.0, longitude: -99.0 + F64(east) / 105_137.0 }
}

// The spot that's so many meters round the loop from l0.
pub fn loop_spot(round: Int) -> Spot {
  along = round % 1000
  match round / 1000 % 4 {
    0 => (along, 2000)
    1 => (1000, 2000 + along)
    2 => (1000 - along, 3000)
    else => (0, 3000 - along)
  }
}

pub fn loop_point(round: Int) -> Point {
  (east, north) = loop_spot(round)
  point(east, north)
}

// A time such as "08:00:00", in the town, on Friday 8 January 2027.
pub fn at(clock: Str) -> Moment {
  time.parse("2027-01-08T{clock}-06:00") else panic("not a time")
}

pub type Days = friday | saturday | both

// Meters east and north of e0.
pub type Spot = (Int, Int)

// `start` and `end` count from midnight.
pub data TestPeriod { start: Duration, end: Duration, headway: Duration }

// A row of stop_times.txt. Its times count from the trip's `start`. With a `spot`, it adds its stop
// to the town, or moves it.
pub data TestCall {
  stop: Text,
  spot: Spot? = none,
  arrival: Duration? = none,
  departure: Duration? = none,
  pickup_type: Text = "",
}

pub fn call(stop: Text, spot: Spot, minutes: Int) -> TestCall {
  TestCall { stop, spot, arrival: minutes * 1m, departure: minutes * 1m }
}

// `start` counts from midnight. A trip gives either its `calls`, or for short, its `stops`, which
// are separated by spaces and are four minutes apart. With those:
// - `waits` has the calls where the timetable has the bus stand, and for how many minutes. With
//   `splits_waits`, each of those is written as two rows.
// - `pickup_types` has the cells of its first calls. The others are empty.
pub data TestTrip {
  id: Text,
  route: Text = "1",
  block: Text = "",
  days: Days = :friday,
  start: Duration = 8h,
  headsign: Text = "",
  shape: List<Spot> = [],
  calls: List<TestCall> = [],
  stops: Text = "",
  waits: List<(Int, Int)> = [],
  splits_waits: Bool = false,
  pickup_types: List<Text> = [],
  periods: List<TestPeriod> = [],
  is_exact: Bool = false,
}

pub fn TestTrip.wait_at(self, call: Int) -> Int {
  @waits.sum(((index, minutes)) => if index == call { minutes } else { 0 })
}

fn TestTrip.rows(self) -> List<TestCall> {
  if not @calls.is_empty() { return @calls }
  var rows = List<TestCall>(), arrival = 0s
  for index, stop in @stops.words().list() {
    row = TestCall { stop, pickup_type: @pickup_types.get(index) else "" }
    departure = arrival + @wait_at(index) * 1m
    if @splits_waits and departure > arrival {
      rows.push(TestCall { ..row, arrival })
      arrival = departure
    }

    rows.push(TestCall { ..row, arrival, departure })
    arrival = departure + 4m
  }

  rows
}

const eastward = "e0 e1 e2 e3 e4"
const westward = "w4 w3 w2 w1 w0"

// One bus drives route 1 out, back and out again, with ten minutes at each terminal. Another
// follows it out. Route 2 shares part of the street.
pub const trips: List<TestTrip> = [
  TestTrip { id: "out", block: "first", stops: eastward },
  TestTrip { id: "back", block: "first", start: 8h + 26m, stops: westward },
  TestTrip { id: "again", block: "first", start: 8h + 52m, stops: eastward },
  TestTrip { id: "follower", start: 8h + 10m, stops: eastward },
  TestTrip { id: "north", route: "2", start: 8h + 30m, stops: "e1 e2 e3 n" },
]

// Another bus drives round the loop twice.
pub const loop_trips: List<TestTrip> = [
  TestTrip { id: "lap1", block: "loop", stops: "l0 l1 l2 l3 l0" },
  TestTrip { id: "lap2", block: "loop", start: 8h + 26m, stops: "l0 l1 l2 l3 l0" },
]

// A trip that follows the trip out, in another block.
pub const other_trip = TestTrip {
  id: "other",
  block: "second",
  start: 8h + 20m,
  stops: "e0 e1 e2 e3 e4",
}

// The trip out reaches e2 at 08:08 and leaves it at 08:18. The trip back leaves at 08:36.
pub const layover_trips: List<TestTrip> = [
  TestTrip { ..trips[0], waits: [(2, 10)] },
  TestTrip { ..trips[1], start: 8h + 36m },
]

// The trip out, as a bus every ten minutes from 08:00, and then more often from 09:00 until 10:00.
pub const interval_trip = TestTrip {
  ..trips[0],
  start: 5h,
  headsign: "Centro",
  periods: [
    TestPeriod { start: 8h, end: 9h, headway: 600s },
    TestPeriod { start: 9h, end: 10h, headway: 450s },
  ],
}

// The same trip, leaving at exactly 08:00, 08:10 and 08:20.
pub const exact_trip = TestTrip {
  ..interval_trip,
  periods: [TestPeriod { start: 8h, end: 8h + 30m, headway: 600s }],
  is_exact: true,
}

fn clock_text(since_midnight: Duration) -> Text {
  seconds = since_midnight.seconds()
  "{seconds / 3600}:{(seconds / 60 % 60).zero_pad(2)}:{(seconds % 60).zero_pad(2)}"
}

fn stops_file(planned: [TestTrip], plaza: [Str]) -> Text {
  var spots = Map<Text, Spot>()
  spots["n"] = (3000, 1000)
  for km in 0..=4 {
    (spots["e{km}"], spots["w{km}"]) = ((km * 1000, 0), (km * 1000, 20))
  }

  for km in 0..4 { spots["l{km}"] = loop_spot(km * 1000) }
  for row in planned.flat_map(trip => trip.calls) {
    if row.spot is some(spot) { spots[row.stop] = spot }
  }

  var text = "stop_id,stop_code,stop_name,stop_lat,stop_lon\n"
  for id, spot in spots {
    code = if plaza.has(id) { "plaza" } else { "" }
    text.add("{id},{code},Calle {id},{coordinates(spot)}\n")
  }

  text
}

fn coordinates(spot: Spot) -> Text {
  place = point(spot.0, spot.1)
  "{place.latitude},{place.longitude}"
}

// A stop's number is its id, except that those in `plaza` share the number plaza.
pub fn feed(planned: [TestTrip] = trips, plaza: [Str] = []) -> Feed {
  var trip_rows = "trip_id,route_id,service_id,block_id,trip_headsign,shape_id\n"
  var shapes = "shape_id,shape_pt_sequence,shape_pt_lat,shape_pt_lon\n"
  var stop_times = "trip_id,stop_sequence,stop_id,arrival_time,departure_time,pickup_type\n"
  var frequencies = "trip_id,start_time,end_time,headway_secs,exact_times\n"
  for trip in planned {
    shape_id = if trip.shape.is_empty() { "" } else { trip.id }
    trip_rows.add(
      "{trip.id},{trip.route},{trip.days.name},{trip.block},{trip.headsign},{shape_id}\n"
    )
    for index, corner in trip.shape { shapes.add("{shape_id},{index},{coordinates(corner)}\n") }

    for index, row in trip.rows() {
      times = [row.arrival, row.departure].map(
        cell => cell.map(due => clock_text(trip.start + due)) else ""
      )
      stop_times.add("{trip.id},{index},{row.stop},{times.join(",")},{row.pickup_type}\n")
    }

    for period in trip.periods {
      times = "{clock_text(period.start)},{clock_text(period.end)}"
      exact_times = if trip.is_exact { 1 } else { 0 }
      frequencies.add("{trip.id},{times},{period.headway.seconds()},{exact_times}\n")
    }
  }

  dates = "friday,20270108,1\nsaturday,20270109,1\nboth,20270108,1\nboth,20270109,1\n"
  var files: Feed = Map.of_pairs([
    ("agency.txt", "agency_timezone\nAmerica/Mexico_City\n"),
    ("calendar_dates.txt", "service_id,date,exception_type\n{dates}"),
    ("routes.txt", "route_id,route_short_name\n1,R1\n2,R2\n3,R3\n"),
    ("shapes.txt", shapes),
    ("stops.txt", stops_file(planned, plaza)),
    ("trips.txt", trip_rows),
    ("stop_times.txt", stop_times),
  ])
  if planned.any(trip => not trip.periods.is_empty()) { files["frequencies.txt"] = frequencies }
  files
}

pub fn schedule(planned: [TestTrip] = trips, plaza: [Str] = []) -> Timetable {
  gtfs.parse(feed(planned, plaza)) catch e { panic("{e}") }
}

// Only the trips out, back and again.
pub fn one_block() -> Timetable { schedule(trips[..3]) }

// One bus drives out and back, and another drives the loop.
pub fn street_and_loop() -> Timetable { schedule(trips[..2] + loop_trips) }

// A bus that's so many meters east and north of e0.
pub fn report(bus: Str, clock: Str, trip_id: Text?, east: Int, north: Int = 0) -> Report {
  Report { bus, at: at(clock), trip_id, point: point(east, north), turn_back_stop_id: none }
}

pub fn turning(stop_id: Text, take plain: Report) -> Report {
  Report { ..plain, turn_back_stop_id: stop_id }
}

pub fn ordered(clock: Str, take plain: Report) -> Report { Report { ..plain, leave_at: at(clock) } }
