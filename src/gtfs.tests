import ./town { TestCall, TestTrip }

const week =
  "service_id,monday,tuesday,wednesday,thursday,friday,saturday,sunday,start_date,end_date"

test "services come from both calendar files" {
  services = parse_services(Map.of_pairs([
    ("calendar.txt", "{week}\nweekend,0,0,0,0,0,1,1,20270101,20270110\n"),
    ("calendar_dates.txt", "service_id,date,exception_type\nweekend,20270103,2\nfair,20270106,1\n"),
  ]))
  january = parse_date("20270101").through(parse_date("20270131"))
  days = services.map(
    (id, service) => (id, january.filter(date => service.runs_on(date)).map(date => Int(date.day)))
  )
  expect days == [("weekend", [2, 9, 10]), ("fair", [6])]
}

test "a date has eight digits, and has to exist" {
  expect parse_date(each("20270230", "2027-01-08", "270108", "")) fails InvalidRow { .. }
}

test "a stop's number is its code, or else its id, and a station isn't a stop" {
  text = "stop_id,stop_code,stop_name,stop_lat,stop_lon,location_type\na,7,A,19,-99,\nb,,B,19,-99,0\nc,,C,,,3\n"
  expect parse_stops(Map.of_pairs([("stops.txt", text)])).map((_, stop) => stop.number)
    == [some("7"), some("b")]
}

const stop_times_header = "trip_id,stop_sequence,stop_id,arrival_time,departure_time"
const periods_header = "trip_id,start_time,end_time,headway_secs"

// The town's feed, with one trip named t, and one file replaced.
fn feed_with(file: Str, text: Str) -> Feed {
  var feed = town.feed([TestTrip { id: "t", stops: "e0 e1" }])
  feed[file] = text
  feed
}

fn problem_of(feed: Feed) -> Text {
  _ = parse(feed) catch e { return "{e}" }
  "none"
}

fn problem_with(file: Str, text: Str) -> Text { problem_of(feed_with(file, text)) }

test "stops are put in sequence, and one without a time gets it by distance" {
  rows = "t,30,e4,25:08:00,25:20:00\nt,10,e0,24:50:00,25:00:00\nt,20,e1,,\n"
  trip = parse(feed_with("stop_times.txt", "{stop_times_header}\n{rows}")).blocks[0][0]
  expect trip.calls.map(call => (call.place, call.time))
    == [(0, 25h), (1000, 25h + 2m), (4000, 25h + 8m)]
  expect trip.banner.route_name == "R1" and trip.banner.destination == "Calle e4"
}

test "the way to a layover ends at its arrival, and the way to a shorter wait at its departure" {
  (departure, untimed) = each(("8:09:59", 4m + 59500ms), ("8:10:00", 4m))
  rows = "t,1,e0,8:00:00,8:00:00\nt,2,e1,,\nt,3,e2,8:08:00,{departure}\nt,4,e4,8:30:00,\n"
  trip = parse(feed_with("stop_times.txt", "{stop_times_header}\n{rows}")).blocks[0][0]
  expect trip.calls[1].time == 8h + untimed
}

test "a wait at either end of a trip isn't a layover, and none begins before the stop before is left" {
  rows = "t,1,e0,7:50:00,8:00:00\nt,2,e1,,\nt,3,e2,7:55:00,8:10:00\nt,4,e4,8:20:00,8:30:00\n"
  trip = parse(feed_with("stop_times.txt", "{stop_times_header}\n{rows}")).blocks[0][0]
  expect trip.calls.map(call => (call.time - 8h, call.layover))
    == [(0m, none), (0m, none), (10m, some(10m)), (20m, none)]
}

fn calls_from(calls: List<TestCall>) -> List<Call> {
  town.schedule([TestTrip { id: "t", calls }]).blocks[0][0].calls
}

type Gap = Int where 0 <= it <= 150
type Gaps = List<(Gap, Gap, Bool)> where 1 <= it.size <= 3
type Visits = List<Gaps?> where 2 <= it.size <= 5

// Each visit to a stop is a few rows, with seconds before and during each, or one row without
// times.
test "a visit to a stop is the same call, however many rows it's written as" (visits: Visits) {
  var split = List<TestCall>(), whole = List<TestCall>(), clock = 0s
  for index, visit in visits {
    stop = TestCall { stop: "s{index}", spot: (1000 * index, 0) }
    is_an_end = index == 0 or index == visits.size - 1
    var rows = List<TestCall>()
    for (before, during, takes_riders) in visit else [] {
      arrival = clock + before * 1s
      clock = arrival + during * 1s
      rows.push(TestCall {
        ..stop,
        arrival,
        departure: clock,
        pickup_type: if takes_riders { "0" } else { "1" },
      })
    }

    if rows.is_empty() {
      rows.push(if is_an_end { TestCall { ..stop, departure: clock } } else { stop })
    }

    split.extend(rows)
    whole.push(TestCall {
      ..rows[0],
      departure: rows[rows.size - 1].departure,
      pickup_type: if rows.all(row => row.pickup_type == "1") { "1" } else { "0" },
    })
  }

  expect calls_from(split) == calls_from(whole)
}

type Bay = Int where 0 <= it <= 3
type Bays = List<(Bay, Gap?, Gap?)> where 2 <= it.size <= 6

// The stops are 20 m apart. An arrival may be before the bus has left the row before.
test "only a trip's own times refuse it, however its stops repeat or crowd together" (bays: Bays) {
  calls = bays.map(((bay, arrival, departure)) => TestCall {
    stop: "s{bay}",
    spot: (20 * bay, 0),
    arrival: arrival.map(minutes => minutes * 1m),
    departure: departure.map(minutes => minutes * 1m),
  })

  apart = List.filled_by(calls.size, index => {
    TestCall { ..calls[index], stop: "s{index}", spot: (1000 * index, 0) }
  })

  expect problem_of(town.feed([TestTrip { id: "out", calls }]))
    == problem_of(town.feed([TestTrip { id: "out", calls: apart }]))
}

test "a block has its trips in order, and a trip with no block is by itself" {
  blocks = parse(town.feed(town.trips.reversed())).blocks
  expect blocks.map(block => block.map(trip => trip.id))
    == [["out", "back", "again"], ["north"], ["follower"]]
}

test "a trip that makes no sense is refused" {
  (rows, problem) = each(
    ("t,1,e0,8:00:00,8:00:00", "trip t has fewer than two stops"),
    ("t,1,e0,8:00:00,8:00:00\nt,2,e1,7:59:00,7:59:00", "trip t goes back in time"),
    ("t,1,e0,8:00:00,8:00:00\nt,2,e1,,", "trip t needs a time at each end"),
    ("t,1,e0,,\nt,2,e1,8:00:00,8:00:00", "trip t needs a time at each end"),
    ("t,1,e9,8:00:00,8:00:00", "line 2: there's no stop e9"),
    ("u,1,e0,8:00:00,8:00:00", "line 2: there's no trip u"),
    ("t,1,e0,8:60:00,", "line 2: 8:60:00 isn't a time from 00:00:00 to 48:00:00"),
    ("t,1,e0,48:00:01,", "line 2: 48:00:01 isn't a time from 00:00:00 to 48:00:00"),
  )
  expect problem_with("stop_times.txt", "{stop_times_header}\n{rows}\n")
    == "stop_times.txt: {problem}"
}

type Sequence = Int where 0 <= it <= 9
type TownStop = e0 | e1 | e2

test "rows may come in any order, and the first to repeat its trip's stop_sequence is refused" (
  rows: List<(Bool, Sequence, TownStop)>,
) {
  var feed = town.feed(["t", "u"].map(id => TestTrip { id }))
  var text = "{stop_times_header}\n", taken = Set<(Bool, Int)>(), problem: Text? = none
  for index, (is_t, sequence, stop) in rows {
    id = if is_t { "t" } else { "u" }
    text.add("{id},{sequence},{stop.name},8:0{sequence}:00,\n")
    if taken.has((is_t, sequence)) and problem is none {
      problem = "stop_times.txt: line {index + 2}: trip {id} has stop_sequence {sequence} twice"
    }

    taken.add((is_t, sequence))
  }

  for id in ["t", "u"] { text.add("{id},10,e3,9:00:00,\n{id},11,e4,9:04:00,\n") }
  feed["stop_times.txt"] = text
  expect problem_of(feed) == (problem else "none")
}

test "a refusal names the file and the line" {
  expect problem_with("routes.txt", "route_id,route_long_name\n1,A\n1,B\n")
    == "routes.txt: line 3: 1 is listed twice"
  expect problem_with("agency.txt", "agency_timezone\nMarte\n")
    == "agency.txt: line 2: Marte isn't a time zone"
  expect problem_with("frequencies.txt", "{periods_header}\nu,8:00:00,9:00:00,600\n")
    == "frequencies.txt: line 2: there's no trip u"
  expect problem_with("frequencies.txt", "trip_id,headway_secs\n") == "none"
}

// The trip goes from e0 to e1, and its shape goes through these points, which are listed backward.
fn with_shape(corners: [(Int, Int)]) -> Timetable {
  var rows = "shape_id,shape_pt_sequence,shape_pt_lat,shape_pt_lon\n"
  for sequence, (east, north) in reverse corners {
    point = town.point(east, north)
    rows.add("s,{sequence},{point.latitude},{point.longitude}\n")
  }

  var feed = feed_with("shapes.txt", rows)
  feed["trips.txt"] = "trip_id,route_id,service_id,shape_id\nt,1,friday,s\n"
  parse(feed)
}

test "a trip follows its shape" {
  schedule = with_shape([(-50, 0), (500, 0), (500, 400), (1000, 400), (1000, -50)])
  trip = schedule.blocks[0][0]
  expect trip.calls.map(call => call.place) == [50, 1850] and schedule.unusable_shapes.is_empty()
  expect trip.course.locate(town.point(700, 400), Search { expected: 0 }) == 1150
}

test "a shape that's missing, backward or somewhere else gives way to straight lines" {
  corners: List<(Int, Int)> = each([], [(1000, 0), (0, 0)], [(0, 0), (1000, 500)])
  schedule = with_shape(corners)
  expect schedule.blocks[0][0].calls.map(call => call.place) == [0, 1000]
  expect schedule.unusable_shapes == ["s"]
}

type Width = Int where 15 <= it <= 150
type Hundreds = Int where 1 <= it <= 30
type Percents = List<u8> where 2 <= it.size <= 8

// The shape goes up one side of an avenue and back down the other. A stop that's near the turn may
// be put 10 m early, and rounding adds a little.
test "each stop is put on its own side of an avenue" (
  width: Width,
  hundreds: Hundreds,
  percents: Percents,
) {
  length = 100 * hundreds
  corners = [(0, 0), (length, 0), (length, width), (0, width)]
  course = Course(corners.map(((east, north)) => town.point(east, north)))
  driven = percents.map(percent => hundreds * (Int(percent) % 201)).sorted()
  points = driven.map(way => if way <= length {
    town.point(way)
  } else {
    town.point(2 * length - way, width)
  })

  layout = Layout.along(Frozen.of(course), points) else panic("the shape passes its stops")
  for index, way in driven {
    place = if way <= length { way } else { way + width }
    expect (layout.places[index] - place).abs() <= 12
  }
}

type LaneGap = Int where 15 <= it <= 90
type Percent = Int where 0 <= it <= 100
type Short = Int where 5 <= it <= 300
type Side = List<(Short, Percent)> where it.size <= 4
type Spacing = Int where 5 <= it <= 400

// Each stop is anywhere between the lanes, and the middle one is at the U-turn, so only their order
// shows which side they're on. The shape may have a corner every few meters.
test "stops are put on the sides of an avenue that their order allows" (
  lane_gap: LaneGap,
  out: Side,
  middle: Percent,
  back: Side,
  spacing: Spacing,
) {
  (length, across) = (2000, lane_gap * middle / 100)
  lane = List.filled_by(length.ceil_div(spacing), step => step * spacing) + [length]
  corners =
    lane.map(east => town.point(east)) + lane.reversed().map(east => town.point(east, lane_gap))

  // A stop that's nearer the U-turn than the lanes are apart could be taken to be on it.
  var points: List<Point> = [town.point(length, across)], places: List<Int> = [length + across]
  var short = lane_gap
  for (gap, percent) in out {
    short += gap
    points.insert(0, town.point(length - short, lane_gap * percent / 100))
    places.insert(0, length - short)
  }

  short = lane_gap
  for (gap, percent) in back {
    short += gap
    points.push(town.point(length - short, lane_gap * percent / 100))
    places.push(length + lane_gap + short)
  }

  layout = Layout.along(Frozen.of(Course(corners)), points) else panic("the shape passes its stops")
  for index, place in places {
    // As above, a stop may be put 10 m early.
    expect place - 12 <= layout.places[index] <= place + 2
  }
}

type Coordinate = Int where -200 <= it <= 200
type Winding = List<(Coordinate, Coordinate)> where 2 <= it.size <= 7
type Aside = Int where -20 <= it <= 20
type Marks = List<(Percent, Aside, Aside)> where 2 <= it.size <= 8

test "a shape that passes its stops in order is never dropped, however it winds" (
  winding: Winding,
  marks: Marks,
) {
  streets = winding.size - 1
  points = marks.sorted().map(((percent, east, north)) => {
    street = min(percent * streets / 100, streets - 1)
    (from, to, part) = (winding[street], winding[street + 1], percent * streets - 100 * street)
    town.point(
      from.0 + (to.0 - from.0) * part / 100 + east,
      from.1 + (to.1 - from.1) * part / 100 + north,
    )
  })

  course = Course(winding.map(((east, north)) => town.point(east, north)))
  layout = Layout.along(Frozen.of(course), points) else panic("the shape passes its stops")
  expect layout.places.is_sorted()
  for index, point in points {
    expect course.distance_at(point, layout.places[index]) is not none
  }
}

test "a stop that's on the way back stays there, even a few meters out of order" {
  course =
    Course([(0, 0), (1090, 0), (1090, 25), (0, 25)].map(((east, north)) => town.point(east, north)))
  (next, place) = each((500, 1705), (1003, 1205))
  points = [town.point(0), town.point(1000, 20), town.point(next, 25), town.point(0, 25)]
  expect Layout.along(Frozen.of(course), points)?.places == some([0, 1205, place, 2205])
}

test "stops that face each other just short of a U-turn stay on their own passes of one line" {
  course = Course([town.point(0), town.point(1000), town.point(0)])
  points = [town.point(961, -20), town.point(961, 20)]
  expect Layout.along(Frozen.of(course), points)?.places == some([961, 1039])
}

test "a trip is exact only if its exact_times is 1" {
  (column, cell) =
    each(("", ""), (",exact_times", ","), (",exact_times", ",0"), (",exact_times", ",1"))
  text = "{periods_header}{column}\nt,8:00:00,25:00:00,60{cell}\n"
  pattern = parse(feed_with("frequencies.txt", text)).patterns["t"]
  expect pattern.is_exact == (cell == ",1")
  expect pattern.periods == [Period { start: 8h, end: 25h, headway: 1m }]
}

test "a headway is at least a second, or a minute on an exact trip" {
  (cells, problem) = each(
    ("1,0", "none"),
    ("0,0", "frequencies.txt: line 2: the headway is less than 1s"),
    ("60,1", "none"),
    ("59,1", "frequencies.txt: line 2: the headway is less than 60s"),
  )
  text = "{periods_header},exact_times\nt,8:00:00,9:00:00,{cells}\n"
  expect problem_with("frequencies.txt", text) == problem
}

type Hour = Int where 0 <= it <= 20
type Hours = Int where 1 <= it <= 5

test "periods may touch and come in any order, and the first to overlap another is refused" (
  spans: List<(Hour, Hours)>,
) {
  var text = "{periods_header}\n", taken = Set<Int>(), problem: Text? = none
  for index, (start, length) in spans {
    text.add("t,{start}:00:00,{start + length}:00:00,600\n")
    for hour in start..start + length {
      if taken.has(hour) and problem is none {
        problem = "frequencies.txt: line {index + 2}: the period overlaps another of the same trip"
      }

      taken.add(hour)
    }
  }

  expect problem_with("frequencies.txt", text) == (problem else "none")
}

test "a trip with periods is in no block, whatever its block_id" {
  blocks = town.schedule([each(town.exact_trip, town.interval_trip)] + town.trips[1..3]).blocks
  expect blocks.map(block => block.map(trip => trip.id)) == [["back", "again"]]
}
