import ./town { TestTrip, at, point }

fn journey_for(planned: TestTrip) -> Journey {
  Journey(Run { trip: town.schedule([planned]).blocks[0][0], day_start: at("00:00:00") })
}

fn journey(stops: Str = "e0 e1 e2 e3 e4") -> Journey { journey_for(TestTrip { id: "t", stops }) }

fn first_seen(stops: Str, east: Int, clock: Str) -> Journey {
  var bus = journey(stops)
  _ = bus.move_to(point(east), at(clock))
  bus
}

test "a stop is passed 30 m beyond it, and a terminal reaches 100 m" {
  (east, next) = each((100, 0), (101, 1), (1030, 1), (1031, 2), (3900, 4), (3901, 5))
  expect first_seen("e0 e1 e2 e3 e4", east, "08:05:00").next_call() == next
}

test "a GPS wobble doesn't bring a stop back" {
  var bus = journey()
  _ = bus.move_to(point(1040), at("08:05:00"))
  _ = bus.move_to(point(990), at("08:05:20"))
  expect bus.fix == Fix { place: 1040, at: at("08:05:20") } and bus.next_call() == 2
}

test "a position that's off the course, far behind, too far ahead or out of order is ignored" {
  var bus = journey()
  _ = bus.move_to(point(1000), at("08:05:00"))
  (place, clock) = each(
    (point(1200, 300), "08:05:20"),
    (point(500), "08:05:20"),
    (point(3000), "08:05:20"),
    (point(1010), "08:04:59"),
  )
  _ = bus.move_to(place, at(clock))
  expect bus.fix == Fix { place: 1000, at: at("08:05:00") }
}

test "the terminal of a loop is its start or its end, whichever suits the timetable" {
  expect first_seen("e0 e1 e2 e1 e0", 0, "08:03:00").next_call() == 0
  expect first_seen("e0 e1 e2 e1 e0", 0, "08:14:00").next_call() == 5
}

test "a late bus is followed out and back along the same street" {
  var bus = first_seen("e0 e1 e2 e1 e0", 0, "08:00:00")
  _ = bus.move_to(point(0), at("08:05:00"))
  for step in 1..=16 {
    place = step * 250
    _ = bus.move_to(point(min(place, 4000 - place)), at("08:05:00") + step * 90s)
    expect bus.fix?.place == place
  }
}

test "a very late bus that has just ended a loop is at the start of its next one" {
  arrived = first_seen("e0 e1 e2 e1 e0", 0, "08:40:00")
  var next = arrived.followed_by(arrived.run, town.schedule().stops)
  _ = next.move_to(point(0), at("08:41:00"))
  expect arrived.arrived_at == at("08:40:00") and next.next_call() == 0
}

test "a bus begins by passing a stop, no sooner than its departure, and never with a first position" {
  (east, clock, has_begun) =
    each((1031, "07:59:59", false), (1031, "08:00:00", true), (1030, "08:00:00", false))
  var bus = first_seen("e0 e1 e2 e3 e4", 900, "07:59:00")
  _ = bus.move_to(point(east), at(clock))
  _ = bus.move_to(point(0), at("08:01:00"))
  expect bus.fix?.place == if has_begun { east } else { 0 }

  var unseen = first_seen("e0 e1 e2 e3 e4", 1031, "08:05:00")
  _ = unseen.move_to(point(0), at("08:05:01"))
  expect unseen.fix?.place == 0
}

test "a bus is at its starting stop within 100 m, unless it's past it" {
  (first_call, east, is_there) = each(
    (0, 100, true),
    (0, 101, false),
    (2, 1899, false),
    (2, 1900, true),
    (2, 2030, true),
    (2, 2031, false),
  )
  var bus = Journey { ..first_seen("e0 e1 e2 e3 e4", 3500, "07:50:00"), first_call }
  _ = bus.move_to(point(east), at("07:55:00"))
  expect bus.fix?.place == if is_there { east } else { 3500 }
}

test "only a newer position puts a bus back at its start" {
  var bus = first_seen("e0 e1 e2 e3 e4", 500, "07:55:00")
  _ = bus.move_to(point(0), at(each("07:54:59", "07:55:00")))
  expect bus.fix == Fix { place: 500, at: at("07:55:00") }
}

test "a bus that's put back at its start is just like one that was first seen there" {
  stops = each("e0 e1 e2 e3 e4", "e0 e1 e2 e1 e0")
  var bus = first_seen(stops, 900, "07:50:00")
  _ = bus.move_to(point(1100), at("07:51:00"))
  _ = bus.move_to(point(each(1500, 4000)), at("07:53:00"))
  expect bus.move_to(point(0), at("07:55:00")).is_empty()
  expect bus == first_seen(stops, 0, "07:55:00")
}

fn Journey.times_to(edit self, east: Int, clock: Str) -> List<Duration> {
  @move_to(point(east), at(clock)).map(sample => sample.took)
}

test "a link is timed from leaving one stop to leaving the next" {
  var bus = first_seen("e0 e1 e2 e3 e4", 930, "08:00:00")
  expect bus.times_to(1130, "08:01:00") == []
  expect bus.times_to(1530, "08:09:00") == []
  expect bus.times_to(3530, "08:11:00") == [9m, 1m]
}

test "a link isn't timed if a stop was passed during a long silence" {
  var bus = first_seen("e0 e1 e2 e3 e4", 930, "08:00:00")
  expect bus.times_to(1130, "08:01:00") == []
  expect bus.times_to(2900, "08:03:01") == []
  expect bus.times_to(3100, "08:04:00") == []
}

test "a rest where the bus turns back isn't taken for traffic" {
  var bus = first_seen("e0 e1 e2 e3 e4", 930, "08:00:00")
  bus.end_at(2)
  expect bus.times_to(2000, "08:02:00") == []
  expect bus.times_to(2000, "08:09:00") == []
  expect bus.times_to(2050, "08:10:00") == []
}

type TownStop = e0 | e1 | e2 | w0 | w1 | w2 | n | l0 | l1
type TownStops = List<TownStop> where 2 <= it.size <= 7

test "a bus is found at its starting stop, however its trip winds and wherever it was before" (
  called_at: TownStops,
  start: u8,
  former: u8,
) {
  stops = town.schedule().stops
  var bus = journey(called_at.map(stop => stop.name).join(" "))
  calls = bus.run.trip.calls
  bus = Journey { ..bus, first_call: start % (calls.size - 1) }
  _ = bus.move_to(stops[calls[former % calls.size].stop].point, at("07:50:00"))
  _ = bus.move_to(stops[calls[bus.first_call].stop].point, at("07:55:00"))
  expect bus.fix == Fix { place: calls[bus.first_call].place, at: at("07:55:00") }
}

// It's 20 m from e0 to w0, so w0 is a layover, and the trip passes it on the way to e0.
test "a bus that joins at a layover isn't put on an earlier pass of that spot" {
  var bus = Journey { ..journey("l0 e0 w0 w1"), first_call: 2 }
  _ = bus.move_to(point(0, 20), at("07:55:00"))
  expect bus.fix?.place == 2020
}

type Layover = Int where 2 <= it <= 40
type Short = Int where 0 <= it <= 60

// The bus is up to 60 m short of the stop, and may have been seen on its way there.
test "a bus that's at its layover in good time is never put on a later pass of the street" (
  layover: Layover,
  short: Short,
  minutes: u8,
  was_seen: Bool,
) {
  call = each(1, 2)
  planned = TestTrip { id: "t", stops: "e0 e1 e2 e1 e0", waits: [(call, layover)] }
  var bus = journey_for(planned)
  if was_seen { _ = bus.move_to(point(500), at("08:02:00")) }
  for minute in Int(minutes) % layover..layover {
    _ = bus.move_to(point(call * 1000 - short), at("08:00:00") + (4 * call + minute) * 1m)
    expect bus.next_call() == call
  }
}

test "a layover doesn't change which end of a loop a late bus is put at" {
  planned = TestTrip { ..town.loop_trips[0], waits: [(each(1, 2, 3), 20)] }
  (clock, next) = each(("08:17:00", 0), ("08:19:00", 5))
  var bus = journey_for(planned)
  _ = bus.move_to(town.loop_point(0), at(clock))
  expect bus.next_call() == next
}

// A trip along this shape, with a call at each of its corners, a minute apart.
fn journey_along(shape: List<town.Spot>) -> Journey {
  calls = List.filled_by(shape.size, index => town.call("s{index}", shape[index], index))
  journey_for(TestTrip { id: "t", calls, shape })
}

type Coordinate = Int where -150 <= it <= 150
type Winding = List<(Coordinate, Coordinate)> where 2 <= it.size <= 7
type Percent = Int where 0 <= it <= 100
type Wobble = Int where -20 <= it <= 20
type Pause = Int where 1 <= it <= 90
type Pauses = List<Pause> where 1 <= it.size <= 8

// The bus may be early or late, may have begun or not, and may be joining the trip at any call.
test "a bus that keeps reporting from where it's placed passes no further stop, on any shape" (
  winding: Winding,
  street: u8,
  percent: Percent,
  aside: (Wobble, Wobble),
  minutes_late: Wobble,
  first_call: u8,
  was_at_first_stop: Bool,
  pauses: Pauses,
) {
  shape = winding.map(((east, north)) => (Int(east), Int(north)))
  var bus = Journey { ..journey_along(shape), first_call: first_call % (shape.size - 1) }
  (from, to) = (shape[street % (shape.size - 1)], shape[street % (shape.size - 1) + 1])
  spot = point(
    from.0 + (to.0 - from.0) * percent / 100 + aside.0,
    from.1 + (to.1 - from.1) * percent / 100 + aside.1,
  )

  var now = at("08:00:00") + minutes_late * 1m
  if was_at_first_stop { _ = bus.move_to(point(shape[0].0, shape[0].1), now - 5m) }
  _ = bus.move_to(spot, now)
  for pause in pauses {
    before = copy bus
    fix = before.fix else panic("the spot is on the course")
    if (bus.run.trip.course.distance_at(spot, fix.place) else 100) > 30 { return }
    now += pause * 1s
    _ = bus.move_to(spot, now)
    expect bus.next_call() <= before.next_call() and bus.fix?.at == now
  }
}

type LaneGap = Int where 0 <= it <= 28
type Reach = Int where 21 <= it <= 300
type Wobbles = List<(Pause, Wobble, Percent)> where 1 <= it.size <= 12

// The U-turn is at 0 m, and may be just after the start. Positions are anywhere between the lanes,
// and at least as far from the U-turn as they are from the nearer lane.
test "a bus that wobbles or crawls is followed along its own side of an avenue" (
  reach: Reach,
  lane_gap: LaneGap,
  wobbles: Wobbles,
) {
  var bus = journey_along([(-reach, 0), (0, 0), (0, lane_gap), (-2000, lane_gap)])
  var now = at("08:00:00"), placed = -reach
  _ = bus.move_to(point(placed), now)
  for (pause, step, across) in wobbles {
    (east, north) = (placed + step, lane_gap * across / 100)
    if step * step + north * north > 29 * 29 or east > -lane_gap / 2 - 3 { continue }
    now += pause * 1s
    _ = bus.move_to(point(east, north), now)
    place = bus.fix?.place else panic("the bus has been placed")

    // Until it has begun, a bus that's at its starting stop may go back.
    expect place == reach + max(east, placed) or place == max(reach + east, 0)
    placed = place - reach
  }
}

type Stride = Int where 1 <= it <= 29
type Corner = Int where -400 <= it <= 150

test "a bus that crawls round a corner is followed round it" (
  stride: Stride,
  pause: Pause,
  east: Corner,
  comes_back: Bool,
) {
  // The second street turns from the first by up to 110 degrees.
  there: List<town.Spot> = [(0, 0), (200, 0), (200 - east, 400)]
  var bus = journey_along(if comes_back { there + [(200, 0), (0, 0)] } else { there })
  length = F64(east).hypot(400.0).round().to_int_clamped(400, 999)
  _ = bus.move_to(point(0), at("08:00:00"))
  for step in 1..=300 / stride {
    beyond = max(step * stride - 200, 0)
    spot = point(min(step * stride, 200) - east * beyond / length, 400 * beyond / length)
    _ = bus.move_to(spot, at("08:00:00") + step * pause * 1s)
    expect bus.fix is some(fix) and (fix.place - step * stride).abs() <= 2
  }
}
