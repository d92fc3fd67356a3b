// Compares every sign in a town with the model, while several buses do whatever they like.
import ./fleet { Fleet }
import ./forecast { Forecast, rows_at }
import ./model { Listing, Model }
import ./positions { Report }
import ./timetable { Timetable }
import ./town { Spot, TestPeriod, TestTrip }

const eastward = TestTrip {
  id: "",
  days: :both,
  stops: "e0 e1 e2 e3 e4",
  shape: [(0, 0), (4000, 0)],
}

const westward = TestTrip { ..eastward, stops: "w4 w3 w2 w1 w0", shape: [(4000, 0), (0, 0)] }

// It takes a longer way than route 1 from e2 to e3.
const northward = TestTrip {
  ..eastward,
  route: "2",
  stops: "e1 e2 e3 n",
  shape: [(1000, 0), (2200, 0), (2200, 400), (2800, 400), (2800, 0), (3000, 0), (3000, 1000)],
}

const midnight = 24h

// The trips run around midnight, on Friday night and Saturday night. So the one named early belongs
// to the day after the others that are on the street with it.
const trips: List<TestTrip> = [
  TestTrip { ..eastward, id: "out", block: "a", start: midnight - 20m },
  TestTrip { ..westward, id: "back", block: "a", start: midnight + 3m },
  TestTrip { ..northward, id: "extra", block: "a", days: :saturday, start: midnight + 22m },
  TestTrip { ..eastward, id: "again", block: "a", start: midnight + 36m },
  TestTrip { ..northward, id: "north", start: midnight - 15m },
  TestTrip { ..eastward, id: "early", days: :saturday, start: 5m },
].map(trip => TestTrip { ..trip, headsign: trip.id })

const stops: List<Text> = ["e0", "e1", "e2", "e3", "e4", "w0", "w1", "w2", "w3", "w4", "n"]
const plaza: List<Str> = ["e2", "w2"]

type TripIndex = Int where 0 <= it < 6
type Call = Int where 0 <= it <= 4
type Strides = Int where -15 <= it <= 45
type Minutes = Int where 1 <= it <= 35
type HalfMinutes = Int where -10 <= it <= 60

// Tens of minutes after 23:30, or after midnight for the trip named early.
type Slot = Int where 0 <= it <= 8

fn time_of(slot: Int, trip: TestTrip) -> Duration {
  (if trip.id == "early" { 0h } else { 23h + 30m }) + slot * 10m
}

// A bus moves along the trip that it named last, from wherever on it is nearest.
type Action =
  | drive(Strides)
  | drive_to_next_stop
  | appear_at(Call)
  | key(TripIndex)
  | key_next_trip
  | key_start_time(Slot?)
  | turn_at(Call)
  | call_off_turn
  | sign_off
  | pause(Minutes)
  | wait_for_saturday

type BusIndex = Int where 0 <= it < 3
type Ticks = Int where 1 <= it <= 20            // Of four seconds each.
type Reception = strong | fair | weak | no_fix  // Only the last makes a difference.

// `leave_in` is the row's order, counting from its time.
data Step {
  bus: BusIndex,
  ticks: Ticks,
  action: Action,
  reception: Reception,
  leave_in: HalfMinutes?,
}

data Driver {
  trip: Int,
  spot: Spot,
  slot: Slot? = 1,
  turn: Text? = none,
  is_in_service: Bool = true,
}

fn Driver.act(edit self, action: Action) {
  path = model.path_of(trips[@trip])
  calls = trips[@trip].stops.words().list()
  here = path.find_min_by(spot => model.squared_distance(spot, @spot)) else panic("no path")
  match action {
    :drive(strides) => @spot = path[(here + strides).clamp(0, path.size - 1)]
    :drive_to_next_stop => {
      @spot =
        calls.map(model.spot_of).first_where(spot => path[here + 1..].has(spot)) else path[here]
    }
    :appear_at(call) => @spot = model.spot_of(calls[call % calls.size])
    :key(trip) => self = Driver { trip, spot: @spot, slot: @slot }
    :key_next_trip => self = Driver { trip: (@trip + 1) % trips.size, spot: @spot, slot: @slot }
    :key_start_time(slot) => @slot = slot
    :turn_at(call) => @turn = Text(calls[call % calls.size])
    :call_off_turn => @turn = none
    :sign_off => @is_in_service = not @is_in_service
    :pause(_) | :wait_for_saturday => {}
  }
}

fn expect_same_signs(schedule: Timetable, buses: Fleet, expected: Model, now: Moment) {
  forecast = Forecast(schedule, buses, now)
  listings = expected.listings(now) + expected.intervals(now).sorted_by(row => row.minutes)
  for stop in stops {
    number = if plaza.has(stop) { "plaza" } else { stop }
    var wanted = List<(Text, Int, Text, Text)>(), with_interval = Set<(Text, Text)>()
    for row in listings {
      if row.stop != stop and not (plaza.has(stop) and plaza.has(row.stop)) { continue }
      if row.basis == "every" {
        if with_interval.has((row.route, row.destination)) { continue }
        with_interval.add((row.route, row.destination))
      }

      wanted.push((row.route, row.minutes, row.basis, row.destination))
    }

    rows = rows_at(forecast, number, now, room: 999).map(row => {
      (row.banner.route_name, Int(row.minutes), Text(row.basis.name), row.banner.destination)
    })

    expect (stop, rows.sorted()) == (stop, wanted.sorted())
  }
}

// The minutes that each trip stands at its second, third and fourth stops, if it does.
type Wait = Int where 1 <= it <= 12
type Waits = [[Wait?; 3]; 6]

type PickupType = Int where 0 <= it <= 3
type PickupTypes = [[PickupType?; 5]; 6]

test "every sign agrees with the model" (
  steps: List<Step>,
  waits: Waits,
  pickup_types: PickupTypes,
  splits_waits: Bool,
) {
  compare_signs(trips.map(trip => TestTrip { ..trip, splits_waits }), steps, waits, pickup_types)
}

// A trip's periods last 40 minutes each. The first has a departure at the slot that drivers key at
// first.
type Headway = Int where 10 <= it <= 100
data Frequency { is_exact: Bool, later_headways: [Headway?; 2] }

test "every sign agrees with the model, when trips are planned by frequency" (
  steps: List<Step>,
  waits: Waits,
  pickup_types: PickupTypes,
  frequencies: [Frequency?; 6],
) {
  var planned = copy trips
  for index, edit trip in planned {
    frequency = frequencies[index] else continue
    trip.is_exact = frequency.is_exact
    for period in 0..3 {
      minutes = if period == 0 { 10 } else { frequency.later_headways[period - 1] else continue }
      start = time_of(4 * period, trip)
      trip.periods.push(TestPeriod { start, end: start + 40m, headway: minutes * 1m })
    }
  }

  compare_signs(planned, steps, waits, pickup_types)
}

fn compare_signs(
  take planned: List<TestTrip>,
  steps: [Step],
  waits: Waits,
  pickup_types: PickupTypes,
) {
  for index, edit trip in planned {
    trip.waits = List.filled_by(3, call => (call + 1, waits[index][call] else 0))
    trip.pickup_types = pickup_types[index].map(cell => cell.map(kind => "{kind}") else "")
  }

  schedule = town.schedule(planned, plaza)
  var buses = Fleet(), expected = Model(planned), file = List<Report>()
  friday_night = town.at("23:35:00")
  var now = friday_night
  var drivers = [0, 0, 4].map(trip => Driver { trip, spot: trips[trip].shape[0] })
  for step in steps.first_items(60) {
    now += step.ticks * 4s
    if step.action is :pause(minutes) {
      now += minutes * 1m
    } else if step.action is :wait_for_saturday {
      now = max(now, friday_night + 24h)
    } else {
      edit driver = drivers[step.bus]
      driver.act(step.action)
      bus = "{step.bus}"
      trip_id = if driver.is_in_service { trips[driver.trip].id } else { none }
      spot = if step.reception is :no_fix { none } else { driver.spot }
      start_time = driver.slot.map(slot => time_of(slot, trips[driver.trip]))
      leave_at = step.leave_in.map(count => now + count * 30s)
      expected.hear(bus, now, trip_id, start_time, spot, driver.turn, leave_at)

      // The file keeps a few rows that have been read already, and has the newest first.
      point = spot.map(((east, north)) => town.point(east, north))
      file.insert(0, Report {
        bus,
        at: now,
        trip_id,
        point,
        turn_back_stop_id: driver.turn,
        start_time,
        leave_at,
      })

      file.truncate(4)
      _ = buses.update(file, schedule, now)
    }

    expect_same_signs(schedule, buses, expected, now)
  }
}
