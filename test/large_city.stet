// Runs the built server on real sockets, with a large city: 200 routes, 16,000 stops, 2,400 buses,
// 2.3 million stop times, and a position file that's nearly the largest allowed.
import io
import ./harness { Server }

const route_count = 200
const stops_per_trip = 40

// Times are in seconds. Each route has a trip in each direction every ten minutes, all day.
const headway = 600
const link_time = 75
const buses_per_route = 12
const trips_per_day = 144
const trip_and_layover = 3600

// A route runs north in direction 0, and back in direction 1. Its stops are about 330 m apart.
fn coordinates(route: Int, direction: Int, stops_along: F64) -> Text {
  north = if direction == 0 { stops_along } else { F64(stops_per_trip - 1) - stops_along }
  "{(19.0 + north * 0.003).to_fixed(6)},{(-99.0 + F64(route) * 0.002).to_fixed(6)}"
}

fn stop_number(route: Int, direction: Int, call: Int) -> Int { route * 100 + direction * 50 + call }

// The city's clocks are `hours_ahead` of UTC.
fn write_timetable(hours_ahead: Int) {
  var routes = "route_id,route_short_name\n", stops = "stop_id,stop_name,stop_lat,stop_lon\n"
  var trips = "trip_id,route_id,service_id,block_id\n"
  var times = "trip_id,stop_sequence,stop_id,arrival_time,departure_time\n"
  for route in 0..route_count {
    routes.add("{route},R{route}\n")
    for direction in 0..2 {
      for call in 0..stops_per_trip {
        stop = stop_number(route, direction, call)
        stops.add("{stop},Parada {stop},{coordinates(route, direction, F64(call))}\n")
      }

      for trip in 0..trips_per_day {
        id = "{route}-{direction}-{trip}"
        trips.add("{id},{route},daily,{route}-{trip % buses_per_route}\n")
        for call in 0..stops_per_trip {
          due = trip * headway + direction * trip_and_layover + call * link_time
          clock = harness.clock(due)
          times.add("{id},{call},{stop_number(route, direction, call)},{clock},{clock}\n")
        }
      }
    }
  }

  zone = if hours_ahead > 0 { "Etc/GMT-{hours_ahead}" } else { "Etc/GMT+{-hours_ahead}" }
  harness.write_feed(zone, routes, stops, trips, times)
}

// Every bus is on time, and has reported every 15 seconds. The newest rows come first.
fn write_positions(hours_ahead: Int) {
  now = Clock.now().seconds()
  var rows = "bus,time,trip_id,latitude,longitude\n", at = now
  while rows.size < (16 << 20) - 200_000 {
    for trip in at / headway - buses_per_route + 1..=at / headway {
      elapsed = at - trip * headway
      direction = elapsed / trip_and_layover
      along =
        F64(min(elapsed % trip_and_layover, (stops_per_trip - 1) * link_time)) / F64(link_time)
      for route in 0..route_count {
        id = "{route}-{direction}-{(trip + hours_ahead * 3600 / headway) % trips_per_day}"
        place = coordinates(route, direction, along)
        rows.add("{route}-{trip % buses_per_route},{Moment.from_seconds(at)},{id},{place}\n")
      }
    }

    at -= 15
  }

  io.save("positions.csv", rows)
}

fn check_every_sign(server: Server, expected_basis: Str) {
  began = Clock.monotonic()
  for route in 0..route_count {
    for direction in 0..2 {
      for call in 0..stops_per_trip - 1 {
        stop = stop_number(route, direction, call)
        rows = server.ask(stop)
        is_right = rows.size >= 8 and rows[0].0 <= 10 and rows[0].1 == expected_basis
        if not is_right { panic("stop {stop} got {rows}") }
      }
    }
  }

  Console.print("every sign was {expected_basis}, in {Clock.monotonic() - began}")
}

fn main() {
  // It's always about noon in the city. A block ends with its service day, so for two hours around
  // midnight, the next bus at some stops would rightly be the timetable's.
  hours_ahead = 12 - Clock.now().seconds() / 3600 % 24
  write_timetable(hours_ahead)
  server = harness.start()
  check_every_sign(server, "timetable")

  write_positions(hours_ahead)
  server.wait_until_live(0)
  check_every_sign(server, "live")
  server.stop()
}
