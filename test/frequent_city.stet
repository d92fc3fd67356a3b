// Runs the built server with 600 routes of 50 stops, each planned as a bus every four minutes all
// day, first exactly and then as intervals. There are 7,800 buses, and one sign has every route.
import io
import ./harness { Server }

const route_count = 600
const stops_per_trip = 50
const buses_per_route = 13

// Times are in seconds.
const headway = 240
const link_time = 60
const day = 86_400

// Every route's stop at this call has the same number.
const hub_call = 25
const hub_number = 65_000

fn coordinates(route: Int, stops_along: F64) -> Text {
  "{(19.0 + stops_along * 0.003).to_fixed(6)},{(-99.0 + F64(route) * 0.002).to_fixed(6)}"
}

fn stop_id(route: Int, call: Int) -> Int { route * 100 + call }

fn write_timetable(is_exact: Bool) {
  var routes = "route_id,route_short_name\n", trips = "trip_id,route_id,service_id\n"
  var stops = "stop_id,stop_code,stop_name,stop_lat,stop_lon\n"
  var times = "trip_id,stop_sequence,stop_id,arrival_time,departure_time\n"
  var periods = "trip_id,start_time,end_time,headway_secs,exact_times\n"
  for route in 0..route_count {
    routes.add("{route},R{route}\n")
    trips.add("{route},{route},daily\n")
    periods.add("{route},00:00:00,24:00:00,{headway},{if is_exact { 1 } else { 0 }}\n")
    for call in 0..stops_per_trip {
      (stop, clock) = (stop_id(route, call), harness.clock(call * link_time))
      code = if call == hub_call { hub_number } else { stop }
      stops.add("{stop},{code},Parada {stop},{coordinates(route, F64(call))}\n")
      times.add("{route},{call},{stop},{clock},{clock}\n")
    }
  }

  harness.write_feed("UTC", routes, stops, trips, times)
  io.save("gtfs/frequencies.txt", periods)
}

// Every bus is on time, and has reported every 15 seconds. One is waiting for the next departure.
fn write_positions() {
  var rows = "bus,time,trip_id,start_time,latitude,longitude\n", at = Clock.now().seconds()
  while rows.size < (16 << 20) - 600_000 {
    next = at / headway + 1
    for departure in next - buses_per_route + 1..=next {
      start_time = harness.clock(departure * headway % day)
      along = F64(max(at - departure * headway, 0)) / F64(link_time)
      for route in 0..route_count {
        bus = "{route}-{departure % buses_per_route}"
        rows.add(
          "{bus},{Moment.from_seconds(at)},{route},{start_time},{coordinates(route, along)}\n"
        )
      }
    }

    at -= 15
  }

  io.save("positions.csv", rows)
}

fn check_every_sign(server: Server, expected_basis: Str, is_exact: Bool) {
  began = Clock.monotonic()
  for route in 0..route_count {
    for call in 0..stops_per_trip - 1 {
      if call == hub_call { continue }
      rows = server.ask(stop_id(route, call))
      ends_well = if is_exact { rows.size == 16 } else { rows.last() == (4, "every") }
      if not (ends_well and rows[0].0 <= 4 and rows[0].1 == expected_basis) {
        panic("stop {stop_id(route, call)} got {rows}")
      }
    }
  }

  Console.print("every sign was {expected_basis}, in {Clock.monotonic() - began}")

  asked = Clock.monotonic()
  rows = server.ask(hub_number)
  if rows.count(row => row.0 <= 4 and row.1 == expected_basis) != 16 { panic("the hub got {rows}") }
  Console.print("the hub was answered in {Clock.monotonic() - asked}")
}

fn main() {
  for is_exact in [true, false] {
    write_timetable(is_exact)
    io.remove("positions.csv")
    began = Clock.monotonic()
    server = harness.start()
    if Clock.monotonic() - began > 10s { panic("the server took over ten seconds to start") }
    check_every_sign(server, if is_exact { "timetable" } else { "every" }, is_exact)

    write_positions()
    server.wait_until_live(stop_id(0, 0))
    check_every_sign(server, "live", is_exact)
    server.stop()
  }
}
