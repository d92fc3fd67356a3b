// Runs the built server on real sockets, with a large city: 200 routes, 16,000 stops, 2,400 buses,
// 2.3 million stop times, and a position file that's nearly the largest allowed.
import exec
import io
import net
import settings
import tasks

const route_count = 200
const stops_per_trip = 40

// Times are in seconds. Each route has a trip in each direction every ten minutes, all day.
const headway = 600
const link_time = 75
const buses_per_route = 12
const trips_per_day = 144
const trip_and_layover = 3600

// A route runs north in direction 0, and back in direction 1. Its stops are about 330 m apart.
fn coordinates(route: Int, direction: Int, stops_along: F64) -> Text {
  north = if direction == 0 { stops_along } else { F64(stops_per_trip - 1) - stops_along }
  "{(19.0 + north * 0.003).to_fixed(6)},{(-99.0 + F64(route) * 0.002).to_fixed(6)}"
}

fn stop_number(route: Int, direction: Int, call: Int) -> Int { route * 100 + direction * 50 + call }

fn write_timetable() {
  var routes = "route_id,route_short_name\n", stops = "stop_id,stop_name,stop_lat,stop_lon\n"
  var trips = "trip_id,route_id,service_id,block_id\n"
  var times = "trip_id,stop_sequence,stop_id,arrival_time,departure_time\n"
  for route in 0..route_count {
    routes.add("{route},R{route}\n")
    for direction in 0..2 {
      for call in 0..stops_per_trip {
        stop = stop_number(route, direction, call)
        stops.add("{stop},Parada {stop},{coordinates(route, direction, F64(call))}\n")
      }

      for trip in 0..trips_per_day {
        id = "{route}-{direction}-{trip}"
        trips.add("{id},{route},daily,{route}-{trip % buses_per_route}\n")
        for call in 0..stops_per_trip {
          due = trip * headway + direction * trip_and_layover + call * link_time
          clock = "{due / 3600}:{(due / 60 % 60).zero_pad(2)}:{(due % 60).zero_pad(2)}"
          times.add("{id},{call},{stop_number(route, direction, call)},{clock},{clock}\n")
        }
      }
    }
  }

  week = "monday,tuesday,wednesday,thursday,friday,saturday,sunday"
  io.make_folders("gtfs")
  io.save("gtfs/agency.txt", "agency_timezone\nUTC\n")
  io.save(
    "gtfs/calendar.txt",
    "service_id,{week},start_date,end_date\ndaily,1,1,1,1,1,1,1,20000101,29990101\n",
  )
  io.save("gtfs/routes.txt", routes)
  io.save("gtfs/stops.txt", stops)
  io.save("gtfs/trips.txt", trips)
  io.save("gtfs/stop_times.txt", times)
}

// Every bus is on time, and has reported every 15 seconds. The newest rows come first.
fn write_positions() {
  now = Clock.now().seconds()
  var rows = "bus,time,trip_id,latitude,longitude\n", at = now
  while rows.size < (16 << 20) - 200_000 {
    for trip in at / headway - buses_per_route + 1..=at / headway {
      elapsed = at - trip * headway
      direction = elapsed / trip_and_layover
      along =
        F64(min(elapsed % trip_and_layover, (stops_per_trip - 1) * link_time)) / F64(link_time)
      for route in 0..route_count {
        id = "{route}-{direction}-{trip % trips_per_day}"
        place = coordinates(route, direction, along)
        rows.add("{route}-{trip % buses_per_route},{Moment.from_seconds(at)},{id},{place}\n")
      }
    }

    at -= 15
  }

  io.save("positions.csv", rows)
}

// Returns the minutes and the basis of each row.
fn ask(socket: net.Socket, stop: Int) -> List<(Int, Text)> {
  _ = Udp.write(socket, "NEXT {stop} {stop} 16".pad_end(1200))
  var bytes = List<u8>()
  :ok(_, _) = tasks.limit_waits(10s, () => Udp.receive(socket, edit bytes, 1200))
    else panic("stop {stop} got no reply")
  reply = bytes.utf8_lossy()
  if not reply.starts_with("BUSES {stop} ") { panic("stop {stop} got {reply}") }
  reply.lines()[1..].map(line => {
    [_, minutes, basis, _] = line.split('\t').list() else panic("a bad row: {line}")
    (minutes.to_int() else panic("a bad row: {line}"), Text(basis))
  })
}

fn check_every_sign(socket: net.Socket, expected_basis: Str) {
  began = Clock.monotonic()
  for route in 0..route_count {
    for direction in 0..2 {
      for call in 0..stops_per_trip - 1 {
        stop = stop_number(route, direction, call)
        rows = ask(socket, stop)
        is_right = rows.size >= 8 and rows[0].0 <= 10 and rows[0].1 == expected_basis
        if not is_right { panic("stop {stop} got {rows}") }
      }
    }
  }

  Console.print("every sign was {expected_basis}, in {Clock.monotonic() - began}")
}

fn main() {
  program = Env.get("PROGRAM") else panic("PROGRAM isn't set")
  port = settings.port("PORT") else panic("PORT isn't set")
  write_timetable()

  began = Clock.monotonic()
  options = ["--listen", "127.0.0.1:{port}", "--timetable", "gtfs", "--positions", "positions.csv"]
  :started(server) = exec.start(exec.any_program(program, options), exec.Start {
    output: :pipe,
    error: :inherit,
  }) else panic("the server didn't start")

  if Exec.stream(server, :output)?.next() is none { panic("the server didn't start") }
  Console.print("the server started in {Clock.monotonic() - began}")

  :ok(socket) = Udp.connect("127.0.0.1", port) else panic("can't connect")
  check_every_sign(socket, "timetable")

  write_positions()
  written = Clock.monotonic()
  while ask(socket, 0)[0].1 != "live" {
    if Clock.monotonic() - written > 60s { panic("the positions weren't read") }
    _ = tasks.sleep(50ms)
  }

  Console.print("the positions were read in {Clock.monotonic() - written}")
  check_every_sign(socket, "live")
  if exec.stop(server, :term, 10s) is not :exited(0) { panic("the server didn't stop cleanly") }
}
