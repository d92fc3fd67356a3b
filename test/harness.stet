// Runs the built server for the scripts that make up a city, and asks it as a sign would.
import exec
import io
import net
import settings
import tasks

// A time by the timetable's clock.
pub fn clock(seconds: Int) -> Text {
  "{seconds / 3600}:{(seconds / 60 % 60).zero_pad(2)}:{(seconds % 60).zero_pad(2)}"
}

// The feed has one service, named daily.
pub fn write_feed(zone: Str, routes: Str, stops: Str, trips: Str, times: Str) {
  week = "monday,tuesday,wednesday,thursday,friday,saturday,sunday"
  io.make_folders("gtfs")
  io.save("gtfs/agency.txt", "agency_timezone\n{zone}\n")
  io.save(
    "gtfs/calendar.txt",
    "service_id,{week},start_date,end_date\ndaily,1,1,1,1,1,1,1,20000101,29990101\n",
  )
  io.save("gtfs/routes.txt", routes)
  io.save("gtfs/stops.txt", stops)
  io.save("gtfs/trips.txt", trips)
  io.save("gtfs/stop_times.txt", times)
}

pub type Server { process: exec.Child, socket: net.Socket }

// Returns once the server is ready.
pub fn start() -> Server {
  program = Env.get("PROGRAM") else panic("PROGRAM isn't set")
  port = settings.port("PORT") else panic("PORT isn't set")

  began = Clock.monotonic()
  options = ["--listen", "127.0.0.1:{port}", "--timetable", "gtfs", "--positions", "positions.csv"]
  :started(process) = exec.start(exec.any_program(program, options), exec.Start {
    output: :pipe,
    error: :inherit,
  }) else panic("the server didn't start")

  if Exec.stream(process, :output)?.next() is none { panic("the server didn't start") }
  Console.print("the server started in {Clock.monotonic() - began}")

  :ok(socket) = Udp.connect("127.0.0.1", port) else panic("can't connect")
  Server { process, socket }
}

// Returns the minutes and the basis of each row.
pub fn Server.ask(self, stop: Int) -> List<(Int, Text)> {
  _ = Udp.write(@socket, "NEXT {stop} {stop} 16".pad_end(1200))
  var bytes = List<u8>()
  :ok(_, _) = tasks.limit_waits(10s, () => Udp.receive(@socket, edit bytes, 1200))
    else panic("stop {stop} got no reply")
  reply = bytes.utf8_lossy()
  if not reply.starts_with("BUSES {stop} ") { panic("stop {stop} got {reply}") }
  reply.lines()[1..].map(line => {
    [_, minutes, basis, _] = line.split('\t').list() else panic("a bad row: {line}")
    (minutes.to_int() else panic("a bad row: {line}"), Text(basis))
  })
}

pub fn Server.wait_until_live(self, stop: Int) {
  began = Clock.monotonic()
  while @ask(stop)[0].1 != "live" {
    if Clock.monotonic() - began > 60s { panic("the positions weren't read") }
    _ = tasks.sleep(50ms)
  }

  Console.print("the positions were read in {Clock.monotonic() - began}")
}

pub fn Server.stop(self) {
  if exec.stop(@process, :term, 10s) is not :exited(0) { panic("the server didn't stop cleanly") }
}
