// These tests run the real main on a simulated network, disk and clock.
import tasks
import server/scenarios {
  kill, remove_file, set_disk_fault, start, write_file, checkpoint, move_clock, wait, run_command,
  send_sigterm, udp_connect_to, write_bytes,
}
import ./town

with scenarios

// Starts the server in the town, a little before 08:00.
fn with_server(scenario: fn()) { with_feed(town.feed(), scenario) }

fn with_feed(feed: gtfs.Feed, scenario: fn()) {
  files = feed.map((name, text) => ("gtfs/{name}", text))
  scenarios.run(
    main,
    settings: ["--listen", "127.0.0.1:8090", "--timetable", "gtfs", "--positions", "positions.csv"],
    files: files.map(((path, text)) => (path[..], text.bytes)),
    () => {
      move_clock(town.at("07:59:30") - Clock.now())
      wait(3s)
      scenario()
    },
  )
}

fn send(sign: Str, datagram: Str) -> Text {
  udp_connect_to(sign, scenarios.port)
  write_bytes(sign, datagram, 100ms).bytes().utf8_lossy()
}

fn ask(stop_number: Str, rows: Int = 4) -> Text {
  send("sign", "NEXT 7 {stop_number} {rows}".pad_end(30 * rows))
}

// Replaces the position file with bus 12's place on the trip named out, and lets the server read
// it.
fn move_bus(east: Int, more_rows: Str = "") {
  place = town.point(east)
  row = "12,{Clock.now()},out,{place.latitude},{place.longitude}"
  write_file("positions.csv", "bus,time,trip_id,latitude,longitude\n{row}\n{more_rows}")
  wait(2s)
}

// The minutes and the basis of a sign's only row.
fn first_row(stop_number: Str) -> Text {
  ask(stop_number, rows: 1).split('\t').list()[1..3].join(" ")
}

test "a sign is told whether its stop is known" {
  with_server(() => {
    expect ask("e4") == "BUSES 7 0\n"
    expect ask("999") == "ERROR 7 unknown-stop\n"
  })
}

// The town's feed, in which one stop has this code.
fn feed_with_code(stop_id: Str, code: Str) -> gtfs.Feed {
  var feed = town.feed()
  feed["stops.txt"] = feed["stops.txt"].replace("\n{stop_id},,", "\n{stop_id},{code},")
  feed
}

test "a sign doesn't get the buses of a stop whose id is the same as its code" {
  with_feed(feed_with_code("w3", "e1"), () => {
    expect ask("e1") == "BUSES 7 1\nR1\t30\ttimetable\tCalle w0\n"
  })
}

test "a stop that no sign can ask for is logged at the start" {
  (code, stop_id) = each(("e1", "e1"), ("Plaza Mayor", "w3"))
  with_feed(feed_with_code("w3", code), () => {
    since = checkpoint()
    start([])
    expect since.was_logged("no sign can ask for stop {stop_id},")
  })
}

test "a sign gets the rows that it has room for, and they count down" {
  with_server(() => {
    expect ask("e1", rows: 2)
      == "BUSES 7 2\nR1\t4\ttimetable\tCalle e4\nR2\t30\ttimetable\tCalle n\n"
    wait(5m)
    expect ask("e1", rows: 1) == "BUSES 7 1\nR1\t9\ttimetable\tCalle e4\n"
  })
}

test "a bus is live until it passes the stop" {
  with_server(() => {
    move_bus(east: 600)
    expect first_row("e1") == "1 live"
    wait(1m)
    move_bus(east: 1100)
    expect first_row("e1") == "13 timetable"
  })
}

test "what a bus has passed is remembered when the file no longer shows it" {
  with_server(() => {
    wait(70s)
    move_bus(east: 900)
    wait(20s)
    move_bus(east: 1100)
    if each(false, true) {
      remove_file("positions.csv")
      wait(4s)
    }

    move_bus(east: 0)
    expect first_row("e1") == "12 timetable" and first_row("e2") == "3 live"
  })
}

test "when the position file goes missing, that's logged once, and the buses go stale" {
  with_server(() => {
    move_bus(east: 600)
    since = checkpoint()
    remove_file("positions.csv")
    wait(87s)
    expect first_row("e2") == "4 live"
    wait(1s)
    expect first_row("e2") == "4 stale"
    expect since.log_lines().size == 1
    move_bus(east: 900)
    expect first_row("e2") == "4 live"
  })
}

test "a bus goes stale on time, even if a stalled disk holds up the forecast" {
  with_server(() => {
    move_bus(east: 600)
    set_disk_fault(:stalled("positions.csv"))
    wait(89s)
    expect first_row("e2") == "4 stale"
    set_disk_fault(:ok)
  })
}

type Trouble = missing | stalled | empty | garbled

test "whatever is wrong with the position file, signs get the timetable until it's mended" {
  (trouble, restarts) = (each(Trouble.all), each(false, true))
  with_server(() => {
    move_clock(-2h)
    write_file("positions.csv", "bus,time,trip_id,latitude,longitude\n")
    wait(2s)
    expect ask("e0") == "BUSES 7 0\n"
    match trouble {
      :missing => remove_file("positions.csv")
      :stalled => set_disk_fault(:stalled("positions.csv"))
      :empty => write_file("positions.csv", "")
      :garbled => write_file("positions.csv", "\"bus\n,,\n12")
    }

    if restarts {
      kill()
      start([])
    }

    wait(3s)
    move_clock(2h)
    wait(10s)
    expect ask("e1", rows: 1) == "BUSES 7 1\nR1\t4\ttimetable\tCalle e4\n"

    set_disk_fault(:ok)
    move_bus(east: 600)
    wait(2s)
    expect first_row("e1") == "1 live"
  })
}

test "a bad row is logged, and the other buses are still placed" {
  with_server(() => {
    since = checkpoint()
    move_bus(east: 600, more_rows: "13,{Clock.now()},nowhere,19,-99\n")
    expect first_row("e1") == "1 live"
    expect since.was_logged(`position file: "bus 13: no trip nowhere runs at that time" (1 of 1)`)
  })
}

test "a bus names its departure by start_time, and one that names none is logged" {
  cell = each("08:10:00", "08:11:00", "", "soon")
  with_feed(town.feed([town.exact_trip]), () => {
    var text = "bus,time,trip_id,start_time,latitude,longitude\n"
    for (clock, east) in [("08:12:00", 0), ("08:17:00", 1250)] {
      place = town.point(east)
      text.add("12,{town.at(clock)},out,{cell},{place.latitude},{place.longitude}\n")
    }

    move_clock(town.at("08:16:55") - Clock.now())
    since = checkpoint()
    write_file("positions.csv", text)
    wait(4s)
    is_named = cell == "08:10:00"
    first = if is_named { "3\tlive" } else { "1\ttimetable" }
    expect ask("e2") == "BUSES 7 2\nR1\t{first}\tCentro\nR1\t11\ttimetable\tCentro\n"
    expect since.was_logged("bus 12: trip out needs the start_time") != is_named
  })
}

test "a bus is held until its leave_at, and a row with a malformed one is logged and left out" {
  is_malformed = each(false, true)
  with_feed(town.feed(town.trips[..2]), () => {
    order: Text = if is_malformed { "soon" } else { "{town.at("08:09:30")}" }
    var text = "bus,time,trip_id,latitude,longitude,leave_at\n"
    for (clock, east, cell) in [("08:00:00", 0, Text("")), ("08:04:00", 1000, order)] {
      place = town.point(east)
      text.add("12,{town.at(clock)},out,{place.latitude},{place.longitude},{cell}\n")
    }

    move_clock(town.at("08:03:55") - Clock.now())
    since = checkpoint()
    write_file("positions.csv", text)
    wait(4s)
    expect [first_row("e2"), first_row("e3")]
      == if is_malformed { ["4 stale", "8 stale"] } else { ["9 live", "13 live"] }
    expect since.was_logged("leave_at") == is_malformed
  })
}

test "a sign is told the time between the buses of an interval trip" {
  with_feed(town.feed([town.interval_trip]), () => {
    wait(town.at("08:09:00") - Clock.now())
    expect ask("e2", rows: 3) == "BUSES 7 1\nR1\t10\tevery\tCentro\n"
  })
}

test "after a restart, the first reply already knows where the buses are" {
  with_server(() => {
    move_bus(east: 1100)
    kill()
    start([])
    expect first_row("e1") == "14 timetable" and first_row("e2") == "3 live"
  })
}

test "signs that ask at once each get their own reply" {
  with_server(() => {
    move_bus(east: 600)
    replies = simulate(only: [], () => tasks.map_index(4, sign => {
      send("sign-{sign}", "NEXT {sign} w{4 - sign} 1".pad_end(30))
    }))

    expect replies
      == List.filled_by(4, sign => "BUSES {sign} 1\nR1\t{26 + 4 * sign}\tlive\tCalle w0\n")
  })
}

test "a request needs 30 bytes for each row" {
  with_server(() => {
    expect send("sign", "NEXT 7 e1 2".pad_end(59)) == "ERROR 7 needs-padding\n"
    expect send("sign", "NEXT 7 e1 2".pad_end(60)).starts_with("BUSES 7 ")
  })
}

test "a datagram that isn't a request gets no reply" {
  with_server(() => {
    expect send("sign", "ERROR 7 unknown-stop\n") == ""
    expect send("sign", "NEXT 7 e1 2".pad_end(1201)) == ""
    expect ask("e1").starts_with("BUSES 7 ")
  })
}

test "the server stops when it's told to" {
  with_server(() => {
    since = checkpoint()
    send_sigterm()
    expect since.exit_codes() == [0] and checkpoint().at - since.at < 1000
  })
}

test "the server doesn't start without a timetable" {
  scenarios.run(main, autostart: false, () => {
    outcome = run_command("--listen 127.0.0.1:8090 --timetable gtfs --positions positions.csv")
    expect outcome.exit_code == 2 and outcome.stderr.contains("the file is missing")
  })
}

fn expect_refusal(feed: gtfs.Feed, file: Str, line: Int) {
  files = feed.map((name, text) => ("gtfs/{name}", text))
  scenarios.run(
    main,
    autostart: false,
    files: files.map(((path, text)) => (path[..], text.bytes)),
    () => {
      outcome = run_command("--listen 127.0.0.1:8090 --timetable gtfs --positions positions.csv")
      expect outcome.exit_code == 2
      expect outcome.stderr.contains(file) and outcome.stderr.contains("line {line}")
    },
  )
}

test "the server doesn't start with an unknown pickup_type, and names its line" {
  cell = each("7", "4", "-1", "1.5", "no")
  feed = town.feed([town.TestTrip { ..town.trips[0], pickup_types: ["", "", cell] }])
  expect_refusal(feed, "stop_times.txt", line: 4)
}

test "the server doesn't start if a trip repeats a stop_sequence, and names the later line" {
  var feed = town.feed(town.trips[..1])
  row = Text(feed["stop_times.txt"].lines()[2])
  feed["stop_times.txt"].add("{row.replace("e1", each("e1", "e2"))}\n")
  expect_refusal(feed, "stop_times.txt", line: 7)
}

fn feed_with_third_period(row: Str) -> gtfs.Feed {
  var feed = town.feed([town.interval_trip])
  feed["frequencies.txt"].add("{row}\n")
  feed
}

test "the server starts with a period that touches another, or whose trip would end at 48:00:00" {
  end = each("11:00:00", "47:44:00")
  with_feed(feed_with_third_period("out,10:00:00,{end},600,0"), () => {
    expect ask("e2") == "BUSES 7 0\n"
  })
}

test "the server doesn't start with a bad period, and names its line" {
  row = each(
    "out,09:59:59,11:00:00,600,0",
    "out,10:00:00,10:00:00,600,0",
    "out,11:00:00,10:30:00,600,0",
    "out,10:00:00,47:44:01,600,0",
    "out,10:00,11:00:00,600,0",
    "out,10:00:00,,600,0",
    "out,10:00:00,11:00:00,0,0",
    "out,10:00:00,11:00:00,-600,0",
    "out,10:00:00,11:00:00,1.5,0",
    "out,10:00:00,11:00:00,,0",
    "out,10:00:00,11:00:00,600,1",
    "out,10:00:00,11:00:00,600,2",
    "nowhere,10:00:00,11:00:00,600,0",
  )
  expect_refusal(feed_with_third_period(row), "frequencies.txt", line: 4)
}

fn times_run_out(since: scenarios.Checkpoint) -> Int {
  since.log_lines().count(line => line.contains("the timetable has run out"))
}

test "an expired timetable is logged once at the start, and signs are still answered" {
  var feed = town.feed()
  feed["calendar_dates.txt"] = "service_id,date,exception_type\nfriday,20200101,1\n"
  with_feed(feed, () => {
    since = checkpoint()
    start([])
    expect since.output().contains("ready") and times_run_out(since) == 1
    expect ask("e1", rows: 1) == "BUSES 7 0\n"
    wait(1m)
    expect times_run_out(since) == 1
  })
}

test "a timetable that runs out is logged once at midnight, and its last trips are still listed" {
  is_file_hung = each(false, true)
  with_feed(town.feed([town.TestTrip { id: "owl", start: 24h + 30m, stops: "e0 e1" }]), () => {
    write_file("positions.csv", "bus,time,trip_id,latitude,longitude\n")
    move_clock(town.at("23:58:00") - Clock.now())
    since = checkpoint()
    start([])
    if is_file_hung { set_disk_fault(:stalled("positions.csv")) }
    wait(town.at("23:59:59") - Clock.now())
    expect times_run_out(since) == 0
    wait(4s)
    expect times_run_out(since) == 1
    wait(1m)
    expect times_run_out(since) == 1
    expect ask("e0", rows: 1) == "BUSES 7 1\nR1\t28\ttimetable\tCalle e1\n"
    set_disk_fault(:ok)
  })
}

// A day in January 2027, when today is Friday the 8th. An exception adds its day, or removes it.
type Day = Int where 1 <= it <= 18
type Exceptions = List<(Day, Bool)> where it.size <= 4
data Calendar { weekdays: [Bool; 7], first: Day, last: Day, exceptions: Exceptions }

fn Calendar.runs_on(self, day: Int) -> Bool {
  if @exceptions.last_where(((changed, _)) => changed == day) is some((_, runs)) { return runs }
  @first <= day <= @last and @weekdays[(day + 3) % 7]
}

// The first two services have a trip each, and the third has none.
test "the timetable has run out just when no trip runs today or later" (calendars: [Calendar; 3]) {
  var weeks =
    "service_id,monday,tuesday,wednesday,thursday,friday,saturday,sunday,start_date,end_date\n"
  var dates = "service_id,date,exception_type\n"
  for index, service in calendars {
    id = town.Days.all[index].name
    flags = service.weekdays.map(runs => if runs { "1" } else { "0" }).join(",")
    weeks.add("{id},{flags},{20270100 + service.first},{20270100 + service.last}\n")
    for (day, runs) in service.exceptions {
      dates.add("{id},{20270100 + day},{if runs { 1 } else { 2 }}\n")
    }
  }

  var feed = town.feed([town.trips[0], town.TestTrip { ..town.trips[1], days: :saturday }])
  (feed["calendar.txt"], feed["calendar_dates.txt"]) = (weeks, dates)
  days_left = List.filled_by(11, ahead => 8 + ahead)
  will_run = calendars[..2].any(service => days_left.any(day => service.runs_on(day)))
  with_feed(feed, () => {
    since = checkpoint()
    start([])
    expect times_run_out(since) == if will_run { 0 } else { 1 }
  })
}
