// These tests run the real main on a simulated network, disk and clock.
import server/scenarios {
  checkpoint, move_clock, wait, run_command, send_sigterm, udp_connect_to, write_bytes,
}
import ./town

with scenarios

// Starts the server in the town, a little before 08:00.
fn with_server(scenario: fn()) {
  files = town.feed().map((name, text) => ("gtfs/{name}", text))
  scenarios.run(
    main,
    settings: ["--listen", "127.0.0.1:8090", "--timetable", "gtfs"],
    files: files.map(((path, text)) => (path[..], text.bytes)),
    () => {
      move_clock(town.at("07:59:30") - Clock.now())
      wait(3s)
      scenario()
    },
  )
}

fn send(sign: Str, datagram: Str) -> Text {
  udp_connect_to(sign, scenarios.port)
  write_bytes(sign, datagram, 100ms).bytes().utf8_lossy()
}

fn ask(stop_number: Str, rows: Int = 4) -> Text {
  send("sign", "NEXT 7 {stop_number} {rows}".pad_end(30 * rows))
}

test "a sign is told whether its stop is known" {
  with_server(() => {
    expect ask("e4") == "BUSES 7 0\n"
    expect ask("999") == "ERROR 7 unknown-stop\n"
  })
}

test "a sign gets the rows that it has room for, and they count down" {
  with_server(() => {
    expect ask("e1", rows: 2)
      == "BUSES 7 2\nR1\t4\ttimetable\tCalle e4\nR2\t30\ttimetable\tCalle n\n"
    wait(5m)
    expect ask("e1", rows: 1) == "BUSES 7 1\nR1\t9\ttimetable\tCalle e4\n"
  })
}

test "a request needs 30 bytes for each row" {
  with_server(() => {
    expect send("sign", "NEXT 7 e1 2".pad_end(59)) == "ERROR 7 needs-padding\n"
    expect send("sign", "NEXT 7 e1 2".pad_end(60)).starts_with("BUSES 7 ")
  })
}

test "a datagram that isn't a request gets no reply" {
  with_server(() => {
    expect send("sign", "ERROR 7 unknown-stop\n") == ""
    expect send("sign", "NEXT 7 e1 2".pad_end(1201)) == ""
    expect ask("e1").starts_with("BUSES 7 ")
  })
}

test "the server stops when it's told to" {
  with_server(() => {
    since = checkpoint()
    send_sigterm()
    expect since.exit_codes() == [0] and checkpoint().at - since.at < 1000
  })
}

test "the server doesn't start without a timetable" {
  scenarios.run(main, autostart: false, () => {
    outcome = run_command("--listen 127.0.0.1:8090 --timetable gtfs")
    expect outcome.exit_code == 2 and outcome.stderr.contains("the file is missing")
  })
}
