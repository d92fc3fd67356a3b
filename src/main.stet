// Tells bus stop signs what is coming. README.md describes the options, the files and the protocol.
import cli
import io
import net
import serving
import tasks
import ./forecast { Forecast }
import ./gtfs
import ./protocol
import ./timetable { Timetable }
import ./watcher { Watcher }

const refresh_interval = 2s

// Nothing is sent but the answer to a datagram.
claim never uses Udp except [net.listen_udp, Udp.receive, answer]

data Options is cli.Cli {
  listen: net.Address,  // where signs send their requests
  timetable: cli.File,  // the folder of the GTFS feed
  positions: cli.File,  // the file that says where the buses are
}

// The latest forecast, which is only ever replaced whole.
shared port Latest = Published { get, set }

type Published { forecast: Frozen<Forecast> }

fn Published.get(self) -> Frozen<Forecast> { @forecast }

fn Published.set(edit self, take forecast: Frozen<Forecast>) { @forecast = forecast }

fn keep_forecast_current(take watching: Watcher, schedule: Timetable) {
  while tasks.sleep(refresh_interval) is :woke {
    if watching.next_forecast(schedule) is some(forecast) { Latest.set(forecast) }
  }
}

// Returns true if it has.
fn log_if_run_out(schedule: Timetable) -> Bool {
  has_run_out = schedule.has_run_out(Clock.now())
  if has_run_out { Log.line("the timetable has run out") }
  has_run_out
}

// This has its own task, so that a position file that hangs can't hold it up.
fn log_when_run_out(schedule: Timetable) {
  while tasks.sleep(refresh_interval) is :woke {
    if log_if_run_out(schedule) { return }
  }
}

data Datagram { sender: net.Peer, bytes: List<u8> }

// Only a request gets a reply, so two servers can't be set answering each other.
fn reply_to(datagram: [u8], forecast: Forecast, now: Moment) -> Text? {
  claim if result is some(reply) { reply.size <= 3 * datagram.size and reply.size <= 1200 }

  // A padded request for a known stop gets that stop's rows, and no more than it has room for.
  claim if protocol.parse_request(datagram) is some(request)
      and datagram.size >= 30 * request.rows
      and forecast.rows(request.stop_number, request.rows, now) is some(rows) {
    result == protocol.reply(request.tag, rows) and rows.size <= request.rows
  }

  request = try protocol.parse_request(datagram)
  if not request.is_padded(datagram.size) { return protocol.refusal(request.tag, :needs_padding) }
  rows = forecast.rows(request.stop_number, request.rows, now)
    else return protocol.refusal(request.tag, :unknown_stop)
  protocol.reply(request.tag, rows)
}

fn next_datagram(socket: net.Socket) -> tasks.Next<Datagram> {
  var bytes = List<u8>()
  match Udp.receive(socket, edit bytes, protocol.max_request_bytes) {
    :ok(_, sender) => :ok(Datagram { sender, bytes })
    :refused | :timed_out => :not_yet
    :closed | :canceled | :malformed => :done
  }
}

fn answer(socket: net.Socket, datagram: Datagram) {
  claim never uses Udp except [Udp.reply]
  claim Udp.reply.calls.size <= 1
  claim before Udp.reply(_, receiver, bytes) {
    receiver == datagram.sender and bytes.size <= 3 * datagram.bytes.size and bytes.size <= 1200
  }

  claim before Udp.reply(_, _, bytes) { last reply_to returned made and made?.bytes == bytes }

  // The labels are chosen by the clock as the sign asks.
  claim before reply_to(_, _, now) { last Clock.now returned asked_at and asked_at == now }

  reply = reply_to(datagram.bytes, Latest.get().value, Clock.now()) else return
  _ = Udp.reply(socket, datagram.sender, reply)  // A sign that hears nothing asks again.
}

// Returns true if it was canceled, and false if the socket failed.
fn answer_signs(socket: net.Socket) -> Bool {
  tasks.workers<Datagram>(
    limits: tasks.request_limits,
    () => next_datagram(socket),
    datagram => answer(socket, datagram),
  )
  tasks.is_canceled()
}

// The exit code is 2 for a bad option or timetable, and 1 for any other failure.
fn main() -> u8 {
  options = cli.read<Options>("next-bus") catch e { return cli.report(e) }
  schedule = gtfs.parse(gtfs.read_feed(options.timetable.path())) catch e {
    return io.report(2, "next-bus: can't read the timetable: {e}")
  }

  for id in schedule.unusable_shapes {
    Log.line("shape {id} is missing or doesn't pass its stops, so straight lines are used")
  }

  for stop in schedule.stops {
    if stop.number is none {
      Log.line("no sign can ask for stop {stop.id}, until it has a code of one word")
    }
  }

  had_run_out = log_if_run_out(schedule)
  _serving = serving.begin()
  socket = net.listen_udp(options.listen.host, options.listen.port) catch e {
    return io.report(1, "next-bus: {e}")
  }

  var watching = Watcher(options.positions.path())
  first = watching.next_forecast(schedule) else return 1
  was_told_to_stop = with Latest = Published { forecast: first } {
    Console.line("ready")
    tasks.cancel_when(
      () => tasks.cancel_when(
        () => answer_signs(socket),
        () => {
          _ = tasks.all(
            () => keep_forecast_current(watching, schedule),
            () => if not had_run_out { log_when_run_out(schedule) },
          )
        },
      ),
      () => { _ = Signal.wait_for_term() },
    )
  }

  if was_told_to_stop { 0 } else { io.report(1, "next-bus: the socket failed") }
}
