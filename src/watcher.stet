// Turns the position file into forecasts, as it changes and as time passes.
import cores
import io
import tasks
import ./fleet { Fleet }
import ./forecast { Forecast }
import ./positions
import ./timetable { Timetable }

const max_file_bytes = 16 << 20

// A read that hangs holds up the forecast, so it's abandoned. Each next one gets twice as long, so
// that a slow mount is still read, and a dead one doesn't tie up a thread every few seconds.
const first_read_limit = 5s
const max_read_limit = 5m

// `contents` is what the file held when `buses` was last updated.
pub type Watcher {
  file: Path,
  buses: Frozen<Fleet> = Frozen.of(Fleet()),
  contents: List<u8> = [],
  read_limit: Duration = first_read_limit,
  last_complaint: Text? = none,
}

pub fn Watcher.new(file: Path) -> Watcher { Watcher { file } }

// Returns none if the task was canceled, or if the work was stopped, which is logged.
pub fn Watcher.next_forecast(edit self, schedule: Timetable) -> Frozen<Forecast>? {
  @read_positions(schedule)
  now = Clock.now()
  buses = @buses
  compute_aside(() => Frozen.of(Forecast(schedule, buses.value, now)))
}

// If the file can't be read, the buses keep their last positions, which then go stale.
fn Watcher.read_positions(edit self, schedule: Timetable) {
  contents = @read_file() catch e {
    if tasks.is_canceled() { return }
    @contents.clear()
    return @complain("{e}")
  }

  if contents == @contents { return }

  now = Clock.now()
  earlier = @buses
  (buses, problems) =
    compute_aside(() => updated(earlier.value, contents, schedule, now)) else return
  (@buses, @contents) = (buses, contents)
  match problems.first() {
    some(first) => @complain("{first} (1 of {problems.size})")
    none => @last_complaint = none
  }
}

// The file may be on a network mount, and signs have to be answered while that hangs.
fn Watcher.read_file(edit self) -> List<u8> {
  (file, limit) = (@file, replace(edit @read_limit, first_read_limit))
  tasks.limit_waits(
    limit,
    () => cores.without_blocking(() => io.read(file, max_file_bytes)),
  ) catch cores.Interrupted(_) {
    @read_limit = min(limit * 2, max_read_limit)
    fail TooSlow {}
  }
}

data TooSlow {}

TooSlow is Shown {
  fn text(self) -> LogLine { "it's taking too long to read" }
}

fn updated(
  take buses: Fleet,
  contents: [u8],
  schedule: Timetable,
  now: Moment,
) -> (Frozen<Fleet>, List<Text>) {
  parsed = positions.parse(contents)
  unusable = buses.update(parsed.reports, schedule, now)
  (Frozen.of(buses), parsed.problems + unusable)
}

// A problem that lasts is logged only once.
fn Watcher.complain(edit self, complaint: LogLine) {
  text = complaint.unquoted()
  if @last_complaint != text { Log.line("position file: {complaint}") }
  @last_complaint = text
}

// Runs `work` on another thread, so that signs are answered meanwhile, and even if it panics.
fn compute_aside<Result: Copy + Owned>(work: pure fn() -> Result) -> Result? {
  tasks.isolated(() => cores.compute(work)) catch stop {
    Log.line("the forecast wasn't updated: {stop}")
    none
  }
}
