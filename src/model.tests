// A slow, plain model of the signs, written from README.md and NOTES.md. It shares no logic with
// the server, so keep it that way.
//
// It knows the stops on the town's street and n. Its trips need shapes that run along the grid, and
// don't use a street twice. Buses are only ever on multiples of 40 m, and report at multiples of
// four seconds, so rounding never decides whether one is within 100 m of its course.
import ./town { Spot, TestTrip }

const stride = 40

pub fn spot_of(stop: Str) -> Spot {
  if stop == "n" { return (3000, 1000) }
  (1000 * (stop[1..].to_int() else panic("not a stop")), 0)
}

pub fn squared_distance(a: Spot, b: Spot) -> Int { (a.0 - b.0).pow(2) + (a.1 - b.1).pow(2) }

// A spot for each stride along the trip.
pub fn path_of(trip: TestTrip) -> List<Spot> {
  var here = trip.shape[0], path: List<Spot> = [here]
  for corner in trip.shape {
    while here != corner {
      here =
        (here.0 + stride * (corner.0 - here.0).sign(), here.1 + stride * (corner.1 - here.1).sign())
      path.push(here)
    }
  }

  path
}

// A trip on one day, which is 0 for Friday.
data Run { trip: TestTrip, day: Int, stops: List<Text>, path: List<Spot>, places: List<Int> }

fn Run.new(trip: TestTrip, day: Int) -> Run {
  stops = trip.stops.words().map(stop => Text(stop))
  path = path_of(trip)
  places = stops.map(stop => stride * (path.find(spot_of(stop)) else panic("off the shape")))
  Run { trip, day, stops, path, places }
}

// The trip's run on each of its days.
fn runs_of(trips: [TestTrip]) -> List<Run> {
  friday = trips.filter(trip => trip.days is not :saturday).map(trip => Run(trip, 0))
  saturday = trips.filter(trip => trip.days is not :friday).map(trip => Run(trip, 1))
  friday + saturday
}

// A departure, written out as a trip. It has to leave on a whole minute.
fn written_out(pattern: TestTrip, start_time: Duration) -> TestTrip {
  start = start_time - pattern.wait_at(0) * 1m
  TestTrip { ..pattern, id: "{pattern.id} at {start_time}", block: "", start }
}

fn is_interval(trip: TestTrip) -> Bool { not trip.periods.is_empty() and not trip.is_exact }

fn Run.end(self) -> Int { @stops.size - 1 }

// The minutes that the timetable has the bus stand at this call, before it goes on.
fn Run.wait(self, call: Int) -> Int {
  if call == @end() { 0 } else { @trip.wait_at(call) }
}

fn Run.is_layover(self, call: Int) -> Bool { call > 0 and @wait(call) >= 2 }

fn Run.due(self, call: Int) -> Moment {
  waited = List.filled_by(call + 1, earlier => @wait(earlier)).sum()
  town.at("00:00:00") + @day * 24h + @trip.start + (4 * call + waited) * 1m
}

// The timetable's time from the stop before.
fn Run.way_to(self, call: Int) -> Duration {
  if @is_layover(call) { 4m } else { 4m + @wait(call) * 1m }
}

fn Run.is_over(self, now: Moment) -> Bool { now > @due(@end()) + 3h }

// Beyond this place, a bus has left the stop, or has reached the last one.
fn Run.edge(self, call: Int) -> Int {
  @places[call] + if call == 0 { 100 } else if call == @end() { -100 } else { 30 }
}

fn Run.stops_behind(self, place: Int) -> Int {
  List.filled_by(@stops.size, call => @edge(call)).count(edge => place > edge)
}

fn Run.locate(self, spot: Spot, from: Int = 0, reach: Int = 1_000_000) -> Int? {
  places = List
    .filled_by(@path.size, index => index * stride)
    .filter(place => from <= place <= from + reach)
  nearest = try places.min_by(place => squared_distance(@path[place / stride], spot))
  if squared_distance(@path[nearest / stride], spot) <= 100 * 100 { nearest } else { none }
}

fn Run.rest_after(self, before: Run) -> Duration {
  (@due(0) - before.due(before.end())).clamp(0s, 5m)
}

fn Run.joins_at(self, before: Run, ended: Int) -> Int {
  if ended == before.end() { return 0 }
  turn = spot_of(before.stops[ended])
  @stops.find_min_by(stop => squared_distance(spot_of(stop), turn)) else panic("no stops")
}

data Seen { place: Int, at: Moment }

// One bus on one run, from the call `first` to the call `last`.
data Drive {
  bus: Text,
  run: Int,
  first: Int = 0,
  last: Int,
  seen: Seen? = none,
  has_begun: Bool = false,
  was_told_to_turn: Bool = false,
  leave_at: Moment? = none,
  rested_at: Moment = Moment.epoch(),
  arrived_at: Moment? = none,
  passed_at: Moment? = none,
}

fn Drive.next(self, run: Run) -> Int { @seen.map(seen => run.stops_behind(seen.place)) else @first }

fn Drive.reaches_start(self, run: Run, call: Int) -> Moment {
  seen = @seen else return Moment.epoch()
  short = run.places[call] - seen.place
  if short <= 100 { return seen.at }
  var driving = 0s
  for link in 1..=run.end() { driving += run.way_to(link) }
  seen.at + driving * short / (run.places[run.end()] - run.places[0])
}

fn Drive.note_arrival(edit self, run: Run) {
  seen = @seen else return
  is_there = seen.place > min(run.edge(@last), run.places[@last] - 30)
  @arrived_at = if is_there { @arrived_at else seen.at } else { none }
}

// One bus's time from one stop to the next. `way` is between the stops, and `length` between their
// edges.
data Timing { from: Text, to: Text, way: Int, length: Int, took: Duration, ended: Moment }

fn Drive.move(edit self, run: Run, spot: Spot, at: Moment, edit timings: List<Timing>) {
  if run.locate(spot) is some(place) {
    is_at_start = place >= run.places[@first] - 100 and place <= run.edge(@first)
    if @seen is none or (is_at_start and not @has_begun) {
      (@seen, @passed_at, @arrived_at) = (Seen { place, at }, none, none)
      return
    }
  }

  before = @seen else return
  gap = at - before.at
  place = run.locate(spot, from: before.place, reach: 30 * gap.seconds()) else return
  for call in run.stops_behind(before.place)..run.stops_behind(place) {
    if at >= run.due(0) { @has_begun = true }
    ended = before.at + gap * (run.edge(call) - before.place) / (place - before.place)
    is_timed = gap <= 2m and @arrived_at is none
    if is_timed and not run.is_layover(call) and @passed_at is some(began) {
      (from, to) = (run.stops[call - 1], run.stops[call])
      length = run.edge(call) - run.edge(call - 1)
      way = run.places[call] - run.places[call - 1]
      timings.push(Timing { from, to, way, length, took: ended - began, ended })
    }

    @passed_at = if is_timed { ended } else { none }
  }

  @seen = Seen { place, at }
}

// `last_runs` has the run that each bus named last, and `in_service` has those that still name it.
// `named` has each bus's runs since it last drove one or turned back on one, including that one.
pub type Model {
  runs: List<Run>,
  patterns: List<Run>,
  drives: List<Drive> = [],
  last_runs: Map<Text, Int> = Map(),
  in_service: Set<Text> = Set(),
  named: List<(Text, Int)> = [],
  timings: List<Timing> = [],
}

// A block's trips have to be given in order.
pub fn Model.new(trips: [TestTrip]) -> Model {
  var planned = trips.filter(trip => trip.periods.is_empty())
  for trip in trips.filter(trip => trip.is_exact) {
    for period in trip.periods {
      for minute in period.start / 1m..period.end / 1m by period.headway / 1m {
        planned.push(written_out(trip, minute * 1m))
      }
    }
  }

  Model {
    runs: runs_of(planned),
    patterns: runs_of(trips.filter(trip => not trip.periods.is_empty())),
  }
}

// The id of the trip that a row names. Naming a departure of an interval trip creates it.
fn Model.name(edit self, trip_id: Text?, start_time: Duration?) -> Text? {
  pattern = @patterns.first_where(run => run.trip.id == trip_id)?.trip else return trip_id
  trip = written_out(pattern, try start_time)
  if is_interval(trip) and not @runs.any(run => run.trip.id == trip.id) {
    @runs.append(runs_of([trip]))
  }

  trip.id
}

fn Model.drive_of(self, bus: Str, run: Int?) -> Drive? {
  @drives.first_where(drive => drive.bus == bus and drive.run == run)
}

// The run before this one in its block.
fn Model.run_before(self, index: Int) -> Int? {
  run = @runs[index]
  if run.trip.block.is_empty() { return none }
  @runs[..index].find_last_where(
    other => other.day == run.day and other.trip.block == run.trip.block
  )
}

// Returns the position in `drives` of this bus on this run.
fn Model.sign_on(edit self, bus: Str, index: Int) -> Int {
  run = @runs[index]
  follows_block = @run_before(index) is some(prior) and @named.has((bus, prior))
  left = @drive_of(bus, if follows_block { @run_before(index) } else { @last_runs.get(bus) })
  known = @drives.find_where(drive => drive.bus == bus and drive.run == index)
  if known is none { @drives.push(Drive { bus, run: index, last: run.end() }) }
  found = known else @drives.size - 1
  if left is some(earlier) {
    edit drive = @drives[found]
    before = @runs[earlier.run]
    if known is none or (not drive.has_begun and before.due(0) < run.due(0)) {
      drive.first = run.joins_at(before, earlier.last)
      drive.rested_at = match earlier.arrived_at else earlier.seen?.at {
        some(began) => began + run.rest_after(before)
        none => Moment.epoch()
      }
    }
  }

  @last_runs[bus] = index
  @in_service.add(bus)
  found
}

// Reports have to come in order of time.
pub fn Model.hear(
  edit self,
  bus: Str,
  at: Moment,
  trip_id: Text?,
  start_time: Duration?,
  spot: Spot?,
  turn: Text?,
  leave_at: Moment?,
) {
  named = @name(trip_id, start_time)
  @drives.retain(drive => not @runs[drive.run].is_over(at))
  @in_service.swap_remove(bus)
  index = @runs.find_where(
    run => run.trip.id == named and at >= run.due(0) - 1h and not run.is_over(at)
  ) else return
  found = @sign_on(bus, index)
  run = @runs[index]
  edit drive = @drives[found]
  was_next = drive.next(run)
  if spot is some(here) { drive.move(run, here, at, edit @timings) }
  drive.note_arrival(run)
  drive.last = match turn {
    none => run.end()
    some(stop) =>
      run.stops[1..].find(stop).map(call => call + 1) else min(drive.next(run), run.end())
  }

  drive.note_arrival(run)
  drive.was_told_to_turn = turn is not none
  drive.leave_at = leave_at
  is_driving = drive.has_begun and drive.next(run) > was_next
  if is_driving {
    @drives.retain(kept => kept.bus != bus or kept.has_begun or kept.was_told_to_turn)
  }

  if is_driving or turn is not none { @named.retain(((name, _)) => name != bus) }
  @named.push((bus, index))
}

fn Model.travel_time(self, run: Run, call: Int, now: Moment) -> Duration {
  length = run.edge(call) - run.edge(call - 1)
  way = run.places[call] - run.places[call - 1]
  recent = @timings
    .filter(timing => timing.from == run.stops[call - 1] and timing.to == run.stops[call])
    .filter(timing => 5 * (timing.way - way).abs() <= way)
    .filter(timing => 5 * (timing.length - length).abs() <= max(timing.length, length))
    .sorted_by(timing => timing.ended)
  var times: List<Duration> = [run.way_to(call)]
  for timing in recent.last_items(5) {
    if now - timing.ended <= 30m { times.push(timing.took * length / timing.length) }
  }

  times.sort()
  (times[(times.size - 1) / 2] + times[times.size / 2]) / 2
}

// A row on a stop's sign.
pub data Listing { stop: Text, route: Text, minutes: Int, basis: Text, destination: Text }

// How a bus will end a run: at which call, when, and by which position, if any.
data Ending { call: Int, at: Moment, seen_at: Moment?, will_go_on: Bool = true }

// Lists a bus that's at the call `first` at the time `at`, and goes on as `ending` says.
fn Model.list(
  self,
  run: Run,
  first: Int,
  at: Moment,
  take ending: Ending,
  now: Moment,
  edit listings: List<Listing>,
) -> Ending {
  basis = match ending.seen_at {
    none => "timetable"
    some(seen_at) => if now - seen_at <= 90s { "live" } else { "stale" }
  }

  destination = if ending.call == run.end() {
    run.trip.headsign
  } else {
    "Calle {run.stops[ending.call]}"
  }

  for call in first..=ending.call {
    ending.at = if ending.seen_at is none {
      max(ending.at, run.due(call))
    } else if call == first {
      at
    } else {
      ending.at + @travel_time(run, call, now)
    }

    if run.is_layover(call) { ending.at = max(ending.at, run.due(call)) }
    wait = ending.at - now
    takes_riders = call < ending.call and run.trip.pickup_types.get(call) != "1"
    if takes_riders and wait <= 90m and (wait >= 0s or basis == "live") {
      minutes = max(wait, 0s) / 1m
      listings.push(Listing {
        stop: run.stops[call],
        route: "R{run.trip.route}",
        minutes,
        basis,
        destination,
      })
    }
  }

  ending
}

fn Model.list_drive(self, drive: Drive, now: Moment, edit listings: List<Listing>) -> Ending {
  run = @runs[drive.run]
  seen_at = if drive.seen is some(seen) and now - seen.at <= 30m { seen.at } else { none }
  ending = Ending { call: drive.last, at: Moment.epoch(), seen_at }
  if drive.arrived_at is some(arrival) {
    return @list(run, drive.last, arrival, ending, now, edit listings)
  }

  next = drive.next(run)
  var gets_there = drive.reaches_start(run, next), may_leave = max(run.due(next), drive.rested_at)
  if drive.seen is some(seen) and next > 0 and next != drive.first {
    left = run.edge(next) - seen.place
    gets_there =
      seen.at + @travel_time(run, next, now) * left / (run.edge(next) - run.edge(next - 1))
    may_leave = gets_there
  }

  if drive.leave_at is some(ordered) and next != drive.last { may_leave = ordered }
  @list(run, next, max(gets_there, may_leave), ending, now, edit listings)
}

fn Model.is_current(self, drive: Drive) -> Bool {
  @in_service.has(drive.bus) and @last_runs.get(drive.bus) == drive.run
}

// Whether a bus is on a later trip of this run's block.
fn Model.was_skipped(self, index: Int, now: Moment) -> Bool {
  @drives.any(drive => {
    var earlier = @run_before(drive.run)
    while earlier is some(other) and other != index { earlier = @run_before(other) }
    earlier is not none and @is_current(drive) and not @runs[drive.run].is_over(now)
  })
}

// An `every` row for each period and stop where it's in force, even if another is shorter.
pub fn Model.intervals(self, now: Moment) -> List<Listing> {
  var listings = List<Listing>()
  for run in @patterns {
    for call in 0..run.end() {
      if not is_interval(run.trip) or run.trip.pickup_types.get(call) == "1" { continue }

      // When a bus that's leaving this stop now would have left the first.
      left = now - (run.due(call) - run.due(0)) - (town.at("00:00:00") + run.day * 24h)
      period =
        run.trip.periods.first_where(period => period.start <= left < period.end) else continue
      if period.headway > 90m { continue }
      listings.push(Listing {
        stop: run.stops[call],
        route: "R{run.trip.route}",
        minutes: period.headway.seconds().ceil_div(60),
        basis: "every",
        destination: run.trip.headsign,
      })
    }
  }

  listings
}

// Every bus that a sign with enough room would show.
pub fn Model.listings(self, now: Moment) -> List<Listing> {
  var listings = List<Listing>(), endings = Map<Int, Ending>()
  for index, run in @runs {
    if run.is_over(now) { continue }
    drives = @drives
      .filter(drive => drive.run == index)
      .sorted_by(drive => drive.seen?.at else Moment.epoch())
    if drives.max_by(drive => drive.seen?.at else Moment.epoch()) is some(latest) {
      endings[index] = Ending { call: latest.last, at: now, seen_at: none, will_go_on: false }
      for drive in drives {
        if @is_current(drive) { endings[index] = @list_drive(drive, now, edit listings) }
      }

      continue
    }

    if is_interval(run.trip) { continue }
    var first = 0, at = run.due(0)
    var ending = Ending { call: run.end(), at: Moment.epoch(), seen_at: none, will_go_on: false }
    if @run_before(index) is some(earlier) and endings.get(earlier) is some(before) {
      first = run.joins_at(@runs[earlier], before.call)
      rested_at = before.at + run.rest_after(@runs[earlier])
      at = max(max(run.due(first), rested_at), before.seen_at else Moment.epoch())
      if before.will_go_on { ending = Ending { ..before, call: run.end() } }
    }

    if ending.will_go_on or not @was_skipped(index, now) {
      ending = @list(run, first, at, Ending { ..ending, will_go_on: true }, now, edit listings)
    }

    endings[index] = ending
  }

  listings
}
