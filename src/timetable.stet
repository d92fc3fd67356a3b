// What the city plans to run.
import time { Date }
import zone { Zone }
import ./board { Banner }
import ./calendar { Service, ServiceDay }
import ./geometry { Course, Meters, Point }
import ./pattern { Pattern }

// A bus can be on a trip from this long before it starts, until this long after it ends.
const max_earliness = 1h
const max_lateness = 3h

// A driver who's running late still rests this long between trips.
const late_rest = 5m

// A bus this near a stop is still at it. A terminal is larger, since buses park around it.
pub const stop_radius = 30
const terminal_radius = 100

// A bus this far short of the stop where it begins its trip is already at it.
const starting_radius = 100

// A position in `Timetable.stops`.
pub type StopIndex = Size

// `number` is what the stop's sign asks by, if any can. The platforms of one station may share it.
pub data Stop { id: Text, number: Text?, name: Text, point: Point }

// A trip's visit to a stop. `place` is on the trip's course, and `time` counts from the start of
// the service day. At a layover, `time` is when the bus leaves, having stood there for `layover`.
pub data Call {
  stop: StopIndex,
  place: Meters,
  time: Duration,
  layover: Duration?,
  takes_riders: Bool,
}

pub fn Call.is_layover(self) -> Bool { @layover is not none }

// Whether a bus that's at this call is still at the one before, as with two bays of a station.
pub fn Call.is_beside(self, earlier: Call) -> Bool { @place - earlier.place <= stop_radius }

// When the timetable's way to this call ends.
pub fn Call.arrival(self) -> Duration { @time - (@layover else 0s) }

pub data Trip {
  id: Text,
  banner: Frozen<Banner>,
  service: Frozen<Service>,
  course: Frozen<Course>,
  calls: List<Call>,
} where calls.size >= 2, every i in 1..calls.size { calls[i - 1].place <= calls[i].place }

// The place beyond which a bus has left a stop, or has reached the last one.
pub fn Trip.threshold(self, call: Size) -> Meters {
  place = @calls[call].place
  if call == 0 {
    return min(place + terminal_radius, @calls[1].place + stop_radius)
  }

  if call == @calls.size - 1 { place - terminal_radius } else { place + stop_radius }
}

pub fn Trip.first_call_ahead(self, place: Meters) -> Size {
  // No stop from here on is more than 30 m behind, or 100 m for the first.
  claim every call in result..@calls.size {
    place <= @calls[call].place + if call == 0 { 100 } else { 30 }
  }

  // Every stop that's left out really is behind, apart from the last, which is never listed.
  claim every call in 0..min(result, @calls.size - 1) { place > @calls[call].place + 30 }
  claim result <= @calls.size

  var call = 0
  while call < @calls.size and place > @threshold(call) { call += 1 }
  call
}

pub fn Trip.has_reached(self, call: Size, place: Meters) -> Bool {
  // A bus is at the end of its trip from 100 m short of it, and at any other stop from 30 m.
  claim result == (place > @calls[call].place - if call == @calls.size - 1 { 100 } else { 30 })

  place > min(@threshold(call), @calls[call].place - stop_radius)
}

// Whether a bus that begins the trip at this call is there, and not past it.
pub fn Trip.is_at_start(self, call: Size, place: Meters) -> Bool {
  claim result == ((place - @calls[call].place).abs() <= 100 and @first_call_ahead(place) <= call)

  place >= @calls[call].place - starting_radius and @first_call_ahead(place) <= call
}

// Whether a bus may stand through a layover before it has passed this call. The layover is at the
// call itself, or in one of the bays just after it.
pub fn Trip.has_layover_by(self, call: Size) -> Bool {
  for bay in call..@calls.size {
    if bay > call and not @calls[bay].is_beside(@calls[bay - 1]) { break }
    if @calls[bay].is_layover() { return true }
  }

  false
}

// The timetable's time from the stop before.
pub fn Trip.time_to(self, call: Size) -> Duration { @calls[call].arrival() - @calls[call - 1].time }

// The timetable's time from leaving the first stop to leaving this one, or to reaching the last.
pub fn Trip.time_from_start(self, call: Size) -> Duration { @calls[call].time - @calls[0].time }

pub fn Trip.duration(self) -> Duration { @time_from_start(@calls.size - 1) }

// How far a bus goes in this time, at the trip's average speed.
pub fn Trip.usual_distance(self, elapsed: Duration) -> Meters {
  first = @calls[0]
  last = @calls[@calls.size - 1]
  whole = max(last.time - first.time, 1s)
  (last.place - first.place) * elapsed.clamp(0s, whole).seconds() / whole.seconds()
}

// How long a bus takes from `place` to the call where it begins the trip, at the average speed
// between layovers.
pub fn Trip.time_to_start(self, call: Size, place: Meters) -> Duration {
  distance = @calls[call].place - place
  if distance <= starting_radius { return 0s }
  first = @calls[0]
  last = @calls[@calls.size - 1]
  var driving = 0s
  for next in 1..@calls.size { driving += @time_to(next) }
  driving * distance / max(last.place - first.place, 1)
}

// The trips that one bus drives, in order. On any one day, only some of them may run.
pub type Block = List<Frozen<Trip>>

pub data Timetable {
  zone: Zone,
  stops: List<Stop>,
  trips: Map<Text, Frozen<Trip>>,
  patterns: Map<Text, Pattern>,    // The trips that have periods, by their ids.
  blocks: List<Block>,             // All of the other trips.
  block_indexes: Map<Text, Size>,  // Each trip's block, by the trip's id.
  last_date: Date?,                // The last service day that has a trip.
  unusable_shapes: List<Text>,     // Their trips go in straight lines from stop to stop.
}
  where every id, trip in trips { trip.id == id },
    every block in blocks {
      every trip in block { not patterns.has(trip.id) }
    }

// Whether no trip runs today or later. Yesterday's may still be on the street.
pub fn Timetable.has_run_out(self, now: Moment) -> Bool {
  last = @last_date else return true
  @zone.to_local(now).date > last
}

// A trip on one day. If it's a departure of a pattern, `start_time` is when it leaves its first
// stop, counting from `day_start`.
pub data Run { trip: Frozen<Trip>, day_start: Moment, start_time: Duration? = none }

pub data RunId { trip_id: Text, day_start: Moment, start_time: Duration? = none }

pub fn Run.id(self) -> RunId {
  RunId { trip_id: @trip.id, day_start: @day_start, start_time: @start_time }
}

pub fn Run.last_call(self) -> Size { @trip.calls.size - 1 }

pub fn Run.time(self, call: Size) -> Moment {
  claim result == match @start_time {
    none => @day_start + @trip.calls[call].time
    some(departure) => @day_start + departure + (@trip.calls[call].time - @trip.calls[0].time)
  }

  start_time = @start_time else return @day_start + @trip.calls[call].time
  @day_start + start_time + @trip.time_from_start(call)
}

// The least that a bus rests before this run. It's never more than the timetable allows, so a bus
// that's on time isn't predicted to leave late.
pub fn Run.rest_after(self, previous: Run) -> Duration {
  (@time(0) - previous.time(previous.last_call())).clamp(0s, late_rest)
}

// The call at which a bus begins this run, having ended `previous` at its call `ended`. One that
// turned back early joins at the nearest stop, which is usually across the street.
pub fn Run.joining_call(self, previous: Run, ended: Size, stops: [Stop]) -> Size {
  spec turn_point = stops[previous.trip.calls[ended].stop].point
  claim result < @trip.calls.size
  claim if ended == previous.trip.calls.size - 1 {
    result == 0
  } else {
    every call in @trip.calls {
      geometry.distance(turn_point, stops[@trip.calls[result].stop].point)
        <= geometry.distance(turn_point, stops[call.stop].point)
    }
  }

  if ended == previous.last_call() { return 0 }
  turn = stops[previous.trip.calls[ended].stop].point
  @trip.calls.find_min_by(call => geometry.distance(turn, stops[call.stop].point))
    else panic("a trip has calls")
}

pub fn Run.is_long_over(self, now: Moment) -> Bool {
  claim result == (now > @time(@trip.calls.size - 1) + 3h)

  now > @time(@last_call()) + max_lateness
}

// Whether the run is an ordinary trip of this timetable, or a departure of one of its exact trips.
pub spec fn Timetable.plans(self, run: Run) -> Bool {
  opaque
  match run.start_time {
    none => not @patterns.has(run.trip.id) and any block in @blocks {
      any trip in block { identical(trip, run.trip) }
    }
    some(start_time) => any _, pattern in @patterns {
      identical(pattern.trip, run.trip) and pattern.plans(start_time)
    }
  }
}

// Finds the day's run of a trip that a bus says it's on at this time. `named_start` counts only if
// the trip is a pattern.
pub fn Timetable.run_near(
  self,
  trip_id: Str,
  named_start: Duration?,
  at: Moment,
  days: [ServiceDay],
) -> Run? {
  claim if result is some(run) {
    run.trip.id == trip_id and identical(@trips.get(trip_id), run.trip)
  }

  claim if result is some(run) {
    match @patterns.get(trip_id) {
      none => run.start_time is none
      some(pattern) =>
        named_start is some(named) and run.start_time == named and pattern.can_depart_at(named)
    }
  }

  trip = try @trips.get(trip_id)
  var start_time: Duration? = none
  if @patterns.get(trip_id) is some(pattern) {
    if not pattern.can_depart_at(try named_start) { return none }
    start_time = named_start
  }

  for day in days {
    run = Run { trip, day_start: day.start, start_time }
    is_near = at >= run.time(0) - max_earliness and not run.is_long_over(at)
    if is_near and trip.service.runs_on(day.date) { return run }
  }

  none
}

// The run before this one in its block, on the same day.
pub fn Timetable.run_before(self, run: Run, days: [ServiceDay]) -> Run? {
  date = (try days.first_where(day => day.start == run.day_start)).date
  block = @blocks[try @block_indexes.get(run.trip.id)]
  earlier = block[..try block.find_where(trip => trip.id == run.trip.id)]
  Run { trip: try earlier.last_where(trip => trip.service.runs_on(date)), day_start: run.day_start }
}
