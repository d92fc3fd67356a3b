// Turns a trip's stop times into its calls. A feed may write a wait as one row's two times, as two
// rows for one stop, or as two stops that are side by side. `visits_of` turns the second into the
// first, and `Times.settle` says what every wait comes to.
part of gtfs

// A shorter wait is part of the way to its stop.
const min_layover = 2m

// A feed may give times for only some of a trip's stops.
data StopTime {
  sequence: Size,
  stop: StopIndex,
  arrival: Duration?,
  departure: Duration?,
  takes_riders: Bool,
}

// One call in place of this one and the next, which is at the same stop.
fn StopTime.joined_with(self, next: StopTime) -> StopTime {
  StopTime {
    ..self,
    arrival: @arrival else @departure else next.arrival,
    departure: next.departure else next.arrival else @departure,
    takes_riders: @takes_riders or next.takes_riders,
  }
}

// The stop times, with those that repeat a stop joined into one.
fn visits_of(stop_times: [StopTime], has_shape: Bool) -> List<StopTime> {
  var visits = List<StopTime>()
  visits.reserve(stop_times.size)
  for stop_time in stop_times {
    if edit visits.last() is some(visit) and visit.stop == stop_time.stop {
      visit = visit.joined_with(stop_time)
    } else {
      visits.push(stop_time)
    }
  }

  if visits.size > 1 { return visits }

  // A trip needs two ends. This one goes nowhere, unless its shape takes it round a circuit.
  takes_riders = visits[0].takes_riders and has_shape
  [StopTime { ..stop_times[0], takes_riders }, stop_times[stop_times.size - 1]]
}

// When the feed has a bus reach a stop, and leave it.
data Times { arrival: Duration, departure: Duration }

// Either time stands in for the other.
fn StopTime.times(self) -> Times? {
  Times { arrival: try (@arrival else @departure), departure: try (@departure else @arrival) }
}

// The rule for when a trip ends and which calls are layovers. Returns the `time` and the `layover`
// of a call that isn't its trip's first. The bus leaves the call before at `left_at`.
fn Times.settle(self, left_at: Duration, is_beside: Bool, is_last: Bool) -> (Duration, Duration?) {
  // A bus reaches a call that's beside the one before as it leaves that, and waits from then.
  waits_from = if is_beside { min(@arrival, left_at) } else { @arrival }

  // Whatever the feed says, it can't be here before it has left there.
  arrival = max(waits_from, left_at)

  // The trip ends as the bus reaches its last call, so nothing waits there.
  if is_last { return (arrival, none) }

  is_layover = @departure - waits_from >= min_layover
  (@departure, if is_layover { @departure - arrival } else { none })
}

// A stop without a time gets one by its distance from those on either side that have one.
fn times_of(visits: [StopTime], places: [Meters]) -> List<Times> {
  var found = List<Times>()
  found.reserve(visits.size)
  for index, visit in visits {
    given = visit.times() else continue
    if found.size < index {
      (from, left_at) = (places[found.size - 1], found[found.size - 1].departure)

      // The way ends where a layover begins. Stops that are side by side still get their shares.
      (due, layover) = given.settle(left_at, is_beside: false, is_last: index == visits.size - 1)
      (way, length) = (due - (layover else 0s) - left_at, max(places[index] - from, 1))
      for place in places[found.size..index] {
        passing = left_at + way * (place - from) / length
        found.push(Times { arrival: passing, departure: passing })
      }
    }

    found.push(given)
  }

  found
}

// The first visit and the last have times, as `Draft.check` makes sure.
fn calls_of(visits: [StopTime], places: [Meters]) -> List<Call> {
  var calls = List<Call>()
  calls.reserve(visits.size)
  for index, times in times_of(visits, places) {
    var call = Call {
      stop: visits[index].stop,
      place: places[index],
      time: times.departure,
      layover: none,
      takes_riders: visits[index].takes_riders,
    }

    if calls.last() is some(earlier) {
      (call.time, call.layover) =
        times.settle(earlier.time, call.is_beside(earlier), is_last: index == visits.size - 1)
    }

    calls.push(call)
  }

  calls
}
