// Trips that are planned by frequency, as "a bus every ten minutes".
import ./timetable { Trip }

// `start` and `end` count from the start of the service day, and `end` isn't included.
pub data Period { start: Duration, end: Duration, headway: Duration }
  where 0s <= start < end, headway >= 1s

fn Period.has_departure(self, start_time: Duration) -> Bool {
  @start <= start_time < @end and (start_time - @start).micros() % @headway.micros() == 0
}

// The trip's own times only say how long it takes, since each departure shifts them. An exact trip
// departs at each headway of its periods. An interval trip departs only when a bus says that it
// does.
pub data Pattern { trip: Frozen<Trip>, is_exact: Bool, periods: List<Period> = [] }

// Whether the trip is exact, and this time is in a period, a whole number of headways from its
// start.
pub spec fn Pattern.plans(self, start_time: Duration) -> Bool {
  @is_exact and any period in @periods {
    period.start <= start_time < period.end
      and (start_time - period.start).micros() % period.headway.micros() == 0
  }
}

// When the timetable has the trip leave its first stop, counting from the start of the service day.
pub fn Pattern.departures(self) -> List<Duration> {
  claim every start_time in result { @plans(start_time) }

  var found = List<Duration>()
  if not @is_exact { return found }
  for period in @periods {
    var departure = period.start
    while departure < period.end {
      invariant departure >= period.end or period.has_departure(departure)

      found.push(departure)
      departure += period.headway
    }
  }

  found
}

// Whether a bus may name this departure.
pub fn Pattern.can_depart_at(self, start_time: Duration) -> Bool {
  claim result == (not @is_exact or @plans(start_time))

  not @is_exact or @periods.any(period => period.has_departure(start_time))
}
