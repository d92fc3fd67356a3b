// Reads the periods of the trips that are planned by frequency.
part of gtfs

const min_exact_headway = 60s

data FrequencyRow is csv.Csv {
  trip_id: Text,
  start_time: Text,
  end_time: Text,
  headway_secs: Int,
  exact_times: Flag?,
}

fn FrequencyRow.is_exact(self) -> Bool { @exact_times == 1 }

fn FrequencyRow.period(self, trip: Trip) -> Period fails InvalidRow {
  (start, end) = (parse_trip_time(@start_time), parse_trip_time(@end_time))
  if end <= start {
    fail InvalidRow { problem: "the period doesn't end after it starts" }
  }

  if end + trip.duration() > calendar.max_trip_time {
    fail InvalidRow { problem: "the period's end plus the trip's length is past 48:00:00" }
  }

  headway = Duration.from_seconds(@headway_secs)
  least = if @is_exact() { min_exact_headway } else { 1s }
  if headway < least {
    fail InvalidRow { problem: "the headway is less than {least}" }
  }

  Period { start, end, headway }
}

// The periods are kept in order, so that a new one can only overlap the one that it goes before.
fn add_period(edit periods: List<Period>, period: Period) fails InvalidRow {
  place = periods.partition_point(earlier => earlier.end <= period.start)
  if periods.get(place) is some(next) and next.start < period.end {
    fail InvalidRow { problem: "the period overlaps another of the same trip" }
  }

  periods.insert(place, period)
}

// Returns the trips that have periods, by their ids.
fn parse_patterns(feed: Feed, trips: Map<Text, Frozen<Trip>>) -> Map<Text, Pattern> {
  var patterns = Map<Text, Pattern>()
  if not feed.has("frequencies.txt") { return patterns }
  each_row<FrequencyRow>(feed, "frequencies.txt", ["exact_times"], row => {
    trip = trips.get(row.trip_id) else fail unknown("trip", row.trip_id)
    edit pattern = patterns.get_or_insert(row.trip_id, Pattern { trip, is_exact: row.is_exact() })
    if pattern.is_exact != row.is_exact() {
      fail InvalidRow { problem: "only some of the trip's periods are exact" }
    }

    add_period(edit pattern.periods, row.period(trip.value))
  })

  patterns
}
