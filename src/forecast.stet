// The buses that are coming to every stop, worked out ahead so that a request only has to look.

part forecast_specs

import ./board { Arrival, Interval, Row }
import ./calendar
import ./fleet { Fleet }
import ./intervals
import ./itinerary { Itinerary, Prediction }
import ./planner
import ./timetable { Run, RunId, Stop, Timetable }

// Every stop number is a key of `arrivals`, even if nothing is coming.
pub type Forecast { arrivals: Map<Text, List<Arrival>>, intervals: Map<Text, List<Interval>> }

pub fn Forecast.new(schedule: Timetable, buses: Fleet, now: Moment) -> Forecast {
  spec stops = schedule.stops

  // Each arrival is for a call at a stop with that number, by an itinerary that the fleet bears
  // out.
  claim every number, coming in result.arrivals {
    every arrival in coming {
      any stop, place in stops {
        place.number == number and is_planned(arrival, stop, buses, schedule)
      }
    }
  }

  // Each prediction is filed under its stop's number, if there is one, unless it's long overdue.
  claim if planner.itineraries(schedule, buses, now) returns found {
    every itinerary in found {
      if itinerary.predict(buses.traffic, now) returns predictions {
        every prediction in predictions {
          prediction.at < now - 90s or result.has(prediction, itinerary, stops)
        }
      }
    }
  }

  claim every number: Text {
    result.arrivals.has(number) == stops.any(stop => stop.number == number)
  }

  claim intervals.are_planned(
    result.intervals,
    schedule,
    calendar.service_days_around(now, schedule.zone),
  )

  var by_stop = List.filled(schedule.stops.size, List<Arrival>())
  itineraries = planner.itineraries(schedule, buses, now)
  for index, itinerary in itineraries {
    invariant every stop, coming in by_stop {
      every arrival in coming { is_planned(arrival, stop, buses, schedule) }
    }

    invariant every done in itineraries[..index] {
      if done.predict(buses.traffic, now) returns predictions {
        are_filed(predictions, done, by_stop, stops, now)
      }
    }

    file(edit by_stop, itinerary, itinerary.predict(buses.traffic, now), schedule.stops, now)
  }

  Forecast {
    arrivals: by_number(by_stop, schedule.stops),
    intervals: intervals.by_number(schedule, now),
  }
}

// Adds an arrival for each prediction to its stop's list.
fn file(
  edit by_stop: List<List<Arrival>>,
  itinerary: Itinerary,
  predictions: [Prediction],
  stops: [Stop],
  now: Moment,
) {
  claim only_adds(old by_stop, by_stop, predictions, itinerary, stops)
  claim are_filed(predictions, itinerary, by_stop, stops, now)

  banners = itinerary.legs.map(leg => leg.banner(stops))
  for prediction in predictions {
    // A live bus stays on the signs while it's overdue, but it can't be overdue for longer.
    if prediction.at < now - board.freshness { continue }
    trip = itinerary.legs[prediction.leg].run.trip
    arrival = Arrival {
      banner: banners[prediction.leg],
      at: prediction.at,
      seen_at: itinerary.seen_at,
    }

    by_stop[trip.calls[prediction.call].stop].push(arrival)
  }
}

// Puts together the arrivals of the stops that share a number.
fn by_number(take by_stop: List<List<Arrival>>, stops: [Stop]) -> Map<Text, List<Arrival>> {
  require by_stop.size == stops.size
  claim every number: Text {
    result.has(number) == stops.any(stop => stop.number == number)
  }

  claim every number, coming in result {
    every arrival in coming {
      any stop, place in stops { place.number == number and old by_stop[stop].has(arrival) }
    }
  }

  claim every stop, coming in old by_stop {
    if stops[stop].number is some(number) {
      result.get(number) is some(listed) and every arrival in coming { listed.has(arrival) }
    }
  }

  var arrivals = Map<Text, List<Arrival>>()
  for stop, coming in take by_stop {
    invariant every done in 0..stop {
      if stops[done].number is some(number) {
        arrivals.get(number) is some(listed)
          and every arrival in old by_stop[done] { listed.has(arrival) }
      }
    }

    if stops[stop].number is some(number) { arrivals.get_or_insert(number, []).append(coming) }
  }

  arrivals
}

// Returns none if no stop has that number.
pub fn Forecast.rows(self, stop_number: Str, room: Size, now: Moment) -> List<Row>? {
  claim (result is not none) == @arrivals.has(stop_number)
  claim if result is some(rows) and @arrivals.get(stop_number) is some(coming) {
    rows == board.rows_for(coming, @intervals_at(stop_number), room, now)
  }

  board.rows_for(try @arrivals.get(stop_number), @intervals_at(stop_number), room, now)
}

fn Forecast.intervals_at(self, stop_number: Str) -> [Interval] {
  @intervals.get(stop_number) else []
}

// What a rider relies on, from the fleet to the sign, however old the forecast is.
pub proof fn no_row_misleads(
  schedule: Timetable,
  buses: Fleet,
  made_at: Moment,
  stop_number: Text,
  room: Size,
  now: Moment,
) {
  claim if Forecast.new(schedule, buses, made_at) returns forecast
      and forecast.rows(stop_number, room, now) returns some(rows) {
    every row in rows {
      row.basis is :every or is_honest(row, stop_number, schedule, buses, now)
    }
  }

  claim if Forecast.new(schedule, buses, made_at) returns forecast
      and forecast.rows(stop_number, room, now) returns some(rows) {
    days = calendar.service_days_around(made_at, schedule.zone)
    every row in rows {
      if row.basis is :every { intervals.is_in_force(row, stop_number, schedule, days, now) }
    }
  }

  planned_rows_are_honest(stop_number, schedule, buses, now)
}
