// The buses that are coming to every stop, worked out ahead so that a request only has to look.
import ./board { Arrival, Row }
import ./fleet { Fleet }
import ./planner
import ./timetable { Timetable }

// Every stop number is a key, even if nothing is coming.
pub type Forecast { arrivals: Map<Text, List<Arrival>> }

pub fn Forecast.new(schedule: Timetable, buses: Fleet, now: Moment) -> Forecast {
  var by_stop = List.filled(schedule.stops.size, List<Arrival>())
  for itinerary in planner.itineraries(schedule, buses, now) {
    banners = itinerary.legs.map(leg => leg.banner(schedule.stops))
    for prediction in itinerary.predict(buses.traffic, now) {
      // A live bus stays on the signs while it's overdue, but it can't be overdue for longer.
      if prediction.at < now - board.freshness { continue }
      trip = itinerary.legs[prediction.leg].run.trip
      arrival = Arrival {
        banner: banners[prediction.leg],
        at: prediction.at,
        seen_at: itinerary.seen_at,
      }

      by_stop[trip.calls[prediction.call].stop].push(arrival)
    }
  }

  var arrivals = Map<Text, List<Arrival>>()
  for stop, coming in take by_stop {
    arrivals.get_or_insert(schedule.stops[stop].number, []).append(coming)
  }

  Forecast { arrivals }
}

// Returns none if no stop has that number.
pub fn Forecast.rows(self, stop_number: Str, room: Size, now: Moment) -> List<Row>? {
  board.rows_for(try @arrivals.get(stop_number), room, now)
}
