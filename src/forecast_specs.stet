// The terms that the forecast's claims use. None of this runs.
part of forecast

// The stop that a prediction is for.
spec fn stop_of(prediction: Prediction, itinerary: Itinerary) -> Int? {
  (try (try itinerary.legs.get(prediction.leg)).run.trip.calls.get(prediction.call)).stop
}

// Whether the arrival has this prediction's time, its leg's banner, and its itinerary's position.
spec fn is_for(
  arrival: Arrival,
  prediction: Prediction,
  itinerary: Itinerary,
  stops: [Stop],
) -> Bool {
  arrival.at == prediction.at
    and arrival.seen_at == itinerary.seen_at
    and itinerary.legs.get(prediction.leg) is some(leg)
    and leg.shows(arrival.banner.value, stops)
}

spec fn is_planned(arrival: Arrival, stop: Int, buses: Fleet, stops: [Stop]) -> Bool {
  any itinerary: Itinerary, prediction: Prediction {
    planner.is_sound(itinerary, buses, stops)
      and itinerary.covers(prediction)
      and stop_of(prediction, itinerary) == stop
      and is_for(arrival, prediction, itinerary, stops)
  }
}

spec fn Forecast.has(self, prediction: Prediction, itinerary: Itinerary, stops: [Stop]) -> Bool {
  stop_of(prediction, itinerary) is some(stop)
    and stops.get(stop) is some(place)
    and @arrivals.get(place.number) is some(coming)
    and any arrival in coming { is_for(arrival, prediction, itinerary, stops) }
}

spec fn are_filed(
  predictions: [Prediction],
  itinerary: Itinerary,
  by_stop: [List<Arrival>],
  stops: [Stop],
  now: Moment,
) -> Bool {
  every prediction in predictions {
    prediction.at < now - 90s
      or (stop_of(prediction, itinerary) is some(stop)
        and by_stop.get(stop) is some(coming)
        and any arrival in coming { is_for(arrival, prediction, itinerary, stops) })
  }
}

// Whether each stop keeps its arrivals, and gains none but for these predictions.
spec fn only_adds(
  before: [List<Arrival>],
  after: [List<Arrival>],
  predictions: [Prediction],
  itinerary: Itinerary,
  stops: [Stop],
) -> Bool {
  after.size == before.size and every stop, coming in after {
    (every arrival in before[stop] { coming.has(arrival) }) and every arrival in coming {
      before[stop].has(arrival) or any prediction in predictions {
        stop_of(prediction, itinerary) == stop and is_for(arrival, prediction, itinerary, stops)
      }
    }
  }
}
