// The terms that the forecast's claims use. None of this runs.
part of forecast

// The stop that a prediction is for.
spec fn stop_of(prediction: Prediction, itinerary: Itinerary) -> Int? {
  (try (try itinerary.legs.get(prediction.leg)).run.trip.calls.get(prediction.call)).stop
}

// Whether the arrival has this prediction's time, its leg's banner, and its itinerary's position.
spec fn is_for(
  arrival: Arrival,
  prediction: Prediction,
  itinerary: Itinerary,
  stops: [Stop],
) -> Bool {
  arrival.at == prediction.at
    and arrival.seen_at == itinerary.seen_at
    and itinerary.legs.get(prediction.leg) is some(leg)
    and leg.shows(arrival.banner.value, stops)
}

spec fn is_planned(arrival: Arrival, stop: Int, buses: Fleet, schedule: Timetable) -> Bool {
  any itinerary: Itinerary, prediction: Prediction {
    planner.is_sound(itinerary, buses, schedule.stops)
      and planner.invents_no_run(itinerary, schedule, buses)
      and itinerary.covers(prediction)
      and itinerary.waits_for_layover(prediction)
      and itinerary.waits_for_order(prediction)
      and stop_of(prediction, itinerary) == stop
      and is_for(arrival, prediction, itinerary, schedule.stops)
  }
}

spec fn Forecast.has(self, prediction: Prediction, itinerary: Itinerary, stops: [Stop]) -> Bool {
  stop_of(prediction, itinerary) is some(stop)
    and stops.get(stop) is some(place)
    and if place.number is some(number) {
      @arrivals.get(number) is some(coming)
        and any arrival in coming { is_for(arrival, prediction, itinerary, stops) }
    }
}

spec fn are_filed(
  predictions: [Prediction],
  itinerary: Itinerary,
  by_stop: [List<Arrival>],
  stops: [Stop],
  now: Moment,
) -> Bool {
  every prediction in predictions {
    prediction.at < now - 90s
      or (stop_of(prediction, itinerary) is some(stop)
        and by_stop.get(stop) is some(coming)
        and any arrival in coming { is_for(arrival, prediction, itinerary, stops) })
  }
}

// Whether each stop keeps its arrivals, and gains none but for these predictions.
spec fn only_adds(
  before: [List<Arrival>],
  after: [List<Arrival>],
  predictions: [Prediction],
  itinerary: Itinerary,
  stops: [Stop],
) -> Bool {
  after.size == before.size and every stop, coming in after {
    (every arrival in before[stop] { coming.has(arrival) }) and every arrival in coming {
      before[stop].has(arrival) or any prediction in predictions {
        stop_of(prediction, itinerary) == stop and is_for(arrival, prediction, itinerary, stops)
      }
    }
  }
}

// Whether the row is for a run of its route that takes riders at this stop. Either a bus is on that
// run, hasn't passed the stop, and won't turn back by then, or else no bus has been on it and the
// timetable plans it. A live row needs a fresh position, which is that bus's own, or else that of a
// bus on some other run. At a layover, the row's minutes are at least those until the timetable's
// departure. A live or stale row's are at least those until the order of the bus that's on its run.
spec fn is_honest(
  row: Row,
  stop_number: Str,
  schedule: Timetable,
  buses: Fleet,
  now: Moment,
) -> Bool {
  any run: Run, call: Size {
    is_honest_for(row, run, call, stop_number, schedule, buses, now)
  }
}

spec fn is_honest_for(
  row: Row,
  run: Run,
  call: Size,
  stop_number: Str,
  schedule: Timetable,
  buses: Fleet,
  now: Moment,
) -> Bool {
  row.banner.route_id == run.trip.banner.route_id
    and run.trip.calls.get(call) is some(visit)
    and schedule.stops.get(visit.stop)?.number == stop_number
    and visit.takes_riders
    and (visit.layover is none or row.minutes >= (run.time(call) - now) / 1m)
    and if planner.is_undriven(run, buses) {
      schedule.plans(run)
        and (row.basis is not :live
          or any id: RunId, name: Text { is_fresh_on(id, name, buses, now) })
    } else {
      any name: Text {
        buses.has_on(run.id(), name)
          and buses.journey(run.id(), name) is some(journey)
          and not planner.has_passed(journey, call)
          and call < journey.last_call
          and (row.basis is not :live or is_fresh_on(run.id(), name, buses, now))
          and if row.basis is not :timetable and journey.leave_at is some(ordered) {
            row.minutes >= (ordered - now) / 1m
          }
      }
    }
}

spec fn is_fresh_on(run: RunId, name: Str, buses: Fleet, now: Moment) -> Bool {
  buses.has_on(run, name) and buses.journey(run, name)?.fix is some(fix) and now - fix.at <= 90s
}

proof fn planned_rows_are_honest(
  stop_number: Text,
  schedule: Timetable,
  buses: Fleet,
  now: Moment,
) {
  claim every arrival: Arrival, stop: Size {
    if is_planned(arrival, stop, buses, schedule)
        and schedule.stops.get(stop)?.number == stop_number
        and arrival.row(now) is some(row) {
      is_honest(row, stop_number, schedule, buses, now)
    }
  }
}
