// Predicts when one bus will reach each stop that's ahead of it.
import ./timetable { Run }

// The part of a trip that a bus has yet to drive, as positions in its calls.
pub data Leg { run: Run, first: Size, last: Size } where last < run.trip.calls.size

// All that one bus has yet to drive, in order.
pub data Itinerary { legs: List<Leg> }

// `leg` and `call` are positions in the itinerary's legs, and in that leg's trip.
pub data Prediction { leg: Size, call: Size, at: Moment }

// A leg's last stop gets no prediction, since nobody can ride on from there.
pub fn Itinerary.predict(self) -> List<Prediction> {
  claim every i in 1..result.size { result[i - 1].at <= result[i].at }

  var predictions = List<Prediction>(), clock = Moment.epoch()
  for leg_index, leg in @legs {
    for call in leg.first..leg.last + 1 {
      // A timetable may have a bus start one trip before it has ended another.
      clock = max(clock, leg.run.time(call))
      if call < leg.last {
        predictions.push(Prediction { leg: leg_index, call, at: clock })
      }
    }
  }

  predictions
}
