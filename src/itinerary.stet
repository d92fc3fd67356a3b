// Predicts when one bus will reach each stop that's ahead of it.
import ./board { Banner }
import ./journey { Fix }
import ./timetable { Run, Stop }
import ./travel_times { TravelTimes }

// How the time of a leg's first call is found.
pub type Start =
  | leaving(Moment)
  | after_rest(Duration)  // The rest begins when the leg before this one ends.
  | under_way(Fix)
  | arrived(Moment)  // The first call is also the last.

// The part of a trip that a bus has yet to drive, as positions in its calls.
pub data Leg { run: Run, first: Size, last: Size, start: Start } where last < run.trip.calls.size

pub fn Leg.whole(run: Run) -> Leg {
  Leg { run, first: 0, last: run.last_call(), start: :leaving(run.time(0)) }
}

pub fn Leg.followed_by(self, run: Run, stops: [Stop]) -> Leg {
  first = run.joining_call(@run, @last, stops)
  Leg { run, first, last: run.last_call(), start: :after_rest(run.rest_after(@run)) }
}

// A bus that will turn back shows where, in place of the trip's destination.
pub fn Leg.banner(self, stops: [Stop]) -> Frozen<Banner> {
  claim @shows(result.value, stops)

  trip = @run.trip
  if @last == @run.last_call() { return trip.banner }
  Frozen.of(Banner { ..trip.banner.value, destination: stops[trip.calls[@last].stop].name })
}

pub spec fn Leg.shows(self, banner: Banner, stops: [Stop]) -> Bool {
  trip = @run.trip
  banner.route_id == trip.banner.route_id
    and banner.route_name == trip.banner.route_name
    and if @last == trip.calls.size - 1 {
      banner.destination == trip.banner.destination
    } else {
      stops.get(trip.calls[@last].stop)?.name == banner.destination
    }
}

// All that one bus has yet to drive, in order. Without `seen_at`, there's only the timetable.
// `held_until` is when the bus has been ordered to leave its next stop.
pub data Itinerary { seen_at: Moment?, legs: List<Leg>, held_until: Moment? = none }

// `leg` and `call` are positions in the itinerary's legs, and in that leg's trip.
pub data Prediction { leg: Size, call: Size, at: Moment }

spec fn Prediction.is_before(self, leg: Int, call: Int) -> Bool {
  @leg < leg or (@leg == leg and @call < call)
}

// Each prediction is for a later stop than those before it, and for no earlier a time.
spec fn is_in_order(predictions: [Prediction]) -> Bool {
  every j in 0..predictions.size {
    later = predictions[j]
    every i in 0..j {
      predictions[i].is_before(later.leg, later.call) and predictions[i].at <= later.at
    }
  }
}

pub spec fn Itinerary.covers(self, prediction: Prediction) -> Bool {
  @legs.get(prediction.leg) is some(leg)
    and leg.first <= prediction.call < leg.last
    and leg.run.trip.calls[prediction.call].takes_riders
}

// How many of the leg's calls before `end` take riders.
spec fn Leg.pickups_before(self, end: Int) -> Int {
  if @first < end <= @last {
    @run.trip.calls[@first..end].count(call => call.takes_riders)
  } else {
    0
  }
}

// If the prediction is for a layover, it's no sooner than the timetable's departure.
pub spec fn Itinerary.waits_for_layover(self, prediction: Prediction) -> Bool {
  if @legs.get(prediction.leg) is some(leg)
      and leg.run.trip.calls.get(prediction.call) is some(visit)
      and visit.layover is not none {
    prediction.at >= leg.run.time(prediction.call)
  }
}

pub spec fn Itinerary.waits_for_order(self, prediction: Prediction) -> Bool {
  if @held_until is some(ordered) { prediction.at >= ordered }
}

// A leg's last stop gets no prediction, since nobody can ride on from there. Nor does a call that
// takes no riders.
pub fn Itinerary.predict(self, traffic: TravelTimes, now: Moment) -> List<Prediction> {
  claim is_in_order(result)
  claim every prediction in result { @covers(prediction) and @waits_for_layover(prediction) }
  claim every prediction in result { @waits_for_order(prediction) }
  claim result.size == @legs.sum(leg => leg.pickups_before(leg.last))

  var predictions = List<Prediction>(), clock = @held_until else Moment.epoch()
  for leg_index, leg in @legs {
    invariant is_in_order(predictions)
    invariant if @held_until is some(ordered) { clock >= ordered }
    invariant predictions.size == @legs[..leg_index].sum(done => done.pickups_before(done.last))

    for call in leg.first..leg.last + 1 {
      invariant predictions.size
        == @legs[..leg_index].sum(done => done.pickups_before(done.last))
          + leg.pickups_before(min(call, leg.last))
      invariant every made in predictions {
        @covers(made)
          and @waits_for_layover(made)
          and @waits_for_order(made)
          and made.at <= clock
          and made.is_before(leg_index, call)
      }

      estimate = match @seen_at {
        some(seen_at) => leg.estimate(call, clock, seen_at, traffic, now)
        none => leg.run.time(call)
      }

      // Even a timetable may have a bus start one trip before it has ended another.
      clock = max(clock, estimate)
      visit = leg.run.trip.calls[call]
      if visit.is_layover() { clock = max(clock, leg.run.time(call)) }
      if call < leg.last and visit.takes_riders {
        predictions.push(Prediction { leg: leg_index, call, at: clock })
      }
    }
  }

  predictions
}

// `previous` is the time of the bus's call before this one.
fn Leg.estimate(
  self,
  call: Size,
  previous: Moment,
  seen_at: Moment,
  traffic: TravelTimes,
  now: Moment,
) -> Moment {
  if call > @first { return previous + @travel_to(call, traffic, now) }
  match @start {
    :leaving(departure) => departure
    :after_rest(rest) => max(max(@run.time(call), previous + rest), seen_at)
    :arrived(arrival) => arrival
    :under_way(fix) => {
      end = @run.trip.threshold(call)
      length = end - @run.trip.threshold(call - 1)
      fix.at + @travel_to(call, traffic, now) * (end - fix.place) / length
    }
  }
}

fn Leg.travel_to(self, call: Size, traffic: TravelTimes, now: Moment) -> Duration {
  traffic.estimate(travel_times.link_to(@run.trip.value, call), @run.trip.time_to(call), now)
}
