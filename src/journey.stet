// Follows one bus along one trip.

part journey_placing

import ./geometry { Meters, Point, Search }
import ./timetable { Call, Run, Stop, stop_radius }
import ./travel_times { Sample }

// Between positions that are further apart than this, there's no telling when a stop was passed.
const max_timed_gap = 2m

// Where a bus was on its trip's course, and when.
pub data Fix { place: Meters, at: Moment }

// The bus drives the trip's calls from `first_call` to `last_call`. `rested_at` is when its rest
// before the trip ends, and `arrived_at` is when it was first seen at `last_call`. `passed_at`
// is when it passed the stop behind it, if that's known.
//
// A driver may sign on while still heading for `first_call`, and a position doesn't show which way
// a bus is going. So the bus has begun only once it's seen to pass a stop when the trip is due.
// `drove_at` is the time of the latest position that showed that.
//
// `leave_at` is the order in the bus's latest row on this trip.
pub type Journey {
  pub readonly run: Run,
  pub readonly first_call: Size = 0,
  pub readonly last_call: Size,
  pub readonly rested_at: Moment? = none,
  pub readonly fix: Fix? = none,
  pub readonly arrived_at: Moment? = none,
  pub readonly drove_at: Moment? = none,
  pub readonly is_told_to_turn: Bool = false,
  pub readonly leave_at: Moment? = none,
  passed_at: Moment? = none,
}
  claim @first_call < @run.trip.calls.size and @last_call < @run.trip.calls.size
  claim if @drove_at is not none { @fix is not none }
  claim (@arrived_at is not none)
    == (@fix is some(fix) and @run.trip.has_reached(@last_call, fix.place))
  claim every method { @continues(old self) }

pub fn Journey.has_begun(self) -> Bool { @drove_at is not none }

// Whether nothing shows that the driver meant to key this trip.
pub fn Journey.may_be_mistaken(self) -> Bool { not @has_begun() and not @is_told_to_turn }

// Once a bus has begun, nothing undoes that, or takes it back along its trip.
pub spec fn Journey.continues(self, earlier: Journey) -> Bool {
  identical(@run, earlier.run)
    and if earlier.has_begun() {
      @has_begun()
        and earlier.fix is some(before)
        and @fix is some(after)
        and after.place >= before.place
    }
}

pub fn Journey.new(run: Run) -> Journey { Journey { run, last_call: run.last_call() } }

// The same bus's next journey.
pub fn Journey.followed_by(self, run: Run, stops: [Stop]) -> Journey {
  claim identical(result.run, run) and result.fix is none
  claim result.first_call == run.joining_call(@run, @last_call, stops)

  var next = Journey(run)
  next.join_after(self, stops)
  next
}

// The bus signs on again after `previous`, on which it may meanwhile have arrived, or had a turn
// ordered or called off.
pub fn Journey.rejoin(edit self, previous: Journey, stops: [Stop]) {
  claim identical(self, Journey { ..old self, first_call: @first_call, rested_at: @rested_at })
  claim if @has_begun() or previous.run.time(0) >= @run.time(0) {
    @first_call == old @first_call and @rested_at == old @rested_at
  } else {
    @first_call == @run.joining_call(previous.run, previous.last_call, stops)
      and @rested_at == previous.rest_ends(@run)
  }

  if not @has_begun() and previous.run.time(0) < @run.time(0) { @join_after(previous, stops) }
}

// Works out where the bus joins this trip and when its rest ends, from how it left `previous`.
fn Journey.join_after(edit self, previous: Journey, stops: [Stop]) {
  @first_call = @run.joining_call(previous.run, previous.last_call, stops)
  @rested_at = previous.rest_ends(@run)
}

// When the bus has rested before `next`. If it was never seen to arrive, its rest counts from when
// it was last seen.
fn Journey.rest_ends(self, next: Run) -> Moment? {
  (try (@arrived_at else @fix?.at)) + next.rest_after(@run)
}

// The earliest that the bus would leave this call, if it begins its trip there.
fn Journey.departure_from(self, call: Size) -> Moment {
  max(@run.time(call), @rested_at else Moment.epoch())
}

// The same, but allowing for the way there from the bus's position. An order replaces the timetable
// and the rest.
pub fn Journey.soonest_start(self, call: Size) -> Moment {
  fix = @fix else return @departure_from(call)
  max(@order() else @departure_from(call), fix.at + @run.trip.time_to_start(call, fix.place))
}

// When the bus is to leave its next stop, unless that's where it ends its trip or turns back.
pub fn Journey.order(self) -> Moment? {
  if @next_call() < @last_call { @leave_at } else { none }
}

pub fn Journey.set_order(edit self, leave_at: Moment?) { @leave_at = leave_at }

// The first call that the bus hasn't passed, which is one beyond the last if the trip is over.
pub fn Journey.next_call(self) -> Size {
  fix = @fix else return @first_call
  @run.trip.first_call_ahead(fix.place)
}

// Moves the bus to `point`, and returns its times for the links that it has finished. If the point
// is off its course, or can't be right, the bus keeps its last position, which then goes stale.
pub fn Journey.move_to(edit self, point: Point, at: Moment) -> List<Sample> {
  spec is_newer = not (old @fix is some(before) and at <= before.at)
  spec first_place = old @run.trip.course.locate(point, old @first_search(point, at))
  spec is_at_start =
    first_place is some(there) and old @run.trip.is_at_start(old @first_call, there)
  spec starts_over = not old @has_begun() and is_newer and is_at_start
  spec on_pass = old @standing_place(point, at)

  // A first position puts the bus at `first_place`. Until the bus has begun, so does any newer one,
  // if that's at its starting stop, though a bus that's standing keeps to its pass of the street.
  claim if old @fix is none or starts_over {
    @fix == first_place.map(there => Fix { place: min(there, on_pass else there), at })
      and result.is_empty()
  }

  // Otherwise it never goes back along its trip, so a stop that it has passed stays passed.
  claim if not starts_over and old @fix is some(before) {
    @fix is some(after) and after.place >= before.place
  }

  // It begins by passing a stop, no sooner than the trip's departure, and that's never undone.
  spec can_begin = old @fix is not none and not starts_over and at >= old @run.time(0)
  claim @has_begun() == (old @has_begun() or (can_begin and @next_call() > old @next_call()))

  // From then on, it drives the trip each time that it passes a stop.
  claim @drove_at
    == if @has_begun() and @next_call() > old @next_call() { at } else { old @drove_at }

  // A position's time is that of a report that placed the bus.
  claim @fix == old @fix or (@fix is some(after) and after.at == at)
  claim @first_call == old @first_call and @last_call == old @last_call

  match @placing(point, at) {
    :ignored => []
    :afresh(place) => {
      @start_over(Fix { place, at })
      []
    }
    :onward(place) => @drive_on(Fix { place, at })
  }
}

// Forgets the bus's earlier positions on this trip.
fn Journey.start_over(edit self, fix: Fix) {
  require not @has_begun()

  (@fix, @passed_at, @arrived_at) = (fix, none, arrival(@run, @last_call, fix, none))
}

// Returns the bus's times for the links that it finishes on the way.
fn Journey.drive_on(edit self, next: Fix) -> List<Sample> {
  proved require @fix is some(fix) and fix.place <= next.place

  drove_at = if @drives_to(next) { next.at } else { @drove_at }
  (samples, passed_at) = @time_links(next)
  arrived_at = arrival(@run, @last_call, next, @arrived_at)
  (@fix, @drove_at, @passed_at, @arrived_at) = (next, drove_at, passed_at, arrived_at)
  samples
}

fn Journey.drives_to(self, next: Fix) -> Bool {
  (@has_begun() or next.at >= @run.time(0))
    and @run.trip.first_call_ahead(next.place) > @next_call()
}

// Returns the samples, and the new `passed_at`. The bus is taken to have kept a steady speed.
fn Journey.time_links(self, next: Fix) -> (List<Sample>, Moment?) {
  fix = @fix else return ([], none)
  trip = @run.trip
  (was_ahead, now_ahead) = (@next_call(), trip.first_call_ahead(next.place))
  if was_ahead == now_ahead { return ([], @passed_at) }

  // A bus that has arrived is resting, which says nothing about traffic.
  gap = next.at - fix.at
  if gap > max_timed_gap or @arrived_at is not none { return ([], none) }

  var samples = List<Sample>(), passed_at = @passed_at
  for call in was_ahead..now_ahead {
    ended = fix.at + gap * (trip.threshold(call) - fix.place) / (next.place - fix.place)

    // Nor does the time to a layover, which includes the wait there.
    if passed_at is some(began) and not trip.has_layover_by(call) {
      link = travel_times.link_to(trip, call)
      if link.timed_length > 0 { samples.push(Sample { link, took: ended - began, ended }) }
    }

    passed_at = ended
  }

  (samples, passed_at)
}

// Has the bus turn back at the call `turn`, or go all the way if there's none.
pub fn Journey.end_at(edit self, turn: Size?) {
  require (turn else 0) <= @run.last_call()
  claim @last_call == (turn else @run.last_call()) and @is_told_to_turn == (turn is not none)
  claim @fix == old @fix and @drove_at == old @drove_at and @first_call == old @first_call

  call = turn else @run.last_call()
  (@last_call, @is_told_to_turn) = (call, turn is not none)
  if @fix is some(fix) { @arrived_at = arrival(@run, call, fix, @arrived_at) }
}

// When the bus was first seen at this call, if it's there. `earlier` is the answer until now.
fn arrival(run: Run, call: Size, fix: Fix, earlier: Moment?) -> Moment? {
  if run.trip.has_reached(call, fix.place) { earlier else fix.at } else { none }
}
