// Follows one bus along one trip.
import ./geometry { Meters, Point, Search }
import ./timetable { Run }

// A position that would take more than this many meters a second to reach is a GPS error.
const max_speed = 30

// Where a bus was on its trip's course, and when.
pub data Fix { place: Meters, at: Moment }

pub type Journey { pub readonly run: Run, pub readonly fix: Fix? = none }

pub fn Journey.new(run: Run) -> Journey { Journey { run } }

// The first call that the bus hasn't passed, which is one beyond the last if the trip is over.
pub fn Journey.next_call(self) -> Size {
  fix = @fix else return 0
  @run.trip.first_call_ahead(fix.place)
}

// Moves the bus to `point`. If that's off its course, or can't be right, the bus keeps its last
// position, which then goes stale.
pub fn Journey.move_to(edit self, point: Point, at: Moment) {
  // A bus never goes back along its trip, so a stop that it has passed stays passed.
  claim if old @fix is some(before) { @fix is some(after) and after.place >= before.place }

  // A position's time is that of a report that placed the bus.
  claim @fix == old @fix or (@fix is some(after) and after.at == at)

  if @fix is some(fix) and at <= fix.at { return }
  place = @run.trip.course.locate(point, @search(at)) else return
  @fix = Fix { place, at }
}

// The bus is expected to have kept the timetable's pace since it was last seen.
fn Journey.search(self, at: Moment) -> Search {
  trip = @run.trip
  departure = @run.time(0)
  fix = @fix
    else return Search { expected: trip.calls[0].place + trip.usual_distance(at - departure) }
  Search {
    from: fix.place,
    to: fix.place + max_speed * (at - fix.at).seconds(),
    expected: fix.place + trip.usual_distance(at - max(fix.at, departure)),
  }
}
