// Decides where on its trip a position puts a bus. A trip may pass one point several times, and a
// position doesn't show which way the bus is heading.
part of journey

// A position that would take more than this many meters a second to reach is a GPS error.
const max_speed = 30

// A position that's this near where the bus is placed, and this soon after, is taken not to have
// gone round to a later pass of the street.
const standing_radius = 30
const max_standing_gap = 90s

type Placing =
  | ignored
  | afresh(Meters)  // It's as if this were the bus's first position on the trip.
  | onward(Meters)  // The bus has got there from where it was, and hasn't gone back.

// The ways to place a bus, in order. The first that applies decides.
fn Journey.placing(self, point: Point, at: Moment) -> Placing {
  // 1. A first position may be anywhere on the trip.
  fix = @fix else return :afresh(@first_place(point, at) else return :ignored)

  // 2. Only a newer position moves a bus.
  if at <= fix.at { return :ignored }

  // 3. Until it has begun, a bus is put back at its starting stop whenever it's seen there. But one
  //    that's standing isn't put ahead to it, as that would be a later pass.
  standing = @standing_place(point, at)
  if not @has_begun() and @starting_place(point, at) is some(start) {
    if standing is some(place) and place < start { return :afresh(place) }
    return :afresh(start)
  }

  // 4. A bus that's standing keeps to its pass of the street.
  if standing is some(place) { return :onward(place) }

  // 5. Any other has driven on, unless the position is off the part that it could have reached.
  :onward(@driven_place(fix, point, at) else return :ignored)
}

// A first position may be anywhere. The bus is expected to have left on time.
fn Journey.first_search(self, point: Point, at: Moment) -> Search {
  start = Fix { place: @run.trip.calls[@first_call].place, at: @departure_from(@first_call) }
  Search { expected: @expected_place(start, point, at) }
}

// Where this position would put the bus if it were its first.
fn Journey.first_place(self, point: Point, at: Moment) -> Meters? {
  @run.trip.course.locate(point, @first_search(point, at))
}

// The same, provided that's at its starting stop.
fn Journey.starting_place(self, point: Point, at: Moment) -> Meters? {
  place = try @first_place(point, at)
  if @run.trip.is_at_start(@first_call, place) { place } else { none }
}

// Where this position is on the bus's own pass of the street, provided that it has hardly moved.
fn Journey.standing_place(self, point: Point, at: Moment) -> Meters? {
  fix = try @fix
  course = @run.trip.course
  if at - fix.at > max_standing_gap
      or (try course.distance_at(point, fix.place)) > standing_radius {
    return none
  }

  min(try course.locate_on_pass(point, fix.place), fix.reach(at))
}

// Where this position is on the part of the trip that the bus could have reached from `fix`. It's
// expected to have set off from there then, or at its departure if that's later.
fn Journey.driven_place(self, fix: Fix, point: Point, at: Moment) -> Meters? {
  start = Fix { place: fix.place, at: max(fix.at, @departure_from(@first_call)) }
  expected = @expected_place(start, point, at)
  @run.trip.course.locate(point, Search { from: fix.place, to: fix.reach(at), expected })
}

// The furthest that the bus can have got by this time.
fn Fix.reach(self, at: Moment) -> Meters { @place + max_speed * (at - @at).seconds() }

// Of the passes of `point`, the one that's nearest to this place is preferred. A bus that set off
// at `start` is expected to have kept the timetable's pace, but not to have gone by a layover where
// it's seen.
fn Journey.expected_place(self, start: Fix, point: Point, at: Moment) -> Meters {
  at_pace = start.place + @run.trip.usual_distance(at - start.at)
  layover = @layover_at(point, start.place, at) else return at_pace

  // It may be waiting anywhere at that stop, so it's expected at the near end.
  var waiting = layover.place - stop_radius

  // But if it set off from that stop, it can't be further back than it has moved. To expect that
  // would favor an earlier pass.
  if @run.trip.course.distance_at(point, start.place) is some(moved) {
    waiting = max(waiting, start.place - moved)
  }

  min(at_pace, waiting)
}

// The first layover near `point` that a bus at `place` hasn't passed, and isn't yet due to have
// left.
fn Journey.layover_at(self, point: Point, place: Meters, at: Moment) -> Call? {
  for index, call in @run.trip.calls {
    is_to_come = call.is_layover() and place <= call.place + stop_radius and at <= @run.time(index)
    if is_to_come and @run.trip.course.distance_at(point, call.place) is not none { return call }
  }

  none
}
