// Places and distances. The earth is taken to be flat over the length of a street.

const meters_per_degree = 111_195.0

// A point that's further than this from a course isn't on it.
const max_offset = 100.0

// Where a course passes a point twice, being 20 m further from the expected place counts as much as
// being 1 m further from the street.
const surprise_weight = 0.05

// Maps are drawn no more exactly than this, in meters.
pub const map_error = 10

// A course has turned back where two of its streets differ by over 120 degrees. This is the cosine.
const turning_back = -0.5

// A point that's near a place is less than this far on from it, even round a corner.
const max_way_round = 100

pub type Meters = Int
pub type Latitude = F64 where -90.0 <= it <= 90.0
pub type Longitude = F64 where -180.0 <= it <= 180.0
pub data Point { latitude: Latitude, longitude: Longitude }

// Meters east and north of some point.
data Offset { east: F64, north: F64 }

fn Offset.dot(self, other: Offset) -> F64 { @east * other.east + @north * other.north }

fn Offset.length(self) -> F64 { @dot(self).sqrt() }

// A flat map of the streets around `center`.
data LocalMap { center: Point, meters_per_degree_east: F64 }

fn LocalMap.new(center: Point) -> LocalMap {
  LocalMap {
    center,
    meters_per_degree_east: meters_per_degree * center.latitude.to_radians().cos(),
  }
}

fn LocalMap.offset(self, point: Point) -> Offset {
  Offset {
    east: (point.longitude - @center.longitude) * @meters_per_degree_east,
    north: (point.latitude - @center.latitude) * meters_per_degree,
  }
}

// A quick test that rules out most of a course's streets, as too far from the center.
fn LocalMap.is_off_to_one_side(self, from: Point, to: Point) -> Bool {
  (start, end) = (@offset(from), @offset(to))
  are_both_far(start.north, end.north) or are_both_far(start.east, end.east)
}

fn are_both_far(a: F64, b: F64) -> Bool {
  (a > max_offset and b > max_offset) or (a < -max_offset and b < -max_offset)
}

fn whole_meters(length: F64) -> Meters {
  length.round().to_int() else panic("a distance on earth is finite")
}

pub fn distance(from: Point, to: Point) -> Meters {
  whole_meters(LocalMap(from).offset(to).length())
}

// The streets that a trip follows. A place on it is given by its distance from the start.
pub type Course { corners: List<Corner> }

data Corner { point: Point, along: Meters }

pub fn Course.new(points: [Point]) -> Course {
  var corners = List<Corner>(), along = 0
  for index, point in points {
    if index > 0 { along += distance(points[index - 1], point) }
    corners.push(Corner { point, along })
  }

  Course { corners }
}

// The place of each point that the course was made from.
pub fn Course.corner_places(self) -> List<Meters> { @corners.map(corner => corner.along) }

// The part of a course to search, and the likeliest place in it.
pub data Search { from: Meters = 0, to: Meters = Int.max_value(), expected: Meters }

// Returns the place of `point` on the course, or none if it isn't near the part that's searched.
pub fn Course.locate(self, point: Point, search: Search) -> Meters? {
  claim if result is some(along) { search.from <= along <= search.to }

  @best_match(point, search, surprise_weight)?.along
}

// How far `point` is from this place in a straight line, or none if it's too far to be on the
// course.
pub fn Course.distance_at(self, point: Point, place: Meters) -> Meters? {
  here = try @best_match(point, Search { from: place, to: place, expected: place }, 0.0)
  whole_meters(here.offset)
}

// Returns the place of a point that's near `from`, without going on to a later pass of the street.
pub fn Course.locate_on_pass(self, point: Point, from: Meters) -> Meters? {
  claim if result is some(along) { from <= along }

  nearby = Search { from, to: from + max_way_round, expected: from }
  found = try @locate(point, nearby)
  turn = @turn_between(from, found) else return found
  @locate(point, Search { ..nearby, to: turn })
}

// Where the course begins to turn back, if it has done so on the way from one place to the other.
fn Course.turn_between(self, from: Meters, to: Meters) -> Meters? {
  var driven = List<(Offset, Meters)>()  // The direction of each street, and where it ends.
  for index in @first_street(from)..@corners.size {
    (start, end) = (@corners[index - 1], @corners[index])
    if start.along >= to { break }
    if start.along == end.along { continue }
    way = LocalMap(start.point).offset(end.point)
    opposite = driven.last_where(
      ((earlier, _)) => earlier.dot(way) < turning_back * earlier.length() * way.length()
    )
    if opposite is some((_, turn)) { return turn }
    driven.push((way, end.along))
  }

  none
}

// The corner at the end of the first street that reaches this place.
fn Course.first_street(self, place: Meters) -> Size {
  max(@corners.partition_point(corner => corner.along < place), 1)
}

// Returns the place up to `limit` that's nearest to `point`, if it's clearly nearer than `place`.
pub fn Course.nearer_place(self, point: Point, place: Meters, limit: Meters) -> Meters? {
  here = try @best_match(point, Search { from: place, to: place, expected: place }, 0.0)
  nearest = try @best_match(point, Search { from: place, to: limit, expected: place }, 0.0)
  if nearest.offset < here.offset - F64(map_error) { nearest.along } else { none }
}

// The place where the course is nearest to `point`, for each time that it passes that, in order.
pub fn Course.passes(self, point: Point) -> List<Meters> {
  map = LocalMap(point)
  var found = List<Meters>(), was_nearing = true
  for index in 1..@corners.size {
    (start, end, is_last) = (@corners[index - 1], @corners[index], index == @corners.size - 1)
    if start.along == end.along and not is_last { continue }
    if map.is_off_to_one_side(start.point, end.point) { continue }

    street = Street.new(map, start, end)
    nearest = street.nearest_place()
    along = nearest.clamp(start.along, end.along)
    is_pass = (was_nearing or nearest > start.along) and (is_last or nearest < end.along)
    if is_pass and street.offset_at(along).length() <= max_offset { found.push(along) }
    was_nearing = nearest >= end.along
  }

  found
}

// A place on a course, and how far a point is from it.
data Match { along: Meters, offset: F64 }

// `weight` is what each meter from the expected place counts for.
fn Course.best_match(self, point: Point, search: Search, weight: F64) -> Match? {
  claim if result is some(found) { search.from <= found.along <= search.to }

  map = LocalMap(point)
  var best: Match? = none, best_score = F64.infinity()
  for index in @first_street(search.from)..@corners.size {
    start = @corners[index - 1]
    end = @corners[index]
    if start.along > search.to { break }
    low = max(start.along, search.from)
    high = min(end.along, search.to)
    if low > high or map.is_off_to_one_side(start.point, end.point) { continue }

    street = Street.new(map, start, end)
    along = street.nearest_place().clamp(low, high)
    offset = street.offset_at(along).length()
    score = offset + weight * F64((along - search.expected).abs())
    if offset <= max_offset and score < best_score {
      (best, best_score) = (Match { along, offset }, score)
    }
  }

  best
}

// A straight piece of a course, as seen from the center of a map. `step` is one meter of it.
data Street { along: Meters, start: Offset, step: Offset }

fn Street.new(map: LocalMap, from: Corner, to: Corner) -> Street {
  start = map.offset(from.point)
  end = map.offset(to.point)
  length = F64(max(to.along - from.along, 1))  // A feed may repeat a point.
  step = Offset {
    east: (end.east - start.east) / length,
    north: (end.north - start.north) / length,
  }

  Street { along: from.along, start, step }
}

// The result may be beyond either end of the street.
fn Street.nearest_place(self) -> Meters { @along - whole_meters(@start.dot(@step)) }

fn Street.offset_at(self, along: Meters) -> Offset {
  steps = F64(along - @along)
  Offset { east: @start.east + steps * @step.east, north: @start.north + steps * @step.north }
}
