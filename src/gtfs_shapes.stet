// Lays a trip's stops out along the streets that it follows.
part of gtfs

data ShapeRow is csv.Csv {
  shape_id: Text,
  shape_pt_sequence: Size,
  shape_pt_lat: Latitude,
  shape_pt_lon: Longitude,
}

fn parse_shapes(feed: Feed) -> Map<Text, Frozen<Course>> {
  if not feed.has("shapes.txt") { return Map() }
  var shapes = Map<Text, List<(Size, Point)>>()
  each_row<ShapeRow>(feed, "shapes.txt", [], row => {
    point = Point { latitude: row.shape_pt_lat, longitude: row.shape_pt_lon }
    shapes.get_or_insert(row.shape_id, []).push((row.shape_pt_sequence, point))
  })

  Map.of_pairs(shapes.map((id, numbered) => {
    points = numbered.sorted_by(((sequence, _)) => sequence).map(((_, point)) => point)
    (id, Frozen.of(Course(points)))
  }))
}

// A course, and the place of each of a trip's stops on it.
data Layout { course: Frozen<Course>, places: List<Meters> }

fn Layout.straight(points: [Point]) -> Layout {
  course = Course(points)
  Layout { places: course.corner_places(), course: Frozen.of(course) }
}

// A way to put a trip's stops on a course, as far as the one at `place`. `before` is the position
// of the fit that this one extends. `disorder` adds up how far stops are out of order, and `offset`
// how much further they are from the course than they could be. Neither counts the map's own error.
data Fit { place: Meters, before: Size, disorder: Meters, offset: Meters }

// The order of the stops counts for more than any offset.
fn Fit.error(self) -> (Meters, Meters) { (@disorder, @offset) }

fn beyond_map_error(error: Meters) -> Meters { max(error - geometry.map_error, 0) }

// The ways to put one more stop after `earlier`, in order of place. One that's further along leaves
// less room for the stops to come, so it's dropped if it has more error too.
fn next_fits(earlier: [Fit], course: Course, point: Point) -> List<Fit> {
  passes = course.passes(point)
  nearest = passes.filter_map(pass => course.distance_at(point, pass)).min() else return []
  var fits = List<Fit>()
  for pass in passes {
    for before, fit in reverse earlier {
      place = max(pass, fit.place)
      offset = course.distance_at(point, place) else continue
      fits.push(Fit {
        place,
        before,
        disorder: fit.disorder + beyond_map_error(place - pass),
        offset: fit.offset + beyond_map_error(offset - nearest),
      })
    }
  }

  var kept = List<Fit>()
  for fit in fits.sorted_by(fit => (fit.place, fit.error())) {
    is_beaten =
      kept.last() is some(last) and (last.place == fit.place or last.error() < fit.error())
    if not is_beaten { kept.push(fit) }
  }

  kept
}

// Of the ways to put the points on the course in order with the least error, the furthest along.
fn latest_fit(course: Course, points: [Point]) -> List<Meters>? {
  var fits: List<List<Fit>> = [[Fit { place: 0, before: 0, disorder: 0, offset: 0 }]]
  for index, point in points { fits.push(next_fits(fits[index], course, point)) }

  var chosen = try Size.of(fits[points.size].size - 1), places = List<Meters>()
  for choices in reverse fits[1..] {
    places.push(choices[chosen].place)
    chosen = choices[chosen].before
  }

  places.reversed()
}

// Returns none unless the course passes all of the points, in order.
//
// `latest_fit` alone won't do. Where two passes suit a stop equally, as on a shape that goes out
// and back along one line, it takes the later, and the stop belongs on the first. So it only sets a
// limit for each stop, beyond which there might be no room for the stops after it.
fn Layout.along(course: Frozen<Course>, points: [Point]) -> Layout? {
  limits = try latest_fit(course.value, points)
  var places = try first_places(course.value, points, limits)
  move_to_nearer_passes(edit places, course.value, points, limits)
  Layout { course, places }
}

// Puts each stop after the one before, favoring the first time that the course comes near it.
fn first_places(course: Course, points: [Point], limits: [Meters]) -> List<Meters>? {
  var places = List<Meters>(), place = 0
  for index, point in points {
    hop = if index == 0 { 0 } else { geometry.distance(points[index - 1], point) }
    place =
      try course.locate(point, Search { from: place, to: limits[index], expected: place + hop })
    places.push(place)
  }

  places
}

// That first time may be across the avenue, so a stop moves on to a pass that's clearly nearer. The
// last moves first, since each leaves room for the one before it.
fn move_to_nearer_passes(
  edit places: List<Meters>,
  course: Course,
  points: [Point],
  limits: [Meters],
) {
  var limit = Int.max_value()
  for index, point in reverse points {
    limit = min(limit, limits[index])
    if course.nearer_place(point, places[index], limit) is some(nearer) { places[index] = nearer }
    limit = places[index]
  }
}

// Trips with the same shape and stops share a layout. `misfits` has the shapes that were missing or
// didn't pass their stops. Published feeds often have a few, and straight lines do nearly as well.
type Layouts {
  shapes: Map<Text, Frozen<Course>>,
  made: Map<(Text?, List<StopIndex>), Layout> = Map(),
  misfits: Set<Text> = Set(),
}

fn Layouts.get(edit self, shape_id: Text?, called_at: List<StopIndex>, stops: [Stop]) -> Layout {
  key = (shape_id, called_at)
  if @made.get(key) is some(layout) { return layout }
  layout = @make(shape_id, called_at.map(stop => stops[stop].point))
  @made[key] = layout
  layout
}

fn Layouts.make(edit self, shape_id: Text?, points: [Point]) -> Layout {
  id = shape_id else return Layout.straight(points)
  if @shapes.get(id) is some(course) and Layout.along(course, points) is some(layout) {
    return layout
  }

  @misfits.add(id)
  Layout.straight(points)
}
