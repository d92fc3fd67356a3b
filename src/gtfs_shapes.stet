// Lays a trip's stops out along the streets that it follows.
part of gtfs

data ShapeRow is csv.Csv {
  shape_id: Text,
  shape_pt_sequence: Size,
  shape_pt_lat: Latitude,
  shape_pt_lon: Longitude,
}

fn parse_shapes(feed: Feed) -> Map<Text, Frozen<Course>> {
  if not feed.has("shapes.txt") { return Map() }
  var shapes = Map<Text, List<(Size, Point)>>()
  each_row<ShapeRow>(feed, "shapes.txt", [], row => {
    point = Point { latitude: row.shape_pt_lat, longitude: row.shape_pt_lon }
    shapes.get_or_insert(row.shape_id, []).push((row.shape_pt_sequence, point))
  })

  Map.of_pairs(shapes.map((id, numbered) => {
    points = numbered.sorted_by(((sequence, _)) => sequence).map(((_, point)) => point)
    (id, Frozen.of(Course(points)))
  }))
}

// A course, and the place of each of a trip's stops on it.
data Layout { course: Frozen<Course>, places: List<Meters> }

fn Layout.straight(points: [Point]) -> Layout {
  course = Course(points)
  Layout { places: course.corner_places(), course: Frozen.of(course) }
}

// Returns none unless the course passes all of the points, in order.
fn Layout.along(course: Frozen<Course>, points: [Point]) -> Layout? {
  var places = List<Meters>(), place = 0
  for index, point in points {
    hop = if index == 0 { 0 } else { geometry.distance(points[index - 1], point) }
    place = try course.locate(point, Search { from: place, expected: place + hop })
    places.push(place)
  }

  // That favors the first time that the course comes near a stop, which may be across the avenue.
  var limit = Int.max_value()
  for index, point in reverse points {
    if course.nearer_place(point, places[index], limit) is some(nearer) { places[index] = nearer }
    limit = places[index]
  }

  Layout { course, places }
}

// Trips with the same shape and stops share a layout. `misfits` has the shapes that were missing or
// didn't pass their stops. Published feeds often have a few, and straight lines do nearly as well.
type Layouts {
  shapes: Map<Text, Frozen<Course>>,
  made: Map<(Text?, List<StopIndex>), Layout> = Map(),
  misfits: Set<Text> = Set(),
}

fn Layouts.get(edit self, shape_id: Text?, pattern: List<StopIndex>, stops: [Stop]) -> Layout {
  key = (shape_id, pattern)
  if @made.get(key) is some(layout) { return layout }
  layout = @make(shape_id, pattern.map(stop => stops[stop].point))
  @made[key] = layout
  layout
}

fn Layouts.make(edit self, shape_id: Text?, points: [Point]) -> Layout {
  id = shape_id else return Layout.straight(points)
  if @shapes.get(id) is some(course) and Layout.along(course, points) is some(layout) {
    return layout
  }

  @misfits.add(id)
  Layout.straight(points)
}
