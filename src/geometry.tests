import ./town { point }

test "a distance agrees with the great circle's" {
  zocalo = Point { latitude: 19.4326, longitude: -99.1332 }
  angel = Point { latitude: 19.4270, longitude: -99.1677 }
  expect distance(zocalo, angel) == 3671
}

test "a point is placed at the nearest spot on the course, if that's within 100 m" {
  course = Course([point(0), point(1000), point(1000), point(1000, 500)])
  anywhere = Search { expected: 0 }
  expect course.corner_places() == [0, 1000, 1000, 1500]
  expect course.locate(point(300, 99), anywhere) == 300
  expect course.locate(point(990, 400), anywhere) == 1400
  expect course.locate(point(-50), anywhere) == 0
  expect course.locate(point(300, 101), anywhere) is none
}

test "a course reaches 100 m to every side, whichever way it runs" {
  side = each(-1, 1)
  (east, north) = each((1, 0), (0, 1))
  course = Course([point(-500 * north, -500 * east), point(500 * north, 500 * east)])
  (meters, place) = each((99, some(500)), (101, none))
  beside = point(side * meters * east, side * meters * north)
  expect course.locate(beside, Search { expected: 0 }) == place
}

test "on a street that's driven twice, the pass nearer the expected place is chosen" {
  course = Course([point(0), point(1000), point(0)])
  expect course.locate(point(300), Search { expected: 500 }) == 300
  expect course.locate(point(300), Search { expected: 1500 }) == 1700
}

test "only the part that's searched counts" {
  course = Course([point(0), point(1000)])
  expect course.locate(point(380), Search { from: 400, expected: 400 }) == 400
  expect course.locate(point(200), Search { from: 400, expected: 400 }) is none
  expect course.locate(point(900), Search { to: 500, expected: 400 }) is none
}

test "any points on earth can be searched" (points: List<Point>, bus: Point) {
  course = Course(points)
  if course.locate(bus, Search { expected: 0 }) is some(along) {
    expect course.corner_places().last() is some(end) and along <= end
  }
}

type Blocks = Int where -8 <= it <= 8
type Corners = List<(Blocks, Blocks)> where 2 <= it.size <= 6
type Aside = Int where -150 <= it <= 150
type Percent = Int where 0 <= it <= 100

// Meters east and north of e0, for each meter along a course whose corners are on a 70 m grid.
fn walk(corners: Corners) -> List<(F64, F64)> {
  spots = corners.map(((east, north)) => (F64(70 * east), F64(70 * north)))
  var steps: List<(F64, F64)> = [spots[0]]
  for index in 1..spots.size {
    (from, to) = (spots[index - 1], spots[index])
    length = (to.0 - from.0).hypot(to.1 - from.1).round().to_int_clamped(0, 9999)
    for step in 1..=length {
      part = F64(step) / F64(length)
      steps.push((from.0 + part * (to.0 - from.0), from.1 + part * (to.1 - from.1)))
    }
  }

  steps
}

// No claim says that a search ever succeeds. The 2 m of slack are for rounding to whole meters.
test "a search finds the course wherever a walk along it would" (
  corners: Corners,
  shares: (Percent, Percent, Percent, Percent),
  aside: (Aside, Aside),
) {
  (near, from, to, expected) = shares
  steps = walk(corners)
  end = steps.size - 1
  search = Search {
    from: end * from / 200,
    to: end - end * to / 200,
    expected: end * expected / 100,
  }

  beside = steps[end * near / 100]
  east = beside.0.to_int_clamped(-999, 999) + aside.0
  north = beside.1.to_int_clamped(-999, 999) + aside.1
  offsets = steps.map(step => (step.0 - F64(east)).hypot(step.1 - F64(north)))

  course = Course(corners.map(corner => point(70 * corner.0, 70 * corner.1)))
  match course.locate(point(east, north), search) {
    some(along) => expect offsets[min(along, end)] <= 102.0
    none => expect offsets[search.from..search.to + 1].all(offset => offset > 98.0)
  }
}
