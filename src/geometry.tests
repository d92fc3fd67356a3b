import ./town { point }

test "a distance agrees with the great circle's" {
  zocalo = Point { latitude: 19.4326, longitude: -99.1332 }
  angel = Point { latitude: 19.4270, longitude: -99.1677 }
  expect distance(zocalo, angel) == 3671
}

test "a point is placed at the nearest spot on the course, if that's within 100 m" {
  course = Course([point(0), point(1000), point(1000), point(1000, 500)])
  anywhere = Search { expected: 0 }
  expect course.corner_places() == [0, 1000, 1000, 1500]
  expect course.locate(point(300, 99), anywhere) == 300
  expect course.locate(point(990, 400), anywhere) == 1400
  expect course.locate(point(-50), anywhere) == 0
  expect course.locate(point(300, 101), anywhere) is none
}

test "a course reaches 100 m to every side, whichever way it runs" {
  side = each(-1, 1)
  (east, north) = each((1, 0), (0, 1))
  course = Course([point(-500 * north, -500 * east), point(500 * north, 500 * east)])
  (meters, place) = each((99, some(500)), (101, none))
  beside = point(side * meters * east, side * meters * north)
  expect course.locate(beside, Search { expected: 0 }) == place
}

test "on a street that's driven twice, the pass nearer the expected place is chosen" {
  course = Course([point(0), point(1000), point(0)])
  expect course.locate(point(300), Search { expected: 500 }) == 300
  expect course.locate(point(300), Search { expected: 1500 }) == 1700
}

test "only the part that's searched counts" {
  course = Course([point(0), point(1000)])
  expect course.locate(point(380), Search { from: 400, expected: 400 }) == 400
  expect course.locate(point(200), Search { from: 400, expected: 400 }) is none
  expect course.locate(point(900), Search { to: 500, expected: 400 }) is none
}

test "any points on earth can be searched" (points: List<Point>, bus: Point) {
  course = Course(points)
  if course.locate(bus, Search { expected: 0 }) is some(along) {
    expect course.corner_places().last() is some(end) and along <= end
  }
}
