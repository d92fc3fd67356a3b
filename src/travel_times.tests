import ./town { at }

const street = Link { from: 1, to: 2, length: 1000 }

// Each bus ends a minute after the one before it, and the last at 08:00.
fn after_buses(minutes: [Int]) -> TravelTimes {
  var times = TravelTimes()
  for index, took in reverse minutes {
    ended = at("08:00:00") - (minutes.size - 1 - index) * 1m
    times.record(Sample { link: street, took: took * 1m, ended })
  }

  times
}

fn estimate_after(minutes: [Int]) -> Duration {
  after_buses(minutes).estimate(street, 4m, at("08:00:00"))
}

test "recent buses outvote the timetable, and one odd bus doesn't" {
  expect estimate_after([]) == 4m
  expect estimate_after([8]) == 6m
  expect estimate_after([8, 8]) == 8m
  expect estimate_after([40, 5]) == 5m
  expect estimate_after([2, 2, 2]) == 2m
}

test "only the last five buses count, for half an hour" {
  expect estimate_after([9, 9, 9, 9, 9, 9, 9, 2, 2, 2, 2]) == 2m
  expect after_buses([8]).estimate(street, 4m, at("08:30:00")) == 6m
  expect after_buses([8]).estimate(street, 4m, at("08:30:01")) == 4m
}

test "a time says nothing about the other direction, or a much longer way round" {
  times = after_buses([10, 10])
  now = at("08:00:00")
  expect times.estimate(Link { ..street, from: 2, to: 1 }, 4m, now) == 4m
  expect times.estimate(Link { ..street, length: 1300 }, 4m, now) == 4m
  expect times.estimate(Link { ..street, length: 900 }, 4m, now) == 9m
}
