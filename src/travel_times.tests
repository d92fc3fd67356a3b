import ./town { TestCall, TestTrip, at }

const street = Link { from: 1, to: 2, way_length: 1000, timed_length: 1000 }

// Each bus ends a minute after the one before it, and the last at 08:00.
fn after_buses(minutes: [Int]) -> TravelTimes {
  var times = TravelTimes()
  for index, took in reverse minutes {
    ended = at("08:00:00") - (minutes.size - 1 - index) * 1m
    times.record(Sample { link: street, took: took * 1m, ended })
  }

  times
}

fn estimate_after(minutes: [Int]) -> Duration {
  after_buses(minutes).estimate(street, 4m, at("08:00:00"))
}

test "recent buses outvote the timetable, and one odd bus doesn't" {
  expect estimate_after([]) == 4m
  expect estimate_after([8]) == 6m
  expect estimate_after([8, 8]) == 8m
  expect estimate_after([40, 5]) == 5m
  expect estimate_after([2, 2, 2]) == 2m
}

test "only the last five buses count, for half an hour" {
  expect estimate_after([9, 9, 9, 9, 9, 9, 9, 2, 2, 2, 2]) == 2m
  expect after_buses([8]).estimate(street, 4m, at("08:30:00")) == 6m
  expect after_buses([8]).estimate(street, 4m, at("08:30:01")) == 4m
}

test "a time says nothing about the other direction, or a much longer way round" {
  times = after_buses([10, 10])
  now = at("08:00:00")
  expect times.estimate(Link { ..street, from: 2, to: 1 }, 4m, now) == 4m
  expect times.estimate(Link { ..street, way_length: 1300, timed_length: 1300 }, 4m, now) == 4m
  expect times.estimate(Link { ..street, way_length: 900, timed_length: 900 }, 4m, now) == 9m
}

type Hundreds = Int where 7 <= it <= 14
type Extra = Int where 0 <= it <= 2

// A way between two stops, either of which may be an end of its trip.
data Way { hundreds: Hundreds, extra: Extra, is_first: Bool, is_last: Bool }

fn Way.meters(self) -> Int { 100 * @hundreds + 20 * @extra }

fn Way.link(self) -> Link {
  var calls: List<TestCall> = [town.call("from", (0, 0), 4), town.call("to", (@meters(), 0), 8)]
  if not @is_last { calls.push(town.call("after", (3000, 0), 12)) }
  if not @is_first { calls.insert(0, town.call("before", (-1000, 0), 0)) }
  trip = town.schedule([TestTrip { id: "out", calls }]).blocks[0][0]
  Link { ..link_to(trip.value, if @is_first { 1 } else { 2 }), from: 1, to: 2 }
}

type Minutes = Int where 0 <= it <= 40
data Passage { way: Way, took: Minutes, ago: Minutes }
type Passages = List<Passage> where it.size <= 30

fn estimate_for(mine: Way, passages: [Passage]) -> Duration {
  now = at("08:00:00")
  var times = TravelTimes()
  for bus in passages {
    times.record(Sample { link: bus.way.link(), took: bus.took * 1m, ended: now - bus.ago * 1m })
  }

  times.estimate(mine.link(), 4m, now)
}

test "a bus whose way differs from mine by over a fifth never changes my time" (
  mine: Way,
  passages: Passages,
) {
  alike = passages.filter(bus => 5 * (bus.way.meters() - mine.meters()).abs() <= mine.meters())
  expect estimate_for(mine, passages) == estimate_for(mine, alike)
}

// Every way here is in the middle of its trip, and the buses aren't heard of in order.
test "the last five buses whose way is alike count, however many others came since" (
  passages: Passages,
) {
  mine = Way { hundreds: 10, extra: 0, is_first: false, is_last: false }
  buses =
    passages.map(bus => Passage { ..bus, way: Way { ..bus.way, is_first: false, is_last: false } })
  alike = buses.filter(bus => 800 <= bus.way.meters() <= 1200 and bus.ago <= 30)
  latest = alike.sorted_by(bus => -bus.ago)
  times = (latest.last_items(5).map(bus => bus.took * 1m * 1000 / bus.way.meters()) + [4m]).sorted()
  expect estimate_for(mine, buses) == (times[(times.size - 1) / 2] + times[times.size / 2]) / 2
}
