const now = Moment.from_seconds(1_800_000_000)

fn arrival(route: Str, wait: Duration, age: Duration? = none) -> Arrival {
  Arrival {
    banner: Frozen.of(Banner { route_id: route, route_name: route, destination: "Centro" }),
    at: now + wait,
    seen_at: age.map(ago => now - ago),
  }
}

fn shown(arrivals: [Arrival], room: Size = 9, intervals: [Interval] = []) -> List<Text> {
  rows_for(arrivals, intervals, room, now)
    .map(row => "{row.banner.route_name} {row.minutes} {row.basis.name}")
}

test "a rare route gets its row before a frequent one gets a second" {
  arrivals = [arrival("A", 9m), arrival("B", 40m), arrival("A", 2m), arrival("A", 5m)]
  expect shown(arrivals, room: 1) == ["A 2 timetable"]
  expect shown(arrivals, room: 3) == ["A 2 timetable", "B 40 timetable", "A 5 timetable"]
}

test "a position is live for 90 seconds, and not if it's from the future" {
  expect shown([arrival("A", 3m, age: each(-10s, 0s, 90s))]) == ["A 3 live"]
  expect shown([arrival("A", 3m, age: each(-1h, -10001ms, 90001ms))]) == ["A 3 stale"]
}

test "minutes are rounded down, and end at the horizon" {
  expect shown([arrival("A", 119s), arrival("B", 90m), arrival("C", 90m + 1s)])
    == ["A 1 timetable", "B 90 timetable"]
}

test "an overdue bus stays on the sign only while it's live" {
  expect shown([arrival("A", -1s), arrival("B", -1s, age: 5m), arrival("C", -70s, age: 80s)])
    == ["C 0 live"]
}

type RouteName = a | b | c

test "rows are dealt to the routes in rounds" (buses: List<(RouteName, Minutes)>, room: u8) {
  var dealt = List<(Int, Int, Int, Text)>()
  for place, (route, minutes) in buses {
    round = buses[..place].count(((other, wait)) => other == route and wait <= minutes)
      + buses[place..].count(((other, wait)) => other == route and wait < minutes)
    dealt.push((round, minutes, place, "{route.name} {minutes} timetable"))
  }

  arrivals = buses.map(((route, minutes)) => arrival(route.name, minutes * 1m))
  expect shown(arrivals, room) == dealt.sorted().first_items(room).map(row => row.3)
}

fn interval(route: Str, headway: Duration, destination: Str = "Centro") -> Interval {
  banner = Frozen.of(Banner { route_id: route, route_name: route, destination })
  Interval { banner, headway, start: now, end: now + 1s }
}

test "a headway is rounded up, and isn't shown if it's over 90 minutes" {
  intervals = [interval("A", 1s), interval("B", 61s), interval("C", 90m), interval("D", 90m + 1s)]
  expect shown([], intervals: intervals) == ["A 1 every", "B 2 every", "C 90 every"]
}

type FewMinutes = Int where 1 <= it <= 6
type Destination = centro | norte | sur

test "a route's intervals are dealt after its buses, the shortest for each destination" (
  buses: List<(RouteName, FewMinutes)>,
  periods: List<(RouteName, Destination, FewMinutes)>,
  room: u8,
) {
  var dealt = List<(Int, Int, Bool, Int, Text)>()
  for route in RouteName.all {
    var hand = List<(Bool, Int, Int)>()
    for place, (other, minutes) in buses {
      if other == route { hand.push((false, minutes, place)) }
    }

    for destination in Destination.all {
      var choices = List<(Bool, Int, Int)>()
      for place, (other, to, minutes) in periods {
        if other == route and to == destination { choices.push((true, minutes, place)) }
      }

      if choices.min() is some(shortest) { hand.push(shortest) }
    }

    for round, (is_interval, minutes, place) in hand.sorted() {
      basis = if is_interval { "every" } else { "timetable" }
      dealt.push((round, minutes, is_interval, place, "{route.name} {minutes} {basis}"))
    }
  }

  arrivals = buses.map(((route, minutes)) => arrival(route.name, minutes * 1m))
  intervals = periods.map(((route, to, minutes)) => interval(route.name, minutes * 1m, to.name))
  expect shown(arrivals, room, intervals) == dealt.sorted().first_items(room).map(row => row.4)
}
