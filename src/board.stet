// Chooses what one sign shows, out of the buses that are coming to its stop.

// A position that's older than this is stale.
pub const freshness = 90s

// A bus's clock may be this far ahead of the server's.
pub const clock_tolerance = 10s

// Signs show nothing that's further off than this.
pub const horizon = 90m

// What a bus shows on its front. Two routes may have the same name, but not the same id.
pub data Banner { route_id: Text, route_name: Text, destination: Text }

fn Banner.goes_like(self, other: Banner) -> Bool {
  @route_id == other.route_id and @destination == other.destination
}

// `seen_at` is the time of the position that the estimate rests on, if there is one.
pub data Arrival { banner: Frozen<Banner>, at: Moment, seen_at: Moment? }

// A bus is planned at every `headway`, from `start` up to but not including `end`.
pub data Interval { banner: Frozen<Banner>, headway: Duration, start: Moment, end: Moment }
  where headway > 0s

// With `every`, a row's minutes are the time between buses. Any other row counts down to one bus.
pub type Basis = live | stale | timetable | every

pub type Minutes = Int where 0 <= it <= 90
pub data Row { banner: Frozen<Banner>, minutes: Minutes, basis: Basis }

pub fn is_fresh(seen_at: Moment, now: Moment) -> Bool {
  -clock_tolerance <= now - seen_at <= freshness
}

// The label is chosen as the sign asks, so it stays honest however old the forecast is.
fn Arrival.basis(self, now: Moment) -> Basis {
  seen_at = @seen_at else return :timetable
  if is_fresh(seen_at, now) { :live } else { :stale }
}

// Minutes are rounded down, since a rider would rather wait for the bus than miss it.
pub fn Arrival.row(self, now: Moment) -> Row? {
  claim if 0s <= @at - now <= 90m { result is not none }
  claim if result is some(row) {
    row.banner == @banner and row.minutes == max(@at - now, 0s) / 1m
  }

  claim if result is some(row) {
    (row.basis is :live) == (@seen_at is some(seen_at) and -10s <= now - seen_at <= 90s)
      and (row.basis is :timetable) == (@seen_at is none)
      and row.basis is not :every
  }

  basis = @basis(now)
  wait = @at - now

  // An overdue bus has probably gone by, unless a fresh position says that it hasn't.
  if wait > horizon or (wait < 0s and basis is not :live) { return none }
  Row { banner: @banner, minutes: max(wait, 0s) / 1m, basis }
}

// Minutes are rounded up, so as to promise no more buses than are planned.
pub fn Interval.row(self, now: Moment) -> Row? {
  claim (result is not none) == (@start <= now < @end and @headway <= 90m)
  claim if result is some(row) {
    row.banner == @banner
      and row.basis is :every
      and row.minutes * 1m - 1m < @headway <= row.minutes * 1m
  }

  if now < @start or now >= @end or @headway > horizon { return none }
  Row { banner: @banner, minutes: @headway.round_up(1m) / 1m, basis: :every }
}

// The shortest interval that's in force for each route and destination, shortest first.
fn interval_rows(intervals: [Interval], now: Moment) -> List<Row> {
  claim every row in result {
    any interval in intervals { interval.row(now) == row }
  }

  var rows = List<Row>()
  for row in intervals.filter_map(interval => interval.row(now)).sorted_by(row => row.minutes) {
    if not rows.any(shorter => shorter.banner.goes_like(row.banner.value)) { rows.push(row) }
  }

  rows
}

pub spec fn shows_route(rows: [Row], route_id: Str) -> Bool {
  any row in rows { row.banner.route_id == route_id }
}

// By the time that a route is shown again, every route that's coming has been shown.
pub spec fn is_fair(rows: [Row], coming: [Row]) -> Bool {
  every i in 0..rows.size {
    if shows_route(rows[..i], rows[i].banner.route_id) {
      every row in coming { shows_route(rows[..i], row.banner.route_id) }
    }
  }
}

spec fn is_bus_of(row: Row, route_id: Str) -> Bool {
  row.basis is not :every and row.banner.route_id == route_id
}

// By the time that an interval is shown, every bus of its route has been, and none is shown later.
spec fn buses_come_first(rows: [Row], coming: [Row]) -> Bool {
  every i, interval in rows {
    if interval.basis is :every {
      route_id = interval.banner.route_id
      (every row in coming {
        if is_bus_of(row, route_id) { rows.has(row) }
      }) and every later in i..rows.size { not is_bus_of(rows[later], route_id) }
    }
  }
}

// Returns each route's first row, then each route's second, and so on. Each round is in the order
// of `coming`, and so are a route's rows, except that its intervals follow its buses.
fn share_rows(coming: [Row], room: Size) -> List<Row> {
  claim result.size == min(room, coming.size)
  claim every row in result { coming.has(row) }
  claim is_fair(result, coming)
  claim buses_come_first(result, coming)

  var rows = List<Row>(), waiting = copy coming
  while rows.size < room {
    invariant every row in coming { waiting.has(row) or shows_route(rows, row.banner.route_id) }
    invariant is_fair(rows, coming)
    invariant every row in coming { waiting.has(row) or rows.has(row) }
    invariant every shown in rows {
      every row in waiting {
        not (shown.basis is :every and is_bus_of(row, shown.banner.route_id))
      }
    }

    invariant buses_come_first(rows, coming)

    round = waiting.map(row => times_shown(rows, row.banner.route_id)).min() else break
    next = waiting.find_where(
      row => times_shown(rows, row.banner.route_id) == round and not waits_for_bus(row, waiting)
    ) else panic("the bus that an interval waits for is in the same round")
    rows.push(waiting.remove(next))
  }

  rows
}

fn waits_for_bus(row: Row, waiting: [Row]) -> Bool {
  row.basis is :every
    and waiting.any(bus => bus.basis is not :every and bus.banner.route_id == row.banner.route_id)
}

fn times_shown(rows: [Row], route_id: Str) -> Size {
  claim (result > 0) == shows_route(rows, route_id)

  rows.count(row => row.banner.route_id == route_id)
}

pub fn rows_for(arrivals: [Arrival], intervals: [Interval], room: Size, now: Moment) -> List<Row> {
  spec due = arrivals.filter_map(arrival => arrival.row(now)) + interval_rows(intervals, now)
  claim result.size == min(room, due.size)
  claim is_fair(result, due)
  claim buses_come_first(result, due)
  claim every row in result {
    if row.basis is :every {
      any interval in intervals { interval.row(now) == row }
    } else {
      any arrival in arrivals { arrival.row(now) == row }
    }
  }

  // The sort is stable, so an interval follows a bus that has the same minutes.
  buses = arrivals.filter_map(arrival => arrival.row(now))
  coming = (buses + interval_rows(intervals, now)).sorted_by(row => row.minutes)
  share_rows(coming, room)
}

// Rounding to minutes never makes the later of two arrivals look the sooner.
pub proof fn minutes_keep_order(sooner: Arrival, later: Arrival, now: Moment) {
  require sooner.at <= later.at

  claim if sooner.row(now) is some(first) and later.row(now) is some(second) {
    first.minutes <= second.minutes
  }
}
