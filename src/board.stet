// Chooses what one sign shows, out of the buses that are coming to its stop.

// A position that's older than this is stale.
pub const freshness = 90s

// A bus's clock may be this far ahead of the server's.
pub const clock_tolerance = 10s

// Signs show nothing that's further off than this.
pub const horizon = 90m

// What a bus shows on its front. Two routes may have the same name, but not the same id.
pub data Banner { route_id: Text, route_name: Text, destination: Text }

// `seen_at` is the time of the position that the estimate rests on, if there is one.
pub data Arrival { banner: Frozen<Banner>, at: Moment, seen_at: Moment? }

pub type Basis = live | stale | timetable

pub type Minutes = Int where 0 <= it <= 90
pub data Row { banner: Frozen<Banner>, minutes: Minutes, basis: Basis }

pub fn is_fresh(seen_at: Moment, now: Moment) -> Bool {
  -clock_tolerance <= now - seen_at <= freshness
}

// The label is chosen as the sign asks, so it stays honest however old the forecast is.
fn Arrival.basis(self, now: Moment) -> Basis {
  seen_at = @seen_at else return :timetable
  if is_fresh(seen_at, now) { :live } else { :stale }
}

// Minutes are rounded down, since a rider would rather wait for the bus than miss it.
pub fn Arrival.row(self, now: Moment) -> Row? {
  claim if 0s <= @at - now <= 90m { result is not none }
  claim if result is some(row) {
    row.banner == @banner and row.minutes == max(@at - now, 0s) / 1m
  }

  claim if result is some(row) {
    (row.basis is :live) == (@seen_at is some(seen_at) and -10s <= now - seen_at <= 90s)
      and (row.basis is :timetable) == (@seen_at is none)
  }

  basis = @basis(now)
  wait = @at - now

  // An overdue bus has probably gone by, unless a fresh position says that it hasn't.
  if wait > horizon or (wait < 0s and basis is not :live) { return none }
  Row { banner: @banner, minutes: max(wait, 0s) / 1m, basis }
}

pub spec fn shows_route(rows: [Row], route_id: Str) -> Bool {
  any row in rows { row.banner.route_id == route_id }
}

// By the time that a route is shown again, every route that's coming has been shown.
pub spec fn is_fair(rows: [Row], coming: [Row]) -> Bool {
  every i in 0..rows.size {
    if shows_route(rows[..i], rows[i].banner.route_id) {
      every row in coming { shows_route(rows[..i], row.banner.route_id) }
    }
  }
}

// Returns each route's first bus, soonest first, then each route's second bus, and so on.
// `coming` is in order of arrival.
fn share_rows(coming: [Row], room: Size) -> List<Row> {
  claim result.size == min(room, coming.size)
  claim every row in result { coming.has(row) }
  claim is_fair(result, coming)

  var rows = List<Row>(), waiting = copy coming
  while rows.size < room {
    invariant rows.size + waiting.size == coming.size and rows.size <= room
    invariant every row in waiting { coming.has(row) }
    invariant every row in coming { waiting.has(row) or shows_route(rows, row.banner.route_id) }
    invariant is_fair(rows, coming)

    next = waiting.find_min_by(row => times_shown(rows, row.banner.route_id)) else break
    rows.push(waiting.remove(next))
  }

  rows
}

fn times_shown(rows: [Row], route_id: Str) -> Size {
  claim (result > 0) == shows_route(rows, route_id)

  rows.count(row => row.banner.route_id == route_id)
}

pub fn rows_for(arrivals: [Arrival], room: Size, now: Moment) -> List<Row> {
  spec due = arrivals.filter_map(arrival => arrival.row(now))
  claim result.size == min(room, due.size)
  claim is_fair(result, due)
  claim every row in result {
    any arrival in arrivals { arrival.row(now) == row }
  }

  coming = arrivals.filter_map(arrival => arrival.row(now)).sorted_by(row => row.minutes)
  share_rows(coming, room)
}

// Rounding to minutes never makes the later of two arrivals look the sooner.
pub proof fn minutes_keep_order(sooner: Arrival, later: Arrival, now: Moment) {
  require sooner.at <= later.at

  claim if sooner.row(now) is some(first) and later.row(now) is some(second) {
    first.minutes <= second.minutes
  }
}
