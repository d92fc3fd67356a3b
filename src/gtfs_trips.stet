// Builds a feed's trips, from the files that each have a part of them.
part of gtfs

data RouteRow is csv.Csv { route_id: Text, route_short_name: Text?, route_long_name: Text? }

fn parse_route_names(feed: Feed) -> Map<Text, Text> {
  var names = Map<Text, Text>()
  each_row<RouteRow>(feed, "routes.txt", ["route_short_name", "route_long_name"], row => {
    name = row.route_short_name
      else row.route_long_name
      else fail InvalidRow { problem: "the route has no name" }
    add_new(edit names, row.route_id, name)
  })

  names
}

data TripRow is csv.Csv {
  trip_id: Text,
  route_id: Text,
  service_id: Text,
  trip_headsign: Text?,
  block_id: Text?,
  shape_id: Text?,
}

// 1 means that nobody may board. With 2 or 3, riders may by arrangement.
type PickupType = Int where 0 <= it <= 3

data StopTimeRow is csv.Csv {
  trip_id: Text,
  stop_sequence: Size,
  stop_id: Text,
  arrival_time: Text?,
  departure_time: Text?,
  pickup_type: PickupType?,
}

data Draft {
  row: TripRow,
  route_name: Text,
  service: Frozen<Service>,
  stop_times: List<StopTime> = [],
}

fn unknown(kind: Str, id: Str) -> InvalidRow { InvalidRow { problem: "there's no {kind} {id}" } }

fn parse_drafts(feed: Feed) -> Map<Text, Draft> {
  route_names = parse_route_names(feed)
  services = Map.of_pairs(parse_services(feed).map((id, service) => (id, Frozen.of(service))))
  var drafts = Map<Text, Draft>()
  each_row<TripRow>(feed, "trips.txt", ["trip_headsign", "block_id", "shape_id"], row => {
    route_name = route_names.get(row.route_id) else fail unknown("route", row.route_id)
    service = services.get(row.service_id) else fail unknown("service", row.service_id)
    add_new(edit drafts, row.trip_id, Draft { row, route_name, service })
  })

  drafts
}

// A service that no trip uses doesn't count.
fn last_date_of(drafts: Map<Text, Draft>) -> Date? {
  var services = Map<Text, Frozen<Service>>()
  for _, draft in drafts { services[draft.row.service_id] = draft.service }
  services.filter_map((_, service) => service.last_date()).max()
}

fn parse_trip_time(text: Str) -> Duration fails InvalidRow {
  calendar.parse_time(text)
    else fail InvalidRow { problem: "{text} isn't a time from 00:00:00 to 48:00:00" }
}

fn add_stop_times(edit drafts: Map<Text, Draft>, feed: Feed, stops: [Stop]) {
  var stop_indexes = Map<Text, StopIndex>()
  for index, stop in stops { stop_indexes[stop.id] = index }

  each_row<StopTimeRow>(feed, "stop_times.txt", ["pickup_type"], row => {
    edit draft = drafts.get(row.trip_id) else fail unknown("trip", row.trip_id)
    draft.add(StopTime {
      sequence: row.stop_sequence,
      stop: stop_indexes.get(row.stop_id) else fail unknown("stop", row.stop_id),
      arrival: row.arrival_time.map(text => parse_trip_time(text)),
      departure: row.departure_time.map(text => parse_trip_time(text)),
      takes_riders: row.pickup_type != 1,
    })
  })
}

// The stop times are kept in sequence, so that a new one can only repeat the one that it goes
// before.
fn Draft.add(edit self, stop_time: StopTime) fails InvalidRow {
  place = @stop_times.partition_point(earlier => earlier.sequence < stop_time.sequence)
  if @stop_times.get(place)?.sequence == stop_time.sequence {
    fail InvalidRow { problem: "trip {@row.trip_id} has stop_sequence {stop_time.sequence} twice" }
  }

  @stop_times.insert(place, stop_time)
}

fn Draft.invalid(self, problem: Str) -> InvalidFeed {
  InvalidFeed { file: "stop_times.txt", problem: "trip {@row.trip_id} {problem}" }
}

// The rows are judged as they're written, before any are joined.
fn Draft.check(self) {
  if @stop_times.size < 2 { fail @invalid("has fewer than two stops") }
  var latest = 0s
  for index, stop_time in @stop_times {
    is_last = index == @stop_times.size - 1
    given = stop_time.times()
    if given is none and (index == 0 or is_last) { fail @invalid("needs a time at each end") }
    times = given else continue
    due = if is_last { times.arrival } else { times.departure }
    if due < latest { fail @invalid("goes back in time") }
    latest = due
  }
}

fn Draft.trip(self, stops: [Stop], edit layouts: Layouts) -> Trip {
  @check()
  visits = visits_of(@stop_times, has_shape: @row.shape_id is not none)
  layout = layouts.get(@row.shape_id, visits.map(visit => visit.stop), stops)
  calls = calls_of(visits, layout.places)
  destination = @row.trip_headsign else stops[calls[calls.size - 1].stop].name
  banner = Banner { route_id: @row.route_id, route_name: @route_name, destination }

  // allow(slow-guard): the order of the calls is checked once for each trip, as the feed is read.
  Trip {
    id: @row.trip_id,
    banner: Frozen.of(banner),
    service: @service,
    course: layout.course,
    calls,
  }
}

// Returns the trips by their ids.
fn trips_of(
  drafts: Map<Text, Draft>,
  stops: [Stop],
  edit layouts: Layouts,
) -> Map<Text, Frozen<Trip>> {
  var trips = Map<Text, Frozen<Trip>>()
  for id, draft in drafts { trips[id] = Frozen.of(draft.trip(stops, edit layouts)) }
  trips
}

// A trip that has periods is in no block, not even one of its own.
fn blocks_of(
  drafts: Map<Text, Draft>,
  trips: Map<Text, Frozen<Trip>>,
  patterns: Map<Text, Pattern>,
) -> List<Block> {
  var named_blocks = Map<Text, Block>(), lone_trips = List<Block>()
  for id, trip in trips {
    if patterns.has(id) { continue }
    match drafts[id].row.block_id {
      some(block_id) => named_blocks.get_or_insert(block_id, []).push(trip)
      none => lone_trips.push([trip])
    }
  }

  named_blocks.map((_, block) => block.sorted_by(trip => trip.calls[0].time)) + lone_trips
}
