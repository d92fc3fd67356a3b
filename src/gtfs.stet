// Reads a timetable from the files of a GTFS feed. One that has a bad row or a trip that makes no
// sense is refused. Some other contradictions are let through, which README.md lists as limits.

part gtfs_calls, gtfs_patterns, gtfs_shapes, gtfs_trips

import csv
import io
import time { Date }
import tzdata
import zone { Zone }
import ./board { Banner }
import ./calendar { Service, Week }
import ./geometry { Course, Latitude, Longitude, Meters, Point, Search }
import ./pattern { Pattern, Period }
import ./timetable { Block, Call, Stop, StopIndex, Timetable, Trip }

const file_names: List<Text> = [
  "agency.txt", "calendar.txt", "calendar_dates.txt", "frequencies.txt", "routes.txt", "shapes.txt",
  "stop_times.txt", "stops.txt", "trips.txt",
]

// The text of each file that the feed has, by its name.
pub type Feed = Map<Text, Text>

pub data InvalidFeed { file: Text, problem: Text }

pub InvalidFeed is Shown {
  fn text(self) -> Text { "{@file}: {@problem}" }
}

// What's wrong with one row. `each_row` adds where it is.
data InvalidRow { problem: Text }

pub fn read_feed(folder: Path) -> Feed {
  var feed = Feed()
  for name in file_names {
    feed[name] = io.read_text("{folder}/{name}") catch io.Error { reason: :missing, .. } {
      continue
    }
  }

  feed
}

pub fn parse(feed: Feed) -> Timetable fails InvalidFeed {
  stops = parse_stops(feed).values()
  var layouts = Layouts { shapes: parse_shapes(feed) }
  var drafts = parse_drafts(feed)
  add_stop_times(edit drafts, feed, stops)
  trips = trips_of(drafts, stops, edit layouts)
  patterns = parse_patterns(feed, trips)
  blocks = blocks_of(drafts, trips, patterns)
  var block_indexes = Map<Text, Size>()
  for index, block in blocks {
    for trip in block { block_indexes[trip.id] = index }
  }

  Timetable {
    zone: parse_zone(feed),
    stops,
    trips,
    patterns,
    blocks,
    block_indexes,
    last_date: last_date_of(drafts),
    unusable_shapes: layouts.misfits.keys(),
  }
}

// `optional` lists the columns that the file may lack.
fn each_row<Row: csv.Csv + Owned>(
  feed: Feed,
  file: Str,
  optional: [Str],
  visit: fn(Row) fails InvalidRow,
) fails InvalidFeed {
  text = feed.get(file) else fail InvalidFeed { file, problem: "the file is missing" }
  options = csv.RecordOptions { allow_missing: optional, trim_cells: true }
  {
    var reader = csv.named_reader(text, ',')
    while reader.next() {
      visit(reader.decode<Row>(options)) catch InvalidRow(row) {
        fail InvalidFeed { file, problem: "line {reader.line}: {row.problem}" }
      }
    }
  } catch e {
    match e {
      InvalidFeed(invalid) => fail invalid
      else => fail InvalidFeed { file, problem: "{e}" }
    }
  }
}

fn add_new<T>(edit known: Map<Text, T>, id: Str, take value: T) fails InvalidRow {
  if known.has(id) { fail InvalidRow { problem: "{id} is listed twice" } }
  known[id] = value
}

data AgencyRow is csv.Csv { agency_timezone: Text }

// GTFS requires all of a feed's agencies to be in the same zone.
fn parse_zone(feed: Feed) -> Zone {
  var found: Zone? = none
  each_row<AgencyRow>(feed, "agency.txt", [], row => {
    found = tzdata.load(row.agency_timezone)
      else fail InvalidRow { problem: "{row.agency_timezone} isn't a time zone" }
  })

  found else fail InvalidFeed { file: "agency.txt", problem: "there's no agency" }
}

type Flag = Int where 0 <= it <= 1

data CalendarRow is csv.Csv {
  service_id: Text,
  monday: Flag,
  tuesday: Flag,
  wednesday: Flag,
  thursday: Flag,
  friday: Flag,
  saturday: Flag,
  sunday: Flag,
  start_date: Text,
  end_date: Text,
}

// 1 adds the date to the service, and 2 removes it.
type ExceptionType = Int where 1 <= it <= 2
data CalendarDateRow is csv.Csv { service_id: Text, date: Text, exception_type: ExceptionType }

fn parse_date(text: Str) -> Date fails InvalidRow {
  if text.size == 8 and text.parse_digits(10) is some(digits) {
    if Date.of(digits / 10_000, digits / 100 % 100, digits % 100) is some(date) { return date }
  }

  fail InvalidRow { problem: "{text} isn't a date" }
}

// A feed may have either of the two files, or both.
fn parse_services(feed: Feed) -> Map<Text, Service> {
  var services = Map<Text, Service>()
  if feed.has("calendar.txt") {
    each_row<CalendarRow>(feed, "calendar.txt", [], row => {
      weekdays = [
        row.monday == 1,
        row.tuesday == 1,
        row.wednesday == 1,
        row.thursday == 1,
        row.friday == 1,
        row.saturday == 1,
        row.sunday == 1,
      ]
      week = Week { weekdays, first: parse_date(row.start_date), last: parse_date(row.end_date) }
      add_new(edit services, row.service_id, Service { week })
    })
  }

  if feed.has("calendar_dates.txt") {
    each_row<CalendarDateRow>(feed, "calendar_dates.txt", [], row => {
      edit service = services.get_or_insert(row.service_id, Service {})
      service.exceptions[parse_date(row.date)] = row.exception_type == 1
    })
  }

  services
}

data StopRow is csv.Csv {
  stop_id: Text,
  stop_code: Text?,
  stop_name: Text,
  stop_lat: Latitude?,
  stop_lon: Longitude?,
  location_type: Int?,
}

// A stop without a code goes by its id, unless that's another stop's code. A request can only carry
// a number that's one word.
fn StopRow.number(self, codes: Set<Text>) -> Text? {
  if @stop_code is none and codes.has(@stop_id) { return none }
  number = @stop_code else @stop_id
  if number.words().count() == 1 { number } else { none }
}

fn each_stop(feed: Feed, visit: fn(StopRow) fails InvalidRow) fails InvalidFeed {
  each_row<StopRow>(feed, "stops.txt", ["stop_code", "location_type"], row => {
    // The other types are stations, entrances and the like, where no bus calls.
    if (row.location_type else 0) == 0 { visit(row) }
  })
}

fn parse_stops(feed: Feed) -> Map<Text, Stop> {
  var codes = Set<Text>()
  each_stop(feed, row => {
    if row.stop_code is some(code) { codes.add(code) }
  })

  var stops = Map<Text, Stop>()
  each_stop(feed, row => {
    (some(latitude), some(longitude)) = (row.stop_lat, row.stop_lon)
      else fail InvalidRow { problem: "the stop has no position" }
    stop = Stop {
      id: row.stop_id,
      number: row.number(codes),
      name: row.stop_name,
      point: Point { latitude, longitude },
    }

    add_new(edit stops, row.stop_id, stop)
  })

  stops
}
