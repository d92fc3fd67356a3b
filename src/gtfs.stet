// Reads a timetable from the files of a GTFS feed. A feed that contradicts itself is refused.
import csv
import io
import ./geometry { Latitude, Longitude, Point }
import ./timetable { Stop, StopIndex, Timetable }

const file_names: List<Text> = ["stops.txt"]

// The text of each file that the feed has, by its name.
pub type Feed = Map<Text, Text>

pub data InvalidFeed { file: Text, problem: Text }

pub InvalidFeed is Shown {
  fn text(self) -> Text { "{@file}: {@problem}" }
}

// What's wrong with one row. `each_row` adds where it is.
data InvalidRow { problem: Text }

pub fn read_feed(folder: Path) -> Feed {
  var feed = Feed()
  for name in file_names {
    feed[name] = io.read_text("{folder}/{name}") catch io.Error { reason: :missing, .. } {
      continue
    }
  }

  feed
}

pub fn parse(feed: Feed) -> Timetable fails InvalidFeed {
  Timetable { stops: parse_stops(feed).values() }
}

// `optional` lists the columns that the file may lack.
fn each_row<Row: csv.Csv + Owned>(
  feed: Feed,
  file: Str,
  optional: [Str],
  visit: fn(Row) fails InvalidRow,
) fails InvalidFeed {
  text = feed.get(file) else fail InvalidFeed { file, problem: "the file is missing" }
  options = csv.RecordOptions { allow_missing: optional, trim_cells: true }
  {
    var reader = csv.named_reader(text, ',')
    while reader.next() {
      visit(reader.decode<Row>(options)) catch InvalidRow(row) {
        fail InvalidFeed { file, problem: "line {reader.line}: {row.problem}" }
      }
    }
  } catch e {
    match e {
      InvalidFeed(invalid) => fail invalid
      else => fail InvalidFeed { file, problem: "{e}" }
    }
  }
}

fn add_new<T>(edit known: Map<Text, T>, id: Str, take value: T) fails InvalidRow {
  if known.has(id) { fail InvalidRow { problem: "{id} is listed twice" } }
  known[id] = value
}

data StopRow is csv.Csv {
  stop_id: Text,
  stop_code: Text?,
  stop_name: Text,
  stop_lat: Latitude?,
  stop_lon: Longitude?,
  location_type: Int?,
}

fn parse_stops(feed: Feed) -> Map<Text, Stop> {
  var stops = Map<Text, Stop>()
  each_row<StopRow>(feed, "stops.txt", ["stop_code", "location_type"], row => {
    // The other types are stations, entrances and the like, where no bus calls.
    if (row.location_type else 0) != 0 { return }
    (some(latitude), some(longitude)) = (row.stop_lat, row.stop_lon)
      else fail InvalidRow { problem: "the stop has no position" }
    stop = Stop {
      id: row.stop_id,
      number: row.stop_code else row.stop_id,
      name: row.stop_name,
      point: Point { latitude, longitude },
    }

    add_new(edit stops, row.stop_id, stop)
  })

  stops
}
