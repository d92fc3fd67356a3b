// Reads the position file, in which one bad row mustn't cost the other buses their places.
import csv
import ./calendar
import ./geometry { Latitude, Longitude, Point }

// A bus with no `trip_id` is out of service, and one with no `point` has no GPS fix.
// A `start_time` that isn't a time counts as none, since an ordinary trip ignores that cell.
// `leave_at` is when the bus has been ordered to leave its next stop.
pub data Report {
  bus: Text,
  at: Moment,
  trip_id: Text?,
  point: Point?,
  turn_back_stop_id: Text?,
  start_time: Duration? = none,
  leave_at: Moment? = none,
}

// `problems` describes each row that was left out.
pub data Positions { reports: List<Report> = [], problems: List<Text> = [] }

data PositionRow is csv.Csv {
  bus: Text,
  time: Moment,
  trip_id: Text?,
  latitude: Latitude?,
  longitude: Longitude?,
  turn_back_stop_id: Text?,
  start_time: Text?,
  leave_at: Moment?,
} where not bus.is_empty()

fn PositionRow.report(self) -> Report {
  point: Point? = match (@latitude, @longitude) {
    (some(latitude), some(longitude)) => Point { latitude, longitude }
    else => none
  }

  start_time = if @start_time is some(text) { calendar.parse_time(text) } else { none }
  Report {
    bus: @bus,
    at: @time,
    trip_id: @trip_id,
    point,
    turn_back_stop_id: @turn_back_stop_id,
    start_time,
    leave_at: @leave_at,
  }
}

pub fn parse(contents: [u8]) -> Positions {
  options = csv.RecordOptions {
    allow_missing: ["turn_back_stop_id", "start_time", "leave_at"],
    trim_cells: true,
  }

  var positions = Positions {}, reader = csv.named_line_reader(','), rest = contents
  while rest.find('\n') is some(line_end) {
    outcome = reader.add_line(rest[..line_end + 1])
    rest = rest[line_end + 1..]

    // Ending the row here keeps an unclosed quote from swallowing the lines after it.
    match if reader.is_mid_row() { reader.end() } else { outcome } {
      :row => positions.reports.push(reader.decode<PositionRow>(options).report()) catch e {
        positions.problems.push("{e}")
      }
      :invalid(reason) => positions.problems.push("line {reader.line}: {reason.message()}")
      :need_input => {}
    }
  }

  // The writer may be partway through this line, and a number that's cut short still parses.
  if not rest.is_empty() { positions.problems.push("the last line isn't finished") }
  positions
}
