// How the tests read the signs. The tests themselves are in rules/, with a file for each subject.
import ./positions { Report }

// A forecast from reports that are all usable.
pub fn forecast_after(schedule: Timetable, reports: [Report], now: Moment) -> Forecast {
  var buses = Fleet()
  expect buses.update(reports, schedule, now) == []
  Forecast(schedule, buses, now)
}

pub fn rows_at(forecast: Forecast, stop: Str, now: Moment, room: Size = 16) -> List<Row> {
  forecast.rows(stop, room, now) else panic("no such stop")
}

// A sign's rows, as in "R1 2 live, R2 25 timetable".
pub fn shown(forecast: Forecast, stop: Str, now: Moment, room: Size = 16) -> Text {
  rows = rows_at(forecast, stop, now, room)
  rows.map(row => "{row.banner.route_name} {row.minutes} {row.basis.name}").join(", ")
}

// What each of these stops shows after the reports. Unless a time is given, the signs ask at that
// of the last report.
pub fn signs(
  schedule: Timetable,
  reports: [Report],
  stops: Str,
  asked_at: Moment? = none,
  room: Size = 16,
) -> List<Text> {
  now = asked_at else reports[reports.size - 1].at
  forecast = forecast_after(schedule, reports, now)
  stops.words().map(stop => shown(forecast, stop, now, room))
}

// The minutes of each stop's live rows.
pub fn live_minutes(forecast: Forecast, stops: Str, now: Moment) -> List<List<Int>> {
  stops.words().map(stop => {
    rows_at(forecast, stop, now).filter(row => row.basis is :live).map(row => Int(row.minutes))
  })
}

pub fn arrivals_of(forecast: Forecast) -> Map<Text, List<Arrival>> { forecast.arrivals }
