// The days on which trips run, and when those days begin.
import time { Date }
import zone { LocalTime, Zone }

// A trip's times count from the start of its service day, and may run on into the next day.
pub const max_trip_time = 48h

const noon = time.TimeOfDay { hour: 12, minute: 0, second: 0, ms: 0 }

// Reads a time by the timetable's clock, such as 08:10:00 or 24:25:00.
pub fn parse_time(text: Str) -> Duration? {
  [some(hours), some(minutes), some(seconds)] =
    text.split(':').map(digits => digits.parse_digits(10)) else return none
  total = hours * 1h + minutes * 1m + seconds * 1s
  if minutes < 60 and seconds < 60 and total <= max_trip_time { total } else { none }
}

// The days of the week on which a service runs, from one date to another. `weekdays` begins with
// Monday.
pub data Week { weekdays: [Bool; 7], first: Date, last: Date }

// `exceptions` says whether the service runs on a date, whatever its week says.
pub data Service { week: Week? = none, exceptions: Map<Date, Bool> = Map() }

pub fn Service.runs_on(self, date: Date) -> Bool {
  if @exceptions.get(date) is some(runs) { return runs }
  week = @week else return false
  week.first <= date <= week.last and week.weekdays[date.weekday() - 1]
}

// The last date on which the service runs, if it ever does.
pub fn Service.last_date(self) -> Date? {
  var dates = @exceptions.filter_map((date, runs) => if runs { date } else { none })
  if @week is some(week) and week.weekdays.has(true) {
    var date = week.last
    while date > week.first and not @runs_on(date) {
      date = Date.from_day_number(date.day_number() - 1)
    }

    if @runs_on(date) { dates.push(date) }
  }

  dates.max()
}

pub data ServiceDay { date: Date, start: Moment }

// GTFS counts from 12 hours before noon, which isn't midnight on a day when the clocks change.
fn ServiceDay.new(date: Date, city: Zone) -> ServiceDay {
  midday = match city.to_moment(LocalTime { date, time: noon }) {
    :unique(moment) | :ambiguous(moment, _) | :skipped(_, moment) => moment
  }

  ServiceDay { date, start: midday - 12h }
}

// Returns, in order, each day that may have a trip within a few hours of `now`.
pub fn service_days_around(now: Moment, city: Zone) -> List<ServiceDay> {
  today = city.to_local(now).date
  [-2, -1, 0, 1].filter_map(days => today.plus_days(days)).map(date => ServiceDay(date, city))
}
