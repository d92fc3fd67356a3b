// Works out when the periods of interval trips are in force at each stop. No position affects that.
import ./board { Interval }
import ./calendar { ServiceDay }
import ./pattern { Period }
import ./timetable { Stop, Timetable, Trip }

// The intervals at each stop number, including all that are in force from now until the horizon.
pub fn by_number(schedule: Timetable, now: Moment) -> Map<Text, List<Interval>> {
  var found = Map<Text, List<Interval>>()
  for day in calendar.service_days_around(now, schedule.zone) {
    for _, planned in schedule.patterns {
      trip = planned.trip.value
      if planned.is_exact or not trip.service.runs_on(day.date) { continue }
      for period in planned.periods {
        if is_current(trip, period, day, now) {
          file(edit found, trip, period, day, schedule.stops)
        }
      }
    }
  }

  found
}

fn is_current(trip: Trip, period: Period, day: ServiceDay, now: Moment) -> Bool {
  day.start + period.start <= now + board.horizon and now < day.start + period.end + trip.duration()
}

// Adds an interval for each call where riders can board.
fn file(
  edit found: Map<Text, List<Interval>>,
  trip: Trip,
  period: Period,
  day: ServiceDay,
  stops: [Stop],
) {
  for call in 0..trip.calls.size - 1 {
    visit = trip.calls[call]
    if visit.takes_riders and stops[visit.stop].number is some(number) {
      found.get_or_insert(number, []).push(Interval {
        banner: trip.banner,
        headway: period.headway,
        start: day.start + period.start + trip.time_from_start(call),
        end: day.start + period.end + trip.time_from_start(call),
      })
    }
  }
}
