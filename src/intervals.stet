// Works out when the periods of interval trips are in force at each stop. No position affects that.
import ./board { Interval, Row }
import ./calendar { ServiceDay }
import ./pattern { Period }
import ./timetable { Stop, Timetable, Trip }

// The intervals at each stop number, including all that are in force from now until the horizon.
pub fn by_number(schedule: Timetable, now: Moment) -> Map<Text, List<Interval>> {
  claim are_planned(result, schedule, calendar.service_days_around(now, schedule.zone))

  var found = Map<Text, List<Interval>>()
  for day in calendar.service_days_around(now, schedule.zone) {
    for _, pattern in schedule.patterns {
      trip = pattern.trip.value
      if pattern.is_exact or not trip.service.runs_on(day.date) { continue }
      for period in pattern.periods {
        if is_current(trip, period, day, now) {
          file(edit found, trip, period, day, schedule.stops)
        }
      }
    }
  }

  found
}

fn is_current(trip: Trip, period: Period, day: ServiceDay, now: Moment) -> Bool {
  day.start + period.start <= now + board.horizon and now < day.start + period.end + trip.duration()
}

// Adds an interval for each call where riders can board.
fn file(
  edit found: Map<Text, List<Interval>>,
  trip: Trip,
  period: Period,
  day: ServiceDay,
  stops: [Stop],
) {
  claim every number, listed in found {
    every interval in listed {
      ((old found).get(number) is some(before) and before.has(interval))
        or is_for(interval, number, trip, period, day, stops)
    }
  }

  for call in 0..trip.calls.size - 1 {
    visit = trip.calls[call]
    if visit.takes_riders and stops[visit.stop].number is some(number) {
      found.get_or_insert(number, []).push(Interval {
        banner: trip.banner,
        headway: period.headway,
        start: day.start + period.start + trip.time_from_start(call),
        end: day.start + period.end + trip.time_from_start(call),
      })
    }
  }
}

// Whether the interval is this period on this day, shifted to a call at a stop with this number,
// which takes riders and isn't the trip's last.
spec fn is_for(
  interval: Interval,
  number: Str,
  trip: Trip,
  period: Period,
  day: ServiceDay,
  stops: [Stop],
) -> Bool {
  interval.banner == trip.banner
    and interval.headway == period.headway
    and any call, visit in trip.calls {
      shift = visit.time - trip.calls[0].time
      call < trip.calls.size - 1
        and visit.takes_riders
        and stops.get(visit.stop)?.number == number
        and interval.start == day.start + period.start + shift
        and interval.end == day.start + period.end + shift
    }
}

// Whether it's for a period of one of the timetable's interval trips, on a day when that runs.
spec fn is_planned(
  interval: Interval,
  number: Str,
  schedule: Timetable,
  days: [ServiceDay],
) -> Bool {
  any _, pattern in schedule.patterns {
    not pattern.is_exact and any day in days {
      pattern.trip.service.runs_on(day.date) and any period in pattern.periods {
        is_for(interval, number, pattern.trip.value, period, day, schedule.stops)
      }
    }
  }
}

pub spec fn are_planned(
  found: Map<Text, List<Interval>>,
  schedule: Timetable,
  days: [ServiceDay],
) -> Bool {
  every number, listed in found {
    every interval in listed { is_planned(interval, number, schedule, days) }
  }
}

// Whether the row gives the headway of a period that's in force now at a stop with this number.
pub spec fn is_in_force(
  row: Row,
  number: Str,
  schedule: Timetable,
  days: [ServiceDay],
  now: Moment,
) -> Bool {
  any interval: Interval {
    is_planned(interval, number, schedule, days)
      and interval.start <= now < interval.end
      and row.banner == interval.banner
      and row.minutes * 1m - 1m < interval.headway <= row.minutes * 1m
  }
}
