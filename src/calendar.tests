import tzdata

fn january(day: Int) -> Date { Date.of(2027, 1, day) else panic("not a date") }

test "a service runs on its weekdays between its dates, apart from its exceptions" {
  weekdays = [true, true, true, true, true, false, false]
  service = Service {
    week: Week { weekdays, first: january(5), last: january(12) },
    exceptions: Map.of_pairs([(january(6), false), (january(17), true)]),
  }

  dates = january(1).through(january(31)).filter(date => service.runs_on(date))
  expect dates == [5, 7, 8, 11, 12, 17].map(january)
}

test "a service's last date is found, even if its dates span every year" {
  (first, last) = (Date { year: 0, month: 1, day: 1 }, Date { year: 9999, month: 12, day: 31 })
  runs = each(false, true)
  service = Service { week: Week { weekdays: [runs; 7], first, last } }
  expect service.last_date() == if runs { last } else { none }
}

test "service days follow the city's clocks, even when those change" {
  tijuana = tzdata.load("America/Tijuana") else panic("no zone")
  saturday_night = time.parse("2027-03-13T23:30:00-08:00") else panic("not a time")
  starts =
    service_days_around(saturday_night, tijuana).map(day => tijuana.format("%d %R", day.start))
  expect starts == ["11 00:00", "12 00:00", "13 00:00", "13 23:00"]
}
