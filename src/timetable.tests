import ./calendar
import ./town { TestTrip, at }

test "the run before another is in its block, and runs on its day" {
  schedule = town.schedule([
    TestTrip { id: "first", block: "b", days: :both, stops: "e0 e1" },
    TestTrip { id: "extra", block: "b", days: :saturday, start: 8h + 10m, stops: "w1 w0" },
    TestTrip { id: "other", days: :both, start: 8h + 15m, stops: "e0 e1" },
    TestTrip { id: "last", block: "b", days: :both, start: 8h + 20m, stops: "e0 e1" },
  ])
  (trip_id, day, before) = each(
    ("last", 0, some("first")),
    ("last", 1, some("extra")),
    ("first", 1, none),
    ("other", 0, none),
  )
  now = at("08:00:00") + day * 24h
  days = calendar.service_days_around(now, schedule.zone)
  run = schedule.run_near(trip_id, none, now, days) else panic("no such run")
  expect schedule.run_before(run, days)?.id()
    == before.map(id => RunId { trip_id: id, day_start: run.day_start })
}
