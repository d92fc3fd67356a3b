import ./town { at, report }

fn run(trip_id: Str) -> Run {
  Run { trip: town.schedule().trips.get(trip_id) else panic("no trip"), day_start: at("00:00:00") }
}

fn Fleet.read(edit self, clock: Str, reports: [Report]) -> List<Text> {
  @update(reports, town.schedule(), at(clock))
}

fn Fleet.has_signed_on(self, run: Run) -> Bool { @latest_journey(run) is not none }

fn Fleet.places_on(self, trip_id: Str) -> List<Int> {
  @journeys_on(run(trip_id)).filter_map(journey => journey.fix?.place)
}

test "a bus's rows count in order of time, however they're listed and however often they're read" {
  var fleet = Fleet()
  reports = [report("12", "08:26:00", "back", 3500), report("12", "08:10:00", "out", 2500)]
  for _ in 0..2 {
    expect fleet.read("08:26:00", reports).is_empty()
    expect fleet.places_on("back") == [500] and fleet.places_on("out").is_empty()
  }

  expect fleet.has_signed_on(run("out")) and not fleet.has_signed_on(run("again"))
}

test "two buses on one trip are followed separately" {
  var fleet = Fleet()
  _ = fleet.read("08:10:00", [
    report("12", "08:10:00", "out", 2500),
    report("13", "08:09:00", "out", 9),
  ])
  expect fleet.places_on("out") == [9, 2500]
}

test "a bus that signs off and on again keeps its progress" {
  var fleet = Fleet()
  _ = fleet.read("08:10:00", [report("12", "08:10:00", "out", 2500)])
  _ = fleet.read("08:11:00", [report("12", "08:11:00", none, 2500)])
  expect fleet.places_on("out").is_empty()
  _ = fleet.read("08:12:00", [report("12", "08:12:00", "out", 500)])
  expect fleet.places_on("out") == [2500]
}

test "a report from the future is refused, even once its time has come" {
  var fleet = Fleet()
  early = [report("12", "08:10:00", "out", 500)]
  expect fleet.read("08:00:00", early) == ["bus 12: its time is in the future"]
  expect fleet.read("08:10:00", early).size == 1 and fleet.places_on("out").is_empty()
  expect fleet.read("08:10:05", [report("12", "08:10:15", "out", 600)]).is_empty()
  expect fleet.places_on("out") == [600]
}

test "a bus can be on a trip from an hour before it starts until three hours after it ends" {
  (clock, is_on) =
    each(("06:59:59", false), ("07:00:00", true), ("11:16:00", true), ("11:16:01", false))
  var fleet = Fleet()
  problems = fleet.read(clock, [report("12", clock, "out", 0)])
  expect fleet.has_signed_on(run("out")) == is_on
  expect problems == if is_on { [] } else { ["bus 12: no trip out runs at that time"] }
}

test "nothing is kept for more than a day" {
  var fleet = Fleet()
  reports = [report("12", "08:10:00", "out", 2500)]
  _ = fleet.read("08:10:00", reports)
  _ = fleet.update(reports, town.schedule(), at("08:10:01") + 24h)
  expect fleet.buses.is_empty() and fleet.journeys.is_empty() and fleet.unbegun.is_empty()
}

test "a bus without GPS doesn't keep the trips of days gone by" {
  schedule = town.schedule(town.trips.map(trip => town.TestTrip { ..trip, days: :both }))
  var fleet = Fleet()
  for (day, trip_id) in [(0, "out"), (0, "back"), (1, "out"), (1, "back")] {
    now = at("08:00:00") + day * 24h
    row = Report { bus: "12", at: now, trip_id, point: none, turn_back_stop_id: none }
    expect fleet.update([row], schedule, now) == []
  }

  expect fleet.buses.get("12")?.may_come_from.size == 2 and fleet.unbegun.get("12")?.size == 2
}
