// What's known about every bus, from all of the reports so far.

part fleet_keys, fleet_specs

import ./board
import ./calendar { ServiceDay }
import ./journey { Fix, Journey }
import ./positions { Report }
import ./timetable { Run, RunId, Stop, Timetable }
import ./travel_times { TravelTimes }

// Older reports are ignored, so a bus that has been silent for this long can be forgotten.
const memory = 24h

// A bus that names a trip which the timetable doesn't have isn't in service. fleet_keys.stet
// explains `may_come_from`.
data Bus {
  reported_at: Moment,
  last_run: RunId? = none,
  is_in_service: Bool = false,
  may_come_from: List<RunId> = [],
}

fn Bus.is_on(self, run: RunId) -> Bool { @is_in_service and @last_run == run }

// The journeys on each run, by bus.
type Journeys = Map<RunId, Map<Text, Journey>>

// A journey is kept after its bus moves on, so that the timetable can't bring the trip back. But
// one that may be a mistake goes when its bus drives. fleet_keys.stet finds those by `unbegun`.
//
// `postdated` has the reports in the file that came before their time. They stay refused, or one
// would look fresh when the server's clock caught up with it.
pub type Fleet {
  buses: Map<Text, Bus> = Map(),
  journeys: Journeys = Map(),
  unbegun: Map<Text, Set<RunId>> = Map(),
  postdated: Set<(Text, Moment)> = Set(),
  pub readonly traffic: TravelTimes = TravelTimes(),
}
  claim every id, by_bus in @journeys {
    every _, journey in by_bus {
      journey.run.trip.id == id.trip_id
        and journey.run.day_start == id.day_start
        and journey.run.start_time == id.start_time
    }
  }
  claim every id: RunId, name: Text {
    if @journeys.get(id)?.get(name) is some(journey) and journey.may_be_mistaken() {
      @unbegun.get(name) is some(ids) and ids.has(id)
    }
  }

pub fn Fleet.new() -> Fleet { Fleet {} }

data Unusable { problem: Text }

fn no_such_run(trip_id: Str, schedule: Timetable) -> Unusable {
  if schedule.patterns.has(trip_id) {
    Unusable {
      problem: "trip {trip_id} needs the start_time of a departure that runs at that time",
    }
  } else {
    Unusable { problem: "no trip {trip_id} runs at that time" }
  }
}

// Takes in all of the position file's reports, new or not, and describes those that it can't use.
pub fn Fleet.update(edit self, reports: [Report], schedule: Timetable, now: Moment) -> List<Text> {
  // Until its trip is long over, no journey is lost unless it may be a wrong key, and none that has
  // begun goes back.
  claim every id: RunId, name: Text {
    if (old self).journey(id, name) is some(earlier)
        and must_stay(earlier, id, name, reports)
        and not earlier.run.is_long_over(now) {
      @journey(id, name) is some(journey) and journey.continues(earlier)
    }
  }

  // A bus that hasn't driven keeps every trip that it has named, whether in an earlier read or in
  // this one, until that trip is long over.
  claim every id: RunId, name: Text {
    if (old self).journey(id, name) is some(earlier)
        and not earlier.run.is_long_over(now)
        and not has_driven(name, since: none) {
      @journey(id, name) is some(journey) and journey.continues(earlier)
    }
  }

  claim every report in reports {
    if (old self).is_news(report, now)
        and named_run(report, schedule, calendar.service_days_around(now, schedule.zone))
          is some(run)
        and (old self).journey(run.id(), report.bus) is none
        and not run.is_long_over(now)
        and not has_driven(report.bus, since: report.at) {
      @journey(run.id(), report.bus) is not none
    }
  }

  // A bus that's driving keeps no other trip off the signs, unless it has begun or turned on it.
  claim every report in reports {
    if (old self).is_latest(report, reports, now) { @has_no_wrong_keys_if_driving(report.bus) }
  }

  // A new position is dated by that bus's own report of a position on that trip.
  claim @is_placed_by(reports, old self, now)

  // A bus is on the run that its latest report names, and has that report's turn and order.
  claim every report in reports {
    if (old self).is_latest(report, reports, now)
        and named_run(report, schedule, calendar.service_days_around(now, schedule.zone))
          is some(run) {
      @follows(report, run, schedule.stops)
    }
  }

  days = calendar.service_days_around(now, schedule.zone)
  was_postdated = replace(edit @postdated, Set())
  var problems = List<Text>()
  in_order = reports.sorted_by(report => report.at)
  for index, report in in_order {
    invariant @keeps(old self, reports) and @is_placed_by(reports, old self, now)
    invariant every done in in_order[..index] {
      if (old self).is_latest(done, reports, now) { @has_no_wrong_keys_if_driving(done.bus) }
    }

    invariant every name, bus in @buses {
      (old @buses).get(name)?.reported_at == bus.reported_at
        or any given in in_order[..index] { given.bus == name and given.at == bus.reported_at }
    }

    invariant every done in in_order[..index] {
      if (old self).is_latest(done, reports, now) and named_run(done, schedule, days) is some(run) {
        @follows(done, run, schedule.stops) and @buses.get(done.bus)?.reported_at == done.at
      }
    }

    invariant every id: RunId, name: Text {
      if (old self).journey(id, name) is some(earlier) and not has_driven(name, since: none) {
        @journey(id, name) is some(journey) and journey.continues(earlier)
      }
    }

    invariant every id: RunId, name: Text {
      if @journey(id, name) is some(journey) and (old self).journey(id, name) is none {
        identical(schedule.trips.get(id.trip_id), journey.run.trip)
      }
    }

    invariant every done in in_order[..index] {
      if (old self).is_news(done, now) and named_run(done, schedule, days) is some(run) {
        @journey(run.id(), done.bus) is not none or has_driven(done.bus, since: done.at)
      }
    }

    if report.at > now + board.clock_tolerance or was_postdated.has((report.bus, report.at)) {
      @postdated.add((report.bus, report.at))
      problems.push("bus {report.bus}: its time is in the future")
    } else if report.at >= now - memory {
      @apply(report, schedule, days) catch e { problems.push("bus {report.bus}: {e.problem}") }
      @forget_wrong_keys(report.bus)
    }
  }

  @expire(now)
  problems
}

// Forgets the buses that have long been silent, and the runs that are long over.
fn Fleet.expire(edit self, now: Moment) {
  claim every name: Text {
    before = (old @buses).get(name)
    @buses.get(name)
      == if before is some(bus) and bus.reported_at >= now - 24h { before } else { none }
  }

  claim every id: RunId, name: Text {
    before = (old self).journey(id, name)
    identical(@journey(id, name), before)
      or (@journey(id, name) is none and before is some(journey) and journey.run.is_long_over(now))
  }

  @buses.retain((_, bus) => bus.reported_at >= now - memory)
  @journeys.retain((_, by_bus) => not by_bus.all((_, journey) => journey.run.is_long_over(now)))
  for _, edit ids in @unbegun { ids.retain(id => @journeys.has(id)) }
  @unbegun.retain((_, ids) => not ids.is_empty())
}

fn Fleet.apply(edit self, report: Report, schedule: Timetable, days: [ServiceDay]) fails Unusable {
  spec is_newest =
    not ((old @buses).get(report.bus) is some(known) and report.at < known.reported_at)
  spec named = if is_newest { named_run(report, schedule, days) } else { none }

  // The bus is on the run that it names, and on no other, and has the turn and order that it gives.
  claim if is_newest {
    every id: RunId { @has_on(id, report.bus) == (named?.id() == id) }
  }

  claim if named is some(run) {
    @journey(run.id(), report.bus) is some(journey)
      and obeys(journey, report.turn_back_stop_id, schedule.stops)
      and journey.leave_at == report.leave_at
  }

  claim if named is some(run) and (old self).journey(run.id(), report.bus) is none {
    identical(@journey(run.id(), report.bus)?.run, run)
  }

  // Nothing else changes.
  claim every id: RunId, name: Text {
    if name != report.bus or named?.id() != id {
      identical(@journey(id, name), (old self).journey(id, name))
    }
  }

  claim every name: Text {
    if name != report.bus or not is_newest { @buses.get(name) == (old @buses).get(name) }
  }

  claim if is_newest { @buses.get(report.bus)?.reported_at == report.at }

  claim @continues(old self)
  claim every id: RunId, name: Text {
    if @journey(id, name)?.fix is some(fix) {
      (old self).journey(id, name)?.fix == fix or gives(report, fix, id, name)
    }
  }

  edit bus = @buses.get_or_insert(report.bus, Bus { reported_at: report.at })
  if report.at < bus.reported_at { return }

  // The bus is out of service, unless it names a trip that runs.
  (bus.reported_at, bus.is_in_service) = (report.at, false)
  trip_id = report.trip_id else return
  run = schedule.run_near(trip_id, report.start_time, report.at, days)
    else fail no_such_run(trip_id, schedule)

  edit journey = sign_on(edit @journeys, edit bus, report.bus, run, schedule, days)
  advance(edit journey, report, edit @traffic)
  note_key(edit bus, journey, report, edit @unbegun)
  give_orders(edit journey, report, schedule.stops)
}

// Puts the bus on this run, and returns its journey there.
fn sign_on(
  edit journeys: Journeys,
  edit bus: Bus,
  name: Str,
  run: Run,
  schedule: Timetable,
  days: [ServiceDay],
) -> edit Journey {
  bus.may_come_from.retain(id => journeys.has(id))  // Or a bus without GPS would keep them forever.
  previous = unexpired_journey(journeys, bus.comes_from(run, schedule, days), name, bus.reported_at)
  (bus.last_run, bus.is_in_service) = (run.id(), true)

  edit by_bus = journeys.get_or_insert(run.id(), Map())
  if not by_bus.has(name) {
    by_bus[name] = previous?.followed_by(run, schedule.stops) else Journey(run)
  }

  edit journey = by_bus[name]
  if previous is some(left) { journey.rejoin(left, schedule.stops) }
  journey
}

// The bus's journey on this run, unless that's long over. Such a journey is still kept if the file
// hasn't changed since, as happens overnight.
fn unexpired_journey(journeys: Journeys, run: RunId?, bus: Str, at: Moment) -> Journey? {
  journey = try journeys.get(try run)?.get(bus)
  if journey.run.is_long_over(at) { none } else { journey }
}

// Moves the bus to the report's position, if it has one, and learns from its travel times.
fn advance(edit journey: Journey, report: Report, edit traffic: TravelTimes) {
  claim journey.continues(old journey)
  claim journey.fix == old journey.fix
    or (report.point is not none and journey.fix?.at == report.at)

  point = report.point else return
  for sample in journey.move_to(point, report.at) { traffic.record(sample) }
}

// Each report replaces the bus's order to leave, and its turn.
fn give_orders(edit journey: Journey, report: Report, stops: [Stop]) fails Unusable {
  journey.set_order(report.leave_at)
  apply_turn_back(edit journey, report.turn_back_stop_id, stops)
}

// When in doubt the bus is taken to turn back sooner, so that nobody waits for it in vain.
fn apply_turn_back(edit journey: Journey, stop_id: Text?, stops: [Stop]) fails Unusable {
  claim obeys(journey, stop_id, stops)
  claim fails == (stop_id is some(id) and not calls_at(journey.run, id, stops))
  claim journey.continues(old journey) and journey.fix == old journey.fix
  claim journey.leave_at == old journey.leave_at

  run = journey.run
  id = stop_id else return journey.end_at(none)
  if run.trip.calls[1..].find_where(call => stops[call.stop].id == id) is some(found) {
    return journey.end_at(found + 1)
  }

  journey.end_at(min(journey.next_call(), run.last_call()))
  fail Unusable { problem: "trip {run.trip.id} doesn't go to {id}, where it's to turn back" }
}

// The journey of the bus that was seen last on this run, even if it has left the run since.
pub fn Fleet.latest_journey(self, run: Run) -> Journey? {
  claim if result is none {
    every name: Text { @journey(run.id(), name) is none }
  }

  claim if result is some(journey) {
    any name: Text { identical(@journey(run.id(), name), journey) }
  }

  (try @journeys.get(run.id())).values().max_by(last_seen)
}

// The journeys of the buses that are on this run now. The one that was seen last comes last.
pub fn Fleet.journeys_on(self, run: Run) -> List<Journey> {
  claim every journey in result {
    any name: Text {
      @has_on(run.id(), name) and identical(@journey(run.id(), name), journey)
    }
  }

  claim every name: Text {
    if @has_on(run.id(), name) and @journey(run.id(), name) is some(journey) {
      any found in result { identical(found, journey) }
    }
  }

  id = run.id()
  by_bus = @journeys.get(id) else return []
  by_bus
    .filter_map((bus, journey) => if @buses.get(bus)?.is_on(id) == true { journey } else { none })
    .sorted_by(last_seen)
}

// Each run that a bus has been on, even if it has left the run since.
pub fn Fleet.runs(self) -> List<Run> {
  @journeys.filter_map((_, by_bus) => by_bus.values().first()?.run)
}

fn last_seen(journey: Journey) -> Moment { journey.fix?.at else Moment.epoch() }
