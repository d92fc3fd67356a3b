// The terms that the fleet's claims use. None of this runs.
part of fleet

pub spec fn Fleet.journey(self, run: RunId, bus: Str) -> Journey? { @journeys.get(run)?.get(bus) }

pub spec fn Fleet.has_on(self, run: RunId, bus: Str) -> Bool {
  @buses.get(bus) is some(known) and known.is_in_service and known.last_run == run
}

spec fn named_run(report: Report, schedule: Timetable, days: [ServiceDay]) -> Run? {
  schedule.run_near(try report.trip_id, report.start_time, report.at, days)
}

// Whether the report's time is believable, and nothing that's known of its bus is newer.
spec fn Fleet.is_news(self, report: Report, now: Moment) -> Bool {
  now - 24h <= report.at <= now + 10s
    and not @postdated.has((report.bus, report.at))
    and not (@buses.get(report.bus) is some(bus) and bus.reported_at > report.at)
}

// The same, and no other report of that bus is as new.
spec fn Fleet.is_latest(self, report: Report, reports: [Report], now: Moment) -> Bool {
  @is_news(report, now) and every other in reports {
    other.bus != report.bus or other.at < report.at or identical(other, report)
  }
}

// Whether one of the bus's reports in this update has left it driving, at `since` or later.
spec fn has_driven(bus: Str, since: Moment?) -> Bool {
  (any Fleet.apply(heard, report, _, _) returned _ {
    report.bus == bus and heard.is_driving_since(bus, since)
  })
    or any Fleet.apply(heard, report, _, _) failed _ {
      report.bus == bus and heard.is_driving_since(bus, since)
    }
}

spec fn Fleet.is_driving_since(self, name: Str, since: Moment?) -> Bool {
  @is_driving(name)
    and @buses.get(name) is some(bus)
    and if since is some(at) { bus.reported_at >= at }
}

spec fn Fleet.follows(self, report: Report, run: Run, stops: [Stop]) -> Bool {
  @has_on(run.id(), report.bus)
    and if @journey(run.id(), report.bus) is some(journey) {
      obeys(journey, report.turn_back_stop_id, stops) and journey.leave_at == report.leave_at
    }
}

// Whether this is the report of that bus, on that trip, that a position is dated by.
spec fn gives(report: Report, fix: Fix, run: RunId, bus: Str) -> Bool {
  report.bus == bus
    and report.trip_id == run.trip_id
    and (run.start_time is none or report.start_time == run.start_time)
    and report.point is not none
    and report.at == fix.at
}

// Whether the run calls at this stop after its start.
spec fn calls_at(run: Run, stop_id: Str, stops: [Stop]) -> Bool {
  any call in 1..run.trip.calls.size { is_call_at(run, call, stop_id, stops) }
}

spec fn is_call_at(run: Run, call: Int, stop_id: Str, stops: [Stop]) -> Bool {
  run.trip.calls.get(call) is some(visit) and stops.get(visit.stop)?.id == stop_id
}

// Whether the journey ends where a report with this `turn_back_stop_id` says.
spec fn obeys(journey: Journey, stop_id: Text?, stops: [Stop]) -> Bool {
  (run, last) = (journey.run, journey.last_call)
  if journey.is_told_to_turn != (stop_id is not none) { return false }
  id = stop_id else return last == run.trip.calls.size - 1
  if not calls_at(run, id, stops) {
    return last == min(journey.next_call(), run.trip.calls.size - 1)
  }

  last > 0
    and is_call_at(run, last, id, stops)
    and every call in 1..last { not is_call_at(run, call, id, stops) }
}

// Whether this fleet has every journey of the earlier one, and none that had begun has gone back.
spec fn Fleet.continues(self, earlier: Fleet) -> Bool {
  every id: RunId, name: Text {
    if earlier.journey(id, name) is some(before) {
      @journey(id, name) is some(after) and after.continues(before)
    }
  }
}

spec fn is_wrong_key(journey: Journey?) -> Bool {
  journey is some(named) and named.drove_at is none and not named.is_told_to_turn
}

spec fn Fleet.has_no_wrong_keys_if_driving(self, bus: Str) -> Bool {
  if @is_driving(bus) {
    every id: RunId { not is_wrong_key(@journey(id, bus)) }
  }
}

// Whether the bus has begun the journey, or isn't heard from, or has a turn that stands.
spec fn must_stay(journey: Journey, run: RunId, bus: Str, reports: [Report]) -> Bool {
  journey.has_begun() or every report in reports {
    report.bus != bus or (journey.is_told_to_turn and report.trip_id != run.trip_id)
  }
}

// Whether this fleet has each journey of the earlier one that must stay. One that had begun hasn't
// gone back, and the others haven't changed.
spec fn Fleet.keeps(self, earlier: Fleet, reports: [Report]) -> Bool {
  every id: RunId, name: Text {
    if earlier.journey(id, name) is some(before) and must_stay(before, id, name, reports) {
      @journey(id, name) is some(after)
        and after.continues(before)
        and (before.has_begun() or identical(after, before))
    }
  }
}

// Whether each position that the earlier fleet lacks is dated by one of these reports.
spec fn Fleet.is_placed_by(self, reports: [Report], earlier: Fleet, now: Moment) -> Bool {
  every id: RunId, name: Text {
    if @journey(id, name)?.fix is some(fix) and earlier.journey(id, name)?.fix != fix {
      fix.at <= now + 10s and any report in reports { gives(report, fix, id, name) }
    }
  }
}
