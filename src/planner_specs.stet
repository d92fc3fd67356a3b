// The terms that the planner's claims use. None of this runs.
part of planner

// Whether the bus is over 30 m beyond this call, or 100 m for its trip's first.
pub spec fn has_passed(journey: Journey, call: Int) -> Bool {
  journey.fix is some(fix)
    and journey.run.trip.calls.get(call) is some(visit)
    and fix.place > visit.place + if call == 0 { 100 } else { 30 }
}

// Whether the leg ends where the journey does, and leaves out the stops that the bus has passed.
// Until the bus is about to end it, the leg has every other stop, and so the one where it waits.
pub spec fn is_rest_of(leg: Leg, journey: Journey) -> Bool {
  trip = journey.run.trip
  identical(leg.run, journey.run)
    and leg.last == journey.last_call
    and (every call in leg.first..leg.last { not has_passed(journey, call) })
    and match journey.fix {
      none => leg.first == journey.first_call
      some(fix) => leg.first
        == if trip.has_reached(leg.last, fix.place) {
          leg.last
        } else {
          trip.first_call_ahead(fix.place)
        }
    }
}

// Whether the itinerary begins with the rest of this journey, and rests on no other position or
// order. The order counts if the position does, and the bus is to go on from its next stop.
pub spec fn starts_from(itinerary: Itinerary, journey: Journey) -> Bool {
  itinerary.legs.first() is some(leg)
    and is_rest_of(leg, journey)
    and (itinerary.seen_at is none or itinerary.seen_at == journey.fix?.at)
    and itinerary.held_until
      == if itinerary.seen_at is not none and journey.next_call() < journey.last_call {
        journey.leave_at
      } else {
        none
      }
}

// A position is used for 30 minutes.
spec fn is_dated_by(itinerary: Itinerary, journey: Journey, now: Moment) -> Bool {
  (itinerary.seen_at is not none) == (journey.fix is some(fix) and now - fix.at <= 30m)
}

pub spec fn is_undriven(run: Run, buses: Fleet) -> Bool {
  opaque
  every name: Text { buses.journey(run.id(), name) is none }
}

spec fn is_driven_now(run: Run, buses: Fleet) -> Bool {
  opaque
  any name: Text {
    buses.has_on(run.id(), name) and buses.journey(run.id(), name) is not none
  }
}

spec fn is_overtaken(runs: [Run], index: Int, buses: Fleet) -> Bool {
  any later, run in runs { later > index and is_driven_now(run, buses) }
}

// Whether the itinerary is that of this bus, which is on its first run now.
pub spec fn belongs_to(itinerary: Itinerary, name: Str, buses: Fleet) -> Bool {
  itinerary.legs.first() is some(leg)
    and buses.has_on(leg.run.id(), name)
    and buses.journey(leg.run.id(), name) is some(journey)
    and starts_from(itinerary, journey)
}

// An itinerary is one bus's, or else the timetable's. Apart from that bus's own run, it has only
// runs that no bus has been on, and joins each from where it ends the one before.
pub spec fn is_sound(itinerary: Itinerary, buses: Fleet, stops: [Stop]) -> Bool {
  opaque
  legs = itinerary.legs
  first = legs.first() else return false
  ((any name: Text { belongs_to(itinerary, name, buses) })
      or (itinerary.seen_at is none
        and itinerary.held_until is none
        and is_undriven(first.run, buses)))
    and every index in 1..legs.size {
      is_undriven(legs[index].run, buses) and joins(legs[index], legs[index - 1], stops)
    }
}

spec fn joins(leg: Leg, before: Leg, stops: [Stop]) -> Bool {
  leg.first == leg.run.joining_call(before.run, before.last, stops)
    and leg.last == leg.run.trip.calls.size - 1
}

spec fn plans_buses_on(found: [Itinerary], run: Run, buses: Fleet, now: Moment) -> Bool {
  opaque
  every name: Text {
    if buses.has_on(run.id(), name) and buses.journey(run.id(), name) is some(journey) {
      any itinerary in found {
        starts_from(itinerary, journey) and is_dated_by(itinerary, journey, now)
      }
    }
  }
}

// Whether the itinerary's legs are the runs that come just before `end`, with no gap among them.
spec fn runs_up_to(itinerary: Itinerary, runs: [Run], gaps: [Size], end: Int) -> Bool {
  start = end - itinerary.legs.size
  0 <= start
    and end <= runs.size
    and (every at, leg in itinerary.legs { leg.run.id() == runs[start + at].id() })
    and every gap in gaps { gap <= start or gap >= end }
}

spec fn is_unbroken(itinerary: Itinerary, runs: [Run], gaps: [Size]) -> Bool {
  any end in 0..=runs.size { runs_up_to(itinerary, runs, gaps, end) }
}

// Whether each run of the itinerary is one of these, or else has been named by a bus.
spec fn keeps_to(itinerary: Itinerary, runs: [Run], buses: Fleet) -> Bool {
  opaque
  every leg in itinerary.legs {
    if is_undriven(leg.run, buses) {
      any run in runs { identical(run, leg.run) }
    }
  }
}

// Whether each run of the itinerary is in the timetable, or else has been named by a bus.
pub spec fn invents_no_run(itinerary: Itinerary, schedule: Timetable, buses: Fleet) -> Bool {
  opaque
  every leg in itinerary.legs {
    if is_undriven(leg.run, buses) { schedule.plans(leg.run) }
  }
}

spec fn has_leg_on(found: [Itinerary], run: Run) -> Bool {
  opaque
  any itinerary in found {
    any leg in itinerary.legs { identical(leg.run, run) }
  }
}

// If the itinerary is the timetable's, no bus is on a later run than its first, and it keeps to the
// turn of the last bus to be seen on the run before, unless there's a gap between them.
spec fn falls_back_fairly(
  itinerary: Itinerary,
  runs: [Run],
  gaps: [Size],
  buses: Fleet,
  stops: [Stop],
) -> Bool {
  opaque
  leg = itinerary.legs.first() else return false
  if not is_undriven(leg.run, buses) { return true }
  any index, run in runs {
    identical(run, leg.run)
      and not is_overtaken(runs, index, buses)
      and if index > 0
          and not gaps.has(index)
          and buses.latest_journey(runs[index - 1]) is some(left) {
            leg.first == run.joining_call(left.run, left.last_call, stops)
          }
  }
}

proof fn appending_plans_them(
  before: [Itinerary],
  added: [Itinerary],
  run: Run,
  buses: Fleet,
  now: Moment,
) {
  require plans_buses_on(added, run, buses, now)
  claim plans_buses_on(before + added, run, buses, now)
}

proof fn extending_is_sound(
  before: [Itinerary],
  after: [Itinerary],
  leg: Leg,
  runs: [Run],
  gaps: [Size],
  buses: Fleet,
  stops: [Stop],
) {
  spec last = before.size - 1

  require after.size == before.size and last >= 0
  require every at in 0..last { identical(after[at], before[at]) }
  require after[last].seen_at == before[last].seen_at
    and after[last].held_until == before[last].held_until
    and identical(after[last].legs, before[last].legs + [leg])
  require every made in before { is_sound(made, buses, stops) }
  require falls_back_fairly(before[last], runs, gaps, buses, stops)
  require keeps_to(before[last], runs, buses) and any run in runs { identical(run, leg.run) }
  require is_undriven(leg.run, buses)
    and before[last].legs.last() is some(previous)
    and joins(leg, previous, stops)

  claim every made in after { is_sound(made, buses, stops) }
  claim falls_back_fairly(after[last], runs, gaps, buses, stops)
  claim keeps_to(after[last], runs, buses)

  prove identical(after[last].legs.first(), before[last].legs.first())
  prove every name: Text {
    belongs_to(after[last], name, buses) == belongs_to(before[last], name, buses)
  }

  prove is_sound(after[last], buses, stops)
}

proof fn planned_runs_are_not_invented(runs: [Run], schedule: Timetable, buses: Fleet) {
  require every run in runs { schedule.plans(run) }
  claim every itinerary: Itinerary {
    if keeps_to(itinerary, runs, buses) { invents_no_run(itinerary, schedule, buses) }
  }
}
