// Works out which trips each bus has yet to drive.
import ./board
import ./calendar { ServiceDay }
import ./fleet { Fleet }
import ./itinerary { Itinerary, Leg }
import ./journey { Journey }
import ./timetable { Block, Run, Stop, Timetable }

// A position that's older than this says less than the timetable does.
const position_lifetime = 30m

pub fn itineraries(schedule: Timetable, buses: Fleet, now: Moment) -> List<Itinerary> {
  var found = List<Itinerary>()
  for day in calendar.service_days_around(now, schedule.zone) {
    for block in schedule.blocks {
      found.append(plan_block(current_runs(block, day, now), buses, schedule.stops, now))
    }
  }

  found
}

// A run that no bus has been on falls to the bus on the run before it, or else to the timetable.
fn plan_block(runs: [Run], buses: Fleet, stops: [Stop], now: Moment) -> List<Itinerary> {
  last_driven = runs.find_last_where(run => not buses.journeys_on(run).is_empty())
  var found = List<Itinerary>(), previous: Leg? = none, can_continue = false
  for index, run in runs {
    if buses.latest_journey(run) is some(latest) {
      journeys = buses.journeys_on(run)
      for journey in journeys { found.push(itinerary_of(journey, now)) }
      previous = remaining_leg(journeys.last() else latest)
      can_continue = not journeys.is_empty()
      continue
    }

    leg = previous?.followed_by(run, stops) else Leg.whole(run)
    previous = leg
    was_skipped = last_driven is some(later) and later > index
    if can_continue {
      found[found.size - 1].legs.push(leg)
    } else if not was_skipped {
      found.push(Itinerary { seen_at: none, legs: [leg] })
      can_continue = true
    }
  }

  found
}

fn itinerary_of(journey: Journey, now: Moment) -> Itinerary {
  claim if result.seen_at is some(seen_at) { journey.fix?.at == seen_at }

  seen_at = if journey.fix is some(fix) and now - fix.at <= position_lifetime {
    fix.at
  } else {
    none
  }

  Itinerary { seen_at, legs: [remaining_leg(journey)] }
}

fn remaining_leg(journey: Journey) -> Leg {
  claim identical(result.run, journey.run) and result.last == journey.last_call

  // The bus hasn't passed any stop where the leg would list it.
  claim if journey.fix is some(fix) {
    every call in result.first..result.last {
      fix.place <= journey.run.trip.calls[call].place + if call == 0 { 100 } else { 30 }
    }
  }

  run = journey.run
  last = journey.last_call
  if journey.arrived_at is some(arrival) {
    return Leg { run, first: last, last, start: :arrived(arrival) }
  }

  first = journey.next_call()
  if journey.fix is some(fix) and first > 0 and first != journey.first_call {
    return Leg { run, first, last, start: :under_way(fix) }
  }

  Leg { run, first, last, start: :leaving(journey.departure_from(first)) }
}

// Leaves out the runs that are long over, or too far off for a sign.
fn current_runs(block: Block, day: ServiceDay, now: Moment) -> List<Run> {
  block.filter_map(trip => {
    run = Run { trip, day_start: day.start }
    is_current = run.time(0) <= now + board.horizon and not run.is_long_over(now)
    if is_current and trip.service.runs_on(day.date) { run } else { none }
  })
}
