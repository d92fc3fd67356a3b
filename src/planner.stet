// Works out which trips each bus has yet to drive.
import ./board
import ./calendar { ServiceDay }
import ./fleet { Fleet }
import ./itinerary { Itinerary, Leg }
import ./journey { Journey }
import ./timetable { Block, Run, Timetable }

// A position that's older than this says less than the timetable does.
const position_lifetime = 30m

pub fn itineraries(schedule: Timetable, buses: Fleet, now: Moment) -> List<Itinerary> {
  var found = List<Itinerary>()
  for day in calendar.service_days_around(now, schedule.zone) {
    for block in schedule.blocks {
      found.append(plan_block(current_runs(block, day, now), buses, now))
    }
  }

  found
}

// A run that no bus has begun falls to the bus on the run before it, or else to the timetable.
fn plan_block(runs: [Run], buses: Fleet, now: Moment) -> List<Itinerary> {
  last_driven = runs.find_last_where(run => not buses.journeys_on(run).is_empty())
  var found = List<Itinerary>(), can_continue = false
  for index, run in runs {
    if buses.has_begun(run) {
      journeys = buses.journeys_on(run)
      for journey in journeys { found.push(rest_of(journey, now)) }
      can_continue = not journeys.is_empty()
      continue
    }

    leg = Leg { run, first: 0, last: run.last_call(), start: :departure }
    was_skipped = last_driven is some(later) and later > index
    if can_continue {
      found[found.size - 1].legs.push(leg)
    } else if not was_skipped {
      found.push(Itinerary { seen_at: none, legs: [leg] })
      can_continue = true
    }
  }

  found
}

fn rest_of(journey: Journey, now: Moment) -> Itinerary {
  run = journey.run
  leg = Leg { run, first: journey.next_call(), last: run.last_call(), start: :departure }
  fix = journey.fix else return Itinerary { seen_at: none, legs: [leg] }
  if now - fix.at > position_lifetime { return Itinerary { seen_at: none, legs: [leg] } }
  Itinerary {
    seen_at: fix.at,
    legs: [if leg.first == 0 { leg } else { Leg { ..leg, start: :under_way(fix) } }],
  }
}

// Leaves out the runs that are long over, or too far off for a sign.
fn current_runs(block: Block, day: ServiceDay, now: Moment) -> List<Run> {
  block.filter_map(trip => {
    run = Run { trip, day_start: day.start }
    is_current = run.time(0) <= now + board.horizon and not run.is_long_over(now)
    if is_current and trip.service.runs_on(day.date) { run } else { none }
  })
}
