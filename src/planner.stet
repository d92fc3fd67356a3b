// Works out which trips each bus has yet to drive.
import ./board
import ./calendar { ServiceDay }
import ./itinerary { Itinerary, Leg }
import ./timetable { Block, Run, Timetable }

pub fn itineraries(schedule: Timetable, now: Moment) -> List<Itinerary> {
  var found = List<Itinerary>()
  for day in calendar.service_days_around(now, schedule.zone) {
    for block in schedule.blocks {
      legs = current_runs(block, day, now).map(run => Leg { run, first: 0, last: run.last_call() })
      if not legs.is_empty() { found.push(Itinerary { legs }) }
    }
  }

  found
}

// Leaves out the runs that are long over, or too far off for a sign.
fn current_runs(block: Block, day: ServiceDay, now: Moment) -> List<Run> {
  block.filter_map(trip => {
    run = Run { trip, day_start: day.start }
    is_current = run.time(0) <= now + board.horizon and not run.is_long_over(now)
    if is_current and trip.service.runs_on(day.date) { run } else { none }
  })
}
