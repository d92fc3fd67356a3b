// What's known about every bus, from all of the reports so far.
import ./board
import ./calendar { ServiceDay }
import ./journey { Journey }
import ./positions { Report }
import ./timetable { Run, RunId, Timetable }

// Older reports are ignored, so a bus that has been silent for this long can be forgotten.
const memory = 24h

// A bus that names a trip which the timetable doesn't have isn't in service.
data Bus { reported_at: Moment, last_run: RunId? = none, is_in_service: Bool = false }

fn Bus.is_on(self, run: RunId) -> Bool { @is_in_service and @last_run == run }

// A journey is kept after its bus moves on, so that the timetable can't bring the trip back.
// `postdated` has the reports in the file that came before their time. They stay refused, or one
// would look fresh when the server's clock caught up with it.
pub type Fleet {
  buses: Map<Text, Bus> = Map(),
  journeys: Map<RunId, Map<Text, Journey>> = Map(),
  postdated: Set<(Text, Moment)> = Set(),
}

pub fn Fleet.new() -> Fleet { Fleet {} }

data Unusable { problem: Text }

// Takes in all of the position file's reports, new or not, and describes those that it can't use.
pub fn Fleet.update(edit self, reports: [Report], schedule: Timetable, now: Moment) -> List<Text> {
  days = calendar.service_days_around(now, schedule.zone)
  was_postdated = replace(edit @postdated, Set())
  var problems = List<Text>()
  for report in reports.sorted_by(report => report.at) {
    if report.at > now + board.clock_tolerance or was_postdated.has((report.bus, report.at)) {
      @postdated.add((report.bus, report.at))
      problems.push("bus {report.bus}: its time is in the future")
    } else if report.at >= now - memory {
      @apply(report, schedule, days) catch e { problems.push("bus {report.bus}: {e.problem}") }
    }
  }

  @buses.retain((_, bus) => bus.reported_at >= now - memory)
  @journeys.retain((_, by_bus) => not by_bus.all((_, journey) => journey.run.is_long_over(now)))
  problems
}

fn Fleet.apply(edit self, report: Report, schedule: Timetable, days: [ServiceDay]) fails Unusable {
  edit bus = @buses.get_or_insert(report.bus, Bus { reported_at: report.at })
  if report.at < bus.reported_at { return }

  (bus.reported_at, bus.is_in_service) = (report.at, false)
  trip_id = report.trip_id else return
  run = schedule.run_near(trip_id, report.at, days)
    else fail Unusable { problem: "no trip {trip_id} runs at that time" }
  previous_run = replace(edit bus.last_run, run.id())
  bus.is_in_service = true

  unbegun = @new_journey(report.bus, run, previous_run)
  edit journey = @journeys.get_or_insert(run.id(), Map()).get_or_insert(report.bus, unbegun)
  if report.point is some(point) { journey.move_to(point, report.at) }
}

fn Fleet.new_journey(self, bus: Str, run: Run, previous_run: RunId?) -> Journey {
  id = previous_run else return Journey(run)
  previous = @journeys.get(id)?.get(bus) else return Journey(run)
  previous.followed_by(run)
}

// Whether any bus has reported that it's on this run, even if it has left it since.
pub fn Fleet.has_begun(self, run: Run) -> Bool { @journeys.has(run.id()) }

// The journeys of the buses that are on this run now. The one that was seen last comes last.
pub fn Fleet.journeys_on(self, run: Run) -> List<Journey> {
  id = run.id()
  by_bus = @journeys.get(id) else return []
  by_bus
    .filter_map((bus, journey) => if @buses.get(bus)?.is_on(id) == true { journey } else { none })
    .sorted_by(journey => journey.fix?.at else Moment.epoch())
}
