// What the city plans to run.
import zone { Zone }
import ./board { Banner }
import ./calendar { Service }
import ./geometry { Course, Meters, Point }

// A bus that's later than this at the end of its trip is taken not to be on that trip.
const max_lateness = 3h

// A position in `Timetable.stops`.
pub type StopIndex = Size

// `number` is what the stop's sign asks by. The platforms of one station may share it.
pub data Stop { id: Text, number: Text, name: Text, point: Point }

// A trip's visit to a stop. `place` is on the trip's course, and `time` counts from the start of
// the service day.
pub data Call { stop: StopIndex, place: Meters, time: Duration }

pub data Trip {
  id: Text,
  banner: Frozen<Banner>,
  service: Frozen<Service>,
  course: Frozen<Course>,
  calls: List<Call>,
} where calls.size >= 2

// The trips that one bus drives, in order. On any one day, only some of them may run.
pub type Block = List<Frozen<Trip>>

pub data Timetable {
  zone: Zone,
  stops: List<Stop>,
  trips: Map<Text, Frozen<Trip>>,
  blocks: List<Block>,
}

// A trip on one day.
pub data Run { trip: Frozen<Trip>, day_start: Moment }

pub fn Run.last_call(self) -> Size { @trip.calls.size - 1 }

pub fn Run.time(self, call: Size) -> Moment { @day_start + @trip.calls[call].time }

pub fn Run.is_long_over(self, now: Moment) -> Bool { now > @time(@last_call()) + max_lateness }
