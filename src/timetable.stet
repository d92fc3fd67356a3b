// What the city plans to run.
import zone { Zone }
import ./geometry { Point }

// A position in `Timetable.stops`.
pub type StopIndex = Size

// `number` is what the stop's sign asks by. The platforms of one station may share it.
pub data Stop { id: Text, number: Text, name: Text, point: Point }

pub data Timetable { zone: Zone, stops: List<Stop> }
