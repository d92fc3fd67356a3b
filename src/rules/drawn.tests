// What the drawn tests of several rules share.
import ../positions { Report }
import ../town

pub type Seconds = Int where 1 <= it <= 200
pub type TurnStop = Int where 1 <= it <= 4
pub type Along = Int where 0 <= it <= 4000
pub type Lateness = Int where -10 <= it <= 10

// What a driver may key: one of the town's trips, one that it lacks, or none.
pub type Keyed = out | back | again | follower | north | unknown | nothing

pub fn Keyed.report(self, now: Moment, east: Int, has_fix: Bool) -> Report {
  Report {
    bus: "12",
    at: now,
    trip_id: if self is :nothing { none } else { Text(@name) },
    point: if has_fix { town.point(east) } else { none },
    turn_back_stop_id: none,
  }
}

// How many of the street's stops a bus has passed, this far along a trip.
pub fn stops_behind(place: Int) -> Size {
  [100, 1030, 2030, 3030, 3900].count(edge => place > edge)
}
