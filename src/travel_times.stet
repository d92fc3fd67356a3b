// How long buses have recently taken from one stop to the next, whatever their routes.
import ./geometry { Meters }
import ./timetable { StopIndex, Trip }

const samples_kept = 5
const sample_lifetime = 30m

// The way from one stop to the next. `length` is between their thresholds, so a time for it
// includes the wait at the second stop.
pub data Link { from: StopIndex, to: StopIndex, length: Meters }

pub fn link_to(trip: Trip, call: Size) -> Link {
  require 0 < call < trip.calls.size

  length = trip.threshold(call) - trip.threshold(call - 1)
  Link { from: trip.calls[call - 1].stop, to: trip.calls[call].stop, length }
}

// Two routes may take different streets between the same stops, which shows in the distance.
fn Link.is_like(self, other: Link) -> Bool {
  (@length - other.length).abs() * 5 <= max(@length, other.length)
}

// One bus's time over a link.
pub data Sample { link: Link, took: Duration, ended: Moment } where link.length > 0

pub type TravelTimes { samples: Map<(StopIndex, StopIndex), List<Sample>> = Map() }

pub fn TravelTimes.new() -> TravelTimes { TravelTimes {} }

pub fn TravelTimes.record(edit self, sample: Sample) {
  edit samples = @samples.get_or_insert((sample.link.from, sample.link.to), [])
  samples.push(sample)
  samples.sort_by(kept => kept.ended)
  if samples.size > samples_kept { _ = samples.remove(0) }
}

// Returns the median of the recent times and the timetable's. So one bus that broke down moves the
// estimate only halfway, and is outvoted by the next.
pub fn TravelTimes.estimate(self, link: Link, planned: Duration, now: Moment) -> Duration {
  samples = @samples.get((link.from, link.to)) else return planned
  var times: List<Duration> = [planned]
  for sample in samples {
    if now - sample.ended <= sample_lifetime and sample.link.is_like(link) {
      times.push(sample.took * link.length / sample.link.length)
    }
  }

  times.sort()
  (times[(times.size - 1) / 2] + times[times.size / 2]) / 2
}
