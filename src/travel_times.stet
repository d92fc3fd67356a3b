// How long buses have recently taken from one stop to the next, whatever their routes.
import ./geometry { Meters }
import ./timetable { StopIndex, Trip }

const samples_kept = 5
const sample_lifetime = 30m

// `way_length` is from one stop to the next. The part that's timed, `timed_length`, is between
// their thresholds, so a time for it includes the wait at the second stop.
pub data Link { from: StopIndex, to: StopIndex, way_length: Meters, timed_length: Meters }

pub fn link_to(trip: Trip, call: Size) -> Link {
  require 0 < call < trip.calls.size

  (from, to) = (trip.calls[call - 1], trip.calls[call])
  timed_length = trip.threshold(call) - trip.threshold(call - 1)
  Link { from: from.stop, to: to.stop, way_length: to.place - from.place, timed_length }
}

// Two routes may take different streets between the same stops, which shows in the distance. And
// where one of them starts or ends, its time may be for too different a part of the way.
fn Link.is_like(self, mine: Link) -> Bool {
  longer = max(@timed_length, mine.timed_length)
  is_within_a_fifth(@way_length, mine.way_length, of: mine.way_length)
    and is_within_a_fifth(@timed_length, mine.timed_length, of: longer)
}

// This can't overflow, which the proof below needs.
fn is_within_a_fifth(a: Meters, b: Meters, of: Meters) -> Bool {
  (i128(max(a, b)) - i128(min(a, b))) * 5 <= i128(of)
}

// One bus's time over a link.
pub data Sample { link: Link, took: Duration, ended: Moment } where link.timed_length > 0

fn Sample.counts_for(self, link: Link, now: Moment) -> Bool {
  now - @ended <= sample_lifetime and @link.is_like(link)
}

pub type TravelTimes { samples: Map<(StopIndex, StopIndex), List<Sample>> = Map() }

pub fn TravelTimes.new() -> TravelTimes { TravelTimes {} }

// Which buses count depends on whose time is asked for, so each link keeps its own last five.
pub fn TravelTimes.record(edit self, sample: Sample) {
  // A bus whose way differs from mine by over a fifth changes none of the times that count for me.
  claim every mine: Link, now: Moment {
    if differs(sample.link, mine) { identical(@recent(mine, now), (old self).recent(mine, now)) }
  }

  edit samples = @samples.get_or_insert((sample.link.from, sample.link.to), [])
  place = samples.partition_point(kept => kept.ended <= sample.ended)
  spec before = samples
  samples.insert(place, sample)
  proof unlike_sample_is_ignored(samples, place, before)
  if samples.count(kept => kept.link == sample.link) <= samples_kept { return }

  oldest = samples.find_where(kept => kept.link == sample.link) else panic("it was just added")
  spec full = samples
  _ = samples.remove(oldest)
  proof unlike_sample_is_ignored(full, oldest, samples)
}

spec fn differs(link: Link, mine: Link) -> Bool {
  (link.way_length - mine.way_length).abs() * 5 > mine.way_length
}

proof fn unlike_sample_is_ignored(samples: [Sample], at: Size, others: [Sample]) {
  require at < samples.size and identical(others, samples[..at] + samples[at + 1..])
  claim every mine: Link, now: Moment {
    if differs(samples[at].link, mine) {
      identical(
        samples.filter(kept => kept.counts_for(mine, now)),
        others.filter(kept => kept.counts_for(mine, now)),
      )
    }
  }
}

// The times that may count for this link, oldest first.
fn TravelTimes.recent(self, link: Link, now: Moment) -> List<Sample> {
  samples = @samples.get((link.from, link.to)) else return []
  samples.filter(kept => kept.counts_for(link, now))
}

// Returns the median of the recent times and the timetable's. So one bus that broke down moves the
// estimate only halfway, and is outvoted by the next.
pub fn TravelTimes.estimate(self, link: Link, planned: Duration, now: Moment) -> Duration {
  recent = @recent(link, now)
  if recent.is_empty() { return planned }
  var times: List<Duration> = [planned]
  for sample in recent.last_items(samples_kept) {
    times.push(sample.took * link.timed_length / sample.link.timed_length)
  }

  times.sort()
  (times[(times.size - 1) / 2] + times[times.size / 2]) / 2
}
