// Works out which trips each bus has yet to drive.

part planner_specs

import ./board
import ./calendar { ServiceDay }
import ./fleet { Fleet }
import ./itinerary { Itinerary, Leg }
import ./journey { Journey }
import ./pattern { Pattern }
import ./timetable { Block, Run, Stop, Timetable }

// A position that's older than this says less than the timetable does.
const position_lifetime = 30m

pub fn itineraries(schedule: Timetable, buses: Fleet, now: Moment) -> List<Itinerary> {
  claim every itinerary in result { is_sound(itinerary, buses, schedule.stops) }

  // No pattern is listed itself, and no departure of an interval trip unless a bus has named it.
  claim every itinerary in result { invents_no_run(itinerary, schedule, buses) }

  var found = List<Itinerary>()
  for day in calendar.service_days_around(now, schedule.zone) {
    invariant every made in found { invents_no_run(made, schedule, buses) }

    for block in schedule.blocks {
      invariant every made in found { invents_no_run(made, schedule, buses) }

      (runs, gaps) = current_runs(block, day, now)
      proof planned_runs_are_not_invented(runs, schedule, buses)
      found.append(plan_block(runs, gaps, buses, schedule.stops, now))
    }

    for _, pattern in schedule.patterns {
      invariant every made in found { invents_no_run(made, schedule, buses) }

      for run in current_departures(pattern, day, now) {
        invariant every made in found { invents_no_run(made, schedule, buses) }

        proof planned_runs_are_not_invented([run], schedule, buses)
        found.append(plan_block([run], [], buses, schedule.stops, now))
      }
    }
  }

  // An interval trip's only departures are those that buses name.
  for run in buses.runs() {
    invariant every made in found { invents_no_run(made, schedule, buses) }

    if schedule.patterns.get(run.trip.id)?.is_exact == false and is_current(run, now) {
      found.append(plan_buses(run, buses, schedule.stops, now))
    }
  }

  found
}

// What one of a block's runs hands on to the next, in case no bus has been on that.
type Handover =
  | nothing
  | going_on(Leg)  // The latest itinerary ends with this leg, and can take the next run too.
  | left(Leg)      // Every bus has left the run, but the last one's turn still counts.

// A run that no bus has been on falls to the itinerary that has the run before it, or else to the
// timetable. `gaps` has the positions of the runs to which nothing is handed on.
fn plan_block(
  runs: [Run],
  gaps: [Size],
  buses: Fleet,
  stops: [Stop],
  now: Moment,
) -> List<Itinerary> {
  claim every itinerary in result { is_sound(itinerary, buses, stops) }

  // Every bus that's on one of these runs is planned for.
  claim every run in runs { plans_buses_on(result, run, buses, now) }

  // So is a run that no bus has been on, unless one is on a later run. Then it's not left to the
  // timetable.
  claim every index, run in runs {
    if is_undriven(run, buses) and not is_overtaken(runs, index, buses) { has_leg_on(result, run) }
  }

  claim every itinerary in result { falls_back_fairly(itinerary, runs, gaps, buses, stops) }

  // A bus goes on from each run to the very next, and never across a gap.
  claim every itinerary in result { is_unbroken(itinerary, runs, gaps) }

  claim every itinerary in result { keeps_to(itinerary, runs, buses) }

  // A bus that's on a later run, even beyond a gap, leaves none before it to the timetable.
  timetable_from = runs.find_last_where(run => has_a_bus(run, buses)) else 0

  var found = List<Itinerary>(), handover = Handover.nothing
  for index, run in runs {
    // Each claim holds of the runs so far. The prover can find some of these steps by itself, but
    // without them, this proof has been slowed by small changes elsewhere.
    invariant every made in found { is_sound(made, buses, stops) }
    invariant every made in found { falls_back_fairly(made, runs, gaps, buses, stops) }
    invariant every made in found { is_unbroken(made, runs, gaps) }
    invariant every made in found { keeps_to(made, runs, buses) }
    invariant every at, done in runs[..index] {
      if is_undriven(done, buses) and not is_overtaken(runs, at, buses) { has_leg_on(found, done) }
    }

    invariant every done in runs[..index] { plans_buses_on(found, done, buses, now) }

    invariant if handover is :going_on(leg) {
      found.last() is some(open)
        and identical(open.legs.last(), leg)
        and runs_up_to(open, runs, gaps, index)
    }

    invariant if handover is not :going_on(_)
        and index > 0
        and buses.latest_journey(runs[index - 1]) is some(latest) {
      handover is :left(leg) and is_rest_of(leg, latest)
    }

    spec before = found
    if buses.latest_journey(run) is some(latest) {
      driven = plan_buses(run, buses, stops, now)
      handover = match driven.last()?.legs.last() {
        some(leg) => :going_on(leg)
        none => :left(remaining_leg(latest))
      }

      prove every made in driven { runs_up_to(made, runs, gaps, index + 1) }
      proof appending_plans_them(before, driven, run, buses, now)
      found.append(driven)
      prove every made in found { is_sound(made, buses, stops) }
      continue
    }

    if gaps.has(index) { handover = :nothing }
    leg = match handover {
      :nothing => Leg.whole(run)
      :going_on(previous) | :left(previous) => previous.followed_by(run, stops)
    }

    prove (index < timetable_from) == is_overtaken(runs, index, buses)
    if handover is :going_on(_) {
      extend_last(edit found, leg)
      proof extending_is_sound(before, found, leg, runs, gaps, buses, stops)
    } else if index >= timetable_from {
      found.push(Itinerary { seen_at: none, legs: [leg] })
    } else {
      handover = :nothing
      continue
    }

    handover = :going_on(leg)
    prove runs_up_to(found[found.size - 1], runs, gaps, index + 1)
  }

  found
}

fn has_a_bus(run: Run, buses: Fleet) -> Bool {
  claim result == is_driven_now(run, buses)

  not buses.journeys_on(run).is_empty()
}

// An itinerary for each bus that's on this run. The one that was seen last comes last.
fn plan_buses(run: Run, buses: Fleet, stops: [Stop], now: Moment) -> List<Itinerary> {
  claim plans_buses_on(result, run, buses, now)
  claim every itinerary in result {
    is_sound(itinerary, buses, stops)
      and itinerary.legs.size == 1
      and itinerary.legs[0].run.id() == run.id()
      and not is_undriven(itinerary.legs[0].run, buses)
  }

  journeys = buses.journeys_on(run)
  found = journeys.map(journey => itinerary_of(journey, now))
  prove every at, journey in journeys {
    starts_from(found[at], journey) and is_dated_by(found[at], journey, now)
  }

  found
}

fn extend_last(edit found: List<Itinerary>, leg: Leg) {
  spec last = old found.size - 1
  claim found.size == old found.size and last >= 0
  claim every at in 0..last { identical(found[at], old found[at]) }
  claim found[last].seen_at == old found[last].seen_at
    and found[last].held_until == old found[last].held_until
    and identical(found[last].legs, old found[last].legs + [leg])
  claim has_leg_on(found, leg.run)

  found[found.size - 1].legs.push(leg)
}

fn itinerary_of(journey: Journey, now: Moment) -> Itinerary {
  claim result.legs.size == 1 and starts_from(result, journey) and is_dated_by(result, journey, now)

  legs: List<Leg> = [remaining_leg(journey)]
  if journey.fix is some(fix) and now - fix.at <= position_lifetime {
    return Itinerary { seen_at: fix.at, legs, held_until: journey.order() }
  }

  Itinerary { seen_at: none, legs }
}

fn remaining_leg(journey: Journey) -> Leg {
  claim is_rest_of(result, journey)

  run = journey.run
  last = journey.last_call
  if journey.arrived_at is some(arrival) {
    return Leg { run, first: last, last, start: :arrived(arrival) }
  }

  first = journey.next_call()
  if journey.fix is some(fix) and first > 0 and first != journey.first_call {
    return Leg { run, first, last, start: :under_way(fix) }
  }

  Leg { run, first, last, start: :leaving(journey.soonest_start(first)) }
}

// Whether the run is neither long over, nor too far off for a sign.
fn is_current(run: Run, now: Moment) -> Bool {
  run.time(0) <= now + board.horizon and not run.is_long_over(now)
}

// The block's current runs, and the positions among them where there's a gap. If its trips overlap,
// one may be long over before an earlier one is, and nothing carries over from the runs before that
// to those after it.
fn current_runs(block: Block, day: ServiceDay, now: Moment) -> (List<Run>, List<Size>) {
  claim every run in result.0 {
    run.start_time is none and any trip in block { identical(trip, run.trip) }
  }

  var runs = List<Run>(), gaps = List<Size>()
  for trip in block {
    run = Run { trip, day_start: day.start }
    if is_current(run, now) {
      if trip.service.runs_on(day.date) { runs.push(run) }
    } else if not runs.is_empty() and not gaps.has(runs.size) and trip.service.runs_on(day.date) {
      gaps.push(runs.size)
    }
  }

  (runs, gaps)
}

fn current_departures(pattern: Pattern, day: ServiceDay, now: Moment) -> List<Run> {
  claim every run in result {
    identical(pattern.trip, run.trip) and run.start_time is some(time) and pattern.plans(time)
  }

  if not pattern.trip.service.runs_on(day.date) { return [] }
  pattern.departures().filter_map(start_time => {
    run = Run { trip: pattern.trip, day_start: day.start, start_time }
    if is_current(run, now) { run } else { none }
  })
}
