// Allows for a driver who keys the wrong trip. The runs that a bus has lately named are kept twice,
// for two questions:
//
// - Which run does it come from, when it signs on to another? `Bus.may_come_from` has the last run
//   that it drove or was told to turn back on, and any that it has named since, begun or not. A
//   turn starts this anew, since the bus joins its next trip from there, whatever it named before.
// - Which of its journeys may be mistakes? `Fleet.unbegun` has the runs that it has named since it
//   last drove, without having begun them. A turn doesn't clear this, since only driving brings
//   those trips back. It isn't in `Bus`, as a silent bus may be forgotten before a long trip is.
part of fleet

// Records that the report has named this journey's run, once it has moved the bus.
fn note_key(edit bus: Bus, journey: Journey, report: Report, edit unbegun: Map<Text, Set<RunId>>) {
  if bus.is_driving(journey) or report.turn_back_stop_id is not none { bus.may_come_from.clear() }
  bus.may_come_from.push_unique(journey.run.id())
  if not journey.has_begun() {
    unbegun.get_or_insert(report.bus, Set()).add(journey.run.id())
  }
}

// The run that the bus comes to this one from. Its driver may have keyed others by mistake since.
fn Bus.comes_from(self, run: Run, schedule: Timetable, days: [ServiceDay]) -> RunId? {
  // This usually saves a search.
  if @may_come_from.all(id => id == @last_run) { return @last_run }

  before = schedule.run_before(run, days) else return @last_run
  if @may_come_from.has(before.id()) { before.id() } else { @last_run }
}

// Whether the bus's latest report took it past a stop on this journey, which it has begun.
fn Bus.is_driving(self, journey: Journey) -> Bool { journey.drove_at == @reported_at }

// The same, on the run that the bus named last.
fn Fleet.is_driving(self, name: Str) -> Bool {
  claim every id: RunId {
    if @has_on(id, name) and @journey(id, name) is some(journey) {
      result == (journey.drove_at is some(at) and @buses.get(name)?.reported_at == at)
    }
  }

  bus = @buses.get(name) else return false
  run = bus.last_run else return false
  @journeys.get(run)?.get(name) is some(journey) and bus.is_driving(journey)
}

// If the bus is driving a trip, it's as if it had never named those that may be mistakes.
fn Fleet.forget_wrong_keys(edit self, bus: Str) {
  claim identical(self, Fleet { ..old self, journeys: @journeys, unbegun: @unbegun })
  claim every id: RunId, name: Text {
    before = (old self).journey(id, name)
    if name == bus and (old self).is_driving(bus) and is_wrong_key(before) {
      @journey(id, name) is none
    } else {
      identical(@journey(id, name), before)
    }
  }

  if not @is_driving(bus) { return }
  runs = @unbegun.swap_remove(bus) else return
  for run in runs {
    invariant every id: RunId, name: Text {
      before = (old self).journey(id, name)
      if name == bus and not _rest.has(id) and is_wrong_key(before) {
        @journeys.get(id)?.get(name) is none
      } else {
        identical(@journeys.get(id)?.get(name), before)
      }
    }

    forget_if_mistaken(edit @journeys, run, bus)
  }
}

fn forget_if_mistaken(edit journeys: Journeys, run: RunId, bus: Str) {
  claim every id: RunId, name: Text {
    before = (old journeys).get(id)?.get(name)
    if id == run and name == bus and is_wrong_key(before) {
      journeys.get(id)?.get(name) is none
    } else {
      identical(journeys.get(id)?.get(name), before)
    }
  }

  edit by_bus = journeys.get(run) else return
  by_bus.retain((name, journey) => name != bus or not journey.may_be_mistaken())
}
