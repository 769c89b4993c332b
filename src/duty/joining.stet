// Joins saved trips into a duty, and parts them again to be saved.
part of duty

// One of a duty's trips, and the minutes that the bus needs after it if another follows.
pub data Run { id: TripId, trip: Trip, turn: Turn = 0 }

pub fn Duty.new(runs: [Run]) -> Duty {
  proved require every i, run in runs {
    every j in 0..i { runs[j].id != run.id }
  }

  claim joins(runs, result.stops, result.legs)
  claim every leg in result.legs { knows_other_buses(leg, runs) }
  claim if runs.size == 1 { result.waited == runs[0].trip.waited }

  starts = Set.of(runs.map(run => Int(run.id.1)))
  prove every start: Int {
    starts.has(start) == any run in runs { run.id.1 == start }
  }

  var stops = List<Stop>(), legs = List<Leg>(), waited: Waited? = none
  for i, run in runs {
    invariant are_end_to_end(legs, stops.size) and joins(runs[..i], stops, legs)

    first = stops.size
    if has_reached(stops, first) { waited = run.trip.waited }
    stops.extend(run.trip.stops)
    if i > 0 {
      gap = stops[first].scheduled - stops[first - 1].scheduled
      stops[first] = stops[first].with_slack(gap - runs[i - 1].turn)
    }

    other_buses = run.trip.headways.without(starts, run.id.1)
    legs.push(Leg { id: run.id, first, end: stops.size, headways: run.trip.headways, other_buses })
    prove knows_other_buses(legs[i], runs)
  }

  Duty { stops, legs, waited }
}

// One of its trips, as it's saved. The minutes waited go with the trip that the bus is on. Its
// first stop keeps the slack of the turn, which has no effect once it's unlinked.
pub fn Duty.trip(self, leg: Leg) -> Trip {
  claim if @legs.has(leg) { @has_trip(leg, result) }

  is_over = leg.end < @stops.size and has_reached(@stops, leg.end)
  waited = if has_reached(@stops, leg.first) and not is_over { @waited } else { none }
  Trip(@stops[leg.first..leg.end], leg.headways, waited)
}

// Whether the bus has left the stop before this one.
fn has_reached(stops: [Stop], at: Size) -> Bool { at == 0 or stops[at - 1].left is not none }

// ## The terms of the claims

// The slack before a linked trip's first stop is the timetable's gap, less the turn.
pub spec fn joins(runs: [Run], stops: [Stop], legs: [Leg]) -> Bool {
  legs.size == runs.size and every i, leg in legs {
    leg.id == runs[i].id
      and leg.spans(runs[i].trip, stops)
      and (i == 0 or leg.turn_before(stops) == runs[i - 1].turn)
  }
}

// The buses that are taken to be on time are just the later ones that aren't in the duty.
spec fn knows_other_buses(leg: Leg, runs: [Run]) -> Bool {
  leg.other_buses.after_last == leg.headways.after_last and every gap: Minutes {
    leg.other_buses.later.has(gap)
      == (leg.headways.later.has(gap) and every run in runs { run.id.1 != leg.id.1 + gap })
  }
}

pub spec fn Duty.has_trip(self, leg: Leg, trip: Trip) -> Bool {
  leg.spans(trip, @stops) and (@legs.size > 1 or trip.waited == @waited)
}
