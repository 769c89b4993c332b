// The trips that one bus runs in turn, which are projected and weighed as one long trip. A trip
// without links is a duty by itself. The claims on Duty cover the methods in all of its parts.
part duty/joining, duty/granting, duty/departing

import ./forecast { departure, Wait }
import ./leg { Leg, leg_at }
import ./rejection { Rejection }
import ./request { Estimate, Feeder }
import ./stop { changes_only, Clearance, keeps_what_is_needed, Stop }
import ./timetable { TripId }
import ./trip { Trip, Waited }
import ./units { Minute, Minutes, Name, Now, Riders, Turn }
import ./weighing { Scales }

pub type Duty {
  pub readonly stops: List<Stop>,
  pub readonly legs: List<Leg>,
  pub readonly waited: Waited? = none,
}
  claim are_end_to_end(@legs, @stops.size)
  claim every i, leg in @legs {
    every j in 0..i { @legs[j].id != leg.id }
  }

  // Only the two methods by which a feeder gives up its promise can remove or shorten one.
  claim every method except [release, cancel] { keeps_promises(old self, self) }

  // Only a feeder changes a request, and only the bus changes a count or a departure.
  claim every method except [ask, cancel] { keeps_requests(old self, self) }
  claim every method except [recount, depart, report_departures, stay] {
    keeps_reports(old self, self)
  }
  claim every method { keeps_timetable(old self, self) }

  // Riders who have got on count against every later wait, whatever their route says afterward.
  claim every method except [stay] { keeps_riders_aboard(old self, self) }

  // Whatever is recorded or taken back, the bus is never past a stop that it hasn't left.
  claim every method { keeps_departures_in_order(old self, self) }

pub fn Duty.leg(self, id: TripId) -> read Leg {
  @legs.first_where(leg => leg.id == id) else panic("a trip is in its own duty")
}

pub fn Duty.find_stop(self, id: TripId, name: Name) -> Size {
  claim if succeeds { @is_stop(result, id, name) }

  leg = @leg(id)
  at = @stops[leg.first..leg.end].find_where(stop => stop.name == name) else fail Rejection.stop
  leg.first + at
}

// ## The terms of the claims

// Each of this many stops is on just one of the trips.
spec fn are_end_to_end(legs: [Leg], size: Int) -> Bool {
  (legs.last()?.end else 0) == size and every i, leg in legs {
    leg.first == (legs.get(i - 1)?.end else 0) and leg.first <= leg.end <= size
  }
}

spec fn keeps_promises(before: Duty, after: Duty) -> Bool {
  after.stops.size == before.stops.size
    and every at in 0..before.stops.size { after.stops[at].keeps_promises_of(before.stops[at]) }
}

pub spec fn keeps_requests(before: Duty, after: Duty) -> Bool {
  after.stops.size == before.stops.size
    and every at, stop in before.stops { identical(after.stops[at].requests, stop.requests) }
}

// What the bus has reported: its counts, its departures and the minutes that it has waited.
pub spec fn keeps_reports(before: Duty, after: Duty) -> Bool {
  after.waited == before.waited
    and after.stops.size == before.stops.size
    and every at, stop in before.stops {
      after.stops[at].alighting == stop.alighting and after.stops[at].left == stop.left
    }
}

pub spec fn keeps_timetable(before: Duty, after: Duty) -> Bool {
  after.legs == before.legs
    and after.stops.size == before.stops.size
    and every at, stop in before.stops {
      after.stops[at].name == stop.name
        and after.stops[at].scheduled == stop.scheduled
        and after.stops[at].slack == stop.slack
    }
}

pub spec fn keeps_riders_aboard(before: Duty, after: Duty) -> Bool {
  after.stops.size == before.stops.size and every at, stop in before.stops {
    stop.left is none
      or (after.stops[at].left == stop.left and identical(after.stops[at].requests, stop.requests))
  }
}

pub spec fn keeps_departures_in_order(before: Duty, after: Duty) -> Bool {
  not are_left_in_order(before.stops) or are_left_in_order(after.stops)
}

spec fn are_left_in_order(stops: [Stop]) -> Bool {
  every at in 1..stops.size {
    if stops[at].left is some(time) { stops[at - 1].left is some(previous) and previous <= time }
  }
}

// Whether the stop with index `at` is the one with that name on that trip.
pub spec fn Duty.is_stop(self, at: Int, id: TripId, name: Name) -> Bool {
  @stops.get(at)?.name == name and any leg in @legs { leg.id == id and leg.first <= at < leg.end }
}
