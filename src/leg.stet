// Where one trip lies in its duty.
import ./headways { Headways }
import ./stop { Stop }
import ./timetable { TripId }
import ./trip { Trip }

pub data Leg {
  id: TripId,
  first: Size,  // It has the duty's stops from this index until just before `end`.
  end: Size,
  headways: Headways,     // As they're saved with the trip.
  other_buses: Headways,  // The same, without the trips that this bus runs itself.
}

pub spec fn leg_of(legs: [Leg], at: Int) -> Leg? {
  legs.first_where(leg => leg.first <= at < leg.end)
}

// The trip that has the duty's stop with index `at`.
pub fn leg_at(legs: [Leg], at: Size) -> read Leg {
  claim leg_of(legs, at) == result

  legs.first_where(leg => leg.first <= at < leg.end) else panic("each stop is on a trip")
}

// Whether its part of the duty's stops is that trip. Only the slack of a turn may differ.
pub spec fn Leg.spans(self, trip: Trip, stops: [Stop]) -> Bool {
  @headways == trip.headways
    and @first + trip.stops.size == @end <= stops.size
    and every at, stop in trip.stops {
      stops[@first + at].differs_only_in_slack(stop)
        and (stops[@first + at].slack == stop.slack or (at == 0 and @first > 0))
    }
}

// The least time in which the bus can leave its first stop, after leaving the one before.
pub spec fn Leg.turn_before(self, stops: [Stop]) -> Int? {
  (previous, stop) = (try stops.get(@first - 1), try stops.get(@first))
  stop.scheduled - previous.scheduled - stop.slack
}
