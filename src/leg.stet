// Where one trip lies in its duty.
import ./headways { Headways }
import ./timetable { TripId }

pub data Leg {
  id: TripId,
  first: Size,  // It has the duty's stops from this index until just before `end`.
  end: Size,
  headways: Headways,     // As they're saved with the trip.
  other_buses: Headways,  // The same, without the trips that this bus runs itself.
}

pub spec fn leg_of(legs: [Leg], at: Int) -> Leg? {
  legs.first_where(leg => leg.first <= at < leg.end)
}

// The trip that has the duty's stop with index `at`.
pub fn leg_at(legs: [Leg], at: Size) -> read Leg {
  claim leg_of(legs, at) == result

  legs.first_where(leg => leg.first <= at < leg.end) else panic("each stop is on a trip")
}
