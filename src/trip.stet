// One journey of the bus along its route, as it's saved. It only changes as part of a Duty.
import server/store
import ./headways { Headways }
import ./stop { Stop }
import ./units { Minute, Minutes, Turn }

// The minutes for which promises keep the bus at its stop, each of which counts once it has passed.
// It could have left at `from` had there been no promises, and its last WAIT was for `until`.
pub data Waited { from: Minute, until: Minute }

pub type Trip {
  pub readonly stops: List<Stop>,
  pub readonly headways: Headways,
  pub readonly waited: Waited? = none,
}

pub Trip is store.Row {
  version = 2
  waited as "hold"

  // Only the next bus was saved, so these trips are weighed as they were before.
  fn upgrade(take old: TripV1) -> Trip {
    headways = Headways { later: [old.headway], after_last: 0 }
    Trip { stops: old.stops, headways, waited: old.hold }
  }
}

data TripV1 { stops: List<Stop>, headway: Minutes, hold: Waited? = none }
pub TripV1 is store.Row

pub fn Trip.new(take stops: List<Stop>, take headways: Headways, waited: Waited? = none) -> Trip {
  Trip { stops, headways, waited }
}

// Whether one bus could run this trip and then that one, on the same day.
pub fn Trip.can_lead_to(self, next: Trip, turn: Turn) -> Bool {
  @stops.map(stop => stop.name) == next.stops.map(stop => stop.name)
    and @stops[@stops.size - 1].scheduled + turn <= next.stops[0].scheduled
}

// ## The terms of the claims

// Whether the bus has yet to make a wait that's promised until this minute or later.
pub spec fn Trip.has_promise_from(self, now: Int) -> Bool {
  any stop in @stops {
    stop.left is none and any _, time in stop.promises { time >= now }
  }
}

// Whether any of its times or promises is in this minute or later.
pub spec fn Trip.has_time_from(self, now: Int) -> Bool {
  any stop in @stops {
    stop.scheduled >= now or any _, time in stop.promises { time >= now }
  }
}

pub spec fn Trip.has_request_ahead(self, now: Int) -> Bool {
  @has_time_from(now) and any stop in @stops { stop.left is none and not stop.requests.is_empty() }
}

// The bus has left its first stop but not its last, and isn't yet past all of its times.
pub spec fn Trip.is_under_way(self, now: Int) -> Bool {
  @has_time_from(now) and @stops.first()?.left is not none and @stops.last()?.left is none
}

// Its stops have the same times, counts, requests and departures, and have lost no promise. Its
// headways may differ.
pub spec fn Trip.stops_only_gain_promises(self, before: Trip) -> Bool {
  @stops.size == before.stops.size
    and every at, stop in before.stops { @stops[at].only_gains_promises(stop) }
}
