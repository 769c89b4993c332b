// What becomes of a saved trip when the server starts, perhaps with another timetable.
import ./timetable { Timetable, TripId }
import ./trip { Trip }

pub type Fate =
  | kept
  | forgotten   // So it follows the new timetable.
  | in_the_way  // The server mustn't start.

pub fn fate(timetable: Timetable, id: TripId, trip: Trip, moment: Moment) -> Fate {
  if not timetable.alters(id.1, trip) { return :kept }
  if is_awaited(trip, timetable.minutes_into(id.0, moment)) { return :in_the_way }
  if is_idle(trip) { :forgotten } else { :kept }
}

// A bus may never report its last stops, so a request only counts until the trip's times are past.
fn is_awaited(trip: Trip, now: Int) -> Bool {
  trip.stops.any(stop => stop.left is none and not stop.requests.is_empty())
    and trip.stops.any(stop => stop.held_until() >= now)
}

fn is_idle(trip: Trip) -> Bool {
  trip.stops.all(stop => stop.left is none and stop.requests.is_empty())
}
