// What becomes of a saved trip when the server starts, perhaps with another timetable.
import ./timetable { Timetable, TripId }
import ./trip { Trip }

pub type Fate =
  | kept
  | forgotten   // So it follows the new timetable.
  | in_the_way  // The server mustn't start.

pub fn fate(timetable: Timetable, id: TripId, trip: Trip, moment: Moment) -> Fate {
  if not timetable.alters(id.1, trip) { return :kept }
  now = timetable.minutes_into(id.0, moment)
  is_in_the_way = if timetable.starts.has(id.1) {
    is_awaited(trip, now)
  } else {
    needs_its_start(trip, now)
  }

  if is_in_the_way { return :in_the_way }
  if is_idle(trip) { :forgotten } else { :kept }
}

// Such a start can neither be dropped, nor be read in another time zone.
pub fn needs_its_start(trip: Trip, now: Int) -> Bool {
  is_awaited(trip, now) or is_under_way(trip, now)
}

fn is_awaited(trip: Trip, now: Int) -> Bool {
  claim result == trip.has_request_ahead(now)

  trip.stops.any(stop => stop.left is none and not stop.requests.is_empty())
    and has_time_to_come(trip, now)
}

fn is_under_way(trip: Trip, now: Int) -> Bool {
  claim result == trip.is_running(now)

  trip.stops.first()?.left is not none
    and trip.stops.last()?.left is none
    and has_time_to_come(trip, now)
}

// A bus may never report its last stops, so a trip only counts until its times are past.
fn has_time_to_come(trip: Trip, now: Int) -> Bool {
  claim result == trip.has_time_from(now)

  trip.stops.any(stop => stop.held_until() >= now)
}

fn is_idle(trip: Trip) -> Bool {
  trip.stops.all(stop => stop.left is none and stop.requests.is_empty())
}
