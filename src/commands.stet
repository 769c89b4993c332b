// Carries out commands on the State, and returns their replies. Nothing here waits.
import ./forecast
import ./protocol { Change }
import ./rejection { Rejection }
import ./state { State }
import ./timetable { Timetable, TripId }
import ./units { format_time, Name, Now }

// `route` is the one whose token the caller gave.
pub data Session { timetable: read Timetable, route: Text }

fn Session.is_own_bus(self) -> Bool { @route == @timetable.route }

fn Session.now_for(self, id: TripId, moment: Moment) -> Now {
  @timetable.minute_of(id.0, moment) else fail Rejection.date
}

table is_for_own_bus(change: Change) -> Bool { :depart or :count(_) => true }

pub fn Session.apply(
  self,
  edit state: State,
  moment: Moment,
  id: TripId,
  stop: Name,
  change: Change,
) -> Text {
  if is_for_own_bus(change) != @is_own_bus() { fail Rejection.role }
  now = @now_for(id, moment)
  var trip = state.trip(@timetable, id)
  at = trip.find_stop(stop)
  reply = match change {
    :depart => match trip.depart(at, now) {
      :go(left) => "GO {format_time(left)}"
      :wait(until) => "WAIT {format_time(until)}"
    }
    :count(alighting) => {
      trip.recount(at, alighting)
      "OK"
    }
  }

  state.save(id, trip)
  reply
}

pub fn Session.plan(self, state: State, moment: Moment, id: TripId) -> Text {
  now = @now_for(id, moment)
  trip = state.trip(@timetable, id)
  times = forecast.departures(trip.stops, now)
  var reply = "PLAN {trip.stops.size}"
  for at, stop in trip.stops {
    verb = if stop.left is none { "leaves" } else { "left" }
    reply.add("\n{stop.name} {format_time(stop.scheduled)} {verb}={format_time(times[at])}")
    reply.add(" alighting={stop.alighting}")
  }

  reply
}
