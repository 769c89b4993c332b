// Carries out commands on the State, and returns their replies. Nothing here waits.
import ./protocol { Change }
import ./rejection { Rejection }
import ./state { State }
import ./timetable { Timetable, TripId }
import ./units { format_time, Name }

pub fn apply(
  edit state: State,
  timetable: Timetable,
  moment: Moment,
  id: TripId,
  stop: Name,
  change: Change,
) -> Text {
  now = timetable.minute_of(id.0, moment) else fail Rejection.date
  var trip = state.trip(timetable, id)
  at = trip.find_stop(stop)
  reply = match change {
    :depart => match trip.depart(at, now) {
      :go(left) => "GO {format_time(left)}"
      :wait(until) => "WAIT {format_time(until)}"
    }
  }

  state.save(id, trip)
  reply
}
