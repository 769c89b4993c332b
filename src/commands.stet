// Carries out commands on the State, and returns their replies. Nothing here waits.
import ./protocol { Change }
import ./rejection { Rejection }
import ./state { State }
import ./timetable { Timetable, TripId }
import ./units { format_time, Name }

// `route` is the one whose token the caller gave.
pub data Session { timetable: read Timetable, route: Text }

fn Session.is_own_bus(self) -> Bool { @route == @timetable.route }

table is_for_own_bus(change: Change) -> Bool { :depart => true }

pub fn Session.apply(
  self,
  edit state: State,
  moment: Moment,
  id: TripId,
  stop: Name,
  change: Change,
) -> Text {
  if is_for_own_bus(change) != @is_own_bus() { fail Rejection.role }
  now = @timetable.minute_of(id.0, moment) else fail Rejection.date
  var trip = state.trip(@timetable, id)
  at = trip.find_stop(stop)
  reply = match change {
    :depart => match trip.depart(at, now) {
      :go(left) => "GO {format_time(left)}"
      :wait(until) => "WAIT {format_time(until)}"
    }
  }

  state.save(id, trip)
  reply
}
