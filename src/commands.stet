// Carries out commands on the State, and returns their replies. Nothing here waits.
import ./answer { answer }
import ./forecast { Wait }
import ./protocol { Change }
import ./rejection { Rejection }
import ./replies
import ./request { Feeder }
import ./state { State }
import ./timetable { Timetable, TripId }
import ./units { Name, Now }

// `route` is the one whose token the caller gave.
pub data Session { timetable: read Timetable, route: Text }

fn Session.is_own_bus(self) -> Bool { @route == @timetable.route }

// A caller can only name its own route's buses.
fn Session.feeder(self, bus: Name) -> Feeder { Feeder { route: @route, bus } }

fn Session.now_for(self, id: TripId, moment: Moment) -> Now {
  @timetable.minute_of(id.0, moment) else fail Rejection.date
}

table is_for_own_bus(change: Change) -> Bool {
  :depart or :count(_)                                     => true
  :ask(_, _) or :accept(_, _) or :release(_) or :cancel(_) => false
}

pub fn Session.apply(
  self,
  edit state: State,
  moment: Moment,
  id: TripId,
  stop: Name,
  change: Change,
) -> Text {
  if is_for_own_bus(change) != @is_own_bus() { fail Rejection.role }
  now = @now_for(id, moment)
  var trip = state.trip(@timetable, id)
  at = trip.find_stop(stop)
  reply = match change {
    :depart => replies.for_clearance(trip.depart(at, now))
    :count(alighting) => {
      trip.recount(at, alighting)
      "OK"
    }
    :ask(bus, estimate) => {
      trip.ask(at, @feeder(bus), estimate)
      trip.reconsider(now)
      replies.for_answer(answer(trip, at, @feeder(bus), estimate, now))
    }
    :accept(bus, until) => {
      trip.accept(@feeder(bus), Wait { at, until }, now)
      replies.for_promise(trip.stops[at].promises[@feeder(bus)])
    }
    :release(bus) => {
      trip.release(at, @feeder(bus))
      "OK"
    }
    :cancel(bus) => {
      trip.cancel(at, @feeder(bus))
      "OK"
    }
  }

  trip.reconsider(now)
  state.save(id, trip, now)
  state.forget_days_long_before(id.0, @timetable, moment)
  reply
}

pub fn Session.plan(self, state: State, moment: Moment, id: TripId) -> Text {
  now = @now_for(id, moment)
  replies.for_plan(state.trip(@timetable, id), now)
}
