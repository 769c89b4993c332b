// Carries out commands on the State, and returns their replies. Nothing here waits.
import ./answer { answer }
import ./duty {
  adds_only_possible_departures, keeps_departures_in_order, keeps_reports, keeps_riders_aboard,
  keeps_timetable, Duty,
}
import ./forecast { Wait }
import ./links { Link }
import ./protocol { Change }
import ./rejection { Rejection }
import ./replies { Reply }
import ./request { Feeder }
import ./state { State }
import ./stop { strands_no_rider }
import ./timetable { Timetable, TripId }
import ./trip { Trip }
import ./units { Name, Now, Turn }

// `route` is the one whose token the caller gave.
pub data Session { timetable: read Timetable, route: Text }

fn Session.is_own_bus(self) -> Bool { @route == @timetable.file.route }

// A caller can only name its own route's buses.
fn Session.feeder(self, bus: Name) -> Feeder { Feeder { route: @route, bus } }

fn Session.now_for(self, id: TripId, moment: Moment) -> Now {
  @timetable.minute_of(id.0, moment) else fail Rejection.date
}

// A trip that a command names, and the present on its day.
data NamedTrip { trip: Trip, now: Now }

// Rejects a trip whose day isn't open, and then one that's neither saved nor in the timetable.
fn Session.find_trip(self, state: State, id: TripId, moment: Moment) -> NamedTrip {
  now = @now_for(id, moment)
  NamedTrip { trip: state.trip(@timetable, id), now }
}

table is_for_own_bus(change: Change) -> Bool {
  :depart or :departed(_) or :stay or :count(_)            => true
  :ask(_, _) or :accept(_, _) or :release(_) or :cancel(_) => false
}

pub fn Session.apply(
  self,
  edit state: State,
  moment: Moment,
  id: TripId,
  stop: Name,
  change: Change,
) -> Reply {
  // No other duty is touched, nor any link, and a command that's rejected changes nothing.
  claim every other: TripId {
    (old state).shares_duty(id, other)
      or state.keeps(old state, other)
      or state.is_past(other, @timetable, moment)
  }

  claim every other: TripId {
    state.link_from(other) == (old state).link_from(other)
      or @timetable.is_never_open(other.0, moment)
  }

  claim if fails { identical(state, old state) }

  // What's saved for this duty is what the caller may do to it, and what the caller is told.
  claim if succeeds {
    @timetable.minute_of(id.0, moment) is some(now) and any after: Duty {
      state.holds(after)
        and after.is_settled(now)
        and adds_only_possible_departures((old state).duty(@timetable, id), after, now)
        and any at in 0..after.stops.size {
          after.is_stop(at, id, stop)
            and @is_told_the_truth(result, change, after, at, now)
            and @may_make(change, at, (old state).duty(@timetable, id), after)
        }
    }
  }

  if is_for_own_bus(change) != @is_own_bus() { fail Rejection.role }
  now = @now_for(id, moment)
  var duty = state.duty(@timetable, id)
  at = duty.find_stop(id, stop)
  reply = @change_duty(edit duty, at, change, now)
  state.save(duty, now)
  state.forget_days_long_before(id.0, @timetable, moment)
  reply
}

fn Session.change_duty(self, edit duty: Duty, at: Size, change: Change, now: Now) -> Reply {
  require at < duty.stops.size
  proved require is_for_own_bus(change) == @is_own_bus()

  claim if succeeds { @may_make(change, at, old duty, duty) }
  claim if succeeds { adds_only_possible_departures(old duty, duty, now) }
  claim if succeeds {
    duty.is_settled(now) and @is_told_the_truth(result, change, duty, at, now)
  }

  reply: Reply = match change {
    :depart => :clearance(duty.depart(at, now))
    :departed(times) => {
      duty.report_departures(at, times, now)
      :done
    }
    :stay => {
      duty.stay(at)
      :done
    }
    :count(alighting) => {
      duty.recount(at, alighting)
      :done
    }
    :ask(bus, estimate) => {
      duty.ask(at, @feeder(bus), estimate)

      // The answer depends on what's granted, so here the duty is reconsidered before the reply.
      duty.reconsider(now)
      return :answer(answer(duty, at, @feeder(bus), estimate, now))
    }
    :accept(bus, until) => {
      duty.accept(@feeder(bus), Wait { at, until }, now)
      :promise(duty.stops[at].promises[@feeder(bus)])
    }
    :release(bus) => {
      duty.release(at, @feeder(bus))
      :done
    }
    :cancel(bus) => {
      duty.cancel(at, @feeder(bus))
      :done
    }
  }

  // Any change can make room for a wait that was refused.
  duty.reconsider(now)
  reply
}

pub fn Session.link(
  self,
  edit state: State,
  moment: Moment,
  id: TripId,
  next: TripId,
  turn: Turn,
) -> Reply {
  // Only this route's bus makes a link.
  claim if succeeds {
    @route == @timetable.file.route
      and next.0 == id.0
      and state.link_from(id) == Link { next: next.1, turn }
  }

  claim if fails { identical(state, old state) }
  claim @keeps_promises_and_other_links(id, old state, state, moment)

  // No other duty is touched.
  claim every other: TripId {
    state.shares_duty(id, other)
      or state.keeps(old state, other)
      or state.is_past(other, @timetable, moment)
  }

  if not @is_own_bus() { fail Rejection.role }
  earlier = @find_trip(state, id, moment)
  later = @find_trip(state, next, moment)
  if next.0 != id.0 or not earlier.trip.can_lead_to(later.trip, turn) { fail Rejection.link }

  var links = state.links_on(id.0)
  links.add(id.1, Link { next: next.1, turn })
  if later.trip.stops[0].left is not none { fail Rejection.left }
  state.set_links(id.0, links)
  state.reconsider(@timetable, id, earlier.now)
  state.forget_days_long_before(id.0, @timetable, moment)
  :done
}

pub fn Session.unlink(self, edit state: State, moment: Moment, id: TripId) -> Reply {
  // Only this route's bus removes a link.
  claim if succeeds {
    @route == @timetable.file.route and state.link_from(id) is none
  }

  claim if fails { identical(state, old state) }
  claim @keeps_promises_and_other_links(id, old state, state, moment)

  // No other duty is touched.
  claim every other: TripId {
    state.shares_duty(id, other)
      or ((old state).link_from(id) is some(link) and state.shares_duty((id.0, link.next), other))
      or state.keeps(old state, other)
      or state.is_past(other, @timetable, moment)
  }

  if not @is_own_bus() { fail Rejection.role }
  now = @find_trip(state, id, moment).now
  if state.link_from(id) is some(link) {
    state.unlink(id)
    state.reconsider(@timetable, (id.0, link.next), now)
  }

  state.reconsider(@timetable, id, now)
  state.forget_days_long_before(id.0, @timetable, moment)
  :done
}

pub fn Session.plan(self, state: State, moment: Moment, id: TripId) -> Text {
  now = @now_for(id, moment)
  replies.for_plan(state.duty(@timetable, id), id, state.link_from(id), now)
}

// ## The terms of the claims

// A command at the stop with index `at` can only give up the promise, or change the request, of the
// caller's own bus there. Only this route's bus can change a count or a departure. DEPARTED records
// just the ones that it reports, and only STAY takes one back.
spec fn Session.may_make(self, change: Change, at: Int, before: Duty, after: Duty) -> Bool {
  keeps_timetable(before, after)
    and keeps_departures_in_order(before, after)
    and (if change is :stay {
      @route == @timetable.file.route and after.has_taken_back(before, at)
    } else {
      keeps_riders_aboard(before, after)
    })
    and (keeps_reports(before, after)
      or (@route == @timetable.file.route and change is :depart | :departed(_) | :stay | :count(_)))
    and (if change is :departed(times) { after.has_recorded(before, at, times) })
    and every i, was in before.stops {
      every feeder: Feeder {
        is_callers = i == at and feeder.route == @route
        keeps_request = after.stops[i].requests.get(feeder) == was.requests.get(feeder)
        keeps_promise = if was.promises.get(feeder) is some(time) {
          after.stops[i].promises.get(feeder) is some(kept) and kept >= time
        } else {
          true
        }

        match change {
          :ask(bus, _) if is_callers and bus == feeder.bus => keeps_promise
          :release(bus) if is_callers and bus == feeder.bus =>
            keeps_request and strands_no_rider(feeder, was, after.stops[i])
          :cancel(bus) if is_callers and bus == feeder.bus => true
          else => keeps_request and keeps_promise
        }
      }
    }
}

// Every promise stands, and no link changes but the one from this trip, apart from forgetting old
// days. Nor does any request, count or departure.
spec fn Session.keeps_promises_and_other_links(
  self,
  id: TripId,
  before: State,
  after: State,
  moment: Moment,
) -> Bool {
  every other: TripId {
    keeps_link = other == id
      or after.link_from(other) == before.link_from(other)
      or @timetable.is_never_open(other.0, moment)
    keeps_link
      and (after.only_gains_promises(before, other) or after.is_past(other, @timetable, moment))
  }
}

spec fn Session.is_told_the_truth(
  self,
  reply: Reply,
  change: Change,
  duty: Duty,
  at: Int,
  now: Now,
) -> Bool {
  if not (0 <= at < duty.stops.size) { return false }
  stop = duty.stops[at]
  match change {
    :depart => reply is :clearance(clearance) and stop.agrees_with(clearance, now)
    :count(alighting) => reply is :done and stop.alighting == alighting
    :ask(bus, estimate) => reply is :answer(told)
      and (stop.left is not none or stop.requests.get(Feeder { route: @route, bus }) == estimate)
      and told.is_true_of(duty, at, Feeder { route: @route, bus }, estimate, now)
    :accept(bus, until) => reply is :promise(time)
      and stop.promises.get(Feeder { route: @route, bus }) is some(saved)
      and until <= time <= saved
    :departed(_) | :stay | :release(_) => reply is :done
    :cancel(bus) => reply is :done and not stop.requests.has(Feeder { route: @route, bus })
  }
}
