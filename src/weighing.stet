// Decides whether the bus may make a wait. Nothing here changes a duty.
part proofs/weighing

import ./forecast { Basis, departure, departures, Wait }
import ./leg { Leg, leg_at, leg_of }
import ./stop { riders_only_gather, Stop }
import ./timetable { TripId }
import ./units { Minute, Name, Now }

// Both are in rider-minutes.
pub data Balance { saved: Int, cost: Int }

pub type Refusal =
  | breaks_promise(stop: Name)
  | costs_too_much(Balance)
  | breaks_promise_on(trip: TripId, stop: Name)  // A later trip of the duty.

pub type Verdict = allowed(Balance) | refused(Refusal)

// The duty without any further wait: when the bus leaves each stop, and how many change onto it.
type Baseline { times: List<Int>, changing: List<Int> }

fn Baseline.new(stops: [Stop], now: Now, basis: Basis) -> Baseline {
  claim result.describes(stops, now, basis)

  times = departures(stops, now, basis)
  Baseline { changing: List.filled_by(stops.size, at => stops[at].ready_by(times[at])), times }
}

spec fn Baseline.describes(self, stops: [Stop], now: Now, basis: Basis) -> Bool {
  @times.size == stops.size and @changing.size == stops.size and every at, stop in stops {
    @times[at] == departure(stops, now, basis, none, at)
      and @changing[at] == stop.changing_by(@times[at])
  }
}

// A duty that's ready to have waits tried on it. Finding one offer may try thousands.
pub type Scales {
  pub readonly stops: [Stop],
  pub readonly legs: [Leg],
  pub readonly now: Now,
  pub readonly since: Now,  // The present, less the minutes that the bus has been kept waiting.
  as_promised: Baseline,
  unpromised: Baseline,
  unheld: Baseline,
}
  claim @as_promised.describes(@stops, @now, :as_promised)
  claim @unpromised.describes(@stops, @now, :unpromised)
  claim @unheld.describes(@stops, @since, :unpromised)

pub fn Scales.new(stops: [Stop], legs: [Leg], now: Now, since: Now) -> Scales {
  as_promised = Baseline(stops, now, :as_promised)
  unpromised = Baseline(stops, now, :unpromised)
  unheld = Baseline(stops, since, :unpromised)
  Scales { stops, legs, now, since, as_promised, unpromised, unheld }
}

// A wait has to be worth adding to the promises that stand, and also be worth making without them,
// since it will still hold the bus if they're given up. An allowed one's balance is what it adds.
pub fn Scales.weigh(self, wait: Wait) -> Verdict {
  require wait.at < @stops.size and @stops[wait.at].left is none

  claim (result is :allowed(_)) == is_allowed(@stops, @legs, @now, @since, wait)
  claim if result is :allowed(balance) {
    balance.saved - balance.cost == gain(@stops, @legs, @now, :as_promised, wait)
  }

  if @first_broken_promise(wait) is some(at) {
    leg = leg_at(@legs, at)
    if leg.first <= wait.at { return :refused(:breaks_promise(@stops[at].name)) }
    return :refused(:breaks_promise_on(leg.id, @stops[at].name))
  }

  added = @weigh_cost(@now, :as_promised, @as_promised, wait)
  if added is :refused(_) { return added }
  alone = @weigh_cost(@now, :unpromised, @unpromised, wait)
  if alone is :refused(_) { return alone }

  // The minutes that have been waited count too, or a wait could grow by one each minute.
  if @since == @now or wait.until <= @unpromised.times[wait.at] { return added }
  whole = @weigh_cost(@since, :unpromised, @unheld, wait)
  if whole is :refused(_) { whole } else { added }
}

// No wait at this stop is allowed past this time.
pub fn Scales.horizon(self, at: Size) -> Int {
  require at < @stops.size

  claim every until: Minute {
    if is_allowed(@stops, @legs, @now, @since, Wait { at, until }) { until <= result }
  } by {
    if delays_bus(@stops, @now, :as_promised, Wait { at, until }) {
      no_wait_is_pointless(@stops, @legs, @now, :as_promised, Wait { at, until })
    }
  }

  next_bus(@stops, @legs, @now, :as_promised, @as_promised, at)
}

// The wait is taken by itself, so that it can't hide behind a promise that's later given up.
fn Scales.first_broken_promise(self, wait: Wait) -> Size? {
  require wait.at < @stops.size and @stops[wait.at].left is none

  claim (result is none) == spares_later_promises(@stops, @now, wait)

  soonest = @unpromised.times
  var leaves = max(wait.until, soonest[wait.at])
  proof wait_only_delays_what_follows(@stops, @now, :unpromised, wait, wait.at - 1)
  for at in wait.at + 1..@stops.size {
    invariant leaves == departure(@stops, @now, :unpromised, wait, at - 1)
    invariant every earlier in wait.at + 1..at { spares_promises_at(@stops, @now, wait, earlier) }

    proof wait_only_delays_what_follows(@stops, @now, :unpromised, wait, at - 1)
    leaves = delayed_departure(@stops[at], soonest[at], leaves - @stops[at - 1].scheduled)
    if leaves > soonest[at] and @stops[at].has_promise_before(leaves) { return at }
  }

  none
}

// When the bus leaves a stop that it would have left at `usual`, if it left the one before late.
fn delayed_departure(stop: Stop, usual: Int, delay: Int) -> Int {
  stop.left else max(usual, stop.scheduled + stop.remaining_delay(delay))
}

// Compares the duty with this wait to the duty without it.
fn Scales.weigh_cost(self, now: Now, basis: Basis, before: Baseline, wait: Wait) -> Verdict {
  require wait.at < @stops.size and @stops[wait.at].left is none
  proved require before.describes(@stops, now, basis)

  claim (result is :allowed(_)) == is_worth_it(@stops, @legs, now, basis, wait)
  claim if result is :allowed(balance) {
    balance.saved - balance.cost == gain(@stops, @legs, now, basis, wait)
  }

  // If the bus will be there until then anyway, there's no wait to weigh.
  if wait.until <= before.times[wait.at] { return :allowed(Balance { saved: 0, cost: 0 }) }

  next = next_bus(@stops, @legs, now, basis, before, wait.at)
  balance = Balance {
    saved: minutes_saved(@stops[wait.at], next, before.times[wait.at], wait.until),
    cost: minutes_lost(@stops, @legs, now, basis, before, wait),
  }

  if balance.saved > balance.cost { :allowed(balance) } else { :refused(:costs_too_much(balance)) }
}

// Each rider who only catches the bus because it waits is spared the time until the next one.
fn minutes_saved(stop: Stop, next: Int, from: Int, until: Minute) -> Int {
  (stop.ready_by(until) - stop.ready_by(from)) * max(next - until, 0)
}

// The next bus may be this very one, on a later trip, and then it comes when it's projected to.
fn next_bus(stops: [Stop], legs: [Leg], now: Now, basis: Basis, before: Baseline, at: Size) -> Int {
  proved require at < stops.size and before.describes(stops, now, basis)

  claim result == next_bus_due(stops, legs, now, basis, at)

  leg = leg_at(legs, at)
  (missed, due) = (before.times[at], stops[at].scheduled)
  other = leg.other_buses.next_bus(missed - due)
  for again in at..stops.size by leg.end - leg.first {
    own = before.times[again]
    if own > missed {
      return if other is some(gap) { min(own, due + gap) } else { own }
    }
  }

  if other is some(gap) { due + gap } else { missed + leg.other_buses.after_last }
}

fn minutes_lost(
  stops: [Stop],
  legs: [Leg],
  now: Now,
  basis: Basis,
  before: Baseline,
  wait: Wait,
) -> Int {
  proved require wait.at < stops.size and stops[wait.at].left is none
  proved require before.describes(stops, now, basis) and delays_bus(stops, now, basis, wait)

  claim result == cost(stops, legs, now, basis, wait)

  trip_start = leg_at(legs, wait.at).first
  var total = 0, leaves: Int = wait.until
  proof wait_only_delays_what_follows(stops, now, basis, wait, wait.at - 1)
  for at, stop in stops {
    invariant total == range_list(0, at).sum(i => cost_at(stops, legs, now, basis, wait, i))
    invariant leaves == departure(stops, now, basis, wait, max(at - 1, wait.at))

    proof wait_only_delays_what_follows(stops, now, basis, wait, at - 1)

    // Riders lose whatever the slack hasn't made up by the time that they get off.
    if at > wait.at {
      due = stops[at - 1].scheduled
      added = stop.remaining_delay(leaves - due) - stop.remaining_delay(before.times[at - 1] - due)
      total += stop.alighting * added
      leaves = delayed_departure(stop, before.times[at], leaves - due)
    }

    // Nobody says where riders who change get off, so they lose the most that they could. Those
    // of earlier trips have got off already.
    if at >= trip_start {
      total += before.changing[at] * (leaves - before.times[max(at, wait.at)])
    }
  }

  total
}

// ## The terms of the claims

pub spec fn delays_bus(stops: [Stop], now: Now, basis: Basis, wait: Wait) -> Bool {
  wait.until > departure(stops, now, basis, none, wait.at)
}

spec fn added_delay(stops: [Stop], now: Now, basis: Basis, wait: Wait, at: Int) -> Int {
  departure(stops, now, basis, wait, at) - departure(stops, now, basis, none, at)
}

// Even as the only wait, it lets the bus leave the stop by every time that's promised there, or as
// soon as it could have anyway.
spec fn spares_promises_at(stops: [Stop], now: Now, wait: Wait, at: Int) -> Bool {
  stop = stops.get(at) else return true
  alone = departure(stops, now, :unpromised, wait, at)
  alone <= departure(stops, now, :unpromised, none, at)
    or every _, promised in stop.promises { alone <= promised }
}

pub spec fn spares_later_promises(stops: [Stop], now: Now, wait: Wait) -> Bool {
  every at in wait.at + 1..stops.size { spares_promises_at(stops, now, wait, at) }
}

spec fn riders_gained(stops: [Stop], now: Now, basis: Basis, wait: Wait) -> Int {
  stop = stops.get(wait.at) else return 0
  stop.changing_by(wait.until) - stop.changing_by(departure(stops, now, basis, none, wait.at))
}

// When the first bus is due that a rider could catch at this stop, if they missed this one.
spec fn next_bus_due(stops: [Stop], legs: [Leg], now: Now, basis: Basis, at: Int) -> Int {
  stop = stops.get(at) else return 0
  leg = leg_of(legs, at) else return 0
  missed = departure(stops, now, basis, none, at)
  own = first_return(stops, now, basis, at, leg.end - leg.first, missed)
  match (own, leg.other_buses.first_after(missed - stop.scheduled)) {
    (some(time), some(gap)) => min(time, stop.scheduled + gap)
    (some(time), none) => time
    (none, some(gap)) => stop.scheduled + gap
    (none, none) => missed + leg.other_buses.after_last
  }
}

// When this bus first leaves a stop after `missed`, on this trip or a later one. Each trip of a
// duty has the same list of stops, which has this `size`.
spec fn first_return(
  stops: [Stop],
  now: Now,
  basis: Basis,
  at: Int,
  size: Int,
  missed: Int,
) -> Int? {
  decreases stops.size - at

  if at >= stops.size or size <= 0 { return none }
  time = departure(stops, now, basis, none, at)
  if time > missed { time } else { first_return(stops, now, basis, at + size, size, missed) }
}

pub spec fn saving(stops: [Stop], legs: [Leg], now: Now, basis: Basis, wait: Wait) -> Int {
  spared = max(next_bus_due(stops, legs, now, basis, wait.at) - wait.until, 0)
  riders_gained(stops, now, basis, wait) * spared
}

spec fn lateness_on_arrival(stops: [Stop], now: Now, basis: Basis, wait: Wait?, at: Int) -> Int {
  if not (0 < at < stops.size) { return 0 }
  max(departure(stops, now, basis, wait, at - 1) - stops[at - 1].scheduled - stops[at].slack, 0)
}

// What the riders who get off at a stop lose, and those who change onto the bus there.
spec fn cost_at(stops: [Stop], legs: [Leg], now: Now, basis: Basis, wait: Wait, at: Int) -> Int {
  stop = stops.get(at) else return 0
  later_by = lateness_on_arrival(stops, now, basis, wait, at)
    - lateness_on_arrival(stops, now, basis, none, at)
  is_earlier_trip = leg_of(legs, wait.at) is some(leg) and at < leg.first
  changing = if is_earlier_trip {
    0
  } else {
    stop.changing_by(departure(stops, now, basis, none, at))
  }

  stop.alighting * later_by + changing * added_delay(stops, now, basis, wait, max(at, wait.at))
}

pub spec fn cost(stops: [Stop], legs: [Leg], now: Now, basis: Basis, wait: Wait) -> Int {
  range_list(0, stops.size).sum(at => cost_at(stops, legs, now, basis, wait, at))
}

pub spec fn gain(stops: [Stop], legs: [Leg], now: Now, basis: Basis, wait: Wait) -> Int {
  if not delays_bus(stops, now, basis, wait) { return 0 }
  saving(stops, legs, now, basis, wait) - cost(stops, legs, now, basis, wait)
}

pub spec fn is_worth_it(stops: [Stop], legs: [Leg], now: Now, basis: Basis, wait: Wait) -> Bool {
  not delays_bus(stops, now, basis, wait)
    or saving(stops, legs, now, basis, wait) > cost(stops, legs, now, basis, wait)
}

pub spec fn is_allowed(stops: [Stop], legs: [Leg], now: Now, since: Now, wait: Wait) -> Bool {
  spares_later_promises(stops, now, wait)
    and is_worth_it(stops, legs, now, :as_promised, wait)
    and is_worth_it(stops, legs, now, :unpromised, wait)
    and (not delays_bus(stops, now, :unpromised, wait)
      or is_worth_it(stops, legs, since, :unpromised, wait))
}
