// The trips that one bus runs in turn, which are projected and weighed as one long trip. A trip
// without links is a duty by itself.
import ./forecast { departure, Wait }
import ./leg { Leg, leg_at }
import ./rejection { Rejection }
import ./request { Estimate, Feeder }
import ./stop { changes_only, Clearance, keeps_what_is_needed, Stop }
import ./timetable { TripId }
import ./trip { Hold, Trip }
import ./units { Minute, Minutes, Name, Now, Riders, Turn }
import ./weighing { Scales }

const max_requests_per_route = 32  // On one trip.

pub type Duty {
  pub readonly stops: List<Stop>,
  pub readonly legs: List<Leg>,
  pub readonly hold: Hold? = none,
}
  claim are_end_to_end(@legs, @stops.size)
  claim every i, leg in @legs {
    every j in 0..i { @legs[j].id != leg.id }
  }

  // Only the two methods by which a feeder gives up its promise can remove or shorten one.
  claim every method except [release, cancel] { keeps_promises(old self, self) }

  // Only a feeder changes a request, and only the bus changes a count or a departure.
  claim every method except [ask, cancel] { keeps_requests(old self, self) }
  claim every method except [recount, depart, report_departures, stay] {
    keeps_reports(old self, self)
  }
  claim every method { keeps_timetable(old self, self) }

  // Riders who have got on count against every later wait, whatever their route says afterward.
  claim every method except [stay] { keeps_riders_aboard(old self, self) }

  // Whatever is recorded or taken back, the bus is never past a stop that it hasn't left.
  claim every method { keeps_departures_in_order(old self, self) }

// Each of this many stops is on just one of the trips.
spec fn are_end_to_end(legs: [Leg], size: Int) -> Bool {
  (legs.last()?.end else 0) == size and every i, leg in legs {
    leg.first == (legs.get(i - 1)?.end else 0) and leg.first <= leg.end <= size
  }
}

pub spec fn keeps_timetable(before: Duty, after: Duty) -> Bool {
  after.legs == before.legs
    and after.stops.size == before.stops.size
    and every at, stop in before.stops {
      after.stops[at].name == stop.name
        and after.stops[at].scheduled == stop.scheduled
        and after.stops[at].slack == stop.slack
    }
}

// What the bus has reported: its counts, its departures and when it was ready to leave.
pub spec fn keeps_reports(before: Duty, after: Duty) -> Bool {
  after.hold == before.hold
    and after.stops.size == before.stops.size
    and every at, stop in before.stops {
      after.stops[at].alighting == stop.alighting and after.stops[at].left == stop.left
    }
}

pub spec fn keeps_riders_aboard(before: Duty, after: Duty) -> Bool {
  after.stops.size == before.stops.size and every at, stop in before.stops {
    stop.left is none
      or (after.stops[at].left == stop.left and identical(after.stops[at].requests, stop.requests))
  }
}

pub spec fn keeps_departures_in_order(before: Duty, after: Duty) -> Bool {
  not are_left_in_order(before.stops) or are_left_in_order(after.stops)
}

spec fn are_left_in_order(stops: [Stop]) -> Bool {
  every at in 1..stops.size {
    if stops[at].left is some(time) { stops[at - 1].left is some(previous) and previous <= time }
  }
}

spec fn keeps_requests(before: Duty, after: Duty) -> Bool {
  after.stops.size == before.stops.size
    and every at, stop in before.stops { identical(after.stops[at].requests, stop.requests) }
}

spec fn keeps_promises(before: Duty, after: Duty) -> Bool {
  after.stops.size == before.stops.size
    and every at in 0..before.stops.size { after.stops[at].keeps_promises_of(before.stops[at]) }
}

spec fn affects_only(feeder: Feeder, at: Size, before: Duty, after: Duty) -> Bool {
  after.stops.size == before.stops.size and every i, stop in before.stops {
    if i == at {
      changes_only(feeder, stop, after.stops[i])
    } else {
      identical(after.stops[i], stop)
    }
  }
}

// One of a duty's trips, and the minutes that the bus needs after it if another follows.
pub data Run { id: TripId, trip: Trip, turn: Turn = 0 }

pub fn Duty.new(runs: [Run]) -> Duty {
  proved require every i, run in runs {
    every j in 0..i { runs[j].id != run.id }
  }

  claim joins(runs, result.stops, result.legs)
  claim every leg in result.legs { knows_other_buses(leg, runs) }
  claim if runs.size == 1 { result.hold == runs[0].trip.hold }

  starts = Set.of(runs.map(run => Int(run.id.1)))
  prove every start: Int {
    starts.has(start) == any run in runs { run.id.1 == start }
  }

  var stops = List<Stop>(), legs = List<Leg>(), hold: Hold? = none
  for i, run in runs {
    invariant are_end_to_end(legs, stops.size) and joins(runs[..i], stops, legs)

    first = stops.size
    if has_reached(stops, first) { hold = run.trip.hold }
    stops.extend(run.trip.stops)
    if i > 0 {
      gap = stops[first].scheduled - stops[first - 1].scheduled
      stops[first] = stops[first].with_slack(gap - runs[i - 1].turn)
    }

    other_buses = run.trip.headways.without(starts, run.id.1)
    legs.push(Leg { id: run.id, first, end: stops.size, headways: run.trip.headways, other_buses })
    prove knows_other_buses(legs[i], runs)
  }

  Duty { stops, legs, hold }
}

// The slack before a linked trip's first stop is the timetable's gap, less the turn.
pub spec fn joins(runs: [Run], stops: [Stop], legs: [Leg]) -> Bool {
  legs.size == runs.size and every i, leg in legs {
    leg.id == runs[i].id
      and leg.spans(runs[i].trip, stops)
      and (i == 0 or leg.turn_before(stops) == runs[i - 1].turn)
  }
}

// The buses that are taken to be on time are just the later ones that aren't in the duty.
spec fn knows_other_buses(leg: Leg, runs: [Run]) -> Bool {
  leg.other_buses.after_last == leg.headways.after_last and every gap: Minutes {
    leg.other_buses.later.has(gap)
      == (leg.headways.later.has(gap) and every run in runs { run.id.1 != leg.id.1 + gap })
  }
}

// Whether the bus has left the stop before this one.
fn has_reached(stops: [Stop], at: Size) -> Bool { at == 0 or stops[at - 1].left is not none }

pub spec fn Duty.has_trip(self, leg: Leg, trip: Trip) -> Bool {
  leg.spans(trip, @stops) and (@legs.size > 1 or trip.hold == @hold)
}

// One of its trips, as it's saved. The hold goes with the trip that the bus is on. Its first stop
// keeps the slack of the turn, which has no effect once it's unlinked.
pub fn Duty.trip(self, leg: Leg) -> Trip {
  claim if @legs.has(leg) { @has_trip(leg, result) }

  is_over = leg.end < @stops.size and has_reached(@stops, leg.end)
  hold = if has_reached(@stops, leg.first) and not is_over { @hold } else { none }
  Trip(@stops[leg.first..leg.end], leg.headways, hold)
}

pub fn Duty.leg(self, id: TripId) -> read Leg {
  @legs.first_where(leg => leg.id == id) else panic("a trip is in its own duty")
}

// Whether the stop with index `at` is the one with that name on that trip.
pub spec fn Duty.is_stop(self, at: Int, id: TripId, name: Name) -> Bool {
  @stops.get(at)?.name == name and any leg in @legs { leg.id == id and leg.first <= at < leg.end }
}

pub fn Duty.find_stop(self, id: TripId, name: Name) -> Size {
  claim if succeeds { @is_stop(result, id, name) }

  leg = @leg(id)
  at = @stops[leg.first..leg.end].find_where(stop => stop.name == name) else fail Rejection.stop
  leg.first + at
}

// The present, less the minutes for which promises have kept the bus at its stop. If it has stayed
// past the time that it was given, that's lateness of its own.
pub fn Duty.ready_since(self, now: Now) -> Now {
  hold = @hold else return now
  min(now, hold.from + max(now - hold.until, 0))
}

pub fn Duty.scales(self, now: Now) -> Scales { Scales(@stops, @legs, now, @ready_since(now)) }

pub spec fn Duty.is_on(self, scales: Scales) -> Bool {
  identical(scales.stops, @stops[..])
    and identical(scales.legs, @legs[..])
    and scales.since == @ready_since(scales.now)
}

pub spec fn Duty.allows(self, wait: Wait, now: Now) -> Bool {
  @stops.get(wait.at) is some(stop)
    and stop.left is none
    and weighing.is_allowed(@stops, @legs, now, @ready_since(now), wait)
}

// Makes the promise if the wait is allowed. Every promise is made here.
fn Duty.grant(edit self, feeder: Feeder, wait: Wait, now: Now) -> Bool {
  require wait.at < @stops.size

  // A new promise never changes when the bus leaves a later stop that has an earlier one.
  claim every at in wait.at + 1..@stops.size {
    (old @stops)[at].promises.is_empty()
      or departure(@stops, now, :as_promised, none, at)
        == departure(old @stops, now, :as_promised, none, at)
  }

  // If it changes when the bus leaves any stop, it saves more than it costs.
  claim weighing.saving(old @stops, old @legs, now, :as_promised, wait)
      > weighing.cost(old @stops, old @legs, now, :as_promised, wait)
    or every at in 0..@stops.size {
      departure(@stops, now, :as_promised, none, at)
        == departure(old @stops, now, :as_promised, none, at)
    }

  // So it would with no other promise, unless the bus couldn't have left by then in any case.
  claim if result and wait.until > departure(old @stops, now, :unpromised, none, wait.at) {
    weighing.saving(old @stops, old @legs, now, :unpromised, wait)
      > weighing.cost(old @stops, old @legs, now, :unpromised, wait)
  }

  // And so it would as a whole, with the minutes for which the bus has already been kept waiting.
  spec since = (old self).ready_since(now)
  claim if result and wait.until > departure(old @stops, now, :unpromised, none, wait.at) {
    weighing.saving(old @stops, old @legs, since, :unpromised, wait)
      > weighing.cost(old @stops, old @legs, since, :unpromised, wait)
  } by {
    forecast.time_only_delays(old @stops, since, now, wait.at)
  }

  // Nobody is refused a wait that's allowed.
  claim result == (old self).allows(wait, now)
  claim if result { @stops[wait.at].assures(feeder, wait.until) } else { identical(self, old self) }

  if @stops[wait.at].left is not none or @scales(now).weigh(wait) is :refused(_) { return false }
  @stops[wait.at].promise(feeder, wait.until)
  prove every at in wait.at + 1..@stops.size {
    (old @stops)[at].promises.is_empty()
      or departure(old @stops, now, :as_promised, wait, at)
        == departure(old @stops, now, :as_promised, none, at)
  } by {
    weighing.promised_stop_is_unmoved(old @stops, now, wait, at)
  }

  prove every at in 0..@stops.size {
    departure(@stops, now, :as_promised, none, at)
        == departure(old @stops, now, :as_promised, wait, at)
      and (weighing.delays_bus(old @stops, now, :as_promised, wait)
        or departure(@stops, now, :as_promised, none, at)
          == departure(old @stops, now, :as_promised, none, at))
  } by {
    // The duty that was weighed is the one that the promise brings about.
    forecast.promise_has_projected_effect(old @stops, @stops, now, wait, at)

    // A wait that wasn't weighed, because the bus is there anyway, moves no later departure.
    weighing.free_wait_changes_nothing(old @stops, now, :as_promised, wait, at)
  }

  true
}

// Promises every request whose full wait is now allowed. One promise can make another cheaper, so
// this starts again after each.
pub fn Duty.reconsider(edit self, now: Now) {
  claim @is_settled(now)
  claim if (old self).is_settled(now) { identical(self, old self) }

  while @grant_next(now) {}
}

// No request is left without a promise if its full wait is allowed.
pub spec fn Duty.is_settled(self, now: Now) -> Bool {
  every at, stop in @stops {
    every feeder, estimate in stop.requests {
      stop.assures(feeder, estimate.last) or not @allows(Wait { at, until: estimate.last }, now)
    }
  }
}

fn Duty.grant_next(edit self, now: Now) -> Bool {
  claim result != (old self).is_settled(now)
  claim result or identical(self, old self)

  (feeder, wait) = @first_allowed_request(now) else return false
  @grant(feeder, wait, now)
}

// The duty is only projected once, however many requests are refused.
fn Duty.first_allowed_request(self, now: Now) -> (Feeder, Wait)? {
  claim (result is none) == @is_settled(now)
  claim if result is some((_, wait)) { @allows(wait, now) }

  scales = @scales(now)
  unmet = @unmet_requests()
  for tried, (feeder, wait) in unmet {
    invariant every (_, refused) in unmet[..tried] { not @allows(refused, now) }

    if @stops[wait.at].left is none and scales.weigh(wait) is :allowed(_) { return (feeder, wait) }
  }

  none
}

// Earlier stops come first, since a promise at a later one would block them. Shorter waits come
// first too, so that a long one can't take the credit for riders who only needed a short one.
fn Duty.unmet_requests(self) -> List<(Feeder, Wait)> {
  claim every (feeder, wait) in result {
    @stops.get(wait.at) is some(stop)
      and stop.requests.get(feeder)?.last == wait.until
      and not stop.assures(feeder, wait.until)
  }

  claim every at, stop in @stops {
    every feeder, estimate in stop.requests {
      stop.assures(feeder, estimate.last) or result.has((feeder, Wait { at, until: estimate.last }))
    }
  }

  var unmet = List<(Feeder, Wait)>()
  for at, stop in @stops {
    for feeder, estimate in stop.requests {
      if not stop.assures(feeder, estimate.last) {
        unmet.push((feeder, Wait { at, until: estimate.last }))
      }
    }
  }

  unmet.sorted_by(((_, wait)) => (wait.at, wait.until))
}

// Takes a feeder's latest estimate, for `reconsider` to weigh.
pub fn Duty.ask(edit self, at: Size, feeder: Feeder, estimate: Estimate) {
  require at < @stops.size

  claim affects_only(feeder, at, old self, self)
  claim if succeeds and @stops[at].left is none { @stops[at].requests.get(feeder) == estimate }

  leg = leg_at(@legs, at)
  if at == leg.end - 1 { fail Rejection.terminus }
  if @stops[at].left is not none { return }  // It's too late to change who got on.
  if not @stops[at].requests.has(feeder)
      and @request_count(leg, feeder.route) >= max_requests_per_route {
    fail Rejection.many
  }

  @stops[at].record(feeder, estimate)
}

// Whether the bus may make this wait, and it would bring more of the feeder's riders.
pub spec fn Duty.could_promise(
  self,
  feeder: Feeder,
  estimate: Estimate,
  wait: Wait,
  now: Now,
) -> Bool {
  stop = @stops.get(wait.at) else return false
  wait.until <= estimate.last and stop.helps(feeder, estimate, wait.until) and @allows(wait, now)
}

// An offer reserves nothing, so its wait is weighed again when it's accepted.
pub fn Duty.accept(edit self, feeder: Feeder, wait: Wait, now: Now) {
  require wait.at < @stops.size

  // It takes just the waits that could be offered, and never succeeds without a promise.
  spec is_on_offer = (old @stops)[wait.at].requests.get(feeder) is some(asked)
    and (old self).could_promise(feeder, asked, wait, now)
  claim if is_on_offer { succeeds } else { identical(self, old self) }
  claim if succeeds {
    @stops[wait.at].promises.get(feeder) is some(time) and time >= wait.until
  }

  estimate = @stops[wait.at].requests.get(feeder) else fail Rejection.request
  is_useful = wait.until <= estimate.last
    and estimate.ready_by(wait.until) > estimate.ready_by(@stops[wait.at].scheduled)
  if not is_useful or @stops[wait.at].left is not none { fail Rejection.offer }

  // A repeat isn't weighed, since a promise made in between could stand in its way.
  if @stops[wait.at].assures(feeder, wait.until) { return }
  if not @stops[wait.at].helps(feeder, estimate, wait.until) or not @grant(feeder, wait, now) {
    fail Rejection.offer
  }
}

fn Duty.request_count(self, leg: Leg, route: Str) -> Int {
  @stops[leg.first..leg.end].sum(stop => stop.requests.count((feeder, _) => feeder.route == route))
}

pub fn Duty.release(edit self, at: Size, feeder: Feeder) {
  require at < @stops.size

  claim affects_only(feeder, at, old self, self)
  claim succeeds == (old @stops)[at].requests.has(feeder)
  claim if succeeds { keeps_what_is_needed(feeder, (old @stops)[at], @stops[at]) }

  @stops[at].release(feeder)
}

pub fn Duty.cancel(edit self, at: Size, feeder: Feeder) {
  require at < @stops.size

  claim affects_only(feeder, at, old self, self)
  claim if succeeds {
    not @stops[at].requests.has(feeder) and not @stops[at].promises.has(feeder)
  }

  @stops[at].cancel(feeder)
}

pub fn Duty.recount(edit self, at: Size, alighting: Riders) {
  require at < @stops.size

  claim @stops[at].alighting == alighting

  @stops[at].recount(alighting)
}

pub fn Duty.depart(edit self, at: Size, now: Now) -> Clearance {
  require at < @stops.size

  spec before = (old @stops)[at]
  claim if succeeds and result is :go(_) and before.left is none {
    now >= before.scheduled and every _, promised in before.promises { now >= promised }
  }

  claim succeeds
    == (at == 0
      or ((old @stops)[at - 1].left is some(time)
        and not (before.left is none and @stops[at].held_until() <= now < time)))
  claim if succeeds { @stops[at].bears_out(result, now) }
  claim if succeeds and result is :wait(_) { @is_settled(now) }

  // Each minute of a WAIT past the timetable counts as waited, on top of any before it.
  spec since = (old self).ready_since(now)
  claim if succeeds and result is :wait(until) {
    every later in now..=until { since <= @ready_since(later) <= max(since, before.scheduled) }
  }

  previous = @departure_before(at)

  // If the bus has been running late, a wait that was refused may have become cheap enough.
  @reconsider(now)
  is_repeat = @stops[at].left is not none

  // The clock has been set back, so a GO would be recorded out of order.
  if not is_repeat and @stops[at].held_until() <= now < previous { fail Rejection.order }

  clearance = @stops[at].depart(now)
  if clearance is :wait(until) {
    ready = @ready_since(now)
    @hold = Hold { from: if ready < now { ready } else { max(now, @stops[at].scheduled) }, until }
  } else if not is_repeat {
    @hold = none
  }

  clearance
}

// Records that the bus left the stop with index `first`, and each one after it in turn, at these
// times. Nothing is reconsidered, since the bus would seem late until they're all recorded.
pub fn Duty.report_departures(edit self, first: Size, times: [Minute], now: Now) {
  require first < @stops.size

  claim if succeeds { @has_recorded(old self, first, times) } else { identical(self, old self) }
  claim adds_only_possible_departures(old self, self, now)
  claim keeps_promises(self, old self)

  @check_report(first, times, now)
  for i, time in times {
    invariant @has_recorded(old self, first, times[..i])

    if @stops[first + i].left is not none { continue }
    _ = @stops[first + i].depart(time)
    @hold = none
  }
}

// An impossible time anywhere in the report comes before an early one.
fn Duty.check_report(self, first: Size, times: [Minute], now: Now) {
  require first < @stops.size

  claim succeeds
    == ((first == 0 or @stops[first - 1].left is not none)
      and first + times.size <= leg_at(@legs, first).end
      and every i, time in times {
        stop = @stops[first + i]
        stop.left is not none
          or max(@time_before(first, times, i), stop.held_until()) <= time <= now
      })

  var previous = @departure_before(first), is_early = false
  if times.size > leg_at(@legs, first).end - first { fail Rejection.value }
  for i, time in times {
    invariant previous == @time_before(first, times, i)

    // Each time so far is possible, though it may be early.
    invariant every j in 0..i {
      @stops[first + j].left is not none or @time_before(first, times, j) <= times[j] <= now
    }

    invariant is_early == any j in 0..i {
      @stops[first + j].left is none and times[j] < @stops[first + j].held_until()
    }

    stop = @stops[first + i]
    if stop.left is none {
      if not (previous <= time <= now) { fail Rejection.value }
      if time < stop.held_until() { is_early = true }
    }

    previous = stop.left else time
  }

  if is_early { fail Rejection.early }
}

// Takes back the departure from this stop, if there's one.
pub fn Duty.stay(edit self, at: Size) {
  require at < @stops.size

  claim fails == ((old @stops)[at].left is not none and (old @stops).get(at + 1)?.left is not none)
  claim if succeeds { @has_taken_back(old self, at) } else { identical(self, old self) }
  claim keeps_promises(self, old self)

  if @stops[at].left is none { return }

  // The bus would have left the next stop before this one.
  if @stops.get(at + 1)?.left is not none { fail Rejection.order }
  @stops[at].stay()
  @hold = none
}

// When the bus left the stop before this one. For the first stop, it's the start of the day.
fn Duty.departure_before(self, at: Size) -> Minute {
  require at < @stops.size

  if at == 0 { 0 } else { @stops[at - 1].left else fail Rejection.order }
}

// When the bus left the stop before a report's `i`th, as recorded, or else as reported.
spec fn Duty.time_before(self, first: Int, times: [Minute], i: Int) -> Int {
  @stops.get(first + i - 1)?.left else times.get(i - 1) else 0
}

// Each stop in the report has its time, unless it had one already, and no other stop's has changed.
pub spec fn Duty.has_recorded(self, before: Duty, first: Int, times: [Minute]) -> Bool {
  first + times.size <= @stops.size == before.stops.size
    and every at, stop in before.stops { @stops[at].left == (stop.left else times.get(at - first)) }
}

// This stop has no departure, and every other departure and count is as it was. The minutes waited
// are forgotten just if it had one.
pub spec fn Duty.has_taken_back(self, before: Duty, at: Int) -> Bool {
  @hold == (if before.stops.get(at)?.left is none { before.hold } else { none })
    and @stops.size == before.stops.size
    and every i, stop in before.stops {
      @stops[i].alighting == stop.alighting
        and @stops[i].left == if i == at { none } else { stop.left }
    }
}

// No new departure is after the present, or out of order. Stop's claim rules out an early one.
pub spec fn adds_only_possible_departures(before: Duty, after: Duty, now: Now) -> Bool {
  after.stops.size == before.stops.size and every at, stop in after.stops {
    if before.stops[at].left is none and stop.left is some(time) {
      time <= now and (at == 0 or (after.stops[at - 1].left is some(previous) and previous <= time))
    }
  }
}
