// Takes the other routes' requests, and grants the waits that are allowed.
part of duty

const max_requests_per_route = 32  // On one trip.

// ## What a feeder can do

// Takes a feeder's latest estimate, for `reconsider` to weigh.
pub fn Duty.ask(edit self, at: Size, feeder: Feeder, estimate: Estimate) {
  require at < @stops.size

  claim affects_only(feeder, at, old self, self)
  claim if succeeds and @stops[at].left is none { @stops[at].requests.get(feeder) == estimate }

  leg = leg_at(@legs, at)
  if at == leg.end - 1 { fail Rejection.terminus }
  if @stops[at].left is not none { return }  // It's too late to change who got on.
  if not @stops[at].requests.has(feeder)
      and @request_count(leg, feeder.route) >= max_requests_per_route {
    fail Rejection.many
  }

  @stops[at].record(feeder, estimate)
}

fn Duty.request_count(self, leg: Leg, route: Str) -> Int {
  @stops[leg.first..leg.end].sum(stop => stop.requests.count((feeder, _) => feeder.route == route))
}

// An offer reserves nothing, so its wait is weighed again when it's accepted.
pub fn Duty.accept(edit self, feeder: Feeder, wait: Wait, now: Now) {
  require wait.at < @stops.size

  // It takes just the waits that could be offered, and never succeeds without a promise.
  spec is_on_offer = (old @stops)[wait.at].requests.get(feeder) is some(asked)
    and (old self).could_promise(feeder, asked, wait, now)
  claim if is_on_offer { succeeds } else { identical(self, old self) }
  claim if succeeds {
    @stops[wait.at].promises.get(feeder) is some(time) and time >= wait.until
  }

  estimate = @stops[wait.at].requests.get(feeder) else fail Rejection.request
  is_useful = wait.until <= estimate.last
    and estimate.ready_by(wait.until) > estimate.ready_by(@stops[wait.at].scheduled)
  if not is_useful or @stops[wait.at].left is not none { fail Rejection.offer }

  // A repeat isn't weighed, since a promise made in between could stand in its way.
  if @stops[wait.at].assures(feeder, wait.until) { return }
  if not @stops[wait.at].helps(feeder, estimate, wait.until) or not @grant(feeder, wait, now) {
    fail Rejection.offer
  }
}

pub fn Duty.release(edit self, at: Size, feeder: Feeder) {
  require at < @stops.size

  claim affects_only(feeder, at, old self, self)
  claim succeeds == (old @stops)[at].requests.has(feeder)
  claim if succeeds { keeps_what_is_needed(feeder, (old @stops)[at], @stops[at]) }

  @stops[at].release(feeder)
}

pub fn Duty.cancel(edit self, at: Size, feeder: Feeder) {
  require at < @stops.size

  claim affects_only(feeder, at, old self, self)
  claim if succeeds {
    not @stops[at].requests.has(feeder) and not @stops[at].promises.has(feeder)
  }

  @stops[at].cancel(feeder)
}

// ## Making promises

// Promises every request whose full wait is now allowed. One promise can make another cheaper, so
// this starts again after each.
pub fn Duty.reconsider(edit self, now: Now) {
  claim @is_settled(now)
  claim if (old self).is_settled(now) { identical(self, old self) }

  while @grant_next(now) {}
}

fn Duty.grant_next(edit self, now: Now) -> Bool {
  claim result != (old self).is_settled(now)
  claim result or identical(self, old self)

  (feeder, wait) = @first_allowed_request(now) else return false
  @grant(feeder, wait, now)
}

// The duty is only projected once, however many requests are refused.
fn Duty.first_allowed_request(self, now: Now) -> (Feeder, Wait)? {
  claim (result is none) == @is_settled(now)
  claim if result is some((_, wait)) { @allows(wait, now) }

  scales = @scales(now)
  unmet = @unmet_requests()
  for tried, (feeder, wait) in unmet {
    invariant every (_, refused) in unmet[..tried] { not @allows(refused, now) }

    if @stops[wait.at].left is none and scales.weigh(wait) is :allowed(_) { return (feeder, wait) }
  }

  none
}

// Earlier stops come first, since a promise at a later one would block them. Shorter waits come
// first too, so that a long one can't take the credit for riders who only needed a short one.
fn Duty.unmet_requests(self) -> List<(Feeder, Wait)> {
  claim every (feeder, wait) in result {
    @stops.get(wait.at) is some(stop)
      and stop.requests.get(feeder)?.last == wait.until
      and not stop.assures(feeder, wait.until)
  }

  claim every at, stop in @stops {
    every feeder, estimate in stop.requests {
      stop.assures(feeder, estimate.last) or result.has((feeder, Wait { at, until: estimate.last }))
    }
  }

  var unmet = List<(Feeder, Wait)>()
  for at, stop in @stops {
    for feeder, estimate in stop.requests {
      if not stop.assures(feeder, estimate.last) {
        unmet.push((feeder, Wait { at, until: estimate.last }))
      }
    }
  }

  unmet.sorted_by(((_, wait)) => (wait.at, wait.until))
}

pub fn Duty.scales(self, now: Now) -> Scales { Scales(@stops, @legs, now, @ready_since(now)) }

// Makes the promise if the wait is allowed. Every promise is made here.
fn Duty.grant(edit self, feeder: Feeder, wait: Wait, now: Now) -> Bool {
  require wait.at < @stops.size

  // A new promise never changes when the bus leaves a later stop that has an earlier one.
  claim every at in wait.at + 1..@stops.size {
    (old @stops)[at].promises.is_empty()
      or departure(@stops, now, :as_promised, none, at)
        == departure(old @stops, now, :as_promised, none, at)
  }

  // If it changes when the bus leaves any stop, it saves more than it costs.
  claim weighing.saving(old @stops, old @legs, now, :as_promised, wait)
      > weighing.cost(old @stops, old @legs, now, :as_promised, wait)
    or every at in 0..@stops.size {
      departure(@stops, now, :as_promised, none, at)
        == departure(old @stops, now, :as_promised, none, at)
    }

  // So it would with no other promise, unless the bus couldn't have left by then in any case.
  claim if result and wait.until > departure(old @stops, now, :unpromised, none, wait.at) {
    weighing.saving(old @stops, old @legs, now, :unpromised, wait)
      > weighing.cost(old @stops, old @legs, now, :unpromised, wait)
  }

  // And so it would as a whole, with the minutes for which the bus has already been kept waiting.
  spec since = (old self).ready_since(now)
  claim if result and wait.until > departure(old @stops, now, :unpromised, none, wait.at) {
    weighing.saving(old @stops, old @legs, since, :unpromised, wait)
      > weighing.cost(old @stops, old @legs, since, :unpromised, wait)
  } by {
    forecast.time_only_delays(old @stops, since, now, wait.at)
  }

  // Nobody is refused a wait that's allowed.
  claim result == (old self).allows(wait, now)
  claim if result { @stops[wait.at].assures(feeder, wait.until) } else { identical(self, old self) }

  if @stops[wait.at].left is not none or @scales(now).weigh(wait) is :refused(_) { return false }
  @stops[wait.at].promise(feeder, wait.until)
  prove every at in wait.at + 1..@stops.size {
    (old @stops)[at].promises.is_empty()
      or departure(old @stops, now, :as_promised, wait, at)
        == departure(old @stops, now, :as_promised, none, at)
  } by {
    weighing.promised_stop_is_unmoved(old @stops, now, wait, at)
  }

  prove every at in 0..@stops.size {
    departure(@stops, now, :as_promised, none, at)
        == departure(old @stops, now, :as_promised, wait, at)
      and (weighing.delays_bus(old @stops, now, :as_promised, wait)
        or departure(@stops, now, :as_promised, none, at)
          == departure(old @stops, now, :as_promised, none, at))
  } by {
    // The duty that was weighed is the one that the promise brings about.
    forecast.promise_has_projected_effect(old @stops, @stops, now, wait, at)

    // A wait that wasn't weighed, because the bus is there anyway, moves no later departure.
    weighing.free_wait_changes_nothing(old @stops, now, :as_promised, wait, at)
  }

  true
}

// ## The terms of the claims

pub spec fn Duty.allows(self, wait: Wait, now: Now) -> Bool {
  @stops.get(wait.at) is some(stop)
    and stop.left is none
    and weighing.is_allowed(@stops, @legs, now, @ready_since(now), wait)
}

// No request is left without a promise if its full wait is allowed.
pub spec fn Duty.is_settled(self, now: Now) -> Bool {
  every at, stop in @stops {
    every feeder, estimate in stop.requests {
      stop.assures(feeder, estimate.last) or not @allows(Wait { at, until: estimate.last }, now)
    }
  }
}

// Whether the bus may make this wait, and it would bring more of the feeder's riders.
pub spec fn Duty.could_promise(
  self,
  feeder: Feeder,
  estimate: Estimate,
  wait: Wait,
  now: Now,
) -> Bool {
  stop = @stops.get(wait.at) else return false
  wait.until <= estimate.last and stop.helps(feeder, estimate, wait.until) and @allows(wait, now)
}

pub spec fn Duty.is_on(self, scales: Scales) -> Bool {
  identical(scales.stops, @stops[..])
    and identical(scales.legs, @legs[..])
    and scales.since == @ready_since(scales.now)
}

spec fn affects_only(feeder: Feeder, at: Size, before: Duty, after: Duty) -> Bool {
  after.stops.size == before.stops.size and every i, stop in before.stops {
    if i == at {
      changes_only(feeder, stop, after.stops[i])
    } else {
      identical(after.stops[i], stop)
    }
  }
}
