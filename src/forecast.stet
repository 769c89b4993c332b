// Projects the bus's progress through its remaining stops.
import ./stop { Stop }
import ./units { Minute, Now }

// Holding the bus at the stop with index `at`.
pub data Wait { at: Size, until: Minute }

// Any promise may yet be given up, so a duty is also projected as if they all had been.
pub type Basis = as_promised | unpromised

fn hold(stop: Stop, basis: Basis) -> Minute {
  match basis {
    :as_promised => stop.held_until()
    :unpromised => stop.scheduled
  }
}

// The bus leaves as soon as it has got there and nothing holds it.
pub spec fn departure(stops: [Stop], now: Now, basis: Basis, wait: Wait?, at: Int) -> Int {
  stop = stops.get(at) else return 0
  if stop.left is some(time) { return time }

  delay = if at == 0 {
    0
  } else {
    departure(stops, now, basis, wait, at - 1) - stops[at - 1].scheduled
  }

  held = if basis is :as_promised { stop.held_until() } else { stop.scheduled }
  ready = max(max(stop.scheduled + delay - stop.slack, now), held)
  if wait is some(extra) and extra.at == at { max(ready, extra.until) } else { ready }
}

// Returns when the bus leaves each stop.
pub fn departures(stops: [Stop], now: Now, basis: Basis = :as_promised) -> List<Int> {
  claim result.size == stops.size
  claim every at, time in result { time == departure(stops, now, basis, none, at) }

  var times = List<Int>(), delay = 0
  for at, stop in stops {
    // The times so far are the ones that `departure` defines.
    invariant times.size == at
      and every i in 0..at { times[i] == departure(stops, now, basis, none, i) }
    invariant delay == if at == 0 { 0 } else { times[at - 1] - stops[at - 1].scheduled }

    arrival = max(stop.scheduled + stop.remaining_delay(delay), now)
    time = stop.left else max(arrival, hold(stop, basis))
    times.push(time)
    delay = time - stop.scheduled
  }

  times
}

// A bus that's ready sooner leaves no later.
pub proof fn time_only_delays(stops: [Stop], since: Now, now: Now, at: Int) {
  require since <= now

  claim departure(stops, since, :unpromised, none, at)
    <= departure(stops, now, :unpromised, none, at)

  if 0 < at < stops.size { time_only_delays(stops, since, now, at - 1) }
}

// Once a wait has been promised, the duty goes just as it was projected to with that wait.
pub proof fn promise_has_projected_effect(
  before: [Stop],
  after: [Stop],
  now: Now,
  wait: Wait,
  at: Int,
) {
  require after.size == before.size
  require every i, stop in before {
    after[i].scheduled == stop.scheduled
      and after[i].slack == stop.slack
      and after[i].left == stop.left
      and after[i].held_until()
        == if i == wait.at { max(stop.held_until(), wait.until) } else { stop.held_until() }
  }

  claim departure(after, now, :as_promised, none, at)
    == departure(before, now, :as_promised, wait, at)

  if 0 < at < before.size {
    promise_has_projected_effect(before, after, now, wait, at - 1)
  }
}

// Whether `later` is the same duty, with any promises at all, after time has passed in which the
// bus has made up no more delay than its slack. A departure from any stop before the index
// `wait_at` may have been taken back, and recorded anew at no earlier a time.
pub spec fn may_follow(stops: [Stop], now: Now, wait_at: Int, later: [Stop], then: Now) -> Bool {
  now <= then and later.size == stops.size and every at, stop in stops {
    later[at].scheduled == stop.scheduled
      and later[at].slack == stop.slack
      and (if stop.left is some(time) { later[at].left == time or (at < wait_at and time <= then) })
      and (if later[at].left is some(time) { time >= departure(stops, now, :unpromised, none, at) })
  }
}

// Whatever else is promised or given up, a wait never holds the bus for longer than it would have
// by itself.
pub proof fn wait_does_no_more_than_alone(
  stops: [Stop],
  now: Now,
  later: [Stop],
  then: Now,
  wait: Wait,
  at: Int,
) {
  require may_follow(stops, now, wait.at, later, then)

  spec without = departure(later, then, :as_promised, none, at)
  claim without >= departure(stops, now, :unpromised, none, at)
  claim if at < wait.at { departure(later, then, :as_promised, wait, at) == without }
  claim without
    <= departure(later, then, :as_promised, wait, at)
    <= max(without, departure(stops, now, :unpromised, wait, at))

  if 0 < at < stops.size {
    wait_does_no_more_than_alone(stops, now, later, then, wait, at - 1)
  }
}
