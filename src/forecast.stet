// Projects the bus's progress through its remaining stops.
import ./stop { Stop }
import ./units { Minute, Now }

// Holding the bus at the stop with index `at`.
pub data Wait { at: Size, until: Minute }

// The bus leaves as soon as it has got there and nothing holds it.
pub spec fn departure(stops: [Stop], now: Now, wait: Wait?, at: Int) -> Int {
  stop = stops.get(at) else return 0
  if stop.left is some(time) { return time }

  delay = if at == 0 {
    0
  } else {
    departure(stops, now, wait, at - 1) - stops[at - 1].scheduled
  }

  ready = max(max(stop.scheduled + delay - stop.slack, now), stop.held_until())
  if wait is some(extra) and extra.at == at { max(ready, extra.until) } else { ready }
}

// Returns when the bus leaves each stop, or would leave it if it also made `wait`.
pub fn departures(stops: [Stop], now: Now, wait: Wait? = none) -> List<Int> {
  claim result.size == stops.size
  claim every at, time in result { time == departure(stops, now, wait, at) }

  var times = List<Int>(), delay = 0
  for at, stop in stops {
    invariant times.size == at and every i in 0..at { times[i] == departure(stops, now, wait, i) }
    invariant delay == if at == 0 { 0 } else { times[at - 1] - stops[at - 1].scheduled }

    arrival = max(stop.scheduled + stop.remaining_delay(delay), now)
    var earliest = max(arrival, stop.held_until())
    if wait is some(extra) and extra.at == at { earliest = max(earliest, extra.until) }
    time = stop.left else earliest
    times.push(time)
    delay = time - stop.scheduled
  }

  times
}

// Once a wait has been promised, the trip goes just as it was projected to with that wait.
pub proof fn promise_has_projected_effect(
  before: [Stop],
  after: [Stop],
  now: Now,
  wait: Wait,
  at: Int,
) {
  require after.size == before.size
  require every i, stop in before {
    after[i].scheduled == stop.scheduled
      and after[i].slack == stop.slack
      and after[i].left == stop.left
      and after[i].held_until()
        == if i == wait.at { max(stop.held_until(), wait.until) } else { stop.held_until() }
  }

  claim departure(after, now, none, at) == departure(before, now, wait, at)

  if 0 < at < before.size {
    promise_has_projected_effect(before, after, now, wait, at - 1)
  }
}
