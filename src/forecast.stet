// Projects the bus's progress through its remaining stops.
import ./stop { Stop }
import ./units { Minute, Now }

// Holding the bus at the stop with index `at`.
pub data Wait { at: Size, until: Minute }

// Returns when the bus leaves each stop, or would leave it if it also made `wait`.
pub fn departures(stops: [Stop], now: Now, wait: Wait? = none) -> List<Int> {
  var times = List<Int>(), delay = 0
  for at, stop in stops {
    arrival = max(stop.scheduled + stop.remaining_delay(delay), now)
    var earliest = max(arrival, stop.held_until())
    if wait is some(extra) and extra.at == at { earliest = max(earliest, extra.until) }
    time = stop.left else earliest
    times.push(time)
    delay = time - stop.scheduled
  }

  times
}
