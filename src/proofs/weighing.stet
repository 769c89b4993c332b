// What follows from the terms in weighing.stet.
part of weighing

// A wait that was allowed never makes the bus leave a later stop after a time that was promised
// there first, whichever promises have been made or given up since, or departures taken back.
pub proof fn allowed_wait_stays_harmless(
  stops: [Stop],
  legs: [Leg],
  now: Now,
  since: Now,
  wait: Wait,
  later: [Stop],
  then: Now,
  at: Int,
) {
  require is_allowed(stops, legs, now, since, wait) and wait.at < at < stops.size
  require forecast.may_follow(stops, now, wait.at, later, then)

  claim every _, promised in stops[at].promises {
    departure(later, then, :as_promised, wait, at)
      <= max(promised, departure(later, then, :as_promised, none, at))
  }

  forecast.wait_does_no_more_than_alone(stops, now, later, then, wait, at)
}

// The duty as it stands is one of those in which the wait is harmless.
pub proof fn promised_stop_is_unmoved(stops: [Stop], now: Now, wait: Wait, at: Int) {
  require spares_later_promises(stops, now, wait) and wait.at < at < stops.size

  claim stops[at].promises.is_empty() or added_delay(stops, now, :as_promised, wait, at) == 0

  forecast.wait_does_no_more_than_alone(stops, now, stops, now, wait, at)
}

// Even an empty bus is never held for nobody, or until the next one is due.
pub proof fn no_wait_is_pointless(stops: [Stop], legs: [Leg], now: Now, basis: Basis, wait: Wait) {
  require wait.at < stops.size
  require is_worth_it(stops, legs, now, basis, wait) and delays_bus(stops, now, basis, wait)

  claim riders_gained(stops, now, basis, wait) > 0
  claim wait.until < next_bus_due(stops, legs, now, basis, wait.at)

  prove every at in 0..stops.size { cost_at(stops, legs, now, basis, wait, at) >= 0 } by {
    wait_only_delays_what_follows(stops, now, basis, wait, at - 1)
  }
}

// A wait that's allowed is still allowed, and gains no less, without minutes in which nobody comes.
pub proof fn idle_minutes_gain_nothing(
  stops: [Stop],
  legs: [Leg],
  now: Now,
  since: Now,
  short: Wait,
  long: Wait,
) {
  require short.at == long.at < stops.size and short.until <= long.until
  require stops[long.at].changing_by(short.until) == stops[long.at].changing_by(long.until)
  require is_allowed(stops, legs, now, since, long)

  claim is_allowed(stops, legs, now, since, short)
  claim gain(stops, legs, now, :as_promised, short) >= gain(stops, legs, now, :as_promised, long)

  shorter_gains_no_less(stops, legs, now, :as_promised, short, long)
  shorter_gains_no_less(stops, legs, now, :unpromised, short, long)
  if delays_bus(stops, now, :unpromised, long) {
    shorter_gains_no_less(stops, legs, since, :unpromised, short, long)
  }

  prove every at in short.at + 1..stops.size { spares_promises_at(stops, now, short, at) } by {
    shorter_is_no_later(stops, now, :unpromised, short, long, at)
  }
}

proof fn shorter_gains_no_less(
  stops: [Stop],
  legs: [Leg],
  now: Now,
  basis: Basis,
  short: Wait,
  long: Wait,
) {
  require short.at == long.at < stops.size and short.until <= long.until
  require stops[long.at].changing_by(short.until) == stops[long.at].changing_by(long.until)
  require is_worth_it(stops, legs, now, basis, long)

  claim gain(stops, legs, now, basis, short) >= gain(stops, legs, now, basis, long)

  if delays_bus(stops, now, basis, long) {
    no_wait_is_pointless(stops, legs, now, basis, long)
    riders_only_gather(stops[long.at], short.until, departure(stops, now, basis, none, long.at))
    prove every at in 0..stops.size {
      cost_at(stops, legs, now, basis, short, at) <= cost_at(stops, legs, now, basis, long, at)
    } by {
      shorter_is_no_later(stops, now, basis, short, long, at - 1)
      shorter_is_no_later(stops, now, basis, short, long, max(at, long.at))
    }

    prove saving(stops, legs, now, basis, short) >= saving(stops, legs, now, basis, long)
  }
}

proof fn shorter_is_no_later(
  stops: [Stop],
  now: Now,
  basis: Basis,
  short: Wait,
  long: Wait,
  at: Int,
) {
  require short.at == long.at and short.until <= long.until

  claim departure(stops, now, basis, short, at) <= departure(stops, now, basis, long, at)

  if 0 < at < stops.size { shorter_is_no_later(stops, now, basis, short, long, at - 1) }
}

proof fn wait_only_delays_what_follows(stops: [Stop], now: Now, basis: Basis, wait: Wait, at: Int) {
  claim added_delay(stops, now, basis, wait, at) >= 0
  claim if at < wait.at { added_delay(stops, now, basis, wait, at) == 0 }

  if 0 < at < stops.size {
    wait_only_delays_what_follows(stops, now, basis, wait, at - 1)
  }
}

pub proof fn free_wait_changes_nothing(stops: [Stop], now: Now, basis: Basis, wait: Wait, at: Int) {
  claim delays_bus(stops, now, basis, wait) or added_delay(stops, now, basis, wait, at) == 0

  if 0 < at < stops.size { free_wait_changes_nothing(stops, now, basis, wait, at - 1) }
}
