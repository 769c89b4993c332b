// Decides whether the bus may make a wait. Nothing here changes a trip.
import ./forecast { departure, departures, Wait }
import ./stop { Stop }
import ./units { Minute, Minutes, Name, Now }

// Both are in rider-minutes.
pub data Balance { saved: Int, cost: Int }

pub type Refusal = breaks_promise(stop: Name) | costs_too_much(Balance)
pub type Verdict = allowed(Balance) | refused(Refusal)

pub spec fn delays_bus(stops: [Stop], now: Now, wait: Wait) -> Bool {
  wait.until > departure(stops, now, none, wait.at)
}

spec fn added_delay(stops: [Stop], now: Now, wait: Wait, at: Int) -> Int {
  departure(stops, now, wait, at) - departure(stops, now, none, at)
}

pub spec fn spares_later_promises(stops: [Stop], now: Now, wait: Wait) -> Bool {
  every at in wait.at + 1..stops.size {
    stops[at].promises.is_empty() or added_delay(stops, now, wait, at) == 0
  }
}

pub proof fn free_wait_changes_nothing(stops: [Stop], now: Now, wait: Wait, at: Int) {
  claim delays_bus(stops, now, wait) or added_delay(stops, now, wait, at) == 0

  if 0 < at < stops.size { free_wait_changes_nothing(stops, now, wait, at - 1) }
}

// Compares the trip with this wait to the trip without it.
pub fn weigh(stops: [Stop], headway: Minutes, now: Now, wait: Wait) -> Verdict {
  require wait.at < stops.size

  claim if result is :allowed(_) and delays_bus(stops, now, wait) {
    spares_later_promises(stops, now, wait)
  }

  before = departures(stops, now)

  // It's there anyway.
  if wait.until <= before[wait.at] { return :allowed(Balance { saved: 0, cost: 0 }) }

  after = departures(stops, now, wait)
  for at in wait.at + 1..stops.size {
    if after[at] != before[at] and not stops[at].promises.is_empty() {
      return :refused(:breaks_promise(stops[at].name))
    }
  }

  balance = Balance {
    saved: minutes_saved(stops[wait.at], headway, before[wait.at], wait.until),
    cost: minutes_lost(stops, wait.at, before, after),
  }

  if balance.saved > balance.cost { :allowed(balance) } else { :refused(:costs_too_much(balance)) }
}

// Each rider who only catches the bus because it waits is spared the time until the next one.
fn minutes_saved(stop: Stop, headway: Minutes, from: Int, until: Minute) -> Int {
  (stop.ready_by(until) - stop.ready_by(from)) * max(stop.scheduled + headway - until, 0)
}

fn minutes_lost(stops: [Stop], held_at: Size, before: [Int], after: [Int]) -> Int {
  var total = 0
  for at, stop in stops {
    // Riders lose whatever the slack hasn't made up by the time that they get off.
    if at > held_at {
      due = stops[at - 1].scheduled
      added = stop.remaining_delay(after[at - 1] - due) - stop.remaining_delay(before[at - 1] - due)
      total += stop.alighting * added
    }

    // Nobody says where riders who change get off, so they lose the most that they could.
    worst = max(at, held_at)
    total += stop.ready_by(before[at]) * (after[worst] - before[worst])
  }

  total
}
