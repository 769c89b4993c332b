// Records what the bus reports: its departures, its counts and the minutes that it has waited.
part of duty

pub fn Duty.depart(edit self, at: Size, now: Now) -> Clearance {
  require at < @stops.size

  spec before = (old @stops)[at]
  claim if succeeds and result is :go(_) and before.left is none {
    now >= before.scheduled and every _, promised in before.promises { now >= promised }
  }

  claim succeeds
    == (at == 0
      or ((old @stops)[at - 1].left is some(time)
        and not (before.left is none and @stops[at].held_until() <= now < time)))
  claim if succeeds { @stops[at].agrees_with(result, now) }
  claim if succeeds and result is :wait(_) { @is_settled(now) }

  // Each minute of a WAIT past the timetable counts as waited, on top of any before it.
  spec since = (old self).ready_since(now)
  claim if succeeds and result is :wait(until) {
    every later in now..=until { since <= @ready_since(later) <= max(since, before.scheduled) }
  }

  previous = @departure_before(at)

  // If the bus has been running late, a wait that was refused may have become cheap enough.
  @reconsider(now)
  is_repeat = @stops[at].left is not none

  // The clock has been set back, so a GO would be recorded out of order.
  if not is_repeat and @stops[at].held_until() <= now < previous { fail Rejection.order }

  clearance = @stops[at].depart(now)
  if clearance is :wait(until) {
    // Minutes that have been waited already carry over, so `from` is that many before the present.
    // If there are none, the count starts once the timetable would let the bus go, since only a
    // promise keeps it after that.
    ready = @ready_since(now)
    from = if ready < now { ready } else { max(now, @stops[at].scheduled) }
    @waited = Waited { from, until }
  } else if not is_repeat {
    @waited = none
  }

  clearance
}

// The present, less the minutes for which promises have kept the bus at its stop. If it has stayed
// past the time that it was given, that's lateness of its own.
pub fn Duty.ready_since(self, now: Now) -> Now {
  waited = @waited else return now
  min(now, waited.from + max(now - waited.until, 0))
}

// Records that the bus left the stop with index `first`, and each one after it in turn, at these
// times. Nothing is reconsidered, since the bus would seem late until they're all recorded.
pub fn Duty.report_departures(edit self, first: Size, times: [Minute], now: Now) {
  require first < @stops.size

  claim if succeeds { @has_recorded(old self, first, times) } else { identical(self, old self) }
  claim adds_only_possible_departures(old self, self, now)
  claim keeps_promises(self, old self)

  @check_report(first, times, now)
  for i, time in times {
    invariant @has_recorded(old self, first, times[..i])

    if @stops[first + i].left is not none { continue }
    _ = @stops[first + i].depart(time)
    @waited = none
  }
}

// An impossible time anywhere in the report comes before an early one.
fn Duty.check_report(self, first: Size, times: [Minute], now: Now) {
  require first < @stops.size

  claim succeeds
    == ((first == 0 or @stops[first - 1].left is not none)
      and first + times.size <= leg_at(@legs, first).end
      and every i, time in times {
        stop = @stops[first + i]
        stop.left is not none
          or max(@time_before(first, times, i), stop.held_until()) <= time <= now
      })

  var previous = @departure_before(first), is_early = false
  if times.size > leg_at(@legs, first).end - first { fail Rejection.value }
  for i, time in times {
    invariant previous == @time_before(first, times, i)

    // Each time so far is possible, though it may be early.
    invariant every j in 0..i {
      @stops[first + j].left is not none or @time_before(first, times, j) <= times[j] <= now
    }

    invariant is_early == any j in 0..i {
      @stops[first + j].left is none and times[j] < @stops[first + j].held_until()
    }

    stop = @stops[first + i]
    if stop.left is none {
      if not (previous <= time <= now) { fail Rejection.value }
      if time < stop.held_until() { is_early = true }
    }

    previous = stop.left else time
  }

  if is_early { fail Rejection.early }
}

// When the bus left the stop before this one. For the first stop, it's the start of the day.
fn Duty.departure_before(self, at: Size) -> Minute {
  require at < @stops.size

  if at == 0 { 0 } else { @stops[at - 1].left else fail Rejection.order }
}

// Takes back the departure from this stop, if there's one.
pub fn Duty.stay(edit self, at: Size) {
  require at < @stops.size

  claim fails == ((old @stops)[at].left is not none and (old @stops).get(at + 1)?.left is not none)
  claim if succeeds { @has_taken_back(old self, at) } else { identical(self, old self) }
  claim keeps_promises(self, old self)

  if @stops[at].left is none { return }

  // The bus would have left the next stop before this one.
  if @stops.get(at + 1)?.left is not none { fail Rejection.order }
  @stops[at].stay()
  @waited = none
}

pub fn Duty.recount(edit self, at: Size, alighting: Riders) {
  require at < @stops.size

  claim @stops[at].alighting == alighting

  @stops[at].recount(alighting)
}

// ## The terms of the claims

// When the bus left the stop before a report's `i`th, as recorded, or else as reported.
spec fn Duty.time_before(self, first: Int, times: [Minute], i: Int) -> Int {
  @stops.get(first + i - 1)?.left else times.get(i - 1) else 0
}

// Each stop in the report has its time, unless it had one already, and no other stop's has changed.
pub spec fn Duty.has_recorded(self, before: Duty, first: Int, times: [Minute]) -> Bool {
  first + times.size <= @stops.size == before.stops.size
    and every at, stop in before.stops { @stops[at].left == (stop.left else times.get(at - first)) }
}

// This stop has no departure, and every other departure and count is as it was. The minutes waited
// are forgotten just if it had one.
pub spec fn Duty.has_taken_back(self, before: Duty, at: Int) -> Bool {
  @waited == (if before.stops.get(at)?.left is none { before.waited } else { none })
    and @stops.size == before.stops.size
    and every i, stop in before.stops {
      @stops[i].alighting == stop.alighting
        and @stops[i].left == if i == at { none } else { stop.left }
    }
}

// No new departure is after the present, or out of order. Stop's claim rules out an early one.
pub spec fn adds_only_possible_departures(before: Duty, after: Duty, now: Now) -> Bool {
  after.stops.size == before.stops.size and every at, stop in after.stops {
    if before.stops[at].left is none and stop.left is some(time) {
      time <= now and (at == 0 or (after.stops[at - 1].left is some(previous) and previous <= time))
    }
  }
}
