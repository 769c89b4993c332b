// One stop of one trip, and the rule for when the bus may leave it.
import server/store
import ./rejection { Rejection }
import ./request { Estimate, Feeder }
import ./units { Minute, Minutes, Name, Now, Riders }

pub type Stop {
  pub readonly name: Name,
  pub readonly scheduled: Minute,
  pub readonly slack: Minutes,     // How much delay the bus can make up on its way here.
  pub readonly alighting: Riders,  // How many get off here, apart from riders who asked for a wait.
  pub readonly requests: Map<Feeder, Estimate> = Map(),
  pub readonly promises: Map<Feeder, Minute> = Map(),
  pub readonly left: Minute? = none,
}
  // The bus never leaves before its timetable, or before a wait that it has promised.
  claim if @left is some(time) {
    time >= @scheduled and every _, promised in @promises { time >= promised }
  }
  claim every feeder, _ in @promises { @requests.has(feeder) }

  // The timetable is never rewritten, and nor is a departure unless the bus takes it back.
  claim every method { @scheduled == old @scheduled }
  claim every method except [stay] { old @left is none or @left == old @left }
  claim every method except [release, cancel] { @keeps_promises_of(old self) }
  claim every method except [promise] { (old self).keeps_promises_of(self) }

pub spec fn Stop.keeps_promises_of(self, before: Stop) -> Bool {
  every feeder, time in before.promises { @promises.get(feeder) is some(kept) and kept >= time }
}

pub spec fn changes_only(feeder: Feeder, before: Stop, after: Stop) -> Bool {
  every other: Feeder {
    if other != feeder {
      after.promises.get(other) == before.promises.get(other)
        and after.requests.get(other) == before.requests.get(other)
    }
  }
}

pub Stop is store.Row

pub fn Stop.new(name: Name, scheduled: Minute, slack: Minutes, alighting: Riders) -> Stop {
  Stop { name, scheduled, slack, alighting }
}

pub fn Stop.with_slack(self, slack: Minutes) -> Stop { Stop { ..self, slack } }

pub spec fn Stop.differs_only_in_slack(self, other: Stop) -> Bool {
  @only_gains_promises(other) and identical(@promises, other.promises)
}

// Its slack may differ too.
pub spec fn Stop.only_gains_promises(self, before: Stop) -> Bool {
  @name == before.name
    and @scheduled == before.scheduled
    and @alighting == before.alighting
    and @left == before.left
    and identical(@requests, before.requests)
    and @keeps_promises_of(before)
}

// How late the bus gets here, if it leaves the stop before with this delay.
pub fn Stop.remaining_delay(self, delay: Int) -> Int { max(delay - @slack, 0) }

pub spec fn Stop.changing_by(self, time: Int) -> Int {
  claim result >= 0

  @requests.values().sum(estimate => estimate.share_by(time))
}

pub proof fn riders_only_gather(stop: Stop, from: Int, until: Int) {
  claim if from <= until { stop.changing_by(from) <= stop.changing_by(until) }
}

// How many riders from other routes catch the bus if it leaves at `time`.
pub fn Stop.ready_by(self, time: Int) -> Int {
  claim result == @changing_by(time)

  @requests.values().sum(estimate => estimate.ready_by(time))
}

// Whether `time` is the earliest that the timetable and the promises let the bus leave.
pub spec fn Stop.is_held_until(self, time: Int) -> Bool {
  time >= @scheduled
    and (every _, promised in @promises { time >= promised })
    and (time == @scheduled or any _, promised in @promises { time == promised })
}

pub fn Stop.held_until(self) -> Minute {
  claim @is_held_until(result)

  var latest = @scheduled
  for _, time in @promises { latest = max(latest, time) }
  latest
}

pub fn Stop.has_promise_before(self, time: Int) -> Bool {
  @promises.any((_, promised) => promised < time)
}

// Whether the feeder can count on the bus not leaving before `time`.
pub fn Stop.assures(self, feeder: Feeder, time: Minute) -> Bool {
  claim result
    == (time <= @scheduled
      or any holder, promised in @promises { holder == feeder and time <= promised })

  time <= @scheduled or (@promises.get(feeder) is some(promised) and time <= promised)
}

// Whether a wait until then brings any of the feeder's riders who can't count on the bus yet.
pub fn Stop.helps(self, feeder: Feeder, estimate: Estimate, until: Minute) -> Bool {
  spec riders = estimate.share_by(until)
  claim result
    == (riders > estimate.share_by(@scheduled)
      and (if @promises.get(feeder) is some(promised) { riders > estimate.share_by(promised) }))

  assured = max(@scheduled, @promises.get(feeder) else 0)
  estimate.ready_by(until) > estimate.ready_by(assured)
}

pub fn Stop.record(edit self, feeder: Feeder, estimate: Estimate) { @requests[feeder] = estimate }

// If the feeder already holds a longer promise, that one stands.
pub fn Stop.promise(edit self, feeder: Feeder, until: Minute) {
  require @left is none and @requests.has(feeder)

  claim @promises.get(feeder) is some(time) and time >= until
  claim @held_until() == max(old @held_until(), until)

  @promises[feeder] = max(until, @promises.get(feeder) else until)
}

// Each of the feeder's riders who could count on the bus still can.
pub spec fn strands_no_rider(feeder: Feeder, before: Stop, after: Stop) -> Bool {
  estimate = before.requests.get(feeder) else return true
  every time: Minute {
    if estimate.has_rider_at(time) and before.assures(feeder, time) { after.assures(feeder, time) }
  }
}

// And any promise that's left ends just as one of them comes, who would miss the bus without it.
pub spec fn keeps_what_is_needed(feeder: Feeder, before: Stop, after: Stop) -> Bool {
  estimate = before.requests.get(feeder) else return false
  strands_no_rider(feeder, before, after)
    and if after.promises.get(feeder) is some(time) {
      time > before.scheduled and estimate.has_rider_at(time) and before.assures(feeder, time)
    }
}

// Ends a promise when the last rider comes that it holds the bus for, by the latest estimate.
pub fn Stop.release(edit self, feeder: Feeder) {
  claim changes_only(feeder, old self, self)
  claim if (old @requests).has(feeder) {
    succeeds and keeps_what_is_needed(feeder, old self, self)
  } else {
    fails
  }

  estimate = @requests.get(feeder) else fail Rejection.request
  promised = @promises.get(feeder) else return
  if estimate.last_arrival(after: @scheduled, until: promised) is some(time) {
    @promises[feeder] = time
  } else {
    @promises.retain((holder, _) => holder != feeder)
  }
}

pub fn Stop.cancel(edit self, feeder: Feeder) {
  claim changes_only(feeder, old self, self)
  claim if (old @requests).has(feeder) and old @left is none {
    succeeds and not @requests.has(feeder) and not @promises.has(feeder)
  } else {
    fails
  }

  if not @requests.has(feeder) { fail Rejection.request }
  if @left is not none { fail Rejection.left }
  @requests.retain((asker, _) => asker != feeder)
  @promises.retain((holder, _) => holder != feeder)
}

pub fn Stop.recount(edit self, alighting: Riders) { @alighting = alighting }

pub type Clearance = go(left: Minute) | wait(until: Minute)

// GO gives the time that's recorded, and WAIT the very minute from which the bus may leave.
pub spec fn Stop.agrees_with(self, clearance: Clearance, now: Now) -> Bool {
  match clearance {
    :go(time) => @left == time
    :wait(until) => @left is none and now < until and @is_held_until(until)
  }
}

// Records that the bus leaves now, if it may. It's safe to repeat after a lost reply.
pub fn Stop.depart(edit self, now: Now) -> Clearance {
  claim @agrees_with(result, now)
  claim if result is :go(time) { time == ((old @left) else now) } else { identical(self, old self) }

  if @left is some(time) { return :go(time) }
  if now < @held_until() { return :wait(@held_until()) }
  @left = now
  :go(now)
}

pub fn Stop.stay(edit self) { @left = none }
