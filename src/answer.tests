// Runs the real duty and the model through the same days, and compares them after every step.
import random
import ./duty { Run }
import ./headways { Headways }
import ./model { Model, Party, Place }
import ./replies
import ./samples
import ./stop { Stop }
import ./trip { Trip }
import ./units { Minutes }

const stop_count = 5  // On each trip.
const steps_per_trip = 80

fn feeder_of(who: Int) -> Feeder { Feeder { route: "route-{who}", bus: "bus" } }

// A promise as it was when it was made, or last lengthened.
data Grant { until: Int, step: Int }

type Day {
  duty: Duty,
  model: Model,
  rng: random.Rng,
  steps: Int = 0,
  grants: Map<(Int, Int), Grant> = Map(),  // By stop and party.
}

fn Day.new(seed: u64, trip_count: Int) -> Day {
  var rng = random.new(seed), own: List<Int> = [10], turns = List<Int>()
  for _ in 1..trip_count {
    gap = rng.below(8)
    own.push(own[own.size - 1] + 6 * (stop_count - 1) + gap)
    turns.push(rng.below(gap + 1))
  }

  var starts = copy own, other = 10
  for _ in 0..rng.below(4) {
    other += 5 + rng.below(40)
    starts.push_unique(other)
  }

  starts.sort()
  after_last = 5 + rng.below(40)
  var places = List<Place>(), runs = List<Run>()
  for i, start in own {
    var stops = List<Stop>()
    for at in 0..stop_count {
      (name, due, slack, alighting) = ("stop-{at}", start + 6 * at, rng.below(4), rng.below(7))
      ride = if at == 0 { turns.get(i - 1) else 0 } else { 6 - slack }
      places.push(Place { trip: start, name, due, ride, alighting })
      stops.push(Stop(name, due, slack, alighting))
    }

    later: List<Minutes> = starts.filter(next => next > start).map(next => next - start)
    trip = Trip(stops, Headways { later, after_last })
    runs.push(Run { id: samples.trip_at(start), trip, turn: turns.get(i) else 0 })
  }

  Day { duty: Duty(runs), model: Model { places, starts, last_bus_minutes: after_last }, rng }
}

fn Day.step(edit self) {
  before = copy @model
  @steps += 1
  at = stop_count * @rng.below(@duty.legs.size) + @rng.below(stop_count - 1)
  who = @rng.below(3)
  match (@rng.below(12), @model.find(at, who)) {
    (0, _) => @model.pass(@rng.below(14))
    (1, _) => @depart()
    (2, _) => {
      @model.places[at].alighting = @rng.below(12)
      @duty.recount(at, @model.places[at].alighting)
    }
    (3, some(_)) if @model.places[at].left is not none => {
      expect @duty.cancel(at, feeder_of(who)) fails :left
    }
    (3, some(_)) => {
      @duty.cancel(at, feeder_of(who))
      @model.remove(at, who)
    }
    (4, some(party)) => {
      @duty.release(at, feeder_of(who))
      @model.release(party)
    }
    (5..=6, some(party)) => if @model.offer(party) is some(until) { @accept(party, until) }
    (7, some(party)) => @accept(party, party.first - 1 + @rng.below(party.last - party.first + 3))
    (8, _) => @report()
    (9, _) => @stay()
    else => @ask(at, who, first: @model.places[at].due - 3 + @rng.below(10), spread: @rng.below(12))
  }

  @settle()
  for party in @model.parties {
    if party.promised is some(until)
        and until > (before.find(party.at, party.who)?.promised else 0) {
      @grants[(party.at, party.who)] = Grant { until, step: @steps }
    }
  }
}

fn Day.settle(edit self) {
  @duty.reconsider(@model.now)
  @model.settle()
}

fn Day.ask(edit self, at: Int, who: Int, first: Int, spread: Int) {
  (riders, last) = (1 + @rng.below(6), first + spread)
  @duty.ask(at, feeder_of(who), Estimate { riders, first, last })
  if @model.places[at].left is none {
    @model.put(Party { at, who, riders, first, last, promised: @model.find(at, who)?.promised })
  }
}

fn Day.accept(edit self, party: Party, until: Int) {
  (feeder, wait) = (feeder_of(party.who), Wait { at: party.at, until })
  if @model.may_accept(party, until) {
    @duty.accept(feeder, wait, @model.now)
    @model.put(Party { ..party, promised: max(until, party.promised else 0) })
  } else {
    expect @duty.accept(feeder, wait, @model.now) fails :offer
  }
}

// This doesn't use the model's choice of an offer, so it would notice if that missed one too.
fn Day.expect_no_refusal_hides_an_offer(self) {
  for at, stop in @duty.stops {
    for feeder, estimate in stop.requests {
      if answer(@duty, at, feeder, estimate, @model.now).decision is not :decline(_) { continue }
      for until in estimate.first..=estimate.last {
        var duty = copy @duty
        duty.accept(feeder, Wait { at, until }, @model.now) catch _ { continue }
        expect duty == @duty
      }
    }
  }
}

fn Day.depart(edit self) {
  at = @model.places.find_where(place => place.left is none) else return
  now = @model.now
  var until = @model.places[at].due
  for party in @model.parties {
    if party.at == at { until = max(until, party.promised else 0) }
  }

  expected = if now < until { "WAIT {model.shown(until)}" } else { "GO {model.shown(now)}" }
  expect replies.for_clearance(@duty.depart(at, now)) == expected
  if now < until {
    @model.told_to_wait = until
    return
  }

  if now < @model.keeping(_ => false).drive()[at] { @beat_projection() }
  @model.places[at].left = now
  @model.told_to_wait = 0
  @model.waited = 0
}

// Reports a few departures near the bus's stop and its projected times, some of them impossible.
fn Day.report(edit self) {
  next = @model.places.find_where(place => place.left is none) else @model.places.size
  first = (next - 1 + @rng.below(3)).clamp(0, @model.places.size - 1)
  var times = List<Minute>()
  for at in first..=first + @rng.below(3) {
    near = if @rng.below(2) == 0 { @model.now - 3 } else { @model.places.get(at)?.due else 0 }
    times.push(max(near - 1 + @rng.below(6), 0))
  }

  soonest = @model.keeping(_ => false).drive()
  expected = @model.report(first, times.map(time => Int(time)))
  @duty.report_departures(first, times, @model.now) catch reason {
    expect "ERR {reason.name}" == expected
    return
  }

  expect expected == "OK"
  for at, projected in soonest {
    if @model.places[at].left is some(time) and time < projected { @beat_projection() }
  }
}

// Names the bus's stop, or one of the two before it.
fn Day.stay(edit self) {
  next = @model.places.find_where(place => place.left is none) else @model.places.size
  at = (next - @rng.below(3)).clamp(0, @model.places.size - 1)
  expected = @model.take_back(at)
  @duty.stay(at) catch reason {
    expect "ERR {reason.name}" == expected
    return
  }

  expect expected == "OK"
}

// Earlier grants assumed that the bus couldn't leave a stop as soon as it has.
fn Day.beat_projection(edit self) {
  for key in @grants.keys() { @grants[key] = Grant { ..@grants[key], step: @steps } }
}

// This doesn't use the rule for granting a wait, so it would notice if that allowed too much.
fn Day.expect_no_promise_is_overtaken(self) {
  leaves = forecast.departures(@duty.stops, @model.now)
  for holder in @model.parties {
    if holder.promised is none { continue }
    grant = @grants[(holder.at, holder.who)]
    without_newer = @model.keeping(party => {
      party.at == holder.at or (@grants.get((party.at, party.who))?.step else 0) <= grant.step
    })

    expect leaves[holder.at] <= max(grant.until, without_newer.drive()[holder.at])
  }
}

fn Day.expect_agreement(self) {
  expect forecast.departures(@duty.stops, @model.now) == @model.drive()
  expect @duty.ready_since(@model.now) == @model.now - @model.waited
  for party in @model.parties {
    feeder = feeder_of(party.who)
    real = answer(@duty, party.at, feeder, @duty.stops[party.at].requests[feeder], @model.now)
    expect real.promised == party.promised
    expect replies.for_answer(real) == @model.reply(party)
  }
}

test "every promise, offer, refusal and departure is the model's" (seed: u64) {
  var day = Day(seed, trip_count: each(1, 3))
  for _ in 0..steps_per_trip * day.duty.legs.size {
    day.step()
    day.expect_agreement()
  }
}

test "whatever is given up, no wait delays an older promise farther along" (seed: u64) {
  var day = Day(seed, trip_count: each(1, 3))
  for _ in 0..steps_per_trip * day.duty.legs.size {
    day.step()
    day.expect_no_promise_is_overtaken()
  }
}

test "a route that's declined can't get a longer promise by ACCEPT" (seed: u64) {
  var day = Day(seed, trip_count: each(1, 3))
  for _ in 0..steps_per_trip * day.duty.legs.size {
    day.step()
    day.expect_no_refusal_hides_an_offer()
  }
}

// This doesn't use the rule for granting a wait, and only looks at how long the bus stays.
test "however estimates slip, all the time that the bus is kept at a stop is worth it" (seed: u64) {
  var day = Day(seed, trip_count: each(1, 3))
  for at in 0..day.model.places.size - 1 {
    ready = day.model.drive()[at] + day.rng.below(3)
    day.model.now = ready
    if at % stop_count == stop_count - 1 {
      day.depart()
      day.settle()
    }

    while day.model.places[at].left is none {
      held = max(day.duty.stops[at].held_until(), day.model.now)
      who = day.rng.below(2)
      day.ask(at, who, first: day.model.now + 1 + day.rng.below(2), spread: day.rng.below(3))
      day.settle()
      if day.model.find(at, who) is some(party) and day.model.offer(party) is some(until) {
        day.accept(party, until)
        day.settle()
      }

      until = day.duty.stops[at].held_until()
      if until > held {
        expect Model { ..day.model, now: ready }.pays_to_stay(at, until)
      }

      day.depart()
      day.settle()
      day.expect_agreement()
      day.model.pass(1)
    }
  }
}
