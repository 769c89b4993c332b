// Runs the real trip and the model through the same days, and compares them after every step.
import random
import ./model { Model, Party, Place }
import ./stop { Stop }

const stop_count = 5

fn feeder_of(who: Int) -> Feeder { Feeder { route: "route-{who}", bus: "bus" } }

type Day { trip: Trip, model: Model, rng: random.Rng }

fn Day.new(seed: u64) -> Day {
  var rng = random.new(seed), places = List<Place>()
  for at in 0..stop_count {
    places.push(Place { due: 10 + 6 * at, slack: rng.below(4), alighting: rng.below(7) })
  }

  headway = 5 + rng.below(40)
  stops = places.map(place => Stop("at-{place.due}", place.due, place.slack, place.alighting))
  Day { trip: Trip(stops, headway), model: Model { places, headway }, rng }
}

fn Day.step(edit self) {
  at = @rng.below(stop_count - 1)
  who = @rng.below(3)
  match (@rng.below(10), @model.find(at, who)) {
    (0, _) => @model.now += @rng.below(14)
    (1, _) => @depart()
    (2, _) => {
      @model.places[at].alighting = @rng.below(12)
      @trip.recount(at, @model.places[at].alighting)
    }
    (3, some(_)) => {
      @trip.cancel(at, feeder_of(who))
      @model.remove(at, who)
    }
    (4, some(party)) => {
      @trip.release(at, feeder_of(who))
      is_needed = party.last > @model.places[at].due
      promised = if is_needed { party.promised.map(time => min(time, party.last)) } else { none }
      @model.put(Party { ..party, promised })
    }
    (5..=7, some(party)) => if @model.offer(party) is some(until) {
      @trip.accept(feeder_of(who), Wait { at, until }, @model.now)
      @model.put(Party { ..party, promised: until })
    }
    else => @ask(at, who)
  }

  @trip.reconsider(@model.now)
  @model.settle()
}

fn Day.ask(edit self, at: Int, who: Int) {
  riders = 1 + @rng.below(6)
  first = @model.places[at].due - 3 + @rng.below(10)
  last = first + @rng.below(12)
  @trip.ask(at, feeder_of(who), Estimate { riders, first, last })
  if @model.places[at].left is none {
    @model.put(Party { at, who, riders, first, last, promised: @model.find(at, who)?.promised })
  }
}

fn Day.depart(edit self) {
  at = @model.places.find_where(place => place.left is none) else return
  now = @model.now
  may_leave = now >= @model.places[at].due
    and @model.parties.all(party => party.at != at or now >= (party.promised else 0))
  expect (@trip.depart(at, now) is :go(_)) == may_leave
  if may_leave { @model.places[at].left = now }
}

fn Day.expect_agreement(self) {
  expect forecast.departures(@trip.stops, @model.now) == @model.drive()
  for party in @model.parties {
    feeder = feeder_of(party.who)
    real = answer(@trip, party.at, feeder, @trip.stops[party.at].requests[feeder], @model.now)
    expect real.promised == party.promised
    match real.decision {
      :left(time) => expect @model.places[party.at].left == time
      :on_time(_) | :promise(_) => expect @model.is_met(party)
      :offer(offer) => expect @model.offer(party) == offer.until
      :decline(_) => expect not @model.is_met(party) and @model.offer(party) is none
    }
  }
}

test "every promise, offer, refusal and departure is the model's" (seed: u64) {
  var day = Day(seed)
  for _ in 0..60 {
    day.step()
    day.expect_agreement()
  }
}
