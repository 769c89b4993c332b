// Links and unlinks trips at random, among other commands, and checks what's saved after each.
import random
import time
import ./model { Model, Party, Place, shown }
import ./protocol
import ./samples { trip_at }

const starts: List<Int> = [20, 40, 50, 60, 80]

// Each trip takes 16 minutes.
const file = `{"route": "blue", "zone": "UTC", "last_bus_minutes": 30, "stops": [`
  + `{"name": "a", "minutes": 2, "slack": 1, "alighting": 1},`
  + `{"name": "b", "minutes": 10, "slack": 2, "alighting": 3},`
  + `{"name": "c", "minutes": 18, "alighting": 4}],`
  + `"starts": ["00:20", "00:40", "00:50", "01:00", "01:20"]}`

type Town {
  timetable: Timetable,
  state: State,
  now: Int = 0,

  // These are the test's own records.
  links: Map<Int, Link> = Map(),
  buses: List<Int> = starts,
  last_bus_minutes: Int = 30,
}

fn name_of(start: Int) -> Text { "2027-03-01/{shown(start)}" }

fn Town.moment(self) -> Moment {
  (time.parse("2027-03-01T00:00:00Z") else panic("that isn't a time")) + 1m * @now
}

// Returns whether the command was carried out.
fn Town.send(edit self, route: Str, line: Str) -> Bool {
  session = Session { timetable: @timetable, route }
  moment = @moment()
  command = protocol.parse(line)
  _ = match command {
    :change(id, stop, change) => session.apply(edit @state, moment, id, stop, change)
    :link(id, next, turn) => session.link(edit @state, moment, id, next, turn)
    :unlink(id) => session.unlink(edit @state, moment, id)
    :watch | :plan(_) => panic("those change nothing")
  } catch _ {
    return false
  }

  true
}

fn Town.duty_of(self, start: Int) -> List<Int> {
  starts.filter(other => @last_trip_after(other) == @last_trip_after(start))
}

fn Town.last_trip_after(self, start: Int) -> Int {
  if @links.get(start) is some(link) { @last_trip_after(link.next) } else { start }
}

// Sends one command, and returns the trips whose duties it should have reconsidered.
fn Town.step(edit self, edit rng: random.Rng) -> List<Int> {
  (start, next) = (starts[rng.below(starts.size)], starts[rng.below(starts.size)])
  place = "{name_of(start)} {["a", "b", "c"][rng.below(3)]}"
  is_done = match rng.below(13) {
    0..=3 => {
      turn = rng.below(6)
      fits = start + 16 + turn <= next
        and @links.all((from, link) => (from == start) == (link.next == next))
      expected = fits and @state.trip(@timetable, trip_at(next)).stops[0].left is none
      expect @send("blue", "LINK {name_of(start)} {name_of(next)} {turn}") == expected
      if expected { @links[start] = Link { next, turn } }
      expected
    }
    4 => {
      expect @send("blue", "UNLINK {name_of(start)}")
      return [start, @links.swap_remove(start)?.next else start]
    }
    5..=7 => {
      @now += rng.below(4)
      @send("blue", "DEPART {place}")
    }
    8 => @send("red", "CANCEL {place} r1")
    9 => @stay(start, rng.below(3 * @duty_of(start).size))
    else => {
      first = start + rng.below(20)
      @send("red", "ASK {place} r1 {1 + rng.below(9)} {shown(first)}-{shown(first + rng.below(9))}")
    }
  }

  if is_done { [start] } else { [] }
}

// Sends STAY for the stop with this index in the trip's duty, and returns whether it got OK.
fn Town.stay(edit self, start: Int, at: Int) -> Bool {
  var model = @model(start)
  expected = model.take_back(at) == "OK"
  expect @send("blue", "STAY {name_of(model.places[at].trip)} {model.places[at].name}") == expected
  expect (@model(start).places, @model(start).waited) == (model.places, model.waited)
  expected
}

// The model of this trip's duty, as it's saved.
fn Town.model(self, member: Int) -> Model {
  var model = Model { places: [], starts: @buses, last_bus_minutes: @last_bus_minutes, now: @now }
  var turn = 0
  for start in @duty_of(member) {
    trip = @state.trip(@timetable, trip_at(start))
    if trip.waited is some(waited) { model.waited = max(min(@now, waited.until) - waited.from, 0) }
    for i, stop in trip.stops {
      for feeder, asked in stop.requests {
        (riders, first, last, promised) =
          (asked.riders, asked.first, asked.last, stop.promises.get(feeder))
        model.put(Party { at: model.places.size, who: 0, riders, first, last, promised })
      }

      (name, due, alighting, left) = (stop.name, stop.scheduled, stop.alighting, stop.left)
      model.places.push(Place { trip: start, name, due, ride: [turn, 6, 8][i], alighting, left })
    }

    turn = @links.get(start)?.turn else 0
  }

  model
}

fn Town.expect_reconsidered(self, start: Int) {
  var model = @model(start)
  model.settle()
  expect model == @model(start)
  answers = @state.answers_for("red")
  for party in model.parties {
    place = model.places[party.at]
    expect replies.for_answer(answers[(trip_at(place.trip), place.name, "r1")])
      == model.reply(party)
  }
}

// This doesn't use the rules for LINK or STAY, so it would notice if they left a gap between them.
fn Town.expect_departures_in_order(self, start: Int) {
  places = @model(start).places
  for at in 1..places.size {
    if places[at].left is some(time) {
      expect places[at - 1].left is some(previous) and previous <= time
    }
  }
}

fn Town.expect_unchanged(self, before: Town, start: Int) {
  id = trip_at(start)
  expect @state.trip(@timetable, id) == before.state.trip(@timetable, id)
  expect @state.answers_for("red").filter((key, _) => key.0 == id)
    == before.state.answers_for("red").filter((key, _) => key.0 == id)
}

test "a command reconsiders all of each duty that it touches, and changes no other" (seed: u64) {
  var rng = random.new(seed), town = Town { timetable: timetable.read(file), state: state.empty() }
  for _ in 0..150 {
    before = copy town
    touched = town.step(edit rng)
    for start in touched { town.expect_reconsidered(start) }
    for start in starts {
      if not touched.any(other => town.duty_of(other).has(start)) {
        town.expect_unchanged(before, start)
      }
    }
  }
}

test "as buses drive on and take it back, and links change, departures stay in order" (seed: u64) {
  var rng = random.new(seed), town = Town { timetable: timetable.read(file), state: state.empty() }
  for _ in 0..60 {
    _ = town.step(edit rng)
    town.now += rng.below(4)
    start = starts[rng.below(starts.size)]
    places = town.model(start).places
    next = places.find_where(place => place.left is none) else places.size
    if next < places.size and rng.below(4) > 0 {
      expect town.send("blue", "DEPART {name_of(places[next].trip)} {places[next].name}")
    } else if town.stay(start, max(next - 1 - rng.below(2), 0)) {
      town.expect_reconsidered(start)
    }

    for other in starts { town.expect_departures_in_order(other) }
  }
}

// The same town, once it has taken a timetable with other buses, slack and usual counts.
fn Town.revised(self, edit rng: random.Rng) -> Town? {
  buses = [10, 20, 30, 40, 50, 55, 60, 80, 90].filter(_ => rng.below(4) > 0)
  if buses.is_empty() { return none }
  last_bus_minutes = [30, 30, 5, 200][rng.below(4)]
  listed = @timetable.file.starts.join(`", "`)
  text = file
    .replace(`"last_bus_minutes": 30`, "\"last_bus_minutes\": {last_bus_minutes}")
    .replace(`"slack": 2, "alighting": 3`, `"slack": 5, "alighting": 9`)
    .replace(listed, buses.map(shown).join(`", "`))

  var town = Town { ..copy self, timetable: timetable.read(text), buses, last_bus_minutes }
  town.links.retain((start, link) => buses.has(start) and buses.has(link.next))
  town.state.adopt(town.timetable, @moment()) catch _ { return none }
  town
}

// What this trip's requests are weighed with, of the things that a new timetable can change.
fn Town.outlook(self, start: Int) -> (List<Int>, List<Int>, Int) {
  duty = @duty_of(start)
  (duty, @buses.filter(bus => bus > duty[0]), @last_bus_minutes)
}

test "whatever buses come and go, saved trips are only weighed by the new timetable's" (seed: u64) {
  var rng = random.new(seed), town = Town { timetable: timetable.read(file), state: state.empty() }
  for start in starts { expect town.send("blue", "COUNT {name_of(start)} c 4") }
  for _ in 0..60 {
    _ = town.step(edit rng)
    town.now += rng.below(3)
    after = town.revised(edit rng) else continue
    for start in starts.filter(start => after.buses.has(start)) {
      expect after.state.link_from(trip_at(start)) == after.links.get(start)
      if after.outlook(start) == town.outlook(start) {
        after.expect_unchanged(town, start)
        continue
      }

      var expected = Town { ..copy after, state: copy town.state }.model(start)
      expected.settle()
      expected.parties.sort_by(party => party.at)
      expect after.model(start) == expected
      after.expect_reconsidered(start)
    }
  }
}
