// A slow, plain version of the agent, which drives the bus a minute at a time and follows each
// rider. It calls none of the real code.

pub data Place {
  trip: Int,  // When its trip starts.
  name: Text,
  due: Int,
  ride: Int,  // The least time that it takes from leaving the place before to leaving this one.
  alighting: Int,
  left: Int? = none,
}

pub data Party { at: Int, who: Int, riders: Int, first: Int, last: Int, promised: Int? = none }

pub data Model {
  places: List<Place>,
  starts: List<Int>,  // Of all the day's trips, whichever bus runs them.
  last_bus_minutes: Int,
  parties: List<Party> = [],
  now: Int = 0,
  told_to_wait: Int = 0,  // Until when.
  waited: Int = 0,        // The minutes that promises have kept the bus at its stop.
}

pub fn Model.pass(edit self, minutes: Int) {
  place = @places.first_where(place => place.left is none)
  for _ in 0..minutes {
    if (place?.due else 0) <= @now < @told_to_wait { @waited += 1 }
    @now += 1
  }
}

// When each rider reaches the stop.
fn Party.arrivals(self) -> List<Int> {
  List.filled_by(
    @riders,
    rider => @first - 1 + ((rider + 1) * (@last - @first + 1)).ceil_div(@riders),
  )
}

// When the bus leaves each stop, if it's also held at `held_at` until `until`.
pub fn Model.drive(self, held_at: Int = 0, until: Int = 0) -> List<Int> {
  var times = List<Int>(), time = 0
  for at, place in @places {
    if at > 0 { time += place.ride }
    while time < place.due
        or time < @now
        or (at == held_at and time < until)
        or @parties.any(party => party.at == at and time < (party.promised else 0)) {
      time += 1
    }

    time = place.left else time
    times.push(time)
  }

  times
}

// The same duty, if only the chosen parties still held their promises.
pub fn Model.keeping(self, is_kept: fn(Party) -> Bool) -> Model {
  parties =
    @parties.map(party => if is_kept(party) { party } else { Party { ..party, promised: none } })
  Model { ..self, parties }
}

data Tally { saved: Int = 0, lost: Int = 0 }
type Ruling = allowed(Tally) | too_costly(Tally) | blocked(by: Place)

// When someone gets away from a stop, if this bus left without them at `missed`.
fn Model.next_bus(self, at: Int, missed: Int) -> Int {
  (here, projected) = (@places[at], @drive())
  times = @starts.filter(start => start > here.trip).map(start => {
    own = @places.find_where(place => place.trip == start and place.name == here.name)
    if own is some(again) { projected[again] } else { here.due + start - here.trip }
  })

  times.filter(time => time > missed).min() else (missed + @last_bus_minutes)
}

// The rider-minutes that are saved and lost if the bus is held at `at` until `until`.
fn Model.tally(self, at: Int, until: Int) -> Tally {
  (usual, held) = (@drive(), @drive(at, until))
  next_bus = @next_bus(at, usual[at])
  var tally = Tally {}
  for party in @parties {
    for arrival in party.arrivals() {
      if arrival <= usual[party.at] {
        var worst = 0
        for later in party.at..usual.size {
          if @places[later].trip != @places[party.at].trip { break }
          worst = max(worst, held[later] - usual[later])
        }

        tally.lost += worst
      } else if party.at == at and arrival <= until {
        tally.saved += max(next_bus - until, 0)
      }
    }
  }

  for next in 1..usual.size {
    place = @places[next]
    late =
      max(held[next - 1] + place.ride, place.due) - max(usual[next - 1] + place.ride, place.due)
    tally.lost += place.alighting * late
  }

  tally
}

// Whether a bus that stayed at a stop until then did more good than harm, next to one that left now
// and made no other wait.
pub fn Model.pays_to_stay(self, at: Int, until: Int) -> Bool {
  tally = @keeping(_ => false).tally(at, until)
  tally.saved > tally.lost
}

fn Model.rule_on(self, at: Int, until: Int) -> Ruling {
  bare = @keeping(_ => false)
  (soonest, alone) = (bare.drive(), bare.drive(at, until))
  for party in @parties.sorted_by(party => party.at) {
    if party.at > at
        and party.promised is some(time)
        and alone[party.at] > max(time, soonest[party.at]) {
      return :blocked(@places[party.at])
    }
  }

  for (trip, from) in [(self, @now), (bare, @now), (bare, @now - @waited)] {
    tally = Model { ..trip, now: from }.tally(at, until)
    if trip.drive(at, until) != trip.drive() and tally.saved <= tally.lost {
      return :too_costly(tally)
    }
  }

  :allowed(@tally(at, until))
}

// Returns the rider-minutes that a wait gains, or none if it isn't allowed.
fn Model.gain(self, at: Int, until: Int) -> Int? {
  if @places[at].left is not none { return none }
  :allowed(tally) = @rule_on(at, until) else return none
  tally.saved - tally.lost
}

fn Model.is_met(self, party: Party) -> Bool {
  party.last <= max(@places[party.at].due, party.promised else 0)
}

// Whether the wait brings any of the party's riders who can't count on the bus yet.
fn Model.helps(self, party: Party, until: Int) -> Bool {
  assured = max(@places[party.at].due, party.promised else 0)
  party.arrivals().any(arrival => assured < arrival <= until)
}

pub fn Model.may_accept(self, party: Party, until: Int) -> Bool {
  if @places[party.at].left is not none or until > party.last { return false }
  if until <= (party.promised else 0) { return @helps(Party { ..party, promised: none }, until) }
  @helps(party, until) and @gain(party.at, until) is not none
}

pub fn Model.offer(self, party: Party) -> Int? {
  var best: Int? = none, best_gain = -1, best_riders = 0
  for until in 0..party.last {
    if not @helps(party, until) { continue }
    gain = @gain(party.at, until) else continue
    riders = party.arrivals().count(arrival => arrival <= until)
    is_free = until <= @drive()[party.at]
    if gain > best_gain or (is_free and riders > best_riders) {
      best = until
      best_gain = gain
      best_riders = riders
    }
  }

  best
}

pub fn shown(time: Int) -> Text { "{(time / 60).zero_pad(2)}:{(time % 60).zero_pad(2)}" }

// The answer to a request, in README.md's words.
pub fn Model.reply(self, party: Party) -> Text {
  place = @places[party.at]
  if place.left is some(time) { return "LEFT {shown(time)}" }
  if party.promised is some(time) and party.last <= time { return "PROMISE {shown(time)}" }
  if party.last <= place.due { return "ONTIME {shown(place.due)}" }

  standing = if party.promised is some(time) { " promised={shown(time)}" } else { "" }
  until = @offer(party) else party.last
  match @rule_on(party.at, until) {
    :allowed(tally) => "OFFER {shown(until)} saves={tally.saved} costs={tally.lost}{standing}"
    :too_costly(tally) => "DECLINE cost saves={tally.saved} costs={tally.lost}{standing}"
    :blocked(by) if by.trip == place.trip => "DECLINE promise stop={by.name}{standing}"
    :blocked(by) => "DECLINE promise stop={by.name} trip=2027-03-01/{shown(by.trip)}{standing}"
  }
}

pub fn Model.settle(edit self) {
  loop {
    grantable =
      @parties.filter(party => not @is_met(party) and @gain(party.at, party.last) is not none)
    next = grantable.min_by(party => (party.at, party.last)) else return
    @put(Party { ..next, promised: next.last })
  }
}

pub fn Model.release(edit self, party: Party) {
  held_for =
    party.arrivals().filter(arrival => @places[party.at].due < arrival <= (party.promised else 0))
  @put(Party { ..party, promised: held_for.max() })
}

// Takes a DEPARTED, and returns the reply.
pub fn Model.report(edit self, first: Int, times: [Int]) -> Text {
  if first > 0 and @places[first - 1].left is none { return "ERR order" }
  if @places.get(first + times.size - 1)?.trip != @places[first].trip { return "ERR value" }

  var places = copy @places, faults = List<Text>()
  for i, time in times {
    at = first + i
    if places[at].left is not none { continue }
    places[at].left = time
    if time > @now or places[..at].any(place => time < (place.left else 0)) { faults.push("value") }
    if time < places[at].due
        or @parties.any(party => party.at == at and time < (party.promised else 0)) {
      faults.push("early")
    }
  }

  if faults.has("value") { return "ERR value" }
  if faults.has("early") { return "ERR early" }
  if places != @places {
    @places = places
    @told_to_wait = 0
    @waited = 0
  }

  "OK"
}

// Takes a STAY, and returns the reply.
pub fn Model.take_back(edit self, at: Int) -> Text {
  if @places[at].left is none { return "OK" }
  if @places[at + 1..].any(place => place.left is not none) { return "ERR order" }
  @places[at].left = none
  @told_to_wait = 0
  @waited = 0
  "OK"
}

pub fn Model.find(self, at: Int, who: Int) -> Party? {
  @parties.first_where(party => party.at == at and party.who == who)
}

pub fn Model.remove(edit self, at: Int, who: Int) {
  @parties.retain(party => party.at != at or party.who != who)
}

pub fn Model.put(edit self, party: Party) {
  @remove(party.at, party.who)
  @parties.push(party)
}
