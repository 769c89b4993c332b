// A slow, plain version of the agent, which drives the bus a minute at a time and follows each
// rider. It calls none of the real code.

pub data Place { due: Int, slack: Int, alighting: Int, left: Int? = none }
pub data Party { at: Int, who: Int, riders: Int, first: Int, last: Int, promised: Int? = none }
pub data Model { places: List<Place>, headway: Int, parties: List<Party> = [], now: Int = 0 }

// When each rider reaches the stop.
fn Party.arrivals(self) -> List<Int> {
  List.filled_by(
    @riders,
    rider => @first - 1 + ((rider + 1) * (@last - @first + 1)).ceil_div(@riders),
  )
}

// When the bus leaves each stop, if it's also held at `held_at` until `until`.
pub fn Model.drive(self, held_at: Int = 0, until: Int = 0) -> List<Int> {
  var times = List<Int>(), time = 0
  for at, place in @places {
    if at > 0 { time += place.due - @places[at - 1].due - place.slack }
    while time < place.due
        or time < @now
        or (at == held_at and time < until)
        or @parties.any(party => party.at == at and time < (party.promised else 0)) {
      time += 1
    }

    time = place.left else time
    times.push(time)
  }

  times
}

// Returns the rider-minutes that a wait gains, or none if it isn't allowed.
fn Model.gain(self, at: Int, until: Int) -> Int? {
  if @places[at].left is not none { return none }
  (usual, held) = (@drive(), @drive(at, until))
  if usual == held { return 0 }

  var gain = 0
  for party in @parties {
    if party.at > at and party.promised is not none and held[party.at] > usual[party.at] {
      return none
    }

    for arrival in party.arrivals() {
      if arrival <= usual[party.at] {
        var worst = 0
        for later in party.at..usual.size { worst = max(worst, held[later] - usual[later]) }
        gain -= worst
      } else if party.at == at and arrival <= until {
        gain += @places[at].due + @headway - until
      }
    }
  }

  for next in 1..usual.size {
    place = @places[next]
    ride = place.due - @places[next - 1].due - place.slack
    lost = max(held[next - 1] + ride, place.due) - max(usual[next - 1] + ride, place.due)
    gain -= place.alighting * lost
  }

  if gain > 0 { gain } else { none }
}

pub fn Model.is_met(self, party: Party) -> Bool {
  party.last <= max(@places[party.at].due, party.promised else 0)
}

pub fn Model.offer(self, party: Party) -> Int? {
  if @is_met(party) { return none }
  var best: Int? = none, best_gain = 0
  for arrival in party.arrivals() {
    if @gain(party.at, arrival) is some(gain) and gain > best_gain {
      best = arrival
      best_gain = gain
    }
  }

  best
}

pub fn Model.settle(edit self) {
  loop {
    grantable =
      @parties.filter(party => not @is_met(party) and @gain(party.at, party.last) is not none)
    next = grantable.min_by(party => (party.at, party.last)) else return
    @put(Party { ..next, promised: next.last })
  }
}

pub fn Model.find(self, at: Int, who: Int) -> Party? {
  @parties.first_where(party => party.at == at and party.who == who)
}

pub fn Model.remove(edit self, at: Int, who: Int) {
  @parties.retain(party => party.at != at or party.who != who)
}

pub fn Model.put(edit self, party: Party) {
  @remove(party.at, party.who)
  @parties.push(party)
}
