// What another route tells this one about its riders.
import ./units { Minute, Name, Riders }

// A bus of another route, which brings riders who hope to change.
pub data Feeder { route: Text, bus: Name }

// The riders reach the stop at an even pace, from the minute `first` to the minute `last`.
pub data Estimate { riders: Riders, first: Minute, last: Minute } where riders > 0 and first <= last

pub spec fn Estimate.share_by(self, time: Int) -> Int {
  minutes = @last - @first + 1
  @riders * max(0, min(time - @first + 1, minutes)) / minutes
}

pub spec fn Estimate.has_rider_at(self, time: Int) -> Bool { @share_by(time) > @share_by(time - 1) }

// How many of them catch a bus that leaves at `time`, rounded down.
pub fn Estimate.ready_by(self, time: Int) -> Riders {
  claim result == @share_by(time)

  if time < @first { return 0 }
  if time >= @last { return @riders }
  @riders * (time - @first + 1) / (@last - @first + 1)
}

// When the last of them comes, of those who come after the one time and by the other.
pub fn Estimate.last_arrival(self, after: Minute, until: Minute) -> Minute? {
  claim if result is some(time) { after < time <= until and @has_rider_at(time) }
  claim every time: Minute {
    if (result else after) < time <= until { not @has_rider_at(time) }
  }

  for time in reverse after + 1..until + 1 {
    if @ready_by(time) > @ready_by(time - 1) { return time }
  }

  none
}

test "riders arrive evenly through the window" {
  estimate = Estimate { riders: 7, first: 10, last: 12 }
  expect [9, 10, 11, 12, 13].map(time => estimate.ready_by(time)) == [0, 2, 4, 7, 7]
}
