// Parses a line into a command. README.md lists them.
import time
import ./rejection { Rejection }
import ./timetable { TripId }
import ./units { Minute, Name, Riders }

pub type Command = plan(trip: TripId) | change(trip: TripId, stop: Name, change: Change)

// Something that happens at one stop of one trip.
pub type Change = depart | count(alighting: Riders)

// Returns the token in a connection's first line.
pub fn parse_hello(line: [u8]) -> Text? {
  ["HELLO", token] = (try line.utf8()).words().list() else return none
  token
}

pub fn parse(line: [u8]) -> Command {
  text = line.utf8() else fail Rejection.command
  match text.words().list() {
    ["PLAN", trip] => :plan(parse_trip(trip))
    ["DEPART", trip, stop] => change_at(trip, stop, :depart)
    ["COUNT", trip, stop, riders] => change_at(trip, stop, :count(parse_riders(riders)))
    else => fail Rejection.command
  }
}

fn change_at(trip: Str, stop: Str, change: Change) -> Command {
  :change(parse_trip(trip), parse_name(stop), change)
}

// Reads a trip such as 2027-03-01/09:10.
fn parse_trip(word: Str) -> TripId {
  (day, some(start)) = word.cut('/') else fail Rejection.value
  (time.Date.read(day) else fail Rejection.value, parse_time(start))
}

fn parse_time(word: Str) -> Minute { units.parse_time(word) else fail Rejection.value }
fn parse_name(word: Str) -> Name { Name.of(word) else fail Rejection.value }

fn parse_riders(word: Str) -> Riders {
  number = word.parse_digits(10) else fail Rejection.value
  Riders.of(number) else fail Rejection.value
}
