// Parses a line into a command. README.md lists them.
import time
import ./rejection { Rejection }
import ./timetable { TripId }
import ./units { Minute, Name }

pub type Command = | change(trip: TripId, stop: Name, change: Change)

// Something that happens at one stop of one trip.
pub type Change = | depart

// Returns the token in a connection's first line.
pub fn parse_hello(line: [u8]) -> Text? {
  ["HELLO", token] = (try line.utf8()).words().list() else return none
  token
}

pub fn parse(line: [u8]) -> Command {
  text = line.utf8() else fail Rejection.command
  match text.words().list() {
    ["DEPART", trip, stop] => change_at(trip, stop, :depart)
    else => fail Rejection.command
  }
}

fn change_at(trip: Str, stop: Str, change: Change) -> Command {
  :change(parse_trip(trip), parse_name(stop), change)
}

// Reads a trip such as 2027-03-01/09:10.
fn parse_trip(word: Str) -> TripId {
  (day, some(start)) = word.cut('/') else fail Rejection.value
  (time.Date.read(day) else fail Rejection.value, parse_time(start))
}

fn parse_time(word: Str) -> Minute { units.parse_time(word) else fail Rejection.value }
fn parse_name(word: Str) -> Name { Name.of(word) else fail Rejection.value }
