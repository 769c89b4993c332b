// Parses a line into a command. README.md lists them.
import time
import ./rejection { Rejection }
import ./request { Estimate }
import ./timetable { TripId }
import ./units { Minute, Name, Riders, Turn }

pub type Command =
  | watch
  | plan(trip: TripId)
  | change(trip: TripId, stop: Name, change: Change)
  | link(trip: TripId, next: TripId, turn: Turn)
  | unlink(trip: TripId)

// Something that happens at one stop of one trip.
pub type Change =
  | depart
  | departed(times: List<Minute>)  // From this stop, and then from each that follows.
  | stay
  | count(alighting: Riders)
  | ask(bus: Name, estimate: Estimate)
  | accept(bus: Name, until: Minute)
  | release(bus: Name)
  | cancel(bus: Name)

// Returns the token in a connection's first line.
pub fn parse_hello(line: [u8]) -> Text? {
  ["HELLO", token] = (try line.utf8()).words().list() else return none
  token
}

pub fn parse(line: [u8]) -> Command {
  text = line.utf8() else fail Rejection.command
  words = text.words().list()
  match words {
    ["WATCH"] => :watch
    ["PLAN", trip] => :plan(parse_trip(trip))
    ["DEPART", trip, stop] => change_at(trip, stop, :depart)
    ["DEPARTED", trip, stop, _, ..] =>
      change_at(trip, stop, :departed(words[3..].map(word => parse_time(word))))
    ["STAY", trip, stop] => change_at(trip, stop, :stay)
    ["COUNT", trip, stop, riders] => change_at(trip, stop, :count(parse_riders(riders)))
    ["ASK", trip, stop, bus, riders, window] =>
      change_at(trip, stop, :ask(parse_name(bus), parse_estimate(riders, window)))
    ["ACCEPT", trip, stop, bus, until] =>
      change_at(trip, stop, :accept(parse_name(bus), parse_time(until)))
    ["RELEASE", trip, stop, bus] => change_at(trip, stop, :release(parse_name(bus)))
    ["CANCEL", trip, stop, bus] => change_at(trip, stop, :cancel(parse_name(bus)))
    ["LINK", trip, next, turn] => :link(parse_trip(trip), parse_trip(next), parse_turn(turn))
    ["UNLINK", trip] => :unlink(parse_trip(trip))
    else => fail Rejection.command
  }
}

fn change_at(trip: Str, stop: Str, change: Change) -> Command {
  :change(parse_trip(trip), parse_name(stop), change)
}

// Reads a trip such as 2027-03-01/09:10.
fn parse_trip(word: Str) -> TripId {
  (day, some(start)) = word.cut('/') else fail Rejection.value
  (time.Date.read(day) else fail Rejection.value, parse_time(start))
}

// The window is one time, such as 09:24, or a range, such as 09:22-09:26.
fn parse_estimate(count: Str, window: Str) -> Estimate {
  (from, to) = window.cut('-')
  (riders, first, last) = (parse_riders(count), parse_time(from), parse_time(to else from))
  if riders == 0 or last < first { fail Rejection.value }
  Estimate { riders, first, last }
}

fn parse_time(word: Str) -> Minute { units.parse_time(word) else fail Rejection.value }
fn parse_name(word: Str) -> Name { Name.of(word) else fail Rejection.value }

fn parse_riders(word: Str) -> Riders {
  number = word.parse_digits(10) else fail Rejection.value
  Riders.of(number) else fail Rejection.value
}

fn parse_turn(word: Str) -> Turn {
  number = word.parse_digits(10) else fail Rejection.value
  Turn.of(number) else fail Rejection.value
}
