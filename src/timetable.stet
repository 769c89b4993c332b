// The route's timetable, which is the same every day.
import error
import json { Json }
import settings
import time
import tzdata
import zone
import server/config
import ./headways { Headways }
import ./rejection { Rejection }
import ./stop { Stop }
import ./trip { Trip }
import ./units { Minute, Minutes, minutes_per_day, Name, Now, Riders }

// A trip is known by its service day, and the time at which it starts.
pub type TripId = (time.Date, Minute)

// As a command names it.
pub fn format_trip(id: TripId) -> Text { "{id.0}/{units.format_time(id.1)}" }

pub data ListedStop { name: Name, minutes: Minutes, slack: Minutes = 0, alighting: Riders }

pub data TimetableFile is Json {
  route: Name,
  zone: Text,
  starts: List<Text>,
  last_bus_minutes: Minutes = 60,
  stops: List<ListedStop>,
}

// A file that has been checked, with its zone loaded and its starts parsed.
pub type Timetable {
  pub readonly file: TimetableFile,
  zone: zone.Zone,
  pub readonly starts: List<Minute>,
}

// allow(mass-assignment): the file is the operator's own, and is only saved to check the next one.
pub fn load(path: Path) -> Timetable { from_file(settings.json_file<TimetableFile>(path)) }

fn from_file(file: TimetableFile) -> Timetable {
  check_stops(file.stops)
  Timetable {
    file,
    zone: tzdata.load(file.zone) else fail invalid("the time zone is unknown"),
    starts: parse_starts(file.starts, file.stops[file.stops.size - 1].minutes),
  }
}

fn check_stops(stops: [ListedStop]) {
  if stops.size < 2 { fail invalid("a route needs at least two stops") }
  var names = Set<Text>(), previous = 0
  for stop in stops {
    if not names.add(stop.name) { fail invalid("{stop.name} is listed twice") }
    if stop.minutes < previous { fail invalid("{stop.name} is due before the stop above it") }
    if stop.slack > stop.minutes - previous {
      fail invalid("{stop.name} has more slack than the time it takes to get there")
    }

    previous = stop.minutes
  }
}

fn parse_starts(texts: [Text], trip_length: Minutes) -> List<Minute> {
  if texts.is_empty() { fail invalid("a route needs at least one start") }
  var starts = List<Minute>()
  for text in texts {
    start = units.parse_time(text) else fail invalid("the start {text} isn't a time")
    if starts.last() is some(previous) and start <= previous {
      fail invalid("the start {text} is out of order")
    }

    if Minute.of(start + trip_length) is none { fail invalid("the {text} trip ends after 47:59") }
    starts.push(start)
  }

  starts
}

fn invalid(take reason: LogLine) -> error.Error { config.invalid("--timetable", reason) }

// Returns the trip that starts then, as it is before anything has happened to it.
pub fn Timetable.trip(self, start: Minute) -> Trip {
  if not @starts.has(start) { fail Rejection.trip }
  stops = @file.stops.map(stop => Stop(stop.name, start + stop.minutes, stop.slack, stop.alighting))
  Trip(stops, @headways(start))
}

pub fn Timetable.headways(self, start: Minute) -> Headways {
  claim @lists_headways(start, result)

  later: List<Minutes> = @starts.filter(next => next > start).map(next => next - start)
  Headways { later, after_last: @file.last_bus_minutes }
}

// Whether this drops a saved trip's start, or changes its stops' number, names, order or times.
pub fn Timetable.alters(self, start: Minute, saved: Trip) -> Bool {
  claim result != @lists(start, saved)

  if not @starts.has(start) or saved.stops.size != @file.stops.size { return true }
  for at, stop in saved.stops {
    if stop.name != @file.stops[at].name or stop.scheduled != start + @file.stops[at].minutes {
      return true
    }
  }

  false
}

// Whether a bus that goes by this timetable makes just that trip.
pub spec fn Timetable.lists(self, start: Minute, trip: Trip) -> Bool {
  @starts.has(start) and trip.stops.size == @file.stops.size and every at, stop in trip.stops {
    stop.name == @file.stops[at].name and stop.scheduled - start == @file.stops[at].minutes
  }
}

// Whether the trip's later buses, and the cost of missing the last, are just this timetable's.
pub spec fn Timetable.lists_headways(self, start: Minute, headways: Headways) -> Bool {
  headways.after_last == @file.last_bus_minutes and every gap: Minutes {
    headways.later.has(gap) == (gap > 0 and any next in @starts { next == start + gap })
  }
}

// Returns the minute of a service day in which a moment falls, or none if it's too far from that
// day for a command to name its trips.
pub fn Timetable.minute_of(self, day: time.Date, moment: Moment) -> Now? {
  Now.of(@minutes_into(day, moment))
}

pub fn Timetable.is_over(self, day: time.Date, moment: Moment) -> Bool {
  claim if result { @is_never_open(day, moment) }

  @minutes_into(day, moment) >= 2 * minutes_per_day
}

// Whether no command can name the day's trips, at this moment or any later one.
pub spec fn Timetable.is_never_open(self, day: time.Date, from: Moment) -> Bool {
  every moment: Moment { moment < from or @minute_of(day, moment) is none }
}

pub fn Timetable.minutes_into(self, day: time.Date, moment: Moment) -> Int {
  local_minute(@zone, day, moment)
}

// As in GTFS, times count from 12 hours before noon, so they don't jump when the clocks change.
pub fn local_minute(local_zone: zone.Zone, day: time.Date, moment: Moment) -> Int {
  midday = time.TimeOfDay { hour: 12, minute: 0, second: 0, ms: 0 }
  noon = match local_zone.to_moment(zone.LocalTime { date: day, time: midday }) {
    :unique(first) | :ambiguous(first, _) | :skipped(first, _) => first
  }

  12 * 60 + (moment.ms() - noon.ms()).floor_div(60_000)
}
