// What the tests of the rules share.
import time
import ./duty { Duty, Run }
import ./headways { Headways }
import ./request { Estimate, Feeder }
import ./stop { Stop }
import ./timetable { TripId }
import ./trip { Trip }
import ./units { Minute, Minutes }

pub fn clock(text: Str) -> Minute { units.parse_time(text) else panic("that isn't a time") }

// The 09:10 trip of timetable.json.
pub fn stops() -> List<Stop> {
  [
    Stop("depot", clock("09:10"), slack: 0, alighting: 0),
    Stop("market", clock("09:20"), slack: 0, alighting: 4),
    Stop("school", clock("09:28"), slack: 1, alighting: 10),
    Stop("station", clock("09:40"), slack: 3, alighting: 8),
    Stop("hospital", clock("09:52"), slack: 2, alighting: 12),
  ]
}

pub fn next_bus_in(minutes: Minutes) -> Headways { Headways { later: [minutes], after_last: 90 } }

pub fn trip_at(start: Minute) -> TripId { (time.Date { year: 2027, month: 3, day: 1 }, start) }

pub fn unlinked(trip: Trip) -> Duty { Duty([Run { id: trip_at(trip.stops[0].scheduled), trip }]) }

pub const depot = 0
pub const market = 1
pub const school = 2
pub const station = 3

pub const red = Feeder { route: "red", bus: "r1" }
pub const green = Feeder { route: "green", bus: "g1" }

// `window` is one time, or two with a dash between them.
pub fn estimate(riders: Int, window: Str) -> Estimate {
  (first, last) = window.cut('-')
  Estimate { riders, first: clock(first), last: clock(last else first) }
}
