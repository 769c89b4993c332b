// One journey of the bus along its route.
import server/store
import ./rejection { Rejection }
import ./stop { Clearance, Stop }
import ./units { Minutes, Name, Now, Riders }

pub type Trip {
  pub readonly stops: List<Stop>,
  pub readonly headway: Minutes,  // How long after this bus the next one is due.
}

pub Trip is store.Row

pub fn Trip.new(take stops: List<Stop>, headway: Minutes) -> Trip { Trip { stops, headway } }

pub fn Trip.find_stop(self, name: Name) -> Size {
  @stops.find_where(stop => stop.name == name) else fail Rejection.stop
}

pub fn Trip.recount(edit self, at: Size, alighting: Riders) {
  require at < @stops.size

  @stops[at].recount(alighting)
}

pub fn Trip.depart(edit self, at: Size, now: Now) -> Clearance {
  require at < @stops.size

  if at > 0 and @stops[at - 1].left is none { fail Rejection.order }
  @stops[at].depart(now)
}
