// One stop of one trip, and the rule for when the bus may leave it.
import server/store
import ./units { Minute, Minutes, Name, Now, Riders }

pub type Stop {
  pub readonly name: Name,
  pub readonly scheduled: Minute,
  pub readonly slack: Minutes,     // How much delay the bus can make up on its way here.
  pub readonly alighting: Riders,  // How many get off here, apart from riders who asked for a wait.
  pub readonly left: Minute? = none,
}

pub Stop is store.Row

pub fn Stop.new(name: Name, scheduled: Minute, slack: Minutes, alighting: Riders) -> Stop {
  Stop { name, scheduled, slack, alighting }
}

// How late the bus gets here, if it leaves the stop before with this delay.
pub fn Stop.remaining_delay(self, delay: Int) -> Int { max(delay - @slack, 0) }

pub fn Stop.recount(edit self, alighting: Riders) { @alighting = alighting }

pub type Clearance = go(left: Minute) | wait(until: Minute)

// Records that the bus leaves now, if it may. It's safe to repeat after a lost reply.
pub fn Stop.depart(edit self, now: Now) -> Clearance {
  if @left is some(time) { return :go(time) }
  if now < @scheduled { return :wait(@scheduled) }
  @left = now
  :go(now)
}
