// The buses that follow one trip, which a rider who misses it can take instead.
import ./units { Minute, Minutes }

pub data Headways {
  later: List<Minutes>,  // How long after this bus each of the day's later ones is due.
  after_last: Minutes,   // What a rider loses if none of those is left.
} where later.is_sorted()

// If this bus leaves a stop `delay` minutes late, how long after its time there the next one does.
pub spec fn Headways.first_after(self, delay: Int) -> Minutes? {
  @later.filter(gap => gap > delay).min()
}

// Buses that have overtaken this one are no use to a rider who misses it.
pub fn Headways.next_bus(self, delay: Int) -> Minutes? {
  claim result == @first_after(delay)

  @later.first_where(gap => gap > delay)
}

// These headways, of the trip that sets out at `start`, without the trips that have these starts.
pub fn Headways.without(self, starts: Set<Int>, start: Minute) -> Headways {
  claim every gap: Minutes {
    result.later.has(gap) == (@later.has(gap) and not starts.has(start + gap))
  }

  Headways { ..self, later: @later.filter(gap => not starts.has(start + gap)) }
}
