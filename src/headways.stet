// The buses that follow one trip, which a rider who misses it can take instead.
import ./units { Minutes }

pub data Headways {
  later: List<Minutes>,  // How long after this bus each of the day's later ones is due.
  after_last: Minutes,   // What a rider loses if none of those is left.
} where later.is_sorted()

// If this bus leaves a stop `delay` minutes late, how long after its time there the next one does.
pub spec fn Headways.first_after(self, delay: Int) -> Int {
  @later.filter(gap => gap > delay).min() else (delay + @after_last)
}

// Buses that have overtaken this one are no use to a rider who misses it.
pub fn Headways.next_bus(self, delay: Int) -> Int {
  claim result == @first_after(delay)

  @later.first_where(gap => gap > delay) else (delay + @after_last)
}
