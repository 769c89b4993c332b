// Which of one day's trips are run by the same bus. A trip is known here by its start.
import server/store
import ./rejection { Rejection }
import ./units { Minute, Turn }

pub data Link { next: Minute, turn: Turn }

pub type Links { pub readonly by_start: Map<Minute, Link> = Map() }
  // A duty only runs forward, and no trip follows two others.
  claim every start, link in @by_start { start < link.next }
  // allow(slow-guard): a day has at most one link for each minute.
  claim every start, link in @by_start {
    every other, rival in @by_start { other == start or rival.next != link.next }
  }

pub Links is store.Row

pub fn Links.new() -> Links { Links {} }

// The trip that leads to this one.
fn Links.previous(self, next: Minute) -> Minute? {
  claim every start, link in @by_start { link.next != next or result == start }
  claim if result is some(start) { @by_start.get(start)?.next == next }

  for start, link in @by_start {
    if link.next == next { return start }
  }

  none
}

// A repeat sets the turn anew.
pub fn Links.add(edit self, start: Minute, link: Link) {
  claim succeeds
    == (start < link.next
      and every from, other in old @by_start { (from == start) == (other.next == link.next) })

  leads_elsewhere = @by_start.get(start) is some(other) and other.next != link.next
  follows_another = @previous(link.next) is some(earlier) and earlier != start
  if link.next <= start or leads_elsewhere or follows_another { fail Rejection.link }
  @by_start[start] = link
}

pub fn Links.remove(edit self, start: Minute) { @by_start.swap_remove(start) }

// All the trips of the duty that has this one, in order.
pub fn Links.duty_of(self, start: Minute) -> List<Minute> {
  claim result.has(start) and @is_chain(result)
  claim every _, link in @by_start { link.next != result[0] }
  claim not @by_start.has(result[result.size - 1])

  var starts: List<Minute> = [start]
  while @previous(starts[0]) is some(earlier) { starts.insert(0, earlier) }
  while @by_start.get(starts[starts.size - 1]) is some(link) { starts.push(link.next) }
  starts
}

// Each of these trips leads to the next, and so they're in order.
pub spec fn Links.is_chain(self, starts: [Minute]) -> Bool {
  every i in 1..starts.size {
    @by_start.get(starts[i - 1])?.next == starts[i] and every j in 0..i { starts[j] < starts[i] }
  }
}
