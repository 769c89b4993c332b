import ./headways { Headways }
import ./samples { clock, estimate, green, market, red, station, trip_at }
import ./units { Minutes }
import ./weighing { Balance }

test "one route's requests can't crowd out another's" {
  var duty = samples.unlinked(Trip(samples.stops(), samples.next_bus_in(60)))
  for bus in 0..max_requests_per_route {
    duty.ask(bus % 2, Feeder { route: "red", bus: "r{bus}" }, estimate(1, "09:00"))
  }

  one_more = Feeder { route: "red", bus: "extra" }
  expect duty.ask(market, one_more, estimate(1, "09:00")) fails :many
  duty.ask(market, Feeder { route: "red", bus: "r1" }, estimate(2, "09:00"))
  duty.ask(market, green, estimate(1, "09:00"))
}

test "one straggler doesn't get a long wait on the strength of a crowd that comes sooner" {
  var duty = samples.unlinked(Trip(samples.stops(), samples.next_bus_in(60)))
  duty.ask(market, red, estimate(1, "09:30"))
  duty.ask(market, green, estimate(30, "09:21"))
  duty.reconsider(0)
  expect duty.stops[market].held_until() == clock("09:21")
}

const second = 5  // Where the second trip's stops begin.

// The 09:10, which has these buses behind it, and then the 10:10, with three minutes to spare.
fn linked(take later: List<Minutes>) -> Duty {
  hour_later =
    samples.stops().map(stop => Stop(stop.name, stop.scheduled + 60, stop.slack, stop.alighting))
  early = Trip(samples.stops(), Headways { later, after_last: 90 })
  Duty([
    Run { id: trip_at(clock("09:10")), trip: early, turn: 15 },
    Run { id: trip_at(clock("10:10")), trip: Trip(hour_later, samples.next_bus_in(30)) },
  ])
}

fn Duty.balance_for(edit self, at: Size, riders: Int, time: Str) -> Balance? {
  @ask(at, red, estimate(riders, time))
  match @scales(0).weigh(Wait { at, until: clock(time) }) {
    :allowed(balance) | :refused(:costs_too_much(balance)) => balance
    :refused(_) => none
  }
}

test "a wait costs a later trip's riders, but not an earlier trip's" {
  (riders_at, wait_at, time, extra) = each(
    (second + market, station, "09:50", 7 * 5),
    (market, second + market, "10:25", 0),
    (second, second + market, "10:25", 7 * 5),
  )
  var empty = linked([60]), busy = linked([60])
  busy.ask(riders_at, green, estimate(7, "09:00"))
  expect busy.balance_for(wait_at, 1, time)?.cost
    == empty.balance_for(wait_at, 1, time).map(balance => balance.cost + extra)
}

test "the next bus is this one on its way round again, unless another comes first" {
  // Leaving the depot at 09:30, it's at the market at 09:40 and 10:31.
  rows: List<(List<Minutes>, Int)> = [([60], 46), ([], 46), ([60, 90], 46), ([20, 60, 65], 40)]
  for (later, saved) in rows {
    var duty = linked(later)
    _ = duty.depart(0, clock("09:30"))
    expect duty.balance_for(market, 1, "09:45")?.saved == saved
  }
}

test "the terminus and the limit on requests go by each trip" {
  var duty = linked([60])
  expect duty.ask(second - 1, red, estimate(1, "09:00")) fails :terminus
  for at in [market, second] {
    for bus in 0..max_requests_per_route {
      duty.ask(at, Feeder { route: "red", bus: "b{bus}" }, estimate(1, "09:00"))
    }

    expect duty.ask(at, red, estimate(1, "09:00")) fails :many
  }
}
