import ./samples { clock, estimate, green, market, red }

test "one route's requests can't crowd out another's" {
  var trip = Trip(samples.stops(), samples.next_bus_in(60))
  for bus in 0..max_requests_per_route {
    trip.ask(bus % 2, Feeder { route: "red", bus: "r{bus}" }, estimate(1, "09:00"))
  }

  one_more = Feeder { route: "red", bus: "extra" }
  expect trip.ask(market, one_more, estimate(1, "09:00")) fails :many
  trip.ask(market, Feeder { route: "red", bus: "r1" }, estimate(2, "09:00"))
  trip.ask(market, green, estimate(1, "09:00"))
}

test "one straggler doesn't get a long wait on the strength of a crowd that comes sooner" {
  var trip = Trip(samples.stops(), samples.next_bus_in(60))
  trip.ask(market, red, estimate(1, "09:30"))
  trip.ask(market, green, estimate(30, "09:21"))
  trip.reconsider(0)
  expect trip.stops[market].held_until() == clock("09:21")
}

test "a trip that was saved with just one headway is weighed as it was then" {
  var trip = Trip.upgrade(TripV1 { stops: samples.stops(), headway: 60 })
  trip.ask(market, red, estimate(1, "09:25"))
  expect trip.scales(0).weigh(Wait { at: market, until: clock("09:25") })
    == :allowed(weighing.Balance { saved: 55, cost: 48 })
}
