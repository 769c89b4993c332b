import ./samples { estimate, green, market }

test "one route's requests can't crowd out another's" {
  var trip = Trip(samples.stops(), 60)
  for bus in 0..max_requests_per_route {
    trip.ask(bus % 2, Feeder { route: "red", bus: "r{bus}" }, estimate(1, "09:00"), 0)
  }

  one_more = Feeder { route: "red", bus: "extra" }
  expect trip.ask(market, one_more, estimate(1, "09:00"), 0) fails :many
  trip.ask(market, Feeder { route: "red", bus: "r1" }, estimate(2, "09:00"), 0)
  trip.ask(market, green, estimate(1, "09:00"), 0)
}
