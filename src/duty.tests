import ./samples { clock, estimate, green, market, red }

test "one route's requests can't crowd out another's" {
  var duty = Duty(Trip(samples.stops(), samples.next_bus_in(60)))
  for bus in 0..max_requests_per_route {
    duty.ask(bus % 2, Feeder { route: "red", bus: "r{bus}" }, estimate(1, "09:00"))
  }

  one_more = Feeder { route: "red", bus: "extra" }
  expect duty.ask(market, one_more, estimate(1, "09:00")) fails :many
  duty.ask(market, Feeder { route: "red", bus: "r1" }, estimate(2, "09:00"))
  duty.ask(market, green, estimate(1, "09:00"))
}

test "one straggler doesn't get a long wait on the strength of a crowd that comes sooner" {
  var duty = Duty(Trip(samples.stops(), samples.next_bus_in(60)))
  duty.ask(market, red, estimate(1, "09:30"))
  duty.ask(market, green, estimate(30, "09:21"))
  duty.reconsider(0)
  expect duty.stops[market].held_until() == clock("09:21")
}
