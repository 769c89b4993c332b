import ./samples { clock, depot, estimate, market, red }

fn shown(times: [Int]) -> Text { times.map(units.format_time).join(" ") }

test "slack wears a wait down, but never makes the bus early" {
  var stops = samples.stops()
  stops[market].record(red, estimate(1, "09:25"))
  stops[market].promise(red, clock("09:25"))
  expect shown(departures(stops, 0)) == "09:10 09:25 09:32 09:41 09:52"
}

test "a bus that's overdue can't leave before now" {
  expect shown(departures(samples.stops(), clock("09:12"))) == "09:12 09:22 09:29 09:40 09:52"
}

test "a late start is carried forward" {
  var stops = samples.stops()
  _ = stops[depot].depart(clock("09:17"))
  expect shown(departures(stops, clock("09:19"))) == "09:17 09:27 09:34 09:43 09:53"
}
