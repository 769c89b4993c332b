import ./trip { Trip }
import ./units { Minutes }
import ./samples { clock, depot, estimate, green, market, red, school, station }

// Weighs a wait at the market for these riders, on top of what `stops` already has.
fn weigh_at_market(
  take stops: List<Stop>,
  riders: Int,
  time: Str,
  headway: Minutes = 60,
) -> Verdict {
  stops[market].record(red, estimate(riders, time))
  samples.unlinked(Trip(stops, samples.next_bus_in(headway)))
    .scales(now: 0)
    .weigh(Wait { at: market, until: clock(time) })
}

fn allowed(saved: Int, cost: Int) -> Verdict { :allowed(Balance { saved, cost }) }

fn too_costly(saved: Int, cost: Int) -> Verdict {
  :refused(:costs_too_much(Balance { saved, cost }))
}

test "riders lose only what the slack doesn't make up" {
  expect weigh_at_market(samples.stops(), 1, "09:21") == allowed(59, 0)
  expect weigh_at_market(samples.stops(), 1, "09:25") == allowed(55, 10 * 4 + 8 * 1)
  expect weigh_at_market(samples.stops(), 1, "09:27") == too_costly(53, 10 * 6 + 8 * 3 + 12 * 1)
  expect weigh_at_market(samples.stops(), 2, "09:27") == allowed(106, 96)
}

test "a wait that only breaks even is refused" {
  expect weigh_at_market(samples.stops(), 1, "09:25", headway: 53) == too_costly(48, 48)
  expect weigh_at_market(samples.stops(), 1, "09:25", headway: 54) == allowed(49, 48)
}

test "waiting until the next bus is due saves nothing, even if it's free" {
  expect weigh_at_market(samples.stops(), 1_000, "09:21", headway: 1) == too_costly(0, 0)
}

test "everyone who would catch the bus counts toward a wait" {
  var stops = samples.stops()
  stops[market].record(green, estimate(1, "09:26"))
  expect weigh_at_market(stops, 1, "09:27") == allowed(106, 96)
}

test "riders who would have changed anyway count against it" {
  var stops = samples.stops()
  stops[depot].record(green, estimate(2, "09:10"))
  stops[market].record(green, estimate(5, "09:20"))
  stops[school].record(green, estimate(4, "09:28"))
  expect weigh_at_market(stops, 1, "09:23") == allowed(57, 10 * 2 + (2 + 5) * 3 + 4 * 2)
}

test "a promise farther along limits a wait, however many it would help" {
  var stops = samples.stops()
  stops[station].record(green, estimate(2, "09:42"))
  stops[station].promise(green, clock("09:42"))
  expect weigh_at_market(stops, 1_000, "09:26") is :allowed(_)
  expect weigh_at_market(stops, 1_000, "09:27") == :refused(:breaks_promise("station"))
}

test "a bus that's already too late for a promise isn't made later still" {
  var stops = samples.stops()
  stops[station].record(green, estimate(2, "09:42"))
  stops[station].promise(green, clock("09:42"))
  _ = stops[depot].depart(clock("09:20"))
  expect weigh_at_market(stops, 1_000, "09:30") == allowed(0, 0)
  expect weigh_at_market(stops, 1_000, "09:31") == :refused(:breaks_promise("station"))
}
