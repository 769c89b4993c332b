import ./forecast { Wait }
import ./samples { clock, estimate, market, red }
import ./weighing { Balance }

test "a trip that was saved with just one headway is weighed as it was then" {
  var duty = samples.unlinked(Trip.upgrade(TripV1 { stops: samples.stops(), headway: 60 }))
  duty.ask(market, red, estimate(1, "09:25"))
  expect duty.scales(0).weigh(Wait { at: market, until: clock("09:25") })
    == :allowed(Balance { saved: 55, cost: 48 })
}
