import ./samples { clock, estimate, green, market, red }

test "the bus waits for the longest promise, which a shorter one doesn't replace" {
  var stop = copy samples.stops()[market]
  for feeder in [red, green] { stop.record(feeder, estimate(1, "09:24")) }
  stop.promise(red, clock("09:24"))
  stop.promise(green, clock("09:22"))
  stop.promise(red, clock("09:21"))
  expect stop.depart(clock("09:23")) == :wait(clock("09:24"))
  expect stop.depart(clock("09:24")) == :go(clock("09:24"))
}

test "a feeder's new estimate replaces its old one" {
  var stop = copy samples.stops()[market]
  stop.record(red, estimate(6, "09:22"))
  stop.record(green, estimate(2, "09:22"))
  stop.record(red, estimate(5, "09:23"))
  expect stop.ready_by(clock("09:22")) == 2
  expect stop.ready_by(clock("09:23")) == 7
}

// Times near the market's 09:20, so that the riders, the timetable and a promise overlap.
type Near = Int where 555 <= it <= 575
type Few = Int where 1 <= it <= 30

test "a released promise is the shortest that brings the same riders" (
  riders: Few,
  window: (Near, Near),
  promised: Near,
) {
  asked = Estimate { riders, first: min(window.0, window.1), last: max(window.0, window.1) }
  var stop = copy samples.stops()[market]
  stop.record(red, asked)
  stop.promise(red, promised)
  aboard = asked.ready_by(stop.held_until())

  stop.release(red)
  expect asked.ready_by(stop.held_until()) == aboard
  if stop.promises.get(red) is some(kept) {
    expect kept > stop.scheduled and asked.ready_by(kept - 1) < aboard
  }
}
