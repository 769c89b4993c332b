// Works out what to tell a route about its request.
import ./forecast { Wait }
import ./request { Estimate, Feeder }
import ./trip { Trip }
import ./units { Minute, Name, Now }
import ./weighing { Balance, Refusal, Scales }

// A shorter wait, which some of the riders would catch.
pub data Offer { until: Minute, balance: Balance }

pub type Decision =
  | left(Minute)     // The bus has gone.
  | on_time(Minute)  // The riders are there by the timetable, so they need no promise.
  | promise(Minute)
  | offer(Offer)
  | decline(Refusal)

// `promised` is an earlier promise to this feeder, which stands whatever the decision is.
pub data Answer { decision: Decision, promised: Minute? }

// The answer to one of a trip's requests.
pub data Notice { stop: Name, feeder: Feeder, answer: Answer }

pub fn notices(trip: Trip, now: Now) -> List<Notice> {
  var all = List<Notice>()
  for at, stop in trip.stops {
    for feeder, estimate in stop.requests {
      all.push(Notice { stop: stop.name, feeder, answer: answer(trip, at, feeder, estimate, now) })
    }
  }

  all
}

// The trip has to have granted this request already, if it can.
pub fn answer(trip: Trip, at: Size, feeder: Feeder, estimate: Estimate, now: Now) -> Answer {
  Answer {
    decision: decide(trip, at, feeder, estimate, now),
    promised: trip.stops[at].promises.get(feeder),
  }
}

fn decide(trip: Trip, at: Size, feeder: Feeder, estimate: Estimate, now: Now) -> Decision {
  stop = trip.stops[at]
  if stop.left is some(time) { return :left(time) }
  if stop.promises.get(feeder) is some(time) and estimate.last <= time { return :promise(time) }
  if estimate.last <= stop.scheduled { return :on_time(stop.scheduled) }

  scales = trip.scales(now)
  :refused(refusal) = scales.weigh(Wait { at, until: estimate.last })
    else panic("a wait that's allowed has been promised")
  if best_offer(scales, at, feeder, estimate) is some(offer) {
    :offer(offer)
  } else {
    :decline(refusal)
  }
}

// Of the shorter waits that are allowed, returns the one that gains the most, or the first of a
// tie. Those that the bus is making anyway gain nothing, and go by how many of the riders they
// bring.
fn best_offer(scales: Scales, at: Size, feeder: Feeder, estimate: Estimate) -> Offer? {
  stop = scales.stops[at]
  var offers = List<Offer>()
  for until in estimate.first..estimate.last {
    // If nobody comes in the last minute, the wait is better without it.
    if not stop.helps(feeder, estimate, until) or stop.ready_by(until) == stop.ready_by(until - 1) {
      continue
    }

    if scales.weigh(Wait { at, until }) is :allowed(balance) {
      offers.push(Offer { until, balance })
    }
  }

  offers.max_by(offer => {
    gain = offer.balance.saved - offer.balance.cost
    (gain, if gain == 0 { estimate.ready_by(offer.until) } else { 0 }, -offer.until)
  })
}
