// Works out what to tell a route about its request.
import ./forecast { Wait }
import ./request { Estimate, Feeder }
import ./trip { Trip }
import ./units { Minute, Name, Now }
import ./weighing { Balance, Refusal }

// A shorter wait, which some of the riders would catch.
pub data Offer { until: Minute, balance: Balance }

pub type Decision =
  | left(Minute)     // The bus has gone.
  | on_time(Minute)  // The riders are there by the timetable, so they need no promise.
  | promise(Minute)
  | offer(Offer)
  | decline(Refusal)

// `promised` is an earlier promise to this feeder, which stands whatever the decision is.
pub data Answer { decision: Decision, promised: Minute? }

// The answer to one of a trip's requests.
pub data Notice { stop: Name, feeder: Feeder, answer: Answer }

pub fn notices(trip: Trip, now: Now) -> List<Notice> {
  var all = List<Notice>()
  for at, stop in trip.stops {
    for feeder, estimate in stop.requests {
      all.push(Notice { stop: stop.name, feeder, answer: answer(trip, at, feeder, estimate, now) })
    }
  }

  all
}

// The trip has to have granted this request already, if it can.
pub fn answer(trip: Trip, at: Size, feeder: Feeder, estimate: Estimate, now: Now) -> Answer {
  promised = trip.stops[at].promises.get(feeder)
  Answer { decision: decide(trip, at, estimate, promised, now), promised }
}

fn decide(trip: Trip, at: Size, estimate: Estimate, promised: Minute?, now: Now) -> Decision {
  stop = trip.stops[at]
  if stop.left is some(time) { return :left(time) }
  if promised is some(time) and estimate.last <= time { return :promise(time) }
  if estimate.last <= stop.scheduled { return :on_time(stop.scheduled) }

  :refused(refusal) = trip.weigh(Wait { at, until: estimate.last }, now)
    else panic("a wait that's allowed has been promised")
  if best_offer(trip, at, estimate, now) is some(offer) { :offer(offer) } else { :decline(refusal) }
}

// Of the shorter waits that are allowed, returns the one that gains the most, or the first of a
// tie.
fn best_offer(trip: Trip, at: Size, estimate: Estimate, now: Now) -> Offer? {
  leaves = forecast.departures(trip.stops, now)[at]
  var offers = List<Offer>()
  for until in max(leaves + 1, estimate.first)..estimate.last {
    if estimate.ready_by(until) == estimate.ready_by(until - 1) { continue }  // Nobody comes then.
    if trip.weigh(Wait { at, until }, now) is :allowed(balance) {
      offers.push(Offer { until, balance })
    }
  }

  offers.max_by(offer => (offer.balance.saved - offer.balance.cost, -offer.until))
}
