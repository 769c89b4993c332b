// Works out what to tell a route about its request.
import ./duty { Duty }
import ./forecast { Wait }
import ./request { Estimate, Feeder }
import ./units { Minute, Name, Now }
import ./weighing { Balance, Refusal, Scales }

// A shorter wait, which some of the riders would catch.
pub data Offer { until: Minute, balance: Balance }

pub type Decision =
  | left(Minute)     // The bus has gone.
  | on_time(Minute)  // The riders are there by the timetable, so they need no promise.
  | promise(Minute)
  | offer(Offer)
  | decline(Refusal)

// `promised` is an earlier promise to this feeder, which stands whatever the decision is.
pub data Answer { decision: Decision, promised: Minute? }

// The answer to one of a trip's requests.
pub data Notice { stop: Name, feeder: Feeder, answer: Answer }

// The answers for each of the duty's trips in turn.
pub fn notices(duty: Duty, now: Now) -> List<List<Notice>> {
  scales = duty.scales(now)
  duty.legs.map(leg => {
    var all = List<Notice>()
    for at in leg.first..leg.end {
      stop = duty.stops[at]
      for feeder, estimate in stop.requests {
        all.push(Notice {
          stop: stop.name,
          feeder,
          answer: answer_by(duty, scales, at, feeder, estimate),
        })
      }
    }

    all
  })
}

// The duty has to have granted this request already, if it can.
pub fn answer(duty: Duty, at: Size, feeder: Feeder, estimate: Estimate, now: Now) -> Answer {
  require at < duty.stops.size

  claim result.is_true_of(duty, at, feeder, estimate, now)

  answer_by(duty, duty.scales(now), at, feeder, estimate)
}

fn answer_by(duty: Duty, scales: Scales, at: Size, feeder: Feeder, estimate: Estimate) -> Answer {
  require at < duty.stops.size
  proved require duty.is_on(scales)

  claim result.is_true_of(duty, at, feeder, estimate, scales.now)

  Answer {
    decision: decide(duty, scales, at, feeder, estimate),
    promised: duty.stops[at].promises.get(feeder),
  }
}

fn decide(duty: Duty, scales: Scales, at: Size, feeder: Feeder, estimate: Estimate) -> Decision {
  require at < duty.stops.size
  proved require duty.is_on(scales)

  claim result.is_true_of(duty, at, feeder, estimate, scales.now)

  stop = duty.stops[at]
  if stop.left is some(time) { return :left(time) }
  if stop.promises.get(feeder) is some(time) and estimate.last <= time { return :promise(time) }
  if estimate.last <= stop.scheduled { return :on_time(stop.scheduled) }

  :refused(refusal) = scales.weigh(Wait { at, until: estimate.last })
    else panic("a wait that's allowed has been promised")
  if best_offer(scales, at, feeder, estimate) is some(offer) {
    :offer(offer)
  } else {
    :decline(refusal)
  }
}

// Of the shorter waits that are allowed, returns the one that gains the most, or the first of a
// tie.
fn best_offer(scales: Scales, at: Size, feeder: Feeder, estimate: Estimate) -> Offer? {
  require at < scales.stops.size and scales.stops[at].left is none

  claim if result is some(offer) {
    offer.until < estimate.last and is_open(scales, at, feeder, estimate, offer.until)
  }

  claim every until: Minute {
    if until < estimate.last and is_open(scales, at, feeder, estimate, until) {
      result is some(offer) and gain(scales, at, offer.until) >= gain(scales, at, until)
    }
  }

  stop = scales.stops[at]
  var best: Offer? = none
  for until in estimate.first..min(estimate.last, scales.horizon(at) + 1) {
    invariant if best is some(offer) {
      offer.until < until
        and is_open(scales, at, feeder, estimate, offer.until)
        and offer.gain() == gain(scales, at, offer.until)
    }

    invariant every tried: Minute {
      if tried < until and is_open(scales, at, feeder, estimate, tried) {
        best is some(offer) and offer.gain() >= gain(scales, at, tried)
      }
    }

    if not stop.helps(feeder, estimate, until) { continue }
    if estimate.ready_by(until) == estimate.ready_by(until - 1)
        and stop.ready_by(until) == stop.ready_by(until - 1) {
      // Nobody comes in the last minute, so the wait is better without it.
      prove if is_open(scales, at, feeder, estimate, until) {
        is_open(scales, at, feeder, estimate, until - 1)
          and gain(scales, at, until - 1) >= gain(scales, at, until)
      } by {
        weighing.idle_minutes_gain_nothing(
          scales.stops,
          scales.legs,
          scales.now,
          scales.since,
          Wait { at, until: until - 1 },
          Wait { at, until },
        )
      }

      continue
    }

    :allowed(balance) = scales.weigh(Wait { at, until }) else continue
    offer = Offer { until, balance }
    if best is some(rival) and not offer.beats(rival, estimate) { continue }
    best = offer
  }

  best
}

fn Offer.gain(self) -> Int { @balance.saved - @balance.cost }

// Waits that the bus is making anyway gain nothing, so they go by how many of the riders they
// bring.
fn Offer.beats(self, rival: Offer, estimate: Estimate) -> Bool {
  if @gain() != rival.gain() { return @gain() > rival.gain() }
  @gain() == 0 and estimate.ready_by(@until) > estimate.ready_by(rival.until)
}

// ## The terms of the claims

pub spec fn Answer.is_true_of(
  self,
  duty: Duty,
  at: Size,
  feeder: Feeder,
  estimate: Estimate,
  now: Now,
) -> Bool {
  stop = duty.stops.get(at) else return false
  @promised == stop.promises.get(feeder) and @decision.is_true_of(duty, at, feeder, estimate, now)
}

spec fn Decision.is_true_of(
  self,
  duty: Duty,
  at: Size,
  feeder: Feeder,
  estimate: Estimate,
  now: Now,
) -> Bool {
  stop = duty.stops.get(at) else return false
  is_unmet = stop.left is none and not stop.assures(feeder, estimate.last)
  match self {
    :left(time) => stop.left == time
    :on_time(time) => stop.left is none and estimate.last <= time == stop.scheduled
    :promise(time) =>
      stop.left is none and stop.promises.get(feeder) == time and estimate.last <= time
    :offer(offer) => is_unmet
      and offer.until < estimate.last
      and is_best(duty, feeder, estimate, Wait { at, until: offer.until }, now)
    :decline(_) => is_unmet and every until: Minute {
      not duty.could_promise(feeder, estimate, Wait { at, until }, now)
    }
  }
}

spec fn is_best(duty: Duty, feeder: Feeder, estimate: Estimate, wait: Wait, now: Now) -> Bool {
  most = weighing.gain(duty.stops, duty.legs, now, :as_promised, wait)
  duty.could_promise(feeder, estimate, wait, now) and every until: Minute {
    other = Wait { at: wait.at, until }
    not duty.could_promise(feeder, estimate, other, now)
      or weighing.gain(duty.stops, duty.legs, now, :as_promised, other) <= most
  }
}

// Whether the feeder could be promised this wait.
spec fn is_open(
  scales: Scales,
  at: Size,
  feeder: Feeder,
  estimate: Estimate,
  until: Minute,
) -> Bool {
  stop = scales.stops.get(at) else return false
  wait = Wait { at, until }
  stop.helps(feeder, estimate, until)
    and weighing.is_allowed(scales.stops, scales.legs, scales.now, scales.since, wait)
}

spec fn gain(scales: Scales, at: Size, until: Minute) -> Int {
  weighing.gain(scales.stops, scales.legs, scales.now, :as_promised, Wait { at, until })
}
