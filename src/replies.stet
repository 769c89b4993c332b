// The text that the server sends.
import ./answer { Answer }
import ./duty { Duty }
import ./forecast
import ./links { Link }
import ./rejection { Rejection }
import ./stop { Clearance }
import ./timetable { format_trip, TripId }
import ./units { Minute, Name, format_time, Now }
import ./weighing { Balance }

// What a change has to tell its caller.
pub type Reply = done | clearance(Clearance) | answer(Answer) | promise(Minute)

pub fn for_change(reply: Reply) -> Text {
  match reply {
    :done => "OK"
    :clearance(clearance) => for_clearance(clearance)
    :answer(answer) => for_answer(answer)
    :promise(until) => for_promise(until)
  }
}

pub fn for_rejection(reason: Rejection) -> Text { "ERR {reason.name}" }

pub fn for_clearance(clearance: Clearance) -> Text {
  match clearance {
    :go(left) => "GO {format_time(left)}"
    :wait(until) => "WAIT {format_time(until)}"
  }
}

pub fn for_answer(answer: Answer) -> Text {
  standing = if answer.promised is some(time) { " promised={format_time(time)}" } else { "" }
  match answer.decision {
    :left(time) => "LEFT {format_time(time)}"
    :on_time(time) => "ONTIME {format_time(time)}"
    :promise(time) => for_promise(time)
    :offer(offer) => "OFFER {format_time(offer.until)} {for_balance(offer.balance)}{standing}"
    :decline(:breaks_promise(stop)) => "DECLINE promise stop={stop}{standing}"
    :decline(:breaks_promise_on(id, stop)) =>
      "DECLINE promise stop={stop} trip={format_trip(id)}{standing}"
    :decline(:costs_too_much(balance)) => "DECLINE cost {for_balance(balance)}{standing}"
  }
}

pub fn for_update(id: TripId, stop: Name, bus: Name, answer: Answer) -> Text {
  "UPDATE {format_trip(id)} {stop} {bus} {for_answer(answer)}"
}

fn for_promise(until: Minute) -> Text { "PROMISE {format_time(until)}" }

fn for_balance(balance: Balance) -> Text { "saves={balance.saved} costs={balance.cost}" }

pub fn for_plan(duty: Duty, id: TripId, link: Link?, now: Now) -> Text {
  times = forecast.departures(duty.stops, now)
  leg = duty.leg(id)
  var reply = "PLAN {leg.end - leg.first}"
  for at in leg.first..leg.end {
    stop = duty.stops[at]
    verb = if stop.left is none { "leaves" } else { "left" }
    reply.add("\n{stop.name} {format_time(stop.scheduled)} {verb}={format_time(times[at])}")
    reply.add(" alighting={stop.alighting}")
    if not stop.promises.is_empty() { reply.add(" promised={format_time(stop.held_until())}") }
  }

  if link is some(onward) {
    reply.add(" next={format_time(onward.next)} turn={onward.turn}")
  }

  reply
}
