// The text that the server sends.
import ./answer { Answer }
import ./forecast
import ./stop { Clearance }
import ./timetable { format_trip, TripId }
import ./trip { Trip }
import ./units { Minute, Name, format_time, Now }
import ./weighing { Balance }

// What a change has to tell its caller.
pub type Reply = done | clearance(Clearance) | answer(Answer) | promise(Minute)

pub fn for_change(reply: Reply) -> Text {
  match reply {
    :done => "OK"
    :clearance(clearance) => for_clearance(clearance)
    :answer(answer) => for_answer(answer)
    :promise(until) => for_promise(until)
  }
}

pub fn for_clearance(clearance: Clearance) -> Text {
  match clearance {
    :go(left) => "GO {format_time(left)}"
    :wait(until) => "WAIT {format_time(until)}"
  }
}

pub fn for_answer(answer: Answer) -> Text {
  standing = if answer.promised is some(time) { " promised={format_time(time)}" } else { "" }
  match answer.decision {
    :left(time) => "LEFT {format_time(time)}"
    :on_time(time) => "ONTIME {format_time(time)}"
    :promise(time) => for_promise(time)
    :offer(offer) => "OFFER {format_time(offer.until)} {for_balance(offer.balance)}{standing}"
    :decline(:breaks_promise(stop)) => "DECLINE promise stop={stop}{standing}"
    :decline(:breaks_promise_on(id, stop)) =>
      "DECLINE promise stop={stop} trip={format_trip(id)}{standing}"
    :decline(:costs_too_much(balance)) => "DECLINE cost {for_balance(balance)}{standing}"
  }
}

pub fn for_update(id: TripId, stop: Name, bus: Name, answer: Answer) -> Text {
  "UPDATE {format_trip(id)} {stop} {bus} {for_answer(answer)}"
}

fn for_promise(until: Minute) -> Text { "PROMISE {format_time(until)}" }

fn for_balance(balance: Balance) -> Text { "saves={balance.saved} costs={balance.cost}" }

pub fn for_plan(trip: Trip, now: Now) -> Text {
  times = forecast.departures(trip.stops, now)
  var reply = "PLAN {trip.stops.size}"
  for at, stop in trip.stops {
    verb = if stop.left is none { "leaves" } else { "left" }
    reply.add("\n{stop.name} {format_time(stop.scheduled)} {verb}={format_time(times[at])}")
    reply.add(" alighting={stop.alighting}")
    if not stop.promises.is_empty() { reply.add(" promised={format_time(stop.held_until())}") }
  }

  reply
}
