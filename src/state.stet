// The saved data: each trip that something has happened to, and the links between them.
part revision

import time
import tzdata
import zone
import server/saved_state
import server/store
import ./answer { Answer, Notice }
import ./duty { Duty, Run }
import ./links { Link, Links }
import ./timetable { local_minute, Timetable, TimetableFile, TripId }
import ./trip { Trip }
import ./units { Minute, Name, Now }

pub type State {
  trips: store.Table<TripId, Trip> = store.Table(),
  notices: store.Table<TripId, List<Notice>> = store.Table(),  // As of each duty's last change.
  links: store.Table<time.Date, Links> = store.Table(),

  // This has one row. As a plain field, it would stop any start on a full disk.
  timetable: store.Table<Text, TimetableFile> = store.Table(),
}

pub State is store.Tables

pub State is saved_state.Stored {
  // The rules are kept by the methods of Stop and Duty, whose fields nothing else can write.
  fn rules(_before: State, _after: State, edit _tx: saved_state.Tx) {}
}

pub const database = saved_state.Database<State>.new()

// ## Reading it

pub fn State.trip(self, timetable: Timetable, id: TripId) -> Trip {
  claim if @saved(id) is some(trip) { succeeds and identical(result, trip) }

  @trips.get(id) else timetable.trip(id.1)
}

pub fn State.links_on(self, day: time.Date) -> Links { @links.get(day) else Links() }

pub fn State.link_from(self, id: TripId) -> Link? { @links_on(id.0).by_start.get(id.1) }

// Whether one bus runs both trips.
pub fn State.shares_duty(self, id: TripId, other: TripId) -> Bool {
  other.0 == id.0 and @links_on(id.0).duty_of(id.1).has(other.1)
}

// The duty that has this trip.
pub fn State.duty(self, timetable: Timetable, id: TripId) -> Duty {
  spec starts = @links_on(id.0).duty_of(id.1)
  claim if succeeds {
    result.legs.size == starts.size and every i, leg in result.legs {
      leg.id == (id.0, starts[i])
        and result.has_trip(leg, @trip(timetable, leg.id))
        and (i == 0 or leg.turn_before(result.stops) == @link_from((id.0, starts[i - 1]))?.turn)
    }
  }

  links = @links_on(id.0)
  var runs = List<Run>()
  for done, start in links.duty_of(id.1) {
    invariant runs.size == done and every i, run in runs {
      run.id == (id.0, starts[i])
        and identical(run.trip, @trip(timetable, run.id))
        and run.turn == (links.by_start.get(starts[i])?.turn else 0)
    }

    turn = links.by_start.get(start)?.turn else 0
    runs.push(Run { id: (id.0, start), trip: @trip(timetable, (id.0, start)), turn })
  }

  Duty(runs)
}

// One route's answers, by trip, stop and bus.
pub type Answers = Map<(TripId, Name, Name), Answer>

pub fn State.answers_for(self, route: Str) -> Answers {
  var answers: Answers = Map()
  for row in @notices.all() {
    for notice in row.value() {
      if notice.feeder.route != route { continue }
      answers[(row.key(), notice.stop, notice.feeder.bus)] = notice.answer
    }
  }

  answers
}

// ## Changing it

// The duties that this or `unlink` changes have to be reconsidered.
pub fn State.set_links(edit self, day: time.Date, take links: Links) { @links.put(day, links) }

pub fn State.unlink(edit self, id: TripId) {
  claim every other: TripId {
    @link_from(other) == if other == id { none } else { (old self).link_from(other) }
  }

  claim every other: TripId { (old self).has_link(other) or not @has_link(other) }

  var links = @links_on(id.0)
  links.remove(id.1)
  @set_links(id.0, links)
}

pub fn State.save(edit self, duty: Duty, now: Now) {
  proved require duty.is_settled(now)

  claim @holds(duty)
  claim every other: TripId {
    duty.legs.any(leg => leg.id == other) or @keeps(old self, other)
  }

  notices = answer.notices(duty, now)
  for i, leg in duty.legs {
    @notices.put(leg.id, notices[i])
    @trips.put(leg.id, duty.trip(leg))
  }
}

// Reconsiders the duty that has this trip, once its links or its later buses have changed.
pub fn State.reconsider(edit self, timetable: Timetable, id: TripId, now: Now) {
  claim every other: TripId { (old self).shares_duty(id, other) or @keeps(old self, other) }
  claim every other: TripId { other == id or @has_link(other) or @keeps(old self, other) }
  claim every other: TripId { @only_gains_promises(old self, other) }

  var duty = @duty(timetable, id) catch _ { panic("only real trips are linked") }
  duty.reconsider(now)
  @save(duty, now)
}

// `open_day` may be tomorrow, while yesterday's last trip is still running.
pub fn State.forget_days_long_before(
  edit self,
  open_day: time.Date,
  timetable: Timetable,
  moment: Moment,
) {
  claim every id: TripId { @keeps(old self, id) or @is_past(id, timetable, moment) }
  claim every day: time.Date {
    identical(@links_on(day), (old self).links_on(day)) or timetable.is_never_open(day, moment)
  }

  oldest_kept = open_day.plus_days(-3) else panic("an open day is close to today")
  for id in @trips.all().before(oldest_kept).keys() {
    // Three days is enough in any real time zone, but no promise should depend on that.
    if not timetable.is_over(id.0, moment) { continue }
    @forget(id)
    @links.remove(id.0)
  }
}

fn State.forget(edit self, id: TripId) {
  @trips.remove(id)
  @notices.remove(id)
}

// ## The terms of the claims

pub spec fn State.saved(self, id: TripId) -> Trip? { @trips.row(id) }

pub spec fn State.has_link(self, id: TripId) -> Bool {
  @links.row(id.0) is some(links)
    and any start, link in links.by_start { id.1 == start or id.1 == link.next }
}

// Whether its trips are the ones that are saved.
pub spec fn State.holds(self, duty: Duty) -> Bool {
  every leg in duty.legs { @saved(leg.id) is some(trip) and duty.has_trip(leg, trip) }
}

// The trip and its answers are as they were.
pub spec fn State.keeps(self, before: State, id: TripId) -> Bool {
  identical(@saved(id), before.saved(id)) and identical(@notices.row(id), before.notices.row(id))
}

// If the trip was saved, it still is, with the same headways, and its stops only gain promises.
pub spec fn State.only_gains_promises(self, before: State, id: TripId) -> Bool {
  was = before.saved(id) else return true
  @saved(id) is some(trip) and trip.stops_only_gain_promises(was) and trip.headways == was.headways
}

// The trip has been forgotten, and can never be named again.
pub spec fn State.is_past(self, id: TripId, timetable: Timetable, moment: Moment) -> Bool {
  @saved(id) is none and timetable.is_never_open(id.0, moment)
}
