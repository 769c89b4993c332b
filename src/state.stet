// The saved data: each trip that something has happened to.
import time
import server/saved_state
import server/store
import ./answer { Answer, Notice }
import ./timetable { Timetable, TripId }
import ./trip { Trip }
import ./units { Name, Now }

pub type State {
  trips: store.Table<TripId, Trip> = store.Table(),
  notices: store.Table<TripId, List<Notice>> = store.Table(),  // As of each trip's last change.
}

pub State is store.Tables

pub State is saved_state.Stored {
  // The rules are kept by the methods of Stop and Trip, whose fields nothing else can write.
  fn rules(_before: State, _after: State, edit _tx: saved_state.Tx) {}
}

pub const database = saved_state.Database<State>.new()

pub spec fn State.saved(self, id: TripId) -> Trip? { @trips.row(id) }

pub fn State.trip(self, timetable: Timetable, id: TripId) -> Trip {
  claim if @saved(id) is some(trip) { succeeds and identical(result, trip) }

  @trips.get(id) else timetable.trip(id.1)
}

pub fn State.save(edit self, id: TripId, take trip: Trip, now: Now) {
  proved require trip.is_settled(now)

  claim identical(@saved(id), some(old trip))
  claim every other: TripId {
    other == id or identical(@saved(other), (old self).saved(other))
  }

  @notices.put(id, answer.notices(trip, now))
  @trips.put(id, trip)
}

// The trip is as it was, unless it has been forgotten and can never be named again.
pub spec fn State.spares(
  self,
  before: State,
  id: TripId,
  timetable: Timetable,
  moment: Moment,
) -> Bool {
  identical(@saved(id), before.saved(id))
    or (@saved(id) is none and timetable.is_never_open(id.0, moment))
}

// `open_day` may be tomorrow, while yesterday's last trip is still running.
pub fn State.forget_days_long_before(
  edit self,
  open_day: time.Date,
  timetable: Timetable,
  moment: Moment,
) {
  claim every id: TripId { @spares(old self, id, timetable, moment) }

  oldest_kept = open_day.plus_days(-3) else panic("an open day is close to today")
  for id in @trips.all().before(oldest_kept).keys() {
    // Three days is enough in any real time zone, but no promise should depend on that.
    if not timetable.is_over(id.0, moment) { continue }
    @trips.remove(id)
    @notices.remove(id)
  }
}

// One route's answers, by trip, stop and bus.
pub type Answers = Map<(TripId, Name, Name), Answer>

pub fn State.answers_for(self, route: Str) -> Answers {
  var answers: Answers = Map()
  for row in @notices.all() {
    for notice in row.value() {
      if notice.feeder.route != route { continue }
      answers[(row.key(), notice.stop, notice.feeder.bus)] = notice.answer
    }
  }

  answers
}
