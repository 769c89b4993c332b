// The saved data: each trip that something has happened to.
import time
import server/saved_state
import server/store
import ./answer { Answer, Notice }
import ./timetable { Timetable, TripId }
import ./trip { Trip }
import ./units { Name, Now }

pub type State {
  trips: store.Table<TripId, Trip> = store.Table(),
  notices: store.Table<TripId, List<Notice>> = store.Table(),  // As of each trip's last change.
}

pub State is store.Tables

pub State is saved_state.Stored {
  // The rules are kept by the methods of Stop and Trip, whose fields nothing else can write.
  fn rules(_before: State, _after: State, edit _tx: saved_state.Tx) {}
}

pub const database = saved_state.Database<State>.new()

pub fn State.trip(self, timetable: Timetable, id: TripId) -> Trip {
  @trips.get(id) else timetable.trip(id.1)
}

pub fn State.save(edit self, id: TripId, take trip: Trip, now: Now) {
  @notices.put(id, answer.notices(trip, now))
  @trips.put(id, trip)
  @forget_days_long_before(id.0)
}

// `open_day` may be tomorrow, while yesterday's last trip is still running.
fn State.forget_days_long_before(edit self, open_day: time.Date) {
  oldest_kept = open_day.plus_days(-3) else panic("an open day is close to today")
  for id in @trips.all().before(oldest_kept).keys() {
    @trips.remove(id)
    @notices.remove(id)
  }
}

// One route's answers, by trip, stop and bus.
pub type Answers = Map<(TripId, Name, Name), Answer>

pub fn State.answers_for(self, route: Str) -> Answers {
  var answers: Answers = Map()
  for row in @notices.all() {
    for notice in row.value() {
      if notice.feeder.route != route { continue }
      answers[(row.key(), notice.stop, notice.feeder.bus)] = notice.answer
    }
  }

  answers
}
