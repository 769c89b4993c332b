// The saved data: each trip that something has happened to.
import server/saved_state
import server/store
import ./timetable { Timetable, TripId }
import ./trip { Trip }

pub type State { trips: store.Table<TripId, Trip> = store.Table() }

pub State is store.Tables

pub State is saved_state.Stored {
  // The rules are kept by the methods of Stop and Trip, whose fields nothing else can write.
  fn rules(_before: State, _after: State, edit _tx: saved_state.Tx) {}
}

pub const database = saved_state.Database<State>.new()

pub fn State.trip(self, timetable: Timetable, id: TripId) -> Trip {
  @trips.get(id) else timetable.trip(id.1)
}

pub fn State.save(edit self, id: TripId, take trip: Trip) { @trips.put(id, trip) }
