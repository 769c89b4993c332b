// Takes the timetable that the server starts with, which may not be the one that its trips were
// saved under. README.md has the rules, under "Changing it".
part of state

// Why a timetable is refused, and the trips that riders are counting on.
pub type Conflict = changes_zone(trips: List<TripId>) | alters_trips(trips: List<TripId>)

// Unlinks the trips that this timetable alters, forgets each that has to follow it, and gives the
// unaltered ones its later buses, unless any trip is in its way.
pub fn State.adopt(edit self, timetable: Timetable, moment: Moment) {
  // The timetable that was last taken always starts, and changes nothing.
  spec is_new = (old self).last_taken() != timetable.file
  claim if succeeds { @last_taken() == timetable.file } else { identical(self, old self) }
  claim is_new or (succeeds and identical(self, old self))

  // A promise that's still to come is kept, on a trip that the bus will still make.
  claim every id: TripId {
    if succeeds
        and is_new
        and (old self).saved(id) is some(trip)
        and trip.has_promise_from(timetable.minutes_into(id.0, moment)) {
      @saved(id) is some(kept)
        and kept.stops_only_gain_promises(trip)
        and timetable.lists(id.1, trip)
    }
  }

  // A trip that's under way keeps its start, so its bus still sees the other routes' requests.
  claim every id: TripId {
    if succeeds
        and is_new
        and (old self).saved(id) is some(trip)
        and trip.is_under_way(timetable.minutes_into(id.0, moment)) {
      @saved(id) is not none and timetable.starts.has(id.1)
    }
  }

  // Those times go on meaning the same moments. What's still to come goes by the zone that they
  // were given in.
  claim every id: TripId {
    if succeeds
        and (old self).saved(id) is some(trip)
        and (old self).last_taken() is some(previous)
        and tzdata.load(previous.zone) is some(old_zone) {
      now = local_minute(old_zone, id.0, moment)
      if trip.has_promise_from(now) or trip.is_under_way(now) {
        timetable.file.zone == previous.zone
      }
    }
  }

  // No trip that it lists counts on a bus that doesn't run, or ignores one that does.
  claim every id: TripId {
    if succeeds and is_new and (old self).saved(id) is some(was) and timetable.lists(id.1, was) {
      @saved(id) is some(trip) and timetable.lists_headways(id.1, trip.headways)
    }
  }

  // It's refused just if it alters a trip that has a request ahead of the bus, or lacks the start
  // of one that's under way, or changes the zone of either.
  claim fails == (is_new and any id: TripId { (old self).is_in_the_way(id, timetable, moment) })

  // The trips that go are just the altered ones with no request or departure. No other changes,
  // except that one may take new headways, and one that does, or has a link, may gain promises.
  claim every id: TripId {
    if succeeds
        and is_new
        and (old self).saved(id) is some(trip)
        and not timetable.lists(id.1, trip)
        and (every stop in trip.stops { stop.requests.is_empty() and stop.left is none }) {
      @saved(id) is none
    } else if (old self).saved(id) is some(was)
        and @saved(id) is some(kept)
        and kept.headways != was.headways {
      timetable.lists(id.1, was) and kept.stops_only_gain_promises(was)
    } else if (old self).has_link(id) {
      @only_gains_promises(old self, id)
    } else {
      @keeps(old self, id)
    }
  }

  // The links that go are just those to or from an altered trip.
  claim every id: TripId {
    if succeeds and is_new and (old self).loses_link(timetable, id) {
      @link_from(id) is none
    } else {
      @link_from(id) == (old self).link_from(id)
    }
  }

  if @last_taken() == timetable.file { return }
  @check_zone(timetable, moment)

  fates = @fates(timetable, moment)
  in_the_way = trips_with(fates, :in_the_way)
  if not in_the_way.is_empty() { fail Conflict.alters_trips(in_the_way) }

  // These both come first, so that nothing is promised on the strength of a bus or a link that's
  // about to go.
  unlinked = @unlink_altered(fates)
  updated = @update_headways(trips_with(fates, :unaltered), timetable)
  @reconsider_each(unlinked + updated, timetable, moment)
  @forget_each(trips_with(fates, :forgotten))
  @timetable.put("taken", timetable.file)
}

fn State.last_taken(self) -> TimetableFile? { @timetable.get("taken") }

// ## A changed time zone

// A trip stands in the way of a new zone if, by the old zone's clock, it needs its start.
fn State.check_zone(self, timetable: Timetable, moment: Moment) {
  claim fails == any id: TripId { @blocks_new_zone(id, timetable, moment) }

  old_zone = @replaced_zone(timetable) else return
  needed = @trips_where((id, trip) => needs_its_start(trip, local_minute(old_zone, id.0, moment)))
  if not needed.is_empty() { fail Conflict.changes_zone(needed) }
}

// The zone that the saved times are in, if this timetable names another.
fn State.replaced_zone(self, timetable: Timetable) -> zone.Zone? {
  previous = try @last_taken()
  if previous.zone == timetable.file.zone { none } else { tzdata.load(previous.zone) }
}

fn State.trips_where(self, is_wanted: pure fn(TripId, Trip) -> Bool) -> List<TripId> {
  claim every id: TripId {
    result.has(id) == (@saved(id) is some(trip) and is_wanted(id, trip))
  }

  @trips.all().keys().filter(id => @trips.get(id) is some(trip) and is_wanted(id, trip))
}

// ## What becomes of each trip

type Fate =
  | unaltered        // It takes the new timetable's later buses.
  | keeps_old_times  // It's altered, but keeps its old timetable.
  | forgotten        // It's altered, and follows the new timetable.
  | in_the_way       // It's altered, and the server mustn't start.

// Every saved trip's fate, in order of date and start.
type Fates = Map<TripId, Fate>

fn State.fates(self, timetable: Timetable, moment: Moment) -> Fates {
  claim every id: TripId {
    result.get(id)
      == if @saved(id) is some(trip) { fate(timetable, id, trip, moment) } else { none }
  }

  var fates: Fates = Map()
  for id in @trips.all().keys() {
    trip = @trips.get(id) else panic("those trips are saved")
    fates[id] = fate(timetable, id, trip, moment)
  }

  fates
}

fn trips_with(fates: Fates, wanted: Fate) -> List<TripId> {
  claim every id: TripId { result.has(id) == (fates.get(id) == wanted) }

  fates.keys().filter(id => fates.get(id) == wanted)
}

fn fate(timetable: Timetable, id: TripId, trip: Trip, moment: Moment) -> Fate {
  if not timetable.alters(id.1, trip) { return :unaltered }
  now = timetable.minutes_into(id.0, moment)
  is_in_the_way = if timetable.starts.has(id.1) {
    is_awaited(trip, now)
  } else {
    needs_its_start(trip, now)
  }

  if is_in_the_way { return :in_the_way }
  if is_idle(trip) { :forgotten } else { :keeps_old_times }
}

// Such a start can neither be dropped, nor be read in another time zone.
fn needs_its_start(trip: Trip, now: Int) -> Bool {
  is_awaited(trip, now) or is_under_way(trip, now)
}

fn is_awaited(trip: Trip, now: Int) -> Bool {
  claim result == trip.has_request_ahead(now)

  trip.stops.any(stop => stop.left is none and not stop.requests.is_empty())
    and has_time_to_come(trip, now)
}

fn is_under_way(trip: Trip, now: Int) -> Bool {
  claim result == trip.is_under_way(now)

  trip.stops.first()?.left is not none
    and trip.stops.last()?.left is none
    and has_time_to_come(trip, now)
}

// A bus may never report its last stops, so a trip only counts until its times are past.
fn has_time_to_come(trip: Trip, now: Int) -> Bool {
  claim result == trip.has_time_from(now)

  trip.stops.any(stop => stop.held_until() >= now)
}

fn is_idle(trip: Trip) -> Bool {
  trip.stops.all(stop => stop.left is none and stop.requests.is_empty())
}

// ## Carrying that out

// Returns the trips at both ends of each link that it removed.
fn State.unlink_altered(edit self, fates: Fates) -> List<TripId> {
  claim every id: TripId {
    if result.has(id) or @has_link(id) { (old self).has_link(id) }
  }

  claim every id: TripId {
    @link_from(id)
      == if (old self).links_altered_trip(fates, id) { none } else { (old self).link_from(id) }
  }

  var ends = List<TripId>()
  ids = fates.keys()
  for done, id in ids {
    invariant every other: TripId {
      is_cut = ids[..done].has(other) and (old self).links_altered_trip(fates, other)
      @link_from(other) == if is_cut { none } else { (old self).link_from(other) }
    }

    link = @link_from(id) else continue
    if is_altered(fates, id) or is_altered(fates, (id.0, link.next)) {
      @unlink(id)
      ends.extend([id, (id.0, link.next)])
    }
  }

  ends
}

fn is_altered(fates: Fates, id: TripId) -> Bool {
  fates.get(id) is some(:keeps_old_times | :forgotten | :in_the_way)
}

// Gives the unaltered trips the timetable's headways, and returns those that had others.
fn State.update_headways(edit self, unaltered: [TripId], timetable: Timetable) -> List<TripId> {
  proved require every id: TripId {
    unaltered.has(id) == (@saved(id) is some(trip) and timetable.lists(id.1, trip))
  }

  claim every id: TripId { @has_headways_of(timetable, id) }
  claim every id: TripId {
    if result.has(id) { @has_new_headways(old self, timetable, id) } else { @keeps(old self, id) }
  }

  var updated = List<TripId>()
  for done, id in unaltered {
    invariant every other in unaltered[..done] { @has_headways_of(timetable, other) }
    invariant every other: TripId {
      if updated.has(other) {
        @has_new_headways(old self, timetable, other)
          and @saved(other)?.headways == timetable.headways(other.1)
      } else {
        @keeps(old self, other)
      }
    }

    trip = @trips.get(id) else panic("those trips are saved")
    headways = timetable.headways(id.1)
    if trip.headways == headways { continue }
    @trips.put(id, Trip(trip.stops, headways, trip.waited))
    updated.push(id)
  }

  updated
}

// Reconsiders each duty that has any of these trips, just once, since a long one can take seconds.
fn State.reconsider_each(edit self, ids: [TripId], timetable: Timetable, moment: Moment) {
  claim every id: TripId { @only_gains_promises(old self, id) }
  claim every id: TripId { ids.has(id) or @has_link(id) or @keeps(old self, id) }

  var done = Set<TripId>()
  for id in ids {
    invariant every other: TripId { @only_gains_promises(old self, other) }

    if done.has(id) { continue }

    // Nothing more is promised on a day that no command can name.
    now = timetable.minute_of(id.0, moment) else continue
    @reconsider(timetable, id, now)
    done.extend(@links_on(id.0).duty_of(id.1).map(start => (id.0, start)))
  }
}

fn State.forget_each(edit self, ids: [TripId]) {
  claim every id: TripId {
    if ids.has(id) { @saved(id) is none } else { @keeps(old self, id) }
  }

  for id in ids { @forget(id) }
}

// ## The terms of the claims

spec fn State.is_in_the_way(self, id: TripId, timetable: Timetable, moment: Moment) -> Bool {
  trip = @saved(id) else return false
  now = timetable.minutes_into(id.0, moment)
  @blocks_new_zone(id, timetable, moment)
    or (trip.has_request_ahead(now) and not timetable.lists(id.1, trip))
    or (trip.is_under_way(now) and not timetable.starts.has(id.1))
}

spec fn State.blocks_new_zone(self, id: TripId, timetable: Timetable, moment: Moment) -> Bool {
  trip = @saved(id) else return false
  old_zone = @replaced_zone(timetable) else return false
  now = local_minute(old_zone, id.0, moment)
  trip.has_request_ahead(now) or trip.is_under_way(now)
}

// Whether the trip is saved and has a link, with an altered trip at either end.
spec fn State.loses_link(self, timetable: Timetable, id: TripId) -> Bool {
  trip = @saved(id) else return false
  link = @links.row(id.0)?.by_start.get(id.1) else return false
  not timetable.lists(id.1, trip)
    or (@saved((id.0, link.next)) is some(next) and not timetable.lists(link.next, next))
}

// The same, going by the trips' fates.
spec fn State.links_altered_trip(self, fates: Fates, id: TripId) -> Bool {
  own = fates.get(id) else return false
  link = @links.row(id.0)?.by_start.get(id.1) else return false
  own != :unaltered or (fates.get((id.0, link.next)) is some(next) and next != :unaltered)
}

// This asks nothing of a trip that's altered, or isn't saved.
spec fn State.has_headways_of(self, timetable: Timetable, id: TripId) -> Bool {
  trip = @saved(id) else return true
  not timetable.lists(id.1, trip) or timetable.lists_headways(id.1, trip.headways)
}

// The trip is unaltered, and its headways are all that has changed.
spec fn State.has_new_headways(self, before: State, timetable: Timetable, id: TripId) -> Bool {
  before.saved(id) is some(was)
    and @saved(id) is some(trip)
    and timetable.lists(id.1, was)
    and trip.headways != was.headways
    and identical(trip.stops, was.stops)
    and trip.waited == was.waited
}
