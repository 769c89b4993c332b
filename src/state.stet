// The saved data: each trip that something has happened to, and the links between them.
import time
import tzdata
import zone
import server/saved_state
import server/store
import ./answer { Answer, Notice }
import ./duty { Duty, Run }
import ./links { Link, Links }
import ./revision { fate, needs_its_start }
import ./timetable { local_minute, Timetable, TimetableFile, TripId }
import ./trip { Trip }
import ./units { Minute, Name, Now }

pub type State {
  trips: store.Table<TripId, Trip> = store.Table(),
  notices: store.Table<TripId, List<Notice>> = store.Table(),  // As of each duty's last change.
  links: store.Table<time.Date, Links> = store.Table(),

  // This has one row. As a plain field, it would stop any start on a full disk.
  timetable: store.Table<Text, TimetableFile> = store.Table(),
}

pub State is store.Tables

pub State is saved_state.Stored {
  // The rules are kept by the methods of Stop and Duty, whose fields nothing else can write.
  fn rules(_before: State, _after: State, edit _tx: saved_state.Tx) {}
}

pub const database = saved_state.Database<State>.new()

pub spec fn State.saved(self, id: TripId) -> Trip? { @trips.row(id) }

fn State.last_taken(self) -> TimetableFile? { @timetable.get("taken") }

// The zone that the saved times are in, if this timetable names another.
fn State.replaced_zone(self, timetable: Timetable) -> zone.Zone? {
  previous = try @last_taken()
  if previous.zone == timetable.file.zone { none } else { tzdata.load(previous.zone) }
}

pub fn State.trip(self, timetable: Timetable, id: TripId) -> Trip {
  claim if @saved(id) is some(trip) { succeeds and identical(result, trip) }

  @trips.get(id) else timetable.trip(id.1)
}

pub fn State.links_on(self, day: time.Date) -> Links { @links.get(day) else Links() }

pub fn State.link_from(self, id: TripId) -> Link? { @links_on(id.0).by_start.get(id.1) }

pub spec fn State.has_link(self, id: TripId) -> Bool {
  @links.row(id.0) is some(links)
    and any start, link in links.by_start { id.1 == start or id.1 == link.next }
}

// The duties that this or `unlink` changes have to be reconsidered.
pub fn State.set_links(edit self, day: time.Date, take links: Links) { @links.put(day, links) }

pub fn State.unlink(edit self, id: TripId) {
  claim every other: TripId {
    @link_from(other) == if other == id { none } else { (old self).link_from(other) }
  }

  claim every other: TripId { (old self).has_link(other) or not @has_link(other) }

  var links = @links_on(id.0)
  links.remove(id.1)
  @set_links(id.0, links)
}

// Whether one bus runs both trips.
pub fn State.shares_duty(self, id: TripId, other: TripId) -> Bool {
  other.0 == id.0 and @links_on(id.0).duty_of(id.1).has(other.1)
}

// The duty that has this trip.
pub fn State.duty(self, timetable: Timetable, id: TripId) -> Duty {
  spec starts = @links_on(id.0).duty_of(id.1)
  claim if succeeds {
    result.legs.size == starts.size and every i, leg in result.legs {
      leg.id == (id.0, starts[i])
        and result.has_trip(leg, @trip(timetable, leg.id))
        and (i == 0 or leg.turn_before(result.stops) == @link_from((id.0, starts[i - 1]))?.turn)
    }
  }

  links = @links_on(id.0)
  var runs = List<Run>()
  for done, start in links.duty_of(id.1) {
    invariant runs.size == done and every i, run in runs {
      run.id == (id.0, starts[i])
        and identical(run.trip, @trip(timetable, run.id))
        and run.turn == (links.by_start.get(starts[i])?.turn else 0)
    }

    turn = links.by_start.get(start)?.turn else 0
    runs.push(Run { id: (id.0, start), trip: @trip(timetable, (id.0, start)), turn })
  }

  Duty(runs)
}

// Whether its trips are the ones that are saved.
pub spec fn State.holds(self, duty: Duty) -> Bool {
  every leg in duty.legs { @saved(leg.id) is some(trip) and duty.has_trip(leg, trip) }
}

pub fn State.save(edit self, duty: Duty, now: Now) {
  proved require duty.is_settled(now)

  claim @holds(duty)
  claim every other: TripId {
    duty.legs.any(leg => leg.id == other) or @keeps(old self, other)
  }

  notices = answer.notices(duty, now)
  for i, leg in duty.legs {
    @notices.put(leg.id, notices[i])
    @trips.put(leg.id, duty.trip(leg))
  }
}

// Reconsiders the duty that has this trip, once its links have changed.
pub fn State.reconsider(edit self, timetable: Timetable, id: TripId, now: Now) {
  claim every other: TripId { (old self).shares_duty(id, other) or @keeps(old self, other) }
  claim every other: TripId { other == id or @has_link(other) or @keeps(old self, other) }
  claim every other: TripId { @only_gains_promises(old self, other) }

  var duty = @duty(timetable, id) catch _ { panic("only real trips are linked") }
  duty.reconsider(now)
  @save(duty, now)
}

pub spec fn State.only_gains_promises(self, before: State, id: TripId) -> Bool {
  was = before.saved(id) else return true
  @saved(id) is some(trip) and trip.only_gains_promises(was) and trip.headways == was.headways
}

// The trip and its answers are as they were.
pub spec fn State.keeps(self, before: State, id: TripId) -> Bool {
  identical(@saved(id), before.saved(id)) and identical(@notices.row(id), before.notices.row(id))
}

// The trip has been forgotten, and can never be named again.
pub spec fn State.is_past(self, id: TripId, timetable: Timetable, moment: Moment) -> Bool {
  @saved(id) is none and timetable.is_never_open(id.0, moment)
}

// `open_day` may be tomorrow, while yesterday's last trip is still running.
pub fn State.forget_days_long_before(
  edit self,
  open_day: time.Date,
  timetable: Timetable,
  moment: Moment,
) {
  claim every id: TripId { @keeps(old self, id) or @is_past(id, timetable, moment) }
  claim every day: time.Date {
    identical(@links_on(day), (old self).links_on(day)) or timetable.is_never_open(day, moment)
  }

  oldest_kept = open_day.plus_days(-3) else panic("an open day is close to today")
  for id in @trips.all().before(oldest_kept).keys() {
    // Three days is enough in any real time zone, but no promise should depend on that.
    if not timetable.is_over(id.0, moment) { continue }
    @forget(id)
    @links.remove(id.0)
  }
}

// The timetable alters these trips, or else changes their zone, and riders are counting on them.
pub data Conflict { trips: List<TripId>, is_about_zone: Bool = false }

// Unlinks the trips that this timetable alters, forgets each that has to follow it, and gives the
// unaltered ones its later buses, unless any trip is in its way.
pub fn State.adopt(edit self, timetable: Timetable, moment: Moment) {
  // The timetable that was last taken always starts, and changes nothing.
  spec is_new = (old self).last_taken() != timetable.file
  claim if succeeds { @last_taken() == timetable.file } else { identical(self, old self) }
  claim is_new or (succeeds and identical(self, old self))

  // A promise that's still to come is kept, on a trip that the bus will still make.
  claim every id: TripId {
    if succeeds
        and is_new
        and (old self).saved(id) is some(trip)
        and trip.has_promise_from(timetable.minutes_into(id.0, moment)) {
      @saved(id) is some(kept) and kept.only_gains_promises(trip) and timetable.lists(id.1, trip)
    }
  }

  // A running bus keeps its start, so the other routes go on asking for the trip that it's on.
  claim every id: TripId {
    if succeeds
        and is_new
        and (old self).saved(id) is some(trip)
        and trip.is_running(timetable.minutes_into(id.0, moment)) {
      @saved(id) is not none and timetable.starts.has(id.1)
    }
  }

  // Those times go on meaning the same moments. What's still to come goes by the zone that they
  // were given in.
  claim every id: TripId {
    if succeeds
        and (old self).saved(id) is some(trip)
        and (old self).last_taken() is some(previous)
        and tzdata.load(previous.zone) is some(old_zone) {
      now = local_minute(old_zone, id.0, moment)
      if trip.has_promise_from(now) or trip.is_running(now) { timetable.file.zone == previous.zone }
    }
  }

  // No trip that it lists counts on a bus that doesn't run, or ignores one that does.
  claim every id: TripId {
    if succeeds and is_new and (old self).saved(id) is some(was) and timetable.lists(id.1, was) {
      @saved(id) is some(trip) and timetable.bears_out(id.1, trip.headways)
    }
  }

  // It's refused just if it alters a trip that has a request ahead of the bus, or lacks the start
  // of one that's running, or changes the zone of either.
  claim fails == (is_new and any id: TripId { (old self).is_in_the_way(id, timetable, moment) })

  // The trips that go are just the altered ones with no request or departure. No other changes,
  // except that one may take new headways, and one that does, or has a link, may gain promises.
  claim every id: TripId {
    if succeeds
        and is_new
        and (old self).saved(id) is some(trip)
        and not timetable.lists(id.1, trip)
        and (every stop in trip.stops { stop.requests.is_empty() and stop.left is none }) {
      @saved(id) is none
    } else if (old self).saved(id) is some(was)
        and @saved(id) is some(kept)
        and kept.headways != was.headways {
      timetable.lists(id.1, was) and kept.only_gains_promises(was)
    } else if (old self).has_link(id) {
      @only_gains_promises(old self, id)
    } else {
      @keeps(old self, id)
    }
  }

  // The links that go are just those to or from an altered trip.
  claim every id: TripId {
    if succeeds and is_new and (old self).loses_link(timetable, id) {
      @link_from(id) is none
    } else {
      @link_from(id) == (old self).link_from(id)
    }
  }

  if @last_taken() == timetable.file { return }
  @check_for_conflict(timetable, moment)

  forgotten = @trips_where((id, trip) => fate(timetable, id, trip, moment) is :forgotten)

  // These both come first, so that nothing is promised on the strength of a bus or a link that's
  // about to go.
  unlinked = @unlink_altered(timetable)
  updated = @update_headways(timetable)
  @reconsider_each(unlinked + updated, timetable, moment)

  spec reconsidered = self
  for done, id in forgotten {
    invariant every other: TripId {
      if forgotten[..done].has(other) { @saved(other) is none } else { @keeps(reconsidered, other) }
    }

    @forget(id)
  }

  @timetable.put("taken", timetable.file)
}

fn State.check_for_conflict(self, timetable: Timetable, moment: Moment) {
  claim fails == any id: TripId { @is_in_the_way(id, timetable, moment) }

  if @replaced_zone(timetable) is some(old_zone) {
    needed = @trips_where((id, trip) => needs_its_start(trip, local_minute(old_zone, id.0, moment)))
    if not needed.is_empty() { fail Conflict { trips: needed, is_about_zone: true } }
  }

  in_the_way = @trips_where((id, trip) => fate(timetable, id, trip, moment) is :in_the_way)
  if not in_the_way.is_empty() { fail Conflict { trips: in_the_way } }
}

spec fn State.is_in_the_way(self, id: TripId, timetable: Timetable, moment: Moment) -> Bool {
  trip = @saved(id) else return false
  if @replaced_zone(timetable) is some(old_zone) {
    old_now = local_minute(old_zone, id.0, moment)
    if trip.has_request_ahead(old_now) or trip.is_running(old_now) { return true }
  }

  now = timetable.minutes_into(id.0, moment)
  (trip.has_request_ahead(now) and not timetable.lists(id.1, trip))
    or (trip.is_running(now) and not timetable.starts.has(id.1))
}

// Gives each unaltered trip the timetable's headways, and returns those that had others.
fn State.update_headways(edit self, timetable: Timetable) -> List<TripId> {
  claim every id: TripId { @has_headways_of(timetable, id) }
  claim every id: TripId {
    if result.has(id) { @has_new_headways(old self, timetable, id) } else { @keeps(old self, id) }
  }

  var updated = List<TripId>()
  ids = @trips_where((id, trip) => not timetable.alters(id.1, trip))
  for done, id in ids {
    invariant every other in ids[..done] { @has_headways_of(timetable, other) }
    invariant every other: TripId {
      if updated.has(other) {
        @has_new_headways(old self, timetable, other)
          and @saved(other)?.headways == timetable.headways(other.1)
      } else {
        @keeps(old self, other)
      }
    }

    trip = @trips.get(id) else panic("those trips are saved")
    headways = timetable.headways(id.1)
    if trip.headways == headways { continue }
    @trips.put(id, Trip(trip.stops, headways, trip.hold))
    updated.push(id)
  }

  updated
}

// This asks nothing of a trip that's altered, or isn't saved.
spec fn State.has_headways_of(self, timetable: Timetable, id: TripId) -> Bool {
  trip = @saved(id) else return true
  not timetable.lists(id.1, trip) or timetable.bears_out(id.1, trip.headways)
}

// The trip is unaltered, and its headways are all that has changed.
spec fn State.has_new_headways(self, before: State, timetable: Timetable, id: TripId) -> Bool {
  before.saved(id) is some(was)
    and @saved(id) is some(trip)
    and timetable.lists(id.1, was)
    and trip.headways != was.headways
    and identical(trip.stops, was.stops)
    and trip.hold == was.hold
}

// Returns the trips at both ends of each link that it removed.
fn State.unlink_altered(edit self, timetable: Timetable) -> List<TripId> {
  claim every id: TripId {
    if result.has(id) or @has_link(id) { (old self).has_link(id) }
  }

  claim every id: TripId {
    @link_from(id)
      == if (old self).loses_link(timetable, id) { none } else { (old self).link_from(id) }
  }

  var ends = List<TripId>()
  ids = @trips.all().keys()
  for done, id in ids {
    invariant every other: TripId {
      is_cut = ids[..done].has(other) and (old self).loses_link(timetable, other)
      @link_from(other) == if is_cut { none } else { (old self).link_from(other) }
    }

    link = @link_from(id) else continue
    if @is_altered(timetable, id) or @is_altered(timetable, (id.0, link.next)) {
      @unlink(id)
      ends.extend([id, (id.0, link.next)])
    }
  }

  ends
}

// Reconsiders each duty that has any of these trips, just once, since a long one can take seconds.
fn State.reconsider_each(edit self, ids: [TripId], timetable: Timetable, moment: Moment) {
  claim every id: TripId { @only_gains_promises(old self, id) }
  claim every id: TripId { ids.has(id) or @has_link(id) or @keeps(old self, id) }

  var done = Set<TripId>()
  for id in ids {
    invariant every other: TripId { @only_gains_promises(old self, other) }

    if done.has(id) { continue }

    // Nothing more is promised on a day that no command can name.
    now = timetable.minute_of(id.0, moment) else continue
    @reconsider(timetable, id, now)
    done.extend(@links_on(id.0).duty_of(id.1).map(start => (id.0, start)))
  }
}

spec fn State.loses_link(self, timetable: Timetable, id: TripId) -> Bool {
  trip = @saved(id) else return false
  link = @links.row(id.0)?.by_start.get(id.1) else return false
  not timetable.lists(id.1, trip)
    or (@saved((id.0, link.next)) is some(next) and not timetable.lists(link.next, next))
}

fn State.is_altered(self, timetable: Timetable, id: TripId) -> Bool {
  @trips.get(id) is some(trip) and timetable.alters(id.1, trip)
}

fn State.trips_where(self, is_wanted: pure fn(TripId, Trip) -> Bool) -> List<TripId> {
  claim every id: TripId {
    result.has(id) == (@saved(id) is some(trip) and is_wanted(id, trip))
  }

  @trips.all().keys().filter(id => @trips.get(id) is some(trip) and is_wanted(id, trip))
}

fn State.forget(edit self, id: TripId) {
  @trips.remove(id)
  @notices.remove(id)
}

// One route's answers, by trip, stop and bus.
pub type Answers = Map<(TripId, Name, Name), Answer>

pub fn State.answers_for(self, route: Str) -> Answers {
  var answers: Answers = Map()
  for row in @notices.all() {
    for notice in row.value() {
      if notice.feeder.route != route { continue }
      answers[(row.key(), notice.stop, notice.feeder.bus)] = notice.answer
    }
  }

  answers
}
