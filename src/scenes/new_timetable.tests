// Restarting the server with another timetable.
import server/scenarios { checkpoint, move_clock, set_disk_fault, start, write_file }
import ../samples
import ../units { format_time }
import ./helpers {
  crash_and_restart, in_zone, restart_with, run_to_market, s, sample, send, set_clock, sign_in, t,
  u, v, with_link, with_market_moved, with_server, with_start_moved,
}

with scenarios

// ## Trips that it alters

test "a start can't be moved until its promises are given up" {
  with_server(() => {
    expect send("red", "ASK {t} depot r1 20 09:15") == "PROMISE 09:15"
    expect restart_with(with_start_moved()) == :refused([t])
    expect restart_with(sample()) == :taken
    expect send("blue", "DEPART {t} depot") == "WAIT 09:15"
    expect send("red", "CANCEL {t} depot r1") == "OK"
    expect restart_with(with_start_moved()) == :taken
    expect send("blue", "PLAN {t}") == "ERR trip"
  })
}

test "a trip with no requests follows the new timetable, and loses its counts" {
  with_server(() => {
    expect send("red", "ASK {t} market r1 8 09:22") == "PROMISE 09:22"
    expect send("red", "CANCEL {t} market r1") == "OK"
    expect send("blue", "COUNT {t} school 25") == "OK"
    expect restart_with(with_market_moved()) == :taken
    plan = send("blue", "PLAN {t}")
    expect plan.contains("market 09:23 leaves=09:23 alighting=4\n")
    expect plan.contains("school 09:28 leaves=09:28 alighting=10\n")
  })
}

test "a request only stands in the way of a change to its own trip, until that trip's last time" {
  with_server(() => {
    expect send("red", "ASK {t} depot r1 20 09:15") == "PROMISE 09:15"
    expect restart_with(sample().replace(`"10:40"`, `"10:40", "11:10"`)) == :taken
    expect send("blue", "DEPART {t} depot") == "WAIT 09:15"
    move_clock(52m)
    expect restart_with(with_start_moved()) == :refused([t])
    move_clock(1m)
    expect restart_with(with_start_moved()) == :taken
    expect send("blue", "PLAN {t}").lines()[1].ends_with("promised=09:15")
  })
}

test "a promise that runs past the trip's last time stands in the way until it's over" {
  with_server(() => {
    expect send("red", "ASK {t} station r1 40 09:58") == "PROMISE 09:58"
    move_clock(58m)
    expect restart_with(with_start_moved()) == :refused([t])
    move_clock(1m)
    expect restart_with(with_start_moved()) == :taken
  })
}

test "a bus that has set out keeps its timetable, unless a request ahead of it stops the change" {
  with_server(() => {
    move_clock(10m)
    expect send("blue", "DEPART {t} depot") == "GO 09:10"
    move_clock(1m)
    if each(true, false) {
      expect restart_with(with_market_moved()) == :taken
      expect send("blue", "DEPART {t} market") == "WAIT 09:20"
    } else {
      expect send("red", "ASK {t} station r1 2 09:39") == "ONTIME 09:40"
      expect restart_with(with_market_moved()) == :refused([t])
    }
  })
}

test "a trip that's under way keeps its start until its last time has passed" {
  with_server(() => {
    move_clock(10m)
    expect send("blue", "DEPART {t} depot") == "GO 09:10"
    expect restart_with(with_start_moved()) == :refused([t])
    move_clock(42m)
    expect restart_with(with_start_moved()) == :refused([t])
    move_clock(1m)
    expect restart_with(with_start_moved()) == :taken
  })
}

test "a new timetable sees a stop that's taken back as one that the bus hasn't left" {
  with_server(() => {
    expect send("red", "ASK {t} market r1 6 09:20") == "ONTIME 09:20"
    expect run_to_market() == "GO 09:20"
    expect send("blue", "STAY {t} market") == "OK"
    expect restart_with(with_market_moved()) == :refused([t])
    expect restart_with(sample()) == :taken
    expect send("red", "CANCEL {t} market r1") == "OK"
    expect send("blue", "STAY {t} depot") == "OK"
    expect restart_with(with_market_moved()) == :taken
    expect send("blue", "PLAN {t}").contains("market 09:23")
  })
}

test "a refusal names each trip that's in the way, and forgets no other" {
  with_server(() => {
    expect send("blue", "COUNT 2027-03-01/08:10 school 25") == "OK"
    expect send("red", "ASK 2027-02-28/09:10 market r1 1 09:20") == "ONTIME 09:20"
    expect send("red", "ASK {t} market r1 1 09:27").starts_with("DECLINE")
    expect send("red", "ASK 2027-03-02/07:10 depot r1 20 07:15") == "PROMISE 07:15"
    swapped = sample().replace("market", "?").replace("school", "market").replace("?", "school")
    expect restart_with(swapped) == :refused([t, "2027-03-02/07:10"])
  })
}

test "whatever fails as a timetable is taken, promises are kept and idle trips follow it" {
  with_server(() => {
    expect send("blue", "COUNT {t} school 25") == "OK"
    expect send("red", "ASK 2027-03-01/10:10 depot r1 20 10:12") == "PROMISE 10:12"
    write_file("timetable.json", with_start_moved())
    simulate(() => start([]))
    sign_in("bus", "blue")
    expect send("bus", "PLAN {t}") == "ERR trip"
    expect send("bus", "PLAN 2027-03-01/10:10").contains("promised=10:12")
  })
}

// ## The timetable that was last taken

test "a trip that kept its old timetable is only checked again by a different one" {
  with_server(() => {
    move_clock(10m)
    expect send("blue", "DEPART {t} depot") == "GO 09:10"
    expect restart_with(with_market_moved()) == :taken
    expect send("red", "ASK {t} market r1 8 09:22") == "PROMISE 09:22"
    expect send("red", "ASK 2027-03-01/10:10 market r1 8 10:24") == "PROMISE 10:24"
    expect restart_with(with_market_moved().replace(`"slack": 3`, `"slack": 2`)) == :refused([t])
    expect restart_with(sample()) == :refused(["2027-03-01/10:10"])
    expect restart_with(with_market_moved().replace("\n", " ")) == :taken
    expect send("blue", "DEPART {t} market") == "WAIT 09:22"
  })
}

test "the timetable that was last taken doesn't forget a trip that it had kept" {
  with_server(() => {
    expect send("red", "ASK {t} market r1 1 09:20") == "ONTIME 09:20"
    move_clock(60m)
    expect restart_with(with_market_moved()) == :taken
    expect send("red", "CANCEL {t} market r1") == "OK"
    expect restart_with(with_market_moved()) == :taken
    expect send("blue", "PLAN {t}").contains("market 09:20")
  })
}

test "a full disk doesn't stop a start with the timetable that was last taken" {
  with_server(() => {
    expect send("red", "ASK {t} depot r1 20 09:15") == "PROMISE 09:15"
    set_disk_fault(:full, optional: true)
    expect restart_with(sample()) == :taken
    expect send("blue", "PLAN {t}").contains("promised=09:15")
  })
}

// ## A changed time zone

test "the time zone can't be changed until a promise is given up" {
  with_server(() => {
    expect send("red", "ASK {t} depot r1 8 09:14") == "PROMISE 09:14"
    expect restart_with(in_zone("Asia/Tokyo")) == :refused([t])
    expect restart_with(sample()) == :taken
    expect send("blue", "DEPART {t} depot") == "WAIT 09:14"
    expect send("red", "CANCEL {t} depot r1") == "OK"
    expect restart_with(in_zone("Asia/Tokyo")) == :taken
  })
}

test "a trip that's under way stops a change of time zone, but not one of its stops' times" {
  with_server(() => {
    move_clock(10m)
    expect send("blue", "DEPART {t} depot") == "GO 09:10"
    expect restart_with(in_zone("Asia/Tokyo")) == :refused([t])
    expect restart_with(sample().replace(`"minutes": 42`, `"minutes": 44`)) == :taken
    expect send("blue", "PLAN {t}").ends_with("hospital 09:52 leaves=09:52 alighting=12")
  })
}

test "a refused time zone names the trips that are still to come in the old one" {
  with_server(() => {
    for asked in ["2027-03-01/07:10", t, "2027-03-02/07:10"] {
      expect send("red", "ASK {asked} depot r1 1 07:00").starts_with("ONTIME")
    }

    expect restart_with(in_zone(each("Asia/Tokyo", "America/New_York")))
      == :refused([t, "2027-03-02/07:10"])
  })
}

test "changes that come with a new time zone are checked by its clock" {
  with_server(() => {
    move_clock(53m)
    expect send("red", "ASK {t} market r1 1 09:20") == "ONTIME 09:20"
    expect restart_with(with_market_moved().replace("Europe/London", "America/New_York"))
      == :refused([t])
    expect restart_with(in_zone("America/New_York")) == :taken
  })
}

test "a refused timetable's log says whether its time zone or its trips are the cause" {
  with_server(() => {
    (changed, cause) = each(
      (with_market_moved(), "it alters the trips above"),
      (in_zone("GB"), "it changes the time zone of the trips above"),
      (in_zone("GB").replace("09:10", "09:12"), "it changes the time zone of the trips above"),
    )
    expect send("red", "ASK {t} depot r1 8 09:14") == "PROMISE 09:14"
    since = checkpoint()
    expect restart_with(changed) == :refused([t])
    expect since.was_logged(cause)
  })
}

// ## Links

test "a new timetable only removes an altered trip's links, and then always starts" {
  with_link(() => {
    expect restart_with(sample().replace(`"10:40"`, `"10:40", "11:10"`)) == :taken
    expect send("blue", "PLAN {t}").ends_with("next=10:10 turn=15")
    set_clock(samples.clock("09:10"))
    expect send("blue", "DEPART {t} depot") == "GO 09:10"
    expect restart_with(with_market_moved()) == :taken
    expect send("blue", "PLAN {t}").ends_with("alighting=12")
    expect send("red", "ASK {t} station r1 8 09:43") == "PROMISE 09:43"
    crash_and_restart()
    expect send("blue", "PLAN {t}").contains("promised=09:43")
  })
}

test "dropping a trip from the middle of a duty reconsiders both sides of it" {
  with_link(() => {
    first = "2027-03-01/07:10"
    set_clock(samples.clock("07:00"))
    expect send("blue", "LINK {first} {s} 0") == "OK"
    expect send("blue", "LINK {s} {t} 18") == "OK"
    expect send("red", "ASK {s} station r1 4 08:55") == "DECLINE cost saves=180 costs=530"
    expect send("red", "ASK {first} station r2 1 08:05") == "DECLINE cost saves=35 costs=344"
    expect send("red", "ASK {u} depot r3 1 10:20") == "DECLINE cost saves=20 costs=226"
    expect restart_with(with_start_moved()) == :taken
    expect send("blue", "PLAN {first}").ends_with("next=08:10 turn=0")
    expect send("blue", "PLAN {s}").ends_with("alighting=12")
    expect send("blue", "PLAN {t}") == "ERR trip"
    expect send("blue", "DEPART {u} depot") == "WAIT 10:10"
    expect send("red", "WATCH") == """
      OK
      UPDATE {first} station r2 DECLINE cost saves=50 costs=344
      UPDATE {s} station r1 PROMISE 08:55
      UPDATE {u} depot r3 DECLINE cost saves=20 costs=226
      """
  })
}

test "a timetable that's refused removes no link, and no link gets one refused, however old" {
  with_link(() => {
    expect send("red", "ASK {u} market r1 5 10:22") == "PROMISE 10:22"
    expect restart_with(with_market_moved()) == :refused([u])
    move_clock(each(4h, 24h, 72h))
    expect restart_with(with_market_moved()) == :taken
  })
}

test "a trip that kept its old timetable can be linked if its stops have the same names" {
  with_server(() => {
    (changed, reply) =
      each((with_market_moved(), "OK"), (sample().replace("school", "college"), "ERR link"))
    move_clock(10m)
    expect send("blue", "DEPART {t} depot") == "GO 09:10"
    expect restart_with(changed) == :taken
    expect send("blue", "LINK {t} {u} 15") == reply
    crash_and_restart()
    expect send("blue", "PLAN {t}").contains("next=10:10") == (reply == "OK")
  })
}

// ## Later buses

fn without_last_bus() -> Text { sample().replace(`, "10:40"`, "") }

test "a saved trip doesn't count on a bus that's withdrawn" {
  with_server(() => {
    expect send("blue", "LINK {t} {u} 15") == "OK"
    expect send("red", "ASK {u} market r1 2 10:27") == "DECLINE cost saves=46 costs=96"
    expect restart_with(without_last_bus()) == :taken
    expect send("red", "WATCH") == "OK\nUPDATE {u} market r1 PROMISE 10:27"
    expect send("blue", "PLAN {t}").ends_with("next=10:10 turn=15")
  })
}

test "a saved trip takes a new cost of the last bus and an added bus, and keeps the rest" {
  with_server(() => {
    expect send("red", "ASK {v} market r1 1 10:57") == "DECLINE cost saves=83 costs=96"
    costlier = sample().replace(`"last_bus_minutes": 90`, `"last_bus_minutes": 120`)
    expect restart_with(costlier) == :taken
    expect send("red", "WATCH") == "OK\nUPDATE {v} market r1 PROMISE 10:57"
    expect send("red", "CANCEL {v} market r1") == "OK"
    expect send("blue", "COUNT {v} school 20") == "OK"
    expect send("green", "ASK {v} station g1 3 11:13") == "PROMISE 11:13"
    expect restart_with(costlier.replace(`"10:40"`, `"10:40", "10:50"`)) == :taken
    expect send("red", "ASK {v} station r1 5 11:20") == "DECLINE cost saves=0 costs=105"
    plan = send("blue", "PLAN {v}")
    expect plan.contains("school 10:58 leaves=10:58 alighting=20\n")
    expect plan.contains("station 11:10 leaves=11:13 alighting=8 promised=11:13\n")
  })
}

test "a duty that's split isn't promised a wait that an added bus makes pointless" {
  with_link(() => {
    (starts, answer) =
      each((`"10:12"`, "PROMISE 10:10"), (`"09:30", "10:12"`, "DECLINE cost saves=0 costs=336"))
    expect send("red", "ASK {t} station r1 12 10:10") == "DECLINE cost saves=360 costs=1072"
    expect restart_with(sample().replace(`"10:10"`, starts)) == :taken
    expect send("red", "WATCH") == "OK\nUPDATE {t} station r1 {answer}"
  })
}

test "a day that no command can name keeps its answers" {
  with_server(() => {
    (later, answer) = each((24h, "PROMISE 10:27"), (48h, "DECLINE cost saves=46 costs=96"))
    expect send("red", "ASK {u} market r1 2 10:27") == "DECLINE cost saves=46 costs=96"
    move_clock(later)
    expect restart_with(without_last_bus()) == :taken
    expect send("red", "WATCH") == "OK\nUPDATE {u} market r1 {answer}"
  })
}

test "a trip that keeps its old timetable keeps its old later buses too" {
  with_server(() => {
    move_clock(70m)
    expect send("blue", "DEPART {u} depot") == "GO 10:10"
    expect restart_with(without_last_bus().replace(`"minutes": 42`, `"minutes": 44`)) == :taken
    expect send("red", "ASK {u} market r1 2 10:27") == "DECLINE cost saves=46 costs=96"
  })
}

test "whatever fails as a timetable is taken, saved trips end up with its later buses" {
  with_server(() => {
    expect send("red", "ASK {u} market r1 2 10:27") == "DECLINE cost saves=46 costs=96"
    write_file("timetable.json", without_last_bus())
    simulate(() => start([]))
    crash_and_restart()
    expect send("red", "WATCH") == "OK\nUPDATE {u} market r1 PROMISE 10:27"
  })
}

// ## Any change, after any history

// Text in the sample, what it's changed to, and whether that alters the 09:10 trip.
const revisions: List<(Text, Text, Bool)> = [
  ("09:10", "09:08", true),
  (`"09:10", `, "", true),
  ("school", "college", true),
  (`"minutes": 0`, `"minutes": 1`, true),
  (`"minutes": 42`, `"minutes": 41`, true),
  (`"alighting": 12`, `"alighting": 12 }, { "name": "park", "minutes": 50, "alighting": 1`, true),
  (`{ "name": "market", "minutes": 10, "alighting": 4 },`, "", true),
  ("10:10", "10:15", false),
  (`"slack": 3`, `"slack": 1`, false),
  (`"alighting": 8`, `"alighting": 9`, false),
  (`"last_bus_minutes": 90`, `"last_bus_minutes": 5`, false),
]

// What happens to the trip before a restart, which comes `minutes_later`.
data History {
  asked_at: Int where 0 <= it < 4,
  minutes_late: Int where 0 <= it <= 20,
  is_canceled: Bool,
  stops_left: Int where 0 <= it <= 5,
  minutes_later: Int where 0 <= it <= 65,
}

// What the trip's history leaves in a new timetable's way.
data Standing { is_awaited: Bool, is_under_way: Bool }

fn play(history: History) -> Standing {
  stops = samples.stops()
  place = "{t} {stops[history.asked_at].name}"
  until = stops[history.asked_at].scheduled + history.minutes_late
  expect send("red", "ASK {place} r1 100 {format_time(until)}").ends_with(format_time(until))
  if history.is_canceled { expect send("red", "CANCEL {place} r1") == "OK" }
  expect send("blue", "COUNT {t} hospital 7") == "OK"

  var now: Int = samples.clock("09:00")
  for at, passed in stops[..history.stops_left] {
    now = max(now, if at == history.asked_at { until } else { passed.scheduled })
    set_clock(now)
    expect send("blue", "DEPART {t} {passed.name}") == "GO {format_time(now)}"
  }

  now += history.minutes_later
  set_clock(now)
  has_time_to_come = now <= samples.clock("09:52") or (now <= until and not history.is_canceled)
  has_request = not history.is_canceled and history.asked_at >= history.stops_left
  Standing {
    is_awaited: has_time_to_come and has_request,
    is_under_way: has_time_to_come and 0 < history.stops_left < stops.size,
  }
}

fn try_revision(history: History, choice: Int) {
  with_server(() => {
    standing = play(history)
    plan = send("blue", "PLAN {t}")
    (text, replacement, is_altered) = revisions[choice]
    revised = sample().replace(text, replacement)
    restart = restart_with(revised)
    if (standing.is_awaited and is_altered)
        or (standing.is_under_way and not revised.contains("09:10")) {
      expect restart == :refused([t])
      return
    }

    expect restart == :taken
    new_plan = send("blue", "PLAN {t}")
    if is_altered and history.is_canceled and history.stops_left == 0 {
      move_clock(24h)  // Nothing has been sent about the next day's trip.
      expect new_plan == send("blue", "PLAN 2027-03-02/09:10")
    } else {
      expect new_plan == plan
    }
  })
}

test "whatever changes, the bus still sees each request, and no idle trip keeps old times" (
  history: History,
  choice: u8,
) {
  try_revision(history, choice % revisions.size)
}

test "each change to an overdue trip keeps its request, or gives it the new times if it has none" {
  is_canceled = each(true, false)
  history = History { asked_at: 0, minutes_late: 0, is_canceled, stops_left: 0, minutes_later: 11 }
  try_revision(history, each(0..revisions.size))
}

test "wherever a bus is on its way, its start can't be moved, but a stop can be renamed" {
  stops_left = each(0..=5)
  history = History {
    asked_at: 0,
    minutes_late: 0,
    is_canceled: true,
    stops_left,
    minutes_later: 0,
  }

  try_revision(history, each(0, 2))
}

// The trip is long over in Tokyo, and hours away in New York. GB is another name for London's zone.
test "a change of time zone waits for just what a dropped start does, by the old zone's clock" (
  history: History,
) {
  with_server(() => {
    standing = play(history)
    expect restart_with(in_zone(each("Asia/Tokyo", "America/New_York", "GB")))
      == if standing.is_awaited or standing.is_under_way { :refused([t]) } else { :taken }
  })
}
