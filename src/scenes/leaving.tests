// How the bus leaves its stops, and reports those that it left without a signal.
import tasks
import server/scenarios { move_clock }
import ../samples
import ../units { format_time }
import ./helpers { crash_and_restart, send, set_clock, t, with_server }

with scenarios

// ## DEPART and PLAN

test "the bus leaves each stop in turn, and not before the timetable" {
  with_server(() => {
    expect send("blue", "DEPART {t} depot") == "WAIT 09:10"
    move_clock(9m)
    expect send("blue", "DEPART {t} depot") == "WAIT 09:10"
    move_clock(1m)
    expect send("blue", "DEPART {t} market") == "ERR order"
    expect send("blue", "DEPART {t} depot") == "GO 09:10"
    expect send("blue", "DEPART {t} market") == "WAIT 09:20"
    move_clock(5m)
    expect send("blue", "DEPART {t} depot") == "GO 09:10"
  })
}

test "a clock that's set back doesn't put departures out of order" {
  with_server(() => {
    move_clock(25m)
    expect send("blue", "DEPART {t} depot") == "GO 09:25"
    move_clock(-6m)
    expect send("blue", "DEPART {t} market") == "WAIT 09:20"
    move_clock(5m)
    expect send("blue", "DEPART {t} market") == "ERR order"
    move_clock(1m)
    expect send("blue", "DEPART {t} market") == "GO 09:25"
    move_clock(-1m)
    expect send("blue", "DEPART {t} market") == "GO 09:25"
  })
}

test "a promise holds the bus" {
  with_server(() => {
    expect send("red", "ASK {t} market r1 6 09:24") == "PROMISE 09:24"
    expect send("red", "PLAN {t}").contains("market 09:20 leaves=09:24 alighting=4 promised=09:24")
    move_clock(10m)
    expect send("blue", "DEPART {t} depot") == "GO 09:10"
    move_clock(13m)
    expect send("blue", "DEPART {t} market") == "WAIT 09:24"
    move_clock(1m)
    expect send("blue", "DEPART {t} market") == "GO 09:24"
    expect send("green", "ASK {t} market g1 50 09:25") == "LEFT 09:24"
  })
}

test "a late bus reconsiders before it pulls away" {
  with_server(() => {
    expect send("red", "ASK {t} depot r1 1 09:18") == "DECLINE cost saves=52 costs=158"
    move_clock(17m)
    expect send("blue", "DEPART {t} depot") == "WAIT 09:18"
  })
}

test "the plan shows the bus's delay and its latest counts" {
  with_server(() => {
    move_clock(13m)
    expect send("blue", "DEPART {t} depot") == "GO 09:13"
    expect send("blue", "COUNT {t} school 25") == "OK"
    expect send("blue", "COUNT {t} school 1001") == "ERR value"
    expect send("red", "COUNT {t} school 0") == "ERR role"
    expect send("red", "PLAN {t}") == """
      PLAN 5
      depot 09:10 left=09:13 alighting=0
      market 09:20 leaves=09:23 alighting=4
      school 09:28 leaves=09:30 alighting=25
      station 09:40 leaves=09:40 alighting=8
      hospital 09:52 leaves=09:52 alighting=12
      """
  })
}

// ## DEPARTED

test "a bus that lost its signal isn't held for a rider who was declined" {
  with_server(() => {
    expect send("red", "ASK {t} market r1 1 09:27") == "DECLINE cost saves=53 costs=96"
    move_clock(20m)
    expect send("blue", "DEPARTED {t} depot 09:10") == "OK"
    expect send("blue", "DEPART {t} market") == "GO 09:20"
  })
}

test "requests are only reconsidered once all of a report is recorded" {
  with_server(() => {
    expect send("red", "ASK {t} market r1 1 09:27") == "DECLINE cost saves=53 costs=96"
    expect send("red", "ASK {t} school r2 1 09:37") == "DECLINE cost saves=51 costs=96"
    move_clock(28m)
    for _ in 0..2 {
      expect send("blue", "DEPARTED {t} depot 09:10 09:20") == "OK"
    }

    crash_and_restart()
    expect send("blue", "DEPART {t} school") == "GO 09:28"
    expect send("red", "ASK {t} market r1 1 09:27") == "LEFT 09:20"
    expect not send("blue", "PLAN {t}").contains("promised")
  })
}

test "a report that can't be true is rejected as a whole" {
  with_server(() => {
    expect send("red", "ASK {t} depot r1 20 09:15") == "PROMISE 09:15"
    move_clock(20m)
    expect send("blue", "DEPARTED {t} market 09:20") == "ERR order"
    expect send("blue", "DEPARTED {t} depot 09:21") == "ERR value"
    expect send("blue", "DEPARTED {t} depot 09:16 09:15") == "ERR value"
    expect send("blue", "DEPARTED {t} depot 09:14") == "ERR early"
    expect send("blue", "DEPARTED {t} depot 09:15 09:19") == "ERR early"
    expect not send("blue", "PLAN {t}").contains("left")
    expect send("red", "DEPARTED {t} depot 09:15") == "ERR role"
    expect send("blue", "DEPARTED {t} depot 09:15") == "OK"
    plan = send("blue", "PLAN {t}")
    expect plan.contains("depot 09:10 left=09:15 alighting=0 promised=09:15\n")
    expect plan.contains("market 09:20 leaves=09:25 alighting=4\n")
  })
}

test "the first fault that applies is the one that rejects a report" {
  with_server(() => {
    move_clock(60m)
    for (rest, word) in [
      ("{t} moon 9:10", "value"),
      ("{t} market 09:20 48:00", "value"),
      ("2027-03-09/09:10 depot 09:10", "date"),
      ("2027-03-01/09:11 depot 09:11", "trip"),
      ("{t} moon 10:01", "stop"),
      ("{t} hospital 09:00 10:01", "order"),
      ("{t} depot 09:09 10:01", "value"),
      ("{t} depot 09:09 09:30 09:29", "value"),
      ("{t} depot 09:09 09:20 09:28 09:40 09:52 09:53", "value"),
      ("2027-03-02/09:10 depot 09:10", "value"),
      ("{t} depot 09:10 09:20 09:28 09:40 09:51", "early"),
    ] {
      expect send("blue", "DEPARTED {rest}") == "ERR {word}"
    }

    expect send("blue", "DEPARTED {t} depot 09:10 09:28 09:28 09:40 10:00") == "OK"
    expect send("blue", "DEPARTED {t} depot") == "ERR command"
  })
}

test "a stop that's already left keeps its time, whatever a report gives for it" {
  with_server(() => {
    move_clock(22m)
    expect send("blue", "DEPART {t} depot") == "GO 09:22"
    move_clock(8m)
    ignored = each("09:00", "09:29", "47:59")
    expect send("blue", "DEPARTED {t} depot {ignored} 09:21") == "ERR value"
    expect send("blue", "DEPARTED {t} depot {ignored} 09:25") == "OK"
    expect send("blue", "DEPART {t} depot") == "GO 09:22"
    expect send("blue", "DEPART {t} market") == "GO 09:25"
  })
}

test "a promise that's made before the report comes stands, even at a stop that the bus has left" {
  with_server(() => {
    move_clock(20m)
    expect send("red", "ASK {t} depot r1 1 09:12") == "PROMISE 09:12"
    expect send("red", "ASK {t} market r2 1 09:27") == "PROMISE 09:27"
    expect send("blue", "DEPARTED {t} depot 09:10") == "ERR early"
    expect send("blue", "DEPARTED {t} depot 09:12") == "OK"
    expect send("blue", "DEPART {t} market") == "WAIT 09:27"
  })
}

test "when a report races with a request, no departure is recorded before a promise" {
  with_server(() => {
    move_clock(20m)
    replies = simulate(
      only: [],
      () => tasks.all(
        () => send("blue", "DEPARTED {t} depot 09:10"),
        () => send("red", "ASK {t} depot r1 1 09:12"),
      ),
    )
    expect replies == ("OK", "LEFT 09:10") or replies == ("ERR early", "PROMISE 09:12")
  })
}

// A rider asks for a wait at the stop, and the bus may be out of range when it leaves there.
data Visit { minutes_late: Int where 1 <= it <= 20, has_signal: Bool }

test "wherever its signal is lost, a bus that has promised nothing keeps to its timetable" (
  visits: [Visit; 4],
) {
  with_server(() => {
    stops = samples.stops()
    for at, visit in visits {
      place = "{t} {stops[at].name}"
      time = format_time(stops[at].scheduled + visit.minutes_late)
      if not send("red", "ASK {place} r1 1 {time}").starts_with("DECLINE") {
        expect send("red", "CANCEL {place} r1") == "OK"
      }
    }

    var unreported = List<Text>()
    for at, reached in stops {
      set_clock(reached.scheduled)
      time = format_time(reached.scheduled)
      if visits.get(at)?.has_signal == false {
        unreported.push(time)
        continue
      }

      if not unreported.is_empty() {
        times = unreported.join(" ")
        expect send("blue", "DEPARTED {t} {stops[at - unreported.size].name} {times}") == "OK"
        unreported.clear()
      }

      expect send("blue", "DEPART {t} {reached.name}") == "GO {time}"
    }

    expect not send("blue", "PLAN {t}").contains("promised")
  })
}
