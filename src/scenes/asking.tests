// How another route asks for a wait, takes an offer and gives a promise up.
import tasks
import server/scenarios { move_clock }
import ./helpers { crash_and_restart, receive, send, sign_in, t, with_server }

with scenarios

// ## ASK

test "a refusal says why" {
  with_server(() => {
    expect send("red", "ASK {t} market r1 1 09:27") == "DECLINE cost saves=53 costs=96"
    expect send("green", "ASK {t} station g1 2 09:42") == "PROMISE 09:42"
    expect send("red", "ASK {t} market r1 40 09:27") == "DECLINE promise stop=station"
  })
}

test "riders who are on time need no promise, and so don't block anyone" {
  with_server(() => {
    expect send("green", "ASK {t} station g1 2 09:40") == "ONTIME 09:40"
    expect send("red", "ASK {t} market r1 40 09:27") == "PROMISE 09:27"
  })
}

test "a new estimate can lengthen a promise, but never shortens it" {
  with_server(() => {
    expect send("red", "ASK {t} market r1 2 09:23") == "PROMISE 09:23"
    expect send("red", "ASK {t} market r1 2 09:24") == "PROMISE 09:24"
    expect send("red", "ASK {t} market r1 2 09:15") == "PROMISE 09:24"
    expect send("red", "ASK {t} market r1 2 09:30")
      == "DECLINE cost saves=100 costs=156 promised=09:24"
  })
}

test "asking a minute at a time doesn't get a wait that's refused as a whole" {
  with_server(() => {
    expect send("red", "ASK {t} market r1 1 09:25") == "PROMISE 09:25"
    expect send("red", "ASK {t} market r1 1 09:26")
      == "DECLINE cost saves=54 costs=66 promised=09:25"
  })
}

test "the gap to the next bus decides what a connection is worth" {
  with_server(() => {
    expect send("red", "ASK 2027-03-01/10:10 market r1 1 10:26") == "DECLINE cost saves=24 costs=66"
    expect send("red", "ASK 2027-03-01/10:40 market r1 1 10:56") == "PROMISE 10:56"
  })
}

test "a connection is still worth something when the bus is later than the one behind it" {
  with_server(() => {
    // The day's last bus sets out at 10:40, and missing it costs 90 minutes.
    (start_time, late, left, time) =
      each(("10:10", 105m, "10:45", "10:56"), ("10:40", 190m, "12:10", "12:21"))
    move_clock(late)
    expect send("blue", "DEPART 2027-03-01/{start_time} depot") == "GO {left}"
    expect send("red", "ASK 2027-03-01/{start_time} market r1 40 {time}") == "PROMISE {time}"
  })
}

test "a request that makes no sense is rejected" {
  with_server(() => {
    for rest in ["0 09:24", "-1 09:24", "99999999999999999999 09:24", "1 09:25-09:24", "1 09:24-"] {
      expect send("red", "ASK {t} market r1 {rest}") == "ERR value"
    }

    for bus in ["r/1", "r".repeat(41)] {
      expect send("red", "ASK {t} market {bus} 1 09:21") == "ERR value"
    }

    expect send("red", "ASK {t} hospital r1 1 09:53") == "ERR terminus"
    expect send("blue", "ASK {t} market b1 1 09:21") == "ERR role"
  })
}

test "requests at a stop that the bus has left still count toward their own route's limit" {
  with_server(() => {
    for bus in 1..=32 {
      expect send("red", "ASK {t} depot r{bus} 1 09:10") == "ONTIME 09:10"
    }

    move_clock(10m)
    expect send("blue", "DEPART {t} depot") == "GO 09:10"
    expect send("red", "ASK {t} market r33 1 09:21") == "ERR many"
    expect send("green", "ASK {t} market g1 1 09:21") == "PROMISE 09:21"
  })
}

// ## Waits that depend on other promises

test "a refused request is granted once the promise in its way is canceled" {
  with_server(() => {
    expect send("green", "ASK {t} station g1 2 09:42") == "PROMISE 09:42"
    expect send("red", "ASK {t} market r1 40 09:27") == "DECLINE promise stop=station"
    expect send("green", "CANCEL {t} station g1") == "OK"
    expect send("red", "PLAN {t}").contains("market 09:20 leaves=09:27")
  })
}

test "a newer wait can't hide behind an older one, and break a promise once that's canceled" {
  with_server(() => {
    expect send("red", "ASK {t} depot r1 40 09:20") == "PROMISE 09:20"
    expect send("green", "ASK {t} station g1 2 09:41") == "PROMISE 09:41"
    (stop, riders, time) =
      each(("market", 1, "09:30"), ("market", 40, "09:30"), ("depot", 1, "09:20"))
    expect send("red", "ASK {t} {stop} r2 {riders} {time}") == "DECLINE promise stop=station"
    expect send("red", "CANCEL {t} depot r1") == "OK"
    expect send("green", "PLAN {t}").contains("station 09:40 leaves=09:41")
  })
}

test "a wait can't hide behind a longer promise at the later stop" {
  with_server(() => {
    expect send("green", "ASK {t} station g1 2 09:41") == "PROMISE 09:41"
    expect send("red", "ASK {t} station r1 40 09:46") == "PROMISE 09:46"
    expect send("red", "ASK {t} market r2 40 09:30") == "DECLINE promise stop=station"
    expect send("green", "CANCEL {t} station g1") == "OK"
    expect send("red", "ASK {t} market r2 40 09:30") == "PROMISE 09:30"
  })
}

test "a wait that's only cheap behind another isn't promised until that one has been made" {
  with_server(() => {
    (riders, time, figures) =
      each((1, "09:30", "saves=50 costs=186"), (2, "09:31", "saves=98 costs=216"))
    expect send("red", "ASK {t} depot r1 40 09:20") == "PROMISE 09:20"
    expect send("green", "ASK {t} market g1 {riders} {time}") == "DECLINE cost {figures}"
    if each(true, false) {
      expect send("red", "CANCEL {t} depot r1") == "OK"
      expect send("green", "PLAN {t}").contains("market 09:20 leaves=09:20")
    } else {
      move_clock(20m)
      expect send("blue", "DEPART {t} depot") == "GO 09:20"
      expect send("green", "PLAN {t}").contains("leaves={time} alighting=4 promised={time}")
    }
  })
}

test "when two routes ask at once for waits that only fit one way, no promise is broken" {
  with_server(() => {
    (early, late) = simulate(
      only: [],
      () => tasks.all(
        () => send("red", "ASK {t} market r1 40 09:28"),
        () => send("green", "ASK {t} station g1 2 09:42"),
      ),
    )
    plan = send("blue", "PLAN {t}")
    red_was_first = early == "PROMISE 09:28" and plan.contains("station 09:40 leaves=09:44")
    green_was_first =
      early == "DECLINE promise stop=station" and plan.contains("station 09:40 leaves=09:42")
    expect late == "PROMISE 09:42"
    expect red_was_first or green_was_first
  })
}

test "a cancellation that races with two requests never leaves the older promise broken" {
  with_server(() => {
    expect send("red", "ASK {t} depot r1 40 09:20") == "PROMISE 09:20"
    expect send("green", "ASK {t} station g1 2 09:41") == "PROMISE 09:41"
    sign_in("second", "red")
    replies = simulate(
      only: [],
      () => tasks.all(
        () => send("red", "CANCEL {t} depot r1"),
        () => send("second", "ASK {t} market r2 40 09:30"),
        () => send("green", "ASK {t} school g2 40 09:37"),
      ),
    )
    expect replies == ("OK", "DECLINE promise stop=station", "DECLINE promise stop=station")
    expect send("blue", "PLAN {t}").contains("station 09:40 leaves=09:41")
  })
}

// ## Offers and ACCEPT

test "a shorter wait is offered, and only holds the bus once it's accepted" {
  with_server(() => {
    expect send("red", "ASK {t} market r1 8 09:21-09:36") == "OFFER 09:26 saves=162 costs=66"
    expect send("red", "PLAN {t}").contains("market 09:20 leaves=09:20")
    for _ in 0..2 {
      expect send("red", "ACCEPT {t} market r1 09:26") == "PROMISE 09:26"
    }

    expect send("red", "PLAN {t}").contains("market 09:20 leaves=09:26")
  })
}

test "a shorter wait is offered even if the bus is already held until then" {
  with_server(() => {
    (held, offered) = each(("09:26", "09:26"), ("09:27", "09:26"), ("09:28", "09:28"))
    expect send("green", "ASK {t} market g1 30 {held}") == "PROMISE {held}"
    expect send("red", "ASK {t} market r1 8 09:21-09:36") == "OFFER {offered} saves=0 costs=0"
    expect send("red", "ACCEPT {t} market r1 {offered}") == "PROMISE {offered}"
    expect send("green", "CANCEL {t} market g1") == "OK"
    expect send("red", "PLAN {t}").contains("market 09:20 leaves={offered}")
  })
}

test "an offer may end when another route's riders come, if it's only worth it with them" {
  with_server(() => {
    // Red's first rider comes at 09:26, and green's at 09:27.
    expect send("red", "ASK {t} market r1 2 09:00-09:53") == "DECLINE cost saves=54 costs=876"
    expect send("green", "ASK {t} market g1 2 09:00-09:55") == "OFFER 09:27 saves=106 costs=96"
    expect send("red", "ASK {t} market r1 2 09:00-09:53") == "OFFER 09:27 saves=106 costs=96"
  })
}

test "an offer that a later promise has overtaken can't be accepted" {
  with_server(() => {
    expect send("red", "ASK {t} market r1 8 09:21-09:36") == "OFFER 09:26 saves=162 costs=66"
    expect send("green", "ASK {t} station g1 2 09:41") == "PROMISE 09:41"
    expect send("red", "ACCEPT {t} market r1 09:26") == "ERR offer"
    expect send("red", "ASK {t} market r1 8 09:21-09:36") == "OFFER 09:24 saves=112 costs=30"
  })
}

test "ACCEPT is safe to repeat after a promise has been made farther along" {
  with_server(() => {
    expect send("red", "ASK {t} market r1 8 09:21-09:36").starts_with("OFFER 09:26")
    expect send("red", "ACCEPT {t} market r1 09:26") == "PROMISE 09:26"
    expect send("green", "ASK {t} station g1 2 09:41") == "PROMISE 09:41"
    expect send("red", "ACCEPT {t} market r1 09:26") == "PROMISE 09:26"
  })
}

test "ACCEPT is no way around the rules" {
  with_server(() => {
    expect send("red", "ASK {t} market r1 8 09:21-09:36").starts_with("OFFER")
    expect send("green", "ACCEPT {t} market r1 09:26") == "ERR request"
    for time in ["09:00", "09:21", "09:36", "47:59"] {
      expect send("red", "ACCEPT {t} market r1 {time}") == "ERR offer"
    }
  })
}

// ## RELEASE and CANCEL

test "a feeder that has made up time can hand back what it doesn't need" {
  with_server(() => {
    (time, expected) =
      each(("09:22", "09:22 alighting=4 promised=09:22"), ("09:19", "09:20 alighting=4"))
    expect send("red", "ASK {t} market r1 6 09:25") == "PROMISE 09:25"
    expect send("red", "ASK {t} market r1 6 {time}") == "PROMISE 09:25"
    expect send("red", "RELEASE {t} market r1") == "OK"
    expect send("red", "PLAN {t}").contains("market 09:20 leaves={expected}\n")
  })
}

test "RELEASE gives up a wait that none of the riders can catch" {
  with_server(() => {
    expect send("red", "ASK {t} market r1 8 09:26") == "PROMISE 09:26"
    expect send("red", "ASK {t} market r1 8 10:15")
      == "DECLINE cost saves=40 costs=1470 promised=09:26"
    expect send("green", "WATCH") == "OK"
    expect send("green", "ASK {t} depot g1 40 09:17") == """
      DECLINE promise stop=market
      UPDATE {t} depot g1 DECLINE promise stop=market
      """
    expect send("red", "RELEASE {t} market r1") == "OK"
    expect receive("green") == "UPDATE {t} depot g1 PROMISE 09:17"
    expect send("red", "PLAN {t}").contains("market 09:20 leaves=09:27 alighting=4\n")
  })
}

test "RELEASE ends a wait when the last rider comes who can catch it" {
  with_server(() => {
    expect send("red", "ASK {t} market r1 8 09:26") == "PROMISE 09:26"
    ask = "ASK {t} market r1 2 09:21-09:28"  // They come at 09:24 and 09:28.
    expect send("red", ask) == "DECLINE cost saves=52 costs=62 promised=09:26"
    for _ in 0..2 {
      expect send("red", "RELEASE {t} market r1") == "OK"
      expect send("red", ask) == "DECLINE cost saves=52 costs=100 promised=09:24"
    }
  })
}

test "riders who have got on still count if their route sends CANCEL" {
  with_server(() => {
    expect send("red", "ASK {t} depot r1 40 09:10") == "ONTIME 09:10"
    move_clock(10m)
    expect send("blue", "DEPART {t} depot") == "GO 09:10"
    expect send("green", "ASK {t} market g1 1 09:25") == "DECLINE cost saves=55 costs=248"
    reply = send("red", "CANCEL {t} depot r1")
    expect send("green", "ASK {t} market g1 1 09:25") == "DECLINE cost saves=55 costs=248"
    expect reply == "ERR left"
  })
}

test "nobody else can give up a route's promise" {
  with_server(() => {
    command = each("RELEASE", "CANCEL")
    expect send("red", "ASK {t} depot r1 6 09:12") == "PROMISE 09:12"
    expect send("blue", "{command} {t} depot r1") == "ERR role"
    expect send("green", "{command} {t} depot r1") == "ERR request"
    expect send("green", "ASK {t} depot r1 6 09:00") == "ONTIME 09:10"
    expect send("green", "{command} {t} depot r1") == "OK"
    expect send("blue", "DEPART {t} depot") == "WAIT 09:12"
  })
}

test "a command leaves alone the same bus's promises at other stops and on other trips" {
  with_server(() => {
    places = ["{t} depot", "{t} market", "2027-03-02/09:10 depot", "2027-03-01/10:10 depot"]
    times = ["09:12", "09:24", "09:12", "10:12"]
    for at, place in places {
      expect send("red", "ASK {place} r1 20 {times[at]}") == "PROMISE {times[at]}"
    }

    expect send("green", "ASK {places[1]} r1 1 09:20") == "ONTIME 09:20"
    expect send("red", "CANCEL {places[0]} r1") == "OK"
    crash_and_restart()
    expect send("red", "WATCH") == """
      OK
      UPDATE {t} market r1 PROMISE 09:24
      UPDATE 2027-03-01/10:10 depot r1 PROMISE 10:12
      UPDATE 2027-03-02/09:10 depot r1 PROMISE 09:12
      """
  })
}
