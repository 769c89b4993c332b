// LINK and UNLINK, and how the trips of one duty affect each other.
import tasks
import server/scenarios { move_clock }
import ../samples
import ./helpers { crash_and_restart, receive, s, send, set_clock, t, u, v, with_link, with_server }

with scenarios

// ## Weighing a wait over the whole duty

test "a wait costs the next trip's riders, but a promise that's made before the link stands" {
  with_link(() => {
    expect send("red", "ASK {t} station r1 12 10:10") == "DECLINE cost saves=360 costs=1072"
    expect receive("watcher") == "UPDATE {t} station r1 DECLINE cost saves=360 costs=1072"
    expect send("blue", "UNLINK {t}") == "OK"
    expect receive("watcher") == "UPDATE {t} station r1 PROMISE 10:10"
    expect send("blue", "PLAN {u}").contains("depot 10:10 leaves=10:10 alighting=0\n")
    expect send("blue", "LINK {t} {u} 15") == "OK"
    expect receive("watcher") == ""
    expect send("blue", "PLAN {u}").contains("depot 10:10 leaves=10:35 alighting=0\n")
  })
}

test "a promise on a later trip limits a wait, until it's canceled" {
  with_link(() => {
    expect send("red", "ASK {u} market r2 5 10:22") == "PROMISE 10:22"
    expect send("red", "ASK {t} station r1 12 09:50") == "DECLINE promise stop=market trip={u}"
    expect send("red", "ASK {t} station r1 12 09:41-09:52") == "OFFER 09:47 saves=371 costs=68"
    expect receive("watcher").lines().size == 3
    expect send("red", "CANCEL {u} market r2") == "OK"
    expect receive("watcher") == "UPDATE {t} station r1 PROMISE 09:52"
  })
}

test "a refusal names the other trip before a promise that stands, and never names its own" {
  with_link(() => {
    expect send("green", "ASK {u} market g1 5 10:22") == "PROMISE 10:22"
    expect send("red", "ASK {t} station r1 12 09:42") == "PROMISE 09:42"
    answer = "DECLINE promise stop=market trip={u} promised=09:42"
    expect send("red", "ASK {t} station r1 12 09:50") == answer
    expect send("green", "ASK {u} depot g2 40 10:13") == "DECLINE promise stop=market"
    crash_and_restart()
    expect send("red", "WATCH") == "OK\nUPDATE {t} station r1 {answer}"
  })
}

test "a late bus is late for its next trip, and so is the next bus" {
  with_link(() => {
    set_clock(samples.clock("09:30"))
    expect send("blue", "DEPART {t} depot") == "GO 09:30"
    expect send("blue", "PLAN {u}").contains("market 10:20 leaves=10:31 alighting=4\n")
    expect send("red", "ASK {t} market r1 1 09:45") == "DECLINE cost saves=46 costs=320"
    expect send("red", "ASK {u} market r2 1 10:31") == "PROMISE 10:31"
  })
}

test "a request on one trip changes the answers on an earlier one" {
  with_link(() => {
    expect send("blue", "LINK {s} {t} 18") == "OK"
    expect send("red", "ASK {s} station r1 3 08:55") == "DECLINE cost saves=135 costs=530"
    expect receive("watcher").ends_with("costs=530")
    expect send("red", "ASK {t} market r2 20 09:20") == "ONTIME 09:20"
    expect receive("watcher") == """
      UPDATE {s} station r1 DECLINE cost saves=135 costs=790
      UPDATE {t} market r2 ONTIME 09:20
      """
  })
}

// ## From one trip to the next

test "a linked trip sets out once the one before has ended, however fast the bus turns" {
  with_link(() => {
    set_clock(samples.clock("10:12"))
    expect send("blue", "DEPART {u} depot") == "ERR order"
    expect send("blue", "DEPARTED {u} depot 10:10") == "ERR order"
    expect send("blue", "DEPARTED {t} depot 09:10 09:20 09:28 09:40 10:11 10:12") == "ERR value"
    expect send("blue", "DEPARTED {t} depot 09:10 09:20 09:28 09:40 10:11") == "OK"
    expect send("blue", "DEPARTED {u} depot 10:10") == "ERR value"
    expect send("blue", "DEPART {u} depot") == "GO 10:12"
    expect send("blue", "LINK {t} {u} 15") == "ERR left"
    expect send("blue", "LINK {s} {u} 15") == "ERR link"
    expect send("blue", "UNLINK {t}") == "OK"
  })
}

test "a bus that turns faster than it said still makes the wait that looked free" {
  with_link(() => {
    expect send("green", "ASK {u} station g1 5 10:41") == "PROMISE 10:41"
    set_clock(samples.clock("10:10"))
    expect send("blue", "DEPARTED {t} depot 09:10 09:20 09:28 09:40 10:09") == "OK"
    expect send("red", "ASK {u} market r1 1 10:34") == "PROMISE 10:34"
    expect send("blue", "DEPART {u} depot") == "GO 10:10"
    expect send("blue", "DEPART {u} market") == "WAIT 10:34"
    expect send("blue", "PLAN {u}").contains("station 10:40 leaves=10:50")
  })
}

// ## Rejections

test "the first fault that applies is the one that rejects a LINK or an UNLINK" {
  with_link(() => {
    for (route, line, word) in [
      ("blue", "LINK {t} {u} 19", "link"),
      ("blue", "LINK {u} {t} 0", "link"),
      ("blue", "LINK {v} {v} 0", "link"),
      ("blue", "LINK {u} {v} 0", "link"),
      ("blue", "LINK {t} {v} 5", "link"),
      ("blue", "LINK {s} {u} 5", "link"),
      ("blue", "LINK {v} 2027-03-02/07:10 0", "link"),
      ("blue", "LINK {s} 2027-03-02/09:10 0", "link"),
      ("blue", "LINK {t} {u} 1000", "link"),
      ("blue", "LINK {t} {u} 1001", "value"),
      ("red", "LINK {t} {u} -1", "value"),
      ("red", "LINK 2027-03-09/09:10 {u} 15", "role"),
      ("blue", "LINK 2027-03-09/09:11 {u} 15", "date"),
      ("blue", "LINK {t} 2027-03-09/10:11 15", "date"),
      ("blue", "LINK 2027-03-01/09:11 {u} 15", "trip"),
      ("blue", "LINK {t} 2027-03-02/10:11 15", "trip"),
      ("red", "UNLINK 09:10", "value"),
      ("red", "UNLINK {t}", "role"),
      ("blue", "UNLINK 2027-03-09/09:11", "date"),
      ("blue", "UNLINK 2027-03-01/09:11", "trip"),
    ] {
      expect send(route, line) == "ERR {word}"
    }

    expect send("blue", "UNLINK {u}") == "OK"
    expect send("blue", "PLAN {t}").ends_with("next=10:10 turn=15")
    expect send("blue", "LINK {t} {u} 18") == "OK"
    expect send("blue", "PLAN {t}").ends_with("next=10:10 turn=18")
    expect not send("blue", "PLAN 2027-03-02/09:10").contains("next")
    expect send("blue", "LINK {t} {u}") == "ERR command"
  })
}

test "LINK checks all of its first trip before its second" {
  with_server(() => {
    expect send("blue", "LINK 2027-03-01/09:11 2027-03-09/10:10 15") == "ERR trip"
  })
}

// ## Races, crashes and old days

test "when a link races with requests on both its trips, they all take effect in some order" {
  with_server(() => {
    (linked, early, late) = simulate(
      only: [],
      () => tasks.all(
        () => send("blue", "LINK {t} {u} 15"),
        () => send("red", "ASK {t} station r1 12 09:50"),
        () => send("green", "ASK {u} market g1 5 10:22"),
      ),
    )
    expect (linked, late) == ("OK", "PROMISE 10:22")
    plan = send("blue", "PLAN {u}")
    expect (early == "PROMISE 09:50" and plan.contains("market 10:20 leaves=10:25"))
      or (early == "DECLINE promise stop=market trip={u}"
        and plan.contains("market 10:20 leaves=10:22"))
  })
}

test "a link survives a crash, and a report on one trip reconsiders the next" {
  with_link(() => {
    expect send("red", "ASK {t} station r1 12 09:50") == "PROMISE 09:50"
    crash_and_restart()
    expect send("blue", "PLAN {t}")
      .ends_with("hospital 09:52 leaves=10:00 alighting=12 next=10:10 turn=15")
    expect send("blue", "PLAN {u}") == """
      PLAN 5
      depot 10:10 leaves=10:15 alighting=0
      market 10:20 leaves=10:25 alighting=4
      school 10:28 leaves=10:32 alighting=10
      station 10:40 leaves=10:41 alighting=8
      hospital 10:52 leaves=10:52 alighting=12
      """
    expect send("red", "ASK {u} market r2 1 10:25") == "DECLINE cost saves=25 costs=48"
    expect send("red", "WATCH").lines().size == 3
    set_clock(samples.clock("09:50"))
    expect send("blue", "DEPARTED {t} depot 09:10 09:20 09:28 09:50") == "OK"
    expect receive("red") == """
      UPDATE {t} station r1 LEFT 09:50
      UPDATE {u} market r2 PROMISE 10:25
      """
  })
}

test "whatever fails, an UNLINK is saved together with what it promises, or not at all" {
  with_link(() => {
    expect send("red", "ASK {t} station r1 12 10:10").starts_with("DECLINE")
    reply = simulate(() => send("blue", "UNLINK {t}"))
    crash_and_restart()
    plan = send("blue", "PLAN {t}")
    expect plan.contains("next=10:10") != plan.contains("promised=10:10")
    expect reply != "OK" or plan.contains("promised=10:10")
  })
}

test "a day's links are forgotten with its trips" {
  with_link(() => {
    move_clock(24h * 7)
    expect send("blue", "UNLINK 2027-03-08/09:10") == "OK"
    move_clock(-24h * 7)
    expect send("blue", "PLAN {t}").ends_with("alighting=12")
  })
}
