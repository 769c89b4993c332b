// STAY, which takes back a departure.
import tasks
import server/scenarios { move_clock }
import ../samples
import ./helpers {
  crash_and_restart, receive, run_to_market, send, set_clock, sign_in, t, u, watch_as_red,
  with_link, with_server,
}

with scenarios

test "a departure that's taken back stays so after a crash, until the next GO" {
  with_server(() => {
    expect run_to_market() == "GO 09:20"
    move_clock(6m)
    expect send("blue", "STAY {t} market") == "OK"
    crash_and_restart()
    expect send("blue", "PLAN {t}") == """
      PLAN 5
      depot 09:10 left=09:10 alighting=0
      market 09:20 leaves=09:26 alighting=4
      school 09:28 leaves=09:33 alighting=10
      station 09:40 leaves=09:42 alighting=8
      hospital 09:52 leaves=09:52 alighting=12
      """
    expect send("blue", "DEPART {t} school") == "ERR order"
    move_clock(1m)
    expect send("blue", "DEPART {t} market") == "GO 09:27"
  })
}

test "only the bus takes back a departure, and it can then report another" {
  with_server(() => {
    expect run_to_market() == "GO 09:20"
    move_clock(6m)
    expect send("red", "STAY {t} market") == "ERR role"
    expect send("blue", "STAY {t} harbor") == "ERR stop"
    for _ in 0..2 { expect send("blue", "STAY {t} market") == "OK" }
    expect send("blue", "DEPARTED {t} market 09:23") == "OK"
    plan = send("blue", "PLAN {t}")
    expect plan.contains("market 09:20 left=09:23 alighting=4\n")
    expect plan.contains("school 09:28 leaves=09:30 alighting=10\n")
  })
}

test "STAY is checked as COUNT is" {
  with_server(() => {
    for (route, place, reply) in [
      ("red", "09:10 market", "ERR value"),
      ("red", "{t} mar/ket", "ERR value"),
      ("red", "2027-03-09/09:11 moon", "ERR role"),
      ("blue", "2027-03-09/09:11 moon", "ERR date"),
      ("blue", "2027-03-01/09:11 moon", "ERR trip"),
      ("blue", "2027-03-02/09:10 hospital", "OK"),
    ] {
      expect send(route, "STAY {place}") == reply
      expect send(route, "COUNT {place} 1") == reply
    }

    expect send("blue", each("STAY {t}", "STAY {t} market 09:20")) == "ERR command"
  })
}

test "a bus that's still at its last stop is late for its next trip" {
  with_server(() => {
    expect send("blue", "LINK {t} {u} 15") == "OK"
    move_clock(52m)
    expect send("blue", "DEPARTED {t} depot 09:10 09:20 09:28 09:40 09:52") == "OK"
    move_clock(8m)
    expect send("blue", "PLAN {u}").contains("depot 10:10 leaves=10:10 alighting=0\n")
    expect send("blue", "STAY {t} hospital") == "OK"
    expect send("blue", "PLAN {u}").contains("depot 10:10 leaves=10:15 alighting=0\n")
  })
}

// ## The stop's requests and promises

test "a request at a stop that the bus hasn't left after all is reconsidered, and can be canceled" {
  with_server(() => {
    expect send("red", "ASK {t} market r1 1 09:27") == "DECLINE cost saves=53 costs=96"
    watch_as_red(listed: "UPDATE {t} market r1 DECLINE cost saves=53 costs=96")
    expect run_to_market() == "GO 09:20"
    expect receive("watcher") == "UPDATE {t} market r1 LEFT 09:20"
    move_clock(6m)
    expect send("blue", "STAY {t} market") == "OK"
    expect receive("watcher") == "UPDATE {t} market r1 PROMISE 09:27"
    expect send("blue", "DEPART {t} market") == "WAIT 09:27"
    expect send("red", "CANCEL {t} market r1") == "OK"
    expect send("blue", "DEPART {t} market") == "GO 09:26"
  })
}

test "a route that was told LEFT has to ask again" {
  with_server(() => {
    watch_as_red()
    expect run_to_market() == "GO 09:20"
    move_clock(4m)
    expect send("red", "ASK {t} market r1 8 09:26") == "LEFT 09:20"
    expect send("blue", "STAY {t} market") == "OK"
    expect receive("watcher") == ""
    expect send("red", "ASK {t} market r1 8 09:26") == "PROMISE 09:26"
  })
}

test "a promise and its estimate outlast a departure, and hold the one that's recorded anew" {
  with_server(() => {
    expect send("red", "ASK {t} market r1 6 09:24") == "PROMISE 09:24"
    expect run_to_market() == "WAIT 09:24"
    move_clock(5m)
    expect send("blue", "DEPART {t} market") == "GO 09:25"
    expect send("red", "ASK {t} market r1 40 09:28") == "LEFT 09:25"
    expect send("blue", "STAY {t} market") == "OK"
    expect send("red", "WATCH") == "OK\nUPDATE {t} market r1 PROMISE 09:24"
    expect send("blue", "DEPARTED {t} market 09:23") == "ERR early"
    expect send("blue", "DEPARTED {t} market 09:24") == "OK"
  })
}

// ## The order of departures

test "departures are only taken back latest first, so they stay in order" {
  with_server(() => {
    expect run_to_market() == "GO 09:20"
    move_clock(1m)
    plan = send("blue", "PLAN {t}")
    expect send("blue", "STAY {t} depot") == "ERR order"
    expect send("blue", "STAY {t} station") == "OK"
    expect send("blue", "PLAN {t}") == plan
    expect send("blue", "STAY {t} market") == "OK"
    expect send("blue", "STAY {t} depot") == "OK"
    expect send("blue", "DEPART {t} market") == "ERR order"
    expect send("blue", "DEPART {t} depot") == "GO 09:21"
  })
}

test "departures are only taken back latest first, even across a link" {
  with_link(() => {
    set_clock(samples.clock("10:10"))
    expect send("blue", "DEPARTED {t} depot 09:10 09:20 09:28 09:40 09:52") == "OK"
    expect send("blue", "DEPART {u} depot") == "GO 10:10"
    expect send("blue", "STAY {t} hospital") == "ERR order"
    expect send("blue", each("STAY {u} depot", "UNLINK {t}")) == "OK"
    expect send("blue", "STAY {t} hospital") == "OK"
    expect send("blue", "PLAN {t}").contains("hospital 09:52 leaves=10:10")
  })
}

// ## Races and crashes

test "when STAY races with a request and a DEPART, the bus doesn't leave before a promise" {
  with_server(() => {
    expect run_to_market() == "GO 09:20"
    move_clock(4m)
    sign_in("second", "blue")
    (stayed, answer, clearance) = simulate(
      only: [],
      () => tasks.all(
        () => send("blue", "STAY {t} market"),
        () => send("red", "ASK {t} market r1 8 09:26"),
        () => send("second", "DEPART {t} market"),
      ),
    )
    expect stayed == "OK"
    outcomes = [
      ("LEFT 09:20", "GO 09:20", "leaves=09:24 alighting=4"),
      ("LEFT 09:20", "GO 09:24", "left=09:24 alighting=4"),
      ("LEFT 09:24", "GO 09:24", "left=09:24 alighting=4"),
      ("PROMISE 09:26", "GO 09:20", "leaves=09:26 alighting=4 promised=09:26"),
      ("PROMISE 09:26", "WAIT 09:26", "leaves=09:26 alighting=4 promised=09:26"),
    ]
    plan = send("blue", "PLAN {t}")
    expect outcomes.any(((told, cleared, shown)) => {
      told == answer and cleared == clearance and plan.contains("market 09:20 {shown}\n")
    })
  })
}

test "whatever fails, a STAY is saved together with what it promises, or not at all" {
  with_server(() => {
    expect send("red", "ASK {t} market r1 1 09:27").starts_with("DECLINE")
    expect run_to_market() == "GO 09:20"
    move_clock(6m)
    reply = simulate(() => send("blue", "STAY {t} market"))
    crash_and_restart()
    plan = send("blue", "PLAN {t}")
    expect plan.contains("left=09:20") != plan.contains("promised=09:27")
    expect reply != "OK" or plan.contains("promised=09:27")
  })
}
