// The minutes for which the bus has been kept at a stop, which count against a longer wait.
import server/scenarios { move_clock }
import ../samples
import ./helpers {
  crash_and_restart, receive, run_to_market, s, send, set_clock, t, u, watch_as_red, with_link,
  with_server,
}

with scenarios

test "an estimate that slips while the bus waits doesn't get a wait that's refused as a whole" {
  with_server(() => {
    expect send("red", "ASK {t} market r1 1 09:25") == "PROMISE 09:25"
    move_clock(10m)
    expect send("blue", "DEPART {t} depot") == "GO 09:10"
    move_clock(10m)
    expect send("blue", "DEPART {t} market") == "WAIT 09:25"
    move_clock(5m)
    expect send("red", "ASK {t} market r1 1 09:26")
      == "DECLINE cost saves=54 costs=66 promised=09:25"
    expect send("blue", "DEPART {t} market") == "GO 09:25"
  })
}

test "the minutes waited still count after a restart, and a repeat for the stop before" {
  with_server(() => {
    expect send("red", "ASK {t} market r1 1 09:25") == "PROMISE 09:25"
    move_clock(10m)
    expect send("blue", "DEPART {t} depot") == "GO 09:10"
    expect send("blue", "DEPART {t} market") == "WAIT 09:25"
    move_clock(15m)
    expect send("blue", "DEPART {t} depot") == "GO 09:10"
    crash_and_restart()
    expect send("red", "ASK {t} market r1 1 09:26").starts_with("DECLINE cost")
  })
}

test "a bus that's late leaving for reasons of its own doesn't count that as a wait" {
  with_server(() => {
    expect send("blue", "DEPART {t} depot") == "WAIT 09:10"
    move_clock(25m)
    expect send("red", "ASK {t} depot r1 1 09:26") == "PROMISE 09:26"
  })
}

// ## DEPARTED and STAY

test "a report ends the minutes waited at its own stop, and a repeat leaves the next stop's" {
  with_server(() => {
    expect send("red", "ASK {t} depot r1 1 09:14") == "PROMISE 09:14"
    expect send("blue", "DEPART {t} depot") == "WAIT 09:14"
    move_clock(30m)
    expect send("blue", "DEPARTED {t} depot 09:14") == "OK"
    expect send("green", "ASK {t} market g1 1 09:31") == "PROMISE 09:31"
    expect send("blue", "DEPART {t} market") == "WAIT 09:31"
    move_clock(1m)
    expect send("blue", "DEPARTED {t} depot 09:14") == "OK"
    expect send("green", "ASK {t} market g1 1 09:32").starts_with("DECLINE cost")
  })
}

test "the minutes waited count until a departure is taken back" {
  with_server(() => {
    expect send("red", "ASK {t} market r1 1 09:25") == "PROMISE 09:25"
    expect run_to_market() == "WAIT 09:25"
    move_clock(5m)
    expect send("blue", "STAY {t} market") == "OK"
    expect send("red", "ASK {t} market r1 1 09:27")
      == "DECLINE cost saves=53 costs=96 promised=09:25"
    expect send("blue", "DEPART {t} market") == "GO 09:25"
    watch_as_red(listed: "UPDATE {t} market r1 LEFT 09:25")
    expect send("blue", "STAY {t} market") == "OK"
    expect receive("watcher") == "UPDATE {t} market r1 PROMISE 09:27"
  })
}

test "the minutes waited at the next stop end with the departure before it, even on the next trip" {
  with_link(() => {
    (place, answer) = each(
      ("{u} depot", "DECLINE cost saves=50 costs=68 promised=10:13"),
      ("{t} hospital", "PROMISE 10:15"),
    )
    expect send("red", "ASK {u} depot r1 2 10:13") == "PROMISE 10:13"
    set_clock(samples.clock("10:10"))
    expect send("blue", "DEPARTED {t} depot 09:10 09:20 09:28 09:40 09:52") == "OK"
    expect send("blue", "DEPART {u} depot") == "WAIT 10:13"
    move_clock(3m)
    expect send("blue", "STAY {place}") == "OK"
    expect send("blue", "DEPARTED {t} hospital 09:52") == "OK"
    expect send("red", "ASK {u} depot r1 2 10:15") == answer
  })
}

// ## LINK and UNLINK

test "the minutes waited on a later trip still count once it's unlinked or linked again" {
  with_link(() => {
    expect send("red", "ASK {u} depot r1 2 10:13") == "PROMISE 10:13"
    set_clock(samples.clock("10:10"))
    expect send("blue", "DEPARTED {t} depot 09:10 09:20 09:28 09:40 09:52") == "OK"
    expect send("blue", "DEPART {u} depot") == "WAIT 10:13"
    move_clock(3m)
    expect send("blue", each("UNLINK {t}", "LINK {t} {u} 10", "DEPARTED {t} hospital 09:52"))
      == "OK"
    expect send("red", "ASK {u} depot r1 2 10:15")
      == "DECLINE cost saves=50 costs=68 promised=10:13"
  })
}

test "the minutes waited are forgotten if their trip is linked behind one that hasn't ended" {
  with_server(() => {
    (is_linked, answer) = each((false, "DECLINE cost saves=55 costs=68"), (true, "PROMISE 09:15"))
    move_clock(10m)
    expect send("red", "ASK {t} depot r1 1 09:14") == "PROMISE 09:14"
    expect send("blue", "DEPART {t} depot") == "WAIT 09:14"
    move_clock(4m)
    expect send("red", "CANCEL {t} depot r1") == "OK"
    if is_linked {
      expect send("blue", "LINK {s} {t} 0") == "OK"
      expect send("blue", "UNLINK {s}") == "OK"
    }

    expect send("red", "ASK {t} depot r1 1 09:15") == answer
  })
}
