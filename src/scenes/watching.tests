// WATCH, and the UPDATEs that it sends.
import random
import tasks
import server/scenarios { move_clock, wait }
import ./helpers { crash_and_restart, receive, send, sign_in, t, watch_as_red, with_server }

with scenarios

test "a watcher hears each change to its own route's answers, and to no others" {
  with_server(() => {
    watch_as_red()
    wait(2m)
    expect send("red", "ASK {t} market r1 1 09:27") == "DECLINE cost saves=53 costs=96"
    expect receive("watcher") == "UPDATE {t} market r1 DECLINE cost saves=53 costs=96"
    expect send("green", "ASK {t} market g1 1 09:40").starts_with("DECLINE")
    expect receive("watcher") == ""

    // With green's new estimate, the two riders together are worth the wait.
    expect send("green", "ASK {t} market g1 1 09:27") == "PROMISE 09:27"
    expect receive("watcher") == "UPDATE {t} market r1 PROMISE 09:27"
    expect send("watcher", "CANCEL {t} market r1") == "OK"
  })
}

test "a watcher catches up on what was decided while it was away" {
  with_server(() => {
    expect send("red", "ASK {t} market r1 1 09:27").starts_with("DECLINE")
    expect send("blue", "COUNT {t} school 0") == "OK"
    crash_and_restart()
    expect send("red", "WATCH") == "OK\nUPDATE {t} market r1 PROMISE 09:27"
  })
}

test "the bus may send WATCH, but is sent nothing" {
  with_server(() => {
    expect send("blue", "WATCH") == "OK"
    expect send("red", "ASK {t} market r1 8 09:26") == "PROMISE 09:26"
    expect send("red", "CANCEL {t} market r1") == "OK"
    expect receive("blue") == ""
  })
}

test "whatever fails, a promise that only a watcher heard of is kept" {
  with_server(() => {
    watch_as_red()
    (_, heard) = simulate(
      () => tasks.all(() => send("red", "ASK {t} depot r1 6 09:12"), () => receive("watcher"))
    )
    crash_and_restart()
    clearance = send("blue", "DEPART {t} depot")
    expect clearance == "WAIT 09:12"
      or (clearance == "WAIT 09:10" and not heard.contains("PROMISE"))
  })
}

test "a trip's answers are kept until a change to a trip four days later" {
  with_server(() => {
    expect send("red", "ASK {t} market r1 6 09:24") == "PROMISE 09:24"
    move_clock(24h * 3)
    (day, expected) = each(("04", "OK\nUPDATE {t} market r1 PROMISE 09:24"), ("05", "OK"))
    expect send("blue", "COUNT 2027-03-{day}/09:10 school 1") == "OK"
    expect send("red", "WATCH") == expected
  })
}

// ## Asking on a connection that's watching

test "a watcher is told when its offer is ruled out by a request that came at the same time" {
  with_server(() => {
    expect send("red", "WATCH") == "OK"
    expect send("green", "ASK {t} station g1 3 09:43") == "PROMISE 09:43"
    (declined, offered) = ("DECLINE promise stop=station", "OFFER 09:27 saves=318 costs=84")
    update = "UPDATE {t} market r1"
    expect send("red", "ASK {t} market r1 33 09:36") == "{declined}\n{update} {declined}"
    (reply, rival) = simulate(
      only: [],
      () => tasks.all(
        () => send("red", "ASK {t} market r1 33 09:26-09:36"),
        () => send("green", "ASK {t} station g2 2 09:41"),
      ),
    )
    expect rival == "PROMISE 09:41"
    outcomes = [
      "{declined}",
      "{offered}\n{update} {declined}",
      "{offered}\n{update} {offered}\n{update} {declined}",
    ]
    expect outcomes.has("{reply}\n{receive("red")}".trim_end())
  })
}

const estimates: [Str] = ["33 09:36", "33 09:26-09:36", "1 09:27", "1 09:20"]

// Each of these can change the answer to r1 at the market, or change it back.
const rival_commands: List<(Text, Text)> = [
  ("green", "ASK {t} station g2 2 09:41"),
  ("green", "CANCEL {t} station g2"),
  ("blue", "DEPART {t} market"),
  ("blue", "STAY {t} market"),
  ("blue", "COUNT {t} school 0"),
  ("blue", "COUNT {t} school 90"),
  ("red", "ASK {t} market r1 1 09:27"),
  ("red", "ASK {t} market r1 1 09:20"),
  ("red", "RELEASE {t} market r1"),
  ("red", "CANCEL {t} market r1"),
]

test "whatever races with its ASK, a watcher ends up with the latest answer" (seed: u64) {
  with_server(() => {
    var rng = random.new(seed), rivals = List<(Text, Text)>()
    for i, (route, line) in rival_commands {
      sign_in("rival {i}", route)
      rivals.push(("rival {i}", line))
    }

    sign_in("checker", "red")
    expect send("green", "ASK {t} station g1 3 09:43") == "PROMISE 09:43"
    move_clock(20m)
    expect send("blue", "DEPARTED {t} depot 09:10") == "OK"
    expect send("red", "WATCH") == "OK"

    for _ in 0..20 {
      rng.shuffle(edit rivals)
      var lines = copy rivals[..5]
      asked_at = rng.below(lines.size)
      lines.insert(asked_at, ("red", "ASK {t} market r1 {estimates[rng.below(estimates.size)]}"))
      replies =
        simulate(only: [], () => tasks.map(lines, ((connection, line)) => send(connection, line)))

      heard = "{replies[asked_at]}\n{receive("red")}"
      update = "UPDATE {t} market r1 "
      (_, listed) = send("checker", "WATCH").cut_text("OK\n{update}")
      if listed is some(latest) { expect heard.lines().last()?.trim_prefix(update) == latest }
    }
  })
}
