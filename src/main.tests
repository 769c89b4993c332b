// Scenes about the server as a whole. Those about each of its jobs are in scenes/.
import server/scenarios { checkpoint, move_clock, send_sigterm, set_disk_fault, write_bytes }
import ./scenes/helpers { crash_and_restart, restart_with, sample, send, t, with_server }

with scenarios

// ## Starting and stopping

test "the server doesn't start with just one stop, or for a route that has no token" {
  with_server(() => {
    (through_depot, _) = sample().cut_text("},")
    (broken, reason) = each(
      (through_depot + "}]}", "a route needs at least two stops"),
      (sample().replace("blue", "yellow"), "there's none for this route's own bus"),
    )
    since = checkpoint()
    expect restart_with(broken) == :refused([])
    expect since.was_logged(reason)
  })
}

test "a shutdown doesn't wait for idle clients or watchers" {
  with_server(() => {
    expect send("red", "WATCH") == "OK"
    since = checkpoint()
    send_sigterm()
    expect since.exit_codes() == [0]
    expect checkpoint().at - since.at < 1_000
  })
}

// ## Callers and their lines

test "a caller without a token is turned away" {
  with_server(() => {
    line = each("HELLO guess", "HELLO", "DEPART {t} depot")
    reply = write_bytes("stranger", "{line}\nDEPART {t} depot\n", 1s)
    expect reply.bytes() == "ERR token\n"
    expect reply.is_closed()
  })
}

test "only the bus speaks for the bus" {
  with_server(() => { expect send("red", "DEPART {t} depot") == "ERR role" })
}

test "a line that isn't a command closes the connection" {
  with_server(() => {
    line = each("FLY", "x".repeat(2_000))
    reply = write_bytes("blue", "{line}\nDEPART {t} depot\n", 1s)
    expect reply.bytes() == "ERR command\n"
    expect reply.is_closed()
  })
}

test "a line may have 1,024 bytes, and one more closes the connection" {
  with_server(() => {
    line = "DEPART {t} depot".pad_end(1_024)
    expect send("blue", line) == "WAIT 09:10"
    reply = write_bytes("blue", "{line} \n", 1s)
    expect reply.bytes() == "ERR command\n"
    expect reply.is_closed()
  })
}

test "a command has to name a real trip and stop" {
  with_server(() => {
    expect send("blue", "DEPART {t} moon") == "ERR stop"
    expect send("blue", "DEPART 2027-03-01/09:11 depot") == "ERR trip"
    expect send("blue", "DEPART 2027-03-02/09:10 depot") == "WAIT 09:10"
    expect send("blue", "DEPART 9999-12-31/09:10 depot") == "ERR date"
    expect send("blue", "DEPART 09:10 depot") == "ERR value"
    expect send("blue", "DEPART 2027-02-30/09:10 depot") == "ERR value"
  })
}

// ## Saving

test "nothing is promised unless it can be saved" {
  with_server(() => {
    set_disk_fault(:full)
    expect send("red", "ASK {t} depot r1 6 09:12") == "ERR down"
    set_disk_fault(:ok)
    expect send("blue", "DEPART {t} depot") == "WAIT 09:10"
  })
}

test "whatever fails, a promise that was sent is kept" {
  with_server(() => {
    reply = simulate(() => send("red", "ASK {t} depot r1 6 09:12"))
    crash_and_restart()
    clearance = send("blue", "DEPART {t} depot")
    expect clearance == "WAIT 09:12" or (clearance == "WAIT 09:10" and reply != "PROMISE 09:12")
  })
}

test "yesterday's promises are kept, and last week's are forgotten" {
  with_server(() => {
    expect send("red", "ASK {t} market r1 6 09:24") == "PROMISE 09:24"
    move_clock(24h)
    expect send("blue", "COUNT 2027-03-03/09:10 school 1") == "OK"
    expect send("blue", "PLAN {t}").contains("promised=09:24")
    move_clock(24h * 6)
    expect send("blue", "COUNT 2027-03-08/09:10 school 1") == "OK"
    expect send("red", "WATCH") == "OK"
  })
}
