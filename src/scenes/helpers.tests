// What the scenes in this folder share. Each runs the real main on a simulated network, disk and
// clock. It starts just after 09:00 on 2027-03-01, ten minutes before the trip `t` does:
//
//     stop       depot  market  school  station  hospital
//     leaves     09:10  09:20   09:28   09:40    09:52
//     slack             0       1       3        2
//     alighting         4       10      8        12
import server/scenarios {
  close, checkpoint, move_clock, send_sigterm, power_loss, start, stored_rows, write_bytes,
  write_file,
}
import ../main
import ../samples
import ../units

const timetable_file: [u8] = embed "../../timetable.json"

const routes: [Str] = ["blue", "red", "green"]

// Four of the day's trips, as commands name them.
pub const s = "2027-03-01/08:10"
pub const t = "2027-03-01/09:10"
pub const u = "2027-03-01/10:10"
pub const v = "2027-03-01/10:40"

// ## Starting a scene

fn token_of(route: Str) -> Text { "the-test-token-of-{route}" }

// Each route starts out signed in, on a connection that has its name. This server's own is blue.
pub fn with_server(scenario: fn()) {
  tokens = routes.map(route => "{route}:{token_of(route)}").join(",")
  scenarios.run(
    main.main,
    settings: ["--listen", "127.0.0.1:8090", "--timetable", "timetable.json", "TOKENS={tokens}"],
    files: [("timetable.json", timetable_file)],
    () => {
      for route in routes { sign_in(route, route) }
      scenario()
    },
  )
}

// It's 08:00, the 09:10's bus then runs the 10:10, and red is watching on a connection of its own.
pub fn with_link(scenario: fn()) {
  with_server(() => {
    move_clock(-60m)
    expect send("blue", "LINK {t} {u} 15") == "OK"
    watch_as_red()
    scenario()
  })
}

// ## Talking to the server

pub fn sign_in(connection: Str, route: Str) {
  expect send(connection, "HELLO {token_of(route)}") == "OK blue"
}

// Sends a line on the named connection, which stays open, and returns what comes back.
pub fn send(connection: Str, line: Str) -> Text {
  write_bytes(connection, "{line}\n", 5s).bytes().utf8_lossy().trim_end()
}

pub fn receive(connection: Str) -> Text {
  write_bytes(connection, "", 1s).bytes().utf8_lossy().trim_end()
}

// Red sends WATCH on a new connection named "watcher", and has to be sent just what's `listed`.
pub fn watch_as_red(listed: Str = "") {
  sign_in("watcher", "red")
  expect send("watcher", "WATCH") == "OK\n{listed}".trim_end()
}

// ## Letting time pass

pub fn set_clock(time: Int) {
  move_clock(1m * (time - checkpoint().at / 60_000 % units.minutes_per_day))
}

// Returns what the bus is told at the market, at 09:20.
pub fn run_to_market() -> Text {
  set_clock(samples.clock("09:10"))
  expect send("blue", "DEPART {t} depot") == "GO 09:10"
  move_clock(10m)
  send("blue", "DEPART {t} market")
}

// ## Restarting

pub fn crash_and_restart() {
  power_loss()
  start([])
  for route in routes {
    close(route)
    sign_in(route, route)
  }
}

pub type Restart = taken | refused(named_trips: List<Text>)

// If the timetable is taken, each route signs in again. If it isn't, no saved row may change.
pub fn restart_with(timetable: Str) -> Restart {
  if scenarios.program_is_running() {
    for route in routes { close(route) }
    send_sigterm()
  }

  write_file("timetable.json", timetable)
  (rows, since) = (stored_rows(), checkpoint())
  start([])
  if since.exit_codes().is_empty() {
    for route in routes { sign_in(route, route) }
    return :taken
  }

  expect since.exit_codes() == [2]
  expect stored_rows() == rows
  log = since.log_lines().join(" ")
  :refused(log.words().filter(word => word.starts_with("2027-")).map(word => "{word}"))
}

pub fn sample() -> Text { timetable_file.utf8_lossy() }
pub fn with_start_moved() -> Text { sample().replace("09:10", "09:12") }
pub fn with_market_moved() -> Text { sample().replace(`"minutes": 10`, `"minutes": 13`) }
pub fn in_zone(name: Str) -> Text { sample().replace("Europe/London", name) }
