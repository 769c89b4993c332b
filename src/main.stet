// TOKENS=ROUTE:TOKEN,… holder --listen HOST:PORT --timetable FILE [--data DIR]
//
// One bus route's agent, which answers other routes' requests to wait. README.md has the protocol.
import cli
import error
import net
import system
import tasks
import server/config
import server/listener
import server/rules
import server/saved_state
import ./commands
import ./duty
import ./state { database }
import ./stop
import ./talk
import ./timetable as timetables { Timetable, TripId }

// No command can make a promise without weighing it.
claim never uses stop.Stop.promise except [duty.Duty.grant]

// Every change to the saved trips goes through `apply`, `link`, `unlink` or `adopt`, so their
// claims cover them all.
claim never uses saved_state.Database.change except [talk.respond, adopt]
claim never uses state.State.save except [commands.Session.apply, state.State.reconsider]

claim never uses state.State.reconsider except [
  commands.Session.link,
  commands.Session.unlink,
  adopt,
]

claim never uses state.State.set_links except [
  commands.Session.link,
  commands.Session.unlink,
  adopt,
]

claim never uses state.State.forget_days_long_before except [
  commands.Session.apply,
  commands.Session.link,
  commands.Session.unlink,
]

claim never uses state.State.adopt except [adopt]

data Options is cli.Cli {
  listen: net.Address,  // where the bus and the other routes' agents connect
  timetable: cli.File,  // the route's timetable, in JSON
  data: cli.File?,      // the folder that holds the promises (data by default)
}

fn adopt(timetable: Timetable) {
  database.change(rules.no_caller(), (saved, tx) => {
    saved.adopt(timetable, tx.now)
  }) catch state.Conflict(conflict) {
    fail match conflict {
      :changes_zone(trips) => refuse(trips, "it changes the time zone of the trips above")
      :alters_trips(trips) => refuse(trips, "it alters the trips above")
    }
  }
}

// Logs each trip that's in the timetable's way, and returns the failure that ends the start.
fn refuse(trips: [TripId], cause: LogLine) -> error.Error {
  for id in trips {
    trip = timetables.format_trip(id)
    Log.line("the trip {trip} has a request at a stop that's still to come, or is under way")
  }

  config.invalid("--timetable", "{cause}, which riders are counting on")
}

fn serve(address: net.Address, timetable: Timetable, tokens: config.Tokens) {
  has_listened = listener.serve(
    address.host,
    address.port,
    talk.options,
    port => Console.line("listening on {address.line_with_port(port)}"),
    connection => talk.handle_connection(edit connection, timetable, tokens),
    talk.send_goodbye,
  )
  if not has_listened { tasks.quit(1) }
}

fn main() {
  system.private_file_modes()
  options = cli.read<Options>("holder")
  timetable = timetables.load(options.timetable.path())
  tokens = config.tokens_from_env("TOKENS")
  if not tokens.has(timetable.file.route) {
    fail config.invalid("TOKENS", "there's none for this route's own bus")
  }

  folder: Path = options.data?.path() else "data"
  with saved_state.Store = database.open_in(folder) {
    adopt(timetable)
    database.upkeep().run(() => serve(options.listen, timetable, tokens))
  }
}
