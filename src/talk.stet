// Handles one connection. A change gets its reply only once it's on disk.
import error
import net
import server/auth_throttle
import server/config
import server/listener
import server/rules
import ./commands { Session }
import ./protocol
import ./rejection { Rejection }
import ./state { database }
import ./timetable { Timetable }

const max_line_size = 1_024

pub const options: listener.Options = listener.Options {
  request_read_timeout: 30s,
  shutdown_timeout: 4s,
}

pub fn handle_connection(
  edit connection: listener.Connection,
  timetable: Timetable,
  tokens: config.Tokens,
) {
  route = sign_in(edit connection, tokens) else return connection.send("ERR token\n")
  connection.send("OK {timetable.route}\n")

  // An agent may be quiet for hours. TCP keepalive drops a dead one.
  connection.idle_timeout = forever
  session = Session { timetable, route }
  loop {
    connection.mark_idle()  // A shutdown doesn't wait for a connection that is between commands.
    line = connection.read_line(max_line_size)
    reply = respond(session, line) catch e {
      match e {
        // The client may be speaking another protocol, so its later lines mustn't be run.
        Rejection(:command) => return connection.send("ERR command\n")
        Rejection(reason) => "ERR {reason.name}"
        error.Error(failure) => {
          Log.line("can't save a change: {failure}")
          "ERR down"
        }
      }
    }

    connection.send("{reply}\n")
  }
}

// Returns the name of the route that's calling.
fn sign_in(edit connection: listener.Connection, tokens: config.Tokens) -> Text? {
  connection.mark_idle()
  token = try protocol.parse_hello(connection.read_line(max_line_size))
  match auth_throttle.verify_token_text(connection.socket, token, tokens) {
    :valid(route) => route
    :invalid | :try_later => none
  }
}

fn respond(session: Session, line: [u8]) -> Text {
  match protocol.parse(line) {
    :plan(id) => session.plan(database.state(), Clock.now(), id)
    :change(id, stop, change) => database.change(rules.no_caller(), (state, tx) => {
      session.apply(edit state, tx.now, id, stop, change)
    })
  }
}

pub fn send_goodbye(socket: net.Conn, reason: listener.EndReason) {
  match reason {
    :full => _ = Net.write(socket, "ERR busy\n")
    :too_long => _ = Net.write(socket, "ERR command\n")
    :draining | :idle | :stopped(_) | :closed | :aborted => {}
  }
}
