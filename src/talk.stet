// Handles one connection. A change gets its reply only once it's on disk.
import error
import net
import server/listener
import server/rules
import ./commands
import ./protocol
import ./rejection { Rejection }
import ./state { database }
import ./timetable { Timetable }

const max_line_size = 1_024

pub const options: listener.Options = listener.Options {
  request_read_timeout: 30s,
  shutdown_timeout: 4s,
}

pub fn handle_connection(edit connection: listener.Connection, timetable: Timetable) {
  loop {
    connection.mark_idle()  // A shutdown doesn't wait for a connection that is between commands.
    line = connection.read_line(max_line_size)
    reply = respond(line, timetable) catch e {
      match e {
        // The client may be speaking another protocol, so its later lines mustn't be run.
        Rejection(:command) => return connection.send("ERR command\n")
        Rejection(reason) => "ERR {reason.name}"
        error.Error(failure) => {
          Log.line("can't save a change: {failure}")
          "ERR down"
        }
      }
    }

    connection.send("{reply}\n")
  }
}

fn respond(line: [u8], timetable: Timetable) -> Text {
  match protocol.parse(line) {
    :change(id, stop, change) => database.change(rules.no_caller(), (state, tx) => {
      commands.apply(edit state, timetable, tx.now, id, stop, change)
    })
  }
}

pub fn send_goodbye(socket: net.Conn, reason: listener.EndReason) {
  match reason {
    :full => _ = Net.write(socket, "ERR busy\n")
    :too_long => _ = Net.write(socket, "ERR command\n")
    :draining | :idle | :stopped(_) | :closed | :aborted => {}
  }
}
