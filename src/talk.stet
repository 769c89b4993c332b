// Handles one connection. A change gets its reply only once it's on disk.
import error
import net
import server/auth_throttle
import server/config
import server/listener
import server/rules
import ./answer { Answer }
import ./commands { Session }
import ./protocol
import ./rejection { Rejection }
import ./replies
import ./state { Answers, database }
import ./timetable { Timetable, TripId }
import ./units { Name }

const max_line_size = 1_024

pub const options: listener.Options = listener.Options {
  request_read_timeout: 30s,
  shutdown_timeout: 4s,
}

pub fn handle_connection(
  edit connection: listener.Connection,
  timetable: Timetable,
  tokens: config.Tokens,
) {
  route = sign_in(edit connection, tokens) catch Rejection(reason) {
    return connection.send("{replies.for_rejection(reason)}\n")
  }

  connection.send("OK {timetable.file.route}\n")

  // An agent may be quiet for hours. TCP keepalive drops a dead one.
  connection.idle_timeout = forever
  session = Session { timetable, route }
  var watcher: Watcher? = none
  loop {
    line = next_line(edit connection, edit watcher)
    reply = respond(session, edit watcher, line) catch e {
      match e {
        // The client may be speaking another protocol, so its later lines mustn't be run.
        Rejection(:command) => return connection.send("{replies.for_rejection(:command)}\n")
        Rejection(reason) => replies.for_rejection(reason)
        error.Error(failure) => {
          Log.line("can't save a change: {failure}")
          "ERR down"
        }
      }
    }

    connection.send("{reply}\n")
  }
}

// Returns the name of the route that's calling.
fn sign_in(edit connection: listener.Connection, tokens: config.Tokens) -> Text {
  connection.mark_idle()
  token = protocol.parse_hello(connection.read_line(max_line_size)) else fail Rejection.token
  match auth_throttle.verify_token_text(connection.socket, token, tokens) {
    :valid(route) => route
    :invalid | :try_later => fail Rejection.token
  }
}

fn next_line(edit connection: listener.Connection, edit watcher: Watcher?) -> List<u8> {
  if edit watcher is some(active) { return active.send_updates_until_line(edit connection) }
  connection.mark_idle()  // A shutdown doesn't wait for a connection that is between commands.
  connection.read_line(max_line_size)
}

// A connection that has sent WATCH, and the answers that it has been sent since.
type Watcher { route: Text, sent: Answers = Map() }

// The answer may change back before the next look at the state. So after a reply that differs from
// the last UPDATE, another is due, whatever the answer is by then.
fn Watcher.note_reply(edit self, id: TripId, stop: Name, bus: Name, told: Answer) {
  if @sent.get((id, stop, bus)) != told { @sent.swap_remove((id, stop, bus)) }
}

// A client that falls behind skips to the latest answers, so nothing queues up for it.
fn Watcher.send_updates_until_line(edit self, edit connection: listener.Connection) -> List<u8> {
  loop {
    answers = database.state().answers_for(@route)
    for (id, stop, bus), answer in answers {
      if @sent.get((id, stop, bus)) != answer {
        connection.send("{replies.for_update(id, stop, bus, answer)}\n")
      }
    }

    @sent = answers
    news = database.watch(state => state.answers_for(@route) != @sent) catch e {
      Log.line("can't watch for changes: {e}")
      fail listener.EndReason.aborted
    }

    connection.mark_idle()
    return connection.read_line_or(max_line_size, news.key, () => news.is_due()) else continue
  }
}

fn respond(session: Session, edit watcher: Watcher?, line: [u8]) -> Text {
  match protocol.parse(line) {
    :watch => {
      watcher = Watcher { route: session.route }
      "OK"
    }
    :plan(id) => session.plan(database.state(), Clock.now(), id)
    :change(id, stop, change) => {
      reply = database.change(rules.no_caller(), (state, tx) => {
        session.apply(edit state, tx.now, id, stop, change)
      })

      if change is :ask(bus, _) and reply is :answer(told) and edit watcher is some(active) {
        active.note_reply(id, stop, bus, told)
      }

      replies.for_change(reply)
    }
    :link(id, next, turn) => database.change(rules.no_caller(), (state, tx) => {
      replies.for_change(session.link(edit state, tx.now, id, next, turn))
    })
    :unlink(id) => database.change(rules.no_caller(), (state, tx) => {
      replies.for_change(session.unlink(edit state, tx.now, id))
    })
  }
}

pub fn send_goodbye(socket: net.Conn, reason: listener.EndReason) {
  match reason {
    :full => _ = Net.write(socket, "ERR busy\n")
    :too_long => _ = Net.write(socket, "{replies.for_rejection(:command)}\n")
    :draining | :idle | :stopped(_) | :closed | :aborted => {}
  }
}
