// Handles one connection. A command gets its reply only once it's on disk, and a poll sees only
// what's on disk.
import error
import net
import server/listener
import server/rules
import ./commands
import ./polls
import ./protocol { Command }
import ./rejection { Rejection }
import ./state { database }

const max_line_size = 1_024

pub const options: listener.Options = listener.Options {
  idle_timeout: 1h,  // An engineer may have stopped the client in a debugger.
  request_read_timeout: 30s,
  shutdown_timeout: 4s,
  files_per_connection: 0,
}

pub fn handle_connection(edit connection: listener.Connection) {
  loop {
    connection.mark_idle()  // A shutdown doesn't wait for a connection that is between requests.
    line = connection.read_line(max_line_size)
    if line.trim().is_empty() { continue }

    reply = respond(line) catch e {
      match e {
        // The client may be speaking another protocol, so its later lines mustn't run as commands.
        Rejection(:unknown) => return connection.send("{refusal(:unknown)}\n")
        Rejection(reason) => refusal(reason)
        // Commands that were sent behind this one may count on it, so they mustn't run either.
        error.Error(failure) => {
          Log.line("can't save a change: {failure}")
          return connection.send("ERR down the command may or may not have been saved\n")
        }
      }
    }

    connection.send("{reply}\n")
  }
}

pub fn send_goodbye(socket: net.Conn, reason: listener.EndReason) {
  match reason {
    :full => _ = Net.write(socket, "ERR busy the server has no room for this connection\n")
    :too_long => _ = Net.write(socket, "ERR long a line may have {max_line_size} bytes\n")
    :draining | :idle | :stopped(_) | :closed | :aborted => {}
  }
}

pub fn refusal(reason: Rejection) -> Text { "ERR {reason.name} {reason.explanation}" }

fn respond(line: [u8]) -> Text {
  match protocol.parse(line) {
    :poll(poll) => polls.answer(database.state(), poll)
    :command(command) => run_and_save(command)
  }
}

fn run_and_save(command: Command) -> Text {
  database.change(rules.no_caller(), (state, tx) => {
    commands.run(edit state, command) catch reason {
      tx.rollback()
      refusal(reason)
    }
  })
}
