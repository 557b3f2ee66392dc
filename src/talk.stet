// Handles one connection. A command gets its reply only once it's on disk, and a poll sees only
// what's on disk.
import error
import net
import server/listener
import server/rules
import server/saved_state
import ./bank { StandingOrder }
import ./commands
import ./polls
import ./protocol { Command }
import ./rejection { Rejection }
import ./state { State, database }

const max_line_size = 1_024

pub const options: listener.Options = listener.Options {
  idle_timeout: 1h,  // An engineer may have stopped the client in a debugger.
  request_read_timeout: 30s,
  write_timeout: 60s,
  shutdown_timeout: 4s,
  files_per_connection: 0,
}

pub fn handle_connection(edit connection: listener.Connection) {
  loop {
    connection.mark_idle()  // A shutdown doesn't wait for a connection that is between requests.
    line = connection.read_line(max_line_size)
    if line.trim().is_empty() { continue }

    reply = respond(line) catch e {
      match e {
        // The client may be speaking another protocol, so its later lines mustn't run as commands.
        Rejection(:unknown) => return connection.send("{refusal(:unknown)}\n")
        Rejection(reason) => refusal(reason)
        // Commands that were sent behind this one may count on it, so they mustn't run either.
        error.Error(failure) => {
          Log.line("can't save a change: {failure}")
          return connection.send("ERR down the command may or may not have been saved\n")
        }
      }
    }

    connection.send("{reply}\n")
  }
}

pub fn send_goodbye(socket: net.Conn, reason: listener.EndReason) {
  match reason {
    :full => _ = Net.write(socket, "ERR busy the server has no room for this connection\n")
    :too_long => _ = Net.write(socket, "ERR long a line may have {max_line_size} bytes\n")
    :draining | :idle | :stopped(_) | :closed | :aborted => {}
  }
}

pub fn refusal(reason: Rejection) -> Text { "ERR {reason.word} {reason.explanation}" }

fn respond(line: [u8]) -> Text {
  // A line runs the command that it spells, and no other.
  claim before run_and_save(command) { protocol.parse(line) returned :command(command) }
  claim saved_state.Database.change.calls.size <= 1

  match protocol.parse(line) {
    :poll(poll) => polls.answer(database.state(), poll)
    :command(command) => run_and_save(command)
  }
}

fn run_and_save(command: Command) -> Text {
  database.change(rules.no_caller(), (state, tx) => {
    // The change is one call of `commands.run` and nothing else, so its claims cover what's saved.
    claim before commands.run(draft, given) { identical(draft, old state) and given == command }
    claim (any commands.run(draft, _) returned text { identical(draft, state) and result == text })
      or (commands.run failed _ and identical(state, old state))

    last_car = state.departures.size()
    standing = state.bank.standing
    reply = commands.run(edit state, command) catch reason {
      tx.rollback()
      refusal(reason)
    }

    were_given = were_orders_given(state, last_car, standing, command)
    tx.guard_rule("an order stands or is recorded only if a client gave it", were_given)
    reply
  })
}

// Returns whether each order that's on record after `last_car`, or that stands now, is the
// command's own or the one that was `standing` before it. State.rules can't check this, since it
// doesn't see the command.
fn were_orders_given(
  state: State,
  last_car: Int,
  standing: StandingOrder?,
  command: Command,
) -> Bool {
  var orders = state.departures.all().after(last_car).values().filter_map(departure => {
    StandingOrder { id: departure.body.id, order: try departure.order }
  })

  if state.bank.standing is some(kept) { orders.push(kept) }
  orders.all(it => it == standing or command == :force(it.id, it.order))
}
