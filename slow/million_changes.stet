// Has many clients use up the built server's quota of changes at once, and reads the record back.
// It takes about a minute, so run it by hand:
//
//     stet build && PROGRAM=tmp/main PORT=9000 DATA=$(mktemp -d) stet run slow/million_changes.stet
import exec
import net
import settings
import tasks
import server/listener

const quota = 1_000_000
const clients = 50

fn ask(edit connection: listener.Connection, request: Str, expected: Str) {
  connection.send("{request}\n")
  reply = connection.read_line(4_096).utf8_lossy()
  if not reply.starts_with(expected) { panic("{request} gave {reply}") }
}

fn option_of(client: Int) -> Text { "o{client.zero_pad(31)}" }

// Leaves the client's option with a limit of 100/100.
fn use_share(port: net.Port, client: Int) {
  socket = net.connect("127.0.0.1", port)
  var connection = listener.wrap_outgoing(socket.id(), 60s)
  for n in 0..quota / clients {
    ask(edit connection, "LIMIT {option_of(client)} {99 + n % 2}/100", "OK")
  }
}

fn main() {
  program = Env.get("PROGRAM") else panic("PROGRAM isn't set")
  folder = Env.get("DATA") else panic("DATA isn't set")
  port = settings.port("PORT") else panic("PORT isn't set")
  command = exec.any_program(program, ["--listen", "127.0.0.1:{port}", "--data", copy Str(folder)])
  :started(server) = exec.start(command, exec.Start { output: :pipe, error: :inherit })
    else panic("the server didn't start")
  if Exec.stream(server, :output)?.next() is none { panic("the server didn't start") }

  _ = tasks.map_index(clients, client => use_share(port, client))

  socket = net.connect("127.0.0.1", port)
  var connection = listener.wrap_outgoing(socket.id(), 60s)
  ask(edit connection, "LIMIT tow 1/2", "ERR spent")
  ask(edit connection, "UNLIMIT {option_of(0)}", "ERR spent")
  ask(edit connection, "UNLIMIT tow", "ERR unlimited")
  ask(edit connection, "LIMIT {option_of(0)} 100/100", "OK")

  for after in 0..quota by 500 {
    ask(edit connection, "CHANGES {after}", "OK 500")
    for number in after + 1..=after + 500 {
      line = connection.read_line(4_096).utf8_lossy()
      if not line.starts_with("change={number} ") { panic("change {number} is {line}") }
    }
  }

  ask(edit connection, "CHANGES {quota}", "OK 0")
  if exec.stop(server, :term, 10s) is not :exited(0) { panic("the server didn't stop cleanly") }
}
