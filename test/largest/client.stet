// What the scripts that run the built server at its largest sizes share. The test runner sets
// PROGRAM and PORT.
import exec
import net
import settings
import server/listener

pub const places = 32 * 32

// Starts the server, runs the job on a connection to it, and expects it to stop cleanly.
pub fn with_server<E>(job: fn(edit listener.Connection) fails E) {
  program = Env.get("PROGRAM") else panic("PROGRAM isn't set")
  command = exec.any_program(program, ["--listen", "127.0.0.1:{port()}"])
  :started(server) = exec.start(command, exec.Start { output: :pipe, error: :inherit })
    else panic("the server didn't start")
  if Exec.stream(server, :output)?.next() is none { panic("the server didn't start") }

  socket = net.connect("127.0.0.1", port())
  var connection = listener.wrap_outgoing(socket.id(), 60s)
  job(edit connection)
  if exec.stop(server, :term, 10s) is not :exited(0) { panic("the server didn't stop cleanly") }
}

pub fn port() -> net.Port { settings.port("PORT") else panic("PORT isn't set") }

pub fn long_name(prefix: Str, number: Int) -> Text { "{prefix}{number.zero_pad(31)}" }

pub fn longest_name_and_reason() -> Text { "{long_name("e", 0)} {"x".repeat(200)}" }

// Returns the first line of the reply, which has to be an OK.
pub fn ask(edit connection: listener.Connection, request: Str) -> Text {
  connection.send("{request}\n")
  reply = connection.read_line(4_096).utf8_lossy()
  if not reply.starts_with("OK") { panic("{request} gave {reply}") }
  reply
}

pub fn expect_listing(edit connection: listener.Connection, request: Str, lines: Int) {
  reply = ask(edit connection, request)
  if reply != "OK {lines}" { panic("{request} gave {reply}") }
  for _ in 0..lines { _ = connection.read_line(4_096) }
}

// Sets a limit of `most` in 100 on each of the 64 options that bodies arrive with.
pub fn set_limits(edit connection: listener.Connection, most: Int) {
  for option in 0..64 {
    _ = ask(edit connection, "LIMIT {long_name("o", option)} {most}/100")
  }
}

pub fn arrive(edit connection: listener.Connection, prefix: Str, body: Int) {
  options = List.filled_by(16, n => long_name("o", (body * 7 + n * 3) % 64)).join(",")
  _ = ask(edit connection, "ARRIVE {long_name(prefix, body)} due=1 options={options}")
}

// Returns the id of the body that was sent.
pub fn depart(edit connection: listener.Connection) -> Text {
  reply = ask(edit connection, "DEPART")
  (_, some(id)) = reply.cut_text("sent=") else panic("DEPART gave {reply}")
  id
}
