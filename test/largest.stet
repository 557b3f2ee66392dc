// Runs every command on the built server at its largest sizes, and then has many clients empty the
// bank at once. Then it fills the bank again, and scraps every body. The test runner sets PROGRAM
// and PORT.
import exec
import net
import settings
import tasks
import server/listener

const places = 32 * 32
const bay_places = 32
const clients = 64

fn long_name(prefix: Str, number: Int) -> Text { "{prefix}{number.zero_pad(31)}" }

// Returns the first line of the reply, which has to be an OK.
fn ask(edit connection: listener.Connection, request: Str) -> Text {
  connection.send("{request}\n")
  reply = connection.read_line(4_096).utf8_lossy()
  if not reply.starts_with("OK") { panic("{request} gave {reply}") }
  reply
}

fn expect_listing(edit connection: listener.Connection, request: Str, lines: Int) {
  reply = ask(edit connection, request)
  if reply != "OK {lines}" { panic("{request} gave {reply}") }
  for _ in 0..lines { _ = connection.read_line(4_096) }
}

fn arrive(edit connection: listener.Connection, prefix: Str, body: Int) {
  options = List.filled_by(16, n => long_name("o", (body * 7 + n * 3) % 64)).join(",")
  _ = ask(edit connection, "ARRIVE {long_name(prefix, body)} due=1 options={options}")
}

fn fill(edit connection: listener.Connection) {
  _ = ask(edit connection, "LAYOUT 32 32 32 1000000")
  for most in 93..=100 {
    for option in 0..64 {
      _ = ask(edit connection, "LIMIT {long_name("o", option)} {most}/100")
    }
  }

  for body in 0..places { arrive(edit connection, "b", body) }

  _ = ask(edit connection, "TICK 1000000")
  _ = ask(edit connection, "STATUS")
  _ = ask(edit connection, "WHERE {long_name("b", places - 1)}")
  expect_listing(edit connection, "LANES", 33)
  expect_listing(edit connection, "LIMITS", 64)
  expect_listing(edit connection, "CHANGES", 500)
  expect_listing(edit connection, "OVERDUE", places)
}

fn depart(edit connection: listener.Connection) -> Text {
  reply = ask(edit connection, "DEPART")
  (_, some(id)) = reply.cut_text("sent=") else panic("DEPART gave {reply}")
  id
}

// Orders out the newest body, which is at the back of a full lane, and fills the bank again. The
// order digs one body, and DEPART does the rest. Returns the ids of the bodies that were sent.
fn order_out_the_newest(edit connection: listener.Connection) -> List<Text> {
  newest = long_name("b", places)
  _ = ask(edit connection, "FORCE {newest} {long_name("e", 0)} {"x".repeat(200)}")
  _ = ask(edit connection, "TICK 1000000")
  expect_listing(edit connection, "OVERDUE", places)

  ids = List.filled_by(31, _ => depart(edit connection))
  if ids.last() != newest { panic("{newest} wasn't sent") }
  for n in 1..=ids.size { arrive(edit connection, "b", places + n) }
  ids
}

// Returns the ids of the bodies that this client was sent.
fn take_share(port: net.Port) -> List<Text> {
  socket = net.connect("127.0.0.1", port)
  var connection = listener.wrap_outgoing(socket.id(), 60s)
  List.filled_by(places / clients, _ => depart(edit connection))
}

// Returns the ids of the pulled bodies that were dug to fill the empty bay. The first takes the
// slowest trip, and the rest are held up behind it.
fn fill_bay(edit connection: listener.Connection) -> List<Text> {
  var ids = List<Text>()
  for dug in 0..bay_places {
    if dug <= 1 {
      _ = ask(edit connection, "TRIP {if dug == 0 { 1_000_000 } else { 1 }}")
    }

    reply = ask(edit connection, "DEPART")
    (_, some(id)) = reply.cut_text("dug=") else panic("DEPART gave {reply}")
    ids.push(id)
  }

  _ = ask(edit connection, "TICK 1000000")
  expect_listing(edit connection, "BAY", bay_places)
  ids
}

fn arrive_and_pull(edit connection: listener.Connection, body: Int) {
  arrive(edit connection, "r", body)
  _ = ask(edit connection, "PULL {long_name("r", body)}")
}

fn scrap_all(edit connection: listener.Connection, ids: [Text]) {
  for id in ids {
    _ = ask(edit connection, "SCRAP {id} {long_name("e", 0)} {"x".repeat(200)}")
  }
}

fn scrap_a_bankful(edit connection: listener.Connection) {
  _ = ask(edit connection, "LAYOUT 32 32 32 1000000 {bay_places}")
  for body in 0..places { arrive_and_pull(edit connection, body) }
  for id in fill_bay(edit connection) {
    _ = ask(edit connection, "REJOIN {id}")
    _ = ask(edit connection, "PULL {id}")
  }

  // Both the bay and the bank are full for these polls.
  in_bay = fill_bay(edit connection)
  for body in places..places + bay_places { arrive_and_pull(edit connection, body) }
  _ = ask(edit connection, "TICK 2")
  _ = ask(edit connection, "STATUS")
  expect_listing(edit connection, "OVERDUE", places + bay_places)

  scrap_all(edit connection, in_bay)
  for _ in 0..places / bay_places {
    ids = fill_bay(edit connection)
    scrap_all(edit connection, ids)
  }

  _ = ask(edit connection, "WHERE {long_name("r", 0)}")
  expect_listing(edit connection, "SCRAPS", 500)
  expect_listing(edit connection, "SCRAPS {places}", bay_places)
}

fn main() {
  program = Env.get("PROGRAM") else panic("PROGRAM isn't set")
  port = settings.port("PORT") else panic("PORT isn't set")
  command = exec.any_program(program, ["--listen", "127.0.0.1:{port}"])
  :started(server) = exec.start(command, exec.Start { output: :pipe, error: :inherit })
    else panic("the server didn't start")
  if Exec.stream(server, :output)?.next() is none { panic("the server didn't start") }

  socket = net.connect("127.0.0.1", port)
  var connection = listener.wrap_outgoing(socket.id(), 60s)
  fill(edit connection)

  // The first body is at the front of a lane, so the order sends it at once.
  _ = ask(edit connection, "FORCE {long_name("b", 0)} {long_name("e", 0)} {"x".repeat(200)}")
  _ = ask(edit connection, "ARRIVE {long_name("b", places)}")

  early = order_out_the_newest(edit connection)
  sent = early + tasks.map_index(clients, _ => take_share(port)).flat_map(ids => ids)
  if sent.sorted() != List.filled_by(early.size + places, n => long_name("b", n + 1)) {
    panic("the bodies that were sent aren't those that entered")
  }

  expect_listing(edit connection, "SENT", 500)
  expect_listing(edit connection, "ORDERS", 2)
  scrap_a_bankful(edit connection)
  if exec.stop(server, :term, 10s) is not :exited(0) { panic("the server didn't stop cleanly") }
}
