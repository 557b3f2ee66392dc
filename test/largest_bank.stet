// Fills the built server's largest bank with the largest bodies, polls it and orders some out. Then
// many clients empty it at once.
import net
import tasks
import server/listener
import ./largest/client {
  arrive, ask, depart, expect_listing, long_name, longest_name_and_reason, places, port, set_limits,
  with_server,
}

const clients = 64

fn fill(edit connection: listener.Connection) {
  _ = ask(edit connection, "LAYOUT 32 32 32 1000000")
  for most in 93..=100 { set_limits(edit connection, most) }
  for body in 0..places { arrive(edit connection, "b", body) }

  _ = ask(edit connection, "TICK 1000000")
  _ = ask(edit connection, "STATUS")
  _ = ask(edit connection, "WHERE {long_name("b", places - 1)}")
  expect_listing(edit connection, "LANES", 33)
  expect_listing(edit connection, "LIMITS", 64)
  expect_listing(edit connection, "CHANGES", 500)
  expect_listing(edit connection, "OVERDUE", places)
}

// Orders out the newest body, which is at the back of a full lane, and fills the bank again. The
// order digs one body, and DEPART does the rest. Returns the ids of the bodies that were sent.
fn order_out_the_newest(edit connection: listener.Connection) -> List<Text> {
  newest = long_name("b", places)
  _ = ask(edit connection, "FORCE {newest} {longest_name_and_reason()}")
  _ = ask(edit connection, "TICK 1000000")
  expect_listing(edit connection, "OVERDUE", places)

  ids = List.filled_by(31, _ => depart(edit connection))
  if ids.last() != newest { panic("{newest} wasn't sent") }
  for n in 1..=ids.size { arrive(edit connection, "b", places + n) }
  ids
}

// Returns the ids of the bodies that this client was sent.
fn take_share() -> List<Text> {
  socket = net.connect("127.0.0.1", port())
  var connection = listener.wrap_outgoing(socket.id(), 60s)
  List.filled_by(places / clients, _ => depart(edit connection))
}

fn send_a_bankful(edit connection: listener.Connection) {
  fill(edit connection)

  // The first body is at the front of a lane, so the order sends it at once.
  _ = ask(edit connection, "FORCE {long_name("b", 0)} {longest_name_and_reason()}")
  _ = ask(edit connection, "ARRIVE {long_name("b", places)}")

  early = order_out_the_newest(edit connection)
  sent = early + tasks.map_index(clients, _ => take_share()).flat_map(ids => ids)
  if sent.sorted() != List.filled_by(early.size + places, n => long_name("b", n + 1)) {
    panic("the bodies that were sent aren't those that entered")
  }

  expect_listing(edit connection, "SENT", 500)
  expect_listing(edit connection, "ORDERS", 2)
}

fn main() { with_server(connection => send_a_bankful(edit connection)) }
