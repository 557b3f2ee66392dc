// Takes a whole bankful of the largest bodies through the built server's largest bay, and scraps
// them.
import server/listener
import ./largest/client {
  arrive, ask, depart, expect_listing, long_name, longest_name_and_reason, places, set_limits,
  with_server,
}

const bay_places = 32

// Gives the bank as many limits, and as many recent cars, as it can have.
fn start_the_line(edit connection: listener.Connection) {
  set_limits(edit connection, 100)
  for body in 0..100 {
    arrive(edit connection, "b", body)
    _ = depart(edit connection)
  }
}

// Returns the ids of the pulled bodies that were dug to fill the empty bay. The first takes the
// slowest trip, and the rest are held up behind it.
fn fill_bay(edit connection: listener.Connection) -> List<Text> {
  var ids = List<Text>()
  for dug in 0..bay_places {
    if dug <= 1 {
      _ = ask(edit connection, "TRIP {if dug == 0 { 1_000_000 } else { 1 }}")
    }

    reply = ask(edit connection, "DEPART")
    (_, some(id)) = reply.cut_text("dug=") else panic("DEPART gave {reply}")
    ids.push(id)
  }

  _ = ask(edit connection, "TICK 1000000")
  expect_listing(edit connection, "BAY", bay_places)
  ids
}

fn arrive_and_pull(edit connection: listener.Connection, body: Int) {
  arrive(edit connection, "r", body)
  _ = ask(edit connection, "PULL {long_name("r", body)}")
}

fn scrap_all(edit connection: listener.Connection, ids: [Text]) {
  for id in ids {
    _ = ask(edit connection, "SCRAP {id} {longest_name_and_reason()}")
  }
}

fn scrap_a_bankful(edit connection: listener.Connection) {
  _ = ask(edit connection, "LAYOUT 32 32 32 1000000 {bay_places}")
  for body in 0..places { arrive_and_pull(edit connection, body) }
  for id in fill_bay(edit connection) {
    _ = ask(edit connection, "REJOIN {id}")
    _ = ask(edit connection, "PULL {id}")
  }

  // Both the bay and the bank are full for these polls.
  in_bay = fill_bay(edit connection)
  for body in places..places + bay_places { arrive_and_pull(edit connection, body) }
  _ = ask(edit connection, "TICK 2")
  _ = ask(edit connection, "STATUS")
  expect_listing(edit connection, "OVERDUE", places + bay_places)

  scrap_all(edit connection, in_bay)
  for _ in 0..places / bay_places {
    ids = fill_bay(edit connection)
    scrap_all(edit connection, ids)
  }

  _ = ask(edit connection, "WHERE {long_name("r", 0)}")
  expect_listing(edit connection, "SCRAPS", 500)
  expect_listing(edit connection, "SCRAPS {places}", bay_places)
}

fn main() {
  with_server(connection => {
    start_the_line(edit connection)
    scrap_a_bankful(edit connection)
  })
}
