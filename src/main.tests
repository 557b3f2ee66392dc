// These tests run the real main on a simulated network, disk and clock.
import tasks
import server/scenarios {
  checkpoint, kill, power_loss, send_sigterm, set_disk_fault, start, write_bytes,
}
import ./session { behind_a_plain_body, expect_accepted }

with scenarios

fn with_server(scenario: fn()) {
  scenarios.run(main, settings: ["--listen", "127.0.0.1:8090"], scenario)
}

// Sends a request on the named connection, which stays open. Returns the reply, which is empty if
// there wasn't one.
fn send(connection: Str, request: Str) -> Text {
  write_bytes(connection, "{request}\n", 10s).bytes().utf8_lossy().trim_end()
}

// Sends commands that only set the scene, on the connection named "client". All of them have to be
// accepted.
fn prepare(lines: [Str]) {
  for line in lines { expect_accepted(line, send("client", line)) }
}

fn put_in_bay(id: Str) { prepare(["ARRIVE {id}", "PULL {id}", "DEPART", "TICK 8"]) }

// ## Connections and refusals

test "a last line without its newline isn't run" {
  with_server(() => {
    expect send("client", "ARRIVE A held\nARRIVE A1 held") == "OK lane=1\nOK lane=2"

    // This could be the start of "RELEASE A1".
    expect write_bytes("client", "RELEASE A", 1s).bytes().is_empty()
    scenarios.close("client")
    scenarios.wait(1m)
    expect send("assembly", "DEPART") == "OK cycle=1 stall=held"
  })
}

test "a line that isn't a command closes the connection, and the lines after it aren't run" {
  with_server(() => {
    expect send("client", "ARRIVE").starts_with("ERR syntax")
    reply = write_bytes("client", "HELLO\nARRIVE A\n", 1s)
    expect reply.bytes() == "ERR unknown there is no such command\n"
    expect reply.is_closed()
    expect send("other", "ARRIVE A") == "OK lane=1"
  })
}

test "a malformed request leaves the connection open, and takes no time" {
  with_server(() => {
    prepare(["ARRIVE A"])
    for request in [
      "DEPART now",
      "HOLD",
      "RELEASE A B",
      "UNLIMIT",
      "STATUS 1",
      "OVERDUE 1",
      "LIMITS 1",
      "WHERE",
      "ORDERS x",
      "FORCE A ann \u{200f}now",
    ] {
      expect send("client", request).starts_with("ERR syntax ")
    }

    expect send("client", "DEPART") == "OK cycle=1 sent=A"
  })
}

test "an order whose reason isn't UTF-8 is malformed, and the connection stays open" {
  with_server(() => {
    expect send("client", "ARRIVE A") == "OK lane=1"
    reply = write_bytes("client", concat(["FORCE A ann f", [u8(0xfc)], "r den Kunden\n"]), 1s)
    expect reply.bytes() == "ERR syntax an argument is missing, malformed or out of range\n"
    expect send("client", "ORDERS") == "OK 0"
  })
}

test "with bodies in both, a refused layout speaks of the bank before the bay" {
  with_server(() => {
    prepare(["LAYOUT 1 2 1 1", "ARRIVE A", "PULL A", "DEPART", "TICK", "ARRIVE B"])
    expect send("client", "LAYOUT 2 2 1 1")
      == "ERR occupied the layout can change only while the bank is empty"
    expect send("client", "DEPART") == "OK cycle=3 sent=B"
    expect send("client", "LAYOUT 2 2 1 1")
      == "ERR occupied the layout can change only while the repair bay is empty"
  })
}

test "a line that's too long closes the connection" {
  with_server(() => {
    reply = write_bytes("client", "ARRIVE A{" ".repeat(2_000)}\n", 1s)
    expect reply.bytes() == "ERR long a line may have 1024 bytes\n"
    expect reply.is_closed()
  })
}

test "a connection is closed after an hour's silence, and not before" {
  with_server(() => {
    expect send("client", "TICK") == "OK cycle=1"
    scenarios.wait(59m)
    expect send("client", "TICK") == "OK cycle=2"
    scenarios.wait(61m)
    expect write_bytes("client", "", 1s).is_closed()
  })
}

// The replies to the polls are more than the simulated network holds.
test "a script is cut off if its client reads nothing for a minute, and not before" {
  (pause, is_cut_off) = each((59s, false), (61s, true))
  with_server(() => {
    _ = write_bytes("client", "ARRIVE A\n{"LANES\n".repeat(2_000)}ARRIVE B\n", 0s)
    scenarios.wait(pause)

    reply = write_bytes("client", "", 10s)
    expect reply.is_closed() == is_cut_off
    expect not reply.bytes().contains("ERR")
    expect send("viewer", "WHERE A").starts_with("OK")
    expect send("viewer", "WHERE B").starts_with(if is_cut_off { "ERR missing" } else { "OK" })
  })
}

test "a shutdown doesn't wait for an idle client" {
  with_server(() => {
    expect send("client", "ARRIVE A") == "OK lane=1"
    since = checkpoint()
    send_sigterm()
    expect since.exit_codes() == [0]
    expect checkpoint().at - since.at < 1000
  })
}

// ## Restarts

type Outage = shutdown | crash | power_failure

// Restarts the server, and drops the connection named "client", which the outage has broken.
fn restart_after(outage: Outage) {
  match outage {
    :shutdown => send_sigterm()
    :crash => kill()
    :power_failure => power_loss()
  }

  scenarios.close("client")
  start([])
}

fn poll_everything() -> Text {
  send("client", "STATUS\nLANES\nOVERDUE\nLIMITS\nSENT\nORDERS\nCHANGES\nBAY\nSCRAPS")
}

// Expects each request to get its reply, with a restart after each that no poll can notice.
fn expect_through_restarts(outage: Outage, steps: [(Str, Str)]) {
  for (request, reply) in steps {
    expect send("client", request) == reply
    before = poll_everything()
    restart_after(outage)
    expect poll_everything() == before
  }
}

test "clients share one bank, which survives a power failure" {
  with_server(() => {
    expect send("paint", "ARRIVE A options=sunroof\r\n\nARRIVE B") == "OK lane=1\nOK lane=2"
    lanes = send("viewer", "LANES")
    expect lanes.starts_with("OK 13\nlane=1 bodies=A held=\nlane=2 bodies=B held=\n")

    power_loss()
    start([])
    expect send("after", "LANES") == lanes
  })
}

test "a hold, a limit and a trip on the return lane govern each departure after a restart" {
  outage = each(Outage.all)
  with_server(() => {
    expect_through_restarts(outage, [
      ("LAYOUT 2 2 1 3", "OK"),
      ("LIMIT tow 1/2", "OK"),
      ("ARRIVE first options=tow", "OK lane=1"),
      ("FORCE first ann urgent", "OK cycle=1 sent=first"),
      ("ARRIVE dented", "OK lane=1"),
      ("HOLD dented", "OK"),
      ("ARRIVE plain due=1", "OK lane=2"),
      ("ARRIVE second options=tow", "OK lane=2"),
      ("FORCE second ann urgent", "OK cycle=2 stall=blocked dug=plain"),

      // These two only end the order, which would otherwise let its body break the limit.
      ("HOLD second", "OK"),
      ("RELEASE second", "OK"),

      // One front is on hold and the other would break the limit, so the line waits for the trip.
      ("DEPART", "OK cycle=3 stall=blocked"),
      ("DEPART", "OK cycle=4 stall=blocked"),
      ("DEPART", "OK cycle=5 stall=blocked dug=second"),
      ("DEPART", "OK cycle=6 sent=plain"),
      ("TICK", "OK cycle=7"),
      ("DEPART", "OK cycle=8 sent=second"),
      ("DEPART", "OK cycle=9 stall=held"),

      // What has been lifted stays lifted, and an id stays used.
      ("ARRIVE third options=tow", "OK lane=2"),
      ("UNLIMIT tow", "OK"),
      ("DEPART", "OK cycle=10 sent=third"),
      ("RELEASE dented", "OK"),
      ("DEPART", "OK cycle=11 sent=dented"),
      ("ARRIVE first", "ERR duplicate a body with that id has already entered"),
    ])
  })
}

test "the changes of limit outlive a new layout and a restart" {
  outage = each(Outage.all)
  with_server(() => {
    prepare([
      "LAYOUT 1 4 1 2",
      "LIMIT sunroof 1/3",
      "ARRIVE A options=sunroof",
      "ARRIVE B options=sunroof",
      "DEPART",
      "UNLIMIT sunroof",
      "DEPART",
      "LIMIT sunroof 1/3",
      "TICK 5",
      "LIMIT sunroof 1/3",
    ])

    expect send("client", "UNLIMIT tow").starts_with("ERR unlimited")
    expect send("client", "LIMIT sunroof 0/3").starts_with("ERR syntax")
    expect send("client", "LIMIT sunroof 2/6\nLAYOUT 2 2 1 1") == "OK\nOK"

    restart_after(outage)
    expect send("client", "CHANGES 4") == "OK 0"
    expect send("client", "CHANGES x").starts_with("ERR syntax")
    expect send("client", "CHANGES 3")
      == "OK 1\nchange=4 cycle=7 cars=2 option=sunroof from=1/3 to=2/6"
  })
}

test "a standing order governs each command after a restart" {
  outage = each(Outage.all)
  with_server(() => {
    prepare(behind_a_plain_body)
    expect_through_restarts(outage, [
      ("FORCE B ann now", "OK cycle=2 stall=blocked dug=A"),
      ("WHERE B", "OK place=lane lane=1 position=1 body=B options=x due=5 held=no ordered=yes"),
      ("FORCE A bob now", "ERR pending an order for another body is standing"),
      ("DEPART", "OK cycle=3 sent=B broke=x:1/2"),
      ("FORCE B ann now", "ERR left that body has already gone to assembly"),
      ("DEPART", "OK cycle=4 sent=A"),
      ("ORDERS", "OK 1\ncar=2 cycle=3 body=B options=x due=5 broke=x:1/2 by=ann reason=now"),
    ])
  })
}

test "a new trip time and the trips under way outlive a restart" {
  outage = each(Outage.all)
  with_server(() => {
    prepare([
      "LAYOUT 1 4 2 2",
      "ARRIVE A held",
      "ARRIVE B held due=1",
      "ARRIVE C",
      "DEPART",
      "TRIP 5",
      "DEPART",
    ])

    restart_after(outage)
    expect send("client", "STATUS")
      == "OK cycle=2 entered=3 waiting=3 sent=0 held=2 overdue=1 lanes=1 depth=4 return_places=2 return_cycles=5 bay=0 scrapped=0 bay_places=8"
    expect send("client", "DEPART") == "OK cycle=3 sent=C"
    expect send("client", "TICK 3") == "OK cycle=6"
    expect send("client", "WHERE B")
      == "OK place=return position=1 back=7 body=B options= due=1 held=yes"
    expect send("client", "TICK") == "OK cycle=7"
    expect send("client", "WHERE B")
      == "OK place=lane lane=1 position=2 body=B options= due=1 held=yes"
  })
}

test "the marks and the bay govern each command after a restart" {
  outage = each(Outage.all)
  with_server(() => {
    expect_through_restarts(outage, [
      ("LAYOUT 2 2 2 2 1", "OK"),
      ("ARRIVE A", "OK lane=1"),
      ("ARRIVE B", "OK lane=2"),
      ("PULL B", "OK"),
      ("PULL A", "OK"),
      ("DEPART", "OK cycle=1 stall=held dug=A"),
      ("DEPART", "OK cycle=2 stall=held"),
      ("DEPART", "OK cycle=3 stall=held"),
      ("RELEASE A", "OK"),
      ("REJOIN A", "OK lane=1"),
      ("DEPART", "OK cycle=4 sent=A dug=B"),
      ("TICK 2", "OK cycle=6"),
      ("LAYOUT 1 1 1 1", "ERR occupied the layout can change only while the repair bay is empty"),
      ("SCRAP B ann dented", "OK"),
      ("LAYOUT 1 1 1 1", "OK"),
    ])
  })
}

test "a scrapped body is gone for good, even after a restart" {
  outage = each(Outage.all)
  with_server(() => {
    prepare([
      "LAYOUT 1 3 1 2",
      "ARRIVE A",
      "ARRIVE B",
      "ARRIVE C",
      "PULL B",
      "DEPART",
      "ARRIVE D",
      "TICK 2",
      "ARRIVE E",
      "SCRAP B ann dented roof",
    ])

    restart_after(outage)
    for request in [
      "HOLD B", "RELEASE B", "PULL B", "REJOIN B", "FORCE B ann now", "SCRAP B ann again",
    ] {
      expect send("client", request).starts_with("ERR scrapped ")
    }

    expect send("client", "ARRIVE B").starts_with("ERR duplicate ")
    expect send("client", "PULL A").starts_with("ERR left ")
    expect send("client", "REJOIN Z").starts_with("ERR missing ")
    expect send("client", "SCRAP C ann").starts_with("ERR syntax ")

    record = "scrap=1 cycle=3 body=B options= due=6 by=ann reason=dented roof"
    expect send("client", "SCRAPS") == "OK 1\n{record}"
    expect send("client", "SCRAPS 1") == "OK 0"
    expect send("client", "WHERE B") == "OK place=scrap {record}"
    expect send("client", "STATUS")
      == "OK cycle=3 entered=5 waiting=3 sent=1 held=0 overdue=0 lanes=1 depth=3 return_places=1 return_cycles=2 bay=0 scrapped=1 bay_places=8"
  })
}

// ## Failures
// Each `simulate` here runs many times, with a crash, a power loss or a bad disk at each write and
// sync in turn.

test "a command that can't be saved has no effect, and nor have those sent behind it" {
  with_server(() => {
    expect send("paint", "ARRIVE A") == "OK lane=1"
    set_disk_fault(:full)
    expect send("paint", "ARRIVE B\nDEPART")
      == "ERR down the command may or may not have been saved"
    expect send("viewer", "WHERE B").starts_with("ERR missing")

    set_disk_fault(:ok)
    expect send("assembly", "DEPART") == "OK cycle=1 sent=A"
  })
}

test "whatever fails, a body that was refused as a duplicate has entered" {
  with_server(() => {
    replies = simulate(() => tasks.map_index(2, i => send("client-{i}", "ARRIVE A")))

    has_entered = send("viewer", "WHERE A").starts_with("OK")
    was_told = replies.any(reply => reply.starts_with("OK") or reply.starts_with("ERR duplicate"))
    expect has_entered or not was_told
  })
}

test "whatever fails, a body is either in the bank or sent, and a confirmed departure is kept" {
  with_server(() => {
    expect send("paint", "ARRIVE A") == "OK lane=1"
    reply = simulate(() => send("assembly", "DEPART"))

    is_in_lane = send("viewer", "LANES").contains("bodies=A")
    is_sent = send("viewer", "SENT").contains("body=A")
    expect is_in_lane != is_sent
    expect is_sent or not reply.starts_with("OK")
  })
}

test "whatever fails, a hold or a limit that was confirmed stops the next departure" {
  (request, stall) = each(("HOLD B", "held"), ("LIMIT tow 1/2", "spacing"))
  with_server(() => {
    prepare(["ARRIVE A options=tow", "DEPART", "ARRIVE B options=tow"])

    is_confirmed = simulate(() => send("engineer", request)) == "OK"

    reply = send("assembly", "DEPART")
    expect reply == "OK cycle=2 stall={stall}"
      or (not is_confirmed and reply == "OK cycle=2 sent=B")
  })
}

test "whatever fails, a limit is lifted just if that's on record" {
  with_server(() => {
    expect send("engineer", "LIMIT tow 1/2") == "OK"
    reply = simulate(() => send("engineer", "UNLIMIT tow"))

    is_lifted = send("viewer", "LIMITS") == "OK 0"
    record = "OK 1\nchange=2 cycle=0 cars=0 option=tow from=1/2 to=none"
    expect send("viewer", "CHANGES 1") == if is_lifted { record } else { "OK 0" }
    expect is_lifted or reply != "OK"
  })
}

test "whatever fails, a body that's sent on an order has that order on record" {
  with_server(() => {
    prepare(["LIMIT tow 1/2", "ARRIVE A options=tow", "DEPART", "ARRIVE B options=tow"])

    reply = simulate(() => send("assembly", "FORCE B ann urgent"))

    is_in_lane = send("viewer", "LANES").contains("bodies=B")
    is_recorded = send("viewer", "ORDERS").ends_with("broke=tow:1/2 by=ann reason=urgent")
    expect is_in_lane != is_recorded
    expect is_recorded or not reply.starts_with("OK")
  })
}

test "whatever fails, an order stands just if its cycle has run" {
  with_server(() => {
    prepare(behind_a_plain_body)
    reply = simulate(() => send("supervisor", "FORCE B ann now"))

    departure = send("assembly", "DEPART")
    expect departure == "OK cycle=3 sent=B broke=x:1/2"
      or (not reply.starts_with("OK") and departure == "OK cycle=2 sent=A")
  })
}

test "whatever fails, an order stands until its body is on record or on hold" {
  (request, ending) = each(("DEPART", " broke=x:1/2 by=ann reason=now"), ("HOLD B", " held=yes"))
  with_server(() => {
    prepare(behind_a_plain_body)
    expect send("supervisor", "FORCE B ann now") == "OK cycle=2 stall=blocked dug=A"
    reply = simulate(() => send("other", request))

    place = send("viewer", "WHERE B")
    expect place.ends_with(ending)
      or (not reply.starts_with("OK") and place.ends_with(" held=no ordered=yes"))
  })
}

test "whatever fails, a trip time that was confirmed governs the next dig" {
  with_server(() => {
    expect send("paint", "ARRIVE A\nPULL A") == "OK lane=1\nOK"
    is_confirmed = simulate(() => send("engineer", "TRIP 5")) == "OK"

    is_set = send("viewer", "STATUS").contains(" return_cycles=5 ")
    expect is_set or not is_confirmed
    expect send("assembly", "DEPART") == "OK cycle=1 stall=held dug=A"
    expect send("viewer", "WHERE A").contains(if is_set { " back=6 " } else { " back=9 " })
  })
}

test "whatever fails, a body is either still in the bay or where it was told to go" {
  (request, poll, entry) =
    each(("SCRAP A ann dented", "SCRAPS", "body=A"), ("REJOIN A", "LANES", "bodies=A"))
  with_server(() => {
    put_in_bay("A")
    reply = simulate(() => send("quality", request))

    is_in_bay = send("viewer", "BAY").contains("body=A")
    has_moved = send("viewer", poll).contains(entry)
    expect is_in_bay != has_moved
    expect has_moved or not reply.starts_with("OK")
  })
}

// ## Races

// Sends the requests at once, each on its own connection, and returns their replies. The test runs
// once for each of many orders in which they could be handled.
fn race(requests: [Str]) -> List<Text> {
  simulate(only: [], () => tasks.map_index(requests.size, i => send("client-{i}", requests[i])))
}

// Races requests for body A, of which just one may be accepted. With each comes what has to follow
// if it wins: the refusal that the others get, and how the reply to WHERE ends.
fn expect_one_winner(rivals: [(Str, Str, Str)]) {
  replies = race(rivals.map(rival => rival.0))
  winner = replies.find_where(reply => reply.starts_with("OK")) else panic("none was accepted")
  (_, refusal, ending) = rivals[winner]
  expect replies.count(reply => reply.starts_with(refusal)) == rivals.size - 1
  expect send("viewer", "WHERE A").ends_with(ending)
}

test "when clients announce the same body at once, it enters once" {
  with_server(() => {
    replies = race(["ARRIVE A", "ARRIVE A", "ARRIVE A"])
    expect replies.count(reply => reply == "OK lane=1") == 1
    expect replies.count(reply => reply.starts_with("ERR duplicate")) == 2
  })
}

test "when clients ask for a body at once, each body goes to one of them" {
  with_server(() => {
    prepare(["ARRIVE A", "ARRIVE B"])
    replies = race(["DEPART", "DEPART", "DEPART"])
    expect replies.sorted() == ["OK cycle=1 sent=A", "OK cycle=2 sent=B", "OK cycle=3 stall=empty"]
  })
}

test "when a hold races a departure, it's confirmed only if the body stays" {
  with_server(() => {
    prepare(["ARRIVE A"])
    (hold, departure) = simulate(only: [], () => {
      tasks.all(() => send("quality", "HOLD A"), () => send("assembly", "DEPART"))
    })

    if hold == "OK" {
      expect departure == "OK cycle=1 stall=held"
    } else {
      expect hold.starts_with("ERR left") and departure == "OK cycle=1 sent=A"
    }
  })
}

test "when changes of limit race a departure, the record has the order in which they ran" {
  with_server(() => {
    prepare(["LIMIT tow 1/2", "ARRIVE A options=tow", "DEPART", "ARRIVE B options=tow"])

    replies = race(["DEPART", "LIMIT tow 2/2", "LIMIT tow 2/2"])

    was_loosened_first = replies[0] == "OK cycle=2 sent=B"
    expect was_loosened_first or replies[0] == "OK cycle=2 stall=spacing"
    expect replies[1..] == ["OK", "OK"]
    cycle = if was_loosened_first { 1 } else { 2 }
    expect send("viewer", "CHANGES 1")
      == "OK 1\nchange=2 cycle={cycle} cars=1 option=tow from=1/2 to=2/2"
  })
}

test "when two orders and a hold race for a body, just the winner's is kept" {
  with_server(() => {
    prepare(["ARRIVE A"])
    expect_one_winner([
      ("FORCE A ann urgent", "ERR left", "by=ann reason=urgent"),
      ("FORCE A bo overdue", "ERR left", "by=bo reason=overdue"),
      ("HOLD A", "ERR held", "held=yes"),
    ])
  })
}

test "when orders for two buried bodies race, just the winner's stands" {
  with_server(() => {
    prepare(["LAYOUT 1 4 1 9", "ARRIVE A", "ARRIVE B", "ARRIVE C", "ARRIVE D"])
    replies = race(["FORCE C ann now", "FORCE D ann now"])
    expect replies.sorted()
      == ["ERR pending an order for another body is standing", "OK cycle=1 stall=blocked dug=A"]
    for i, id in ["C", "D"] {
      expect send("viewer", "WHERE {id}").ends_with("ordered=yes") == replies[i].starts_with("OK")
    }
  })
}

test "when a hold races the line for an ordered body, it's confirmed only if the body stays" {
  with_server(() => {
    prepare(behind_a_plain_body)
    expect send("supervisor", "FORCE B ann now") == "OK cycle=2 stall=blocked dug=A"
    (hold, departure) = simulate(only: [], () => {
      tasks.all(() => send("quality", "HOLD B"), () => send("assembly", "DEPART"))
    })

    if hold == "OK" {
      expect departure == "OK cycle=3 stall=blocked dug=B"
    } else {
      expect hold.starts_with("ERR left") and departure == "OK cycle=3 sent=B broke=x:1/2"
    }
  })
}

test "when a new trip time races a dig, the trip ends in the cycle that it shows" {
  with_server(() => {
    expect send("paint", "ARRIVE A\nPULL A") == "OK lane=1\nOK"
    replies = race(["TRIP 5", "DEPART"])
    expect replies == ["OK", "OK cycle=1 stall=held dug=A"]
    expect send("viewer", "STATUS").contains(" return_cycles=5 ")

    back = if send("viewer", "WHERE A").contains(" back=6 ") { 6 } else { 9 }
    expect send("viewer", "TICK {back - 2}") == "OK cycle={back - 1}"
    expect send("viewer", "WHERE A").starts_with("OK place=return position=1 back={back} ")
    expect send("viewer", "TICK") == "OK cycle={back}"
    expect send("viewer", "WHERE A").starts_with("OK place=bay ")
  })
}

test "when two scrappings and a rejoining race for a body, just the winner's is kept" {
  with_server(() => {
    put_in_bay("A")
    expect_one_winner([
      ("SCRAP A ann dented", "ERR scrapped", "by=ann reason=dented"),
      ("SCRAP A bo bent", "ERR scrapped", "by=bo reason=bent"),
      ("REJOIN A", "ERR place", "held=yes"),
    ])
    expect send("viewer", "BAY") == "OK 0"
  })
}

test "when a rejoining races an arrival for the last place, one of them gets it" {
  with_server(() => {
    prepare(["LAYOUT 1 1 1 8"])
    put_in_bay("A")
    replies = race(["REJOIN A", "ARRIVE B"])
    expect replies.sorted() == ["ERR full there is no room for another body", "OK lane=1"]
  })
}
