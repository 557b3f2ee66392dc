// Orders: what FORCE does, how its order stands and ends, and what's recorded.
import ../session { after, ask, behind_a_plain_body, prepare }
import ../state { State }

// The bodies have x and y in turn, so the limits never let go T, which has both.
fn behind_a_running_line() -> State {
  after([
    "LAYOUT 2 3 2 3",
    "LIMIT x 1/2",
    "LIMIT y 1/2",
    "ARRIVE n0 options=x",
    "ARRIVE n1 options=y",
    "ARRIVE n2 options=x",
    "ARRIVE n3 options=y",
    "ARRIVE n4 options=x",
    "ARRIVE n5 options=y",
    "DEPART",
    "ARRIVE T options=x,y",
  ])
}

// ## Giving an order, and its record

test "an order breaks limits once, and is recorded with them" {
  var state = after([
    "LIMIT sunroof 1/3",
    "LIMIT tow 1/2",
    "LIMIT radar 1/2",
    "ARRIVE A options=sunroof,tow",
    "DEPART",
    "ARRIVE B options=radar,sunroof,tow",
    "ARRIVE C options=sunroof",
  ])
  expect ask(edit state, "FORCE B ann für den Händler")
    == "OK cycle=2 sent=B broke=sunroof:1/3,tow:1/2"
  expect ask(edit state, "DEPART") == "OK cycle=3 stall=spacing"

  // A car without the option may still go, though the line is over the limit.
  prepare(edit state, ["ARRIVE D"])
  expect ask(edit state, "DEPART") == "OK cycle=4 sent=D"

  prepare(edit state, ["UNLIMIT tow"])
  record = "car=2 cycle=2 body=B options=radar,sunroof,tow due=241 broke=sunroof:1/3,tow:1/2 by=ann reason=für den Händler"
  expect ask(edit state, "ORDERS") == "OK 1\n{record}"
  expect ask(edit state, "ORDERS 2") == "OK 0"
  expect ask(edit state, "FORCE B ann again") == "ERR left"
}

test "an order doesn't override a hold, and a refused one takes no time" {
  var state = after(["ARRIVE A held"])
  expect ask(edit state, "FORCE A ann urgent") == "ERR held"
  expect ask(edit state, "FORCE B ann urgent") == "ERR missing"
  expect ask(edit state, "DEPART") == "OK cycle=1 stall=held"
}

test "an order for a buried body digs for it, and never lets it pass" {
  var state = after(["LAYOUT 1 3 1 2", "ARRIVE A", "ARRIVE B"])
  expect ask(edit state, "FORCE B ann urgent") == "OK cycle=1 stall=blocked dug=A"
  expect ask(edit state, "FORCE A ann urgent") == "ERR pending"
  expect ask(edit state, "ORDERS") == "OK 0"
  expect ask(edit state, "FORCE B ann urgent") == "OK cycle=2 sent=B"
  expect ask(edit state, "ORDERS").ends_with("body=B options= due=6 broke= by=ann reason=urgent")
}

test "the record has the latest name and reason, and the limits as they stood when the body left" {
  var state = after([
    "LAYOUT 1 3 2 9",
    "LIMIT x 1/2",
    "ARRIVE Z options=x,y",
    "DEPART",
    "ARRIVE A",
    "ARRIVE B",
    "ARRIVE C options=x,y",
    "FORCE C ann now",
    "FORCE C cy sooner",
    "UNLIMIT x",
    "LIMIT y 1/3",
    "RELEASE C",
    "HOLD A",
  ])
  expect ask(edit state, "DEPART") == "OK cycle=4 sent=C broke=y:1/3"
  expect ask(edit state, "ORDERS").ends_with(" broke=y:1/3 by=cy reason=sooner")
}

test "the orders come in pages, which leave none out" {
  var state = State()
  for n in 1..=501 {
    prepare(edit state, ["ARRIVE P{n}", "DEPART", "ARRIVE B{n}", "FORCE B{n} ann urgent"])
  }

  page = ask(edit state, "ORDERS")
  expect page.starts_with("OK 500\ncar=2 ") and page.lines()[500].starts_with("car=1000 ")
  expect ask(edit state, "ORDERS 1000").starts_with("OK 1\ncar=1002 cycle=1002 body=B501 ")
}

// ## A standing order

test "an order stands, and the line's next request sends its body" {
  var state = after(behind_a_plain_body)
  expect ask(edit state, "FORCE B ann now") == "OK cycle=2 stall=blocked dug=A"
  expect ask(edit state, "WHERE B")
    == "OK place=lane lane=1 position=1 body=B options=x due=5 held=no ordered=yes"
  expect ask(edit state, "DEPART") == "OK cycle=3 sent=B broke=x:1/2"
  expect ask(edit state, "FORCE B ann now") == "ERR left"
  expect ask(edit state, "DEPART") == "OK cycle=4 sent=A"
  expect ask(edit state, "ORDERS")
    == "OK 1\ncar=2 cycle=3 body=B options=x due=5 broke=x:1/2 by=ann reason=now"
}

test "an order stands for a body on the return lane" {
  var state = after([
    "LAYOUT 1 2 1 4",
    "LIMIT x 1/2",
    "ARRIVE A options=x due=1",
    "ARRIVE B options=x",
    "FORCE B ann now",
    "FORCE B ann now",
  ])
  expect ask(edit state, "FORCE A bob next") == "OK cycle=3 stall=blocked"
  expect ask(edit state, "DEPART") == "OK cycle=4 stall=blocked"
  expect ask(edit state, "OVERDUE")
    == "OK 1\nplace=return position=1 back=5 body=A options=x due=1 held=no ordered=yes"
  expect ask(edit state, "TICK 5") == "OK cycle=9"
  expect ask(edit state, "DEPART") == "OK cycle=10 sent=A broke=x:1/2"
}

test "an order is carried out while the line runs" {
  var state = behind_a_running_line()
  expect ask(edit state, "FORCE T ann now") == "OK cycle=2 stall=blocked dug=n2"
  expect ask(edit state, "DEPART") == "OK cycle=3 sent=n1"
  expect ask(edit state, "ARRIVE n6 options=x") == "OK lane=1"
  expect ask(edit state, "FORCE T ann now") == "OK cycle=4 stall=blocked dug=n4"
  expect ask(edit state, "DEPART") == "OK cycle=5 sent=T broke=y:1/2"
}

test "the ordered body's lane goes ahead of a long overdue front body" {
  var state = after([
    "LAYOUT 2 3 1 99", "ARRIVE A", "ARRIVE B due=1", "ARRIVE C", "ARRIVE D", "ARRIVE E",
    "FORCE E ann now", "TICK 12",
  ])
  for id in ["C", "E", "B"] { expect ask(edit state, "DEPART").ends_with(" sent={id}") }
}

// ## Other orders while one stands

test "one order stands at a time, and a repeat replaces its name and reason" {
  var state = after(["LAYOUT 1 2 1 1", "ARRIVE A", "ARRIVE B"])
  expect ask(edit state, "FORCE B ann now") == "OK cycle=1 stall=blocked dug=A"
  expect ask(edit state, "FORCE A bob now") == "ERR pending"
  expect ask(edit state, "FORCE B cy sooner") == "OK cycle=2 sent=B"
  expect ask(edit state, "FORCE A bob now") == "OK cycle=3 sent=A"
  expect ask(edit state, "ORDERS").lines() == [
    "OK 2",
    "car=1 cycle=2 body=B options= due=4 broke= by=cy reason=sooner",
    "car=2 cycle=3 body=A options= due=4 broke= by=bob reason=now",
  ]
}

test "one order is enough, and others wait unless their body is at a front" {
  var state = after(["LAYOUT 2 4 2 9"])
  for id in ["A", "B", "C", "D", "E", "F", "G", "H"] { prepare(edit state, ["ARRIVE {id}"]) }
  prepare(edit state, ["HOLD E"])
  expect ask(edit state, "FORCE G ann now") == "OK cycle=1 stall=blocked dug=A"
  expect ask(edit state, "FORCE H bob now") == "ERR pending"
  expect ask(edit state, "FORCE E bob now") == "ERR held"
  expect ask(edit state, "FORCE B bob now") == "OK cycle=2 sent=B"
  expect ask(edit state, "DEPART") == "OK cycle=3 sent=C dug=E"
  expect ask(edit state, "DEPART") == "OK cycle=4 sent=G"
  expect ask(edit state, "ORDERS").lines() == [
    "OK 2",
    "car=1 cycle=2 body=B options= due=16 broke= by=bob reason=now",
    "car=3 cycle=4 body=G options= due=16 broke= by=ann reason=now",
  ]
}

test "a body that would only reach a front in this cycle has to wait for the standing order" {
  var state = after(["LAYOUT 2 2 1 2", "ARRIVE A", "ARRIVE B", "ARRIVE C", "FORCE C ann now"])
  expect ask(edit state, "FORCE B bob now") == "OK cycle=2 sent=B"
  expect ask(edit state, "FORCE A bob now") == "ERR pending"
  expect ask(edit state, "TICK") == "OK cycle=3"
  expect ask(edit state, "FORCE A bob now") == "OK cycle=4 sent=A"
}

test "other orders delay the ordered body until they pause" {
  var state = after([
    "LAYOUT 3 3 1 99",
    "ARRIVE A",
    "ARRIVE X1 options=x",
    "ARRIVE P1",
    "ARRIVE B options=x",
    "ARRIVE X2 options=x",
    "ARRIVE P2",
    "ARRIVE T",
    "LIMIT x 1/2",
  ])
  expect ask(edit state, "LANES").contains("lane=1 bodies=A,B,T ")
  expect ask(edit state, "FORCE T ann now") == "OK cycle=1 stall=blocked dug=A"
  expect ask(edit state, "FORCE X1 bob now") == "OK cycle=2 sent=X1"
  expect ask(edit state, "DEPART") == "OK cycle=3 sent=P1"
  expect ask(edit state, "FORCE X2 bob now") == "OK cycle=4 sent=X2"
  expect ask(edit state, "DEPART") == "OK cycle=5 sent=P2"
  expect ask(edit state, "DEPART") == "OK cycle=6 sent=B"
  expect ask(edit state, "DEPART") == "OK cycle=7 sent=T"
}

// ## A hold ends an order

test "a hold ends the order, and a release doesn't bring it back" {
  var state = after(behind_a_plain_body)
  prepare(edit state, ["FORCE B ann now", each("HOLD B", "PULL B"), "RELEASE B"])

  expect ask(edit state, "WHERE B")
    == "OK place=lane lane=1 position=1 body=B options=x due=5 held=no"
  expect ask(edit state, "DEPART") == "OK cycle=3 stall=blocked dug=B"
  expect ask(edit state, "DEPART") == "OK cycle=4 sent=A"
  expect ask(edit state, "DEPART") == "OK cycle=5 sent=B"
  expect ask(edit state, "ORDERS") == "OK 0"
}

test "an order that a hold has ended doesn't let its body break a limit later" {
  var state = after(["LAYOUT 1 3 1 9", "LIMIT tow 1/2", "ARRIVE first options=tow", "DEPART"])
  for id in ["A", "B"] { prepare(edit state, ["ARRIVE {id} options=tow due=1"]) }
  expect ask(edit state, "FORCE B ann urgent") == "OK cycle=2 stall=blocked dug=A"
  prepare(edit state, ["HOLD B", "RELEASE B"])
  expect ask(edit state, "DEPART") == "OK cycle=3 stall=spacing"
  expect ask(edit state, "ORDERS") == "OK 0"
}

test "an ordered body that's pulled on the return lane enters the bay, and leaves on no order" {
  var state = after([
    "LAYOUT 1 2 1 4", "ARRIVE A", "ARRIVE B", "FORCE B ann now", "DEPART", "FORCE A bob now",
    "PULL A",
  ])
  expect ask(edit state, "WHERE A")
    == "OK place=return position=1 back=5 body=A options= due=4 held=yes pulled=yes"
  expect ask(edit state, "TICK 2") == "OK cycle=5"
  expect ask(edit state, "BAY") == "OK 1\nplace=bay body=A options= due=4 held=yes"
  expect ask(edit state, "RELEASE A") == "OK"
  expect ask(edit state, "REJOIN A") == "OK lane=1"
  expect ask(edit state, "DEPART") == "OK cycle=6 sent=A"
  expect ask(edit state, "ORDERS 1") == "OK 0"
}

// ## Callers that take turns

// Sends the requests in turn, for 100 rounds. An order may have to wait for another, and is still
// repeated once its body has left.
fn take_turns(edit state: State, requests: [Str]) {
  for _ in 0..100 {
    for request in requests {
      reply = ask(edit state, request)
      expect reply.starts_with("OK") or reply is "ERR pending" | "ERR left"
    }
  }
}

test "an order and the line, taking turns, get both bodies out" {
  var state = after(behind_a_plain_body)
  take_turns(edit state, ["FORCE B ann now", "DEPART"])
  expect ask(edit state, "STATUS").contains(" waiting=0 sent=3 ")
}

test "two orders, taking turns, get both bodies out" {
  var state = after(["LAYOUT 1 2 1 1", "ARRIVE A", "ARRIVE B"])
  take_turns(edit state, ["FORCE B ann now", "FORCE A bob now"])
  expect ask(edit state, "STATUS").contains(" waiting=0 sent=2 ")
}

test "a repeated order is carried out while the line runs and the bank is kept full" {
  var state = behind_a_running_line()
  for _ in 0..500 {
    for request in ["FORCE T ann now", "DEPART"] {
      reply = ask(edit state, request)
      expect reply.starts_with("OK") or reply == "ERR left"

      n = state.entered - 1
      arrival = ask(edit state, "ARRIVE n{n} options={["x", "y"][n % 2]}")
      expect arrival.starts_with("OK") or arrival == "ERR full"
    }
  }

  expect ask(edit state, "WHERE T").starts_with("OK place=assembly ")
}
