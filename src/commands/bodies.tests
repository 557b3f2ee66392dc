// A body's way through the bank, and the bank's layout.
import ../session { after, ask, prepare }
import ../state { State }

// ## Bodies

test "the bank takes bodies until every place is taken" {
  var state = State()
  for n in 0..120 {
    expect ask(edit state, "ARRIVE B{n}").starts_with("OK lane=")
  }

  expect ask(edit state, "ARRIVE extra") == "ERR full"
  expect ask(edit state, "ARRIVE B7") == "ERR duplicate"
}

test "a body is in a lane until it's sent, and then it can't enter again" {
  var state = State()
  expect ask(edit state, "WHERE A") == "ERR missing"
  expect ask(edit state, "DEPART") == "OK cycle=1 stall=empty"
  expect ask(edit state, "ARRIVE A options=tow") == "OK lane=1"
  expect ask(edit state, "WHERE A")
    == "OK place=lane lane=1 position=1 body=A options=tow due=241 held=no"
  expect ask(edit state, "DEPART") == "OK cycle=2 sent=A"
  expect ask(edit state, "WHERE A") == "OK place=assembly car=1 cycle=2 body=A options=tow due=241"
  expect ask(edit state, "SENT") == "OK 1\ncar=1 cycle=2 body=A options=tow due=241"
  expect ask(edit state, "ARRIVE A") == "ERR duplicate"
}

test "the assembly sequence comes in pages" {
  var state = State()
  for n in 1..=501 { prepare(edit state, ["ARRIVE B{n}", "DEPART"]) }

  expect ask(edit state, "SENT").starts_with("OK 500\ncar=1 ")
  expect ask(edit state, "SENT 500").starts_with("OK 1\ncar=501 cycle=501 body=B501 ")
  expect ask(edit state, "SENT {Int.max_value()}") == "OK 0"
}

test "a body on hold stays until it's released" {
  var state = State()
  expect ask(edit state, "HOLD A") == "ERR missing"
  expect ask(edit state, "ARRIVE A held") == "OK lane=1"
  expect ask(edit state, "ARRIVE B") == "OK lane=2"
  for _ in 0..2 { expect ask(edit state, "HOLD B") == "OK" }
  expect ask(edit state, "DEPART") == "OK cycle=1 stall=held"
  expect ask(edit state, "LANES").contains("lane=1 bodies=A held=A\n")
  expect ask(edit state, "WHERE B").ends_with("held=yes")

  expect ask(edit state, "RELEASE B") == "OK"
  expect ask(edit state, "DEPART") == "OK cycle=2 sent=B"
  expect ask(edit state, "DEPART") == "OK cycle=3 stall=held"
  expect ask(edit state, "HOLD B") == "ERR left"
}

test "a body is overdue once its cycle has passed, wherever it is in the bank" {
  var state =
    after(["LAYOUT 1 3 1 50", "TICK 10", "ARRIVE A due=3 held", "ARRIVE B due=2", "DEPART", "TICK"])
  expect ask(edit state, "OVERDUE") == "OK 0"

  prepare(edit state, ["TICK 2"])
  expect ask(edit state, "OVERDUE").lines() == [
    "OK 2",
    "place=lane lane=1 position=1 body=B options= due=12 held=no",
    "place=return position=1 back=61 body=A options= due=13 held=yes",
  ]

  expect ask(edit state, "DEPART") == "OK cycle=15 sent=B"
  expect ask(edit state, "STATUS")
    == "OK cycle=15 entered=2 waiting=1 sent=1 held=1 overdue=1 lanes=1 depth=3 return_places=1 return_cycles=50 bay=0 scrapped=0 bay_places=8"
}

// ## The layout

test "the layout can change only while the bank is empty" {
  var state = after(["ARRIVE A"])
  expect ask(edit state, "LAYOUT 1 2 1 1") == "ERR occupied"
  prepare(edit state, ["DEPART"])
  expect ask(edit state, "LAYOUT 1 2 1 1") == "OK"
  expect ask(edit state, "LANES") == "OK 2\nlane=1 bodies= held=\nlane=return bodies= held="
}

test "a new layout keeps the clock, the limits, the records and the cars on the line" {
  var state = after(["LIMIT tow 1/2", "TICK 40", "ARRIVE A options=tow", "FORCE A ann urgent"])
  expect ask(edit state, "LAYOUT 2 3 4 5") == "OK"
  expect ask(edit state, "STATUS")
    == "OK cycle=41 entered=1 waiting=0 sent=1 held=0 overdue=0 lanes=2 depth=3 return_places=4 return_cycles=5 bay=0 scrapped=0 bay_places=8"
  expect ask(edit state, "LIMITS") == "OK 1\noption=tow limit=1/2"
  expect ask(edit state, "ORDERS")
    == "OK 1\ncar=1 cycle=41 body=A options=tow due=280 broke= by=ann reason=urgent"

  expect ask(edit state, "ARRIVE A") == "ERR duplicate"
  expect ask(edit state, "ARRIVE B options=tow") == "OK lane=1"
  expect ask(edit state, "WHERE B").ends_with("due=53 held=no")
  expect ask(edit state, "DEPART") == "OK cycle=42 stall=spacing"
}
