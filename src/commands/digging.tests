// Digging: which body goes onto the return lane, and for whom. orders.tests has the digging for an
// ordered body.
import ../session { after, ask, prepare }
import ../state { State }

// ## For a body that may go, in a stall

test "a blocked body is dug out, as fast as the return lane allows" {
  var state = after([
    "LAYOUT 1 3 1 2",
    "LIMIT tow 1/2",
    "ARRIVE first options=tow",
    "DEPART",
    "ARRIVE A options=tow",
    "ARRIVE B options=tow",
    "ARRIVE C",
  ])
  expect ask(edit state, "DEPART") == "OK cycle=2 stall=blocked dug=A"
  expect ask(edit state, "WHERE A")
    == "OK place=return position=1 back=4 body=A options=tow due=7 held=no"
  expect ask(edit state, "DEPART") == "OK cycle=3 stall=blocked"
  expect ask(edit state, "DEPART") == "OK cycle=4 stall=blocked dug=B"
  expect ask(edit state, "LANES") == "OK 2\nlane=1 bodies=C,A held=\nlane=return bodies=B held="
  expect ask(edit state, "DEPART") == "OK cycle=5 sent=C"
  expect ask(edit state, "DEPART") == "OK cycle=6 sent=A"
}

test "the last body in the largest bank is dug out, by the slowest return lane" {
  (blocker, request) =
    each(("held", "DEPART"), ("options=tow", "DEPART"), ("", "FORCE last ann urgent"))
  var state =
    after(["LAYOUT 32 32 1 1000000", "LIMIT tow 1/2", "ARRIVE first options=tow", "DEPART"])
  for n in 1..1_024 { prepare(edit state, ["ARRIVE B{n} {blocker}"]) }
  expect ask(edit state, "ARRIVE last") == "OK lane=32"

  for _ in 0..30 {
    expect ask(edit state, request).contains("stall=blocked dug=")
    prepare(edit state, ["TICK 999998"])
    expect ask(edit state, request).ends_with("stall=blocked")
  }

  expect ask(edit state, request) == "OK cycle=30000002 stall=blocked dug=B1023"
  expect ask(edit state, request) == "OK cycle=30000003 sent=last"
}

// ## For a stuck body

test "a long overdue body is dug for while the line is running" {
  var state = after([
    "LAYOUT 1 4 1 2",
    "LIMIT sunroof 1/3",
    "ARRIVE A options=sunroof",
    "ARRIVE B options=sunroof",
    "ARRIVE C due=1",
    "TICK 9",
  ])
  expect ask(edit state, "DEPART") == "OK cycle=10 sent=A dug=B"
  expect ask(edit state, "DEPART") == "OK cycle=11 sent=C"
}

test "nothing is dug for a body that isn't long overdue, is on hold or has a front that may go" {
  (front, behind, cycles) =
    each(("options=sunroof", "", 8), ("options=sunroof", "held", 9), ("", "", 9))
  var state = after([
    "LAYOUT 1 4 1 2",
    "LIMIT sunroof 1/3",
    "ARRIVE A options=sunroof",
    "ARRIVE B {front}",
    "ARRIVE C due=1 {behind}",
    "TICK {cycles}",
  ])
  expect ask(edit state, "DEPART") == "OK cycle={cycles + 1} sent=A"
}

// The lanes are A,D and B,E and C,F. Once A has gone, E and F are stuck.
fn two_stuck_bodies(due_of_e: Int) -> State {
  after([
    "LAYOUT 3 2 2 5",
    "ARRIVE A options=sunroof due=1",
    "ARRIVE B options=sunroof",
    "ARRIVE C options=sunroof",
    "ARRIVE D",
    "ARRIVE E due={due_of_e}",
    "ARRIVE F due=2",
    "LIMIT sunroof 1/4",
    "TICK 20",
  ])
}

test "the stuck body that's due first is dug for, and the next waits for an empty return lane" {
  var state = two_stuck_bodies(due_of_e: 3)
  expect ask(edit state, "DEPART") == "OK cycle=21 sent=A dug=C"
  expect ask(edit state, "DEPART") == "OK cycle=22 sent=F"
}

test "of stuck bodies that are due together, the one in the lowest lane is dug for" {
  var state = two_stuck_bodies(due_of_e: 2)
  expect ask(edit state, "DEPART") == "OK cycle=21 sent=A dug=B"
}

test "an order that sends its body doesn't dig for a stuck one" {
  var state = two_stuck_bodies(due_of_e: 3)
  expect ask(edit state, "FORCE A ann urgent") == "OK cycle=21 sent=A"
}

test "a DEPART that sends the ordered body still digs for a stuck one" {
  var state = after([
    "LAYOUT 1 4 1 2", "ARRIVE A", "ARRIVE B", "ARRIVE C held", "ARRIVE D due=1", "FORCE B ann now",
    "TICK 9",
  ])
  expect ask(edit state, "DEPART") == "OK cycle=11 sent=B dug=C"
}

// ## For a pulled body

test "a pulled body is dug for only while the bay has a place to spare" {
  var state = after(["LAYOUT 2 2 2 3 1", "ARRIVE A", "ARRIVE B", "PULL B", "PULL A"])
  expect ask(edit state, "DEPART") == "OK cycle=1 stall=held dug=A"
  expect ask(edit state, "DEPART") == "OK cycle=2 stall=held"
  expect ask(edit state, "TICK 2") == "OK cycle=4"
  expect ask(edit state, "DEPART") == "OK cycle=5 stall=held"
  expect ask(edit state, "RELEASE A") == "OK"
  expect ask(edit state, "SCRAP A bob bent sill") == "OK"
  expect ask(edit state, "DEPART") == "OK cycle=6 stall=held dug=B"
}

// The lanes are A,D and B,E and C,F, and F is pulled.
fn pulled_behind_others(details_of_e: Str = "") -> State {
  after([
    "LAYOUT 3 2 3 9",
    "ARRIVE A due=1",
    "ARRIVE B",
    "ARRIVE C",
    "ARRIVE D",
    "ARRIVE E {details_of_e}",
    "ARRIVE F",
    "HOLD B",
    "PULL F",
  ])
}

test "a front body that isn't on hold isn't dug for a pulled one" {
  var state = pulled_behind_others()
  expect ask(edit state, "DEPART") == "OK cycle=1 sent=A dug=B"
}

test "a pulled body is dug for behind one that the limits stop, which lets the line run again" {
  var state = after([
    "LAYOUT 1 2 1 2",
    "LIMIT x 1/2",
    "ARRIVE A options=x",
    "DEPART",
    "ARRIVE B options=x",
    "ARRIVE C",
    "PULL C",
  ])
  expect ask(edit state, "DEPART") == "OK cycle=2 stall=spacing dug=B"
  expect ask(edit state, "DEPART") == "OK cycle=3 stall=spacing"
  expect ask(edit state, "DEPART") == "OK cycle=4 stall=spacing dug=C"
  expect ask(edit state, "TICK 2") == "OK cycle=6"
  expect ask(edit state, "BAY") == "OK 1\nplace=bay body=C options= due=5 held=yes"
  expect ask(edit state, "ARRIVE D") == "OK lane=1"
  expect ask(edit state, "DEPART") == "OK cycle=7 stall=blocked dug=B"
  expect ask(edit state, "DEPART") == "OK cycle=8 sent=D"
}

// The lanes are A,D,G and B,E,H and C,F,I. The limit stops them all once A has gone, and the bay
// has one place.
fn all_with_tow_bars() -> State {
  var state = after(["LAYOUT 3 3 3 9 1", "ARRIVE A options=tow due=1"])
  for id in ["B", "C", "D", "E", "F", "G", "H", "I"] {
    prepare(edit state, ["ARRIVE {id} options=tow"])
  }

  prepare(edit state, ["LIMIT tow 1/2"])
  state
}

test "a stall for spacing digs for the nearest pulled body, though the cycle before it didn't" {
  var state = all_with_tow_bars()
  prepare(edit state, ["PULL F", "PULL H"])
  expect ask(edit state, "DEPART") == "OK cycle=1 sent=A"
  expect ask(edit state, "DEPART") == "OK cycle=2 stall=spacing dug=C"
  expect ask(edit state, "DEPART") == "OK cycle=3 stall=spacing dug=F"

  // The bay has no place to spare for H.
  expect ask(edit state, "DEPART") == "OK cycle=4 stall=spacing"
}

test "an order for a body on the return lane decides the kind of stall, and so what's dug" {
  var state = after([
    "LAYOUT 1 4 2 5",
    "LIMIT x 1/2",
    "ARRIVE A options=x",
    "ARRIVE B options=x",
    "ARRIVE C options=x",
    "ARRIVE D",
    "FORCE B ann now",
    "DEPART",
    "PULL D",
  ])
  expect ask(edit state, "FORCE A bob now") == "OK cycle=3 stall=blocked"
  expect ask(edit state, "DEPART") == "OK cycle=4 stall=blocked"

  // These two only end the order.
  prepare(edit state, ["HOLD A", "RELEASE A"])
  expect ask(edit state, "DEPART") == "OK cycle=5 stall=spacing dug=C"
}

// ## For a body behind a hold

test "a body on hold is moved out of the way without stopping the line" {
  var state = after(["LAYOUT 1 3 1 9", "ARRIVE A", "ARRIVE B held", "ARRIVE C"])
  expect ask(edit state, "DEPART") == "OK cycle=1 sent=A dug=B"
  expect ask(edit state, "DEPART") == "OK cycle=2 sent=C"
}

// ## Which kind comes first

// The lanes are C,E,G,A and B,D,F, so F is stuck once B has gone.
test "digging for the ordered body comes before digging for a stuck one" {
  var state = after([
    "LAYOUT 2 4 2 5", "ARRIVE A", "ARRIVE B", "ARRIVE C", "ARRIVE D", "ARRIVE E", "ARRIVE F due=1",
    "ARRIVE G", "HOLD C", "HOLD D", "FORCE G ann now", "TICK 20",
  ])
  expect ask(edit state, "DEPART") == "OK cycle=22 sent=B dug=C"
  expect ask(edit state, "DEPART") == "OK cycle=23 sent=E dug=D"
  expect ask(edit state, "DEPART") == "OK cycle=24 sent=G"
  expect ask(edit state, "DEPART") == "OK cycle=25 sent=F"
}

test "digging for a stuck body comes before digging for a pulled one" {
  var state = pulled_behind_others("due=2")
  prepare(edit state, ["HOLD C"])
  expect ask(edit state, "TICK 20") == "OK cycle=20"
  expect ask(edit state, "DEPART") == "OK cycle=21 sent=A dug=B"
}

test "digging for a stuck body comes before moving a hold out of the way" {
  var state = two_stuck_bodies(due_of_e: 3)
  prepare(edit state, ["HOLD B"])
  expect ask(edit state, "DEPART") == "OK cycle=21 sent=A dug=C"
  expect ask(edit state, "DEPART") == "OK cycle=22 sent=F dug=B"
}

test "digging for a pulled body comes before moving a hold out of the way" {
  var state = pulled_behind_others()
  prepare(edit state, ["HOLD C"])
  expect ask(edit state, "DEPART") == "OK cycle=1 sent=A dug=C"
  expect ask(edit state, "DEPART") == "OK cycle=2 sent=D dug=F"
  expect ask(edit state, "DEPART") == "OK cycle=3 stall=blocked dug=B"
}
