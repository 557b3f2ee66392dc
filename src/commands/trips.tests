// Trips on the return lane, and their time.
import ../session { after, ask, prepare }

test "a body on the return lane keeps its place in the bank, and its hold" {
  var state = after(["LAYOUT 1 2 1 9", "ARRIVE A held", "ARRIVE B"])
  expect ask(edit state, "DEPART") == "OK cycle=1 stall=blocked dug=A"
  expect ask(edit state, "ARRIVE C") == "ERR full"
  expect ask(edit state, "ARRIVE A") == "ERR duplicate"
  expect ask(edit state, "TICK 8") == "OK cycle=9"
  expect ask(edit state, "LANES") == "OK 2\nlane=1 bodies=B held=\nlane=return bodies=A held=A"
  expect ask(edit state, "TICK") == "OK cycle=10"
  expect ask(edit state, "LANES") == "OK 2\nlane=1 bodies=B,A held=A\nlane=return bodies= held="
}

test "the trip time may be repeated, isn't a change of limit, and stands until a new layout" {
  var state = after(["LAYOUT 2 3 2 4 5", "TRIP 1000000", "TRIP 1000000"])
  for line in ["TRIP", "TRIP 0", "TRIP 1000001", "TRIP -1", "TRIP x", "TRIP 2 3"] {
    expect ask(edit state, line) == "ERR syntax"
  }

  expect ask(edit state, "STATUS")
    == "OK cycle=0 entered=0 waiting=0 sent=0 held=0 overdue=0 lanes=2 depth=3 return_places=2 return_cycles=1000000 bay=0 scrapped=0 bay_places=5"
  expect ask(edit state, "CHANGES") == "OK 0"
  expect ask(edit state, "LAYOUT 2 3 2 6") == "OK"
  expect ask(edit state, "STATUS")
    == "OK cycle=0 entered=0 waiting=0 sent=0 held=0 overdue=0 lanes=2 depth=3 return_places=2 return_cycles=6 bay=0 scrapped=0 bay_places=8"
}

test "a slower trip time is for the bodies that are dug after it" {
  var state = after(["LAYOUT 1 4 2 2", "ARRIVE A held", "ARRIVE B held due=1", "ARRIVE C"])
  expect ask(edit state, "DEPART") == "OK cycle=1 stall=blocked dug=A"
  expect ask(edit state, "TRIP 5") == "OK"
  expect ask(edit state, "DEPART") == "OK cycle=2 stall=blocked dug=B"
  expect ask(edit state, "WHERE A")
    == "OK place=return position=1 back=3 body=A options= due=8 held=yes"
  expect ask(edit state, "OVERDUE")
    == "OK 1\nplace=return position=2 back=7 body=B options= due=1 held=yes"
}

test "an order digs with the new trip time" {
  var state = after(["LAYOUT 1 2 1 50", "ARRIVE A", "ARRIVE B", "TRIP 1"])
  expect ask(edit state, "FORCE B ann now") == "OK cycle=1 stall=blocked dug=A"
  expect ask(edit state, "WHERE A")
    == "OK place=return position=1 back=2 body=A options= due=4 held=no"
  expect ask(edit state, "FORCE B ann now") == "OK cycle=2 sent=B"
  expect ask(edit state, "DEPART") == "OK cycle=3 sent=A"
}

test "a trip to the bay keeps its time once it has begun, and the next takes the new time" {
  var state = after(["LAYOUT 1 2 1 9", "ARRIVE A", "PULL A"])
  expect ask(edit state, "DEPART") == "OK cycle=1 stall=held dug=A"
  expect ask(edit state, "TRIP 2") == "OK"
  expect ask(edit state, "TICK 8") == "OK cycle=9"
  expect ask(edit state, "WHERE A")
    == "OK place=return position=1 back=10 body=A options= due=4 held=yes pulled=yes"
  expect ask(edit state, "TICK") == "OK cycle=10"
  expect ask(edit state, "WHERE A") == "OK place=bay body=A options= due=4 held=yes"

  prepare(edit state, ["TRIP 3", "ARRIVE B", "PULL B"])
  expect ask(edit state, "DEPART") == "OK cycle=11 stall=held dug=B"
  expect ask(edit state, "TICK 2") == "OK cycle=13"
  expect ask(edit state, "WHERE B")
    == "OK place=return position=1 back=14 body=B options= due=14 held=yes pulled=yes"
  expect ask(edit state, "TICK") == "OK cycle=14"
  expect ask(edit state, "WHERE B") == "OK place=bay body=B options= due=14 held=yes"
}

test "a quicker trip is held up only if it would pass the body ahead" {
  (cycles, back) = each((1, 10), (7, 10), (8, 10), (9, 11))
  request = each("DEPART", "FORCE C ann now")
  var state = after(["LAYOUT 1 3 2 9", "ARRIVE A held", "ARRIVE B held", "ARRIVE C", "DEPART"])
  expect ask(edit state, "TRIP {cycles}") == "OK"
  expect ask(edit state, request) == "OK cycle=2 stall=blocked dug=B"
  expect ask(edit state, "WHERE B").starts_with("OK place=return position=2 back={back} ")

  expect ask(edit state, "TICK {back - 3}") == "OK cycle={back - 1}"
  expect ask(edit state, "WHERE B").contains(" back={back} ")
  expect ask(edit state, "TICK") == "OK cycle={back}"
  expect ask(edit state, "LANES") == "OK 2\nlane=1 bodies=C,A,B held=A,B\nlane=return bodies= held="
}

test "of trips that end together, the one in front gets the bay's last place" {
  var state = after(["LAYOUT 1 3 2 9 1", "ARRIVE A", "ARRIVE B", "ARRIVE C", "PULL A", "PULL B"])
  expect ask(edit state, "DEPART") == "OK cycle=1 stall=blocked dug=A"
  expect ask(edit state, "TRIP 1") == "OK"
  expect ask(edit state, "DEPART") == "OK cycle=2 stall=blocked dug=B"
  expect ask(edit state, "TICK 8") == "OK cycle=10"
  expect ask(edit state, "BAY") == "OK 1\nplace=bay body=A options= due=6 held=yes"
  expect ask(edit state, "LANES") == "OK 2\nlane=1 bodies=C,B held=B\nlane=return bodies= held="

  // The slow trip is over, so the next takes the new time.
  expect ask(edit state, "ARRIVE D") == "OK lane=1"
  expect ask(edit state, "DEPART") == "OK cycle=11 sent=C dug=B"
  expect ask(edit state, "WHERE B").starts_with("OK place=return position=1 back=12 ")
}
