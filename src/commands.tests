import ./session { after, ask, prepare }

test "the bank takes bodies until every place is taken" {
  var state = State()
  for n in 0..120 {
    expect ask(edit state, "ARRIVE B{n}").starts_with("OK lane=")
  }

  expect ask(edit state, "ARRIVE extra") == "ERR full"
  expect ask(edit state, "ARRIVE B7") == "ERR duplicate"
}

test "a body is in a lane until it's sent, and then it can't enter again" {
  var state = State()
  expect ask(edit state, "WHERE A") == "ERR missing"
  expect ask(edit state, "DEPART") == "OK cycle=1 stall=empty"
  expect ask(edit state, "ARRIVE A options=tow") == "OK lane=1"
  expect ask(edit state, "WHERE A")
    == "OK place=lane lane=1 position=1 body=A options=tow due=241 held=no"
  expect ask(edit state, "DEPART") == "OK cycle=2 sent=A"
  expect ask(edit state, "WHERE A") == "OK place=assembly car=1 cycle=2 body=A options=tow due=241"
  expect ask(edit state, "SENT") == "OK 1\ncar=1 cycle=2 body=A options=tow due=241"
  expect ask(edit state, "ARRIVE A") == "ERR duplicate"
}

test "the assembly sequence comes in pages" {
  var state = State()
  for n in 1..=501 { prepare(edit state, ["ARRIVE B{n}", "DEPART"]) }

  expect ask(edit state, "SENT").starts_with("OK 500\ncar=1 ")
  expect ask(edit state, "SENT 500").starts_with("OK 1\ncar=501 cycle=501 body=B501 ")
  expect ask(edit state, "SENT {Int.max_value()}") == "OK 0"
}

test "a body on hold stays until it's released" {
  var state = State()
  expect ask(edit state, "HOLD A") == "ERR missing"
  expect ask(edit state, "ARRIVE A held") == "OK lane=1"
  expect ask(edit state, "ARRIVE B") == "OK lane=2"
  for _ in 0..2 { expect ask(edit state, "HOLD B") == "OK" }
  expect ask(edit state, "DEPART") == "OK cycle=1 stall=held"
  expect ask(edit state, "LANES").contains("lane=1 bodies=A held=A\n")
  expect ask(edit state, "WHERE B").ends_with("held=yes")

  expect ask(edit state, "RELEASE B") == "OK"
  expect ask(edit state, "DEPART") == "OK cycle=2 sent=B"
  expect ask(edit state, "DEPART") == "OK cycle=3 stall=held"
  expect ask(edit state, "HOLD B") == "ERR left"
}

test "only other cars make room for a limited option, and waiting doesn't" {
  var state =
    after(["LIMIT sunroof 1/3", "ARRIVE A options=sunroof", "DEPART", "ARRIVE B options=sunroof"])
  for cycle in 2..=5 {
    expect ask(edit state, "DEPART") == "OK cycle={cycle} stall=spacing"
  }

  for id in ["C", "D"] {
    prepare(edit state, ["ARRIVE {id}"])
    expect ask(edit state, "DEPART").ends_with("sent={id}")
  }

  expect ask(edit state, "DEPART") == "OK cycle=8 sent=B"
}

test "a new limit counts the cars that have already left, across the longest window" {
  var state = after(["ARRIVE A options=tow", "DEPART"])
  for n in 0..98 { prepare(edit state, ["ARRIVE P{n}", "DEPART"]) }

  prepare(edit state, ["ARRIVE B options=tow"])
  expect ask(edit state, "LIMIT tow 1/100") == "OK"
  expect ask(edit state, "DEPART").ends_with("stall=spacing")
  expect ask(edit state, "LIMIT tow 1/99") == "OK"
  expect ask(edit state, "DEPART").ends_with("sent=B")
}

test "limits are listed, replaced and removed" {
  var state = after(["LIMIT sunroof 1/3", "LIMIT tow 1/4", "LIMIT sunroof 2/5", "UNLIMIT tow"])
  expect ask(edit state, "LIMITS") == "OK 1\noption=sunroof limit=2/5"
  expect ask(edit state, "UNLIMIT tow") == "ERR unlimited"

  for n in 2..=64 { expect ask(edit state, "LIMIT o{n} 1/2") == "OK" }
  expect ask(edit state, "LIMIT tow 1/2") == "ERR many"
  expect ask(edit state, "LIMIT sunroof 1/2") == "OK"
}

test "a new bank has no changes on record" {
  var state = State()
  expect ask(edit state, each("CHANGES", "CHANGES 0", "CHANGES {Int.max_value()}")) == "OK 0"
}

test "a limit that was lifted to let a body through is on record" {
  var state = after([
    "LAYOUT 1 4 1 2",
    "LIMIT sunroof 1/3",
    "ARRIVE A options=sunroof",
    "ARRIVE B options=sunroof",
    "DEPART",
    "UNLIMIT sunroof",
    "DEPART",
    "LIMIT sunroof 1/3",
  ])
  expect ask(edit state, "ORDERS") == "OK 0"
  expect ask(edit state, "CHANGES").lines() == [
    "OK 3",
    "change=1 cycle=0 cars=0 option=sunroof from=none to=1/3",
    "change=2 cycle=1 cars=1 option=sunroof from=1/3 to=none",
    "change=3 cycle=2 cars=2 option=sunroof from=none to=1/3",
  ]
}

test "only a command that changes a limit is recorded" {
  var state = after(["LIMIT sunroof 1/3", "TICK 5"])
  expect ask(edit state, "LIMIT sunroof 1/3") == "OK"
  expect ask(edit state, "UNLIMIT tow") == "ERR unlimited"
  expect ask(edit state, "LIMIT sunroof 0/3") == "ERR syntax"
  expect ask(edit state, "LIMIT sunroof 2/6") == "OK"
  expect ask(edit state, "CHANGES 1")
    == "OK 1\nchange=2 cycle=5 cars=0 option=sunroof from=1/3 to=2/6"

  for n in 2..=64 { expect ask(edit state, "LIMIT o{n} 1/2") == "OK" }
  expect ask(edit state, "LIMIT tow 1/2") == "ERR many"
  expect ask(edit state, "CHANGES").starts_with("OK 65\n")
}

test "the changes come in pages, which leave none out" {
  var state = State()
  for _ in 0..251 { prepare(edit state, ["LIMIT tow 1/2", "UNLIMIT tow"]) }

  page = ask(edit state, "CHANGES").lines()
  expect page[0] == "OK 500" and page.size == 501
  for n in 1..=500 { expect page[n].starts_with("change={n} ") }
  expect ask(edit state, "CHANGES 500").lines() == [
    "OK 2",
    "change=501 cycle=0 cars=0 option=tow from=none to=1/2",
    "change=502 cycle=0 cars=0 option=tow from=1/2 to=none",
  ]
}

test "the layout can change only while the bank is empty" {
  var state = after(["ARRIVE A"])
  expect ask(edit state, "LAYOUT 1 2 1 1") == "ERR occupied"
  prepare(edit state, ["DEPART"])
  expect ask(edit state, "LAYOUT 1 2 1 1") == "OK"
  expect ask(edit state, "LANES") == "OK 2\nlane=1 bodies= held=\nlane=return bodies= held="
}

test "a new layout keeps the clock, the limits, the records and the cars on the line" {
  var state = after(["LIMIT tow 1/2", "TICK 40", "ARRIVE A options=tow", "FORCE A ann urgent"])
  expect ask(edit state, "LAYOUT 2 3 4 5") == "OK"
  expect ask(edit state, "STATUS")
    == "OK cycle=41 entered=1 waiting=0 sent=1 held=0 overdue=0 lanes=2 depth=3 return_places=4 return_cycles=5 bay=0 scrapped=0 bay_places=8"
  expect ask(edit state, "LIMITS") == "OK 1\noption=tow limit=1/2"
  expect ask(edit state, "ORDERS")
    == "OK 1\ncar=1 cycle=41 body=A options=tow due=280 broke= by=ann reason=urgent"

  expect ask(edit state, "ARRIVE A") == "ERR duplicate"
  expect ask(edit state, "ARRIVE B options=tow") == "OK lane=1"
  expect ask(edit state, "WHERE B").ends_with("due=53 held=no")
  expect ask(edit state, "DEPART") == "OK cycle=42 stall=spacing"
}

test "the bay has 8 places, unless the latest layout gave a number" {
  var state = State()
  expect ask(edit state, "BAY") == "OK 0"
  expect ask(edit state, "STATUS").ends_with(" bay_places=8")

  places = each(1, 32)
  expect ask(edit state, "LAYOUT 1 1 1 1 {places}") == "OK"
  expect ask(edit state, "STATUS").ends_with(" bay_places={places}")
  expect ask(edit state, "LAYOUT 1 1 1 1") == "OK"
  expect ask(edit state, "STATUS").ends_with(" bay_places=8")
}

test "a body on the return lane keeps its place in the bank, and its hold" {
  var state = after(["LAYOUT 1 2 1 9", "ARRIVE A held", "ARRIVE B"])
  expect ask(edit state, "DEPART") == "OK cycle=1 stall=blocked dug=A"
  expect ask(edit state, "ARRIVE C") == "ERR full"
  expect ask(edit state, "ARRIVE A") == "ERR duplicate"
  expect ask(edit state, "TICK 8") == "OK cycle=9"
  expect ask(edit state, "LANES") == "OK 2\nlane=1 bodies=B held=\nlane=return bodies=A held=A"
  expect ask(edit state, "TICK") == "OK cycle=10"
  expect ask(edit state, "LANES") == "OK 2\nlane=1 bodies=B,A held=A\nlane=return bodies= held="
}

test "a body is overdue once its cycle has passed, wherever it is in the bank" {
  var state =
    after(["LAYOUT 1 3 1 50", "TICK 10", "ARRIVE A due=3 held", "ARRIVE B due=2", "DEPART", "TICK"])
  expect ask(edit state, "OVERDUE") == "OK 0"

  prepare(edit state, ["TICK 2"])
  expect ask(edit state, "OVERDUE").lines() == [
    "OK 2",
    "place=lane lane=1 position=1 body=B options= due=12 held=no",
    "place=return position=1 back=61 body=A options= due=13 held=yes",
  ]

  expect ask(edit state, "DEPART") == "OK cycle=15 sent=B"
  expect ask(edit state, "STATUS")
    == "OK cycle=15 entered=2 waiting=1 sent=1 held=1 overdue=1 lanes=1 depth=3 return_places=1 return_cycles=50 bay=0 scrapped=0 bay_places=8"
}

test "a pulled body enters the bay, which is outside the bank" {
  var state = after(["LAYOUT 1 3 1 2", "ARRIVE A", "ARRIVE B", "ARRIVE C", "PULL B"])
  expect ask(edit state, "WHERE B")
    == "OK place=lane lane=1 position=2 body=B options= due=6 held=yes pulled=yes"
  expect ask(edit state, "DEPART") == "OK cycle=1 sent=A dug=B"
  expect ask(edit state, "WHERE B")
    == "OK place=return position=1 back=3 body=B options= due=6 held=yes pulled=yes"
  expect ask(edit state, "ARRIVE D") == "OK lane=1"
  expect ask(edit state, "ARRIVE E") == "ERR full"
  expect ask(edit state, "SCRAP B ann dented roof") == "ERR place"
  expect ask(edit state, "TICK 2") == "OK cycle=3"
  expect ask(edit state, "BAY") == "OK 1\nplace=bay body=B options= due=6 held=yes"
  expect ask(edit state, "ARRIVE E") == "OK lane=1"
  expect ask(edit state, "REJOIN B") == "ERR full"

  expect ask(edit state, "ARRIVE B") == "ERR duplicate"
  expect ask(edit state, "PULL A") == "ERR left"
  expect ask(edit state, "PULL Z") == "ERR missing"
  expect ask(edit state, "SCRAP A ann dented roof") == "ERR left"
  expect ask(edit state, "SCRAP Z ann dented roof") == "ERR missing"
  expect ask(edit state, "SCRAP B ann dented roof") == "OK"
}

test "a pulled body that finds the bay full goes round" {
  var state = after(["LAYOUT 1 3 2 2 1", "ARRIVE A", "ARRIVE B", "ARRIVE C", "PULL A", "PULL B"])
  expect ask(edit state, "DEPART") == "OK cycle=1 stall=blocked dug=A"
  expect ask(edit state, "DEPART") == "OK cycle=2 stall=blocked dug=B"
  expect ask(edit state, "TICK 2") == "OK cycle=4"
  expect ask(edit state, "WHERE A") == "OK place=bay body=A options= due=6 held=yes"
  expect ask(edit state, "WHERE B")
    == "OK place=lane lane=1 position=2 body=B options= due=6 held=yes pulled=yes"
}

test "a body in the bay can be held or released, but not ordered out or pulled" {
  var state = after(["LAYOUT 1 2 1 1", "ARRIVE A", "ARRIVE B", "PULL A", "DEPART", "DEPART"])
  for (verb, held) in [("RELEASE", "no"), ("HOLD", "yes")] {
    expect ask(edit state, "{verb} A") == "OK"
    expect ask(edit state, "FORCE A ann now") == "ERR place"
    expect ask(edit state, "PULL A") == "ERR place"
    expect ask(edit state, "DEPART").ends_with("stall=empty")
    expect ask(edit state, "LAYOUT 2 2 1 1") == "ERR occupied"
    expect ask(edit state, "WHERE A") == "OK place=bay body=A options= due=4 held={held}"
  }
}

test "overdue bodies in the bay come last in a tie, in the bay's order" {
  var state = after([
    "LAYOUT 1 5 3 2",
    "ARRIVE Z due=2",
    "ARRIVE Y due=1",
    "ARRIVE X due=2",
    "ARRIVE W due=2",
    "ARRIVE V due=2",
  ])
  prepare(edit state, ["PULL Z", "PULL Y", "PULL X", "PULL W"])
  for id in ["Z", "Y", "X", "W"] { expect ask(edit state, "DEPART").ends_with("dug={id}") }
  expect ask(edit state, "TICK") == "OK cycle=5"
  expect ask(edit state, "OVERDUE").lines() == [
    "OK 5",
    "place=bay body=Y options= due=1 held=yes",
    "place=lane lane=1 position=1 body=V options= due=2 held=no",
    "place=return position=1 back=6 body=W options= due=2 held=yes pulled=yes",
    "place=bay body=Z options= due=2 held=yes",
    "place=bay body=X options= due=2 held=yes",
  ]
}

test "a release ends the mark, and a new hold doesn't bring it back" {
  var state = after(["LAYOUT 1 3 1 2", "ARRIVE A", "PULL A", "PULL A"])
  expect ask(edit state, "DEPART") == "OK cycle=1 stall=held dug=A"
  prepare(edit state, ["RELEASE A", "HOLD A"])
  expect ask(edit state, "TICK 2") == "OK cycle=3"
  expect ask(edit state, "BAY") == "OK 0"
  expect ask(edit state, "WHERE A")
    == "OK place=lane lane=1 position=1 body=A options= due=6 held=yes"
}

test "a repaired body rejoins with its options, its due cycle and its hold" {
  var state = after([
    "LAYOUT 1 3 1 2",
    "LIMIT sunroof 1/2",
    "ARRIVE A options=sunroof",
    "ARRIVE B options=sunroof due=2",
    "PULL B",
  ])
  expect ask(edit state, "DEPART") == "OK cycle=1 sent=A dug=B"
  expect ask(edit state, "DEPART") == "OK cycle=2 stall=held"
  expect ask(edit state, "DEPART") == "OK cycle=3 stall=empty"
  expect ask(edit state, "OVERDUE") == "OK 1\nplace=bay body=B options=sunroof due=2 held=yes"
  expect ask(edit state, "STATUS")
    == "OK cycle=3 entered=2 waiting=0 sent=1 held=1 overdue=1 lanes=1 depth=3 return_places=1 return_cycles=2 bay=1 scrapped=0 bay_places=8"
  expect ask(edit state, "LAYOUT 2 2 1 1") == "ERR occupied"
  expect ask(edit state, "FORCE B ann now") == "ERR place"

  expect ask(edit state, "REJOIN B") == "OK lane=1"
  expect ask(edit state, "WHERE B")
    == "OK place=lane lane=1 position=1 body=B options=sunroof due=2 held=yes"
  expect ask(edit state, "DEPART") == "OK cycle=4 stall=held"
  expect ask(edit state, "RELEASE B") == "OK"
  expect ask(edit state, "DEPART") == "OK cycle=5 stall=spacing"
}

test "a body rejoins the lane that a like arrival would get" {
  (verb, lane) = each(("HOLD", 1), ("RELEASE", 3))
  var state = after([
    "LAYOUT 3 2 1 1",
    "ARRIVE A options=tow",
    "PULL A",
    "DEPART",
    "TICK",
    "LIMIT tow 1/2",
    "ARRIVE B options=tow held",
    "ARRIVE C",
    "ARRIVE D options=tow",
  ])
  expect ask(edit state, "{verb} A") == "OK"
  expect ask(edit state, "REJOIN A") == "OK lane={lane}"
}

test "only a body in the bay can rejoin, and not in the place of one on the return lane" {
  var state = after(["LAYOUT 1 2 1 2", "ARRIVE first", "ARRIVE A", "PULL A", "DEPART", "TICK 2"])
  for line in ["ARRIVE B held", "ARRIVE C"] { expect ask(edit state, line) == "OK lane=1" }
  expect ask(edit state, "DEPART") == "OK cycle=4 stall=blocked dug=B"
  expect ask(edit state, "REJOIN A") == "ERR full"
  expect ask(edit state, each("REJOIN B", "REJOIN C")) == "ERR place"
  expect ask(edit state, "REJOIN first") == "ERR left"
  expect ask(edit state, "REJOIN Z") == "ERR missing"
}

test "a scrapped body isn't a car, and its record outlives a new layout" {
  var state = after([
    "LAYOUT 1 3 1 1",
    "LIMIT tow 1/2",
    "ARRIVE A options=tow",
    "ARRIVE B due=1",
    "PULL B",
    "DEPART",
    "TICK",
    "SCRAP B ann dented",
    "LAYOUT 1 2 1 1 3",
  ])
  expect ask(edit state, "SCRAPS")
    == "OK 1\nscrap=1 cycle=2 body=B options= due=1 by=ann reason=dented"
  expect ask(edit state, "STATUS")
    == "OK cycle=2 entered=2 waiting=0 sent=1 held=0 overdue=0 lanes=1 depth=2 return_places=1 return_cycles=1 bay=0 scrapped=1 bay_places=3"
  expect ask(edit state, "SENT 1") == "OK 0"
  expect ask(edit state, "ORDERS") == "OK 0"
  expect ask(edit state, "ARRIVE B") == "ERR duplicate"

  // Nor has it made room for the next tow bar.
  expect ask(edit state, "ARRIVE C options=tow") == "OK lane=1"
  expect ask(edit state, "DEPART") == "OK cycle=3 stall=spacing"
}

test "the records of scrapping come in pages, which leave none out" {
  var state = after(["LAYOUT 1 1 1 1 1"])
  for n in 1..=501 {
    prepare(edit state, ["ARRIVE B{n}", "PULL B{n}", "DEPART", "TICK", "SCRAP B{n} ann dented"])
  }

  page = ask(edit state, "SCRAPS").lines()
  expect page[0] == "OK 500" and page.size == 501
  for n in 1..=500 {
    expect page[n].starts_with("scrap={n} cycle={2 * n} body=B{n} ")
  }

  expect ask(edit state, "SCRAPS 500").starts_with("OK 1\nscrap=501 cycle=1002 body=B501 ")
  expect ask(edit state, "SCRAPS {Int.max_value()}") == "OK 0"
}

test "a slower trip time is for the bodies that are dug after it" {
  var state = after(["LAYOUT 1 4 2 2", "ARRIVE A held", "ARRIVE B held due=1", "ARRIVE C"])
  expect ask(edit state, "DEPART") == "OK cycle=1 stall=blocked dug=A"
  expect ask(edit state, "TRIP 5") == "OK"
  expect ask(edit state, "DEPART") == "OK cycle=2 stall=blocked dug=B"
  expect ask(edit state, "WHERE A")
    == "OK place=return position=1 back=3 body=A options= due=8 held=yes"
  expect ask(edit state, "OVERDUE")
    == "OK 1\nplace=return position=2 back=7 body=B options= due=1 held=yes"
}

test "an order digs with the new trip time" {
  var state = after(["LAYOUT 1 2 1 50", "ARRIVE A", "ARRIVE B", "TRIP 1"])
  expect ask(edit state, "FORCE B ann now") == "OK cycle=1 stall=blocked dug=A"
  expect ask(edit state, "WHERE A")
    == "OK place=return position=1 back=2 body=A options= due=4 held=no"
  expect ask(edit state, "FORCE B ann now") == "OK cycle=2 sent=B"
  expect ask(edit state, "DEPART") == "OK cycle=3 sent=A"
}

test "a trip to the bay keeps its time once it has begun, and the next takes the new time" {
  var state = after(["LAYOUT 1 2 1 9", "ARRIVE A", "PULL A"])
  expect ask(edit state, "DEPART") == "OK cycle=1 stall=held dug=A"
  expect ask(edit state, "TRIP 2") == "OK"
  expect ask(edit state, "TICK 8") == "OK cycle=9"
  expect ask(edit state, "WHERE A")
    == "OK place=return position=1 back=10 body=A options= due=4 held=yes pulled=yes"
  expect ask(edit state, "TICK") == "OK cycle=10"
  expect ask(edit state, "WHERE A") == "OK place=bay body=A options= due=4 held=yes"

  prepare(edit state, ["TRIP 3", "ARRIVE B", "PULL B"])
  expect ask(edit state, "DEPART") == "OK cycle=11 stall=held dug=B"
  expect ask(edit state, "TICK 2") == "OK cycle=13"
  expect ask(edit state, "WHERE B")
    == "OK place=return position=1 back=14 body=B options= due=14 held=yes pulled=yes"
  expect ask(edit state, "TICK") == "OK cycle=14"
  expect ask(edit state, "WHERE B") == "OK place=bay body=B options= due=14 held=yes"
}

test "the trip time may be repeated, isn't a change of limit, and stands until a new layout" {
  var state = after(["LAYOUT 2 3 2 4 5", "TRIP 1000000", "TRIP 1000000"])
  for line in ["TRIP", "TRIP 0", "TRIP 1000001", "TRIP -1", "TRIP x", "TRIP 2 3"] {
    expect ask(edit state, line) == "ERR syntax"
  }

  expect ask(edit state, "STATUS")
    == "OK cycle=0 entered=0 waiting=0 sent=0 held=0 overdue=0 lanes=2 depth=3 return_places=2 return_cycles=1000000 bay=0 scrapped=0 bay_places=5"
  expect ask(edit state, "CHANGES") == "OK 0"
  expect ask(edit state, "LAYOUT 2 3 2 6") == "OK"
  expect ask(edit state, "STATUS")
    == "OK cycle=0 entered=0 waiting=0 sent=0 held=0 overdue=0 lanes=2 depth=3 return_places=2 return_cycles=6 bay=0 scrapped=0 bay_places=8"
}

test "a quicker trip is held up only if it would pass the body ahead" {
  (cycles, back) = each((1, 10), (7, 10), (8, 10), (9, 11))
  request = each("DEPART", "FORCE C ann now")
  var state = after(["LAYOUT 1 3 2 9", "ARRIVE A held", "ARRIVE B held", "ARRIVE C", "DEPART"])
  expect ask(edit state, "TRIP {cycles}") == "OK"
  expect ask(edit state, request) == "OK cycle=2 stall=blocked dug=B"
  expect ask(edit state, "WHERE B").starts_with("OK place=return position=2 back={back} ")

  expect ask(edit state, "TICK {back - 3}") == "OK cycle={back - 1}"
  expect ask(edit state, "WHERE B").contains(" back={back} ")
  expect ask(edit state, "TICK") == "OK cycle={back}"
  expect ask(edit state, "LANES") == "OK 2\nlane=1 bodies=C,A,B held=A,B\nlane=return bodies= held="
}

test "of trips that end together, the one in front gets the bay's last place" {
  var state = after(["LAYOUT 1 3 2 9 1", "ARRIVE A", "ARRIVE B", "ARRIVE C", "PULL A", "PULL B"])
  expect ask(edit state, "DEPART") == "OK cycle=1 stall=blocked dug=A"
  expect ask(edit state, "TRIP 1") == "OK"
  expect ask(edit state, "DEPART") == "OK cycle=2 stall=blocked dug=B"
  expect ask(edit state, "TICK 8") == "OK cycle=10"
  expect ask(edit state, "BAY") == "OK 1\nplace=bay body=A options= due=6 held=yes"
  expect ask(edit state, "LANES") == "OK 2\nlane=1 bodies=C,B held=B\nlane=return bodies= held="

  // The slow trip is over, so the next takes the new time.
  expect ask(edit state, "ARRIVE D") == "OK lane=1"
  expect ask(edit state, "DEPART") == "OK cycle=11 sent=C dug=B"
  expect ask(edit state, "WHERE B").starts_with("OK place=return position=1 back=12 ")
}
