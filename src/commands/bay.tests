// The repair bay. digging.tests has the digging for a pulled body.
import ../session { after, ask, prepare }
import ../state { State }

// ## Entering the bay

test "the bay has 8 places, unless the latest layout gave a number" {
  var state = State()
  expect ask(edit state, "BAY") == "OK 0"
  expect ask(edit state, "STATUS").ends_with(" bay_places=8")

  places = each(1, 32)
  expect ask(edit state, "LAYOUT 1 1 1 1 {places}") == "OK"
  expect ask(edit state, "STATUS").ends_with(" bay_places={places}")
  expect ask(edit state, "LAYOUT 1 1 1 1") == "OK"
  expect ask(edit state, "STATUS").ends_with(" bay_places=8")
}

test "a pulled body enters the bay, which is outside the bank" {
  var state = after(["LAYOUT 1 3 1 2", "ARRIVE A", "ARRIVE B", "ARRIVE C", "PULL B"])
  expect ask(edit state, "WHERE B")
    == "OK place=lane lane=1 position=2 body=B options= due=6 held=yes pulled=yes"
  expect ask(edit state, "DEPART") == "OK cycle=1 sent=A dug=B"
  expect ask(edit state, "WHERE B")
    == "OK place=return position=1 back=3 body=B options= due=6 held=yes pulled=yes"
  expect ask(edit state, "ARRIVE D") == "OK lane=1"
  expect ask(edit state, "ARRIVE E") == "ERR full"
  expect ask(edit state, "SCRAP B ann dented roof") == "ERR place"
  expect ask(edit state, "TICK 2") == "OK cycle=3"
  expect ask(edit state, "BAY") == "OK 1\nplace=bay body=B options= due=6 held=yes"
  expect ask(edit state, "ARRIVE E") == "OK lane=1"
  expect ask(edit state, "REJOIN B") == "ERR full"

  expect ask(edit state, "ARRIVE B") == "ERR duplicate"
  expect ask(edit state, "PULL A") == "ERR left"
  expect ask(edit state, "PULL Z") == "ERR missing"
  expect ask(edit state, "SCRAP A ann dented roof") == "ERR left"
  expect ask(edit state, "SCRAP Z ann dented roof") == "ERR missing"
  expect ask(edit state, "SCRAP B ann dented roof") == "OK"
}

test "a pulled body that finds the bay full goes round" {
  var state = after(["LAYOUT 1 3 2 2 1", "ARRIVE A", "ARRIVE B", "ARRIVE C", "PULL A", "PULL B"])
  expect ask(edit state, "DEPART") == "OK cycle=1 stall=blocked dug=A"
  expect ask(edit state, "DEPART") == "OK cycle=2 stall=blocked dug=B"
  expect ask(edit state, "TICK 2") == "OK cycle=4"
  expect ask(edit state, "WHERE A") == "OK place=bay body=A options= due=6 held=yes"
  expect ask(edit state, "WHERE B")
    == "OK place=lane lane=1 position=2 body=B options= due=6 held=yes pulled=yes"
}

test "a release ends the mark, and a new hold doesn't bring it back" {
  var state = after(["LAYOUT 1 3 1 2", "ARRIVE A", "PULL A", "PULL A"])
  expect ask(edit state, "DEPART") == "OK cycle=1 stall=held dug=A"
  prepare(edit state, ["RELEASE A", "HOLD A"])
  expect ask(edit state, "TICK 2") == "OK cycle=3"
  expect ask(edit state, "BAY") == "OK 0"
  expect ask(edit state, "WHERE A")
    == "OK place=lane lane=1 position=1 body=A options= due=6 held=yes"
}

// ## In the bay

test "a body in the bay can be held or released, but not ordered out or pulled" {
  var state = after(["LAYOUT 1 2 1 1", "ARRIVE A", "ARRIVE B", "PULL A", "DEPART", "DEPART"])
  for (verb, held) in [("RELEASE", "no"), ("HOLD", "yes")] {
    expect ask(edit state, "{verb} A") == "OK"
    expect ask(edit state, "FORCE A ann now") == "ERR place"
    expect ask(edit state, "PULL A") == "ERR place"
    expect ask(edit state, "DEPART").ends_with("stall=empty")
    expect ask(edit state, "LAYOUT 2 2 1 1") == "ERR occupied"
    expect ask(edit state, "WHERE A") == "OK place=bay body=A options= due=4 held={held}"
  }
}

test "overdue bodies in the bay come last in a tie, in the bay's order" {
  var state = after([
    "LAYOUT 1 5 3 2",
    "ARRIVE Z due=2",
    "ARRIVE Y due=1",
    "ARRIVE X due=2",
    "ARRIVE W due=2",
    "ARRIVE V due=2",
  ])
  prepare(edit state, ["PULL Z", "PULL Y", "PULL X", "PULL W"])
  for id in ["Z", "Y", "X", "W"] { expect ask(edit state, "DEPART").ends_with("dug={id}") }
  expect ask(edit state, "TICK") == "OK cycle=5"
  expect ask(edit state, "OVERDUE").lines() == [
    "OK 5",
    "place=bay body=Y options= due=1 held=yes",
    "place=lane lane=1 position=1 body=V options= due=2 held=no",
    "place=return position=1 back=6 body=W options= due=2 held=yes pulled=yes",
    "place=bay body=Z options= due=2 held=yes",
    "place=bay body=X options= due=2 held=yes",
  ]
}

// ## Rejoining

test "a repaired body rejoins with its options, its due cycle and its hold" {
  var state = after([
    "LAYOUT 1 3 1 2",
    "LIMIT sunroof 1/2",
    "ARRIVE A options=sunroof",
    "ARRIVE B options=sunroof due=2",
    "PULL B",
  ])
  expect ask(edit state, "DEPART") == "OK cycle=1 sent=A dug=B"
  expect ask(edit state, "DEPART") == "OK cycle=2 stall=held"
  expect ask(edit state, "DEPART") == "OK cycle=3 stall=empty"
  expect ask(edit state, "OVERDUE") == "OK 1\nplace=bay body=B options=sunroof due=2 held=yes"
  expect ask(edit state, "STATUS")
    == "OK cycle=3 entered=2 waiting=0 sent=1 held=1 overdue=1 lanes=1 depth=3 return_places=1 return_cycles=2 bay=1 scrapped=0 bay_places=8"
  expect ask(edit state, "LAYOUT 2 2 1 1") == "ERR occupied"
  expect ask(edit state, "FORCE B ann now") == "ERR place"

  expect ask(edit state, "REJOIN B") == "OK lane=1"
  expect ask(edit state, "WHERE B")
    == "OK place=lane lane=1 position=1 body=B options=sunroof due=2 held=yes"
  expect ask(edit state, "DEPART") == "OK cycle=4 stall=held"
  expect ask(edit state, "RELEASE B") == "OK"
  expect ask(edit state, "DEPART") == "OK cycle=5 stall=spacing"
}

test "a body rejoins the lane that a like arrival would get" {
  (verb, lane) = each(("HOLD", 1), ("RELEASE", 3))
  var state = after([
    "LAYOUT 3 2 1 1",
    "ARRIVE A options=tow",
    "PULL A",
    "DEPART",
    "TICK",
    "LIMIT tow 1/2",
    "ARRIVE B options=tow held",
    "ARRIVE C",
    "ARRIVE D options=tow",
  ])
  expect ask(edit state, "{verb} A") == "OK"
  expect ask(edit state, "REJOIN A") == "OK lane={lane}"
}

test "only a body in the bay can rejoin, and not in the place of one on the return lane" {
  var state = after(["LAYOUT 1 2 1 2", "ARRIVE first", "ARRIVE A", "PULL A", "DEPART", "TICK 2"])
  for line in ["ARRIVE B held", "ARRIVE C"] { expect ask(edit state, line) == "OK lane=1" }
  expect ask(edit state, "DEPART") == "OK cycle=4 stall=blocked dug=B"
  expect ask(edit state, "REJOIN A") == "ERR full"
  expect ask(edit state, each("REJOIN B", "REJOIN C")) == "ERR place"
  expect ask(edit state, "REJOIN first") == "ERR left"
  expect ask(edit state, "REJOIN Z") == "ERR missing"
}

// ## Scrapping

test "a scrapped body isn't a car, and its record outlives a new layout" {
  var state = after([
    "LAYOUT 1 3 1 1",
    "LIMIT tow 1/2",
    "ARRIVE A options=tow",
    "ARRIVE B due=1",
    "PULL B",
    "DEPART",
    "TICK",
    "SCRAP B ann dented",
    "LAYOUT 1 2 1 1 3",
  ])
  expect ask(edit state, "SCRAPS")
    == "OK 1\nscrap=1 cycle=2 body=B options= due=1 by=ann reason=dented"
  expect ask(edit state, "STATUS")
    == "OK cycle=2 entered=2 waiting=0 sent=1 held=0 overdue=0 lanes=1 depth=2 return_places=1 return_cycles=1 bay=0 scrapped=1 bay_places=3"
  expect ask(edit state, "SENT 1") == "OK 0"
  expect ask(edit state, "ORDERS") == "OK 0"
  expect ask(edit state, "ARRIVE B") == "ERR duplicate"

  // Nor has it made room for the next tow bar.
  expect ask(edit state, "ARRIVE C options=tow") == "OK lane=1"
  expect ask(edit state, "DEPART") == "OK cycle=3 stall=spacing"
}

test "the records of scrapping come in pages, which leave none out" {
  var state = after(["LAYOUT 1 1 1 1 1"])
  for n in 1..=501 {
    prepare(edit state, ["ARRIVE B{n}", "PULL B{n}", "DEPART", "TICK", "SCRAP B{n} ann dented"])
  }

  page = ask(edit state, "SCRAPS").lines()
  expect page[0] == "OK 500" and page.size == 501
  for n in 1..=500 {
    expect page[n].starts_with("scrap={n} cycle={2 * n} body=B{n} ")
  }

  expect ask(edit state, "SCRAPS 500").starts_with("OK 1\nscrap=501 cycle=1002 body=B501 ")
  expect ask(edit state, "SCRAPS {Int.max_value()}") == "OK 0"
}
