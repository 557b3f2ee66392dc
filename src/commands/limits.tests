// Spacing limits, and the record of their changes.
import ../session { after, ask, prepare }
import ../state { State }

// ## Limits

test "only other cars make room for a limited option, and waiting doesn't" {
  var state =
    after(["LIMIT sunroof 1/3", "ARRIVE A options=sunroof", "DEPART", "ARRIVE B options=sunroof"])
  for cycle in 2..=5 {
    expect ask(edit state, "DEPART") == "OK cycle={cycle} stall=spacing"
  }

  for id in ["C", "D"] {
    prepare(edit state, ["ARRIVE {id}"])
    expect ask(edit state, "DEPART").ends_with("sent={id}")
  }

  expect ask(edit state, "DEPART") == "OK cycle=8 sent=B"
}

test "a new limit counts the cars that have already left, across the longest window" {
  var state = after(["ARRIVE A options=tow", "DEPART"])
  for n in 0..98 { prepare(edit state, ["ARRIVE P{n}", "DEPART"]) }

  prepare(edit state, ["ARRIVE B options=tow"])
  expect ask(edit state, "LIMIT tow 1/100") == "OK"
  expect ask(edit state, "DEPART").ends_with("stall=spacing")
  expect ask(edit state, "LIMIT tow 1/99") == "OK"
  expect ask(edit state, "DEPART").ends_with("sent=B")
}

test "limits are listed, replaced and removed" {
  var state = after(["LIMIT sunroof 1/3", "LIMIT tow 1/4", "LIMIT sunroof 2/5", "UNLIMIT tow"])
  expect ask(edit state, "LIMITS") == "OK 1\noption=sunroof limit=2/5"
  expect ask(edit state, "UNLIMIT tow") == "ERR unlimited"

  for n in 2..=64 { expect ask(edit state, "LIMIT o{n} 1/2") == "OK" }
  expect ask(edit state, "LIMIT tow 1/2") == "ERR many"
  expect ask(edit state, "LIMIT sunroof 1/2") == "OK"
}

test "a limit keeps its place until it's lifted, and a reason's spaces shrink to one" {
  var state = after([
    "LIMIT a 1/2",
    "LIMIT b 1/2",
    "LIMIT c 1/2",
    "UNLIMIT a",
    "LIMIT a 1/2",
    "LIMIT b 1/3",
    "ARRIVE A options=a,b,c",
    "DEPART",
    "ARRIVE B options=c,a,b",
  ])
  expect ask(edit state, "LIMITS").lines()
    == ["OK 3", "option=b limit=1/3", "option=c limit=1/2", "option=a limit=1/2"]
  expect ask(edit state, "FORCE B ann the   dealer  said by=bob")
    == "OK cycle=2 sent=B broke=b:1/3,c:1/2,a:1/2"
  expect ask(edit state, "ORDERS")
    == "OK 1\ncar=2 cycle=2 body=B options=a,b,c due=241 broke=b:1/3,c:1/2,a:1/2 by=ann reason=the dealer said by=bob"
}

// ## The record of changes

test "a new bank has no changes on record" {
  var state = State()
  expect ask(edit state, each("CHANGES", "CHANGES 0", "CHANGES {Int.max_value()}")) == "OK 0"
}

test "a limit that was lifted to let a body through is on record" {
  var state = after([
    "LAYOUT 1 4 1 2",
    "LIMIT sunroof 1/3",
    "ARRIVE A options=sunroof",
    "ARRIVE B options=sunroof",
    "DEPART",
    "UNLIMIT sunroof",
    "DEPART",
    "LIMIT sunroof 1/3",
  ])
  expect ask(edit state, "ORDERS") == "OK 0"
  expect ask(edit state, "CHANGES").lines() == [
    "OK 3",
    "change=1 cycle=0 cars=0 option=sunroof from=none to=1/3",
    "change=2 cycle=1 cars=1 option=sunroof from=1/3 to=none",
    "change=3 cycle=2 cars=2 option=sunroof from=none to=1/3",
  ]
}

test "only a command that changes a limit is recorded" {
  var state = after(["LIMIT sunroof 1/3", "TICK 5"])
  expect ask(edit state, "LIMIT sunroof 1/3") == "OK"
  expect ask(edit state, "UNLIMIT tow") == "ERR unlimited"
  expect ask(edit state, "LIMIT sunroof 0/3") == "ERR syntax"
  expect ask(edit state, "LIMIT sunroof 2/6") == "OK"
  expect ask(edit state, "CHANGES 1")
    == "OK 1\nchange=2 cycle=5 cars=0 option=sunroof from=1/3 to=2/6"

  for n in 2..=64 { expect ask(edit state, "LIMIT o{n} 1/2") == "OK" }
  expect ask(edit state, "LIMIT tow 1/2") == "ERR many"
  expect ask(edit state, "CHANGES").starts_with("OK 65\n")
}

test "the changes come in pages, which leave none out" {
  var state = State()
  for _ in 0..251 { prepare(edit state, ["LIMIT tow 1/2", "UNLIMIT tow"]) }

  page = ask(edit state, "CHANGES").lines()
  expect page[0] == "OK 500" and page.size == 501
  for n in 1..=500 { expect page[n].starts_with("change={n} ") }
  expect ask(edit state, "CHANGES 500").lines() == [
    "OK 2",
    "change=501 cycle=0 cars=0 option=tow from=none to=1/2",
    "change=502 cycle=0 cars=0 option=tow from=1/2 to=none",
  ]
}
