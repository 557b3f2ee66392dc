import ./session { ask }

test "the bank takes bodies until every place is taken" {
  var state = State()
  for n in 0..48 {
    expect ask(edit state, "ARRIVE B{n}").starts_with("OK lane=")
  }

  expect ask(edit state, "ARRIVE extra") == "ERR full"
  expect ask(edit state, "ARRIVE B7") == "ERR duplicate"
}
