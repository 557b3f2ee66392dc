// The terms that claims use of a State, and of a change to one. They're never run. Each is written
// apart from the code that it judges, so that one slip can't change both.
part of state

// How many places in the bank or the bay, and records of departure or scrapping, have a body with
// this id.
spec fn State.whereabouts(self, id: Text) -> Int {
  @bank.copies(id)
    + @departures.sum(departure => Int(departure.body.id == id))
    + @scraps.sum(scrap => Int(scrap.body.id == id))
}

// How many of them have a body that's the same as this one in every way.
pub spec fn State.instances(self, body: Body) -> Int {
  @bank.instances(body)
    + @departures.sum(departure => Int(departure.body == body))
    + @scraps.sum(scrap => Int(scrap.body == body))
}

// No body with this id is in the bank, in the bay or on record.
pub spec fn State.is_unused(self, id: Text) -> Bool {
  @bank.copies(id) == 0
    and (every car: Int { @departures.row(car)?.body.id != id })
    and every number: Int { @scraps.row(number)?.body.id != id }
}

// No body has been lost, doubled or altered, and none has appeared.
spec fn has_same_bodies(before: State, after: State) -> Bool {
  (every id: Text { after.whereabouts(id) == before.whereabouts(id) })
    and every body: Body { after.instances(body) == before.instances(body) }
}

pub spec fn Arrival.announces(self, body: Body, bank: Bank) -> Bool {
  due_in: Int = @due_in else (2 * bank.layout.lanes * bank.layout.depth)
  body.id == @id and body.options == @options and body.due == bank.cycle + due_in
}

// The records have gained the departure that the report gives, if it gives one, and nothing else.
spec fn is_recorded(report: Report, before: Departures, after: Departures) -> Bool {
  match report.outcome {
    :sent(departure) => {
      car = before.size() + 1
      before.row(car) is none and after.row(car) == departure and after.differs_only_at(before, car)
    }
    :stalled(_) => identical(after, before)
  }
}

// Nothing differs but the trip time.
pub spec fn State.is_retimed_from(self, before: State) -> Bool {
  identical(self, State { ..before, bank: @bank }) and @bank.is_retimed_from(before.bank)
}
