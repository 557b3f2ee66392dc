// The checks that run after every change. Nothing is saved if one fails.
part of state

pub State is saved_state.Stored {
  fn rules(before: State, after: State, edit tx: saved_state.Tx) {
    tx.guard_rule(
      "as many bodies have entered as are in the bank or the bay, or are gone",
      accounts_for_every_body(after),
    )
    tx.guard_rule(
      "a departure's record is never changed or removed",
      keeps_departures(before, after),
    )
    tx.guard_rule("a body on hold never goes to assembly", sends_no_held_body(before, after))
    tx.guard_rule(
      "a limit is broken only by a car whose record has an order",
      breaks_limits_only_on_order(before, after),
    )
    tx.guard_rule(
      "a standing order ends only when its body is sent or put on hold",
      keeps_standing_order(before, after),
    )
    tx.guard_rule(
      "the record of a change of limit is never altered or removed",
      keeps_changes(before, after),
    )
    tx.guard_rule(
      "a change is recorded just if the limits change",
      records_change_of_limits(before, after),
    )
    tx.guard_rule("only a pulled body enters the bay", admits_only_pulled_to_bay(before, after))
    tx.guard_rule("a body is scrapped only from the bay", scraps_only_from_bay(before, after))
    tx.guard_rule(
      "the record of a scrapping is never altered or removed",
      keeps_scraps(before, after),
    )

    if not tx.skips_proof {
      proved require if before.is_consistent() { after.is_consistent() }
    }
  }
}

fn accounts_for_every_body(state: State) -> Bool {
  gone = state.departures.size() + state.scraps.size()
  state.entered == state.bank.size() + state.bank.bay.size + gone
}

fn keeps_departures(before: State, after: State) -> Bool {
  after.departures.all_old_rows(before.departures, _ => false)
}

fn sends_no_held_body(before: State, after: State) -> Bool {
  after.departures.all_new_values(
    before.departures,
    departure => departure.body.id,
    id => not before.bank.holds.has(id),
  )
}

fn breaks_limits_only_on_order(before: State, after: State) -> Bool {
  after.departures.all_changes(before.departures, (car, _, row) => {
    row?.order is not none or before.bank.limits.all(limit => after.keeps_limit_at(car, limit))
  })
}

// This counts from the records, so it doesn't depend on the Bank's own list of recent cars.
fn State.keeps_limit_at(self, car: Int, limit: Limit) -> Bool {
  if @departures.get(car)?.body.options.has(limit.option) != true { return true }
  window = @departures.all().after(car - limit.window).through(car).values()
  window.count(departure => departure.body.options.has(limit.option)) <= limit.most
}

fn keeps_standing_order(before: State, after: State) -> Bool {
  standing = before.bank.standing else return true
  after.bank.is_ordered(standing.id)
    or after.bank.holds.has(standing.id)
    or after.departure_of(standing.id) is not none
}

fn keeps_changes(before: State, after: State) -> Bool {
  after.changes.all_old_rows(before.changes, _ => false)
}

fn records_change_of_limits(before: State, after: State) -> Bool {
  has_new_record = after.changes.size() > before.changes.size()
  has_new_limits = after.bank.limits != before.bank.limits
  has_new_record == has_new_limits
}

fn admits_only_pulled_to_bay(before: State, after: State) -> Bool {
  after.bank.bay.all(body => before.bank.bay.has(body) or before.bank.is_pulled(body.id))
}

fn scraps_only_from_bay(before: State, after: State) -> Bool {
  after.scraps.all_new_values(before.scraps, scrap => scrap.body, body => before.bank.bay.has(body))
}

fn keeps_scraps(before: State, after: State) -> Bool {
  after.scraps.all_old_rows(before.scraps, _ => false)
}
