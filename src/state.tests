// Returns whether the store's rules allow this edit, starting with A sent and B and C in the bank,
// C on hold. The commands never break a rule, so these tests do it on purpose.
fn is_allowed(make_edit: fn(edit State) fails Rejection) -> Bool {
  var before = State()
  before.set_limit(Limit { option: "sunroof", most: 1, window: 2 })
  _ = before.arrive(Arrival { id: "A", options: ["sunroof"] })
  _ = before.depart()
  _ = before.arrive(Arrival { id: "B", options: ["sunroof"] })
  _ = before.arrive(Arrival { id: "C", is_held: true })

  is_allowed_from(before, make_edit)
}

fn is_allowed_from(before: State, make_edit: fn(edit State) fails Rejection) -> Bool {
  var after = copy before, tx = saved_state.fake_tx("", Moment.epoch())
  make_edit(edit after)
  saved_state.run_rules(before, after, edit tx)
  tx.broken_rule is none
}

test "a body can't vanish" {
  expect is_allowed(state => { _ = state.arrive(Arrival { id: "D" }) })
  expect not is_allowed(state => { state.bank = Bank() })
}

test "a record can't be changed" {
  expect not is_allowed(state => {
    _ = state.departures.update(1, row => { row.cycle = 9 })
  })
}

test "a body that was on hold can't be sent" {
  expect not is_allowed(state => {
    state.set_hold("B", true)
    state.set_hold("C", false)
    _ = state.depart()
  })
}

test "a limit can't be broken without an order" {
  expect is_allowed(state => { _ = state.force("B", Order { by: "ann", reason: "urgent" }) })
  expect not is_allowed(state => {
    state.remove_limit("sunroof")
    _ = state.depart()
  })
}

test "a standing order can't be dropped" {
  var before = State()
  before.set_layout(Layout { lanes: 1 })
  for id in ["A", "B"] { _ = before.arrive(Arrival { id }) }
  _ = before.force("B", Order { by: "ann", reason: "urgent" })

  expect is_allowed_from(before, state => { _ = state.depart() })
  expect is_allowed_from(before, state => state.set_hold("B", true))
  expect not is_allowed_from(before, state => {
    state.set_hold("B", true)
    state.set_hold("B", false)
  })
}

test "the limits can't change without a record, nor be on record as changed when they haven't" {
  expect is_allowed(state => { state.remove_limit("sunroof") })
  expect not is_allowed(state => { state.bank.remove_limit("sunroof") })
  expect not is_allowed(state => {
    state.bank.set_limit(Limit { option: "sunroof", most: 2, window: 4 })
  })

  expect not is_allowed(state => {
    state.record_change("tow", none, Ratio { most: 1, window: 2 })
  })
}

test "the record of a change can't be altered or removed" {
  expect not is_allowed(state => {
    _ = state.changes.update(1, row => { row.cars = 9 })
  })

  expect not is_allowed(state => { state.changes.remove(1) })
}

const dented: ScrapNote = ScrapNote { by: "ann", reason: "dented" }

// Takes a new body through an empty bank and into the bay.
fn State.put_in_bay(edit self, id: BodyId) {
  _ = @arrive(Arrival { id })
  @pull(id)
  _ = @depart()
  @tick(8)
}

test "a body that wasn't pulled can't enter the bay" {
  expect not is_allowed_from(State(), state => state.put_in_bay("A"))

  var before = State()
  _ = before.arrive(Arrival { id: "A" })
  before.pull("A")
  _ = before.depart()
  expect is_allowed_from(before, state => state.tick(8))
}

test "a body that wasn't in the bay can't be scrapped, and a scrapping's record can't be changed" {
  expect not is_allowed_from(State(), state => {
    state.put_in_bay("A")
    state.scrap("A", dented)
  })

  var before = State()
  before.put_in_bay("A")
  expect is_allowed_from(before, state => state.scrap("A", dented))

  before.scrap("A", dented)
  expect not is_allowed_from(before, state => {
    _ = state.scraps.update(1, row => { row.cycle = 1 })
  })

  expect not is_allowed_from(before, state => {
    state.scraps.remove(1)
    state.entered -= 1
  })
}

// The quota of bodies. Either table has room for the record of every body that can enter.
expect State().departures.max_rows == 1_000_000
expect State().scraps.max_rows == State().departures.max_rows

test "a scrapped body counts toward the quota, which stops no body from leaving the bay" {
  var state = State { departures: store.Table(max_rows: 2), scraps: store.Table(max_rows: 2) }
  for id in ["A", "B"] { state.put_in_bay(id) }
  state.scrap("A", dented)
  expect state.arrive(Arrival { id: "C" }) fails :spent
  expect state.rejoin("B") == 0
}

test "once the quota is used up, the bodies that are in can still leave" {
  var state = State { departures: store.Table(max_rows: 1) }
  _ = state.arrive(Arrival { id: "A" })
  expect state.arrive(Arrival { id: "B" }) fails :spent
  _ = state.depart()
  expect state.departure_of("A") is not none
}

// slow/million_changes.stet runs the built server up to this.
expect State().changes.max_rows == 1_000_000

test "once the quota of changes is used up, the limits stay as they are" {
  var state = State { changes: store.Table(max_rows: 64) }
  for n in 1..=64 {
    state.set_limit(Limit { option: "o{n}", most: 1, window: 2 })
  }

  limits = copy state.bank.limits

  expect state.set_limit(Limit { option: "o1", most: 2, window: 4 }) fails :spent
  expect state.remove_limit("o1") fails :spent

  // These wouldn't add a change.
  state.set_limit(Limit { option: "o1", most: 1, window: 2 })
  expect state.set_limit(Limit { option: "tow", most: 1, window: 2 }) fails :many
  expect state.remove_limit("tow") fails :unlimited

  expect state.bank.limits == limits and state.changes.size() == 64
}

test "the quota of changes stops a new limit, but no body" {
  var state = State { changes: store.Table(max_rows: 0) }
  expect state.set_limit(Limit { option: "tow", most: 1, window: 2 }) fails :spent
  expect state.bank.limits.is_empty()
  _ = state.arrive(Arrival { id: "A" })
  expect state.depart().outcome is :sent(_)
}
