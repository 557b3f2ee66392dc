// What's true of every State that the server saves, for proofs. State.rules shows that each change
// keeps it true.
part of state

// The records in the order that SENT lists them.
pub spec fn State.records(self) -> [Departure] { @departures.entries().map(entry => entry.1) }

pub spec fn cars(records: [Departure]) -> [Body] { records.map(record => record.body) }

pub spec fn State.is_consistent(self) -> Bool {
  @has_no_gaps() and @remembers_the_line() and @bank.has_one_limit_each()
}

// The cars are numbered 1, 2, 3 and so on.
spec fn State.has_no_gaps(self) -> Bool {
  every car: Int {
    (@departures.row(car) is not none) == (1 <= car <= @departures.size())
  }
}

// The cars that the Bank judges by are the last ones in the records.
spec fn State.remembers_the_line(self) -> Bool {
  @bank.recent == spacing.remembered(cars(@records()))
}

pub proof fn new_state_is_consistent() { claim State {}.is_consistent() }
