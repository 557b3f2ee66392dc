// What's true of every State that the server saves, for proofs. State.rules shows that each change
// keeps it true.
part of state

// The records in the order that SENT lists them.
pub spec fn State.records(self) -> [Departure] { @departures.entries().map(entry => entry.1) }

pub spec fn cars(records: [Departure]) -> [Body] { records.map(record => record.body) }

pub spec fn State.is_consistent(self) -> Bool {
  @counts_add_up()
    and @has_no_doubles()
    and @scrapped_stay_out()
    and @has_no_gaps()
    and @remembers_the_line()
    and @bank.has_one_limit_each()
    and @trips_can_end_on_time()
    and @order_can_be_carried_out()
}

// The bank has a place for each of its bodies, even those on the return lane.
spec fn State.counts_add_up(self) -> Bool {
  @entered == @bank.size() + @bank.bay.size + @departures.size() + @scraps.size()
    and @bank.size() <= @bank.layout.capacity()
}

// No id is in two places, in two records, or both present and on record.
spec fn State.has_no_doubles(self) -> Bool {
  none_is_still_present = every car: Int {
    if @departures.row(car) is some(record) { @bank.copies(record.body.id) == 0 }
  }

  has_left_once = every car: Int {
    every other: Int {
      if other != car and @departures.row(car) is some(a) and @departures.row(other) is some(b) {
        a.body.id != b.body.id
      }
    }
  }

  @bank.has_no_doubles() and none_is_still_present and has_left_once
}

// A scrapped body's id isn't present, on a car, or in another record of scrapping.
spec fn State.scrapped_stay_out(self) -> Bool {
  every number: Int {
    if @scraps.row(number) is some(scrap) {
      @bank.copies(scrap.body.id) == 0
        and (every car: Int { @departures.row(car)?.body.id != scrap.body.id })
        and every other: Int {
          other == number or @scraps.row(other)?.body.id != scrap.body.id
        }
    }
  }
}

// The cars are numbered 1, 2, 3 and so on, and so are the records of scrapping.
spec fn State.has_no_gaps(self) -> Bool {
  (every car: Int {
    (@departures.row(car) is not none) == (1 <= car <= @departures.size())
  })
    and every number: Int {
      (@scraps.row(number) is not none) == (1 <= number <= @scraps.size())
    }
}

// The cars that the Bank judges by are the last ones in the records.
spec fn State.remembers_the_line(self) -> Bool {
  @bank.recent == spacing.remembered(cars(@records()))
}

// No body is on the return lane past its time, or behind one whose trip ends later.
spec fn State.trips_can_end_on_time(self) -> Bool {
  @bank.has_trips_in_order() and every trip in @bank.return_lane { trip.ends_at > @bank.cycle }
}

// The body whose order stands is in the bank.
spec fn State.order_can_be_carried_out(self) -> Bool {
  standing = @bank.standing else return true
  @bank.copies(standing.id) > 0 and not @bank.bay.any(body => body.id == standing.id)
}

// The records have gained at most one. It lists just the limits that its body broke, counting all
// the cars on record before it, and has an order if there are any.
pub spec fn State.is_spaced_step_from(self, before: State) -> Bool {
  if @records() == before.records() { return true }
  record = @records().last() else return false
  line = cars(before.records())
  @records() == before.records() + [record]
    and record.broken
      == before.bank.limits.filter(limit => spacing.breaks(limit, record.body, line))
    and (record.broken.size == 0 or record.order is not none)
}

// Leaving out the first `since` cars and those sent on an order, no stretch of `window` cars has
// too many with the option. An order lets off only its own car, so this goes on holding after one.
spec fn is_kept(limit: Limit, records: [Departure], since: Size) -> Bool {
  every end in since..=records.size { unordered_load(limit, records, since, end) <= limit.most }
}

spec fn unordered_load(limit: Limit, records: [Departure], since: Size, end: Int) -> Int {
  if not since <= end <= records.size { return 0 }
  records[max(end - limit.window, since)..end].count(
    record => record.order is none and record.body.options.has(limit.option)
  )
}

pub proof fn new_limit_is_kept(limit: Limit, state: State, since: Size) {
  require since == state.records().size
  claim is_kept(limit, state.records(), since)
}

pub proof fn limit_stays_kept(limit: Limit, before: State, after: State, since: Size) {
  require before.bank.limits.has(limit), after.is_spaced_step_from(before)
  claim if is_kept(limit, before.records(), since) { is_kept(limit, after.records(), since) }

  records = before.records()
  if is_kept(limit, records, since) and after.records().get(records.size) is some(record) {
    newest_stretch_is_kept(limit, records, record, since)
  }
}

proof fn newest_stretch_is_kept(
  limit: Limit,
  records: [Departure],
  record: Departure,
  since: Size,
) {
  require is_kept(limit, records, since)
  require record.order is not none or not spacing.breaks(limit, record.body, cars(records))
  claim unordered_load(limit, records + [record], since, records.size + 1) <= limit.most

  longer = records + [record]
  if record.order is none and record.body.options.has(limit.option) {
    unordered_load_is_less(limit, longer, since)
  }
}

proof fn unordered_load_is_less(limit: Limit, records: [Departure], since: Size) {
  claim unordered_load(limit, records, since, records.size)
    <= spacing.load(limit, cars(records), records.size)

  if since <= records.size {
    start = max(records.size - limit.window, 0)
    from = max(start, since)
    prove unordered_load(limit, records, since, records.size)
      <= records[from..].count(record => record.body.options.has(limit.option))
    prove records[start..] == records[start..from] + records[from..]
  }
}

pub proof fn new_state_is_consistent() { claim State {}.is_consistent() }
