// The saved data, and how to look things up in it. The parts have what the commands do to it
// (cycles and edits), what's checked on each save (checks), and what only proofs use (terms and
// consistency).
part state/checks, state/consistency, state/cycles, state/edits, state/terms

import server/saved_state
import server/store
import ./bank {
  Bank, Cycles, Departure, Layout, Order, Scrap, ScrapNote, has_dug_if_possible,
  has_ended_trips_on_time, has_left_bay, has_not_dug_ordered_body, has_only_filled_bay,
  has_only_joined, has_only_taken_back, has_timed_new_trip, is_neglecting_bay,
  is_neglecting_bay_behind_hold, is_neglecting_stuck_body, may_send_for_order,
}
import ./body { Body, BodyId, OptionList, OptionName }
import ./planner { Stall }
import ./rejection { Rejection }
import ./spacing { Limit, Ratio }

// Quotas on the records, which are kept in memory. A real plant would reach the first in about
// three years.
const max_bodies = 1_000_000
const max_changes = 1_000_000

data DepartureIndexes { body: store.Index<Text>, ordered_car: store.Index<Int> }

DepartureIndexes is store.Indexes<Int, Departure> {
  fn add_keys(edit self, car: Int, departure: Departure) {
    @body.add_unique(departure.body.id)
    if departure.order is not none { @ordered_car.add(car) }
  }
}

// The key is the car's number in the assembly sequence, which counts from 1.
type Departures = store.Table<Int, Departure, store.InMemory, DepartureIndexes>

// The record of a change to an option's limit. `from` or `to` is none if it had no limit.
pub data LimitChange {
  cycle: Int,
  cars: Int,  // How many cars had been sent by then.
  option: OptionName,
  from: Ratio?,
  to: Ratio?,
}

// The key is the change's number, which counts from 1.
type LimitChanges = store.Table<Int, LimitChange>

data ScrapIndexes { body: store.Index<Text> }

ScrapIndexes is store.Indexes<Int, Scrap> {
  fn add_keys(edit self, _number: Int, scrap: Scrap) { @body.add_unique(scrap.body.id) }
}

// The key is the record's number, which counts from 1.
type Scraps = store.Table<Int, Scrap, store.InMemory, ScrapIndexes>

pub type State {
  pub readonly bank: Bank = Bank(),
  pub readonly entered: Int = 0,  // How many bodies have ever entered.
  pub readonly departures: Departures = store.Table(max_rows: max_bodies),
  pub readonly changes: LimitChanges = store.Table(max_rows: max_changes),
  pub readonly scraps: Scraps = store.Table(max_rows: max_bodies),
}

pub State is store.Tables

pub const database = saved_state.Database<State>.new()

pub fn State.new() -> State { State {} }

// Returns the departures that were made on an order, with their car numbers.
pub fn State.orders_after(self, car: Int, most: Size) -> List<(Int, Departure)> {
  @departures.all_by(it => it.ordered_car).after(car).limit(most).to_list()
}

// Returns the body's car number and its record, if it has left.
pub fn State.departure_of(self, id: BodyId) -> (Int, Departure)? {
  @departures.find(it => it.body, id)
}

// Returns the number of the body's record and that record, if it has been scrapped.
pub fn State.scrap_of(self, id: BodyId) -> (Int, Scrap)? { @scraps.find(it => it.body, id) }

fn State.refuse_if_gone(self, id: BodyId) {
  if @departure_of(id) is not none { fail Rejection.left }
  if @scrap_of(id) is not none { fail Rejection.scrapped }
}
