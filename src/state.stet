// The saved data, and what each command does to it.
import server/saved_state
import server/store
import ./bank { Bank, Departure }
import ./body { Body, BodyId }
import ./planner
import ./rejection { Rejection }

// A quota on the records, which are kept in memory. A real plant would reach it in about three
// years.
const max_bodies = 1_000_000

data DepartureIndexes { body: store.Index<Text> }

DepartureIndexes is store.Indexes<Int, Departure> {
  fn add_keys(edit self, _car: Int, departure: Departure) { @body.add_unique(departure.body.id) }
}

// The key is the car's number in the assembly sequence, which counts from 1.
type Departures = store.Table<Int, Departure, store.InMemory, DepartureIndexes>

pub type State {
  pub readonly bank: Bank = Bank(),
  pub readonly entered: Int = 0,  // How many bodies have ever entered.
  pub readonly departures: Departures = store.Table(max_rows: max_bodies),
}

pub State is store.Tables

pub const database = saved_state.Database<State>.new()

pub fn State.new() -> State { State {} }

pub State is saved_state.Stored {
  // This runs after every change, and nothing is saved if a rule is broken.
  fn rules(before: State, after: State, edit tx: saved_state.Tx) {
    adds_up = after.entered == after.bank.size() + after.departures.size()
    tx.guard_rule("as many bodies have entered as are in the bank or have left", adds_up)

    is_fixed = after.departures.all_old_rows(before.departures, _ => false)
    tx.guard_rule("a departure's record is never changed or removed", is_fixed)
  }
}

// Returns the body's car number and its record, if it has left.
pub fn State.departure_of(self, id: BodyId) -> (Int, Departure)? {
  @departures.find(it => it.body, id)
}

// Returns the lane that the body went into.
pub fn State.arrive(edit self, take body: Body) -> Size {
  if @bank.has(body.id) or @departure_of(body.id) is not none { fail Rejection.duplicate }

  // The quota applies here and not at a departure, so that a body that's in can always leave.
  if @entered >= @departures.max_rows { fail Rejection.spent }
  lane = planner.lane_for(@bank) else fail Rejection.full
  @bank.admit(body, lane)
  @entered += 1
  lane
}

// Why no body went to assembly in a cycle.
pub type Stall = empty
pub type Outcome = sent(BodyId) | stalled(Stall)

// Runs one cycle in which the assembly line asks for a body.
pub fn State.depart(edit self) -> Outcome {
  @bank.pass_time(1)
  lane = planner.lane_to_send(@bank) else return :stalled(:empty)
  :sent(@send(lane))
}

fn State.send(edit self, lane: Size) -> BodyId {
  departure = @bank.send(lane)
  @departures.insert(@departures.size() + 1, departure)
  departure.body.id
}
