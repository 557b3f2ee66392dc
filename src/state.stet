// The saved data, and what each command does to it.
import server/saved_state
import server/store
import ./bank { Bank }
import ./body { Body }
import ./planner
import ./rejection { Rejection }

pub type State { pub readonly bank: Bank = Bank() }

pub State is store.Tables

pub const database = saved_state.Database<State>.new()

pub fn State.new() -> State { State {} }

pub State is saved_state.Stored {
  fn rules(_before: State, _after: State, edit _tx: saved_state.Tx) {}
}

// Returns the lane that the body went into.
pub fn State.arrive(edit self, take body: Body) -> Size {
  if @bank.has(body.id) { fail Rejection.duplicate }
  lane = planner.lane_for(@bank) else fail Rejection.full
  @bank.admit(body, lane)
  lane
}
