// The saved data, and what each command does to it.
import server/saved_state
import server/store
import ./bank { Bank, Cycles, Departure }
import ./body { Body, BodyId }
import ./planner { Stall }
import ./rejection { Rejection }

// A quota on the records, which are kept in memory. A real plant would reach it in about three
// years.
const max_bodies = 1_000_000

data DepartureIndexes { body: store.Index<Text> }

DepartureIndexes is store.Indexes<Int, Departure> {
  fn add_keys(edit self, _car: Int, departure: Departure) { @body.add_unique(departure.body.id) }
}

// The key is the car's number in the assembly sequence, which counts from 1.
type Departures = store.Table<Int, Departure, store.InMemory, DepartureIndexes>

pub type State {
  pub bank: Bank = Bank(),
  pub readonly entered: Int = 0,  // How many bodies have ever entered.
  pub readonly departures: Departures = store.Table(max_rows: max_bodies),
}

pub State is store.Tables

pub const database = saved_state.Database<State>.new()

pub fn State.new() -> State { State {} }

pub State is saved_state.Stored {
  // This runs after every change, and nothing is saved if a rule is broken.
  fn rules(before: State, after: State, edit tx: saved_state.Tx) {
    adds_up = after.entered == after.bank.size() + after.departures.size()
    tx.guard_rule("as many bodies have entered as are in the bank or have left", adds_up)

    is_fixed = after.departures.all_old_rows(before.departures, _ => false)
    tx.guard_rule("a departure's record is never changed or removed", is_fixed)

    none_was_held = after.departures.all_new_values(
      before.departures,
      departure => departure.body.id,
      id => not before.bank.holds.has(id),
    )
    tx.guard_rule("a body on hold never goes to assembly", none_was_held)
  }
}

// Returns the body's car number and its record, if it has left.
pub fn State.departure_of(self, id: BodyId) -> (Int, Departure)? {
  @departures.find(it => it.body, id)
}

// Returns the lane that the body went into.
pub fn State.arrive(edit self, take body: Body, is_held: Bool = false) -> Size {
  if @bank.has(body.id) or @departure_of(body.id) is not none { fail Rejection.duplicate }

  // The quota applies here and not at a departure, so that a body that's in can always leave.
  if @entered >= @departures.max_rows { fail Rejection.spent }
  lane = planner.lane_for(@bank) else fail Rejection.full
  @bank.admit(body, lane)
  if is_held { @bank.set_hold(body.id, true) }
  @entered += 1
  lane
}

pub fn State.set_hold(edit self, id: BodyId, is_held: Bool) {
  if @departure_of(id) is not none { fail Rejection.left }
  @bank.set_hold(id, is_held)
}

pub type Outcome = sent(BodyId) | stalled(Stall)

// What happened in one cycle. `dug` is the body that went onto the return lane.
pub data Report { outcome: Outcome, dug: BodyId? = none }

// Lets time pass, and brings back the bodies that reach the end of the return lane.
pub fn State.tick(edit self, cycles: Cycles) {
  @bank.pass_time(cycles)
  while @bank.has_body_back() {
    lane = planner.lane_for(@bank) else panic("a place is kept for each body on the return lane")
    @bank.readmit(lane)
  }
}

// Runs one cycle in which the assembly line asks for a body.
pub fn State.depart(edit self) -> Report {
  @tick(1)
  if planner.lane_to_send(@bank) is some(lane) {
    outcome = Outcome.sent(@send(lane))
    return Report { outcome, dug: @dig(planner.lane_to_clear(@bank)) }
  }

  outcome = Outcome.stalled(planner.stall(@bank))
  Report { outcome, dug: @dig(planner.lane_to_dig(@bank) else planner.lane_to_clear(@bank)) }
}

fn State.dig(edit self, lane: Size?) -> BodyId? {
  if @bank.can_divert() { @bank.divert(try lane) } else { none }
}

fn State.send(edit self, lane: Size) -> BodyId {
  departure = @bank.send(lane)
  @departures.insert(@departures.size() + 1, departure)
  departure.body.id
}
