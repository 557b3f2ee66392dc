// The machine's choices. The planner only proposes moves, and the Bank checks each one.
import ./bank { Bank }
import ./body { Body, OptionName }

// Why no body went to assembly in a cycle.
pub type Stall =
  | empty    // There's no body in the bank.
  | held     // Every body is on hold.
  | spacing  // Every body that isn't on hold would break a limit.
  | blocked  // A body may go, but it isn't at the front of a lane.

// Picks the lane for a body that's coming in, or none if they're all full.
pub fn lane_for(bank: Bank) -> Size? {
  open = lane_numbers(bank).filter(lane => bank.has_room_in(lane))
  try open.min_by(lane => bank.lanes[lane].size)
}

// Picks the lane whose front body goes to assembly, or none if no front body may go.
pub fn lane_to_send(bank: Bank) -> Size? {
  barred = barred_options(bank)
  ready = lane_numbers(bank).filter(lane => {
    bank.lanes[lane].first() is some(front) and may_go(bank, barred, front)
  })

  try ready.max_by(lane => bank.lanes[lane].size)
}

// Picks the lane to dig in when no front body may go: the one where a body that may go is nearest
// the front. Others only ever join behind that body, so each dig brings a departure closer.
pub fn lane_to_dig(bank: Bank) -> Size? {
  barred = barred_options(bank)
  shallowest(bank, lane_numbers(bank), body => may_go(bank, barred, body))
}

// Picks a lane whose front body is on hold and in the way of one that isn't.
pub fn lane_to_clear(bank: Bank) -> Size? {
  stuck = lane_numbers(bank)
    .filter(lane => bank.lanes[lane].first() is some(front) and bank.is_held(front))
  shallowest(bank, stuck, body => not bank.is_held(body))
}

// Of these lanes, returns the one that has a wanted body nearest its front.
fn shallowest(bank: Bank, lanes: [Size], is_wanted: fn(Body) -> Bool) -> Size? {
  found =
    lanes.filter_map(lane => bank.lanes[lane].find_where(is_wanted).map(depth => (depth, lane)))
  (try found.min()).1
}

// Says why no front body may go.
pub fn stall(bank: Bank) -> Stall {
  bodies = bank.bodies()
  if bodies.is_empty() { return :empty }
  if bodies.all(body => bank.is_held(body)) { return :held }
  barred = barred_options(bank)
  if bodies.any(body => may_go(bank, barred, body)) { :blocked } else { :spacing }
}

// The options that the next car can't have.
fn barred_options(bank: Bank) -> Set<OptionName> {
  Set.of(bank.limits.filter(limit => limit.is_used_up(bank.recent)).map(limit => limit.option))
}

fn may_go(bank: Bank, barred: Set<OptionName>, body: Body) -> Bool {
  not bank.is_held(body) and not body.options.any(option => barred.has(option))
}

fn lane_numbers(bank: Bank) -> List<Size> { List.filled_by(bank.lanes.size, lane => Size(lane)) }
