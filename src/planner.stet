// The machine's choices. The planner only proposes moves, and the Bank checks each one.
import ./bank { Bank }

// Picks the lane for a body that's coming in, or none if they're all full.
pub fn lane_for(bank: Bank) -> Size? {
  open = lane_numbers(bank).filter(lane => bank.has_room_in(lane))
  try open.min_by(lane => bank.lanes[lane].size)
}

// Picks the lane whose front body goes to assembly, or none if no front body may go.
pub fn lane_to_send(bank: Bank) -> Size? {
  ready = lane_numbers(bank).filter(lane => not bank.lanes[lane].is_empty())
  try ready.max_by(lane => bank.lanes[lane].size)
}

fn lane_numbers(bank: Bank) -> List<Size> { List.filled_by(bank.lanes.size, lane => Size(lane)) }
