// The machine's choices. The planner only proposes moves, and the Bank checks each one.
import ./bank { Bank }

// Picks the lane for a body that's coming in, or none if they're all full.
pub fn lane_for(bank: Bank) -> Size? {
  open = lane_numbers(bank).filter(lane => bank.has_room_in(lane))
  try open.min_by(lane => bank.lanes[lane].size)
}

fn lane_numbers(bank: Bank) -> List<Size> { List.filled_by(bank.lanes.size, lane => Size(lane)) }
