// The lanes, and the moves that are possible in them. Other modules can't write a Bank's fields,
// and each move makes its own checks, so the rules hold whichever moves the planner picks.
import bytes { Bytes }
import json { Json }
import ./body { Body, BodyId }
import ./rejection { Rejection }

pub type LaneCount = Int where 1 <= it <= 32
pub type Places = Int where 1 <= it <= 32

pub data Layout { lanes: LaneCount = 6, depth: Places = 8 }

pub type Bank {
  pub readonly layout: Layout,
  pub readonly lanes: List<List<Body>>,  // The front of a lane is its first item.
}

pub Bank is Json, Bytes

pub fn Bank.new(layout: Layout = Layout {}) -> Bank {
  Bank { layout, lanes: List.filled(layout.lanes, List<Body>()) }
}

pub fn Bank.has(self, id: BodyId) -> Bool { @lanes.any(lane => lane.any(body => body.id == id)) }

pub fn Bank.has_room_in(self, lane: Size) -> Bool { @lanes[lane].size < @layout.depth }

// Puts a new body at the back of a lane.
pub fn Bank.admit(edit self, take body: Body, lane: Size) {
  require lane < @lanes.size

  if @has(body.id) { fail Rejection.duplicate }
  if not @has_room_in(lane) { fail Rejection.full }
  @lanes[lane].push(body)
}
