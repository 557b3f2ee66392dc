// The lanes, and the moves that are possible in them. Other modules can't write a Bank's fields,
// and each move makes its own checks, so the rules hold whichever moves the planner picks.
import bytes { Bytes }
import json { Json }
import ./body { Body, BodyId, OptionName }
import ./rejection { Rejection }
import ./spacing { Limit }

const max_limits = 64

pub type LaneCount = Int where 1 <= it <= 32
pub type Places = Int where 1 <= it <= 32

pub data Layout { lanes: LaneCount = 6, depth: Places = 8 }

// The record of a body that went to assembly.
pub data Departure { body: Body, cycle: Int }

pub type Bank {
  pub readonly cycle: Int = 0,  // The time, in cycles of the assembly line.
  pub readonly layout: Layout,
  pub readonly lanes: List<List<Body>>,     // The front of a lane is its first item.
  pub readonly holds: Set<BodyId> = Set(),  // The bodies that are on quality hold.
  pub readonly limits: List<Limit> = [],    // An option has at most one.
  pub readonly recent: List<Body> = [],     // The last cars sent, as many as a limit can span.
}

pub Bank is Json, Bytes

pub fn Bank.new(layout: Layout = Layout {}) -> Bank {
  Bank { layout, lanes: List.filled(layout.lanes, List<Body>()) }
}

pub fn Bank.size(self) -> Int { @lanes.sum(lane => lane.size) }

pub fn Bank.bodies(self) -> List<Body> { @lanes.flat_map(lane => lane) }

// A position counts from the front, which is 0.
pub type Place = in_lane(lane: Size, position: Size)

pub fn Bank.place_of(self, id: BodyId) -> Place? {
  for lane, bodies in @lanes {
    if bodies.find_where(body => body.id == id) is some(position) {
      return :in_lane(lane, position)
    }
  }

  none
}

pub fn Bank.has(self, id: BodyId) -> Bool { @place_of(id) is not none }

pub fn Bank.has_room_in(self, lane: Size) -> Bool { @lanes[lane].size < @layout.depth }

// Puts a new body at the back of a lane.
pub fn Bank.admit(edit self, take body: Body, lane: Size) {
  require lane < @lanes.size

  if @has(body.id) { fail Rejection.duplicate }
  if not @has_room_in(lane) { fail Rejection.full }
  @lanes[lane].push(body)
}

pub fn Bank.pass_time(edit self, cycles: Size) { @cycle += cycles }

pub fn Bank.is_held(self, body: Body) -> Bool { @holds.has(body.id) }

pub fn Bank.set_hold(edit self, id: BodyId, is_held: Bool) {
  if not @has(id) { fail Rejection.missing }
  if is_held { @holds.add(id) } else { @holds.swap_remove(id) }
}

// Replaces the limit on the same option, if there is one.
pub fn Bank.set_limit(edit self, take limit: Limit) {
  if @limits.find_where(other => other.option == limit.option) is some(at) {
    @limits[at] = limit
    return
  }

  if @limits.size >= max_limits { fail Rejection.many }
  @limits.push(limit)
}

pub fn Bank.remove_limit(edit self, option: OptionName) {
  at = @limits.find_where(limit => limit.option == option) else fail Rejection.unlimited
  _ = @limits.remove(at)
}

// Sends the front body of a lane to assembly.
pub fn Bank.send(edit self, lane: Size) -> Departure {
  require lane < @lanes.size and not @lanes[lane].is_empty()

  body = @lanes[lane][0]
  if @is_held(body) { fail Rejection.held }
  broken = @limits.filter(limit => limit.is_broken_by(body, @recent))
  if not broken.is_empty() { fail Rejection.spacing }

  _ = @lanes[lane].remove(0)
  @recent = @recent.last_items(spacing.max_window - 1) + [body]
  Departure { body, cycle: @cycle }
}
