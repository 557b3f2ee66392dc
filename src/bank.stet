// The lanes and the repair bay, and the moves that are possible in them. Other modules can't write
// a Bank's fields, and each move makes its own checks, so the rules hold whichever moves the
// planner picks.
//
// A body is *in the bank* if it's in a lane or on the return lane. The bay is outside the bank,
// though a Bank keeps track of it too. A body is *present* if it's in the bank or the bay.
part bank/terms

import bytes { Bytes }
import json { Json }
import ./body { Body, BodyId, Name, OptionName }
import ./rejection { Rejection }
import ./spacing { Limit, Ratio }

const max_limits = 64

pub type LaneCount = Int where 1 <= it <= 32
pub type Places = Int where 1 <= it <= 32
pub type Cycles = Int where 1 <= it <= 1_000_000

pub data Layout {
  lanes: LaneCount = 12,
  depth: Places = 10,
  return_places: Places = 4,
  return_cycles: Cycles = 8,  // How long a trip on the return lane takes, unless it's held up.
  bay_places: Places = 8,
}

pub fn Layout.capacity(self) -> Int { @lanes * @depth }

// A body on the return lane, and the cycle in which it reaches the end.
pub data Trip { body: Body, ends_at: Int }

pub type Reason = Text
  where 1 <= it.size <= 200 and not it.char_list().any(c => c.is_unsafe_to_print())

// An explicit order to send a body, whatever the spacing limits say.
pub data Order { by: Name, reason: Reason }

// An order to send a body that couldn't go at once.
pub data StandingOrder { id: BodyId, order: Order }

// The record of a body that went to assembly.
pub data Departure {
  body: Body,
  cycle: Int,
  order: Order?,
  broken: List<Limit>,  // The limits that it broke, as they stood then.
}

// Who scrapped a body, and why.
pub data ScrapNote { by: Name, reason: Reason }

// The record of a body that was scrapped.
pub data Scrap { body: Body, cycle: Int, note: ScrapNote }

pub Scrap is Bytes { note as "order" }  // Saved records have the field's first name.

pub type Bank {
  pub readonly cycle: Int = 0,  // The time, in cycles of the assembly line.
  pub readonly layout: Layout,
  pub readonly lanes: List<List<Body>>,  // The front of a lane is its first item.
  pub readonly return_lane: List<Trip> = [],
  pub readonly holds: Set<BodyId> = Set(),  // The bodies that are on quality hold.
  pub readonly limits: List<Limit> = [],    // An option has at most one.
  pub readonly recent: List<Body> = [],     // The last cars sent, as many as a limit can span.

  // The repair bay, first in first. Its bodies take none of the bank's places.
  pub readonly bay: List<Body> = [],
  pub readonly pulled: Set<BodyId> = Set(),  // The bodies that are bound for the bay.

  pub readonly standing: StandingOrder? = none,  // It lasts until its body is sent or put on hold.
}
  // The bank has the lanes that its layout says, and none holds more than it has places for.
  claim @lanes.size == @layout.lanes and @return_lane.size <= @layout.return_places
  claim every lane in @lanes { lane.size <= @layout.depth }
  claim @bay.size <= @layout.bay_places

  // A pulled body is on hold, and hasn't reached the bay.
  claim every id in @pulled { @holds.has(id) }
  claim every body in @bay { not @pulled.has(body.id) }

  // The ordered body isn't on hold.
  claim if @standing is some(standing) { not @holds.has(standing.id) }

  // No body is ever in two places.
  claim every method {
    if (old self).has_no_doubles() { @has_no_doubles() }
  }

  // No option ever has two limits.
  claim every method {
    if (old self).has_one_limit_each() { @has_one_limit_each() }
  }

  // No trip is ever to end before one that's ahead of it.
  claim every method {
    if (old self).has_trips_in_order() { @has_trips_in_order() }
  }

  // Bodies enter only by `admit`, and leave only by `send` or `scrap`.
  claim every method except [admit, send, scrap] {
    every id: Text { @copies(id) == (old self).copies(id) }
  }
  claim every method except [admit, send, scrap] {
    @size() + @bay.size == (old self).size() + (old self).bay.size
  }

  // No move alters a body's options or its due cycle.
  claim every method except [admit, send, scrap] {
    every body: Body { @instances(body) == (old self).instances(body) }
  }

  // No body passes another. Only an empty bank can change its lanes.
  claim every method except [set_layout] {
    @lanes.size == (old self).lanes.size
      and every lane in 0..@lanes.size { is_queue_step((old self).lanes[lane], @lanes[lane]) }
  }
  claim every method { is_queue_step((old self).return_lane, @return_lane) }

  // No move lifts a hold, changes a limit or forgets a car. A scrapped body takes its hold with it.
  claim every method except [set_hold, pull, scrap] { identical(@holds, (old self).holds) }
  claim every method except [set_limit, remove_limit] { @limits == (old self).limits }
  claim every method except [send] { @recent == (old self).recent }

  // Nor does one give or end an order.
  claim every method except [keep_order, set_hold, pull, send] { @standing == (old self).standing }

  // Nor does one move the clock or change the layout.
  claim every method except [pass_time] { @cycle == (old self).cycle }
  claim every method except [set_layout, set_trip_time] { @layout == (old self).layout }

pub Bank is Json, Bytes

pub fn Bank.new(layout: Layout = Layout {}) -> Bank {
  claim every id: Text { result.copies(id) == 0 }

  Bank { layout, lanes: List.filled(layout.lanes, List<Body>()) }
}

// How many bodies are in the bank.
pub fn Bank.size(self) -> Int { @lanes.sum(lane => lane.size) + @return_lane.size }

pub fn Bank.returning(self) -> List<Body> { @return_lane.map(trip => trip.body) }

// The bodies in the bank.
pub fn Bank.bodies(self) -> List<Body> { @lanes.flat_map(lane => lane) + @returning() }

// Where a present body is. A position counts from the front, which is 0.
pub type Place =
  | in_lane(lane: Size, position: Size)
  | returning(position: Size)
  | in_bay(position: Size)

pub fn Bank.place_of(self, id: BodyId) -> Place? {
  claim match result {
    some(:in_lane(lane, position)) => @lanes.get(lane)?.get(position)?.id == id
    some(:returning(position)) => @return_lane.get(position)?.body.id == id
    some(:in_bay(position)) => @bay.get(position)?.id == id
    none => @copies(id) == 0
  }

  claim every lane in 0..@lanes.size {
    if @has_no_doubles() and @lanes[lane].first()?.id == id { result == Place.in_lane(lane, 0) }
  } by {
    is_in_one_lane(self, id, lane)
  }

  claim if result is some(:in_lane(lane, position)) and position > 0 { @lanes[lane][0].id != id }

  claim every lane in 0..@lanes.size {
    if @has_no_doubles() and @lanes[lane].any(body => body.id == id) {
      result is some(:in_lane(found, _)) and found == lane
    }
  } by {
    is_in_one_lane(self, id, lane)
  }

  for lane, bodies in @lanes {
    if bodies.find_where(body => body.id == id) is some(position) {
      return :in_lane(lane, position)
    }
  }

  if @bay.find_where(body => body.id == id) is some(position) { return :in_bay(position) }
  :returning(try @return_lane.find_where(trip => trip.body.id == id))
}

// Finding a body in one lane rules out the earlier ones.
proof fn is_in_one_lane(bank: Bank, id: BodyId, lane: Size) {
  require bank.has_no_doubles(), lane < bank.lanes.size, bank.lanes[lane].any(body => body.id == id)
  claim every other in 0..lane { not bank.lanes[other].any(body => body.id == id) }

  prove bank.copies(id) <= 1
}

pub fn Bank.is_present(self, id: BodyId) -> Bool {
  claim result == (@copies(id) > 0)

  @place_of(id) is not none
}

pub fn Bank.is_at_front(self, id: BodyId) -> Bool { @lanes.any(lane => lane.first()?.id == id) }

pub fn Bank.is_in_bay(self, id: BodyId) -> Bool { @bay.any(body => body.id == id) }

// Returns the position of a body that has to be in the bay.
pub fn Bank.find_in_bay(self, id: BodyId) -> Size {
  if not @is_present(id) { fail Rejection.missing }
  @bay.find_where(body => body.id == id) else fail Rejection.place
}

pub fn Bank.has_room_in(self, lane: Size) -> Bool { @lanes[lane].size < @layout.depth }

// Bodies on the return lane count, so that they always have a place to come back to.
fn Bank.can_take_in(self, lane: Size) -> Bool {
  @size() < @layout.capacity() and @has_room_in(lane)
}

// Puts a new body at the back of a lane.
pub fn Bank.admit(edit self, take body: Body, lane: Size) {
  require lane < @lanes.size
  claim succeeds
    == (old @copies(body.id) == 0 and old @size() < @layout.capacity() and old @has_room_in(lane))
  claim every id: Text {
    @copies(id) == old @copies(id) + Int(succeeds and id == body.id)
  }

  if @is_present(body.id) { fail Rejection.duplicate }
  if not @can_take_in(lane) { fail Rejection.full }
  @lanes[lane].push(body)
}

// The clock, the limits and the cars already on the line carry over.
pub fn Bank.set_layout(edit self, layout: Layout) {
  claim succeeds == (old @size() == 0 and old @bay.size == 0)
  claim if succeeds { @layout == layout } else { identical(self, old self) }

  if @size() > 0 { fail Rejection.bank_occupied }
  if not @bay.is_empty() { fail Rejection.bay_occupied }
  @layout = layout
  @lanes = List.filled(layout.lanes, List<Body>())
}

// Trips that have begun keep their ends.
pub fn Bank.set_trip_time(edit self, cycles: Cycles) { @layout.return_cycles = cycles }

pub fn Bank.pass_time(edit self, cycles: Cycles) {
  claim @cycle == old @cycle + cycles

  @cycle += cycles
}

pub fn Bank.can_divert(self) -> Bool { @return_lane.size < @layout.return_places }

// Moves the front body of a lane to the back of the return lane. It can't pass the body ahead, so
// if that one is on a slower trip, they reach the end in the same cycle.
pub fn Bank.divert(edit self, lane: Size) -> BodyId {
  require lane < @lanes.size and not @lanes[lane].is_empty() and @can_divert()
  proved require not @is_ordered(@lanes[lane][0].id)

  body = @lanes[lane].remove(0)
  var ends_at = @cycle + @layout.return_cycles
  if @return_lane.last() is some(ahead) { ends_at = max(ends_at, ahead.ends_at) }
  @return_lane.push(Trip { body, ends_at })
  body.id
}

pub fn Bank.has_body_back(self) -> Bool {
  @return_lane.first() is some(trip) and trip.ends_at <= @cycle
}

// Moves the front body of the return lane to the back of a lane.
pub fn Bank.readmit(edit self, lane: Size) {
  require lane < @lanes.size and @has_room_in(lane) and @has_body_back()

  trip = @return_lane.remove(0)
  @lanes[lane].push(trip.body)
}

pub fn Bank.is_pulled(self, id: BodyId) -> Bool { @pulled.has(id) }

pub fn Bank.free_bay_places(self) -> Int { @layout.bay_places - @bay.size }

pub fn Bank.can_enter_bay(self) -> Bool {
  @has_body_back() and @is_pulled(@return_lane[0].body.id) and @free_bay_places() > 0
}

// Moves the front body of the return lane into the bay. It stays on hold.
pub fn Bank.enter_bay(edit self) {
  require @can_enter_bay()

  trip = @return_lane.remove(0)
  @pulled.swap_remove(trip.body.id)
  @bay.push(trip.body)
}

// Moves a body from the bay to the back of a lane.
pub fn Bank.rejoin(edit self, position: Size, lane: Size) {
  require position < @bay.size and lane < @lanes.size

  if not @can_take_in(lane) { fail Rejection.full }
  body = @bay.remove(position)
  @lanes[lane].push(body)
}

// Takes a body in the bay out for good.
pub fn Bank.scrap(edit self, position: Size, take note: ScrapNote) -> Scrap {
  require position < @bay.size

  body = @bay.remove(position)
  @holds.swap_remove(body.id)
  Scrap { body, cycle: @cycle, note }
}

pub fn Bank.is_held(self, id: BodyId) -> Bool { @holds.has(id) }

pub fn Bank.set_hold(edit self, id: BodyId, is_held: Bool) {
  claim succeeds == (old @copies(id) > 0)
  claim if succeeds { @holds.has(id) == is_held }
  claim every other: Text {
    if other != id { @holds.has(other) == old @holds.has(other) }
  }

  claim @standing
    == if succeeds and is_held and old @standing?.id == id { none } else { old @standing }

  if not @is_present(id) { fail Rejection.missing }
  if is_held {
    if @is_ordered(id) { @standing = none }
    @holds.add(id)
  } else {
    @pulled.swap_remove(id)
    @holds.swap_remove(id)
  }
}

// Puts a body in the bank on hold, and marks it for the bay.
pub fn Bank.pull(edit self, id: BodyId) {
  if @is_in_bay(id) { fail Rejection.place }
  @set_hold(id, true)
  @pulled.add(id)
}

pub fn Bank.is_ordered(self, id: BodyId) -> Bool { @standing?.id == id }

// Leaves the order standing, in place of any earlier one.
pub fn Bank.keep_order(edit self, id: BodyId, take order: Order) {
  proved require not @holds.has(id)

  @standing = StandingOrder { id, order }
}

pub fn Bank.limit_on(self, option: OptionName) -> Ratio? {
  @limits.first_where(limit => limit.option == option)?.ratio()
}

pub fn Bank.has_room_for_limit(self) -> Bool { @limits.size < max_limits }

// Replaces the limit on the same option, if there is one.
pub fn Bank.set_limit(edit self, take limit: Limit) {
  if @limits.find_where(other => other.option == limit.option) is some(at) {
    @limits[at] = limit
    return
  }

  if not @has_room_for_limit() { fail Rejection.many }
  @limits.push(limit)
}

pub fn Bank.remove_limit(edit self, option: OptionName) {
  at = @limits.find_where(limit => limit.option == option) else fail Rejection.unlimited
  _ = @limits.remove(at)
}

// Sends the front body of a lane to assembly, on the given order, or else on any that stands for
// it.
pub fn Bank.send(edit self, lane: Size, take given: Order?) -> Departure {
  require lane < @lanes.size and not @lanes[lane].is_empty()

  spec front = old @lanes[lane][0]
  claim every id: Text {
    @copies(id) == old @copies(id) - Int(succeeds and id == front.id)
  }

  claim every other: Body {
    @instances(other) == old @instances(other) - Int(succeeds and other == front)
  }

  claim if succeeds {
    result.body == front and @lanes[lane] == (old @lanes[lane])[1..]
  }

  claim every other in 0..@lanes.size { other == lane or @lanes[other] == old @lanes[other] }

  // A hold always stops a body, a limit stops it unless there's an order, and nothing else does.
  spec breaks_one = any limit in old @limits { spacing.breaks(limit, front, old @recent) }
  spec standing_order = old @standing_order_for(front.id)
  claim fails
    == (old @holds.has(front.id) or (breaks_one and given is none and standing_order is none))

  // The record has the order and just the limits that were broken, and the car counts from now on.
  claim if succeeds {
    result.order == (given else standing_order) and result.cycle == @cycle
  }

  claim if succeeds {
    result.broken == @limits.filter(limit => spacing.breaks(limit, front, old @recent))
  }

  claim if succeeds { @recent == spacing.remembered(old @recent + [front]) }
  claim @standing == if succeeds { old @standing_after_sending(front.id) } else { old @standing }

  body = @lanes[lane][0]
  if @is_held(body.id) { fail Rejection.held }
  order = if given is none and @is_ordered(body.id) { @standing?.order } else { given }
  broken = @limits.filter(limit => limit.is_broken_by(body, @recent))
  if not broken.is_empty() and order is none { fail Rejection.spacing }

  if @is_ordered(body.id) { @standing = none }
  _ = @lanes[lane].remove(0)
  @recent = @recent.last_items(spacing.max_window - 1) + [body]
  Departure { body, cycle: @cycle, order, broken }
}
