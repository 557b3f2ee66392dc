// The machine's choices. The planner only proposes moves, and the Bank checks each one.
import ./bank { Bank, is_neglecting_bay, is_neglecting_bay_behind_hold, is_neglecting_stuck_body }
import ./body { Body, OptionName }

// A lane counts as running late when it has fewer than this many cycles to spare.
const late_margin = 15

// Why no body went to assembly in a cycle.
pub type Stall =
  | empty    // There's no body in the bank.
  | held     // Every body is on hold.
  | spacing  // Every body that isn't on hold would break a limit, and no order stands.
  | blocked  // A body may go, but it isn't at the front of a lane.

// ## Taking a body in

// Picks the lane for a body that's coming in, or none if they're all full. Bodies with the same
// limited options share a lane, so that the fronts offer a choice, and bodies on hold are kept from
// standing in front of others.
pub fn lane_for(bank: Bank, body: Body, is_held: Bool) -> Size? {
  claim if result is some(lane) {
    lane < bank.lanes.size and bank.has_room_in(lane)
  } else {
    bank.lanes.sum(lane => lane.size) == bank.layout.capacity()
  }

  open = lane_numbers(bank).filter(lane => bank.has_room_in(lane))
  try open.min_by(lane => {
    bodies = bank.lanes[lane]
    last = bodies.last()
    mixes_holds = last is some(other) and bank.is_held(other.id) != is_held
    mismatch = last.map(other => difference(bank, other, body)) else 0

    // An empty lane is the next best thing to a perfect match. With no limits, every lane matches,
    // and it's best to spread out.
    wastes_lane = last is none and not bank.limits.is_empty()
    (mixes_holds, mismatch, wastes_lane, bodies.size)
  })
}

// How many limited options one of the bodies has and the other doesn't.
fn difference(bank: Bank, a: Body, b: Body) -> Int {
  bank.limits.count(limit => a.options.has(limit.option) != b.options.has(limit.option))
}

// ## Sending

// Picks the lane whose front body goes to assembly, or none if no front body may go. The ordered
// body's lane comes first.
pub fn lane_to_send(bank: Bank) -> Size? {
  claim if result is some(lane) { is_ready(bank, lane) }
  claim if result is none {
    every lane in 0..bank.lanes.size { not is_ready(bank, lane) }
  }

  claim every lane in 0..bank.lanes.size {
    if bank.has_no_doubles()
        and bank.has_ordered_one_of(bank.lanes[lane])
        and is_ready(bank, lane) {
      result == lane
    }
  }

  claim every lane in 0..bank.lanes.size {
    if is_ready(bank, lane) and is_long_overdue(bank, bank.lanes[lane][0]) {
      result is some(chosen)
        and (bank.lanes[chosen][0].due <= bank.lanes[lane][0].due
          or bank.has_ordered_one_of(bank.lanes[chosen]))
    }
  }

  if ordered_lane(bank) is some(lane) and front_may_go(bank, lane) { return lane }
  best_lane_to_send(bank)
}

fn ordered_lane(bank: Bank) -> Size? {
  claim if result is some(lane) {
    lane < bank.lanes.size and bank.has_ordered_one_of(bank.lanes[lane])
  }

  claim every lane in 0..bank.lanes.size {
    if bank.has_no_doubles() and bank.has_ordered_one_of(bank.lanes[lane]) { result == lane }
  }

  :in_lane(lane, _) = try bank.place_of(try bank.standing?.id) else return none
  lane
}

fn front_may_go(bank: Bank, lane: Size) -> Bool {
  claim result == bank.allows(bank.lanes[lane][0])

  may_go(bank, barred_options(bank), bank.lanes[lane][0])
}

// Picks among the lanes whose front body may go. Demanding bodies go whenever they can, which saves
// the plain ones to space them with. But a lane that's running late comes first, and while its
// front has to wait, bodies that would prolong that come last. All of that gives way to a long
// overdue body, which might otherwise never get a turn.
fn best_lane_to_send(bank: Bank) -> Size? {
  claim if result is some(lane) { is_ready(bank, lane) }
  claim if result is none {
    every lane in 0..bank.lanes.size { not is_ready(bank, lane) }
  }

  claim every lane in 0..bank.lanes.size {
    if is_ready(bank, lane) and is_long_overdue(bank, bank.lanes[lane][0]) {
      result is some(chosen) and bank.lanes[chosen][0].due <= bank.lanes[lane][0].due
    }
  }

  barred = barred_options(bank)
  demand = demand_by_option(bank)
  unheld =
    lane_numbers(bank).filter(lane => front(bank, lane) is some(body) and not bank.is_held(body.id))
  ready = unheld.filter(lane => may_go(bank, barred, bank.lanes[lane][0]))
  prove every body: Body { may_go(bank, barred, body) == bank.allows(body) }
  prove every lane in ready { is_ready(bank, lane) }
  prove every lane in 0..bank.lanes.size {
    if is_ready(bank, lane) { unheld.has(lane) and ready.has(lane) }
  }

  earliest = try ready.min_by(lane => bank.lanes[lane][0].due)
  if is_long_overdue(bank, bank.lanes[earliest][0]) { return earliest }

  var reserved = List<OptionName>()
  if not is_clogging(bank, demand)
      and unheld.min_by(lane => slack(bank, lane)) is some(latest)
      and slack(bank, latest) < late_margin {
    if ready.has(latest) { return latest }
    reserved = bank.lanes[latest][0].options.filter(option => demand.has(option))
  }

  try ready.min_by(lane => {
    options = bank.lanes[lane][0].options
    weight = options.sum(option => demand.get(option) else 0)
    (options.count(option => reserved.has(option)), -weight, slack(bank, lane))
  })
}

// The margin is wide so that a bank that's clogging has time to clear first.
fn is_long_overdue(bank: Bank, body: Body) -> Bool {
  body.is_overdue_at(bank.cycle - 2 * bank.layout.capacity())
}

// Whether the bank is busy, and has too few other bodies to space out some option. Every chance to
// send that option then has to be taken, or the bank fills up with it and all bodies are late.
fn is_clogging(bank: Bank, demand: Map<OptionName, Int>) -> Bool {
  most_cars = max(bank.size(), bank.layout.capacity() / 2)
  demand.any((_, cars) => cars > most_cars)
}

// How many cycles the lane can stand still before one of its bodies is sure to be late.
fn slack(bank: Bank, lane: Size) -> Int {
  var least = Int.max_value()
  for position, body in bank.lanes[lane] {
    if not bank.is_held(body.id) { least = min(least, body.due - bank.cycle - position) }
  }

  least
}

// For each limited option, how many cars it would take to send the bodies that have it.
fn demand_by_option(bank: Bank) -> Map<OptionName, Int> {
  bodies = bank.bodies().filter(body => not bank.is_held(body.id))
  Map.of(bank.limits, limit => {
    (limit.option, bodies.count(body => body.options.has(limit.option)) * limit.window / limit.most)
  })
}

// ## Digging
// A DEPART ends by digging at most one front body, for the sake of some body in that lane. The next
// two functions give the order of the kinds of digging, and each kind has a function below them.

pub fn lane_to_dig_after_sending(bank: Bank) -> Size? {
  claim if result is some(lane) { is_front_stopped(bank, lane) }
  claim puts_ordered_body_first(bank, result)
  claim if result is none {
    not is_neglecting_stuck_body(bank) and not is_neglecting_bay_behind_hold(bank)
  }

  held = held_lanes(bank)
  dig_for_ordered_body(bank)
    else dig_for_stuck_body(bank)
    else dig_for_pulled_body(bank, held)
    else dig_for_body_behind_hold(bank, held)
}

// When the limits have stopped the line, any front body may be dug for a pulled one.
pub fn lane_to_dig_in_stall(bank: Bank, stall: Stall) -> Size? {
  proved require every lane in 0..bank.lanes.size { not is_ready(bank, lane) }
  proved require agrees_with_lanes(stall, bank)
  claim if result is some(lane) { is_front_stopped(bank, lane) }
  claim puts_ordered_body_first(bank, result)
  claim if result is none {
    not is_neglecting_stuck_body(bank) and not is_neglecting_bay(bank)
  }

  held = held_lanes(bank)
  dig_for_ordered_body(bank)
    else dig_for_body_that_may_go(bank)
    else dig_for_pulled_body(bank, if stall is :spacing { lane_numbers(bank) } else { held })
    else dig_for_body_behind_hold(bank, held)
}

// If the ordered body is in a lane whose front may not go, that's the lane that was chosen.
spec fn puts_ordered_body_first(bank: Bank, chosen: Size?) -> Bool {
  every lane in 0..bank.lanes.size {
    if bank.has_no_doubles()
        and bank.has_ordered_one_of(bank.lanes[lane])
        and is_front_stopped(bank, lane) {
      chosen == lane
    }
  }
}

// Picks the ordered body's lane, if its front body may not go.
fn dig_for_ordered_body(bank: Bank) -> Size? {
  claim if result is some(lane) { is_front_stopped(bank, lane) }
  claim puts_ordered_body_first(bank, result)

  lane = try ordered_lane(bank)
  if front_may_go(bank, lane) { none } else { lane }
}

// Picks the lane where a body that may go is nearest the front, for when no front body may. Others
// only ever join behind that body, so each dig brings a departure closer.
fn dig_for_body_that_may_go(bank: Bank) -> Size? {
  claim if result is some(lane) { lane < bank.lanes.size and bank.lanes[lane].size > 0 }
  claim every lane in bank.lanes {
    if result is none {
      every body in lane { not bank.allows(body) }
    }
  }

  barred = barred_options(bank)
  shallowest(bank, lane_numbers(bank), body => may_go(bank, barred, body))
}

// Picks the lane whose stuck body is due first, if the return lane is idle. A body is stuck if it's
// long overdue and may go, but the front body of its lane may not.
fn dig_for_stuck_body(bank: Bank) -> Size? {
  claim if result is some(lane) { is_front_stopped(bank, lane) }
  claim if result is none { not is_neglecting_stuck_body(bank) }

  if not bank.return_lane.is_empty() { return none }

  barred = barred_options(bank)
  prove every body: Body { may_go(bank, barred, body) == bank.allows(body) }
  found = lane_numbers(bank).filter_map(lane => {
    if may_go(bank, barred, try front(bank, lane)) { return none }
    stuck =
      bank.lanes[lane].filter(body => is_long_overdue(bank, body) and may_go(bank, barred, body))
    ((try stuck.min_by(body => body.due)).due, lane)
  })

  (try found.min()).1
}

// Of these lanes, picks the one with a pulled body nearest the front, if the bay has a place to
// spare for it.
fn dig_for_pulled_body(bank: Bank, lanes: [Size]) -> Size? {
  proved require every lane in lanes { lane < bank.lanes.size }
  claim if result is some(lane) { lanes.has(lane) and bank.lanes[lane].size > 0 }
  claim if result is none
      and bank.return_lane.is_empty()
      and bank.bay.size < bank.layout.bay_places {
    every lane in lanes {
      every body in bank.lanes[lane] { not bank.pulled.has(body.id) }
    }
  }

  on_their_way = bank.return_lane.count(trip => bank.is_pulled(trip.body.id))
  if bank.pulled.is_empty() or bank.free_bay_places() <= on_their_way { return none }
  shallowest(bank, lanes, body => bank.is_pulled(body.id))
}

// Of the lanes whose front is on hold, picks the one where a body that isn't is nearest the front.
fn dig_for_body_behind_hold(bank: Bank, held: [Size]) -> Size? {
  claim if result is some(lane) { held.has(lane) }

  shallowest(bank, held, body => not bank.is_held(body.id))
}

// The lanes whose front body is on hold.
fn held_lanes(bank: Bank) -> List<Size> {
  lane_numbers(bank).filter(lane => front(bank, lane) is some(body) and bank.is_held(body.id))
}

// Of these lanes, returns the one that has a wanted body nearest its front.
fn shallowest(bank: Bank, lanes: [Size], is_wanted: fn(Body) -> Bool) -> Size? {
  found =
    lanes.filter_map(lane => bank.lanes[lane].find_where(is_wanted).map(depth => (depth, lane)))
  (try found.min()).1
}

// ## Stalls, and which bodies may go

// Says why no front body may go.
pub fn stall(bank: Bank) -> Stall {
  claim agrees_with_lanes(result, bank)

  bodies = bank.bodies()
  if bodies.is_empty() { return :empty }
  if bodies.all(body => bank.is_held(body.id)) { return :held }
  barred = barred_options(bank)
  if bodies.any(body => may_go(bank, barred, body)) { :blocked } else { :spacing }
}

// What a stall tells of the lanes, as far as digging relies on it.
pub spec fn agrees_with_lanes(cause: Stall, bank: Bank) -> Bool {
  match cause {
    :empty | :held => every lane in bank.lanes {
      every body in lane { bank.holds.has(body.id) }
    }
    :blocked => bank.return_lane.size > 0 or any lane in bank.lanes {
      any body in lane { bank.allows(body) }
    }
    :spacing => true
  }
}

// The options that the next car can't have.
fn barred_options(bank: Bank) -> Set<OptionName> {
  claim every option: Text {
    result.has(option)
      == any limit in bank.limits { limit.option == option and limit.is_used_up(bank.recent) }
  }

  Set.of(bank.limits.filter(limit => limit.is_used_up(bank.recent)).map(limit => limit.option))
}

fn may_go(bank: Bank, barred: Set<OptionName>, body: Body) -> Bool {
  not bank.is_held(body.id)
    and (bank.is_ordered(body.id) or not body.options.any(option => barred.has(option)))
}

// The lane has a front body, which may go.
spec fn is_ready(bank: Bank, lane: Int) -> Bool {
  0 <= lane < bank.lanes.size and bank.lanes[lane].size > 0 and bank.allows(bank.lanes[lane][0])
}

// The lane has a front body, which may not go.
spec fn is_front_stopped(bank: Bank, lane: Int) -> Bool {
  0 <= lane < bank.lanes.size and bank.lanes[lane].size > 0 and not bank.allows(bank.lanes[lane][0])
}

fn lane_numbers(bank: Bank) -> List<Size> {
  claim every lane in 0..bank.lanes.size { result.has(lane) }

  List.filled_by(bank.lanes.size, lane => Size(lane))
}

fn front(bank: Bank, lane: Size) -> read Body? { bank.lanes[lane].first() }
