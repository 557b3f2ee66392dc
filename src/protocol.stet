// Parses a line into a request. README.md describes the protocol.
import ./bank { Cycles, LaneCount, Layout, Order, Places, Reason }
import ./body { BodyId, Name, OptionList, OptionName }
import ./rejection { Rejection }
import ./spacing { CarCount, Limit }
import ./state { Arrival }

pub type Request = command(Command) | poll(Poll)

pub type Command =
  | arrive(arrival: Arrival)
  | depart
  | force(id: BodyId, order: Order)
  | tick(cycles: Cycles)
  | hold(id: BodyId)
  | release(id: BodyId)
  | pull(id: BodyId)
  | rejoin(id: BodyId)
  | scrap(id: BodyId, order: Order)
  | set_limit(limit: Limit)
  | remove_limit(option: OptionName)
  | set_layout(layout: Layout)
  | set_trip_time(cycles: Cycles)

pub type Poll =
  | status
  | lanes
  | overdue
  | limits
  | bay
  | locate(id: BodyId)
  | sent(after: Int)
  | orders(after: Int)
  | changes(after: Int)
  | scraps(after: Int)

const verbs: List<Text> = [
  "ARRIVE", "DEPART", "FORCE", "TICK", "HOLD", "RELEASE", "LIMIT", "UNLIMIT", "LAYOUT", "STATUS",
  "LANES", "OVERDUE", "LIMITS", "WHERE", "SENT", "ORDERS", "CHANGES", "BAY", "PULL", "REJOIN",
  "SCRAP", "SCRAPS", "TRIP",
]

pub fn parse(line: [u8]) -> Request {
  // No line gives an order, scraps a body or lifts a hold, unless it says so and names the body.
  spec said = line.word_list()
  claim if succeeds and result is :command(:force(id, order)) {
    said.size >= 3 and said[0] == "FORCE" and said[1] == id and said[2] == order.by
  }

  claim if succeeds and result is :command(:scrap(id, order)) {
    said.size >= 3 and said[0] == "SCRAP" and said[1] == id and said[2] == order.by
  }

  claim if succeeds and result is :command(:release(id)) {
    said.size == 2 and said[0] == "RELEASE" and said[1] == id
  }

  text = line.utf8() else fail why_unreadable(line)
  words = text.words().list()
  match words[..] {
    ["ARRIVE", id, ..] => :command(:arrive(parse_arrival(id, words[2..])))
    ["DEPART"] => :command(:depart)
    ["FORCE", id, by, ..] => :command(:force(parse_name(id), parse_order(by, words[3..])))
    ["TICK"] => :command(:tick(1))
    ["TICK", cycles] => :command(:tick(parse_cycles(cycles)))
    ["HOLD", id] => :command(:hold(parse_name(id)))
    ["RELEASE", id] => :command(:release(parse_name(id)))
    ["PULL", id] => :command(:pull(parse_name(id)))
    ["REJOIN", id] => :command(:rejoin(parse_name(id)))
    ["SCRAP", id, by, ..] => :command(:scrap(parse_name(id), parse_order(by, words[3..])))
    ["LIMIT", option, ratio] => :command(:set_limit(parse_limit(option, ratio)))
    ["UNLIMIT", option] => :command(:remove_limit(parse_name(option)))
    ["LAYOUT", lanes, depth, places, cycles] =>
      :command(:set_layout(parse_layout(lanes, depth, places, cycles)))
    ["LAYOUT", lanes, depth, places, cycles, bay] => {
      layout = parse_layout(lanes, depth, places, cycles)
      :command(:set_layout(Layout { ..layout, bay_places: parse_places(bay) }))
    }
    ["TRIP", cycles] => :command(:set_trip_time(parse_cycles(cycles)))
    ["STATUS"] => :poll(:status)
    ["LANES"] => :poll(:lanes)
    ["OVERDUE"] => :poll(:overdue)
    ["LIMITS"] => :poll(:limits)
    ["BAY"] => :poll(:bay)
    ["WHERE", id] => :poll(:locate(parse_name(id)))
    ["SENT"] => :poll(:sent(0))
    ["SENT", after] => :poll(:sent(parse_number(after)))
    ["ORDERS"] => :poll(:orders(0))
    ["ORDERS", after] => :poll(:orders(parse_number(after)))
    ["CHANGES"] => :poll(:changes(0))
    ["CHANGES", after] => :poll(:changes(parse_number(after)))
    ["SCRAPS"] => :poll(:scraps(0))
    ["SCRAPS", after] => :poll(:scraps(parse_number(after)))
    else => fail why_unreadable(line)
  }
}

fn why_unreadable(line: [u8]) -> Rejection {
  if line.utf8_lossy().words().first() is some(verb) and verbs.has(verb) {
    :syntax
  } else {
    :unknown
  }
}

// The details may come in any order, but each only once.
fn parse_arrival(id: Str, details: [Str]) -> Arrival {
  var options: OptionList? = none, due_in: Cycles? = none, is_held = false
  for detail in details {
    match detail.cut('=') {
      ("options", some(names)) if options is none => options = parse_options(names)
      ("due", some(cycles)) if due_in is none => due_in = parse_cycles(cycles)
      ("held", none) if not is_held => is_held = true
      else => fail Rejection.syntax
    }
  }

  Arrival { id: parse_name(id), options: options else [], due_in, is_held }
}

// An option that's named twice counts once.
fn parse_options(names: Str) -> OptionList {
  if names.is_empty() { return [] }
  var options = names.split(',').list().map(name => parse_name(name)).sorted()
  options.dedup()
  OptionList.of(options) else fail Rejection.syntax
}

// A ratio such as "1/3" means one in any three cars.
fn parse_limit(option: Str, ratio: Str) -> Limit {
  (left, some(right)) = ratio.cut('/') else fail Rejection.syntax
  most = CarCount.of(parse_number(left)) else fail Rejection.syntax
  window = CarCount.of(parse_number(right)) else fail Rejection.syntax

  // "3/1" would limit nothing, and is surely "1/3" the wrong way round.
  if most > window { fail Rejection.syntax }
  Limit { option: parse_name(option), most, window }
}

fn parse_order(by: Str, reason: [Str]) -> Order {
  Order { by: parse_name(by), reason: Reason.of(reason.join(" ")) else fail Rejection.syntax }
}

fn parse_layout(lanes: Str, depth: Str, return_places: Str, return_cycles: Str) -> Layout {
  Layout {
    lanes: LaneCount.of(parse_number(lanes)) else fail Rejection.syntax,
    depth: parse_places(depth),
    return_places: parse_places(return_places),
    return_cycles: parse_cycles(return_cycles),
  }
}

fn parse_name(word: Str) -> Name { Name.of(word) else fail Rejection.syntax }

fn parse_number(word: Str) -> Int { word.parse_digits(10) else fail Rejection.syntax }

fn parse_places(word: Str) -> Places { Places.of(parse_number(word)) else fail Rejection.syntax }

fn parse_cycles(word: Str) -> Cycles { Cycles.of(parse_number(word)) else fail Rejection.syntax }
