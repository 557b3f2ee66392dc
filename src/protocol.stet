// Parses a line into a request. README.md describes the protocol.
import ./bank { Cycles, LaneCount, Layout, Order, Places, Reason, ScrapNote }
import ./body { BodyId, Name, OptionList, OptionName }
import ./rejection { Rejection }
import ./spacing { CarCount, Limit }
import ./state { Arrival }

pub type Request = command(Command) | poll(Poll)

pub type Command =
  | arrive(arrival: Arrival)
  | depart
  | force(id: BodyId, order: Order)
  | tick(cycles: Cycles)
  | hold(id: BodyId)
  | release(id: BodyId)
  | pull(id: BodyId)
  | rejoin(id: BodyId)
  | scrap(id: BodyId, note: ScrapNote)
  | set_limit(limit: Limit)
  | remove_limit(option: OptionName)
  | set_layout(layout: Layout)
  | set_trip_time(cycles: Cycles)

pub type Poll =
  | status
  | lanes
  | overdue
  | limits
  | bay
  | locate(id: BodyId)
  | sent(after: Int)
  | orders(after: Int)
  | changes(after: Int)
  | scraps(after: Int)

pub fn parse(line: [u8]) -> Request {
  // No line gives an order, scraps a body or lifts a hold, unless it says so and names the body.
  spec said = line.word_list()
  claim if succeeds and result is :command(:force(id, order)) {
    said.size >= 3 and said[0] == "FORCE" and said[1] == id and said[2] == order.by
  }

  claim if succeeds and result is :command(:scrap(id, note)) {
    said.size >= 3 and said[0] == "SCRAP" and said[1] == id and said[2] == note.by
  }

  claim if succeeds and result is :command(:release(id)) {
    said.size == 2 and said[0] == "RELEASE" and said[1] == id
  }

  text = line.utf8() else fail why_not_text(line)
  parse_words(text.words().list())
}

// The first word alone decides whether a line is unknown, which closes the connection. Whatever is
// wrong after a known one is a matter of syntax.
fn parse_words(words: [Str]) -> Request {
  verb = words.first() else fail Rejection.unknown
  rest = words[1..]
  match verb {
    "ARRIVE" => :command(:arrive(parse_arrival(rest)))
    "DEPART" => with_no_arguments(rest, :command(:depart))
    "FORCE" => {
      [id, by, ..] = rest else fail Rejection.syntax
      order = Order { by: parse_name(by), reason: parse_reason(rest[2..]) }
      :command(:force(parse_name(id), order))
    }
    "TICK" => :command(:tick(if rest.is_empty() { 1 } else { parse_cycles(only(rest)) }))
    "HOLD" => :command(:hold(parse_name(only(rest))))
    "RELEASE" => :command(:release(parse_name(only(rest))))
    "PULL" => :command(:pull(parse_name(only(rest))))
    "REJOIN" => :command(:rejoin(parse_name(only(rest))))
    "SCRAP" => {
      [id, by, ..] = rest else fail Rejection.syntax
      note = ScrapNote { by: parse_name(by), reason: parse_reason(rest[2..]) }
      :command(:scrap(parse_name(id), note))
    }
    "LIMIT" => :command(:set_limit(parse_limit(rest)))
    "UNLIMIT" => :command(:remove_limit(parse_name(only(rest))))
    "LAYOUT" => :command(:set_layout(parse_layout(rest)))
    "TRIP" => :command(:set_trip_time(parse_cycles(only(rest))))
    "STATUS" => with_no_arguments(rest, :poll(:status))
    "LANES" => with_no_arguments(rest, :poll(:lanes))
    "OVERDUE" => with_no_arguments(rest, :poll(:overdue))
    "LIMITS" => with_no_arguments(rest, :poll(:limits))
    "BAY" => with_no_arguments(rest, :poll(:bay))
    "WHERE" => :poll(:locate(parse_name(only(rest))))
    "SENT" => :poll(:sent(parse_page(rest)))
    "ORDERS" => :poll(:orders(parse_page(rest)))
    "CHANGES" => :poll(:changes(parse_page(rest)))
    "SCRAPS" => :poll(:scraps(parse_page(rest)))
    else => fail Rejection.unknown
  }
}

// A line that isn't UTF-8 is always refused, but it's unknown only if its first word is.
fn why_not_text(line: [u8]) -> Rejection {
  _ = parse_words(line.utf8_lossy().words().list()) catch reason { return reason }
  :syntax
}

fn with_no_arguments(arguments: [Str], take request: Request) -> Request {
  if not arguments.is_empty() { fail Rejection.syntax }
  request
}

fn only(arguments: [Str]) -> Str {
  [argument] = arguments else fail Rejection.syntax
  argument
}

// Returns the number that a page of records starts after.
fn parse_page(arguments: [Str]) -> Int {
  if arguments.is_empty() { 0 } else { parse_number(only(arguments)) }
}

// The details after the id may come in any order, but each only once.
fn parse_arrival(arguments: [Str]) -> Arrival {
  [id, ..] = arguments else fail Rejection.syntax
  var options: OptionList? = none, due_in: Cycles? = none, is_held = false
  for detail in arguments[1..] {
    match detail.cut('=') {
      ("options", some(names)) if options is none => options = parse_options(names)
      ("due", some(cycles)) if due_in is none => due_in = parse_cycles(cycles)
      ("held", none) if not is_held => is_held = true
      else => fail Rejection.syntax
    }
  }

  Arrival { id: parse_name(id), options: options else [], due_in, is_held }
}

// An option that's named twice counts once.
fn parse_options(names: Str) -> OptionList {
  if names.is_empty() { return [] }
  var options = names.split(',').list().map(name => parse_name(name)).sorted()
  options.dedup()
  OptionList.of(options) else fail Rejection.syntax
}

// A ratio such as "1/3" means one in any three cars.
fn parse_limit(arguments: [Str]) -> Limit {
  [option, ratio] = arguments else fail Rejection.syntax
  (left, some(right)) = ratio.cut('/') else fail Rejection.syntax
  most = CarCount.of(parse_number(left)) else fail Rejection.syntax
  window = CarCount.of(parse_number(right)) else fail Rejection.syntax

  // "3/1" would limit nothing, and is surely "1/3" the wrong way round.
  if most > window { fail Rejection.syntax }
  Limit { option: parse_name(option), most, window }
}

fn parse_reason(words: [Str]) -> Reason { Reason.of(words.join(" ")) else fail Rejection.syntax }

fn parse_layout(arguments: [Str]) -> Layout {
  [lanes, depth, return_places, return_cycles, ..] = arguments else fail Rejection.syntax
  var layout = Layout {
    lanes: LaneCount.of(parse_number(lanes)) else fail Rejection.syntax,
    depth: parse_places(depth),
    return_places: parse_places(return_places),
    return_cycles: parse_cycles(return_cycles),
  }

  if arguments.size > 4 { layout.bay_places = parse_places(only(arguments[4..])) }
  layout
}

fn parse_name(word: Str) -> Name { Name.of(word) else fail Rejection.syntax }

fn parse_number(word: Str) -> Int { word.parse_digits(10) else fail Rejection.syntax }

fn parse_places(word: Str) -> Places { Places.of(parse_number(word)) else fail Rejection.syntax }

fn parse_cycles(word: Str) -> Cycles { Cycles.of(parse_number(word)) else fail Rejection.syntax }
