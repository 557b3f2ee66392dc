// Checks the rules from outside, over random sessions. The observer sees only the protocol's text,
// keeps its own books from the words of SPEC.md, and shares no logic with the machine.
import random
import ./session { ask }
import ./state

type Small = Int where 1 <= it <= 3
type Window = Int where 1 <= it <= 5
type Feature = sunroof | tow

// A body is picked by a number, which wraps round the bodies that have entered.
type Step =
  | arrive(has_sunroof: Bool, has_tow: Bool, due_in: Small, is_held: Bool)
  | fill(mix: u8)
  | depart(times: Small)
  | force(body: u8)
  | hold(body: u8)
  | release(body: u8)
  | pull(body: u8)
  | rejoin(body: u8)
  | scrap(body: u8)
  | limit(feature: Feature, most: Small, window: Window)
  | unlimit(feature: Feature)
  | tick(cycles: Small)
  | trip(cycles: Window)
  | layout(
    lanes: Small,
    depth: Window,
    return_places: Small,
    return_cycles: Small,
    bay_places: Small,
  )
  | empty_bank

type Observer {
  state: state.State = state.State(),
  lane_count: Int = 12,
  depth: Int = 10,
  return_places: Int = 4,
  return_cycles: Int = 8,
  bay_places: Int = 8,
  cycle: Int = 0,
  features: Map<Text, List<Feature>> = Map(),  // Of every body that entered.
  due: Map<Text, Int> = Map(),
  held: Set<Text> = Set(),
  pulled: Set<Text> = Set(),
  bay: List<Text> = [],
  standing: (Text, Text)? = none,  // The ordered body, and how its record should end.
  limits: Map<Feature, (Int, Int)> = Map(),
  returning: List<(Text, Int)> = [],  // Each with the cycle in which it's back.
  last_dig: Int? = none,              // The latest cycle in which a body was dug.
  sent: List<Text> = [],
  scrapped: Map<Text, Text> = Map(),  // Each with the line that SCRAPS should show.
  records: List<Text> = [],           // The line that SENT should show for each car.
  changes: List<Text> = [],           // The lines that CHANGES should show.
}

fn field(line: Str, key: Str) -> Text? {
  prefix = "{key}="
  (try line.words().first_where(word => word.starts_with(prefix))).trim_prefix(prefix)
}

fn split_ids(ids: Str) -> List<Text> { ids.split(',').filter(id => id != "").map(id => "{id}") }

fn Observer.listing(edit self, poll: Str) -> List<Text> {
  ask(edit @state, poll).lines()[1..].map(line => "{line}")
}

// Returns one field of each line in a listing.
fn Observer.column(edit self, poll: Str, key: Str) -> List<Text> {
  @listing(poll).filter_map(line => field(line, key))
}

// The last is the return lane.
fn Observer.lanes(edit self) -> List<List<Text>> {
  @column("LANES", "bodies").map(ids => split_ids(ids))
}

fn Observer.waiting(self) -> List<Text> {
  sent = Set.of(@sent)
  @features.keys().filter(id => not sent.has(id) and not @bay.has(id) and not @scrapped.has(id))
}

fn Observer.has_room(self) -> Bool {
  @features.size - @sent.size - @bay.size - @scrapped.size < @lane_count * @depth
}

// Returns the limits that this body would break if it went next, as a reply lists them.
fn Observer.would_break(self, id: Str) -> Text {
  broken = @limits.filter_map((feature, (most, window)) => {
    others = @sent.last_items(window - 1).count(car => @features[car].has(feature))
    if @features[id].has(feature) and others + 1 > most {
      "{feature.name}:{most}/{window}"
    } else {
      none
    }
  })

  broken.join(",")
}

fn Observer.is_ordered(self, id: Str) -> Bool { @standing is some((ordered, _)) and ordered == id }

fn Observer.may_go(self, id: Str) -> Bool {
  not @held.has(id) and (@is_ordered(id) or @would_break(id) == "")
}

// A trip takes the standing time, and then for as long as ending it would pass another body.
fn Observer.end_of_new_trip(self) -> Int {
  var back = @cycle + @return_cycles
  while @returning.first_where(trip => trip.1 > back) is some(slower) { back = slower.1 }
  back
}

// Sends a command that takes this many cycles if it's accepted, and checks what it did. If it's an
// order, `order` is how its record should end.
fn Observer.run(edit self, command: Str, cycles: Int = 0, order: Text? = none) -> Text {
  before = @lanes()
  reply = ask(edit @state, command)
  if reply.starts_with("OK") { @cycle += cycles } else { expect @lanes() == before }

  came_back = @returning.filter(trip => trip.1 <= @cycle).map(trip => trip.0)
  @returning.retain(trip => trip.1 > @cycle)
  for id in came_back {
    if @pulled.has(id) and @bay.size < @bay_places {
      @pulled.swap_remove(id)
      @bay.push(id)
    }
  }

  var gone = List<Text>()
  if field(reply, "sent") is some(id) {
    @note_sent(id, reply, order)
    gone.push(id)
  }

  if field(reply, "dug") is some(id) {
    expect not @is_ordered(id)
    @returning.push((id, @end_of_new_trip()))
    @last_dig = @cycle
    gone.push(id)
  }

  now = @lanes()
  expect now[now.size - 1] == @returning.map(trip => trip.0) and @returning.size <= @return_places
  for lane in 0..now.size - 1 {
    // Bodies leave a lane only by its front, and join it only at its back.
    stayed = before[lane].filter(id => not gone.has(id))
    expect before[lane].last_items(stayed.size) == stayed
    expect now[lane].first_items(stayed.size) == stayed
    expect now[lane].filter(id => came_back.has(id)) == came_back.filter(id => now[lane].has(id))
    expect now[lane].size <= @depth
  }

  reply
}

fn Observer.note_sent(edit self, id: Str, reply: Str, command_order: Text?) {
  standing = if @is_ordered(id) { @standing.take() } else { none }
  order = command_order else standing.map(it => it.1)
  broken = @would_break(id)
  expect not @held.has(id)
  expect (field(reply, "broke") else "") == broken
  expect broken == "" or order is not none

  @sent.push(id)
  record = "car={@sent.size} cycle={@cycle} body={id} options={names(@features[id])} due={@due[id]}"
  @records.push(if order is some(given) { "{record} broke={broken} {given}" } else { record })
}

fn names(features: [Feature]) -> Text { features.map(feature => feature.name).join(",") }

// How a poll's line for a body in the bank or the bay should end.
fn Observer.fields(self, id: Str) -> Text {
  held = if @pulled.has(id) { "yes pulled=yes" } else if @held.has(id) { "yes" } else { "no" }
  ordered = if @is_ordered(id) { " ordered=yes" } else { "" }
  "body={id} options={names(@features[id])} due={@due[id]} held={held}{ordered}"
}

fn Observer.check_books(edit self) {
  waiting = @waiting()
  in_bank = @lanes().flat_map(lane => lane)
  overdue = (in_bank + @bay).filter(id => @due[id] < @cycle)
  expect @lanes().size == @lane_count + 1
  expect (in_bank + @bay + @sent + @scrapped.keys()).sorted() == @features.keys().sorted()
  expect @column("LANES", "held").flat_map(ids => split_ids(ids)).sorted()
    == waiting.filter(id => @held.has(id)).sorted()
  expect @listing("BAY") == @bay.map(id => "place=bay {@fields(id)}")
  for id in waiting { expect ask(edit @state, "WHERE {id}").ends_with(@fields(id)) }
  for position, (id, back) in @returning {
    line = "place=return position={position + 1} back={back} {@fields(id)}"
    expect ask(edit @state, "WHERE {id}") == "OK {line}"
    expect @due[id] >= @cycle or ask(edit @state, "OVERDUE").lines().has(line)
  }

  expect @listing("SENT") == @records.first_items(500)
  expect @listing("ORDERS") == @records.filter(record => record.contains(" by="))
  expect @listing("SCRAPS") == @scrapped.values().first_items(500)
  expect @listing("CHANGES") == @changes.first_items(500)
  expect @column("OVERDUE", "body") == overdue.sorted_by(id => @due[id])
  expect @listing("LIMITS")
    == @limits.map((feature, (most, window)) => "option={feature.name} limit={most}/{window}")
  expect ask(edit @state, "STATUS")
    == [
      "OK cycle={@cycle} entered={@features.size} waiting={waiting.size} sent={@sent.size}",
      "held={@held.size} overdue={overdue.size} lanes={@lane_count} depth={@depth}",
      "return_places={@return_places} return_cycles={@return_cycles}",
      "bay={@bay.size} scrapped={@scrapped.size} bay_places={@bay_places}",
    ].join(" ")
}

fn Observer.set_layout(
  edit self,
  lanes: Int,
  depth: Int,
  return_places: Int,
  return_cycles: Int,
  bay_places: Int = 8,
) {
  reply = ask(edit @state, "LAYOUT {lanes} {depth} {return_places} {return_cycles} {bay_places}")
  expect reply == if @waiting().is_empty() and @bay.is_empty() { "OK" } else { "ERR occupied" }
  if reply == "OK" {
    (@lane_count, @depth, @bay_places) = (lanes, depth, bay_places)
    (@return_places, @return_cycles) = (return_places, return_cycles)
  }
}

fn Observer.set_trip_time(edit self, cycles: Int) {
  expect @run("TRIP {cycles}") == "OK"
  @return_cycles = cycles
}

fn Observer.arrive(
  edit self,
  has_sunroof: Bool,
  has_tow: Bool,
  due_in: Int,
  is_held: Bool = false,
) {
  id = "B{@features.size}"
  features = Feature.all.filter(feature => if feature is :sunroof { has_sunroof } else { has_tow })
  reply =
    @run("ARRIVE {id} due={due_in} options={names(features)} {if is_held { "held" } else { "" }}")
  expect reply.starts_with("OK") == @has_room()
  if reply.starts_with("OK") {
    @features[id] = features
    @due[id] = @cycle + due_in
    if is_held { @held.add(id) }
  }
}

// Returns the front body of the lane whose stuck body is due first, unless the return lane, which
// is the last of `lanes`, is in use.
fn Observer.blocker_to_dig(self, lanes: [List<Text>]) -> Text? {
  if not lanes[lanes.size - 1].is_empty() { return none }

  var blocker: Text? = none, earliest = Int.max_value()
  for lane in lanes {
    for id in lane {
      is_stuck =
        @cycle - @due[id] > 2 * @lane_count * @depth and @may_go(id) and not @may_go(lane[0])
      if is_stuck and @due[id] < earliest { (blocker, earliest) = (lane[0], @due[id]) }
    }
  }

  blocker
}

// Returns the front body that has a pulled one nearest behind it, or is pulled itself, if the
// return lane has room and the bay has a place to spare. It has to be on hold, unless the stall is
// for spacing.
fn Observer.front_to_dig_for_bay(self, lanes: [List<Text>], stall: Text?) -> Text? {
  returning = lanes[lanes.size - 1]
  if returning.size == @return_places { return none }
  if @bay_places - @bay.size <= returning.count(id => @pulled.has(id)) { return none }

  for position in 0..@depth {
    for lane in lanes[..lanes.size - 1] {
      if lane.get(position) is some(id)
          and @pulled.has(id)
          and (stall == "spacing" or @held.has(lane[0])) {
        return lane[0]
      }
    }
  }

  none
}

// Returns the front body of the ordered body's lane, unless that's the return lane.
fn Observer.front_of_ordered_lane(self, lanes: [List<Text>]) -> Text? {
  (try lanes[..@lane_count].first_where(lane => lane.any(id => @is_ordered(id))))[0]
}

// Checks a dig that wasn't for a body that may go.
fn Observer.check_other_dig(self, dug: Text?, lanes: [List<Text>], stall: Text?) {
  if @front_to_dig_for_bay(lanes, stall) is some(front) {
    expect dug == front
  } else if dug is some(id) {
    expect @held.has(id)
    expect lanes.any(lane => lane.first() == id and lane.any(other => not @held.has(other)))
  }
}

// Returns whether a body was sent.
fn Observer.depart(edit self) -> Bool {
  // A TICK on a copy shows where the bodies stand once the returning ones are back.
  var ahead = Observer { state: copy @state }
  _ = ask(edit ahead.state, "TICK")

  first_choice = @front_of_ordered_lane(ahead.lanes())
  must_send_it = first_choice is some(front) and @may_go(front)

  reply = @run("DEPART", cycles: 1)
  expect @blocker_to_dig(@lanes()) is none
  (sent, dug) = (field(reply, "sent"), field(reply, "dug"))
  expect sent == first_choice or not must_send_it

  lanes = ahead.lanes().map(lane => lane.filter(id => id != sent))
  wanted = lanes[..@lane_count].filter(lane => lane.any(id => @may_go(id)))
  if @front_of_ordered_lane(lanes) is some(front) and not @may_go(front) {
    expect dug == if lanes[@lane_count].size < @return_places { front } else { none }
  } else if sent is not none and @blocker_to_dig(lanes) is some(blocker) {
    expect dug == blocker
  } else if sent is none and not wanted.is_empty() {
    expect dug is none or wanted.any(lane => lane[0] == dug)
  } else {
    @check_other_dig(dug, lanes, field(reply, "stall"))
  }

  if sent is not none { return true }

  stall = field(reply, "stall") else panic("DEPART gave {reply}")
  waiting = @waiting()
  expect (stall == "empty") == waiting.is_empty()
  expect (stall == "held") == (not waiting.is_empty() and waiting.all(id => @held.has(id)))
  expect (stall == "blocked") == waiting.any(id => @may_go(id))
  false
}

fn Observer.force(edit self, id: Str) -> Bool {
  is_at_front = @lanes()[..@lane_count].any(lane => lane.first() == id)
  refusal: Text? = if not @waiting().has(id) {
    @misplaced(id)
  } else if @held.has(id) {
    "ERR held"
  } else if @standing is not none and not @is_ordered(id) and not is_at_front {
    "ERR pending"
  } else {
    none
  }

  (name, reason) = ("engineer{@cycle}", "{id} is urgent")
  order = "by={name} reason={reason}"
  reply = @run("FORCE {id} {name} {reason}", cycles: 1, order: order)
  if refusal is not none {
    expect reply == refusal
    return false
  }

  expect reply.starts_with("OK") and (field(reply, "sent") else id) == id
  if reply.contains("sent=") { return true }

  expect not is_at_front
  @standing = (id, order)
  false
}

fn Observer.note_hold(edit self, id: Str) {
  @held.add(id)
  if @is_ordered(id) { @standing = none }
}

fn Observer.release(edit self, id: Str) {
  is_allowed = @waiting().has(id) or @bay.has(id)
  expect (@run("RELEASE {id}") == "OK") == is_allowed
  @held.swap_remove(id)
  @pulled.swap_remove(id)
}

// Returns the refusal that's due if the body isn't where a command needs it.
fn Observer.misplaced(self, id: Str) -> Text {
  if not @features.has(id) { return "ERR missing" }
  if @scrapped.has(id) { return "ERR scrapped" }
  if @sent.has(id) { "ERR left" } else { "ERR place" }
}

fn Observer.pull(edit self, id: Str) {
  reply = @run("PULL {id}")
  expect reply == if @waiting().has(id) { "OK" } else { @misplaced(id) }
  if reply == "OK" {
    @note_hold(id)
    @pulled.add(id)
  }
}

fn Observer.rejoin(edit self, id: Str) {
  reply = @run("REJOIN {id}")
  if not @bay.has(id) {
    expect reply == @misplaced(id)
  } else if @has_room() {
    lane = @lanes().find_where(lane => lane.last() == id) else panic("{id} is at no lane's back")
    expect reply == "OK lane={lane + 1}"
    @bay.retain(other => other != id)
  } else {
    expect reply == "ERR full"
  }
}

fn Observer.scrap(edit self, id: Str) {
  reply = @run("SCRAP {id} inspector{@cycle} {id} is bent")
  expect reply == if @bay.has(id) { "OK" } else { @misplaced(id) }
  if reply != "OK" { return }

  @bay.retain(other => other != id)
  @held.swap_remove(id)
  when = "scrap={@scrapped.size + 1} cycle={@cycle}"
  body = "body={id} options={names(@features[id])} due={@due[id]}"
  @scrapped[id] = "{when} {body} by=inspector{@cycle} reason={id} is bent"
}

fn Observer.pick(self, body: u8) -> Text { "B{Int(body) % max(@features.size, 1)}" }

fn Observer.ratio(self, feature: Feature) -> Text {
  (most, window) = @limits.get(feature) else return "none"
  "{most}/{window}"
}

// Notes the limit that the machine has accepted for a feature, or that it has none now.
fn Observer.note_limit(edit self, feature: Feature, limit: (Int, Int)?) {
  from = @ratio(feature)
  if limit is some(given) { @limits[feature] = given } else { @limits.swap_remove(feature) }
  to = @ratio(feature)
  if from == to { return }

  when = "change={@changes.size + 1} cycle={@cycle} cars={@sent.size}"
  @changes.push("{when} option={feature.name} from={from} to={to}")
}

fn Observer.take_step(edit self, step: Step) {
  match step {
    :arrive(has_sunroof, has_tow, due_in, is_held) => @arrive(has_sunroof, has_tow, due_in, is_held)
    :fill(mix) => for n in 0..4 {
      @arrive(((mix >> n) & 1) == 0, ((mix >> (n + 4)) & 1) == 1, 9)
    }
    :depart(times) => for _ in 0..times { _ = @depart() }
    :force(body) => _ = @force(@pick(body))
    :hold(body) => if @run("HOLD {@pick(body)}") == "OK" { @note_hold(@pick(body)) }
    :release(body) => @release(@pick(body))
    :pull(body) => @pull(@pick(body))
    :rejoin(body) => @rejoin(@pick(body))
    :scrap(body) => @scrap(@pick(body))
    :limit(feature, most, window) => {
      if @run("LIMIT {feature.name} {most}/{window}") == "OK" {
        @note_limit(feature, (most, window))
      }
    }
    :unlimit(feature) => if @run("UNLIMIT {feature.name}") == "OK" { @note_limit(feature, none) }
    :tick(cycles) => _ = @run("TICK {cycles}", cycles)
    :trip(cycles) => @set_trip_time(cycles)
    :layout(lanes, depth, places, cycles, bay) => @set_layout(lanes, depth, places, cycles, bay)
    :empty_bank => {
      for id in @held.keys() { @release(id) }
      for id in copy @bay { @scrap(id) }
      @drain()
    }
  }
}

// Asks until a body is sent, with an order only if no body may go without one, and runs `meanwhile`
// after each stall. Returns false if there's no body that isn't on hold.
fn Observer.get_one_out(edit self, meanwhile: fn(edit Observer)) -> Bool {
  last = @waiting().last_where(id => not @held.has(id)) else return false
  needs_order = not @waiting().any(id => @may_go(id))

  // At worst, the body has to come back, and then each one ahead of it waits for the return lane.
  deadline = @end_of_new_trip() + @depth * @return_cycles + 1
  while not (if needs_order { @force(last) } else { @depart() }) {
    meanwhile(edit self)
    @skip_long_wait()
    expect @cycle < deadline
  }

  true
}

// A trip can take a million cycles, which is too many to ask for one by one.
fn Observer.skip_long_wait(edit self) {
  (_, back) = @returning.first() else return
  cycles = back - @cycle - 1
  if cycles > 10 and @last_dig != @cycle { _ = @run("TICK {cycles}", cycles) }
}

// Empties the bank of all but the held bodies.
fn Observer.drain(edit self) {
  while @get_one_out(_ => {}) {}
}

test "the rules hold through any session, and the bank never jams" (
  lanes: Small,
  depth: Window,
  return_places: Small,
  return_cycles: Small,
  bay_places: Small,
  steps: List<Step>,
) {
  var observer = Observer {}
  observer.set_layout(lanes, depth, return_places, return_cycles, bay_places)
  observer.take_step(:limit(:sunroof, 1, 3))
  for step in steps {
    observer.take_step(step)
    observer.check_books()
  }

  observer.drain()
  observer.check_books()
}

// The due cycles are close together, so that they tie, and the bodies become long overdue one after
// another as the bank empties.
test "the right body is dug in a bank that's running late" (
  lanes: Window,
  depth: Window,
  return_places: Small,
  return_cycles: Small,
  seed: u64,
) {
  set_time_limit(120s)
  var observer = Observer {}, rng = random.new(seed)
  observer.set_layout(lanes, depth, return_places, return_cycles)
  for _ in 0..lanes * depth {
    (has_sunroof, has_tow) = (rng.below(2) == 0, rng.below(3) == 0)
    observer.arrive(has_sunroof, has_tow, 1 + rng.below(4), is_held: rng.below(6) == 0)
  }

  observer.take_step(:limit(:sunroof, 1, 3))
  observer.take_step(:limit(:tow, 1, 2))
  _ = observer.run("TICK {2 * lanes * depth}", 2 * lanes * depth)
  observer.drain()
  observer.check_books()
}

// These steps mostly name a body that's still there, which the steps above seldom do for long.
test "the rules hold while many bodies are pulled" (
  lanes: Small,
  depth: Window,
  return_places: Small,
  return_cycles: Small,
  bay_places: Small,
  seed: u64,
) {
  set_time_limit(120s)
  var observer = Observer {}, rng = random.new(seed)
  observer.set_layout(lanes, depth, return_places, return_cycles, bay_places)
  observer.take_step(:limit(:sunroof, 1, 2))
  for _ in 0..40 {
    observer.arrive(rng.below(3) == 0, false, 1 + rng.below(4), is_held: rng.below(5) == 0)
    present = observer.waiting() + observer.bay
    id = present[rng.below(present.size)]
    match rng.below(8) {
      0..=2 => observer.pull(id)
      3 => observer.release(id)
      4 => _ = observer.force(id)
      5 => observer.rejoin(id)
      else => observer.scrap(id)
    }

    _ = observer.depart()
    observer.check_books()
  }

  observer.drain()
  observer.check_books()
}

// Most of these bodies are on hold, so the return lane is busy, and quick trips often begin behind
// slow ones.
test "the rules hold while the trip time keeps changing, and the bank never jams" (
  lanes: Small,
  depth: Window,
  return_places: Window,
  bay_places: Small,
  seed: u64,
) {
  set_time_limit(120s)
  var observer = Observer {}, rng = random.new(seed)
  observer.set_layout(lanes, depth, return_places, 1, bay_places)
  observer.take_step(:limit(:sunroof, 1, 2))
  for _ in 0..30 {
    for _ in 0..2 {
      observer.arrive(rng.below(3) == 0, false, 1, is_held: rng.below(3) > 0)
    }

    observer.set_trip_time(if rng.below(12) == 0 { 1_000_000 } else { 1 + rng.below(8) })
    observer.check_books()

    present = observer.waiting() + observer.bay
    id = present[rng.below(present.size)]
    match rng.below(6) {
      0 => observer.pull(id)
      1 => observer.release(id)
      2 => _ = observer.force(id)
      3 => _ = observer.get_one_out(_ => {})
      else => _ = observer.depart()
    }
  }

  observer.drain()
  observer.check_books()
}

// Fills the bank with bodies of all kinds, a few of them on hold.
fn Observer.fill_up(edit self, edit rng: random.Rng) {
  while @has_room() {
    @arrive(rng.below(2) == 0, rng.below(3) == 0, 1 + rng.below(4), is_held: rng.below(8) == 0)
  }
}

fn Observer.pick_unheld(self, edit rng: random.Rng) -> Text? {
  unheld = @waiting().filter(id => not @held.has(id))
  if unheld.is_empty() { none } else { unheld[rng.below(unheld.size)] }
}

// At worst, a body has to come back, and then each one ahead of it waits for the return lane, and
// for one more cycle if the car just sent has made room for it.
fn Observer.deadline_for_order(self) -> Int { @end_of_new_trip() + @depth * (@return_cycles + 1) }

// Each turn is an order for a body, or a DEPART if it names none. The callers keep to their rhythm,
// as scripts would, until every body that they name has left.
test "however orders and departures take turns, the bank never jams" (
  lanes: Small,
  depth: Window,
  return_places: Small,
  return_cycles: Small,
  seed: u64,
) {
  set_time_limit(120s)
  var observer = Observer {}, rng = random.new(seed)
  observer.set_layout(lanes, depth, return_places, return_cycles)
  observer.take_step(:limit(:sunroof, 1, 2))
  for _ in 0..5 {
    observer.fill_up(edit rng)
    turns = List.filled_by(2 + rng.below(3), _ => {
      if rng.below(2) == 0 { observer.pick_unheld(edit rng) } else { none }
    })

    var deadline = observer.deadline_for_order()
    while turns.any(turn => turn is some(id) and not observer.sent.has(id)) {
      for turn in turns {
        is_sent = if turn is some(id) { observer.force(id) } else { observer.depart() }
        if is_sent { deadline = observer.deadline_for_order() }
      }

      expect observer.cycle < deadline + turns.size
    }

    observer.check_books()
  }
}

test "an ordered body leaves in good time, whether or not the order is repeated" (
  lanes: Small,
  depth: Window,
  return_places: Small,
  return_cycles: Small,
  is_repeated: Bool,
  seed: u64,
) {
  set_time_limit(120s)
  var observer = Observer {}, rng = random.new(seed)
  observer.set_layout(lanes, depth, return_places, return_cycles)
  observer.take_step(:limit(:sunroof, 1, 2))
  observer.take_step(:limit(:tow, 1, 3))
  for _ in 0..5 {
    observer.fill_up(edit rng)
    id = observer.pick_unheld(edit rng) else break
    deadline = observer.deadline_for_order()
    _ = observer.force(id)
    while not observer.sent.has(id) {
      expect observer.cycle < deadline
      observer.fill_up(edit rng)
      _ = if is_repeated and rng.below(2) == 0 { observer.force(id) } else { observer.depart() }
      observer.check_books()
    }
  }
}

type Large = Int where 1 <= it <= 32
type TripCycles = Int where 1 <= it <= 1_000_000

// Most of these can't go, so there's a lot of digging for the few that can.
fn Observer.arrive_at_random(edit self, edit rng: random.Rng) {
  is_plain = rng.below(@lane_count * @depth / 4 + 2) == 0
  @arrive(not is_plain, rng.below(4) == 0, 1 + rng.below(200), is_held: rng.below(5) == 0)
}

fn run_busy_shift(lanes: Int, depth: Int, return_places: Int, return_cycles: Int, seed: u64) {
  var observer = Observer {}, rng = random.new(seed)
  observer.set_layout(lanes, depth, return_places, return_cycles)

  // The limits come after the bodies, so that the machine can't have sorted them.
  for _ in 0..lanes * depth * 3 / 4 { observer.arrive_at_random(edit rng) }
  observer.take_step(:limit(:sunroof, 1, 4))
  observer.take_step(:limit(:tow, 2, 5))

  for _ in 0..10 {
    observer.arrive_at_random(edit rng)
    _ = observer.get_one_out(it => it.arrive_at_random(edit rng))
  }

  observer.check_books()
}

test "no layout jams while bodies keep arriving" (
  lanes: Large,
  depth: Large,
  return_places: Large,
  return_cycles: TripCycles,
  seed: u64,
) {
  set_time_limit(120s)
  run_busy_shift(lanes, depth, return_places, return_cycles, seed)
}

test "the default layout doesn't jam while bodies keep arriving" (seed: u64) {
  set_time_limit(120s)
  run_busy_shift(12, 10, 4, 8, seed)
}

test "the most extreme layouts don't jam while bodies keep arriving" {
  set_time_limit(120s)
  run_busy_shift(each(1, 32), each(1, 32), each(1, 32), each(1, 1_000_000), seed: 1)
}
