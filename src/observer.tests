// Checks the rules from outside, over random sessions. The observer sees only the protocol's text,
// keeps its own books from the words of SPEC.md, and shares no logic with the machine.
import ./session { after, ask }
import ./state

type Small = Int where 1 <= it <= 3
type Window = Int where 1 <= it <= 5
type Feature = sunroof | tow

// A body is picked by a number, which wraps round the bodies that have entered.
type Step =
  | arrive(has_sunroof: Bool, has_tow: Bool, due_in: Small)
  | fill(mix: u8)
  | depart(times: Small)
  | force(body: u8)
  | hold(body: u8)
  | release(body: u8)
  | limit(feature: Feature, most: Small, window: Window)
  | unlimit(feature: Feature)
  | tick(cycles: Small)

type Observer {
  state: state.State,
  capacity: Int,
  return_places: Int,
  return_cycles: Int,
  cycle: Int = 0,
  features: Map<Text, List<Feature>> = Map(),  // Of every body that entered.
  due: Map<Text, Int> = Map(),
  held: Set<Text> = Set(),
  limits: Map<Feature, (Int, Int)> = Map(),
  returning: List<(Text, Int)> = [],  // Each with the cycle in which it's back.
  sent: List<Text> = [],
  ordered: List<Text> = [],
}

fn field(line: Str, key: Str) -> Text? {
  prefix = "{key}="
  (try line.words().first_where(word => word.starts_with(prefix))).trim_prefix(prefix)
}

// Returns one field of each line in a listing.
fn Observer.column(edit self, poll: Str, key: Str) -> List<Text> {
  ask(edit @state, poll).lines().filter_map(line => field(line, key))
}

// The last is the return lane.
fn Observer.lanes(edit self) -> List<List<Text>> {
  @column("LANES", "bodies").map(ids => ids.split(',').filter(id => id != "").map(id => "{id}"))
}

fn Observer.waiting(self) -> List<Text> { @features.keys().filter(id => not @sent.has(id)) }

fn Observer.would_break_a_limit(self, id: Str) -> Bool {
  line = @sent + ["{id}"]
  @limits.any((feature, (most, window)) => {
    @features[id].has(feature)
      and line.last_items(window).count(car => @features[car].has(feature)) > most
  })
}

fn Observer.may_go(self, id: Str) -> Bool { not @held.has(id) and not @would_break_a_limit(id) }

// Sends a command that takes this many cycles if it's accepted, and checks what it did.
fn Observer.run(edit self, command: Str, cycles: Int = 0) -> Text {
  before = @lanes()
  reply = ask(edit @state, command)
  if reply.starts_with("OK") { @cycle += cycles } else { expect @lanes() == before }

  came_back = @returning.filter(trip => trip.1 <= @cycle).map(trip => trip.0)
  @returning.retain(trip => trip.1 > @cycle)
  var gone = List<Text>()
  if field(reply, "sent") is some(id) {
    @note_sent(id, reply, is_ordered: command.starts_with("FORCE"))
    gone.push(id)
  }

  if field(reply, "dug") is some(id) {
    @returning.push((id, @cycle + @return_cycles))
    gone.push(id)
  }

  now = @lanes()
  expect now[now.size - 1] == @returning.map(trip => trip.0) and @returning.size <= @return_places
  for lane in 0..now.size - 1 {
    // Bodies leave a lane only by its front, and join it only at its back.
    stayed = before[lane].filter(id => not gone.has(id))
    expect before[lane].last_items(stayed.size) == stayed
    expect now[lane].first_items(stayed.size) == stayed
    expect now[lane].filter(id => came_back.has(id)) == came_back.filter(id => now[lane].has(id))
    expect now[lane].size * (now.size - 1) <= @capacity
  }

  reply
}

fn Observer.note_sent(edit self, id: Str, reply: Str, is_ordered: Bool) {
  expect not @held.has(id)
  expect reply.contains("broke=") == @would_break_a_limit(id)
  if is_ordered { @ordered.push(id) } else { expect not @would_break_a_limit(id) }
  @sent.push(id)
}

fn Observer.check_books(edit self) {
  expect (@lanes().flat_map(lane => lane) + @sent).sorted() == @features.keys().sorted()
  expect @column("SENT", "body") == @sent
  expect @column("ORDERS", "body") == @ordered
  expect @column("OVERDUE", "body").sorted() == @waiting().filter(id => @due[id] < @cycle).sorted()
}

fn Observer.arrive(edit self, has_sunroof: Bool, has_tow: Bool, due_in: Int) {
  id = "B{@features.size}"
  features = Feature.all.filter(feature => if feature is :sunroof { has_sunroof } else { has_tow })
  reply = @run("ARRIVE {id} due={due_in} options={features.map(it => it.name).join(",")}")
  expect reply.starts_with("OK") == (@waiting().size < @capacity)
  if reply.starts_with("OK") {
    @features[id] = features
    @due[id] = @cycle + due_in
  }
}

// Returns whether a body was sent.
fn Observer.depart(edit self) -> Bool {
  stall = field(@run("DEPART", cycles: 1), "stall") else return true
  waiting = @waiting()
  expect (stall == "empty") == waiting.is_empty()
  expect (stall == "held") == (not waiting.is_empty() and waiting.all(id => @held.has(id)))
  expect (stall == "blocked") == waiting.any(id => @may_go(id))
  false
}

fn Observer.force(edit self, id: Str) -> Bool {
  is_allowed = @waiting().has(id) and not @held.has(id)
  reply = @run("FORCE {id} ann urgent", cycles: 1)
  expect reply.starts_with("OK") == is_allowed
  expect (field(reply, "sent") else id) == id
  reply.contains("sent=")
}

fn Observer.pick(self, body: u8) -> Text { "B{Int(body) % max(@features.size, 1)}" }

fn Observer.take_step(edit self, step: Step) {
  match step {
    :arrive(has_sunroof, has_tow, due_in) => @arrive(has_sunroof, has_tow, due_in)
    :fill(mix) => for n in 0..4 {
      @arrive(((mix >> n) & 1) == 0, ((mix >> (n + 4)) & 1) == 1, 9)
    }
    :depart(times) => for _ in 0..times { _ = @depart() }
    :force(body) => _ = @force(@pick(body))
    :hold(body) => if @run("HOLD {@pick(body)}") == "OK" { @held.add(@pick(body)) }
    :release(body) => if @run("RELEASE {@pick(body)}") == "OK" { @held.swap_remove(@pick(body)) }
    :limit(feature, most, window) => {
      if @run("LIMIT {feature.name} {most}/{window}") == "OK" { @limits[feature] = (most, window) }
    }
    :unlimit(feature) => if @run("UNLIMIT {feature.name}") == "OK" { @limits.swap_remove(feature) }
    :tick(cycles) => _ = @run("TICK {cycles}", cycles)
  }
}

// Empties the bank of all but the held bodies, with an order only when no body may go without one.
fn Observer.drain(edit self, depth: Int) {
  // At worst, the body has to come back, and then each one ahead of it waits for the return lane.
  patience = (depth + 1) * @return_cycles + 1
  while @waiting().first_where(id => not @held.has(id)) is some(first) {
    needs_order = not @waiting().any(id => @may_go(id))
    var cycles = 1
    while not (if needs_order { @force(first) } else { @depart() }) {
      cycles += 1
      expect cycles <= patience
    }
  }
}

test "the rules hold through any session, and the bank never jams" (
  lanes: Small,
  depth: Window,
  return_places: Small,
  return_cycles: Small,
  steps: List<Step>,
) {
  var observer = Observer {
    state: after(["LAYOUT {lanes} {depth} {return_places} {return_cycles}"]),
    capacity: lanes * depth,
    return_places,
    return_cycles,
  }

  observer.take_step(:limit(:sunroof, 1, 3))
  for step in steps {
    observer.take_step(step)
    observer.check_books()
  }

  observer.drain(depth)
  observer.check_books()
}
