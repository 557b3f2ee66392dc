import random
import ./bank { Layout }
import ./session { after, ask, prepare }
import ./state { Arrival }

// The five options of the usual car sequencing benchmark, and the percentage of bodies with each.
table Feature | ratio: Str | percent: Int {
  sunroof     | "1/2"      | 40
  radar       | "2/3"      | 53
  tow         | "1/3"      | 26
  leather     | "2/5"      | 32
  hybrid      | "1/5"      | 16
}

data Shift { orders: Int = 0, lost_cycles: Int = 0, late_bodies: Int = 0 }

// Runs a shift, in which the paint shop keeps this many bodies in the bank's 120 places, one body
// in fifty is held for a while, and the supervisor gives an order only if nothing else would help.
fn run_shift(seed: u64, cycles: Int = 2_000, bodies: Int = 101) -> Shift {
  var state = after([]), rng = random.new(seed), shift = Shift {}
  var releases = Map<Int, List<Text>>()
  for feature in Feature.all {
    prepare(edit state, ["LIMIT {feature.name} {feature.ratio}"])
  }

  for cycle in 0..cycles {
    while state.bank.size() < bodies {
      id = "B{state.entered}"
      options = Feature.all.filter(feature => rng.below(100) < feature.percent)
      prepare(edit state, ["ARRIVE {id} options={options.map(it => it.name).join(",")}"])
      if rng.below(50) == 0 {
        prepare(edit state, ["HOLD {id}"])
        releases.get_or_insert(cycle + 60, []).push(id)
      }
    }

    for id in releases.get(cycle) else [] { prepare(edit state, ["RELEASE {id}"]) }
    var command = "DEPART"
    if stall(state.bank) is :spacing {
      oldest =
        state.bank.bodies().filter(body => not state.bank.is_held(body.id)).min_by(body => body.due)
      command = "FORCE {oldest?.id else panic("some body isn't held")} ann stuck"
    }

    if ask(edit state, command).contains("stall=") { shift.lost_cycles += 1 }
  }

  for departure in state.departures.all().values() {
    if departure.order is not none { shift.orders += 1 }
    if departure.body.is_overdue_at(departure.cycle) { shift.late_bodies += 1 }
  }

  shift
}

// Just filling the shortest lane and emptying the longest loses about 450 cycles, with 200 bodies
// late.
test "the default bank keeps the line running on a demanding mix" {
  shift = run_shift(each(u64(1), u64(2), u64(3)))
  expect shift.orders == 0 and shift.late_bodies <= 1
  expect shift.lost_cycles <= 20
}

// When late bodies always went first, these shifts clogged the bank, and lost over 2,000 cycles.
test "the bank recovers from a run of demanding bodies" {
  set_time_limit(120s)
  shift = run_shift(each(u64(2), u64(4), u64(8)), cycles: 10_000)
  expect shift.orders == 0 and shift.late_bodies <= 100
  expect shift.lost_cycles <= 250
}

// README.md's table of stalls is of the shifts with seeds 1 to 30, and these are the worst of each
// row. If the planner's choices change, measure the table again.
test "the worst shifts stall as often as README.md says" {
  set_time_limit(120s)
  (bodies, seed, lost_cycles) = each((60, 8, 142), (101, 22, 249), (110, 17, 491), (120, 25, 997))
  expect run_shift(u64(seed), cycles: 10_000, bodies: bodies).lost_cycles == lost_cycles
}

test "like bodies share a lane, and none is put behind a hold" {
  var state = after(["LIMIT tow 1/3"])
  expect ask(edit state, "ARRIVE A options=tow") == "OK lane=1"
  expect ask(edit state, "ARRIVE B") == "OK lane=2"
  expect ask(edit state, "ARRIVE C options=red,tow") == "OK lane=1"
  expect ask(edit state, "ARRIVE D held") == "OK lane=3"
  expect ask(edit state, "HOLD B") == "OK"
  expect ask(edit state, "ARRIVE E") == "OK lane=4"
}

test "a demanding body goes before a plain one, unless that one is running late" {
  (due_in, first) = each((100, "tow"), (2, "plain"))
  var state = after(["LIMIT tow 1/3", "ARRIVE plain due={due_in}", "ARRIVE tow options=tow"])
  expect ask(edit state, "DEPART") == "OK cycle=1 sent={first}"
}

// Sunroofs and tow bars come in turn, which the line can just keep up with.
test "a plain body isn't passed over for ever while the bank is busy with demanding ones" {
  var state = after(["LIMIT sunroof 1/2", "LIMIT tow 1/2", "ARRIVE plain"])
  for n in 0..4 { prepare(edit state, ["ARRIVE extra{n} options=tow"]) }

  for _ in 0..1_000 {
    while state.bank.size() < 100 {
      option = ["tow", "sunroof"][state.entered % 2]
      prepare(edit state, ["ARRIVE B{state.entered} options={option}"])
    }

    expect ask(edit state, "DEPART").contains("sent=")
  }

  expect ask(edit state, "WHERE plain")
    == "OK place=assembly car=481 cycle=481 body=plain options= due=240"
}

// Every car has one of the two options, so the limits never let go a body that has both.
test "a body isn't left behind one that can never go, while the line keeps running" {
  var state = after(["LAYOUT 6 8 4 8", "LIMIT sunroof 1/2", "LIMIT tow 1/2"])
  for _ in 0..1_000 {
    while state.bank.size() < 40 {
      if state.entered == 100 { prepare(edit state, ["ARRIVE rare options=sunroof,tow"]) }
      option = ["tow", "sunroof"][state.entered % 2]
      prepare(edit state, ["ARRIVE B{state.entered} options={option}"])
    }

    prepare(edit state, ["DEPART"])

    // A body is due after 96 cycles and long overdue after 96 more, which leaves as long to dig.
    expect state.bank.bodies().all(body => body.id == "rare" or state.bank.cycle <= body.due + 192)
  }
}

type Lanes = Int where 1 <= it <= 8
type Depth = Int where 1 <= it <= 3

// Each body that leaves is replaced by a like one, so the machine can keep up whichever rhythm it
// falls into. Counted in bankfuls of cycles, a body is due after two and long overdue after two
// more, and the bodies that came before it can take one more.
test "no front body that may go is passed over for ever" (lanes: Lanes, depth: Depth, seed: u64) {
  set_time_limit(120s)
  var state = after([]), rng = random.new(seed), chances = Map<Text, Int>()
  state.set_layout(Layout { lanes, depth, return_places: 2, return_cycles: 2 })
  for option in ["sunroof", "tow"] {
    window = 2 + rng.below(3)
    expect ask(edit state, "LIMIT {option} {1 + rng.below(window - 1)}/{window}") == "OK"
  }

  for n in 0..lanes * depth {
    options = ["sunroof", "tow"].filter(_ => rng.below(2) == 0)
    prepare(edit state, ["ARRIVE B{n} options={options.join(",")}"])
  }

  for _ in 0..12 * lanes * depth {
    for lane in state.bank.lanes {
      body = lane.first() else continue
      if state.bank.limits.any(limit => limit.is_broken_by(body, state.bank.recent)) { continue }
      chances.increment(body.id)
      expect chances[body.id] <= 5 * lanes * depth
    }

    if state.depart().outcome is :sent(departure) {
      _ = state.arrive(Arrival { id: "B{state.entered}", options: departure.body.options })
    }
  }
}
