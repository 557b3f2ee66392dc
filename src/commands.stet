// Carries out a command, and words its reply. The State is a draft, which is discarded if the
// command is refused.
import ./bank {
  Bank, Departure, Layout, has_dug_if_possible, has_ended_trips_on_time, has_not_dug_ordered_body,
  has_timed_new_trip, is_neglecting_bay, is_neglecting_bay_behind_hold, is_neglecting_stuck_body,
  may_send_for_order,
}
import ./body { Body, BodyId }
import ./protocol { Command }
import ./spacing { Limit, Ratio }
import ./state { Report, State }

// The claims are grouped by rule, under the same headings as in README.md.
pub fn run(edit state: State, command: Command) -> Text {
  // ## Every command

  claim if old state.is_consistent() { state.is_consistent() }

  // A command is refused only for cause, and then it changes nothing.
  claim if old state.is_consistent() { succeeds == is_acceptable(command, old state) }
  claim if fails { identical(state, old state) }

  // ## Bodies and cars

  // Only ARRIVE adds a body, which is just as it was announced. None is lost, doubled or altered.
  claim every body: Body {
    state.instances(body)
      == old state.instances(body)
        + Int(succeeds and command is :arrive(arrival) and arrival.announces(body, old state.bank))
  }

  // No car's record is altered or lost. The only new one is the next car's.
  claim every car: Int {
    if state.departures.row(car) != old state.departures.row(car) {
      car == old state.departures.size() + 1
        and old state.departures.row(car) is none
        and state.departures.row(car) is not none
    }
  }

  // DEPART sends a body if one that may go is at a front, and FORCE if the one that it names is.
  claim every lane in old state.bank.lanes {
    if succeeds
        and old state.is_consistent()
        and lane.first() is some(front)
        and calls_for(command, front, old state.bank) {
      state.departures.size() == old state.departures.size() + 1
    }
  }

  // Once a front body that may go is long overdue, DEPART sends no body that's due after it, except
  // for an order. A new arrival is due after it, so only orders can pass it over for ever.
  claim every lane in old state.bank.lanes {
    if command is :depart
        and not may_send_for_order(old state.bank)
        and lane.first() is some(front)
        and old state.bank.allows(front)
        and state.bank.finds_long_overdue(front) {
      state.departures.row(old state.departures.size() + 1) is some(departure)
        and departure.body.due <= front.due
    }
  }

  // ## Holds

  // A body on hold is never sent.
  claim every car: Int {
    if new_record(car, old state, state) is some(departure) {
      not old state.bank.holds.has(departure.body.id)
    }
  }

  // Only RELEASE lifts a hold, and only from the body that it names. A scrapped body has none.
  claim every id: BodyId {
    if succeeds {
      state.bank.holds.has(id) == match command {
        :hold(named) | :pull(named) if named == id => true
        :arrive(arrival) if arrival.id == id and arrival.is_held => true
        :release(named) | :scrap(named, _) if named == id => false
        else => old state.bank.holds.has(id)
      }
    }
  }

  // ## Limits

  // A new record lists the limits that its body broke on the line that SENT shows, and has an order
  // if there are any.
  claim if old state.is_consistent() { state.is_spaced_step_from(old state) }

  // A limit stays until LIMIT replaces it or UNLIMIT lifts it.
  claim every limit: Limit {
    if succeeds and old state.bank.has_one_limit_each() {
      state.bank.limits.has(limit) == match command {
        :set_limit(given) if given.option == limit.option => limit == given
        :remove_limit(option) if option == limit.option => false
        else => old state.bank.limits.has(limit)
      }
    }
  }

  // A limit comes or goes only with a new record, which has its option's limit before and after.
  claim every limit: Limit {
    if old state.bank.has_one_limit_each() {
      if old state.changes.row(old state.changes.size() + 1) is none
          and state.changes.row(old state.changes.size() + 1) is some(change)
          and change.option == limit.option {
        old state.bank.limits.has(limit) == is_ratio_of(limit, change.from)
          and state.bank.limits.has(limit) == is_ratio_of(limit, change.to)
      } else {
        state.bank.limits.has(limit) == old state.bank.limits.has(limit)
      }
    }
  }

  // No record of a change is altered or lost. The only new one has the next number, says when it
  // was made, and is of a real change.
  claim every number: Int {
    if state.changes.row(number) != old state.changes.row(number) {
      number == old state.changes.size() + 1
        and old state.changes.row(number) is none
        and state.changes.row(number) is some(change)
        and change.cycle == state.bank.cycle
        and change.cars == state.departures.size()
        and change.from != change.to
    }
  }

  // ## Orders

  // A body is sent only if the command asked for it, and its record has just the order that it got.
  claim every car: Int {
    if new_record(car, old state, state) is some(departure) {
      asks_for(command, departure, old state.bank)
    }
  }

  // An order stands only as a FORCE gave it.
  claim if state.bank.standing is some(standing) {
    old state.bank.standing == standing
      or (command is :force(id, order) and standing.id == id and standing.order == order)
  }

  // An accepted order is either carried out or left standing.
  claim if succeeds and command is :force(id, order) {
    has_sent(id, old state, state) or state.bank.standing_order_for(id) == order
  }

  // A standing order is never lost. It ends just when its body is sent or put on hold.
  claim if old state.is_consistent() and old state.bank.standing is some(standing) {
    (state.bank.standing?.id != standing.id)
      == (has_sent(standing.id, old state, state) or state.bank.holds.has(standing.id))
  }

  // ## Digging

  // No caller undoes another's work: the ordered body is never dug.
  claim has_not_dug_ordered_body(old state.bank, state.bank)

  // DEPART sends the front body of the ordered body's lane if it may go. If not, it digs it, unless
  // the car just sent has made room for it.
  claim every lane in old state.bank.lanes {
    if command is :depart
        and old state.is_consistent()
        and old state.bank.has_ordered_one_of(lane) {
      if old state.bank.allows(lane[0]) {
        has_sent(lane[0].id, old state, state)
      } else {
        state.bank.allows(lane[0]) or has_dug_if_possible(lane[0], state.bank)
      }
    }
  }

  // FORCE digs for a body that's behind others.
  claim every lane in old state.bank.lanes {
    if succeeds
        and old state.is_consistent()
        and command is :force(id, _)
        and lane.any(body => body.id == id)
        and lane[0].id != id {
      has_dug_if_possible(lane[0], state.bank)
    }
  }

  // DEPART never leaves the return lane idle while a body is stuck.
  claim if command is :depart { not is_neglecting_stuck_body(state.bank) }

  // DEPART never leaves the return lane idle while the bay has room, and a pulled body is in a lane
  // whose front is on hold.
  claim if command is :depart { not is_neglecting_bay_behind_hold(state.bank) }

  // The line and the return lane never both stand idle while a pulled body takes up a place in the
  // bank, and the bay has room for it.
  claim if command is :depart and state.departures.size() == old state.departures.size() {
    not is_neglecting_bay(state.bank)
  }

  // ## Trips

  // A new trip takes the standing time, unless it would pass the body ahead. Only DEPART and FORCE
  // begin one.
  claim has_timed_new_trip(old state.bank, state.bank)
  claim every trip in state.bank.return_lane {
    old state.bank.return_lane.has(trip) or command is :depart | :force(_, _)
  }

  // A trip ends in the very cycle that was set when it began, and never changes on the way.
  claim if old state.is_consistent() { has_ended_trips_on_time(old state.bank, state.bank) }

  // TRIP changes nothing but the trip time.
  claim if command is :set_trip_time(_) { state.is_retimed_from(old state) }

  // ## The bay and scrapping

  // Only PULL marks a body, and the mark lasts until the body is released or enters the bay.
  claim every id: BodyId {
    if succeeds {
      state.bank.pulled.has(id) == match command {
        :pull(named) if named == id => true
        :release(named) if named == id => false
        else => old state.bank.pulled.has(id) and not state.bank.bay.any(body => body.id == id)
      }
    }
  }

  // Only a pulled body enters the bay, and it's still on hold.
  claim every body in state.bank.bay {
    old state.bank.bay.has(body)
      or (old state.bank.pulled.has(body.id) and state.bank.holds.has(body.id))
  }

  // A body stays in the bay until a REJOIN or a SCRAP names it.
  claim every body in old state.bank.bay {
    if succeeds and old state.is_consistent() {
      state.bank.bay.has(body) == match command {
        :rejoin(id) | :scrap(id, _) => id != body.id
        else => true
      }
    }
  }

  // No record of a scrapping is altered or lost. The only new one has the next number, and is of a
  // body in the bay, which this command named.
  claim every number: Int {
    if state.scraps.row(number) != old state.scraps.row(number) {
      number == old state.scraps.size() + 1
        and old state.scraps.row(number) is none
        and state.scraps.row(number) is some(scrap)
        and command is :scrap(id, note)
        and scrap.body.id == id
        and scrap.note == note
        and scrap.cycle == state.bank.cycle
        and old state.bank.bay.has(scrap.body)
    }
  }

  // Each accepted SCRAP adds one.
  claim if succeeds and command is :scrap(_, _) {
    state.scraps.size() == old state.scraps.size() + 1
  }

  // ## The clock and the layout

  // Only DEPART, FORCE and TICK move the clock.
  claim if succeeds {
    state.bank.cycle - old state.bank.cycle == match command {
      :depart | :force(_, _) => 1
      :tick(cycles) => cycles
      else => 0
    }
  }

  // Only LAYOUT changes the layout, except that TRIP sets its trip time.
  claim if succeeds {
    state.bank.layout == match command {
      :set_layout(layout) => layout
      :set_trip_time(cycles) => Layout { ..old state.bank.layout, return_cycles: cycles }
      else => old state.bank.layout
    }
  }

  match command {
    :arrive(arrival) => "OK lane={state.arrive(arrival) + 1}"
    :depart => {
      report = state.depart()
      "OK cycle={state.bank.cycle} {describe(report)}"
    }
    :force(id, order) => {
      report = state.force(id, order)
      "OK cycle={state.bank.cycle} {describe(report)}"
    }
    :tick(cycles) => {
      state.tick(cycles)
      "OK cycle={state.bank.cycle}"
    }
    :hold(id) => {
      state.set_hold(id, true)
      "OK"
    }
    :release(id) => {
      state.set_hold(id, false)
      "OK"
    }
    :pull(id) => {
      state.pull(id)
      "OK"
    }
    :rejoin(id) => "OK lane={state.rejoin(id) + 1}"
    :scrap(id, note) => {
      state.scrap(id, note)
      "OK"
    }
    :set_limit(limit) => {
      state.set_limit(limit)
      "OK"
    }
    :remove_limit(option) => {
      state.remove_limit(option)
      "OK"
    }
    :set_layout(layout) => {
      state.set_layout(layout)
      "OK"
    }
    :set_trip_time(cycles) => {
      state.set_trip_time(cycles)
      "OK"
    }
  }
}

fn describe(report: Report) -> Text {
  outcome = match report.outcome {
    :sent(departure) if departure.broken.is_empty() => "sent={departure.body.id}"
    :sent(departure) => "sent={departure.body.id} broke={spacing.describe(departure.broken)}"
    :stalled(stall) => "stall={stall.name}"
  }

  if report.dug is some(id) { "{outcome} dug={id}" } else { outcome }
}

// ## The terms that only these claims use

spec fn is_acceptable(command: Command, state: State) -> Bool {
  bank = state.bank
  can_record_change = state.changes.size() < state.changes.max_rows
  match command {
    :arrive(arrival) => state.is_unused(arrival.id)
      and bank.size() < bank.layout.lanes * bank.layout.depth
      and state.entered < state.departures.max_rows
    :depart | :tick(_) | :set_trip_time(_) => true
    :force(id, _) => is_in_bank(id, bank)
      and not bank.holds.has(id)
      and (bank.standing is none
        or bank.standing?.id == id
        or bank.lanes.any(lane => lane.first()?.id == id))
    :hold(id) | :release(id) => bank.copies(id) > 0
    :pull(id) => is_in_bank(id, bank)
    :rejoin(id) =>
      bank.bay.any(body => body.id == id) and bank.size() < bank.layout.lanes * bank.layout.depth
    :scrap(id, _) => bank.bay.any(body => body.id == id)
    :set_limit(given) => (bank.limits.size < 64
        or bank.limits.any(limit => limit.option == given.option))
      and (can_record_change or bank.limits.has(given))
    :remove_limit(option) => bank.limits.any(limit => limit.option == option) and can_record_change
    :set_layout(_) => bank.size() == 0 and bank.bay.size == 0
  }
}

spec fn is_in_bank(id: Text, bank: Bank) -> Bool {
  bank.copies(id) > 0 and not bank.bay.any(body => body.id == id)
}

spec fn calls_for(command: Command, body: Body, bank: Bank) -> Bool {
  match command {
    :depart => bank.allows(body)
    :force(id, _) => body.id == id
    else => false
  }
}

// The car's record, unless it's as it was.
spec fn new_record(car: Int, before: State, after: State) -> Departure? {
  if after.departures.row(car) == before.departures.row(car) {
    none
  } else {
    after.departures.row(car)
  }
}

spec fn has_sent(id: Text, before: State, after: State) -> Bool {
  after.departures.row(before.departures.size() + 1)?.body.id == id
}

// Only DEPART and FORCE send a body. Its record has the order that the FORCE gave, or for a DEPART,
// any that stood for that body.
spec fn asks_for(command: Command, departure: Departure, bank: Bank) -> Bool {
  match command {
    :depart => departure.order == bank.standing_order_for(departure.body.id)
    :force(id, order) => departure.body.id == id and departure.order == order
    else => false
  }
}

spec fn is_ratio_of(limit: Limit, ratio: Ratio?) -> Bool {
  ratio is some(given) and given.most == limit.most and given.window == limit.window
}
