// Carries out a command, and words its reply. The State is a draft, which is discarded if the
// command is refused.
import ./bank { Departure }
import ./body { Body, BodyId }
import ./protocol { Command }
import ./spacing { Limit }
import ./state { Report, State }

pub fn run(edit state: State, command: Command) -> Text {
  claim if old state.is_consistent() { state.is_consistent() }

  // A refused command changes nothing.
  claim if fails { identical(state, old state) }

  // Only ARRIVE adds a body, which is just as it was announced. None is lost, doubled or altered.
  claim every body: Body {
    state.instances(body)
      == old state.instances(body)
        + Int(succeeds and command is :arrive(arrival) and arrival.announces(body, old state.bank))
  }

  // No record changes. The only new one is the next car's, if the command asked for it, and its
  // body wasn't on hold.
  claim every car: Int {
    if state.departures.row(car) != old state.departures.row(car) {
      car == old state.departures.size() + 1
        and old state.departures.row(car) is none
        and state.departures.row(car) is some(departure)
        and asks_for(command, departure)
        and not old state.bank.holds.has(departure.body.id)
    }
  }

  // A new record lists the limits that its body broke on the line that SENT shows, and has an order
  // if there are any.
  claim if old state.is_consistent() { state.is_spaced_step_from(old state) }

  // Only RELEASE lifts a hold, and only from the body that it names.
  claim every id: BodyId {
    if succeeds {
      state.bank.holds.has(id) == match command {
        :hold(named) if named == id => true
        :arrive(arrival) if arrival.id == id and arrival.is_held => true
        :release(named) if named == id => false
        else => old state.bank.holds.has(id)
      }
    }
  }

  // A limit stays until LIMIT replaces it or UNLIMIT lifts it.
  claim every limit: Limit {
    if succeeds and old state.bank.has_one_limit_each() {
      state.bank.limits.has(limit) == match command {
        :set_limit(given) if given.option == limit.option => limit == given
        :remove_limit(option) if option == limit.option => false
        else => old state.bank.limits.has(limit)
      }
    }
  }

  // Only DEPART, FORCE and TICK move the clock.
  claim if succeeds {
    state.bank.cycle - old state.bank.cycle == match command {
      :depart | :force(_, _) => 1
      :tick(cycles) => cycles
      else => 0
    }
  }

  // Only LAYOUT changes the layout.
  claim if succeeds {
    state.bank.layout == if command is :set_layout(layout) { layout } else { old state.bank.layout }
  }

  match command {
    :arrive(arrival) => "OK lane={state.arrive(arrival) + 1}"
    :depart => {
      report = state.depart()
      "OK cycle={state.bank.cycle} {describe(report)}"
    }
    :force(id, order) => {
      report = state.force(id, order)
      "OK cycle={state.bank.cycle} {describe(report)}"
    }
    :tick(cycles) => {
      state.tick(cycles)
      "OK cycle={state.bank.cycle}"
    }
    :hold(id) => {
      state.set_hold(id, true)
      "OK"
    }
    :release(id) => {
      state.set_hold(id, false)
      "OK"
    }
    :set_limit(limit) => {
      state.set_limit(limit)
      "OK"
    }
    :remove_limit(option) => {
      state.remove_limit(option)
      "OK"
    }
    :set_layout(layout) => {
      state.set_layout(layout)
      "OK"
    }
  }
}

// Only DEPART and FORCE send a body, and only FORCE gives an order.
spec fn asks_for(command: Command, departure: Departure) -> Bool {
  match command {
    :depart => departure.order is none
    :force(id, order) => departure.body.id == id and departure.order == order
    else => false
  }
}

fn describe(report: Report) -> Text {
  outcome = match report.outcome {
    :sent(departure) if departure.broken.is_empty() => "sent={departure.body.id}"
    :sent(departure) => "sent={departure.body.id} broke={spacing.describe(departure.broken)}"
    :stalled(stall) => "stall={stall.name}"
  }

  if report.dug is some(id) { "{outcome} dug={id}" } else { outcome }
}
