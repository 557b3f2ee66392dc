// Carries out a command, and words its reply. The State is a draft, which is discarded if the
// command is refused.
import ./protocol { Command }
import ./spacing
import ./state { Report, State }

pub fn run(edit state: State, command: Command) -> Text {
  match command {
    :arrive(arrival) => "OK lane={state.arrive(arrival) + 1}"
    :depart => {
      report = state.depart()
      "OK cycle={state.bank.cycle} {describe(report)}"
    }
    :force(id, order) => {
      report = state.force(id, order)
      "OK cycle={state.bank.cycle} {describe(report)}"
    }
    :tick(cycles) => {
      state.tick(cycles)
      "OK cycle={state.bank.cycle}"
    }
    :hold(id) => {
      state.set_hold(id, true)
      "OK"
    }
    :release(id) => {
      state.set_hold(id, false)
      "OK"
    }
    :set_limit(limit) => {
      state.set_limit(limit)
      "OK"
    }
    :remove_limit(option) => {
      state.remove_limit(option)
      "OK"
    }
    :set_layout(layout) => {
      state.set_layout(layout)
      "OK"
    }
  }
}

fn describe(report: Report) -> Text {
  outcome = match report.outcome {
    :sent(departure) if departure.broken.is_empty() => "sent={departure.body.id}"
    :sent(departure) => "sent={departure.body.id} broke={spacing.describe(departure.broken)}"
    :stalled(stall) => "stall={stall.name}"
  }

  if report.dug is some(id) { "{outcome} dug={id}" } else { outcome }
}
