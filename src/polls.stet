// Answers the requests that change nothing. Clients number the lanes from 1.
import ./bank { Bank, Departure, Scrap }
import ./body { Body, BodyId }
import ./rejection { Rejection }
import ./protocol { Poll }
import ./spacing { Ratio }
import ./state { LimitChange, State }

const page_size = 500

pub fn answer(state: State, poll: Poll) -> Text {
  match poll {
    :status => "OK {status(state)}"
    :overdue => listing(overdue(state.bank).map(body => present_line(state.bank, body.id)))
    :lanes => listing(lane_lines(state.bank))
    :limits =>
      listing(state.bank.limits.map(limit => "option={limit.option} limit={limit.ratio().text()}"))
    :bay => listing(state.bank.bay.map(body => bay_line(state.bank, body)))
    :locate(id) => "OK {locate(state, id)}"
    :sent(after) => {
      page = state.departures.all().after(after).limit(page_size).to_list()
      listing(page.map(((car, departure)) => departure_line(car, departure)))
    }
    :orders(after) => {
      page = state.orders_after(after, page_size)
      listing(page.map(((car, departure)) => departure_line(car, departure)))
    }
    :changes(after) => {
      page = state.changes.all().after(after).limit(page_size).to_list()
      listing(page.map(((number, change)) => change_line(number, change)))
    }
    :scraps(after) => {
      page = state.scraps.all().after(after).limit(page_size).to_list()
      listing(page.map(((number, scrap)) => scrap_line(number, scrap)))
    }
  }
}

// A listing says how many lines follow it.
fn listing(lines: [Text]) -> Text {
  var reply = "OK {lines.size}"
  for line in lines { reply.add("\n{line}") }
  reply
}

fn status(state: State) -> Text {
  bank = state.bank
  layout = bank.layout
  [
    "cycle={bank.cycle} entered={state.entered} waiting={bank.size()} sent={state.departures.size()}",
    "held={bank.holds.size} overdue={overdue(bank).size}",
    "lanes={layout.lanes} depth={layout.depth}",
    "return_places={layout.return_places} return_cycles={layout.return_cycles}",
    "bay={bank.bay.size} scrapped={state.scraps.size()} bay_places={layout.bay_places}",
  ].join(" ")
}

// The body that's furthest overdue comes first. In a tie, those in the bay come last.
fn overdue(bank: Bank) -> List<Body> {
  present = bank.bodies() + bank.bay
  present.filter(body => body.is_overdue_at(bank.cycle)).sorted_by(body => body.due)
}

fn lane_lines(bank: Bank) -> List<Text> {
  var lines = List<Text>()
  for lane, bodies in bank.lanes { lines.push("lane={lane + 1} {contents(bank, bodies)}") }

  lines.push("lane=return {contents(bank, bank.returning())}")
  lines
}

fn contents(bank: Bank, bodies: [Body]) -> Text {
  "bodies={ids(bodies)} held={ids(bodies.filter(body => bank.is_held(body.id)))}"
}

fn ids(bodies: [Body]) -> Text { bodies.map(body => body.id).join(",") }

fn locate(state: State, id: BodyId) -> Text {
  if state.departure_of(id) is some((car, departure)) {
    return "place=assembly {departure_line(car, departure)}"
  }

  if state.scrap_of(id) is some((number, scrap)) {
    return "place=scrap {scrap_line(number, scrap)}"
  }

  present_line(state.bank, id)
}

// Where a body in the bank or the bay is, and its fields.
fn present_line(bank: Bank, id: BodyId) -> Text {
  match (bank.place_of(id) else fail Rejection.missing) {
    :in_lane(lane, position) => {
      body = bank.lanes[lane][position]
      "place=lane lane={lane + 1} position={position + 1} {present_fields(bank, body)}"
    }
    :returning(position) => {
      trip = bank.return_lane[position]
      "place=return position={position + 1} back={trip.ends_at} {present_fields(bank, trip.body)}"
    }
    :in_bay(position) => bay_line(bank, bank.bay[position])
  }
}

fn bay_line(bank: Bank, body: Body) -> Text { "place=bay {present_fields(bank, body)}" }

fn departure_line(car: Int, departure: Departure) -> Text {
  line = "car={car} cycle={departure.cycle} {body_fields(departure.body)}"
  order = departure.order else return line
  "{line} broke={spacing.describe(departure.broken)} {who_and_why(order.by, order.reason)}"
}

fn scrap_line(number: Int, scrap: Scrap) -> Text {
  line = "scrap={number} cycle={scrap.cycle} {body_fields(scrap.body)}"
  "{line} {who_and_why(scrap.note.by, scrap.note.reason)}"
}

// The reason may have spaces, so these have to come last in a line.
fn who_and_why(by: Str, reason: Str) -> Text { "by={by} reason={reason}" }

fn change_line(number: Int, change: LimitChange) -> Text {
  limits = "from={ratio_or_none(change.from)} to={ratio_or_none(change.to)}"
  "change={number} cycle={change.cycle} cars={change.cars} option={change.option} {limits}"
}

fn ratio_or_none(ratio: Ratio?) -> Text { ratio?.text() else "none" }

fn present_fields(bank: Bank, body: Body) -> Text {
  fields = "{body_fields(body)} held={if bank.is_held(body.id) { "yes" } else { "no" }}"
  if bank.is_pulled(body.id) { return "{fields} pulled=yes" }
  if bank.is_ordered(body.id) { "{fields} ordered=yes" } else { fields }
}

fn body_fields(body: Body) -> Text {
  "body={body.id} options={body.options.join(",")} due={body.due}"
}
