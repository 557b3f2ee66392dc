// The saved data, and what each command does to it.
part state/checks, state/consistency, state/terms

import server/saved_state
import server/store
import ./bank {
  Bank, Cycles, Departure, Layout, Order, Scrap, ScrapNote, has_dug_if_possible,
  has_ended_trips_on_time, has_left_bay, has_only_filled_bay, has_only_joined, has_only_taken_back,
  has_timed_new_trip, is_neglecting_bay, is_stuck, may_send_for_order,
}
import ./body { Body, BodyId, OptionList, OptionName }
import ./planner { Stall }
import ./rejection { Rejection }
import ./spacing { Limit, Ratio }

// Quotas on the records, which are kept in memory. A real plant would reach the first in about
// three years.
const max_bodies = 1_000_000
const max_changes = 1_000_000

data DepartureIndexes { body: store.Index<Text>, ordered_car: store.Index<Int> }

DepartureIndexes is store.Indexes<Int, Departure> {
  fn add_keys(edit self, car: Int, departure: Departure) {
    @body.add_unique(departure.body.id)
    if departure.order is not none { @ordered_car.add(car) }
  }
}

// The key is the car's number in the assembly sequence, which counts from 1.
type Departures = store.Table<Int, Departure, store.InMemory, DepartureIndexes>

// The record of a change to an option's limit. `from` or `to` is none if it had no limit.
pub data LimitChange {
  cycle: Int,
  cars: Int,  // How many cars had been sent by then.
  option: OptionName,
  from: Ratio?,
  to: Ratio?,
}

// The key is the change's number, which counts from 1.
type LimitChanges = store.Table<Int, LimitChange>

data ScrapIndexes { body: store.Index<Text> }

ScrapIndexes is store.Indexes<Int, Scrap> {
  fn add_keys(edit self, _number: Int, scrap: Scrap) { @body.add_unique(scrap.body.id) }
}

// The key is the record's number, which counts from 1.
type Scraps = store.Table<Int, Scrap, store.InMemory, ScrapIndexes>

pub type State {
  pub readonly bank: Bank = Bank(),
  pub readonly entered: Int = 0,  // How many bodies have ever entered.
  pub readonly departures: Departures = store.Table(max_rows: max_bodies),
  pub readonly changes: LimitChanges = store.Table(max_rows: max_changes),
  pub readonly scraps: Scraps = store.Table(max_rows: max_bodies),
}

pub State is store.Tables

pub const database = saved_state.Database<State>.new()

pub fn State.new() -> State { State {} }

// Returns the departures that were made on an order, with their car numbers.
pub fn State.orders_after(self, car: Int, most: Size) -> List<(Int, Departure)> {
  @departures.all_by(it => it.ordered_car).after(car).limit(most).to_list()
}

// Returns the body's car number and its record, if it has left.
pub fn State.departure_of(self, id: BodyId) -> (Int, Departure)? {
  @departures.find(it => it.body, id)
}

// Returns the number of the body's record and that record, if it has been scrapped.
pub fn State.scrap_of(self, id: BodyId) -> (Int, Scrap)? { @scraps.find(it => it.body, id) }

fn State.refuse_if_gone(self, id: BodyId) {
  if @departure_of(id) is not none { fail Rejection.left }
  if @scrap_of(id) is not none { fail Rejection.scrapped }
}

// A body as the paint shop announces it. `due_in` counts cycles from now.
pub data Arrival {
  id: BodyId,
  options: OptionList = [],
  due_in: Cycles? = none,
  is_held: Bool = false,
}

// Returns the lane that the body went into.
pub fn State.arrive(edit self, arrival: Arrival) -> Size {
  claim if fails { identical(self, old self) }
  claim every id: Text {
    @whereabouts(id) == old @whereabouts(id) + Int(succeeds and id == arrival.id)
  }

  claim if old @is_consistent() { @is_consistent() }
  claim succeeds
    == (old @is_unused(arrival.id)
      and old @bank.size() < old @bank.layout.capacity()
      and old @entered < @departures.max_rows)

  // An id enters only once.
  claim if succeeds { old @bank.copies(arrival.id) == 0 }

  claim every car: Int {
    if succeeds and old @departures.row(car) is some(departure) { departure.body.id != arrival.id }
  }

  claim every number: Int {
    if succeeds and old @scraps.row(number) is some(scrap) { scrap.body.id != arrival.id }
  }

  claim if succeeds and arrival.is_held { @bank.holds.has(arrival.id) }

  // By default, a body has twice the time that it would take to queue through a full bank.
  due_in: Int = arrival.due_in else (2 * @bank.layout.capacity())
  body = Body { id: arrival.id, options: arrival.options, due: @bank.cycle + due_in }
  is_gone = @departure_of(body.id) is not none or @scrap_of(body.id) is not none
  if @bank.is_present(body.id) or is_gone { fail Rejection.duplicate }

  // The quota applies here and not at a departure, so that a body that's in can always leave.
  if @entered >= @departures.max_rows { fail Rejection.spent }
  lane = planner.lane_for(@bank, body, arrival.is_held) else fail Rejection.full
  @bank.admit(body, lane)
  if arrival.is_held { @bank.set_hold(body.id, true) }
  @entered += 1
  lane
}

pub fn State.set_hold(edit self, id: BodyId, is_held: Bool) {
  claim if fails { identical(self, old self) }
  claim if old @is_consistent() { @is_consistent() and succeeds == (old @bank.copies(id) > 0) }

  @refuse_if_gone(id)
  @bank.set_hold(id, is_held)
}

pub fn State.pull(edit self, id: BodyId) {
  claim if fails { identical(self, old self) }
  claim if old @is_consistent() {
    @is_consistent() and succeeds == (old @bank.copies(id) > 0 and not old @bank.is_in_bay(id))
  }

  @refuse_if_gone(id)
  @bank.pull(id)
}

// Returns the lane that the body went into.
pub fn State.rejoin(edit self, id: BodyId) -> Size {
  claim if fails { identical(self, old self) }
  claim if old @is_consistent() { @is_consistent() }
  claim if old @is_consistent() {
    succeeds == (old @bank.is_in_bay(id) and old @bank.size() < old @bank.layout.capacity())
  }

  claim if succeeds and old @is_consistent() { has_left_bay(id, old @bank, @bank) }

  @refuse_if_gone(id)
  position = @bank.find_in_bay(id)
  body = @bank.bay[position]
  lane = planner.lane_for(@bank, body, @bank.is_held(body.id)) else fail Rejection.full
  prove if old @is_consistent() {
    @bank.copies(id) <= 1 and @bank.bay.count(other => other.id == id) == 1
  }

  @bank.rejoin(position, lane)
  prove if old @is_consistent() { @bank.bay.count(other => other.id == id) == 0 }
  lane
}

pub fn State.scrap(edit self, id: BodyId, take note: ScrapNote) {
  claim if fails { identical(self, old self) }
  claim if old @is_consistent() { @is_consistent() and succeeds == old @bank.is_in_bay(id) }
  claim if succeeds and old @is_consistent() { has_left_bay(id, old @bank, @bank) }

  @refuse_if_gone(id)
  position = @bank.find_in_bay(id)
  @scraps.insert(@scraps.size() + 1, @bank.scrap(position, note))
}

pub fn State.set_limit(edit self, take limit: Limit) {
  claim if fails { identical(self, old self) }
  claim if old @is_consistent() { @is_consistent() }
  claim if old @bank.has_one_limit_each() {
    succeeds
      == (old @bank.limits.has(limit)
        or (old @changes.size() < @changes.max_rows
          and (old @bank.has_room_for_limit()
            or old @bank.limits.any(other => other.option == limit.option))))
  }

  from = @bank.limit_on(limit.option)
  if from == limit.ratio() { return }
  if from is none and not @bank.has_room_for_limit() { fail Rejection.many }
  @record_change(limit.option, from, limit.ratio())
  @bank.set_limit(limit)
}

pub fn State.remove_limit(edit self, option: OptionName) {
  claim if fails { identical(self, old self) }
  claim if old @is_consistent() { @is_consistent() }

  from = @bank.limit_on(option) else fail Rejection.unlimited
  @record_change(option, from, none)
  @bank.remove_limit(option)
}

// Call this after any other cause for a refusal has been ruled out, and before the limit changes.
fn State.record_change(edit self, option: OptionName, from: Ratio?, to: Ratio?) {
  if @changes.size() >= @changes.max_rows { fail Rejection.spent }
  change = LimitChange { cycle: @bank.cycle, cars: @departures.size(), option, from, to }
  @changes.insert(@changes.size() + 1, change)
}

pub fn State.set_layout(edit self, layout: Layout) { @bank.set_layout(layout) }

pub fn State.set_trip_time(edit self, cycles: Cycles) { @bank.set_trip_time(cycles) }

pub type Outcome = sent(Departure) | stalled(Stall)

// What happened in one cycle. `dug` is the body that went onto the return lane.
pub data Report { outcome: Outcome, dug: BodyId? = none }

// Lets time pass. The bodies that reach the end of the return lane enter the bay or come back.
pub fn State.tick(edit self, cycles: Cycles) {
  claim if old @is_consistent() { @is_consistent() }
  claim @bank.cycle == old @bank.cycle + cycles
  claim has_only_joined(old @bank, @bank) and @bank.size() <= old @bank.size()
  claim @bank.size() + @bank.bay.size == old @bank.size() + old @bank.bay.size
  claim has_only_filled_bay(old @bank, @bank)
  claim has_only_taken_back(old @bank, @bank)
  claim if old @is_consistent() { has_ended_trips_on_time(old @bank, @bank) }
  claim every trip in @bank.return_lane { old @bank.return_lane.has(trip) }

  // A body that comes back always finds a place.
  claim every planner.lane_for returned lane {
    if old @bank.size() <= old @bank.layout.capacity() { lane is not none }
  }

  claim has_same_bodies(old self, self)

  @bank.pass_time(cycles)
  while @bank.has_body_back() {
    invariant has_only_joined(old @bank, @bank) and @bank.size() <= old @bank.size()
    invariant has_only_filled_bay(old @bank, @bank)
    invariant has_only_taken_back(old @bank, @bank)
    invariant every trip in @bank.return_lane { old @bank.return_lane.has(trip) }
    invariant every trip in old @bank.return_lane {
      trip.ends_at <= @bank.cycle or @bank.return_lane.has(trip)
    }

    if @bank.can_enter_bay() {
      @bank.enter_bay()
      continue
    }

    body = @bank.return_lane[0].body
    lane = planner.lane_for(@bank, body, @bank.is_held(body.id))
      else panic("a place is kept for each body on the return lane")
    @bank.readmit(lane)
  }
}

// Runs one cycle in which the assembly line asks for a body.
pub fn State.depart(edit self) -> Report {
  claim if old @is_consistent() { @is_consistent() }
  claim succeeds and is_recorded(result, old @departures, @departures)
  claim @bank.cycle == old @bank.cycle + 1
  claim has_only_filled_bay(old @bank, @bank)
  claim if old @is_consistent() { @is_spaced_step_from(old self) }
  claim if old @is_consistent() { has_ended_trips_on_time(old @bank, @bank) }
  claim has_timed_new_trip(old @bank, @bank)
  claim has_same_bodies(old self, self)

  // It stalls only if no front body may go.
  claim every lane in old @bank.lanes {
    if lane.first() is some(front) and old @bank.allows(front) {
      succeeds and result.outcome is :sent(_)
    }
  }

  // A long overdue front body that may go gives way only to one that's due no later, or to the
  // ordered body's lane.
  claim every lane in old @bank.lanes {
    if lane.first() is some(front)
        and not may_send_for_order(old @bank)
        and old @bank.allows(front)
        and @bank.cycle - front.due > 2 * @bank.layout.capacity() {
      succeeds and result.outcome is :sent(departure) and departure.body.due <= front.due
    }
  }

  // It sends only a body that may go, whose record has the order that stood for it, if one did.
  claim if succeeds and result.outcome is :sent(departure) {
    old @bank.allows(departure.body)
      and departure.order == old @bank.standing_order_for(departure.body.id)
  }

  claim succeeds
    and @bank.standing
      == if result.outcome is :sent(departure) and old @bank.standing?.id == departure.body.id {
        none
      } else {
        old @bank.standing
      }

  // The front body of the ordered body's lane is sent, or else it's dug if it still may not go.
  claim every lane in old @bank.lanes {
    if old @bank.has_no_doubles()
        and old @bank.has_ordered_one_of(lane)
        and old @bank.allows(lane[0]) {
      succeeds and result.outcome is :sent(departure) and departure.body == lane[0]
    }
  }

  claim every lane in old @bank.lanes {
    if old @bank.has_no_doubles()
        and old @bank.has_ordered_one_of(lane)
        and not old @bank.allows(lane[0]) {
      @bank.allows(lane[0]) or has_dug_if_possible(lane[0], @bank)
    }
  }

  claim every trip in @bank.return_lane {
    old @bank.return_lane.has(trip) or @bank.standing?.id != trip.body.id
  }

  // The return lane isn't left idle while a body is stuck.
  claim every lane in @bank.lanes {
    if @bank.return_lane.is_empty() {
      every body in lane { not is_stuck(body, lane[0], @bank) }
    }
  }

  // Nor while the bay has room, and a pulled body is in a lane whose front is on hold.
  claim every lane in @bank.lanes {
    if @bank.return_lane.is_empty() and @bank.bay.size < @bank.layout.bay_places {
      every body in lane {
        not (@bank.pulled.has(body.id) and @bank.holds.has(lane[0].id))
      }
    }
  }

  // Nor in a stall, whatever is in front of the pulled body.
  claim if succeeds and result.outcome is :stalled(_) { not is_neglecting_bay(@bank) }

  // Digging never sets back a body that could have been the next car.
  claim if succeeds and result.dug is some(id) {
    @bank.return_lane.last() is some(trip) and trip.body.id == id and not @bank.allows(trip.body)
  }

  @tick(1)
  prove if old @bank.has_no_doubles() { @bank.has_no_doubles() }
  prove every lane in 0..@bank.lanes.size {
    if old @bank.has_ordered_one_of(old @bank.lanes[lane]) {
      @bank.has_ordered_one_of(@bank.lanes[lane])
        and @bank.lanes[lane][0] == old @bank.lanes[lane][0]
    }
  }

  if planner.lane_to_send(@bank) is some(lane) {
    outcome = Outcome.sent(@send(lane, none))
    return Report { outcome, dug: @dig(planner.lane_to_dig(@bank, none)) }
  }

  stall = planner.stall(@bank)
  Report { outcome: :stalled(stall), dug: @dig(planner.lane_to_dig(@bank, stall)) }
}

// Runs one cycle in which the assembly line asks for this body, whatever the spacing limits say. If
// it isn't at the front, the cycle goes to digging for it, and the order is left standing.
pub fn State.force(edit self, id: BodyId, take order: Order) -> Report {
  claim if old @is_consistent() { @is_consistent() }
  claim has_same_bodies(old self, self)
  claim if succeeds { is_recorded(result, old @departures, @departures) }
  claim has_only_filled_bay(old @bank, @bank)
  claim if old @is_consistent() { @is_spaced_step_from(old self) }
  claim if old @is_consistent() { has_ended_trips_on_time(old @bank, @bank) }
  claim has_timed_new_trip(old @bank, @bank)

  // An order is accepted for any body in the bank that isn't on hold, and for no other. But while
  // another body's order stands, it has to be at a front.
  claim succeeds
    == (old @bank.copies(id) > 0
      and not old @bank.is_in_bay(id)
      and not old @bank.holds.has(id)
      and old @departure_of(id) is none
      and old @scrap_of(id) is none
      and (old @bank.standing is none or old @bank.is_ordered(id) or old @bank.is_at_front(id)))
  claim if fails { identical(self, old self) } else { @bank.cycle == old @bank.cycle + 1 }

  // It stalls only if that body isn't at a front.
  claim every lane in old @bank.lanes {
    if succeeds and old @bank.has_no_doubles() and lane.first()?.id == id {
      result.outcome is :sent(_)
    }
  }

  // It sends only the body that it names, and it's in that body's record.
  claim if succeeds and result.outcome is :sent(departure) {
    departure.body.id == id and departure.order == order
  }

  // If it doesn't send the body, the order stands. If it does, only that body's order ends.
  claim if succeeds {
    if result.outcome is :sent(_) {
      @bank.standing == if old @bank.standing?.id == id { none } else { old @bank.standing }
    } else {
      @bank.standing_order_for(id) == order
    }
  }

  // It digs for a body that's behind others.
  claim every lane in old @bank.lanes {
    if succeeds
        and old @bank.has_no_doubles()
        and lane.any(body => body.id == id)
        and lane[0].id != id {
      has_dug_if_possible(lane[0], @bank)
    }
  }

  claim every trip in @bank.return_lane {
    old @bank.return_lane.has(trip) or @bank.standing?.id != trip.body.id
  }

  @refuse_if_gone(id)
  if not @bank.is_present(id) { fail Rejection.missing }
  if @bank.is_in_bay(id) { fail Rejection.place }
  if @bank.is_held(id) { fail Rejection.held }
  is_another_ordered = @bank.standing is not none and not @bank.is_ordered(id)
  if is_another_ordered and not @bank.is_at_front(id) { fail Rejection.pending }

  @tick(1)
  lane_to_dig: Size? = match (@bank.place_of(id) else panic("no body leaves in a tick")) {
    :in_lane(lane, 0) => return Report { outcome: :sent(@send(lane, order)) }
    :in_lane(lane, _) => lane
    :returning(_) => none
    :in_bay(_) => panic("only a body on hold enters the bay")
  }

  @bank.keep_order(id, order)
  Report { outcome: :stalled(:blocked), dug: @dig(lane_to_dig) }
}

fn State.dig(edit self, lane: Size?) -> BodyId? {
  proved require if lane is some(at) {
    at < @bank.lanes.size
      and @bank.lanes[at].size > 0
      and not @bank.is_ordered(@bank.lanes[at][0].id)
  }

  claim if old @is_consistent() { @is_consistent() }
  claim has_same_bodies(old self, self)
  claim has_timed_new_trip(old @bank, @bank)
  claim if lane is some(at) { has_dug_if_possible(old @bank.lanes[at][0], @bank) }
  claim if result is some(id) {
    lane is some(at)
      and @bank.return_lane.last()?.body == old @bank.lanes[at][0]
      and id == old @bank.lanes[at][0].id
  } else {
    identical(self, old self)
  }

  claim every trip in @bank.return_lane {
    old @bank.return_lane.has(trip) or @bank.standing?.id != trip.body.id
  }

  if @bank.can_divert() { @bank.divert(try lane) } else { none }
}

fn State.send(edit self, lane: Size, take order: Order?) -> Departure {
  require lane < @bank.lanes.size and not @bank.lanes[lane].is_empty()
  claim has_same_bodies(old self, self)
  claim if succeeds and old @is_consistent() { @records() == old @records() + [result] }
  claim if old @is_consistent() { @is_consistent() and @is_spaced_step_from(old self) }

  spec front = old @bank.lanes[lane][0]
  claim if old @bank.allows(front) { succeeds }
  claim if succeeds {
    is_recorded(Report { outcome: :sent(result) }, old @departures, @departures)
  }

  claim if succeeds {
    result.body == front and result.order == (order else old @bank.standing_order_for(front.id))
  }

  claim @bank.standing
    == if succeeds and old @bank.standing?.id == front.id { none } else { old @bank.standing }

  // An order for a body in another lane goes on standing.
  claim every other in 0..@bank.lanes.size {
    if other != lane
        and old @bank.has_no_doubles()
        and old @bank.has_ordered_one_of(old @bank.lanes[other]) {
      @bank.has_no_doubles()
        and @bank.has_ordered_one_of(@bank.lanes[other])
        and @bank.lanes[other] == old @bank.lanes[other]
    }
  }

  prove if @bank.has_no_doubles() { @bank.copies(front.id) <= 1 }
  departure = @bank.send(lane, order)
  proof spacing.forgetting_is_safe(cars(@records()), departure.body)
  prove every limit: Limit {
    spacing.breaks(limit, departure.body, spacing.remembered(cars(@records())))
      == spacing.breaks(limit, departure.body, cars(@records()))
  } by {
    spacing.recent_cars_decide(limit, cars(@records()), departure.body)
  }

  @departures.insert(@departures.size() + 1, departure)
  departure
}
