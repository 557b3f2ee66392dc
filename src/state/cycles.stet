// What TICK, DEPART and FORCE do to the State. These are the commands that take time.
part of state

pub type Outcome = sent(Departure) | stalled(Stall)

// What happened in one cycle. `dug` is the body that went onto the return lane.
pub data Report { outcome: Outcome, dug: BodyId? = none }

// Lets time pass. The bodies that reach the end of the return lane enter the bay or come back.
pub fn State.tick(edit self, cycles: Cycles) {
  claim if old @is_consistent() { @is_consistent() }
  claim @bank.cycle == old @bank.cycle + cycles
  claim has_only_joined(old @bank, @bank) and @bank.size() <= old @bank.size()
  claim @bank.size() + @bank.bay.size == old @bank.size() + old @bank.bay.size
  claim has_only_filled_bay(old @bank, @bank)
  claim has_only_taken_back(old @bank, @bank)
  claim if old @is_consistent() { has_ended_trips_on_time(old @bank, @bank) }
  claim every trip in @bank.return_lane { old @bank.return_lane.has(trip) }

  // A body that comes back always finds a place.
  claim every planner.lane_for returned lane {
    if old @bank.size() <= old @bank.layout.capacity() { lane is not none }
  }

  claim has_same_bodies(old self, self)

  @bank.pass_time(cycles)
  while @bank.has_body_back() {
    invariant has_only_joined(old @bank, @bank) and @bank.size() <= old @bank.size()
    invariant has_only_filled_bay(old @bank, @bank)
    invariant has_only_taken_back(old @bank, @bank)
    invariant every trip in @bank.return_lane { old @bank.return_lane.has(trip) }
    invariant every trip in old @bank.return_lane {
      trip.ends_at <= @bank.cycle or @bank.return_lane.has(trip)
    }

    if @bank.can_enter_bay() {
      @bank.enter_bay()
      continue
    }

    body = @bank.return_lane[0].body
    lane = planner.lane_for(@bank, body, @bank.is_held(body.id))
      else panic("a place is kept for each body on the return lane")
    @bank.readmit(lane)
  }
}

// Runs one cycle in which the assembly line asks for a body.
pub fn State.depart(edit self) -> Report {
  claim if old @is_consistent() { @is_consistent() }
  claim succeeds and is_recorded(result, old @departures, @departures)
  claim @bank.cycle == old @bank.cycle + 1
  claim has_only_filled_bay(old @bank, @bank)
  claim if old @is_consistent() { @is_spaced_step_from(old self) }
  claim if old @is_consistent() { has_ended_trips_on_time(old @bank, @bank) }
  claim has_timed_new_trip(old @bank, @bank)
  claim has_same_bodies(old self, self)

  // It stalls only if no front body may go.
  claim every lane in old @bank.lanes {
    if lane.first() is some(front) and old @bank.allows(front) {
      succeeds and result.outcome is :sent(_)
    }
  }

  // A long overdue front body that may go gives way only to one that's due no later, or to the
  // ordered body's lane.
  claim every lane in old @bank.lanes {
    if lane.first() is some(front)
        and not may_send_for_order(old @bank)
        and old @bank.allows(front)
        and @bank.finds_long_overdue(front) {
      succeeds and result.outcome is :sent(departure) and departure.body.due <= front.due
    }
  }

  // It sends only a body that may go, whose record has the order that stood for it, if one did.
  claim if succeeds and result.outcome is :sent(departure) {
    old @bank.allows(departure.body)
      and departure.order == old @bank.standing_order_for(departure.body.id)
  }

  claim succeeds
    and @bank.standing
      == if result.outcome is :sent(departure) {
        old @bank.standing_after_sending(departure.body.id)
      } else {
        old @bank.standing
      }

  // The front body of the ordered body's lane is sent, or else it's dug if it still may not go.
  claim every lane in old @bank.lanes {
    if old @bank.has_no_doubles()
        and old @bank.has_ordered_one_of(lane)
        and old @bank.allows(lane[0]) {
      succeeds and result.outcome is :sent(departure) and departure.body == lane[0]
    }
  }

  claim every lane in old @bank.lanes {
    if old @bank.has_no_doubles()
        and old @bank.has_ordered_one_of(lane)
        and not old @bank.allows(lane[0]) {
      @bank.allows(lane[0]) or has_dug_if_possible(lane[0], @bank)
    }
  }

  claim has_not_dug_ordered_body(old @bank, @bank)

  // The return lane isn't left idle while a body is stuck.
  claim not is_neglecting_stuck_body(@bank)

  // Nor while the bay has room, and a pulled body is in a lane whose front is on hold.
  claim not is_neglecting_bay_behind_hold(@bank)

  // Nor in a stall, whatever is in front of the pulled body.
  claim if succeeds and result.outcome is :stalled(_) { not is_neglecting_bay(@bank) }

  // Digging never sets back a body that could have been the next car.
  claim if succeeds and result.dug is some(id) {
    @bank.return_lane.last() is some(trip) and trip.body.id == id and not @bank.allows(trip.body)
  }

  @tick(1)
  prove if old @bank.has_no_doubles() { @bank.has_no_doubles() }
  prove every lane in 0..@bank.lanes.size {
    if old @bank.has_ordered_one_of(old @bank.lanes[lane]) {
      @bank.has_ordered_one_of(@bank.lanes[lane])
        and @bank.lanes[lane][0] == old @bank.lanes[lane][0]
    }
  }

  if planner.lane_to_send(@bank) is some(lane) {
    outcome = Outcome.sent(@send(lane, none))
    return Report { outcome, dug: @dig(planner.lane_to_dig_after_sending(@bank)) }
  }

  stall = planner.stall(@bank)
  Report { outcome: :stalled(stall), dug: @dig(planner.lane_to_dig_in_stall(@bank, stall)) }
}

// Runs one cycle in which the assembly line asks for this body, whatever the spacing limits say. If
// it isn't at the front, the cycle goes to digging for it, and the order is left standing.
pub fn State.force(edit self, id: BodyId, take order: Order) -> Report {
  claim if old @is_consistent() { @is_consistent() }
  claim has_same_bodies(old self, self)
  claim if succeeds { is_recorded(result, old @departures, @departures) }
  claim has_only_filled_bay(old @bank, @bank)
  claim if old @is_consistent() { @is_spaced_step_from(old self) }
  claim if old @is_consistent() { has_ended_trips_on_time(old @bank, @bank) }
  claim has_timed_new_trip(old @bank, @bank)

  // An order is accepted for any body in the bank that isn't on hold, and for no other. But while
  // another body's order stands, it has to be at a front.
  claim succeeds
    == (old @bank.copies(id) > 0
      and not old @bank.is_in_bay(id)
      and not old @bank.holds.has(id)
      and old @departure_of(id) is none
      and old @scrap_of(id) is none
      and (old @bank.standing is none or old @bank.is_ordered(id) or old @bank.is_at_front(id)))
  claim if fails { identical(self, old self) } else { @bank.cycle == old @bank.cycle + 1 }

  // It stalls only if that body isn't at a front.
  claim every lane in old @bank.lanes {
    if succeeds and old @bank.has_no_doubles() and lane.first()?.id == id {
      result.outcome is :sent(_)
    }
  }

  // It sends only the body that it names, and it's in that body's record.
  claim if succeeds and result.outcome is :sent(departure) {
    departure.body.id == id and departure.order == order
  }

  // If it doesn't send the body, the order stands. If it does, only that body's order ends.
  claim if succeeds {
    if result.outcome is :sent(_) {
      @bank.standing == old @bank.standing_after_sending(id)
    } else {
      @bank.standing_order_for(id) == order
    }
  }

  // It digs for a body that's behind others.
  claim every lane in old @bank.lanes {
    if succeeds
        and old @bank.has_no_doubles()
        and lane.any(body => body.id == id)
        and lane[0].id != id {
      has_dug_if_possible(lane[0], @bank)
    }
  }

  claim has_not_dug_ordered_body(old @bank, @bank)

  @refuse_if_gone(id)
  if not @bank.is_present(id) { fail Rejection.missing }
  if @bank.is_in_bay(id) { fail Rejection.place }
  if @bank.is_held(id) { fail Rejection.held }
  is_another_ordered = @bank.standing is not none and not @bank.is_ordered(id)
  if is_another_ordered and not @bank.is_at_front(id) { fail Rejection.pending }

  @tick(1)
  lane_to_dig: Size? = match (@bank.place_of(id) else panic("no body leaves in a tick")) {
    :in_lane(lane, 0) => return Report { outcome: :sent(@send(lane, order)) }
    :in_lane(lane, _) => lane
    :returning(_) => none
    :in_bay(_) => panic("only a body on hold enters the bay")
  }

  @bank.keep_order(id, order)
  Report { outcome: :stalled(:blocked), dug: @dig(lane_to_dig) }
}

fn State.dig(edit self, lane: Size?) -> BodyId? {
  proved require if lane is some(at) {
    at < @bank.lanes.size
      and @bank.lanes[at].size > 0
      and not @bank.is_ordered(@bank.lanes[at][0].id)
  }

  claim if old @is_consistent() { @is_consistent() }
  claim has_same_bodies(old self, self)
  claim has_timed_new_trip(old @bank, @bank)
  claim if lane is some(at) { has_dug_if_possible(old @bank.lanes[at][0], @bank) }
  claim if result is some(id) {
    lane is some(at)
      and @bank.return_lane.last()?.body == old @bank.lanes[at][0]
      and id == old @bank.lanes[at][0].id
  } else {
    identical(self, old self)
  }

  claim has_not_dug_ordered_body(old @bank, @bank)

  if @bank.can_divert() { @bank.divert(try lane) } else { none }
}

fn State.send(edit self, lane: Size, take order: Order?) -> Departure {
  require lane < @bank.lanes.size and not @bank.lanes[lane].is_empty()
  claim has_same_bodies(old self, self)
  claim if succeeds and old @is_consistent() { @records() == old @records() + [result] }
  claim if old @is_consistent() { @is_consistent() and @is_spaced_step_from(old self) }

  spec front = old @bank.lanes[lane][0]
  claim if old @bank.allows(front) { succeeds }
  claim if succeeds {
    is_recorded(Report { outcome: :sent(result) }, old @departures, @departures)
  }

  claim if succeeds {
    result.body == front and result.order == (order else old @bank.standing_order_for(front.id))
  }

  claim @bank.standing
    == if succeeds { old @bank.standing_after_sending(front.id) } else { old @bank.standing }

  // An order for a body in another lane goes on standing.
  claim every other in 0..@bank.lanes.size {
    if other != lane
        and old @bank.has_no_doubles()
        and old @bank.has_ordered_one_of(old @bank.lanes[other]) {
      @bank.has_no_doubles()
        and @bank.has_ordered_one_of(@bank.lanes[other])
        and @bank.lanes[other] == old @bank.lanes[other]
    }
  }

  prove if @bank.has_no_doubles() { @bank.copies(front.id) <= 1 }
  departure = @bank.send(lane, order)
  proof spacing.forgetting_is_safe(cars(@records()), departure.body)
  prove every limit: Limit {
    spacing.breaks(limit, departure.body, spacing.remembered(cars(@records())))
      == spacing.breaks(limit, departure.body, cars(@records()))
  } by {
    spacing.recent_cars_decide(limit, cars(@records()), departure.body)
  }

  @departures.insert(@departures.size() + 1, departure)
  departure
}
