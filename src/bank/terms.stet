// The terms that claims use of a Bank, and of a change to one. They're never run. Each is written
// apart from the code that it judges, so that one slip can't change both.
part of bank

// ## Bodies and lanes

// How many places, in the bank or the bay, hold a body with this id.
pub spec fn Bank.copies(self, id: Text) -> Int {
  @lanes.sum(lane => lane.count(body => body.id == id))
    + @return_lane.count(trip => trip.body.id == id)
    + @bay.count(body => body.id == id)
}

// How many places hold a body that's the same as this one in every way.
pub spec fn Bank.instances(self, body: Body) -> Int {
  @lanes.sum(lane => lane.count(other => other == body))
    + @return_lane.count(trip => trip.body == body)
    + @bay.count(other => other == body)
}

pub spec fn Bank.has_no_doubles(self) -> Bool {
  every id: Text { @copies(id) <= 1 }
}

// The queue is as it was, or its front has left, or one has joined at its back.
spec fn is_queue_step<T: Exact + Equal>(before: [T], after: [T]) -> Bool {
  after == before
    or (before.size > 0 and after == before[1..])
    or (after.size > 0 and after[..after.size - 1] == before)
}

// Each lane still has the bodies that it had, in front of any new ones.
pub spec fn has_only_joined(before: Bank, after: Bank) -> Bool {
  after.lanes.size == before.lanes.size
    and every lane in 0..before.lanes.size { before.lanes[lane].is_prefix_of(after.lanes[lane]) }
}

// Any new body in a lane has come from the return lane, at the end of its trip.
pub spec fn has_only_taken_back(before: Bank, after: Bank) -> Bool {
  every lane in 0..min(before.lanes.size, after.lanes.size) {
    every body in after.lanes[lane] {
      before.lanes[lane].has(body)
        or any trip in before.return_lane { trip.body == body and trip.ends_at <= after.cycle }
    }
  }
}

// ## Limits and orders

pub spec fn Bank.has_one_limit_each(self) -> Bool {
  every later in 0..@limits.size {
    every earlier in 0..later { @limits[earlier].option != @limits[later].option }
  }
}

// The body is on no hold, and either its order stands or it would break no limit if it went next.
pub spec fn Bank.allows(self, body: Body) -> Bool {
  not @holds.has(body.id)
    and (@standing?.id == body.id
      or every limit in @limits { not spacing.breaks(limit, body, @recent) })
}

pub spec fn Bank.standing_order_for(self, id: Text) -> Order? {
  if @standing?.id == id { @standing?.order } else { none }
}

// What's left standing once this body has been sent: its own order ends, and any other stays.
pub spec fn Bank.standing_after_sending(self, id: Text) -> StandingOrder? {
  if @standing?.id == id { none } else { @standing }
}

// The order stands for one of these bodies.
pub spec fn Bank.has_ordered_one_of(self, bodies: [Body]) -> Bool {
  any body in bodies { @standing?.id == body.id }
}

// The ordered body is in a lane whose front body may go, or it comes back in the next cycle.
pub spec fn may_send_for_order(bank: Bank) -> Bool {
  (any lane in bank.lanes { bank.has_ordered_one_of(lane) and bank.allows(lane[0]) })
    or any trip in bank.return_lane {
      bank.standing?.id == trip.body.id and trip.ends_at <= bank.cycle + 1
    }
}

// ## Digging

// No new trip is the ordered body's.
pub spec fn has_not_dug_ordered_body(before: Bank, after: Bank) -> Bool {
  every trip in after.return_lane {
    before.return_lane.has(trip) or after.standing?.id != trip.body.id
  }
}

// This body has just been dug, unless the return lane had no room for it.
pub spec fn has_dug_if_possible(body: Body, bank: Bank) -> Bool {
  bank.return_lane.last()?.body == body or bank.return_lane.size == bank.layout.return_places
}

// The body is late by more than twice as many cycles as the bank has places.
pub spec fn Bank.finds_long_overdue(self, body: Body) -> Bool {
  @cycle - body.due > 2 * @layout.lanes * @layout.depth
}

// The body is long overdue and may go, but the front body of its lane may not.
spec fn is_stuck(body: Body, front: Body, bank: Bank) -> Bool {
  bank.finds_long_overdue(body) and bank.allows(body) and not bank.allows(front)
}

// A body is stuck, though the return lane is empty.
pub spec fn is_neglecting_stuck_body(bank: Bank) -> Bool {
  bank.return_lane.is_empty() and any lane in bank.lanes {
    any body in lane { is_stuck(body, lane[0], bank) }
  }
}

// A pulled body is in a lane, though the return lane is empty and the bay has room.
pub spec fn is_neglecting_bay(bank: Bank) -> Bool {
  bank.return_lane.is_empty()
    and bank.bay.size < bank.layout.bay_places
    and any lane in bank.lanes {
      any body in lane { bank.pulled.has(body.id) }
    }
}

// The same, of a pulled body in a lane whose front is on hold.
pub spec fn is_neglecting_bay_behind_hold(bank: Bank) -> Bool {
  bank.return_lane.is_empty()
    and bank.bay.size < bank.layout.bay_places
    and any lane in bank.lanes {
      any body in lane { bank.pulled.has(body.id) and bank.holds.has(lane[0].id) }
    }
}

// ## Trips

pub spec fn Bank.has_trips_in_order(self) -> Bool {
  every behind in 0..@return_lane.size {
    every ahead in 0..behind { @return_lane[ahead].ends_at <= @return_lane[behind].ends_at }
  }
}

// Of the trips that were under way, just those whose cycle hasn't come are left, as they were.
pub spec fn has_ended_trips_on_time(before: Bank, after: Bank) -> Bool {
  every trip in before.return_lane { after.return_lane.has(trip) == (trip.ends_at > after.cycle) }
}

// Any new trip is the last. It takes the trip time, or ends with the one ahead if that's later.
pub spec fn has_timed_new_trip(before: Bank, after: Bank) -> Bool {
  trips = after.return_lane
  unhindered = after.cycle + before.layout.return_cycles
  every position in 0..trips.size {
    before.return_lane.has(trips[position])
      or (position == trips.size - 1
        and trips[position].ends_at
          == if position == 0 { unhindered } else { max(unhindered, trips[position - 1].ends_at) })
  }
}

// Nothing differs but the trip time.
pub spec fn Bank.is_retimed_from(self, before: Bank) -> Bool {
  layout = Layout { ..before.layout, return_cycles: @layout.return_cycles }
  identical(self, Bank { ..before, layout })
}

// ## The bay

// The bay has kept its bodies, any new ones in it were pulled, and just those have lost their mark.
pub spec fn has_only_filled_bay(before: Bank, after: Bank) -> Bool {
  (every body in before.bay { after.bay.has(body) })
    and (every body in after.bay { before.bay.has(body) or before.pulled.has(body.id) })
    and every id: Text {
      after.pulled.has(id) == (before.pulled.has(id) and not after.bay.any(body => body.id == id))
    }
}

// The body with this id has left the bay, and the others are still there.
pub spec fn has_left_bay(id: Text, before: Bank, after: Bank) -> Bool {
  every body: Body {
    after.bay.has(body) == (before.bay.has(body) and body.id != id)
  }
}
