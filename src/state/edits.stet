// What the commands that take no time do to the State.
part of state

// ## Bodies

// A body as the paint shop announces it. `due_in` counts cycles from now.
pub data Arrival {
  id: BodyId,
  options: OptionList = [],
  due_in: Cycles? = none,
  is_held: Bool = false,
}

// Returns the lane that the body went into.
pub fn State.arrive(edit self, arrival: Arrival) -> Size {
  claim if fails { identical(self, old self) }
  claim every id: Text {
    @whereabouts(id) == old @whereabouts(id) + Int(succeeds and id == arrival.id)
  }

  claim if old @is_consistent() { @is_consistent() }

  // An id enters only once, and a new one is refused only for want of room.
  claim succeeds
    == (old @is_unused(arrival.id)
      and old @bank.size() < old @bank.layout.capacity()
      and old @entered < @departures.max_rows)

  claim if succeeds and arrival.is_held { @bank.holds.has(arrival.id) }

  // By default, a body has twice the time that it would take to queue through a full bank.
  due_in: Int = arrival.due_in else (2 * @bank.layout.capacity())
  body = Body { id: arrival.id, options: arrival.options, due: @bank.cycle + due_in }
  is_gone = @departure_of(body.id) is not none or @scrap_of(body.id) is not none
  if @bank.is_present(body.id) or is_gone { fail Rejection.duplicate }

  // The quota applies here and not at a departure, so that a body that's in can always leave.
  if @entered >= @departures.max_rows { fail Rejection.spent }
  lane = planner.lane_for(@bank, body, arrival.is_held) else fail Rejection.full
  @bank.admit(body, lane)
  if arrival.is_held { @bank.set_hold(body.id, true) }
  @entered += 1
  lane
}

pub fn State.set_hold(edit self, id: BodyId, is_held: Bool) {
  claim if fails { identical(self, old self) }
  claim if old @is_consistent() { @is_consistent() and succeeds == (old @bank.copies(id) > 0) }

  @refuse_if_gone(id)
  @bank.set_hold(id, is_held)
}

pub fn State.pull(edit self, id: BodyId) {
  claim if fails { identical(self, old self) }
  claim if old @is_consistent() {
    @is_consistent() and succeeds == (old @bank.copies(id) > 0 and not old @bank.is_in_bay(id))
  }

  @refuse_if_gone(id)
  @bank.pull(id)
}

// Returns the lane that the body went into.
pub fn State.rejoin(edit self, id: BodyId) -> Size {
  claim if fails { identical(self, old self) }
  claim if old @is_consistent() { @is_consistent() }
  claim if old @is_consistent() {
    succeeds == (old @bank.is_in_bay(id) and old @bank.size() < old @bank.layout.capacity())
  }

  claim if succeeds and old @is_consistent() { has_left_bay(id, old @bank, @bank) }

  @refuse_if_gone(id)
  position = @bank.find_in_bay(id)
  body = @bank.bay[position]
  lane = planner.lane_for(@bank, body, @bank.is_held(body.id)) else fail Rejection.full
  prove if old @is_consistent() {
    @bank.copies(id) <= 1 and @bank.bay.count(other => other.id == id) == 1
  }

  @bank.rejoin(position, lane)
  prove if old @is_consistent() { @bank.bay.count(other => other.id == id) == 0 }
  lane
}

pub fn State.scrap(edit self, id: BodyId, take note: ScrapNote) {
  claim if fails { identical(self, old self) }
  claim if old @is_consistent() { @is_consistent() and succeeds == old @bank.is_in_bay(id) }
  claim if succeeds and old @is_consistent() { has_left_bay(id, old @bank, @bank) }

  @refuse_if_gone(id)
  position = @bank.find_in_bay(id)
  @scraps.insert(@scraps.size() + 1, @bank.scrap(position, note))
}

// ## Limits

pub fn State.set_limit(edit self, take limit: Limit) {
  claim if fails { identical(self, old self) }
  claim if old @is_consistent() { @is_consistent() }
  claim if old @bank.has_one_limit_each() {
    succeeds
      == (old @bank.limits.has(limit)
        or (old @changes.size() < @changes.max_rows
          and (old @bank.has_room_for_limit()
            or old @bank.limits.any(other => other.option == limit.option))))
  }

  from = @bank.limit_on(limit.option)
  if from == limit.ratio() { return }
  if from is none and not @bank.has_room_for_limit() { fail Rejection.many }
  @record_change(limit.option, from, limit.ratio())
  @bank.set_limit(limit)
}

pub fn State.remove_limit(edit self, option: OptionName) {
  claim if fails { identical(self, old self) }
  claim if old @is_consistent() { @is_consistent() }

  from = @bank.limit_on(option) else fail Rejection.unlimited
  @record_change(option, from, none)
  @bank.remove_limit(option)
}

// Call this after any other cause for a refusal has been ruled out, and before the limit changes.
fn State.record_change(edit self, option: OptionName, from: Ratio?, to: Ratio?) {
  if @changes.size() >= @changes.max_rows { fail Rejection.spent }
  change = LimitChange { cycle: @bank.cycle, cars: @departures.size(), option, from, to }
  @changes.insert(@changes.size() + 1, change)
}

// ## The layout

pub fn State.set_layout(edit self, layout: Layout) { @bank.set_layout(layout) }

pub fn State.set_trip_time(edit self, cycles: Cycles) { @bank.set_trip_time(cycles) }
