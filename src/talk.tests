import ./bank { Order }
import ./session { after }

// The commands never make up an order, so this test pairs a record with the wrong command.
test "the check on each command accepts only the order that it gave" {
  state = after(["ARRIVE A", "DEPART", "ARRIVE B", "FORCE B ann urgent"])
  order = Order { by: "ann", reason: "urgent" }
  expect were_orders_given(state, 1, none, :force("B", order))
  expect were_orders_given(state, 2, none, :depart)
  expect were_orders_given(after(["ARRIVE A", "DEPART"]), 0, none, :depart)

  expect not were_orders_given(state, 1, none, :depart)
  expect not were_orders_given(state, 1, none, :tick(1))
  expect not were_orders_given(state, 1, none, :force("A", order))
  expect not were_orders_given(state, 1, none, :force("B", Order { ..order, by: "bo" }))
}

test "the check on each command accepts a standing order only as it was given" {
  requests: List<Str> = ["LAYOUT 1 2 1 1", "ARRIVE A", "ARRIVE B", "FORCE B ann urgent"]
  (waiting, sent) = (after(requests), after(requests + ["DEPART"]))
  order = Order { by: "ann", reason: "urgent" }
  expect were_orders_given(waiting, 0, none, :force("B", order))
  expect not were_orders_given(waiting, 0, none, :force("A", order))

  state = each(waiting, sent)
  expect were_orders_given(state, 0, StandingOrder { id: "B", order }, :depart)
  expect not were_orders_given(state, 0, none, :depart)
  expect not were_orders_given(state, 0, StandingOrder { id: "A", order }, :depart)
  expect not were_orders_given(
    state,
    0,
    StandingOrder { id: "B", order: Order { ..order, by: "bo" } },
    :depart,
  )
}
