import ./bank { Order }
import ./session { after }

// The commands never make up an order, so this test pairs a record with the wrong command.
test "the check on each command accepts only the order that it gave" {
  state = after(["ARRIVE A", "DEPART", "ARRIVE B", "FORCE B ann urgent"])
  order = Order { by: "ann", reason: "urgent" }
  expect were_orders_given(state, 1, :force("B", order))
  expect were_orders_given(state, 2, :depart)
  expect were_orders_given(after(["ARRIVE A", "DEPART"]), 0, :depart)

  expect not were_orders_given(state, 1, :depart)
  expect not were_orders_given(state, 1, :tick(1))
  expect not were_orders_given(state, 1, :force("A", order))
  expect not were_orders_given(state, 1, :force("B", Order { ..order, by: "bo" }))
}
