// Ordering a purchase, and what's then on order.
import keys
import tasks
import server/scenarios
import ./movement { Movement }
import ./scene {
  add_clerk, admin, approve_as, april, entry, expect_conflict, post_entries, record_all,
  replay_march, server_keys,
}
import ./task_scene {
  can_send, cancel, delete_movement, give, ids, listed, order, progress, purchase_id, received,
  replay_and_approve, supplies, transfer_id, with_approval, with_orders, with_purchases,
  with_transfers,
}

with scenarios, keys.Keys, keys.KeyChecks = server_keys()

// ## Ordering

test "ordering is safe to repeat, and a new approval leaves what was ordered" {
  with_orders(() => {
    for_bristol = purchase_id("bristol")
    for_leeds = purchase_id("leeds")
    for_york = purchase_id("york")
    again = order(for_york)
    expect again.status() == 200 and again.body == admin().get("/tasks/{for_york}").body
    expect ids(admin()) == [for_bristol, for_leeds, for_york]
    expect ids(admin(), "state=open") == [for_bristol]

    expect replay_and_approve("local").status() == 200
    expect ids(admin(), "state=ordered") == [for_leeds, for_york]
    expect progress(for_bristol) == (:cancelled, 0)
    expect_conflict(order(for_bristol), "cannot_order")
  })
}

test "a transfer can't be ordered, and a task that doesn't exist isn't found" {
  with_transfers(() => {
    expect_conflict(order(transfer_id("york", "warehouse")), "cannot_order")
    expect order(99).status() == 404 and admin().delete("/tasks/99").status() == 404
  })
}

test "a purchase that's ordered during an approval is either refused or not bought again" {
  delay = each(0ms, 1ms, 1s)
  with_purchases(() => {
    for_york = purchase_id("york")
    id = replay_march().int_at("id")
    (ordered, _) = tasks.all(
      () => {
        _ = tasks.sleep(delay)
        order(for_york)
      },
      () => approve_as(admin(), id, "local"),
    )
    expect listed(admin(), "to_site=york").map(task => (task.replay_id, task.state))
      == if ordered.status() == 200 { [(1, :ordered)] } else { [(id, :open)] }
  })
}

test "a delivered order is ordered again if its receipt is deleted, even after a new approval" {
  with_orders(() => {
    for_bristol = purchase_id("bristol")
    for_york = purchase_id("york")
    record_all([received("G1", "york", for_york), received("G2", "bristol", for_bristol)])
    expect_conflict(order(for_york), "cannot_order")
    expect replay_and_approve("local").status() == 200
    for ref in ["G1", "G2"] { delete_movement(admin(), ref) }
    expect progress(for_york) == (:ordered, 0) and progress(for_bristol) == (:cancelled, 0)
  })
}

test "an order that was done outlasts a new approval, and a purchase can't be given a sender" {
  with_approval("local", sold: 3, counts: [("york", 0)], () => {
    for_york = purchase_id("york")
    expect order(for_york).int_at("quantity") == 3
    record_all([Movement { ..received("G1", "york", for_york), quantity: 3 }])
    expect replay_and_approve("local").json_at("purchases")
      == `[{"to_site":"bristol","quantity":1},{"to_site":"leeds","quantity":1}]`
    delete_movement(admin(), "G1")
    expect progress(for_york) == (:ordered, 0) and supplies()[3] == (0, 3)

    record_all([entry(:receipt, "G2", "warehouse", april(2), 5)])
    expect_conflict(give(purchase_id("bristol"), "warehouse"), "cannot_change_sender")
  })
}

// ## What's on order

test "what's on order isn't in stock, and isn't bought again" {
  with_orders(() => {
    for_leeds = purchase_id("leeds")
    shown = admin().get("/items/PSU/stock")
    expect shown.int_at("stock_units") == 0 and shown.text_at("stock_value") == "0.00"
    expect supplies() == [(0, 0), (0, 1), (0, 0), (0, 1)]

    expect replay_and_approve("local").json_at("purchases")
      == `[{"to_site":"bristol","quantity":1}]`
    expect listed(admin()).map(task => "{task.id} {task.to_site} {task.state}")
      == ["2 leeds ordered", "3 york ordered", "4 bristol open"]

    cancel(for_leeds)
    expect supplies() == [(0, 0), (0, 0), (0, 0), (0, 1)]
  })
}

test "an approval moves what's on order, and a receipt turns it into stock" {
  with_orders(() => {
    for_york = purchase_id("york")
    approved = replay_and_approve("central")
    expect approved.json_at("purchases") == "[]" and approved.int_at("surplus_units") == 1
    expect approved.json_at("transfers")
      == `[{"from_site":"york","to_site":"warehouse","quantity":1},{"from_site":"leeds","to_site":"warehouse","quantity":1}]`
    expect_conflict(order(transfer_id("york", "warehouse")), "cannot_order")
    expect can_send(admin(), "state=open") == [0, 0]

    york = add_clerk("york")
    expect post_entries(york, [received("G", "york", for_york)]).status() == 200
    expect progress(for_york) == (:done, 1) and supplies()[3] == (1, 0)
    expect can_send(york, "from_site=york") == [1]

    delete_movement(york, "G")
    expect progress(for_york) == (:ordered, 0) and supplies()[3] == (0, 1)
    expect can_send(york, "from_site=york") == [0]
  })
}
