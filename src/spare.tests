// What can go today. handover.tests has what a new sender can spare.
import keys
import tasks
import server/scenarios { move_clock }
import ./movement { Movement }
import ./scene {
  add_clerk, admin, april, entry, item_body, post_entries, record_all, record_arrival, server_keys,
  transfer, with_sale_at_york,
}
import ./task_scene {
  can_send, cancel, delete_movement, expect_misfit, ids, listed, replay_and_approve, sent,
  sent_for_customer, supplies, transfer_id, with_approval,
}

with scenarios, keys.Keys, keys.KeyChecks = server_keys()

test "a sender's spare stock goes to its first open transfer, whichever are listed" {
  with_approval("local", sold: 1, counts: [("leeds", 3), ("york", 0)], () => {
    to_york = transfer_id("leeds", "york")
    to_bristol = transfer_id("leeds", "bristol")
    leeds = add_clerk("leeds")
    expect listed(leeds).map(task => "{task.to_site} {task.quantity}") == ["york 1", "bristol 1"]
    expect can_send(leeds) == [1, 1]

    record_all([entry(:sale, "S2", "leeds", april(2))])
    expect can_send(leeds) == [1, 0] and can_send(leeds, "to_site=bristol") == [0]
    expect can_send(leeds, "after={leeds.get("/tasks?limit=1").text_at("next")}") == [0]
    expect leeds.get("/tasks/{to_bristol}").int_at("can_send") == 0

    cancel(to_york)
    expect can_send(leeds) == [1] and can_send(leeds, "state=cancelled") == [none]

    replies = tasks
      .map_index(2, i => post_entries(leeds, [sent("T{i}", "leeds", "bristol", 1, to_bristol)]))
      .sorted_by(reply => reply.status())
    expect replies[0].int_at("added") == 1
    expect_misfit(replies[1], 0)
  })
}

test "units that are still on a van to the sender can go" {
  with_sale_at_york(units: 3, () => {
    record_all([
      entry(:count, "C1", "warehouse", april(1), quantity: 5),
      entry(:count, "C2", "york", april(1), quantity: 0),
      transfer("T", "warehouse", "york", april(2), quantity: 5),
    ])
    expect replay_and_approve("local").status() == 200
    expect ids(admin()) == [transfer_id("york", "leeds"), transfer_id("york", "bristol")]
    expect listed(admin()).map(task => task.quantity) == [1, 1] and can_send(admin()) == [1, 1]
  })
}

// ## Units that are kept for customers

// York has just those 2, and is to send them back.
fn with_customers_parts(sent_ago: Duration, scene: fn()) {
  with_approval("central", sold: 3, counts: [("warehouse", 5), ("york", 0)], () => {
    record_all([sent_for_customer("york", sent_ago)])
    expect replay_and_approve("central").json_at("transfers")
      == `[{"from_site":"york","to_site":"warehouse","quantity":2}]`
    expect ids(admin()) == [1] and supplies()[3] == (2, 0)
    scene()
  })
}

test "parts that were sent for a customer aren't offered back" {
  with_customers_parts(sent_ago: 24h, () => {
    york = add_clerk("york")
    expect can_send(york) == [0] and can_send(admin()) == [0]
    record_all([entry(:receipt, "G", "york", april(2))])
    expect can_send(york) == [1]
    record_all([entry(:sale, "S2", "york", Clock.now(), 2)])
    expect can_send(york) == [1]
  })
}

test "a sale of any size frees the parts, and deleting it keeps them again" {
  with_customers_parts(sent_ago: 24h, () => {
    york = add_clerk("york")
    expect can_send(york) == [0]
    expect post_entries(york, [entry(:sale, "S2", "york", april(2))]).status() == 200
    expect can_send(york) == [1]
    delete_movement(york, "S2")
    expect can_send(york) == [0]
  })
}

test "parts are kept for a customer until 7 days after they left" {
  with_customers_parts(sent_ago: 24h * 8, () => { expect can_send(admin()) == [2] })

  with_customers_parts(sent_ago: 24h * 7 - 1m, () => {
    record_arrival("PSU", "K", Clock.now())
    expect can_send(admin()) == [0]
    move_clock(1m)
    expect can_send(admin()) == [2]
  })
}

test "only a sale at the site, or a transfer from it, ends the keeping sooner" {
  (served, spare) = each(
    (entry(:sale, "S2", "york", april(2)), 2),
    (sent("S2", "york", "leeds", 1, none), 2),
    (entry(:sale, "S2", "leeds", april(2)), 1),
    (sent("S2", "leeds", "bristol", 1, none), 1),
    (entry(:count, "S2", "york", april(1), 0), 1),
    (Movement { ..entry(:sale, "S2", "york", april(2)), item: "FAN" }, 1),
  )
  with_customers_parts(sent_ago: 24h, () => {
    expect admin().put("/items/FAN", item_body()).status() == 200
    record_all([entry(:receipt, "G", "york", april(2)), served])
    expect can_send(admin()) == [spare] and can_send(add_clerk("york")) == [spare]
  })
}
