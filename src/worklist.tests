// Listing tasks and cancelling them. orders.tests and progress.tests have what's done with them.
import keys
import tasks
import server/scenarios
import ./scene {
  add_clerk, add_planner, admin, approve_anyway, approve_as, april, entry, expect_conflict,
  item_body, record_all, replay_march, server_keys,
}
import ./task_scene {
  can_send, cancel, ids, listed, order, progress, purchase_id, replay_and_approve, transfer_id,
  with_approval, with_orders, with_purchases, with_transfers,
}

with scenarios, keys.Keys, keys.KeyChecks = server_keys()

// ## Listing

test "each of an approval's moves is a task, which only its own sites' clerks see" {
  with_transfers(() => {
    from_york = transfer_id("york", "warehouse")
    from_leeds = transfer_id("leeds", "warehouse")
    pat = add_planner("pat")
    expect pat.get("/tasks/{from_york}").body
      == `{"id":1,"item":"PSU","replay_id":1,"kind":"transfer","from_site":"york","to_site":"warehouse","quantity":2,"done":0,"state":"open","can_send":2}`
    expect ids(pat) == [from_york, from_leeds] and progress(from_leeds) == (:open, 0)
    expect ids(pat, "from_site=leeds") == [from_leeds] and can_send(pat) == [2, 4]

    york = add_clerk("york")
    expect ids(york) == [from_york] and ids(york, "from_site=leeds").is_empty()
    expect can_send(york) == [2]
    hidden = york.get("/tasks/{from_leeds}")
    expect hidden.status() == 404 and hidden.body == york.get("/tasks/99").body
    warehouse = add_clerk("warehouse")
    expect ids(warehouse) == [from_york, from_leeds]
    expect not warehouse.get(each("/tasks", "/tasks/{from_york}")).contains("can_send")
    expect ids(add_clerk("bristol")).is_empty()

    expect approve_as(pat, 1, "central").status() == 200
    expect ids(pat) == [from_york, from_leeds] and ids(pat, "state=cancelled").is_empty()
  })
}

test "transfers come before purchases, which have no sender" {
  with_approval("local", sold: 1, counts: [("leeds", 2), ("york", 0)], () => {
    expect listed(admin()).map(task => task.kind) == [:transfer, :purchase]
    expect admin().get("/tasks/2").body
      == `{"id":2,"item":"PSU","replay_id":1,"kind":"purchase","to_site":"bristol","quantity":1,"done":0,"state":"open"}`
  })
}

test "the list pages through every item's tasks, and its filters combine" {
  with_purchases(() => {
    expect admin().put("/items/FAN", item_body()).status() == 200
    expect approve_anyway(replay_march("FAN").int_at("id"), "local").status() == 200

    expect ids(admin(), "limit=4") == [1, 2, 3, 4]
    expect ids(admin(), "after={admin().get("/tasks?limit=4").text_at("next")}") == [5, 6]
    expect ids(admin(), "item=FAN") == [4, 5, 6] and ids(admin(), "to_site=leeds") == [2, 5]
    expect ids(admin(), "item=PSU&to_site=leeds&state=open") == [2]
    expect ids(admin(), "item=PSU&from_site=leeds").is_empty()
    expect ids(admin(), "item=nothing").is_empty()
    expect admin().get("/tasks?state=late").status() == 400
  })
}

// ## Cancelling

test "a new approval cancels the item's earlier tasks, and a refused one changes none" {
  with_transfers(() => {
    from_york = transfer_id("york", "warehouse")
    from_leeds = transfer_id("leeds", "warehouse")
    expect approve_as(admin(), 1, "local").text_at("code") == "already_approved"
    expect ids(admin()) == [from_york, from_leeds]

    expect replay_and_approve("local").status() == 200
    expect ids(admin(), "state=cancelled") == [from_york, from_leeds]
    current = listed(admin())
    expect current.map(task => task.replay_id) == [2, 2]

    expect approve_as(admin(), 1, "central").json_at("is_current") == "false"
    expect listed(admin()) == current
  })
}

test "only a planner orders or cancels, and a branch can go once its tasks are cancelled" {
  with_orders(() => {
    for_bristol = purchase_id("bristol")
    for_leeds = purchase_id("leeds")
    record_all([entry(:sale, "S2", "york", april(2))])
    refused = replay_and_approve("local")
    expect_conflict(refused, "count_needed")
    expect refused.text_at("field") == "york" and progress(for_bristol) == (:open, 0)

    (leeds, pat) = (add_clerk("leeds"), add_planner("pat"))
    expect leeds.put("/tasks/{for_leeds}/order", "").status() == 403
    expect leeds.delete("/tasks/{for_leeds}").status() == 403
    for _ in 0..2 { expect pat.delete("/tasks/{for_leeds}").status() == 204 }
    expect progress(for_leeds) == (:cancelled, 0)

    in_use = pat.delete("/branches/bristol")
    expect_conflict(in_use, "branch_in_use")
    expect in_use.text_at("error") == "The branch is in use, since tasks refer to it."
    cancel(for_bristol)
    expect pat.delete("/branches/bristol").status() == 204
    expect pat.get("/tasks/{for_bristol}").text_at("to_site") == "bristol"
  })
}

test "a branch is in use while it has an order, or has a transfer to send" {
  with_purchases(() => {
    expect order(purchase_id("bristol")).status() == 200
    expect_conflict(admin().delete("/branches/bristol"), "branch_in_use")
  })

  with_transfers(() => {
    _ = add_clerk("leeds")
    expect admin().delete("/branches/leeds").text_at("error")
      == "The branch is in use, since movements, accounts, other branches and tasks refer to it."
  })
}

test "a branch that's deleted during an approval is left with no task" {
  delay = each(0ms, 1ms, 1s)
  with_transfers(() => {
    id = replay_march().int_at("id")
    (approved, deleted) = tasks.all(
      () => approve_as(admin(), id, "local"),
      () => {
        _ = tasks.sleep(delay)
        admin().delete("/branches/bristol")
      },
    )
    if deleted.status() == 204 {
      expect_conflict(approved, "out_of_date")
    } else {
      expect_conflict(deleted, "branch_in_use")
      expect ids(admin(), "to_site=bristol").size == 1
    }
  })
}
