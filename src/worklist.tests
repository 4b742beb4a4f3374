// Sales, counts and tasks in README.md's network.
import keys
import tasks
import server/scenarios { Reply, TestClient, move_clock }
import ./movement { Movement, Quantity }
import ./stock { Holding }
import ./scene {
  add_clerk, add_planner, admin, approve_anyway, approve_as, april, branch_body, entry,
  expect_conflict, give_as, item_body, post_entries, record_all, record_arrival, replay_march,
  return_of, server_keys, transfer, with_sale_at_york,
}

with scenarios, keys.Keys, keys.KeyChecks = server_keys()

fn approve(policy: Str) -> Reply { approve_as(admin(), replay_march().int_at("id"), policy) }

// York has sold `sold` units in March, and the sites are counted on 1 April. The policy is then
// approved in replay 1.
fn with_approval(policy: Str, sold: Quantity, counts: [(Code, Quantity)], scene: fn()) {
  with_sale_at_york(sold, () => {
    record_all(counts.map(((site, units)) => entry(:count, "C-{site}", site, april(1), units)))
    expect approve(policy).status() == 200
    scene()
  })
}

// York is to send 2 to the warehouse, and then Leeds is to send 4.
fn with_transfers(scene: fn()) {
  with_approval("central", sold: 1, counts: [("leeds", 4), ("york", 2)], scene)
}

// One unit is to be bought for each of Bristol, Leeds and York, in that order.
fn with_purchases(scene: fn()) {
  with_approval("local", sold: 1, counts: [("leeds", 0), ("york", 0)], scene)
}

fn order(id: Int) -> Reply { admin().put("/tasks/{id}/order", "") }
fn cancel(id: Int) { expect admin().delete("/tasks/{id}").status() == 204 }

// Leeds's and York's purchases have been ordered.
fn with_orders(scene: fn()) {
  with_purchases(() => {
    for site in ["leeds", "york"] {
      expect order(purchase_id(site)).text_at("state") == "ordered"
    }

    scene()
  })
}

fn listed(client: TestClient, query: Str = "") -> List<Task> {
  json.decode<List<Task>>(client.get("/tasks?{query}").json_at("items"))
}

fn ids(client: TestClient, query: Str = "") -> List<Int> {
  listed(client, query).map(task => task.id)
}

// The id of the one transfer between these sites that's still to do.
fn transfer_id(from: Str, to: Str) -> Int {
  [id] = ids(admin(), "from_site={from}&to_site={to}") else panic("there's just one such transfer")
  id
}

// The id of the one purchase for this site that's still to do.
fn purchase_id(site: Str) -> Int {
  [found] = listed(admin(), "to_site={site}").filter(task => task.kind == :purchase)
    else panic("there's just one such purchase")
  found.id
}

fn progress(id: Int) -> (State, Int) {
  task = json.decode<Task>(admin().get("/tasks/{id}").body)
  (task.state, task.done)
}

fn can_send(client: TestClient, query: Str = "") -> List<Size?> {
  json.decode<List<TaskView>>(client.get("/tasks?{query}").json_at("items"))
    .map(view => view.can_send)
}

test "each of an approval's moves is a task, which only its own sites' clerks see" {
  with_transfers(() => {
    from_york = transfer_id("york", "warehouse")
    from_leeds = transfer_id("leeds", "warehouse")
    pat = add_planner("pat")
    expect pat.get("/tasks/{from_york}").body
      == `{"id":1,"item":"PSU","replay_id":1,"kind":"transfer","from_site":"york","to_site":"warehouse","quantity":2,"done":0,"state":"open","can_send":2}`
    expect ids(pat) == [from_york, from_leeds] and progress(from_leeds) == (:open, 0)
    expect ids(pat, "from_site=leeds") == [from_leeds] and can_send(pat) == [2, 4]

    york = add_clerk("york")
    expect ids(york) == [from_york] and ids(york, "from_site=leeds").is_empty()
    expect can_send(york) == [2]
    hidden = york.get("/tasks/{from_leeds}")
    expect hidden.status() == 404 and hidden.body == york.get("/tasks/99").body
    warehouse = add_clerk("warehouse")
    expect ids(warehouse) == [from_york, from_leeds]
    expect not warehouse.get(each("/tasks", "/tasks/{from_york}")).contains("can_send")
    expect ids(add_clerk("bristol")).is_empty()

    expect approve_as(pat, 1, "central").status() == 200
    expect ids(pat) == [from_york, from_leeds] and ids(pat, "state=cancelled").is_empty()
  })
}

test "transfers come before purchases, which have no sender" {
  with_approval("local", sold: 1, counts: [("leeds", 2), ("york", 0)], () => {
    expect listed(admin()).map(task => task.kind) == [:transfer, :purchase]
    expect admin().get("/tasks/2").body
      == `{"id":2,"item":"PSU","replay_id":1,"kind":"purchase","to_site":"bristol","quantity":1,"done":0,"state":"open"}`
  })
}

test "the list pages through every item's tasks, and its filters combine" {
  with_purchases(() => {
    expect admin().put("/items/FAN", item_body()).status() == 200
    expect approve_anyway(replay_march("FAN").int_at("id"), "local").status() == 200

    expect ids(admin(), "limit=4") == [1, 2, 3, 4]
    expect ids(admin(), "after={admin().get("/tasks?limit=4").text_at("next")}") == [5, 6]
    expect ids(admin(), "item=FAN") == [4, 5, 6] and ids(admin(), "to_site=leeds") == [2, 5]
    expect ids(admin(), "item=PSU&to_site=leeds&state=open") == [2]
    expect ids(admin(), "item=PSU&from_site=leeds").is_empty()
    expect ids(admin(), "item=nothing").is_empty()
    expect admin().get("/tasks?state=late").status() == 400
  })
}

test "a new approval cancels the item's earlier tasks, and a refused one changes none" {
  with_transfers(() => {
    from_york = transfer_id("york", "warehouse")
    from_leeds = transfer_id("leeds", "warehouse")
    expect approve_as(admin(), 1, "local").text_at("code") == "already_approved"
    expect ids(admin()) == [from_york, from_leeds]

    expect approve("local").status() == 200
    expect ids(admin(), "state=cancelled") == [from_york, from_leeds]
    current = listed(admin())
    expect current.map(task => task.replay_id) == [2, 2]

    expect approve_as(admin(), 1, "central").json_at("is_current") == "false"
    expect listed(admin()) == current
  })
}

// ## Ordering and cancelling

test "ordering is safe to repeat, and a new approval leaves what was ordered" {
  with_orders(() => {
    for_bristol = purchase_id("bristol")
    for_leeds = purchase_id("leeds")
    for_york = purchase_id("york")
    again = order(for_york)
    expect again.status() == 200 and again.body == admin().get("/tasks/{for_york}").body
    expect ids(admin()) == [for_bristol, for_leeds, for_york]
    expect ids(admin(), "state=open") == [for_bristol]

    expect approve("local").status() == 200
    expect ids(admin(), "state=ordered") == [for_leeds, for_york]
    expect progress(for_bristol) == (:cancelled, 0)
    expect_conflict(order(for_bristol), "cannot_order")
  })
}

test "a transfer can't be ordered, and a task that doesn't exist isn't found" {
  with_transfers(() => {
    expect_conflict(order(transfer_id("york", "warehouse")), "cannot_order")
    expect order(99).status() == 404 and admin().delete("/tasks/99").status() == 404
  })
}

test "only a planner orders or cancels, and a branch can go once its tasks are cancelled" {
  with_orders(() => {
    for_bristol = purchase_id("bristol")
    for_leeds = purchase_id("leeds")
    record_all([entry(:sale, "S2", "york", april(2))])
    refused = approve("local")
    expect_conflict(refused, "count_needed")
    expect refused.text_at("field") == "york" and progress(for_bristol) == (:open, 0)

    (leeds, pat) = (add_clerk("leeds"), add_planner("pat"))
    expect leeds.put("/tasks/{for_leeds}/order", "").status() == 403
    expect leeds.delete("/tasks/{for_leeds}").status() == 403
    for _ in 0..2 { expect pat.delete("/tasks/{for_leeds}").status() == 204 }
    expect progress(for_leeds) == (:cancelled, 0)

    in_use = pat.delete("/branches/bristol")
    expect_conflict(in_use, "branch_in_use")
    expect in_use.text_at("error") == "The branch is in use, since tasks refer to it."
    cancel(for_bristol)
    expect pat.delete("/branches/bristol").status() == 204
    expect pat.get("/tasks/{for_bristol}").text_at("to_site") == "bristol"
  })
}

test "a branch is in use while it has an order, or has a transfer to send" {
  with_purchases(() => {
    expect order(purchase_id("bristol")).status() == 200
    expect_conflict(admin().delete("/branches/bristol"), "branch_in_use")
  })

  with_transfers(() => {
    _ = add_clerk("leeds")
    expect admin().delete("/branches/leeds").text_at("error")
      == "The branch is in use, since movements, accounts, other branches and tasks refer to it."
  })
}

test "a branch that's deleted during an approval is left with no task" {
  delay = each(0ms, 1ms, 1s)
  with_transfers(() => {
    id = replay_march().int_at("id")
    (approved, deleted) = tasks.all(
      () => approve_as(admin(), id, "local"),
      () => {
        _ = tasks.sleep(delay)
        admin().delete("/branches/bristol")
      },
    )
    if deleted.status() == 204 {
      expect_conflict(approved, "out_of_date")
    } else {
      expect_conflict(deleted, "branch_in_use")
      expect ids(admin(), "to_site=bristol").size == 1
    }
  })
}

// ## Doing a task

fn sent(ref: Code, from: Code, to: Code, quantity: Quantity, task: Int?) -> Movement {
  Movement { ..transfer(ref, from, to, april(2), quantity), task }
}

fn sent_by_leeds(ref: Code, quantity: Quantity, task: Int) -> Movement {
  sent(ref, "leeds", "warehouse", quantity, task)
}

fn received(ref: Code, site: Code, task: Int) -> Movement {
  Movement { ..entry(:receipt, ref, site, april(2)), task }
}

fn delete_movement(client: TestClient, ref: Str) {
  expect client.delete("/items/PSU/movements/{ref}").status() == 204
}

fn expect_misfit(refused: Reply, index: Int) {
  expect_conflict(refused, "task_does_not_fit")
  expect refused.text_at("field") == "movements[{index}]"
}

fn demand_in_april() -> Int {
  admin().get("/items/PSU/demand?first_day=2026-04-01&last_day=2026-04-30").int_at("units")
}

test "a task is done in parts, and deleting one gives its units back" {
  with_transfers(() => {
    from_york = transfer_id("york", "warehouse")
    from_leeds = transfer_id("leeds", "warehouse")
    leeds = add_clerk("leeds")
    (t1, t2, t3) = (
      sent_by_leeds("T1", 3, from_leeds),
      sent_by_leeds("T2", 1, from_leeds),
      sent_by_leeds("T3", 1, from_leeds),
    )
    expect post_entries(leeds, [t1]).int_at("added") == 1
    expect leeds.get("/items/PSU/movements/T1").int_at("task") == from_leeds
    expect progress(from_leeds) == (:open, 3) and demand_in_april() == 0
    expect can_send(leeds) == [1]
    expect_conflict(post_entries(leeds, [Movement { ..t1, task: none }]), "ref_taken")

    expect_misfit(post_entries(leeds, [t1, t2, t3]), 2)
    expect progress(from_leeds) == (:open, 3)
    expect post_entries(leeds, [t1, t2]).body == `{"added":1,"repeated":1}`
    expect progress(from_leeds) == (:done, 4) and demand_in_april() == 0
    expect ids(admin()) == [from_york] and ids(admin(), "state=done") == [from_leeds]

    delete_movement(leeds, "T1")
    expect progress(from_leeds) == (:open, 1) and demand_in_april() == 0
    expect can_send(leeds) == [3]
  })
}

test "a movement that doesn't fit its task gets one refusal, whatever the reason" {
  with_transfers(() => {
    from_york = transfer_id("york", "warehouse")
    from_leeds = transfer_id("leeds", "warehouse")
    york = add_clerk("york")
    expect admin().put("/items/FAN", item_body()).status() == 200
    fitting = sent("T", "york", "warehouse", 2, from_york)
    no_such_task = post_entries(york, [Movement { ..fitting, task: 99 }])
    expect_misfit(no_such_task, 0)
    for misfit in [
      sent("T", "york", "leeds", 1, from_york),
      received("G", "york", from_york),
      sent("T", "york", "warehouse", 3, from_york),
      sent("T", "york", "warehouse", 1, from_leeds),
      Movement { ..fitting, item: "FAN" },
    ] {
      refused = post_entries(york, [misfit])
      expect refused.status() == 409 and refused.body == no_such_task.body
    }

    expect_misfit(post_entries(admin(), [received("G", "warehouse", from_york)]), 0)
    for wrong in [
      Movement { ..entry(:sale, "S2", "york", april(2)), task: from_york },
      Movement { ..entry(:count, "C3", "york", april(1)), task: from_york },
      Movement { ..return_of("S1", "R", "york", april(2)), task: from_york },
      Movement { ..fitting, serves: "S1" },
    ] {
      expect post_entries(york, [wrong]).status() == 400
    }

    expect post_entries(york, [entry(:sale, "S2", "york", april(2))]).status() == 200
    expect can_send(york) == [1]
    expect post_entries(york, [fitting, fitting]).body == `{"added":1,"repeated":1}`
    expect progress(from_york) == (:done, 2)
  })
}

test "a batch's other refusals come before a task that doesn't fit" {
  with_transfers(() => {
    for (later, code) in [
      (entry(:receipt, "G", "hull", april(2)), "unknown_site"),
      (entry(:receipt, "S1", "york", april(2)), "ref_taken"),
      (return_of("S9", "R", "york", april(2)), "return_does_not_fit"),
    ] {
      expect_conflict(post_entries(admin(), [received("X", "york", 99), later]), code)
    }
  })
}

test "a cancelled task keeps its movements, and takes repeats but nothing new" {
  with_transfers(() => {
    from_york = transfer_id("york", "warehouse")
    from_leeds = transfer_id("leeds", "warehouse")
    leeds = add_clerk("leeds")
    expect post_entries(leeds, [sent_by_leeds("T1", 3, from_leeds)]).status() == 200
    approved = approve("local")
    expect approved.json_at("transfers")
      == `[{"from_site":"york","to_site":"bristol","quantity":1}]`
    expect approved.int_at("surplus_units") == 3 and ids(admin()) == [3]
    expect progress(from_york) == (:cancelled, 0) and progress(from_leeds) == (:cancelled, 3)

    expect post_entries(leeds, [sent_by_leeds("T1", 3, from_leeds)]).int_at("repeated") == 1
    expect_misfit(post_entries(leeds, [sent_by_leeds("T2", 1, from_leeds)]), 0)
    delete_movement(leeds, "T1")
    expect progress(from_leeds) == (:cancelled, 0)
  })
}

test "a task that was done stays so once it's cancelled, until a movement is deleted" {
  is_by_approval = each(false, true)
  with_transfers(() => {
    from_leeds = transfer_id("leeds", "warehouse")
    record_all([sent_by_leeds("T1", 4, from_leeds)])
    if is_by_approval { expect approve("local").status() == 200 } else { cancel(from_leeds) }
    expect progress(from_leeds) == (:done, 4)
    delete_movement(admin(), "T1")
    expect progress(from_leeds) == (:cancelled, 0)
  })
}

test "a delivered order is ordered again if its receipt is deleted, even after a new approval" {
  with_orders(() => {
    for_bristol = purchase_id("bristol")
    for_york = purchase_id("york")
    record_all([received("G1", "york", for_york), received("G2", "bristol", for_bristol)])
    expect_conflict(order(for_york), "cannot_order")
    expect approve("local").status() == 200
    for ref in ["G1", "G2"] { delete_movement(admin(), ref) }
    expect progress(for_york) == (:ordered, 0) and progress(for_bristol) == (:cancelled, 0)
  })
}

test "clerks who do the same task at once get no more than its quantity recorded" {
  with_transfers(() => {
    from_leeds = transfer_id("leeds", "warehouse")
    leeds = add_clerk("leeds")
    replies = tasks.map_index(6, i => post_entries(leeds, [sent_by_leeds("T{i}", 1, from_leeds)]))
    expect replies.count(reply => reply.status() == 200) == 4
    expect replies.count(reply => reply.contains("task_does_not_fit")) == 2
    expect progress(from_leeds) == (:done, 4)
  })
}

// ## What's on order

// The units and what's on order, for Bristol, Leeds, the warehouse and York.
fn supplies() -> List<(Int, Int)> {
  json.decode<List<Holding>>(admin().get("/items/PSU/stock").json_at("sites"))
    .map(site => (site.units, Int(site.on_order)))
}

test "what's on order isn't in stock, and isn't bought again" {
  with_orders(() => {
    for_leeds = purchase_id("leeds")
    shown = admin().get("/items/PSU/stock")
    expect shown.int_at("stock_units") == 0 and shown.text_at("stock_value") == "0.00"
    expect supplies() == [(0, 0), (0, 1), (0, 0), (0, 1)]

    expect approve("local").json_at("purchases") == `[{"to_site":"bristol","quantity":1}]`
    expect listed(admin()).map(task => "{task.id} {task.to_site} {task.state}")
      == ["2 leeds ordered", "3 york ordered", "4 bristol open"]

    cancel(for_leeds)
    expect supplies() == [(0, 0), (0, 0), (0, 0), (0, 1)]
  })
}

test "an approval moves what's on order, and a receipt turns it into stock" {
  with_orders(() => {
    for_york = purchase_id("york")
    approved = approve("central")
    expect approved.json_at("purchases") == "[]" and approved.int_at("surplus_units") == 1
    expect approved.json_at("transfers")
      == `[{"from_site":"york","to_site":"warehouse","quantity":1},{"from_site":"leeds","to_site":"warehouse","quantity":1}]`
    expect_conflict(order(transfer_id("york", "warehouse")), "cannot_order")
    expect can_send(admin(), "state=open") == [0, 0]

    york = add_clerk("york")
    expect post_entries(york, [received("G", "york", for_york)]).status() == 200
    expect progress(for_york) == (:done, 1) and supplies()[3] == (1, 0)
    expect can_send(york, "from_site=york") == [1]

    delete_movement(york, "G")
    expect progress(for_york) == (:ordered, 0) and supplies()[3] == (0, 1)
    expect can_send(york, "from_site=york") == [0]
  })
}

test "a purchase that's ordered during an approval is either refused or not bought again" {
  delay = each(0ms, 1ms, 1s)
  with_purchases(() => {
    for_york = purchase_id("york")
    id = replay_march().int_at("id")
    (ordered, _) = tasks.all(
      () => {
        _ = tasks.sleep(delay)
        order(for_york)
      },
      () => approve_as(admin(), id, "local"),
    )
    expect listed(admin(), "to_site=york").map(task => (task.replay_id, task.state))
      == if ordered.status() == 200 { [(1, :ordered)] } else { [(id, :open)] }
  })
}

// ## What can go today

test "a sender's spare stock goes to its first open transfer, whichever are listed" {
  with_approval("local", sold: 1, counts: [("leeds", 3), ("york", 0)], () => {
    to_york = transfer_id("leeds", "york")
    to_bristol = transfer_id("leeds", "bristol")
    leeds = add_clerk("leeds")
    expect listed(leeds).map(task => "{task.to_site} {task.quantity}") == ["york 1", "bristol 1"]
    expect can_send(leeds) == [1, 1]

    record_all([entry(:sale, "S2", "leeds", april(2))])
    expect can_send(leeds) == [1, 0] and can_send(leeds, "to_site=bristol") == [0]
    expect can_send(leeds, "after={leeds.get("/tasks?limit=1").text_at("next")}") == [0]
    expect leeds.get("/tasks/{to_bristol}").int_at("can_send") == 0

    cancel(to_york)
    expect can_send(leeds) == [1] and can_send(leeds, "state=cancelled") == [none]

    replies = tasks
      .map_index(2, i => post_entries(leeds, [sent("T{i}", "leeds", "bristol", 1, to_bristol)]))
      .sorted_by(reply => reply.status())
    expect replies[0].int_at("added") == 1
    expect_misfit(replies[1], 0)
  })
}

// The warehouse sends 2 for the sale S2.
fn sent_for_customer(to: Code, ago: Duration) -> Movement {
  transfer("K", "warehouse", to, Clock.now() - ago, quantity: 2, serves: "S2")
}

// York has just those 2, and is to send them back.
fn with_customers_parts(sent_ago: Duration, scene: fn()) {
  with_approval("central", sold: 3, counts: [("warehouse", 5), ("york", 0)], () => {
    record_all([sent_for_customer("york", sent_ago)])
    expect approve("central").json_at("transfers")
      == `[{"from_site":"york","to_site":"warehouse","quantity":2}]`
    expect ids(admin()) == [1] and supplies()[3] == (2, 0)
    scene()
  })
}

test "parts that were sent for a customer aren't offered back" {
  with_customers_parts(sent_ago: 24h, () => {
    york = add_clerk("york")
    expect can_send(york) == [0] and can_send(admin()) == [0]
    record_all([entry(:receipt, "G", "york", april(2))])
    expect can_send(york) == [1]
    record_all([entry(:sale, "S2", "york", Clock.now(), 2)])
    expect can_send(york) == [1]
  })
}

test "parts are kept for a customer until 7 days after they left" {
  with_customers_parts(sent_ago: 24h * 8, () => { expect can_send(admin()) == [2] })

  with_customers_parts(sent_ago: 24h * 7 - 1m, () => {
    record_arrival("PSU", "K", Clock.now())
    expect can_send(admin()) == [0]
    move_clock(1m)
    expect can_send(admin()) == [2]
  })
}

test "only a sale at the site, or a transfer from it, ends the keeping sooner" {
  (served, spare) = each(
    (entry(:sale, "S2", "york", april(2)), 2),
    (sent("S2", "york", "leeds", 1, none), 2),
    (entry(:sale, "S2", "leeds", april(2)), 1),
    (sent("S2", "leeds", "bristol", 1, none), 1),
    (entry(:count, "S2", "york", april(1), 0), 1),
    (Movement { ..entry(:sale, "S2", "york", april(2)), item: "FAN" }, 1),
  )
  with_customers_parts(sent_ago: 24h, () => {
    expect admin().put("/items/FAN", item_body()).status() == 200
    record_all([entry(:receipt, "G", "york", april(2)), served])
    expect can_send(admin()) == [spare] and can_send(add_clerk("york")) == [spare]
  })
}

// ## Another sender

// Leeds is to send 3 to York and 1 to Bristol, but now has just 2 to spare. The warehouse has 6.
fn with_stuck_transfer(scene: fn()) {
  with_approval("local", sold: 3, counts: [("leeds", 5), ("york", 0), ("warehouse", 6)], () => {
    record_all([entry(:sale, "S2", "leeds", april(2), 2)])
    expect ids(admin()) == [transfer_id("leeds", "york"), transfer_id("leeds", "bristol")]
    expect can_send(admin()) == [2, 0]
    scene()
  })
}

fn give(id: Int, site: Str) -> Reply { give_as(admin(), id, site) }

test "a transfer is given to another sender, and nothing else changes" {
  with_stuck_transfer(() => {
    to_york = transfer_id("leeds", "york")
    to_bristol = transfer_id("leeds", "bristol")
    paths = ["/items/PSU/stock", "/replays/1/approval", "/tasks/{to_york}"]
    before = paths.map(path => copy admin().get(path).body)
    given = give_as(add_planner("pat"), to_bristol, "warehouse")
    replacement = transfer_id("warehouse", "bristol")
    expect given.status() == 200 and given.body == admin().get("/tasks/{replacement}").body
    expect given.body
      == `{"id":3,"item":"PSU","replay_id":1,"kind":"transfer","from_site":"warehouse","to_site":"bristol","quantity":1,"done":0,"state":"open","can_send":1}`
    expect progress(to_bristol) == (:cancelled, 0)
    expect ids(admin()) == [to_york, replacement] and can_send(admin()) == [2, 1]
    expect paths.map(path => copy admin().get(path).body) == before
  })
}

test "only a planner changes a sender, and the old sender doesn't see the new task" {
  with_stuck_transfer(() => {
    to_bristol = transfer_id("leeds", "bristol")
    (leeds, bristol, warehouse) = (add_clerk("leeds"), add_clerk("bristol"), add_clerk("warehouse"))
    expect give_as(leeds, to_bristol, "warehouse").status() == 403
    before = leeds.get("/tasks/{to_bristol}").body.replace(`"open","can_send":0`, `"cancelled"`)
    expect give(to_bristol, "warehouse").status() == 200
    replacement = transfer_id("warehouse", "bristol")

    expect leeds.get("/tasks/{to_bristol}").body == before
    expect leeds.get("/tasks/{to_bristol}").text_at("state") == "cancelled"
    expect leeds.get("/tasks/{replacement}").status() == 404
    expect ids(bristol) == [replacement] and can_send(bristol) == [none]
    expect ids(warehouse) == [replacement] and can_send(warehouse) == [1]
  })
}

test "the new task is for what was left, even once the old one's movement is deleted" {
  with_stuck_transfer(() => {
    to_york = transfer_id("leeds", "york")
    (leeds, warehouse) = (add_clerk("leeds"), add_clerk("warehouse"))
    expect post_entries(leeds, [sent("T1", "leeds", "york", 2, to_york)]).status() == 200
    expect give(to_york, "warehouse").int_at("quantity") == 1
    replacement = transfer_id("warehouse", "york")
    expect progress(to_york) == (:cancelled, 2)
    expect_misfit(post_entries(leeds, [sent("T2", "leeds", "york", 1, to_york)]), 0)

    expect post_entries(warehouse, [sent("T3", "warehouse", "york", 1, replacement)]).status()
      == 200
    expect progress(replacement) == (:done, 1) and supplies()[3] == (3, 0)

    delete_movement(leeds, "T1")
    expect progress(to_york) == (:cancelled, 0) and progress(replacement) == (:done, 1)
    expect admin().get("/tasks/{replacement}").int_at("quantity") == 1
  })
}

test "a repeat returns the task that was made, even at the same time or once that's cancelled" {
  with_stuck_transfer(() => {
    to_york = transfer_id("leeds", "york")
    to_bristol = transfer_id("leeds", "bristol")
    replies = tasks.map_index(2, _ => give(to_bristol, "warehouse"))
    replacement = transfer_id("warehouse", "bristol")
    for reply in replies {
      expect reply.status() == 200 and reply.body == admin().get("/tasks/{replacement}").body
    }

    expect ids(admin()) == [to_york, replacement]
    expect_conflict(give(to_bristol, "leeds"), "cannot_change_sender")

    cancel(replacement)
    again = give(to_bristol, "warehouse")
    expect again.status() == 200 and again.int_at("id") == replacement
    expect again.text_at("state") == "cancelled" and ids(admin()) == [to_york]
  })
}

test "a change of sender is refused for its task, then its site, and then what it asks" {
  with_stuck_transfer(() => {
    to_york = transfer_id("leeds", "york")
    to_bristol = transfer_id("leeds", "bristol")
    for site in ["leeds", "bristol"] {
      expect_conflict(give(to_bristol, site), "cannot_change_sender")
    }

    unknown = give(to_bristol, "nowhere")
    expect_conflict(unknown, "unknown_site")
    expect unknown.text_at("field") == "from_site"
    expect admin().put("/tasks/{to_bristol}/sender", `{}`).status() == 400
    expect give(99, "nowhere").status() == 404
    expect ids(admin(), "state=open") == [to_york, to_bristol]

    cancel(to_bristol)
    expect_conflict(give(to_bristol, "warehouse"), "cannot_change_sender")
    expect_conflict(give(to_bristol, "nowhere"), "unknown_site")
  })
}

test "the old sender's spare stock goes to its next transfer, and a new approval cancels both" {
  with_stuck_transfer(() => {
    to_york = transfer_id("leeds", "york")
    to_bristol = transfer_id("leeds", "bristol")
    given = give(to_york, "warehouse")
    expect given.int_at("quantity") == 3 and given.int_at("can_send") == 3
    expect admin().get("/tasks/{to_bristol}").int_at("can_send") == 1

    expect approve("local").status() == 200
    expect ids(admin(), "state=cancelled") == [to_york, to_bristol, given.int_at("id")]
    expect listed(admin())
        .map(task => "{task.quantity} {task.from_site else "bought"} {task.to_site}")
      == ["2 leeds york", "1 warehouse york", "1 warehouse bristol"]
  })
}

test "an order that was done outlasts a new approval, and a purchase can't be given a sender" {
  with_approval("local", sold: 3, counts: [("york", 0)], () => {
    for_york = purchase_id("york")
    expect order(for_york).int_at("quantity") == 3
    record_all([Movement { ..received("G1", "york", for_york), quantity: 3 }])
    expect approve("local").json_at("purchases")
      == `[{"to_site":"bristol","quantity":1},{"to_site":"leeds","quantity":1}]`
    delete_movement(admin(), "G1")
    expect progress(for_york) == (:ordered, 0) and supplies()[3] == (0, 3)

    record_all([entry(:receipt, "G2", "warehouse", april(2), 5)])
    expect_conflict(give(purchase_id("bristol"), "warehouse"), "cannot_change_sender")
  })
}

test "a new task can be given on in its turn, and each sender keeps its own level" {
  with_stuck_transfer(() => {
    to_york = transfer_id("leeds", "york")
    to_bristol = transfer_id("leeds", "bristol")
    record_all([entry(:receipt, "G", "york", april(2), 3)])
    expect_cannot_spare(to_bristol, "york")
    record_all([entry(:receipt, "G2", "york", april(2))])
    expect give(to_bristol, "york").int_at("can_send") == 1
    replacement = transfer_id("york", "bristol")
    record_all([entry(:sale, "S3", "york", april(2))])
    expect can_send(admin(), "from_site=york") == [0]

    expect_cannot_spare(replacement, "leeds")
    record_all([entry(:receipt, "G3", "leeds", april(2), 2)])
    back = give(replacement, "leeds")
    expect back.int_at("id") == 4 and back.int_at("can_send") == 1
    expect give(to_bristol, "york").body == admin().get("/tasks/{replacement}").body
    expect_conflict(give(to_bristol, each("leeds", "warehouse")), "cannot_change_sender")
    expect ids(admin()) == [to_york, 4]
  })
}

// It has 3 units, from its only movement, G.
fn add_hull() {
  expect admin().put("/branches/hull", branch_body(60)).status() == 200
  record_all([entry(:receipt, "G", "hull", april(2), 3)])
}

test "a branch that was added after the approval keeps nothing back" {
  with_stuck_transfer(() => {
    to_york = transfer_id("leeds", "york")
    add_hull()
    expect give(to_york, "hull").int_at("can_send") == 3
  })
}

test "a new sender is in use until its task is cancelled, and a repeat outlasts it" {
  with_stuck_transfer(() => {
    to_york = transfer_id("leeds", "york")
    to_bristol = transfer_id("leeds", "bristol")
    add_hull()
    expect give(to_bristol, "hull").int_at("can_send") == 1
    replacement = transfer_id("hull", "bristol")
    delete_movement(admin(), "G")
    expect can_send(admin(), "from_site=hull") == [0]
    expect_conflict(admin().delete("/branches/hull"), "branch_in_use")
    cancel(replacement)
    expect admin().delete("/branches/hull").status() == 204
    expect give(to_bristol, "hull").body == admin().get("/tasks/{replacement}").body
    expect_conflict(give(to_york, "hull"), "unknown_site")
  })
}

// Gives the transfer to the site, at about the time of another request. Returns both replies.
fn give_during(id: Int, site: Str, other: fn() -> Reply) -> (Reply, Reply) {
  (our_delay, their_delay) = each((0ms, 0ms), (0ms, 1ms), (1ms, 0ms), (0ms, 1s), (1s, 0ms))
  tasks.all(
    () => {
      _ = tasks.sleep(our_delay)
      give(id, site)
    },
    () => {
      _ = tasks.sleep(their_delay)
      other()
    },
  )
}

test "a transfer that's given to two sites at once goes to one of them" {
  with_stuck_transfer(() => {
    to_york = transfer_id("leeds", "york")
    to_bristol = transfer_id("leeds", "bristol")
    record_all([entry(:receipt, "G", "bristol", april(2), 4)])
    (ours, theirs) = give_during(to_york, "warehouse", () => give(to_york, "bristol"))
    replies = [ours, theirs].sorted_by(reply => reply.status())
    expect ids(admin()) == [to_bristol, replies[0].int_at("id")]
    expect_conflict(replies[1], "cannot_change_sender")
  })
}

test "units that are sent as the sender changes are either refused or left out of the new task" {
  with_stuck_transfer(() => {
    to_york = transfer_id("leeds", "york")
    (given, recorded) = give_during(to_york, "warehouse", () => post_entries(admin(), [
      sent("T", "leeds", "york", 2, to_york),
    ]))
    done = if recorded.status() == 200 { 2 } else { 0 }
    if done == 0 { expect_misfit(recorded, 0) }
    expect progress(to_york) == (:cancelled, done) and given.int_at("quantity") == 3 - done
  })
}

test "a sender that's changed during an approval leaves no earlier task open" {
  with_stuck_transfer(() => {
    to_york = transfer_id("leeds", "york")
    id = replay_march().int_at("id")
    (given, _) = give_during(to_york, "warehouse", () => approve_as(admin(), id, "local"))
    if given.status() != 200 { expect_conflict(given, "cannot_change_sender") }
    expect listed(admin()).map(task => task.replay_id) == [id, id, id]
  })
}

test "a branch that's deleted as it's given a transfer is left with no task" {
  with_stuck_transfer(() => {
    to_york = transfer_id("leeds", "york")
    to_bristol = transfer_id("leeds", "bristol")
    add_hull()
    (given, deleted) = give_during(to_york, "hull", () => {
      delete_movement(admin(), "G")
      admin().delete("/branches/hull")
    })

    if deleted.status() == 204 {
      // The request came after both deletions, or between them.
      expect given.status() == 409 and given.text_at("code") is "unknown_site" | "cannot_spare"
      expect ids(admin()) == [to_york, to_bristol]
    } else {
      expect_conflict(deleted, "branch_in_use")
      expect ids(admin(), "from_site=hull") == [given.int_at("id")]
    }
  })
}

// ## What a new sender can spare

fn expect_cannot_spare(id: Int, site: Str) {
  before = admin().get("/tasks")
  expect_conflict(give(id, site), "cannot_spare")
  expect admin().get("/tasks").body == before.body
}

test "a transfer is only given to a site that can spare it, beside its other transfers" {
  with_approval("local", sold: 3, counts: [("leeds", 5), ("york", 0)], () => {
    to_york = transfer_id("leeds", "york")
    to_bristol = transfer_id("leeds", "bristol")
    expect_cannot_spare(to_york, "warehouse")
    expect progress(to_york) == (:open, 0) and can_send(admin()) == [3, 1]

    record_all([entry(:receipt, "G", "warehouse", april(2), 3)])
    given = give(to_york, "warehouse")
    expect given.status() == 200 and given.int_at("can_send") == 3
    expect_cannot_spare(to_bristol, "warehouse")
    again = give(to_york, "warehouse")
    expect again.status() == 200 and again.body == given.body
  })
}

test "of two transfers that are given to a site at once, it gets just the one that it can spare" {
  with_approval("local", sold: 3, counts: [("leeds", 5), ("york", 0)], () => {
    to_york = transfer_id("leeds", "york")
    to_bristol = transfer_id("leeds", "bristol")
    record_all([entry(:receipt, "G", "warehouse", april(2), 3)])
    (ours, theirs) = give_during(to_york, "warehouse", () => give(to_bristol, "warehouse"))
    replies = [ours, theirs].sorted_by(reply => reply.status())
    expect_conflict(replies[1], "cannot_spare")
    expect ids(admin(), "from_site=warehouse") == [replies[0].int_at("id")]
  })
}

test "a new sender has to spare just what's left, beyond its level and its customers' units" {
  is_for_customer = each(false, true)
  with_approval("local", sold: 3, counts: [("leeds", 4), ("york", 0), ("bristol", 1)], () => {
    to_york = transfer_id("leeds", "york")
    record_all([
      if is_for_customer {
        sent_for_customer("bristol", 24h)
      } else {
        entry(:receipt, "G", "bristol", april(2), 2)
      },
    ])
    expect_cannot_spare(to_york, "bristol")

    record_all([sent("T", "leeds", "york", 1, to_york)])
    if is_for_customer { return expect_cannot_spare(to_york, "bristol") }
    given = give(to_york, "bristol")
    expect given.int_at("quantity") == 2 and given.int_at("can_send") == 2
  })
}

test "a new sender can spare what it has on order" {
  with_approval("local", sold: 3, counts: [("leeds", 2), ("york", 0)], () => {
    to_york = transfer_id("leeds", "york")
    expect listed(admin()).map(task => "{task.kind} {task.quantity} {task.to_site}")
      == ["transfer 1 york", "purchase 1 bristol", "purchase 2 york"]
    record_all([entry(:receipt, "G", "bristol", april(2))])
    expect_cannot_spare(to_york, "bristol")

    expect order(purchase_id("bristol")).status() == 200
    given = give(to_york, "bristol")
    expect given.status() == 200 and given.int_at("can_send") == 0
  })
}

test "a site whose stock is below zero can spare nothing, whatever it has on order" {
  with_approval("local", sold: 3, counts: [("york", 0)], () => {
    for_york = purchase_id("york")

    // York orders 3, and `central` then has it and Leeds send theirs to the warehouse.
    expect order(for_york).int_at("quantity") == 3
    record_all([entry(:receipt, "G", "leeds", april(2))])
    expect approve("central").status() == 200
    cancel(transfer_id("york", "warehouse"))
    from_leeds = transfer_id("leeds", "warehouse")

    record_all([entry(:sale, "S2", "york", april(2))])
    expect_cannot_spare(from_leeds, "york")
    delete_movement(admin(), "S2")
    expect give(from_leeds, "york").status() == 200
  })
}

// Leeds sends the warehouse T1, which may have been on the road when the warehouse counted 6.
fn put_in_doubt() {
  record_all([
    sent("T1", "leeds", "warehouse", 1, none),
    entry(:count, "C4", "warehouse", april(2, "13:00"), 6),
  ])
}

test "no sender is changed while a transfer is in doubt" {
  with_approval("local", sold: 3, counts: [("leeds", 5), ("york", 0), ("warehouse", 6)], () => {
    to_bristol = transfer_id("leeds", "bristol")
    put_in_doubt()
    for site in ["warehouse", "york"] {
      refused = give(to_bristol, site)
      expect_conflict(refused, "arrival_needed")
      expect refused.text_at("field") == "T1" and refused.body == approve("local").body
    }

    expect_conflict(give(to_bristol, "bristol"), "cannot_change_sender")
    expect_conflict(give(to_bristol, "nowhere"), "unknown_site")

    record_arrival("PSU", "T1", april(2, "15:00"))
    expect give(to_bristol, "warehouse").int_at("can_send") == 1
  })
}

test "a repeat is answered while a transfer is in doubt" {
  with_stuck_transfer(() => {
    to_bristol = transfer_id("leeds", "bristol")
    given = give(to_bristol, "warehouse")
    put_in_doubt()
    expect given.status() == 200 and give(to_bristol, "warehouse").body == given.body
  })
}
