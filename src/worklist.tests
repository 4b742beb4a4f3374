// Sales, counts and tasks in README.md's network. In a replay of March 2026, `local` needs one unit
// in each branch, and `central` one at the warehouse.
import json
import keys
import tasks
import server/scenarios { Reply, TestClient }
import ./movement { Kind, Movement, Quantity }
import ./scene {
  add_clerk, add_planner, admin, approve_as, entry, in_2026, item_body, record_all, server_keys,
  with_network,
}

with scenarios, keys.Keys, keys.KeyChecks = server_keys()

fn in_april(kind: Kind, ref: Code, site: Code, quantity: Quantity) -> Movement {
  at = in_2026(if kind == :count { "04-01T09:00:00" } else { "04-02T09:00:00" })
  Movement { ..entry(kind, ref, site, 1, quantity), at }
}

fn replay_march(sku: Str = "PSU") -> Int {
  march = `{"period":{"first_day":"2026-03-01","last_day":"2026-03-31"}}`
  admin().post("/items/{sku}/replays", march).int_at("id")
}

fn approve(policy: Str) -> Reply { approve_as(admin(), replay_march(), policy) }

// Counts Leeds and York, and approves the policy in replay 1.
fn with_approval(policy: Str, leeds: Quantity, york: Quantity, scene: fn()) {
  with_network(() => {
    expect admin().delete("/branches/truro").status() == 204
    record_all([
      Movement { ..entry(:sale, "S1", "york", 1), at: in_2026("03-02T11:00:00") },
      in_april(:count, "C1", "leeds", leeds),
      in_april(:count, "C2", "york", york),
    ])
    expect approve(policy).status() == 200
    scene()
  })
}

// Task 1 sends 2 from York to the warehouse, and task 2 sends 4 from Leeds.
fn with_transfers(scene: fn()) { with_approval("central", leeds: 4, york: 2, scene) }
const from_york = 1
const from_leeds = 2

// Tasks 1 to 3 buy one unit for each of Bristol, Leeds and York.
fn with_purchases(scene: fn()) { with_approval("local", leeds: 0, york: 0, scene) }
const for_bristol = 1
const for_leeds = 2
const for_york = 3

fn order(id: Int) -> Reply { admin().put("/tasks/{id}/order", "") }
fn cancel(id: Int) { expect admin().delete("/tasks/{id}").status() == 204 }

// Leeds's and York's purchases have been ordered.
fn with_orders(scene: fn()) {
  with_purchases(() => {
    for id in [for_leeds, for_york] { expect order(id).text_at("state") == "ordered" }
    scene()
  })
}

fn expect_conflict(refused: Reply, code: Str) {
  expect refused.status() == 409 and refused.text_at("code") == code
}

fn listed(client: TestClient, query: Str = "") -> List<Task> {
  json.decode<List<Task>>(client.get("/tasks?{query}").json_at("items"))
}

fn ids(client: TestClient, query: Str = "") -> List<Int> {
  listed(client, query).map(task => task.id)
}

fn progress(id: Int) -> (State, Int) {
  task = json.decode<Task>(admin().get("/tasks/{id}").body)
  (task.state, task.done)
}

test "each of an approval's moves is a task, which only its own sites' clerks see" {
  with_transfers(() => {
    pat = add_planner("pat")
    expect pat.get("/tasks/{from_york}").body
      == `{"id":1,"item":"PSU","replay_id":1,"kind":"transfer","from_site":"york","to_site":"warehouse","quantity":2,"done":0,"state":"open"}`
    expect ids(pat) == [from_york, from_leeds] and progress(from_leeds) == (:open, 0)
    expect ids(pat, "from_site=leeds") == [from_leeds]

    york = add_clerk("york")
    expect ids(york) == [from_york] and ids(york, "from_site=leeds").is_empty()
    hidden = york.get("/tasks/{from_leeds}")
    expect hidden.status() == 404 and hidden.body == york.get("/tasks/99").body
    expect ids(add_clerk("warehouse")) == [from_york, from_leeds]
    expect ids(add_clerk("bristol")).is_empty()

    expect approve_as(pat, 1, "central").status() == 200
    expect ids(pat) == [from_york, from_leeds] and ids(pat, "state=cancelled").is_empty()
  })
}

test "transfers come before purchases, which have no sender" {
  with_approval("local", leeds: 2, york: 0, () => {
    expect listed(admin()).map(task => task.kind) == [:transfer, :purchase]
    expect admin().get("/tasks/2").body
      == `{"id":2,"item":"PSU","replay_id":1,"kind":"purchase","to_site":"bristol","quantity":1,"done":0,"state":"open"}`
  })
}

test "the list pages through every item's tasks, and its filters combine" {
  with_purchases(() => {
    expect admin().put("/items/FAN", item_body()).status() == 200
    anyway = `{"policy":"local","accept_missed_target":true}`
    expect admin().put("/replays/{replay_march("FAN")}/approval", anyway).status() == 200

    expect ids(admin(), "limit=4") == [1, 2, 3, 4]
    expect ids(admin(), "after={admin().get("/tasks?limit=4").text_at("next")}") == [5, 6]
    expect ids(admin(), "item=FAN") == [4, 5, 6] and ids(admin(), "to_site=leeds") == [2, 5]
    expect ids(admin(), "item=PSU&to_site=leeds&state=open") == [2]
    expect ids(admin(), "item=PSU&from_site=leeds").is_empty()
    expect ids(admin(), "item=nothing").is_empty()
    expect admin().get("/tasks?state=late").status() == 400
  })
}

test "a new approval cancels the item's earlier tasks, and a refused one changes none" {
  with_transfers(() => {
    expect approve_as(admin(), 1, "local").text_at("code") == "already_approved"
    expect ids(admin()) == [from_york, from_leeds]

    expect approve("local").status() == 200
    expect ids(admin(), "state=cancelled") == [from_york, from_leeds]
    current = listed(admin())
    expect current.map(task => task.replay_id) == [2, 2]

    expect approve_as(admin(), 1, "central").json_at("is_current") == "false"
    expect listed(admin()) == current
  })
}

// ## Ordering and cancelling

test "ordering is safe to repeat, and a new approval leaves what was ordered" {
  with_orders(() => {
    again = order(for_york)
    expect again.status() == 200 and again.body == admin().get("/tasks/{for_york}").body
    expect ids(admin()) == [for_bristol, for_leeds, for_york]
    expect ids(admin(), "state=open") == [for_bristol]

    expect approve("local").status() == 200
    expect ids(admin(), "state=ordered") == [for_leeds, for_york]
    expect progress(for_bristol) == (:cancelled, 0)
    expect_conflict(order(for_bristol), "cannot_order")
  })
}

test "a transfer can't be ordered, and a task that doesn't exist isn't found" {
  with_transfers(() => {
    expect_conflict(order(from_york), "cannot_order")
    expect order(99).status() == 404 and admin().delete("/tasks/99").status() == 404
  })
}

test "only a planner orders or cancels, and a branch can go once its tasks are cancelled" {
  with_orders(() => {
    record_all([in_april(:sale, "S2", "york", 1)])
    refused = approve("local")
    expect_conflict(refused, "count_needed")
    expect refused.text_at("field") == "york" and progress(for_bristol) == (:open, 0)

    (leeds, pat) = (add_clerk("leeds"), add_planner("pat"))
    expect leeds.put("/tasks/{for_leeds}/order", "").status() == 403
    expect leeds.delete("/tasks/{for_leeds}").status() == 403
    for _ in 0..2 { expect pat.delete("/tasks/{for_leeds}").status() == 204 }
    expect progress(for_leeds) == (:cancelled, 0)

    in_use = pat.delete("/branches/bristol")
    expect_conflict(in_use, "branch_in_use")
    expect in_use.text_at("error") == "The branch is in use, since tasks refer to it."
    cancel(for_bristol)
    expect pat.delete("/branches/bristol").status() == 204
    expect pat.get("/tasks/{for_bristol}").text_at("to_site") == "bristol"
  })
}

test "a branch is in use while it has an order, or has a transfer to send" {
  with_purchases(() => {
    expect order(for_bristol).status() == 200
    expect_conflict(admin().delete("/branches/bristol"), "branch_in_use")
  })

  with_transfers(() => {
    _ = add_clerk("leeds")
    expect admin().delete("/branches/leeds").text_at("error")
      == "The branch is in use, since movements, accounts, other branches and tasks refer to it."
  })
}

test "a branch that's deleted during an approval is left with no task" {
  delay = each(0ms, 1ms, 1s)
  with_transfers(() => {
    id = replay_march()
    (approved, deleted) = tasks.all(
      () => approve_as(admin(), id, "local"),
      () => {
        _ = tasks.sleep(delay)
        admin().delete("/branches/bristol")
      },
    )
    if deleted.status() == 204 {
      expect_conflict(approved, "out_of_date")
    } else {
      expect_conflict(deleted, "branch_in_use")
      expect ids(admin(), "to_site=bristol").size == 1
    }
  })
}
