// Sales, counts and tasks in README.md's network. In a replay of March 2026, `local` needs one unit
// in each branch, and `central` one at the warehouse.
import json
import keys
import server/scenarios { Reply, TestClient }
import ./movement { Kind, Movement, Quantity }
import ./scene {
  add_clerk, add_planner, admin, approve_as, entry, in_2026, item_body, record_all, server_keys,
  with_network,
}

with scenarios, keys.Keys, keys.KeyChecks = server_keys()

fn in_april(kind: Kind, ref: Code, site: Code, quantity: Quantity) -> Movement {
  at = in_2026(if kind == :count { "04-01T09:00:00" } else { "04-02T09:00:00" })
  Movement { ..entry(kind, ref, site, 1, quantity), at }
}

fn replay_march(sku: Str = "PSU") -> Int {
  march = `{"period":{"first_day":"2026-03-01","last_day":"2026-03-31"}}`
  admin().post("/items/{sku}/replays", march).int_at("id")
}

fn approve(policy: Str) -> Reply { approve_as(admin(), replay_march(), policy) }

// Counts Leeds and York, and approves the policy in replay 1.
fn with_approval(policy: Str, leeds: Quantity, york: Quantity, scene: fn()) {
  with_network(() => {
    expect admin().delete("/branches/truro").status() == 204
    record_all([
      Movement { ..entry(:sale, "S1", "york", 1), at: in_2026("03-02T11:00:00") },
      in_april(:count, "C1", "leeds", leeds),
      in_april(:count, "C2", "york", york),
    ])
    expect approve(policy).status() == 200
    scene()
  })
}

// Task 1 sends 2 from York to the warehouse, and task 2 sends 4 from Leeds.
fn with_transfers(scene: fn()) { with_approval("central", leeds: 4, york: 2, scene) }
const from_york = 1
const from_leeds = 2

// Tasks 1 to 3 buy one unit for each of Bristol, Leeds and York.
fn with_purchases(scene: fn()) { with_approval("local", leeds: 0, york: 0, scene) }

fn listed(client: TestClient, query: Str = "") -> List<Task> {
  json.decode<List<Task>>(client.get("/tasks?{query}").json_at("items"))
}

fn ids(client: TestClient, query: Str = "") -> List<Int> {
  listed(client, query).map(task => task.id)
}

fn progress(id: Int) -> (State, Int) {
  task = json.decode<Task>(admin().get("/tasks/{id}").body)
  (task.state, task.done)
}

test "each of an approval's moves is a task, which only its own sites' clerks see" {
  with_transfers(() => {
    pat = add_planner("pat")
    expect pat.get("/tasks/{from_york}").body
      == `{"id":1,"item":"PSU","replay_id":1,"kind":"transfer","from_site":"york","to_site":"warehouse","quantity":2,"done":0,"state":"open"}`
    expect ids(pat) == [from_york, from_leeds] and progress(from_leeds) == (:open, 0)
    expect ids(pat, "from_site=leeds") == [from_leeds]

    york = add_clerk("york")
    expect ids(york) == [from_york] and ids(york, "from_site=leeds").is_empty()
    hidden = york.get("/tasks/{from_leeds}")
    expect hidden.status() == 404 and hidden.body == york.get("/tasks/99").body
    expect ids(add_clerk("warehouse")) == [from_york, from_leeds]
    expect ids(add_clerk("bristol")).is_empty()

    expect approve_as(pat, 1, "central").status() == 200
    expect ids(pat) == [from_york, from_leeds] and ids(pat, "state=cancelled").is_empty()
  })
}

test "transfers come before purchases, which have no sender" {
  with_approval("local", leeds: 2, york: 0, () => {
    expect listed(admin()).map(task => task.kind) == [:transfer, :purchase]
    expect admin().get("/tasks/2").body
      == `{"id":2,"item":"PSU","replay_id":1,"kind":"purchase","to_site":"bristol","quantity":1,"done":0,"state":"open"}`
  })
}

test "the list pages through every item's tasks, and its filters combine" {
  with_purchases(() => {
    expect admin().put("/items/FAN", item_body()).status() == 200
    anyway = `{"policy":"local","accept_missed_target":true}`
    expect admin().put("/replays/{replay_march("FAN")}/approval", anyway).status() == 200

    expect ids(admin(), "limit=4") == [1, 2, 3, 4]
    expect ids(admin(), "after={admin().get("/tasks?limit=4").text_at("next")}") == [5, 6]
    expect ids(admin(), "item=FAN") == [4, 5, 6] and ids(admin(), "to_site=leeds") == [2, 5]
    expect ids(admin(), "item=PSU&to_site=leeds&state=open") == [2]
    expect ids(admin(), "item=PSU&from_site=leeds").is_empty()
    expect ids(admin(), "item=nothing").is_empty()
    expect admin().get("/tasks?state=late").status() == 400
  })
}

test "a new approval cancels the item's earlier tasks, and a refused one changes none" {
  with_transfers(() => {
    expect approve_as(admin(), 1, "local").text_at("code") == "already_approved"
    expect ids(admin()) == [from_york, from_leeds]

    expect approve("local").status() == 200
    expect ids(admin(), "state=cancelled") == [from_york, from_leeds]
    current = listed(admin())
    expect current.map(task => task.replay_id) == [2, 2]

    expect approve_as(admin(), 1, "central").json_at("is_current") == "false"
    expect listed(admin()) == current
  })
}
