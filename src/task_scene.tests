// Helpers for the tests of tasks, which use README.md's network.
import json
import server/scenarios { Reply, TestClient }
import ./movement { Movement, Quantity }
import ./names { Code }
import ./planning/task { State, Task }
import ./stock { Holding }
import ./worklist { TaskView }
import ./scene {
  admin, approve_as, april, entry, expect_conflict, give_as, record_all, replay_march, transfer,
  with_sale_at_york,
}

// ## Approvals to start from

pub fn replay_and_approve(policy: Str) -> Reply {
  approve_as(admin(), replay_march().int_at("id"), policy)
}

// York has sold `sold` units in March, and the sites are counted on 1 April. The policy is then
// approved in replay 1.
pub fn with_approval(policy: Str, sold: Quantity, counts: [(Code, Quantity)], scene: fn()) {
  with_sale_at_york(sold, () => {
    record_all(counts.map(((site, units)) => entry(:count, "C-{site}", site, april(1), units)))
    expect replay_and_approve(policy).status() == 200
    scene()
  })
}

// York is to send 2 to the warehouse, and then Leeds is to send 4.
pub fn with_transfers(scene: fn()) {
  with_approval("central", sold: 1, counts: [("leeds", 4), ("york", 2)], scene)
}

// One unit is to be bought for each of Bristol, Leeds and York, in that order.
pub fn with_purchases(scene: fn()) {
  with_approval("local", sold: 1, counts: [("leeds", 0), ("york", 0)], scene)
}

// Leeds's and York's purchases have been ordered.
pub fn with_orders(scene: fn()) {
  with_purchases(() => {
    for site in ["leeds", "york"] {
      expect order(purchase_id(site)).text_at("state") == "ordered"
    }

    scene()
  })
}

// ## Reading tasks and stock

pub fn listed(client: TestClient, query: Str = "") -> List<Task> {
  json.decode<List<Task>>(client.get("/tasks?{query}").json_at("items"))
}

pub fn ids(client: TestClient, query: Str = "") -> List<Int> {
  listed(client, query).map(task => task.id)
}

// The id of the one transfer between these sites that's still to do.
pub fn transfer_id(from: Str, to: Str) -> Int {
  [id] = ids(admin(), "from_site={from}&to_site={to}") else panic("there's just one such transfer")
  id
}

// The id of the one purchase for this site that's still to do.
pub fn purchase_id(site: Str) -> Int {
  [found] = listed(admin(), "to_site={site}").filter(task => task.kind == :purchase)
    else panic("there's just one such purchase")
  found.id
}

pub fn progress(id: Int) -> (State, Int) {
  task = json.decode<Task>(admin().get("/tasks/{id}").body)
  (task.state, task.done)
}

pub fn can_send(client: TestClient, query: Str = "") -> List<Size?> {
  json.decode<List<TaskView>>(client.get("/tasks?{query}").json_at("items"))
    .map(view => view.can_send)
}

// The units and what's on order, for Bristol, Leeds, the warehouse and York.
pub fn supplies() -> List<(Int, Int)> {
  json.decode<List<Holding>>(admin().get("/items/PSU/stock").json_at("sites"))
    .map(site => (site.units, Int(site.on_order)))
}

// ## Working on tasks

pub fn order(id: Int) -> Reply { admin().put("/tasks/{id}/order", "") }

pub fn cancel(id: Int) { expect admin().delete("/tasks/{id}").status() == 204 }

pub fn give(id: Int, site: Str) -> Reply { give_as(admin(), id, site) }

pub fn sent(ref: Code, from: Code, to: Code, quantity: Quantity, task: Int?) -> Movement {
  Movement { ..transfer(ref, from, to, april(2), quantity), task }
}

pub fn received(ref: Code, site: Code, task: Int) -> Movement {
  Movement { ..entry(:receipt, ref, site, april(2)), task }
}

// The warehouse sends 2 for the sale S2.
pub fn sent_for_customer(to: Code, ago: Duration) -> Movement {
  transfer("K", "warehouse", to, Clock.now() - ago, quantity: 2, serves: "S2")
}

pub fn delete_movement(client: TestClient, ref: Str) {
  expect client.delete("/items/PSU/movements/{ref}").status() == 204
}

pub fn expect_misfit(refused: Reply, index: Int) {
  expect_conflict(refused, "task_does_not_fit")
  expect refused.text_at("field") == "movements[{index}]"
}
