// Tests of the whole server. Each module of routes has its own tests beside it.
import server/access_test { Customer }
import server/request_search
import server/scenarios { TestClient }
import ./movement { Movement }
import ./scene {
  add_admin, add_clerk, add_planner, admin, approve_as, branch_body, entry, give_as, january,
  journey, post_entries, record_all, replay_january, return_of, server_keys, transfer, with_network,
}

with scenarios, Keys, KeyChecks = server_keys()

// A branch that's short has its purchase listed last.
fn order_and_receive(clerk: TestClient, branch: Str) {
  open = admin().get("/tasks?to_site={branch}&state=open")
  id = open.int_at("items.{open.int_at("items.size") - 1}.id")
  expect admin().put("/tasks/{id}/order", "").status() == 200
  delivered = Movement { ..entry(:receipt, "delivery-{branch}", branch, january(45)), task: id }
  expect post_entries(clerk, [delivered]).status() == 200
}

// Gives the branch's first transfer to a new branch, and then back to its sender.
fn change_sender(branch: Str) {
  first = admin().get("/tasks?to_site={branch}&state=open")
  expect admin().put("/branches/{branch}-spare", branch_body(60)).status() == 200
  record_all([entry(:receipt, "spare-{branch}", "{branch}-spare", january(45), quantity: 50)])
  given = give_as(admin(), first.int_at("items.0.id"), "{branch}-spare")
  expect give_as(admin(), given.int_at("id"), first.text_at("items.0.from_site")).status() == 200
  expect admin().delete("/items/PSU/movements/spare-{branch}").status() == 204
  expect admin().delete("/branches/{branch}-spare").status() == 204
}

// Each branch is a customer, whose clerk records its movements.
fn set_up_branch(name: Str) -> Customer {
  expect admin().put("/branches/{name}", branch_body(60)).status() == 200
  clerk = add_clerk(name)
  _ = add_planner("{name}'s planner")
  _ = add_admin("{name}'s admin")
  record_all([
    entry(:receipt, "receipt-{name}", "warehouse", january(1), quantity: 9),
    transfer("transfer-{name}", "warehouse", name, january(29), serves: "sale-{name}"),
    journey("warehouse", name, january(42), 1h),
  ])
  recorded = [
    entry(:sale, "sale-{name}", name, january(30), quantity: 50),
    return_of("sale-{name}", "return-{name}", name, january(41)),
    entry(:count, "count-{name}", name, january(42), quantity: 2),
    transfer("onward-{name}", name, "warehouse", january(43), serves: "unrecorded-{name}"),
    journey(name, "warehouse", january(44), 1h),
  ]
  expect post_entries(clerk, recorded).status() == 200
  for ref in ["sale", "onward"] { _ = clerk.get("/items/PSU/movements/{ref}-{name}") }
  _ = clerk.get(
    "/items/PSU/movements?after={clerk.get("/items/PSU/movements?limit=1").text_at("next")}"
  )
  _ = clerk.put(
    "/items/PSU/movements/transfer-{name}/arrival",
    `{"arrived_at":"2026-02-20T00:00:00Z"}`,
  )
  for policy in ["local", "regional", "central"] {
    expect approve_as(admin(), replay_january().int_at("id"), policy).status() == 200
    if policy == "local" {
      order_and_receive(clerk, name)
      change_sender(name)
    }
  }

  expect admin().put("/branches/{name}-closed", branch_body(60)).status() == 200
  expect admin().delete("/branches/{name}-closed").status() == 204

  Customer {
    people: [clerk],
    staff: [admin()],
    staff_only: [
      "/accounts/*",
      "/replays/*",
      "/decisions",
      "/travel-times",
      "/items/:sku/stock",
      "/items/:sku/demand",
      "/items/:sku/replays",
      "/items/:sku/policy",
      "PUT /items/:sku",
      "PUT /branches/:code",
      "DELETE /branches/:code",
      "PUT /tasks/:id/order",
      "PUT /tasks/:id/sender",
      "DELETE /tasks/:id",
    ],
  }
}

// This finds each route by itself, including any that's added later.
test "each route keeps branches apart, and planning from clerks" {
  set_time_limit(5m)

  // A task comes from a plan for the whole network, so its id and its other end depend on other
  // branches. worklist.tests checks exactly which tasks a clerk is shown.
  access_test.run(with_network, set_up_branch, [
    :shared_reply("GET /branches"),
    :shared_reply("GET /tasks"),
  ])
}

test "no request panics, or breaks one of the database's rules" (seed: request_search.Seed) {
  set_time_limit(5m)
  request_search.run(with_network, seed, set_up_branch, requests: 250)
}
