// Helpers for the tests that run the real server beside an empty database. The clock starts on
// 2027-03-01.
import json
import keys { FakeKeys }
import time
import server/db { Schema }
import server/scenarios { Reply, TestClient, as_user }
import server/test_db
import ./database
import ./main
import ./movement { Kind, Movement, Quantity }
import ./names { Code }

const admin_token: Str = "the admin's token for tests"

// The test database accepts any client, so its password is empty.
pub fn server_keys() -> FakeKeys {
  FakeKeys.with_keys([("DATABASE_URL", "".bytes), ("ADMIN_TOKEN", admin_token.bytes)])
}

// ## The server and its callers

pub fn with_server(scene: fn()) { test_db.run(main.main, database.Migrations.steps, scene) }

pub fn with_token(name: Str, token: Str) -> TestClient {
  as_user(name).with_header("authorization", "Bearer {token}")
}

pub fn admin() -> TestClient { with_token("admin", admin_token) }

fn add_account(name: Str, take fields: json.Writer) -> TestClient {
  id = admin().post("/accounts", fields.put("name", name).finish()).int_at("id")
  with_token(name, admin().post("/accounts/{id}/token", "").text_at("token"))
}

pub fn add_planner(name: Str) -> TestClient {
  add_account(name, json.object().put("role", "planner"))
}

pub fn add_admin(name: Str) -> TestClient { add_account(name, json.object().put("role", "admin")) }

pub fn add_clerk(site: Str) -> TestClient {
  add_account("{site}'s clerk", json.object().put("role", "clerk").put("site", site))
}

// ## Networks and histories to start from

// It costs 120.00, takes 5 days to get, and customers wait up to 3 days for it.
pub fn item_body(promised_minutes: Int = 240, target_percent: Int = 95) -> Text {
  terms = json.object()
    .put("unit_cost", 120)
    .put("supplier_days", 5)
    .put("target_percent", target_percent)
    .put("promised_minutes", promised_minutes)
    .put("patience_minutes", 4320)
  json.object().put("name", "Power supply").object("terms", terms).finish()
}

// `hub` has a hub's code, and the minutes from there.
pub fn branch_body(minutes_from_warehouse: Int, hub: (Str, Int)? = none) -> Text {
  body = json.object().put("name", "A branch").put("minutes_from_warehouse", minutes_from_warehouse)
  (code, minutes) = hub else return body.finish()
  body.put("hub", code).put("minutes_from_hub", minutes).finish()
}

pub fn add_branches() {
  expect admin().put("/branches/leeds", branch_body(180)).status() == 200
  expect admin().put("/branches/york", branch_body(240, ("leeds", 45))).status() == 200
  expect admin().put("/branches/bristol", branch_body(150)).status() == 200
  expect admin().put("/branches/truro", branch_body(600, ("bristol", 200))).status() == 200
}

// The server has the branches of `add_branches`, and an item called PSU.
pub fn with_network(scene: fn()) {
  with_server(() => {
    add_branches()
    expect admin().put("/items/PSU", item_body()).status() == 200
    scene()
  })
}

// It has just README.md's three branches.
pub fn with_three_branches(scene: fn()) {
  with_network(() => {
    expect admin().delete("/branches/truro").status() == 204
    scene()
  })
}

// York has sold these units on 2 March, as S1. In a replay of March, `local` needs that many at
// York and one at each other branch, and `central` needs that many at the warehouse.
pub fn with_sale_at_york(units: Quantity, scene: fn()) {
  with_three_branches(() => {
    record_all([entry(:sale, "S1", "york", march(2, "11:00"), units)])
    scene()
  })
}

// York and Truro each sell one unit in January, which only local and regional stock can supply in
// time. Afterward they hold one each, and the other branches two.
pub fn record_slow_seller() {
  for branch in ["leeds", "york", "bristol", "truro"] {
    record_all([entry(:count, "C-{branch}", branch, january(1), quantity: 2)])
  }

  record_all([entry(:sale, "S1", "york", january(2)), entry(:sale, "S2", "truro", january(20))])
}

// ## Times and movements

// The tests' calendar is 2026 in UTC, which is all in the server's past. A day can be outside its
// month, so `january(32)` is 1 February.
fn in_month(month: Int, day: Int, time_of_day: Str) -> Moment {
  first = time.parse("2026-{month.zero_pad(2)}-01T{time_of_day}:00Z") else panic("that's a time")
  first + 24h * (day - 1)
}

pub fn january(day: Int, time_of_day: Str = "12:00") -> Moment { in_month(1, day, time_of_day) }
pub fn march(day: Int, time_of_day: Str = "12:00") -> Moment { in_month(3, day, time_of_day) }
pub fn april(day: Int, time_of_day: Str = "12:00") -> Moment { in_month(4, day, time_of_day) }

pub fn entry(kind: Kind, ref: Code, site: Code, at: Moment, quantity: Quantity = 1) -> Movement {
  Movement { item: "PSU", ref, kind, site, quantity, at }
}

pub fn return_of(
  sale: Code,
  ref: Code,
  site: Code,
  at: Moment,
  quantity: Quantity = 1,
) -> Movement {
  Movement { ..entry(:customer_return, ref, site, at, quantity), sale }
}

pub fn transfer(
  ref: Code,
  from: Code,
  to: Code,
  at: Moment,
  quantity: Quantity = 1,
  serves: Code? = none,
  arrived_at: Moment? = none,
) -> Movement {
  Movement { ..entry(:transfer, ref, from, at, quantity), to_site: to, serves, arrived_at }
}

// A timed transfer, whose reference is made from its lane and the second that it left.
pub fn journey(from: Code, to: Code, at: Moment, takes: Duration) -> Movement {
  transfer("{from}-{to}-{at.seconds()}", from, to, at, arrived_at: at + takes)
}

// ## Requests

pub fn post_entries(client: TestClient, movements: [Movement]) -> Reply {
  client.post("/movements", json.object().put("movements", movements).finish())
}

pub fn record_all(movements: [Movement]) { expect post_entries(admin(), movements).status() == 200 }

pub fn record_arrival(sku: Str, ref: Str, at: Moment) {
  body = json.object().put("arrived_at", "{at}").finish()
  expect admin().put("/items/{sku}/movements/{ref}/arrival", body).status() == 200
}

pub fn replay_days(sku: Str, first_day: Str, last_day: Str) -> Reply {
  period = json.object().put("first_day", first_day).put("last_day", last_day)
  admin().post("/items/{sku}/replays", json.object().object("period", period).finish())
}

pub fn replay_january() -> Reply { replay_days("PSU", "2026-01-01", "2026-01-31") }
pub fn replay_march(sku: Str = "PSU") -> Reply { replay_days(sku, "2026-03-01", "2026-03-31") }

pub fn give_as(client: TestClient, task_id: Int, site: Str) -> Reply {
  client.put("/tasks/{task_id}/sender", json.object().put("from_site", site).finish())
}

pub fn approve_as(client: TestClient, replay_id: Int, policy: Str) -> Reply {
  client.put("/replays/{replay_id}/approval", json.object().put("policy", policy).finish())
}

// Approves the policy even if it missed the target.
pub fn approve_anyway(replay_id: Int, policy: Str) -> Reply {
  choice = json.object().put("policy", policy).put("accept_missed_target", true)
  admin().put("/replays/{replay_id}/approval", choice.finish())
}

pub fn expect_conflict(refused: Reply, code: Str) {
  expect refused.status() == 409 and refused.text_at("code") == code
}
