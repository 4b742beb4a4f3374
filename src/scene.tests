// Helpers for the tests that run the real server beside an empty database. The clock starts on
// 2027-03-01.
import json
import keys { FakeKeys }
import server/db { Schema }
import server/scenarios { Reply, TestClient, as_user }
import server/test_db
import ./database
import ./main

const admin_token: Str = "the admin's token for tests"

// The test database accepts any client, so its password is empty.
pub fn server_keys() -> FakeKeys {
  FakeKeys.with_keys([("DATABASE_URL", "".bytes), ("ADMIN_TOKEN", admin_token.bytes)])
}

pub fn with_server(scene: fn()) { test_db.run(main.main, database.Migrations.steps, scene) }

fn with_token(name: Str, token: Str) -> TestClient {
  as_user(name).with_header("authorization", "Bearer {token}")
}

pub fn admin() -> TestClient { with_token("admin", admin_token) }

fn add_account(name: Str, take fields: json.Writer) -> TestClient {
  id = admin().post("/accounts", fields.put("name", name).finish()).int_at("id")
  with_token(name, admin().post("/accounts/{id}/token", "").text_at("token"))
}

pub fn add_planner(name: Str) -> TestClient {
  add_account(name, json.object().put("role", "planner"))
}

pub fn add_clerk(site: Str) -> TestClient {
  add_account("{site}'s clerk", json.object().put("role", "clerk").put("site", site))
}

// It costs 120.00, takes 5 days to get, and customers wait up to 3 days for it.
pub fn item_body(promised_minutes: Int = 240, target_percent: Int = 95) -> Text {
  terms = json.object()
    .put("unit_cost", 120)
    .put("supplier_days", 5)
    .put("target_percent", target_percent)
    .put("promised_minutes", promised_minutes)
    .put("patience_minutes", 4320)
  json.object().put("name", "Power supply").object("terms", terms).finish()
}

// `hub` has a hub's code, and the minutes from there.
pub fn branch_body(minutes_from_warehouse: Int, hub: (Str, Int)? = none) -> Text {
  body = json.object().put("name", "A branch").put("minutes_from_warehouse", minutes_from_warehouse)
  (code, minutes) = hub else return body.finish()
  body.put("hub", code).put("minutes_from_hub", minutes).finish()
}

pub fn add_branches() {
  expect admin().put("/branches/leeds", branch_body(180)).status() == 200
  expect admin().put("/branches/york", branch_body(240, ("leeds", 45))).status() == 200
  expect admin().put("/branches/bristol", branch_body(150)).status() == 200
  expect admin().put("/branches/truro", branch_body(600, ("bristol", 200))).status() == 200
}
