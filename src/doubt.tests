// A site may be counted while a transfer is on its way there.
import keys
import time
import server/scenarios { Reply }
import ./movement { Movement, Quantity }
import ./names { Code }
import ./scene { admin, approve_as, entry, record_all, server_keys, transfer, with_network }

with scenarios, keys.Keys, keys.KeyChecks = server_keys()

// It takes a day and a time, such as "04-01T08:00:00".
fn in_2026(when: Str) -> Moment { time.parse("2026-{when}Z") else panic("that's a time") }

fn count(ref: Code, site: Code, quantity: Quantity, when: Str) -> Movement {
  Movement { ..entry(:count, ref, site, 1, quantity), at: in_2026(when) }
}

fn sale_at_york(ref: Code, when: Str) -> Movement {
  Movement { ..entry(:sale, ref, "york", 1), at: in_2026(when) }
}

fn sent_to_york(ref: Code, from: Code, quantity: Quantity, when: Str) -> Movement {
  Movement { ..transfer(ref, from, "york", 1), quantity, at: in_2026(when) }
}

fn leeds_van() -> Movement { sent_to_york("T1", "leeds", 4, "04-01T10:00:00") }

// York is counted 20 minutes after Leeds sends it all of the stock. In replay 1, `central` needs
// one unit.
fn with_van_on_the_road(scene: fn()) {
  with_network(() => {
    expect admin().delete("/branches/truro").status() == 204
    record_all([
      sale_at_york("S1", "03-02T11:00:00"),
      count("C1", "leeds", 4, "04-01T08:00:00"),
      leeds_van(),
      count("C2", "york", 0, "04-01T10:20:00"),
    ])
    march = `{"period":{"first_day":"2026-03-01","last_day":"2026-03-31"}}`
    expect admin().post("/items/PSU/replays", march).int_at("id") == 1
    scene()
  })
}

fn record_arrival(sku: Str, ref: Str, at: Moment) {
  body = `{"arrived_at":"` + "{at}" + `"}`
  expect admin().put("/items/{sku}/movements/{ref}/arrival", body).status() == 200
}

fn stock() -> Reply { admin().get("/items/PSU/stock") }
fn approve_central() -> Reply { approve_as(admin(), 1, "central") }

fn expect_arrival_needed(refused: Reply, ref: Str) {
  expect refused.status() == 409
  expect refused.text_at("code") == "arrival_needed" and refused.text_at("field") == ref
}

fn expect_four_moved_from_york(approved: Reply) {
  expect approved.json_at("transfers")
    == `[{"from_site":"york","to_site":"warehouse","quantity":4}]`
  expect approved.json_at("purchases") == "[]" and approved.int_at("surplus_units") == 3
}

test "parts that were on the road during a count aren't bought again" {
  with_van_on_the_road(() => {
    expect_arrival_needed(approve_central(), "T1")
    expect admin().get("/items/PSU/policy").status() == 404
    expect stock().int_at("stock_units") == 0 and stock().json_at("in_doubt") == `["T1"]`

    record_arrival("PSU", "T1", in_2026("04-01T10:45:00"))
    expect stock().json_at("sites.3") == `{"site":"york","units":4}`
    expect stock().json_at("in_doubt") == "[]"
    expect_four_moved_from_york(approve_central())
  })
}
