import keys
import server/scenarios
import server/test_db
import ./scene { add_clerk, add_planner, admin, item_body, server_keys, with_server }

with scenarios, Keys, keys.KeyChecks = server_keys()

test "a planner adds an item and changes its terms, and a clerk can't" {
  with_server(() => {
    pat = add_planner("pat")
    expect pat.put("/items/PSU", item_body()).text_at("terms.unit_cost") == "120.00"
    expect pat.put("/items/PSU", item_body(promised_minutes: 60)).status() == 200
    expect add_clerk("warehouse").put("/items/PSU", item_body()).status() == 403
    expect test_db.rows("select promised_minutes from item") == [["60"]]
  })
}

test "terms that make no sense are refused" {
  with_server(() => {
    for body in [item_body(-1), item_body(4321), item_body(240, 0), item_body(240, 101)] {
      expect admin().put("/items/PSU", body).status() == 400
    }
  })
}

test "items are read one at a time, or by the page" {
  with_server(() => {
    for sku in ["PSU", "FAN"] { _ = admin().put("/items/{sku}", item_body()) }
    expect admin().get("/items/FAN").int_at("terms.supplier_days") == 5
    expect admin().get("/items/RAM").status() == 404

    first = admin().get("/items?limit=1")
    expect first.text_at("items.0.sku") == "FAN"
    expect admin().get("/items?after={first.text_at("next")}").text_at("items.0.sku") == "PSU"
  })
}
