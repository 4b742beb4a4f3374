// Tests of the whole server. Each module of routes has its own tests beside it.
import server/scenarios { anonymous }
import ./scene { add_clerk, add_planner, admin, item_body, server_keys, with_server }

with scenarios, Keys, KeyChecks = server_keys()

test "only an admin hands out tokens, and a new token ends the last one" {
  with_server(() => {
    pat = add_planner("pat")
    expect pat.put("/items/PSU", item_body()).status() == 200
    expect anonymous().put("/items/PSU", item_body()).status() == 401
    expect pat.post("/accounts/2/token", "").status() == 403
    expect admin().post("/accounts/2/token", "").status() == 201
    expect pat.put("/items/PSU", item_body()).status() == 401
  })
}

test "a clerk works at a known site, until their token is revoked" {
  with_server(() => {
    expect admin().post("/accounts", `{"name":"cal","role":"clerk"}`).status() == 400
    expect admin().post("/accounts", `{"name":"cal","role":"clerk","site":"hull"}`).status() == 409

    clerk = add_clerk("warehouse")
    expect clerk.get("/items").status() == 200
    listed = admin().get("/accounts")
    expect listed.text_at("items.1.site") == "warehouse"
    expect admin().delete("/accounts/{listed.int_at("items.1.id")}/token").status() == 204
    expect clerk.get("/items").status() == 401
  })
}
