// Tests of the whole server. Each module of routes has its own tests beside it.
import server/scenarios { anonymous }
import ./scene { add_account, admin, item_body, server_keys, with_server }

with scenarios, Keys, KeyChecks = server_keys()

test "only an admin hands out tokens, and a new token ends the last one" {
  with_server(() => {
    pat = add_account("pat", "planner")
    expect pat.put("/items/PSU", item_body()).status() == 200
    expect anonymous().put("/items/PSU", item_body()).status() == 401
    expect pat.post("/accounts/2/token", "").status() == 403
    expect admin().post("/accounts/2/token", "").status() == 201
    expect pat.put("/items/PSU", item_body()).status() == 401
  })
}
