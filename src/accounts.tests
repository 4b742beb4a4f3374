import keys
import tasks
import server/scenarios { Call, Reply, TestClient, anonymous }
import server/test_db
import ./scene {
  add_admin, add_clerk, add_planner, admin, approve_as, item_body, record_slow_seller,
  replay_january, server_keys, with_network, with_server, with_token,
}

with scenarios, keys.Keys, keys.KeyChecks = server_keys()

test "only an admin hands out tokens, and a new token ends the last one" {
  with_server(() => {
    pat = add_planner("pat")
    expect pat.put("/items/PSU", item_body()).status() == 200
    expect anonymous().put("/items/PSU", item_body()).status() == 401
    expect pat.post("/accounts/2/token", "").status() == 403
    expect admin().post("/accounts/2/token", "").status() == 201
    expect pat.put("/items/PSU", item_body()).status() == 401
  })
}

test "a clerk works at a known site, until their token is revoked" {
  with_server(() => {
    expect admin().post("/accounts", `{"name":"cal","role":"clerk"}`).status() == 400
    expect admin().post("/accounts", `{"name":"cal","role":"clerk","site":"hull"}`).status() == 409

    clerk = add_clerk("warehouse")
    expect clerk.get("/items").status() == 200
    listed = admin().get("/accounts")
    expect listed.text_at("items.1.site") == "warehouse"
    expect admin().delete("/accounts/{listed.int_at("items.1.id")}/token").status() == 204
    expect clerk.get("/items").status() == 401
  })
}

test "an admin can add another, who manages accounts and approves in their own name" {
  with_network(() => {
    ada = add_admin("ada")
    expect ada.get("/accounts").json_at("items.1") == `{"id":2,"name":"ada","role":"admin"}`
    record_slow_seller()
    expect approve_as(ada, replay_january().int_at("id"), "local").int_at("approved_by") == 2

    expect ada.post("/accounts", `{"name":"abe","role":"admin"}`).status() == 201
    expect ada.post("/accounts", `{"name":"admin","role":"admin"}`).text_at("code") == "name_taken"
    expect ada.post("/accounts", `{"name":"al","role":"admin","site":"york"}`).status() == 400

    // The first admin's token is a setting, so it can't be revoked, but Ada's can.
    expect ada.delete("/accounts/1/token").text_at("code") == "set_at_startup"
    expect admin().delete("/accounts/2/token").status() == 204
    expect ada.get("/accounts").status() == 401
  })
}

test "neither a planner nor a clerk can add an admin, or take an admin's token" {
  with_server(() => {
    _ = add_admin("ada")
    for caller in [add_planner("pat"), add_clerk("warehouse")] {
      expect caller.post("/accounts", `{"name":"eve","role":"admin"}`).status() == 403
      expect caller.post("/accounts/2/token", "").status() == 403
      expect caller.delete("/accounts/2/token").status() == 403
      expect caller.get("/accounts").status() == 403
    }

    expect admin().get("/accounts").int_at("items.size") == 4
  })
}

// ## Revoking a token

test "revoking the first admin's token doesn't seem to end ADMIN_TOKEN" {
  with_server(() => {
    refused = admin().delete("/accounts/1/token")
    expect refused.status() == 409 and refused.text_at("code") == "set_at_startup"
    expect refused.text_at("error").contains("setting has to be changed")

    issued = with_token("issued", admin().post("/accounts/1/token", "").text_at("token"))
    expect issued.get("/accounts").status() == 200
    expect admin().delete("/accounts/1/token").status() == 204
    expect issued.get("/accounts").status() == 401
    expect admin().delete("/accounts/1/token").body == refused.body
    expect admin().get("/accounts").status() == 200
  })
}

fn signed_in(clients: [TestClient]) -> Int {
  clients.count(client => client.get("/items").status() == 200)
}

// It tries every order of issuing and revoking, up to four steps.
test "a revocation succeeds exactly if it ends a token, or the account has none that works" {
  id = each(1, 2)
  methods = List.filled_by(4, _ => each("POST", "DELETE"))
  with_server(() => {
    expect admin().post("/accounts", `{"name":"ada","role":"admin"}`).int_at("id") == 2
    var holders: List<TestClient> = if id == 1 { [admin()] } else { [] }
    for method in methods {
      before = signed_in(holders)
      reply = admin().call(method, "/accounts/{id}/token", "")
      if method == "POST" {
        holders.push(with_token("holder", reply.text_at("token")))
      } else if before == 0 or signed_in(holders) < before {
        expect reply.status() == 204
      } else {
        expect id == 1 and reply.status() == 409 and reply.text_at("code") == "set_at_startup"
      }

      expect signed_in(holders) == [id == 1, method == "POST"].count(works => works)
    }
  })
}

// ## Requests that have begun to arrive
// A token can be revoked after a request has signed in with it, and before the request is served.

// The client's headers arrive at once, and `meanwhile` is sent before the last of its body.
fn send_slowly(client: TestClient, method: Str, path: Str, body: Str, meanwhile: Call) -> Reply {
  (reply, _) = tasks.all(
    () => client.with_slow_body(1s).call(method, path, body),
    () => {
      _ = tasks.sleep(500ms)
      expect meanwhile.send().status() < 300
    },
  )
  reply
}

test "an admin whose token has been revoked can't finish asking for a new one" {
  with_server(() => {
    revoke = admin().new_request("DELETE", "/accounts/2/token", "")
    expect send_slowly(add_admin("ada"), "POST", "/accounts/2/token", "\{   }", revoke).status()
      == 401
    expect test_db.rows("select count(token_hash) from account") == [["0"]]
  })
}

// This finds each route by itself. The caller is admitted before the inputs are read, so any will
// do.
test "no route serves a token that has been revoked or replaced since the request began" {
  ending = each("DELETE", "POST")
  with_server(() => {
    _ = add_admin("ada")
    end_token = admin().new_request(ending, "/accounts/2/token", "")
    served = scenarios.served_routes().filter(((method, pattern)) => {
      ada = with_token("ada", admin().post("/accounts/2/token", "").text_at("token"))
      path = scenarios.fill_in_path(pattern, ["2"])[0]
      send_slowly(ada, method, path, "\{   }", end_token).status() != 401
    })

    expect served == [("GET", "/healthz")]
  })
}
