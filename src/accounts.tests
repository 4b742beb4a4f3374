// A token can be revoked after a request has signed in with it, and before the request is served.
import keys
import tasks
import server/scenarios { Call, Reply, TestClient }
import server/test_db
import ./scene { add_admin, admin, server_keys, with_server, with_token }

with scenarios, keys.Keys, keys.KeyChecks = server_keys()

// The client's headers arrive at once, and `meanwhile` is sent before the last of its body.
fn send_slowly(client: TestClient, method: Str, path: Str, body: Str, meanwhile: Call) -> Reply {
  (reply, _) = tasks.all(
    () => client.with_slow_body(1s).call(method, path, body),
    () => {
      _ = tasks.sleep(500ms)
      expect meanwhile.send().status() < 300
    },
  )
  reply
}

test "an admin whose token has been revoked can't finish asking for a new one" {
  with_server(() => {
    revoke = admin().new_request("DELETE", "/accounts/2/token", "")
    expect send_slowly(add_admin("ada"), "POST", "/accounts/2/token", "\{   }", revoke).status()
      == 401
    expect test_db.rows("select count(token_hash) from account") == [["0"]]
  })
}

// This finds each route by itself. The caller is admitted before the inputs are read, so any will
// do.
test "no route serves a token that has been revoked or replaced since the request began" {
  ending = each("DELETE", "POST")
  with_server(() => {
    _ = add_admin("ada")
    end_token = admin().new_request(ending, "/accounts/2/token", "")
    served = scenarios.served_routes().filter(((method, pattern)) => {
      ada = with_token("ada", admin().post("/accounts/2/token", "").text_at("token"))
      path = scenarios.fill_in_path(pattern, ["2"])[0]
      send_slowly(ada, method, path, "\{   }", end_token).status() != 401
    })

    expect served == [("GET", "/healthz")]
  })
}

test "revoking the first admin's token doesn't seem to end ADMIN_TOKEN" {
  with_server(() => {
    refused = admin().delete("/accounts/1/token")
    expect refused.status() == 409 and refused.text_at("code") == "set_at_startup"
    expect refused.text_at("error").contains("setting has to be changed")

    issued = with_token("issued", admin().post("/accounts/1/token", "").text_at("token"))
    expect issued.get("/accounts").status() == 200
    expect admin().delete("/accounts/1/token").status() == 204
    expect issued.get("/accounts").status() == 401
    expect admin().delete("/accounts/1/token").body == refused.body
    expect admin().get("/accounts").status() == 200
  })
}

fn signed_in(clients: [TestClient]) -> Int {
  clients.count(client => client.get("/items").status() == 200)
}

// It tries every order of issuing and revoking, up to four steps.
test "a revocation succeeds exactly if it ends a token, or the account has none that works" {
  id = each(1, 2)
  methods = List.filled_by(4, _ => each("POST", "DELETE"))
  with_server(() => {
    expect admin().post("/accounts", `{"name":"ada","role":"admin"}`).int_at("id") == 2
    var holders: List<TestClient> = if id == 1 { [admin()] } else { [] }
    for method in methods {
      before = signed_in(holders)
      reply = admin().call(method, "/accounts/{id}/token", "")
      if method == "POST" {
        holders.push(with_token("holder", reply.text_at("token")))
      } else if before == 0 or signed_in(holders) < before {
        expect reply.status() == 204
      } else {
        expect id == 1 and reply.status() == 409 and reply.text_at("code") == "set_at_startup"
      }

      expect signed_in(holders) == [id == 1, method == "POST"].count(works => works)
    }
  })
}
