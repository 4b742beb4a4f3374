// A token can be revoked after a request has signed in with it, and before the request is served.
import keys
import tasks
import server/scenarios { Call, Reply, TestClient }
import server/test_db
import ./scene { add_admin, admin, server_keys, with_server }

with scenarios, keys.Keys, keys.KeyChecks = server_keys()

// The client's headers arrive at once, and `meanwhile` is sent before the last of its body.
fn send_slowly(client: TestClient, method: Str, path: Str, body: Str, meanwhile: Call) -> Reply {
  (reply, _) = tasks.all(
    () => client.with_slow_body(1s).call(method, path, body),
    () => {
      _ = tasks.sleep(500ms)
      expect meanwhile.send().status() < 300
    },
  )
  reply
}

test "an admin whose token has been revoked can't finish asking for a new one" {
  with_server(() => {
    revoke = admin().new_request("DELETE", "/accounts/2/token", "")
    expect send_slowly(add_admin("ada"), "POST", "/accounts/2/token", "\{   }", revoke).status()
      == 401
    expect test_db.rows("select count(token_hash) from account") == [["0"]]
  })
}
