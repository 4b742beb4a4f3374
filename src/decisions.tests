import keys
import server/scenarios
import ./scene {
  admin, approve_as, item_body, record_slow_seller, replay_january, server_keys, with_network,
}

with scenarios, keys.Keys, keys.KeyChecks = server_keys()

test "each item shows its latest replay beside the policy that's approved" {
  with_network(() => {
    record_slow_seller()
    _ = admin().put("/items/FAN", item_body())
    _ = approve_as(admin(), replay_january().int_at("id"), "regional")
    _ = admin().put("/items/PSU", item_body(promised_minutes: 600))
    latest = replay_january().int_at("id")

    listed = admin().get("/decisions")
    expect listed.json_at("items.0")
      == `{"item":"FAN","approved":null,"latest_replay_id":null,"recommended":null,"policies":[]}`
    expect listed.int_at("items.1.latest_replay_id") == latest
    expect listed.text_at("items.1.approved") == "regional"
    expect listed.json_at("items.1.policies.2")
      == `{"policy":"central","met_target":true,"stock_value":120.00,"mean_wait_minutes":420}`

    expect admin().get("/decisions?recommended=central").text_at("items.0.item") == "PSU"
    expect admin().get("/decisions?recommended=regional").int_at("items.size") == 0
  })
}
