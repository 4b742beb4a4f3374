import keys
import server/scenarios
import ./scene {
  admin, approve_as, item_body, record_slow_seller, replay_january, replay_march, server_keys,
  with_network,
}
import ./task_scene { with_approval }

with scenarios, keys.Keys, keys.KeyChecks = server_keys()

test "each item shows its latest replay beside the policy that's approved" {
  with_network(() => {
    record_slow_seller()
    _ = admin().put("/items/FAN", item_body())
    _ = approve_as(admin(), replay_january().int_at("id"), "regional")
    _ = admin().put("/items/PSU", item_body(promised_minutes: 600))
    latest = replay_january().int_at("id")

    listed = admin().get("/decisions")
    expect listed.json_at("items.0")
      == `{"item":"FAN","approved":null,"latest_replay_id":null,"recommended":null,"policies":[]}`
    expect listed.int_at("items.1.latest_replay_id") == latest
    expect listed.text_at("items.1.approved") == "regional"
    expect listed.json_at("items.1.policies.2")
      == `{"policy":"central","met_target":true,"stock_value":120.00,"mean_wait_minutes":420}`

    expect admin().get("/decisions?recommended=central").text_at("items.0.item") == "PSU"
    expect admin().get("/decisions?recommended=regional").int_at("items.size") == 0
  })
}

fn approved_and_recommended() -> (Text, Text) {
  shown = admin().get("/decisions")
  (shown.text_at("items.0.approved"), shown.text_at("items.0.recommended"))
}

test "an approved policy isn't marked when its item's terms change" {
  with_approval("central", sold: 3, counts: [("york", 0)], () => {
    (policy, tasks) = (admin().get("/items/PSU/policy"), admin().get("/tasks"))
    expect tasks.json_at("items")
      == `[{"id":1,"item":"PSU","replay_id":1,"kind":"purchase","to_site":"warehouse","quantity":3,"done":0,"state":"open"}]`
    expect policy.json_at("met_target") == "true" and policy.json_at("is_current") == "true"

    expect admin().put("/items/PSU", item_body(promised_minutes: 30)).status() == 200
    expect admin().get("/items/PSU/policy").body == policy.body
    expect admin().get("/tasks").body == tasks.body
    expect approved_and_recommended() == ("central", "central")

    expect replay_march().status() == 201
    expect approved_and_recommended() == ("central", "local")
  })
}
