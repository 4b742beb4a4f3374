import keys
import random
import time
import server/scenarios { kill, start }
import ./model
import ./planning/samples
import ./scene {
  add_clerk, admin, entry, item_body, january, journey, march, post_entries, record_all,
  replay_january, replay_march, server_keys, transfer, with_network, with_server,
  with_three_branches,
}

with scenarios, keys.Keys, keys.KeyChecks = server_keys()

test "a replay sets stock value beside waiting time, and is kept" {
  with_network(() => {
    record_all([entry(:sale, "S1", "york", january(2)), entry(:sale, "S2", "truro", january(20))])
    reply = replay_january()
    expect reply.status() == 201 and reply.text_at("recommended") == "regional"
    for i, (value, filled, mean_wait) in [
      ("480.00", 2, 0),
      ("240.00", 2, 123),
      ("120.00", 1, 420),
    ] {
      expect reply.text_at("policies.{i}.stock_value") == value
      expect reply.int_at("policies.{i}.service.filled") == filled
      expect reply.int_at("policies.{i}.mean_wait_minutes") == mean_wait
    }

    expect reply.text_at("policies.1.sites.3.site") == "truro"
    expect reply.text_at("policies.1.sites.3.supplied_from") == "bristol"

    _ = admin().put("/items/PSU", item_body(promised_minutes: 0))
    kill()
    start([])
    expect admin().get("/replays/{reply.int_at("id")}").body == reply.body
  })
}

test "transfers add nothing to what's replayed" {
  with_network(() => {
    record_all([entry(:sale, "S", "york", january(9))])
    before = replay_january().json_at("policies")
    record_all([
      transfer("T1", "truro", "leeds", january(7), serves: "T2"),
      transfer("T2", "leeds", "york", january(8), serves: "S"),
      transfer("T3", "leeds", "truro", january(9)),
    ])
    expect replay_january().json_at("policies") == before
  })
}

test "a transfer of any age moves a request back" {
  with_three_branches(() => {
    record_all([11, 12, 13].map(hour => entry(:sale, "S{hour}", "york", march(2, "{hour}:00"))))
    expect replay_march().int_at("policies.2.stock_units") == 3

    years_ago = [("2020", "S11"), ("2021", "S12")].map(((year, sale)) => {
      left = time.parse("{year}-03-02T12:00:00Z") else panic("that's a time")
      transfer("T{year}", "bristol", "york", left, serves: Code(sale))
    })

    expect post_entries(add_clerk("bristol"), years_ago).status() == 200
    spread_out = replay_march()
    expect spread_out.int_at("requested_units") == 3
    expect spread_out.int_at("policies.2.stock_units") == 1
  })
}

test "a replay uses the travel times that were seen by the end of its period" {
  with_network(() => {
    record_all([entry(:sale, "S", "york", january(2))])
    record_all([32, 33, 34].map(day => journey("warehouse", "york", january(day), 1h)))
    expect replay_january().text_at("recommended") == "central"

    record_all([3, 4, 5].map(day => journey("warehouse", "york", january(day), 5h)))
    slower = replay_january()
    expect slower.text_at("recommended") == "regional"
    expect slower.int_at("policies.2.service.longest_wait_minutes") == 300
  })
}

test "a replay needs an item and branches, and recommends nothing without demand" {
  with_server(() => {
    expect replay_january().status() == 404
    _ = admin().put("/items/PSU", item_body())
    expect replay_january().text_at("code") == "no_branches"
    scene.add_branches()
    expect replay_january().json_at("recommended") == "null"
  })
}

// `compare` is proved. This is about what it's given, and what's kept of its answer.
test "a saved replay is the comparison of the model's requests and travel times" (seed: u64) {
  set_time_limit(120s)
  var rng = random.new(seed)
  with_network(() => {
    recorded = model.record_histories(edit rng, items: 6)
    all = recorded.flat_map(item => item.history)
    terms = samples.sample_terms()
    for item in recorded {
      days = model.any_days(edit rng)
      asked = model.requests_in(days, item.history)
      expected = comparison.compare(Scenario.of(terms, model.sites_in(days, all), asked))

      saved = admin().get("/replays/{days.replay(item.sku).int_at("id")}")
      expect json.decode<Policy?>(saved.json_at("recommended")) == expected.recommended
      expect json.decode<Findings>(saved.body) == Findings {
        terms,
        requests: asked.size,
        requested_units: asked.sum(request => request.units),
        policies: expected.trials,
      }
    }
  })
}
