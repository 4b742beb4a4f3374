import keys
import tasks
import server/scenarios
import ./movement { Movement }
import ./scene {
  add_planner, admin, approve_as, branch_body, entry, item_body, record_all, record_slow_seller,
  replay_january, return_of, server_keys, with_network,
}

with scenarios, keys.Keys, keys.KeyChecks = server_keys()

test "recording an approval's moves leaves each site with the policy's stock" {
  with_network(() => {
    record_slow_seller()
    id = replay_january().int_at("id")
    expect admin().get("/items/PSU/policy").status() == 404

    approved = approve_as(add_planner("pat"), id, "regional")
    expect approved.int_at("approved_by") == 2 and approved.text_at("surplus_value") == "480.00"
    for i, sent in json.decode<Adoption>(approved.body).transfers {
      record_all([
        Movement {
          ..scene.transfer("M{i}", sent.from_site, sent.to_site, 50),
          quantity: sent.quantity,
        },
      ])
    }

    held = json.decode<List<stock.Holding>>(admin().get("/items/PSU/stock").json_at("sites"))
    expect held.map(each => "{each.site} {each.units}")
      == ["bristol 1", "leeds 1", "truro 0", "warehouse 4", "york 0"]

    // A repeat gets the moves that it got before, though the stock has changed.
    expect approve_as(admin(), id, "regional").body == approved.body
    expect admin().get("/items/PSU/policy").body == approved.body
  })
}

test "a policy that missed the target has to be accepted as such" {
  with_network(() => {
    record_slow_seller()
    id = replay_january().int_at("id")
    expect approve_as(admin(), id, "central").text_at("code") == "target_missed"
    accepted =
      admin().put("/replays/{id}/approval", `{"policy":"central","accept_missed_target":true}`)
    expect accepted.json_at("met_target") == "false"
  })
}

test "stock that's below zero has to be counted, and what's lacking is bought" {
  with_network(() => {
    record_all([entry(:sale, "S", "york", 2)])
    id = replay_january().int_at("id")
    refused = approve_as(admin(), id, "central")
    expect refused.text_at("code") == "count_needed" and refused.text_at("field") == "york"

    record_all([entry(:count, "C", "york", 40, quantity: 0)])
    expect approve_as(admin(), id, "central").json_at("purchases")
      == `[{"to_site":"warehouse","quantity":1}]`
  })
}

type Change = terms | new_branch | travel_time | late_sale | late_return

test "a replay can't be approved once what it replayed has changed" {
  change = each(Change.all)
  with_network(() => {
    record_slow_seller()
    id = replay_january().int_at("id")
    match change {
      :terms => _ = admin().put("/items/PSU", item_body(target_percent: 99))
      :new_branch => _ = admin().put("/branches/hull", branch_body(100))
      :travel_time => _ = admin().put("/branches/york", branch_body(240, ("leeds", 46)))
      :late_sale => record_all([entry(:sale, "S3", "leeds", 31)])
      :late_return => record_all([return_of("S1", "R", "york", 45)])
    }

    expect approve_as(admin(), id, "regional").text_at("code") == "out_of_date"
  })
}

test "a later replay's approval replaces an earlier one's, and never the other way round" {
  with_network(() => {
    record_slow_seller()
    ids = List.filled_by(3, _ => replay_january().int_at("id"))
    expect approve_as(admin(), ids[0], "regional").json_at("is_current") == "true"
    expect approve_as(admin(), ids[2], "local").status() == 200
    expect approve_as(admin(), ids[1], "regional").text_at("code") == "superseded"
    expect approve_as(admin(), ids[0], "regional").json_at("is_current") == "false"
    expect admin().get("/items/PSU/policy").text_at("policy") == "local"
  })
}

test "when two planners choose differently at once, only one gets moves" {
  with_network(() => {
    record_slow_seller()
    id = replay_january().int_at("id")
    (planners, policies) = ([add_planner("pat"), add_planner("sam")], ["local", "regional"])
    statuses = tasks.map_index(2, i => approve_as(planners[i], id, policies[i]).status())
    expect statuses.sorted() == [200, 409]
    expect admin().get("/replays/{id}/approval").text_at("policy")
      == policies[if statuses[0] == 200 { 0 } else { 1 }]
  })
}
