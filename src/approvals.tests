import keys
import random { Rng }
import tasks
import server/scenarios { Reply }
import ./model { Recorded }
import ./movement { Movement }
import ./scene {
  add_planner, admin, approve_anyway, approve_as, april, branch_body, entry, expect_conflict,
  item_body, january, journey, march, record_all, record_arrival, record_slow_seller,
  replay_january, replay_march, return_of, server_keys, with_network, with_sale_at_york,
}

with scenarios, keys.Keys, keys.KeyChecks = server_keys()

test "recording an approval's moves leaves each site with the policy's stock" {
  with_network(() => {
    record_slow_seller()
    id = replay_january().int_at("id")
    expect admin().get("/items/PSU/policy").status() == 404

    approved = approve_as(add_planner("pat"), id, "regional")
    expect approved.int_at("approved_by") == 2 and approved.text_at("surplus_value") == "480.00"
    for i, sent in json.decode<Adoption>(approved.body).transfers {
      record_all([scene.transfer("M{i}", sent.from_site, sent.to_site, january(50), sent.quantity)])
    }

    held = json.decode<List<stock.Holding>>(admin().get("/items/PSU/stock").json_at("sites"))
    expect held.map(each => "{each.site} {each.units}")
      == ["bristol 1", "leeds 1", "truro 0", "warehouse 4", "york 0"]

    // A repeat gets the moves that it got before, though the stock has changed.
    expect approve_as(admin(), id, "regional").body == approved.body
    expect admin().get("/items/PSU/policy").body == approved.body
  })
}

test "a policy that missed the target has to be accepted as such" {
  with_network(() => {
    record_slow_seller()
    id = replay_january().int_at("id")
    expect approve_as(admin(), id, "central").text_at("code") == "target_missed"
    expect approve_anyway(id, "central").json_at("met_target") == "false"
  })
}

test "stock that's below zero has to be counted, and what's lacking is bought" {
  with_network(() => {
    record_all([entry(:sale, "S", "york", january(2))])
    id = replay_january().int_at("id")
    refused = approve_as(admin(), id, "central")
    expect refused.text_at("code") == "count_needed" and refused.text_at("field") == "york"
    expect refused.text_at("error")
      == "york: A site's stock is below zero. Record a count there first."

    record_all([entry(:count, "C", "york", january(40), quantity: 0)])
    expect approve_as(admin(), id, "central").json_at("purchases")
      == `[{"to_site":"warehouse","quantity":1}]`
  })
}

type Change = terms | new_branch | travel_time | late_sale | late_return

test "a replay can't be approved once what it replayed has changed" {
  change = each(Change.all)
  with_network(() => {
    record_slow_seller()
    id = replay_january().int_at("id")
    match change {
      :terms => _ = admin().put("/items/PSU", item_body(target_percent: 99))
      :new_branch => _ = admin().put("/branches/hull", branch_body(100))
      :travel_time => _ = admin().put("/branches/york", branch_body(240, ("leeds", 46)))
      :late_sale => record_all([entry(:sale, "S3", "leeds", january(31))])
      :late_return => record_all([return_of("S1", "R", "york", january(45))])
    }

    expect approve_as(admin(), id, "regional").text_at("code") == "out_of_date"
  })
}

// Another item takes 645 minutes from the warehouse to York, by way of Leeds, on each of these
// days.
fn send_fans_by_way_of_leeds(midnights: [Moment]) {
  legs = midnights.flat_map(at => [
    journey("warehouse", "leeds", at, 10h),
    journey("leeds", "york", at + 10h, 45m),
  ])
  record_all(legs.map(leg => Movement { ..leg, item: "FAN" }))
}

test "another item's journeys put a replay out of date only if they ended by the end of its period" {
  with_sale_at_york(units: 3, () => {
    record_all([entry(:count, "C", "york", april(1), quantity: 0)])
    (first, second) = (replay_march(), replay_march())
    expect [first, second].all(replayed => replayed.text_at("recommended") == "central")
    expect admin().put("/items/FAN", item_body()).status() == 200

    send_fans_by_way_of_leeds([10, 11, 12].map(day => april(day, "00:00")))
    expect approve_as(admin(), first.int_at("id"), "central").status() == 200

    send_fans_by_way_of_leeds([10, 11, 12].map(day => march(day, "00:00")))
    expect_conflict(approve_as(admin(), second.int_at("id"), "central"), "out_of_date")
    expect admin().get("/replays/{second.int_at("id")}").body == second.body
  })
}

test "a later replay's approval replaces an earlier one's, and never the other way round" {
  with_network(() => {
    record_slow_seller()
    ids = List.filled_by(3, _ => replay_january().int_at("id"))
    expect approve_as(admin(), ids[0], "regional").json_at("is_current") == "true"
    expect approve_as(admin(), ids[2], "local").status() == 200
    expect approve_as(admin(), ids[1], "regional").text_at("code") == "superseded"
    expect approve_as(admin(), ids[0], "regional").json_at("is_current") == "false"
    expect admin().get("/items/PSU/policy").text_at("policy") == "local"
  })
}

test "when two planners choose differently at once, only one gets moves" {
  with_network(() => {
    record_slow_seller()
    id = replay_january().int_at("id")
    (planners, policies) = ([add_planner("pat"), add_planner("sam")], ["local", "regional"])
    statuses = tasks.map_index(2, i => approve_as(planners[i], id, policies[i]).status())
    expect statuses.sorted() == [200, 409]
    expect admin().get("/replays/{id}/approval").text_at("policy")
      == policies[if statuses[0] == 200 { 0 } else { 1 }]
  })
}

// Records an arrival for each transfer that's in doubt, as it's asked to. They're after any period,
// so the replay's travel times stay as they were.
fn time_where_needed(edit item: Recorded, replay_id: Int, policy: Policy) {
  for ref in model.in_doubt(item.history) {
    refused = approve_anyway(replay_id, policy.name)
    expect refused.text_at("code") == "arrival_needed" and refused.text_at("field") == ref
    record_arrival(item.sku, ref, january(30))
    for edit made in item.history {
      if made.ref == ref { made.arrived_at = january(30) }
    }
  }
}

// Counts each site that's below zero, as it's asked to, and returns what every site then holds.
fn count_where_needed(
  edit rng: Rng,
  item: Recorded,
  replay_id: Int,
  trial: Trial,
) -> Map<Text, Int> {
  var held = Map<Text, Int>()
  for site in trial.sites {
    held[site.site] = model.units_at(site.site, item.history)
    if held[site.site] >= 0 { continue }

    refused = approve_anyway(replay_id, trial.policy.name)
    expect refused.text_at("code") == "count_needed" and refused.text_at("field") == site.site
    held[site.site] = rng.below(4)
    record_all([
      Movement {
        ..entry(:count, "C-{site.site}", site.site, january(40), held[site.site]),
        item: item.sku,
      },
    ])
  }

  held
}

test "an approval's moves take the model's stock to the chosen policy's levels" (seed: u64) {
  set_time_limit(120s)
  var rng = random.new(seed)
  with_network(() => {
    var items = model.record_histories(edit rng, items: 6)
    for edit item in items {
      replayed = model.any_days(edit rng).replay(item.sku)
      id = replayed.int_at("id")
      trial = model.pick(edit rng, json.decode<replays.Findings>(replayed.body).policies)
      requested = replayed.int_at("requested_units")
      has_met_target = requested > 0 and trial.service.filled * 100 >= requested * 95
      if not has_met_target {
        expect approve_as(admin(), id, trial.policy.name).text_at("code") == "target_missed"
      }

      time_where_needed(edit item, id, trial.policy)
      var held = count_where_needed(edit rng, item, id, trial)
      approved = if has_met_target {
        approve_as(admin(), id, trial.policy.name)
      } else {
        approve_anyway(id, trial.policy.name)
      }

      expect approved.text_at("policy") == trial.policy.name
        and approved.text_at("item") == item.sku
      expect approved.json_at("met_target") == "{has_met_target}"
      expect admin().get("/items/{item.sku}/policy").body == approved.body

      // Everything is sent before anything arrives.
      moves = json.decode<Adoption>(approved.body)
      for sent in moves.transfers { held[sent.from_site] -= sent.quantity }
      expect held.all((_, units) => units >= 0)
      for sent in moves.transfers { held[sent.to_site] += sent.quantity }
      for bought in moves.purchases { held[bought.to_site] += bought.quantity }
      held["warehouse"] -= moves.surplus_units
      expect held == Map.of(trial.sites, site => (copy site.site, Int(site.level)))
      expect moves.purchases.is_empty() or moves.surplus_units == 0
      expect "{moves.surplus_value}" == "{120 * moves.surplus_units}.00"
    }
  })
}
