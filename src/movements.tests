import keys
import tasks
import server/scenarios
import server/test_db
import ./scene {
  add_clerk, admin, entry, january, post_entries, record_all, return_of, server_keys, transfer,
  with_network, with_three_branches,
}

with scenarios, keys.Keys, keys.KeyChecks = server_keys()

fn stored_count() -> Text? { test_db.rows("select count(*) from movement")[0][0] }

test "a movement that's sent again is recorded once, and its reference can't be reused" {
  with_network(() => {
    sale = entry(:sale, "S1", "york", january(1) + 123ms + 7us)
    expect post_entries(admin(), [sale, sale]).body == `{"added":1,"repeated":1}`
    expect post_entries(admin(), [sale]).body == `{"added":0,"repeated":1}`

    refused = post_entries(admin(), [
      entry(:sale, "S2", "york", january(1)),
      Movement { ..sale, quantity: 2 },
    ])
    expect refused.text_at("code") == "ref_taken" and refused.text_at("field") == "movements[1]"
    expect stored_count() == "1"
  })
}

test "a sale isn't recorded twice when a reply is lost, or when two send it at once" {
  with_network(() => {
    _ = simulate(only: [:lost_reply], () => post_entries(admin(), [
      entry(:sale, "S1", "york", january(1)),
    ]))
    record_all([entry(:sale, "S1", "york", january(1))])
    added = tasks.map_index(
      2,
      _ => post_entries(admin(), [entry(:sale, "S2", "york", january(1))]).int_at("added"),
    )
    expect added.sum() == 1 and stored_count() == "2"
  })
}

test "a clerk records their own site's movements, and the transfers that leave it" {
  with_network(() => {
    york = add_clerk("york")
    own = [entry(:sale, "S1", "york", january(1)), transfer("T1", "york", "leeds", january(1))]
    expect post_entries(york, own).int_at("added") == 2
    expect post_entries(york, [transfer("T2", "leeds", "york", january(1))]).status() == 403
    expect post_entries(york, [entry(:sale, "S2", "leeds", january(1))]).status() == 403
    expect post_entries(york, [transfer("T3", "leeds", "truro", january(1))]).status() == 403
  })
}

test "only the clerk who sends a transfer records or deletes it" {
  with_network(() => {
    (york, leeds, bristol) = (add_clerk("york"), add_clerk("leeds"), add_clerk("bristol"))
    (sent, path) = (transfer("T2", "leeds", "york", january(2)), "/items/PSU/movements/T2")
    refused = post_entries(york, [entry(:sale, "S", "york", january(1)), sent])
    expect refused.status() == 403 and refused.text_at("field") == "movements[1]"
    expect stored_count() == "0"

    expect post_entries(leeds, [sent]).int_at("added") == 1
    expect york.get(path).status() == 200
    expect york.put("{path}/arrival", arrival_on(3)).status() == 200
    expect post_entries(york, [sent]).status() == 403
    expect [york, bristol, leeds].map(clerk => clerk.delete(path).status()) == [403, 404, 204]
  })
}

test "a movement that makes no sense is refused" {
  with_network(() => {
    (sale, sent) =
      (entry(:sale, "S", "york", january(1)), transfer("T", "york", "leeds", january(2)))
    for bad in [
      Movement { ..sale, quantity: 0 },
      Movement { ..sale, site: "warehouse" },
      Movement { ..sale, at: Clock.now() + 1h },
      Movement { ..sale, at: Moment.epoch() - 1s },
      Movement { ..sale, kind: :customer_return },
      Movement { ..sale, kind: :transfer },
      Movement { ..sale, serves: "S0" },
      Movement { ..sent, to_site: "york" },
      Movement { ..sent, arrived_at: sale.at },
    ] {
      expect post_entries(admin(), [bad]).status() == 400
    }

    expect post_entries(admin(), [Movement { ..sale, item: "FAN" }]).text_at("code")
      == "unknown_item"
    expect post_entries(admin(), [Movement { ..sent, to_site: "hull" }]).text_at("code")
      == "unknown_site"
    expect stored_count() == "0"
  })
}

test "a movement may be up to 5 minutes ahead of the server's clock" {
  (ahead, status) = each((4m, 200), (6m, 400))
  with_three_branches(() => {
    expect post_entries(admin(), [entry(:receipt, "G", "york", Clock.now() + ahead)]).status()
      == status
  })
}

test "a return comes from an earlier sale, and no more is returned than was sold" {
  with_network(() => {
    record_all([
      return_of("S", "R1", "leeds", january(3)),
      entry(:sale, "S", "york", january(2), quantity: 2),
      transfer("T", "york", "leeds", january(1)),
    ])
    for bad in [
      return_of("X", "R2", "york", january(3)),
      return_of("T", "R2", "york", january(3)),
      return_of("S", "R2", "york", january(1)),
    ] {
      expect post_entries(admin(), [bad]).status() == 409
    }

    statuses = tasks.map_index(
      2,
      i => post_entries(admin(), [return_of("S", "last{i}", "york", january(4))]).status(),
    )
    expect statuses.sorted() == [200, 409]
  })
}

test "a batch's refusal names its first return that doesn't fit" {
  with_network(() => {
    first = return_of("S5", "R1", "york", january(3))
    record_all([entry(:sale, "S5", "york", january(2), quantity: 3), first])
    var batch: List<Movement> = [
      first,
      return_of("S5", "R2", "york", january(3)),
      entry(:receipt, "G", "york", january(3)),
      return_of("S5", "R3", "york", january(3), quantity: 2),
      return_of("S6", "R4", "york", january(3)),
    ]
    too_many = post_entries(admin(), batch)
    expect too_many.status() == 409 and too_many.text_at("code") == "return_does_not_fit"
    expect too_many.text_at("field") == "movements[3]"

    batch[3].quantity = 1
    expect post_entries(admin(), batch).body == too_many.body.replace("[3]", "[4]")
    expect stored_count() == "2"

    batch.push(entry(:sale, "S6", "york", january(2)))
    expect post_entries(admin(), batch).body == `{"added":5,"repeated":1}`
  })
}

test "a clerk sees and corrects only their own site's movements" {
  with_network(() => {
    york = add_clerk("york")
    record_all([
      entry(:sale, "S1", "york", january(3)),
      entry(:sale, "S2", "leeds", january(1)),
      transfer("T1", "leeds", "york", january(2)),
      transfer("T2", "leeds", "truro", january(2)),
    ])
    listed = york.get("/items/PSU/movements")
    expect listed.int_at("items.size") == 2 and listed.text_at("items.0.ref") == "T1"
    expect admin().get("/items/PSU/movements").int_at("items.size") == 4

    expect york.get("/items/PSU/movements/S2").status() == 404
    expect york.delete("/items/PSU/movements/S2").status() == 404
    expect york.put("/items/PSU/movements/T2/arrival", arrival_on(3)).status() == 404
    expect york.delete("/items/PSU/movements/S1").status() == 204
    expect stored_count() == "3"
  })
}

fn arrival_on(day: Int) -> Text { json.encode(Arrival { arrived_at: january(day) }) }

test "a transfer arrives after it left, and can still be sent again as it first was" {
  with_network(() => {
    sent = [transfer("T", "leeds", "york", january(2)), entry(:sale, "S", "york", january(2))]
    record_all(sent)
    expect admin().put("/items/PSU/movements/T/arrival", arrival_on(1)).status() == 400
    expect admin().put("/items/PSU/movements/S/arrival", arrival_on(3)).status() == 400
    expect admin().put("/items/PSU/movements/T/arrival", arrival_on(3)).status() == 200
    expect post_entries(admin(), sent).int_at("repeated") == 2
    expect admin().get("/items/PSU/movements/T").text_at("arrived_at") == "2026-01-03T12:00:00.000Z"
  })
}

test "a sale can't be deleted before its return" {
  with_network(() => {
    record_all([entry(:sale, "S", "york", january(1)), return_of("S", "R", "york", january(2))])
    expect ["S", "R", "S"].map(ref => admin().delete("/items/PSU/movements/{ref}").status())
      == [409, 204, 204]
  })
}
